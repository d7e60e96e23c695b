// There are few values, so that long stretches match.
type Few = Int where 0 <= it <= 2

test "the least rotation is the lowest of them all" (part: List<Few>, repeats: Few, end: Few?) {
  outline = List.filled(repeats + 1, part).flat_map(each => each.map(id => Int(id)))
    + [end].filter_map(id => Int(try id))
  rotations = List.filled_by(outline.size + 1, start => outline[start..] + outline[..start])
  expect rotations.min() == least(outline)
}
