import ./reader

test "lines are counted only if the model had some" {
  expect sizes(reader.read("v 0 0 0\nl 1 1"), Mesh {}, 13, 0)
    .ends_with("faces: 0 -> 0\nlines: 1 -> 0\nbytes: 13 -> 0")
}

// A frame of one point, in which that many edges are said to have opened.
fn frame_at(x: Str, opened: Size) -> Findings {
  model = reader.read("v {x} 0 0\np 1")
  position = model.points[0].position
  edge = OpenEdge { from: position, to: position, line_number: 2 }
  Findings { ..examine(model, model, number.one, 0, 0), opened: List.filled(opened, edge) }
}

test "the last line has the greatest movement, and the sum of the opened edges" {
  frames = [frame_at("0.125", 1), frame_at("0.3", 0), frame_at("0", 2), frame_at("0.29", 1)]
  expect text(frames, ["a", "b", "c", "d"])
    .ends_with("line 2\nall frames: largest movement 0.3, newly opened edges 4\n")
  expect text([frame_at("1", 0), frame_at("2", 0)], ["a", "b"])
    .ends_with(": 0\nall frames: largest movement 0, newly opened edges 0\n")
}

test "a file's name can't add a line to the report" {
  report = text([frame_at("0", 0), frame_at("0", 0)], ["a b.obj", "c\nfaces: 9"])
  expect report.starts_with("frame 1: a b.obj\n") and not report.contains("\nfaces: 9")
}
