// Invariants and lemmas for the claims in collapse.stet about a face halfway between two frames.
part of collapse

spec fn are_collapsed_outlines(
  outlines: [List<Position>],
  frames: [Mesh],
  at: Int,
  shape: Shape,
) -> Bool {
  outlines.size == frames.size and every number, frame in frames {
    frame.elements.get(at) is some(element)
      and element.shape == shape
      and outlines[number] == frame.outline(element)
      and has_collapsed(shape, outlines[number])
  }
}

proof fn blend_with_itself(outline: [Position]) {
  claim if has_collapsed(:face, outline) { not shows_between(outline, outline) }

  prove every middle: List<Position> {
    if blend.is_halfway(middle, outline, outline) { middle == outline }
  } by {
    blend.halfway_to_itself(middle, outline)
  }
}

proof fn only_blends_can_show(outlines: [List<Position>], frames: [Mesh], at: Int, shape: Shape) {
  require animation.is_valid(frames), are_collapsed_outlines(outlines, frames, at, shape)
  claim every outline in outlines { outline.size == outlines[0].size }
  claim not shows_in_a_frame(frames, at)
  claim shows_halfway(frames, at)
    == (shape == :face and frames.size > 1 and any a in outlines {
      any b in outlines { shows_between(a, b) }
    })

  blend_with_itself(outlines[0])
}

// Nothing shows between these outlines, wherever either is moved to.
spec fn stays_shut(a: [Position], b: [Position]) -> Bool {
  every new_a: List<Position> {
    every new_b: List<Position> {
      if blend.is_shifted(a, new_a) and blend.is_shifted(b, new_b) {
        not shows_between(new_a, new_b)
      }
    }
  }
}

proof fn like_sides_depart_alike(
  a: [Position],
  b: [Position],
  at: Int,
  direction: Direction,
  count: Int,
) {
  require blend.have_like_sides(a, b), 0 <= at < a.size, 0 <= count <= a.size
  decreases count
  claim net_departures(sides(a)[..count], a[at], direction)
    == net_departures(sides(b)[..count], b[at], direction)

  if count > 0 {
    like_sides_depart_alike(a, b, at, direction, count - 1)
    next = following(count - 1, a.size)
    prove sides(a)[count - 1] == (a[count - 1], a[next])
    prove sides(b)[count - 1] == (b[count - 1], b[next])
  }
}

proof fn like_sides_retrace_alike(a: [Position], b: [Position]) {
  require blend.have_like_sides(a, b), only_retraces(a)
  claim only_retraces(b)

  prove every way: (Position, Direction) { net_departures(sides(b), way.0, way.1) == 0 } by {
    prove every at, position in b { net_departures(sides(b), position, way.1) == 0 } by {
      like_sides_depart_alike(a, b, at, way.1, a.size)
    }
  }
}

proof fn shifted_outline_has_collapsed(a: [Position], b: [Position]) {
  require blend.is_shifted(a, b), has_collapsed(:face, a)
  claim has_collapsed(:face, b)

  blend.shifting_keeps_lines(a, b)
  if only_retraces(a) { like_sides_retrace_alike(a, b) }
}

proof fn collapsed_blend_stays_shut(middle: [Position], a: [Position], b: [Position]) {
  require blend.is_halfway(middle, a, b), has_collapsed(:face, middle)
  claim stays_shut(a, b)

  prove every new_a: List<Position> {
    every new_b: List<Position> {
      every new_middle: List<Position> {
        if blend.is_shifted(a, new_a)
            and blend.is_shifted(b, new_b)
            and blend.is_halfway(new_middle, new_a, new_b) {
          has_collapsed(:face, new_middle)
        }
      }
    }
  } by {
    blend.shifted_ends_shift_the_blend(middle, a, b, new_middle, new_a, new_b)
    shifted_outline_has_collapsed(middle, new_middle)
  }
}

proof fn one_blend_stands_for_shifted_ones(middle: [Position], a: [Position], b: [Position]) {
  require blend.is_halfway(middle, a, b)
  claim if has_collapsed(:face, middle) { stays_shut(a, b) and stays_shut(b, a) } by {
    collapsed_blend_stays_shut(middle, a, b)
    blend.halfway_back(middle, a, b)
  }
}

spec fn meet_in(outline: [Position], a: Int, b: Int) -> Bool {
  0 <= a < outline.size and 0 <= b < outline.size and outline[a] == outline[b]
}

spec fn meet_in_all(outlines: [List<Position>], a: Int, b: Int) -> Bool {
  every outline in outlines { meet_in(outline, a, b) }
}

// The corners that meet in all the outlines meet in `middle` too.
spec fn folds_with(middle: [Position], outlines: [List<Position>], count: Int) -> Bool {
  opaque
  middle.size == count and count > 2 and every a in 0..count {
    every b in 0..count {
      if meet_in_all(outlines, a, b) { meet_in(middle, a, b) }
    }
  }
}

spec fn side_departures(outline: [Position], a: Int, b: Int, way: (Position, Direction)) -> Int {
  from = outline.get(a) else return 0
  to = outline.get(b) else return 0
  if way.1.runs_along(from, to) { Int(from == way.0) - Int(to == way.0) } else { 0 }
}

spec fn path_departures(outline: [Position], path: [Int], way: (Position, Direction)) -> Int {
  decreases path.size

  if path.size < 2 { return 0 }
  path_departures(outline, path[..path.size - 1], way)
    + side_departures(outline, path[path.size - 2], path[path.size - 1], way)
}

// The path ends where the first `done` sides do, and has their departures. It's only shorter than
// they are if the outline has come back to a corner.
spec fn stands_for(path: [Int], outline: [Position], done: Int) -> Bool {
  opaque
  path.size > 0
    and 0 <= done <= outline.size
    and (every corner in path { 0 <= corner <= done and corner < outline.size })
    and meet_in(outline, path[path.size - 1], following(done - 1, outline.size))
    and (path.size == done + 1
      or not outline.all_distinct(position => position)
      or done == outline.size and path.size >= done - 1)
    and every way: (Position, Direction) {
      path_departures(outline, path, way) == net_departures(sides(outline)[..done], way.0, way.1)
    }
}

spec fn always_stands_for(path: [Int], outlines: [List<Position>], count: Int, done: Int) -> Bool {
  every middle: List<Position> {
    if folds_with(middle, outlines, count) { stands_for(path, middle, done) }
  }
}

proof fn one_more_side(outline: [Position], done: Int, way: (Position, Direction)) {
  require 0 <= done < outline.size
  claim net_departures(sides(outline)[..done + 1], way.0, way.1)
    == net_departures(sides(outline)[..done], way.0, way.1)
      + side_departures(outline, done, following(done, outline.size), way)
}

proof fn path_keeps_up(before: [Int], after: [Int], outline: [Position], done: Int) {
  require 0 <= done < outline.size, stands_for(before, outline, done), before.size > 0

  spec next = following(done, outline.size)
  spec last = before.size - 1

  require after == before + [next]
    or after == before and meet_in(outline, before[last], next)
    or last > 0 and after == before[..last] and meet_in(outline, before[last - 1], next)

  claim stands_for(after, outline, done + 1)

  prove every way: (Position, Direction) {
    path_departures(outline, after, way)
      == path_departures(outline, before, way) + side_departures(outline, done, next, way)
  } by {
    way.1.runs_both_ways(outline[done], outline[next])
  }

  prove every way: (Position, Direction) {
    path_departures(outline, after, way) == net_departures(sides(outline)[..done + 1], way.0, way.1)
  } by {
    one_more_side(outline, done, way)
  }
}

proof fn path_always_keeps_up(
  before: [Int],
  after: [Int],
  outlines: [List<Position>],
  count: Int,
  done: Int,
) {
  require 0 <= done < count, always_stands_for(before, outlines, count, done), before.size > 0

  spec next = following(done, count)
  spec last = before.size - 1

  require after == before + [next]
    or after == before and meet_in_all(outlines, before[last], next)
    or last > 0 and after == before[..last] and meet_in_all(outlines, before[last - 1], next)

  claim every middle: List<Position> {
    if folds_with(middle, outlines, count) { stands_for(after, middle, done + 1) }
  } by {
    path_keeps_up(before, after, middle, done)
  }
}

proof fn blend_folds_too(
  middle: [Position],
  a: List<Position>,
  b: List<Position>,
  outlines: [List<Position>],
) {
  require outlines.has(a), outlines.has(b), blend.is_halfway(middle, a, b), middle.size > 2
  claim folds_with(middle, outlines, middle.size)

  prove every i in 0..middle.size {
    every j in 0..middle.size {
      if meet_in_all(outlines, i, j) { middle[i] == middle[j] }
    }
  } by {
    blend.has_one_midpoint(middle[i], middle[j], a[i], b[i])
  }
}

proof fn folded_outline_has_collapsed(path: [Int], outline: [Position]) {
  require path.size == 1, outline.size <= 2 or stands_for(path, outline, outline.size)
  claim has_collapsed(:face, outline)
}

proof fn folded_outlines_stay_shut(path: [Int], outlines: [List<Position>], count: Int) {
  require always_stands_for(path, outlines, count, count)
  require every outline in outlines { outline.size == count }
  claim every a in outlines {
    every b in outlines {
      if path.size == 1 { not shows_between(a, b) }
    }
  } by {
    prove every middle: List<Position> {
      if blend.is_halfway(middle, a, b) { has_collapsed(:face, middle) }
    } by {
      if count > 2 { blend_folds_too(middle, a, b, outlines) }
      folded_outline_has_collapsed(path, middle)
    }
  }
}

// The face at that index shows halfway between those two frames, with `middle` as its outline.
spec fn shows_as(frames: [Mesh], at: Int, first: Mesh, second: Mesh, middle: [Position]) -> Bool {
  frames.has(first)
    and frames.has(second)
    and first.elements.get(at) is some(a)
    and second.elements.get(at) is some(b)
    and a.shape == :face
    and blend.is_halfway(middle, first.outline(a), second.outline(b))
    and not has_collapsed(:face, middle)
}

// A corner that repeats in every frame also repeats halfway, so dropping it loses nothing there.
proof fn blend_is_whole(frames: [Mesh], at: Int, first: Mesh, second: Mesh, middle: [Position]) {
  require shows_as(frames, at, first, second, middle)
  claim any corner in 0..middle.size { is_needed(frames, at, corner) }
  claim every position in middle { without_repeats(frames, at, middle).has(position) }

  (a, b) = (first.outline(first.elements[at]), second.outline(second.elements[at]))
  prove every corner in 0..middle.size {
    if not is_needed(frames, at, corner) { is_repeated(:face, middle, corner) }
  } by {
    next = following(corner, middle.size)
    prove a[corner] == a[next] and b[corner] == b[next]
    blend.has_one_midpoint(middle[corner], middle[next], a[corner], b[corner])
  }

  run_has_an_end(frames, at, :face, middle, 0)
  prove without_repeats(frames, at, middle).has(middle[0])
  prove every corner, position in middle { without_repeats(frames, at, middle).has(position) } by {
    run_has_an_end(frames, at, :face, middle, corner)
  }
}

proof fn blended_face_needs_a_corner(frames: [Mesh], at: Int) {
  require animation.is_valid(frames), shows_halfway(frames, at), 0 <= at < frames[0].elements.size

  spec count = frames[0].elements[at].corners.size
  claim any corner in 0..count { is_needed(frames, at, corner) }

  prove every first in frames {
    every second in frames {
      every middle: List<Position> {
        if shows_as(frames, at, first, second, middle) {
          any corner in 0..count { is_needed(frames, at, corner) }
        }
      }
    }
  } by {
    blend_is_whole(frames, at, first, second, middle)
  }
}

proof fn same_positions_make_a_triangle(outline: [Position], left: [Position]) {
  require not geometry.lie_on_one_line(outline), every position in outline { left.has(position) }
  claim left.size >= 3 and not geometry.lie_on_one_line(left)
}

proof fn needed_corners_blend(
  frames: [Mesh],
  at: Int,
  middle: [Position],
  a: [Position],
  b: [Position],
) {
  require blend.is_halfway(middle, a, b)
  claim blend.is_halfway(
    without_repeats(frames, at, middle),
    without_repeats(frames, at, a),
    without_repeats(frames, at, b),
  )
}

proof fn outline_loses_repeats(
  frames: [Mesh],
  at: Int,
  before: Mesh,
  element: Element,
  after: Mesh,
  survivor: Element,
) {
  require after.vertices(survivor) == without_repeats(frames, at, before.vertices(element))
  claim after.outline(survivor) == without_repeats(frames, at, before.outline(element))
}

// The element at `to` in `after` is what's left of the one at `from` in `before`.
spec fn survives_as(frames: [Mesh], before: Mesh, from: Int, after: Mesh, to: Int) -> Bool {
  before.elements.get(from) is some(element)
    and after.elements.get(to) is some(survivor)
    and survivor.shape == element.shape
    and after.vertices(survivor) == without_repeats(frames, from, before.vertices(element))
}

proof fn blend_survives(
  frames: [Mesh],
  from: Int,
  after: [Mesh],
  to: Int,
  first: Int,
  second: Int,
  middle: List<Position>,
) {
  require after.size == frames.size, 0 <= first < frames.size, 0 <= second < frames.size
  require survives_as(frames, frames[first], from, after[first], to)
  require survives_as(frames, frames[second], from, after[second], to)
  require shows_as(frames, from, frames[first], frames[second], middle)
  claim is_drawable_halfway(after, to)

  (a, b) = (frames[first].elements[from], frames[second].elements[from])
  (new_a, new_b) = (after[first].elements[to], after[second].elements[to])
  left = without_repeats(frames, from, middle)
  blend_is_whole(frames, from, frames[first], frames[second], middle)
  same_positions_make_a_triangle(middle, left)
  needed_corners_blend(frames, from, middle, frames[first].outline(a), frames[second].outline(b))
  outline_loses_repeats(frames, from, frames[first], a, after[first], new_a)
  outline_loses_repeats(frames, from, frames[second], b, after[second], new_b)
}

proof fn survivor_is_drawable_halfway(frames: [Mesh], from: Int, after: [Mesh], to: Int) {
  require after.size == frames.size, shows_halfway(frames, from)
  require every at, frame in frames { survives_as(frames, frame, from, after[at], to) }
  claim is_drawable_halfway(after, to)

  prove every first, a in frames {
    every second, b in frames {
      every middle: List<Position> {
        if shows_as(frames, from, a, b, middle) { is_drawable_halfway(after, to) }
      }
    }
  } by {
    blend_survives(frames, from, after, to, first, second, middle)
  }
}
