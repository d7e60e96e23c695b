// Invariants and lemmas for the claims in collapse.stet.
part of collapse

spec fn Survivor.picks(self, elements: [Element], picked: Element) -> Bool {
  0 <= @at < elements.size
    and picked == Element { ..elements[@at], corners: picked.corners }
    and picked.corners.size == @corners.size
    and every to, corner in picked.corners {
      0 <= @corners[to] < elements[@at].corners.size
        and corner == elements[@at].corners[@corners[to]]
    }
}

spec fn has_just(survivors: [Survivor], before: Mesh, after: Mesh) -> Bool {
  after == Mesh { ..before, elements: after.elements }
    and after.elements.size == survivors.size
    and every to, element in after.elements { survivors[to].picks(before.elements, element) }
}

spec fn are_survivors(frames: [Mesh], survivors: [Survivor]) -> Bool {
  first = frames.first() else return false
  visible = visible_indexes(frames, first)
  survivors.size == visible.size and every to, survivor in survivors {
    survivor.at == visible[to] and survivor.corners == needed_indexes(frames, survivor.at)
  }
}

proof fn frame_draws_survivors(frames: [Mesh], survivors: [Survivor], before: Mesh, after: Mesh) {
  require are_survivors(frames, survivors), animation.matches(frames[0], before)
  require before.is_sound(), has_just(survivors, before, after)
  claim after.is_sound() and draws_what_is_visible(frames, before, after)

  prove every to, survivor in survivors {
    after.vertices(after.elements[to])
      == without_repeats(frames, survivor.at, before.vertices(before.elements[survivor.at]))
  }
}

proof fn survivors_match(survivors: [Survivor], a: Mesh, new_a: Mesh, b: Mesh, new_b: Mesh) {
  require animation.matches(a, b), has_just(survivors, a, new_a), has_just(survivors, b, new_b)
  claim animation.matches(new_a, new_b)
}

proof fn survivors_are_what_is_visible(frames: [Mesh], survivors: [Survivor], after: [Mesh]) {
  require animation.is_valid(frames), are_survivors(frames, survivors), after.size == frames.size
  require every at, frame in frames { has_just(survivors, frame, after[at]) }
  claim every at, frame in after {
    frame.is_sound()
      and animation.matches(after[0], frame)
      and draws_what_is_visible(frames, frames[at], frame)
  } by {
    frame_draws_survivors(frames, survivors, frames[at], frame)
    survivors_match(survivors, frames[0], after[0], frames[at], frame)
  }
}

// A face whose corners all repeat has collapsed.
proof fn visible_face_needs_a_corner(frames: [Mesh], at: Int, frame: Mesh) {
  require frames.has(frame), 0 <= at < frame.elements.size

  spec face = frame.elements[at]

  require face.shape == :face, not has_collapsed(:face, frame.outline(face))

  claim any corner in 0..face.corners.size { is_needed(frames, at, corner) }

  vertices = frame.vertices(face)
  prove any vertex in vertices { vertex != vertices[0] }
  run_has_an_end(frames, at, :face, vertices, 0)
}

proof fn same_vertices_are_drawable(
  before: Mesh,
  element: Element,
  after: Mesh,
  survivor: Element,
) {
  require survivor.shape == element.shape
  require is_whole(before, element, after, survivor)
  claim has_collapsed(element.shape, before.outline(element)) or is_drawable(after, survivor)

  prove every position in before.outline(element) { after.outline(survivor).has(position) }
}

proof fn survivor_is_whole(frames: [Mesh], at: Int, before: Mesh, after: Mesh, survivor: Element) {
  require animation.is_valid(frames), frames.has(before), 0 <= at < before.elements.size

  spec element = before.elements[at]

  require is_visible(frames, at), survivor.shape == element.shape
  require after.vertices(survivor) == without_repeats(frames, at, before.vertices(element))

  claim is_whole(before, element, after, survivor)
  claim has_collapsed(element.shape, before.outline(element)) or is_drawable(after, survivor)

  vertices = before.vertices(element)
  prove every frame in frames {
    if element.shape == :face and not has_collapsed(:face, frame.outline(frame.elements[at])) {
      any corner in 0..vertices.size { is_needed(frames, at, corner) }
    }
  } by {
    visible_face_needs_a_corner(frames, at, frame)
  }

  if halfway.is_visible_halfway(frames, at) { blended_face_needs_a_corner(frames, at) }

  prove every corner in 0..vertices.size { after.vertices(survivor).has(vertices[corner]) } by {
    run_has_an_end(frames, at, element.shape, vertices, corner)

    // A run that goes around the end of a face carries on from its first corner.
    run_has_an_end(frames, at, element.shape, vertices, 0)
  }

  same_vertices_are_drawable(before, element, after, survivor)
}

pub proof fn survivors_are_whole(frames: [Mesh], before: Mesh, after: Mesh) {
  require animation.is_valid(frames), frames.has(before)
  require draws_what_is_visible(frames, before, after)
  claim keeps_every_vertex(frames, before, after)
  claim loses_nothing_visible(before, after)

  visible = visible_indexes(frames, before)
  prove every to, from in visible {
    element = before.elements[from]
    (has_collapsed(element.shape, before.outline(element))
        or is_drawable(after, after.elements[to]))
      and is_whole(before, element, after, after.elements[to])
  } by {
    survivor_is_whole(frames, from, before, after, after.elements[to])
  }
}

pub proof fn survivors_are_drawable(frames: [Mesh], after: [Mesh]) {
  require animation.is_valid(frames), after.size == frames.size
  require every at, frame in frames { draws_what_is_visible(frames, frame, after[at]) }
  claim are_drawable_somewhere(after)

  visible = visible_indexes(frames, frames[0])
  prove every frame in frames { visible_indexes(frames, frame) == visible }
  prove every at, frame in after {
    frame.elements.size == visible_indexes(frames, frames[at]).size
  }

  prove every to, from in visible {
    every at, frame in frames {
      has_collapsed(frame.elements[from].shape, frame.outline(frame.elements[from]))
        or is_drawable(after[at], after[at].elements[to])
    }
  } by {
    survivor_is_whole(frames, from, frame, after[at], after[at].elements[to])
  }

  prove every to, from in visible {
    if halfway.is_visible_halfway(frames, from) { is_drawable_halfway(after, to) }
  } by {
    survivor_is_drawable_halfway(frames, from, after, to)
  }

  prove every to in 0..visible.size {
    is_drawable_halfway(after, to) or any frame in after {
      frame.elements.get(to) is some(element) and is_drawable(frame, element)
    }
  }
}

spec fn are_collapsed_outlines(
  outlines: [List<Position>],
  frames: [Mesh],
  at: Int,
  shape: Shape,
) -> Bool {
  outlines.size == frames.size and every number, frame in frames {
    frame.elements.get(at) is some(element)
      and element.shape == shape
      and outlines[number] == frame.outline(element)
      and has_collapsed(shape, outlines[number])
  }
}

proof fn only_blends_can_be_visible(
  outlines: [List<Position>],
  frames: [Mesh],
  at: Int,
  shape: Shape,
) {
  require animation.is_valid(frames), are_collapsed_outlines(outlines, frames, at, shape)
  claim every outline in outlines { outline.size == outlines[0].size }
  claim not is_visible_in_a_frame(frames, at)
  claim halfway.is_visible_halfway(frames, at)
    == (shape == :face and frames.size > 1 and any a in outlines {
      any b in outlines { halfway.is_visible_between(a, b) }
    })

  halfway.blend_with_itself(outlines[0])
}

// The face at that index is visible halfway between those two frames, with `middle` as its outline.
spec fn is_visible_as(
  frames: [Mesh],
  at: Int,
  first: Mesh,
  second: Mesh,
  middle: [Position],
) -> Bool {
  frames.has(first)
    and frames.has(second)
    and first.elements.get(at) is some(a)
    and second.elements.get(at) is some(b)
    and a.shape == :face
    and halfway.is_halfway(middle, first.outline(a), second.outline(b))
    and not has_collapsed(:face, middle)
}

// A corner that repeats in every frame also repeats halfway, so dropping it loses nothing there.
proof fn blend_is_whole(frames: [Mesh], at: Int, first: Mesh, second: Mesh, middle: [Position]) {
  require is_visible_as(frames, at, first, second, middle)
  claim any corner in 0..middle.size { is_needed(frames, at, corner) }
  claim every position in middle { without_repeats(frames, at, middle).has(position) }

  (a, b) = (first.outline(first.elements[at]), second.outline(second.elements[at]))
  prove every corner in 0..middle.size {
    if not is_needed(frames, at, corner) { is_repeated(:face, middle, corner) }
  } by {
    next = following(corner, middle.size)
    prove a[corner] == a[next] and b[corner] == b[next]
    halfway.has_one_midpoint(middle[corner], middle[next], a[corner], b[corner])
  }

  run_has_an_end(frames, at, :face, middle, 0)
  prove without_repeats(frames, at, middle).has(middle[0])
  prove every corner, position in middle { without_repeats(frames, at, middle).has(position) } by {
    run_has_an_end(frames, at, :face, middle, corner)
  }
}

proof fn blended_face_needs_a_corner(frames: [Mesh], at: Int) {
  require animation.is_valid(frames),
    halfway.is_visible_halfway(frames, at),
    0 <= at < frames[0].elements.size

  spec count = frames[0].elements[at].corners.size
  claim any corner in 0..count { is_needed(frames, at, corner) }

  prove every first in frames {
    every second in frames {
      every middle: List<Position> {
        if is_visible_as(frames, at, first, second, middle) {
          any corner in 0..count { is_needed(frames, at, corner) }
        }
      }
    }
  } by {
    blend_is_whole(frames, at, first, second, middle)
  }
}

proof fn same_positions_make_a_triangle(outline: [Position], left: [Position]) {
  require not geometry.lie_on_one_line(outline), every position in outline { left.has(position) }
  claim left.size >= 3 and not geometry.lie_on_one_line(left)
}

proof fn needed_corners_blend(
  frames: [Mesh],
  at: Int,
  middle: [Position],
  a: [Position],
  b: [Position],
) {
  require halfway.is_halfway(middle, a, b)
  claim halfway.is_halfway(
    without_repeats(frames, at, middle),
    without_repeats(frames, at, a),
    without_repeats(frames, at, b),
  )
}

proof fn outline_loses_repeats(
  frames: [Mesh],
  at: Int,
  before: Mesh,
  element: Element,
  after: Mesh,
  survivor: Element,
) {
  require after.vertices(survivor) == without_repeats(frames, at, before.vertices(element))
  claim after.outline(survivor) == without_repeats(frames, at, before.outline(element))
}

// The element at `to` in `after` is what's left of the one at `from` in `before`.
spec fn survives_as(frames: [Mesh], before: Mesh, from: Int, after: Mesh, to: Int) -> Bool {
  before.elements.get(from) is some(element)
    and after.elements.get(to) is some(survivor)
    and survivor.shape == element.shape
    and after.vertices(survivor) == without_repeats(frames, from, before.vertices(element))
}

proof fn blend_survives(
  frames: [Mesh],
  from: Int,
  after: [Mesh],
  to: Int,
  first: Int,
  second: Int,
  middle: List<Position>,
) {
  require after.size == frames.size, 0 <= first < frames.size, 0 <= second < frames.size
  require survives_as(frames, frames[first], from, after[first], to)
  require survives_as(frames, frames[second], from, after[second], to)
  require is_visible_as(frames, from, frames[first], frames[second], middle)
  claim is_drawable_halfway(after, to)

  (a, b) = (frames[first].elements[from], frames[second].elements[from])
  (new_a, new_b) = (after[first].elements[to], after[second].elements[to])
  left = without_repeats(frames, from, middle)
  blend_is_whole(frames, from, frames[first], frames[second], middle)
  same_positions_make_a_triangle(middle, left)
  needed_corners_blend(frames, from, middle, frames[first].outline(a), frames[second].outline(b))
  outline_loses_repeats(frames, from, frames[first], a, after[first], new_a)
  outline_loses_repeats(frames, from, frames[second], b, after[second], new_b)
}

proof fn survivor_is_drawable_halfway(frames: [Mesh], from: Int, after: [Mesh], to: Int) {
  require after.size == frames.size, halfway.is_visible_halfway(frames, from)
  require every at, frame in frames { survives_as(frames, frame, from, after[at], to) }
  claim is_drawable_halfway(after, to)

  prove every first, a in frames {
    every second, b in frames {
      every middle: List<Position> {
        if is_visible_as(frames, from, a, b, middle) { is_drawable_halfway(after, to) }
      }
    }
  } by {
    blend_survives(frames, from, after, to, first, second, middle)
  }
}
