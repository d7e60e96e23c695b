// Invariants and lemmas for the claims in collapse.stet.
part of collapse

spec fn Survivor.picks(self, elements: [Element], picked: Element) -> Bool {
  0 <= @at < elements.size
    and picked == Element { ..elements[@at], corners: picked.corners }
    and picked.corners.size == @corners.size
    and every to, corner in picked.corners {
      0 <= @corners[to] < elements[@at].corners.size
        and corner == elements[@at].corners[@corners[to]]
    }
}

spec fn has_just(survivors: [Survivor], before: Mesh, after: Mesh) -> Bool {
  after == Mesh { ..before, elements: after.elements }
    and after.elements.size == survivors.size
    and every to, element in after.elements { survivors[to].picks(before.elements, element) }
}

spec fn are_survivors(frames: [Mesh], survivors: [Survivor]) -> Bool {
  first = frames.first() else return false
  visible = visible_indexes(frames, first)
  survivors.size == visible.size and every to, survivor in survivors {
    survivor.at == visible[to] and survivor.corners == needed_indexes(frames, survivor.at)
  }
}

proof fn frame_draws_survivors(frames: [Mesh], survivors: [Survivor], before: Mesh, after: Mesh) {
  require are_survivors(frames, survivors), animation.matches(frames[0], before)
  require before.is_sound(), has_just(survivors, before, after)
  claim after.is_sound() and draws_what_is_visible(frames, before, after)

  prove every to, survivor in survivors {
    after.vertices(after.elements[to])
      == without_repeats(frames, survivor.at, before.vertices(before.elements[survivor.at]))
  }
}

proof fn survivors_match(survivors: [Survivor], a: Mesh, new_a: Mesh, b: Mesh, new_b: Mesh) {
  require animation.matches(a, b), has_just(survivors, a, new_a), has_just(survivors, b, new_b)
  claim animation.matches(new_a, new_b)
}

proof fn survivors_are_what_is_visible(frames: [Mesh], survivors: [Survivor], after: [Mesh]) {
  require animation.is_valid(frames), are_survivors(frames, survivors), after.size == frames.size
  require every at, frame in frames { has_just(survivors, frame, after[at]) }
  claim every at, frame in after {
    frame.is_sound()
      and animation.matches(after[0], frame)
      and draws_what_is_visible(frames, frames[at], frame)
  } by {
    frame_draws_survivors(frames, survivors, frames[at], frame)
    survivors_match(survivors, frames[0], after[0], frames[at], frame)
  }
}

// A face whose corners all repeat has collapsed.
proof fn visible_face_needs_a_corner(frames: [Mesh], at: Int, frame: Mesh) {
  require frames.has(frame), 0 <= at < frame.elements.size

  spec face = frame.elements[at]

  require face.shape == :face, not has_collapsed(:face, frame.outline(face))

  claim any corner in 0..face.corners.size { is_needed(frames, at, corner) }

  vertices = frame.vertices(face)
  prove any vertex in vertices { vertex != vertices[0] }
  run_has_an_end(frames, at, :face, vertices, 0)
}

proof fn same_vertices_are_drawable(
  before: Mesh,
  element: Element,
  after: Mesh,
  survivor: Element,
) {
  require survivor.shape == element.shape
  require every vertex in before.vertices(element) { after.vertices(survivor).has(vertex) }
  claim has_collapsed(element.shape, before.outline(element)) or is_drawable(after, survivor)

  prove every position in before.outline(element) { after.outline(survivor).has(position) }
}

proof fn survivor_is_whole(frames: [Mesh], at: Int, before: Mesh, after: Mesh, survivor: Element) {
  require animation.is_valid(frames), frames.has(before), 0 <= at < before.elements.size

  spec element = before.elements[at]

  require is_visible(frames, at), survivor.shape == element.shape
  require after.vertices(survivor) == without_repeats(frames, at, before.vertices(element))

  claim every vertex in before.vertices(element) { after.vertices(survivor).has(vertex) }
  claim has_collapsed(element.shape, before.outline(element)) or is_drawable(after, survivor)

  vertices = before.vertices(element)
  prove every frame in frames {
    if element.shape == :face and not has_collapsed(:face, frame.outline(frame.elements[at])) {
      any corner in 0..vertices.size { is_needed(frames, at, corner) }
    }
  } by {
    visible_face_needs_a_corner(frames, at, frame)
  }

  if shows_halfway(frames, at) { blended_face_needs_a_corner(frames, at) }

  prove every corner in 0..vertices.size { after.vertices(survivor).has(vertices[corner]) } by {
    run_has_an_end(frames, at, element.shape, vertices, corner)

    // A run that goes around the end of a face carries on from its first corner.
    run_has_an_end(frames, at, element.shape, vertices, 0)
  }

  same_vertices_are_drawable(before, element, after, survivor)
}

pub proof fn survivors_are_whole(frames: [Mesh], before: Mesh, after: Mesh) {
  require animation.is_valid(frames), frames.has(before)
  require draws_what_is_visible(frames, before, after)
  claim keeps_every_vertex(frames, before, after)
  claim loses_nothing_visible(before, after)

  visible = visible_indexes(frames, before)
  prove every to, from in visible {
    element = before.elements[from]
    (has_collapsed(element.shape, before.outline(element))
        or is_drawable(after, after.elements[to]))
      and every vertex in before.vertices(element) {
        after.vertices(after.elements[to]).has(vertex)
      }
  } by {
    survivor_is_whole(frames, from, before, after, after.elements[to])
  }
}

pub proof fn survivors_are_drawable(frames: [Mesh], after: [Mesh]) {
  require animation.is_valid(frames), after.size == frames.size
  require every at, frame in frames { draws_what_is_visible(frames, frame, after[at]) }
  claim are_drawable_somewhere(after)

  visible = visible_indexes(frames, frames[0])
  prove every frame in frames { visible_indexes(frames, frame) == visible }
  prove every at, frame in after {
    frame.elements.size == visible_indexes(frames, frames[at]).size
  }

  prove every to, from in visible {
    every at, frame in frames {
      has_collapsed(frame.elements[from].shape, frame.outline(frame.elements[from]))
        or is_drawable(after[at], after[at].elements[to])
    }
  } by {
    survivor_is_whole(frames, from, frame, after[at], after[at].elements[to])
  }

  prove every to, from in visible {
    if shows_halfway(frames, from) { is_drawable_halfway(after, to) }
  } by {
    survivor_is_drawable_halfway(frames, from, after, to)
  }

  prove every to in 0..visible.size {
    is_drawable_halfway(after, to) or any frame in after {
      frame.elements.get(to) is some(element) and is_drawable(frame, element)
    }
  }
}
