// Lemmas for the claims in collapse.stet.
part of collapse

// A run of dropped corners ends in one that stays, unless it goes on around the end of a face.
proof fn run_has_an_end(frames: [Mesh], at: Int, shape: Shape, vertices: [Vertex], corner: Int) {
  require 0 <= corner < vertices.size
  require every each in 0..vertices.size {
    is_needed(frames, at, each) or is_repeated(shape, vertices, each)
  }

  decreases vertices.size - corner
  claim without_repeats(frames, at, vertices).has(vertices[corner])
    or shape == :face and every later in corner..vertices.size {
      vertices[later] == vertices[0] and not is_needed(frames, at, later)
    }

  if is_needed(frames, at, corner) {
    prove range_list(0, vertices.size)[corner] == corner
  } else if corner + 1 < vertices.size {
    run_has_an_end(frames, at, shape, vertices, corner + 1)
  }
}

proof fn survivor_is_whole(frames: [Mesh], at: Int, before: Mesh, after: Mesh, survivor: Element) {
  require animation.is_valid(frames), frames.has(before), 0 <= at < before.elements.size

  spec element = before.elements[at]

  require is_visible(frames, at), survivor.shape == element.shape
  require after.vertices(survivor) == without_repeats(frames, at, before.vertices(element))

  claim every vertex in before.vertices(element) { after.vertices(survivor).has(vertex) }
  claim has_collapsed(element.shape, before.outline(element)) or is_drawable(after, survivor)

  vertices = before.vertices(element)
  prove every corner in 0..vertices.size { after.vertices(survivor).has(vertices[corner]) } by {
    run_has_an_end(frames, at, element.shape, vertices, corner)
    run_has_an_end(frames, at, element.shape, vertices, 0)
  }
}

pub proof fn survivors_are_whole(frames: [Mesh], before: Mesh, after: Mesh) {
  require animation.is_valid(frames), frames.has(before)
  require draws_what_is_visible(frames, before, after)
  claim keeps_every_vertex(frames, before, after)
  claim loses_nothing_visible(before, after)

  visible = visible_indexes(frames, before)
  prove every to, from in visible {
    element = before.elements[from]
    (has_collapsed(element.shape, before.outline(element))
        or is_drawable(after, after.elements[to]))
      and every vertex in before.vertices(element) {
        after.vertices(after.elements[to]).has(vertex)
      }
  } by {
    survivor_is_whole(frames, from, before, after, after.elements[to])
  }
}
