// Lemmas for the claims in collapse.stet.
part of collapse

// A run of equal corners ends in one that stays, unless it goes on around the end of a face.
proof fn run_has_an_end(shape: Shape, vertices: [Vertex], at: Int) {
  require 0 <= at < vertices.size
  decreases vertices.size - at
  claim without_repeats(shape, vertices).has(vertices[at])
    or shape == :face and every later in at..vertices.size { vertices[later] == vertices[0] }

  if not is_repeated(shape, vertices, at) {
    prove range_list(0, vertices.size)[at] == at
  } else if at + 1 < vertices.size {
    run_has_an_end(shape, vertices, at + 1)
  }
}

proof fn survivor_is_whole(before: Mesh, element: Element, after: Mesh, survivor: Element) {
  require not has_collapsed(element.shape, before.outline(element))
  require survivor.shape == element.shape
  require after.vertices(survivor) == without_repeats(element.shape, before.vertices(element))
  claim every vertex in before.vertices(element) { after.vertices(survivor).has(vertex) }
  claim is_drawable(after, survivor)

  vertices = before.vertices(element)
  prove every at, position in before.outline(element) { position == vertices[at].point.position }
  prove if element.shape == :face {
    any vertex in vertices { vertex != vertices[0] }
  }

  prove every at in 0..vertices.size { after.vertices(survivor).has(vertices[at]) } by {
    run_has_an_end(element.shape, vertices, at)
    run_has_an_end(element.shape, vertices, 0)
  }

  prove every position in before.outline(element) { after.outline(survivor).has(position) }
  prove if element.shape == :face { not geometry.lie_on_one_line(after.outline(survivor)) }
}

pub proof fn survivors_are_whole(before: Mesh, after: Mesh) {
  require draws_what_is_visible(before, after)
  claim keeps_every_vertex(before, after)
  claim every element in after.elements { is_drawable(after, element) }

  visible = visible_elements(before)
  prove every at in 0..visible.size {
    is_drawable(after, after.elements[at]) and every vertex in before.vertices(visible[at]) {
      after.vertices(after.elements[at]).has(vertex)
    }
  } by {
    survivor_is_whole(before, visible[at], after, after.elements[at])
  }
}
