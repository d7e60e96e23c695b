// Removes the elements that have nothing left to draw, and the corners that only repeat another.
part proofs/collapse

import ./geometry
import ./mesh { Corner, Element, Mesh, Position, Shape, Vertex, following, has_edge, sides }

// The spec functions here share no code with the functions that they judge.
spec fn has_collapsed(shape: Shape, outline: [Position]) -> Bool {
  match shape {
    :face => geometry.lie_on_one_line(outline) or has_no_edge(outline)
    :line => every position in outline { position == outline[0] }
    :dots => false
  }
}

spec fn has_no_edge(outline: [Position]) -> Bool {
  every side in sides(outline) { not has_edge(outline, side.0, side.1) }
}

// The next corner has the same position, color, texture coordinates and normal.
spec fn is_repeated(shape: Shape, vertices: [Vertex], at: Int) -> Bool {
  0 <= at < vertices.size
    and (shape == :face or at < vertices.size - 1)
    and vertices[at] == vertices[following(at, vertices.size)]
}

spec fn without_repeats(shape: Shape, vertices: [Vertex]) -> [Vertex] {
  range_list(0, vertices.size)
    .filter(at => not is_repeated(shape, vertices, at))
    .map(at => vertices[at])
}

pub spec fn visible_elements(model: Mesh) -> [Element] {
  model.elements.filter(element => not has_collapsed(element.shape, model.outline(element)))
}

// Just the collapsed elements and the repeated corners are gone. The rest are in their old order,
// under the same directives, and with the same values, however the records are numbered.
pub spec fn draws_what_is_visible(before: Mesh, after: Mesh) -> Bool {
  visible = visible_elements(before)
  after.directives == before.directives
    and after.elements.size == visible.size
    and every at, element in visible {
      after.elements[at] == Element { ..element, corners: after.elements[at].corners }
        and after.vertices(after.elements[at])
          == without_repeats(element.shape, before.vertices(element))
    }
}

// Dropping repeated corners mustn't lose any of a survivor's values.
pub spec fn keeps_every_vertex(before: Mesh, after: Mesh) -> Bool {
  every at, element in visible_elements(before) {
    at < after.elements.size and every vertex in before.vertices(element) {
      after.vertices(after.elements[at]).has(vertex)
    }
  }
}

// Nor may it leave a face or a line that a loader would refuse, or that can't be seen.
pub spec fn is_drawable(model: Mesh, element: Element) -> Bool {
  outline = model.outline(element)
  match element.shape {
    :face => element.corners.size >= 3 and not geometry.lie_on_one_line(outline)
    :line => element.corners.size >= 2 and any position in outline { position != outline[0] }
    :dots => true
  }
}

pub fn remove_collapsed(take model: Mesh) -> Mesh {
  claim if (old model).is_sound() { result.is_sound() }
  claim draws_what_is_visible(old model, result)

  // The records and directives are left alone.
  claim result == Mesh { ..old model, elements: result.elements }

  survivors = model.elements.filter(element => not is_collapsed(model, element))
  elements =
    survivors.map(element => Element { ..element, corners: needed_corners(model, element) })
  Mesh { ..model, elements }
}

fn is_collapsed(model: Mesh, element: Element) -> Bool {
  claim result == has_collapsed(element.shape, model.outline(element))

  outline = element.corners.map(corner => model.points[corner.point].position)
  prove outline == model.outline(element)
  match element.shape {
    :face => geometry.are_collinear(outline) or retraces_itself(outline)
    :line => outline.all(position => position == outline[0])
    :dots => false
  }
}

// Each side is also walked the other way, as when a quad's opposite corners meet. A test for zero
// signed area would be shorter, but would also remove a twisted quad, which can be seen.
fn retraces_itself(outline: [Position]) -> Bool {
  proved require outline.size >= 3
  claim result == has_no_edge(outline)

  if Set.of(outline).size == outline.size {
    proof pigeonhole(Set.of(outline).keys(), position => position, outline)
    proof distinct_corners_make_an_edge(outline)
    return false
  }

  var walks = Map<(Position, Position), Int>()
  for index, from in outline {
    invariant every side: (Position, Position) {
      (walks.get(side) else 0) == sides(outline)[..index].count_of(side)
    }

    invariant every _, count in walks { count > 0 }

    prove sides(outline)[index] == (from, outline[(index + 1) % outline.size])
    walks.increment((from, outline[(index + 1) % outline.size]))
  }

  prove every side: (Position, Position) {
    (walks.get(side) else 0) == sides(outline).count_of(side)
  }

  prove every side in sides(outline) { walks.has(side) }
  prove every side, _ in walks { sides(outline).has(side) }
  walks.all(((from, to), count) => walks.get((to, from)) == count)
}

fn needed_corners(model: Mesh, element: Element) -> List<Corner> {
  claim every corner in result { element.corners.has(corner) }

  claim result.map(corner => model.vertex(corner))
    == without_repeats(element.shape, model.vertices(element))

  var needed = List<Corner>()
  spec vertices = model.vertices(element)
  for index, corner in element.corners {
    invariant needed.map(kept => model.vertex(kept))
      == range_list(0, index)
        .filter(at => not is_repeated(element.shape, vertices, at))
        .map(at => vertices[at])

    if not repeats_next(model, element, index) { needed.push(corner) }
  }

  needed
}

// Only a face goes on from its last corner to its first.
fn repeats_next(model: Mesh, element: Element, index: Size) -> Bool {
  claim result == is_repeated(element.shape, model.vertices(element), index)

  is_last = index == element.corners.size - 1
  if is_last and element.shape != :face { return false }

  corner = element.corners[index]
  next = element.corners[if is_last { 0 } else { index + 1 }]
  model.points[corner.point] == model.points[next.point]
    and model.texture_at(corner) == model.texture_at(next)
    and model.normal_at(corner) == model.normal_at(next)
}
