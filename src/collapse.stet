// Removes the elements that have nothing left to draw, and the corners that only repeat another.
part proofs/collapse

import ./geometry { Direction }
import ./mesh { Corner, Element, Mesh, Position, Shape, Vertex, following, sides }

// The spec functions here share no code with the functions that they judge.
spec fn has_collapsed(shape: Shape, outline: [Position]) -> Bool {
  match shape {
    :face => geometry.lie_on_one_line(outline) or only_retraces(outline)
    :line => every position in outline { position == outline[0] }
    :dots => false
  }
}

// The outline comes back to a corner, and walks every stretch of every line as often backward as
// forward, wherever its corners are along the way.
spec fn only_retraces(outline: [Position]) -> Bool {
  not outline.all_distinct(position => position)
    and every way: (Position, Direction) { net_departures(sides(outline), way.0, way.1) == 0 }
}

// Of the sides in that direction, how many more start at the position than end there.
spec fn net_departures(walked: [(Position, Position)], at: Position, direction: Direction) -> Int {
  walked.sum(((from, to)) => if direction.runs_along(from, to) {
    Int(from == at) - Int(to == at)
  } else {
    0
  })
}

// The next corner has the same position, color, texture coordinates and normal.
spec fn is_repeated(shape: Shape, vertices: [Vertex], at: Int) -> Bool {
  0 <= at < vertices.size
    and (shape == :face or at < vertices.size - 1)
    and vertices[at] == vertices[following(at, vertices.size)]
}

spec fn without_repeats(shape: Shape, vertices: [Vertex]) -> [Vertex] {
  range_list(0, vertices.size)
    .filter(at => not is_repeated(shape, vertices, at))
    .map(at => vertices[at])
}

pub spec fn visible_elements(model: Mesh) -> [Element] {
  model.elements.filter(element => not has_collapsed(element.shape, model.outline(element)))
}

// Just the collapsed elements and the repeated corners are gone. The rest are in their old order,
// under the same directives, and with the same values, however the records are numbered.
pub spec fn draws_what_is_visible(before: Mesh, after: Mesh) -> Bool {
  visible = visible_elements(before)
  after.directives == before.directives
    and after.elements.size == visible.size
    and every at, element in visible {
      after.elements[at] == Element { ..element, corners: after.elements[at].corners }
        and after.vertices(after.elements[at])
          == without_repeats(element.shape, before.vertices(element))
    }
}

// Dropping repeated corners mustn't lose any of a survivor's values.
pub spec fn keeps_every_vertex(before: Mesh, after: Mesh) -> Bool {
  every at, element in visible_elements(before) {
    at < after.elements.size and every vertex in before.vertices(element) {
      after.vertices(after.elements[at]).has(vertex)
    }
  }
}

// Nor may it leave a face or a line that a loader would refuse, or that can't be seen.
pub spec fn is_drawable(model: Mesh, element: Element) -> Bool {
  outline = model.outline(element)
  match element.shape {
    :face => element.corners.size >= 3 and not geometry.lie_on_one_line(outline)
    :line => element.corners.size >= 2 and any position in outline { position != outline[0] }
    :dots => true
  }
}

pub fn remove_collapsed(take model: Mesh) -> Mesh {
  claim if (old model).is_sound() { result.is_sound() }
  claim draws_what_is_visible(old model, result)

  // The records and directives are left alone.
  claim result == Mesh { ..old model, elements: result.elements }

  survivors = model.elements.filter(element => not is_collapsed(model, element))
  elements =
    survivors.map(element => Element { ..element, corners: needed_corners(model, element) })
  Mesh { ..model, elements }
}

fn is_collapsed(model: Mesh, element: Element) -> Bool {
  claim result == has_collapsed(element.shape, model.outline(element))

  outline = element.corners.map(corner => model.points[corner.point].position)
  prove outline == model.outline(element)
  match element.shape {
    :face => geometry.are_collinear(outline) or retraces_itself(outline)
    :line => outline.all(position => position == outline[0])
    :dots => false
  }
}

// As when a quad's opposite corners meet, or a letter's strokes lose their width. A test for zero
// signed area would be shorter, but would also remove a twisted quad, which can be seen.
fn retraces_itself(outline: [Position]) -> Bool {
  claim result == only_retraces(outline)

  if not has_repeat(outline) { return false }

  var departures = Map<(Position, Direction), Int>()
  for index, from in outline {
    invariant every way: (Position, Direction) {
      (departures.get(way) else 0) == net_departures(sides(outline)[..index], way.0, way.1)
    }

    to = outline[(index + 1) % outline.size]
    prove sides(outline)[index] == (from, to)
    if from == to { continue }
    direction = geometry.direction(from, to)
    departures.get_or_insert((from, direction), 0) += 1
    departures.get_or_insert((copy to, direction), 0) -= 1
  }

  prove every way: (Position, Direction) {
    (departures.get(way) else 0) == net_departures(sides(outline), way.0, way.1)
  }

  departures.all((_, net) => net == 0)
}

fn has_repeat(outline: [Position]) -> Bool {
  claim result == not outline.all_distinct(position => position)

  Set.of(outline).size < outline.size
}

fn needed_corners(model: Mesh, element: Element) -> List<Corner> {
  claim every corner in result { element.corners.has(corner) }

  claim result.map(corner => model.vertex(corner))
    == without_repeats(element.shape, model.vertices(element))

  var needed = List<Corner>()
  spec vertices = model.vertices(element)
  for index, corner in element.corners {
    invariant needed.map(kept => model.vertex(kept))
      == range_list(0, index)
        .filter(at => not is_repeated(element.shape, vertices, at))
        .map(at => vertices[at])

    if not repeats_next(model, element, index) { needed.push(corner) }
  }

  needed
}

// Only a face goes on from its last corner to its first.
fn repeats_next(model: Mesh, element: Element, index: Size) -> Bool {
  claim result == is_repeated(element.shape, model.vertices(element), index)

  is_last = index == element.corners.size - 1
  if is_last and element.shape != :face { return false }

  corner = element.corners[index]
  next = element.corners[if is_last { 0 } else { index + 1 }]
  model.points[corner.point] == model.points[next.point]
    and model.texture_at(corner) == model.texture_at(next)
    and model.normal_at(corner) == model.normal_at(next)
}
