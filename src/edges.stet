// Finds open edges, which are those that just one face has. An edge is known by the positions of
// its ends, so a seam between duplicate points is closed.
part proofs/edges

import ./grid { Step }
import ./mesh { Element, Mesh, Position, has_edge, sides }
import ./rotation { is_rotation }

// `line_number` is where the edge's one face is in the input.
pub data OpenEdge { from: Position, to: Position, line_number: Int }

spec fn OpenEdge.joins(self, a: Position, b: Position) -> Bool {
  @from == a and @to == b or @from == b and @to == a
}

// The outlines have the same corners in the same order or the reverse, starting at any one.
spec fn go_round_alike<T: Exact + Equal>(a: [T], b: [T]) -> Bool {
  is_rotation(a, b) or is_rotation(a, b.reversed())
}

spec fn are_twins(model: Mesh, a: Element, b: Element) -> Bool {
  opaque
  a.shape == :face and b.shape == :face and go_round_alike(model.outline(a), model.outline(b))
}

spec fn has_twin_above(model: Mesh, at: Int) -> Bool {
  0 <= at < model.elements.size
    and any above in 0..at { are_twins(model, model.elements[above], model.elements[at]) }
}

spec fn is_redrawn(model: Mesh, line_number: Int) -> Bool {
  any at, face in model.elements {
    face.line_number == line_number and has_twin_above(model, at)
  }
}

// Some faces, known by their lines in the input, which they keep when they're trimmed.
type LineNumbers = Set<Int>

// Twins count as one face, so only the first of them has edges.
spec fn is_edge_of(
  model: Mesh,
  redrawn: LineNumbers,
  element: Element,
  a: Position,
  b: Position,
) -> Bool {
  opaque
  element.shape == :face
    and not redrawn.has(element.line_number)
    and has_edge(model.outline(element), a, b)
}

spec fn is_open(model: Mesh, redrawn: LineNumbers, a: Position, b: Position) -> Bool {
  opaque
  model.elements.count(element => is_edge_of(model, redrawn, element, a, b)) == 1
}

spec fn names_its_face(model: Mesh, redrawn: LineNumbers, edge: OpenEdge) -> Bool {
  any face in model.elements {
    face.line_number == edge.line_number and is_edge_of(model, redrawn, face, edge.from, edge.to)
  }
}

// No open edge of the original was snapped onto this one.
spec fn is_new(
  original: Mesh,
  redrawn: LineNumbers,
  step: Step?,
  a: Position,
  b: Position,
) -> Bool {
  opaque
  every from: Position {
    every to: Position {
      not (is_open(original, redrawn, from, to)
        and grid.is_snapped(from, a, step)
        and grid.is_snapped(to, b, step))
    }
  }
}

spec fn lists_each_once(edges: [OpenEdge]) -> Bool {
  every later, edge in edges {
    every earlier in 0..later { not edges[earlier].joins(edge.from, edge.to) }
  }
}

pub fn newly_opened(original: Mesh, trimmed: Mesh, step: Step?) -> List<OpenEdge> {
  proved require original.is_sound() and trimmed.is_sound()

  // Twins are found in the input, since faces that only snapping makes alike close each other.
  spec redrawn = redrawn_faces(original, number_positions(original))
  claim every line_number: Int {
    redrawn.has(line_number) == is_redrawn(original, line_number)
  }

  // No newly opened edge is missed.
  claim every a: Position {
    every b: Position {
      if is_open(trimmed, redrawn, a, b) and is_new(original, redrawn, step, a, b) {
        any edge in result { edge.joins(a, b) }
      }
    }
  }

  // There's no false alarm, and each edge comes with the input line of its one face.
  claim every edge in result {
    is_open(trimmed, redrawn, edge.from, edge.to)
      and is_new(original, redrawn, step, edge.from, edge.to)
      and names_its_face(trimmed, redrawn, edge)
  }

  claim lists_each_once(result)

  numbering = number_positions(original)
  later_twins = redrawn_faces(original, numbering)
  old_edges = open_edges(original, later_twins, numbering)
  var was_open = Set<(Position, Position)>()
  for done, edge in old_edges {
    invariant are_snapped_edges(old_edges[..done], was_open, step)

    was_open.add((grid.snap(edge.from, step), grid.snap(edge.to, step)))
  }

  prove every a: Position {
    every b: Position {
      is_new(original, redrawn, step, a, b)
        == (not was_open.has((a, b)) and not was_open.has((b, a)))
    }
  } by {
    new_unless_in_set(original, redrawn, step, old_edges, was_open, a, b)
  }

  open_edges(trimmed, later_twins, number_positions(trimmed)).filter(edge => {
    not was_open.has((edge.from, edge.to)) and not was_open.has((edge.to, edge.from))
  })
}

fn redrawn_faces(model: Mesh, numbering: Numbering) -> LineNumbers {
  proved require model.is_sound() and is_numbering(model, numbering.positions, numbering.ids)
  claim every line_number: Int { result.has(line_number) == is_redrawn(model, line_number) }

  var outlines = Set<List<Int>>(), redrawn = Set<Int>()
  for done, face in model.elements {
    invariant are_outlines_of(model.elements[..done], numbering.ids, outlines)
    invariant every line_number: Int {
      redrawn.has(line_number) == any at in 0..done {
        model.elements[at].line_number == line_number and has_twin_above(model, at)
      }
    }

    if face.shape != :face { continue }
    outline = face.corners.map(corner => numbering.ids[corner.point])
    prove outline == id_outline(face, numbering.ids)
    (forward, backward) = (rotation.least(outline), rotation.least(outline.reversed()))
    proof twin_was_seen(model, numbering, done, outlines, forward, backward)
    if outlines.has(forward) or outlines.has(backward) { redrawn.add(face.line_number) }
    outlines.put(forward)
  }

  redrawn
}

// The ids of two positions, with the lower one first.
type Edge = (Int, Int)

data Users { faces: Int, first_line_number: Int }

fn open_edges(model: Mesh, redrawn: LineNumbers, numbering: Numbering) -> List<OpenEdge> {
  proved require model.is_sound() and is_numbering(model, numbering.positions, numbering.ids)
  claim every edge in result {
    is_open(model, redrawn, edge.from, edge.to) and names_its_face(model, redrawn, edge)
  }

  claim every a: Position {
    every b: Position {
      if is_open(model, redrawn, a, b) {
        any edge in result { edge.joins(a, b) }
      }
    }
  }

  claim lists_each_once(result)

  Numbering { positions, ids: position_ids } = numbering
  users_by_edge = count_users(model.elements, redrawn, position_ids)
  open = users_by_edge.filter_map(((from, to), users) => {
    if users.faces > 1 { return none }
    OpenEdge { from: positions[from], to: positions[to], line_number: users.first_line_number }
  })

  prove every edge, users in users_by_edge { is_real(model, redrawn, positions, edge, users) } by {
    counted_edge_is_real(model, redrawn, positions, position_ids, edge, users)
  }

  prove every edge, users in users_by_edge {
    if users.faces == 1 {
      any listed in open {
        listed.from == positions[edge.0] and listed.to == positions[edge.1]
      }
    }
  }

  prove every a: Position {
    every b: Position {
      if is_open(model, redrawn, a, b) {
        any edge, users in users_by_edge { users.faces == 1 and has_ends(edge, positions, a, b) }
      }
    }
  } by {
    open_edge_is_counted(model, redrawn, positions, position_ids, users_by_edge, a, b)
  }

  open
}

// Each different position, and for each point, the index of its position in that list.
data Numbering { positions: List<Position>, ids: List<Int> }

fn number_positions(model: Mesh) -> Numbering {
  claim is_numbering(model, result.positions, result.ids)

  var positions = Set<Position>(), position_ids = List<Int>()
  for done, point in model.points {
    invariant position_ids.size == done
    invariant every at, id in position_ids {
      0 <= id < positions.size and positions.key_at(id) == model.points[at].position
    }

    positions.add(point.position)
    position_ids.push(positions.position(point.position) else panic("it was just added"))
  }

  Numbering { positions: positions.into_list(), ids: position_ids }
}

fn count_users(elements: [Element], redrawn: LineNumbers, position_ids: [Int]) -> Map<Edge, Users> {
  claim every edge: Edge {
    faces_at(result, edge) == faces_with(elements, redrawn, position_ids, edge)
  }

  claim every edge, users in result { has_first_user(elements, redrawn, position_ids, edge, users) }

  var users_by_edge = Map<Edge, Users>()
  for done, element in elements {
    invariant every edge: Edge {
      faces_at(users_by_edge, edge) == faces_with(elements[..done], redrawn, position_ids, edge)
    }

    if element.shape != :face or redrawn.has(element.line_number) { continue }
    no_users = Users { faces: 0, first_line_number: element.line_number }
    edges = edges_of(element, position_ids)
    spec before = users_by_edge
    for edges_done, edge in edges {
      invariant every any_edge: Edge {
        faces_at(users_by_edge, any_edge)
          == faces_at(before, any_edge) + Int(edges[..edges_done].has(any_edge))
      }

      invariant every known, users in users_by_edge {
        has_first_user(elements, redrawn, position_ids, known, users)
      }

      users_by_edge.get_or_insert(edge, no_users).faces += 1
    }
  }

  users_by_edge
}

// A side that the face also walks the other way doesn't bound it, and so can't close a gap.
fn edges_of(face: Element, position_ids: [Int]) -> List<Edge> {
  claim result.all_distinct(edge => edge)
  claim every edge: Edge {
    result.has(edge)
      == (edge.0 < edge.1 and has_edge(id_outline(face, position_ids), edge.0, edge.1))
  }

  spec walked = sides(id_outline(face, position_ids))
  var net_walks = Map<Edge, Int>()
  for index, corner in face.corners {
    invariant every edge: Edge {
      (net_walks.get(edge) else 0) == net_walks_along(walked[..index], edge)
    }

    from = position_ids[corner.point]
    to = position_ids[face.corners[(index + 1) % face.corners.size].point]
    prove walked[index] == (from, to)
    net_walks.get_or_insert((min(from, to), max(from, to)), 0) += (to - from).sign()
  }

  prove every edge: Edge {
    (net_walks.get(edge) else 0) == net_walks_along(walked, edge)
  }

  net_walks.filter_map((edge, net) => if net == 0 { none } else { edge })
}
