// Finds open edges, which are those that just one face has. An edge is known by the positions of
// its ends, so a seam between duplicate points is closed.
part proofs/edges

import graph { UnionFind }
import ./grid { Step }
import ./mesh { Element, Mesh, Position, has_edge, sides }
import ./numbering { Numbering, id_outline, is_numbering, number_positions, outline_by_ids }
import ./twins { LineNumbers }

// `line_number` is where the edge's one face is in the input, or the first of its twins that's
// kept.
pub data OpenEdge { from: Position, to: Position, line_number: Int }

spec fn OpenEdge.joins(self, a: Position, b: Position) -> Bool {
  @from == a and @to == b or @from == b and @to == a
}

// Twins count as one face, so only the one that stands for them has edges.
spec fn is_edge_of(
  model: Mesh,
  redrawn: LineNumbers,
  element: Element,
  a: Position,
  b: Position,
) -> Bool {
  opaque
  element.shape == :face
    and not redrawn.has(element.line_number)
    and has_edge(model.outline(element), a, b)
}

spec fn is_open(model: Mesh, redrawn: LineNumbers, a: Position, b: Position) -> Bool {
  opaque
  model.elements.count(element => is_edge_of(model, redrawn, element, a, b)) == 1
}

spec fn names_its_face(model: Mesh, redrawn: LineNumbers, edge: OpenEdge) -> Bool {
  any face in model.elements {
    face.line_number == edge.line_number and is_edge_of(model, redrawn, face, edge.from, edge.to)
  }
}

spec fn share_an_edge(model: Mesh, redrawn: LineNumbers, first: Element, second: Element) -> Bool {
  any a: Position {
    any b: Position {
      is_edge_of(model, redrawn, first, a, b) and is_edge_of(model, redrawn, second, a, b)
    }
  }
}

// `groups` has a number for each element.
spec fn keeps_neighbors_together(model: Mesh, redrawn: LineNumbers, groups: [Size]) -> Bool {
  opaque
  groups.size == model.elements.size and every at, face in model.elements {
    every other_at, other in model.elements {
      if share_an_edge(model, redrawn, face, other) { groups[at] == groups[other_at] }
    }
  }
}

// The faces at these indexes can't be parted without parting two faces that share an edge.
spec fn in_one_piece(model: Mesh, redrawn: LineNumbers, first: Int, second: Int) -> Bool {
  opaque
  every groups: List<Size> {
    if keeps_neighbors_together(model, redrawn, groups) { groups.get(first) == groups.get(second) }
  }
}

// It's an open edge of the piece that has the face on that line.
spec fn is_border(
  model: Mesh,
  redrawn: LineNumbers,
  line_number: Int,
  a: Position,
  b: Position,
) -> Bool {
  opaque
  is_open(model, redrawn, a, b) and any at, face in model.elements {
    face.line_number == line_number and any other_at, other in model.elements {
      in_one_piece(model, redrawn, at, other_at) and is_edge_of(model, redrawn, other, a, b)
    }
  }
}

spec fn is_closed(model: Mesh, redrawn: LineNumbers, line_number: Int) -> Bool {
  every a: Position {
    every b: Position { not is_border(model, redrawn, line_number, a, b) }
  }
}

// No open edge of its own face's piece was snapped onto this one.
spec fn is_new(original: Mesh, redrawn: LineNumbers, step: Step?, edge: OpenEdge) -> Bool {
  opaque
  every from: Position {
    every to: Position {
      not (is_border(original, redrawn, edge.line_number, from, to)
        and grid.is_snapped(from, edge.from, step)
        and grid.is_snapped(to, edge.to, step))
    }
  }
}

spec fn lists_each_once(edges: [OpenEdge]) -> Bool {
  every later, edge in edges {
    every earlier in 0..later { not edges[earlier].joins(edge.from, edge.to) }
  }
}

pub fn newly_opened(original: Mesh, trimmed: Mesh, step: Step?) -> List<OpenEdge> {
  proved require original.is_sound() and trimmed.is_sound()

  // A trimmed face is traced back to the input by its line number.
  require every at in 1..original.elements.size {
    original.elements[at - 1].line_number < original.elements[at].line_number
  }

  // Twins are found in the input, since faces that only snapping makes alike close each other.
  spec redrawn = twins.redrawn_faces(original, trimmed, number_positions(original))
  claim every line_number: Int {
    redrawn.has(line_number)
      == twins.is_redrawn(original, twins.kept_first(original, trimmed), line_number)
  }

  // No newly opened edge is missed.
  claim every open: OpenEdge {
    if is_open(trimmed, redrawn, open.from, open.to)
        and names_its_face(trimmed, redrawn, open)
        and is_new(original, redrawn, step, open) {
      any edge in result { edge.joins(open.from, open.to) }
    }
  }

  // Whatever else is in the model, a piece that was closed has all of its open edges listed.
  claim every open: OpenEdge {
    if is_open(trimmed, redrawn, open.from, open.to)
        and names_its_face(trimmed, redrawn, open)
        and is_closed(original, redrawn, open.line_number) {
      any edge in result { edge.joins(open.from, open.to) }
    }
  }

  // There's no false alarm, and each edge comes with the input line of its one face.
  claim every edge in result {
    is_open(trimmed, redrawn, edge.from, edge.to)
      and is_new(original, redrawn, step, edge)
      and names_its_face(trimmed, redrawn, edge)
  }

  claim lists_each_once(result)

  numbering = number_positions(original)
  other_twins = twins.redrawn_faces(original, trimmed, numbering)
  (old_edges, pieces) = survey(original, other_twins, numbering)
  proof lines_only_rise(original.elements)
  var was_open = Set<Landing>()
  for done, edge in old_edges {
    invariant are_snapped_edges(original.elements, pieces, old_edges[..done], was_open, step)

    piece = piece_of(original.elements, pieces, edge.line_number)
    was_open.add((piece, grid.snap(edge.from, step), grid.snap(edge.to, step)))
  }

  prove every edge: OpenEdge {
    if piece_on(original.elements, pieces, edge.line_number) is some(piece) {
      is_new(original, redrawn, step, edge)
        == (not was_open.has((piece, edge.from, edge.to))
          and not was_open.has((piece, edge.to, edge.from)))
    }
  } by {
    new_unless_in_set(original, redrawn, pieces, step, old_edges, was_open, edge)
  }

  (open_now, _) = survey(trimmed, other_twins, number_positions(trimmed))
  prove every open: OpenEdge {
    if is_open(trimmed, redrawn, open.from, open.to) and names_its_face(trimmed, redrawn, open) {
      any edge in open_now {
        edge.joins(open.from, open.to) and edge.line_number == open.line_number
      }
    }
  } by {
    listed_with_its_line(trimmed, redrawn, open_now, open)
  }

  open_now.filter(edge => {
    piece = piece_of(original.elements, pieces, edge.line_number)
    not was_open.has((piece, edge.from, edge.to)) and not was_open.has((piece, edge.to, edge.from))
  })
}

// A piece, and where the ends of one of its open edges were snapped to.
type Landing = (Size, Position, Position)

fn piece_of(elements: [Element], pieces: [Size], line_number: Int) -> Size {
  claim if has_own_lines(elements) { piece_on(elements, pieces, line_number) == result }

  index = elements.partition_point(element => element.line_number < line_number)
  if elements[index].line_number != line_number { panic("every face comes from the input") }
  pieces[index]
}

// The ids of two positions, with the lower one first.
type Edge = (Int, Int)

// `first` is an index into the elements.
data Users { faces: Int, first: Size }

// Returns the open edges, and for each element, a number that stands for its piece.
fn survey(
  model: Mesh,
  redrawn: LineNumbers,
  numbering: Numbering<Position>,
) -> (List<OpenEdge>, List<Size>) {
  proved require model.is_sound() and is_numbering(model, numbering.distinct, numbering.ids)
  claim are_open_edges(model, redrawn, result.0)
  claim lists_each_once(result.0)
  claim are_pieces(model, redrawn, result.1)

  Numbering { distinct: positions, ids: position_ids } = numbering
  (users_by_edge, pieces) = count_users(model.elements, redrawn, position_ids)
  proof finest_groups_are_pieces(model, redrawn, positions, position_ids, pieces)
  open = users_by_edge.filter_map(((from, to), users) => {
    if users.faces > 1 { return none }
    line_number = model.elements[users.first].line_number
    OpenEdge { from: positions[from], to: positions[to], line_number }
  })

  prove every edge, users in users_by_edge { is_real(model, redrawn, positions, edge, users) } by {
    counted_edge_is_real(model, redrawn, positions, position_ids, edge, users)
  }

  prove every edge, users in users_by_edge {
    if users.faces == 1 {
      any listed in open {
        listed.from == positions[edge.0] and listed.to == positions[edge.1]
      }
    }
  }

  prove every a: Position {
    every b: Position {
      if is_open(model, redrawn, a, b) {
        any edge, users in users_by_edge { users.faces == 1 and has_ends(edge, positions, a, b) }
      }
    }
  } by {
    open_edge_is_counted(model, redrawn, positions, position_ids, users_by_edge, a, b)
  }

  (open, pieces)
}

// Also joins the faces into pieces, since looking each edge up is the slow part of both jobs.
fn count_users(
  elements: [Element],
  redrawn: LineNumbers,
  position_ids: [Size],
) -> (Map<Edge, Users>, List<Size>) {
  claim every edge: Edge {
    faces_at(result.0, edge) == faces_with(elements, redrawn, position_ids, edge)
  }

  claim every edge, users in result.0 {
    has_first_user(elements, redrawn, position_ids, edge, users)
  }

  claim are_finest_groups(elements, redrawn, position_ids, result.1)

  var users_by_edge = Map<Edge, Users>(), pieces = UnionFind.new()
  for done, element in elements {
    invariant every edge: Edge {
      faces_at(users_by_edge, edge) == faces_with(elements[..done], redrawn, position_ids, edge)
    }

    invariant every known, users in users_by_edge {
      has_first_user(elements, redrawn, position_ids, known, users)
    }

    invariant joins_no_more(elements, redrawn, position_ids, pieces)

    if element.shape != :face or redrawn.has(element.line_number) { continue }
    no_users = Users { faces: 0, first: done }
    edges = edges_of(element, position_ids)
    spec before = users_by_edge
    for edges_done, edge in edges {
      invariant every any_edge: Edge {
        faces_at(users_by_edge, any_edge)
          == faces_at(before, any_edge) + Int(edges[..edges_done].has(any_edge))
      }

      invariant every known, users in users_by_edge {
        has_first_user(elements, redrawn, position_ids, known, users)
      }

      invariant joins_no_more(elements, redrawn, position_ids, pieces)
      invariant every at in 0..done {
        every known: Edge {
          if is_user(elements[at], redrawn, position_ids, known) {
            is_with_first_user(pieces, users_by_edge, at, known)
          }
        }
      }

      invariant every known in edges[..edges_done] {
        is_with_first_user(pieces, users_by_edge, done, known)
      }

      edit users = users_by_edge.get_or_insert(edge, no_users)
      users.faces += 1
      _ = pieces.union(users.first, done)
    }
  }

  (users_by_edge, pieces.labels(elements.size))
}

// A side that the face also walks the other way doesn't bound it, and so can't close a gap.
fn edges_of(face: Element, position_ids: [Size]) -> List<Edge> {
  claim result.all_distinct(edge => edge)
  claim every edge: Edge {
    result.has(edge)
      == (edge.0 < edge.1 and has_edge(id_outline(face, position_ids), edge.0, edge.1))
  }

  spec walked = sides(id_outline(face, position_ids))
  var net_walks = Map<Edge, Int>()
  for index, corner in face.corners {
    invariant every edge: Edge {
      (net_walks.get(edge) else 0) == net_walks_along(walked[..index], edge)
    }

    from = position_ids[corner.point]
    to = position_ids[face.corners[(index + 1) % face.corners.size].point]
    prove walked[index] == (from, to)
    net_walks.get_or_insert((min(from, to), max(from, to)), 0) += (to - from).sign()
  }

  prove every edge: Edge {
    (net_walks.get(edge) else 0) == net_walks_along(walked, edge)
  }

  net_walks.filter_map((edge, net) => if net == 0 { none } else { edge })
}
