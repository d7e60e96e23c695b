// Finds open edges, which are those that just one face has. An edge is known by the positions of
// its ends, so a seam between duplicate points is closed.
part proofs/edges

import ./mesh { Element, Mesh, Position, has_edge, sides }
import ./numbering { Numbering, id_outline, is_numbering, outline_by_ids }
import ./twins { LineNumbers }

// `line_number` is where the edge's one face is in the input, or the first of its twins that's
// kept.
pub data OpenEdge { from: Position, to: Position, line_number: Int }

pub spec fn OpenEdge.joins(self, a: Position, b: Position) -> Bool {
  @from == a and @to == b or @from == b and @to == a
}

// Twins count as one face, so only the one that stands for them has edges.
pub spec fn is_edge_of(
  model: Mesh,
  redrawn: LineNumbers,
  element: Element,
  a: Position,
  b: Position,
) -> Bool {
  opaque
  element.shape == :face
    and not redrawn.has(element.line_number)
    and has_edge(model.outline(element), a, b)
}

pub spec fn is_open(model: Mesh, redrawn: LineNumbers, a: Position, b: Position) -> Bool {
  opaque
  model.elements.count(element => is_edge_of(model, redrawn, element, a, b)) == 1
}

pub spec fn names_its_face(model: Mesh, redrawn: LineNumbers, edge: OpenEdge) -> Bool {
  any face in model.elements {
    face.line_number == edge.line_number and is_edge_of(model, redrawn, face, edge.from, edge.to)
  }
}

pub spec fn are_open_edges(model: Mesh, redrawn: LineNumbers, edges: [OpenEdge]) -> Bool {
  (every edge in edges {
    is_open(model, redrawn, edge.from, edge.to) and names_its_face(model, redrawn, edge)
  })
    and every from: Position {
      every to: Position {
        if is_open(model, redrawn, from, to) {
          any edge in edges { edge.joins(from, to) }
        }
      }
    }
}

pub spec fn lists_each_once(edges: [OpenEdge]) -> Bool {
  every later, edge in edges {
    every earlier in 0..later { not edges[earlier].joins(edge.from, edge.to) }
  }
}

// The ids of two positions, with the lower one first.
pub type Edge = (Int, Int)

// How many faces have an edge, and the index of the first among the elements.
data Users { faces: Int, first: Size }

// The indexes of two faces that share an edge.
pub type Neighbors = (Size, Size)

// Which of a model's faces have each edge. `neighbors` pairs an edge's first face with each of its
// others. A list of faces for each edge would be simpler, but makes a whole run up to 7% slower.
pub type EdgeTable {
  pub readonly model: read Mesh,
  pub readonly redrawn: read LineNumbers,
  pub readonly numbering: read Numbering<Position>,
  users_by_edge: Map<Edge, Users>,
  pub readonly neighbors: List<Neighbors>,
}
  claim @model.is_sound() and is_numbering(@model, @numbering.distinct, @numbering.ids)
  claim counts_users(@model.elements, @redrawn, @numbering.ids, @users_by_edge)
  claim every pair in @neighbors {
    are_neighbors(@model.elements, @redrawn, @numbering.ids, pair)
  }
  claim are_all_paired(@model.elements, @redrawn, @numbering.ids, @users_by_edge, @neighbors)

pub fn EdgeTable.new(
  model: Mesh,
  redrawn: LineNumbers,
  numbering: Numbering<Position>,
) -> EdgeTable {
  proved require model.is_sound() and is_numbering(model, numbering.distinct, numbering.ids)
  claim identical(result.model, model) and identical(result.redrawn, redrawn)

  elements = model.elements
  ids = numbering.ids
  var users_by_edge = Map<Edge, Users>(), neighbors = List<Neighbors>()
  for done, element in elements {
    invariant counts_users(elements[..done], redrawn, ids, users_by_edge)
    invariant every pair in neighbors { are_neighbors(elements, redrawn, ids, pair) }
    invariant are_all_paired(elements[..done], redrawn, ids, users_by_edge, neighbors)

    if element.shape != :face or redrawn.has(element.line_number) { continue }
    edges = edges_of(element, ids)
    spec before = users_by_edge
    for edges_done, edge in edges {
      invariant every any_edge: Edge {
        faces_at(users_by_edge, any_edge)
          == faces_at(before, any_edge) + Int(edges[..edges_done].has(any_edge))
      }

      invariant every known, users in users_by_edge {
        has_first_user(elements[..done + 1], redrawn, ids, known, users)
      }

      invariant every pair in neighbors { are_neighbors(elements, redrawn, ids, pair) }
      invariant are_all_paired(elements[..done], redrawn, ids, users_by_edge, neighbors)
      invariant every known in edges[..edges_done] {
        is_paired(users_by_edge, neighbors, done, known)
      }

      edit users = users_by_edge.get_or_insert(edge, Users { faces: 0, first: done })
      users.faces += 1
      if users.first != done { neighbors.push((users.first, done)) }
    }
  }

  EdgeTable { model, redrawn, numbering, users_by_edge, neighbors }
}

pub fn EdgeTable.open_edges(self) -> List<OpenEdge> {
  claim are_open_edges(@model, @redrawn, result)
  claim lists_each_once(result)

  positions = @numbering.distinct
  open = @users_by_edge.filter_map(((from, to), users) => {
    if users.faces > 1 { return none }
    line_number = @model.elements[users.first].line_number
    OpenEdge { from: positions[from], to: positions[to], line_number }
  })

  prove every edge, users in @users_by_edge {
    is_real(@model, @redrawn, positions, edge, users)
  } by {
    counted_edge_is_real(@model, @redrawn, positions, @numbering.ids, edge, users)
  }

  prove every edge, users in @users_by_edge {
    if users.faces == 1 {
      any listed in open {
        listed.from == positions[edge.0] and listed.to == positions[edge.1]
      }
    }
  }

  prove every a: Position {
    every b: Position {
      if is_open(@model, @redrawn, a, b) {
        any edge, users in @users_by_edge { users.faces == 1 and has_ends(edge, positions, a, b) }
      }
    }
  } by {
    open_edge_is_counted(@model, @redrawn, positions, @numbering.ids, @users_by_edge, a, b)
  }

  open
}

// A side that the face also walks the other way doesn't bound it, and so can't close a gap.
fn edges_of(face: Element, position_ids: [Size]) -> List<Edge> {
  claim result.all_distinct(edge => edge)
  claim every edge: Edge {
    result.has(edge)
      == (edge.0 < edge.1 and has_edge(id_outline(face, position_ids), edge.0, edge.1))
  }

  spec walked = sides(id_outline(face, position_ids))
  var net_walks = Map<Edge, Int>()
  for index, corner in face.corners {
    invariant every edge: Edge {
      (net_walks.get(edge) else 0) == net_walks_along(walked[..index], edge)
    }

    from = position_ids[corner.point]
    to = position_ids[face.corners[(index + 1) % face.corners.size].point]
    prove walked[index] == (from, to)
    net_walks.get_or_insert((min(from, to), max(from, to)), 0) += (to - from).sign()
  }

  prove every edge: Edge {
    (net_walks.get(edge) else 0) == net_walks_along(walked, edge)
  }

  net_walks.filter_map((edge, net) => if net == 0 { none } else { edge })
}
