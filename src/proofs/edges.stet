// The code in edges.stet finds edges by ids. This ties those to positions.
part of edges

spec fn net_walks_along(walked: [(Int, Int)], edge: Edge) -> Int {
  if edge.0 < edge.1 {
    walked.count_of((edge.0, edge.1)) - walked.count_of((edge.1, edge.0))
  } else {
    0
  }
}

pub spec fn is_user(element: Element, redrawn: LineNumbers, ids: [Size], edge: Edge) -> Bool {
  opaque
  element.shape == :face
    and not redrawn.has(element.line_number)
    and edge.0 < edge.1
    and has_edge(id_outline(element, ids), edge.0, edge.1)
}

spec fn faces_with(elements: [Element], redrawn: LineNumbers, ids: [Size], edge: Edge) -> Int {
  elements.count(element => is_user(element, redrawn, ids, edge))
}

spec fn faces_at(users_by_edge: Map<Edge, Users>, edge: Edge) -> Int {
  if users_by_edge.get(edge) is some(users) { users.faces } else { 0 }
}

spec fn has_first_user(
  elements: [Element],
  redrawn: LineNumbers,
  ids: [Size],
  edge: Edge,
  users: Users,
) -> Bool {
  users.faces >= 1
    and users.first < elements.size
    and is_user(elements[users.first], redrawn, ids, edge)
}

spec fn counts_users(
  elements: [Element],
  redrawn: LineNumbers,
  ids: [Size],
  users_by_edge: Map<Edge, Users>,
) -> Bool {
  (every edge: Edge {
    faces_at(users_by_edge, edge) == faces_with(elements, redrawn, ids, edge)
  }) and every edge, users in users_by_edge { has_first_user(elements, redrawn, ids, edge, users) }
}

spec fn are_neighbors(
  elements: [Element],
  redrawn: LineNumbers,
  ids: [Size],
  pair: Neighbors,
) -> Bool {
  pair.0 < elements.size and pair.1 < elements.size and any edge: Edge {
    is_user(elements[pair.0], redrawn, ids, edge) and is_user(elements[pair.1], redrawn, ids, edge)
  }
}

// The face at that index is the edge's first, or is paired with the one that is.
spec fn is_paired(
  users_by_edge: Map<Edge, Users>,
  neighbors: [Neighbors],
  at: Size,
  edge: Edge,
) -> Bool {
  users_by_edge.get(edge) is some(users) and (users.first == at or neighbors.has((users.first, at)))
}

spec fn are_all_paired(
  elements: [Element],
  redrawn: LineNumbers,
  ids: [Size],
  users_by_edge: Map<Edge, Users>,
  neighbors: [Neighbors],
) -> Bool {
  every at, element in elements {
    every edge: Edge {
      if is_user(element, redrawn, ids, edge) { is_paired(users_by_edge, neighbors, at, edge) }
    }
  }
}

spec fn is_real(
  model: Mesh,
  redrawn: LineNumbers,
  positions: [Position],
  edge: Edge,
  users: Users,
) -> Bool {
  if not (0 <= edge.0 < edge.1 < positions.size) { return false }
  first = model.elements.get(users.first) else return false
  (from, to) = (positions[edge.0], positions[edge.1])
  users.faces == model.elements.count(element => is_edge_of(model, redrawn, element, from, to))
    and names_its_face(model, redrawn, OpenEdge { from, to, line_number: first.line_number })
}

spec fn has_ends(edge: Edge, positions: [Position], a: Position, b: Position) -> Bool {
  positions.get(edge.0) == a and positions.get(edge.1) == b
    or positions.get(edge.0) == b and positions.get(edge.1) == a
}

// `a` and `b` are corners of the face.
pub spec fn edge_between(
  model: Mesh,
  ids: [Size],
  face: Element,
  a: Position,
  b: Position,
) -> (Int, Int) {
  a_id = id_outline(face, ids).get(model.outline(face).find(a) else 0) else 0
  b_id = id_outline(face, ids).get(model.outline(face).find(b) else 0) else 0
  (min(a_id, b_id), max(a_id, b_id))
}

pub proof fn edge_ends_are_corners<T: Exact + Equal>(outline: [T], a: T, b: T) {
  require has_edge(outline, a, b)
  claim outline.has(a) and outline.has(b) and a != b
}

proof fn same_walks(
  id_sides: [(Int, Int)],
  real_sides: [(Position, Position)],
  by_id: (Int, Int),
  real: (Position, Position),
) {
  require id_sides.size == real_sides.size
  require every at, side in id_sides { (side == by_id) == (real_sides[at] == real) }
  claim id_sides.count_of(by_id) == real_sides.count_of(real)

  if id_sides.size > 0 {
    same_walks(id_sides[..id_sides.size - 1], real_sides[..id_sides.size - 1], by_id, real)
  }
}

pub proof fn user_has_the_edge(
  model: Mesh,
  redrawn: LineNumbers,
  positions: [Position],
  ids: [Size],
  element: Element,
  edge: Edge,
) {
  require model.is_sound(), is_numbering(model, positions, ids), model.elements.has(element)
  require 0 <= edge.0 < edge.1 < positions.size
  claim is_user(element, redrawn, ids, edge)
    == is_edge_of(model, redrawn, element, positions[edge.0], positions[edge.1])

  outline_by_ids(model, positions, ids, element)
  id_sides = sides(id_outline(element, ids))
  real_sides = sides(model.outline(element))

  same_walks(id_sides, real_sides, (edge.0, edge.1), (positions[edge.0], positions[edge.1]))
  same_walks(id_sides, real_sides, (edge.1, edge.0), (positions[edge.1], positions[edge.0]))
}

proof fn same_face_count(
  model: Mesh,
  redrawn: LineNumbers,
  positions: [Position],
  ids: [Size],
  edge: Edge,
) {
  require model.is_sound(), is_numbering(model, positions, ids)
  require 0 <= edge.0 < edge.1 < positions.size
  claim faces_with(model.elements, redrawn, ids, edge) == model.elements.count(
    element => is_edge_of(model, redrawn, element, positions[edge.0], positions[edge.1])
  )

  prove every element in model.elements {
    is_user(element, redrawn, ids, edge)
      == is_edge_of(model, redrawn, element, positions[edge.0], positions[edge.1])
  } by {
    user_has_the_edge(model, redrawn, positions, ids, element, edge)
  }
}

proof fn counted_edge_is_real(
  model: Mesh,
  redrawn: LineNumbers,
  positions: [Position],
  ids: [Size],
  edge: Edge,
  users: Users,
) {
  require model.is_sound(), is_numbering(model, positions, ids)
  require users.faces == faces_with(model.elements, redrawn, ids, edge),
    has_first_user(model.elements, redrawn, ids, edge, users)
  claim is_real(model, redrawn, positions, edge, users)

  face = model.elements[users.first]
  user_has_the_edge(model, redrawn, positions, ids, face, edge)
  same_face_count(model, redrawn, positions, ids, edge)
}

proof fn open_both_ways(model: Mesh, redrawn: LineNumbers, a: Position, b: Position) {
  claim is_open(model, redrawn, a, b) == is_open(model, redrawn, b, a)

  count_same(
    model.elements,
    element => is_edge_of(model, redrawn, element, a, b),
    element => is_edge_of(model, redrawn, element, b, a),
  )
}

proof fn open_edge_is_counted(
  model: Mesh,
  redrawn: LineNumbers,
  positions: [Position],
  ids: [Size],
  users_by_edge: Map<Edge, Users>,
  a: Position,
  b: Position,
) {
  require model.is_sound(), is_numbering(model, positions, ids), is_open(model, redrawn, a, b)
  require every edge: Edge {
    faces_at(users_by_edge, edge) == faces_with(model.elements, redrawn, ids, edge)
  }

  claim any edge, users in users_by_edge { users.faces == 1 and has_ends(edge, positions, a, b) }

  if model.elements.first_where(face => is_edge_of(model, redrawn, face, a, b)) is some(face) {
    outline_by_ids(model, positions, ids, face)
    edge_ends_are_corners(model.outline(face), a, b)
    edge = edge_between(model, ids, face, a, b)
    open_both_ways(model, redrawn, a, b)
    same_face_count(model, redrawn, positions, ids, edge)
    prove faces_at(users_by_edge, edge) == 1
  }
}

pub proof fn one_face_has_it(model: Mesh, redrawn: LineNumbers, a: Position, b: Position, at: Int) {
  require 0 <= at < model.elements.size
  require is_open(model, redrawn, a, b), is_edge_of(model, redrawn, model.elements[at], a, b)
  claim every other_at, other in model.elements {
    is_edge_of(model, redrawn, other, a, b) == (other_at == at)
  }

  claim every other in model.elements {
    is_edge_of(model, redrawn, other, b, a) == is_edge_of(model, redrawn, other, a, b)
  }
}
