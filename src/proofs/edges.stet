// The code in edges.stet counts edges by the ids of their ends. This ties those to positions.
part of edges

spec fn is_numbering(model: Mesh, positions: [Position], ids: [Int]) -> Bool {
  positions.all_distinct(position => position)
    and ids.size == model.points.size
    and every at, id in ids {
      0 <= id < positions.size and positions[id] == model.points[at].position
    }
}

spec fn id_outline(element: Element, ids: [Int]) -> [Int] {
  element.corners.map(corner => ids.get(corner.point) else 0)
}

spec fn net_walks_along(walked: [(Int, Int)], edge: Edge) -> Int {
  if edge.0 < edge.1 {
    walked.count_of((edge.0, edge.1)) - walked.count_of((edge.1, edge.0))
  } else {
    0
  }
}

spec fn is_user(element: Element, ids: [Int], edge: Edge) -> Bool {
  opaque
  element.shape == :face and edge.0 < edge.1 and has_edge(id_outline(element, ids), edge.0, edge.1)
}

spec fn faces_with(elements: [Element], ids: [Int], edge: Edge) -> Int {
  elements.count(element => is_user(element, ids, edge))
}

spec fn faces_at(users_by_edge: Map<Edge, Users>, edge: Edge) -> Int {
  if users_by_edge.get(edge) is some(users) { users.faces } else { 0 }
}

spec fn has_first_user(elements: [Element], ids: [Int], edge: Edge, users: Users) -> Bool {
  users.faces >= 1 and any face in elements {
    face.line_number == users.first_line_number and is_user(face, ids, edge)
  }
}

spec fn is_real(model: Mesh, positions: [Position], edge: Edge, users: Users) -> Bool {
  if not (0 <= edge.0 < edge.1 < positions.size) { return false }
  (from, to) = (positions[edge.0], positions[edge.1])
  users.faces == model.elements.count(element => is_edge_of(model, element, from, to))
    and names_its_face(model, OpenEdge { from, to, line_number: users.first_line_number })
}

spec fn has_ends(edge: Edge, positions: [Position], a: Position, b: Position) -> Bool {
  positions.get(edge.0) == a and positions.get(edge.1) == b
    or positions.get(edge.0) == b and positions.get(edge.1) == a
}

proof fn edge_ends_are_corners<T: Exact + Equal>(outline: [T], a: T, b: T) {
  require has_edge(outline, a, b)
  claim outline.has(a) and outline.has(b) and a != b
}

proof fn same_walks(
  id_sides: [(Int, Int)],
  real_sides: [(Position, Position)],
  by_id: (Int, Int),
  real: (Position, Position),
) {
  require id_sides.size == real_sides.size
  require every at, side in id_sides { (side == by_id) == (real_sides[at] == real) }
  claim id_sides.count_of(by_id) == real_sides.count_of(real)

  if id_sides.size > 0 {
    same_walks(id_sides[..id_sides.size - 1], real_sides[..id_sides.size - 1], by_id, real)
  }
}

proof fn outline_by_ids(model: Mesh, positions: [Position], ids: [Int], element: Element) {
  require model.is_sound(), is_numbering(model, positions, ids), model.elements.has(element)
  claim every at, id in id_outline(element, ids) {
    0 <= id < positions.size and positions[id] == model.outline(element)[at]
  }
}

proof fn user_has_the_edge(
  model: Mesh,
  positions: [Position],
  ids: [Int],
  element: Element,
  edge: Edge,
) {
  require model.is_sound(), is_numbering(model, positions, ids), model.elements.has(element)
  require 0 <= edge.0 < edge.1 < positions.size
  claim is_user(element, ids, edge)
    == is_edge_of(model, element, positions[edge.0], positions[edge.1])

  outline_by_ids(model, positions, ids, element)
  id_sides = sides(id_outline(element, ids))
  real_sides = sides(model.outline(element))

  same_walks(id_sides, real_sides, (edge.0, edge.1), (positions[edge.0], positions[edge.1]))
  same_walks(id_sides, real_sides, (edge.1, edge.0), (positions[edge.1], positions[edge.0]))
}

proof fn same_face_count(model: Mesh, positions: [Position], ids: [Int], edge: Edge) {
  require model.is_sound(), is_numbering(model, positions, ids)
  require 0 <= edge.0 < edge.1 < positions.size
  claim faces_with(model.elements, ids, edge) == model.elements.count(
    element => is_edge_of(model, element, positions[edge.0], positions[edge.1])
  )

  prove every element in model.elements {
    is_user(element, ids, edge) == is_edge_of(model, element, positions[edge.0], positions[edge.1])
  } by {
    user_has_the_edge(model, positions, ids, element, edge)
  }
}

proof fn counted_edge_is_real(
  model: Mesh,
  positions: [Position],
  ids: [Int],
  edge: Edge,
  users: Users,
) {
  require model.is_sound(), is_numbering(model, positions, ids)
  require users.faces == faces_with(model.elements, ids, edge),
    has_first_user(model.elements, ids, edge, users)
  claim is_real(model, positions, edge, users)

  if model.elements.first_where(
    face => face.line_number == users.first_line_number and is_user(face, ids, edge)
  ) is some(face) {
    edge_ends_are_corners(id_outline(face, ids), edge.0, edge.1)
    user_has_the_edge(model, positions, ids, face, edge)
    same_face_count(model, positions, ids, edge)
  }
}

proof fn open_both_ways(model: Mesh, a: Position, b: Position) {
  claim is_open(model, a, b) == is_open(model, b, a)

  count_same(
    model.elements,
    element => is_edge_of(model, element, a, b),
    element => is_edge_of(model, element, b, a),
  )
}

proof fn open_edge_is_counted(
  model: Mesh,
  positions: [Position],
  ids: [Int],
  users_by_edge: Map<Edge, Users>,
  a: Position,
  b: Position,
) {
  require model.is_sound(), is_numbering(model, positions, ids), is_open(model, a, b)
  require every edge: Edge {
    faces_at(users_by_edge, edge) == faces_with(model.elements, ids, edge)
  }

  claim any edge, users in users_by_edge { users.faces == 1 and has_ends(edge, positions, a, b) }

  if model.elements.first_where(face => is_edge_of(model, face, a, b)) is some(face) {
    outline_by_ids(model, positions, ids, face)
    edge_ends_are_corners(model.outline(face), a, b)
    a_id = id_outline(face, ids)[model.outline(face).find(a) else 0]
    b_id = id_outline(face, ids)[model.outline(face).find(b) else 0]
    edge: Edge = (min(a_id, b_id), max(a_id, b_id))
    open_both_ways(model, a, b)
    same_face_count(model, positions, ids, edge)
    prove faces_at(users_by_edge, edge) == 1
  }
}

spec fn snaps_onto(edge: OpenEdge, ends: (Position, Position), step: Step?) -> Bool {
  grid.is_snapped(edge.from, ends.0, step) and grid.is_snapped(edge.to, ends.1, step)
}

spec fn are_snapped_edges(
  edges: [OpenEdge],
  snapped: Set<(Position, Position)>,
  step: Step?,
) -> Bool {
  (every edge in edges {
    any ends in snapped { snaps_onto(edge, ends, step) }
  })
    and (every ends in snapped {
      any edge in edges { snaps_onto(edge, ends, step) }
    })
}

proof fn snapped_edge_is_in_set(
  edges: [OpenEdge],
  snapped: Set<(Position, Position)>,
  step: Step?,
  edge: OpenEdge,
  a: Position,
  b: Position,
) {
  require are_snapped_edges(edges, snapped, step), edges.has(edge)
  claim if snaps_onto(edge, (a, b), step) { snapped.has((a, b)) }

  if snaps_onto(edge, (a, b), step) {
    grid.snaps_to_one_place(edge.from, a, step)
    grid.snaps_to_one_place(edge.to, b, step)
  }
}

proof fn new_unless_in_set(
  model: Mesh,
  step: Step?,
  edges: [OpenEdge],
  snapped: Set<(Position, Position)>,
  a: Position,
  b: Position,
) {
  require are_snapped_edges(edges, snapped, step)
  require every edge in edges { is_open(model, edge.from, edge.to) }
  require every from: Position {
    every to: Position {
      if is_open(model, from, to) {
        any edge in edges { edge.joins(from, to) }
      }
    }
  }

  claim is_new(model, step, a, b) == (not snapped.has((a, b)) and not snapped.has((b, a)))

  prove every edge in edges { is_open(model, edge.to, edge.from) } by {
    open_both_ways(model, edge.from, edge.to)
  }

  prove every edge in edges {
    (if snaps_onto(edge, (a, b), step) { snapped.has((a, b)) })
      and (if snaps_onto(edge, (b, a), step) { snapped.has((b, a)) })
  } by {
    snapped_edge_is_in_set(edges, snapped, step, edge, a, b)
    snapped_edge_is_in_set(edges, snapped, step, edge, b, a)
  }
}
