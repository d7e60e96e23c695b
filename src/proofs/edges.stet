// The code in edges.stet counts edges by the ids of their ends. This ties those to positions.
part of edges

spec fn is_numbering(model: Mesh, positions: [Position], ids: [Int]) -> Bool {
  positions.all_distinct(position => position)
    and ids.size == model.points.size
    and every at, id in ids {
      0 <= id < positions.size and positions[id] == model.points[at].position
    }
}

spec fn id_outline(element: Element, ids: [Int]) -> [Int] {
  element.corners.map(corner => ids.get(corner.point) else 0)
}

spec fn net_walks_along(walked: [(Int, Int)], edge: Edge) -> Int {
  if edge.0 < edge.1 {
    walked.count_of((edge.0, edge.1)) - walked.count_of((edge.1, edge.0))
  } else {
    0
  }
}

spec fn is_user(element: Element, redrawn: LineNumbers, ids: [Int], edge: Edge) -> Bool {
  opaque
  element.shape == :face
    and not redrawn.has(element.line_number)
    and edge.0 < edge.1
    and has_edge(id_outline(element, ids), edge.0, edge.1)
}

spec fn faces_with(elements: [Element], redrawn: LineNumbers, ids: [Int], edge: Edge) -> Int {
  elements.count(element => is_user(element, redrawn, ids, edge))
}

spec fn faces_at(users_by_edge: Map<Edge, Users>, edge: Edge) -> Int {
  if users_by_edge.get(edge) is some(users) { users.faces } else { 0 }
}

spec fn has_first_user(
  elements: [Element],
  redrawn: LineNumbers,
  ids: [Int],
  edge: Edge,
  users: Users,
) -> Bool {
  users.faces >= 1 and any face in elements {
    face.line_number == users.first_line_number and is_user(face, redrawn, ids, edge)
  }
}

spec fn is_real(
  model: Mesh,
  redrawn: LineNumbers,
  positions: [Position],
  edge: Edge,
  users: Users,
) -> Bool {
  if not (0 <= edge.0 < edge.1 < positions.size) { return false }
  (from, to) = (positions[edge.0], positions[edge.1])
  users.faces == model.elements.count(element => is_edge_of(model, redrawn, element, from, to))
    and names_its_face(model, redrawn, OpenEdge { from, to, line_number: users.first_line_number })
}

spec fn has_ends(edge: Edge, positions: [Position], a: Position, b: Position) -> Bool {
  positions.get(edge.0) == a and positions.get(edge.1) == b
    or positions.get(edge.0) == b and positions.get(edge.1) == a
}

proof fn edge_ends_are_corners<T: Exact + Equal>(outline: [T], a: T, b: T) {
  require has_edge(outline, a, b)
  claim outline.has(a) and outline.has(b) and a != b
}

proof fn same_walks(
  id_sides: [(Int, Int)],
  real_sides: [(Position, Position)],
  by_id: (Int, Int),
  real: (Position, Position),
) {
  require id_sides.size == real_sides.size
  require every at, side in id_sides { (side == by_id) == (real_sides[at] == real) }
  claim id_sides.count_of(by_id) == real_sides.count_of(real)

  if id_sides.size > 0 {
    same_walks(id_sides[..id_sides.size - 1], real_sides[..id_sides.size - 1], by_id, real)
  }
}

proof fn outline_by_ids(model: Mesh, positions: [Position], ids: [Int], element: Element) {
  require model.is_sound(), is_numbering(model, positions, ids), model.elements.has(element)
  claim every at, id in id_outline(element, ids) {
    0 <= id < positions.size and positions[id] == model.outline(element)[at]
  }
}

proof fn user_has_the_edge(
  model: Mesh,
  redrawn: LineNumbers,
  positions: [Position],
  ids: [Int],
  element: Element,
  edge: Edge,
) {
  require model.is_sound(), is_numbering(model, positions, ids), model.elements.has(element)
  require 0 <= edge.0 < edge.1 < positions.size
  claim is_user(element, redrawn, ids, edge)
    == is_edge_of(model, redrawn, element, positions[edge.0], positions[edge.1])

  outline_by_ids(model, positions, ids, element)
  id_sides = sides(id_outline(element, ids))
  real_sides = sides(model.outline(element))

  same_walks(id_sides, real_sides, (edge.0, edge.1), (positions[edge.0], positions[edge.1]))
  same_walks(id_sides, real_sides, (edge.1, edge.0), (positions[edge.1], positions[edge.0]))
}

proof fn same_face_count(
  model: Mesh,
  redrawn: LineNumbers,
  positions: [Position],
  ids: [Int],
  edge: Edge,
) {
  require model.is_sound(), is_numbering(model, positions, ids)
  require 0 <= edge.0 < edge.1 < positions.size
  claim faces_with(model.elements, redrawn, ids, edge) == model.elements.count(
    element => is_edge_of(model, redrawn, element, positions[edge.0], positions[edge.1])
  )

  prove every element in model.elements {
    is_user(element, redrawn, ids, edge)
      == is_edge_of(model, redrawn, element, positions[edge.0], positions[edge.1])
  } by {
    user_has_the_edge(model, redrawn, positions, ids, element, edge)
  }
}

proof fn counted_edge_is_real(
  model: Mesh,
  redrawn: LineNumbers,
  positions: [Position],
  ids: [Int],
  edge: Edge,
  users: Users,
) {
  require model.is_sound(), is_numbering(model, positions, ids)
  require users.faces == faces_with(model.elements, redrawn, ids, edge),
    has_first_user(model.elements, redrawn, ids, edge, users)
  claim is_real(model, redrawn, positions, edge, users)

  if model.elements.first_where(
    face => face.line_number == users.first_line_number and is_user(face, redrawn, ids, edge)
  ) is some(face) {
    edge_ends_are_corners(id_outline(face, ids), edge.0, edge.1)
    user_has_the_edge(model, redrawn, positions, ids, face, edge)
    same_face_count(model, redrawn, positions, ids, edge)
  }
}

proof fn open_both_ways(model: Mesh, redrawn: LineNumbers, a: Position, b: Position) {
  claim is_open(model, redrawn, a, b) == is_open(model, redrawn, b, a)

  count_same(
    model.elements,
    element => is_edge_of(model, redrawn, element, a, b),
    element => is_edge_of(model, redrawn, element, b, a),
  )
}

proof fn open_edge_is_counted(
  model: Mesh,
  redrawn: LineNumbers,
  positions: [Position],
  ids: [Int],
  users_by_edge: Map<Edge, Users>,
  a: Position,
  b: Position,
) {
  require model.is_sound(), is_numbering(model, positions, ids), is_open(model, redrawn, a, b)
  require every edge: Edge {
    faces_at(users_by_edge, edge) == faces_with(model.elements, redrawn, ids, edge)
  }

  claim any edge, users in users_by_edge { users.faces == 1 and has_ends(edge, positions, a, b) }

  if model.elements.first_where(face => is_edge_of(model, redrawn, face, a, b)) is some(face) {
    outline_by_ids(model, positions, ids, face)
    edge_ends_are_corners(model.outline(face), a, b)
    a_id = id_outline(face, ids)[model.outline(face).find(a) else 0]
    b_id = id_outline(face, ids)[model.outline(face).find(b) else 0]
    edge: Edge = (min(a_id, b_id), max(a_id, b_id))
    open_both_ways(model, redrawn, a, b)
    same_face_count(model, redrawn, positions, ids, edge)
    prove faces_at(users_by_edge, edge) == 1
  }
}

spec fn snaps_onto(edge: OpenEdge, ends: (Position, Position), step: Step?) -> Bool {
  grid.is_snapped(edge.from, ends.0, step) and grid.is_snapped(edge.to, ends.1, step)
}

spec fn are_snapped_edges(
  edges: [OpenEdge],
  snapped: Set<(Position, Position)>,
  step: Step?,
) -> Bool {
  (every edge in edges {
    any ends in snapped { snaps_onto(edge, ends, step) }
  })
    and (every ends in snapped {
      any edge in edges { snaps_onto(edge, ends, step) }
    })
}

proof fn snapped_edge_is_in_set(
  edges: [OpenEdge],
  snapped: Set<(Position, Position)>,
  step: Step?,
  edge: OpenEdge,
  a: Position,
  b: Position,
) {
  require are_snapped_edges(edges, snapped, step), edges.has(edge)
  claim if snaps_onto(edge, (a, b), step) { snapped.has((a, b)) }

  if snaps_onto(edge, (a, b), step) {
    grid.snaps_to_one_place(edge.from, a, step)
    grid.snaps_to_one_place(edge.to, b, step)
  }
}

proof fn new_unless_in_set(
  model: Mesh,
  redrawn: LineNumbers,
  step: Step?,
  edges: [OpenEdge],
  snapped: Set<(Position, Position)>,
  a: Position,
  b: Position,
) {
  require are_snapped_edges(edges, snapped, step)
  require every edge in edges { is_open(model, redrawn, edge.from, edge.to) }
  require every from: Position {
    every to: Position {
      if is_open(model, redrawn, from, to) {
        any edge in edges { edge.joins(from, to) }
      }
    }
  }

  claim is_new(model, redrawn, step, a, b) == (not snapped.has((a, b)) and not snapped.has((b, a)))

  prove every edge in edges { is_open(model, redrawn, edge.to, edge.from) } by {
    open_both_ways(model, redrawn, edge.from, edge.to)
  }

  prove every edge in edges {
    (if snaps_onto(edge, (a, b), step) { snapped.has((a, b)) })
      and (if snaps_onto(edge, (b, a), step) { snapped.has((b, a)) })
  } by {
    snapped_edge_is_in_set(edges, snapped, step, edge, a, b)
    snapped_edge_is_in_set(edges, snapped, step, edge, b, a)
  }
}

spec fn are_outlines_of(elements: [Element], ids: [Int], outlines: Set<List<Int>>) -> Bool {
  (every face in elements {
    face.shape != :face
      or any outline in outlines { rotation.is_least(id_outline(face, ids), outline) }
  })
    and (every outline in outlines {
      any face in elements {
        face.shape == :face and rotation.is_least(id_outline(face, ids), outline)
      }
    })
}

spec fn stands_for(ids: [Int], outline: [Position], positions: [Position]) -> Bool {
  ids.size == outline.size
    and every at, id in ids { 0 <= id < positions.size and positions[id] == outline[at] }
}

proof fn same_rotations(
  positions: [Position],
  a_ids: [Int],
  a: [Position],
  b_ids: [Int],
  b: [Position],
) {
  require positions.all_distinct(position => position)
  require stands_for(a_ids, a, positions), stands_for(b_ids, b, positions)
  claim is_rotation(a_ids, b_ids) == is_rotation(a, b)

  prove every start in 0..=a.size {
    (rotation.rotated(a_ids, start) == b_ids) == (rotation.rotated(a, start) == b)
  } by {
    prove stands_for(rotation.rotated(a_ids, start), rotation.rotated(a, start), positions)
  }
}

proof fn twins_by_ids(model: Mesh, positions: [Position], ids: [Int], a: Element, b: Element) {
  require model.is_sound(), is_numbering(model, positions, ids)
  require model.elements.has(a), model.elements.has(b)
  claim go_round_alike(id_outline(a, ids), id_outline(b, ids))
    == go_round_alike(model.outline(a), model.outline(b))

  outline_by_ids(model, positions, ids, a)
  outline_by_ids(model, positions, ids, b)
  (a_ids, b_ids) = (id_outline(a, ids), id_outline(b, ids))
  same_rotations(positions, a_ids, model.outline(a), b_ids, model.outline(b))
  same_rotations(positions, a_ids, model.outline(a), b_ids.reversed(), model.outline(b).reversed())
}

proof fn twin_was_seen(
  model: Mesh,
  numbering: Numbering,
  at: Int,
  outlines: Set<List<Int>>,
  forward: List<Int>,
  backward: List<Int>,
) {
  require model.is_sound(), is_numbering(model, numbering.positions, numbering.ids)
  require 0 <= at < model.elements.size, model.elements[at].shape == :face
  require are_outlines_of(model.elements[..at], numbering.ids, outlines)

  spec outline = id_outline(model.elements[at], numbering.ids)

  require rotation.is_least(outline, forward), rotation.is_least(outline.reversed(), backward)

  claim has_twin_above(model, at) == (outlines.has(forward) or outlines.has(backward))

  prove every above in 0..at {
    every seen in outlines {
      twin = model.elements[above]
      if twin.shape == :face and rotation.is_least(id_outline(twin, numbering.ids), seen) {
        are_twins(model, twin, model.elements[at]) == (seen == forward or seen == backward)
      }
    }
  } by {
    twins_by_ids(
      model,
      numbering.positions,
      numbering.ids,
      model.elements[above],
      model.elements[at],
    )
    rotation.same_least(id_outline(model.elements[above], numbering.ids), seen, outline, forward)
    rotation.same_least(
      id_outline(model.elements[above], numbering.ids),
      seen,
      outline.reversed(),
      backward,
    )
  }
}
