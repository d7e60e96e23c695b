// Invariants and lemmas for the claims in cracks.stet.
part of cracks

spec fn has_own_lines(elements: [Element]) -> Bool {
  every later, element in elements {
    every earlier in 0..later { elements[earlier].line_number < element.line_number }
  }
}

proof fn lines_only_rise(elements: [Element]) {
  require every at in 1..elements.size { elements[at - 1].line_number < elements[at].line_number }
  claim has_own_lines(elements)

  if elements.size > 1 { lines_only_rise(elements[..elements.size - 1]) }
}

spec fn piece_on(elements: [Element], pieces: [Size], line_number: Int) -> Size? {
  pieces.get(try elements.find_where(element => element.line_number == line_number))
}

spec fn lands(
  elements: [Element],
  pieces: [Size],
  edge: OpenEdge,
  landing: Landing,
  step: Step?,
) -> Bool {
  opaque
  piece_on(elements, pieces, edge.line_number) == landing.0
    and grid.is_snapped(edge.from, landing.1, step)
    and grid.is_snapped(edge.to, landing.2, step)
}

spec fn are_snapped_edges(
  elements: [Element],
  pieces: [Size],
  listed: [OpenEdge],
  snapped: Set<Landing>,
  step: Step?,
) -> Bool {
  (every edge in listed {
    any landing in snapped { lands(elements, pieces, edge, landing, step) }
  })
    and (every landing in snapped {
      any edge in listed { lands(elements, pieces, edge, landing, step) }
    })
}

proof fn snapped_edge_is_in_set(
  elements: [Element],
  pieces: [Size],
  listed: [OpenEdge],
  snapped: Set<Landing>,
  step: Step?,
  landing: Landing,
) {
  require are_snapped_edges(elements, pieces, listed, snapped, step)
  claim snapped.has(landing) == any edge in listed { lands(elements, pieces, edge, landing, step) }

  if listed.first_where(edge => lands(elements, pieces, edge, landing, step)) is some(edge) {
    grid.snaps_to_one_place(edge.from, landing.1, step)
    grid.snaps_to_one_place(edge.to, landing.2, step)
    prove any other in snapped { lands(elements, pieces, edge, other, step) }
  }
}

proof fn listed_with_its_line(
  model: Mesh,
  redrawn: LineNumbers,
  listed: [OpenEdge],
  open: OpenEdge,
) {
  require are_open_edges(model, redrawn, listed)
  require is_open(model, redrawn, open.from, open.to), names_its_face(model, redrawn, open)
  claim any edge in listed {
    edge.joins(open.from, open.to) and edge.line_number == open.line_number
  }

  if model.elements.find_where(face => is_edge_of(model, redrawn, face, open.from, open.to))
      is some(at) {
    edges.one_face_has_it(model, redrawn, open.from, open.to, at)
  }
}

proof fn borders_its_own_piece(
  model: Mesh,
  redrawn: LineNumbers,
  pieces: [Size],
  line_number: Int,
  edge: OpenEdge,
) {
  require has_own_lines(model.elements), are_pieces(model, redrawn, pieces)
  require is_open(model, redrawn, edge.from, edge.to), names_its_face(model, redrawn, edge)

  spec is_same_piece = piece_on(model.elements, pieces, edge.line_number)
    == piece_on(model.elements, pieces, line_number)
  claim is_border(model, redrawn, line_number, edge.from, edge.to) == is_same_piece
  claim is_border(model, redrawn, line_number, edge.to, edge.from) == is_same_piece

  if model.elements.find_where(face => face.line_number == edge.line_number) is some(at) {
    edges.one_face_has_it(model, redrawn, edge.from, edge.to, at)
  }
}

proof fn new_unless_in_set(
  model: Mesh,
  redrawn: LineNumbers,
  pieces: [Size],
  step: Step?,
  listed: [OpenEdge],
  snapped: Set<Landing>,
  open: OpenEdge,
) {
  require has_own_lines(model.elements), are_pieces(model, redrawn, pieces)
  require are_open_edges(model, redrawn, listed)
  require are_snapped_edges(model.elements, pieces, listed, snapped, step)
  claim if piece_on(model.elements, pieces, open.line_number) is some(piece) {
    is_new(model, redrawn, step, open)
      == (not snapped.has((piece, open.from, open.to))
        and not snapped.has((piece, open.to, open.from)))
  }

  if piece_on(model.elements, pieces, open.line_number) is some(piece) {
    snapped_edge_is_in_set(
      model.elements,
      pieces,
      listed,
      snapped,
      step,
      (piece, open.from, open.to),
    )
    snapped_edge_is_in_set(
      model.elements,
      pieces,
      listed,
      snapped,
      step,
      (piece, open.to, open.from),
    )
    prove every edge in listed {
      is_same_piece = piece_on(model.elements, pieces, edge.line_number) == piece
      is_border(model, redrawn, open.line_number, edge.from, edge.to) == is_same_piece
        and is_border(model, redrawn, open.line_number, edge.to, edge.from) == is_same_piece
    } by {
      borders_its_own_piece(model, redrawn, pieces, open.line_number, edge)
    }
  }
}
