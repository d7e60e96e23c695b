// The code in twins.stet compares outlines by ids. This ties those to positions.
part of twins

spec fn are_outlines_of(elements: [Element], ids: [Size], outlines: Set<List<Int>>) -> Bool {
  (every face in elements {
    face.shape != :face
      or any outline in outlines { rotation.is_least(id_outline(face, ids), outline) }
  })
    and (every outline in outlines {
      any face in elements {
        face.shape == :face and rotation.is_least(id_outline(face, ids), outline)
      }
    })
}

spec fn stands_for(ids: [Size], outline: [Position], positions: [Position]) -> Bool {
  ids.size == outline.size
    and every at, id in ids { 0 <= id < positions.size and positions[id] == outline[at] }
}

proof fn same_rotations(
  positions: [Position],
  a_ids: [Size],
  a: [Position],
  b_ids: [Size],
  b: [Position],
) {
  require positions.all_distinct(position => position)
  require stands_for(a_ids, a, positions), stands_for(b_ids, b, positions)
  claim is_rotation(a_ids, b_ids) == is_rotation(a, b)
}

proof fn twins_by_ids(model: Mesh, positions: [Position], ids: [Size], a: Element, b: Element) {
  require model.is_sound(), is_numbering(model, positions, ids)
  require model.elements.has(a), model.elements.has(b)
  claim go_round_alike(id_outline(a, ids), id_outline(b, ids))
    == go_round_alike(model.outline(a), model.outline(b))

  (a_ids, b_ids) = (id_outline(a, ids), id_outline(b, ids))
  same_rotations(positions, a_ids, model.outline(a), b_ids, model.outline(b))
  same_rotations(positions, a_ids, model.outline(a), b_ids.reversed(), model.outline(b).reversed())
}

spec fn in_order(model: Mesh, order: [Size]) -> [Element] {
  order.map(at => model.elements.get(at) else no_element)
}

const no_element = Element { shape: :dots, corners: [], directives_before: 0, line_number: 0 }

proof fn twin_was_seen(
  model: Mesh,
  elements: [Element],
  numbering: Numbering<Position>,
  at: Int,
  outlines: Set<List<Int>>,
  forward: List<Int>,
  backward: List<Int>,
) {
  require model.is_sound(), is_numbering(model, numbering.distinct, numbering.ids)
  require every element in elements { model.elements.has(element) }
  require 0 <= at < elements.size, elements[at].shape == :face
  require are_outlines_of(elements[..at], numbering.ids, outlines)

  spec outline = id_outline(elements[at], numbering.ids)

  require rotation.is_least(outline, forward), rotation.is_least(outline.reversed(), backward)

  claim has_twin_above(model, elements, at) == (outlines.has(forward) or outlines.has(backward))

  prove every above in 0..at {
    every seen in outlines {
      twin = elements[above]
      if twin.shape == :face and rotation.is_least(id_outline(twin, numbering.ids), seen) {
        are_twins(model, twin, elements[at]) == (seen == forward or seen == backward)
      }
    }
  } by {
    twins_by_ids(model, numbering.distinct, numbering.ids, elements[above], elements[at])
    rotation.same_least(id_outline(elements[above], numbering.ids), seen, outline, forward)

    // The twin may also go round the other way.
    rotation.same_least(
      id_outline(elements[above], numbering.ids),
      seen,
      outline.reversed(),
      backward,
    )
  }
}
