// The code in pieces.stet joins faces by their edges' ids. This ties those to positions.
part of pieces

spec fn keeps_users_together(
  elements: [Element],
  redrawn: LineNumbers,
  ids: [Size],
  groups: [Size],
) -> Bool {
  opaque
  groups.size == elements.size and every at, face in elements {
    every other_at, other in elements {
      every edge: Edge {
        if is_user(face, redrawn, ids, edge) and is_user(other, redrawn, ids, edge) {
          groups[at] == groups[other_at]
        }
      }
    }
  }
}

// Faces have been joined only if shared edges force them together.
spec fn joins_no_more(
  elements: [Element],
  redrawn: LineNumbers,
  ids: [Size],
  pieces: UnionFind,
) -> Bool {
  every groups: List<Size> {
    if keeps_users_together(elements, redrawn, ids, groups) {
      every at in 0..elements.size { groups.get(pieces.smallest_in_set(at)) == groups.get(at) }
    }
  }
}

spec fn are_finest_groups(
  elements: [Element],
  redrawn: LineNumbers,
  ids: [Size],
  pieces: [Size],
) -> Bool {
  keeps_users_together(elements, redrawn, ids, pieces) and every groups: List<Size> {
    if keeps_users_together(elements, redrawn, ids, groups) {
      every at, piece in pieces { groups.get(piece) == groups.get(at) }
    }
  }
}

proof fn neighbors_by_ids(
  model: Mesh,
  redrawn: LineNumbers,
  positions: [Position],
  ids: [Size],
  face: Element,
  other: Element,
) {
  require model.is_sound(), is_numbering(model, positions, ids)
  require model.elements.has(face), model.elements.has(other)

  spec share_by_ids = any edge: Edge {
    is_user(face, redrawn, ids, edge) and is_user(other, redrawn, ids, edge)
  }

  claim share_an_edge(model, redrawn, face, other) == share_by_ids

  outline_by_ids(model, positions, ids, face)
  prove every edge: Edge {
    if is_user(face, redrawn, ids, edge) and is_user(other, redrawn, ids, edge) {
      share_an_edge(model, redrawn, face, other)
    }
  } by {
    edges.edge_ends_are_corners(id_outline(face, ids), edge.0, edge.1)
    edges.user_has_the_edge(model, redrawn, positions, ids, face, edge)
    edges.user_has_the_edge(model, redrawn, positions, ids, other, edge)
  }

  prove every a: Position {
    every b: Position {
      if is_edge_of(model, redrawn, face, a, b) and is_edge_of(model, redrawn, other, a, b) {
        share_by_ids
      }
    }
  } by {
    edges.edge_ends_are_corners(model.outline(face), a, b)
    edges.user_has_the_edge(
      model,
      redrawn,
      positions,
      ids,
      face,
      edges.edge_between(model, ids, face, a, b),
    )
    edges.user_has_the_edge(
      model,
      redrawn,
      positions,
      ids,
      other,
      edges.edge_between(model, ids, face, a, b),
    )
  }
}

proof fn finest_groups_are_pieces(
  model: Mesh,
  redrawn: LineNumbers,
  positions: [Position],
  ids: [Size],
  pieces: List<Size>,
) {
  require model.is_sound(), is_numbering(model, positions, ids)
  require are_finest_groups(model.elements, redrawn, ids, pieces)
  claim are_pieces(model, redrawn, pieces)

  prove every face in model.elements {
    every other in model.elements {
      share_an_edge(model, redrawn, face, other) == any edge: Edge {
        is_user(face, redrawn, ids, edge) and is_user(other, redrawn, ids, edge)
      }
    }
  } by {
    neighbors_by_ids(model, redrawn, positions, ids, face, other)
  }

  prove every groups: List<Size> {
    keeps_neighbors_together(model, redrawn, groups)
      == keeps_users_together(model.elements, redrawn, ids, groups)
  }
}
