// Finds a model's pieces. A piece is a set of faces that shared edges join, directly or through
// other faces.
part proofs/pieces

import graph { UnionFind }
import ./edges { Edge, EdgeTable, is_edge_of, is_user }
import ./mesh { Element, Mesh, Position }
import ./numbering { id_outline, is_numbering, outline_by_ids }
import ./twins { LineNumbers }

spec fn share_an_edge(model: Mesh, redrawn: LineNumbers, first: Element, second: Element) -> Bool {
  any a: Position {
    any b: Position {
      is_edge_of(model, redrawn, first, a, b) and is_edge_of(model, redrawn, second, a, b)
    }
  }
}

// `groups` has a number for each element.
spec fn keeps_neighbors_together(model: Mesh, redrawn: LineNumbers, groups: [Size]) -> Bool {
  opaque
  groups.size == model.elements.size and every at, face in model.elements {
    every other_at, other in model.elements {
      if share_an_edge(model, redrawn, face, other) { groups[at] == groups[other_at] }
    }
  }
}

// The faces at these indexes can't be parted without parting two faces that share an edge.
pub spec fn in_one_piece(model: Mesh, redrawn: LineNumbers, first: Int, second: Int) -> Bool {
  opaque
  every groups: List<Size> {
    if keeps_neighbors_together(model, redrawn, groups) { groups.get(first) == groups.get(second) }
  }
}

pub spec fn are_pieces(model: Mesh, redrawn: LineNumbers, pieces: [Size]) -> Bool {
  pieces.size == model.elements.size and every at, piece in pieces {
    every other_at, other in pieces {
      (piece == other) == in_one_piece(model, redrawn, at, other_at)
    }
  }
}

// Returns a number for each element, which stands for its piece.
pub fn find_pieces(edge_table: EdgeTable) -> List<Size> {
  claim are_pieces(edge_table.model, edge_table.redrawn, result)

  spec (elements, redrawn, ids) =
    (edge_table.model.elements, edge_table.redrawn, edge_table.numbering.ids)
  var pieces = UnionFind.new()
  for done, (first, second) in edge_table.neighbors {
    invariant joins_no_more(elements, redrawn, ids, pieces)
    invariant every pair in edge_table.neighbors[..done] {
      pieces.smallest_in_set(pair.0) == pieces.smallest_in_set(pair.1)
    }

    _ = pieces.union(first, second)
  }

  labels = pieces.labels(edge_table.model.elements.size)
  proof finest_groups_are_pieces(
    edge_table.model, redrawn, edge_table.numbering.distinct, ids, labels,
  )
  labels
}
