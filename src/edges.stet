// Finds open edges, which are those that just one face has. An edge is known by the positions of
// its ends, so a seam between duplicate points is closed.
import ./grid { Step }
import ./mesh { Element, Mesh, Position }

// `line_number` is where the edge's one face is in the input.
pub data OpenEdge { from: Position, to: Position, line_number: Int }

// Leaves out the edges that an open edge of the original was snapped onto.
pub fn newly_opened(original: Mesh, trimmed: Mesh, step: Step?) -> List<OpenEdge> {
  var was_open = Set<(Position, Position)>()
  for edge in open_edges(original) {
    was_open.add((grid.snap(edge.from, step), grid.snap(edge.to, step)))
  }

  open_edges(trimmed).filter(edge => {
    not was_open.has((edge.from, edge.to)) and not was_open.has((edge.to, edge.from))
  })
}

// The ids of two positions, with the lower one first.
type Edge = (Int, Int)

data Users { faces: Int, first_line_number: Int }

fn open_edges(model: Mesh) -> List<OpenEdge> {
  var positions = Set<Position>()
  position_ids = model.points.map(point => {
    positions.add(point.position)
    positions.position(point.position) else panic("it was just added")
  })

  var users_by_edge = Map<Edge, Users>()
  for element in model.elements {
    if element.shape != :face { continue }
    no_users = Users { faces: 0, first_line_number: element.line_number }
    for edge in edges_of(element, position_ids) {
      users_by_edge.get_or_insert(edge, no_users).faces += 1
    }
  }

  users_by_edge.filter_map(((from, to), users) => {
    if users.faces > 1 { return none }
    line_number = users.first_line_number
    OpenEdge { from: positions.key_at(from), to: positions.key_at(to), line_number }
  })
}

// A side that the face also walks the other way doesn't bound it, and so can't close a gap.
fn edges_of(face: Element, position_ids: [Int]) -> List<Edge> {
  var net_walks = Map<Edge, Int>()
  for index, corner in face.corners {
    from = position_ids[corner.point]
    to = position_ids[face.corners[(index + 1) % face.corners.size].point]
    net_walks.get_or_insert((min(from, to), max(from, to)), 0) += (to - from).sign()
  }

  net_walks.filter_map((edge, net) => if net == 0 { none } else { edge })
}
