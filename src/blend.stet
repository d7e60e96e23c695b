// Finds where a face's outline is halfway between two frames.
import ./mesh { Position }
import ./number { mean }

spec fn is_midpoint(middle: Position, a: Position, b: Position) -> Bool {
  opaque
  middle.x.is_mean_of(a.x, b.x) and middle.y.is_mean_of(a.y, b.y) and middle.z.is_mean_of(a.z, b.z)
}

pub spec fn is_halfway(middle: [Position], a: [Position], b: [Position]) -> Bool {
  a.size == middle.size
    and b.size == middle.size
    and every at, position in middle { is_midpoint(position, a[at], b[at]) }
}

fn midpoint(a: Position, b: Position) -> Position {
  claim is_midpoint(result, a, b)

  Position { x: mean(a.x, b.x), y: mean(a.y, b.y), z: mean(a.z, b.z) }
}

pub fn halfway(a: [Position], b: [Position]) -> List<Position> {
  require a.size == b.size
  claim is_halfway(result, a, b)

  List.filled_by(a.size, at => midpoint(a[at], b[at]))
}
