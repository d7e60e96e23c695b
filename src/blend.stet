// Finds where a face's outline is halfway between two frames.
import ./mesh { Position }

spec fn is_midpoint(middle: Position, a: Position, b: Position) -> Bool {
  opaque
  middle.x.is_mean_of(a.x, b.x) and middle.y.is_mean_of(a.y, b.y) and middle.z.is_mean_of(a.z, b.z)
}

pub spec fn is_halfway(middle: [Position], a: [Position], b: [Position]) -> Bool {
  a.size == middle.size
    and b.size == middle.size
    and every at, position in middle { is_midpoint(position, a[at], b[at]) }
}
