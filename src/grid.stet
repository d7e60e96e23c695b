// Snaps points to a grid that passes through the origin.
import ./mesh { Mesh, Point, Position }
import ./number { Number }

pub type Step = Number where it.is_positive(), "must be more than 0"

// With no step, nothing moves.
pub fn snap(position: Position, grid_step: Step?) -> Position {
  step = grid_step else return position
  Position {
    x: position.x.nearest_multiple(step),
    y: position.y.nearest_multiple(step),
    z: position.z.nearest_multiple(step),
  }
}

pub fn snap_points(model: Mesh, step: Step?) -> Mesh {
  claim if model.is_sound() { result.is_sound() }

  points = model.points.map(point => Point { ..point, position: snap(point.position, step) })
  Mesh { ..model, points }
}
