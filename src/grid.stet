// Snaps points to a grid that passes through the origin.
import ./animation
import ./mesh { Mesh, Point, Position }
import ./number { Number }

pub type Step = Number where it.is_positive(), "must be more than 0"

// With no step, nothing moves.
pub spec fn is_snapped(from: Position, to: Position, grid_step: Step?) -> Bool {
  step = grid_step else return to == from
  to.x.is_nearest_multiple(from.x, step)
    and to.y.is_nearest_multiple(from.y, step)
    and to.z.is_nearest_multiple(from.z, step)
}

pub proof fn snaps_to_one_place(from: Position, to: Position, grid_step: Step?) {
  require is_snapped(from, to, grid_step)
  claim every other: Position {
    if is_snapped(from, other, grid_step) { other == to }
  } by {
    if grid_step is some(step) {
      from.x.has_one_nearest_multiple(step, to.x, other.x)
      from.y.has_one_nearest_multiple(step, to.y, other.y)
      from.z.has_one_nearest_multiple(step, to.z, other.z)
    }
  }
}

pub fn snap(position: Position, grid_step: Step?) -> Position {
  claim is_snapped(position, result, grid_step)

  step = grid_step else return position
  Position {
    x: position.x.nearest_multiple(step),
    y: position.y.nearest_multiple(step),
    z: position.z.nearest_multiple(step),
  }
}

// Each point is snapped, and nothing else has changed.
pub spec fn is_snapped_model(model: Mesh, snapped: Mesh, step: Step?) -> Bool {
  snapped == Mesh { ..model, points: snapped.points }
    and snapped.points.size == model.points.size
    and every at, point in model.points {
      snapped.points[at].extras == point.extras
        and is_snapped(point.position, snapped.points[at].position, step)
    }
}

fn snap_points(model: Mesh, step: Step?) -> Mesh {
  claim if model.is_sound() { result.is_sound() }
  claim is_snapped_model(model, result, step)

  points = model.points.map(point => Point { ..point, position: snap(point.position, step) })
  Mesh { ..model, points }
}

pub fn snap_frames(frames: [Mesh], step: Step?) -> List<Mesh> {
  claim if animation.is_valid(frames) { animation.is_valid(result) }
  claim result.size == frames.size
    and every at, frame in frames { is_snapped_model(frame, result[at], step) }

  frames.map(frame => snap_points(frame, step))
}
