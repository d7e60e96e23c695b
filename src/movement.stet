// Finds how far snapping moves a model's points.
part proofs/movement

import ./geometry
import ./grid { Step }
import ./mesh { Corner, Mesh, Position }
import ./number { Number }

const significant_digits = 6

// `distance` is rounded up.
pub data Movement { from: Position, to: Position, distance: Number }

// With no movement reported, the position hasn't moved at all.
spec fn covers(reported: Movement?, from: Position, step: Step?) -> Bool {
  every to: Position {
    if grid.is_snapped(from, to, step) {
      if reported is some(movement) {
        geometry.is_within(from, to, movement.distance)
      } else {
        to == from
      }
    }
  }
}

spec fn is_drawn(model: Mesh, position: Position) -> Bool {
  any element in model.elements {
    any corner in element.corners { model.vertex(corner).point.position == position }
  }
}

// A collapsed face's points count, since their movement changed the picture. Unused ones don't.
pub fn largest(original: Mesh, step: Step?) -> Movement? {
  // No point that's drawn with moves farther than this says.
  claim every element in original.elements {
    every corner in element.corners { covers(result, original.vertex(corner).point.position, step) }
  }

  // The point that it names is one of those, and goes where it says.
  claim if result is some(movement) {
    is_drawn(original, movement.from) and grid.is_snapped(movement.from, movement.to, step)
  }

  var seen = List.filled(original.points.size, false)
  var farthest: Position? = none, largest_square = number.zero
  for done, element in original.elements {
    invariant has_measured(original, seen, largest_square, step)
    invariant every earlier in original.elements[..done] { all_seen(earlier.corners, seen) }

    for corner in element.corners {
      invariant if farthest is some(from) {
        is_drawn(original, from)
      } else {
        largest_square == number.zero
      }

      if replace(edit seen[corner.point], true) { continue }
      position = original.points[corner.point].position
      snapped = grid.snap(position, step)
      square = geometry.squared_distance(position, snapped)
      proof grid.snaps_to_one_place(position, snapped, step)
      proof larger_square_covers_more(largest_square, square, step)
      if square.exceeds(largest_square) { (farthest, largest_square) = (position, square) }
    }
  }

  found = farthest.map(from => Movement {
    from,
    to: grid.snap(from, step),
    distance: largest_square.sqrt_rounded_up(significant_digits),
  })

  proof root_covers_the_same(largest_square, found, step)
  found
}
