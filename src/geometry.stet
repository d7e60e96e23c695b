// Exact measurements of positions.
import big { Integer }
import ./mesh { Position }
import ./number { Number }

// Whole numbers of some unit, which is the same for vectors that are used together.
data Vector { x: Integer, y: Integer, z: Integer }

fn places_in(position: Position) -> Size {
  max(position.x.places, max(position.y.places, position.z.places))
}

fn offset(from: Position, to: Position, places: Size) -> Vector {
  Vector {
    x: to.x.units_at(places).sub(from.x.units_at(places)),
    y: to.y.units_at(places).sub(from.y.units_at(places)),
    z: to.z.units_at(places).sub(from.z.units_at(places)),
  }
}

pub fn squared_distance(from: Position, to: Position) -> Number {
  places = max(places_in(from), places_in(to))
  Vector { x, y, z } = offset(from, to, places)
  Number(x.mul(x).add(y.mul(y)).add(z.mul(z)), 2 * places)
}

// The cross product is zero.
fn are_parallel(a: Vector, b: Vector) -> Bool {
  a.x.mul(b.y) == a.y.mul(b.x) and a.y.mul(b.z) == a.z.mul(b.y) and a.z.mul(b.x) == a.x.mul(b.z)
}

pub fn are_collinear(positions: [Position]) -> Bool {
  start = positions.first() else return true
  second = positions.find_where(position => position != start) else return true
  positions[second + 1..].all(position => {
    places = max(places_in(start), max(places_in(positions[second]), places_in(position)))
    are_parallel(offset(start, positions[second], places), offset(start, position, places))
  })
}
