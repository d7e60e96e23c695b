// Exact measurements of positions.
part proofs/geometry

import big { Integer }
import ./mesh { Position }
import ./number { Number }

// Whole numbers of some unit, which is the same for vectors that are used together.
pub data Vector { x: Integer, y: Integer, z: Integer }

pub fn places_in(position: Position) -> Size {
  claim fits_in(position, result)

  max(position.x.places, max(position.y.places, position.z.places))
}

// A Vector's value, for claims.
pub spec data Arrow { x: Int, y: Int, z: Int }

pub spec fn Vector.value(self) -> Arrow { Arrow { x: @x.value(), y: @y.value(), z: @z.value() } }

// From one position to another, in units of 10^-`places`.
pub spec fn arrow(from: Position, to: Position, places: Int) -> Arrow {
  Arrow {
    x: to.x.scaled(places) - from.x.scaled(places),
    y: to.y.scaled(places) - from.y.scaled(places),
    z: to.z.scaled(places) - from.z.scaled(places),
  }
}

pub spec fn Arrow.is_zero(self) -> Bool { @x == 0 and @y == 0 and @z == 0 }

pub spec fn Arrow.is_parallel_to(self, other: Arrow) -> Bool {
  @y * other.z == @z * other.y and @z * other.x == @x * other.z and @x * other.y == @y * other.x
}

pub spec fn fits_in(position: Position, places: Int) -> Bool {
  position.x.places <= places and position.y.places <= places and position.z.places <= places
}

// The triangle with these corners has no area.
pub spec fn are_in_line(a: Position, b: Position, c: Position) -> Bool {
  opaque
  places = max(places_in(a), max(places_in(b), places_in(c)))
  arrow(a, b, places).is_parallel_to(arrow(a, c, places))
}

// No three of the positions make a triangle.
pub spec fn lie_on_one_line(positions: [Position]) -> Bool {
  every a in positions {
    every b in positions {
      every c in positions { are_in_line(a, b, c) }
    }
  }
}

pub fn offset(from: Position, to: Position, places: Size) -> Vector {
  claim result.value() == arrow(from, to, places)

  Vector {
    x: to.x.units_at(places).sub(from.x.units_at(places)),
    y: to.y.units_at(places).sub(from.y.units_at(places)),
    z: to.z.units_at(places).sub(from.z.units_at(places)),
  }
}

pub fn Vector.is_zero(self) -> Bool {
  claim result == @value().is_zero()

  @x.is_zero() and @y.is_zero() and @z.is_zero()
}

pub fn Vector.times(self, factor: Integer) -> Vector {
  claim result.value() == @value().times(factor.value())

  Vector { x: @x.mul(factor), y: @y.mul(factor), z: @z.mul(factor) }
}

pub fn Vector.dot(self, other: Vector) -> Integer {
  claim if other == self and not @value().is_zero() { result.value() > 0 }

  @x.mul(other.x).add(@y.mul(other.y)).add(@z.mul(other.z))
}

spec fn Arrow.squared_length(self) -> Int { @x * @x + @y * @y + @z * @z }

// The straight line between the positions is no longer than `distance`.
pub spec fn is_within(from: Position, to: Position, distance: Number) -> Bool {
  opaque
  places = max(distance.places, max(places_in(from), places_in(to)))
  length = distance.scaled(places)
  length >= 0 and arrow(from, to, places).squared_length() <= length * length
}

// The same, for a distance that's known by its square.
pub spec fn is_within_root(from: Position, to: Position, square: Number) -> Bool {
  opaque
  places = max(square.places, max(places_in(from), places_in(to)))
  arrow(from, to, places).squared_length() <= square.scaled(2 * places)
}

pub fn squared_distance(from: Position, to: Position) -> Number {
  claim is_within_root(from, to, result) by {
    within_root_in_any_units(from, to, result, max(places_in(from), places_in(to)))
  }

  places = max(places_in(from), places_in(to))
  Vector { x, y, z } = offset(from, to, places)
  Number(x.mul(x).add(y.mul(y)).add(z.mul(z)), 2 * places)
}

// The cross product is zero.
pub fn are_parallel(a: Vector, b: Vector) -> Bool {
  claim result == a.value().is_parallel_to(b.value())

  proof equal_integers_by_value()
  a.x.mul(b.y) == a.y.mul(b.x) and a.y.mul(b.z) == a.z.mul(b.y) and a.z.mul(b.x) == a.x.mul(b.z)
}

fn is_on_line(start: Position, second: Position, position: Position) -> Bool {
  claim result == are_in_line(start, second, position)

  places = max(places_in(start), max(places_in(second), places_in(position)))
  are_parallel(offset(start, second, places), offset(start, position, places))
}

pub fn are_collinear(positions: [Position]) -> Bool {
  claim result == lie_on_one_line(positions)

  start = positions.first() else return true
  second = positions.find_where(position => position != start) else return true
  proof one_line_through(start, positions[second], positions)
  positions[second + 1..].all(position => is_on_line(start, positions[second], position))
}

// Euclid's greatest common divisor. Its sign flips if both numbers' signs do.
spec fn gcd(a: Int, b: Int) -> Int {
  decreases b.abs()
  claim (result == 0) == (a == 0 and b == 0)

  if b == 0 { a } else { gcd(b, a % b) }
}

// big's own gcd isn't proved, and has no sign.
fn common_divisor(a: Integer, b: Integer) -> Integer {
  claim result.value() == gcd(a.value(), b.value())

  var divisor = a, rest = b
  while divisor.div_rem_truncated(rest) is some(division) {
    invariant gcd(divisor.value(), rest.value()) == gcd(a.value(), b.value())

    (divisor, rest) = (rest, division.remainder)
  }

  divisor
}

spec fn Arrow.common_factor(self) -> Int { gcd(@x, gcd(@y, @z)) }

// What parallel lines have in common, whichever way they're walked.
pub type Direction { vector: Vector }
  claim @vector.value().common_factor() == 1

pub spec fn Direction.runs_along(self, from: Position, to: Position) -> Bool {
  opaque
  arrow(from, to, max(places_in(from), places_in(to))).is_parallel_to(@vector.value())
}

pub fn direction(from: Position, to: Position) -> Direction {
  require from != to
  claim every other: Direction { other.runs_along(from, to) == (other == result) } by {
    has_one_direction(from, to, result, other)
  }

  Vector { x, y, z } = offset(from, to, max(places_in(from), places_in(to)))
  factor = common_divisor(x, common_divisor(y, z))
  vector = Vector { x: divided(x, factor), y: divided(y, factor), z: divided(z, factor) }
  proof lowest_terms(arrow(from, to, max(places_in(from), places_in(to))), vector.value())
  Direction { vector }
}

fn divided(whole: Integer, factor: Integer) -> Integer {
  claim factor.value() != 0 and result.value() == whole.value() / factor.value()

  division = whole.div_rem_truncated(factor) else panic("the factor isn't zero")
  division.quotient
}
