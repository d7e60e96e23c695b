// Lemmas for the claims in geometry.stet.
part of geometry

proof fn equal_integers_by_value() {
  claim every a: Integer {
    every b: Integer { (a == b) == (a.value() == b.value()) }
  } by {
    a.equals_by_value(b)
  }
}

pub spec fn Arrow.times(self, factor: Int) -> Arrow {
  Arrow { x: @x * factor, y: @y * factor, z: @z * factor }
}

pub proof fn arrow_in_finer_units(from: Position, to: Position, coarse: Int, fine: Int) {
  require fits_in(from, coarse), fits_in(to, coarse), coarse <= fine
  claim arrow(from, to, fine) == arrow(from, to, coarse).times(big.power(10, fine - coarse))

  from.x.scaled_further(coarse, fine)
  from.y.scaled_further(coarse, fine)
  from.z.scaled_further(coarse, fine)
  to.x.scaled_further(coarse, fine)
  to.y.scaled_further(coarse, fine)
  to.z.scaled_further(coarse, fine)
}

proof fn factor_cancels(factor: Int, a: Int, b: Int) {
  require factor != 0
  claim (factor * a == factor * b) == (a == b)
}

proof fn scaling_keeps_parallel(a: Arrow, b: Arrow, factor: Int) {
  require factor > 0
  claim a.times(factor).is_parallel_to(b.times(factor)) == a.is_parallel_to(b)

  factor_cancels(factor * factor, a.x * b.y, a.y * b.x)
  factor_cancels(factor * factor, a.y * b.z, a.z * b.y)
  factor_cancels(factor * factor, a.z * b.x, a.x * b.z)  // One step for each component.
}

pub proof fn in_line_in_any_units(a: Position, b: Position, c: Position, places: Int) {
  require fits_in(a, places), fits_in(b, places), fits_in(c, places)
  claim are_in_line(a, b, c) == arrow(a, b, places).is_parallel_to(arrow(a, c, places))

  fewest = max(places_in(a), max(places_in(b), places_in(c)))
  arrow_in_finer_units(a, b, fewest, places)
  arrow_in_finer_units(a, c, fewest, places)
  scaling_keeps_parallel(arrow(a, b, fewest), arrow(a, c, fewest), big.power(10, places - fewest))
}

// One component of the cross product of b and c, if both are parallel to a vector that has
// `along` as one of its components.
proof fn cross_vanishes(
  along: Int,
  b_along: Int,
  c_along: Int,
  a1: Int,
  a2: Int,
  b1: Int,
  b2: Int,
  c1: Int,
  c2: Int,
) {
  require along != 0
  require along * b1 == a1 * b_along, along * b2 == a2 * b_along
  require along * c1 == a1 * c_along, along * c2 == a2 * c_along
  claim b1 * c2 == b2 * c1

  // Multiply the first requirement by the last.
  prove (along * b1) * (along * c2) == (a1 * b_along) * (a2 * c_along)

  // And the second by the third.
  prove (along * b2) * (along * c1) == (a2 * b_along) * (a1 * c_along)

  // The two right sides are equal, so the left sides are too.
  factor_cancels(along * along, b1 * c2, b2 * c1)
}

pub proof fn parallel_is_transitive(a: Arrow, b: Arrow, c: Arrow) {
  require a.x != 0 or a.y != 0 or a.z != 0
  require a.is_parallel_to(b), a.is_parallel_to(c)
  claim b.is_parallel_to(c)

  (along, b_along, c_along) = if a.x != 0 {
    (a.x, b.x, c.x)
  } else if a.y != 0 {
    (a.y, b.y, c.y)
  } else {
    (a.z, b.z, c.z)
  }

  cross_vanishes(along, b_along, c_along, a.x, a.y, b.x, b.y, c.x, c.y)
  cross_vanishes(along, b_along, c_along, a.y, a.z, b.y, b.z, c.y, c.z)
  cross_vanishes(along, b_along, c_along, a.z, a.x, b.z, b.x, c.z, c.x)
}

proof fn three_on_a_line(start: Position, end: Position, a: Position, b: Position, c: Position) {
  require start != end
  require are_in_line(start, end, a), are_in_line(start, end, b), are_in_line(start, end, c)
  claim are_in_line(a, b, c)

  places = places_in(start) + places_in(end) + places_in(a) + places_in(b) + places_in(c)
  in_line_in_any_units(start, end, a, places)
  in_line_in_any_units(start, end, b, places)
  in_line_in_any_units(start, end, c, places)
  start.x.equals_in_any_units(end.x, places)
  start.y.equals_in_any_units(end.y, places)
  start.z.equals_in_any_units(end.z, places)
  parallel_is_transitive(arrow(start, end, places), arrow(a, b, places), arrow(a, c, places))
}

// A triangle needs three different corners.
pub proof fn two_are_in_line(a: Position, b: Position, c: Position) {
  about are_in_line(a, b, c)
  claim if a == b or b == c or c == a { are_in_line(a, b, c) }
}

proof fn one_line_through(start: Position, end: Position, positions: [Position]) {
  require start != end
  claim if every position in positions { are_in_line(start, end, position) } {
    lie_on_one_line(positions)
  }

  if every position in positions { are_in_line(start, end, position) } {
    prove every a in positions {
      every b in positions {
        every c in positions { are_in_line(a, b, c) }
      }
    } by {
      three_on_a_line(start, end, a, b, c)
    }
  }
}

proof fn length_in_finer_units(from: Position, to: Position, coarse: Int, fine: Int) {
  require fits_in(from, coarse), fits_in(to, coarse), coarse <= fine

  spec factor = big.power(10, fine - coarse)
  claim arrow(from, to, fine).squared_length()
    == arrow(from, to, coarse).squared_length() * (factor * factor)

  arrow_in_finer_units(from, to, coarse, fine)
}

proof fn same_bound_in_finer_units(
  from: Position,
  to: Position,
  square: Number,
  coarse: Int,
  fine: Int,
) {
  require fits_in(from, coarse), fits_in(to, coarse), square.places <= 2 * coarse, coarse <= fine
  claim (arrow(from, to, fine).squared_length() <= square.scaled(2 * fine))
    == (arrow(from, to, coarse).squared_length() <= square.scaled(2 * coarse))

  length_in_finer_units(from, to, coarse, fine)
  square.square_scaled_further(coarse, fine)
}

proof fn within_root_in_any_units(from: Position, to: Position, square: Number, places: Int) {
  require fits_in(from, places), fits_in(to, places), square.places <= 2 * places
  claim is_within_root(from, to, square)
    == (arrow(from, to, places).squared_length() <= square.scaled(2 * places))

  usual = max(square.places, max(places_in(from), places_in(to)))
  same_bound_in_finer_units(from, to, square, min(places, usual), max(places, usual))
}

pub proof fn within_larger_root(from: Position, to: Position, square: Number, larger: Number) {
  require is_within_root(from, to, square), square.is_at_most(larger)
  claim is_within_root(from, to, larger)

  places = places_in(from) + places_in(to) + square.places + larger.places
  within_root_in_any_units(from, to, square, places)
  square.order_in_any_units(larger, 2 * places)
}

pub proof fn within_rounded_root(from: Position, to: Position, square: Number, root: Number) {
  require is_within_root(from, to, square), root.is_at_least_root_of(square)
  claim is_within(from, to, root)

  usual = max(root.places, max(places_in(from), places_in(to)))
  places = usual + square.places
  factor = big.power(10, places - usual)
  within_root_in_any_units(from, to, square, places)
  root.root_in_any_units(square, places)
  length_in_finer_units(from, to, usual, places)
  root.scaled_further(usual, places)
  number.factor_keeps_order(
    factor * factor,
    arrow(from, to, usual).squared_length(),
    root.scaled(usual) * root.scaled(usual),
  )
}

pub proof fn within_zero_is_equal(from: Position, to: Position) {
  require is_within_root(from, to, number.zero)
  claim from == to

  places = max(places_in(from), places_in(to))
  within_root_in_any_units(from, to, number.zero, places)
  from.x.equals_in_any_units(to.x, places)
  from.y.equals_in_any_units(to.y, places)
  from.z.equals_in_any_units(to.z, places)
}

proof fn division_is_unique(a: Int, b: Int, quotient: Int, remainder: Int) {
  require quotient * b + remainder == a, remainder.abs() < b.abs(), remainder * a >= 0
  claim quotient == a / b and remainder == a % b
}

proof fn gcd_scales(a: Int, b: Int, factor: Int) {
  require factor != 0
  decreases b.abs()
  claim gcd(a * factor, b * factor) == gcd(a, b) * factor

  if b != 0 { gcd_scales(b, a % b, factor) }
}

proof fn gcd_divides(a: Int, b: Int) {
  require a != 0 or b != 0
  decreases b.abs()
  claim a % gcd(a, b) == 0 and b % gcd(a, b) == 0

  if b != 0 { gcd_divides(b, a % b) }
}

proof fn common_factor_scales(a: Arrow, factor: Int) {
  require factor != 0
  claim a.times(factor).common_factor() == a.common_factor() * factor

  gcd_scales(a.y, a.z, factor)
  gcd_scales(a.x, gcd(a.y, a.z), factor)
}

proof fn lowest_terms(a: Arrow, lowest: Arrow) {
  spec factor = a.common_factor()

  require factor != 0, lowest == Arrow { x: a.x / factor, y: a.y / factor, z: a.z / factor }

  claim lowest.times(factor) == a and lowest.common_factor() == 1

  inner = gcd(a.y, a.z)
  if inner != 0 {
    gcd_divides(a.y, a.z)
    division_is_unique(a.y, factor, (a.y / inner) * (inner / factor), 0)
    division_is_unique(a.z, factor, (a.z / inner) * (inner / factor), 0)
  }

  common_factor_scales(lowest, factor)
}

proof fn parallel_in_lowest_terms(a: Arrow, b: Arrow) {
  require a.common_factor() == 1, b.common_factor() == 1, a.is_parallel_to(b)
  claim a == b

  (a_along, b_along) = if a.x != 0 {
    (a.x, b.x)
  } else if a.y != 0 {
    (a.y, b.y)
  } else {
    (a.z, b.z)
  }

  prove a.times(b_along) == b.times(a_along)
  common_factor_scales(b, a_along)
  common_factor_scales(a, b_along)
}

proof fn has_one_direction(from: Position, to: Position, found: Direction, other: Direction) {
  spec whole = arrow(from, to, max(places_in(from), places_in(to)))

  require whole.common_factor() != 0, found.vector.value().times(whole.common_factor()) == whole

  claim other.runs_along(from, to) == (other == found)

  prove whole.is_parallel_to(found.vector.value())
  if whole.is_parallel_to(other.vector.value()) {
    parallel_is_transitive(whole, found.vector.value(), other.vector.value())
    parallel_in_lowest_terms(found.vector.value(), other.vector.value())
    equal_integers_by_value()
  }
}

proof fn runs_along_in_any_units(way: Direction, from: Position, to: Position, places: Int) {
  require fits_in(from, places), fits_in(to, places)
  claim way.runs_along(from, to) == arrow(from, to, places).is_parallel_to(way.vector.value())

  fewest = max(places_in(from), places_in(to))
  factor = big.power(10, places - fewest)
  (a, b) = (arrow(from, to, fewest), way.vector.value())
  arrow_in_finer_units(from, to, fewest, places)
  factor_cancels(factor, a.x * b.y, a.y * b.x)
  factor_cancels(factor, a.y * b.z, a.z * b.y)
  factor_cancels(factor, a.z * b.x, a.x * b.z)
}

pub proof fn equal_arrows_run_alike(
  a: Position,
  b: Position,
  c: Position,
  d: Position,
  places: Int,
) {
  require fits_in(a, places), fits_in(b, places), fits_in(c, places), fits_in(d, places)
  require arrow(a, b, places) == arrow(c, d, places)
  claim (a == b) == (c == d)
  claim every way: Direction { way.runs_along(a, b) == way.runs_along(c, d) } by {
    runs_along_in_any_units(way, a, b, places)
    runs_along_in_any_units(way, c, d, places)  // Both come down to the same arrow.
  }

  zero_arrow_has_one_end(a, b, places)
  zero_arrow_has_one_end(c, d, places)
}

pub proof fn zero_arrow_has_one_end(from: Position, to: Position, places: Int) {
  require fits_in(from, places), fits_in(to, places)
  claim arrow(from, to, places).is_zero() == (from == to)

  from.x.equals_in_any_units(to.x, places)
  from.y.equals_in_any_units(to.y, places)
  from.z.equals_in_any_units(to.z, places)
}

pub proof fn Direction.runs_both_ways(self, a: Position, b: Position) {
  claim @runs_along(a, b) == @runs_along(b, a)
}
