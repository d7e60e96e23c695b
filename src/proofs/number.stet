// Lemmas about numbers. Most let a proof count several of them in the same small unit.
part of number

pub proof fn Number.scaled_further(self, coarse: Int, fine: Int) {
  require @places <= coarse <= fine
  claim @scaled(fine) == @scaled(coarse) * big.power(10, fine - coarse)

  big.exponents_add(10, coarse - @places, fine - coarse)
}

pub proof fn Number.equals_in_any_units(self, other: Number, places: Int) {
  require @places <= places, other.places <= places
  claim (self == other) == (@scaled(places) == other.scaled(places))

  @equals_by_value(other)
  @scaled_further(max(@places, other.places), places)
  other.scaled_further(max(@places, other.places), places)
}

pub proof fn factor_keeps_order(factor: Int, a: Int, b: Int) {
  require factor > 0
  claim (a * factor <= b * factor) == (a <= b)
}

pub proof fn Number.order_in_any_units(self, other: Number, places: Int) {
  require @places <= places, other.places <= places
  claim @is_at_most(other) == (@scaled(places) <= other.scaled(places))

  fewest = max(@places, other.places)
  @scaled_further(fewest, places)
  other.scaled_further(fewest, places)
}

pub proof fn Number.order_is_transitive(self, middle: Number, last: Number) {
  claim if @is_at_most(middle) and middle.is_at_most(last) { @is_at_most(last) }

  places = max(@places, max(middle.places, last.places))
  @order_in_any_units(middle, places)      // The first comparison holds in that finest unit.
  middle.order_in_any_units(last, places)  // So does the second.
  @order_in_any_units(last, places)
}

// If lengths are counted in a finer unit, their squares grow by the square of the factor.
pub proof fn Number.square_scaled_further(self, coarse: Int, fine: Int) {
  require @places <= 2 * coarse, coarse <= fine

  spec factor = big.power(10, fine - coarse)
  claim @scaled(2 * fine) == @scaled(2 * coarse) * (factor * factor)

  @scaled_further(2 * coarse, 2 * fine)
  big.exponents_add(10, fine - coarse, fine - coarse)
}

pub proof fn Number.root_in_any_units(self, square: Number, places: Int) {
  require @places <= places, square.places <= places
  claim @is_at_least_root_of(square)
    == (@scaled(places) >= 0 and @scaled(places) * @scaled(places) >= square.scaled(2 * places))

  fewest = max(@places, square.places)
  @scaled_further(fewest, places)
  square.square_scaled_further(fewest, places)
}

pub proof fn Number.has_one_nearest_multiple(self, step: Number, a: Number, b: Number) {
  require a.is_nearest_multiple(self, step), b.is_nearest_multiple(self, step)
  claim a == b

  places = max(@places, step.places)
  a.equals_in_any_units(b, places)
}

pub proof fn Number.mean_in_any_units(self, a: Number, b: Number, places: Int) {
  require @is_mean_of(a, b), a.places <= places, b.places <= places
  claim @places <= places + 1 and @scaled(places + 1) == 5 * (a.scaled(places) + b.scaled(places))

  fewest = max(a.places, b.places) + 1
  @scaled_further(fewest, places + 1)
  a.scaled_further(fewest, places + 1)
  b.scaled_further(fewest, places + 1)
}
