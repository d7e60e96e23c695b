// Exact decimal numbers. Floats would put 0.15 below the middle of a 0.1 grid, and could make two
// different texture coordinates equal.
part proofs/number

import big { Integer, Nat }

// Without a limit, a few bytes such as 1e999999999 could ask for gigabytes. A double stops at 324.
pub const max_exponent = 999

// On each side of the point, since time grows with the square of a number's length. A double that's
// written in full needs 1,074.
const max_digits = 2000

// A number is written with an exponent only if it would take more padding zeros than this.
const max_padding = 8

// The value is `units` / 10^`places`.
pub type Number { units: Integer, pub readonly places: Size }
  // The fraction never ends in 0, so `==` compares values.
  claim @places == 0 or @units.value() % 10 != 0

pub Number is Shown, FromText {
  misfit = "must be a number"

  fn text(self) -> Text {
    sign = if @units.negative { "-" } else { "" }
    sign + unsigned_text(@units.magnitude.decimal(), @places)
  }

  fn read(text: Str) -> Number? {
    (mantissa, exponent_text) = text.cut(if text.has('E') { 'E' } else { 'e' })
    exponent = try (exponent_text else "0").to_int()
    if not (-max_exponent <= exponent <= max_exponent) { return none }

    is_negative = mantissa.starts_with("-")
    (whole, after_point) = mantissa.trim_prefix(if is_negative { "-" } else { "+" }).cut('.')
    fraction = after_point else ""
    places = fraction.size - exponent
    if whole.size + exponent > max_digits or places > max_digits { return none }

    digits = whole + fraction
    magnitude = try Nat.parse_decimal(digits, max_digits: digits.size)
    units = Integer.from_sign_and_magnitude(is_negative, magnitude)
    if places >= 0 { Number(units, places) } else { Number(shifted(units, -places), 0) }
  }
}

pub const zero = Number(Integer.from_int(0), 0)
pub const one = Number(Integer.from_int(1), 0)
const ten = Integer.from_int(10)

// The number times 10^`places`, which is exact if that's at least as many places as it has.
pub spec fn Number.scaled(self, places: Int) -> Int {
  @units.value() * big.power(10, places - @places)
}

pub spec fn Number.has_value_of(self, other: Number) -> Bool {
  places = max(@places, other.places)
  @scaled(places) == other.scaled(places)
}

// A value has one form, so whatever compares, hashes or spells numbers goes by their values.
pub proof fn Number.equals_by_value(self, other: Number) {
  claim (self == other) == @has_value_of(other)

  @units.equals_by_value(other.units)
}

// Returns `units` / 10^`places`.
pub fn Number.new(take units: Integer, places: Size) -> Number {
  claim result.places <= places and result.scaled(places) == (old units).value()

  var places_left = places
  while places_left > 0 {
    // Dropping a zero doesn't change the value.
    invariant units.value() * big.power(10, places - places_left) == (old units).value()

    tenth = units.div_rem_truncated(ten) else panic("ten isn't zero")
    if not tenth.remainder.is_zero() { break }
    units = tenth.quotient
    places_left -= 1
  }

  Number { units, places: places_left }
}

pub fn Number.is_positive(self) -> Bool { @units.sign() > 0 }

pub spec fn Number.is_at_most(self, other: Number) -> Bool {
  places = max(@places, other.places)
  @scaled(places) <= other.scaled(places)
}

pub fn Number.exceeds(self, other: Number) -> Bool {
  claim result == not @is_at_most(other)

  places = max(@places, other.places)
  @units_at(places).compare(other.units_at(places)) > 0
}

// Returns the number as a whole count of 10^-`places`.
pub fn Number.units_at(self, places: Size) -> Integer {
  require places >= @places
  claim result.value() == @scaled(places)

  shifted(@units, places - @places)
}

// This number is a multiple of `step`, and at most half a step from `original`. If it's exactly
// half a step away, it's the one that's farther from 0.
pub spec fn Number.is_nearest_multiple(self, original: Number, step: Number) -> Bool {
  places = max(original.places, step.places)
  spacing = step.scaled(places)
  moved = @scaled(places) - original.scaled(places)
  moved_outward = if original.scaled(places) < 0 { -moved } else { moved }
  @places <= places
    and spacing > 0
    and @scaled(places) % spacing == 0
    and -spacing < 2 * moved_outward <= spacing
}

// A tie goes away from 0, so that a mirrored model stays mirrored.
pub fn Number.nearest_multiple(self, step: Number) -> Number {
  require step.is_positive()
  claim result.is_nearest_multiple(self, step)

  places = max(@places, step.places)
  steps =
    @units_at(places).div_rounded(step.units_at(places), :half_up) else panic("the step isn't zero")
  nearest = Number(steps.mul(step.units), step.places)
  prove nearest.scaled(places) == steps.value() * step.scaled(places) by {
    big.exponents_add(10, step.places - nearest.places, places - step.places)
  }

  nearest
}

pub spec fn Number.is_mean_of(self, a: Number, b: Number) -> Bool {
  places = max(a.places, b.places) + 1
  @places <= places and 2 * @scaled(places) == a.scaled(places) + b.scaled(places)
}

// It's exact, since a half is five tenths.
pub fn mean(a: Number, b: Number) -> Number {
  claim result.is_mean_of(a, b)

  places = max(a.places, b.places)
  Number(a.units_at(places).add(b.units_at(places)).mul_int(5), places + 1)
}

pub spec fn Number.is_at_least_root_of(self, square: Number) -> Bool {
  places = max(@places, square.places)
  @scaled(places) >= 0 and @scaled(places) * @scaled(places) >= square.scaled(2 * places)
}

// Returns the square root, rounded up to that many significant digits.
pub fn Number.sqrt_rounded_up(self, digits: Size) -> Number {
  require not @units.negative
  claim result.is_at_least_root_of(self)

  places = @places + digits
  square = @units_at(2 * places)

  // This adds 1 at most. It's a loop so that the claim needn't trust `sqrt`, which isn't proved.
  var root = square.magnitude.sqrt().to_integer()
  while root.mul(root).compare(square) < 0 {
    invariant root.value() >= 0

    root = root.add_int(1)
  }

  spare_digits = max(root.decimal().size - digits, 0)
  rounded = root.div_rounded(ten.pow(spare_digits), :up) else panic("a power of ten isn't zero")
  rounded_root = Number(shifted(rounded, spare_digits), places)
  proof rounded_root.root_in_any_units(self, places)
  rounded_root
}

// Returns `units` * 10^`zeros`.
fn shifted(units: Integer, zeros: Size) -> Integer {
  if zeros == 0 { units } else { units.mul(ten.pow(zeros)) }
}

fn unsigned_text(digits: Str, places: Size) -> Text {
  if places == 0 {
    last = digits.bytes.find_last_where(digit => digit != '0') else return "0"
    zeros = digits.size - last - 1
    return if max_padding < zeros <= max_exponent { "{digits[..last + 1]}e{zeros}" } else { digits }
  }

  point = digits.size - places
  if point > 0 { return "{digits[..point]}.{digits[point..]}" }
  if -point > max_padding and places <= max_exponent { return "{digits}e-{places}" }
  "0.{digits.pad_start(places, '0')}"
}
