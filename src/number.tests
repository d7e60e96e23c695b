fn rewritten(text: Str) -> Text? { Number.read(text).map(number => "{number}") }

test "a number is written without its waste" {
  expect rewritten("1.500000") == "1.5"
  expect rewritten("+007.") == "7"
  expect rewritten("-.250") == "-0.25"
  expect rewritten("-0.000000") == "0"
  expect rewritten("1.2E+3") == "1200"
  expect rewritten("120e-5") == "0.0012"
}

test "only a very large or very small number gets an exponent" {
  expect rewritten("1e8") == "100000000"
  expect rewritten("1e-9") == "0.000000001"
  expect rewritten("3.4e38") == "34e37"
  expect rewritten("-6.12e-17") == "-612e-19"
}

test "no digit is lost" {
  expect rewritten("0.10000000000000000000000001") == "0.10000000000000000000000001"
}

test "what isn't a number is refused" {
  text = each("", ".", "-", "-+1", "+-1", "1.2.3", "1,5", "1e", "e1", "1e2E3", "nan", "inf", "0x1")
  expect Number.read(text) is none
}

test "an exponent is limited, and what's written keeps to the limit" {
  expect Number.read(each("1e1000", "1e-1000", "1e99999999999999999999")) is none
  number = Number.read(each("1e999", "10e999", "1e-999", "0.1e-999")) else panic("it's a number")
  expect Number.read("{number}") == number
}

test "what's written reads back the same" (units: Int, places: u8) {
  number = Number(Integer.from_int(units), places)
  expect Number.read("{number}") == number
}

test "two spellings are equal just when their values are" (a: i16, b: i16, exponent: i8) {
  first = Number.read("{a}e{exponent}")
  expect first == Number.read("{a}00.0e{Int(exponent) - 2}")
  expect (first == Number.read("{b}e{Int(exponent) - 1}")) == (Int(a) * 10 == b)
}

// The claim says that a root is never too small. This shows that it isn't too large either.
test "a square root is the least number of 6 digits that's large enough" (units: u64, places: u8) {
  square = Number(Nat.from_u64(units).to_integer(), places)
  root = square.sqrt_rounded_up(6)
  if units == 0 {
    expect root == zero
    return
  }

  // With 6 zeros added, the root has more than 6 digits.
  root_places = root.places + 6
  root_units = root.units_at(root_places)
  sixth_digit = ten.pow(root_units.decimal().size - 6)
  expect root_units.div_rem_floor(sixth_digit)?.remainder == Integer.from_int(0)

  just_below = root_units.sub(sixth_digit)
  expect square.exceeds(Number(just_below.mul(just_below), 2 * root_places))
  expect not square.exceeds(Number(root_units.mul(root_units), 2 * root_places))
}

// Texture coordinates weld by their text, so two that differ must never be spelled alike.
test "a long, huge or tiny number reads back the same" (
  digits: [u64; 2],
  exponent: i16,
  is_negative: Bool,
) {
  sign = if is_negative { "-" } else { "" }
  text = "{sign}{digits[0]}.{digits[1]}e{Int(exponent) % (max_exponent + 1)}"
  number = Number.read(text) else panic("it's a number")
  expect Number.read("{number}") == number
  expect "{number}".to_float() == text.to_float()
}

// Arithmetic takes quadratic time, so no way of spelling a long number may get past the limit.
test "a number is read just if it has at most 2,000 digits on each side of its point" (shift: i8) {
  (before, after) = (each(200, 2000, 2001), each(200, 2000, 2001))
  digit = each("0", "7")
  read = Number.read("-{digit.repeat(before - shift)}.{digit.repeat(after + shift)}e{shift}")
  expect (read is not none) == (before <= 2000 and after <= 2000)
  if read is some(number) { expect Number.read("{number}") == number }
}

test "the largest and the smallest double can be written in full" {
  largest = Integer.from_int(2).pow(1024).sub(Integer.from_int(2).pow(971)).decimal()
  smallest = "0.{Integer.from_int(5).pow(1074).decimal().pad_start(1074, '0')}"
  expect rewritten(largest) == largest and rewritten(smallest) == smallest
}
