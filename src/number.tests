fn rewritten(text: Str) -> Text? { Number.read(text).map(number => "{number}") }

test "a number is written without its waste" {
  expect rewritten("1.500000") == "1.5"
  expect rewritten("+007.") == "7"
  expect rewritten("-.250") == "-0.25"
  expect rewritten("-0.000000") == "0"
  expect rewritten("1.2E+3") == "1200"
  expect rewritten("120e-5") == "0.0012"
}

test "only a very large or very small number gets an exponent" {
  expect rewritten("1e8") == "100000000"
  expect rewritten("1e-9") == "0.000000001"
  expect rewritten("3.4e38") == "34e37"
  expect rewritten("-6.12e-17") == "-612e-19"
}

test "no digit is lost" {
  expect rewritten("0.10000000000000000000000001") == "0.10000000000000000000000001"
}

test "what isn't a number is refused" {
  text = each("", ".", "-", "-+1", "+-1", "1.2.3", "1,5", "1e", "e1", "1e2E3", "nan", "inf", "0x1")
  expect Number.read(text) is none
}

test "an exponent is limited, and what's written keeps to the limit" {
  expect Number.read(each("1e1000", "1e-1000", "1e99999999999999999999")) is none
  number = Number.read(each("1e999", "10e999", "1e-999", "0.1e-999")) else panic("it's a number")
  expect Number.read("{number}") == number
}

test "what's written reads back the same" (units: Int, places: u8) {
  number = Number(Integer.from_int(units), places)
  expect Number.read("{number}") == number
}

test "two spellings are equal just when their values are" (a: i16, b: i16, exponent: i8) {
  first = Number.read("{a}e{exponent}")
  expect first == Number.read("{a}00.0e{Int(exponent) - 2}")
  expect (first == Number.read("{b}e{Int(exponent) - 1}")) == (Int(a) * 10 == b)
}
