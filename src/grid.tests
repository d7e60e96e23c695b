fn parsed(text: Str) -> Number { Number.read(text) else panic("it's a number") }

fn snapped(x: Str, y: Str, z: Str, step: Str) -> Text {
  "{snap(Position { x: parsed(x), y: parsed(y), z: parsed(z) }, parsed(step))}"
}

test "each coordinate goes to the nearest multiple" {
  expect snapped("0.14", "-0.04", "0.96", step: "0.1") == "0.1 0 1"
  expect snapped("1", "2", "-7", step: "0.3") == "0.9 2.1 -6.9"
  expect snapped("37.4", "38", "6e-17", step: "25") == "25 50 0"
}

test "a tie goes away from 0, and is judged on every digit" {
  expect snapped("0.15", "-0.15", "0.14999999999999999999999", step: "0.1") == "0.2 -0.2 0.1"
}

test "nothing overflows" {
  expect snapped("1e999", "-1e999", "1e-999", step: "1e-999") == "1e999 -1e999 1e-999"
}

test "snapping agrees with whole numbers" (thousandths: i32, extra_hundredths: u8) {
  step = (Int(extra_hundredths) + 1) * 10
  nearest = (Int(thousandths).abs() + step / 2) / step * step * Int(thousandths).sign()
  expect parsed("{thousandths}e-3").nearest_multiple(parsed("{step}e-3")) == parsed("{nearest}e-3")
}
