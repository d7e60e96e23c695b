import ./reader
import ./report

fn movement_in(text: Str) -> Text {
  report.largest_movement(largest(reader.read(text), number.one)).trim_prefix("largest movement: ")
}

test "movement is measured in a straight line" {
  expect movement_in("v 0.45 0 0\nv 1.3 0 -0.4\nv 0 0.1 0\np 1 2 3")
    == "0.5, from (1.3 0 -0.4) to (1 0 0)"
}

test "movement is rounded up, however small it is" {
  expect movement_in("v 0.1 0.1 0\np 1").starts_with("0.141422,")
  expect movement_in("v 0.1 1e-40 0\np 1").starts_with("0.100001,")
  expect movement_in("v 1e-400 0 0\np 1").starts_with("1e-400,")
}

test "a collapsed face's movement counts, and an unused point's doesn't" {
  expect movement_in("v 0.4 0 0\nv 0.1 0 0\nf 2 2 2").starts_with("0.1,")
  expect movement_in("v 0.4 0 0\nv 1 0 0\np 2") == "0"
}
