import ./reader

const records = "v 0 0 0\nv 1 0 0\nv 0 1 0\nvt 0 0\nvn 0 0 1\n"

// The second frame's statements begin on line 6.
fn mismatch_with(statements: Str) -> Mismatch? {
  first_mismatch(reader.read("{records}p 1//1\nf 1/1 2/1 3/1"), reader.read(records + statements))
}

test "frames may differ in their records, texture and normal indexes, and other statements" {
  statements = "usemtl a\np -3//2\nv 9 9 9\nvt 1 1\nvn 1 0 0\nf 1/2 -3/1 3/2\ng b"
  expect mismatch_with(statements) is none
}

test "the first statement that differs is found by its own line" {
  statement = each(
    "l 1/1 2/1 3/1",
    "f 1/1 3/1 2/1",
    "f 1/1 2/1 3/1 3/1",
    "f 1 2 3",
    "f 1//1 2//1 3//1",
    "f 1/1/1 2/1/1 3/1/1",
  )

  expect mismatch_with("p 1//1\n# comment\n{statement}\np 2") == :statement(8)
  expect mismatch_with("{each("p 1", "p 1/1/1")}\n{statement}") == :statement(6)
}

test "a point is matched by its number, and not by where it is" {
  expect mismatch_with("v 0 0 0\np 4//1") == :statement(7)
}

test "if either frame just ends sooner, both counts are given" {
  expect mismatch_with("") == :count(0, 2)
  expect mismatch_with("p 1//1") == :count(1, 2)
  expect mismatch_with("p 1//1\nf 1/1 2/1 3/1\np 1") == :count(3, 2)
}
