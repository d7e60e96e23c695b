fn listed(text: Str) -> Text {
  var list = ""
  for_each(text, statement => list.add("{statement.line_number}:{statement.text.utf8_lossy()};"))
  list
}

test "blank lines and comments are skipped, however lines end" {
  end = each("\n", "\r\n", "\r")
  expect listed("# a{end}{end}  g a {end}\t{end}g b") == "3:g a;5:g b;"
}

test "a byte-order mark is skipped" { expect listed("\u{feff}g a\n") == "1:g a;" }

test "a backslash continues a line" {
  expect listed("f 1\\\n2 \\ \r\n3\ng a\n") == "1:f 1 2 3;4:g a;"
}

test "a statement's first line keeps its backslash" {
  var first_lines = List<Text>()
  text = each("g a \\", " g a \\ \n", "g a \\\n\\\n\n", "g a \\\nb")
  for_each(text, statement => first_lines.push(statement.first_line.utf8_lossy()))
  expect first_lines == ["g a \\"]
}

test "a backslash doesn't continue a line that has a #" {
  expect listed("# C:\\art\\\ng a\n") == "2:g a;"
  expect listed("p 1 # C:\\art\\\ng a\n") == "1:p 1 # C:\\art\\;2:g a;"
}

test "a backslash with nothing after it only adds a space" {
  expect listed(each("g a\\", "g a\\\n")) == "1:g a ;"
  expect listed("g a \\\n\\\n\n") == "1:g a  ;"
}

test "between statements, a lone backslash is a blank line" {
  expect listed(each("\\", "\\\n# a")) == ""
  expect listed("\\\n \\ \ng a") == "3:g a;"
}
