fn listed(text: Str) -> Text {
  var list = ""
  for_each(text, (lines, line_number) => {
    list.add("{line_number}:{lines.map(line => line.utf8_lossy()).join("|")};")
  })

  list
}

test "blank lines and comments are skipped, however lines end" {
  end = each("\n", "\r\n", "\r")
  expect listed("# a{end}{end}  g a {end}\t{end}g b") == "3:g a;5:g b;"
}

test "a byte-order mark is skipped" { expect listed("\u{feff}g a\n") == "1:g a;" }

test "a backslash continues a line" {
  expect listed("f 1\\\n2 \\ \r\n3\ng a\n") == "1:f 1|2|3;4:g a;"
}

test "a backslash doesn't continue a comment" {
  expect listed("# C:\\art\\\ng a\n") == "2:g a;"
  expect listed("p 1 # C:\\art\\\ng a\n") == "1:p 1 # C:\\art\\;2:g a;"
}

test "a backslash with nothing after it leads to an empty line" {
  expect listed(each("g a\\", "g a\\\n", "g a \\\n\\\n\n")) == "1:g a|;"
  expect listed(each("\\", "\\\n# a")) == ""
}
