const three_points = "v 0 0 0\nv 1 0 0\nv 0 1 0\n"

fn points_named(text: Str) -> Text {
  "{read(text).elements.map(element => element.corners.map(corner => corner.point))}"
}

test "a negative index counts back from its own line" {
  text = "{three_points}f -3 -2 -1\n{three_points}f -3 -2 -6\nv 9 9 9\n"
  expect points_named(text) == "[[0, 1, 2], [3, 4, 0]]"
}

test "each kind of record is counted separately" {
  dots = "p -1/-1/-1\np 1//1\np 2/1\np 3\n"
  model = read("{three_points}vt 0 0\nvt 1 1\nvn 0 0 1\n{dots}vt 2 2\nvn 1 0 0")
  expect model.elements.flat_map(element => element.corners) == [
    Corner { point: 2, texture: 1, normal: 0 },
    Corner { point: 0, texture: none, normal: 0 },
    Corner { point: 1, texture: 0, normal: none },
    Corner { point: 2, texture: none, normal: none },
  ]
}

test "only a positive index may name a later record" {
  expect points_named("f 1 2 3\n{three_points}") == "[[0, 1, 2]]"
  expect read("f -1 -2 -3\n{three_points}") fails InvalidLine {
    line_number: 1,
    problem: :missing_record,
  }
}

test "a default value makes no difference to a record" {
  model = read("v 1 2 3 1.0\nv 1 2 3 0.50\nv 1 2 3 1.0 0 0\nvt .5\nvt 0.5 0 0 # same\nvt .5 0 1")
  expect model.points.map(point => point.extras) == ["", "0.5", "1 0 0"]
  expect model.textures == ["0.5 0", "0.5 0", "0.5 0 1"]
}

fn problem_with(line: Str) -> Problem? {
  _ = read("{three_points}{line}\n") catch invalid {
    expect invalid.line_number == 4
    return invalid.problem
  }

  none
}

test "a mistake is reported with its line" {
  for line in ["f 1 2 4", "f 0 1 2", "f 1 2 -4", "f 1/1 2/1 3/1", "f 1//1 2//1 3//1", "p 1/-1"] {
    expect problem_with(line) == :missing_record
  }

  for line in ["p x", "p /1", "p 1///1", "p 1.0", "p 99999999999999999999"] {
    expect problem_with(line) == :bad_corner
  }

  for line in ["f 1 2", "l 1", "p"] { expect problem_with(line) == :too_few_corners }
  for line in ["v 1 2", "v 1 2 3 4 5"] { expect problem_with(line) == :bad_point }
  for line in ["vt", "vt 1 2 3 4"] { expect problem_with(line) == :bad_texture }
  expect problem_with("p -9223372036854775808") == :missing_record
  expect problem_with("vn 1 2") == :bad_normal
  expect problem_with("v 1 2 nan") == :bad_number
  expect problem_with("curv 0 1 1 2") == :unsupported
}

table CornerForm | text: Str | has_texture: Bool | has_normal: Bool {
  bare           | "1"       | false             | false
  one_slash      | "1/"      | false             | false
  two_slashes    | "1//"     | false             | false
  textured       | "1/1"     | true              | false
  textured_slash | "1/1/"    | true              | false
  lit            | "1//1"    | false             | true
  full           | "1/1/1"   | true              | true
}

test "a statement is read just if its corners all have the same kinds of index" {
  forms = [each(CornerForm.all), each(CornerForm.all), each(CornerForm.all)]
  corners = forms.map(form => form.text).join(" \\\n")
  problem = problem_with("{each("f", "l", "p")} {corners}\nvt 0 0\nvn 0 0 1")
  kinds = Set.of(forms.map(form => (form.has_texture, form.has_normal)))
  expect problem == if kinds.size == 1 { none } else { some(Problem.mixed_corners) }
}

test "a statement with no name may be continued by a blank line or a comment" {
  expect points_named("{three_points}f 1 2 3 \\{each("", "\n\n", "\n# a")}") == "[[0, 1, 2]]"
}

test "a name keeps its bytes, with any backslashes that don't end its line" {
  (kind, statement) = each(
    (DirectiveKind.usemtl, concat(["usemtl Gr", [0xfc], "n #25"])),
    (DirectiveKind.mtllib, concat([`mtllib a\ \\art\b c`])),
  )

  expect read(statement).directives == [Directive { kind, statement }]
}

test "a name that ends in a backslash is refused, whatever is below it" {
  (above, line_number) = each(("", 1), (three_points, 4))
  name = each("o C:\\models\\", "g a\\", "g a\\ \\", "o C:\\Scene #2\\")
  next = each("f 1 2 3", "v 9 9 9", "vt 0", "vn 0 0 1", "usemtl steel", "# a comment", "")
  for below in ["", "\n", "\n\n", "\n{next}\nf -3 -2 -1\n"] {
    expect read("{above}{name}{below}") fails InvalidLine(invalid)
      and invalid == InvalidLine { line_number, problem: :final_backslash }
  }
}

table NamePart | text: Str {
  letter       | "a"
  keyword      | "f"
  backslash    | "\\"
  second_word  | " b"
  hash         | " #"
  blanks       | " \t"
}

type Line = named(DirectiveKind, [NamePart; 3]) | point | dot | comment | blank | unsupported

fn Line.text(self) -> Text {
  match self {
    :named(kind, parts) => "{kind.name} {parts.map(part => part.text).join("")}"
    :point => "v 1 2 3"
    :dot => "p 1"
    :comment => "# C:\\art\\"
    :blank => ""
    :unsupported => "call lid.obj"
  }
}

fn Line.is_wrong(self) -> Bool {
  self is :unsupported or self is :named(..) and @text().trim().ends_with("\\")
}

test "each line means what it would alone, or the model is refused" (drawn: [Line; 4]) {
  lines = [Line.point] + drawn[..]
  texts = lines.map(line => line.text())
  if lines.find_where(line => line.is_wrong()) is some(at) {
    expect read(texts.join("\n")) fails InvalidLine { line_number, .. } and line_number == at + 1
    return
  }

  model = read(texts.join("\n"))
  expect model.points.size == lines.count(line => line is :point)
  expect model.elements.size == lines.count(line => line is :dot)
  expect model.directives.map(directive => directive.statement.utf8_lossy())
    == lines.filter(line => line is :named(..)).map(line => "{line.text().trim()}")
}

test "a list of names is kept if it's on one line, and refused if it's continued" (
  names: [([NamePart; 2], Bool); 3],
) {
  var one_line = "mtllib", continued = "mtllib"
  for (parts, starts_line) in names {
    name = "{parts.map(part => part.text.trim()).join("")}.mtl"
    one_line.add(" {name}")
    continued.add(if starts_line { " \\\n  {name}" } else { " {name}" })
  }

  expect read(one_line).directives == [Directive { kind: :mtllib, statement: one_line.bytes }]
  if continued != one_line { expect problem_with(continued) == :final_backslash }
}

test "Visual C's spelling of NaN isn't a number and a comment" {
  expect problem_with("vt -1.#IND00 0.5") == :bad_number
}

test "a comment never cuts a record's numbers short" (choice: u8, is_negative: Bool) {
  record = each("v 1 2 3", "v 1 2 3 4", "v 1 2 3 4 5 6 7", "vt 1", "vt 1. 2. 3", "vn 1 2 3.0")
  comment = each("", " # a", "#a", "\t#1.#INF")
  expect read(record + comment) == read(record)

  var words = record.words().map(word => "{word}")
  not_finite = each("1.#INF", "1.#IND00", "1.#QNAN0", "1.#SNAN", "1.#J", "1.#INF00e+000")
  words[1 + Int(choice) % (words.size - 1)] = if is_negative { "-{not_finite}" } else { not_finite }
  expect problem_with(words.join(" ") + comment) == :bad_number
}
