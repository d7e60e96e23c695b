// Reads OBJ text as a mesh.
import ./mesh { Corner, Directive, DirectiveKind, Element, Mesh, Numbers, Point, Position, Shape }
import ./number { Number }
import ./statements { Statement }

pub table Problem | message: LogLine {
  unsupported     | "this kind of statement isn't supported, and may hold indexes to correct"
  bad_number      | "expected a decimal number, of up to 2,000 digits a side and 3 in any exponent"
  bad_point       | "a point needs 3 numbers, which a weight or a color may follow"
  bad_texture     | "a texture coordinate needs 1 to 3 numbers"
  bad_normal      | "a normal needs 3 numbers"
  bad_corner      | "expected a corner such as 1, 1/2, 1//3 or 1/2/3"
  too_few_corners | "there are too few corners"
  mixed_corners   | "some corners have texture coordinates or a normal, and others don't"
  missing_record  | "an index names a record that doesn't exist"
  final_backslash | "a name can't end in a backslash, or be continued on the next line"
}

pub data InvalidLine { line_number: Int, problem: Problem }

// No corner lacks texture coordinates or a normal that another one has.
spec fn are_uniform(corners: [Corner]) -> Bool {
  every a in corners {
    every b in corners {
      (a.texture is none) == (b.texture is none) and (a.normal is none) == (b.normal is none)
    }
  }
}

pub fn read(text: [u8]) -> Mesh {
  claim if succeeds { result.is_sound() }
  claim if succeeds {
    every element in result.elements { are_uniform(element.corners) }
  }

  var model = Mesh {}
  statements.for_each(text, statement => {
    add_statement(edit model, statement) catch problem {
      fail InvalidLine { line_number: statement.line_number, problem }
    }
  })

  // A positive index may name a record further down, so it can't be checked any sooner.
  if model.elements.first_where(element => not has_records_for(model, element)) is some(broken) {
    fail InvalidLine { line_number: broken.line_number, problem: :missing_record }
  }

  model
}

fn has_records_for(model: Mesh, element: Element) -> Bool {
  element.corners.all(corner => {
    if corner.texture is some(index) and index >= model.textures.size { return false }
    if corner.normal is some(index) and index >= model.normals.size { return false }
    corner.point < model.points.size
  })
}

spec fn statement_count(model: Mesh) -> Int {
  model.points.size
    + model.textures.size
    + model.normals.size
    + model.directives.size
    + model.elements.size
}

fn add_statement(edit model: Mesh, statement: Statement) {
  // Nothing that has been read is changed or moved, so an index goes on meaning what it did.
  claim (old model).points.is_prefix_of(model.points)
    and (old model).textures.is_prefix_of(model.textures)
    and (old model).normals.is_prefix_of(model.normals)
    and (old model).directives.is_prefix_of(model.directives)
    and (old model).elements.is_prefix_of(model.elements)

  // No statement is skipped or counted twice, which would shift the indexes after it.
  claim if succeeds { statement_count(model) == statement_count(old model) + 1 }

  // A new element comes under all the directives so far.
  claim every element in model.elements[(old model).elements.size..] {
    element.directives_before == (old model).directives.size
      and element.line_number == statement.line_number
  }

  // A name takes in no other line.
  claim every directive in model.directives[(old model).directives.size..] {
    directive.statement == statement.first_line and directive.statement == statement.text
  }

  before_comment = without_comment(statement.text)
  words = before_comment.words().list()
  keyword = words.first() else fail Problem.unsupported
  arguments = words[1..]
  if keyword == "v" {
    model.points.push(read_point(arguments))
  } else if keyword == "vt" {
    model.textures.push(read_texture(arguments))
  } else if keyword == "vn" {
    model.normals.push(read_normal(arguments))
  } else if Shape.all.first_where(each => each.keyword == keyword) is some(shape) {
    corners = arguments.map(word => read_corner(word, model))
    if corners.size < shape.min_corners { fail Problem.too_few_corners }
    if is_mixed(corners) { fail Problem.mixed_corners }
    directives_before = model.directives.size
    model.elements.push(Element {
      shape,
      corners,
      directives_before,
      line_number: statement.line_number,
    })
  } else {
    kind = DirectiveKind.from_name(keyword) else fail Problem.unsupported

    // A name's final backslash may end a Windows path or continue the line, and nothing says which.
    if statement.first_line.ends_with("\\") { fail Problem.final_backslash }

    // The whole line is kept, since a name may have a #, as in `usemtl Material #25`.
    model.directives.push(Directive { kind, statement: statement.first_line })
  }
}

// As when a file is cut inside its last corner.
fn is_mixed(corners: [Corner]) -> Bool {
  claim result == not are_uniform(corners)

  corners.any(corner => {
    (corner.texture is none) != (corners[0].texture is none)
      or (corner.normal is none) != (corners[0].normal is none)
  })
}

// A # just after a decimal point is no comment, since Visual C has written infinity as 1.#INF.
fn without_comment(statement: [u8]) -> Text {
  for at, byte in statement {
    if byte == '#' and not statement[..at].ends_with(".") { return statement[..at].utf8_lossy() }
  }

  statement.utf8_lossy()
}

fn read_point(words: [Str]) -> Point {
  if words.size is not 3 | 4 | 6 | 7 { fail Problem.bad_point }
  numbers = words.map(read_number)
  has_default_weight = numbers.size == 4 and numbers[3] == number.one
  Point {
    position: Position { x: numbers[0], y: numbers[1], z: numbers[2] },
    extras: if has_default_weight { "" } else { spelled(numbers[3..]) },
  }
}

// v and w default to 0. Many loaders expect a v, so only w is left out.
fn read_texture(words: [Str]) -> Numbers {
  if not (1 <= words.size <= 3) { fail Problem.bad_texture }
  var numbers = words.map(read_number)
  numbers.grow_to(3, number.zero)
  spelled(numbers.first_items(if numbers[2] == number.zero { 2 } else { 3 }))
}

fn read_normal(words: [Str]) -> Numbers {
  if words.size != 3 { fail Problem.bad_normal }
  spelled(words.map(read_number))
}

fn read_number(word: Str) -> Number { Number.read(word) else fail Problem.bad_number }

fn spelled(numbers: [Number]) -> Numbers { numbers.map(value => "{value}").join(" ") }

// Texture coordinates, normals and colors weld by their text, so equal ones must get the same text.
pub proof fn equal_values_are_spelled_alike(a: [Number], b: [Number]) {
  require a.size == b.size, every at, value in a { value.has_value_of(b[at]) }
  claim spelled(a) == spelled(b)

  prove every at, value in a { value == b[at] } by { value.equals_by_value(b[at]) }
}

// `index` is what that part of a corner such as 1/2/3 means, after that many records of its kind.
spec fn is_meant(index: Size?, word: Str, part: Int, records_so_far: Int) -> Bool {
  text = word.bytes.parts('/').get(part) else return index is none
  if text.size == 0 { return index is none }
  written = parsed_int(text) else return false
  index is some(at) and at == if written < 0 { records_so_far + written } else { written - 1 }
}

// `so_far` holds the records above the corner's line.
fn read_corner(word: Str, so_far: Mesh) -> Corner {
  // Each of the three indexes counts among the records of its own kind.
  claim if succeeds {
    is_meant(result.point, word, 0, so_far.points.size)
      and is_meant(result.texture, word, 1, so_far.textures.size)
      and is_meant(result.normal, word, 2, so_far.normals.size)
  }

  (point, rest) = word.cut('/')
  (texture, normal) = (rest else "").cut('/')
  Corner {
    point: read_index(point, so_far.points.size) else fail Problem.bad_corner,
    texture: read_index(texture, so_far.textures.size),
    normal: read_index(normal else "", so_far.normals.size),
  }
}

// Returns none if the index is left out.
fn read_index(text: Str, records_so_far: Size) -> Size? {
  if text.is_empty() { return none }
  written = text.to_int() else fail Problem.bad_corner
  resolve(written, records_so_far) else fail Problem.missing_record
}

fn resolve(written: Int, records_so_far: Size) -> Size? {
  // -1 is the latest record so far, and a negative index never reaches a later one.
  claim if -records_so_far <= written < 0 {
    result is some(index) and index == records_so_far + written and index < records_so_far
  }

  claim if written == 0 or written < -records_so_far { result is none }
  claim if written > 0 and result is some(index) { index == written - 1 }

  Size.of(if written < 0 { records_so_far + written } else { written - 1 })
}
