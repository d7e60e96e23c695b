import ./reader
import ./writer

// Points 1 to 4 are a square, 5 is the middle of its first side, and 6 is where 1 is.
const records = "v 0 0 0\nv 1 0 0\nv 1 1 0\nv 0 1 0\nv 0.5 0 0\nv 0 0 0\n"
  + "vt 0 0\nvt 1 1\nvn 0 0 1\nvn 0 1 0\n"

fn alone(model: Mesh) -> Mesh { remove_collapsed([model])[0] }

fn left_of(statements: Str) -> Text {
  output = writer.write(alone(reader.read(records + statements))).utf8_lossy()
  output.trim_prefix(records).trim()
}

test "an element with nothing to draw is removed" {
  expect left_of(each("f 1 6 1", "f 1 6 2", "f 1 5 2", "f 1 2 6 4", "f 2 1 4 6", "l 1 6")) == ""
}

test "an element that can be seen is left alone" {
  element = each("f 3 2 1", "f 1 5 2 3", "f 1 3 2 4", "l 1 5 2 1", "p 1")
  expect left_of(element) == element
}

test "the thinnest triangle survives, in any plane" {
  axes = each(("1 0 0", "2 1e-30 0"), ("0 1 0", "0 2 1e-30"), ("0 0 1", "1e-30 0 2"))
  model = reader.read("v 0 0 0\nv {axes.0}\nv {axes.1}\nf 1 2 3")
  expect alone(model) == model
}

test "colors don't keep a face from collapsing" {
  model = reader.read("v 0 0 0 1 0 0\nv 0 0 0 0 1 0\nv 1 1 1 0 0 1\nf 1 2 3")
  expect alone(model).elements.is_empty()
}

test "a quad that loses a side becomes a triangle, in the same order" {
  expect left_of("f 3 2 1 6") == "f 3 2 6"
  expect left_of("f 1 2 3 6") == "f 1 2 3"
}

test "corners that meet both stay if their texture coordinates or normals differ" {
  face = each("f 1/1 6/2 2/1 3/1", "f 1//1 6//2 2//1 3//1")
  expect left_of(face) == face
}

test "a survivor keeps a material that was chosen before a collapsed face" {
  expect left_of("usemtl a\nf 1 1 1\nusemtl b\nf 2 2 2\ng lid\nf 1 2 3\nusemtl c\nf 3 3 3")
    == "usemtl b\ng lid\nf 1 2 3"
}

test "a letter T whose strokes have no width is removed" {
  // Its top is one side on the way out, and two on the way back.
  expect left_of("f 1 2 5 3 5") == ""
}

// `stops` say whether there's a corner halfway along it, on the way out and on the way back.
data Stroke { x: i8, y: i8, z: i8, stops: (Bool, Bool) }

test "an outline that comes back the way it went is removed, unless it goes around something" (
  strokes: [Stroke; 3],
  start: u8,
  has_loop: Bool,
) {
  var x = 0, y = 0, z = 0, out = List<Text>(), back = List<Text>()
  for stroke in strokes {
    corner = "{x}e-1 {y}e-1 {z}e-1"
    halfway = "{x + stroke.x}e-1 {y + stroke.y}e-1 {z + stroke.z}e-1"
    out.push(corner)
    back.push(corner)
    if stroke.stops.0 { out.push(halfway) }
    if stroke.stops.1 { back.push(halfway) }
    (x, y, z) = (x + 2 * Int(stroke.x), y + 2 * Int(stroke.y), z + 2 * Int(stroke.z))
  }

  tip = "{x}e-1 {y}e-1 {z}e-1"
  out.push(tip)
  if has_loop {
    out.extend(["{x + 1}e-1 {y}e-1 {z}e-1", "{x}e-1 {y + 1}e-1 {z}e-1", tip])
  }

  outline = out + back.reversed()
  points = outline.map(position => "v {position}\n").join("")
  corners = List.filled_by(outline.size, at => "{(at + start) % outline.size + 1}")
  model = reader.read("{points}f {corners.join(" ")}")
  expect alone(model).elements.size == Int(has_loop)
}

// Returns what's left of the statements in the first frame, which has all four points in one place.
fn left_beside(other_points: Str, statements: Str) -> Text {
  collapsed = "v 0 0 0\n".repeat(4)
  frames = [collapsed, other_points, collapsed].map(points => reader.read(points + statements))
  writer.write(remove_collapsed(frames)[0]).utf8_lossy().trim_prefix(collapsed).trim()
}

test "an element or a corner stays if any frame needs it" {
  spread = "v 0 0 0\nv 1 0 0\nv 0 1 0\nv 0 1 0\n"
  expect left_beside(spread, "f 1 2 3\nf 1 3 4\nl 1 2\nl 3 4") == "f 1 2 3\nl 1 2"
  expect left_beside(spread, "f 1 2 3 4\nl 3 4 1\np 3 4 2") == "f 1 2 4\nl 4 1\np 4 2"
}

test "a face goes if it collapses in a different way in each frame, and no blend shows it" {
  expect left_beside("v 0 0 0\nv 1 0 0\nv 2 0 0\nv 0 1 0\n", "f 1 2 3\nf 1 2 1 4") == ""
}
