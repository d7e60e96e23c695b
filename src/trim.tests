// Compares the whole job, from text to text, with a plain model. That model, and the generators and
// parsers that these tests use, are in testing/.
import ./number { Number }
import ./reader
import ./report
import ./testing/exporter { Few, Line, exported }
import ./testing/folds { Fold, Heading, Pose }
import ./testing/parsers { imported, places_in, reported_edge }
import ./testing/plain {
  Border, Place, PlainElement, moved, newly_opened, plain_trim, squared_length, untextured,
}
import ./testing/scenes { Layer, Part, Redrawing, Spot, faces_of, scene, textured }
import ./testing/shows { PaintedShow, Show }
import ./writer

// With no grid, the model moves each coordinate to the hundredth where it already is.
table Grid | written: Str? | hundredths: Int {
  off      | none          | 1
  quarter  | "0.25"        | 25
  uneven   | "0.3"         | 30
  half     | "5e-1"        | 50
  one      | "1"           | 100
  over_one | "1.50"        | 150
  two      | "2"           | 200
  three    | "3"           | 300
  four     | "4"           | 400
}

fn Grid.step(self) -> Step? {
  @written.map(word => Number.read(word) else panic("it's a number"))
}

fn material_names(no_uv: [Few]) -> List<materials.Name> { no_uv.map(name => "{name}".into_bytes()) }

fn trimmed_texts(texts: [Text], grid_choice: Grid, no_uv: [Few]) -> List<Text> {
  trim(texts.map(text => reader.read(text)), grid_choice.step(), material_names(no_uv))
    .map(frame => writer.write(frame).utf8_lossy())
}

// Returns the edges that the report lists for each frame.
fn expect_plain_answers(
  frames: [List<Line>],
  grid_choice: Grid,
  no_uv: [Few] = [],
) -> List<List<Border>> {
  exports = frames.map(lines => exported(lines))
  (step, grid_step) = (grid_choice.hundredths, grid_choice.step())
  originals = exports.map(((text, _)) => reader.read(text))
  trimmed = trim(originals, grid_step, material_names(no_uv))
  outputs = trimmed.map(frame => writer.write(frame).utf8_lossy())
  survivors = plain_trim(untextured(exports.map(export => export.1), no_uv), step)

  // There's nothing left for a second run to do.
  expect trimmed_texts(outputs, grid_choice, no_uv) == outputs

  List.filled_by(frames.size, at => {
    expect imported(outputs[at]) == survivors[at].values()

    elements = exports[at].1
    places = elements.values().flat_map(element => element.corners.map(corner => corner.place))
    found = report.examine(originals[at], trimmed[at], grid_step, 0, 0)
    expect_movement(report.largest_movement(found.largest), places, step)

    listed = report.opened_edges(found.opened).lines()[1..].map(reported_edge).sorted()
    expect listed == newly_opened(elements, survivors[at], step).sorted()
    listed
  })
}

fn expect_movement(movement: Str, places: [Place], step: Int) {
  largest_square = places.map(place => squared_length(place, moved(place, step))).max() else 0
  if largest_square == 0 {
    expect movement == "largest movement: 0"
    return
  }

  distance = F64(largest_square).sqrt() / 100
  expect movement.trim_prefix("largest movement: ").cut(',').0.to_float() is some(reported)
    and distance <= reported <= distance * 1.00001

  (from, to) = places_in(movement)
  expect places.has(from) and to == moved(from, step) and squared_length(from, to) == largest_square
}

fn expect_blendable_and_unchanged(show: Show, grid_choice: Grid, no_uv: [Few]) {
  inputs = show.frames().map(lines => exported(lines).0)
  outputs = trimmed_texts(inputs, grid_choice, no_uv)
  for at, output in outputs {
    expect drawing_statements(output) == drawing_statements(outputs[0])
    for keyword in ["v ", "vt ", "vn "] {
      expect output.count(keyword) == outputs[0].count(keyword)
    }

    // Trimming it again with no grid only removes what's there for the other frames.
    expect shown_alone(output, :off, no_uv) == shown_alone(inputs[at], grid_choice, no_uv)
  }
}

fn shown_alone(text: Str, grid_choice: Grid, no_uv: [Few]) -> List<PlainElement> {
  imported(trimmed_texts([text], grid_choice, no_uv)[0]).map(element => PlainElement {
    ..element,
    corners: element.corners.map(corner => corner.unnumbered()),
  })
}

fn drawing_statements(text: Str) -> List<Text> {
  text.lines().filter(line => line.cut(' ').0 is "f" | "l" | "p").map(line => "{line}")
}

test "the model and the report match a plain model's" (lines: [Line; 32], grid_choice: Grid) {
  _ = expect_plain_answers([copy lines[..]], grid_choice)
}

test "frames and their reports match a plain model's" (show: Show, grid_choice: Grid) {
  _ = expect_plain_answers(show.frames(), grid_choice)
}

test "frames can be blended, and each shows what it would alone" (show: Show, grid_choice: Grid) {
  expect_blendable_and_unchanged(show, grid_choice, [])
}

test "dropping texture coordinates matches a plain model" (
  painted: PaintedShow,
  grid_choice: Grid,
) {
  frames = painted.show().frames()
  _ = expect_plain_answers(frames[..1], grid_choice, painted.no_uv())
  _ = expect_plain_answers(frames, grid_choice, painted.no_uv())
}

test "frames with plain materials can be blended, and each shows what it would alone" (
  painted: PaintedShow,
  grid_choice: Grid,
) {
  expect_blendable_and_unchanged(painted.show(), grid_choice, painted.no_uv())
}

test "the report on a scene matches a plain model's" (scenes: [[Part?; 5]; 8]) {
  for parts in scenes {
    _ = expect_plain_answers([scene(faces_of(parts.filter_map(part => part)))], :one)
  }
}

test "drawing faces again changes no listed edge" (parts: [Part; 3], again: [Redrawing; 4]) {
  faces = faces_of(parts)
  if faces.is_empty() { return }
  expect expect_plain_answers([scene(faces + again.map(each => each.among(faces)))], :one)
    == expect_plain_answers([scene(faces)], :one)
}

test "the report on a moving scene matches a plain model's, and ignores faces drawn again" (
  parts: [Part; 3],
  moved_spots: [(Layer, Spot); 3],
  again: [Redrawing; 2],
) {
  faces = faces_of([:pyramid(:plain)] + parts)
  more = faces + again.map(each => each.among(faces))
  listed = expect_plain_answers([scene(faces), scene(faces, moved_spots)], :one)
  expect expect_plain_answers([scene(more), scene(more, moved_spots)], :one) == listed
}

test "a collapsed face stays just if it shows halfway between two frames" (
  poses: [Pose; 5],
  fold: Fold,
  heading: Heading,
) {
  frames = poses.map(pose => pose.lines(fold, heading))
  for count in [2, 3, 5] { _ = expect_plain_answers(frames[..count], :off) }
}

test "dropping texture coordinates changes no listed edge" (parts: [Part; 4]) {
  pinched = Part.loose_face([:origin, :near_origin, :right], [:top, none], :plain)
  frames = [textured(scene(faces_of([pinched] + parts)), 0)]
  expect expect_plain_answers(frames, :one, [0]) == expect_plain_answers(frames, :one)
}

const every_feature = """
  mtllib a.mtl # a comment
  v 0 0 0 1 0 0
  v 1.5e1 -0.25 0
  v 0 \\
    1 0 0.5
  vt 0.5 1
  vn 0 0 1
  usemtl steel
  f 1/1/1 -2/-1/-1 3/1/1 3/1/1
  l 1/1 2/1
  p 2//1
  p -1
  """

test "damaged input is refused, or gives a model that reads back" (damage: [(u8, u8); 2]) {
  var input = copy every_feature.bytes
  for (position, byte) in damage { input[Int(position) % input.size] = byte }
  original = reader.read(input) catch _ { return }
  output = writer.write(trim([original], number.one)[0])
  expect writer.write(reader.read(output)) == output
}
