// Compares the whole job, from text to text, with a plain model that counts in hundredths.
import graph
import ./number { Number }
import ./reader
import ./report
import ./writer

// There are few values, so that they often coincide.
type Few = Int where 0 <= it <= 2
type Whole = Int where -3 <= it <= 3
type Place = (Int, Int, Int)

// These give ties and near misses on the grids below, and differ in their number of digits.
table Fraction | hundredths: Int {
  half         | 50
  quarter      | 25
  under_half   | 49
  tie_at_0_3   | 15
}

data Coordinate { whole: Whole, fraction: Fraction? }

fn Coordinate.hundredths(self) -> Int { 100 * @whole + (@fraction?.hundredths else 0) }

// With no grid, the model moves each coordinate to the hundredth where it already is.
table Grid | written: Str? | hundredths: Int {
  off      | none          | 1
  quarter  | "0.25"        | 25
  uneven   | "0.3"         | 30
  half     | "5e-1"        | 50
  one      | "1"           | 100
  over_one | "1.50"        | 150
  two      | "2"           | 200
  three    | "3"           | 300
  four     | "4"           | 400
}

// What follows a position, and how the output should spell it.
table Extras     | written: Str   | meant: Str {
  default_weight | " 1.0"         | ""
  weight         | " 0.50"        | "0.5"
  red            | " 1.0 0 -0"    | "1 0 0"
  red_again      | " 1 0.0 0"     | "1 0 0"
  clear_red      | " 1 0 0 25e-2" | "1 0 0 0.25"
}

type Setting = usemtl | usemap | o | g | s | mg | lod | bevel | c_interp | d_interp

// A negative index picks one of the records so far, and a positive one any record in the file.
data Pick { choice: u8, is_negative: Bool }
data PickedCorner { point: Pick, texture: Pick?, normal: Pick? }

type Line =
  | point(Coordinate, Coordinate, Few, Fraction?, Extras?)
  | texture(Few, is_padded: Bool)
  | normal(Few, is_padded: Bool)
  | material(Few)
  | setting(Setting, Few)
  | filler(is_comment: Bool)
  | face([PickedCorner; 3], PickedCorner?, PickedCorner?)
  | continued_face([PickedCorner; 4])
  | line([PickedCorner; 2], PickedCorner?)
  | dots(PickedCorner, PickedCorner?)

// `indexes` are those of its point, texture coordinates and normal, counting from 1.
data PlainCorner { place: Place, extras: Text, texture: Int?, normal: Int?, indexes: [Int?; 3] }

fn PlainCorner.unnumbered(self) -> PlainCorner { PlainCorner { ..self, indexes: [none; 3] } }

// `settings` has the value of each one that's in force.
data PlainElement { keyword: Text, settings: Map<Setting, Int>, corners: List<PlainCorner> }

// The elements, by their line numbers.
type PlainFrame = Map<Int, PlainElement>

// All the records of one kind in the file, and how many are above the current line.
data Records<T> { all: List<T>, so_far: Size = 0 }

// Returns the index as it's written, the record that it means, and that record's number.
fn Pick.among<T: Copy>(self, records: Records<T>) -> (Int, T, Int) {
  if @is_negative and records.so_far > 0 {
    at = Int(@choice) % records.so_far
    return (at - records.so_far, records.all[at], at + 1)
  }

  at = Int(@choice) % records.all.size
  (at + 1, records.all[at], at + 1)
}

fn point_on(line: Line) -> (Place, Extras?)? {
  :point(x, y, whole, fraction, extras) = line else return none
  ((x.hundredths(), y.hundredths(), Coordinate { whole, fraction }.hundredths()), extras)
}

fn element_on(line: Line) -> (Text, List<PickedCorner>)? {
  match line {
    :face(three, fourth, fifth) => ("f", three[..] + [fourth, fifth].filter_map(extra => extra))
    :continued_face(four) => ("f", copy four[..])
    :line(two, third) => ("l", two[..] + [third].filter_map(extra => extra))
    :dots(first, second) => ("p", [some(first), second].filter_map(each => each))
    else => none
  }
}

fn whole_point(x: Whole, y: Whole, z: Few) -> Line {
  :point(
    Coordinate { whole: x, fraction: none },
    Coordinate { whole: y, fraction: none },
    z,
    none,
    none,
  )
}

// These make sure that there's a record of each kind to name, and room for a face.
const first_lines: List<Line> = [
  whole_point(0, 0, 0),
  whole_point(3, 1, 0),
  whole_point(-3, 0, 0),
  whole_point(0, 3, 2),
]

const last_lines: List<Line> = [:texture(0, false), :normal(0, false)]

// Returns the lines as OBJ text, and the elements that they mean.
fn exported(drawn: [Line]) -> (Text, PlainFrame) {
  lines = first_lines + drawn + last_lines
  var points = Records { all: lines.filter_map(point_on) }
  var textures = Records<Int> {
    all: lines.filter_map(line => if line is :texture(u, _) { u } else { none }),
  }

  var normals = Records<Int> {
    all: lines.filter_map(line => if line is :normal(x, _) { x } else { none }),
  }

  var text = "", settings = Map<Setting, Int>(), elements = Map<Int, PlainElement>()
  for line in lines {
    match line {
      :point(..) => {
        ((x, y, z), extras) = points.all[points.so_far]
        points.so_far += 1
        text.add("v {(F64(x) / 100).to_fixed(2)} {F64(y) / 100} {z}e-2{extras?.written else ""}")
      }
      :texture(u, is_padded) => {
        textures.so_far += 1
        text.add(if is_padded { "vt {u}.0 0 0" } else { "vt {u} 0" })
      }
      :normal(x, is_padded) => {
        normals.so_far += 1
        text.add(if is_padded { "vn {x}.0 -0 1.00" } else { "vn {x} 0 1" })
      }
      :material(name) => {
        settings[:usemtl] = name
        text.add("usemtl {name}")
      }
      :setting(setting, value) => {
        settings[setting] = value
        text.add("{setting.name} {value}")
      }
      :filler(is_comment) => if is_comment { text.add("# v 1 1 1") }
      :face(..) | :continued_face(_) | :line(..) | :dots(..) => {
        (keyword, picks) = element_on(line) else panic("it's an element")
        line_number = text.count("\n") + 1
        var corners = List<PlainCorner>()
        text.add(if line is :continued_face(_) { "{keyword} \\\n" } else { keyword })
        for picked in picks {
          (index, (place, extras), number) = picked.point.among(points)

          // The first corner decides whether they all have texture coordinates, and normals.
          texture = picks[0].texture.map(first => (picked.texture else first).among(textures))
          normal = picks[0].normal.map(first => (picked.normal else first).among(normals))
          text.add(" {index}/{texture.map(pick => "{pick.0}") else ""}")
          text.add("/{normal.map(pick => "{pick.0}") else ""}")
          corners.push(PlainCorner {
            place,
            extras: extras?.meant else "",
            texture: texture.map(pick => pick.1),
            normal: normal.map(pick => pick.1),
            indexes: [number, texture.map(pick => pick.2), normal.map(pick => pick.2)],
          })
        }

        elements[line_number] = PlainElement { keyword, settings, corners }
      }
    }

    text.add("\n")
  }

  (text, elements)
}

fn whole(word: Str) -> Int { word.to_int() else panic("it's a whole number") }

// Expects the shortest spelling of a number of hundredths.
fn hundredths(word: Str) -> Int {
  value = word.to_float() else panic("it's a number")
  count = (value * 100).round().to_int() else panic("it's small")
  expect word == "{F64(count) / 100}"
  count
}

// Reads the output, and expects each of its records and settings to be used.
fn imported(text: Str) -> List<PlainElement> {
  var points = List<(Place, Text)>(), textures = List<Int>(), normals = List<Int>()
  var settings = Map<Setting, Int>(), unused_settings = Set<Setting>()
  var elements = List<PlainElement>()
  for line in text.lines() {
    words = line.words().list()
    match words {
      ["v", x, y, z, ..] =>
        points.push(((hundredths(x), hundredths(y), hundredths(z)), words[4..].join(" ")))
      ["vt", u, "0"] => textures.push(whole(u))
      ["vn", x, "0", "1"] => normals.push(whole(x))
      ["f" | "l" | "p", ..] => {
        corners = words[1..].map(word => {
          indexes = "{word}//".split('/').map(part => part.to_int())
          (place, extras) = points[(indexes[0] else panic("a corner has a point")) - 1]
          PlainCorner {
            place,
            extras,
            texture: indexes[1].map(index => textures[index - 1]),
            normal: indexes[2].map(index => normals[index - 1]),
            indexes: [indexes[0], indexes[1], indexes[2]],
          }
        })

        elements.push(PlainElement { keyword: words[0], settings, corners })
        unused_settings.clear()
      }
      [keyword, value] => {
        setting = Setting.from_name(keyword) else panic("it's a setting")
        expect not unused_settings.has(setting)
        unused_settings.add(setting)
        settings[setting] = whole(value)
      }
      else => panic("there's no other kind of line")
    }
  }

  used = elements.flat_map(element => element.corners)
  for kind, count in [points.size, textures.size, normals.size] {
    expect count == Set.of(used.filter_map(corner => corner.indexes[kind])).size
  }

  expect unused_settings.is_empty()
  elements
}

fn nearest(value: Int, step: Int) -> Int {
  multiples = List.filled_by(3, index => (value / step + index - 1) * step)
  multiples.min_by(each => ((each - value).abs(), -each.abs())) else panic("there are three")
}

fn moved(place: Place, step: Int) -> Place {
  (nearest(place.0, step), nearest(place.1, step), nearest(place.2, step))
}

fn squared_length(a: Place, b: Place) -> Int {
  (a.0 - b.0).pow(2) + (a.1 - b.1).pow(2) + (a.2 - b.2).pow(2)
}

// This is Heron's formula.
fn has_area(p: Place, q: Place, r: Place) -> Bool {
  (a, b, c) = (squared_length(p, q), squared_length(q, r), squared_length(r, p))
  4 * a * b != (a + b - c).pow(2)
}

fn PlainElement.sides(self) -> List<(PlainCorner, PlainCorner)> {
  List.filled_by(@corners.size, index => (@corners[index], @corners[(index + 1) % @corners.size]))
}

fn PlainElement.has_edge(self, a: Place, b: Place) -> Bool {
  walks = @sides().map(((from, to)) => (from.place, to.place))
  @keyword == "f" and walks.count(walk => walk == (a, b)) != walks.count(walk => walk == (b, a))
}

// Just past `a` on the way to `b`, more sides run one way than the other.
fn PlainElement.has_border_toward(self, a: Place, b: Place) -> Bool {
  along =
    @sides().filter(((from, to)) => not has_area(a, b, from.place) and not has_area(a, b, to.place))
  along.sum(((from, to)) => Int(is_past(to.place, a, b)) - Int(is_past(from.place, a, b))) != 0
}

// The angle at `a` is acute.
fn is_past(place: Place, a: Place, b: Place) -> Bool {
  squared_length(place, b) < squared_length(place, a) + squared_length(a, b)
}

fn PlainElement.snapped(self, step: Int) -> PlainElement {
  corners = @corners.map(corner => PlainCorner { ..corner, place: moved(corner.place, step) })
  PlainElement { ..self, corners }
}

fn PlainElement.has_collapsed(self) -> Bool {
  if @keyword != "f" {
    return @keyword == "l" and Set.of(@corners.map(corner => corner.place)).size == 1
  }

  not @sides().any(((a, b)) => @corners.any(c => has_area(a.place, b.place, c.place)))
    or not @corners.any(a => @corners.any(b => @has_border_toward(a.place, b.place)))
}

// It's drawn at twice its size, so that it's still in whole hundredths.
fn PlainElement.halfway_to(self, other: PlainElement) -> PlainElement {
  corners = List.filled_by(@corners.size, at => {
    (a, b) = (@corners[at].place, other.corners[at].place)
    PlainCorner { ..@corners[at], place: (a.0 + b.0, a.1 + b.1, a.2 + b.2) }
  })

  PlainElement { ..self, corners }
}

fn PlainElement.repeats_at(self, at: Int) -> Bool {
  (corner, next) = @sides()[at]
  corner.unnumbered() == next.unnumbered() and (@keyword == "f" or at < @corners.size - 1)
}

// One corner, or one element, as each frame has it.
type CornerTrack = List<PlainCorner>
type ElementTrack = List<PlainElement>

fn needed_corners(track: ElementTrack) -> List<CornerTrack> {
  List
    .filled_by(track[0].corners.size, at => at)
    .filter(at => not track.all(element => element.repeats_at(at)))
    .map(at => track.map(element => element.corners[at]))
}

fn values_in(track: CornerTrack, kind: Int) -> Text {
  track
    .map(corner => match kind {
      0 => "{corner.place} {corner.extras}"
      1 => "{corner.texture else -1}"
      else => "{corner.normal else -1}"
    })
    .join(", ")
}

// Returns the values of each new record of one kind, in order.
fn plain_records(corners: [CornerTrack], kind: Int) -> List<Text> {
  sorted = corners
    .filter(track => track[0].indexes[kind] is not none)
    .sorted_by(track => track.filter_map(corner => corner.indexes[kind]))
  Set.of(sorted.map(track => values_in(track, kind))).keys()
}

// Materials are known by their numbers. Returns the frames as if what all of them draw under one of
// those had never had texture coordinates.
fn untextured(frames: [PlainFrame], no_uv: [Few]) -> List<PlainFrame> {
  frames.map(frame => Map.of_pairs(List.filled_by(frame.size, at => {
    var element = frame.values()[at]
    if frames.all(each => no_uv.any(name => each.values()[at].settings.get(:usemtl) == name)) {
      for edit corner in element.corners { (corner.texture, corner.indexes[1]) = (none, none) }
    }

    (frame.keys()[at], element)
  })))
}

fn plain_trim(frames: [PlainFrame], step: Int) -> List<PlainFrame> {
  var survivors = List<(Int, List<CornerTrack>)>()
  for at in 0..frames[0].size {
    track = frames.map(frame => frame.values()[at].snapped(step))
    blends = track.flat_map(a => track.map(b => a.halfway_to(b)))
    if not (track + blends).all(element => element.has_collapsed()) {
      survivors.push((at, needed_corners(track)))
    }
  }

  all = survivors.flat_map(survivor => survivor.1)
  records = List.filled_by(3, kind => plain_records(all, kind))
  List.filled_by(frames.size, number => Map.of_pairs(survivors.map(((at, tracks)) => {
    corners = tracks.map(track => {
      indexes =
        List.filled_by(3, kind => records[kind].find(values_in(track, kind)).map(n => n + 1))
      PlainCorner { ..track[number], indexes: [indexes[0], indexes[1], indexes[2]] }
    })

    (frames[number].keys()[at], PlainElement { ..frames[number].values()[at], corners })
  })))
}

fn undirected(a: Place, b: Place) -> (Place, Place) {
  if a < b { (a, b) } else { (b, a) }
}

fn PlainElement.is_twin_of(self, other: PlainElement) -> Bool {
  ours = @corners.map(corner => corner.place)
  theirs = other.corners.map(corner => corner.place)
  turns = List.filled_by(ours.size, start => ours[start..] + ours[..start])
  turns.has(theirs) or turns.has(theirs.reversed())
}

// An open edge, and the line number of its first face.
type Border = ((Place, Place), Int)

// Returns each edge that just one face has, or just faces that were twins in the input.
fn borders(elements: PlainFrame, input: PlainFrame) -> List<Border> {
  all = elements.values()
    .flat_map(each => each.sides().map(((a, b)) => undirected(a.place, b.place)))
  Set.of(all).keys().filter_map(((a, b)) => {
    lines = elements.keys().filter(line => elements[line].has_edge(a, b))
    first = try lines.first()
    if lines.all(line => input[line].is_twin_of(input[first])) { ((a, b), first) } else { none }
  })
}

// Returns the line numbers of the faces that shared edges join to this one.
fn piece_of(line_number: Int, input: PlainFrame) -> Set<Int> {
  graph.reachable([line_number], line => input.keys().filter(other => {
    input[line].sides().any(((a, b)) => {
      input[line].has_edge(a.place, b.place) and input[other].has_edge(a.place, b.place)
    })
  }))
}

// Finds the two places in a line such as "(0 0 0) to (1 0 0), of the face on input line 7".
fn places_in(line: Str) -> (Place, Place) {
  n = line.split_in(ascii_set("()"))
    .filter(part => part.words().all(word => word.to_float() is not none))
    .flat_map(part => part.words().map(hundredths))
  ((n[0], n[1], n[2]), (n[3], n[4], n[5]))
}

fn reported_edge(line: Str) -> Border {
  (from, to) = places_in(line)
  (undirected(from, to), whole(line.cut_text(", of the face on input line ").1 else ""))
}

fn expect_movement(movement: Str, places: [Place], step: Int) {
  largest_square = places.map(place => squared_length(place, moved(place, step))).max() else 0
  if largest_square == 0 {
    expect movement == "largest movement: 0"
    return
  }

  distance = F64(largest_square).sqrt() / 100
  expect movement.trim_prefix("largest movement: ").cut(',').0.to_float() is some(reported)
    and distance <= reported <= distance * 1.00001

  (from, to) = places_in(movement)
  expect places.has(from) and to == moved(from, step) and squared_length(from, to) == largest_square
}

// Returns the edges that the report lists.
fn expect_opened_edges(
  opened_edges: Str,
  elements: PlainFrame,
  survivors: PlainFrame,
  step: Int,
) -> List<Border> {
  listed = opened_edges.lines()[1..].map(reported_edge).sorted()
  old_borders = borders(elements, elements)
  opened = borders(survivors, elements).filter(((edge, line)) => {
    piece = piece_of(line, elements)
    not old_borders.any((((a, b), old_line)) => {
      piece.has(old_line) and undirected(moved(a, step), moved(b, step)) == edge
    })
  })

  expect listed == opened.sorted()
  listed
}

fn Grid.step(self) -> Step? {
  @written.map(word => Number.read(word) else panic("it's a number"))
}

fn material_names(no_uv: [Few]) -> List<materials.Name> { no_uv.map(name => "{name}".into_bytes()) }

fn trimmed_texts(texts: [Text], grid_choice: Grid, no_uv: [Few]) -> List<Text> {
  trim(texts.map(text => reader.read(text)), grid_choice.step(), material_names(no_uv))
    .map(frame => writer.write(frame).utf8_lossy())
}

// Returns the edges that the report lists for each frame.
fn expect_plain_answers(
  frames: [List<Line>],
  grid_choice: Grid,
  no_uv: [Few] = [],
) -> List<List<Border>> {
  exports = frames.map(lines => exported(lines))
  (step, grid_step) = (grid_choice.hundredths, grid_choice.step())
  originals = exports.map(((text, _)) => reader.read(text))
  trimmed = trim(originals, grid_step, material_names(no_uv))
  outputs = trimmed.map(frame => writer.write(frame).utf8_lossy())
  survivors = plain_trim(untextured(exports.map(export => export.1), no_uv), step)

  // There's nothing left for a second run to do.
  expect trimmed_texts(outputs, grid_choice, no_uv) == outputs

  List.filled_by(frames.size, at => {
    expect imported(outputs[at]) == survivors[at].values()

    elements = exports[at].1
    places = elements.values().flat_map(element => element.corners.map(corner => corner.place))
    found = report.examine(originals[at], trimmed[at], grid_step, 0, 0)
    expect_movement(report.largest_movement(found.largest), places, step)
    expect_opened_edges(report.opened_edges(found.opened), elements, survivors[at], step)
  })
}

test "the model and the report match a plain model's" (lines: [Line; 32], grid_choice: Grid) {
  _ = expect_plain_answers([copy lines[..]], grid_choice)
}

// How a line differs in a later frame. An extra record shifts the numbers of those below it.
type Change =
  | moved(Coordinate, Coordinate)
  | recolored(Extras?)
  | repicked([Pick; 2])
  | extra_texture(Few)
  | extra_normal(Few)
  | extra_material(Few)

fn Change.applied_to(self, line: Line) -> List<Line> {
  match (self, line) {
    (:moved(x, y), :point(_, _, z, fraction, extras)) => [:point(x, y, z, fraction, extras)]
    (:recolored(extras), :point(x, y, z, fraction, _)) => [:point(x, y, z, fraction, extras)]
    (:repicked(picks), :face([a, b, c], fourth, fifth)) => [
      :face([a, b.repicked(picks), c], fourth, fifth?.repicked(picks)),
    ]
    (:repicked(picks), :line([a, b], third)) => [:line([a.repicked(picks), b], third)]
    (:repicked(picks), :dots(first, second)) => [:dots(first.repicked(picks), second)]
    (:extra_texture(u), _) => [:texture(u, false), line]
    (:extra_normal(x), _) => [:normal(x, false), line]
    (:extra_material(name), _) => [:material(name), line]
    else => [line]
  }
}

fn PickedCorner.repicked(self, picks: [Pick; 2]) -> PickedCorner {
  PickedCorner { ..self, texture: @texture.map(_ => picks[0]), normal: @normal.map(_ => picks[1]) }
}

data Show { lines: [Line; 24], changes: [[Change?; 24]; 2], has_third_frame: Bool }

fn Show.frames(self) -> List<List<Line>> {
  later = @changes.first_items(1 + Int(@has_third_frame)).map(changes => {
    List
      .filled_by(@lines.size, at => changes[at]?.applied_to(@lines[at]) else [@lines[at]])
      .flatten()
  })

  [copy @lines[..]] + later
}

test "frames and their reports match a plain model's" (show: Show, grid_choice: Grid) {
  _ = expect_plain_answers(show.frames(), grid_choice)
}

fn shown_alone(text: Str, grid_choice: Grid, no_uv: [Few]) -> List<PlainElement> {
  imported(trimmed_texts([text], grid_choice, no_uv)[0]).map(element => PlainElement {
    ..element,
    corners: element.corners.map(corner => corner.unnumbered()),
  })
}

fn drawing_statements(text: Str) -> List<Text> {
  text.lines().filter(line => line.cut(' ').0 is "f" | "l" | "p").map(line => "{line}")
}

fn expect_blendable_and_unchanged(show: Show, grid_choice: Grid, no_uv: [Few]) {
  inputs = show.frames().map(lines => exported(lines).0)
  outputs = trimmed_texts(inputs, grid_choice, no_uv)
  for at, output in outputs {
    expect drawing_statements(output) == drawing_statements(outputs[0])
    for keyword in ["v ", "vt ", "vn "] {
      expect output.count(keyword) == outputs[0].count(keyword)
    }

    // Trimming it again with no grid only removes what's there for the other frames.
    expect shown_alone(output, :off, no_uv) == shown_alone(inputs[at], grid_choice, no_uv)
  }
}

test "frames can be blended, and each shows what it would alone" (show: Show, grid_choice: Grid) {
  expect_blendable_and_unchanged(show, grid_choice, [])
}

// A show that begins under a named material, since few would come to one by chance.
data PaintedShow { rest: Show, first_name: Few, second_name: Few? }

fn PaintedShow.no_uv(self) -> List<Few> {
  [some(@first_name), @second_name].filter_map(name => name)
}

fn PaintedShow.show(self) -> Show {
  var show = @rest
  show.lines[0] = :material(@first_name)
  show
}

test "dropping texture coordinates matches a plain model" (
  painted: PaintedShow,
  grid_choice: Grid,
) {
  frames = painted.show().frames()
  _ = expect_plain_answers(frames[..1], grid_choice, painted.no_uv())
  _ = expect_plain_answers(frames, grid_choice, painted.no_uv())
}

test "frames with plain materials can be blended, and each shows what it would alone" (
  painted: PaintedShow,
  grid_choice: Grid,
) {
  expect_blendable_and_unchanged(painted.show(), grid_choice, painted.no_uv())
}

// Faces that are drawn one by one seldom close a surface, so a scene is built from larger parts.
// A grid of 1 puts three of its spots in a line, and makes two others meet.
table Spot    | x: Whole | y: Whole | y_fraction: Fraction? | z: Few {
  origin      | 0        | 0        | none                  | 0
  right       | 2        | 0        | none                  | 0
  back        | 0        | 2        | none                  | 0
  top         | 0        | 0        | none                  | 2
  near_edge   | 1        | 0        | :quarter              | 0
  near_origin | 0        | 0        | :quarter              | 0
}

// Each layer has its own points. Painted ones are in the same places, and lifted ones snap to them.
type Layer = plain | painted | lifted

data Face { spots: List<Spot>, layer: Layer }

// One of the faces so far, and how to go round it.
data Redrawing { choice: u8, start: u8, is_reversed: Bool }

type Part =
  | pyramid(Layer)
  | thin_solid(Layer)
  | loose_face([Spot; 3], [Spot?; 2], Layer)
  | copied_face(Redrawing, Layer)
  | twisted_face(Redrawing)

fn Redrawing.among(self, faces: [Face]) -> Face {
  face = faces[Int(@choice) % faces.size]
  start = Int(@start) % face.spots.size
  spots = face.spots[start..] + face.spots[..start]
  Face { ..face, spots: if @is_reversed { spots.reversed() } else { spots } }
}

// The triangles from the tip to each side of the base.
fn cone(tip: Spot, layer: Layer) -> List<Face> {
  base: [Spot; 3] = [:origin, :right, :back]
  List.filled_by(3, at => Face { spots: [base[at], base[(at + 1) % 3], tip], layer })
}

fn faces_of(parts: [Part]) -> List<Face> {
  var faces = List<Face>()
  for part in parts {
    match part {
      :pyramid(layer) => faces += cone(:near_edge, layer) + cone(:top, layer)
      :thin_solid(layer) => {
        faces += cone(:near_origin, layer)
        faces.push(Face { spots: [:origin, :right, :back], layer })
      }
      :loose_face(three, more, layer) =>
        faces.push(Face { spots: three[..] + more.filter_map(spot => spot), layer })
      :copied_face(redrawing, layer) => if not faces.is_empty() {
        faces.push(Face { ..redrawing.among(faces), layer })
      }
      :twisted_face(redrawing) => if not faces.is_empty() {
        var face = redrawing.among(faces)
        face.spots.swap(0, 1)
        faces.push(face)
      }
    }
  }

  faces
}

// In a later frame, a spot may have moved back, which opens a sliver or parts some twins.
fn Spot.point(self, layer: Layer, has_moved: Bool) -> Line {
  :point(
    Coordinate { whole: @x, fraction: none },
    Coordinate { whole: Whole(@y + Int(has_moved)), fraction: @y_fraction },
    @z,
    if layer == :lifted { :quarter } else { none },
    if layer == :painted { :red } else { none },
  )
}

fn scene(faces: [Face], moved_spots: [(Layer, Spot)] = []) -> List<Line> {
  points = Layer.all.flat_map(
    layer => Spot.all.map(spot => spot.point(layer, moved_spots.has((layer, spot))))
  )
  points + faces.map(face => {
    face_through(face.spots.map(spot => Int(face.layer) * Spot.all.size + Int(spot)))
  })
}

// The points count from 0, after those of `first_lines`.
fn face_through(points: [Int]) -> Line {
  corners = points.map(point => {
    choice = u8(first_lines.size + point)
    PickedCorner { point: Pick { choice, is_negative: false }, texture: none, normal: none }
  })

  :face([corners[0], corners[1], corners[2]], corners.get(3), corners.get(4))
}

test "the report on a scene matches a plain model's" (scenes: [[Part?; 5]; 8]) {
  for parts in scenes {
    _ = expect_plain_answers([scene(faces_of(parts.filter_map(part => part)))], :one)
  }
}

test "drawing faces again changes no listed edge" (parts: [Part; 3], again: [Redrawing; 4]) {
  faces = faces_of(parts)
  if faces.is_empty() { return }
  expect expect_plain_answers([scene(faces + again.map(each => each.among(faces)))], :one)
    == expect_plain_answers([scene(faces)], :one)
}

test "the report on a moving scene matches a plain model's, and ignores faces drawn again" (
  parts: [Part; 3],
  moved_spots: [(Layer, Spot); 3],
  again: [Redrawing; 2],
) {
  faces = faces_of([:pyramid(:plain)] + parts)
  more = faces + again.map(each => each.among(faces))
  listed = expect_plain_answers([scene(faces), scene(faces, moved_spots)], :one)
  expect expect_plain_answers([scene(more), scene(more, moved_spots)], :one) == listed
}

// Faces that are drawn freely seldom collapse in every frame, so these are ways for five points to
// do so. A digit is that many steps along a line, and x is one step across it.
table Fold     | stops: Str {
  dot          | "00000"
  early        | "01111"
  late         | "00111"
  even         | "01210"
  uneven       | "02102"
  forked       | "010x0"
  forked_later | "10x01"
}

table Heading | x: Int | y: Int | z: Int {
  right       | 1      | 0      | 0
  left        | -1     | 0      | 0
  far_right   | 2      | 0      | 0
  back        | 0      | 1      | 0
  up          | 0      | 0      | 1
  slanted     | 1      | -1     | 2
}

// It counts in halves. With no fold or heading, it has the one that its animation usually does.
data Pose { start: Whole, fold: Fold?, along: Heading?, across: Heading }

fn in_halves(count: Int) -> Coordinate {
  Coordinate {
    whole: Whole(count.floor_div(2)),
    fraction: if count % 2 == 0 { none } else { :half },
  }
}

fn Pose.lines(self, usual_fold: Fold, usual_heading: Heading) -> List<Line> {
  points = (@fold else usual_fold).stops.bytes.map(stop => {
    way = if stop == 'x' { @across } else { @along else usual_heading }
    steps = stop.to_digit(10) else 1
    z = in_halves(steps * way.z)
    Line.point(
      in_halves(@start + steps * way.x),
      in_halves(steps * way.y),
      Few(z.whole),
      z.fraction,
      none,
    )
  })

  faces = ["012", "123", "420", "0123", "1234", "01234"].map(digits => {
    face_through(digits.bytes.map(digit => Int(digit - '0')))
  })

  points + faces
}

test "a collapsed face stays just if it shows halfway between two frames" (
  poses: [Pose; 5],
  fold: Fold,
  heading: Heading,
) {
  frames = poses.map(pose => pose.lines(fold, heading))
  for count in [2, 3, 5] { _ = expect_plain_answers(frames[..count], :off) }
}

// Texture coordinates go by the point, so corners that snap together only repeat once those are
// gone.
fn PickedCorner.textured(self) -> PickedCorner { PickedCorner { ..self, texture: @point } }

fn textured(lines: [Line], material: Few) -> List<Line> {
  header: List<Line> = [:texture(1, false), :texture(2, false), :material(material)]
  header + lines.map(line => {
    :face([a, b, c], fourth, fifth) = line else return line
    Line.face([a.textured(), b.textured(), c.textured()], fourth?.textured(), fifth?.textured())
  })
}

test "dropping texture coordinates changes no listed edge" (parts: [Part; 4]) {
  pinched = Part.loose_face([:origin, :near_origin, :right], [:top, none], :plain)
  frames = [textured(scene(faces_of([pinched] + parts)), 0)]
  expect expect_plain_answers(frames, :one, [0]) == expect_plain_answers(frames, :one)
}

const every_feature = """
  mtllib a.mtl # a comment
  v 0 0 0 1 0 0
  v 1.5e1 -0.25 0
  v 0 \\
    1 0 0.5
  vt 0.5 1
  vn 0 0 1
  usemtl steel
  f 1/1/1 -2/-1/-1 3/1/1 3/1/1
  l 1/1 2/1
  p 2//1
  p -1
  """

test "damaged input is refused, or gives a model that reads back" (damage: [(u8, u8); 2]) {
  var input = copy every_feature.bytes
  for (position, byte) in damage { input[Int(position) % input.size] = byte }
  original = reader.read(input) catch _ { return }
  output = writer.write(trim([original], number.one)[0])
  expect writer.write(reader.read(output)) == output
}
