// Compares the whole job, from text to text, with a plain model that counts in hundredths.
import ./number { Number }
import ./reader
import ./report
import ./writer

// There are few values, so that they often coincide.
type Few = Int where 0 <= it <= 2
type Whole = Int where -3 <= it <= 3
type Place = (Int, Int, Int)

// These give ties and near misses on the grids below, and differ in their number of digits.
table Fraction | hundredths: Int {
  half         | 50
  quarter      | 25
  under_half   | 49
  tie_at_0_3   | 15
}

data Coordinate { whole: Whole, fraction: Fraction? }

fn Coordinate.hundredths(self) -> Int { 100 * @whole + (@fraction?.hundredths else 0) }

// With no grid, the model moves each coordinate to the hundredth where it already is.
table Grid | written: Str? | hundredths: Int {
  off      | none          | 1
  quarter  | "0.25"        | 25
  uneven   | "0.3"         | 30
  half     | "5e-1"        | 50
  one      | "1"           | 100
  over_one | "1.50"        | 150
  two      | "2"           | 200
  three    | "3"           | 300
  four     | "4"           | 400
}

// Picks one of the records so far.
data Pick { choice: u8, is_negative: Bool }
data PickedCorner { point: Pick, texture: Pick?, normal: Pick? }

type Line =
  | point(Coordinate, Coordinate, Few, Fraction?)
  | texture(Few)
  | normal(Few)
  | material(Few)
  | face([PickedCorner; 3], PickedCorner?, PickedCorner?)

data PlainCorner { place: Place, texture: Int?, normal: Int? }
data PlainFace { material: Int?, corners: List<PlainCorner> }

fn Pick.item<T: Copy>(self, records: [T]) -> T { records[Int(@choice) % records.size] }

fn Pick.written(self, count: Int) -> Text {
  "{Int(@choice) % count + if @is_negative { -count } else { 1 }}"
}

// Returns the lines as OBJ text, and the faces that they mean.
fn exported(lines: [Line]) -> (Text, List<PlainFace>) {
  var text = "v 0 0 0\nv 3 1 0\nv -3 0 0\nv 0 3 2\nvt 0 0\nvn 0 0 1\n"
  var places: List<Place> = [(0, 0, 0), (300, 100, 0), (-300, 0, 0), (0, 300, 200)]
  var textures: List<Int> = [0], normals: List<Int> = [0]
  var material: Int? = none, faces = List<PlainFace>()
  for line in lines {
    match line {
      :point(x, y, whole, fraction) => {
        place = (x.hundredths(), y.hundredths(), Coordinate { whole, fraction }.hundredths())
        places.push(place)
        text.add("v {(F64(place.0) / 100).to_fixed(2)} {F64(place.1) / 100} {place.2}e-2")
      }
      :texture(u) => {
        textures.push(u)
        text.add("vt {u} 0")
      }
      :normal(x) => {
        normals.push(x)
        text.add("vn {x} 0 1")
      }
      :material(name) => {
        material = name
        text.add("usemtl {name}")
      }
      :face(first_three, fourth, fifth) => {
        var corners = List<PlainCorner>()
        text.add("f")
        for picked in first_three[..] + [fourth, fifth].filter_map(extra => extra) {
          text.add(" {picked.point.written(places.size)}")
          text.add("/{picked.texture?.written(textures.size) else ""}")
          text.add("/{picked.normal?.written(normals.size) else ""}")
          corners.push(PlainCorner {
            place: picked.point.item(places),
            texture: picked.texture?.item(textures),
            normal: picked.normal?.item(normals),
          })
        }

        faces.push(PlainFace { material, corners })
      }
    }

    text.add("\n")
  }

  (text, faces)
}

fn whole(word: Str) -> Int { word.to_int() else panic("it's a whole number") }

// Expects the shortest spelling of a number of hundredths.
fn hundredths(word: Str) -> Int {
  value = word.to_float() else panic("it's a number")
  count = (value * 100).round().to_int() else panic("it's small")
  expect word == "{F64(count) / 100}"
  count
}

// Reads the output, and expects each of its records to be needed.
fn imported(text: Str) -> List<PlainFace> {
  var places = List<Place>(), textures = List<Int>(), normals = List<Int>()
  var material: Int? = none, faces = List<PlainFace>()
  for line in text.lines() {
    words = line.words().list()
    match words {
      ["v", x, y, z] => places.push((hundredths(x), hundredths(y), hundredths(z)))
      ["vt", u, "0"] => textures.push(whole(u))
      ["vn", x, "0", "1"] => normals.push(whole(x))
      ["usemtl", name] => material = whole(name)
      ["f", ..] => {
        corners = words[1..].map(word => {
          indexes = "{word}//".split('/').map(part => part.to_int())
          PlainCorner {
            place: places[(indexes[0] else panic("a corner has a point")) - 1],
            texture: indexes[1].map(index => textures[index - 1]),
            normal: indexes[2].map(index => normals[index - 1]),
          }
        })

        faces.push(PlainFace { material, corners })
      }
      else => panic("there's no other kind of line")
    }
  }

  used = faces.flat_map(face => face.corners)
  expect places.size == Set.of(used.map(corner => corner.place)).size
  expect textures.size == Set.of(used.filter_map(corner => corner.texture)).size
  expect normals.size == Set.of(used.filter_map(corner => corner.normal)).size
  faces
}

fn nearest(value: Int, step: Int) -> Int {
  multiples = List.filled_by(3, index => (value / step + index - 1) * step)
  multiples.min_by(each => ((each - value).abs(), -each.abs())) else panic("there are three")
}

fn moved(place: Place, step: Int) -> Place {
  (nearest(place.0, step), nearest(place.1, step), nearest(place.2, step))
}

fn squared_length(a: Place, b: Place) -> Int {
  (a.0 - b.0).pow(2) + (a.1 - b.1).pow(2) + (a.2 - b.2).pow(2)
}

// This is Heron's formula.
fn has_area(p: Place, q: Place, r: Place) -> Bool {
  (a, b, c) = (squared_length(p, q), squared_length(q, r), squared_length(r, p))
  4 * a * b != (a + b - c).pow(2)
}

fn PlainFace.sides(self) -> List<(PlainCorner, PlainCorner)> {
  List.filled_by(@corners.size, index => (@corners[index], @corners[(index + 1) % @corners.size]))
}

fn PlainFace.has_edge(self, a: Place, b: Place) -> Bool {
  walks = @sides().map(((from, to)) => (from.place, to.place))
  walks.count(walk => walk == (a, b)) != walks.count(walk => walk == (b, a))
}

fn PlainFace.trimmed(self, step: Int) -> PlainFace? {
  corners = @corners.map(corner => PlainCorner { ..corner, place: moved(corner.place, step) })
  face = PlainFace { ..self, corners }
  sides = face.sides()
  if not sides.any(((a, b)) => corners.any(c => has_area(a.place, b.place, c.place))) {
    return none
  }

  if not sides.any(((a, b)) => face.has_edge(a.place, b.place)) { return none }
  PlainFace { ..self, corners: sides.filter(((a, b)) => a != b).map(side => side.0) }
}

fn undirected(a: Place, b: Place) -> (Place, Place) {
  if a < b { (a, b) } else { (b, a) }
}

fn borders(faces: [PlainFace]) -> List<(Place, Place)> {
  all = faces.flat_map(face => face.sides().map(((a, b)) => undirected(a.place, b.place)))
  Set.of(all).keys().filter(((a, b)) => faces.count(face => face.has_edge(a, b)) == 1)
}

// Reads a line such as "(0 0 0) to (1 0 0), of the face on input line 7".
fn reported_edge(line: Str) -> (Place, Place) {
  n = line.split_in(ascii_set(" ()")).filter(word => word.to_float() is not none).map(hundredths)
  undirected((n[0], n[1], n[2]), (n[3], n[4], n[5]))
}

test "the model and the report match a plain model's" (lines: [Line; 24], grid_choice: Grid) {
  (text, faces) = exported(lines)
  step = grid_choice.hundredths
  grid_step: Step? = grid_choice.written.map(word => Number.read(word) else panic("it's a number"))
  original = reader.read(text)
  trimmed = trim(original, grid_step)
  output = writer.write(trimmed)
  survivors = faces.filter_map(face => face.trimmed(step))
  expect imported(output.utf8_lossy()) == survivors

  old_borders = borders(faces).map(((a, b)) => undirected(moved(a, step), moved(b, step)))
  expect report.opened_edges(original, trimmed, grid_step).lines()[1..].map(reported_edge).sorted()
    == borders(survivors).filter(edge => not old_borders.has(edge)).sorted()

  places = faces.flat_map(face => face.corners.map(corner => corner.place))
  largest_square = places.map(place => squared_length(place, moved(place, step))).max() else 0
  distance = F64(largest_square).sqrt() / 100
  movement = report.largest_movement(original, grid_step)
  expect movement.trim_prefix("largest movement: ").cut(',').0.to_float() is some(reported)
    and distance <= reported <= distance * 1.00001

  // There's nothing left for a second run to do.
  expect writer.write(trim(reader.read(output), grid_step)) == output
}

const every_feature = """
  mtllib a.mtl # a comment
  v 0 0 0 1 0 0
  v 1.5e1 -0.25 0
  v 0 \\
    1 0 0.5
  vt 0.5 1
  vn 0 0 1
  usemtl steel
  f 1/1/1 -2//-1 3/1 3/1
  l 1 2
  p -1
  """

test "damaged input is refused, or gives a model that reads back" (damage: [(u8, u8); 2]) {
  var input = copy every_feature.bytes
  for (position, byte) in damage { input[Int(position) % input.size] = byte }
  original = reader.read(input) catch _ { return }
  output = writer.write(trim(original, number.one))
  expect writer.write(reader.read(output)) == output
}
