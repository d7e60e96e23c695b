// Generates OBJ text from lines that a test draws, along with the elements that the text means.
import ./plain { Indexes, Place, PlainCorner, PlainElement, PlainFrame, Setting }

// There are few values, so that they often coincide.
pub type Few = Int where 0 <= it <= 2
pub type Whole = Int where -3 <= it <= 3

// These give ties and near misses on the grids below, and differ in their number of digits.
pub table Fraction | hundredths: Int {
  half             | 50
  quarter          | 25
  under_half       | 49
  tie_at_0_3       | 15
}

pub data Coordinate { whole: Whole, fraction: Fraction? }

fn Coordinate.hundredths(self) -> Int { 100 * @whole + (@fraction?.hundredths else 0) }

// What follows a position, and how the output should spell it.
pub table Extras | written: Str   | meant: Str {
  default_weight | " 1.0"         | ""
  weight         | " 0.50"        | "0.5"
  red            | " 1.0 0 -0"    | "1 0 0"
  red_again      | " 1 0.0 0"     | "1 0 0"
  clear_red      | " 1 0 0 25e-2" | "1 0 0 0.25"
}

// A negative index picks one of the records so far, and a positive one any record in the file.
pub data Pick { choice: u8, is_negative: Bool }
pub data PickedCorner { point: Pick, texture: Pick?, normal: Pick? }

pub type Line =
  | point(Coordinate, Coordinate, Few, Fraction?, Extras?)
  | texture(Few, is_padded: Bool)
  | normal(Few, is_padded: Bool)
  | material(Few)
  | setting(Setting, Few)
  | filler(is_comment: Bool)
  | face([PickedCorner; 3], PickedCorner?, PickedCorner?)
  | continued_face([PickedCorner; 4])
  | line([PickedCorner; 2], PickedCorner?)
  | dots(PickedCorner, PickedCorner?)

// All the records of one kind in the file, and how many are above the current line.
data Records<T> { all: List<T>, so_far: Size = 0 }

// Returns the index as it's written, the record that it means, and that record's number.
fn Pick.among<T: Copy>(self, records: Records<T>) -> (Int, T, Int) {
  if @is_negative and records.so_far > 0 {
    at = Int(@choice) % records.so_far
    return (at - records.so_far, records.all[at], at + 1)
  }

  at = Int(@choice) % records.all.size
  (at + 1, records.all[at], at + 1)
}

fn point_on(line: Line) -> (Place, Extras?)? {
  :point(x, y, whole, fraction, extras) = line else return none
  ((x.hundredths(), y.hundredths(), Coordinate { whole, fraction }.hundredths()), extras)
}

fn element_on(line: Line) -> (Text, List<PickedCorner>)? {
  match line {
    :face(three, fourth, fifth) => ("f", three[..] + [fourth, fifth].filter_map(extra => extra))
    :continued_face(four) => ("f", copy four[..])
    :line(two, third) => ("l", two[..] + [third].filter_map(extra => extra))
    :dots(first, second) => ("p", [some(first), second].filter_map(each => each))
    else => none
  }
}

fn whole_point(x: Whole, y: Whole, z: Few) -> Line {
  :point(
    Coordinate { whole: x, fraction: none },
    Coordinate { whole: y, fraction: none },
    z,
    none,
    none,
  )
}

// These make sure that there's a record of each kind to name, and room for a face.
const first_lines: List<Line> = [
  whole_point(0, 0, 0),
  whole_point(3, 1, 0),
  whole_point(-3, 0, 0),
  whole_point(0, 3, 2),
]

const last_lines: List<Line> = [:texture(0, false), :normal(0, false)]

// Returns the lines as OBJ text, and the elements that they mean.
pub fn exported(drawn: [Line]) -> (Text, PlainFrame) {
  lines = first_lines + drawn + last_lines
  var points = Records { all: lines.filter_map(point_on) }
  var textures = Records<Int> {
    all: lines.filter_map(line => if line is :texture(u, _) { u } else { none }),
  }

  var normals = Records<Int> {
    all: lines.filter_map(line => if line is :normal(x, _) { x } else { none }),
  }

  var text = "", material: Int? = none
  var settings = Map<Setting, Int>(), elements = Map<Int, PlainElement>()
  for line in lines {
    match line {
      :point(..) => {
        ((x, y, z), extras) = points.all[points.so_far]
        points.so_far += 1
        text.add("v {(F64(x) / 100).to_fixed(2)} {F64(y) / 100} {z}e-2{extras?.written else ""}")
      }
      :texture(u, is_padded) => {
        textures.so_far += 1
        text.add(if is_padded { "vt {u}.0 0 0" } else { "vt {u} 0" })
      }
      :normal(x, is_padded) => {
        normals.so_far += 1
        text.add(if is_padded { "vn {x}.0 -0 1.00" } else { "vn {x} 0 1" })
      }
      :material(name) => {
        material = name
        text.add("usemtl {name}")
      }
      :setting(setting, value) => {
        settings[setting] = value
        text.add("{setting.name} {value}")
      }
      :filler(is_comment) => if is_comment { text.add("# v 1 1 1") }
      :face(..) | :continued_face(_) | :line(..) | :dots(..) => {
        (keyword, picks) = element_on(line) else panic("it's an element")
        line_number = text.count("\n") + 1
        var corners = List<PlainCorner>()
        text.add(if line is :continued_face(_) { "{keyword} \\\n" } else { keyword })
        for picked in picks {
          (index, (place, extras), number) = picked.point.among(points)

          // The first corner decides whether they all have texture coordinates, and normals.
          texture = picks[0].texture.map(first => (picked.texture else first).among(textures))
          normal = picks[0].normal.map(first => (picked.normal else first).among(normals))
          text.add(" {index}/{texture.map(pick => "{pick.0}") else ""}")
          text.add("/{normal.map(pick => "{pick.0}") else ""}")
          corners.push(PlainCorner {
            place,
            extras: extras?.meant else "",
            texture: texture.map(pick => pick.1),
            normal: normal.map(pick => pick.1),
            indexes: Indexes {
              point: number,
              texture: texture.map(pick => pick.2),
              normal: normal.map(pick => pick.2),
            },
          })
        }

        elements[line_number] = PlainElement { keyword, material, settings, corners }
      }
    }

    text.add("\n")
  }

  (text, elements)
}

// The points count from 0, after those of `first_lines`.
pub fn face_through(points: [Int]) -> Line {
  corners = points.map(point => {
    choice = u8(first_lines.size + point)
    PickedCorner { point: Pick { choice, is_negative: false }, texture: none, normal: none }
  })

  :face([corners[0], corners[1], corners[2]], corners.get(3), corners.get(4))
}
