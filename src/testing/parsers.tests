// Reads the program's output and its report back, in the plain model's terms.
import ./plain {
  Border, Indexes, Place, PlainCorner, PlainElement, RecordKind, Setting, undirected,
}

fn whole(word: Str) -> Int { word.to_int() else panic("it's a whole number") }

// Expects the shortest spelling of a number of hundredths.
fn hundredths(word: Str) -> Int {
  value = word.to_float() else panic("it's a number")
  count = (value * 100).round().to_int() else panic("it's small")
  expect word == "{F64(count) / 100}"
  count
}

fn count_used(corners: [PlainCorner], kind: RecordKind) -> Size {
  Set.of(corners.filter_map(corner => corner.indexes.of(kind))).size
}

// Reads the output, and expects each of its records, materials and settings to be used.
pub fn imported(text: Str) -> List<PlainElement> {
  var points = List<(Place, Text)>(), textures = List<Int>(), normals = List<Int>()
  var material: Int? = none, settings = Map<Setting, Int>(), unused_keywords = Set<Str>()
  var elements = List<PlainElement>()
  for line in text.lines() {
    words = line.words().list()
    match words {
      ["v", x, y, z, ..] =>
        points.push(((hundredths(x), hundredths(y), hundredths(z)), words[4..].join(" ")))
      ["vt", u, "0"] => textures.push(whole(u))
      ["vn", x, "0", "1"] => normals.push(whole(x))
      ["f" | "l" | "p", ..] => {
        corners = words[1..].map(word => {
          parts = "{word}//".split('/').map(part => part.to_int())
          indexes = Indexes { point: parts[0], texture: parts[1], normal: parts[2] }
          (place, extras) = points[(indexes.point else panic("a corner has a point")) - 1]
          PlainCorner {
            place,
            extras,
            texture: indexes.texture.map(index => textures[index - 1]),
            normal: indexes.normal.map(index => normals[index - 1]),
            indexes,
          }
        })

        elements.push(PlainElement { keyword: words[0], material, settings, corners })
        unused_keywords.clear()
      }
      [keyword, value] => {
        expect not unused_keywords.has(keyword)
        unused_keywords.add(keyword)
        if keyword == "usemtl" {
          material = whole(value)
        } else {
          setting = Setting.from_name(keyword) else panic("it's a setting")
          settings[setting] = whole(value)
        }
      }
      else => panic("there's no other kind of line")
    }
  }

  all_corners = elements.flat_map(element => element.corners)
  expect points.size == count_used(all_corners, :point)
  expect textures.size == count_used(all_corners, :texture)
  expect normals.size == count_used(all_corners, :normal)

  expect unused_keywords.is_empty()
  elements
}

// Finds the two places in a line such as "(0 0 0) to (1 0 0), of the face on input line 7".
pub fn places_in(line: Str) -> (Place, Place) {
  n = line.split_in(ascii_set("()"))
    .filter(part => part.words().all(word => word.to_float() is not none))
    .flat_map(part => part.words().map(hundredths))
  ((n[0], n[1], n[2]), (n[3], n[4], n[5]))
}

pub fn reported_edge(line: Str) -> Border {
  (from, to) = places_in(line)
  (undirected(from, to), whole(line.cut_text(", of the face on input line ").1 else ""))
}
