// Reads the program's output and its report back, in the plain model's terms.
import ./plain { Border, Place, PlainCorner, PlainElement, Setting, undirected }

fn whole(word: Str) -> Int { word.to_int() else panic("it's a whole number") }

// Expects the shortest spelling of a number of hundredths.
fn hundredths(word: Str) -> Int {
  value = word.to_float() else panic("it's a number")
  count = (value * 100).round().to_int() else panic("it's small")
  expect word == "{F64(count) / 100}"
  count
}

// Reads the output, and expects each of its records and settings to be used.
pub fn imported(text: Str) -> List<PlainElement> {
  var points = List<(Place, Text)>(), textures = List<Int>(), normals = List<Int>()
  var settings = Map<Setting, Int>(), unused_settings = Set<Setting>()
  var elements = List<PlainElement>()
  for line in text.lines() {
    words = line.words().list()
    match words {
      ["v", x, y, z, ..] =>
        points.push(((hundredths(x), hundredths(y), hundredths(z)), words[4..].join(" ")))
      ["vt", u, "0"] => textures.push(whole(u))
      ["vn", x, "0", "1"] => normals.push(whole(x))
      ["f" | "l" | "p", ..] => {
        corners = words[1..].map(word => {
          indexes = "{word}//".split('/').map(part => part.to_int())
          (place, extras) = points[(indexes[0] else panic("a corner has a point")) - 1]
          PlainCorner {
            place,
            extras,
            texture: indexes[1].map(index => textures[index - 1]),
            normal: indexes[2].map(index => normals[index - 1]),
            indexes: [indexes[0], indexes[1], indexes[2]],
          }
        })

        elements.push(PlainElement { keyword: words[0], settings, corners })
        unused_settings.clear()
      }
      [keyword, value] => {
        setting = Setting.from_name(keyword) else panic("it's a setting")
        expect not unused_settings.has(setting)
        unused_settings.add(setting)
        settings[setting] = whole(value)
      }
      else => panic("there's no other kind of line")
    }
  }

  used = elements.flat_map(element => element.corners)
  for kind, count in [points.size, textures.size, normals.size] {
    expect count == Set.of(used.filter_map(corner => corner.indexes[kind])).size
  }

  expect unused_settings.is_empty()
  elements
}

// Finds the two places in a line such as "(0 0 0) to (1 0 0), of the face on input line 7".
pub fn places_in(line: Str) -> (Place, Place) {
  n = line.split_in(ascii_set("()"))
    .filter(part => part.words().all(word => word.to_float() is not none))
    .flat_map(part => part.words().map(hundredths))
  ((n[0], n[1], n[2]), (n[3], n[4], n[5]))
}

pub fn reported_edge(line: Str) -> Border {
  (from, to) = places_in(line)
  (undirected(from, to), whole(line.cut_text(", of the face on input line ").1 else ""))
}
