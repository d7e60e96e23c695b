// Tells the user what trimming did.
import printf
import ./cracks
import ./edges { OpenEdge }
import ./grid { Step }
import ./mesh { Mesh, Shape }
import ./movement { Movement }
import ./number { Number }

// What trimming did to one frame.
pub data Findings { sizes: Text, largest: Movement?, opened: List<OpenEdge> }

pub fn examine(
  original: Mesh,
  trimmed: Mesh,
  step: Step?,
  bytes_in: Size,
  bytes_out: Size,
) -> Findings {
  proved require original.is_sound() and trimmed.is_sound()

  // Both measurements are of this frame, and are passed on as they are.
  claim movement.largest(original, step) returned result.largest
  claim cracks.newly_opened(original, trimmed, step) returned result.opened

  Findings {
    sizes: sizes(original, trimmed, bytes_in, bytes_out),
    largest: movement.largest(original, step),
    opened: cracks.newly_opened(original, trimmed, step),
  }
}

// A single model's report has no heading and no totals.
pub fn text(frames: [Findings], file_names: [Text]) -> Text {
  if frames is [only] { return only.text() }

  var report = ""
  for at, frame in frames {
    report.add("frame {at + 1}: {printf.replace_control_chars(file_names[at])}\n{frame.text()}")
  }

  distance = greatest(frames.filter_map(frame => frame.largest?.distance))
  opened = frames.sum(frame => frame.opened.size)
  "{report}all frames: largest movement {distance}, newly opened edges {opened}\n"
}

fn Findings.text(self) -> Text {
  "{@sizes}\n{largest_movement(@largest)}\n{opened_edges(@opened)}\n"
}

fn greatest(distances: [Number]) -> Number {
  claim every distance in distances { distance.is_at_most(result) }
  claim result == number.zero or distances.has(result)

  var found = number.zero
  for done, distance in distances {
    invariant every earlier in distances[..done] { earlier.is_at_most(found) }

    prove every earlier in distances[..done] {
      if found.is_at_most(distance) { earlier.is_at_most(distance) }
    } by {
      earlier.order_is_transitive(found, distance)
    }

    if distance.exceeds(found) { found = distance }
  }

  found
}

fn sizes(original: Mesh, trimmed: Mesh, bytes_in: Size, bytes_out: Size) -> Text {
  var rows: List<(Str, Int, Int)> = [
    ("points", original.points.size, trimmed.points.size),
    ("texture coordinates", original.textures.size, trimmed.textures.size),
    ("normals", original.normals.size, trimmed.normals.size),
  ]

  for shape in Shape.all {
    before = original.elements.count(element => element.shape == shape)
    after = trimmed.elements.count(element => element.shape == shape)
    if shape == :face or before > 0 { rows.push((plural(shape), before, after)) }
  }

  rows.push(("bytes", bytes_in, bytes_out))
  rows.map(((label, before, after)) => "{label}: {before} -> {after}").join("\n")
}

table plural(shape: Shape) -> Str {
  :face => "faces"
  :line => "lines"
  :dots => "point lists"
}

pub fn largest_movement(found: Movement?) -> Text {
  largest = found else return "largest movement: 0"
  "largest movement: {largest.distance}, from ({largest.from}) to ({largest.to})"
}

pub fn opened_edges(opened: [OpenEdge]) -> Text {
  var lines = "newly opened edges: {opened.size}"
  for edge in opened {
    lines.add("\n  ({edge.from}) to ({edge.to}), of the face on input line {edge.line_number}")
  }

  lines
}
