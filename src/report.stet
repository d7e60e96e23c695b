// Tells the user what trimming did.
import ./edges
import ./grid { Step }
import ./mesh { Mesh, Shape }
import ./movement

pub fn sizes(original: Mesh, trimmed: Mesh, bytes_in: Size, bytes_out: Size) -> Text {
  var rows: List<(Str, Int, Int)> = [
    ("points", original.points.size, trimmed.points.size),
    ("texture coordinates", original.textures.size, trimmed.textures.size),
    ("normals", original.normals.size, trimmed.normals.size),
  ]

  for shape in Shape.all {
    before = original.elements.count(element => element.shape == shape)
    after = trimmed.elements.count(element => element.shape == shape)
    if shape == :face or before > 0 { rows.push((plural(shape), before, after)) }
  }

  rows.push(("bytes", bytes_in, bytes_out))
  rows.map(((label, before, after)) => "{label}: {before} -> {after}").join("\n")
}

table plural(shape: Shape) -> Str {
  :face => "faces"
  :line => "lines"
  :dots => "point lists"
}

pub fn largest_movement(original: Mesh, step: Step?) -> Text {
  largest = movement.largest(original, step) else return "largest movement: 0"
  "largest movement: {largest.distance}, from ({largest.from}) to ({largest.to})"
}

pub fn opened_edges(original: Mesh, trimmed: Mesh, step: Step?) -> Text {
  proved require original.is_sound() and trimmed.is_sound()

  opened = edges.newly_opened(original, trimmed, step)
  var text = "newly opened edges: {opened.size}"
  for edge in opened {
    text.add("\n  ({edge.from}) to ({edge.to}), of the face on input line {edge.line_number}")
  }

  text
}
