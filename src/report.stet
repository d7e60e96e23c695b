// Tells the user what trimming did.
import ./edges
import ./geometry
import ./grid { Step }
import ./mesh { Mesh, Position, Shape }
import ./number

const significant_digits = 6

pub fn sizes(original: Mesh, trimmed: Mesh, bytes_in: Size, bytes_out: Size) -> Text {
  var rows: List<(Str, Int, Int)> = [
    ("points", original.points.size, trimmed.points.size),
    ("texture coordinates", original.textures.size, trimmed.textures.size),
    ("normals", original.normals.size, trimmed.normals.size),
  ]

  for shape in Shape.all {
    before = original.elements.count(element => element.shape == shape)
    after = trimmed.elements.count(element => element.shape == shape)
    if shape == :face or before > 0 { rows.push((plural(shape), before, after)) }
  }

  rows.push(("bytes", bytes_in, bytes_out))
  rows.map(((label, before, after)) => "{label}: {before} -> {after}").join("\n")
}

table plural(shape: Shape) -> Str {
  :face => "faces"
  :line => "lines"
  :dots => "point lists"
}

// A collapsed face's points count, since their movement changed the picture. Unused ones don't.
pub fn largest_movement(original: Mesh, step: Step?) -> Text {
  var seen = List.filled(original.points.size, false)
  var farthest: Position? = none, largest_square = number.zero
  for element in original.elements {
    for corner in element.corners {
      if replace(edit seen[corner.point], true) { continue }
      position = original.points[corner.point].position
      square = geometry.squared_distance(position, grid.snap(position, step))
      if square.exceeds(largest_square) { (farthest, largest_square) = (position, square) }
    }
  }

  from = farthest else return "largest movement: 0"
  distance = largest_square.sqrt_rounded_up(significant_digits)
  "largest movement: {distance}, from ({from}) to ({grid.snap(from, step)})"
}

pub fn opened_edges(original: Mesh, trimmed: Mesh, step: Step?) -> Text {
  opened = edges.newly_opened(original, trimmed, step)
  var text = "newly opened edges: {opened.size}"
  for edge in opened {
    text.add("\n  ({edge.from}) to ({edge.to}), of the face on input line {edge.line_number}")
  }

  text
}
