import ./number
import ./reader
import ./trim { trim }

// Lists the edges that a grid of 1 opens.
fn opened(text: Str) -> List<Text> {
  original = reader.read(text)
  edges = newly_opened(original, trim([original], number.one)[0], number.one)
  edges.map(edge => "{edge.from} to {edge.to}").sorted()
}

// A closed pyramid, whose face 1 5 2 is a sliver along one edge.
fn pyramid(fifth_point: Str) -> Text {
  "v 0 0 0\nv 4 0 0\nv 0 4 0\nv 0 0 4\nv {fifth_point}\n"
    + "f 1 5 2\nf 2 5 3\nf 3 5 1\nf 1 2 4\nf 2 3 4\nf 3 1 4\n"
}

test "a flat sliver leaves a crack" {
  expect opened(pyramid(each("2 0.1 0", "2 0 0")))
    == ["0 0 0 to 2 0 0", "0 0 0 to 4 0 0", "4 0 0 to 2 0 0"]
}

test "an edge that shrinks to a point leaves the surface closed" {
  expect opened(pyramid("0.1 0.1 0")).is_empty()
}

test "a border that only moves isn't new" {
  expect opened("v 0 0 0\nv 4 0 0\nv 4 4.2 0\nv 0 0.1 0\nf 1 2 3\nf 1 3 4").is_empty()
}

test "a seam between duplicate points was closed" {
  unwelded = pyramid("2 0.1 0").replace("f 1 2 4", "v 0 0 0\nv 4 0 0\nf -2 -1 4")
  expect opened(unwelded).size == 3
}

test "a line or an empty face along a border didn't close it" {
  expect opened("v 0 0 0\nv 1 0 0\nv 0 1 0\nf 1 2 3\nf 1 1 2\nl 1 2 3").is_empty()
}

test "an edge beside a crack in the input was open already" {
  cracked = pyramid("2 0.1 0").replace("f 1 2 4", "v 3.999 0 0\nf 1 -1 4")
  expect opened(cracked) == ["0 0 0 to 2 0 0", "4 0 0 to 2 0 0"]
}

test "twins may differ in all but their positions" {
  records = "v 0.0 0 -0 1 0 0\nv 40e-1 0 0 0.5\nvt 0 1\nvn 0 0 1\nusemtl glow\n"
  twin = each("f -2/1/1 -1/1/1 4/1/1", "f -1 4 -2", "f 4 -1 -2", "f 1 4 2")
  expect opened(pyramid("2 0.1 0") + records + twin) == opened(pyramid("2 0.1 0"))
}

test "a line or a point list is no face's twin" {
  expect opened(each("l", "p") + " 1 2 4\n" + pyramid("2 0.1 0")) == opened(pyramid("2 0.1 0"))
}

test "the same corners in another order make a face that closes an edge" {
  with_quad = pyramid("2 0.1 0").replace("f 1 2 4", "v 2 0 3\nf 1 2 6 4")
  expect opened(with_quad + "f 6 2 1 4").size == 3
  expect opened(with_quad + "f 1 2 4 6") == ["0 0 0 to 2 0 0", "4 0 0 to 2 0 0"]
}

test "faces aren't twins if only snapping, or dropping a repeated corner, makes them alike" {
  expect opened(pyramid("2 0.1 0") + each("v 0 0 4.1\nf 1 2 6", "f 1 2 4 4"))
    == ["0 0 0 to 2 0 0", "4 0 0 to 2 0 0"]
}

// A sliver just under the pyramid's, which lands on the crack that that leaves.
const decal = "v 0 0 -0.1\nv 2 0.1 -0.1\nv 4 0 -0.1\nf 6 7 8\nv 0 -4 0\n"

test "a corner, a line or a retraced side doesn't join two pieces" {
  link = each("f 1 7 8", "l 1 2 8 6", "f 1 2 8 6 8 2")
  expect opened(pyramid("2 0.1 0") + decal + link) == opened(pyramid("2 0.1 0"))
}

test "an edge isn't open if a surviving face of another piece has it too" {
  expect opened(pyramid("2 0.1 0") + decal + "f 6 8 9") == ["0 0 0 to 2 0 0", "4 0 0 to 2 0 0"]
}

test "faces that collapse still join a piece, whose border can then hide a crack" {
  expect opened(pyramid("2 0.1 0") + decal + "f 1 2 8 6") == ["0 0 0 to 4 0 0"]
}

test "a border only moves, however many strips along it collapse" {
  points = "v 0 0 0\nv 4 0 0\nv 0 0.1 0\nv 4 0.1 0\nv 0 0.2 0\nv 4 0.2 0\nv 0 4 0\nv 4 4 0\n"
  faces = each("f 1 2 4 3\nf 5 6 8 7\nf 3 4 6 5", "f 5 6 8 7\nf 3 4 6 5\nf 1 2 4 3")
  expect opened(points + faces).is_empty()
}

// Lists the edges that a grid of 1 opens in the first of two frames, with their lines.
fn opened_beside(text: Str, other: Str) -> List<Text> {
  frames = [reader.read(text), reader.read(other)]
  edges = newly_opened(frames[0], trim(frames, number.one)[0], number.one)
  edges.map(edge => "{edge.from} to {edge.to} on {edge.line_number}").sorted()
}

test "a flat face that another frame needs still closes its edges" {
  expect opened_beside(pyramid("2 0.1 0"), pyramid("2 1 0")).is_empty()
}

test "a face is still there if just a later twin of it is kept" {
  expect opened_beside(
    pyramid("2 0.1 0") + "v 2 0.1 0\nf 2 6 1",
    pyramid("2 0.1 0") + "v 2 1 0\nf 2 6 1",
  ).is_empty()
}

test "an edge has the line of the first twin that's kept" {
  // Two slivers lie side by side. The second is removed, and only copies of the first are kept.
  solid = pyramid("2 0.1 0").replace("f 2 5 3", "v 3 0.2 0\nf 2 5 6\nf 6 5 3\nf 2 6 3")
  expect opened_beside(solid + "v 2 0.1 0\nf 2 7 1\nf 1 7 2", solid + "v 2 1 0\nf 2 7 1\nf 1 7 2")
    == ["2 0 0 to 3 0 0 on 9", "4 0 0 to 2 0 0 on 16", "4 0 0 to 3 0 0 on 10"]
}

test "a kept twin belongs to its piece, whose borders aren't new" {
  sliver = "v 0 0 0\nv 4 0 0\nv 2 0.1 0\nf 1 2 3\n"
  expect opened_beside("{sliver}v 2 0.1 0\nf 4 2 1", "{sliver}v 2 1 0\nf 4 2 1").is_empty()
}
