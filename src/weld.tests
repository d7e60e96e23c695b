import ./reader
import ./writer

fn welded_frames(texts: [Str]) -> List<Text> {
  weld(texts.map(text => reader.read(text))).map(frame => writer.write(frame).utf8_lossy())
}

fn welded(text: Str) -> Text { welded_frames([text])[0] }

test "each kind of index is corrected separately" {
  expect welded("""
    v 9 9 9
    v 0 0 0
    v 1 0 0
    v 1.0 -0 0
    v 0 1 0
    vt 0 0
    vt 9 9
    vt 0.0 0
    vt 1 1
    vn 9 9 9
    vn 8 8 8
    vn 0 0 1
    f 2/1/3 3/3/3 5/4/3
    f 5//3 4//3 2//3
    """)
    == """
      v 0 0 0
      v 1 0 0
      v 0 1 0
      vt 0 0
      vt 1 1
      vn 0 0 1
      f 1/1/1 2/1/1 3/2/1
      f 3//1 2//1 1//1

      """
}

test "a texture seam survives the welding of its points" {
  textures = "vt 0.1 0\nvt 0.10000000000000000001 0\n"
  expect welded("v 1 1 1\nv 1 1 1\n{textures}l 1/1 2/2") == "v 1 1 1\n{textures}l 1/1 1/2\n"
}

test "points of different colors stay apart" {
  text = "v 0 0 0 1 0 0\nv 0 0 0 0 1 0\np 2 1\n"
  expect welded(text) == text
}

test "points weld only if they meet in every frame" {
  expect welded_frames(["v 0 0 0\nv 0 0 0\nv 0 0 0\np 3 2 1", "v 1 0 0\nv 2 0 0\nv 1 0 0\np 3 2 1"])
    == ["v 0 0 0\nv 0 0 0\np 1 2 1\n", "v 1 0 0\nv 2 0 0\np 1 2 1\n"]
}

// Each frame has one point, the normals 1, 2, 3 and 1 again, and a corner for each index given.
// Returns the new normals of each frame, and the corners' new indexes.
fn normals_after(indexes: [Str]) -> (List<Text>, Text) {
  records = "v 0 0 0\nvn 1 0 0\nvn 2 0 0\nvn 3 0 0\nvn 1 0 0\n"
  texts = indexes.map(each => "{records}p {each.words().map(index => "1//{index}").join(" ")}")
  frames = weld(texts.map(text => reader.read(text)))
  (
    frames.map(frame => frame.normals.map(normal => normal.trim_suffix(" 0 0")).join(" ")),
    frames[0].elements[0].corners.map(corner => "{(corner.normal else -1) + 1}").join(" "),
  )
}

test "one record becomes several if another frame parts its corners" {
  expect normals_after(["2 2 2", "3 1 4"]) == (["2 2", "1 3"], "2 1 1")
}

test "records are ordered by frame 1, and then by each later frame" {
  expect normals_after(["2 2 2 1", "1 1 2 3", "3 2 1 3"])
    == (["1 2 2 2", "3 1 1 2", "3 2 3 1"], "3 2 4 1")
}

test "only the corners that tie in frame 1 break that tie" {
  // The first two corners weld. The second's low index in frame 2 doesn't put them before the
  // third.
  expect normals_after(["1 4 1", "4 1 2"]) == (["1 1", "2 1"], "2 2 1")
}
