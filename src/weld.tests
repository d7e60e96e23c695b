import ./reader
import ./writer

fn welded(text: Str) -> Text { writer.write(weld(reader.read(text))).utf8_lossy() }

test "each kind of index is corrected separately" {
  expect welded("""
    v 9 9 9
    v 0 0 0
    v 1 0 0
    v 1.0 -0 0
    v 0 1 0
    vt 0 0
    vt 9 9
    vt 0.0 0
    vt 1 1
    vn 9 9 9
    vn 8 8 8
    vn 0 0 1
    f 2/1/3 3/3/3 5/4/3
    f 5//3 4//3 2//3
    """)
    == """
      v 0 0 0
      v 1 0 0
      v 0 1 0
      vt 0 0
      vt 1 1
      vn 0 0 1
      f 1/1/1 2/1/1 3/2/1
      f 3//1 2//1 1//1

      """
}

test "a texture seam survives the welding of its points" {
  textures = "vt 0.1 0\nvt 0.10000000000000000001 0\n"
  expect welded("v 1 1 1\nv 1 1 1\n{textures}l 1/1 2/2") == "v 1 1 1\n{textures}l 1/1 1/2\n"
}

test "points of different colors stay apart" {
  text = "v 0 0 0 1 0 0\nv 0 0 0 0 1 0\np 2 1\n"
  expect welded(text) == text
}
