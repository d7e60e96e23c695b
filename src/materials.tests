import ./reader
import ./writer

const records = "v 0 0 0\nv 1 0 0\nv 0 1 0\nvt 0 0\nvn 0 0 1\n"

fn names(words: [Str]) -> List<Name> { words.map(word => copy word.bytes) }

// Takes and returns each frame's statements, without its records.
fn dropped(frames: [Text], plain: [Str]) -> List<Text> {
  drop_textures(frames.map(frame => reader.read(records + frame)), names(plain))
    .map(frame => "{writer.write(frame).utf8_lossy().trim_prefix(records).trim()}")
}

test "faces, lines and point lists lose their texture coordinates, and keep their normals" {
  expect dropped(["usemtl a\nf 1/1/1 2/1/1 3/1/1\nl 1/1 2/1\nl 1//1 2//1\np 3/1\np 3"], ["a"])
    == ["usemtl a\nf 1//1 2//1 3//1\nl 1 2\nl 1//1 2//1\np 3\np 3"]
}

test "a material holds from its usemtl to the next, whatever else is between them" {
  expect dropped(["g a\np 1/1\nusemtl a\no b\np 2/1\nusemtl b\nusemap a\np 3/1"], ["a", ""])
    == ["g a\np 1/1\nusemtl a\no b\np 2\nusemtl b\nusemap a\np 3/1"]
}

test "a name is all that follows usemtl, without the blanks at either end" {
  (statement, name) = each(
    (" usemtl \t dull  red \t", "dull  red"),
    ("usemtl Material #25", "Material #25"),
    ("usemtl#25", "#25"),
    ("usemtl usemtl", "usemtl"),
    ("\\\nusemtl dull red", "dull red"),
    ("usemtl", ""),
  )

  expect dropped(["{statement}\np 1/1"], [name])[0].ends_with("\np 1")
}

test "a name has to be given exactly" {
  name = each("dull", "dull red", "Dull red #2", "dull  red #2", " dull red #2", "dull red #25", "")
  frame = "usemtl dull red #2\np 1/1"
  expect dropped([frame], [name]) == [frame]
}

test "texture coordinates that one frame needs stay in all" {
  frames: List<Text> = ["usemtl day\np 1/1", each("usemtl logo\np 1/1", "p 1/1")]
  expect dropped(frames, ["day"]) == frames
  expect dropped(frames.reversed(), ["day"]) == frames.reversed()
}

test "each frame may have a different plain material" {
  expect dropped(["usemtl day\np 1/1", "g a\nusemtl night\np 1/1"], ["day", "night"])
    == ["usemtl day\np 1", "g a\nusemtl night\np 1"]
}

test "a name is known if any frame has a usemtl for it, even with nothing under it" {
  frames = [reader.read("usemtl a\nusemtl b\ng c\nusemap d\n# usemtl e"), reader.read("usemtl f")]
  expect first_unknown(frames, names(["f", "a", "b", "a"])) is none
  expect first_unknown(frames, names(["f", each("A", "c", "d", "e", ""), "0"])) == 1
}
