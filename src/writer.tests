import ./reader

fn rewritten(text: Str) -> Text { write(reader.read(text)).utf8_lossy() }

test "every kind of record and corner is written as it was read" {
  text = """
    mtllib a.mtl
    v 0 0 0
    v 1 0 0 0.5
    v 0 1 0 1 0 0
    vt 0 1
    vn 0 0 1
    usemtl Material #25
    f 1/1/1 2/1/1 3/1/1
    mtllib b.mtl
    f 3//1 2//1 1//1
    l 1/1 2/1
    p 3

    """
  expect rewritten(text) == text
}

test "a setting that applies to nothing is left out" {
  expect rewritten("usemtl a\ng one\nv 0 0 0\nusemtl b\np 1\nusemtl c\nmtllib x\nmtllib y\n")
    == "v 0 0 0\ng one\nusemtl b\np 1\nmtllib x\nmtllib y\n"
}

test "a material isn't given to the elements before it" {
  expect rewritten("v 0 0 0\np 1\nusemtl a\nv 1 1 1\np -1\n")
    == "v 0 0 0\nv 1 1 1\np 1\nusemtl a\np 2\n"
}

test "an empty model is empty text" { expect rewritten("# nothing\n") == "" }
