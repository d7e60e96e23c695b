// These tests run the real main on a simulated machine.
import server/scenarios { CommandResult, check_all_or_nothing, read_file, run_command }

const triangle = "# Exported\nv 0.00 0.00 0.00\nv 1.04 0.00 0.00\nv 0.00 1.00 0.00\nf -3 -2 -1\n"
const tidy_triangle = "v 0 0 0\nv 1.04 0 0\nv 0 1 0\nf 1 2 3\n"

fn with_tool(scene: fn()) {
  scenarios.run(main, autostart: false, files: [("in.obj", triangle), ("old.obj", "old")], scene)
}

test "a model comes from a file or standard input" with scenarios {
  with_tool(() => {
    expect run_command("in.obj").stdout == tidy_triangle
    expect run_command("", input: triangle).stdout == tidy_triangle
    expect run_command("-", input: triangle).stdout == tidy_triangle
  })
}

test "--out saves the model" with scenarios {
  with_tool(() => {
    expect run_command("in.obj -o new.obj") is CommandResult { exit_code: 0, stdout: "", .. }
    expect read_file("new.obj") == tidy_triangle
  })
}

test "the report goes to standard error" with scenarios {
  with_tool(() => {
    expect run_command("in.obj -g 0.1").stderr == """
      points: 3 -> 3
      texture coordinates: 0 -> 0
      normals: 0 -> 0
      faces: 1 -> 1
      bytes: 73 -> 32
      largest movement: 0.04, from (1.04 0 0) to (1 0 0)
      newly opened edges: 0

      """
  })
}

test "--grid takes a positive number" with scenarios {
  with_tool(() => {
    expect run_command("in.obj --grid 0.1").stdout == "v 0 0 0\nv 1 0 0\nv 0 1 0\nf 1 2 3\n"
    for step in ["0", "-1", "fine"] {
      expect run_command("in.obj -g {step}") is CommandResult { exit_code: 2, stdout: "", .. }
    }
  })
}

test "the input is never replaced" with scenarios {
  with_tool(() => {
    refused = run_command("in.obj -o ./in.obj")
    expect refused.exit_code == 2 and refused.stderr.contains("--out is the input file")
    expect read_file("in.obj") == triangle
  })
}

test "a bad model writes nothing" with scenarios {
  with_tool(() => {
    stderr = "meshtrim: line 2: an index names a record that doesn't exist\n"
    expect run_command("-o old.obj", input: "\nf 1 2 3") == CommandResult { exit_code: 1, stderr }
    expect read_file("old.obj") == "old"
  })
}

test "a file that can't be read or written has its own exit code" with scenarios {
  with_tool(() => {
    expect run_command("x")
      == CommandResult { exit_code: 2, stderr: "meshtrim: \"x\": no such file or folder\n" }
    expect run_command("in.obj -o nowhere/new.obj").exit_code == 3
  })
}

test "whatever fails, the output file is the old one or the new one" with scenarios {
  with_tool(() => check_all_or_nothing("in.obj -o old.obj"))
}

const pyramid: [u8] = embed "../examples/pyramid.obj"

test "the README's example" with scenarios {
  with_tool(() => {
    ran = run_command("--grid 0.1", input: pyramid.utf8_lossy())
    expect ran.exit_code == 0
    expect ran.stdout == """
      mtllib show.mtl
      v 0 0 0
      v 1 0 0
      v 0 1 0
      v 0.5 0 0
      v 0 0 1
      vt 0 0
      vt 1 0
      vt 0 1
      usemtl stone
      f 2 4 3
      f 3 4 1
      usemtl gold
      f 1/1 2/2 5/3
      f 2/1 3/2 5/3
      f 3/1 1/2 5/3

      """
    expect ran.stderr == """
      points: 7 -> 5
      texture coordinates: 4 -> 3
      normals: 0 -> 0
      faces: 6 -> 5
      bytes: 481 -> 162
      largest movement: 0.02, from (0.5 0.02 0) to (0.5 0 0)
      newly opened edges: 3
        (1 0 0) to (0.5 0 0), of the face on input line 14
        (0 0 0) to (0.5 0 0), of the face on input line 15
        (0 0 0) to (1 0 0), of the face on input line 19

      """
  })
}

// Returns the report from its count of opened edges on.
fn opened_in(input: Str, expected_model: Str) -> Text {
  ran = run_command("--grid 0.1", input: input)
  expect ran.exit_code == 0 and ran.stdout == expected_model
  ran.stderr.cut_text("newly opened edges: ").1 else panic("every report has that line")
}

// A closed pyramid, whose first face is a sliver.
const pyramid_points = "v 0 0 0\nv 1 0 0\nv 0 1 0\nv 0.5 0.02 0\nv 0 0 1\n"
const pyramid_faces = "f 1 4 2\nf 2 4 3\nf 3 4 1\nf 1 2 5\nf 2 3 5\nf 3 1 5\n"
const snapped_points = "v 0 0 0\nv 1 0 0\nv 0 1 0\nv 0.5 0 0\nv 0 0 1\n"
const surviving_faces = "f 2 4 3\nf 3 4 1\nf 1 2 5\nf 2 3 5\nf 3 1 5\n"

// The crack that the sliver leaves, given the input lines of the three faces around it.
fn crack(first: Int, second: Int, third: Int) -> Text {
  """
    3
      (1 0 0) to (0.5 0 0), of the face on input line {first}
      (0 0 0) to (0.5 0 0), of the face on input line {second}
      (0 0 0) to (1 0 0), of the face on input line {third}

    """
}

test "a two-sided model's crack is reported" with scenarios {
  faces = "f 2 4 3\nf 3 4 2\nf 3 4 1\nf 1 4 3\nf 1 2 5\nf 5 2 1\n"
    + "f 2 3 5\nf 5 3 2\nf 3 1 5\nf 5 1 3\n"
  with_tool(() => {
    expect opened_in("{pyramid_points}f 1 4 2\nf 2 4 1\n{faces}", snapped_points + faces)
      == crack(8, 10, 12)
  })
}

test "a crack under a second pass is reported, with the first pass's lines" with scenarios {
  input = "{pyramid_points}usemtl base\n{pyramid_faces}{pyramid_points}"
    + "usemtl glow\nf 9 7 6\nf 9 8 7\nf 9 6 8\nf 7 10 6\nf 8 10 7\nf 6 10 8\n"
  model = "{snapped_points}usemtl base\n{surviving_faces}"
    + "usemtl glow\nf 4 3 2\nf 4 1 3\nf 2 5 1\nf 3 5 2\nf 1 5 3\n"
  with_tool(() => { expect opened_in(input, model) == crack(8, 9, 10) })
}

test "a face that's drawn three times counts once" with scenarios {
  again = "f 5 2 1\nf 2 5 1\n"
  model = snapped_points + surviving_faces + again
  with_tool(() => {
    expect opened_in(pyramid_points + pyramid_faces + again, model) == crack(7, 8, 9)
  })
}

test "a thin solid that flattens to a two-sided sheet opens nothing" with scenarios {
  solid = "v 0 0 0\nv 1 0 0\nv 0 1 0\nv 0 0.01 0.02\nf 1 3 2\nf 1 2 4\nf 2 3 4\nf 3 1 4\n"
  with_tool(() => {
    expect opened_in(solid, "v 0 0 0\nv 1 0 0\nv 0 1 0\nf 1 3 2\nf 2 3 1\n") == "0\n"
  })
}

test "a two-sided border only moves when the strip along it collapses" with scenarios {
  sheet = "v 0 0 0\nv 1 0 0\nv 0 0.02 0\nv 1 0.02 0\nv 1 1.01 0\nv 0 1.01 0\n"
    + "f 1 2 4 3\nf 3 4 2 1\nf 3 4 5 6\nf 6 5 4 3\n"
  with_tool(() => {
    expect opened_in(sheet, "v 0 0 0\nv 1 0 0\nv 1 1 0\nv 0 1 0\nf 1 2 3 4\nf 4 3 2 1\n") == "0\n"
  })
}

test "a loose decal that collapses onto a crack doesn't hide it" with scenarios {
  decal = "v 0 0 -0.01\nv 0.5 0.02 -0.01\nv 1 0 -0.01\nf -3 -2 -1\n"
  with_tool(() => {
    expect opened_in(pyramid_points + pyramid_faces + decal, snapped_points + surviving_faces)
      == crack(7, 8, 9)
  })
}
