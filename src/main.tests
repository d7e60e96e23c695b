// These tests run the real main on a simulated machine.
import server/scenarios { CommandResult, check_all_or_nothing, read_file, run_command }

const triangle = "# Exported\nv 0.00 0.00 0.00\nv 1.04 0.00 0.00\nv 0.00 1.00 0.00\nf -3 -2 -1\n"
const tidy_triangle = "v 0 0 0\nv 1.04 0 0\nv 0 1 0\nf 1 2 3\n"

fn with_tool(scene: fn()) {
  scenarios.run(main, autostart: false, files: [("in.obj", triangle), ("old.obj", "old")], scene)
}

test "a model comes from a file or standard input" with scenarios {
  with_tool(() => {
    expect run_command("in.obj").stdout == tidy_triangle
    expect run_command("", input: triangle).stdout == tidy_triangle
    expect run_command("-", input: triangle).stdout == tidy_triangle
  })
}

test "--out saves the model" with scenarios {
  with_tool(() => {
    expect run_command("in.obj -o new.obj") is CommandResult { exit_code: 0, stdout: "", .. }
    expect read_file("new.obj") == tidy_triangle
  })
}

test "the report goes to standard error" with scenarios {
  with_tool(() => {
    expect run_command("in.obj -g 0.1").stderr == """
      points: 3 -> 3
      texture coordinates: 0 -> 0
      normals: 0 -> 0
      faces: 1 -> 1
      bytes: 73 -> 32
      largest movement: 0.04, from (1.04 0 0) to (1 0 0)
      newly opened edges: 0

      """
  })
}

test "--grid takes a positive number" with scenarios {
  with_tool(() => {
    expect run_command("in.obj --grid 0.1").stdout == "v 0 0 0\nv 1 0 0\nv 0 1 0\nf 1 2 3\n"
    for step in ["0", "-1", "fine"] {
      expect run_command("in.obj -g {step}") is CommandResult { exit_code: 2, stdout: "", .. }
    }
  })
}

test "the input is never replaced" with scenarios {
  with_tool(() => {
    refused = run_command("in.obj -o ./in.obj")
    expect refused.exit_code == 2 and refused.stderr.contains("--out is the input file")
    expect read_file("in.obj") == triangle
  })
}

test "a bad model writes nothing" with scenarios {
  with_tool(() => {
    stderr = "meshtrim: line 2: an index names a record that doesn't exist\n"
    expect run_command("-o old.obj", input: "\nf 1 2 3") == CommandResult { exit_code: 1, stderr }
    expect read_file("old.obj") == "old"
  })
}

test "a file that can't be read or written has its own exit code" with scenarios {
  with_tool(() => {
    expect run_command("x")
      == CommandResult { exit_code: 2, stderr: "meshtrim: \"x\": no such file or folder\n" }
    expect run_command("in.obj -o nowhere/new.obj").exit_code == 3
  })
}

test "whatever fails, the output file is the old one or the new one" with scenarios {
  with_tool(() => check_all_or_nothing("in.obj -o old.obj"))
}

const pyramid: [u8] = embed "../examples/pyramid.obj"

test "the README's example" with scenarios {
  with_tool(() => {
    ran = run_command("--grid 0.1", input: pyramid.utf8_lossy())
    expect ran.exit_code == 0
    expect ran.stdout == """
      mtllib show.mtl
      v 0 0 0
      v 1 0 0
      v 0 1 0
      v 0.5 0 0
      v 0 0 1
      vt 0 0
      vt 1 0
      vt 0 1
      usemtl stone
      f 2 4 3
      f 3 4 1
      usemtl gold
      f 1/1 2/2 5/3
      f 2/1 3/2 5/3
      f 3/1 1/2 5/3

      """
    expect ran.stderr == """
      points: 7 -> 5
      texture coordinates: 4 -> 3
      normals: 0 -> 0
      faces: 6 -> 5
      bytes: 481 -> 162
      largest movement: 0.02, from (0.5 0.02 0) to (0.5 0 0)
      newly opened edges: 3
        (1 0 0) to (0.5 0 0), of the face on input line 14
        (0 0 0) to (0.5 0 0), of the face on input line 15
        (0 0 0) to (1 0 0), of the face on input line 19

      """
  })
}
