// These tests run the real main on a simulated machine.
import server/scenarios { CommandResult, check_all_or_nothing, read_file, run_command, write_file }
import ./testing/shorthand { v_lines }

// ---- Models and helpers that several topics use ----

const triangle = "# Exported\nv 0.00 0.00 0.00\nv 1.04 0.00 0.00\nv 0.00 1.00 0.00\nf -3 -2 -1\n"
const tidy_triangle = "v 0 0 0\nv 1.04 0 0\nv 0 1 0\nf 1 2 3\n"

const three_points = "v 0 0 0\nv 1 0 0\nv 0 1 0\n"

const square_points = "v 0 0 0\nv 1 0 0\nv 1 1 0\nv 0 1 0\n"
const square = square_points + "f 1 2 3\nf 1 3 4\n"

// A closed pyramid, whose first face is a sliver.
const pyramid_points = "v 0 0 0\nv 1 0 0\nv 0 1 0\nv 0.5 0.02 0\nv 0 0 1\n"
const pyramid_faces = "f 1 4 2\nf 2 4 3\nf 3 4 1\nf 1 2 5\nf 2 3 5\nf 3 1 5\n"
const low_pyramid = pyramid_points + pyramid_faces
const high_pyramid = "v 0 0 0\nv 1 0 0\nv 0 1 0\nv 0.5 0.01 0\nv 0 0 2\n" + pyramid_faces

// What a grid of 0.1 leaves of the low one.
const snapped_points = "v 0 0 0\nv 1 0 0\nv 0 1 0\nv 0.5 0 0\nv 0 0 1\n"
const surviving_faces = "f 2 4 3\nf 3 4 1\nf 1 2 5\nf 2 3 5\nf 3 1 5\n"

fn with_tool(scene: fn()) {
  scenarios.run(
    main,
    autostart: false,
    files: [
      ("in.obj", triangle),
      ("old.obj", "old"),
      ("show/a.obj", low_pyramid),
      ("show/b.obj", high_pyramid),
    ],
    scene,
  )
}

// Runs the command on frames that are named a.obj, b.obj and so on.
fn run_frames(frames: [Text], options: Str) -> CommandResult {
  names = List.filled_by(frames.size, at => "{Char(u8(Int('a') + at))}.obj")
  for at, name in names { write_file(name, frames[at]) }
  run_command("{names.join(" ")} {options}")
}

// Expects a run that writes this model, and has this in its report.
fn expect_trimmed(ran: CommandResult, model: Str, in_report: Str) {
  expect ran.exit_code == 0 and ran.stdout == model
  expect ran.stderr.contains(in_report)
}

// Returns the message for frames that have to be refused, with nothing written.
fn refusal_of(frames: [Text]) -> Text {
  ran = run_frames(frames, "--frame 1 -o old.obj")
  expect ran.exit_code == 1 and ran.stdout == "" and read_file("old.obj") == "old"
  ran.stderr
}

// ---- Input and output ----

test "a model comes from a file or standard input" with scenarios {
  with_tool(() => {
    expect run_command("in.obj").stdout == tidy_triangle
    expect run_command("", input: triangle).stdout == tidy_triangle
    expect run_command("-", input: triangle).stdout == tidy_triangle
  })
}

test "--out saves the model" with scenarios {
  with_tool(() => {
    expect run_command("in.obj -o new.obj") is CommandResult { exit_code: 0, stdout: "", .. }
    expect read_file("new.obj") == tidy_triangle
  })
}

test "the report goes to standard error" with scenarios {
  with_tool(() => {
    expect run_command("in.obj -g 0.1").stderr == """
      points: 3 -> 3
      texture coordinates: 0 -> 0
      normals: 0 -> 0
      faces: 1 -> 1
      bytes: 73 -> 32
      largest movement: 0.04, from (1.04 0 0) to (1 0 0)
      newly opened edges: 0

      """
  })
}

test "--grid takes a positive number" with scenarios {
  with_tool(() => {
    expect run_command("in.obj --grid 0.1").stdout == "v 0 0 0\nv 1 0 0\nv 0 1 0\nf 1 2 3\n"
    for step in ["0", "-1", "fine"] {
      expect run_command("in.obj -g {step}") is CommandResult { exit_code: 2, stdout: "", .. }
    }
  })
}

test "the input is never replaced" with scenarios {
  with_tool(() => {
    refused = run_command("in.obj -o ./in.obj")
    expect refused.exit_code == 2 and refused.stderr.contains("--out is the input file")
    expect read_file("in.obj") == triangle
  })
}

test "a file that can't be read or written has its own exit code" with scenarios {
  with_tool(() => {
    expect run_command("x")
      == CommandResult { exit_code: 2, stderr: "meshtrim: \"x\": no such file or folder\n" }
    expect run_command("in.obj -o nowhere/new.obj").exit_code == 3
  })
}

test "whatever fails, the output file is the old one or the new one" with scenarios {
  with_tool(() => check_all_or_nothing("in.obj -o old.obj"))
}

// ---- Trimming one model ----

test "positions are snapped exactly, and other numbers keep every digit" with scenarios {
  input = "v 0.15 -0.15 0\nv 1.0500 0.14999999999999999999 -0.04\nv 9.05 9.05 9.05\nv 0 1e0 +.25\n"
    + "vt 0.123456789 0.000000000001\nvn -0 0 1.000\nf 1/1/1 2/1/1 4/1/1\n"
  model = "v 0.2 -0.2 0\nv 1.1 0.1 0\nv 0 1 0.3\n"
    + "vt 0.123456789 1e-12\nvn 0 0 1\nf 1/1/1 2/1/1 3/1/1\n"
  with_tool(() => {
    expect_trimmed(run_command("--grid 0.1", input: input), model, "largest movement: 0.0812404,")
  })
}

test "records weld if they differ only in a default value, but not in color" with scenarios {
  colored = "v 0 0 0 1 0 0\nv 0 0 0 0 1 0\n"
  input = "{colored}v 1 0 0 1.0\nv 1 0 0\nv 0 1 0 0.50\nvt .5\nvt 0.5 0 0\nvt 1 1\n"
    + "f 1/1 3/1 4/3 5/2\nf 2/2 4/1 3/2 5/3\nf 1 2 5\n"
  model = "{colored}v 1 0 0\nv 0 1 0 0.5\nvt 0.5 0\nvt 1 1\nf 1/1 3/1 3/2 4/1\nf 2/1 3/1 4/2\n"
  with_tool(() => expect_trimmed(run_command("", input: input), model, "points: 5 -> 4"))
}

test "a setting stays just if something is drawn under it, however lines end" with scenarios {
  input = "\u{feff}mtllib a.mtl\r\nusemtl unused\r\ng lid\rusemtl Material #25\nf 1 2 3 # early\n"
    + "s 1\nf 1 1 2\n{three_points}s off\np -1\nusemtl last\nmtllib b.mtl\n"
  model = "mtllib a.mtl\n{three_points}g lid\nusemtl Material #25\nf 1 2 3\n"
    + "s off\np 3\nmtllib b.mtl\n"
  with_tool(() => expect_trimmed(run_command("", input: input), model, "point lists: 1 -> 1"))
}

test "collapsed faces and lines go, and so do repeated corners" with scenarios {
  input = "{square_points}v 0.5 0 0\nf 1 2 1 4\nf 1 2 5 3 5\nf 1 3 2 4\nl 5 5\nl 1 1 2 1\np 3 3 4\n"
  model = "{square_points}f 1 3 2 4\nl 1 2 1\np 3 4\n"
  with_tool(() => expect_trimmed(run_command("", input: input), model, "lines: 2 -> 1"))
}

test "a model whose faces all collapse is still written" with scenarios {
  with_tool(() => {
    expect run_command("in.obj --grid 100 -o old.obj").exit_code == 0
    expect read_file("old.obj") == ""
  })
}

test "a backslash continues a record or a face, and is blank on a line of its own" with scenarios {
  input = "v 0 0 0\nv 1 \\\n0 0\nv 0 1 0\n\\\nusemtl C:\\art\\red\nf 1 2 \\\n3 \\"
  model = "{three_points}usemtl C:\\art\\red\nf 1 2 3\n"
  with_tool(() => expect_trimmed(run_command("", input: input), model, "faces: 1 -> 1"))
}

// ---- Models that are refused ----

test "a bad model writes nothing" with scenarios {
  with_tool(() => {
    stderr = "meshtrim: line 2: an index names a record that doesn't exist\n"
    expect run_command("-o old.obj", input: "\nf 1 2 3") == CommandResult { exit_code: 1, stderr }
    expect read_file("old.obj") == "old"
  })
}

test "an empty input doesn't replace the output" with scenarios {
  with_tool(() => {
    write_file("good.obj", "{three_points}f 1/ 2// \\\n3 # C:\\art\\\n")
    expect run_command("--out good.obj", input: "")
      == CommandResult { exit_code: 1, stderr: "meshtrim: nothing to draw\n" }

    kept = run_command("good.obj")
    expect kept.exit_code == 0 and kept.stdout == "{three_points}f 1 2 3\n"
    expect kept.stderr.contains("faces: 1 -> 1")
  })
}

test "having nothing to draw comes after a wrong line, and before an unknown name" with scenarios {
  with_tool(() => {
    expect refusal_of(["v 0 0 0\nv 1"]).starts_with("meshtrim: line 2: ")
    expect run_command("--no-uv paint", input: "mtllib a.mtl\n{three_points}# f 1 2 3\n")
      == CommandResult { exit_code: 1, stderr: "meshtrim: nothing to draw\n" }
  })
}

test "a file that's cut inside its last corner is refused, even with --no-uv" with scenarios {
  (records, face) = ("{three_points}vt 0 0\nvn 0 0 1\n", "f 1/1/1 2/1/1 3/")
  with_tool(() => {
    expect refusal_of([records + face]).starts_with("meshtrim: line 6: ")

    ran = run_command("--no-uv paint", input: "{records}usemtl paint\nf 1/1 2/1 3")
    expect ran.exit_code == 1 and ran.stdout == "" and ran.stderr.contains("line 7:")
  })
}

test "a name that ends in a backslash is refused, even above an unsupported statement"
    with scenarios {
  with_tool(() => {
    expect refusal_of(["{three_points}usemtl red\\\ncurv 0 1 1 2 3\nf 1 2 3\n"])
      .starts_with("meshtrim: line 4: ")
    expect refusal_of(["o C:\\models\\\ncall lid.obj\n{triangle}"])
      .starts_with("meshtrim: line 1: ")
  })
}

test "a name that has a # and ends in a backslash is refused" with scenarios {
  with_tool(() => {
    expect refusal_of(["o C:\\Scene #2\\\n\n{three_points}f 1 2 3\n"])
      .starts_with("meshtrim: line 1: ")
  })
}

test "a name can't end in a backslash at the end of the input" with scenarios {
  with_tool(() => {
    ran = run_command("", input: "{three_points}f 1 2 3\n\\\ng lid \\")
    expect ran.exit_code == 1 and ran.stdout == "" and ran.stderr.contains("line 6:")
  })
}

// ---- Newly opened edges ----

// Returns the report from its count of opened edges on.
fn opened_in(input: Str, expected_model: Str) -> Text {
  ran = run_command("--grid 0.1", input: input)
  expect ran.exit_code == 0 and ran.stdout == expected_model
  ran.stderr.cut_text("newly opened edges: ").1 else panic("every report has that line")
}

// The crack that the sliver leaves, given the input lines of the three faces around it.
fn crack(first: Int, second: Int, third: Int) -> Text {
  """
    3
      (1 0 0) to (0.5 0 0), of the face on input line {first}
      (0 0 0) to (0.5 0 0), of the face on input line {second}
      (0 0 0) to (1 0 0), of the face on input line {third}

    """
}

test "a two-sided model's crack is reported" with scenarios {
  faces = "f 2 4 3\nf 3 4 2\nf 3 4 1\nf 1 4 3\nf 1 2 5\nf 5 2 1\n"
    + "f 2 3 5\nf 5 3 2\nf 3 1 5\nf 5 1 3\n"
  with_tool(() => {
    expect opened_in("{pyramid_points}f 1 4 2\nf 2 4 1\n{faces}", snapped_points + faces)
      == crack(8, 10, 12)
  })
}

test "a crack under a second pass is reported, with the first pass's lines" with scenarios {
  input = "{pyramid_points}usemtl base\n{pyramid_faces}{pyramid_points}"
    + "usemtl glow\nf 9 7 6\nf 9 8 7\nf 9 6 8\nf 7 10 6\nf 8 10 7\nf 6 10 8\n"
  model = "{snapped_points}usemtl base\n{surviving_faces}"
    + "usemtl glow\nf 4 3 2\nf 4 1 3\nf 2 5 1\nf 3 5 2\nf 1 5 3\n"
  with_tool(() => { expect opened_in(input, model) == crack(8, 9, 10) })
}

test "a face that's drawn three times counts once" with scenarios {
  again = "f 5 2 1\nf 2 5 1\n"
  model = snapped_points + surviving_faces + again
  with_tool(() => {
    expect opened_in(low_pyramid + again, model) == crack(7, 8, 9)
  })
}

test "a thin solid that flattens to a two-sided sheet opens nothing" with scenarios {
  solid = "v 0 0 0\nv 1 0 0\nv 0 1 0\nv 0 0.01 0.02\nf 1 3 2\nf 1 2 4\nf 2 3 4\nf 3 1 4\n"
  with_tool(() => {
    expect opened_in(solid, "v 0 0 0\nv 1 0 0\nv 0 1 0\nf 1 3 2\nf 2 3 1\n") == "0\n"
  })
}

test "a two-sided border only moves when the strip along it collapses" with scenarios {
  sheet = "v 0 0 0\nv 1 0 0\nv 0 0.02 0\nv 1 0.02 0\nv 1 1.01 0\nv 0 1.01 0\n"
    + "f 1 2 4 3\nf 3 4 2 1\nf 3 4 5 6\nf 6 5 4 3\n"
  with_tool(() => {
    expect opened_in(sheet, "v 0 0 0\nv 1 0 0\nv 1 1 0\nv 0 1 0\nf 1 2 3 4\nf 4 3 2 1\n") == "0\n"
  })
}

test "a loose decal that collapses onto a crack doesn't hide it" with scenarios {
  decal = "v 0 0 -0.01\nv 0.5 0.02 -0.01\nv 1 0 -0.01\nf -3 -2 -1\n"
  with_tool(() => {
    expect opened_in(low_pyramid + decal, snapped_points + surviving_faces) == crack(7, 8, 9)
  })
}

// ---- Trimming frames together ----

test "what collapses in one frame is kept for another" with scenarios {
  rest = "f 2 4 3\nf 1 5 3\nl 2 4\nl 1 5\n"
  collapsed = "v 0 0 0\nv 1 0 0\nv 0 1 0\nv 1.02 0 0\nv 0.01 0 0\nv 9 9 9\nf 1 2 3\nf 5 4 3\n{rest}"
  spread = "v 0 0 0\nv 1 0 0\nv 0 1 0\nv 1 0 0.98\nv 0 0 0\nf -5 -4 -3\nf -1 -2 -3\n{rest}"
  with_tool(() => {
    ran = run_frames([collapsed, spread], "--grid 0.1 --frame 1")
    expect ran.exit_code == 0
    expect ran.stdout == "v 0 0 0\nv 1 0 0\nv 0 1 0\nv 1 0 0\nf 1 2 3\nf 1 4 3\nf 2 4 3\nl 2 4\n"
    expect ran.stderr == """
      frame 1: a.obj
      points: 6 -> 4
      texture coordinates: 0 -> 0
      normals: 0 -> 0
      faces: 4 -> 3
      lines: 2 -> 1
      bytes: 98 -> 62
      largest movement: 0.02, from (1.02 0 0) to (1 0 0)
      newly opened edges: 0
      frame 2: b.obj
      points: 5 -> 4
      texture coordinates: 0 -> 0
      normals: 0 -> 0
      faces: 4 -> 3
      lines: 2 -> 1
      bytes: 93 -> 62
      largest movement: 0.02, from (1 0 0.98) to (1 0 1)
      newly opened edges: 0
      all frames: largest movement 0.02, newly opened edges 0

      """
  })
}

test "each frame keeps its own materials, and a normal may become two" with scenarios {
  day = "mtllib a.mtl\nv 0 0 0\nv 1 0 0\nv 0 1 0\nv 1 1 0\nvt 0 0\nvt 0.5 1\nvn 0 0 1\n"
    + "usemtl day\nf 1/1/1 2/1/1 3/2/1\nf 2/1/1 4/2/1 3/2/1\n"
  points = "mtllib b.mtl\nv 0 0 0\nv 1 0 0\nv 0 1 0\nv 1 1 1\n"
  normals = "vn -0.6 -0.6 0.6\nvn 0 0 1\n"
  night = "{points}vt 0.5 1\nvt 0 0\n{normals}"
    + "usemtl night\nf 1/2/2 2/2/2 3/1/2\nusemtl glow\nf 2/2/1 4/1/1 3/1/1\n"
  with_tool(() => {
    ran = run_frames([day, night], "--frame 2")
    expect ran.exit_code == 0 and ran.stderr.contains("normals: 1 -> 2")
    expect ran.stdout
      == "{points}vt 0 0\nvt 0.5 1\n{normals}"
        + "usemtl night\nf 1/1/2 2/1/2 3/2/2\nusemtl glow\nf 2/1/1 4/2/1 3/2/1\n"
  })
}

test "a corner is dropped only if it repeats in every frame" with scenarios {
  first = "v 0 0 0\nv 1 0 0\nv 1 0.02 0\nv 0 1 0\nv 0 1.01 0\nf 1 2 3 4 5\n"
  second = "v 0 0 0\nv 1 0 0\nv 1 1 0\nv 0 2 0\nv 0 2.01 0\nf 1 2 3 4 5\n"
  with_tool(() => {
    ran = run_frames([first, second], "--grid 0.1 --frame 1")
    expect ran.exit_code == 0 and ran.stdout == "v 0 0 0\nv 1 0 0\nv 1 0 0\nv 0 1 0\nf 1 2 3 4\n"
    expect ran.stderr.ends_with("\nall frames: largest movement 0.02, newly opened edges 0\n")
  })
}

test "a sliver that another frame needs leaves no crack" with scenarios {
  with_tool(() => {
    ran = run_frames([low_pyramid, low_pyramid.replace("0.02", "0.23")], "-g 0.1 --frame 1")
    expect ran.exit_code == 0 and ran.stdout == snapped_points + pyramid_faces
    expect ran.stderr.ends_with("\nall frames: largest movement 0.03, newly opened edges 0\n")
  })
}

test "a face that only shows halfway is kept, and reported like any other" with scenarios {
  rest = "v 0 -2 -1\nv 3 1 -1\nv -2 1 -1\n"
    + "f 1 2 3\nf 2 1 4\nf 3 2 5\nf 1 3 6\nf 2 4 5\nf 3 5 6\nf 1 6 4\nf 4 6 5\n"
  first = "v 0 0 0\nv 0.02 0 0\nv 0 1 0\n{rest}"
  second = "v 0 0 0\nv 1 0 0\nv 0 0.02 0\n{rest}"
  with_tool(() => {
    ran = run_frames([first, second], "--grid 0.1 --frame 1")
    expect ran.exit_code == 0 and ran.stdout == "v 0 0 0\nv 0 0 0\nv 0 1 0\n{rest}"
    expect ran.stderr.count("faces: 8 -> 8") == 2 and ran.stderr.ends_with("opened edges 0\n")
  })
}

test "frames that aren't neighbors are blended too, and aren't snapped again" with scenarios {
  poses = [
    "0 0 0,0 0 0,0 0 0,0 0 5,0 0 5,1 0 5,0 0 9,1 0 9,3 0 9",
    "1 0 0,0 0 0,0 0 0,0 0 5,0 0 5,0 1 5,0 0 9,2 0 9,3 0 9",
    "0 0 0,0 0 0,0 0 0,0 0 5,0.1 0 5,0 0 6,0 1 9,0 1 9,3 1 9",
    "1 0 0,1 0 0,1 1 0,1 0 5,1 0 5,2 2 5,0 0 9,3 0 9,3 0 9",
  ]

  frames = poses.map(points => "{v_lines(points)}f 1 2 3\nf 4 5 6\nf 7 8 9\n")
  with_tool(() => {
    ran = run_frames(frames, "--grid 1 --frame 4")
    expect_trimmed(ran, "v 1 0 0\nv 1 0 0\nv 1 1 0\nf 1 2 3\n", "faces: 3 -> 1")
  })
}

test "a folded quad stays only if its fold moves to other corners" with scenarios {
  elements = "f 1 2 3 4\nf 5 6 7 8\nl 5 7\n"
  first = "v 0 0 0\nv 2 0 0\nv 0 0 0\nv 0 2 0\nv 0 0 5\nv 1 0 5\nv 0 0 5\nv 0 1 5\n{elements}"
  second = "v 0 0 0\nv 2 0 0\nv 2 2 0\nv 2 0 0\nv 1 0 5\nv 0 0 6\nv 1 0 5\nv 3 1 5\n{elements}"
  model = "v 0 0 0\nv 2 0 0\nv 2 2 0\nv 2 0 0\nf 1 2 3 4\n"
  with_tool(() => expect_trimmed(run_frames([first, second], "--frame 2"), model, "faces: 2 -> 1"))
}

// ---- Frames that are refused ----

test "the first frame that differs is named, with its line" with scenarios {
  other_way = "# split the other way\n{square_points}f 1 2 4\nf 2 3 4\n"
  with_tool(() => {
    expect refusal_of([square, "{square_points}f 1 2 3\nf -4 -2 -1\n", other_way])
      == "meshtrim: c.obj: line 6: this statement doesn't match frame 1's\n"
    expect refusal_of([square, other_way, "nonsense"]).starts_with("meshtrim: b.obj: line 6: ")
  })
}

test "a frame that's longer or shorter is named, with both counts" with scenarios {
  with_tool(() => {
    expect refusal_of([square, "{square}p 1"])
      == "meshtrim: b.obj: the number of f, l and p statements is 3, but in frame 1 it's 2\n"
    expect refusal_of([square, square, "{square_points}f 1 2 3"])
      == "meshtrim: c.obj: the number of f, l and p statements is 1, but in frame 1 it's 2\n"
  })
}

test "any other mistake names its file, if there are several" with scenarios {
  mistake = "line 1: an index names a record that doesn't exist\n"
  with_tool(() => {
    expect refusal_of(["p 1", square]) == "meshtrim: a.obj: {mistake}"
    expect refusal_of([square, "p 1"]) == "meshtrim: b.obj: {mistake}"
    expect refusal_of(["p 1"]) == "meshtrim: {mistake}"
  })
}

test "a frame with nothing to draw is named, and isn't compared with frame 1" with scenarios {
  with_tool(() => {
    expect refusal_of([triangle, three_points]) == "meshtrim: b.obj: nothing to draw\n"
    expect refusal_of([three_points, triangle]) == "meshtrim: a.obj: nothing to draw\n"
    expect refusal_of(["", ""]) == "meshtrim: a.obj: nothing to draw\n"
  })
}

// ---- Choosing where frames go ----

test "--frame 1 changes nothing for one model" with scenarios {
  with_tool(() => {
    expect run_command("in.obj --frame 1") == run_command("in.obj")
    expect run_command("--frame 1", input: triangle) == run_command("in.obj")
  })
}

test "a wrong choice of frames or outputs writes nothing" with scenarios {
  with_tool(() => {
    write_file("b.obj", triangle)
    for (arguments, message) in [
      ("in.obj b.obj", "several FILEs need"),
      ("in.obj b.obj -o old.obj", "several FILEs need"),
      ("in.obj b.obj --frame 0", "from 1 to 2"),
      ("in.obj b.obj --frame -1", "from 1 to 2"),
      ("in.obj b.obj --frame 3", "from 1 to 2"),
      ("--frame 2", "from 1 to 1"),
      ("in.obj - --frame 1", "standard input"),
      ("/dev/stdin in.obj --frame 1", "standard input"),
      ("in.obj b.obj --frame 1 -o ./b.obj", "is the input file"),
      ("in.obj b.obj --frame 2 -o in.obj", "is the input file"),
      ("in.obj missing --frame 1 -o old.obj", "no such file"),
      ("in.obj b.obj --out-dir small --frame 1", "with --frame"),
      ("in.obj --out-dir small -o old.obj", "with --out"),
      ("--out-dir small", "standard input"),
      ("- --out-dir small", "standard input"),
      ("in.obj ./in.obj --out-dir small", "different file names"),
      ("in.obj --out-dir .", "is an input file"),
      ("in.obj missing --out-dir small", "no such file"),
      ("in.obj . --out-dir small", "folder"),
    ] {
      ran = run_command(arguments, input: triangle)
      expect ran.exit_code == 2 and ran.stdout == "" and ran.stderr.contains(message)
    }

    expect read_file("in.obj") == triangle and read_file("b.obj") == triangle
    expect read_file("old.obj") == "old" and read_file("small/in.obj") is none
  })
}

test "--out-dir writes each frame as --frame does, with the same report" with scenarios {
  with_tool(() => {
    ran = run_command("show/a.obj show/b.obj --grid 0.1 --out-dir small")
    expect ran.exit_code == 0 and ran.stdout == ""
    expect ran.stderr.ends_with("\nall frames: largest movement 0.02, newly opened edges 6\n")
    for at, name in ["a", "b"] {
      one = run_command("show/a.obj show/b.obj --grid 0.1 --frame {at + 1}")
      expect read_file("small/{name}.obj") == one.stdout and one.stderr == ran.stderr
    }

    again = run_command("small/b.obj")
    expect again.exit_code == 0 and again.stderr.contains("faces: 5 -> 5")
    expect again.stdout == "v 0 0 0\nv 1 0 0\nv 0 1 0\nv 0.5 0 0\nv 0 0 2\n" + surviving_faces
  })
}

test "--out-dir gives one model its usual output and report" with scenarios {
  with_tool(() => {
    alone = run_command("show/a.obj -g 0.1")
    expect run_command("show/a.obj -g 0.1 --out-dir new/small")
      == CommandResult { ..alone, stdout: "" }
    expect read_file("new/small/a.obj") == alone.stdout
  })
}

test "no frame is written if a later one would replace an input, or is wrong" with scenarios {
  with_tool(() => {
    write_file("c.obj", low_pyramid)
    expect run_command("show/a.obj c.obj --out-dir .")
      is CommandResult { exit_code: 2, stdout: "", .. }
    expect read_file("a.obj") is none and read_file("c.obj") == low_pyramid

    write_file("c.obj", square)
    expect run_command("show/a.obj show/b.obj c.obj --out-dir small").exit_code == 1
    expect read_file("small/a.obj") is none
  })
}

test "a frame that can't be written is named" with scenarios {
  with_tool(() => {
    ran = run_command("show/a.obj show/b.obj --out-dir old.obj")
    expect ran.exit_code == 3 and ran.stderr.contains("old.obj/a.obj")
  })
}

test "whatever fails, a file in --out-dir is the old one or the new one" with scenarios {
  with_tool(() => {
    expect run_command("show/a.obj show/b.obj --out-dir small").exit_code == 0
    check_all_or_nothing("show/b.obj -g 0.1 --out-dir small")
  })
}

// ---- Plain materials ----

fn triangle_under(material: Str) -> Text {
  "{three_points}vt 0 0\nusemtl {material}\nf 1/1 2/1 3/1\n"
}

test "--no-uv removes the records that only its material used" with scenarios {
  points = "{three_points}v 1 1 0\n"
  input = "{points}vt 0 0\nvt 1 0\nvt 0 1\nvt 1 1\nvn 0 0 1\n"
    + "usemtl paint\nf 1/1/1 2/2/1 3/3/1\nusemtl logo\nf 2/2/1 4/-1/1 3/3/1\n"
  model = "{points}vt 1 0\nvt 0 1\nvt 1 1\nvn 0 0 1\n"
    + "usemtl paint\nf 1//1 2//1 3//1\nusemtl logo\nf 2/1/1 4/3/1 3/2/1\n"
  with_tool(
    () => expect_trimmed(
      run_command("--no-uv paint", input: input),
      model,
      "texture coordinates: 4 -> 3\n",
    )
  )
}

test "--no-uv takes several names, which have to be exact" with scenarios {
  input = "{three_points}vt 0 0\nvt 1 0\nvt 0 1\nf 1/1 2/1 3/1\n"
    + "usemtl dull red\nf 1/2 2/2 3/2\ng lid\nf 3/2 2/2 1/2\nusemtl Wire\nl 1/3 2/3\n"
    + "usemtl wire\nl 2/2 3/2\np 1/2\nusemtl dull\nf 1/3 3/3 2/3\n"
  model = "{three_points}vt 0 0\nvt 0 1\nf 1/1 2/1 3/1\n"
    + "usemtl dull red\nf 1 2 3\ng lid\nf 3 2 1\nusemtl Wire\nl 1/2 2/2\n"
    + "usemtl wire\nl 2 3\np 1\nusemtl dull\nf 1/2 3/2 2/2\n"
  with_tool(() => {
    ran = run_command("--no-uv 'dull red' --no-uv wire --no-uv wire", input: input)
    expect_trimmed(ran, model, "texture coordinates: 3 -> 2\n")
  })
}

test "a material's name may look like an option" with scenarios {
  with_tool(() => {
    ran = run_command("--no-uv -glow", input: "v 0 0 0\nvt 0 0\nusemtl -glow\np 1/1\n")
    expect_trimmed(ran, "v 0 0 0\nusemtl -glow\np 1\n", "texture coordinates: 1 -> 0\n")
  })
}

test "a corner goes if only its dropped texture coordinates set it apart" with scenarios {
  input = "v 0 0 0\nv 1 0 0\nv 1.02 0 0\nv 0 1 0\nvt 0 0\nvt 0.9 0\nvt 1 0\nvt 0 1\n"
    + "usemtl paint\nf 1/1 2/2 3/3 4/4\nusemtl spare\n"
  with_tool(() => {
    ran = run_command("--grid 0.1 --no-uv paint --no-uv spare", input: input)
    expect_trimmed(ran, "{three_points}usemtl paint\nf 1 2 3\n", "texture coordinates: 4 -> 0\n")
    expect ran.stderr.contains("bytes: {input.size} -> {ran.stdout.size}\n")
  })
}

test "--no-uv works on frames" with scenarios {
  first = "{three_points}v 1 1 0\nvt 0 0\nvt 1 1\n"
    + "usemtl paint\nf 1/1 2/1 3/1\nusemtl logo\nf 2/2 4/2 3/2\n"
  second = "{three_points}v 1 1 1\nvt 0.5 1\nvt 0 0\n"
    + "usemtl paint\nf 1/2 2/2 3/2\nusemtl logo\nf 2/1 4/1 3/1\n"
  model = "{three_points}v 1 1 1\nvt 0.5 1\nusemtl paint\nf 1 2 3\nusemtl logo\nf 2/1 4/1 3/1\n"
  with_tool(() => {
    expect_trimmed(
      run_frames([first, second], "--no-uv paint --frame 2"),
      model,
      "texture coordinates: 2 -> 1\n",
    )
    expect run_frames([first, second], "--no-uv paint --out-dir small").exit_code == 0
    expect read_file("small/b.obj") == model
  })
}

test "a face that changes its material keeps its texture unless both are named" with scenarios {
  (day, night) = (triangle_under("day"), triangle_under("night"))
  with_tool(() => {
    for name in ["day", "night"] {
      expect_trimmed(
        run_frames([day, night], "--no-uv {name} --frame 1"),
        day,
        "texture coordinates: 1 -> 1\n",
      )
      expect_trimmed(
        run_frames([day, night], "--no-uv {name} --frame 2"),
        night,
        "texture coordinates: 1 -> 1\n",
      )
    }

    ran = run_frames([day, night], "--no-uv day --no-uv night --frame 2")
    expect_trimmed(ran, "{three_points}usemtl night\nf 1 2 3\n", "texture coordinates: 1 -> 0\n")
  })
}

test "the first name that's no material's is given, and nothing is written" with scenarios {
  with_tool(() => {
    write_file("a.obj", triangle_under("paint"))
    for rest in ["", "--no-uv other", "-o old.obj", "a.obj --out-dir small"] {
      ran = run_command("--no-uv paint --no-uv pianted {rest}", input: triangle_under("paint"))
      expect ran.exit_code == 2 and ran.stdout == ""
      expect ran.stderr.contains("pianted") and not ran.stderr.contains("other")
    }

    expect read_file("old.obj") == "old" and read_file("small/a.obj") is none
  })
}

test "an unknown name is shown as it was typed" with scenarios {
  with_tool(() => {
    expect run_command(`in.obj --no-uv 'C:\dull red '`).stderr.contains(`'C:\dull red '`)
  })
}

test "--no-uv doesn't change how a model is refused" with scenarios {
  input = "{three_points}vt 0 0\nusemtl paint\nf 1/1 2/1 3/2\n"
  with_tool(() => {
    refused = run_command("", input: input)
    expect refused.exit_code == 1 and refused.stdout == "" and refused.stderr.contains("line 6:")
    expect run_command("--no-uv paint", input: input) == refused
    expect run_command("--no-uv paint --no-uv pianted", input: input) == refused
  })
}

test "frames have to match before their texture coordinates are dropped" with scenarios {
  (textured, bare) = (triangle_under("paint"), "{three_points}usemtl paint\nf 1 2 3\n")
  with_tool(() => {
    refused = run_frames([textured, bare], "--frame 1")
    expect refused.exit_code == 1
    expect run_frames([textured, bare], "--frame 1 --no-uv paint") == refused
    expect run_frames([textured, bare], "--frame 1 --no-uv pianted") == refused
  })
}

test "a frame that ends too soon comes before an unknown name" with scenarios {
  (long, short) = ("{three_points}f 1 2 3\np 1\n", "{three_points}f -3 -2 -1\n")
  with_tool(() => {
    stderr = "meshtrim: b.obj: the number of f, l and p statements is 1, but in frame 1 it's 2\n"
    expect run_frames([long, short], "--frame 1 --no-uv unknown")
      == CommandResult { exit_code: 1, stderr }
  })
}

// ---- The README's examples ----

const example_pyramid: [u8] = embed "../examples/pyramid.obj"
const example_frame_1: [u8] = embed "../examples/show/a.obj"
const example_frame_2: [u8] = embed "../examples/show/b.obj"

test "the README's model" with scenarios {
  with_tool(() => {
    ran = run_command("--grid 0.1", input: example_pyramid.utf8_lossy())
    expect ran.exit_code == 0
    expect ran.stdout == """
      mtllib show.mtl
      v 0 0 0
      v 1 0 0
      v 0 1 0
      v 0.5 0 0
      v 0 0 1
      vt 0 0
      vt 1 0
      vt 0 1
      usemtl stone
      f 2 4 3
      f 3 4 1
      usemtl gold
      f 1/1 2/2 5/3
      f 2/1 3/2 5/3
      f 3/1 1/2 5/3

      """
    expect ran.stderr == """
      points: 7 -> 5
      texture coordinates: 4 -> 3
      normals: 0 -> 0
      faces: 6 -> 5
      bytes: 481 -> 162
      largest movement: 0.02, from (0.5 0.02 0) to (0.5 0 0)
      newly opened edges: 3
        (1 0 0) to (0.5 0 0), of the face on input line 14
        (0 0 0) to (0.5 0 0), of the face on input line 15
        (0 0 0) to (1 0 0), of the face on input line 19

      """
  })
}

test "the README's animation" with scenarios {
  frames = [example_frame_1.utf8_lossy(), example_frame_2.utf8_lossy()]
  with_tool(() => {
    ran = run_frames(frames, "--grid 0.05 --frame 2")
    expect ran.exit_code == 0
    expect ran.stderr.ends_with("\nall frames: largest movement 0.02, newly opened edges 6\n")
  })
}

test "the README's plain material" with scenarios {
  input = example_pyramid.utf8_lossy()
  with_tool(() => {
    expect run_command("", input: input).stdout.contains("\nf 1/1 2/2 5/3\n")
    expect run_command("--no-uv gold", input: input).stdout.contains("\nf 1 2 5\n")
  })
}
