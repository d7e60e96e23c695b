// The meshtrim command. This is the only module that reads or writes files.
import cli
import io
import system
import ./animation
import ./grid { Step }
import ./materials
import ./mesh { Mesh }
import ./reader
import ./report
import ./trim { trim }
import ./writer

const exit_bad_model: u8 = 1
const exit_wrong_option: u8 = 2  // This is the code that `cli.report` gives.
const exit_read_failed: u8 = 2
const exit_write_failed: u8 = 3

// Rewrites an OBJ model as a smaller one. With no FILE, it reads standard input. Several FILEs are
// the frames of an animation, and are trimmed together.
data Options {
  files: List<cli.FileOrDash>,
  grid: Step?,               // snap points to multiples of STEP, such as 0.01
  no_uv: List<cli.AnyText>,  // drop the texture coordinates of what's drawn under usemtl NAME
  out: cli.File?,            // write the model here, and not to standard output
  out_dir: cli.File?,        // write each frame into DIR, under its own file name
  frame: Int?,               // write just frame N, counting from 1
}

Options is cli.Cli {
  files as "FILE",
  grid as "-g --grid STEP",
  no_uv as "--no-uv NAME",
  out as "-o --out",
  out_dir as "--out-dir DIR",
  frame as "--frame N"
}

// There's a frame for each FILE, and one if there's none.
fn Options.frame_count(self) -> Size { max(@files.size, 1) }

// Returns none for `-`, or if there's no FILE. Any other name is opened, even `/dev/stdin`.
fn Options.input_path(self, at: Size) -> Path? { try @files.get(at)?.path() }

// Where a frame is written. In --out-dir, `file` is none if the frame's input has no file name, as
// with `..`. Such an input can't be read, so nothing is ever written for it.
type Destination = nowhere | standard_output | out(Path) | out_dir(folder: Path, file: Path?)

// Returns one for each frame.
fn Options.destinations(self) -> List<Destination> {
  List.filled_by(@frame_count(), at => {
    if @out_dir?.path() is some(folder) {
      return :out_dir(folder, path_in(folder, @input_path(at)))
    }

    if (@frame else 1) != at + 1 { return :nowhere }
    if @out?.path() is some(path) { :out(path) } else { :standard_output }
  })
}

fn path_in(folder: Path, input: Path?) -> Path? { "{folder}/{try input?.name()}" }

// Returns the bytes that were typed, which needn't be UTF-8.
fn Options.plain_materials(self) -> List<materials.Name> {
  @no_uv.map(name => system.raw_name_bytes(name.text()))
}

fn Options.misuse(self) -> LogLine? {
  if @frame is some(number) and not (1 <= number <= @frame_count()) {
    return "--frame has to be from 1 to {@frame_count()}"
  }

  if @files.size > 1 {
    if @frame is none and @out_dir is none { return "several FILEs need --out-dir or --frame" }
    if @files.any(names_standard_input) { return "standard input can't be one of several FILEs" }
  }

  if @out_dir is not none {
    if @frame is not none { return "--out-dir can't be used with --frame" }
    if @out is not none { return "--out-dir can't be used with --out" }
    if @files.is_empty() or @files.any(names_standard_input) {
      return "--out-dir can't be used with standard input"
    }

    names = @files.filter_map(file => file.path()?.name()?.bytes)
    if Set.of(names).size < names.size { return "--out-dir needs frames with different file names" }
  }

  none
}

// This is wider than `input_path`'s test. `/dev/stdin` can be opened by its name, but like `-` it
// may give its text only once, and that name isn't one to save a frame under.
fn names_standard_input(file: cli.FileOrDash) -> Bool {
  file.text() is "-" | "/dev/stdin" | "/dev/fd/0"
}

fn report_wrong_option(message: LogLine) -> u8 {
  claim result == exit_wrong_option

  cli.report(cli.invalid("meshtrim", message))
}

// Trimming loses detail for good, so no original is replaced. A pipe hides which file that is.
fn replaced_input(options: Options, destinations: [Destination]) -> LogLine? {
  if destinations.all(destination => destination is :nowhere | :standard_output) { return none }
  ids = List.filled_by(options.frame_count(), at => input_id(options.input_path(at)))
  inputs = Set.of(ids.filter_map(id => id))
  if inputs.is_empty() { return none }

  for destination in destinations {
    match destination {
      :out(file) => if is_among(file, inputs) { return "--out is the input file" }
      :out_dir(_, some(file)) => {
        // If the folder can't be searched, that's reported when the write fails.
        is_there = io.exists(file) catch _ { false }
        if is_there and is_among(file, inputs) { return "{file} is an input file" }
      }
      :nowhere | :standard_output | :out_dir(_, none) => {}
    }
  }

  none
}

// A device and an inode, which are the same by whatever name or link a file is reached.
type FileId = (Int, Int)

fn id_of(file: system.Stat) -> FileId { (file.device, file.inode) }

fn input_id(path: Path?) -> FileId? {
  if path is some(file) { return io.stat(file).map(id_of) }
  if Stdin.stat_file() is :ok(redirected) { id_of(redirected) } else { none }
}

fn is_among(path: Path, files: Set<FileId>) -> Bool {
  io.stat(path) is some(existing) and files.has(id_of(existing))
}

// A mistake in the frame at that index.
data BadFrame { at: Size, message: LogLine }

// `byte_counts` has the size of each frame's text. Those are kept apart, since trimming takes the
// frames as one list.
data Inputs { frames: List<Mesh>, byte_counts: List<Size> }

fn read_inputs(options: Options) -> Inputs {
  claim if succeeds {
    animation.is_valid(result.frames) and result.frames.size == options.frame_count()
  }

  claim if succeeds {
    every frame in result.frames { reader.read returned frame and not frame.elements.is_empty() }
  }

  var frames = List<Mesh>(), byte_counts = List<Size>()
  for at in 0..options.frame_count() {
    input = io.reader_or_stdin(options.input_path(at)).read_all()
    frame = reader.read(input) catch e {
      fail BadFrame { at, message: "line {e.line_number}: {e.problem.message}" }
    }

    if frame.elements.is_empty() { fail BadFrame { at, message: "nothing to draw" } }
    if at > 0 and animation.first_mismatch(frames[0], frame) is some(mismatch) {
      fail BadFrame { at, message: mismatch.message() }
    }

    frames.push(frame)
    byte_counts.push(input.size)
  }

  Inputs { frames, byte_counts }
}

fn report_bad_frame(options: Options, bad: BadFrame) -> u8 {
  claim result == exit_bad_model

  if options.files.size <= 1 { return io.report(exit_bad_model, "meshtrim: {bad.message}") }
  file_name = system.unquoted_line(options.files[bad.at].text())
  io.report(exit_bad_model, "meshtrim: {file_name}: {bad.message}")
}

// `output` is the text of the frame at that index.
fn save_frame(destination: Destination, at: Size, output: [u8]) {
  match destination {
    :nowhere => {}
    :standard_output => io.save_or_print(none, add => add(output))
    :out(file) => io.save_or_print(file, add => add(output))
    :out_dir(folder, file) => {
      if at == 0 { io.make_folders(folder) }
      io.save(file else panic("a file that was read has a name"), output)
    }
  }
}

// The error may be the folder's, so it doesn't always name the file.
fn report_lost_frame(destination: Destination, error: io.Error) -> u8 {
  claim result == exit_write_failed

  what: LogLine = if destination is :out_dir(_, some(file)) { "{file}" } else { "the model" }
  io.report(exit_write_failed, "meshtrim: couldn't write {what}: {error}")
}

fn main() -> u8 {
  // The frames that are written are those that were read, trimmed with the user's options.
  claim before trim(frames, step, plain) {
    (any read_inputs(_) returned inputs { inputs.frames == frames })
      and any cli.read<Options>(_, _, _, _, _) returned chosen {
        step == chosen.grid and plain == chosen.plain_materials()
      }
  }

  // Nothing is trimmed if a name may be a typing mistake.
  claim before trim(frames, _, plain) {
    every name in plain { materials.is_known(frames, name) }
  }

  claim before writer.write(model) {
    any trim(_, _, _) returned smaller { smaller.has(model) }
  }

  // No frame's text is saved as another's.
  claim before save_frame(_, at, output) {
    any trim(_, _, _) returned smaller {
      any writer.write(model) returned text { smaller.get(at) == model and text == output }
    }
  }

  // Nothing is saved or printed unless every input has something to draw.
  claim before save_frame(_, _, _) {
    any read_inputs(_) returned inputs {
      every frame in inputs.frames { not frame.elements.is_empty() }
    }
  }

  // A run that's refused writes no model, and makes no folder.
  claim if result == exit_bad_model or result == exit_wrong_option or result == exit_read_failed {
    io.save never called and io.save_or_print never called and io.make_folders never called
  }

  // The report is about that same job, and no successful run skips any frame of it.
  claim before report.examine(original, trimmed, step, _, _) {
    any trim(frames, used_step, _) returned smaller {
      used_step == step and any at, frame in frames { frame == original and smaller[at] == trimmed }
    }
  }

  claim if result == 0 {
    every read_inputs(_) returned inputs {
      writer.write.calls.size == inputs.frames.size
        and report.examine.calls.size == inputs.frames.size
    }
  }

  // Nor does a run succeed if the model or the report was lost on its way out.
  claim if result == 0 {
    after read_inputs(_) returned _ {
      Stderr.write returned :done
        and save_frame never failed
        and (io.save_or_print returned _ or io.save returned _)
    }
  }

  options = cli.read<Options>("meshtrim") catch e { return cli.report(e) }
  if options.misuse() is some(message) { return report_wrong_option(message) }

  destinations = options.destinations()
  Inputs { frames: originals, byte_counts } = {
    if replaced_input(options, destinations) is some(message) {
      return report_wrong_option(message)
    }

    read_inputs(options)
  } catch e {
    return match e {
      BadFrame(bad) => report_bad_frame(options, bad)
      io.Error(error) => io.report(exit_read_failed, "meshtrim: {error}")
    }
  }

  plain_materials = options.plain_materials()
  if materials.first_unknown(originals, plain_materials) is some(at) {
    name = system.unquoted_line(options.no_uv[at].text())
    return report_wrong_option("--no-uv: no usemtl has the name '{name}'")
  }

  var findings = List<report.Findings>()
  for at, trimmed in trim(originals, options.grid, plain_materials) {
    invariant writer.write.calls.size == at and report.examine.calls.size == at
    invariant save_frame never failed
    invariant if at >= (options.frame else 1) { io.save_or_print returned _ or io.save returned _ }

    output = writer.write(trimmed)
    save_frame(destinations[at], at, output) catch e {
      return report_lost_frame(destinations[at], e)
    }

    findings.push(
      report.examine(originals[at], trimmed, options.grid, byte_counts[at], output.size)
    )
  }

  // If this fails, only the exit code can say so.
  file_names = options.files.map(file => "{file.text()}")
  :done = Stderr.write(report.text(findings, file_names)) else return exit_write_failed
  0
}
