// The meshtrim command. This is the only module that reads or writes files.
import cli
import io
import ./grid { Step }
import ./reader
import ./report
import ./trim { trim }
import ./writer

const exit_bad_model: u8 = 1
const exit_read_failed: u8 = 2
const exit_write_failed: u8 = 3

// Rewrites an OBJ model as a smaller one. With no FILE, it reads standard input.
data Options {
  file: cli.FileOrDash?,
  grid: Step?,     // snap points to multiples of STEP, such as 0.01
  out: cli.File?,  // write the model here, and not to standard output
}

Options is cli.Cli { file as "FILE", grid as "-g --grid STEP", out as "-o --out" }

// Trimming loses detail for good, so the original isn't replaced. A pipe hides which file that is.
fn would_replace_input(options: Options) -> Bool {
  output = options.out?.path() else return false
  if options.file?.path() is some(input) { return io.is_same_file(input, output) }

  :ok(redirected) = Stdin.stat_file() else return false
  io.stat(output) is some(existing) and existing.is_same_file(redirected)
}

fn main() -> u8 {
  // The model that's written is the one that was read, trimmed with the user's grid.
  claim before trim(frames, step) {
    frames.size == 1
      and (any reader.read(_) returned model { frames[0] == model })
      and any cli.read<Options>(_, _, _, _, _) returned chosen { step == chosen.grid }
  }

  claim before writer.write(model) {
    any trim(_, _) returned smaller { smaller.has(model) }
  }

  // The report is about that same job, and no successful run skips it.
  claim before report.largest_movement(model, step) { trim([model], step) returned _ }
  claim before report.opened_edges(model, smaller, step) { trim([model], step) returned [smaller] }
  claim if result == 0 {
    after reader.read(_) returned _ {
      writer.write called and report.largest_movement called and report.opened_edges called
    }
  }

  // Nor does a run succeed if the model or the report was lost on its way out.
  claim if result == 0 {
    after reader.read(_) returned _ { io.save_or_print returned _ and Stderr.write returned :done }
  }

  options = cli.read<Options>("meshtrim") catch e { return cli.report(e) }
  input = {
    if would_replace_input(options) {
      return cli.report(cli.invalid("meshtrim", "--out is the input file"))
    }

    io.reader_or_stdin(options.file?.path()).read_all()
  } catch e {
    return io.report(exit_read_failed, "meshtrim: {e}")
  }

  original = reader.read(input) catch e {
    return io.report(exit_bad_model, "meshtrim: line {e.line_number}: {e.problem.message}")
  }

  trimmed = trim([original], options.grid)[0]
  output = writer.write(trimmed)
  io.save_or_print(options.out?.path(), add => add(output)) catch e {
    return io.report(exit_write_failed, "meshtrim: couldn't write the model: {e}")
  }

  sections = [
    report.sizes(original, trimmed, input.size, output.size),
    report.largest_movement(original, options.grid),
    report.opened_edges(original, trimmed, options.grid),
  ]

  // If this fails, only the exit code can say so.
  :done = Stderr.write(sections.join("\n") + "\n") else return exit_write_failed
  0
}
