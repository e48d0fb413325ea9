// The command, which reads a semester, merges it and prints the program.
import cli
import io
import system
import telescope
import ./input
import ./output
import ./report

// Merges partners' ranked observing proposals into one semester.
data Options {
  file: cli.FileOrDash?,  // the semester, as JSON (standard input if it's left out)
  json: Bool,             // print the program as JSON
}

Options is cli.Cli { file as "FILE" }

fn fail_with(exit_code: u8, message: Str) -> u8 {
  io.report(exit_code, "telescope-time: {system.unquoted_line(message)}")
}

// Returns the exit code.
fn print(text: Str) -> u8 {
  io.with_stdout(add => add(text)) catch e { return fail_with(3, "the output is incomplete: {e}") }

  0
}

fn main() -> u8 {
  options = cli.read<Options>("telescope-time", prints_help: false) catch e {
    if e.reason is :help { return print(e.help.map(line => "{line}\n").join("")) }
    return cli.report(e)
  }

  source = io.reader_or_stdin(options.file?.path()).read_all() catch e {
    return fail_with(2, "{e}")
  }

  semester = input.read_semester(source) catch e { return fail_with(1, "{e}") }
  program = telescope.merge(semester) catch e { return fail_with(1, "{e}") }
  text = if options.json {
    output.write(semester, program)
  } else {
    report.write(semester, program)
  }

  print(text)
}
