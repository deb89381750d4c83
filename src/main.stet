// The kotekan command. This is the only module that reads or writes anything.
import cli
import io
import system
import ./mistake { Mistake }
import ./report
import ./score

// Reads gamelan parts in number notation, and shows how two players interlock.
data Options {
  file: cli.FileOrDash?,  // the score, or standard input if there's none
  notes: Bool,            // list every note with its beat and length
}

Options is cli.Cli { file as "FILE" }

const exit_refused: u8 = 2
const exit_output_lost: u8 = 3

fn complain(exit_code: u8, message: Str) -> u8 {
  io.report(exit_code, "kotekan: {system.unquoted_line(message)}")
}

// Writes FILE:LINE:COLUMN: in front, which editors can jump to.
fn located(mistake: Mistake, file: cli.FileOrDash?) -> Text {
  name = file?.file()?.text() else "standard input"
  "{name}:{if mistake.place is none { " " } else { "" }}{mistake.text()}"
}

fn main() -> u8 {
  options = cli.read<Options>("kotekan") catch e { return cli.report(e) }
  input = io.reader_or_stdin(options.file?.path()).read_all() catch e {
    return complain(exit_refused, "{e}")
  }

  piece = score.read(input) catch e { return complain(exit_refused, located(e, options.file)) }
  output = if options.notes { report.timed_notes(piece) } else { "" }
  io.with_stdout(add => add(output)) catch e {
    return complain(exit_output_lost, "the output is incomplete: {e}")
  }

  0
}
