// The kotekan command. This is the only module that reads or writes anything.
import cli
import io
import system
import ./joins
import ./mistake { Mistake }
import ./report
import ./score { Score }

// Reads gamelan parts in number notation, and shows how two players interlock.
data Options {
  file: cli.FileOrDash?,  // the score, or standard input if there's none
  melody: Bool,           // show the melody that the pair makes together
  practice: List<Text>,   // show the practice part with this name
  check: Bool,            // list the holes and clashes, and exit with 1 if there are any
  notes: Bool,            // list every note with its beat and length
  width: Width = 80,      // break lines of music to fit this many columns
}

type Width = Int where it >= 1

Options is cli.Cli { file as "FILE", practice as "--practice PART" }

const exit_findings: u8 = 1
const exit_refused: u8 = 2
const exit_output_lost: u8 = 3

data Output { text: Text, has_findings: Bool }

// If no report is asked for, the command prints all but the list of notes.
fn with_usual_reports(options: Options, piece: Score) -> Options {
  if options.melody or options.check or options.notes or not options.practice.is_empty() {
    return options
  }

  pair: List<Text> = [piece.legend.first_player, piece.legend.second_player]
  Options { ..options, melody: true, practice: pair, check: true }
}

fn reports(piece: Score, options: Options) -> Output {
  has_music = options.melody or not options.practice.is_empty()

  var texts = List<Text>()
  if has_music and not piece.legend.title.is_empty() { texts.push("{piece.legend.title}\n") }
  if options.melody { texts.push(report.combined_melody(piece, options.width)) }
  for name in options.practice { texts.push(report.practice(piece, name, options.width)) }

  if options.notes { texts.push(report.timed_notes(piece)) }

  var has_findings = false
  if options.check {
    listed = joins.check(piece)
    texts.push(report.check(piece, listed))
    has_findings = listed.any(rows => not rows.is_empty())
  }

  Output { text: texts.join("\n"), has_findings }
}

fn complain(exit_code: u8, message: Str) -> u8 {
  io.report(exit_code, "kotekan: {system.unquoted_line(message)}")
}

// Writes FILE:LINE:COLUMN: in front, which editors can jump to.
fn located(mistake: Mistake, file: cli.FileOrDash?) -> Text {
  name = file?.file()?.text() else "standard input"
  "{name}:{if mistake.place is none { " " } else { "" }}{mistake.text()}"
}

fn main() -> u8 {
  options = cli.read<Options>("kotekan") catch e { return cli.report(e) }
  input = io.reader_or_stdin(options.file?.path()).read_all() catch e {
    return complain(exit_refused, "{e}")
  }

  piece = score.read(input) catch e { return complain(exit_refused, located(e, options.file)) }
  output = reports(piece, with_usual_reports(options, piece)) catch e {
    return complain(exit_refused, located(e, options.file))
  }

  io.with_stdout(add => add(output.text)) catch e {
    return complain(exit_output_lost, "the output is incomplete: {e}")
  }

  if output.has_findings { exit_findings } else { 0 }
}
