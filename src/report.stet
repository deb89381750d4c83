// The sections of text that the command prints.
import unicode
import ./beats
import ./part { Part }
import ./score { Score }

// Lists each note as it was read, so that the composer can see where a dot or an overline went.
pub fn timed_notes(score: Score) -> Text {
  var rows: List<List<Text>> = [["part", "note", "beat", "length", "written at"]]
  for each in score.parts() { rows.append(note_rows(each)) }
  "Timed notes\n\n{unicode.format_table(rows, [])}"
}

fn note_rows(part: Part) -> List<List<Text>> {
  var rows = List<List<Text>>()
  for index, cell in part.cells {
    :strike(pitch) = cell.written.action else continue
    start = beats.position(cell.start)
    length = beats.fraction(part.ringing_time(index))
    rows.push([part.name, pitch.text(), start, length, cell.written.place.text()])
  }

  rows
}
