// The sections of text that the command prints.
import unicode
import ./beats
import ./interlock { Finding }
import ./legend { Legend }
import ./part { Part }
import ./score { Score }
import ./staff { Row }

// Lists each note as it was read, so that the composer can see where a dot or an overline went.
pub fn timed_notes(score: Score) -> Text {
  var rows: List<List<Text>> = [["part", "note", "beat", "length", "written at"]]
  for each in score.parts() { rows.append(note_rows(each)) }
  "Timed notes\n\n{unicode.format_table(rows, [])}"
}

fn note_rows(part: Part) -> List<List<Text>> {
  var rows = List<List<Text>>()
  for index, cell in part.cells {
    :strike(pitch) = cell.written.action else continue
    start = beats.position(cell.start)
    length = beats.fraction(part.ringing_time(index))
    rows.push([part.name, pitch.text(), start, length, cell.written.place.text()])
  }

  rows
}

pub fn check(score: Score, findings: [Finding]) -> Text {
  first = score.first.name
  second = score.second.name
  holes = findings.count(finding => finding.trouble == :hole)
  clashes = findings.size - holes
  heading = "Check of {first} and {second}: "
    + "{holes.with_noun("hole", "holes")}, {clashes.with_noun("clash", "clashes")}\n"
  if findings.is_empty() { return heading }

  var rows: List<List<Text>> = [["beat", "length", "{first} at", "{second} at", "what happens"]]
  for finding in findings {
    rows.push([
      beats.position(finding.start),
      beats.fraction(finding.end - finding.start),
      finding.first_at.text(),
      finding.second_at.text(),
      match finding.trouble {
        :hole => "hole: neither player sounds"
        :clash(a, b) => "clash: {a.text()}+{b.text()} isn't on your list"
      },
    ])
  }

  "{heading}\n{unicode.format_table(rows, [])}"
}

// Draws one part above those that the pair plays against, such as the slower part and the gongs.
pub fn practice(score: Score, part: Part, width: Int) -> Text {
  under = score.others.filter(other => other.name != part.name)
  rows = ([part] + under).map(each => as_written(each, score.legend))
  "Practice part for {part.name}\n\n{staff.draw(rows, score.legend, width)}"
}

fn as_written(part: Part, legend: Legend) -> Row {
  symbols = part.cells.map(cell => {
    staff.symbol(cell.start, cell.written.action, cell.written.overlines, legend)
  })

  Row { label: "{part.name}:", symbols }
}
