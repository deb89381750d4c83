// Makes the slips that a composer might, in generated scores. A score with a slip in it may be
// refused, but is never read as other music.
import arrays
import ./pieces { Piece }
import ./samples
import ./interlock
import ./joins
import ./score

// These may be one sign, or two that can't be taken for each other.
table Dots    | high: Str | low: Str {
  both_shared | "."       | "."
  high_shared | "."       | ","
  low_shared  | "'"       | "."
  none_shared | "'"       | ","
}

// A sign with no octave is a rest.
data Sign { octave: Int? = none, is_halved: Bool = false }

type Row = [Sign; 2]

// The first sign is of every kind. The second brings a line of marks that the first may not have.
fn all_rows() -> List<Row> {
  var rows = List<Row>()
  for second in [Sign {}, Sign { is_halved: true }, Sign { octave: 1 }, Sign { octave: -1 }] {
    for is_halved in [false, true] {
      rows.push([Sign { is_halved }, second])
      for octave in -2..=2 { rows.push([Sign { octave, is_halved }, second]) }
    }
  }

  rows
}

fn marks(row: Row, mark: Str, has_it: fn(Sign) -> Bool) -> List<Text> {
  line = "   {row.map(sign => if has_it(sign) { mark } else { " " }).join("")}"
  if line.is_blank() { [] } else { [line] }
}

fn overlines(row: Row) -> List<Text> { marks(row, "_", sign => sign.is_halved) }

fn high_dots(row: Row, dots: Dots) -> List<Text> {
  [2, 1].flat_map(level => marks(row, dots.high, sign => (sign.octave else 0) >= level))
}

fn low_dots(row: Row, dots: Dots) -> List<Text> {
  [1, 2].flat_map(level => marks(row, dots.low, sign => (sign.octave else 0) <= -level))
}

// Rests make it up to two beats.
fn row_line(name: Str, row: Row) -> Text {
  signs = row.map(sign => if sign.octave is none { "." } else { "1" }).join("")
  "{name}: {signs}{".\u{305}".repeat(row.count(sign => sign.is_halved))}"
}

fn typed_out(name: Str, row: Row, dots: Dots) -> List<Text> {
  overlines(row) + high_dots(row, dots) + [row_line(name, row)] + low_dots(row, dots)
}

// Returns the pair's rows as they're read, or none if they're refused.
fn read_rows(music: [Text]) -> List<Row>? {
  piece = samples.score_of("2", music.map(line => line[..])) catch _ { return none }
  samples.only_section(piece).parts().map(part => {
    arrays.map([0, 1], at => {
      written = part.cells[at].written
      octave = if written.action is :strike(pitch) { some(pitch.octave) } else { none }
      Sign { octave, is_halved: written.overlines > 0 }
    })
  })
}

test "a remark on a line of its own changes no note, wherever it's put" {
  (dots, a) = (each(Dots.all), each(all_rows()))
  for b in all_rows() {
    (upper, lower) = (typed_out("a", a, dots), typed_out("b", b, dots))
    expect read_rows(upper + ["", "# softly", ""] + lower) == [a, b]

    music = upper + lower
    for at in 0..=music.size {
      if read_rows(music[..at] + ["  # softly"] + music[at..]) is some(rows) {
        expect rows == [a, b]
      }
    }
  }
}

test "a row that's commented out changes no other row's notes" {
  (dots, dropped) = (each(Dots.all), each(all_rows()))
  for kept in all_rows() {
    music = [("a", kept), ("#b", dropped), ("b", kept)].flat_map(
      ((name, row)) => typed_out(name, row, dots)
    )
    if read_rows(music) is some(rows) { expect rows == [kept, kept] }
  }
}

test "high dots change no other row's notes, on whichever side of the overlines they're typed" {
  (dots, a) = (each(Dots.all), each(all_rows()))
  for b in all_rows() {
    (upper, high) = (typed_out("a", a, dots), high_dots(b, dots))
    for at in 0..=high.size {
      lower = high[..at] + overlines(b) + high[at..] + [row_line("b", b)] + low_dots(b, dots)
      if read_rows(upper + lower) is some(rows) { expect rows == [a, b] }
      if at == 0 { expect read_rows(upper + [""] + lower) == [a, b] }
    }
  }
}

// Returns each section's troubles, as they're heard.
fn troubles(typed: [Text]) -> List<List<interlock.Trouble>> {
  joins.check(score.read(typed.join("\n"))).map(rows => rows.map(row => row.finding.trouble))
}

// The first allows every pair of notes that a generated piece's own list leaves out.
const legend_lines: List<Text> = ["together = 1+1 5+5 1v+1v 1v+1 1v+5", "title = x", "gongs = G"]

test "a line that's added to one section changes no other section's check" (piece: Piece) {
  typed = piece.lines()
  before = troubles(typed)
  added = each(legend_lines)
  for at in 0..=typed.size {
    headings = typed[..at].count(line => line.starts_with("section"))
    after = troubles(typed[..at] + [added] + typed[at..]) catch e {
      expect headings > 0 and added.starts_with("together")
      expect e.place?.line == typed[..at].join("\n").count("\n") + 2
      continue
    }

    if headings == 0 { continue }
    expect every section in 0..before.size {
      section == headings - 1 or after[section] == before[section]
    }
  }
}
