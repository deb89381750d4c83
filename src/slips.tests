// Makes the slips that a composer might, in generated scores. A score with a slip in it may be
// refused, but is never read as other music.
import unicode
import ./interlock
import ./joins
import ./legend
import ./lines
import ./mistake
import ./part
import ./pieces { Piece }
import ./report
import ./samples
import ./score

// These may be one sign, or two that can't be taken for each other.
table Dots    | high: Str | low: Str {
  both_shared | "."       | "."
  high_shared | "."       | ","
  low_shared  | "'"       | "."
  none_shared | "'"       | ","
}

// A sign with no octave is a rest.
data Sign { octave: Int? = none, is_halved: Bool = false }

type Row = [Sign; 2]

// The first sign is of every kind. The second brings a line of marks that the first may not have.
fn all_rows() -> List<Row> {
  var rows = List<Row>()
  for second in [Sign {}, Sign { is_halved: true }, Sign { octave: 1 }, Sign { octave: -1 }] {
    for is_halved in [false, true] {
      rows.push([Sign { is_halved }, second])
      for octave in -2..=2 { rows.push([Sign { octave, is_halved }, second]) }
    }
  }

  rows
}

fn marks(row: Row, mark: Str, has_it: fn(Sign) -> Bool) -> List<Text> {
  line = "   {row.map(sign => if has_it(sign) { mark } else { " " }).join("")}"
  if line.is_blank() { [] } else { [line] }
}

fn overlines(row: Row) -> List<Text> { marks(row, "_", sign => sign.is_halved) }

fn high_dots(row: Row, dots: Dots) -> List<Text> {
  [2, 1].flat_map(level => marks(row, dots.high, sign => (sign.octave else 0) >= level))
}

fn low_dots(row: Row, dots: Dots) -> List<Text> {
  [1, 2].flat_map(level => marks(row, dots.low, sign => (sign.octave else 0) <= -level))
}

// Rests make it up to two beats.
fn row_line(name: Str, row: Row) -> Text {
  signs = row.map(sign => if sign.octave is none { "." } else { "1" }).join("")
  "{name}: {signs}{".\u{305}".repeat(row.count(sign => sign.is_halved))}"
}

fn typed_out(name: Str, row: Row, dots: Dots) -> List<Text> {
  overlines(row) + high_dots(row, dots) + [row_line(name, row)] + low_dots(row, dots)
}

// Returns the pair's rows as they're read, or none if they're refused.
fn read_rows(music: [Text]) -> List<Row>? {
  piece = samples.score_of("2", music.map(line => line[..])) catch _ { return none }
  samples.only_section(piece).parts().map(each => [as_read(each.cells[0]), as_read(each.cells[1])])
}

fn as_read(cell: part.Cell) -> Sign {
  octave = if cell.written.action is :strike(pitch) { some(pitch.octave) } else { none }
  Sign { octave, is_halved: cell.written.overlines > 0 }
}

test "a remark on a line of its own changes no note, wherever it's put" {
  (dots, a) = (each(Dots.all), each(all_rows()))
  for b in all_rows() {
    (upper, lower) = (typed_out("a", a, dots), typed_out("b", b, dots))
    expect read_rows(upper + ["", "# softly", ""] + lower) == [a, b]

    music = upper + lower
    for at in 0..=music.size {
      if read_rows(music[..at] + ["  # softly"] + music[at..]) is some(rows) {
        expect rows == [a, b]
      }
    }
  }
}

test "a row that's commented out changes no other row's notes" {
  (dots, dropped) = (each(Dots.all), each(all_rows()))
  for kept in all_rows() {
    music = [("a", kept), ("#b", dropped), ("b", kept)].flat_map(
      ((name, row)) => typed_out(name, row, dots)
    )
    if read_rows(music) is some(rows) { expect rows == [kept, kept] }
  }
}

test "high dots change no other row's notes, on whichever side of the overlines they're typed" {
  (dots, a) = (each(Dots.all), each(all_rows()))
  for b in all_rows() {
    (upper, high) = (typed_out("a", a, dots), high_dots(b, dots))
    for at in 0..=high.size {
      lower = high[..at] + overlines(b) + high[at..] + [row_line("b", b)] + low_dots(b, dots)
      if read_rows(upper + lower) is some(rows) { expect rows == [a, b] }
      if at == 0 { expect read_rows(upper + [""] + lower) == [a, b] }
    }
  }
}

// Returns each section's troubles, as they're heard.
fn troubles(typed: [Text]) -> List<List<interlock.Trouble>> {
  joins.check(score.read(typed.join("\n"))).map(rows => rows.map(row => row.finding.trouble))
}

// The first allows every pair of notes that a generated piece's own list leaves out.
const legend_lines: List<Text> = ["together = 1+1 5+5 1v+1v 1v+1 1v+5", "title = x", "gongs = G"]

test "a line that's added to one section changes no other section's check" (piece: Piece) {
  typed = piece.lines()
  before = troubles(typed)
  added = each(legend_lines)
  for at in 0..=typed.size {
    headings = typed[..at].count(line => line.starts_with("section"))
    after = troubles(typed[..at] + [added] + typed[at..]) catch e {
      expect headings > 0 and added.starts_with("together")
      expect e.place?.line == typed[..at].join("\n").count("\n") + 2
      continue
    }

    if headings == 0 { continue }
    expect every section in 0..before.size {
      section == headings - 1 or after[section] == before[section]
    }
  }
}

// The ways to type each letter of one name, "gendèr".
const letters: List<List<Text>> = [
  ["g", "G"],
  ["e", "E"],
  ["n", "N"],
  ["d", "D"],
  ["\u{e8}", "\u{c8}", "e\u{300}", "E\u{300}", "e\u{340}", "e\u{200d}\u{300}"],
  ["r", "R"],
]

table Unseen         | text: Str {
  zero_width_space   | "\u{200b}"
  non_joiner         | "\u{200c}"
  word_joiner        | "\u{2060}"
  byte_order_mark    | "\u{feff}"
  soft_hyphen        | "\u{ad}"
  grapheme_joiner    | "\u{34f}"
  variation_selector | "\u{fe0f}"
  hangul_filler      | "\u{3164}"
  tag                | "\u{e0041}"
  annotation_anchor  | "\u{fff9}"
  braille_blank      | "\u{2800}"
}

data Spelling { choices: [u8; 6], unseen: List<(u8, Unseen)> }

fn Spelling.text(self) -> Text {
  var typed = List.filled_by(letters.size, at => letters[at][@choices[at] % letters[at].size])
  for (spot, char) in @unseen { typed.insert(spot % (typed.size + 1), char.text) }
  typed.join("")
}

// Each name has a section of its own, and its row is on every fourth line.
fn piece_with(names: [Text]) -> score.Score {
  music = List.filled_by(names.size, at => "section = s{at}\na: 1\nb: .\n{names[at]}: 5")
  samples.score_of("1", [music.join("\n")])
}

test "however a name is typed, its player gets all the music that's written for it" (
  one: Spelling,
  other: Spelling,
) {
  (first, later) = (one.text(), other.text())
  names = [first, each(first, later), later, each(first, later)]
  piece = piece_with(names) catch e {
    at = names.find_where(name => name != first) else panic("a name that's typed alike is refused")
    expect e.place == mistake.Place { line: 4 * at + 4, column: 1 }
    expect e.message.contains("\"{first}\"") and e.message.contains("\"{later}\"")
    return
  }

  expect not report.practice(piece, first, 80).contains("tacet")
}

test "any other spelling is another part" (spelling: Spelling) {
  names: List<Text> = [
    spelling.text(),
    "gender",
    "gend\u{e9}r",
    "gende`r",
    "gend\u{e8}",
    "gend\u{e8}r2",
    "gend\u{e8}r\u{b2}",
    "gen-d\u{e8}r",
    "g\u{435}nd\u{e8}r",
  ]
  expect piece_with(names).part_names().keys()[2..] == names
}

const value_pieces: List<Text> = ["x", "*2", "#", " ", "\t", "\u{a0}", "\u{200b}", "=", ":"]

test "a legend's line keeps each of its words whole, up to one that begins a comment" {
  key = each(legend.Key.all).name
  for first in value_pieces {
    for rest in value_pieces.flat_map(a => value_pieces.map(b => "{a}{b}")) {
      value = "{first}{rest}y"
      spaced = value.replace("\t#", " #")
      meant = if key == "title" { value[..] } else { value[..spaced.cut_text(" #").0.size] }
      page = lines.read("{key} ={value}") catch e {
        expect key != "title" and meant.has('#') and e.message.contains(`"#"`)
        continue
      }

      expect lines.entries(page).map(entry => entry.value) == [unicode.trim(meant)]
    }
  }
}
