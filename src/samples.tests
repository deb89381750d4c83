// What the tests of several modules share.
import ./beats
import ./dots
import ./doubts
import ./legend { Legend }
import ./lines { Line }
import ./part { Action, Part }
import ./score { Score }
import ./section { Section }
import ./signs { Signs }

// This goes after a test's music, so that the music begins on line 1.
pub const signs_legend = """

  notes = 1 2 3 5 6
  gongs = G P
  rest = .
  hold = -
  bar = |
  high = . '
  low = . ,
  overline = _
  pair = a b
  """

pub fn page(music: Str) -> (List<Line>, Legend) {
  page_lines = lines.read("{music}\n{signs_legend}\ncycle = 1")
  (page_lines, legend.read(lines.entries(page_lines)))
}

// Writes each sign, with ^ for a high dot, v for a low one and / for an overline.
pub fn described(signs: Signs) -> Text {
  signs.values()
    .map(sign => {
      "{sign.char}{"^".repeat(sign.high)}{"v".repeat(sign.low)}{"/".repeat(sign.overlines)}"
    })
    .join(" ")
}

// Writes the signs with the dots that they get, or else the refusal.
pub fn dotted(music: [Str]) -> Text {
  (page_lines, legend) = page(music.join("\n"))
  var found = signs.read(page_lines, legend)
  dots.gather(edit found, page_lines, legend) catch e { return e.text() }
  doubts.check(page_lines, found, legend) catch e { return e.text() }
  described(found)
}

// Reads a score whose pair is a and b.
pub fn score_of(cycle: Str, music: [Str]) -> Score {
  score.read("{music.join("\n")}\n{signs_legend}\ncycle = {cycle}")
}

// Reads a score that's a single cycle.
pub fn section_of(cycle: Str, music: [Str]) -> Section { only_section(score_of(cycle, music)) }

pub fn section_name(whole: Score, index: Size) -> Text {
  :piece(outlines, _) = whole.form else panic("the score has no sections")
  outlines[index].name
}

pub fn only_section(whole: Score) -> Section {
  [section] = whole.sections else panic("the score has several sections")
  section
}

// Writes when each part strikes each note, or else the refusal.
pub fn timed_notes(cycle: Str, music: [Str]) -> Text {
  section = section_of(cycle, music) catch e { return e.text() }
  section.parts().map(each => "{each.name}: {strikes(each).join(" ")}").join("; ")
}

pub fn strikes(each: Part) -> List<Text> {
  each.cells.filter_map(cell => {
    :strike(pitch) = cell.written.action else return none
    "{pitch.text()}@{beats.position(cell.start)}"
  })
}

pub fn refusal(music: [Str]) -> Text { timed_notes("1", music) }

pub const ticks_per_eighth = beats.ticks_per_beat / 8

// Writes each of a part's signs with its length in eighths, as `model.part_in_eighths` does.
pub fn part_in_eighths(part: Part) -> Text {
  signs = part.cells.map(
    cell => "{action_name(cell.written.action)} {(cell.end - cell.start) / ticks_per_eighth}"
  )
  "{part.name}: {signs.join(", ")}"
}

fn action_name(action: Action) -> Text {
  match action {
    :strike(pitch) => pitch.text()
    :rest => "."
    :hold => "-"
  }
}
