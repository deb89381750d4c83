// Gives generated scores comments, other line endings and stray characters, and reads them.
import ./drafts { Draft }
import ./model
import ./samples { only_section }
import ./score

// All that Unicode counts as the end of a line.
const line_breaks: List<Text> = [
  "\n",
  "\r\n",
  "\r",
  "\u{b}",
  "\u{c}",
  "\u{85}",
  "\u{2028}",
  "\u{2029}",
]

test "whatever ends a line, with a comment or without, the music is never misread" (
  draft: Draft,
  spot: u16,
) {
  typed = draft.text().lines()
  at = spot % typed.size
  comment = each("", " # hold = . a: 1")
  line_break = each(line_breaks)
  text = "{typed[..at + 1].join("\n")}{comment}{line_break}{typed[at + 1..].join("\n")}"
  is_by_dot = typed[at] == ""
    and comment != ""
    and (draft.has_shared_dot(typed[at - 1]) or draft.has_shared_dot(typed[at + 1]))
  piece = score.read(text) catch e {
    if line_break.ends_with("\n") {
      expect is_by_dot and e.message.starts_with("this dot touches a comment's line")
    }

    return
  }

  expect not is_by_dot
  expect only_section(piece).parts().map(samples.part_in_eighths)
    == draft.voices().map(model.part_in_eighths)
  expect piece.legend == score.read(draft.text()).legend
}

// Splits a page just before the character at a place such as 3:9.
fn split_at(text: Str, place: Str) -> (Text, Text) {
  var before = "", after = "", line = 1, column = 0
  for char in text.chars {
    if char is not '\u{300}'..='\u{36f}' { column += 1 }
    if after.is_empty() and "{line}:{column}" != place {
      before.push_char(char)
    } else {
      after.push_char(char)
    }

    if char == '\n' {
      line += 1
      column = 0
    }
  }

  (before, after)
}

test "whatever strays into a row is refused at its own line and column" (draft: Draft, spot: u16) {
  page = draft.page()
  places = page.places.values().flat_map(each => each)
  place = places[spot % places.size]
  (before, after) = split_at(page.text, place)
  strays = ["Z", "4", "鉦", "\t", "\r", "\u{0}", "\u{1b}", "\u{200f}"].map(text => copy text.bytes)
  for stray in strays + [[0xe8], [0xff]] {
    refusal = score.read(concat([before, stray, after])).legend.first_player catch e { e.text() }
    expect refusal.cut(' ').0 == "{place}:"
  }
}
