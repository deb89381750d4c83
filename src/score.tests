import ./samples { strikes, timed_notes }

test "stacked signs become timed notes" {
  expect timed_notes("2", [
    "   _____",
    "   ___ .",
    "a: 6 . 1 | 2",
    "   .",
    "   ___",
    "b: . 3     -",
    "g: P       G",
  ]) == "a: 6v@1 1^@1+1/2 2@2; b: 3@1+1/2; g: P@1 G@2"
}

// Some lines with a mistake, and a part of its refusal, in the order that they're looked for.
const mistakes: List<(Text, Text)> = [
  ("x y: 1", "must be one word"),
  ("tempo = 90", "a legend has no"),
  ("order = x", "has no sections"),
  ("o: 1", "looks like the legend's dots"),
  ("A: 1", "only in case"),
  ("c: 4", "has no note, rest, hold, gong or bar"),
  ("   ?", "has no octave dot or overline"),
  ("   _", "has no sign under it"),
  ("   .", "belongs to no note"),
  ("#\n   .\nd: 1", "touches a comment's line"),
  ("e: 1\n   .\n   _\nf: 1 1\u{305}", "would lower the note above it"),
  ("   .\ng: 1\n   .", "both above and below"),
  ("h: 1 1", "lasts 2 beats"),
]

test "which of two mistakes is reported goes by their kinds, and not by which is higher" {
  sound = "cycle=1\npair=a b\nnotes=1\nhigh=. o\nlow=.\noverline=_\na: 1\nb: 1"
  at = each(0..mistakes.size)
  (first, reason) = mistakes[at]
  for (later, _) in mistakes[at + 1..] {
    for music in ["{first}\n\n{later}", "{later}\n\n{first}"] {
      message = read("{sound}\n\n{music}").legend.first_player catch e { e.message }
      expect message.contains(reason)
    }
  }
}

// Reads a piece whose legend has a cycle of 2.
fn sectioned(music: [Str]) -> Text {
  score = samples.score_of("2", music) catch e { return e.text() }
  List
    .filled_by(score.sections.size, index => {
      parts = score.sections[index].parts().map(each => "{each.name}: {strikes(each).join(" ")}")
      "{samples.section_name(score, index)} has {parts.join("; ")}"
    })
    .join(" | ")
}

const opening = "section = x\na: 1 2\nb: . .\nc: 5 -"

test "each section has its own rows, and may leave out a part that's not in the pair" {
  expect sectioned([opening, "section = y 3", "b: 3 .", "a: - 6 .", "     .", "b: 5"])
    == "x has a: 1@1 2@2; b: ; c: 5@1 | y has a: 6v@2; b: 3@1 5@3"
}

test "the rules for a part hold in each section, and a refusal names it" {
  expect sectioned([opening, "section = y 1", "a: 1", "b: 2", "c: 3", "c: 3"])
    == "8:1: in section y, c lasts 2 beats, but the cycle is 1 beat (line 8 has 1, line 9 has 1)"
  expect sectioned([opening, "section = y", "a: - -", "b: 2 2"])
    == "6:1: in section y, a has nothing but holds"
  expect sectioned([opening, "section = y", "a: 1 1"])
    == `5:1: in section y, the pair names b, but no row begins with "b:"`
  expect sectioned([opening, "section = y", "a: 1 G"])
    == "6:6: in section y, a gong mark can't be in a part of the pair"
}

test "a dot or an overline doesn't reach across a section's line" {
  expect sectioned([opening, "   _", "section = y", "a: 1 1"])
    .starts_with("5:4: this overline has no")
  expect sectioned([opening, "section = y", "   ,", "a: 1 1"])
    .starts_with("6:4: this dot belongs to no")
}
