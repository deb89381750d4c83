import ./samples { dotted, refusal, timed_notes }

test "a dot that's both high and low is refused on either side of a comment's line" {
  comment = each("#", " \t# softly", "#c: 1", "# title = x")
  doubt = "this dot touches a comment's line"
  expect refusal([comment, "   .", "a: 1", "b: ."]).starts_with("2:4: {doubt}")
  expect refusal(["b: .", "a: 1", "   .", "   .", comment]).starts_with("4:4: {doubt}")
  expect refusal([comment, "   ' .", "a: 1 2", "b: ."]).starts_with("2:6: {doubt}")
}

test "a dot may be near a comment, if it can't be taken for another row's" {
  expect timed_notes("1", ["#", "", "   .", "a: 1", "b: 2", "   .", " ", "#"]) == "a: 1^@1; b: 2v@1"
  expect timed_notes("1", ["#", "   '", "a: 1", "b: 2", "   ,", "#"]) == "a: 1^@1; b: 2v@1"
  expect timed_notes("1", ["   .#", "a: 1 # x", "b: 2#", "   . # y"]) == "a: 1^@1; b: 2v@1"
  expect timed_notes("1/2", ["#", "   _", "   .", "a: 1", "#", "b: .\u{305}"]) == "a: 1^@1; b: "
}

test "a low dot is refused above an overline, if the next row has a note in its column" {
  doubt = "2:4: this dot would lower the note above it, but"
  expect dotted(["a: 6", "   .", "   _", "   .", "b: 1"]).starts_with(doubt)
  expect dotted(["a: 6", "   .", "   .", "   _", "b: 1"]).starts_with(doubt)

  // The overline needn't be in the dot's column, or on the next line.
  expect dotted(["a: 6", "   .", "     _", "b: 1 2"]).starts_with(doubt)
  expect dotted(["a: 6 5", "   . .", "     .", "       _", "b: 1 . 2"]).starts_with(doubt)
}

test "any other low dot may stand above an overline" {
  other = each(".", "-", "G")
  expect dotted(["a: 6", "   .", "   _", "b: {other}", "c: 1"]) == "6v {other} 1"
  expect dotted(["a: 6", "   .", "   ___", "b: {each(" ", "|")} 1"]) == "6v 1"
  expect dotted(["a: 6", "   .", "title = x", "   _", "b: 1"]) == "6v 1"
  expect dotted(["a: 6\u{323}", "   _", "b: 1"]) == "6v 1"

  // This overline is beside the dot, and not below it.
  expect dotted(["a: 6", "   . _", "     .", "b: 1 2"]) == "6v 1 2^"
}
