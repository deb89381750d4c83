import ./samples

fn gathered(music: [Str]) -> Text {
  (lines, legend) = samples.page(music.join("\n"))
  var found = signs.read(lines, legend)
  gather(edit found, lines, legend) catch e { return e.text() }
  check_above_overlines(lines, found, legend) catch e { return e.text() }
  samples.described(found)
}

test "a dot above raises, a dot below lowers, and a dot in the row is a rest" {
  expect gathered([
    "         .",
    "   .     .",
    "a: 1 . 6 2",
    "       .",
  ]) == "1^ . 6v 2^^"
}

test "a dot between two rows goes to the one that has a note in its column" {
  expect gathered([
    "a: 6 . 5",
    "   . .",
    "b: . 1 3",
  ]) == "6v . 5 . 1^ 3"
}

test "a dot between two notes is refused" {
  expect gathered(["a: 6", "   .", "b: 1"]).starts_with("2:4: this dot touches a note above and")
  expect gathered(["a: 6", "   .", "   .", "b: 1"])
    .starts_with("2:4: this dot touches a note above")
}

test "a blank line or a sign of its own settles whose dot it is" {
  expect gathered(["a: 6", "   .", "", "b: 1"]) == "6v 1"
  expect gathered(["a: 6", "", "   .", "b: 1"]) == "6 1^"
  expect gathered(["a: 6", "   .", "", "   _", "   .", "b: 1"]) == "6v 1^"
  expect gathered(["a: 6", "   ,", "   _", "   .", "b: 1"]) == "6v 1^"
  expect gathered(["a: 6", "   ,", "   '", "b: 1"]) == "6v 1^"
}

test "a low dot is refused above an overline, if the next row has a note in its column" {
  doubt = "2:4: this dot would lower the note above it, but"
  expect gathered(["a: 6", "   .", "   _", "   .", "b: 1"]).starts_with(doubt)
  expect gathered(["a: 6", "   .", "   .", "   _", "b: 1"]).starts_with(doubt)

  // The overline needn't be in the dot's column, or on the next line.
  expect gathered(["a: 6", "   .", "     _", "b: 1 2"]).starts_with(doubt)
  expect gathered(["a: 6 5", "   . .", "     .", "       _", "b: 1 . 2"]).starts_with(doubt)
}

test "any other low dot may stand above an overline" {
  other = each(".", "-", "G")
  expect gathered(["a: 6", "   .", "   _", "b: {other}", "c: 1"]) == "6v {other} 1"
  expect gathered(["a: 6", "   .", "   ___", "b: {each(" ", "|")} 1"]) == "6v 1"
  expect gathered(["a: 6", "   .", "title = x", "   _", "b: 1"]) == "6v 1"
  expect gathered(["a: 6\u{323}", "   _", "b: 1"]) == "6v 1"

  // This overline is beside the dot, and not below it.
  expect gathered(["a: 6", "   . _", "     .", "b: 1 2"]) == "6v 1 2^"
}

test "a dot right above a note with a combining overline raises it" {
  expect gathered(["a: .", "   .", "b: 1\u{305}"]) == ". 1^/"
}

test "a dot that touches no note is refused, and never becomes a rest" {
  stray = "this dot belongs to no note"
  expect gathered(["   .", "a: {each(".", "-", "G", "|", " 1")}"]).starts_with("1:4: {stray}")
  expect gathered(["   .", each("", "   _"), "a: 1"]).starts_with("1:4: {stray}")
  expect gathered(["a: 1", "   . . ."]).starts_with("2:6: {stray}")
  expect gathered(["a: 1", "   '"]).starts_with("2:4: {stray}")
  expect gathered(["   ,", "a: 1"]).starts_with("1:4: {stray}")
}

test "a combining mark takes no column, and adds to the dots that are stacked" {
  expect gathered(["   . .", "a: 1\u{307}\u{305} 2"]) == "1^^/ 2^"
}
