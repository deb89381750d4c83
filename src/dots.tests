import ./samples { dotted }

test "a dot above raises, a dot below lowers, and a dot in the row is a rest" {
  expect dotted([
    "         .",
    "   .     .",
    "a: 1 . 6 2",
    "       .",
  ]) == "1^ . 6v 2^^"
}

test "a dot between two rows goes to the one that has a note in its column" {
  expect dotted([
    "a: 6 . 5",
    "   . .",
    "b: . 1 3",
  ]) == "6v . 5 . 1^ 3"
}

test "a dot between two notes is refused" {
  expect dotted(["a: 6", "   .", "b: 1"]).starts_with("2:4: this dot touches a note above and")
  expect dotted(["a: 6", "   .", "   .", "b: 1"]).starts_with("2:4: this dot touches a note above")
}

test "a blank line or a sign of its own settles whose dot it is" {
  expect dotted(["a: 6", "   .", "", "b: 1"]) == "6v 1"
  expect dotted(["a: 6", "", "   .", "b: 1"]) == "6 1^"
  expect dotted(["a: 6", "   .", "", "   _", "   .", "b: 1"]) == "6v 1^"
  expect dotted(["a: 6", "   ,", "   _", "   .", "b: 1"]) == "6v 1^"
  expect dotted(["a: 6", "   ,", "   '", "b: 1"]) == "6v 1^"
}

test "a dot right above a note with a combining overline raises it" {
  expect dotted(["a: .", "   .", "b: 1\u{305}"]) == ". 1^/"
}

test "a dot that touches no note is refused, and never becomes a rest" {
  stray = "this dot belongs to no note"
  expect dotted(["   .", "a: {each(".", "-", "G", "|", " 1")}"]).starts_with("1:4: {stray}")
  expect dotted(["   .", each("", "   _"), "a: 1"]).starts_with("1:4: {stray}")
  expect dotted(["a: 1", "   . . ."]).starts_with("2:6: {stray}")
  expect dotted(["a: 1", "   '"]).starts_with("2:4: {stray}")
  expect dotted(["   ,", "a: 1"]).starts_with("1:4: {stray}")
}

test "a combining mark takes no column, and adds to the dots that are stacked" {
  expect dotted(["   . .", "a: 1\u{307}\u{305} 2"]) == "1^^/ 2^"
}
