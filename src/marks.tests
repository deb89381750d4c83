import ./samples { refusal }

expect refusal(["     _", "a: 1 |", "b: ."]) == "1:6: this overline has no sign under it"
expect refusal(["a: 1 |\u{305}", "b: ."]).starts_with("1:6: a bar line takes no time")
expect refusal(["a: 1", "   . 2"]).starts_with(`2:6: the legend has no octave dot or overline "2"`)
expect refusal(["   .\u{305}", "a: 1"]).starts_with("1:4: a combining mark can only go on a sign")

expect refusal(["a: 1", "b: 2", " . : ."])
  .starts_with(`3:4: the legend has no octave dot or overline ":"`)
