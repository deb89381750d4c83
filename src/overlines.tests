import ./samples

fn gathered(music: [Str]) -> Text {
  (lines, legend) = samples.page(music.join("\n"))
  var found = signs.read(lines, legend)
  gather(edit found, lines, legend) catch e { return e.text() }
  samples.described(found)
}

test "a sign gets every overline in its column, past any dots" {
  expect gathered([
    "   _________",
    "   ___     _",
    "     .",
    "a: 1 2 . | - 3",
  ]) == "1// 2// ./ -// 3"
}

test "an overline only reaches the next row down" {
  expect gathered(["a: 1 2", "   _", "b: 3 5", "c: G P"]) == "1 2 3/ 5 G P"
}

test "stacked and combining overlines add up" {
  expect gathered(["   ___", "a: 1\u{305} 2"]) == "1// 2/"
}

test "an overline over nothing is refused" {
  expect gathered(["   _ __", "a: 1    2"]) == "1:6: this overline has no sign under it"
  expect gathered(["   _", "a: | 1"]) == "1:4: this overline has no sign under it"
  expect gathered(["   _", "", "a: 1"]) == "1:4: this overline has no sign under it"
}

test "an overline on the last line is refused" {
  (_, legend) = samples.page("")
  var found = Signs()
  expect gather(edit found, lines.read("_"), legend) fails mistake.Mistake { .. }
}
