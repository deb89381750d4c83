const needed = "cycle=8\npair=polos sangsih\nnotes=1 2 3 5 6\n"

fn legend_of(text: Str) -> Legend {
  var entries = List<Entry>()
  for index, line in text.lines() {
    (key, value) = line.cut('=')
    entries.push(Entry { place: Place { line: index + 1, column: 1 }, key, value: value else "" })
  }

  read(entries)
}

fn refusal(text: Str) -> Text {
  _ = legend_of(text) catch e { return e.text() }
  "accepted"
}

test "a sign means nothing until the legend gives it" {
  legend = legend_of(needed)
  expect legend.cycles == :single(8 * beats.ticks_per_beat)
  expect (legend.first_player, legend.second_player) == ("polos", "sangsih")
  expect legend.in_row.keys() == "12356".char_list()
  expect legend.together.is_empty() and legend.high.is_empty() and legend.overline.is_empty()
}

test "one dot can serve as a rest and for both octaves" {
  legend = legend_of("{needed}rest=. 0\nhigh=. '\nlow=.\ngongs=G")
  expect legend.in_row.get('.') == :rest and legend.in_row.get('0') == :rest
  expect legend.in_row.get('G') == :gong
  expect legend.high == ".'".char_list() and legend.low == ".".char_list()
}

test "the list of notes that may sound together can take several lines" {
  together = legend_of("{needed}together=1+5 6v+3\ntogether=1^+1").together
  expect together.map(chord => "{chord.one.text()} {chord.other.text()}") == ["1 5", "6v 3", "1^ 1"]
}

expect refusal("") == `the legend needs a line such as "cycle = 8"`
expect refusal("cycle=8") == `the legend needs a line such as "pair = polos sangsih"`
expect refusal("cycle=8\npair=a b") == `the legend needs a line such as "notes = 1 2 3 5 6"`
expect refusal("cycle=1/3").starts_with("1:1: the cycle must be a number of beats")
expect refusal("cycle=8\npair={each("a", "a a", "a b c")}").starts_with("2:1: the pair must name")
expect refusal("cycle=8\npair=a b\nnotes=1 x").starts_with("3:1: a note is a number")
expect refusal("{needed}tempo=90").starts_with(`4:1: a legend has no "tempo". It can have: title`)
expect refusal("{needed}tempo=90").ends_with("low, overline")
expect refusal("{needed}section=a\ntempo=90").ends_with("low, overline, section, order")
expect refusal("{needed}order=a\norder=a") == `5:1: the legend gives "order" twice`
expect refusal("section=a 4\nsection=b 2\npair=a b\nnotes=1") == "accepted"
expect refusal("section=a 4\ncycle=0").starts_with("2:1: the cycle must be a number of beats")
expect refusal("{needed}cycle=4") == `4:1: the legend gives "cycle" twice`
expect refusal("{needed}rest=.\nhold=.") == `5:1: "." already has a meaning in the legend`
expect refusal("{needed}low=.\noverline=.") == `5:1: "." already has a meaning in the legend`
expect refusal("{needed}rest=..") == `4:1: ".." isn't one sign. Put spaces between signs`
expect refusal("{needed}rest={each(":", "\u{307}", "・")}").ends_with("can't be used as a sign")
expect refusal("{needed}high=0") == "4:1: a number can't be a dot or an overline"

test "the list has to stand above the first section, even if it's empty" {
  expect refusal("together=1+5\n{needed}together=3+6\nsection=a\nrest=.") == "accepted"
  expect refusal("together=1+5\nsection=a\n{needed}together={each("3+6", "")}\nsection=b")
    .starts_with(`6:1: a "together" line serves every section`)
}

test "a chord has to be two of the legend's notes" {
  chord = each("1", "1+4", "1+5,", "1+2+3", "1+.", "+")
  expect refusal("{needed}rest=.\ntogether={chord}")
    == "5:1: \"{chord}\" isn't two of the legend's notes, such as 1+5 or 6v+2^"
}
