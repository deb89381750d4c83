import ./samples

// Writes each section's name, cycle and lines, and then the order's words and what they mean.
fn described(typed: [Str]) -> Text {
  page = lines.read(typed.join("\n"))
  legend = legend.read(lines.entries(page + lines.read(samples.signs_legend)))
  found = read(page, legend) catch e { return e.text() }
  match found {
    :looped(cycle) => "a loop of {beats.fraction(cycle)}"
    :piece(outlines, played) => described_piece(outlines, played)
  }
}

fn described_piece(outlines: [Outline], played: Order) -> Text {
  sections = outlines
    .map(each => "{each.name} {beats.fraction(each.cycle)} on {each.start + 1}-{each.end}")
    .join(", ")
  runs = played.runs.map(run => "{run.section}x{run.count}").join(" ")
  "{sections}; {played.words}; {runs}"
}

test "a score with no section lines loops, with the legend's cycle" {
  expect described(["a: 1", "cycle = 4", "b: 2"]) == "a loop of 4"
}

test "a section runs to the next one, and has its own cycle or the legend's" {
  expect described(["", "section = x", "a: 1", "cycle = 4", "section = y\t7 + 1/2 # odd", "a: 2"])
    == "x 4 on 2-4, y 7+1/2 on 5-6; x y; 0x1 1x1"
}

test "the order may stand anywhere, and keeps its words as they're typed" {
  expect described(["section = x 1", "order =  y*999   x*1 y\u{a0}x*02", "section = y 2"])
    == "x 1 on 1-2, y 2 on 3-3; y*999 x*1 y x*02; 1x999 0x1 1x1 0x2"
}

expect described(["section = "]) == "1:1: a section needs a name"
expect described(["section = x*2 4"]) == `1:1: section x*2 can't have a "*" in its name`
expect described(["section = x 1", "section = y"]).starts_with("2:1: section y needs a cycle")
expect described(["section = x 1", "section = x 2"]) == "2:1: two sections are named x"
expect described(["", "c: 1", "section = x 1"]) == "2:1: this row is above the first section, x"

test "only a cycle may follow a section's name" {
  more = each("y", "0", "1/3", "4 4", "4294967297")
  expect described(["cycle = 4", "section = x {more}"])
    .starts_with("2:1: section x has \"{more}\" after its one-word name, but the cycle must be")
}

fn ordered(words: Str) -> Text {
  described(["section = x 1", "section = y 2", "order = {words}"])
}

expect ordered("x y z*2") == `3:1: the order has "z*2", which names no section`
expect ordered("x * 2 y") == `3:1: the order has "*", which names no section`
expect ordered("x*2 x") == "3:1: the order leaves out section y"
expect ordered("") == "3:1: the order leaves out section x"

expect described(["cycle = 1", "order = x"])
  == `2:1: the order is "x", but the score has no sections`

test "a count is a number from 1 to 999" {
  count = each("", "0", "1000", "-1", "+2", "2*2", "1/2", "two", "99999999999999999999")
  expect ordered("x y*{count}")
    == "3:1: the order has \"y*{count}\", but a count is a number from 1 to 999"
}

test "a piece may be as long as a cycle, and no longer" {
  too_long = "makes the piece longer than 4294967296 beats"
  expect described(["section = x 2147483648", "order = x*2"]).ends_with("0x2")
  expect described(["section = x 4294967296", "order = x*999"]) == "2:1: section x {too_long}"
  expect described(["section = x 4294967296", "section = y 1/1073741824"])
    == "2:1: section y {too_long}"
}
