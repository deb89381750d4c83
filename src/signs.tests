import ./samples

fn gathered(music: Str) -> Text {
  (lines, legend) = samples.page(music)
  samples.described(read(lines, legend)) catch e { e.text() }
}

test gathered {
  "a: 1. | - G"                 => "1 . - G"
  "a: 1\u{307} 6\u{323}\u{323}" => "1^ 6vv"
  "a: 1\u{305}.\u{304}-\u{33f}" => "1/ ./ -//"
  "a: 1\u{305}\u{307}\u{305}"   => "1^//"
  "a: 1 4"                      => `1:6: the legend has no note, rest, hold, gong or bar "4"`
  "a: 1\u{301}"                 => "1:4: the mark U+0301 is neither an octave dot nor an overline"
}

expect gathered("a: {each(".", "-", "G", "|")}{each("\u{307}", "\u{323}")}")
  == "1:4: only a note can have an octave dot"

test "a combining overline on a bar line is refused, even between two that are on notes" {
  mark = each("\u{305}", "\u{304}", "\u{33f}")
  refusal = "a bar line takes no time, so it can't have an overline"
  expect gathered("a: 1 |{mark} 2") == "1:6: {refusal}"
  expect gathered("a: 1{mark}|{mark}2{mark}") == "1:5: {refusal}"
}
