fn described(text: Str) -> Text {
  lines = read(text) catch e { return e.text() }
  lines
    .map(line => match line {
      :blank => "blank"
      :comment => "comment"
      :entry(entry) => "{entry.key} is {entry.value}"
      :row(name, glyphs) => "{name} has {listed(glyphs)}"
      :stacked(glyphs) => "stacked {listed(glyphs)}"
    })
    .join("; ")
}

fn listed(glyphs: [Glyph]) -> Text {
  glyphs.map(each => "{each.char}{"*".repeat(each.marks.size)}@{each.place.column}").join(" ")
}

test described {
  "cycle = 8  # beats"       => "cycle is 8"
  "cycle = 8\t## see#4"      => "cycle is 8"
  "title = Study#2"          => "title is Study#2"
  "a: 1#x = 2\n   .#x = 2"   => "a has 1@4; stacked .@4"
  "title = Study #2: Rain"   => "title is Study #2: Rain"
  "  \n# title = none\n"     => "blank; comment"
  "\u{feff}a: 1 .\r\n   .\t" => "a has 1@4 .@6; stacked .@4"
  "a:12 # 3"                 => "a has 1@3 2@4"
  "a: 1\u{307}\u{305} 2"     => "a has 1**@4 2@6"
  "gende\u{300}r:\u{a0}1"    => "gende\u{300}r has 1@9"
  "鉦: 1"                    => "鉦 has 1@5"
  "a: 1 \u{307}"             => "1:5: this combining mark isn't on a sign"
  "\u{323}"                  => "1:1: this combining mark isn't on a sign"
  "a:\t1"                    => "1:3: a tab has no fixed width. Line up with spaces"
  "\na b: 1"                 => "2:1: a part's name must be one word"
  ": 1"                      => "stacked :@1 1@3"
  ". : ."                    => "stacked .@1 :@3 .@5"
  "  =="                     => "stacked =@3 =@4"
  "# one\rtwo"               => "1:6: this line break isn't LF or CR LF"
  "\u{c}\n# \u{200f}x\r\r\n" => "blank; comment"
  "title = \u{1b}[2J"        => "1:9: this line has a control character"
}

expect described("\n{each("section = x#1", "bar=#", "cycle = 8# beats", "cycle = 8\u{a0}# beats")}")
  .starts_with(`2:1: this line has a "#" with no space or tab right before it`)

// This is "gendèr" as Latin-1 has it.
expect read(concat(["a: 1\ngend", [0xe8], "r: 2"])) fails mistake.Mistake {
  place: some(Place { line: 2, column: 5 }),
  ..,
}
