import ./samples

fn notes_of(name: Str, music: [Str], cycle: Str = "2") -> List<Text> {
  by_part(samples.score_of(cycle, music))[name].map(note => {
    "{note.pitch.text()} at {beats.position(note.start)} for {beats.fraction(note.end - note.start)}"
  })
}

test "a note rings through its holds, and over the end of the cycle" {
  expect notes_of("a", ["   ___", "a: - 3 5 -", "b: . . ."], cycle: "3")
    == ["3 at 1+1/2 for 1/2", "5 at 2 for 2+1/2"]
}

test "a note doesn't ring over the end of the cycle if a rest has ended it" {
  expect notes_of("a", ["a: - 3 .", "b: . . ."], cycle: "3") == ["3 at 2 for 1"]
}

const held = "section = x\na: - 1\nb: . .\nc: - 5"

test "a note rings over a repeat, and stops at the piece's end" {
  expect notes_of("a", [held, "order = x*2"]) == ["1 at 2 for 2", "1 at 4 for 1"]
}

test "a piece of one section doesn't loop, though a score with none does" {
  expect notes_of("a", [held]) == ["1 at 2 for 1"]
  expect notes_of("a", ["a: - 1", "b: . ."]) == ["1 at 2 for 2"]
}

test "a note doesn't ring through a section that leaves its part out" {
  expect notes_of("c", [held, "section = y 1", "a: 2", "b: .", "order = x y x"])
    == ["5 at 2 for 1", "5 at 5 for 1"]
}
