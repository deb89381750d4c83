import ./samples

fn notes_of(name: Str, music: [Str]) -> List<Text> {
  by_part(samples.score_of("2", music))[name].map(note => {
    "{note.pitch.text()} at {beats.position(note.start)} for {beats.fraction(note.end - note.start)}"
  })
}

const held = "section = x\na: - 1\nb: . .\nc: - 5"

test "a note rings over a repeat, and stops at the piece's end" {
  expect notes_of("a", [held, "order = x*2"]) == ["1 at 2 for 2", "1 at 4 for 1"]
}

test "a piece of one section doesn't loop, though a score with none does" {
  expect notes_of("a", [held]) == ["1 at 2 for 1"]
  expect notes_of("a", ["a: - 1", "b: . ."]) == ["1 at 2 for 2"]
}

test "a note doesn't ring through a section that leaves its part out" {
  expect notes_of("c", [held, "section = y 1", "a: 2", "b: .", "order = x y x"])
    == ["5 at 2 for 1", "5 at 5 for 1"]
}
