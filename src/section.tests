import ./samples { refusal, timed_notes }

test "rows with the same name follow one another, and the pair comes first" {
  expect timed_notes("2", ["c: 5", "b: 1", "a: 2", "", "a: 3", "b: .", "c: 6"])
    == "a: 2@1 3@2; b: 1@1; c: 5@1 6@2"
}

test "octave dots take up no time" {
  expect timed_notes("3", ["   .", "a: 1 2", "     .", "b: . . ."])
    == "2:1: a lasts 2 beats, but the cycle is 3 beats"
}

test "the slower part and the gongs have to fill the cycle too" {
  expect timed_notes("1", ["a: 1", "b: .", "g: P G"])
    == "3:1: g lasts 2 beats, but the cycle is 1 beat"
  expect timed_notes("2", ["a: 1 2", "b: . .", "c: 1", "c: 2\u{305}"])
    == "3:1: c lasts 1+1/2 beats, but the cycle is 2 beats (line 3 has 1, line 4 has 1/2)"
}

expect refusal(["a: 1"]) == `the pair names b, but no row begins with "b:"`
expect refusal(["a: 1", "b:"]) == "2:1: b lasts 0 beats, but the cycle is 1 beat"
expect refusal(["a: -"]) == "1:1: a has nothing but holds"
