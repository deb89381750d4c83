import ./samples

fn combined(cycle: Str, music: [Str]) -> Text {
  section = samples.section_of(cycle, music)
  combine(section.first, section.second)
    .map(step => {
      notes = "{step.first?.text() else ""}/{step.second?.text() else ""}"
      "{if step.is_sounding { notes } else { "silence" }} for {beats.fraction(step.end - step.start)}"
    })
    .join(", ")
}

test "each player's notes fall into the other's gaps" {
  expect combined("3", ["a: 1 . 3", "b: . 2 5", "c: 6 6 6"]) == "1/ for 1, /2 for 1, 3/5 for 1"
}

test "a note lasts through holds and the partner's rests" {
  expect combined("4", ["a: 1 - . .", "   ___", "b: . . . . -"]) == "1/ for 2, silence for 2"
}

test "a stroke under a held note is part of the melody" {
  expect combined("2", ["a: 1 -", "   ___", "b: . 2 ."]) == "1/ for 1/2, /2 for 1+1/2"
}

test "a note that rings over the gong isn't struck again" {
  expect combined("2", ["a: - 1", "b: . ."]) == "/ for 1, 1/ for 1"
}
