import ./samples

fn found(cycle: Str, music: [Str]) -> List<Text> {
  score = samples.score_of(cycle, music)
  section = samples.only_section(score)
  incidents(section.first, section.second, score.legend.together).map(incident => {
    what = match incident.trouble {
      :hole => "hole"
      :clash(first, second) => "{first.text()}+{second.text()}"
    }

    "{what} from {beats.position(incident.start)} to {beats.position(incident.end)}"
  })
}

test "players who fill each other's gaps have no incidents" {
  expect found("4", ["a: 1 . 2 -", "b: . 3 . .", "c: 6 6 6 6"]).is_empty()
}

test "a hole is one incident, and the slower part doesn't fill it" {
  expect found("4", ["a: 1 . - .", "b: . . . 3", "c: 6 6 6 6"]) == ["hole from 2 to 4"]
}

test "a hole that runs over the gong is found at both ends of the cycle" {
  expect found("3", ["a: . 1 .", "b: . . ."]) == ["hole from 1 to 2", "hole from 3 to 4"]
}

test "nothing may sound together unless it's listed, not even a unison or an octave" {
  expect found("3", ["a: 1 1 1", "b: 5 1 1\u{307}"])
    == ["1+5 from 1 to 2", "1+1 from 2 to 3", "1+1^ from 3 to 4"]
}

test "a listed chord is allowed either way round, and only in its own octaves" {
  expect found("3", ["a: 1 5 1", "b: 5 1 5\u{323}", "together = 1+5"]) == ["1+5v from 3 to 4"]
}

test "a note that's still ringing counts, even from the end of the cycle" {
  expect found("2", ["   ___", "a: . 2 .", "b: -   5"]) == ["2+5 from 1+1/2 to 2"]
}

test "a clash that's held is one incident, and one that's struck again is two" {
  expect found("3", ["a: 1 - -", "b: 2 - 2"]) == ["1+2 from 1 to 3", "1+2 from 3 to 4"]
}
