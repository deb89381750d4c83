import ./samples
import ./beats

// Returns the rows of the first section that's written.
fn listed(music: [Str]) -> List<Text> {
  score = samples.score_of("2", music)
  check(score)[0].map(row => {
    what = match row.finding.trouble {
      :hole => "hole"
      :clash(first, second) => "{first.text()}+{second.text()}"
    }

    when = match row.entrance {
      none => "always"
      some(:at_start) => "at the start"
      some(:after(section)) => "after {samples.section_name(score, section)}"
    }

    time = "from {beats.position(row.finding.start)} to {beats.position(row.finding.end)}"
    "{what} {time} {when}{if row.finding.times > 1 { ", {row.finding.times} times" } else { "" }}"
  })
}

const held = "section = x\na: - 1\nb: - ."

test "a piece begins in silence, and a repeat carries a note round" {
  expect listed([held]) == ["hole from 1 to 2 always"]
  expect listed([held, "order = x*999"]) == ["hole from 1 to 2 at the start"]
}

test "a join that's never played isn't checked" {
  clashing = "section = y\na: 1 2\nb: . 5"
  expect listed(["together = 1+1", held, clashing, "order = x y"]) == ["hole from 1 to 2 always"]
  expect listed(["together = 1+1", held, clashing, "order = y x"]) == ["2+5 from 1 to 2 always"]
}

test "entrances are listed as their sections are written, and not as they're played" {
  others = "section = z\na: 1 2\nb: . 5\nsection = y\na: 1 2\nb: . 5"
  expect listed([held, others, "order = x y x z x"])
    == ["hole from 1 to 2 at the start", "2+5 from 1 to 2 after z", "2+5 from 1 to 2 after y"]
}

test "a finding that's the same after every section is listed once" {
  others = "section = z\na: 1 2\nb: . 5\nsection = y\na: 3 2\nb: 5 -"
  expect listed([held, others, "order = y x z x"]) == ["2+5 from 1 to 2 always"]
}

test "a clash's row ends with the cycle, though the cycle loops" {
  expect listed(["a: 1 1", "b: 2 -"]) == ["1+2 from 1 to 3 always, 2 times"]
  expect listed(["   ___ ___", "a: - 1 1 1", "   ___ ___", "b: 2 . 2 2"])
    == ["1+2 from 1 to 1+1/2 always", "1+2 from 2 to 3 always, 2 times"]
}

test "a clash's row doesn't run over a note that's played alone, or a chord that's listed" {
  between = each(".", "5")
  expect listed(["   ___", "a: 1 - 1", "   ___", "b: 2 {between} 2", "together = 1+5"])
    == ["1+2 from 1 to 1+1/2 always", "1+2 from 2 to 3 always"]
}

test "a clash that a join makes longer has one whole row for each way of entering" {
  music = "section = x 4\na: - 1 1 3\nb: 2 2 2 5\nsection = y\na: 3 1\nb: . ."
  expect listed([music, "order = x y x"]) == [
    "1+2 from 1 to 4 after y, 3 times",
    "1+2 from 2 to 4 at the start, 2 times",
    "3+5 from 4 to 5 always",
  ]
}
