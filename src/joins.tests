import ./samples
import ./beats

// Returns the rows of the first section that's written.
fn listed(music: [Str]) -> List<Text> {
  score = samples.score_of("2", music)
  check(score)[0].map(row => {
    what = match row.finding.trouble {
      :hole => "hole"
      :clash(first, second) => "{first.text()}+{second.text()}"
    }

    when = match row.entrance {
      none => "always"
      some(:at_start) => "at the start"
      some(:after(section)) => "after {score.sections[section].name}"
    }

    "{what} from {beats.position(row.finding.start)} to {beats.position(row.finding.end)} {when}"
  })
}

const held = "section = x\na: - 1\nb: - ."

test "a piece begins in silence, and a repeat carries a note round" {
  expect listed([held]) == ["hole from 1 to 2 always"]
  expect listed([held, "order = x*999"]) == ["hole from 1 to 2 at the start"]
}

test "a join that's never played isn't checked" {
  clashing = "section = y\na: 1 2\nb: . 5\ntogether = 1+1"
  expect listed([held, clashing, "order = x y"]) == ["hole from 1 to 2 always"]
  expect listed([held, clashing, "order = y x"]) == ["2+5 from 1 to 2 always"]
}

test "entrances are listed as their sections are written, and not as they're played" {
  others = "section = z\na: 1 2\nb: . 5\nsection = y\na: 1 2\nb: . 5"
  expect listed([held, others, "order = x y x z x"])
    == ["hole from 1 to 2 at the start", "2+5 from 1 to 2 after z", "2+5 from 1 to 2 after y"]
}

test "a finding that's the same after every section is listed once" {
  others = "section = z\na: 1 2\nb: . 5\nsection = y\na: 3 2\nb: 5 -"
  expect listed([held, others, "order = y x z x"]) == ["2+5 from 1 to 2 always"]
}
