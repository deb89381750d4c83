// Scores that are refused, and some near misses that are accepted. Dots in doubt are in dots.tests.
import server/scenarios { CommandResult, run_command }
import ./tool { refused, run_score, study, with_tool }

test "a score that can't be read prints nothing but the reason" with scenarios {
  with_tool(() => {
    expect run_command("x") == refused(`"x": no such file or folder`)
    expect run_command("", input: "")
      == refused(`standard input: the legend needs a line such as "cycle = 8"`)

    scenarios.write_file("long.txt", "{study}jublag: 1")
    expect run_command("long.txt") == refused(
      "long.txt:23:1: jublag lasts 5 beats, but the cycle is 4 beats (line 23 has 4, line 26 has 1)"
    )
  })
}

test "a part that's too short is refused with the length of each of its rows" with scenarios {
  music = """
    cycle = 4

    polos:   1 .
    sangsih: . 2

             _
    polos:   3 .
    sangsih: . 5
    """
  with_tool(() => {
    expect run_score("", music) == refused(
      "score.txt:11:1: polos lasts 3+1/2 beats, but the cycle is 4 beats (line 11 has 2, line 15 has 1+1/2)"
    )
  })
}

test "a part that doesn't fill its section is refused" with scenarios {
  music = """
    together = 3+6
    cycle = 4

    section = pengawak
    polos:   1 . 3 . 5
    sangsih: . 2 . 5

    section = pengecet
    polos:   . 3 .
    sangsih: 1 . 2 .
    """
  with_tool(() => {
    expect run_score("--check", music) == refused(
      "score.txt:13:1: in section pengawak, polos lasts 5 beats, but the cycle is 4 beats"
    )
  })
}

test "an order that leaves out a section is refused" with scenarios {
  music = """
    together = 3+6
    cycle = 2
    order = pengawak*2

    section = pengawak
    polos:   1 .
    sangsih: . 2

    section = pengecet
    polos:   3 .
    sangsih: . 5
    """
  with_tool(() => {
    expect run_score("", music) == refused("score.txt:11:1: the order leaves out section pengecet")
  })
}

test "a together line in one section doesn't serve them all" with scenarios {
  music = """
    cycle = 2
    section = a
    together = 3+5
    polos:   1 3
    sangsih: . 5
    section = b
    polos:   3 1
    sangsih: 5 .
    """
  with_tool(() => {
    expect run_score("--check", music) == refused(
      `score.txt:11:1: a "together" line serves every section, so move it above the first "section" line`
    )
  })
}

test "a mistyped name doesn't lose a player's music" with scenarios {
  name = each("Jublag", "jub\u{200b}lag")
  music = """
    cycle = 2
    section = a
    polos:   1 .
    sangsih: . 2
    jublag:  1 -
    section = b
    polos:   3 .
    sangsih: . 5
    {name}:  3 -
    """
  with_tool(() => {
    expect run_score("--practice jublag", music) == refused(
      "score.txt:17:1: \"{name}\" differs from \"jublag\" on line 13 only in case, in invisible "
        + "characters or in how an accent is typed. "
        + "Copy one name over the other, or give each part a name of its own"
    )
  })
}

test "of two mistakes, a mistyped name is reported before a stray dot that's above it"
    with scenarios {
  music = """
    cycle = 2

               .
    polos:   1 .
    sangsih: . 2
    jublag:  1
    Jublag:  2
    """
  with_tool(() => {
    expect run_score("--check", music) == refused(
      `score.txt:15:1: "Jublag" differs from "jublag" on line 14 only in case, in invisible `
        + "characters or in how an accent is typed. "
        + "Copy one name over the other, or give each part a name of its own"
    )
  })
}

test "a # in a section's name doesn't cut the order short" with scenarios {
  music = """
    together = 3+6
    cycle = 2
    order = y x#1*2 y
    section = x#1
    polos:   1 5
    sangsih: . .
    section = y
    polos:   - 1
    sangsih: 6 .
    """
  with_tool(() => {
    expect run_score("--check", music) == refused(
      `score.txt:11:1: this line has a "#" with no space or tab right before it. `
        + `Take the "#" out, or put a space before it to begin a comment`
    )
  })
}

test "a # after a space begins a comment, and names that differ are different parts"
    with scenarios {
  music = """
    title = Study#2
    together = 3+6 # not 5+6
    section = x1 #first
    polos:   1 5
    sangsih: . .
    jublag1: 1 -
    section = y
    polos:   - 1
    sangsih: 6 .
    jublag2: 3 -
    cycle = 2
    order = y x1*2 y # see #4
    """
  stdout = """
    Check of polos and sangsih: 0 holes, 1 clash

    section  beat  length  polos at  sangsih at  when      what happens
    y        1     1       16:10     17:10       after x1  clash: 5+6 isn't on your list

    """
  with_tool(() => expect run_score("--check", music) == CommandResult { exit_code: 1, stdout })
}
