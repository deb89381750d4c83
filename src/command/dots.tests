// Which note a dot goes to, and when it's refused as being in doubt.
import server/scenarios { CommandResult, run_command }
import ./tool { common_legend, refused, run_score, with_tool }

test "a comment can't hide the dot on the next line" with scenarios {
  score = "cycle=1\npair=a b\nnotes=3 6\nlow=.\ntogether=6+3\nb: 3\n\na: 6 # low"
  with_tool(() => {
    expect run_command("--check", input: "{score}\n   .").stdout.contains("clash: 6v+3")
    expect run_command("--check", input: "{score}{each("\r", "\u{2028}")}   .")
      == refused("standard input:8:11: this line break isn't LF or CR LF")
  })
}

test "a commented-out row doesn't leave its dots to a neighbour" with scenarios {
  music = """
    together = 3+6^
    cycle = 2
    polos:    3 1
    {each("#sangsih: 5 .", "# softly")}
              .
    sangsih:  6 .
    """
  with_tool(() => {
    expect run_score("--check", music) == refused(
      "score.txt:13:11: this dot touches a comment's line, which may have parted it from its row. "
        + "If so, move the comment, or comment out the dot too. "
        + "If not, put a blank line between the dot and the comment"
    )
  })
}

test "a dot above an overline doesn't lower the other player's note" with scenarios {
  music = """
    together = 3+6
    cycle = 1
             ___
    polos:   1 3
               .
             ___
    sangsih: . 6
    """
  with_tool(() => {
    expect run_score("--check", music) == refused(
      "score.txt:13:12: this dot would lower the note above it, but may be meant for the one under "
        + "the overline. Put a blank line under a low dot, or move a high dot under the overlines"
    )
  })
}

test "dots that are in no doubt are read, and are printed so that they stay so" with scenarios {
  music = """
    cycle = 2
             ___
    polos:   6 .  # softly
             .    # low
             ___
    sangsih: . 1

             ___
    polos:   1 3
               .

             ___
    sangsih: . 6

    # the slow part

             ___
             .
    jublag:  1 - 2
    together = 3v+6
    """
  stdout = """
    Practice part for polos

    beat    1     2
            ___   ___
    polos:  6 .   1 3
            .       .

            ___
            .
    jublag: 1 -   2

    Timed notes

    part     note  beat   length  written at
    polos    6v    1      1/2     11:10
    polos    1     2      1/2     17:10
    polos    3v    2+1/2  1/2     17:12
    sangsih  1     1+1/2  1/2     14:12
    sangsih  6     2+1/2  1/2     21:12
    jublag   1^    1      1       27:10
    jublag   2     2      1       27:14

    Check of polos and sangsih: 0 holes, 0 clashes

    """
  with_tool(() => {
    expect run_score("--practice polos --notes --check", music) == CommandResult { stdout }
  })
}

test "a dot that's only high or only low is never in doubt" with scenarios {
  music = """
    cycle = 1
             ___
    polos:   1 3
               .
             ___
    sangsih: . 6
    # the slow part
             '
    jublag:  1
    """
  stdout = """
    Timed notes

    part     note  beat   length  written at
    polos    1     1      1/2     11:10
    polos    3v    1+1/2  1/2     11:12
    sangsih  6     1+1/2  1/2     14:12
    jublag   1^    1      1       17:10

    Check of polos and sangsih: 0 holes, 1 clash

    beat   length  polos at  sangsih at  what happens
    1+1/2  1/2     11:12     14:12       clash: 3v+6 isn't on your list

    """
  with_tool(() => {
    expect run_score("--notes --check", music, common_legend.replace("high = .", "high = '"))
      == CommandResult { exit_code: 1, stdout }
  })
}
