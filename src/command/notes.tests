// What --notes lists.
import server/scenarios { CommandResult, run_command }
import ./tool { common_legend, run_score, tiny, with_tool }

test "the notes are listed as the composer's own legend has them" with scenarios {
  listed = """
    Timed notes

    part    note  beat  length  written at
    lanang  1^    1     1/2     10:9
    lanang  2     2     1       10:13
    wadon   3     2     2       11:11

    """
  with_tool(() => {
    expect run_command("--notes tiny.txt") == CommandResult { stdout: listed }
    expect run_command(each("--notes", "--notes -"), input: tiny)
      == CommandResult { stdout: listed }
  })
}

test "the notes are listed through the whole piece, as it's played" with scenarios {
  music = """
    together = 3+6
    order = a*2 b a

    section = a 2
    polos:   - 3
    sangsih: 6 .
             .
    jublag:  - 5

    section = b 1+1/2
             _
    polos:   - 1
             _
    sangsih: . 2
               _
    gong:    . G
    """
  stdout = """
    Timed notes

    part     note  beat   length  written at
    polos    3     2      2       13:12
    polos    3     4      1+1/2   13:12
    polos    1     5+1/2  2       20:12
    polos    3     7+1/2  1       13:12
    sangsih  6v    1      1       14:10
    sangsih  6v    3      1       14:10
    sangsih  2     5+1/2  1       22:12
    sangsih  6v    6+1/2  1       14:10
    jublag   5     2      2       16:12
    jublag   5     4      1       16:12
    jublag   5     7+1/2  1       16:12
    gong     G     6      1/2     24:12

    """
  with_tool(() => {
    expect run_score("--notes", music) == CommandResult { stdout }
  })
}

test "with no sections, a hold at the start carries on from the cycle's end" with scenarios {
  music = """
    cycle = 4

    polos:   - 1 . 3
    sangsih: 5 . . .
    jublag:  - - 6 -
    """
  stdout = """
    Timed notes

    part     note  beat  length  written at
    polos    1     2     1       11:12
    polos    3     4     2       11:16
    sangsih  5     1     1       12:10
    jublag   6     3     4       13:14

    Check of polos and sangsih: 1 hole, 1 clash

    beat  length  polos at  sangsih at  what happens
    1     1       11:10     12:10       clash: 3+5 isn't on your list
    3     1       11:14     12:14       hole: neither player sounds

    """
  with_tool(() => {
    expect run_command("--notes --check", input: "{common_legend}\n{music}\n")
      == CommandResult { exit_code: 1, stdout }
  })
}

test "in a piece of one section, a hold at the start is silent" with scenarios {
  music = """
    cycle = 4
    section = a
    polos:   - 1 . 3
    sangsih: 5 . . .
    jublag:  - - 6 -
    """
  stdout = """
    Timed notes

    part     note  beat  length  written at
    polos    1     2     1       11:12
    polos    3     4     1       11:16
    sangsih  5     1     1       12:10
    jublag   6     3     2       13:14

    Check of polos and sangsih: 1 hole, 0 clashes

    section  beat  length  polos at  sangsih at  when    what happens
    a        3     1       11:14     12:14       always  hole: neither player sounds

    """
  with_tool(() => {
    expect run_score("--notes --check", music) == CommandResult { exit_code: 1, stdout }
  })
}
