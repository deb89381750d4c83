// What --notes lists.
import server/scenarios { CommandResult, run_command }
import ./tool { run_score, tiny, with_tool }

test "the notes are listed as the composer's own legend has them" with scenarios {
  listed = """
    Timed notes

    part    note  beat  length  written at
    lanang  1^    1     1/2     10:9
    lanang  2     2     1       10:13
    wadon   3     2     2       11:11

    """
  with_tool(() => {
    expect run_command("--notes tiny.txt") == CommandResult { stdout: listed }
    expect run_command(each("--notes", "--notes -"), input: tiny)
      == CommandResult { stdout: listed }
  })
}

test "the notes are listed through the whole piece, as it's played" with scenarios {
  music = """
    together = 3+6
    order = a*2 b a

    section = a 2
    polos:   - 3
    sangsih: 6 .
             .
    jublag:  - 5

    section = b 1+1/2
             _
    polos:   - 1
             _
    sangsih: . 2
               _
    gong:    . G
    """
  stdout = """
    Timed notes

    part     note  beat   length  written at
    polos    3     2      2       13:12
    polos    3     4      1+1/2   13:12
    polos    1     5+1/2  2       20:12
    polos    3     7+1/2  1       13:12
    sangsih  6v    1      1       14:10
    sangsih  6v    3      1       14:10
    sangsih  2     5+1/2  1       22:12
    sangsih  6v    6+1/2  1       14:10
    jublag   5     2      2       16:12
    jublag   5     4      1       16:12
    jublag   5     7+1/2  1       16:12
    gong     G     6      1/2     24:12

    """
  with_tool(() => {
    expect run_score("--notes", music) == CommandResult { stdout }
  })
}
