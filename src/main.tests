// These tests run the real main on a simulated machine.
import server/scenarios { CommandResult, run_command, start_command }

const study: Str = embed "../examples/study.txt"

const tiny = """
  cycle = 2
  notes = 1 2 3
  rest = 0
  hold = ~
  high = '
  overline = -
  pair = lanang wadon
          ---
          '
  lanang: 1 0 2
  wadon:  ~ 3
  """

fn with_tool(scene: fn()) {
  scenarios.run(main, autostart: false, files: [("study.txt", study), ("tiny.txt", tiny)], scene)
}

test "the notes are listed as the composer's own legend has them" with scenarios {
  listed = """
    Timed notes

    part    note  beat  length  written at
    lanang  1^    1     1/2     10:9
    lanang  2     2     1       10:13
    wadon   3     2     2       11:11

    """
  with_tool(() => {
    expect run_command("--notes tiny.txt") == CommandResult { stdout: listed }
    expect run_command(each("--notes", "--notes -"), input: tiny)
      == CommandResult { stdout: listed }
  })
}

const study_check = """
  Check of polos and sangsih: 1 hole, 1 clash

  beat   length  polos at  sangsih at  what happens
  4+1/4  1/4     16:42     21:42       hole: neither player sounds
  4+1/2  1/2     16:44     21:44       clash: 3+5 isn't on your list

  """

test "the check exits with 1 only if it finds something" with scenarios {
  with_tool(() => {
    expect run_command("--check study.txt") == CommandResult { exit_code: 1, stdout: study_check }
    expect run_command("--check", input: "{tiny}\ntogether = 1^+3 3+2")
      == CommandResult { stdout: "Check of lanang and wadon: 0 holes, 0 clashes\n" }
  })
}

test "a practice part is drawn above the slower part and the gongs" with scenarios {
  sheet = """
    Small study

    Practice part for sangsih

    beat     1         2
             _______   _______
             _______   _______
    sangsih: . 1 2 .   1 2 . 1
    jublag:  6         -
             .

    gong:    .         P

    beat     3         4
             _______   _____
             _______   ___
             .     .
    sangsih: 1 . 6 1   . . 5
    jublag:  3         -
    gong:    .         G

    """
  with_tool(() => {
    expect run_command("--practice sangsih --width 30 study.txt") == CommandResult { stdout: sheet }
    expect run_command("--practice jublag study.txt").stdout.count("jublag:") == 1
    expect run_command("--practice ugal tiny.txt")
      == refused(`tiny.txt: there's no part "ugal". The parts are lanang, wadon`)
  })
}

const study_melody = """
  Small study

  Combined melody
  p polos, s sangsih, + both, - still ringing, ? hole, ! clash

  beat    1         2         3         4
          _______   _______   _______   _____
          _______   _______   _______   ___
  melody: 6 1 2 6   1 2 6 1   3 5 6 3   5 . 3
          .     .       .

                              .     .
  with                        1     1       5
  player  p + s p   + s p +   + p s +   p   +
  check                                   ? !
  jublag: 6         -         3         -
          .

  gong:   .         P         .         G

  """

test "the melody shows who plays each note, and where the findings are" with scenarios {
  with_tool(() => {
    expect run_command("--melody study.txt") == CommandResult { stdout: study_melody }
    expect run_command("--melody", input: tiny.replace("wadon", "lalah")).stdout
      .contains("a lanang, b lalah, + both, ~ still ringing")
  })
}

test "with no options, it prints the melody, both practice parts and the check" with scenarios {
  with_tool(() => {
    parts = run_command("--practice polos --practice sangsih study.txt").stdout
    stdout = "{study_melody}{parts.trim_prefix("Small study\n")}\n{study_check}"
    expect run_command("study.txt") == CommandResult { exit_code: 1, stdout }
  })
}

fn refused(message: Str) -> CommandResult {
  CommandResult { exit_code: 2, stderr: "kotekan: {message}\n" }
}

test "a score that can't be read prints nothing but the reason" with scenarios {
  with_tool(() => {
    expect run_command("x") == refused(`"x": no such file or folder`)
    expect run_command("", input: "")
      == refused(`standard input: the legend needs a line such as "cycle = 8"`)

    scenarios.write_file("long.txt", "{study}jublag: 1")
    expect run_command("long.txt") == refused(
      "long.txt:23:1: jublag lasts 5 beats, but the cycle is 4 beats (line 23 has 4, line 26 has 1)"
    )
  })
}

test "a comment can't hide the dot on the next line" with scenarios {
  score = "cycle=1\npair=a b\nnotes=3 6\nlow=.\ntogether=6+3\nb: 3\n\na: 6 # low"
  with_tool(() => {
    expect run_command("--check", input: "{score}\n   .").stdout.contains("clash: 6v+3")
    expect run_command("--check", input: "{score}{each("\r", "\u{2028}")}   .")
      == refused("standard input:8:11: this line break isn't LF or CR LF")
  })
}

test "a wrong option is refused" with scenarios {
  with_tool(() => {
    result = run_command("study.txt {each("--tempo", "--width 0", "--practice")}")
    expect result.exit_code == 2 and result.stdout == ""
  })
}

test "a reader that goes away ends the tool with 141" with scenarios {
  with_tool(() => {
    process = start_command("--notes study.txt")
    process.close_output()
    expect process.wait_for_exit(1m) == 141
  })
}

// This takes eight lines, so the music that `run_score` puts after it begins on line 9.
const common_legend = """
  notes = 1 2 3 5 6
  gongs = G P
  rest = .
  hold = -
  high = .
  low = .
  overline = _
  pair = polos sangsih
  """

fn run_score(options: Str, music: Str, legend: Str = common_legend) -> CommandResult {
  scenarios.write_file("score.txt", "{legend}\n{music}\n")
  run_command("score.txt {options}")
}

test "a part that doesn't fill its section is refused" with scenarios {
  music = """
    together = 3+6
    cycle = 4

    section = pengawak
    polos:   1 . 3 . 5
    sangsih: . 2 . 5

    section = pengecet
    polos:   . 3 .
    sangsih: 1 . 2 .
    """
  with_tool(() => {
    expect run_score("--check", music) == refused(
      "score.txt:13:1: in section pengawak, polos lasts 5 beats, but the cycle is 4 beats"
    )
  })
}

test "an order that leaves out a section is refused" with scenarios {
  music = """
    together = 3+6
    cycle = 2
    order = pengawak*2

    section = pengawak
    polos:   1 .
    sangsih: . 2

    section = pengecet
    polos:   3 .
    sangsih: . 5
    """
  with_tool(() => {
    expect run_score("", music) == refused("score.txt:11:1: the order leaves out section pengecet")
  })
}

test "the notes are listed through the whole piece, as it's played" with scenarios {
  music = """
    together = 3+6
    order = a*2 b a

    section = a 2
    polos:   - 3
    sangsih: 6 .
             .
    jublag:  - 5

    section = b 1+1/2
             _
    polos:   - 1
             _
    sangsih: . 2
               _
    gong:    . G
    """
  stdout = """
    Timed notes

    part     note  beat   length  written at
    polos    3     2      2       13:12
    polos    3     4      1+1/2   13:12
    polos    1     5+1/2  2       20:12
    polos    3     7+1/2  1       13:12
    sangsih  6v    1      1       14:10
    sangsih  6v    3      1       14:10
    sangsih  2     5+1/2  1       22:12
    sangsih  6v    6+1/2  1       14:10
    jublag   5     2      2       16:12
    jublag   5     4      1       16:12
    jublag   5     7+1/2  1       16:12
    gong     G     6      1/2     24:12

    """
  with_tool(() => {
    expect run_score("--notes", music) == CommandResult { stdout }
  })
}

test "the check says which way of entering a section gives a finding" with scenarios {
  music = """
    together = 3+6
    cycle = 4
    order = pengawak*2 pengecet*3 pengawak

    section = pengawak
    polos:   - 1 . 3
    sangsih: . . 2 .

    section = pengecet 2
             ___ ___
    polos:   - 5 . 5
             ___ ___
    sangsih: 6 . . .
    """
  stdout = """
    Check of polos and sangsih: 2 holes, 1 clash

    section   beat  length  polos at  sangsih at  when            what happens
    pengawak  1     1       14:10     15:10       at the start    hole: neither player sounds
    pengecet  1     1/2     19:10     21:10       after pengecet  clash: 5+6 isn't on your list
    pengecet  2     1/2     19:14     21:14       always          hole: neither player sounds

    """
  with_tool(() => {
    expect run_score("--check", music) == CommandResult { exit_code: 1, stdout }
  })
}

test "a hole that's longer after one section than another is listed for each" with scenarios {
  music = """
    together = 3+6
    order = b a b c*999 b
    section = a 2
    polos:   1 .
    sangsih: . .
    section = b 3
    polos:   - - 1
    sangsih: - . .
    section = c 2
    polos:   2 .
    sangsih: . 5
    """
  stdout = """
    Check of polos and sangsih: 4 holes, 0 clashes

    section  beat  length  polos at  sangsih at  when          what happens
    a        2     1       12:12     13:12       always        hole: neither player sounds
    b        1     2       15:10     16:10       at the start  hole: neither player sounds
    b        1     2       15:10     16:10       after a       hole: neither player sounds
    b        2     1       15:12     16:12       after c       hole: neither player sounds

    """
  with_tool(() => {
    expect run_score("--check", music) == CommandResult { exit_code: 1, stdout }
  })
}

test "a note that's held into the next section may sound with one on the list" with scenarios {
  music = """
    together = 3+6

    section = a 2
    polos:   1 3
    sangsih: . .

    section = b 2+1/2
                 _
    polos:   - . 5
                 _
    sangsih: 6 2 .
    """
  stdout = """
    Check of polos and sangsih: 0 holes, 0 clashes

    """
  with_tool(() => {
    expect run_score("--check", music) == CommandResult { stdout }
  })
}

test "each section is drawn once, as a score of its own would be" with scenarios {
  music = """
    together = 3+6
    cycle = 4
    order = pengawak*2   pengecet*4

    section = pengawak
    polos:   1 . 3 5
    sangsih: . 2 6 .
    jublag:  1 - 3 -
    gong:    . P . G

    section = pengecet 2
             ___ ___
    polos:   6 . . 3
             .
             ___ ___
    sangsih: . 1 . .
    gong:    .   G
    """
  stdout = """
    Gilak

    Combined melody
    p polos, s sangsih, + both, - still ringing, ? hole, ! clash
    Order: pengawak*2 pengecet*4

    Section pengawak

    beat    1   2   3   4
    melody: 1   2   3   5
    with            6
    player  p   s   +   p
    jublag: 1   -   3   -
    gong:   .   P   .   G

    Section pengecet

    beat    1     2
            ___   ___
    melody: 6 1   . 3
            .

    player  p s     p
    check         ?
    gong:   .     G

    Practice part for polos
    Order: pengawak*2 pengecet*4

    Section pengawak

    beat    1   2   3   4
    polos:  1   .   3   5
    jublag: 1   -   3   -
    gong:   .   P   .   G

    Section pengecet

    beat   1     2
           ___   ___
    polos: 6 .   . 3
           .

    gong:  .     G

    Practice part for sangsih
    Order: pengawak*2 pengecet*4

    Section pengawak

    beat     1   2   3   4
    sangsih: .   2   6   .
    jublag:  1   -   3   -
    gong:    .   P   .   G

    Section pengecet

    beat     1     2
             ___   ___
    sangsih: . 1   . .
    gong:    .     G

    Check of polos and sangsih: 1 hole, 0 clashes

    section   beat  length  polos at  sangsih at  when    what happens
    pengecet  2     1/2     22:14     25:14       always  hole: neither player sounds

    """
  with_tool(() => {
    expect run_command("", input: "title = Gilak\n{common_legend}\n{music}")
      == CommandResult { exit_code: 1, stdout }
  })
}

test "a part that's left out of a section is tacet there" with scenarios {
  music = """
    together = 3+6
    cycle = 2

    section = a
    polos:   - 1
    sangsih: . .

    section = b
    polos:   - 2
    sangsih: . .
    jublag:  - 3
    """
  stdout = """
    Combined melody
    p polos, s sangsih, + both, - still ringing, ? hole, ! clash
    Order: a b

    Section a

    beat    1   2
    melody: .   1
    player      p
    check   ?

    Section b

    beat    1   2
    melody: -   2
    player      p
    jublag: -   3

    Practice part for jublag
    Order: a b

    Section a

    tacet

    Section b

    beat    1   2
    jublag: -   3

    """
  with_tool(() => {
    expect run_score("--melody --practice jublag", music) == CommandResult { stdout }
  })
}

test "a piece may begin in silence, though its legend has no rest" with scenarios {
  piece = "pair = a b\nnotes = 1\nhold = -\nsection = x 2\na: - 1\nb: - 1"
  with_tool(() => expect run_command("--melody", input: piece).stdout.contains("melody: .   1\n"))
}

test "eight strokes of one clash are one row" with scenarios {
  music = """
    together = 3+6
    cycle = 3

             _______ _______ ___
             _______ _______
    polos:   3 3 3 3 3 3 3 3 1 .
             _______ _______ ___
             _______ _______
    sangsih: 5 5 5 5 5 5 5 5 . 2
    """
  stdout = """
    Check of polos and sangsih: 0 holes, 1 clash

    beat  length  polos at  sangsih at  what happens
    1     2       14:10     17:10       clash: 3+5 isn't on your list (8 times)

    """
  with_tool(() => {
    expect run_score("--check", music) == CommandResult { exit_code: 1, stdout }
  })
}

test "a clash is counted each time that one player strikes it while the other holds"
    with scenarios {
  music = """
    together = 3+6
    cycle = 4

    polos:   1 5 - -
               _________
                   ___
    sangsih: . 6 6 - 6 6 .
    """
  stdout = """
    Check of polos and sangsih: 0 holes, 1 clash

    beat  length  polos at  sangsih at  what happens
    2     2       12:12     15:12       clash: 5+6 isn't on your list (4 times)

    """
  with_tool(() => {
    expect run_score("--check", music) == CommandResult { exit_code: 1, stdout }
  })
}

test "a clash is another one if the players swap notes, or an octave changes" with scenarios {
  music = """
    together = 3+6
    cycle = 8

    polos:   3 3 5 5 5 3 3 3

                       . .
    sangsih: 5 5 3 3 3 5 5 5
    """
  stdout = """
    Check of polos and sangsih: 0 holes, 4 clashes

    beat  length  polos at  sangsih at  what happens
    1     2       12:10     15:10       clash: 3+5 isn't on your list (2 times)
    3     3       12:14     15:14       clash: 5+3 isn't on your list (3 times)
    6     2       12:20     15:20       clash: 3+5^ isn't on your list (2 times)
    8     1       12:24     15:24       clash: 3+5 isn't on your list

    """
  with_tool(() => {
    expect run_score("--check", music) == CommandResult { exit_code: 1, stdout }
  })
}

test "a hole or another clash ends a clash's row" with scenarios {
  music = """
    together = 3+6
    cycle = 8

    polos:   2 2 . . 2 1 2 2
    sangsih: 3 - . . 3 5 3 3
    """
  stdout = """
    Check of polos and sangsih: 1 hole, 4 clashes

    beat  length  polos at  sangsih at  what happens
    1     2       12:10     13:10       clash: 2+3 isn't on your list (2 times)
    3     2       12:14     13:14       hole: neither player sounds
    5     1       12:18     13:18       clash: 2+3 isn't on your list
    6     1       12:20     13:20       clash: 1+5 isn't on your list
    7     2       12:22     13:22       clash: 2+3 isn't on your list (2 times)

    """
  with_tool(() => {
    expect run_score("--check", music) == CommandResult { exit_code: 1, stdout }
  })
}

test "a clash's row ends with its section" with scenarios {
  music = """
    together = 3+6
    cycle = 4
    order = a*2 b*3

    section = a
    polos:   1 . 2 2
    sangsih: . 6 3 3

    section = b 3
    polos:   2 2 2
    sangsih: 3 - -
    """
  stdout = """
    Check of polos and sangsih: 0 holes, 2 clashes

    section  beat  length  polos at  sangsih at  when    what happens
    a        3     2       14:14     15:14       always  clash: 2+3 isn't on your list (2 times)
    b        1     3       18:10     19:10       always  clash: 2+3 isn't on your list (3 times)

    """
  with_tool(() => {
    expect run_score("--check", music) == CommandResult { exit_code: 1, stdout }
  })
}

test "a clash that keeps coming after just one join is one row for that join" with scenarios {
  music = """
    together = 3+6
    cycle = 4
    order = a b*2

    section = a
    polos:   1 . 3 5
    sangsih: . 2 6 .

    section = b
    polos:   - - - .
    sangsih: 6 6 6 2
    """
  stdout = """
    Check of polos and sangsih: 0 holes, 1 clash

    section  beat  length  polos at  sangsih at  when     what happens
    b        1     3       18:10     19:10       after a  clash: 5+6 isn't on your list (3 times)

    """
  with_tool(() => {
    expect run_score("--check", music) == CommandResult { exit_code: 1, stdout }
  })
}

test "the melody marks every stroke of a clash that's one row in the check" with scenarios {
  music = """
    together = 3+6
    cycle = 4

             ___ ___
    polos:   3 3 3 1 . 2
             ___ ___
    sangsih: 5 5 5 . . 1
    gong:    .   P   . G
    """
  stdout = """
    Combined melody
    p polos, s sangsih, + both, - still ringing, ? hole, ! clash

    beat    1     2     3     4
            ___   ___
    melody: 3 3   3 1   .     2
    with    5 5   5           1
    player  + +   + p         +
    check   ! !   !     ?     !
    gong:   .     P     .     G

    Check of polos and sangsih: 1 hole, 2 clashes

    beat  length  polos at  sangsih at  what happens
    1     1+1/2   13:10     15:10       clash: 3+5 isn't on your list (3 times)
    3     1       13:18     15:18       hole: neither player sounds
    4     1       13:20     15:20       clash: 2+1 isn't on your list

    """
  with_tool(() => {
    expect run_score("--melody --check", music) == CommandResult { exit_code: 1, stdout }
  })
}

test "a commented-out row doesn't leave its dots to a neighbour" with scenarios {
  music = """
    together = 3+6^
    cycle = 2
    polos:    3 1
    {each("#sangsih: 5 .", "# softly")}
              .
    sangsih:  6 .
    """
  with_tool(() => {
    expect run_score("--check", music) == refused(
      "score.txt:13:11: this dot touches a comment's line, which may have parted it from its row. "
        + "If so, move the comment, or comment out the dot too. "
        + "If not, put a blank line between the dot and the comment"
    )
  })
}

test "a dot above an overline doesn't lower the other player's note" with scenarios {
  music = """
    together = 3+6
    cycle = 1
             ___
    polos:   1 3
               .
             ___
    sangsih: . 6
    """
  with_tool(() => {
    expect run_score("--check", music) == refused(
      "score.txt:13:12: this dot would lower the note above it, but may be meant for the one under "
        + "the overline. Put a blank line under a low dot, or move a high dot under the overlines"
    )
  })
}

test "dots that are in no doubt are read, and are printed so that they stay so" with scenarios {
  music = """
    cycle = 2
             ___
    polos:   6 .  # softly
             .    # low
             ___
    sangsih: . 1

             ___
    polos:   1 3
               .

             ___
    sangsih: . 6

    # the slow part

             ___
             .
    jublag:  1 - 2
    together = 3v+6
    """
  stdout = """
    Practice part for polos

    beat    1     2
            ___   ___
    polos:  6 .   1 3
            .       .

            ___
            .
    jublag: 1 -   2

    Timed notes

    part     note  beat   length  written at
    polos    6v    1      1/2     11:10
    polos    1     2      1/2     17:10
    polos    3v    2+1/2  1/2     17:12
    sangsih  1     1+1/2  1/2     14:12
    sangsih  6     2+1/2  1/2     21:12
    jublag   1^    1      1       27:10
    jublag   2     2      1       27:14

    Check of polos and sangsih: 0 holes, 0 clashes

    """
  with_tool(() => {
    expect run_score("--practice polos --notes --check", music) == CommandResult { stdout }
  })
}

test "a dot that's only high or only low is never in doubt" with scenarios {
  music = """
    cycle = 1
             ___
    polos:   1 3
               .
             ___
    sangsih: . 6
    # the slow part
             '
    jublag:  1
    """
  stdout = """
    Timed notes

    part     note  beat   length  written at
    polos    1     1      1/2     11:10
    polos    3v    1+1/2  1/2     11:12
    sangsih  6     1+1/2  1/2     14:12
    jublag   1^    1      1       17:10

    Check of polos and sangsih: 0 holes, 1 clash

    beat   length  polos at  sangsih at  what happens
    1+1/2  1/2     11:12     14:12       clash: 3v+6 isn't on your list

    """
  with_tool(() => {
    expect run_score("--notes --check", music, common_legend.replace("high = .", "high = '"))
      == CommandResult { exit_code: 1, stdout }
  })
}

test "a together line in one section doesn't serve them all" with scenarios {
  music = """
    cycle = 2
    section = a
    together = 3+5
    polos:   1 3
    sangsih: . 5
    section = b
    polos:   3 1
    sangsih: 5 .
    """
  with_tool(() => {
    expect run_score("--check", music) == refused(
      `score.txt:11:1: a "together" line serves every section, so move it above the first "section" line`
    )
  })
}

test "a mistyped name doesn't lose a player's music" with scenarios {
  name = each("Jublag", "jub\u{200b}lag")
  music = """
    cycle = 2
    section = a
    polos:   1 .
    sangsih: . 2
    jublag:  1 -
    section = b
    polos:   3 .
    sangsih: . 5
    {name}:  3 -
    """
  with_tool(() => {
    expect run_score("--practice jublag", music) == refused(
      "score.txt:17:1: \"{name}\" differs from \"jublag\" on line 13 only in case, in invisible "
        + "characters or in how an accent is typed. "
        + "Copy one name over the other, or give each part a name of its own"
    )
  })
}

test "a # in a section's name doesn't cut the order short" with scenarios {
  music = """
    together = 3+6
    cycle = 2
    order = y x#1*2 y
    section = x#1
    polos:   1 5
    sangsih: . .
    section = y
    polos:   - 1
    sangsih: 6 .
    """
  with_tool(() => {
    expect run_score("--check", music) == refused(
      `score.txt:11:1: this line has a "#" with no space or tab right before it. `
        + `Take the "#" out, or put a space before it to begin a comment`
    )
  })
}

test "a # after a space begins a comment, and names that differ are different parts"
    with scenarios {
  music = """
    title = Study#2
    together = 3+6 # not 5+6
    section = x1 #first
    polos:   1 5
    sangsih: . .
    jublag1: 1 -
    section = y
    polos:   - 1
    sangsih: 6 .
    jublag2: 3 -
    cycle = 2
    order = y x1*2 y # see #4
    """
  stdout = """
    Check of polos and sangsih: 0 holes, 1 clash

    section  beat  length  polos at  sangsih at  when      what happens
    y        1     1       16:10     17:10       after x1  clash: 5+6 isn't on your list

    """
  with_tool(() => expect run_score("--check", music) == CommandResult { exit_code: 1, stdout })
}
