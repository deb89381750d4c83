// How the melody and the practice parts are drawn.
import server/scenarios { CommandResult, run_command }
import ./tool { common_legend, refused, run_score, with_tool }

test "a practice part is drawn above the slower part and the gongs" with scenarios {
  sheet = """
    Small study

    Practice part for sangsih

    beat     1         2
             _______   _______
             _______   _______
    sangsih: . 1 2 .   1 2 . 1
    jublag:  6         -
             .

    gong:    .         P

    beat     3         4
             _______   _____
             _______   ___
             .     .
    sangsih: 1 . 6 1   . . 5
    jublag:  3         -
    gong:    .         G

    """
  with_tool(() => {
    expect run_command("--practice sangsih --width 30 study.txt") == CommandResult { stdout: sheet }
    expect run_command("--practice jublag study.txt").stdout.count("jublag:") == 1
    expect run_command("--practice ugal tiny.txt")
      == refused(`tiny.txt: there's no part "ugal". The parts are lanang, wadon`)
  })
}

test "a narrow page breaks after four beats, wherever the rows were broken" with scenarios {
  music = """
    cycle = 7
    bar = |

    polos:   1 . 3 . | 5
    sangsih: . 2 . 5 | .
    gong:    . . . P | .

    polos:   . 2
    sangsih: 3 .
    gong:    . G
    """
  stdout = """
    Practice part for polos

    beat   1   2   3   4
    polos: 1   .   3   .
    gong:  .   .   .   P

    beat   5   6   7
    polos: 5   .   2
    gong:  .   .   G

    """
  with_tool(() => {
    expect run_score("--practice polos --width 30", music) == CommandResult { stdout }
  })
}

test "a score that's typed with combining marks is drawn with them" with scenarios {
  score = """
    cycle = 2
    notes = 1 2 3 5 6
    rest = -
    pair = pemade panerus
    together = 6v+1^

    pemade:  6\u{323} 3
    panerus: -\u{305} 1\u{307}\u{305} -
    """
  stdout = """
    Combined melody
    a pemade, b panerus, + both, = still ringing, ? hole, ! clash

    beat    1     2
    melody: 6\u{323}\u{305} 1\u{307}\u{305}   3
    player  a b   a

    Check of pemade and panerus: 0 holes, 0 clashes

    """
  with_tool(() => {
    scenarios.write_file("score.txt", score)
    expect run_command("score.txt --melody --check") == CommandResult { stdout }
  })
}

test "stacked octaves are drawn for both players, and are listed one by one" with scenarios {
  music = """
    cycle = 2
    together = 1^^+6vv

             .
             . .
    polos:   1 1

    sangsih: 6 6
             . .
             . .
    """
  stdout = """
    Combined melody
    p polos, s sangsih, + both, - still ringing, ? hole, ! clash

    beat    1   2
            .
            .   .
    melody: 1   1
    with    6   6
            .   .
            .   .

    player  +   +
    check       !

    Check of polos and sangsih: 0 holes, 1 clash

    beat  length  polos at  sangsih at  what happens
    2     1       14:12     16:12       clash: 1^+6vv isn't on your list

    """
  with_tool(() => {
    expect run_score("--melody --check", music) == CommandResult { exit_code: 1, stdout }
  })
}

test "the melody marks every stroke of a clash that's one row in the check" with scenarios {
  music = """
    together = 3+6
    cycle = 4

             ___ ___
    polos:   3 3 3 1 . 2
             ___ ___
    sangsih: 5 5 5 . . 1
    gong:    .   P   . G
    """
  stdout = """
    Combined melody
    p polos, s sangsih, + both, - still ringing, ? hole, ! clash

    beat    1     2     3     4
            ___   ___
    melody: 3 3   3 1   .     2
    with    5 5   5           1
    player  + +   + p         +
    check   ! !   !     ?     !
    gong:   .     P     .     G

    Check of polos and sangsih: 1 hole, 2 clashes

    beat  length  polos at  sangsih at  what happens
    1     1+1/2   13:10     15:10       clash: 3+5 isn't on your list (3 times)
    3     1       13:18     15:18       hole: neither player sounds
    4     1       13:20     15:20       clash: 2+1 isn't on your list

    """
  with_tool(() => {
    expect run_score("--melody --check", music) == CommandResult { exit_code: 1, stdout }
  })
}

test "each section is drawn once, as a score of its own would be" with scenarios {
  music = """
    together = 3+6
    cycle = 4
    order = pengawak*2   pengecet*4

    section = pengawak
    polos:   1 . 3 5
    sangsih: . 2 6 .
    jublag:  1 - 3 -
    gong:    . P . G

    section = pengecet 2
             ___ ___
    polos:   6 . . 3
             .
             ___ ___
    sangsih: . 1 . .
    gong:    .   G
    """
  stdout = """
    Gilak

    Combined melody
    p polos, s sangsih, + both, - still ringing, ? hole, ! clash
    Order: pengawak*2 pengecet*4

    Section pengawak

    beat    1   2   3   4
    melody: 1   2   3   5
    with            6
    player  p   s   +   p
    jublag: 1   -   3   -
    gong:   .   P   .   G

    Section pengecet

    beat    1     2
            ___   ___
    melody: 6 1   . 3
            .

    player  p s     p
    check         ?
    gong:   .     G

    Practice part for polos
    Order: pengawak*2 pengecet*4

    Section pengawak

    beat    1   2   3   4
    polos:  1   .   3   5
    jublag: 1   -   3   -
    gong:   .   P   .   G

    Section pengecet

    beat   1     2
           ___   ___
    polos: 6 .   . 3
           .

    gong:  .     G

    Practice part for sangsih
    Order: pengawak*2 pengecet*4

    Section pengawak

    beat     1   2   3   4
    sangsih: .   2   6   .
    jublag:  1   -   3   -
    gong:    .   P   .   G

    Section pengecet

    beat     1     2
             ___   ___
    sangsih: . 1   . .
    gong:    .     G

    Check of polos and sangsih: 1 hole, 0 clashes

    section   beat  length  polos at  sangsih at  when    what happens
    pengecet  2     1/2     22:14     25:14       always  hole: neither player sounds

    """
  with_tool(() => {
    expect run_command("", input: "title = Gilak\n{common_legend}\n{music}")
      == CommandResult { exit_code: 1, stdout }
  })
}

test "a part that's left out of a section is tacet there" with scenarios {
  music = """
    together = 3+6
    cycle = 2

    section = a
    polos:   - 1
    sangsih: . .

    section = b
    polos:   - 2
    sangsih: . .
    jublag:  - 3
    """
  stdout = """
    Combined melody
    p polos, s sangsih, + both, - still ringing, ? hole, ! clash
    Order: a b

    Section a

    beat    1   2
    melody: .   1
    player      p
    check   ?

    Section b

    beat    1   2
    melody: -   2
    player      p
    jublag: -   3

    Practice part for jublag
    Order: a b

    Section a

    tacet

    Section b

    beat    1   2
    jublag: -   3

    """
  with_tool(() => {
    expect run_score("--melody --practice jublag", music) == CommandResult { stdout }
  })
}

test "a piece may begin in silence, though its legend has no rest" with scenarios {
  piece = "pair = a b\nnotes = 1\nhold = -\nsection = x 2\na: - 1\nb: - 1"
  with_tool(() => expect run_command("--melody", input: piece).stdout.contains("melody: .   1\n"))
}
