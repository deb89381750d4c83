// What --check lists: a clash that keeps coming, and then the joins between sections.
import server/scenarios { CommandResult }
import ./tool { run_score, with_tool }

test "eight strokes of one clash are one row" with scenarios {
  music = """
    together = 3+6
    cycle = 3

             _______ _______ ___
             _______ _______
    polos:   3 3 3 3 3 3 3 3 1 .
             _______ _______ ___
             _______ _______
    sangsih: 5 5 5 5 5 5 5 5 . 2
    """
  stdout = """
    Check of polos and sangsih: 0 holes, 1 clash

    beat  length  polos at  sangsih at  what happens
    1     2       14:10     17:10       clash: 3+5 isn't on your list (8 times)

    """
  with_tool(() => {
    expect run_score("--check", music) == CommandResult { exit_code: 1, stdout }
  })
}

test "a clash is counted each time that one player strikes it while the other holds"
    with scenarios {
  music = """
    together = 3+6
    cycle = 4

    polos:   1 5 - -
               _________
                   ___
    sangsih: . 6 6 - 6 6 .
    """
  stdout = """
    Check of polos and sangsih: 0 holes, 1 clash

    beat  length  polos at  sangsih at  what happens
    2     2       12:12     15:12       clash: 5+6 isn't on your list (4 times)

    """
  with_tool(() => {
    expect run_score("--check", music) == CommandResult { exit_code: 1, stdout }
  })
}

test "a clash is another one if the players swap notes, or an octave changes" with scenarios {
  music = """
    together = 3+6
    cycle = 8

    polos:   3 3 5 5 5 3 3 3

                       . .
    sangsih: 5 5 3 3 3 5 5 5
    """
  stdout = """
    Check of polos and sangsih: 0 holes, 4 clashes

    beat  length  polos at  sangsih at  what happens
    1     2       12:10     15:10       clash: 3+5 isn't on your list (2 times)
    3     3       12:14     15:14       clash: 5+3 isn't on your list (3 times)
    6     2       12:20     15:20       clash: 3+5^ isn't on your list (2 times)
    8     1       12:24     15:24       clash: 3+5 isn't on your list

    """
  with_tool(() => {
    expect run_score("--check", music) == CommandResult { exit_code: 1, stdout }
  })
}

test "a hole or another clash ends a clash's row" with scenarios {
  music = """
    together = 3+6
    cycle = 8

    polos:   2 2 . . 2 1 2 2
    sangsih: 3 - . . 3 5 3 3
    """
  stdout = """
    Check of polos and sangsih: 1 hole, 4 clashes

    beat  length  polos at  sangsih at  what happens
    1     2       12:10     13:10       clash: 2+3 isn't on your list (2 times)
    3     2       12:14     13:14       hole: neither player sounds
    5     1       12:18     13:18       clash: 2+3 isn't on your list
    6     1       12:20     13:20       clash: 1+5 isn't on your list
    7     2       12:22     13:22       clash: 2+3 isn't on your list (2 times)

    """
  with_tool(() => {
    expect run_score("--check", music) == CommandResult { exit_code: 1, stdout }
  })
}

test "a clash's row ends with its section" with scenarios {
  music = """
    together = 3+6
    cycle = 4
    order = a*2 b*3

    section = a
    polos:   1 . 2 2
    sangsih: . 6 3 3

    section = b 3
    polos:   2 2 2
    sangsih: 3 - -
    """
  stdout = """
    Check of polos and sangsih: 0 holes, 2 clashes

    section  beat  length  polos at  sangsih at  when    what happens
    a        3     2       14:14     15:14       always  clash: 2+3 isn't on your list (2 times)
    b        1     3       18:10     19:10       always  clash: 2+3 isn't on your list (3 times)

    """
  with_tool(() => {
    expect run_score("--check", music) == CommandResult { exit_code: 1, stdout }
  })
}

test "the check says which way of entering a section gives a finding" with scenarios {
  music = """
    together = 3+6
    cycle = 4
    order = pengawak*2 pengecet*3 pengawak

    section = pengawak
    polos:   - 1 . 3
    sangsih: . . 2 .

    section = pengecet 2
             ___ ___
    polos:   - 5 . 5
             ___ ___
    sangsih: 6 . . .
    """
  stdout = """
    Check of polos and sangsih: 2 holes, 1 clash

    section   beat  length  polos at  sangsih at  when            what happens
    pengawak  1     1       14:10     15:10       at the start    hole: neither player sounds
    pengecet  1     1/2     19:10     21:10       after pengecet  clash: 5+6 isn't on your list
    pengecet  2     1/2     19:14     21:14       always          hole: neither player sounds

    """
  with_tool(() => {
    expect run_score("--check", music) == CommandResult { exit_code: 1, stdout }
  })
}

test "a hole that's longer after one section than another is listed for each" with scenarios {
  music = """
    together = 3+6
    order = b a b c*999 b
    section = a 2
    polos:   1 .
    sangsih: . .
    section = b 3
    polos:   - - 1
    sangsih: - . .
    section = c 2
    polos:   2 .
    sangsih: . 5
    """
  stdout = """
    Check of polos and sangsih: 4 holes, 0 clashes

    section  beat  length  polos at  sangsih at  when          what happens
    a        2     1       12:12     13:12       always        hole: neither player sounds
    b        1     2       15:10     16:10       at the start  hole: neither player sounds
    b        1     2       15:10     16:10       after a       hole: neither player sounds
    b        2     1       15:12     16:12       after c       hole: neither player sounds

    """
  with_tool(() => {
    expect run_score("--check", music) == CommandResult { exit_code: 1, stdout }
  })
}

test "a note that's held into the next section may sound with one on the list" with scenarios {
  music = """
    together = 3+6

    section = a 2
    polos:   1 3
    sangsih: . .

    section = b 2+1/2
                 _
    polos:   - . 5
                 _
    sangsih: 6 2 .
    """
  stdout = """
    Check of polos and sangsih: 0 holes, 0 clashes

    """
  with_tool(() => {
    expect run_score("--check", music) == CommandResult { stdout }
  })
}

test "a clash that keeps coming after just one join is one row for that join" with scenarios {
  music = """
    together = 3+6
    cycle = 4
    order = a b*2

    section = a
    polos:   1 . 3 5
    sangsih: . 2 6 .

    section = b
    polos:   - - - .
    sangsih: 6 6 6 2
    """
  stdout = """
    Check of polos and sangsih: 0 holes, 1 clash

    section  beat  length  polos at  sangsih at  when     what happens
    b        1     3       18:10     19:10       after a  clash: 5+6 isn't on your list (3 times)

    """
  with_tool(() => {
    expect run_score("--check", music) == CommandResult { exit_code: 1, stdout }
  })
}
