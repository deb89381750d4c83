// Which reports the options ask for, and the exit codes.
import server/scenarios { CommandResult, run_command, start_command }
import ./tool { refused, run_score, tiny, with_tool }

const study_melody = """
  Small study

  Combined melody
  p polos, s sangsih, + both, - still ringing, ? hole, ! clash

  beat    1         2         3         4
          _______   _______   _______   _____
          _______   _______   _______   ___
  melody: 6 1 2 6   1 2 6 1   3 5 6 3   5 . 3
          .     .       .

                              .     .
  with                        1     1       5
  player  p + s p   + s p +   + p s +   p   +
  check                                   ? !
  jublag: 6         -         3         -
          .

  gong:   .         P         .         G

  """

const study_check = """
  Check of polos and sangsih: 1 hole, 1 clash

  beat   length  polos at  sangsih at  what happens
  4+1/4  1/4     16:42     21:42       hole: neither player sounds
  4+1/2  1/2     16:44     21:44       clash: 3+5 isn't on your list

  """

test "with no options, it prints the melody, both practice parts and the check" with scenarios {
  with_tool(() => {
    parts = run_command("--practice polos --practice sangsih study.txt").stdout
    stdout = "{study_melody}{parts.trim_prefix("Small study\n")}\n{study_check}"
    expect run_command("study.txt") == CommandResult { exit_code: 1, stdout }
  })
}

test "the melody shows who plays each note, and where the findings are" with scenarios {
  with_tool(() => {
    expect run_command("--melody study.txt") == CommandResult { stdout: study_melody }
    expect run_command("--melody", input: tiny.replace("wadon", "lalah")).stdout
      .contains("a lanang, b lalah, + both, ~ still ringing")
  })
}

test "the check exits with 1 only if it finds something" with scenarios {
  with_tool(() => {
    expect run_command("--check study.txt") == CommandResult { exit_code: 1, stdout: study_check }
    expect run_command("--check", input: "{tiny}\ntogether = 1^+3 3+2")
      == CommandResult { stdout: "Check of lanang and wadon: 0 holes, 0 clashes\n" }
  })
}

test "a wrong option is refused" with scenarios {
  with_tool(() => {
    result = run_command("study.txt {each("--tempo", "--width 0", "--practice")}")
    expect result.exit_code == 2 and result.stdout == ""
  })
}

test "a practice part that doesn't exist is refused, and no other report is printed"
    with scenarios {
  music = """
    cycle = 2

    polos:   1 .
    sangsih: . 2
    """
  with_tool(() => {
    expect run_score("--melody --practice ugal", music)
      == refused(`score.txt: there's no part "ugal". The parts are polos, sangsih`)
  })
}

test "a reader that goes away ends the tool with 141" with scenarios {
  with_tool(() => {
    process = start_command("--notes study.txt")
    process.close_output()
    expect process.wait_for_exit(1m) == 141
  })
}
