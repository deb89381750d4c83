// Runs the real main on a simulated machine, for the tests in this folder.
import server/scenarios { CommandResult, run_command }
import ../main

pub const study: Str = embed "../../examples/study.txt"

pub const tiny = """
  cycle = 2
  notes = 1 2 3
  rest = 0
  hold = ~
  high = '
  overline = -
  pair = lanang wadon
          ---
          '
  lanang: 1 0 2
  wadon:  ~ 3
  """

pub fn with_tool(scene: fn()) {
  scenarios.run(
    main.main,
    autostart: false,
    files: [("study.txt", study), ("tiny.txt", tiny)],
    scene,
  )
}

// This takes eight lines, so the music that `run_score` puts after it begins on line 9.
pub const common_legend = """
  notes = 1 2 3 5 6
  gongs = G P
  rest = .
  hold = -
  high = .
  low = .
  overline = _
  pair = polos sangsih
  """

pub fn run_score(options: Str, music: Str, legend: Str = common_legend) -> CommandResult {
  scenarios.write_file("score.txt", "{legend}\n{music}\n")
  run_command("score.txt {options}")
}

pub fn refused(message: Str) -> CommandResult {
  CommandResult { exit_code: 2, stderr: "kotekan: {message}\n" }
}
