// The examples in README.md have to run as they're shown.
import server/scenarios { run_command }
import ./tool { study, with_tool }

const readme: Str = embed "../../README.md"
const clash: Str = embed "../../examples/clash.txt"
const piece: Str = embed "../../examples/piece.txt"

table Example | score: Str | options: Str {
  study       | study      | "--melody --check"
  clash       | clash      | "--melody --check"
  piece       | piece      | "--check"
}

test "README.md shows each example's score, its command and all that it prints" with scenarios {
  example = each(Example.all)
  expect readme.contains("```\n{example.score}```")
  with_tool(() => {
    printed = run_command(example.options, input: example.score).stdout
    command = "tmp/main examples/{example.name}.txt {example.options}"
    expect readme.contains("```\n$ {command}\n{printed}```")
  })
}
