const beat = beats.ticks_per_beat
const three = Pitch { sign: '3' }
const five = Pitch { sign: '5' }

fn written(action: Action, overlines: Overlines = 0) -> Written {
  Written { place: Place { line: 1, column: 1 }, action, overlines }
}

fn sounds(actions: [Action]) -> Text {
  part = Part("a", actions.map(action => written(action)), actions.size * beat)
  part.cells.map(cell => cell.sound.map(pitch => pitch.text()) else ".").join(" ")
}

test "each sign starts where the one before it ends" {
  signs = [written(:strike(three), 1), written(:rest, 2), written(:hold, 2), written(:strike(five))]
  expect Part("a", signs, 2 * beat).cells.map(cell => beats.position(cell.start))
    == ["1", "1+1/2", "1+3/4", "2"]
}

test "a hold carries on a note or a rest" {
  expect sounds([:strike(three), :hold, :rest, :hold, :strike(five)]) == "3 3 . . 5"
}

test "a hold at the start carries on from the end of the cycle" {
  expect sounds([:hold, :strike(three), :strike(five), :hold]) == "5 3 5 5"
  expect sounds([:hold, :strike(three), :rest]) == ". 3 ."
  expect sounds([:hold, :hold]) fails :only_holds
}

test "after another section, only the holds at the start carry on its sound" {
  actions: List<Action> = [:hold, :hold, :rest, :hold, :strike(three)]
  part = Part("a", actions.map(action => written(action)), 5 * beat)
  expect part.after(five).cells.map(cell => cell.sound) == [five, five, none, none, three]
  expect part.after(none).cells.map(cell => cell.sound) == [none, none, none, none, three]
}

test "a part is refused if it's off by the shortest sign" {
  shortest = written(:rest, beats.max_overlines)
  expect Part("a", [written(:rest), shortest], beat) fails :wrong_length(_)
  expect Part("a", [written(:rest)], beat + 1) fails :wrong_length(_)
  expect Part("a", [written(:rest), shortest], beat + 1).cells.size == 2
  expect Part("a", [], beat) fails :wrong_length(0)
}
