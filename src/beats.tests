test "each overline halves a duration" {
  expect duration(0) == ticks_per_beat
  overlines = each(0..max_overlines)
  expect duration(overlines + 1) * 2 == duration(overlines)
}

expect spell(0, ticks_per_beat / 4 * 11) == [0, 0, 1, 2]
expect spell(ticks_per_beat / 4, ticks_per_beat / 4 * 5) == [2, 1, 2]
expect spell(1, ticks_per_beat).size == max_overlines

expect fraction(0) == "0"
expect fraction(3 * ticks_per_beat) == "3"
expect fraction(ticks_per_beat / 4) == "1/4"
expect fraction(ticks_per_beat / 8 * 19) == "2+3/8"
expect fraction(1) == "1/1073741824"

expect length(ticks_per_beat / 2) == "1/2 beat"
expect length(ticks_per_beat) == "1 beat"
expect length(ticks_per_beat / 2 * 3) == "1+1/2 beats"
expect position(0) == "1"
expect position(ticks_per_beat / 4) == "1+1/4"

expect parse_cycle("8") == 8 * ticks_per_beat
expect parse_cycle("15/2") == ticks_per_beat / 2 * 15
expect parse_cycle("7 + 1/2") == ticks_per_beat / 2 * 15
expect parse_cycle("6/3") == 2 * ticks_per_beat
expect parse_cycle("4294967296") == max_cycle_beats * ticks_per_beat

test "a cycle that no part could fill is refused" {
  text = each("", "0", "-4", "1/3", "1/0", "7.5", "7 1/2", "4294967297", "99999999999999999999")
  expect parse_cycle(text) is none
}

test "a length reads back exactly as it's written" (cycle: Cycle) {
  expect parse_cycle(fraction(cycle)) == cycle
}
