const beat = ticks_per_beat

fn offsets(starts: [Ticks], cycle: Cycle) -> List<Text> {
  systems(starts, cycle, 80)[0].columns.map((time, offset) => "{beats.fraction(time)}@{offset}")
}

expect offsets([0, beat], 2 * beat) == ["0@0", "1@4"]
expect offsets([beat / 2, 0, 0], beat / 2 * 3) == ["0@0", "1/2@2", "1@6"]
expect offsets([0, beat / 8], beat) == ["0@0", "1/8@2", "1/4@4", "1/2@6", "3/4@8"]

// Ten beats of quarters. Each takes 7 columns, and there are 3 between them.
fn line_lengths(width: Int) -> List<Int> {
  systems([beat / 4], 10 * beat, width).map(each => (each.end - each.start) / beat)
}

test line_lengths {
  97 => [10]
  96 => [8, 2]
  37 => [4, 4, 2]
  36 => [2, 2, 2, 2, 2]
  -5 => [1, 1, 1, 1, 1, 1, 1, 1, 1, 1]
}
