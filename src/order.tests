fn entrances_of(section: Size, counts: [(Size, Count)]) -> List<Entrance> {
  entrances(counts.map(((each, count)) => Run { section: each, count }), 3)[section].keys()
}

test "a section follows itself only if it's repeated, and the piece doesn't loop" {
  expect entrances_of(0, [(0, 1), (1, 2)]) == [:at_start]
  expect entrances_of(1, [(0, 1), (1, 2)]) == [:after(0), :after(1)]
  expect entrances_of(0, [(0, 1), (0, 1)]) == [:at_start, :after(0)]
}

test "each entrance is there once, beginning with the first playing's" {
  expect entrances_of(1, [(2, 1), (1, 1), (0, 9), (1, 1), (2, 1), (1, 1)]) == [:after(2), :after(0)]
}
