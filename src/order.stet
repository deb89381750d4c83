// The order that a piece's sections are played in. A section goes by its index as written.

pub const max_count = 999

pub type Count = Int where 1 <= it <= max_count

// One word of the order: a section that's played some times in a row.
pub data Run { section: Size, count: Count }

pub data Order { words: Text, runs: List<Run> }

// A way of entering a section. `after` has the section that's played just before it.
pub type Entrance = at_start | after(Size)

// The piece's sections from start to end, with every repeat written out.
pub spec fn played(runs: [Run]) -> [Int] {
  decreases runs.size

  last = runs.last() else return []
  played(runs[..runs.size - 1]) + repeats(last)
}

// Says whether some playing of the section is entered this way.
pub spec fn is_entered(playings: [Int], section: Int, entrance: Entrance) -> Bool {
  match entrance {
    :at_start => playings.size > 0 and playings[0] == section
    :after(before) => any at in 1..playings.size {
      playings[at - 1] == before and playings[at] == section
    }
  }
}

// Returns each section's entrances, in the order that they first come. All the repeats in a run
// are entered alike, so they don't have to be played out.
pub fn entrances(runs: [Run], section_count: Size) -> List<Set<Entrance>> {
  claim result.size == section_count
  claim are_the_entrances(result, played(runs))

  var found = List.filled(section_count, Set<Entrance>()), entrance = Entrance.at_start
  for at, run in runs {
    invariant are_the_entrances(found, played(runs[..at]))
    invariant comes_next(entrance, played(runs[..at]))

    proof one_more_run(played(runs[..at]), run, entrance)
    found[run.section].add(entrance)
    entrance = :after(run.section)
    if run.count > 1 { found[run.section].add(entrance) }
  }

  found
}

spec fn are_the_entrances(all: [Set<Entrance>], playings: [Int]) -> Bool {
  every section in 0..all.size, entrance: Entrance {
    all[section].has(entrance) == is_entered(playings, section, entrance)
  }
}

spec fn comes_next(entrance: Entrance, playings: [Int]) -> Bool {
  match entrance {
    :at_start => playings.size == 0
    :after(before) => playings.size > 0 and playings[playings.size - 1] == before
  }
}

spec fn repeats(run: Run) -> [Int] { range_list(0, run.count).map(_ => run.section) }

// A run adds the entrance that leads into it, and if it's repeated, the one from itself.
proof fn one_more_run(playings: [Int], run: Run, next: Entrance) {
  require comes_next(next, playings)
  claim every section: Int, entrance: Entrance {
    is_added = section == run.section
      and (entrance == next or (run.count > 1 and entrance == :after(run.section)))
    is_entered(playings + repeats(run), section, entrance)
      == (is_added or is_entered(playings, section, entrance))
  }
}
