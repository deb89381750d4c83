// The order that a piece's sections are played in. A section goes by its index as written.

pub const max_count = 999

pub type Count = Int where 1 <= it <= max_count

// One word of the order: a section that's played some times in a row.
pub data Run { section: Size, count: Count }

pub data Order { words: Text, runs: List<Run> }

// A way of entering a section. `after` has the section that's played just before it.
pub type Entrance = at_start | after(Size)

// Returns each section's entrances, in the order that they first come. All the repeats in a run
// are entered alike, so they don't have to be played out.
pub fn entrances(runs: [Run], section_count: Size) -> List<Set<Entrance>> {
  var found = List.filled(section_count, Set<Entrance>()), entrance = Entrance.at_start
  for run in runs {
    found[run.section].add(entrance)
    entrance = :after(run.section)
    if run.count > 1 { found[run.section].add(entrance) }
  }

  found
}
