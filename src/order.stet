// The order that a piece's sections are played in. A section goes by its index as written.

pub const max_count = 999

pub type Count = Int where 1 <= it <= max_count

// One word of the order: a section that's played some times in a row.
pub data Run { section: Size, count: Count }

pub data Order { words: Text, runs: List<Run> }
