// Joins a section's rows into parts, each of which has to fill the section's cycle.
import ./beats { Cycle }
import ./legend { Legend }
import ./lines { Line }
import ./mistake { Place }
import ./part { Part, Written }
import ./rows { Row, is_as_typed, signs_of, typed_places }
import ./signs { Signs }

// One gong cycle of music. `first` and `second` are the pair. The others, such as a slower part and
// the gongs, go under it.
pub type Section {
  pub readonly cycle: Cycle,
  pub readonly first: Part,
  pub readonly second: Part,
  pub readonly others: List<Part>,
}
  // Every part fills the section's cycle.
  claim @first.cycle == @cycle and @second.cycle == @cycle
  claim every other in @others { other.cycle == @cycle }

pub fn Section.parts(self) -> List<Part> { [@first, @second] + @others }

// `typed` is the section's own lines, of which the first is line `first_line` of the score.
pub fn read(
  typed: [Line],
  first_line: Int,
  cycle: Cycle,
  gathered: Signs,
  legend: Legend,
) -> Section {
  claim if succeeds { is_read_from(result, typed, cycle, gathered, legend) }

  assemble(rows.read(typed, first_line, gathered, legend), cycle, legend)
}

fn assemble(all_rows: [Row], cycle: Cycle, legend: Legend) -> Section {
  claim if succeeds {
    result.cycle == cycle
      and result.first.name == legend.first_player
      and result.second.name == legend.second_player
      and (every other in result.others { not legend.is_player(other.name) })
      and are_distinct(result.others)
  }

  claim if succeeds {
    every row in all_rows {
      legend.is_player(row.name) or any other in result.others { other.name == row.name }
    }
  }

  claim if succeeds {
    every each in [result.first, result.second] + result.others {
      written(each) == signs_of(all_rows, each.name)
    }
  }

  groups = all_rows.group_by(row => row.name)
  var parts = List<Part>()
  for name, part_rows in groups {
    invariant every each in parts { each.cycle == cycle }
    invariant every each in parts { written(each) == signs_of(all_rows, each.name) }
    invariant every each in parts { not _rest.has(each.name) }
    invariant are_distinct(parts)
    invariant every row in all_rows {
      _rest.has(row.name) or any each in parts { each.name == row.name }
    }

    parts.push(timed(name, part_rows, cycle))
  }

  Section {
    cycle,
    first: player(parts, legend.first_player),
    second: player(parts, legend.second_player),
    others: parts.filter(each => not legend.is_player(each.name)),
  }
}

fn player(parts: [Part], name: Str) -> Part {
  parts.first_where(each => each.name == name)
    else fail mistake.anywhere("the pair names {name}, but no row begins with \"{name}:\"")
}

fn timed(name: Str, part_rows: [Row], cycle: Cycle) -> Part {
  claim if succeeds { result.name == name and result.cycle == cycle }
  claim if succeeds { written(result) == part_rows.flat_map(row => row.signs) }

  Part(name, part_rows.flat_map(row => row.signs), cycle) catch misfit {
    problem = match misfit {
      :only_holds => "has nothing but holds"
      :wrong_length(total) =>
        "lasts {beats.length(total)}, but the cycle is {beats.length(cycle)}{by_row(part_rows)}"
    }

    fail mistake.at(Place { line: part_rows[0].line, column: 1 }, "{name} {problem}")
  }
}

// Helps the composer to find which row of a long part is wrong.
fn by_row(part_rows: [Row]) -> Text {
  if part_rows.size == 1 { return "" }
  lengths = part_rows.map(row => "line {row.line} has {beats.fraction(part.length(row.signs))}")
  " ({lengths.join(", ")})"
}

// The section has the parts that are typed on its lines, with all their signs and no others.
pub spec fn is_read_from(
  section: Section,
  typed: [Line],
  cycle: Cycle,
  gathered: Signs,
  legend: Legend,
) -> Bool {
  section.cycle == cycle
    and has_the_parts(section, typed, legend)
    and every each in [section.first, section.second] + section.others {
      is_as_typed(written(each), typed_places(typed, each.name, gathered), gathered)
    }
}

// The pair is the one that the legend names, and each other name that begins a row has one part.
spec fn has_the_parts(section: Section, page: [Line], legend: Legend) -> Bool {
  pair = [legend.first_player, legend.second_player]
  [section.first.name, section.second.name] == pair
    and (every line in page {
      if line is :row(name, _) {
        pair.has(name) or any other in section.others { other.name == name }
      }
    })
    and (every other in section.others { not pair.has(other.name) })
    and are_distinct(section.others)
}

spec fn are_distinct(parts: [Part]) -> Bool {
  every i in 0..parts.size, j in 0..i { parts[i].name != parts[j].name }
}

spec fn written(each: Part) -> [Written] { each.cells.map(cell => cell.written) }
