// The form of a score: whether it loops, or else which lines belong to each section, and the order
// that they're played in.
import unicode
import ./beats { Cycle }
import ./legend { Entry, Key, Legend, cycle_rule, find }
import ./lines { Line }
import ./mistake { Mistake, Place }
import ./order { Count, Order, Run }

// A section's lines are those from `start` up to, but not including, `end`.
pub data Outline { name: Text, cycle: Cycle, start: Size, end: Size }

fn Outline.place(self) -> Place { Place { line: @start + 1, column: 1 } }

// Says which section a mistake is in. One that has no place gets the section's first line.
pub fn Outline.locate(self, found: Mistake) -> Mistake {
  mistake.at(found.place else @place(), "in section {@name}, {found.message}")
}

// A score with no section lines is one cycle, which loops. It has no order and no section's name.
// Any other is a piece, which is played through once.
pub type Form = looped(Cycle) | piece(outlines: List<Outline>, order: Order)

spec fn is_heading(line: Line) -> Bool { line is :entry(entry) and entry.key == "section" }

// Each section runs from its heading to the next one, or to the end.
spec fn are_the_sections(all: [Outline], page: [Line]) -> Bool {
  (every each in all {
    each.start < each.end <= page.size and is_heading(page[each.start])
  })
    and (every i in 1..all.size { all[i - 1].end == all[i].start })
    and (all.size == 0 or all[all.size - 1].end == page.size)
    and every index, line in page {
      if is_heading(line) {
        any each in all { each.start == index }
      }
    }
}

// Every section is played, so none escapes the check.
spec fn plays_them_all(played: Order, outlines: [Outline]) -> Bool {
  every section in 0..outlines.size {
    any run in played.runs { run.section == section }
  }
}

// No row is left outside the sections.
spec fn is_the_piece(outlines: [Outline], played: Order, page: [Line]) -> Bool {
  outlines.size > 0
    and are_the_sections(outlines, page)
    and (every index, line in page {
      if line is :row(_, _) { outlines[0].start <= index }
    })
    and plays_them_all(played, outlines)
}

pub fn read(page: [Line], legend: Legend) -> Form {
  proved require (legend.cycles is :single(_)) == every line in page { not is_heading(line) }
  claim if succeeds {
    match result {
      :looped(cycle) => legend.cycles == :single(cycle)
        and every line in page { not is_heading(line) }
      :piece(outlines, played) => is_the_piece(outlines, played, page)
    }
  }

  order_line = find(lines.entries(page), :order)
  match legend.cycles {
    :single(cycle) => {
      if order_line is some(entry) { fail without_sections(entry) }
      :looped(cycle)
    }
    :by_section(shared_cycle) => read_piece(page, shared_cycle, order_line)
  }
}

fn read_piece(page: [Line], shared_cycle: Cycle?, order_line: Entry?) -> Form {
  proved require any line in page { is_heading(line) }
  claim if succeeds {
    result is :piece(outlines, played) and is_the_piece(outlines, played, page)
  }

  outlines = read_outlines(page, shared_cycle)
  if page[..outlines[0].start].find_where(line => line is :row(_, _)) is some(index) {
    fail mistake.at(
      Place { line: index + 1, column: 1 },
      "this row is above the first section, {outlines[0].name}",
    )
  }

  played = if order_line is some(entry) { read_order(entry, outlines) } else { once_each(outlines) }
  check_length(played, outlines, order_line?.place)
  :piece(outlines, played)
}

fn read_outlines(page: [Line], shared_cycle: Cycle?) -> List<Outline> {
  claim if succeeds { are_the_sections(result, page) }

  var found = List<Outline>(), names = Set<Text>()
  for index, line in page {
    invariant every each in found {
      each.start < index and each.start < each.end <= page.size and is_heading(page[each.start])
    }

    invariant found.size == 0 or found[found.size - 1].end == page.size
    invariant every done in 0..index {
      if is_heading(page[done]) {
        any each in found { each.start == done }
      }
    }

    :entry(entry) = line else continue
    if entry.key != Key.section.name { continue }

    (name, cycle) = read_heading(entry, shared_cycle)
    if names.has(name) {
      fail mistake.at(entry.place, "two sections are named {name}")
    }

    names.add(name)
    if edit found.last() is some(last) { last.end = index }
    found.push(Outline { name, cycle, start: index, end: page.size })
  }

  found
}

fn read_heading(entry: Entry, shared_cycle: Cycle?) -> (Text, Cycle) {
  (name, rest) = unicode.split_prefix_where(entry.value, char => not char.is_space())
  if name.is_empty() { fail mistake.at(entry.place, "a section needs a name") }
  if name.has('*') {
    fail mistake.at(entry.place, "section {name} can't have a \"*\" in its name")
  }

  if rest.is_empty() {
    cycle = shared_cycle else fail mistake.at(
      entry.place,
      "section {name} needs a cycle after its name, or the legend needs a line such as \"cycle = 8\"",
    )
    return (name, cycle)
  }

  cycle = beats.parse_cycle(unicode.trim(rest)) else fail mistake.at(
    entry.place,
    "section {name} has \"{unicode.trim(rest)}\" after its one-word name, but {cycle_rule}",
  )
  (name, cycle)
}

fn once_each(outlines: [Outline]) -> Order {
  Order {
    words: outlines.map(each => each.name).join(" "),
    runs: List.filled_by(outlines.size, section => Run { section, count: 1 }),
  }
}

fn read_order(entry: Entry, outlines: [Outline]) -> Order {
  claim if succeeds { plays_them_all(result, outlines) }

  var numbers = Map<Text, Size>()
  for section, outline in outlines { numbers[outline.name] = section }

  words = unicode.words(entry.value)
  runs = words.map(word => read_run(entry, word, numbers))
  named = Set.of(runs.map(run => run.section))
  for section, outline in outlines {
    if not named.has(section) {
      fail mistake.at(entry.place, "the order leaves out section {outline.name}")
    }
  }

  Order { words: words.join(" "), runs }
}

fn read_run(entry: Entry, word: Str, numbers: Map<Text, Size>) -> Run {
  (name, digits) = word.cut('*')
  section = numbers.get(name)
    else fail mistake.at(entry.place, "the order has \"{word}\", which names no section")
  count = parse_count(digits else "1") else fail mistake.at(
    entry.place,
    "the order has \"{word}\", but a count is a number from 1 to {order.max_count}",
  )
  Run { section, count }
}

fn parse_count(digits: Str) -> Count? { Count.of(try digits.parse_digits(10)) }

fn without_sections(entry: Entry) -> Mistake {
  mistake.at(entry.place, "the order is \"{entry.value}\", but the score has no sections")
}

// Beats are counted from the piece's start too, so the whole has the limit that a cycle has.
fn check_length(played: Order, outlines: [Outline], order_place: Place?) {
  var total = i128(0)
  for run in played.runs {
    outline = outlines[run.section]
    total += i128(outline.cycle) * run.count
    if total > beats.max_cycle_beats * beats.ticks_per_beat {
      fail mistake.at(
        order_place else outline.place(),
        "section {outline.name} makes the piece longer than {beats.max_cycle_beats} beats",
      )
    }
  }
}
