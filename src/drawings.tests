// Reads drawn music as a player would, by its columns. It calls nothing of the program's, and fails
// the test if the drawing has a mark that belongs to no sign, or if its rows don't line up.

// The signs that are stacked in a drawing. Where there's none, combining marks are expected.
pub data Marks { high: Text?, low: Text?, overline: Text? }

// `name` is written as 1^ or 6v, and `start` is in eighths of a beat.
pub data Drawn { start: Int, name: Text, halvings: Int = 0 }

// A line's characters by column, each with its combining marks.
type Columns = List<Text>

const combining_high = "\u{307}"
const combining_low = "\u{323}"
const combining_overline = "\u{305}"

// Returns each row's signs by its label. The rows have to be among `labels`, and in that order. One
// whose label has a colon is timed by its own signs, and any other by the columns that it's in.
pub fn read(drawing: Str, labels: [Text], marks: Marks) -> Map<Text, List<Drawn>> {
  var rows = Map.of(labels, label => (label, List<Drawn>()))
  for system in systems(drawing) {
    var times = beat_columns(system[0])
    found = List.filled_by(system.size - 1, i => i + 1).filter(line => label_of(system[line]) != "")
    order = found.map(line => label_of(system[line]))
    expect order == labels.filter(label => order.has(label))

    for line in found.sorted_by(line => not label_of(system[line]).ends_with(":")) {
      label = label_of(system[line])
      edit row = rows.get(label) else panic("its label was just checked")
      for column in label.size..system[line].size {
        if system[line][column] == " " { continue }
        start = if label.ends_with(":") {
          row.sum(sign => 8 >> sign.halvings)
        } else {
          times.get(column) else panic("{label} has a sign where nothing starts")
        }

        expect times.get_or_insert(column, start) == start
        row.push(sign_at(system, line, column, start, marks))
      }
    }

    // Signs that start together share a column, and later ones are further right.
    in_order = times.keys().sorted().map(column => times[column])
    expect every at in 1..in_order.size { in_order[at - 1] < in_order[at] }
    expect_no_stray_marks(system, marks)
  }

  rows
}

// Splits a drawing into its lines of music, each of which begins with the beats' numbers.
fn systems(drawing: Str) -> List<List<Columns>> {
  var found = List<List<Columns>>()
  for line in drawing.lines() {
    if line.starts_with("beat ") { found.push([]) }
    if edit found.last() is some(system) { system.push(columns(line)) }
  }

  found
}

fn columns(line: Str) -> Columns {
  var found = List<Text>()
  for char in line.chars {
    if char is not '\u{300}'..='\u{36f}' { found.push("") }
    found[found.size - 1].push_char(char)
  }

  found
}

fn label_of(line: Columns) -> Text { line.join("").cut(' ').0 }

// Returns the time that each beat's number stands for, by its column.
fn beat_columns(ruler: Columns) -> Map<Int, Int> {
  var times = Map<Int, Int>()
  for column in "beat ".size..ruler.size {
    if ruler[column - 1] != " " or ruler[column] == " " { continue }
    number = label_of(copy ruler[column..]).to_int() else panic("a beat has no number")
    times[column] = (number - 1) * 8
  }

  times
}

fn sign_at(system: [Columns], line: Int, column: Int, start: Int, marks: Marks) -> Drawn {
  var name = system[line][column]
  above = stacked(system, line, column, step: -1)
  below = stacked(system, line, column, step: 1)
  high = if marks.high is some(dot) { run(above, dot) } else { remove(edit name, combining_high) }
  low = if marks.low is some(dot) { run(below, dot) } else { remove(edit name, combining_low) }
  halvings = if marks.overline is some(stroke) {
    above.count(mark => mark == stroke)
  } else {
    remove(edit name, combining_overline)
  }

  Drawn { start, name: "{name}{"^".repeat(high)}{"v".repeat(low)}", halvings }
}

// Returns what's in the column, from next to the row outward, up to another row or a blank line.
fn stacked(system: [Columns], line: Int, column: Int, step: Int) -> List<Text> {
  var found = List<Text>(), at = line + step
  while system.get(at) is some(other) and other.first() == " " {
    found.push(other.get(column) else " ")
    at += step
  }

  found
}

fn run(marks: [Text], dot: Str) -> Int { marks.find_where(mark => mark != dot) else marks.size }

fn remove(edit name: Text, mark: Str) -> Int {
  count = name.count(mark)
  name = name.replace(mark, "")
  count
}

// Whatever stands between the rows is an overline, or a dot of exactly one sign.
fn expect_no_stray_marks(system: [Columns], marks: Marks) {
  var typed = 0, owned = 0
  for at, line in system {
    for column, char in line {
      if char == " " { continue }
      if line[0] == " " {
        if marks.overline != char { typed += 1 }
      } else if at > 0 {
        name = sign_at(system, at, column, 0, marks).name
        if marks.high is not none { owned += name.count("^") }
        if marks.low is not none { owned += name.count("v") }
      }
    }
  }

  expect typed == owned
}
