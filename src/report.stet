// The reports that the command prints.
import unicode
import ./beats { Ticks }
import ./findings { Finding }
import ./form { Outline }
import ./interlock { Incident }
import ./joins { Listed }
import ./legend { Legend }
import ./melody { Step }
import ./mistake
import ./notes
import ./order { Entrance }
import ./part { Action, Part }
import ./pitch { Pitch }
import ./score { Score }
import ./staff { Row, Symbol }

// Lists each note as it was read, so that the composer can see where a dot or an overline went.
pub fn timed_notes(score: Score) -> Text {
  var rows: List<List<Text>> = [["part", "note", "beat", "length", "written at"]]
  for name, played in notes.by_part(score) {
    for note in played {
      (start, length) = (beats.position(note.start), beats.fraction(note.end - note.start))
      rows.push([name, note.pitch.text(), start, length, note.place.text()])
    }
  }

  "Timed notes\n\n{unicode.format_table(rows, [])}"
}

pub fn check(score: Score, listed: [List<Listed>]) -> Text {
  first = score.legend.first_player
  second = score.legend.second_player
  holes = listed.sum(section => section.count(row => row.finding.trouble == :hole))
  clashes = listed.sum(section => section.size) - holes
  heading = "Check of {first} and {second}: "
    + "{holes.with_noun("hole", "holes")}, {clashes.with_noun("clash", "clashes")}\n"
  if holes + clashes == 0 { return heading }

  rows = match score.form {
    :looped(_) => loop_table(listed[0], first, second)
    :piece(outlines, _) => piece_table(listed, outlines, first, second)
  }

  "{heading}\n{unicode.format_table(rows, [])}"
}

fn loop_table(listed: [Listed], first: Str, second: Str) -> List<List<Text>> {
  var rows: List<List<Text>> = [["beat", "length", "{first} at", "{second} at", "what happens"]]
  for row in listed {
    (beat, length, first_at, second_at, what) = columns_of(row.finding)
    rows.push([beat, length, first_at, second_at, what])
  }

  rows
}

fn piece_table(
  listed: [List<Listed>],
  outlines: [Outline],
  first: Str,
  second: Str,
) -> List<List<Text>> {
  var rows: List<List<Text>> = [
    ["section", "beat", "length", "{first} at", "{second} at", "when", "what happens"],
  ]
  for index, outline in outlines {
    for row in listed[index] {
      (beat, length, first_at, second_at, what) = columns_of(row.finding)
      rows.push([
        outline.name,
        beat,
        length,
        first_at,
        second_at,
        when(row.entrance, outlines),
        what,
      ])
    }
  }

  rows
}

// Returns a finding's beat, its length, where each player's sign is written, and what happens.
inline fn columns_of(finding: Finding) -> (Text, Text, Text, Text, Text) {
  (
    beats.position(finding.start),
    beats.fraction(finding.end - finding.start),
    finding.first_at.text(),
    finding.second_at.text(),
    what_happens(finding),
  )
}

fn when(entrance: Entrance?, outlines: [Outline]) -> Text {
  match entrance {
    none => "always"
    some(:at_start) => "at the start"
    some(:after(before)) => "after {outlines[before].name}"
  }
}

fn what_happens(finding: Finding) -> Text {
  times = if finding.times > 1 { " ({finding.times.with_commas()} times)" } else { "" }
  match finding.trouble {
    :hole => "hole: neither player sounds"
    :clash(a, b) => "clash: {a.text()}+{b.text()} isn't on your list{times}"
  }
}

// Returns what follows a heading: the order, and each section's drawing under its name. `draw` gets
// a section's index and its parts outside the pair, which keep one order throughout.
fn by_section(score: Score, draw: fn(Size, List<Part>) -> Text) -> Text {
  var ranks = Map<Text, Size>()
  for rank, name in score.part_names().keys() { ranks[name] = rank }

  drawings = List.filled_by(score.sections.size, index => {
    draw(index, score.sections[index].others.sorted_by(other => ranks[other.name]))
  })

  match score.form {
    :looped(_) => "\n{drawings[0]}"
    :piece(outlines, order) => {
      var text = "Order: {order.words}\n"
      for index, outline in outlines { text.add("\nSection {outline.name}\n\n{drawings[index]}") }
      text
    }
  }
}

// Draws one part above those that the pair plays against, such as the slower part and the gongs.
pub fn practice(score: Score, name: Str, width: Int) -> Text {
  names = score.part_names()
  if not names.has(name) {
    fail mistake.anywhere("there's no part \"{name}\". The parts are {names.keys().join(", ")}")
  }

  music = by_section(score, (index, others) => {
    section = score.sections[index]
    parts = section.parts()
    part = parts.first_where(each => each.name == name) else return "tacet\n"
    under = others.filter(other => other.name != name)
    rows = ([part] + under).map(each => as_written(each, score.legend))
    staff.draw(rows, section.cycle, score.legend, width)
  })

  "Practice part for {name}\n{music}"
}

fn as_written(part: Part, legend: Legend) -> Row {
  symbols = part.cells.map(cell => {
    staff.symbol(cell.start, cell.written.action, cell.written.overlines, legend)
  })

  Row { label: "{part.name}:", symbols }
}

const both_mark: Char = '+'
const hole_mark: Char = '?'
const clash_mark: Char = '!'

// Draws the pair's melody at each section's first playing.
pub fn combined_melody(score: Score, width: Int) -> Text {
  legend = score.legend
  entrances = score.entrances()
  music = by_section(score, (index, others) => {
    entrance = entrances[index].keys()[0]
    (first, second) = score.pair(index, entrance)
    incidents = interlock.incidents(first, second, legend.together)
    under = others.map(other => as_written(other, legend))
    staff.draw(melody_rows(first, second, incidents, legend) + under, first.cycle, legend, width)
  })

  (first_mark, second_mark) = player_marks(legend.first_player, legend.second_player)
  key =
    "{first_mark} {legend.first_player}, {second_mark} {legend.second_player}, {both_mark} both, "
      + "{staff.hold_sign(legend)} still ringing, {hole_mark} hole, {clash_mark} clash"
  "Combined melody\n{key}\n{music}"
}

// Returns the melody, with who plays each note and where each hole and each stroke of a clash is.
fn melody_rows(
  first_part: Part,
  second_part: Part,
  incidents: [Incident],
  legend: Legend,
) -> List<Row> {
  steps = melody.combine(first_part, second_part)
  (first_mark, second_mark) = player_marks(first_part.name, second_part.name)

  var partner = List<Symbol>(), players = List<Symbol>()
  for step in steps {
    match (step.first, step.second) {
      (some(first), some(second)) => {
        if first != second { partner.push(Symbol { start: step.start, pitch: second }) }
        players.push(mark(step.start, both_mark))
      }
      (some(_), none) => players.push(mark(step.start, first_mark))
      (none, some(_)) => players.push(mark(step.start, second_mark))
      (none, none) => {}
    }
  }

  troubles = incidents.map(each => {
    mark(each.start, if each.trouble == :hole { hole_mark } else { clash_mark })
  })

  [
    Row { label: "melody:", symbols: steps.flat_map(step => spelled(step, legend)) },
    Row { label: "with", symbols: partner },
    Row { label: "player", symbols: players },
    Row { label: "check", symbols: troubles },
  ]
}

fn mark(start: Ticks, sign: Char) -> Symbol { Symbol { start, pitch: Pitch { sign } } }

// The players go by their initials, or by a and b if those wouldn't tell them apart.
fn player_marks(first: Str, second: Str) -> (Char, Char) {
  if (initial(first), initial(second)) is (some(a), some(b)) and a != b {
    (a, b)
  } else {
    ('a', 'b')
  }
}

fn initial(name: Str) -> Char? {
  letter = try name.char_list().first()
  if unicode.is_letter(letter) and unicode.char_width(letter) == 1 { letter } else { none }
}

// When both players strike, the first player's note goes in the melody's own row.
fn spelled(step: Step, legend: Legend) -> List<Symbol> {
  filler: Action = if step.is_sounding { :hold } else { :rest }
  var action = if (step.first else step.second) is some(pitch) {
    Action.strike(pitch)
  } else {
    filler
  }

  var symbols = List<Symbol>(), start = step.start
  for overlines in beats.spell(step.start, step.end) {
    symbols.push(staff.symbol(start, action, overlines, legend))
    start += beats.duration(overlines)
    action = filler
  }

  symbols
}
