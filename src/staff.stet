// Draws rows of number notation, with their dots and overlines, in the composer's own signs.
import unicode
import ./beats { Cycle, Overlines, Ticks, ticks_per_beat }
import ./doubts
import ./grid { System }
import ./legend { Legend, Meaning }
import ./part { Action }
import ./pitch { Pitch }
import ./signs

pub data Symbol { start: Ticks, pitch: Pitch, overlines: Overlines = 0 }

// The symbols are in order of time.
pub data Row { label: Text, symbols: List<Symbol> }

// Some text, and its offset from the start of the music.
data Ink { offset: Size, text: Text }

// The lines that go above and below a row.
data Stacked { overlines: List<List<Ink>>, high: List<List<Ink>>, low: List<List<Ink>> }

const ruler_label = "beat"

pub fn symbol(start: Ticks, action: Action, overlines: Overlines, legend: Legend) -> Symbol {
  drawn = match action {
    :strike(struck) => struck
    :rest => Pitch { sign: rest_sign(legend) }
    :hold => Pitch { sign: hold_sign(legend) }
  }

  Symbol { start, pitch: drawn, overlines }
}

fn sign_for(wanted: Meaning, legend: Legend) -> Char? {
  for sign, meaning in legend.in_row {
    if meaning == wanted { return sign }
  }

  none
}

// A combined melody may need holds though no part has any. No legend can use "=" for anything.
pub fn hold_sign(legend: Legend) -> Char {
  sign_for(:hold, legend) else if legend.in_row.has('-') { '=' } else { '-' }
}

// A hold at a piece's start is silent, so a melody may need rests too, though no part has any.
fn rest_sign(legend: Legend) -> Char {
  sign_for(:rest, legend) else ['.', '0'].first_where(sign => not legend.in_row.has(sign)) else '='
}

pub fn draw(rows: [Row], cycle: Cycle, legend: Legend, width: Int) -> Text {
  labels = rows.map(row => unicode.display_width(row.label))
  margin = max(labels.max() else 0, ruler_label.size) + 1
  starts = rows.flat_map(row => row.symbols.map(each => each.start))
  grid.systems(starts, cycle, width - margin)
    .map(system => draw_system(rows, system, margin, legend))
    .join("\n")
}

fn draw_system(rows: [Row], system: System, margin: Size, legend: Legend) -> Text {
  var ruler = List<Ink>()
  for time in system.start..system.end by ticks_per_beat {
    ruler.push(Ink { offset: column(system, time), text: beats.position(time) })
  }

  var text = line(ruler_label, ruler, margin), follows_row = false, dots_above = List<Ink>()
  for row in rows {
    from = row.symbols.partition_point(each => each.start < system.start)
    to = row.symbols.partition_point(each => each.start < system.end)
    symbols = row.symbols[from..to]
    if symbols.is_empty() { continue }

    stacked = stacked_lines(symbols, system, legend)
    if follows_row and needs_blank_line(dots_above, stacked, symbols, system, legend) {
      text.add("\n")
    }

    for inks in stacked.overlines { text.add(line("", inks, margin)) }
    for inks in reverse stacked.high { text.add(line("", inks, margin)) }
    heads =
      symbols.map(each => Ink { offset: column(system, each.start), text: head(each, legend) })
    text.add(line(row.label, heads, margin))
    for inks in stacked.low { text.add(line("", inks, margin)) }
    follows_row = true
    dots_above = stacked.low.first() else []
  }

  text
}

fn stacked_lines(symbols: [Symbol], system: System, legend: Legend) -> Stacked {
  Stacked {
    overlines: overline_lines(symbols, system, legend.overline.first()),
    high: dot_lines(symbols, system, legend.high.first(), direction: 1),
    low: dot_lines(symbols, system, legend.low.first(), direction: -1),
  }
}

// Says whether a row has to be parted from the one above it, whose low dots are `dots_above`.
// Printed music has to read back, so this must agree with what dots.stet and doubts.stet refuse.
// report.tests reads it back, with and without each blank line above an overline.
fn needs_blank_line(
  dots_above: [Ink],
  stacked: Stacked,
  symbols: [Symbol],
  system: System,
  legend: Legend,
) -> Bool {
  // A dot that stood between two rows with nothing to fence it off could be either's.
  if stacked.overlines.is_empty() {
    return not dots_above.is_empty() or not stacked.high.is_empty()
  }

  // An overline is fence enough, unless a dot above it could raise a note of this row.
  if dots_above.is_empty() { return false }
  dot = legend.low.first() else return false
  offsets = Set.of(dots_above.map(ink => ink.offset))
  symbols.any(each => {
    doubts.could_raise(dot, legend.in_row.get(each.pitch.sign), legend)
      and offsets.has(column(system, each.start))
  })
}

fn column(system: System, time: Ticks) -> Size {
  system.columns.get(time) else panic("the grid has every beat and the start of every symbol")
}

// If the legend has no sign to stack, the composer typed combining marks, and gets them back.
fn head(symbol: Symbol, legend: Legend) -> Text {
  octave = symbol.pitch.octave
  var text = "{symbol.pitch.sign}"
  if octave < 0 and legend.low.is_empty() { text.add("{pitch.dot_below}".repeat(-octave)) }
  if octave > 0 and legend.high.is_empty() { text.add("{pitch.dot_above}".repeat(octave)) }
  if legend.overline.is_empty() {
    text.add("{signs.combining_overline}".repeat(symbol.overlines))
  }

  text
}

// Returns the lines of dots, beginning with the one that's nearest to the notes.
fn dot_lines(symbols: [Symbol], system: System, sign: Char?, direction: Int) -> List<List<Ink>> {
  dot = sign else return []
  var levels = List<List<Ink>>()
  for each in symbols {
    for level in 0..each.pitch.octave * direction {
      if level == levels.size { levels.push([]) }
      levels[level].push(Ink { offset: column(system, each.start), text: "{dot}" })
    }
  }

  levels
}

// Returns the lines from the top down. An overline joins the signs of one beat that share it.
fn overline_lines(symbols: [Symbol], system: System, sign: Char?) -> List<List<Ink>> {
  stroke = sign else return []
  var levels = List<List<Ink>>()
  for index, each in symbols {
    offset = column(system, each.start)
    for level in 0..each.overlines {
      var size = 1
      if symbols.get(index + 1) is some(next)
          and next.overlines > level
          and next.start / ticks_per_beat == each.start / ticks_per_beat {
        size = column(system, next.start) - offset
      }

      if level == levels.size { levels.push([]) }
      levels[level].push(Ink { offset, text: "{stroke}".repeat(size) })
    }
  }

  levels
}

fn line(label: Str, inks: [Ink], margin: Size) -> Text {
  var text = unicode.pad_end(label, margin), offset = 0
  for ink in inks {
    text.add(" ".repeat(ink.offset - offset))
    text.add(ink.text)
    offset = ink.offset + unicode.display_width(ink.text)
  }

  "{text}\n"
}
