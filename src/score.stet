// Reads a whole score, from its text to timed parts.
import ./beats { Overlines }
import ./dots
import ./legend { Legend }
import ./lines { Line }
import ./mistake { Mistake, Place }
import ./overlines
import ./part { Action, Part, Written }
import ./pitch { Pitch }
import ./signs { Sign, Signs }

// `first` and `second` are the pair. The others, such as a slower part and the gongs, go under it.
pub type Score {
  pub readonly legend: Legend,
  pub readonly first: Part,
  pub readonly second: Part,
  pub readonly others: List<Part>,
}
  // Every part fills the cycle that the legend states.
  claim @first.cycle == @legend.cycle and @second.cycle == @legend.cycle
  claim every other in @others { other.cycle == @legend.cycle }

pub fn Score.parts(self) -> List<Part> { [@first, @second] + @others }

pub fn Score.part(self, name: Str) -> Part {
  all = @parts()
  all.first_where(each => each.name == name) else {
    names = all.map(each => each.name).join(", ")
    fail mistake.anywhere("there's no part \"{name}\". The parts are {names}")
  }
}

// One line of a part. A long part has several, which are played one after another.
data Row { name: Text, line: Int, signs: List<Written> }

pub fn read(input: [u8]) -> Score {
  page = lines.read(input)
  key = legend.read(page.filter_map(line => if line is :entry(entry) { entry } else { none }))
  var gathered = signs.read(page, key)
  check_stacked_lines(page, key)
  overlines.gather(edit gathered, page, key)
  dots.gather(edit gathered, page, key)
  assemble(rows(page, gathered, key), key)
}

fn assemble(all_rows: [Row], take key: Legend) -> Score {
  var parts = List<Part>()
  for name, part_rows in all_rows.group_by(row => row.name) {
    invariant every each in parts { each.cycle == key.cycle }

    parts.push(timed(name, part_rows, key))
  }

  Score {
    first: player(parts, key.first_player),
    second: player(parts, key.second_player),
    others: parts.filter(each => not is_player(each.name, key)),
    legend: key,
  }
}

fn is_player(name: Str, key: Legend) -> Bool {
  name == key.first_player or name == key.second_player
}

fn player(parts: [Part], name: Str) -> Part {
  parts.first_where(each => each.name == name)
    else fail mistake.anywhere("the pair names {name}, but no row begins with \"{name}:\"")
}

fn check_stacked_lines(page: [Line], key: Legend) {
  known = key.high + key.low + key.overline
  for line in page {
    :stacked(glyphs) = line else continue
    for glyph in glyphs {
      if not known.has(glyph.char) {
        fail mistake.at(
          glyph.place,
          "the legend has no octave dot or overline \"{glyph.char}\". "
            + "A row of notes begins with its part's name and a colon",
        )
      }

      if not glyph.marks.is_empty() {
        fail mistake.at(glyph.place, "a combining mark can only go on a sign in a part's row")
      }
    }
  }
}

fn rows(page: [Line], gathered: Signs, key: Legend) -> List<Row> {
  var found = List<Row>()
  for index, line in page {
    :row(name, glyphs) = line else continue
    var row = Row { name, line: index + 1, signs: [] }
    for glyph in glyphs {
      sign = gathered.get(glyph.place) else continue  // It's a bar line.
      if sign.meaning == :gong and is_player(name, key) {
        fail mistake.at(glyph.place, "a gong mark can't be in a part of the pair")
      }

      row.signs.push(finished(sign, glyph.place))
    }

    found.push(row)
  }

  found
}

fn finished(sign: Sign, place: Place) -> Written {
  // Whatever is stacked on it, a sign is a rest only if the legend says so.
  claim if succeeds { (result.action == :rest) == (sign.meaning == :rest) }

  if sign.high > 0 and sign.low > 0 {
    fail mistake.at(place, "this note has dots both above and below it")
  }

  count = Overlines.of(sign.overlines)
    else fail mistake.at(place, "this sign has more than {beats.max_overlines} overlines")
  action: Action = match sign.meaning {
    :note | :gong => :strike(Pitch { sign: sign.char, octave: sign.high - sign.low })
    :rest => :rest
    :hold => :hold
    :bar => panic("bar lines aren't among the signs")
  }

  Written { place, action, overlines: count }
}

fn timed(name: Str, part_rows: [Row], key: Legend) -> Part {
  claim if succeeds { result.cycle == key.cycle }

  Part(name, part_rows.flat_map(row => row.signs), key.cycle) catch misfit {
    problem = match misfit {
      :only_holds => "has nothing but holds"
      :wrong_length(total) =>
        "lasts {beats.length(total)}, but the cycle is {beats.length(key.cycle)}{by_row(part_rows)}"
    }

    fail mistake.at(Place { line: part_rows[0].line, column: 1 }, "{name} {problem}")
  }
}

// Helps the composer to find which row of a long part is wrong.
fn by_row(part_rows: [Row]) -> Text {
  if part_rows.size == 1 { return "" }
  lengths = part_rows.map(row => "line {row.line} has {beats.fraction(part.length(row.signs))}")
  " ({lengths.join(", ")})"
}
