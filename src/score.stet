// Reads a whole score, from its text to timed parts.
import ./beats { Cycle, Overlines }
import ./form { Outline }
import ./legend { Legend }
import ./lines { Glyph, Line }
import ./marks
import ./mistake { Place }
import ./names
import ./order { Entrance, Order }
import ./part { Action, Part, Written }
import ./pitch { Pitch }
import ./signs { Sign, Signs }

// One gong cycle of music. `first` and `second` are the pair. The others, such as a slower part and
// the gongs, go under it.
pub type Section {
  pub readonly name: Text,
  pub readonly cycle: Cycle,
  pub readonly first: Part,
  pub readonly second: Part,
  pub readonly others: List<Part>,
}
  // Every part fills the section's cycle.
  claim @first.cycle == @cycle and @second.cycle == @cycle
  claim every other in @others { other.cycle == @cycle }

pub fn Section.parts(self) -> List<Part> { [@first, @second] + @others }

// A score with no order is a single section with no name, which loops.
pub type Score {
  pub readonly legend: Legend,
  pub readonly sections: List<Section>,
  pub readonly order: Order?,
}
  claim @order is not none or @sections.size == 1

// Returns the pair's names, and then the others in the order of their first rows.
pub fn Score.part_names(self) -> Set<Text> {
  var names = Set.of([@legend.first_player, @legend.second_player])
  for section in @sections {
    for other in section.others { names.add(other.name) }
  }

  names
}

// Says whether the section is ever entered this way. A cycle that loops only follows itself.
pub spec fn is_entered(score: Score, section: Int, entrance: Entrance) -> Bool {
  whole = score.order else return section == 0 and entrance == :after(0)
  order.is_entered(order.played(whole.runs), section, entrance)
}

// Returns each section's entrances, beginning with that of its first playing.
pub fn Score.entrances(self) -> List<Set<Entrance>> {
  claim result.size == @sections.size
  claim every section in 0..result.size, entrance: Entrance {
    result[section].has(entrance) == is_entered(self, section, entrance)
  }

  played = @order else return [Set.of([Entrance.after(0)])]
  order.entrances(played.runs, @sections.size)
}

// What each player is sounding just before a section that's entered this way.
spec fn carried(score: Score, entrance: Entrance) -> (Pitch?, Pitch?) {
  :after(index) = entrance else return (none, none)
  before = score.sections.get(index) else return (none, none)
  (before.first.cells.last()?.sound, before.second.cells.last()?.sound)
}

// Returns a section's pair, as it sounds when it's entered this way.
pub fn Score.pair(self, section: Size, entrance: Entrance) -> (Part, Part) {
  claim part.is_played_after(result.0, @sections[section].first, carried(self, entrance).0)
  claim part.is_played_after(result.1, @sections[section].second, carried(self, entrance).1)

  entered = @sections[section]
  :after(before) = entrance else return (entered.first.after(none), entered.second.after(none))
  (
    entered.first.after(@sections[before].first.last_sound()),
    entered.second.after(@sections[before].second.last_sound()),
  )
}

// One line of a part. A long part has several, which are played one after another.
data Row { name: Text, line: Int, signs: List<Written> }

// Reading stops at the first mistake, and each step goes over the whole score before the next one
// begins. So moving a step changes which refusal a score with two mistakes gets.
pub fn read(input: [u8]) -> Score {
  claim if succeeds {
    lines.read(input) returns page
      and legend.read(lines.entries(page)) returns legend
      and form.read(page, legend) returns plan
      and marks.gather(page, legend) returns gathered
      and result.legend == legend
      and result.order == plan.order
      and result.sections.size == plan.outlines.size
      and every i, outline in plan.outlines {
        is_read_from(result.sections[i], outline, page, gathered, legend)
      }
  }

  page = lines.read(input)
  legend = legend.read(lines.entries(page))
  plan = form.read(page, legend)
  names.check(lines.labels(page), legend)
  gathered = marks.gather(page, legend)
  sections = plan.outlines.map(outline => read_section(outline, page, gathered, legend))
  Score { legend, sections, order: plan.order }
}

fn read_section(outline: Outline, page: [Line], gathered: Signs, legend: Legend) -> Section {
  claim if succeeds { is_read_from(result, outline, page, gathered, legend) }

  found = rows(page[outline.start..outline.end], outline.start + 1, gathered, legend) catch e {
    fail outline.locate(e)
  }

  assemble(found, outline, legend) catch e { fail outline.locate(e) }
}

// The section has the parts that are typed on its lines, with all their signs and no others.
spec fn is_read_from(
  section: Section,
  outline: Outline,
  page: [Line],
  gathered: Signs,
  legend: Legend,
) -> Bool {
  if not (outline.start <= outline.end <= page.size) { return false }
  typed = page[outline.start..outline.end]
  section.name == outline.name
    and section.cycle == outline.cycle
    and has_the_parts(section, typed, legend)
    and every each in [section.first, section.second] + section.others {
      is_as_typed(written(each), typed_places(typed, each.name, gathered), gathered)
    }
}

// The pair is the one that the legend names, and each other name that begins a row has one part.
spec fn has_the_parts(section: Section, page: [Line], legend: Legend) -> Bool {
  pair = [legend.first_player, legend.second_player]
  [section.first.name, section.second.name] == pair
    and (every line in page {
      if line is :row(name, _) {
        pair.has(name) or any other in section.others { other.name == name }
      }
    })
    and (every other in section.others { not pair.has(other.name) })
    and are_distinct(section.others)
}

spec fn are_distinct(parts: [Part]) -> Bool {
  every i in 0..parts.size, j in 0..i { parts[i].name != parts[j].name }
}

spec fn written(each: Part) -> [Written] { each.cells.map(cell => cell.written) }

// Returns where a part's signs stand, row after row and from left to right.
spec fn typed_places(page: [Line], name: Str, gathered: Signs) -> [Place] {
  page.flat_map(line => {
    if line is :row(label, glyphs) and label == name { sign_places(glyphs, gathered) } else { [] }
  })
}

spec fn sign_places(glyphs: [Glyph], gathered: Signs) -> [Place] {
  glyphs.map(glyph => glyph.place).filter(place => gathered.has(place))
}

// These are the signs at those places, with none left out, added or moved.
spec fn is_as_typed(found: [Written], places: [Place], gathered: Signs) -> Bool {
  found.map(each => each.place) == places and every each in found {
    gathered.get(each.place) is some(sign) and says_the_same(each, sign)
  }
}

// A note is an octave higher for each dot above it, or lower for each dot below it.
spec fn says_the_same(each: Written, sign: Sign) -> Bool {
  each.overlines == sign.overlines and match each.action {
    :strike(pitch) => sign.meaning is :note | :gong
      and pitch.sign == sign.char
      and max(pitch.octave, 0) == sign.high
      and max(-pitch.octave, 0) == sign.low
    :rest => sign.meaning == :rest
    :hold => sign.meaning == :hold
  }
}

spec fn signs_of(all_rows: [Row], name: Str) -> [Written] {
  all_rows.filter(row => row.name == name).flat_map(row => row.signs)
}

fn assemble(all_rows: [Row], outline: Outline, legend: Legend) -> Section {
  claim if succeeds {
    result.name == outline.name
      and result.cycle == outline.cycle
      and result.first.name == legend.first_player
      and result.second.name == legend.second_player
      and (every other in result.others { not is_player(other.name, legend) })
      and are_distinct(result.others)
  }

  claim if succeeds {
    every row in all_rows {
      is_player(row.name, legend) or any other in result.others { other.name == row.name }
    }
  }

  claim if succeeds {
    every each in [result.first, result.second] + result.others {
      written(each) == signs_of(all_rows, each.name)
    }
  }

  groups = all_rows.group_by(row => row.name)
  var parts = List<Part>()
  for name, part_rows in groups {
    invariant every each in parts { each.cycle == outline.cycle }
    invariant every each in parts { written(each) == signs_of(all_rows, each.name) }
    invariant every each in parts { not _rest.has(each.name) }
    invariant are_distinct(parts)
    invariant every row in all_rows {
      _rest.has(row.name) or any each in parts { each.name == row.name }
    }

    parts.push(timed(name, part_rows, outline.cycle))
  }

  Section {
    name: outline.name,
    cycle: outline.cycle,
    first: player(parts, legend.first_player),
    second: player(parts, legend.second_player),
    others: parts.filter(each => not is_player(each.name, legend)),
  }
}

fn is_player(name: Str, legend: Legend) -> Bool {
  name == legend.first_player or name == legend.second_player
}

fn player(parts: [Part], name: Str) -> Part {
  parts.first_where(each => each.name == name)
    else fail mistake.anywhere("the pair names {name}, but no row begins with \"{name}:\"")
}

// `page` may be a stretch of the score, which begins on `first_line`.
fn rows(page: [Line], first_line: Int, gathered: Signs, legend: Legend) -> List<Row> {
  claim if succeeds {
    every line in page {
      if line is :row(name, _) {
        any row in result { row.name == name }
      }
    }
  }

  claim if succeeds {
    every name: Text {
      is_as_typed(signs_of(result, name), typed_places(page, name, gathered), gathered)
    }
  }

  var found = List<Row>()
  for index, line in page {
    invariant every name: Text {
      is_as_typed(signs_of(found, name), typed_places(page[..index], name, gathered), gathered)
    }

    :row(name, glyphs) = line else continue
    found.push(Row {
      name,
      line: first_line + index,
      signs: row_signs(name, glyphs, gathered, legend),
    })
  }

  found
}

fn row_signs(name: Str, glyphs: [Glyph], gathered: Signs, legend: Legend) -> List<Written> {
  claim if succeeds { is_as_typed(result, sign_places(glyphs, gathered), gathered) }

  var found = List<Written>()
  for at, glyph in glyphs {
    invariant is_as_typed(found, sign_places(glyphs[..at], gathered), gathered)

    sign = gathered.get(glyph.place) else continue  // It's a bar line.
    if sign.meaning == :gong and is_player(name, legend) {
      fail mistake.at(glyph.place, "a gong mark can't be in a part of the pair")
    }

    found.push(finished(sign, glyph.place))
  }

  found
}

fn finished(sign: Sign, place: Place) -> Written {
  claim if succeeds { result.place == place and says_the_same(result, sign) }

  // Whatever is stacked on it, a sign is a rest only if the legend says so.
  claim if succeeds { (result.action == :rest) == (sign.meaning == :rest) }

  if sign.high > 0 and sign.low > 0 {
    fail mistake.at(place, "this note has dots both above and below it")
  }

  count = Overlines.of(sign.overlines)
    else fail mistake.at(place, "this sign has more than {beats.max_overlines} overlines")
  action: Action = match sign.meaning {
    :note | :gong => :strike(Pitch { sign: sign.char, octave: sign.high - sign.low })
    :rest => :rest
    :hold => :hold
    :bar => panic("bar lines aren't among the signs")
  }

  Written { place, action, overlines: count }
}

fn timed(name: Str, part_rows: [Row], cycle: Cycle) -> Part {
  claim if succeeds { result.name == name and result.cycle == cycle }
  claim if succeeds { written(result) == part_rows.flat_map(row => row.signs) }

  Part(name, part_rows.flat_map(row => row.signs), cycle) catch misfit {
    problem = match misfit {
      :only_holds => "has nothing but holds"
      :wrong_length(total) =>
        "lasts {beats.length(total)}, but the cycle is {beats.length(cycle)}{by_row(part_rows)}"
    }

    fail mistake.at(Place { line: part_rows[0].line, column: 1 }, "{name} {problem}")
  }
}

// Helps the composer to find which row of a long part is wrong.
fn by_row(part_rows: [Row]) -> Text {
  if part_rows.size == 1 { return "" }
  lengths = part_rows.map(row => "line {row.line} has {beats.fraction(part.length(row.signs))}")
  " ({lengths.join(", ")})"
}
