// Writes out the signs of each row, once their dots and overlines have been gathered.
import ./beats { Overlines }
import ./legend { Legend }
import ./lines { Glyph, Line }
import ./mistake { Place }
import ./part { Action, Written }
import ./pitch { Pitch }
import ./signs { Sign, Signs }

// One line of a part. A long part has several, which are played one after another.
pub data Row { name: Text, line: Int, signs: List<Written> }

// `page` may be a stretch of the score, which begins on `first_line`.
pub fn read(page: [Line], first_line: Int, gathered: Signs, legend: Legend) -> List<Row> {
  claim if succeeds {
    every line in page {
      if line is :row(name, _) {
        any row in result { row.name == name }
      }
    }
  }

  claim if succeeds {
    every name: Text {
      is_as_typed(signs_of(result, name), typed_places(page, name, gathered), gathered)
    }
  }

  var found = List<Row>()
  for index, line in page {
    invariant every name: Text {
      is_as_typed(signs_of(found, name), typed_places(page[..index], name, gathered), gathered)
    }

    :row(name, glyphs) = line else continue
    found.push(Row {
      name,
      line: first_line + index,
      signs: row_signs(name, glyphs, gathered, legend),
    })
  }

  found
}

fn row_signs(name: Str, glyphs: [Glyph], gathered: Signs, legend: Legend) -> List<Written> {
  claim if succeeds { is_as_typed(result, sign_places(glyphs, gathered), gathered) }

  var found = List<Written>()
  for at, glyph in glyphs {
    invariant is_as_typed(found, sign_places(glyphs[..at], gathered), gathered)

    sign = gathered.get(glyph.place) else continue  // It's a bar line.
    if sign.meaning == :gong and legend.is_player(name) {
      fail mistake.at(glyph.place, "a gong mark can't be in a part of the pair")
    }

    found.push(finished(sign, glyph.place))
  }

  found
}

fn finished(sign: Sign, place: Place) -> Written {
  claim if succeeds { result.place == place and says_the_same(result, sign) }

  // Whatever is stacked on it, a sign is a rest only if the legend says so.
  claim if succeeds { (result.action == :rest) == (sign.meaning == :rest) }

  if sign.high > 0 and sign.low > 0 {
    fail mistake.at(place, "this note has dots both above and below it")
  }

  count = Overlines.of(sign.overlines)
    else fail mistake.at(place, "this sign has more than {beats.max_overlines} overlines")
  action: Action = match sign.meaning {
    :note | :gong => :strike(Pitch { sign: sign.char, octave: sign.high - sign.low })
    :rest => :rest
    :hold => :hold
    :bar => panic("bar lines aren't among the signs")
  }

  Written { place, action, overlines: count }
}

pub spec fn signs_of(all_rows: [Row], name: Str) -> [Written] {
  all_rows.filter(row => row.name == name).flat_map(row => row.signs)
}

// Returns where a part's signs stand, row after row and from left to right.
pub spec fn typed_places(page: [Line], name: Str, gathered: Signs) -> [Place] {
  page.flat_map(line => {
    if line is :row(label, glyphs) and label == name { sign_places(glyphs, gathered) } else { [] }
  })
}

spec fn sign_places(glyphs: [Glyph], gathered: Signs) -> [Place] {
  glyphs.map(glyph => glyph.place).filter(place => gathered.has(place))
}

// These are the signs at those places, with none left out, added or moved.
pub spec fn is_as_typed(found: [Written], places: [Place], gathered: Signs) -> Bool {
  found.map(each => each.place) == places and every each in found {
    gathered.get(each.place) is some(sign) and says_the_same(each, sign)
  }
}

// A note is an octave higher for each dot above it, or lower for each dot below it.
spec fn says_the_same(each: Written, sign: Sign) -> Bool {
  each.overlines == sign.overlines and match each.action {
    :strike(pitch) => sign.meaning is :note | :gong
      and pitch.sign == sign.char
      and max(pitch.octave, 0) == sign.high
      and max(-pitch.octave, 0) == sign.low
    :rest => sign.meaning == :rest
    :hold => sign.meaning == :hold
  }
}
