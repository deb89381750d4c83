// The signs in the parts' own rows, while the marks that are stacked on them are being gathered.
import ./legend { Legend, Meaning }
import ./lines { Glyph, Line }
import ./mistake { Place }
import ./pitch

// `high`, `low` and `overlines` count the marks that have been found for this sign.
pub data Sign { char: Char, meaning: Meaning, high: Size = 0, low: Size = 0, overlines: Size = 0 }

// Every sign that takes up time. Bar lines are only for the eye, and are left out.
pub type Signs = Map<Place, Sign>

pub const combining_overline: Char = '\u{305}'
const combining_macron: Char = '\u{304}'
const combining_double_overline: Char = '\u{33f}'

pub fn read(lines: [Line], legend: Legend) -> Signs {
  var signs = Signs()
  for line in lines {
    :row(_, glyphs) = line else continue
    for glyph in glyphs {
      sign = read_sign(glyph, legend)
      if sign.meaning != :bar { signs[glyph.place] = sign }
    }
  }

  signs
}

fn read_sign(glyph: Glyph, legend: Legend) -> Sign {
  meaning = legend.in_row.get(glyph.char) else fail mistake.at(
    glyph.place,
    "the legend has no note, rest, hold, gong or bar \"{glyph.char}\"",
  )

  var sign = Sign { char: glyph.char, meaning }
  for mark in glyph.marks {
    if mark == pitch.dot_above {
      sign.high += 1
    } else if mark == pitch.dot_below {
      sign.low += 1
    } else if mark == combining_overline or mark == combining_macron {
      sign.overlines += 1
    } else if mark == combining_double_overline {
      sign.overlines += 2
    } else {
      code = Int(mark).hex(4).upper_ascii()
      fail mistake.at(glyph.place, "the mark U+{code} is neither an octave dot nor an overline")
    }
  }

  if meaning != :note and (sign.high > 0 or sign.low > 0) {
    fail mistake.at(glyph.place, "only a note can have an octave dot")
  }

  if meaning == :bar and sign.overlines > 0 {
    fail mistake.at(glyph.place, "a bar line takes no time, so it can't have an overline")
  }

  sign
}
