// The signs in the parts' own rows, while the marks that are stacked on them are being gathered.
import ./legend { Legend, Meaning }
import ./lines { Glyph, Line }
import ./mistake { Place }
import ./pitch

// `high`, `low` and `overlines` count the marks that have been found for this sign.
pub data Sign { char: Char, meaning: Meaning, high: Size = 0, low: Size = 0, overlines: Size = 0 }

// Every sign that takes up time. Bar lines are only for the eye, and are left out.
pub type Signs = Map<Place, Sign>

pub fn has_note(signs: Signs, place: Place) -> Bool { signs.get(place)?.meaning == :note }

pub const combining_overline: Char = '\u{305}'
const combining_macron: Char = '\u{304}'
const combining_double_overline: Char = '\u{33f}'

// These count a glyph's combining marks. They spell out the codes, so as to check the constants
// too.
pub spec fn high_marks(glyph: Glyph) -> Int { glyph.marks.count_of('\u{307}') }

pub spec fn low_marks(glyph: Glyph) -> Int { glyph.marks.count_of('\u{323}') }

pub spec fn overline_marks(glyph: Glyph) -> Int {
  glyph.marks.count_of('\u{304}')
    + glyph.marks.count_of('\u{305}')
    + 2 * glyph.marks.count_of('\u{33f}')
}

spec fn is_read_from(sign: Sign, glyph: Glyph, legend: Legend) -> Bool {
  sign.char == glyph.char
    and legend.in_row.get(glyph.char) == sign.meaning
    and sign.high == high_marks(glyph)
    and sign.low == low_marks(glyph)
    and sign.overlines == overline_marks(glyph)
}

// Nothing is lost by leaving out a bar line, since it has no marks.
spec fn is_kept(glyph: Glyph, signs: Signs, legend: Legend) -> Bool {
  if legend.in_row.get(glyph.char) == :bar {
    not signs.has(glyph.place) and glyph.marks.is_empty()
  } else {
    signs.get(glyph.place) is some(sign) and is_read_from(sign, glyph, legend)
  }
}

pub fn read(page: [Line], legend: Legend) -> Signs {
  proved require lines.is_laid_out(page)
  claim if succeeds {
    every line in page {
      if line is :row(_, glyphs) {
        every glyph in glyphs { is_kept(glyph, result, legend) }
      }
    }
  }

  claim if succeeds {
    every place, sign in result {
      lines.is_row(place.line, page) and (sign.meaning == :note or sign.high + sign.low == 0)
    }
  }

  var signs = Signs()
  for index, line in page {
    invariant every place, _ in signs { place.line <= index }

    :row(_, glyphs) = line else continue
    for at, glyph in glyphs {
      invariant every place, _ in signs {
        place.line <= index or any done in glyphs[..at] { done.place == place }
      }

      invariant every done in glyphs[..at] { is_kept(done, signs, legend) }

      sign = read_sign(glyph, legend)
      if sign.meaning != :bar { signs[glyph.place] = sign }
    }
  }

  signs
}

fn read_sign(glyph: Glyph, legend: Legend) -> Sign {
  claim if succeeds { is_read_from(result, glyph, legend) }
  claim if succeeds { result.meaning == :note or result.high + result.low == 0 }
  claim if succeeds and result.meaning == :bar { glyph.marks.is_empty() }

  meaning = legend.in_row.get(glyph.char) else fail mistake.at(
    glyph.place,
    "the legend has no note, rest, hold, gong or bar \"{glyph.char}\"",
  )

  var sign = Sign { char: glyph.char, meaning }
  for mark in glyph.marks {
    if mark == pitch.dot_above {
      sign.high += 1
    } else if mark == pitch.dot_below {
      sign.low += 1
    } else if mark == combining_overline or mark == combining_macron {
      sign.overlines += 1
    } else if mark == combining_double_overline {
      sign.overlines += 2
    } else {
      code = Int(mark).hex(4).upper_ascii()
      fail mistake.at(glyph.place, "the mark U+{code} is neither an octave dot nor an overline")
    }
  }

  if meaning != :note and (sign.high > 0 or sign.low > 0) {
    fail mistake.at(glyph.place, "only a note can have an octave dot")
  }

  if meaning == :bar and sign.overlines > 0 {
    fail mistake.at(glyph.place, "a bar line takes no time, so it can't have an overline")
  }

  sign
}
