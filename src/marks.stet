// Gives the signs in the rows the marks that are stacked above and below them, and refuses any mark
// that can't be placed for certain.
import ./dots
import ./doubts
import ./legend { Legend }
import ./lines { Glyph, Line }
import ./mistake
import ./overlines
import ./signs { Sign, Signs }

// Returns the signs of the parts' rows, each with its dots and overlines, or refuses the page.
// Each step goes over the whole page, so their order decides which of two mistakes is reported.
pub fn gather(page: [Line], legend: Legend) -> Signs {
  proved require lines.is_laid_out(page)
  claim if succeeds {
    every line in page {
      if line is :row(_, glyphs) {
        every glyph in glyphs { is_gathered(glyph, result.get(glyph.place), page, legend) }
      }
    }
  }

  claim if succeeds { dots.each_has_one_note(page, result, legend) }
  claim if succeeds { doubts.are_clear_of_comments(page, legend) }
  claim if succeeds { doubts.are_clear_of_overlines(page, result, legend) }

  // Nothing between the rows is passed over, such as a dot that the legend doesn't have.
  claim if succeeds {
    every line in page { is_well_stacked(line, legend) }
  }

  var gathered = signs.read(page, legend)
  check_stacked_lines(page, legend)
  overlines.gather(edit gathered, page, legend)
  dots.gather(edit gathered, page, legend)
  doubts.check(page, gathered, legend)
  gathered
}

fn check_stacked_lines(page: [Line], legend: Legend) {
  claim succeeds == every line in page { is_well_stacked(line, legend) }

  for line in page {
    :stacked(glyphs) = line else continue
    for glyph in glyphs {
      if not legend.is_stacked(glyph.char) {
        fail mistake.at(
          glyph.place,
          "the legend has no octave dot or overline \"{glyph.char}\". "
            + "A row of notes begins with its part's name and a colon",
        )
      }

      if not glyph.marks.is_empty() {
        fail mistake.at(glyph.place, "a combining mark can only go on a sign in a part's row")
      }
    }
  }
}

// A sign has the marks that are typed onto it and those that are stacked on it, and no others. Only
// a note has dots. A bar line is no sign, and has no marks to lose.
spec fn is_gathered(glyph: Glyph, found: Sign?, page: [Line], legend: Legend) -> Bool {
  place = glyph.place
  sign = found else return legend.in_row.get(glyph.char) == :bar and glyph.marks.is_empty()
  is_note = sign.meaning == :note
  sign.char == glyph.char
    and legend.in_row.get(glyph.char) == sign.meaning
    and sign.meaning != :bar
    and sign.high
      == signs.high_marks(glyph) + (if is_note { dots.typed_above(place, page, legend) } else { 0 })
    and sign.low
      == signs.low_marks(glyph) + (if is_note { dots.typed_below(place, page, legend) } else { 0 })
    and (is_note or sign.high + sign.low == 0)
    and sign.overlines
      == signs.overline_marks(glyph) + overlines.typed_above(place.line, place.column, page, legend)
}

spec fn is_well_stacked(line: Line, legend: Legend) -> Bool {
  :stacked(glyphs) = line else return true
  every glyph in glyphs {
    (legend.high + legend.low + legend.overline).has(glyph.char) and glyph.marks.is_empty()
  }
}
