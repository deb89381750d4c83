// Refuses a dot that touches just one note, but may have been meant for another. That can only be
// if its sign is both high and low, since then nothing but its place says whose it is.
import ./dots
import ./legend { Legend, Meaning }
import ./lines { Line }
import ./mistake { Place }
import ./signs { Signs, has_note }

pub fn check(page: [Line], signs: Signs, legend: Legend) {
  proved require lines.is_laid_out(page)
  proved require every place, _ in signs { lines.is_row(place.line, page) }
  claim succeeds
    == (are_clear_of_comments(page, legend) and are_clear_of_overlines(page, signs, legend))

  check_beside_comments(page, legend)
  check_above_overlines(page, signs, legend)
}

// A comment may be the dot's own row, or stand between the two. The dot would then go to the row on
// its other side.
fn check_beside_comments(page: [Line], legend: Legend) {
  proved require lines.is_laid_out(page)
  claim succeeds == are_clear_of_comments(page, legend)

  for index, line in page {
    :stacked(glyphs) = line else continue
    if page.get(index - 1) != :comment and page.get(index + 1) != :comment { continue }
    if glyphs.first_where(glyph => legend.is_high_and_low(glyph.char)) is some(dot) {
      prove is_two_way(index + 1, dot.place.column, page, legend)
      fail mistake.at(
        dot.place,
        "this dot touches a comment's line, which may have parted it from its row. "
          + "If so, move the comment, or comment out the dot too. "
          + "If not, put a blank line between the dot and the comment",
      )
    }
  }
}

// A high dot that's typed above its overline by mistake would go to the note above it.
fn check_above_overlines(page: [Line], signs: Signs, legend: Legend) {
  proved require lines.is_laid_out(page)
  proved require every place, _ in signs { lines.is_row(place.line, page) }
  claim succeeds == are_clear_of_overlines(page, signs, legend)

  for index, line in page {
    invariant every dot: Place {
      if dot.line <= index { not is_over_overline(dot, page, signs, legend) }
    }

    :stacked(glyphs) = line else continue
    if page.get(index - 1) is not some(:row(_, _)) { continue }
    next_row = overlined_row_below(index + 1, page, legend) else continue
    for dot in glyphs {
      if not legend.is_high_and_low(dot.char) { continue }  // This only spares the two lookups.
      above = Place { ..dot.place, line: index }
      below = Place { ..dot.place, line: next_row }
      if has_note(signs, above) and could_raise(dot.char, signs.get(below)?.meaning, legend) {
        prove is_over_overline(dot.place, page, signs, legend)
        fail mistake.at(
          dot.place,
          "this dot would lower the note above it, but may be meant for the one under the overline. "
            + "Put a blank line under a low dot, or move a high dot under the overlines",
        )
      }
    }
  }
}

// Says whether a low dot above an overline could pass for a high dot of what the next row has in
// its column. Printed music mustn't have such a dot either, so `staff.needs_blank_line` asks too.
pub fn could_raise(dot: Char, below: Meaning?, legend: Legend) -> Bool {
  below == :note and legend.is_high_and_low(dot)
}

// Returns the next row's line, if only stacked lines lead down to it, and one has an overline.
fn overlined_row_below(line: Size, page: [Line], legend: Legend) -> Int? {
  proved require 1 <= line <= page.size
  claim every row: Int { (result == row) == is_overlined_to(line, row, page, legend) }

  var has_overline = false
  for index in line..page.size {
    invariant has_overline == any between in line..index {
      page[between] is :stacked(glyphs) and any glyph in glyphs { legend.overline.has(glyph.char) }
    }

    :stacked(glyphs) = page[index] else {
      return if has_overline and page[index] is :row(_, _) { index + 1 } else { none }
    }

    if glyphs.any(glyph => legend.overline.has(glyph.char)) { has_overline = true }
  }

  none
}

pub spec fn are_clear_of_comments(page: [Line], legend: Legend) -> Bool {
  every line: Int, column: Int {
    if is_two_way(line, column, page, legend) {
      not is_comment(line - 1, page) and not is_comment(line + 1, page)
    }
  }
}

pub spec fn are_clear_of_overlines(page: [Line], signs: Signs, legend: Legend) -> Bool {
  every dot: Place { not is_over_overline(dot, page, signs, legend) }
}

spec fn is_two_way(line: Int, column: Int, page: [Line], legend: Legend) -> Bool {
  dots.dot_at(line, column, page, legend) is some(char)
    and legend.high.has(char)
    and legend.low.has(char)
}

spec fn is_comment(line: Int, page: [Line]) -> Bool {
  1 <= line <= page.size and page[line - 1] is :comment
}

spec fn is_over_overline(dot: Place, page: [Line], signs: Signs, legend: Legend) -> Bool {
  is_two_way(dot.line, dot.column, page, legend)
    and is_note(dot.line - 1, dot.column, signs)
    and any row in 1..=page.size {
      is_overlined_to(dot.line, row, page, legend) and is_note(row, dot.column, signs)
    }
}

// Only stacked lines come between this line and the row, and one of them has an overline.
spec fn is_overlined_to(line: Int, row: Int, page: [Line], legend: Legend) -> Bool {
  1 <= line < row
    and lines.is_row(row, page)
    and (every between in line..row - 1 { page[between] is :stacked(_) })
    and any between in line..row - 1 {
      page[between] is :stacked(glyphs) and any glyph in glyphs { legend.overline.has(glyph.char) }
    }
}

spec fn is_note(line: Int, column: Int, signs: Signs) -> Bool {
  signs.get(Place { line, column }) is some(sign) and sign.meaning == :note
}
