// Counts the overlines that are typed above each sign of a row.
import ./legend { Legend }
import ./lines { Glyph, Line }
import ./mistake { Place }
import ./signs { Sign, Signs }

// An unbroken overline, as the place of each of its characters.
type Stroke = List<Place> where it.size > 0

// Counts the overlines in a column, on the stacked lines that come right before this line.
pub spec fn typed_above(line: Int, column: Int, page: [Line], legend: Legend) -> Int {
  decreases line

  if line <= 1 or line > page.size + 1 { return 0 }
  :stacked(glyphs) = page[line - 2] else return 0
  typed_on(glyphs, column, legend) + typed_above(line - 1, column, page, legend)
}

spec fn typed_on(glyphs: [Glyph], column: Int, legend: Legend) -> Int {
  glyphs.count(glyph => glyph.place.column == column and legend.overline.has(glyph.char))
}

spec fn crossings(all: [List<Place>], column: Int) -> Int {
  all.sum(stroke => stroke.count(place => place.column == column))
}

// The sign has this many more overlines, and is otherwise the same.
spec fn gains(was: Sign, now: Sign?, more: Int) -> Bool {
  now is some(sign)
    and sign == Sign { ..was, overlines: sign.overlines }
    and sign.overlines == was.overlines + more
}

// An overline belongs to the next row down, and may have dots and other overlines in between.
pub fn gather(edit signs: Signs, page: [Line], legend: Legend) {
  proved require every place, _ in signs { lines.is_row(place.line, page) }
  claim if succeeds {
    every place, _ in signs { (old signs).has(place) }
  }

  claim if succeeds {
    every place, was in old signs {
      gains(was, signs.get(place), typed_above(place.line, place.column, page, legend))
    }
  }

  var waiting = List<Stroke>()
  for index, line in page {
    invariant every column: Int {
      crossings(waiting, column) == typed_above(index + 1, column, page, legend)
    }

    invariant every place, was in old signs {
      more = if place.line <= index {
        typed_above(place.line, place.column, page, legend)
      } else {
        0
      }

      gains(was, signs.get(place), more)
    }

    match line {
      :stacked(glyphs) => waiting.append(strokes(glyphs, legend))
      :row(_, _) => {
        attach_all(edit signs, waiting, row_line: index + 1)
        waiting.clear()
      }
      :blank | :comment | :entry(_) => if waiting.first() is some(stroke) {
        fail covers_nothing(stroke)
      }
    }
  }

  if waiting.first() is some(stroke) { fail covers_nothing(stroke) }
}

fn strokes(glyphs: [Glyph], legend: Legend) -> List<Stroke> {
  claim every column: Int {
    crossings(result, column) == typed_on(glyphs, column, legend)
  }

  var found = List<Stroke>()
  for at, glyph in glyphs {
    invariant every column: Int {
      crossings(found, column) == typed_on(glyphs[..at], column, legend)
    }

    if not legend.overline.has(glyph.char) { continue }
    if edit found.last() is some(stroke)
        and stroke[stroke.size - 1].column + 1 == glyph.place.column {
      stroke.push(glyph.place)
    } else {
      found.push([glyph.place])
    }
  }

  found
}

// Each sign of the row has gained the overlines in its column, and no other sign has changed.
spec fn is_overlined(before: Signs, after: Signs, row_line: Int, all: [List<Place>]) -> Bool {
  (every place, _ in after { before.has(place) }) and every place, was in before {
    gains(
      was,
      after.get(place),
      if place.line == row_line { crossings(all, place.column) } else { 0 },
    )
  }
}

fn attach_all(edit signs: Signs, all: [Stroke], row_line: Int) {
  claim if succeeds { is_overlined(old signs, signs, row_line, all) }

  for at, stroke in all {
    invariant is_overlined(old signs, signs, row_line, all[..at])

    attach(edit signs, stroke, row_line)
  }
}

fn attach(edit signs: Signs, stroke: Stroke, row_line: Int) {
  claim is_overlined(old signs, signs, row_line, [stroke])

  var covers_a_sign = false
  for at, place in stroke {
    invariant is_overlined(old signs, signs, row_line, [stroke[..at]])

    edit sign = signs.get(Place { ..place, line: row_line }) else continue
    sign.overlines += 1
    covers_a_sign = true
  }

  if not covers_a_sign { fail covers_nothing(stroke) }
}

fn covers_nothing(stroke: Stroke) -> mistake.Mistake {
  mistake.at(stroke[0], "this overline has no sign under it")
}
