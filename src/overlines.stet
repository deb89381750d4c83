// Counts the overlines that are typed above each sign of a row.
import ./legend { Legend }
import ./lines { Glyph, Line }
import ./mistake { Place }
import ./signs { Signs }

// An unbroken overline, as the place of each of its characters.
type Stroke = List<Place> where it.size > 0

// An overline belongs to the next row down, and may have dots and other overlines in between.
pub fn gather(edit signs: Signs, lines: [Line], legend: Legend) {
  var waiting = List<Stroke>()
  for index, line in lines {
    match line {
      :stacked(glyphs) => waiting.append(strokes(glyphs, legend))
      :row(_, _) => {
        for stroke in waiting { attach(edit signs, stroke, row_line: index + 1) }
        waiting.clear()
      }
      :blank | :entry(_) => if waiting.first() is some(stroke) { fail covers_nothing(stroke) }
    }
  }

  if waiting.first() is some(stroke) { fail covers_nothing(stroke) }
}

fn strokes(glyphs: [Glyph], legend: Legend) -> List<Stroke> {
  var found = List<Stroke>()
  for glyph in glyphs {
    if not legend.overline.has(glyph.char) { continue }
    if edit found.last() is some(stroke)
        and stroke[stroke.size - 1].column + 1 == glyph.place.column {
      stroke.push(glyph.place)
    } else {
      found.push([glyph.place])
    }
  }

  found
}

fn attach(edit signs: Signs, stroke: Stroke, row_line: Int) {
  var covers_a_sign = false
  for place in stroke {
    edit sign = signs.get(Place { ..place, line: row_line }) else continue
    sign.overlines += 1
    covers_a_sign = true
  }

  if not covers_a_sign { fail covers_nothing(stroke) }
}

fn covers_nothing(stroke: Stroke) -> mistake.Mistake {
  mistake.at(stroke[0], "this overline has no sign under it")
}
