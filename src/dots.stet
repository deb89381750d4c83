// Gives each octave dot that's typed above or below a row to the one note that it touches.
import ./legend { Legend }
import ./lines { Line }
import ./mistake { Place }
import ./signs { Sign, Signs }

// Like dots that stand directly on top of one another. They all go to the same note.
data Stack { char: Char, top: Place, height: Size }

fn Stack.over(self) -> Place { Place { ..@top, line: @top.line - 1 } }

fn Stack.under(self) -> Place { Place { ..@top, line: @top.line + @height } }

pub fn gather(edit signs: Signs, lines: [Line], legend: Legend) {
  attach_all(edit signs, stacks(lines, legend), legend)
}

fn stacks(lines: [Line], legend: Legend) -> List<Stack> {
  var dots = Map<Place, Char>()
  for line in lines {
    :stacked(glyphs) = line else continue
    for glyph in glyphs {
      if legend.high.has(glyph.char) or legend.low.has(glyph.char) {
        dots[glyph.place] = glyph.char
      }
    }
  }

  var found = List<Stack>()
  for top, char in dots {
    var stack = Stack { char, top, height: 1 }
    if dots.get(stack.over()) == char { continue }
    while dots.get(stack.under()) == char { stack.height += 1 }
    found.push(stack)
  }

  found
}

spec fn dot_count(signs: Signs) -> Int { signs.values().sum(sign => sign.high + sign.low) }

// The signs are the same but for the dots on notes, so no rest has been made, lost or changed.
spec fn only_octaves_differ(before: Signs, after: Signs) -> Bool {
  every place: Place {
    match (before.get(place), after.get(place)) {
      (some(was), some(now)) => if was.meaning == :note {
        now == Sign { ..was, high: now.high, low: now.low }
      } else {
        now == was
      }
      (none, none) => true
      else => false
    }
  }
}

fn attach_all(edit signs: Signs, stacks: [Stack], legend: Legend) {
  // No dot is dropped or counted twice.
  claim if succeeds {
    dot_count(signs) == dot_count(old signs) + stacks.sum(each => each.height)
  }

  claim only_octaves_differ(old signs, signs)

  for stack in stacks { attach(edit signs, stack, legend) }
}

// Says whether the stack can be read as the dots of a note at this place.
spec fn touches(stack: Stack, place: Place, signs: Signs, legend: Legend) -> Bool {
  is_below = place.line + 1 == stack.top.line and legend.low.has(stack.char)
  is_above = place.line == stack.top.line + stack.height and legend.high.has(stack.char)
  signs.get(place) is some(sign)
    and sign.meaning == :note
    and place.column == stack.top.column
    and (is_below or is_above)
}

fn attach(edit signs: Signs, stack: Stack, legend: Legend) {
  // The dots are accepted if, and only if, they touch exactly one note.
  claim succeeds
    == (touches(stack, stack.over(), old signs, legend)
      != touches(stack, stack.under(), old signs, legend))

  // That note gets them all, on the side where they stand, and no other sign changes.
  claim if succeeds {
    every place, was in old signs {
      signs.get(place) is some(now)
        and if not touches(stack, place, old signs, legend) {
          now == was
        } else if place.line < stack.top.line {
          now.low == was.low + stack.height and now.high == was.high
        } else {
          now.high == was.high + stack.height and now.low == was.low
        }
    }
  }

  claim if succeeds { dot_count(signs) == dot_count(old signs) + stack.height }
  claim only_octaves_differ(old signs, signs)

  lowers = legend.low.has(stack.char) and has_note(signs, stack.over())
  raises = legend.high.has(stack.char) and has_note(signs, stack.under())
  if lowers and raises {
    fail mistake.at(
      stack.top,
      "this dot touches a note above and a note below. Put a blank line between it and the other row",
    )
  }

  if not lowers and not raises {
    fail mistake.at(
      stack.top,
      "this dot belongs to no note. A high dot goes right above its note, under any overlines, "
        + "and a low dot right below",
    )
  }

  owner = if lowers { stack.over() } else { stack.under() }
  edit note = signs.get(owner) else panic("a note was just found there")
  if lowers { note.low += stack.height } else { note.high += stack.height }
}

fn has_note(signs: Signs, place: Place) -> Bool { signs.get(place)?.meaning == :note }
