// Gives each octave dot that's typed above or below a row to the one note that it touches.
// doubts.stet then refuses those that may have been meant for another note.
part proofs/dots

import ./legend { Legend }
import ./lines { Line }
import ./mistake { Place }
import ./signs { Sign, Signs, has_note }

// Like dots that stand directly on top of one another. They all go to the same note.
data Stack { char: Char, top: Place, height: Size }

fn Stack.over(self) -> Place { Place { ..@top, line: @top.line - 1 } }

fn Stack.under(self) -> Place { Place { ..@top, line: @top.line + @height } }

// Returns the octave dot that's typed here. A row has none, whatever its rests look like.
pub spec fn dot_at(line: Int, column: Int, page: [Line], legend: Legend) -> Char? {
  if line < 1 or line > page.size { return none }
  :stacked(glyphs) = page[line - 1] else return none
  glyph = try glyphs.first_where(each => each.place.column == column)
  if legend.high.has(glyph.char) or legend.low.has(glyph.char) { glyph.char } else { none }
}

// The stack is all of a run of like dots on the page.
spec fn is_whole(stack: Stack, page: [Line], legend: Legend) -> Bool {
  Place { line: top, column } = stack.top
  stack.height > 0
    and dot_at(top - 1, column, page, legend) != stack.char
    and dot_at(top + stack.height, column, page, legend) != stack.char
    and every line in top..top + stack.height { dot_at(line, column, page, legend) == stack.char }
}

spec fn covers(stack: Stack, line: Int, column: Int) -> Bool {
  stack.top.column == column and stack.top.line <= line < stack.top.line + stack.height
}

// Each dot on the page is in one of the stacks, and no stack is there twice.
spec fn are_the_stacks(all: [Stack], page: [Line], legend: Legend) -> Bool {
  (every stack in all { is_whole(stack, page, legend) })
    and (every i in 0..all.size, j in 0..i { all[i].top != all[j].top })
    and every line: Int, column: Int {
      dot_at(line, column, page, legend) is none or any stack in all { covers(stack, line, column) }
    }
}

// Counts the like dots from this line upward.
spec fn run_up(char: Char, line: Int, column: Int, page: [Line], legend: Legend) -> Int {
  decreases line
  claim result >= 0
  claim dot_at(line - result, column, page, legend) != char
  claim every at in line - result + 1..line + 1 { dot_at(at, column, page, legend) == char }

  if line < 1 or dot_at(line, column, page, legend) != char { return 0 }
  1 + run_up(char, line - 1, column, page, legend)
}

// Counts the like dots from this line downward.
spec fn run_down(char: Char, line: Int, column: Int, page: [Line], legend: Legend) -> Int {
  decreases page.size + 1 - line
  claim result >= 0
  claim dot_at(line + result, column, page, legend) != char
  claim every at in line..line + result { dot_at(at, column, page, legend) == char }

  if line > page.size or dot_at(line, column, page, legend) != char { return 0 }
  1 + run_down(char, line + 1, column, page, legend)
}

// Counts the high dots that are stacked right above this place.
pub spec fn typed_above(place: Place, page: [Line], legend: Legend) -> Int {
  char = dot_at(place.line - 1, place.column, page, legend) else return 0
  if legend.high.has(char) { run_up(char, place.line - 1, place.column, page, legend) } else { 0 }
}

// Counts the low dots that are stacked right below this place.
pub spec fn typed_below(place: Place, page: [Line], legend: Legend) -> Int {
  char = dot_at(place.line + 1, place.column, page, legend) else return 0
  if legend.low.has(char) { run_down(char, place.line + 1, place.column, page, legend) } else { 0 }
}

pub spec fn each_has_one_note(page: [Line], signs: Signs, legend: Legend) -> Bool {
  every stack: Stack {
    if is_whole(stack, page, legend) { has_one_note(stack, signs, legend) }
  }
}

pub fn gather(edit signs: Signs, page: [Line], legend: Legend) {
  proved require lines.is_laid_out(page)
  proved require every place, _ in signs { lines.is_row(place.line, page) }

  // The page is accepted if, and only if, each run of dots on it touches exactly one note.
  claim succeeds == each_has_one_note(page, old signs, legend)

  // Each note gains just the dots that are stacked on it, and nothing else changes.
  claim only_octaves_differ(old signs, signs)
  claim if succeeds {
    every place, was in old signs {
      if was.meaning == :note {
        gains(
          was,
          signs.get(place),
          typed_above(place, page, legend),
          typed_below(place, page, legend),
        )
      }
    }
  }

  all = stacks(page, legend)
  prove every stack: Stack {
    if is_whole(stack, page, legend) { all.has(stack) }
  }

  prove every place, _ in signs {
    raised(all, place, legend) == typed_above(place, page, legend)
      and lowered(all, place, legend) == typed_below(place, page, legend)
  } by {
    raised_is_typed(all, place, page, legend)
    lowered_is_typed(all, place, page, legend)
  }

  attach_all(edit signs, all, legend)
}

fn typed_dots(page: [Line], legend: Legend) -> Map<Place, Char> {
  proved require lines.is_laid_out(page)
  claim every place: Place {
    result.get(place) == dot_at(place.line, place.column, page, legend)
  }

  var dots = Map<Place, Char>()
  for index, line in page {
    invariant every place: Place {
      dots.get(place)
        == if place.line <= index { dot_at(place.line, place.column, page, legend) } else { none }
    }

    :stacked(glyphs) = line else continue
    for at, glyph in glyphs {
      invariant every place: Place {
        is_done = place.line <= index or any done in glyphs[..at] { done.place == place }
        dots.get(place)
          == if is_done { dot_at(place.line, place.column, page, legend) } else { none }
      }

      if legend.high.has(glyph.char) or legend.low.has(glyph.char) {
        dots[glyph.place] = glyph.char
      }
    }
  }

  dots
}

fn stacks(page: [Line], legend: Legend) -> List<Stack> {
  proved require lines.is_laid_out(page)
  claim are_the_stacks(result, page, legend)

  dots = typed_dots(page, legend)
  var found = List<Stack>()
  for top, char in dots {
    invariant every stack in found { is_whole(stack, page, legend) and not _rest.has(stack.top) }
    invariant every i in 0..found.size, j in 0..i { found[i].top != found[j].top }
    invariant every place: Place {
      if is_top(place, page, legend) {
        _rest.has(place) or any stack in found { stack.top == place }
      }
    }

    var stack = Stack { char, top, height: 1 }
    if dots.get(stack.over()) == char { continue }
    while dots.get(stack.under()) == char {
      invariant every line in top.line..top.line + stack.height {
        dot_at(line, top.column, page, legend) == char
      }

      stack.height += 1
    }

    found.push(stack)
  }

  prove every line: Int, column: Int {
    dot_at(line, column, page, legend) is none or any stack in found { covers(stack, line, column) }
  } by {
    tops_are_enough(found, line, column, page, legend)
  }

  found
}

// The signs are the same but for the dots on notes, so no rest has been made, lost or changed.
spec fn only_octaves_differ(before: Signs, after: Signs) -> Bool {
  every place: Place {
    match (before.get(place), after.get(place)) {
      (some(was), some(now)) => if was.meaning == :note {
        now == Sign { ..was, high: now.high, low: now.low }
      } else {
        now == was
      }
      (none, none) => true
      else => false
    }
  }
}

spec fn has_one_note(stack: Stack, signs: Signs, legend: Legend) -> Bool {
  (any place, sign in signs { sign.meaning == :note and is_below(stack, place, legend) })
    != any place, sign in signs { sign.meaning == :note and is_above(stack, place, legend) }
}

spec fn gains(was: Sign, now: Sign?, high: Int, low: Int) -> Bool {
  now is some(sign) and sign.high == was.high + high and sign.low == was.low + low
}

spec fn is_above(stack: Stack, place: Place, legend: Legend) -> Bool {
  place.column == stack.top.column
    and place.line == stack.top.line + stack.height
    and legend.high.has(stack.char)
}

spec fn is_below(stack: Stack, place: Place, legend: Legend) -> Bool {
  place.column == stack.top.column
    and place.line + 1 == stack.top.line
    and legend.low.has(stack.char)
}

spec fn raised(all: [Stack], place: Place, legend: Legend) -> Int {
  all.sum(stack => if is_above(stack, place, legend) { stack.height } else { 0 })
}

spec fn lowered(all: [Stack], place: Place, legend: Legend) -> Int {
  all.sum(stack => if is_below(stack, place, legend) { stack.height } else { 0 })
}

fn attach_all(edit signs: Signs, stacks: [Stack], legend: Legend) {
  // Each stack has one note, which gains all its dots. So no dot is dropped or counted twice.
  claim succeeds == every stack in stacks { has_one_note(stack, old signs, legend) }
  claim if succeeds {
    every place, was in old signs {
      if was.meaning == :note {
        gains(was, signs.get(place), raised(stacks, place, legend), lowered(stacks, place, legend))
      }
    }
  }

  claim only_octaves_differ(old signs, signs)

  for at, stack in stacks {
    invariant only_octaves_differ(old signs, signs)
    invariant every done in stacks[..at] { has_one_note(done, old signs, legend) }
    invariant every place, was in old signs {
      if was.meaning == :note {
        gains(
          was,
          signs.get(place),
          raised(stacks[..at], place, legend),
          lowered(stacks[..at], place, legend),
        )
      }
    }

    attach(edit signs, stack, legend)
  }
}

// Says whether the stack can be read as the dots of a note at this place.
spec fn touches(stack: Stack, place: Place, signs: Signs, legend: Legend) -> Bool {
  signs.get(place) is some(sign)
    and sign.meaning == :note
    and (is_below(stack, place, legend) or is_above(stack, place, legend))
}

fn attach(edit signs: Signs, stack: Stack, legend: Legend) {
  // The dots are accepted if, and only if, they touch exactly one note.
  claim succeeds == has_one_note(stack, old signs, legend)

  // That note gets them all, on the side where they stand, and no other sign changes.
  claim if succeeds {
    every place, was in old signs {
      signs.get(place) is some(now)
        and if not touches(stack, place, old signs, legend) {
          now == was
        } else if place.line < stack.top.line {
          now.low == was.low + stack.height and now.high == was.high
        } else {
          now.high == was.high + stack.height and now.low == was.low
        }
    }
  }

  claim only_octaves_differ(old signs, signs)

  lowers = legend.low.has(stack.char) and has_note(signs, stack.over())
  raises = legend.high.has(stack.char) and has_note(signs, stack.under())
  if lowers and raises {
    fail mistake.at(
      stack.top,
      "this dot touches a note above and a note below. Put a blank line between it and the other row",
    )
  }

  if not lowers and not raises {
    fail mistake.at(
      stack.top,
      "this dot belongs to no note. A high dot goes right above its note, under any overlines, "
        + "and a low dot right below",
    )
  }

  owner = if lowers { stack.over() } else { stack.under() }
  edit note = signs.get(owner) else panic("a note was just found there")
  if lowers { note.low += stack.height } else { note.high += stack.height }
}
