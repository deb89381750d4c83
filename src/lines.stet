// Sorts a score's lines into their kinds, and finds the column of each character.
import unicode
import ./legend { Entry }
import ./mistake { Place }
import ./names { Label }

// A character of the music, with any combining marks that are typed onto it.
pub data Glyph { place: Place, char: Char, marks: List<Char> = [] }

// Only a line that begins with a part's name takes up time. That's what keeps an octave dot, which
// stands on a line with no name, from ever being a rest.
pub type Line =
  | blank
  | comment
  | entry(Entry)
  | row(name: Text, glyphs: List<Glyph>)
  | stacked(List<Glyph>)

// Each glyph knows its own line, and no two share a column. So a place stands for just one of them.
pub spec fn is_laid_out(page: [Line]) -> Bool {
  every index, line in page { is_on_line(line, index + 1) }
}

pub spec fn is_row(number: Int, page: [Line]) -> Bool {
  1 <= number <= page.size and page[number - 1] is :row(_, _)
}

spec fn is_on_line(line: Line, number: Int) -> Bool {
  match line {
    :row(_, found) | :stacked(found) => run_along(found, number)
    :blank | :comment | :entry(_) => true
  }
}

spec fn run_along(found: [Glyph], number: Int) -> Bool {
  (every glyph in found { glyph.place.line == number })
    and every i in 0..found.size, j in 0..i { found[j].place.column < found[i].place.column }
}

pub fn read(input: [u8]) -> List<Line> {
  claim if succeeds { is_laid_out(result) }

  text = input.utf8() else fail not_utf8(input)
  var lines = List<Line>()
  for index, line in text.lines() { lines.push(read_line(line, index + 1)) }
  lines
}

pub fn entries(page: [Line]) -> List<Entry> {
  page.filter_map(line => if line is :entry(entry) { entry } else { none })
}

pub fn labels(page: [Line]) -> List<Label> {
  var found = List<Label>()
  for index, line in page {
    :row(name, _) = line else continue
    found.push(Label { name, place: Place { line: index + 1, column: 1 } })
  }

  found
}

fn not_utf8(input: [u8]) -> mistake.Mistake {
  end = input.find_invalid_utf8() else panic("the input isn't UTF-8")
  before = input[..end].utf8_lossy()
  place = place_after(before.cut_last('\n').1 else before, before.count("\n") + 1)
  mistake.at(place, "the score isn't UTF-8 text")
}

fn read_line(whole: Str, number: Int) -> Line {
  claim if succeeds { is_on_line(result, number) }

  // Many editors begin a new line at one of these, and a comment would swallow that line.
  if first_place(trim_end(whole), number, is_line_break) is some(place) {
    fail mistake.at(place, "this line break isn't LF or CR LF")
  }

  start = Place { line: number, column: 1 }
  uncommented = without_comment(whole)
  has_comment = uncommented.size < whole.size
  line = trim_end(uncommented)
  if line.is_empty() {
    return if has_comment { :comment } else { :blank }
  }

  if first_place(line, number, c => c != '\t' and c.is_unsafe_to_print()) is some(place) {
    fail mistake.at(place, "this line has a control character")
  }

  if line.cut('=') is (key, some(value)) and names.is_name(key) and not key.has(':') {
    // A row that's cut short no longer fills its cycle, but nothing would show that a value is.
    if has_comment and not (uncommented.ends_with(" ") or uncommented.ends_with("\t")) {
      fail mistake.at(
        start,
        `this line has a "#" with no space or tab right before it. `
          + `Take the "#" out, or put a space before it to begin a comment`,
      )
    }

    return :entry(Entry { place: start, key: unicode.trim(key), value: unicode.trim(value) })
  }

  if first_place(line, number, c => c == '\t') is some(place) {
    fail mistake.at(place, "a tab has no fixed width. Line up with spaces")
  }

  (label, some(music)) = line.cut(':') else return :stacked(glyphs(line, start))
  if not names.is_name(label) { return :stacked(glyphs(line, start)) }
  name = names.read(label, start)
  :row(name, glyphs(music, Place { line: number, column: unicode.display_width(label) + 2 }))
}

fn trim_end(text: Str) -> Str { unicode.split_suffix_where(text, c => c.is_space()).0 }

fn is_line_break(char: Char) -> Bool { char is '\n'..='\r' | '\u{85}' | '\u{2028}' | '\u{2029}' }

fn first_place(line: Str, number: Int, is_wanted: fn(Char) -> Bool) -> Place? {
  (before, rest) = unicode.split_prefix_where(line, c => not is_wanted(c))
  if rest.is_empty() { none } else { place_after(before, number) }
}

fn place_after(start_of_line: Str, number: Int) -> Place {
  Place { line: number, column: unicode.display_width(start_of_line) + 1 }
}

// A title is kept whole, since it may well be "Study #2".
fn without_comment(line: Str) -> Str {
  if unicode.trim(line.cut('=').0) == "title" { line } else { line.cut('#').0 }
}

fn glyphs(text: Str, start: Place) -> List<Glyph> {
  claim if succeeds { run_along(result, start.line) }

  var found = List<Glyph>(), column = start.column
  for char in text.chars {
    invariant every glyph in found { glyph.place.column < column }

    place = Place { line: start.line, column }
    width = unicode.char_width(char)
    if width == 0 {
      edit last = found.last() else fail loose_mark(place)
      if last.place.column + unicode.char_width(last.char) != column { fail loose_mark(place) }
      last.marks.push(char)
    } else if not char.is_space() {
      found.push(Glyph { place, char })
    }

    column += width
  }

  found
}

fn loose_mark(after: Place) -> mistake.Mistake {
  mistake.at(
    Place { ..after, column: max(after.column - 1, 1) },
    "this combining mark isn't on a sign",
  )
}
