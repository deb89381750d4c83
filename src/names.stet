// All the rules for a part's name. `is_name` and `read` apply as a line is sorted, and `check`
// once the legend and every row are known.
import unicode
import ./legend { Legend }
import ./mistake { Place }

// The name that begins a row, and the start of that row's line.
pub data Label { name: Str, place: Place }

// Says whether the text before a ":" or a "=" names something. Without this, ". : ." would be a
// part that's named "." and has a rest.
pub fn is_name(text: Str) -> Bool { text.char_list().any(makes_a_name) }

fn makes_a_name(char: Char) -> Bool { unicode.is_letter(char) or char.is_digit() }

// Returns the name in the text before a row's colon.
pub fn read(text: Str, place: Place) -> Text {
  [name] = unicode.words(text) else fail mistake.at(place, "a part's name must be one word")
  name
}

// A name that looks like dots is reported before any that's misspelled, wherever the two stand.
pub fn check(labels: [Label], legend: Legend) {
  check_unlike_dots(labels, legend)
  check_spellings(labels)
}

// A legend's dot may be a letter, and "o : ." mustn't be a part that's named "o" and has a rest.
fn check_unlike_dots(labels: [Label], legend: Legend) {
  for Label { name, place } in labels {
    if not name.char_list().any(char => makes_a_name(char) and not legend.is_stacked(char)) {
      fail mistake.at(
        place,
        "\"{name}\" looks like the legend's dots or overlines, so it can't be a part's name",
      )
    }
  }
}

// A name that's mistyped would make a new part, and its player would never get that row.
fn check_spellings(labels: [Label]) {
  var first_lines = Map<Text, Int>(), by_key = Map<Text, Text>()
  for Label { name, place } in labels {
    if first_lines.has(name) { continue }
    first_lines[name] = place.line
    earlier = by_key.get_or_insert(spelling_key(name), name)
    if earlier != name {
      fail mistake.at(
        place,
        "\"{name}\" differs from \"{earlier}\" on line {first_lines[earlier]} only in case, "
          + "in invisible characters or in how an accent is typed. "
          + "Copy one name over the other, or give each part a name of its own",
      )
    }
  }
}

// Invisible characters go first, since one may stand between a letter and its accent.
fn spelling_key(name: Str) -> Text {
  unicode.name_key(unicode.split_where(name, is_invisible).join(""))
}

// Unicode's list leaves out the blank Braille pattern and the annotation marks, which show nothing.
fn is_invisible(char: Char) -> Bool {
  unicode.is_default_ignorable(char) or char is '\u{2800}' | '\u{fff9}'..='\u{fffb}'
}
