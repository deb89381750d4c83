// A note number in an octave, and the way to write one on a single line.

// The octave is the number of dots: positive above the number, and negative below it. A gong mark
// is a Pitch too, with no dots.
pub data Pitch { sign: Char, octave: Int = 0 }

// Unicode's combining dots, which are typed onto the sign before them.
pub const dot_above: Char = '\u{307}'
pub const dot_below: Char = '\u{323}'

// Writes 1^ for a high 1 and 6v for a low 6, which stay readable in any font.
pub fn Pitch.text(self) -> Text {
  "{@sign}{(if @octave > 0 { "^" } else { "v" }).repeat(@octave.abs())}"
}

// Reads what `text` writes, or a number with combining dots.
pub fn parse(text: Str) -> Pitch? {
  chars = text.char_list()
  sign = try chars.first()
  dots = chars[1..]
  if dots.all(c => c == '^' or c == dot_above) { return Pitch { sign, octave: dots.size } }
  if dots.all(c => c == 'v' or c == dot_below) { return Pitch { sign, octave: -dots.size } }
  none
}

expect parse("5") == Pitch { sign: '5' }
expect parse("1^^") == Pitch { sign: '1', octave: 2 }
expect parse("6\u{323}") == Pitch { sign: '6', octave: -1 }
expect parse(each("", "12", "1^v", "5,")) is none

test "a pitch reads back as it's written" (octave: i8) {
  pitch = Pitch { sign: '3', octave }
  expect parse(pitch.text()) == pitch
}
