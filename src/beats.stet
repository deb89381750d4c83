// Musical time. An overline only ever halves a duration, so every time in a score is a whole number
// of ticks, where a tick is what's left of a beat under the most overlines. Nothing is rounded.

// These two limits share out the bits of an Int, so that a cycle's ticks fit in one.
pub const max_overlines = 30
pub const max_cycle_beats = 1 << 32

pub const ticks_per_beat = 1 << max_overlines

pub type Ticks = Int where it >= 0
pub type Cycle = Int where 1 <= it <= max_cycle_beats * ticks_per_beat
pub type Overlines = Int where 0 <= it <= max_overlines

// Returns how long a sign lasts under this many overlines.
pub fn duration(overlines: Overlines) -> Ticks {
  claim 1 <= result <= ticks_per_beat
  claim result * (1 << overlines) == ticks_per_beat

  ticks_per_beat >> overlines
}

// Returns the overlines of the signs that it takes to write out this stretch of time. Each sign
// starts on a multiple of its own length, so none runs over a beat.
pub fn spell(start: Ticks, end: Ticks) -> List<Overlines> {
  require start <= end
  claim result.sum(overlines => duration(overlines)) == end - start

  var spelled = List<Overlines>(), time = start
  while time < end {
    var overlines: Overlines = 0
    while time % duration(overlines) != 0 or duration(overlines) > end - time { overlines += 1 }
    spelled.push(overlines)
    time += duration(overlines)
  }

  spelled
}

// Writes a number of beats in lowest terms, as in 3, 1/4 or 2+3/8.
pub fn fraction(ticks: Ticks) -> Text {
  whole = ticks / ticks_per_beat
  rest = ticks % ticks_per_beat
  if rest == 0 { return "{whole}" }

  common = rest.gcd(ticks_per_beat)
  part = "{rest / common}/{ticks_per_beat / common}"
  if whole == 0 { part } else { "{whole}+{part}" }
}

// Writes a length with its unit, as in "1/4 beat" or "2 beats".
pub fn length(ticks: Ticks) -> Text {
  "{fraction(ticks)} {if 0 < ticks <= ticks_per_beat { "beat" } else { "beats" }}"
}

// Writes a time as musicians count it, with the start of the cycle as beat 1.
pub fn position(ticks: Ticks) -> Text { fraction(ticks + ticks_per_beat) }

// Reads a length such as 8, 15/2 or 7+1/2. Returns none if it's out of range, or if halving beats
// can't add up to it.
pub fn parse_cycle(text: Str) -> Cycle? {
  (first, second) = text.cut('+')
  var ticks = i128(try parse_fraction(first.trim()))
  if second is some(more) { ticks += try parse_fraction(more.trim()) }
  Cycle.of(try Int.of(ticks))
}

fn parse_fraction(text: Str) -> Ticks? {
  (top, bottom) = text.cut('/')
  numerator = i128(try top.parse_digits(10)) * ticks_per_beat
  denominator = i128(try (bottom else "1").parse_digits(10))
  if denominator == 0 or numerator % denominator != 0 { return none }
  Ticks.of(try Int.of(numerator / denominator))
}
