// The composer's legend: the `key = value` lines that say what each sign means.
import unicode
import ./beats { Cycle }
import ./mistake { Place }
import ./pitch { Pitch }

// What a sign means in a part's own row.
pub type Meaning = note | gong | rest | hold | bar

// Two notes that may sound together.
pub data Chord { one: Pitch, other: Pitch }

// A score with no `section` line has a single cycle, which the legend has to give. In one with
// sections, the legend may give a cycle for those that have none of their own.
pub type Cycles = single(Cycle) | by_section(Cycle?)

pub data Legend {
  title: Text,
  cycles: Cycles,
  first_player: Text,
  second_player: Text,
  together: List<Chord>,
  in_row: Map<Char, Meaning>,
  // The signs for the lines above and below a row. They're kept apart from `in_row`, since a score
  // often uses the same dot for a rest and for an octave.
  high: List<Char>,
  low: List<Char>,
  overline: List<Char>,
}

pub fn Legend.is_player(self, name: Str) -> Bool { name == @first_player or name == @second_player }

pub fn Legend.is_stacked(self, sign: Char) -> Bool {
  @high.has(sign) or @low.has(sign) or @overline.has(sign)
}

// Only its place on the page says whether such a dot raises a note or lowers one.
pub fn Legend.is_high_and_low(self, sign: Char) -> Bool { @high.has(sign) and @low.has(sign) }

// One line of the legend.
pub data Entry { place: Place, key: Text, value: Text }

pub type Key =
  | title
  | cycle
  | pair
  | together
  | notes
  | gongs
  | rest
  | hold
  | bar
  | high
  | low
  | overline
  | section
  | order

fn Key.meaning(self) -> Meaning? {
  match self {
    :notes => :note
    :gongs => :gong
    :rest => :rest
    :hold => :hold
    :bar => :bar
    :title | :cycle | :pair | :together | :high | :low | :overline | :section | :order => none
  }
}

pub fn read(entries: [Entry]) -> Legend {
  claim if succeeds {
    (result.cycles is :single(_)) == (find(entries, :section) is none)
  }

  check_keys(entries)
  cycles = read_cycles(entries)
  (first_player, second_player) = read_pair(required(entries, :pair, "polos sangsih"))
  _ = required(entries, :notes, "1 2 3 5 6")
  in_row = read_row_signs(entries)

  high = stacked_signs(entries, :high, taken: [])
  low = stacked_signs(entries, :low, taken: [])
  overline = stacked_signs(entries, :overline, taken: high + low)

  var together = List<Chord>()
  for entry in entries.filter(entry => entry.key == Key.together.name) {
    for word in unicode.words(entry.value) { together.push(read_chord(entry, word, in_row)) }
  }

  title = find(entries, :title)?.value else ""
  Legend { title, cycles, first_player, second_player, together, in_row, high, low, overline }
}

// Apart from `section`, only `together` may be given again, so that a long list can take several
// lines. Under a `section` line, it would look like that section's own list.
fn check_keys(entries: [Entry]) {
  var seen = Set<Key>()
  for entry in entries {
    key = Key.from_name(entry.key) else {
      known = suggested_keys(entries).map(each => each.name).join(", ")
      fail mistake.at(entry.place, "a legend has no \"{entry.key}\". It can have: {known}")
    }

    if seen.has(key) and key is not :together | :section {
      fail mistake.at(entry.place, "the legend gives \"{key.name}\" twice")
    }

    if key == :together and seen.has(:section) {
      fail mistake.at(
        entry.place,
        `a "together" line serves every section, so move it above the first "section" line`,
      )
    }

    seen.add(key)
  }
}

// A score with no sections or order isn't told of them.
fn suggested_keys(entries: [Entry]) -> List<Key> {
  has_form = find(entries, :section) is not none or find(entries, :order) is not none
  Key.all.filter(key => has_form or key is not :section | :order)
}

pub fn find(entries: [Entry], key: Key) -> Entry? {
  entries.first_where(entry => entry.key == key.name)
}

fn required(entries: [Entry], key: Key, example: Str) -> Entry {
  find(entries, key)
    else fail mistake.anywhere("the legend needs a line such as \"{key.name} = {example}\"")
}

pub const cycle_rule: Text = "the cycle must be a number of beats that halving can reach, "
  + "such as 8 or 7+1/2, above 0 and up to {beats.max_cycle_beats}"

fn read_cycles(entries: [Entry]) -> Cycles {
  if find(entries, :section) is none { return :single(read_cycle(required(entries, :cycle, "8"))) }
  :by_section(find(entries, :cycle).map(read_cycle))
}

fn read_cycle(entry: Entry) -> Cycle {
  beats.parse_cycle(entry.value) else fail mistake.at(entry.place, cycle_rule)
}

fn read_pair(entry: Entry) -> (Text, Text) {
  if unicode.words(entry.value) is [first, second] and first != second { return (first, second) }
  fail mistake.at(entry.place, "the pair must name two different parts, with one word for each")
}

// A sign has to take exactly one column, or nothing could be stacked on it.
fn signs(entry: Entry) -> List<Char> {
  unicode.words(entry.value).map(word => {
    [sign] = word.char_list()
      else fail mistake.at(entry.place, "\"{word}\" isn't one sign. Put spaces between signs")
    if unicode.char_width(sign) != 1 or sign is ':' | '=' | '#' {
      fail mistake.at(entry.place, "\"{sign}\" can't be used as a sign")
    }

    sign
  })
}

fn read_row_signs(entries: [Entry]) -> Map<Char, Meaning> {
  var in_row = Map<Char, Meaning>()
  for entry in entries {
    meaning = Key.from_name(entry.key)?.meaning() else continue
    for sign in signs(entry) {
      if in_row.has(sign) { fail given_twice(entry, sign) }
      if meaning == :note and not sign.is_digit() {
        fail mistake.at(entry.place, "a note is a number from 0 to 9, and not \"{sign}\"")
      }

      in_row[sign] = meaning
    }
  }

  in_row
}

// Digits are refused, so that a row of notes that has lost its name is never read as dots.
fn stacked_signs(entries: [Entry], key: Key, taken: [Char]) -> List<Char> {
  entry = find(entries, key) else return []
  listed = signs(entry)
  for sign in listed {
    if taken.has(sign) { fail given_twice(entry, sign) }
    if sign.is_digit() {
      fail mistake.at(entry.place, "a number can't be a dot or an overline")
    }
  }

  listed
}

fn given_twice(entry: Entry, sign: Char) -> mistake.Mistake {
  mistake.at(entry.place, "\"{sign}\" already has a meaning in the legend")
}

fn read_chord(entry: Entry, word: Str, in_row: Map<Char, Meaning>) -> Chord {
  if word.split('+').map(side => pitch.parse(side)) is [some(one), some(other)]
      and in_row.get(one.sign) is some(:note)
      and in_row.get(other.sign) is some(:note) {
    return Chord { one, other }
  }

  fail mistake.at(entry.place, "\"{word}\" isn't two of the legend's notes, such as 1+5 or 6v+2^")
}
