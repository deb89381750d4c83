// Generated scores: the music that a composer has in mind, and the text that they'd type for it.
// Nothing here calls the program.

// The signs in generated music. `text` is how a report writes one on a single line.
pub table Kind | text: Str | octave: Int {
  rest         | "."       | 0
  hold         | "-"       | 0
  lowest_one   | "1vv"     | -2
  low_one      | "1v"      | -1
  one          | "1"       | 0
  high_one     | "1^"      | 1
  highest_one  | "1^^"     | 2
  five         | "5"       | 0
  gong         | "G"       | 0
  kempur       | "P"       | 0
}

pub fn Kind.is_struck(self) -> Bool { self is not :rest | :hold }

// The pair can't have gong marks.
type PairKind = Kind where it is not :gong | :kempur
type Halvings = Int where 0 <= it <= 3
pub data Typed { kind: Kind, halvings: Halvings }
data PairTyped { kind: PairKind, halvings: Halvings }
type PairMusic = List<PairTyped> where it.size <= 14
type OtherMusic = List<Typed> where it.size <= 6
type Others = List<OtherMusic> where it.size <= 4
type Chords = List<(PairKind, PairKind)> where it.size <= 6

pub data Draft {
  a: PairMusic,
  b: PairMusic,
  others: Others,
  last: PairKind,
  chords: Chords,
  style: Style,
  layout: Layout,
}

// The legend's signs, as places in the lists below, and which of them the composer types.
data Style {
  high: Choice,
  low: Choice,
  overline: Choice,
  rest_and_hold: Choice,
  is_stacked: Bool,
  types_last_sign: Bool,
}

// A part is typed as one row, or in rows of `row_size` signs that take turns with the other parts'.
data Layout { row_size: RowSize?, is_spaced: Bool, has_bars: Bool, is_pair_last: Bool }

type RowSize = Int where 2 <= it <= 9
type Choice = Int where 0 <= it <= 4

// The signs for each meaning. An empty text means that the legend gives none.
const highs: List<Text> = [".", "'", ". '", "o .", ""]
const lows: List<Text> = [",", ".", ". ,", "' o", ""]
const overlines: List<Text> = ["_", "-", "~ _", "_ ~", ""]

const rests_and_holds: List<(Text, Text)> = [
  (".", "-"),
  ("0 .", "~ -"),
  ("-", "."),
  (".", ""),
  ("-", ""),
]

pub data Spelling { high: Text?, low: Text?, overline: Text?, rest: Text, hold: Text? }

fn Style.spelling(self, pick: fn(List<Text>) -> Text?) -> Spelling {
  (rests, holds) = rests_and_holds[@rest_and_hold]
  [high, low, overline, rest, hold] = [
    highs[@high],
    lows[@low],
    overlines[@overline],
    rests,
    holds,
  ].map(signs => pick(signs.words().map(sign => "{sign}"))) else panic("there are five")
  Spelling { high, low, overline, rest: rest else panic("each legend has a rest"), hold }
}

// Returns the legend's first sign for each meaning, which is what music has to be printed with.
pub fn Draft.printed_signs(self) -> Spelling { @style.spelling(signs => signs.first()) }

// Says whether this line is one of stacked marks, with a dot that's both high and low.
pub fn Draft.has_shared_dot(self, line: Str) -> Bool {
  line.starts_with(" ")
    and highs[@style.high].words().any(dot => lows[@style.low].contains(dot) and line.contains(dot))
}

fn Draft.typed_signs(self) -> Spelling {
  signs = if @style.types_last_sign { @style.spelling(all => all.last()) } else { @printed_signs() }
  if @style.is_stacked {
    signs
  } else {
    Spelling { ..signs, high: none, low: none, overline: none }
  }
}

pub data Voice { name: Text, music: List<Typed> }

const part_names: List<Text> = ["a", "b", "jublag", "gong", "c", "kempli"]

pub fn eighths(music: [Typed]) -> Int { music.sum(each => 8 >> each.halvings) }

// Returns the pair, and then the other parts. All are padded to one length, and end with `last`, so
// that none is all holds. If the legend has no hold, a rest takes the place of each.
pub fn Draft.voices(self) -> List<Voice> {
  pair =
    [@a, @b].map(music => music.map(each => Typed { kind: each.kind, halvings: each.halvings }))
  has_hold = @printed_signs().hold is not none
  all = (pair + @others.map(music => music.map(each => each))).map(music => {
    music.map(each => if each.kind == :hold and not has_hold {
      Typed { ..each, kind: :rest }
    } else {
      each
    })
  })

  total = (all.map(music => eighths(music)).max() else 0) + 1
  filler = Typed { kind: if @last == :hold { :rest } else { @last }, halvings: 3 }
  List.filled_by(all.size, at => {
    Voice { name: part_names[at], music: all[at] + List.filled(total - eighths(all[at]), filler) }
  })
}

pub fn Draft.listed(self) -> List<(Kind, Kind)> {
  @chords.filter_map(((x, y)) => if x.is_struck() and y.is_struck() { (x, y) } else { none })
}

pub fn Draft.legend(self) -> Text {
  listed = @listed().map(((x, y)) => "{x.text}+{y.text}")
  """
    cycle = {eighths(@voices()[0].music)}/8
    pair = a b
    notes = 1 5
    gongs = G P
    bar = |
    rest = {rests_and_holds[@style.rest_and_hold].0}
    hold = {rests_and_holds[@style.rest_and_hold].1}
    high = {highs[@style.high]}
    low = {lows[@style.low]}
    overline = {overlines[@style.overline]}
    together = {listed.join(" ")}
    """
}

// `places` has the line and column of each of a part's signs, by the part's name.
pub data Page { text: Text, places: Map<Text, List<Text>> }

pub fn Draft.page(self) -> Page {
  var voices = @voices()
  if @layout.is_pair_last { voices = voices[2..] + [voices[1], voices[0]] }

  longest = voices.map(voice => voice.music.size).max() else 0
  row_size = @layout.row_size else longest
  gap = if not @layout.is_spaced { "" } else if @layout.has_bars { " | " } else { " " }
  var lines = List<Text>(), places = Map<Text, List<Text>>()
  for from in 0..longest by row_size {
    for voice in voices {
      if from >= voice.music.size { continue }
      music = voice.music[from..].first_items(row_size)
      for line in typed_out(voice.name, music, @typed_signs(), gap) {
        lines.push(line)
        if line.starts_with(" ") { continue }
        for at in 0..music.size {
          column = margin + at * (1 + gap.size) + 1
          places.get_or_insert(voice.name, []).push("{lines.size}:{column}")
        }
      }

      lines.push("")
    }
  }

  Page { text: "{lines.join("\n")}\n{@legend()}", places }
}

pub fn Draft.text(self) -> Text { @page().text }

// Writes a sign as 1^ or 6v. Without a hold of its own, a legend gets "-", or "=" if that's taken.
pub fn Spelling.name(self, kind: Kind) -> Text {
  match kind {
    :rest => @rest
    :hold => @hold else if @rest == "-" { "=" } else { "-" }
    else => kind.text
  }
}

// Uses combining marks for whatever has no sign to stack.
fn typed_out(name: Str, music: [Typed], signs: Spelling, gap: Str) -> List<Text> {
  heads = music.map(each => {
    octave = each.kind.octave
    var head = "{signs.name(each.kind)[..1]}"
    if signs.high is none { head.add("\u{307}".repeat(max(octave, 0))) }
    if signs.low is none { head.add("\u{323}".repeat(max(-octave, 0))) }
    if signs.overline is none { head.add("\u{305}".repeat(each.halvings)) }
    head
  })

  var rows = List<Text>()
  for level in 0..3 {
    rows.push(layer(music, gap, signs.overline, each => each.halvings > level))
  }

  for level in reverse 0..2 {
    rows.push(layer(music, gap, signs.high, each => each.kind.octave > level))
  }

  rows.push("{name}:".pad_end(margin) + heads.join(gap))
  for level in 0..2 {
    rows.push(layer(music, gap, signs.low, each => each.kind.octave < -level))
  }

  rows.filter(row => not row.is_blank())
}

const margin = 8

fn layer(music: [Typed], gap: Str, sign: Text?, has_it: fn(Typed) -> Bool) -> Text {
  mark = sign else return ""
  " ".repeat(margin)
    + music.map(each => if has_it(each) { mark } else { " " }).join(" ".repeat(gap.size))
}
