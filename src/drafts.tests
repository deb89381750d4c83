// Generated scores: the music that a composer has in mind, and the text that they'd type for it.
// Nothing here calls the program.

// 0 is a rest and 1 a hold. 2 to 6 are the note 1, from two octaves down to two up, and 7 is a 5.
// 8 and 9 are the gong marks, which the pair can't have.
pub type Kind = Int where 0 <= it <= 9
type PairKind = Int where 0 <= it <= 7
type Halvings = Int where 0 <= it <= 3
pub data Typed { kind: Kind, halvings: Halvings }
data PairTyped { kind: PairKind, halvings: Halvings }
type PairMusic = List<PairTyped> where it.size <= 14
type OtherMusic = List<Typed> where it.size <= 6
type Others = List<OtherMusic> where it.size <= 4
type Chords = List<(PairKind, PairKind)> where it.size <= 6

pub data Draft {
  a: PairMusic,
  b: PairMusic,
  others: Others,
  last: PairKind,
  chords: Chords,
  is_stacked: Bool,
}

pub data Voice { name: Text, music: List<Typed> }

const part_names: List<Text> = ["a", "b", "jublag", "gong", "c", "kempli"]
const chars: List<Text> = [".", "-", "1", "1", "1", "1", "1", "5", "G", "P"]
const octaves: List<Int> = [0, 0, -2, -1, 0, 1, 2, 0, 0, 0]
pub const names: List<Text> = [".", "-", "1vv", "1v", "1", "1^", "1^^", "5", "G", "P"]

pub fn eighths(music: [Typed]) -> Int { music.sum(each => 8 >> each.halvings) }

// Returns the pair, and then the other parts. All are padded to one length, and end with `last`, so
// that none is all holds.
pub fn Draft.voices(self) -> List<Voice> {
  pair =
    [@a, @b].map(music => music.map(each => Typed { kind: each.kind, halvings: each.halvings }))
  all = pair + @others.map(music => music.map(each => each))
  total = (all.map(music => eighths(music)).max() else 0) + 1
  filler = Typed { kind: if @last == 1 { 0 } else { @last }, halvings: 3 }
  List.filled_by(all.size, at => {
    Voice { name: part_names[at], music: all[at] + List.filled(total - eighths(all[at]), filler) }
  })
}

pub fn Draft.legend(self) -> Text {
  listed = @chords.filter(((x, y)) => x > 1 and y > 1).map(((x, y)) => "{names[x]}+{names[y]}")
  """
    cycle = {eighths(@voices()[0].music)}/8
    pair = a b
    notes = 1 5
    gongs = G P
    rest = .
    hold = -
    high = . '
    low = . ,
    overline = _
    together = {listed.join(" ")}
    """
}

pub fn Draft.text(self) -> Text {
  rows = @voices().map(voice => typed_out(voice.name, voice.music, @is_stacked))
  "{rows.join("\n\n")}\n{@legend()}"
}

fn typed_out(name: Str, music: [Typed], is_stacked: Bool) -> Text {
  if not is_stacked {
    return "{name}: "
      + music
        .map(each => {
          octave = octaves[each.kind]
          dots = (if octave > 0 { "\u{307}" } else { "\u{323}" }).repeat(octave.abs())
          "{chars[each.kind]}{dots}{"\u{305}".repeat(each.halvings)}"
        })
        .join("")
  }

  var rows = List<Text>()
  for level in 0..3 { rows.push(layer(music, "_", each => each.halvings > level)) }
  for level in reverse 0..2 {
    rows.push(layer(music, ".", each => octaves[each.kind] > level))
  }

  rows.push("{name}:".pad_end(margin) + music.map(each => chars[each.kind]).join(" "))
  for level in 0..2 {
    rows.push(layer(music, ".", each => octaves[each.kind] < -level))
  }

  rows.filter(row => not row.is_blank()).join("\n")
}

const margin = 8

fn layer(music: [Typed], sign: Str, has_it: fn(Typed) -> Bool) -> Text {
  " ".repeat(margin) + music.map(each => if has_it(each) { "{sign}" } else { " " }).join(" ")
}
