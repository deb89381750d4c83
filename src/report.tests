// Types out generated music, and compares what's printed with a plain model that steps through the
// cycle in eighths of a beat. The model calls nothing of the program's.
import ./drawings { Drawn, Marks }
import ./samples

// 0 is a rest and 1 a hold. 2 to 6 are the note 1, from two octaves down to two up, and 7 is a 5.
type Kind = Int where 0 <= it <= 7
type Halvings = Int where 0 <= it <= 3
data Typed { kind: Kind, halvings: Halvings }
type Music = List<Typed> where it.size <= 14
type Chords = List<(Kind, Kind)> where it.size <= 6
type PageWidth = Int where 1 <= it <= 60

const chars: List<Text> = [".", "-", "1", "1", "1", "1", "1", "5"]
const octaves: List<Int> = [0, 0, -2, -1, 0, 1, 2, 0]
const names: List<Text> = [".", "-", "1vv", "1v", "1", "1^", "1^^", "5"]

fn eighths(music: [Typed]) -> Int { music.sum(each => 8 >> each.halvings) }

// Pads both parts to the same length, each ending with `last`, so that neither is all holds.
fn padded(a: Music, b: Music, last: Kind) -> (List<Typed>, List<Typed>) {
  total = max(eighths(a), eighths(b)) + 1
  filler = Typed { kind: if last == 1 { 0 } else { last }, halvings: 3 }
  (a + List.filled(total - eighths(a), filler), b + List.filled(total - eighths(b), filler))
}

fn typed_out(name: Str, music: [Typed], is_stacked: Bool) -> Text {
  if not is_stacked {
    return "{name}: "
      + music
        .map(each => {
          octave = octaves[each.kind]
          dots = (if octave > 0 { "\u{307}" } else { "\u{323}" }).repeat(octave.abs())
          "{chars[each.kind]}{dots}{"\u{305}".repeat(each.halvings)}"
        })
        .join("")
  }

  var rows = List<Text>()
  for level in 0..3 { rows.push(layer(music, "_", each => each.halvings > level)) }
  for level in reverse 0..2 {
    rows.push(layer(music, ".", each => octaves[each.kind] > level))
  }

  rows.push("{name}: " + music.map(each => chars[each.kind]).join(" "))
  for level in 0..2 {
    rows.push(layer(music, ".", each => octaves[each.kind] < -level))
  }

  rows.filter(row => not row.is_blank()).join("\n")
}

fn layer(music: [Typed], sign: Str, has_it: fn(Typed) -> Bool) -> Text {
  "   " + music.map(each => if has_it(each) { "{sign}" } else { " " }).join(" ")
}

fn typed_score(a: [Typed], b: [Typed], is_stacked: Bool, chords: Chords = []) -> Score {
  listed = chords.filter(((x, y)) => x > 1 and y > 1).map(((x, y)) => "{names[x]}+{names[y]}")
  samples.score_of("{eighths(a)}/8", [
    typed_out("a", a, is_stacked),
    "",
    typed_out("b", b, is_stacked),
    "together = {listed.join(" ")}",
  ])
}

// What's played in each eighth: the kind of a sign where it starts, and a hold after that.
fn played(music: [Typed]) -> List<Int> {
  music.flat_map(each => List.filled_by(8 >> each.halvings, i => if i == 0 {
    Int(each.kind)
  } else {
    1
  }))
}

// Looks back, round the cycle if need be, for the note that's sounding. 0 is silence.
fn sounding(slots: [Int], at: Int) -> Int {
  var back = at
  while slots[back] == 1 { back = (back + slots.size - 1) % slots.size }
  slots[back]
}

// Returns "hole", or the two notes that clash in this eighth.
fn trouble_at(first: [Int], second: [Int], at: Int, chords: Chords) -> Text? {
  (x, y) = (sounding(first, at), sounding(second, at))
  if x == 0 and y == 0 { return "hole" }
  is_listed = chords.any(((p, q)) => (p == x and q == y) or (p == y and q == x))
  if x == 0 or y == 0 or is_listed { none } else { "{names[x]}+{names[y]}" }
}

// Leaves out trouble that only carries on from the eighth before, with no new stroke.
fn new_trouble(first: [Int], second: [Int], at: Int, chords: Chords) -> Text? {
  trouble = trouble_at(first, second, at, chords)
  is_struck = first[at] > 1 or second[at] > 1
  if at == 0 or is_struck or trouble_at(first, second, at - 1, chords) != trouble {
    trouble
  } else {
    none
  }
}

const ticks_per_eighth = beats.ticks_per_beat / 8

fn described(part: Part) -> List<Text> {
  part.cells.map(
    cell => "{action_name(cell.written.action)} {(cell.end - cell.start) / ticks_per_eighth}"
  )
}

fn action_name(action: Action) -> Text {
  match action {
    :strike(pitch) => pitch.text()
    :rest => "."
    :hold => "-"
  }
}

fn expected_signs(music: [Typed]) -> List<Text> {
  music.map(each => "{names[each.kind]} {8 >> each.halvings}")
}

// Turns a drawing back into a score's lines, by taking out the heading and the beat numbers.
fn as_music(drawing: Str) -> List<Text> {
  lines = drawing.lines()
  music = lines[(lines.find("") else panic("a blank line follows the heading"))..]
  music.map(line => if line.starts_with("beat") { "" } else { "{line}" })
}

test "typed music is read as it was meant, and its practice parts read back the same" (
  a: Music,
  b: Music,
  last: Kind,
  is_stacked: Bool,
  width: PageWidth,
) {
  (first, second) = padded(a, b, last)
  piece = typed_score(first, second, is_stacked)
  expect described(piece.first) == expected_signs(first)
  expect described(piece.second) == expected_signs(second)

  // The second part is drawn right under the first, to try the dots between them.
  rows = [piece.first, piece.second].map(each => as_written(each, piece.legend))
  drawing = each(
    as_music(practice(piece, piece.first, width)) + as_music(practice(piece, piece.second, width)),
    as_music("\n{staff.draw(rows, piece.legend, width)}"),
  )
  again = samples.score_of("{eighths(first)}/8", [drawing.join("\n")])
  expect described(again.first) == expected_signs(first)
  expect described(again.second) == expected_signs(second)
}

test "the findings agree with the model in every eighth" (
  a: Music,
  b: Music,
  last: Kind,
  chords: Chords,
) {
  (first, second) = padded(a, b, last)
  findings = interlock.findings(typed_score(first, second, is_stacked: true, chords))
  (x, y) = (played(first), played(second))
  for at in 0..x.size {
    expected: List<Text> = if trouble_at(x, y, at, chords) is some(trouble) {
      [trouble]
    } else {
      []
    }

    now = findings.filter(finding => finding.start <= at * ticks_per_eighth < finding.end)
    expect expected == now.map(finding => {
      if finding.trouble is :clash(p, q) { "{p.text()}+{q.text()}" } else { "hole" }
    })
  }
}

const marks = Marks { high: ".", low: ".", overline: "_" }

// Says what the melody has in each eighth: a note where it's struck, and else "ringing" or
// "silent".
fn heard(melody: [Drawn]) -> List<Text> {
  melody.flat_map(sign => List.filled_by(8 >> sign.halvings, i => {
    if sign.name == "." {
      "silent"
    } else if sign.name == "-" or i > 0 {
      "ringing"
    } else {
      sign.name
    }
  }))
}

test "every row of the melody that's drawn agrees with the model" (
  a: Music,
  b: Music,
  last: Kind,
  chords: Chords,
  width: PageWidth,
) {
  (first, second) = padded(a, b, last)
  piece = typed_score(first, second, is_stacked: true, chords)
  drawing = combined_melody(piece, interlock.findings(piece), width)
  rows = drawings.read(drawing, ["melody:", "with", "player", "check"], marks)

  (x, y) = (played(first), played(second))
  var melody = List<Text>(), partner = List<Drawn>(), players = List<Drawn>(), check = List<Drawn>()
  for start in 0..x.size {
    (p, q) = (x[start], y[start])
    is_silent = sounding(x, start) == 0 and sounding(y, start) == 0
    melody.push(
      if p > 1 {
        names[p]
      } else if q > 1 {
        names[q]
      } else if is_silent {
        "silent"
      } else {
        "ringing"
      }
    )

    if p > 1 and q > 1 and p != q { partner.push(Drawn { start, name: names[q] }) }
    if p > 1 or q > 1 {
      players.push(Drawn { start, name: if q <= 1 { "a" } else if p <= 1 { "b" } else { "+" } })
    }

    if new_trouble(x, y, start, chords) is some(trouble) {
      check.push(Drawn { start, name: if trouble == "hole" { "?" } else { "!" } })
    }
  }

  expect heard(rows["melody:"]) == melody
  expect rows["with"] == partner
  expect rows["player"] == players
  expect rows["check"] == check
}

test "the partner's note is drawn in its own octave, even if only the octave differs" {
  piece = samples.score_of("3", ["a: 1 1 1\u{323}", "b: 1\u{323} 1 1"])
  drawing = combined_melody(piece, [], 80)
  expect drawings.read(drawing, ["melody:", "with", "player"], marks)["with"]
    == [Drawn { start: 0, name: "1v" }, Drawn { start: 16, name: "1" }]
}

expect player_marks("polos", "sangsih") == ('p', 's')
expect player_marks(each("pemade", "1st", "鉦"), "polos") == ('a', 'b')
