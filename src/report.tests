// Types out generated music, and compares what's printed with a plain model that steps through the
// cycle in eighths of a beat. The model calls nothing of the program's.
import ./samples

// 0 is a rest and 1 a hold. 2 to 6 are the note 1, from two octaves down to two up, and 7 is a 5.
type Kind = Int where 0 <= it <= 7
type Halvings = Int where 0 <= it <= 3
data Typed { kind: Kind, halvings: Halvings }
type Music = List<Typed> where it.size <= 14
type Chords = List<(Kind, Kind)> where it.size <= 6
type PageWidth = Int where 1 <= it <= 60

const chars: List<Text> = [".", "-", "1", "1", "1", "1", "1", "5"]
const octaves: List<Int> = [0, 0, -2, -1, 0, 1, 2, 0]
const names: List<Text> = [".", "-", "1vv", "1v", "1", "1^", "1^^", "5"]

fn eighths(music: [Typed]) -> Int { music.sum(each => 8 >> each.halvings) }

// Pads both parts to the same length, each ending with `last`, so that neither is all holds.
fn padded(a: Music, b: Music, last: Kind) -> (List<Typed>, List<Typed>) {
  total = max(eighths(a), eighths(b)) + 1
  filler = Typed { kind: if last == 1 { 0 } else { last }, halvings: 3 }
  (a + List.filled(total - eighths(a), filler), b + List.filled(total - eighths(b), filler))
}

fn typed_out(name: Str, music: [Typed], is_stacked: Bool) -> Text {
  if not is_stacked {
    return "{name}: "
      + music
        .map(each => {
          octave = octaves[each.kind]
          dots = (if octave > 0 { "\u{307}" } else { "\u{323}" }).repeat(octave.abs())
          "{chars[each.kind]}{dots}{"\u{305}".repeat(each.halvings)}"
        })
        .join("")
  }

  var rows = List<Text>()
  for level in 0..3 { rows.push(layer(music, "_", each => each.halvings > level)) }
  for level in reverse 0..2 {
    rows.push(layer(music, ".", each => octaves[each.kind] > level))
  }

  rows.push("{name}: " + music.map(each => chars[each.kind]).join(" "))
  for level in 0..2 {
    rows.push(layer(music, ".", each => octaves[each.kind] < -level))
  }

  rows.filter(row => not row.is_blank()).join("\n")
}

fn layer(music: [Typed], sign: Str, has_it: fn(Typed) -> Bool) -> Text {
  "   " + music.map(each => if has_it(each) { "{sign}" } else { " " }).join(" ")
}

fn typed_score(a: [Typed], b: [Typed], is_stacked: Bool, chords: Chords = []) -> Score {
  listed = chords.filter(((x, y)) => x > 1 and y > 1).map(((x, y)) => "{names[x]}+{names[y]}")
  samples.score_of("{eighths(a)}/8", [
    typed_out("a", a, is_stacked),
    "",
    typed_out("b", b, is_stacked),
    "together = {listed.join(" ")}",
  ])
}

// What's played in each eighth: the kind of a sign where it starts, and a hold after that.
fn played(music: [Typed]) -> List<Int> {
  music.flat_map(each => List.filled_by(8 >> each.halvings, i => if i == 0 {
    Int(each.kind)
  } else {
    1
  }))
}

// Looks back, round the cycle if need be, for the note that's sounding. 0 is silence.
fn sounding(slots: [Int], at: Int) -> Int {
  var back = at
  while slots[back] == 1 { back = (back + slots.size - 1) % slots.size }
  slots[back]
}

const ticks_per_eighth = beats.ticks_per_beat / 8

fn described(part: Part) -> List<Text> {
  part.cells.map(
    cell => "{action_name(cell.written.action)} {(cell.end - cell.start) / ticks_per_eighth}"
  )
}

fn action_name(action: Action) -> Text {
  match action {
    :strike(pitch) => pitch.text()
    :rest => "."
    :hold => "-"
  }
}

fn expected_signs(music: [Typed]) -> List<Text> {
  music.map(each => "{names[each.kind]} {8 >> each.halvings}")
}

// Turns a drawing back into a score's lines, by taking out the heading and the beat numbers.
fn as_music(drawing: Str) -> List<Text> {
  lines = drawing.lines()
  music = lines[(lines.find("") else panic("a blank line follows the heading"))..]
  music.map(line => if line.starts_with("beat") { "" } else { "{line}" })
}

test "typed music is read as it was meant, and its practice parts read back the same" (
  a: Music,
  b: Music,
  last: Kind,
  is_stacked: Bool,
  width: PageWidth,
) {
  (first, second) = padded(a, b, last)
  piece = typed_score(first, second, is_stacked)
  expect described(piece.first) == expected_signs(first)
  expect described(piece.second) == expected_signs(second)

  // The second part is drawn right under the first, to try the dots between them.
  rows = [piece.first, piece.second].map(each => as_written(each, piece.legend))
  drawing = each(
    as_music(practice(piece, piece.first, width)) + as_music(practice(piece, piece.second, width)),
    as_music("\n{staff.draw(rows, piece.legend, width)}"),
  )
  again = samples.score_of("{eighths(first)}/8", [drawing.join("\n")])
  expect described(again.first) == expected_signs(first)
  expect described(again.second) == expected_signs(second)
}

test "the findings agree with the model in every eighth" (
  a: Music,
  b: Music,
  last: Kind,
  chords: Chords,
) {
  (first, second) = padded(a, b, last)
  findings = interlock.findings(typed_score(first, second, is_stacked: true, chords))
  for at in 0..eighths(first) {
    x = sounding(played(first), at)
    y = sounding(played(second), at)
    is_listed = chords.any(((p, q)) => (p == x and q == y) or (p == y and q == x))
    expected: List<Text> = if x == 0 and y == 0 {
      ["hole"]
    } else if x == 0 or y == 0 or is_listed {
      []
    } else {
      ["{names[x]}+{names[y]}"]
    }

    now = findings.filter(finding => finding.start <= at * ticks_per_eighth < finding.end)
    expect expected == now.map(finding => {
      if finding.trouble is :clash(p, q) { "{p.text()}+{q.text()}" } else { "hole" }
    })
  }
}

test "the melody that's drawn agrees with the model in every eighth" (
  a: Music,
  b: Music,
  last: Kind,
  width: PageWidth,
) {
  (first, second) = padded(a, b, last)
  piece = typed_score(first, second, is_stacked: true)
  drawing = melody_row(combined_melody(piece, interlock.findings(piece), width))
  again = samples.score_of("{eighths(first)}/8", [
    drawing,
    "",
    typed_out("a", first, is_stacked: false),
    typed_out("b", second, is_stacked: false),
  ])

  (x, y) = (played(first), played(second))
  for at in 0..x.size {
    time = at * ticks_per_eighth
    cell = again.others[0].cells.last_where(each => each.start <= time) else panic("no first sign")
    struck = if cell.start == time and cell.written.action is :strike(pitch) {
      pitch.text()
    } else {
      ""
    }

    expect struck == if x[at] > 1 { names[x[at]] } else if y[at] > 1 { names[y[at]] } else { "" }
    expect (cell.sound is none) == (sounding(x, at) == 0 and sounding(y, at) == 0)
  }
}

// Keeps the melody's own row and the signs that are stacked on it, from each line of music.
fn melody_row(drawing: Str) -> Text {
  var kept = List<Text>(), is_melody = false
  for line in drawing.lines() {
    if line.starts_with("beat") {
      is_melody = true
      kept.push("")
    } else if is_melody and (line.starts_with(" ") or line.starts_with("melody:")) {
      kept.push(line)
    } else {
      is_melody = false
    }
  }

  kept.join("\n")
}

expect player_marks("polos", "sangsih") == ('p', 's')
expect player_marks(each("pemade", "1st", "鉦"), "polos") == ('a', 'b')
