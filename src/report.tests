// Types out generated music, and compares what's printed with a plain model that steps through the
// cycle in eighths of a beat. The model calls nothing of the program's.
import ./drafts { Draft, Kind, Page, Spelling, Typed, Voice }
import ./drawings { Drawn, Marks }
import ./pieces { Piece, Playing, section_names }
import ./samples { only_section }

type PageWidth = Int where 1 <= it <= 60

// What's played in each eighth: the kind of a sign where it starts, and a hold after that.
fn played(music: [Typed]) -> List<Kind> {
  music.flat_map(each => [each.kind] + List.filled((8 >> each.halvings) - 1, Kind.hold))
}

// Looks back, round the cycle if need be, for the note that's sounding. A rest is silence.
fn sounding(slots: [Kind], at: Int) -> Kind {
  var back = at
  while slots[back] == :hold { back = (back + slots.size - 1) % slots.size }
  slots[back]
}

// Returns "hole", or the two notes that clash in this eighth.
fn trouble_at(first: [Kind], second: [Kind], at: Int, chords: [(Kind, Kind)]) -> Text? {
  (x, y) = (sounding(first, at), sounding(second, at))
  if x == :rest and y == :rest { return "hole" }
  is_listed = chords.any(((p, q)) => (p == x and q == y) or (p == y and q == x))
  if x == :rest or y == :rest or is_listed { none } else { "{x.text}+{y.text}" }
}

// Leaves out trouble that only carries on from the eighth before, with no new stroke.
fn new_trouble(first: [Kind], second: [Kind], at: Int, chords: [(Kind, Kind)]) -> Text? {
  trouble = trouble_at(first, second, at, chords)
  is_struck = first[at].is_struck() or second[at].is_struck()
  if at == 0 or is_struck or trouble_at(first, second, at - 1, chords) != trouble {
    trouble
  } else {
    none
  }
}

const ticks_per_eighth = beats.ticks_per_beat / 8

fn described(part: Part) -> Text {
  signs = part.cells.map(
    cell => "{action_name(cell.written.action)} {(cell.end - cell.start) / ticks_per_eighth}"
  )
  "{part.name}: {signs.join(", ")}"
}

fn action_name(action: Action) -> Text {
  match action {
    :strike(pitch) => pitch.text()
    :rest => "."
    :hold => "-"
  }
}

fn expected_part(voice: Voice) -> Text {
  "{voice.name}: {voice.music.map(each => "{each.kind.text} {8 >> each.halvings}").join(", ")}"
}

fn expected_row(voice: Voice, signs: Spelling) -> List<Drawn> {
  var row = List<Drawn>(), start = 0
  for each in voice.music {
    row.push(Drawn { start, name: signs.name(each.kind), halvings: each.halvings })
    start += 8 >> each.halvings
  }

  row
}

fn labels(voices: [Voice]) -> List<Text> { voices.map(voice => "{voice.name}:") }

fn marks(signs: Spelling) -> Marks {
  Marks { high: signs.high, low: signs.low, overline: signs.overline }
}

// Turns a drawing back into a score's lines, by taking out the heading and the beat numbers.
fn as_music(drawing: Str) -> List<Text> {
  lines = drawing.lines()
  music = lines[(lines.find("") else panic("a blank line follows the heading"))..]
  music.map(line => if line.starts_with("beat") { "" } else { "{line}" })
}

test "typed music is read as it was meant, and its practice parts read back the same" (
  draft: Draft,
  width: PageWidth,
) {
  piece = score.read(draft.text())
  expected = draft.voices().map(expected_part)
  expect only_section(piece).parts().map(described) == expected

  // Both practice parts have the other parts under them, so the second's copies get new names.
  var second_part = practice(piece, "b", width)
  for other in only_section(piece).others {
    second_part = second_part.replace("\n{other.name}:", "\nx{other.name[1..]}:")
  }

  // The parts are also drawn right under one another, to try the dots between them.
  rows = only_section(piece).parts().map(each => as_written(each, piece.legend))
  drawing = each(
    as_music(practice(piece, "a", width)) + as_music(second_part),
    as_music("\n{staff.draw(rows, only_section(piece).cycle, piece.legend, width)}"),
  )
  again = score.read("{drawing.join("\n")}\n{draft.legend()}")
  expect only_section(again).parts().map(described).first_items(expected.size) == expected
}

test "printed music has no blank line above an overline that it could do without" (
  draft: Draft,
  width: PageWidth,
) {
  piece = score.read(draft.text())
  section = only_section(piece)
  rows = section.parts().map(each => as_written(each, piece.legend))
  drawing = staff.draw(rows, section.cycle, piece.legend, width).lines()
  music = drawing.map(line => if line.starts_with("beat") { "" } else { line })
  overline = draft.printed_signs().overline else return
  for at in 1..drawing.size {
    if drawing[at - 1] != "" or not drawing[at].trim().starts_with(overline) { continue }
    text = "{(music[..at - 1] + music[at..]).join("\n")}\n{draft.legend()}"
    refusal = score.read(text).legend.first_player catch e { e.message }
    expect refusal.starts_with("this dot would lower the note above it")
  }
}

// All that Unicode counts as the end of a line.
const line_breaks: List<Text> = [
  "\n",
  "\r\n",
  "\r",
  "\u{b}",
  "\u{c}",
  "\u{85}",
  "\u{2028}",
  "\u{2029}",
]

test "whatever ends a line, with a comment or without, the music is never misread" (
  draft: Draft,
  spot: u16,
) {
  typed = draft.text().lines()
  at = spot % typed.size
  comment = each("", " # hold = . a: 1")
  line_break = each(line_breaks)
  text = "{typed[..at + 1].join("\n")}{comment}{line_break}{typed[at + 1..].join("\n")}"
  is_by_dot = typed[at] == ""
    and comment != ""
    and (draft.has_shared_dot(typed[at - 1]) or draft.has_shared_dot(typed[at + 1]))
  piece = score.read(text) catch e {
    if line_break.ends_with("\n") {
      expect is_by_dot and e.message.starts_with("this dot touches a comment's line")
    }

    return
  }

  expect not is_by_dot
  expect only_section(piece).parts().map(described) == draft.voices().map(expected_part)
  expect piece.legend == score.read(draft.text()).legend
}

// Splits a page just before the character at a place such as 3:9.
fn split_at(text: Str, place: Str) -> (Text, Text) {
  var before = "", after = "", line = 1, column = 0
  for char in text.chars {
    if char is not '\u{300}'..='\u{36f}' { column += 1 }
    if after.is_empty() and "{line}:{column}" != place {
      before.push_char(char)
    } else {
      after.push_char(char)
    }

    if char == '\n' {
      line += 1
      column = 0
    }
  }

  (before, after)
}

test "whatever strays into a row is refused at its own line and column" (draft: Draft, spot: u16) {
  page = draft.page()
  places = page.places.values().flat_map(each => each)
  place = places[spot % places.size]
  (before, after) = split_at(page.text, place)
  strays = ["Z", "4", "鉦", "\t", "\r", "\u{0}", "\u{1b}", "\u{200f}"].map(text => copy text.bytes)
  for stray in strays + [[0xe8], [0xff]] {
    refusal = score.read(concat([before, stray, after])).legend.first_player catch e { e.text() }
    expect refusal.cut(' ').0 == "{place}:"
  }
}

test "each practice part is drawn as it was typed, above all the parts that aren't in the pair" (
  draft: Draft,
  width: PageWidth,
) {
  piece = score.read(draft.text())
  voices = draft.voices()
  signs = draft.printed_signs()
  for voice in voices {
    shown = [voice] + voices[2..].filter(other => other != voice)
    drawing = practice(piece, voice.name, width)
    expect drawings.read(drawing, labels(shown), marks(signs)).values()
      == shown.map(each => expected_row(each, signs))
  }
}

test "a line of music is too wide only if it has just one beat" (draft: Draft, width: PageWidth) {
  piece = score.read(draft.text())
  drawing = each(combined_melody(piece, width), practice(piece, "a", width))
  var beat_count = 0
  for line in drawing.lines() {
    if line.starts_with("beat ") { beat_count = line.words().count() - 1 }
    expect beat_count <= 1 or unicode.display_width(line) <= width
  }
}

test "the findings agree with the model in every eighth" (draft: Draft) {
  findings = joins.check(score.read(draft.text()))[0].map(row => row.finding)
  voices = draft.voices()
  (x, y) = (played(voices[0].music), played(voices[1].music))
  for at in 0..x.size {
    expected: List<Text> = if trouble_at(x, y, at, draft.listed()) is some(trouble) {
      [trouble]
    } else {
      []
    }

    now = findings.filter(finding => finding.start <= at * ticks_per_eighth < finding.end)
    expect expected == now.map(finding => {
      if finding.trouble is :clash(p, q) { "{p.text()}+{q.text()}" } else { "hole" }
    })
  }
}

const melody_labels: List<Text> = ["melody:", "with", "player", "check"]

// Says what the melody has in each eighth: a note where it's struck, and else "ringing" or
// "silent".
fn heard(melody: [Drawn], signs: Spelling) -> List<Text> {
  melody.flat_map(sign => List.filled_by(8 >> sign.halvings, i => {
    if sign.name == signs.name(:rest) {
      "silent"
    } else if sign.name == signs.name(:hold) or i > 0 {
      "ringing"
    } else {
      sign.name
    }
  }))
}

test "every row of the melody that's drawn agrees with the model" (draft: Draft, width: PageWidth) {
  piece = score.read(draft.text())
  voices = draft.voices()
  drawing = combined_melody(piece, width)
  signs = draft.printed_signs()
  rows = drawings.read(drawing, melody_labels + labels(voices[2..]), marks(signs))
  expect rows.values()[melody_labels.size..] == voices[2..].map(each => expected_row(each, signs))

  (x, y) = (played(voices[0].music), played(voices[1].music))
  expect_melody(rows, x, y, Playing { section: 0, start: 0, end: x.size }, draft.listed(), signs)
}

fn expect_melody(
  rows: Map<Text, List<Drawn>>,
  x: [Kind],
  y: [Kind],
  playing: Playing,
  chords: [(Kind, Kind)],
  signs: Spelling,
) {
  var melody = List<Text>()
  var partner = List<Drawn>()
  var players = List<Drawn>()
  for at in playing.start..playing.end {
    (p, q, start) = (x[at], y[at], at - playing.start)
    is_silent = sounding(x, at) == :rest and sounding(y, at) == :rest
    melody.push(
      if p.is_struck() {
        p.text
      } else if q.is_struck() {
        q.text
      } else if is_silent {
        "silent"
      } else {
        "ringing"
      }
    )

    if p.is_struck() and q.is_struck() and p != q { partner.push(Drawn { start, name: q.text }) }
    if p.is_struck() or q.is_struck() {
      players.push(Drawn {
        start,
        name: if not q.is_struck() { "a" } else if not p.is_struck() { "b" } else { "+" },
      })
    }
  }

  troubles = heard_in(x, y, playing, chords).map(each => {
    Drawn { start: each.start, name: if each.trouble == "hole" { "?" } else { "!" } }
  })

  expect heard(rows["melody:"], signs) == melody
  expect rows["with"] == partner
  expect rows["player"] == players
  expect rows["check"] == troubles
}

// Returns a table's lines, with one space between their words.
fn table_lines(section: Str) -> List<Text> {
  section.lines().map(line => line.words().list().join(" "))
}

const eighth_names: List<Text> = ["", "1/8", "1/4", "3/8", "1/2", "5/8", "3/4", "7/8"]

fn in_beats(eighths: Int) -> Text {
  whole = if eighths < 8 { "" } else { "{eighths / 8}" }
  [whole, eighth_names[eighths % 8]].filter(each => each != "").join("+")
}

// Returns where the sign that's under way in this eighth was typed.
fn typed_at(page: Page, voice: Voice, at: Int) -> Text {
  begun = List.filled_by(voice.music.size, count => drafts.eighths(voice.music[..count]))
  page.places[voice.name][begun.count(start => start <= at) - 1]
}

// A finding within one playing, in eighths from that playing's start.
data Heard { start: Int, end: Int, trouble: Text, times: Int = 1 }

fn heard_in(x: [Kind], y: [Kind], playing: Playing, chords: [(Kind, Kind)]) -> List<Heard> {
  var found = List<Heard>()
  for at in playing.start..playing.end {
    trouble = trouble_at(x, y, at, chords) else continue
    start = at - playing.start
    if start == 0 or new_trouble(x, y, at, chords) is not none {
      found.push(Heard { start, end: start, trouble })
    }

    found[found.size - 1].end += 1
  }

  found
}

// A row of the check lasts as long as its trouble does, and counts the findings in that time.
fn rows_in(x: [Kind], y: [Kind], playing: Playing, chords: [(Kind, Kind)]) -> List<Heard> {
  troubles =
    List.filled_by(playing.end - playing.start, at => trouble_at(x, y, playing.start + at, chords))
  heard = heard_in(x, y, playing, chords)
  var rows = List<Heard>()
  for start, now in troubles {
    trouble = now else continue
    if start > 0 and troubles[start - 1] == now { continue }
    end = start + (troubles[start..].find_where(later => later != now) else (troubles.size - start))
    rows.push(Heard { start, end, trouble, times: heard.count(each => start <= each.start < end) })
  }

  rows
}

fn expected_words(row: Heard) -> Text {
  if row.trouble == "hole" {
    "hole: neither player sounds"
  } else if row.times == 1 {
    "clash: {row.trouble} isn't on your list"
  } else {
    "clash: {row.trouble} isn't on your list ({row.times} times)"
  }
}

fn expect_check(printed: Str, rows: [Text]) {
  holes = rows.count(row => row.contains("hole"))
  counts = "{holes.with_noun("hole", "holes")}, {(rows.size - holes).with_noun("clash", "clashes")}"
  lines = table_lines(printed)
  expect lines[0] == "Check of a and b: {counts}"
  expect lines[min(3, lines.size)..] == rows
}

test "the check that's printed agrees with the model" (draft: Draft) {
  (page, voices) = (draft.page(), draft.voices())
  (x, y) = (played(voices[0].music), played(voices[1].music))
  whole = Playing { section: 0, start: 0, end: x.size }
  rows = rows_in(x, y, whole, draft.listed()).map(each => {
    places = voices[..2].map(voice => typed_at(page, voice, each.start)).join(" ")
    time = "{in_beats(each.start + 8)} {in_beats(each.end - each.start)}"
    "{time} {places} {expected_words(each)}"
  })

  piece = score.read(page.text)
  expect_check(check(piece, joins.check(piece)), rows)
}

// A rest after the end keeps `sounding` from carrying the last note round to the start.
fn played_once(piece: Piece, name: Str) -> List<Kind> {
  piece.slots(name).map(slot => slot.kind) + [Kind.rest]
}

test "a piece's check agrees with playing it through" (piece: Piece) {
  (x, y) = (played_once(piece, "a"), played_once(piece, "b"))
  (x_slots, y_slots) = (piece.slots("a"), piece.slots("b"))
  playings = piece.playings()
  heard = playings.map(playing => rows_in(x, y, playing, pieces.listed))

  // Each row has its section, its beat and the section before, to sort by.
  var rows = List<(Int, Int, Int, Text)>()
  for at, playing in playings {
    for each in heard[at] {
      is_always = every other in 0..playings.size {
        playings[other].section != playing.section or heard[other].has(each)
      }

      before = if is_always or at == 0 { -1 } else { playings[at - 1].section }
      when = if is_always {
        "always"
      } else if at == 0 {
        "at the start"
      } else {
        "after {section_names[before]}"
      }

      time = "{in_beats(each.start + 8)} {in_beats(each.end - each.start)}"
      slot = playing.start + each.start
      places = "{x_slots[slot].place} {y_slots[slot].place}"
      text = "{section_names[playing.section]} {time} {places} {when} {expected_words(each)}"
      rows.push_unique((playing.section, each.start, before, text))
    }
  }

  whole = score.read(piece.text())
  expect_check(check(whole, joins.check(whole)), rows.sorted().map(row => row.3))
}

test "the list of timed notes agrees with the model" (draft: Draft) {
  page = draft.page()
  var rows = List<Text>()
  for voice in draft.voices() {
    slots = played(voice.music)
    for start, kind in slots {
      if not kind.is_struck() { continue }
      var length = 1
      while slots[(start + length) % slots.size] == :hold { length += 1 }
      time = "{in_beats(start + 8)} {in_beats(length)}"
      rows.push("{voice.name} {kind.text} {time} {typed_at(page, voice, start)}")
    }
  }

  expect table_lines(timed_notes(score.read(page.text)))[3..] == rows
}

test "a piece's timed notes agree with playing it through" (piece: Piece) {
  var rows = List<Text>()
  for name in piece.part_names() {
    slots = piece.slots(name)
    for start, slot in slots {
      if not slot.kind.is_struck() { continue }
      var length = 1
      while slots.get(start + length)?.kind == :hold { length += 1 }
      rows.push("{name} {slot.kind.text} {in_beats(start + 8)} {in_beats(length)} {slot.place}")
    }
  }

  expect table_lines(timed_notes(score.read(piece.text())))[3..] == rows
}

const piece_signs = Spelling { high: none, low: none, overline: none, rest: ".", hold: "-" }

// Returns each section's drawing, having checked the order's line and the sections' headings.
fn section_drawings(printed: Str, piece: Piece) -> List<Text> {
  chunks = printed.split_text("\nSection ").map(chunk => "{chunk}")
  expect chunks[0].ends_with("\nOrder: {piece.order_words()}\n")
  expect chunks.size == 1 + piece.section_count()
  List.filled_by(piece.section_count(), section => {
    "{chunks[1 + section].strip_prefix("{section_names[section]}\n\n") else panic("it has another heading")}"
  })
}

fn others_in(piece: Piece, section: Int) -> List<Voice> {
  piece.part_names()[2..].filter_map(name => piece.voice(section, name))
}

test "a piece's melody shows each section's first playing" (piece: Piece, width: PageWidth) {
  (x, y) = (played_once(piece, "a"), played_once(piece, "b"))
  (whole, playings) = (score.read(piece.text()), piece.playings())
  for section, drawing in section_drawings(combined_melody(whole, width), piece) {
    others = others_in(piece, section)
    rows = drawings.read(drawing, melody_labels + labels(others), marks(piece_signs))
    expect rows.values()[melody_labels.size..]
      == others.map(each => expected_row(each, piece_signs))

    first = playings.first_where(each => each.section == section) else panic("it's never played")
    expect_melody(rows, x, y, first, pieces.listed, piece_signs)
  }
}

test "a piece's practice parts have each section as it was typed" (piece: Piece, width: PageWidth) {
  whole = score.read(piece.text())
  for name in piece.part_names() {
    for section, drawing in section_drawings(practice(whole, name, width), piece) {
      voice = piece.voice(section, name) else {
        expect drawing == "tacet\n"
        continue
      }

      shown = [voice] + others_in(piece, section).filter(other => other != voice)
      expect drawings.read(drawing, labels(shown), marks(piece_signs)).values()
        == shown.map(each => expected_row(each, piece_signs))
    }
  }
}

test "the partner's note is drawn in its own octave, even if only the octave differs" {
  piece = samples.score_of("3", ["a: 1 1 1\u{323}", "b: 1\u{323} 1 1"])
  drawing = combined_melody(piece, 80)
  expect drawings.read(drawing, melody_labels, Marks { high: ".", low: ".", overline: "_" })["with"]
    == [Drawn { start: 0, name: "1v" }, Drawn { start: 16, name: "1" }]
}

expect player_marks("polos", "sangsih") == ('p', 's')
expect player_marks(each("pemade", "1st", "鉦"), "polos") == ('a', 'b')
