// Types out generated music, and compares what's printed with the plain model in model.tests.
import ./drafts { Draft, Spelling, Voice }
import ./drawings { Drawn, Marks }
import ./model { Melody, Sound, row_of }
import ./pieces { Piece, section_names }
import ./samples { only_section, ticks_per_eighth }

type PageWidth = Int where 1 <= it <= 60

fn labels(voices: [Voice]) -> List<Text> { voices.map(voice => "{voice.name}:") }

fn marks(signs: Spelling) -> Marks {
  Marks { high: signs.high, low: signs.low, overline: signs.overline }
}

// Turns a drawing back into a score's lines, by taking out the heading and the beat numbers.
fn as_music(drawing: Str) -> List<Text> {
  lines = drawing.lines()
  music = lines[(lines.find("") else panic("a blank line follows the heading"))..]
  music.map(line => if line.starts_with("beat") { "" } else { "{line}" })
}

test "typed music is read as it was meant, and its practice parts read back the same" (
  draft: Draft,
  width: PageWidth,
) {
  piece = score.read(draft.text())
  expected = draft.voices().map(model.part_in_eighths)
  expect only_section(piece).parts().map(samples.part_in_eighths) == expected

  // Both practice parts have the other parts under them, so the second's copies get new names.
  var second_part = practice(piece, "b", width)
  for other in only_section(piece).others {
    second_part = second_part.replace("\n{other.name}:", "\nx{other.name[1..]}:")
  }

  // The parts are also drawn right under one another, to try the dots between them.
  rows = only_section(piece).parts().map(each => as_written(each, piece.legend))
  drawing = each(
    as_music(practice(piece, "a", width)) + as_music(second_part),
    as_music("\n{staff.draw(rows, only_section(piece).cycle, piece.legend, width)}"),
  )
  again = score.read("{drawing.join("\n")}\n{draft.legend()}")
  expect only_section(again).parts().map(samples.part_in_eighths).first_items(expected.size)
    == expected
}

test "printed music has no blank line above an overline that it could do without" (
  draft: Draft,
  width: PageWidth,
) {
  piece = score.read(draft.text())
  section = only_section(piece)
  rows = section.parts().map(each => as_written(each, piece.legend))
  drawing = staff.draw(rows, section.cycle, piece.legend, width).lines()
  music = drawing.map(line => if line.starts_with("beat") { "" } else { line })
  overline = draft.printed_signs().overline else return
  for at in 1..drawing.size {
    if drawing[at - 1] != "" or not drawing[at].trim().starts_with(overline) { continue }
    text = "{(music[..at - 1] + music[at..]).join("\n")}\n{draft.legend()}"
    refusal = score.read(text).legend.first_player catch e { e.message }
    expect refusal.starts_with("this dot would lower the note above it")
  }
}

test "each practice part is drawn as it was typed, above all the parts that aren't in the pair" (
  draft: Draft,
  width: PageWidth,
) {
  piece = score.read(draft.text())
  voices = draft.voices()
  signs = draft.printed_signs()
  for voice in voices {
    shown = [voice] + voices[2..].filter(other => other != voice)
    drawing = practice(piece, voice.name, width)
    expect drawings.read(drawing, labels(shown), marks(signs)).values()
      == shown.map(each => row_of(each, signs))
  }
}

test "a line of music is too wide only if it has just one beat" (draft: Draft, width: PageWidth) {
  piece = score.read(draft.text())
  drawing = each(combined_melody(piece, width), practice(piece, "a", width))
  var beat_count = 0
  for line in drawing.lines() {
    if line.starts_with("beat ") { beat_count = line.words().count() - 1 }
    expect beat_count <= 1 or unicode.display_width(line) <= width
  }
}

test "the findings agree with the model in every eighth" (draft: Draft) {
  found = joins.check(score.read(draft.text()))[0].map(row => row.finding)
  music = model.of_loop(draft)
  for at in 0..model.whole_cycle(draft).end {
    expected: List<Text> = if music.trouble_at(at) is some(trouble) { [trouble.text()] } else { [] }
    now = found.filter(finding => finding.start <= at * ticks_per_eighth < finding.end)
    expect expected == now.map(finding => {
      if finding.trouble is :clash(a, b) { "{a.text()}+{b.text()}" } else { "hole" }
    })
  }
}

const melody_labels: List<Text> = ["melody:", "with", "player", "check"]

fn expect_melody(rows: Map<Text, List<Drawn>>, signs: Spelling, expected: Melody) {
  expect sounds_of(rows["melody:"], signs) == expected.sounds
  expect rows["with"] == expected.partner
  expect rows["player"] == expected.players
  expect rows["check"] == expected.check
}

// Says what a drawn melody has in each eighth.
fn sounds_of(melody: [Drawn], signs: Spelling) -> List<Sound> {
  melody.flat_map(sign => List.filled_by(8 >> sign.halvings, i => {
    if sign.name == signs.name(:rest) {
      Sound.silent
    } else if sign.name == signs.name(:hold) or i > 0 {
      Sound.ringing
    } else {
      Sound.struck(sign.name)
    }
  }))
}

test "every row of the melody that's drawn agrees with the model" (draft: Draft, width: PageWidth) {
  piece = score.read(draft.text())
  voices = draft.voices()
  drawing = combined_melody(piece, width)
  signs = draft.printed_signs()
  rows = drawings.read(drawing, melody_labels + labels(voices[2..]), marks(signs))
  expect rows.values()[melody_labels.size..] == voices[2..].map(each => row_of(each, signs))
  expect_melody(rows, signs, model.of_loop(draft).melody(model.whole_cycle(draft)))
}

// Returns a table's lines, with one space between their words.
fn table_lines(section: Str) -> List<Text> {
  section.lines().map(line => line.words().list().join(" "))
}

fn expect_check(printed: Str, rows: [Text]) {
  holes = rows.count(row => row.contains("hole"))
  counts = "{holes.with_noun("hole", "holes")}, {(rows.size - holes).with_noun("clash", "clashes")}"
  lines = table_lines(printed)
  expect lines[0] == "Check of a and b: {counts}"
  expect lines[min(3, lines.size)..] == rows
}

test "the check that's printed agrees with the model" (draft: Draft) {
  whole = score.read(draft.text())
  expect_check(check(whole, joins.check(whole)), model.loop_check(draft))
}

test "a piece's check agrees with playing it through" (piece: Piece) {
  whole = score.read(piece.text())
  expect_check(check(whole, joins.check(whole)), model.piece_check(piece))
}

test "the list of timed notes agrees with the model" (draft: Draft) {
  expect table_lines(timed_notes(score.read(draft.text())))[3..]
    == model.of_loop(draft).timed_notes()
}

test "a piece's timed notes agree with playing it through" (piece: Piece) {
  expect table_lines(timed_notes(score.read(piece.text())))[3..]
    == model.of_piece(piece).timed_notes()
}

const piece_signs = Spelling { high: none, low: none, overline: none, rest: ".", hold: "-" }

// Returns each section's drawing, having checked the order's line and the sections' headings.
fn section_drawings(printed: Str, piece: Piece) -> List<Text> {
  chunks = printed.split_text("\nSection ").map(chunk => "{chunk}")
  expect chunks[0].ends_with("\nOrder: {piece.order_words()}\n")
  expect chunks.size == 1 + piece.section_count()
  List.filled_by(piece.section_count(), section => {
    "{chunks[1 + section].strip_prefix("{section_names[section]}\n\n") else panic("it has another heading")}"
  })
}

fn others_in(piece: Piece, section: Int) -> List<Voice> {
  piece.part_names()[2..].filter_map(name => piece.voice(section, name))
}

test "a piece's melody shows each section's first playing" (piece: Piece, width: PageWidth) {
  music = model.of_piece(piece)
  (whole, playings) = (score.read(piece.text()), model.playings(piece))
  for section, drawing in section_drawings(combined_melody(whole, width), piece) {
    others = others_in(piece, section)
    rows = drawings.read(drawing, melody_labels + labels(others), marks(piece_signs))
    expect rows.values()[melody_labels.size..] == others.map(each => row_of(each, piece_signs))

    first = playings.first_where(each => each.section == section) else panic("it's never played")
    expect_melody(rows, piece_signs, music.melody(first))
  }
}

test "a piece's practice parts have each section as it was typed" (piece: Piece, width: PageWidth) {
  whole = score.read(piece.text())
  for name in piece.part_names() {
    for section, drawing in section_drawings(practice(whole, name, width), piece) {
      voice = piece.voice(section, name) else {
        expect drawing == "tacet\n"
        continue
      }

      shown = [voice] + others_in(piece, section).filter(other => other != voice)
      expect drawings.read(drawing, labels(shown), marks(piece_signs)).values()
        == shown.map(each => row_of(each, piece_signs))
    }
  }
}

test "the partner's note is drawn in its own octave, even if only the octave differs" {
  piece = samples.score_of("3", ["a: 1 1 1\u{323}", "b: 1\u{323} 1 1"])
  drawing = combined_melody(piece, 80)
  expect drawings.read(drawing, melody_labels, Marks { high: ".", low: ".", overline: "_" })["with"]
    == [Drawn { start: 0, name: "1v" }, Drawn { start: 16, name: "1" }]
}

expect player_marks("polos", "sangsih") == ('p', 's')
expect player_marks(each("pemade", "1st", "鉦"), "polos") == ('a', 'b')
