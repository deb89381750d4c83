// The plain model that the reports are compared with. It steps through generated music in eighths
// of a beat, and plays a piece with all its repeats. Nothing here calls the program.
import ./drafts { Draft, Kind, Spelling, Typed, Voice }
import ./drawings { Drawn }
import ./pieces { Piece, section_names }

// What a part does in one eighth, and where the sign that's under way was typed. `kind` is the
// sign's own where it starts, and a hold after that.
data Slot { kind: Kind, place: Text }

fn slots_of(music: [Typed], places: [Text]) -> List<Slot> {
  var slots = List<Slot>()
  for at, each in music {
    slots.push(Slot { kind: each.kind, place: places[at] })
    slots.grow_by((8 >> each.halvings) - 1, Slot { kind: :hold, place: places[at] })
  }

  slots
}

// One playing of a section, in eighths from the start of the music.
pub data Playing { section: Int, start: Int, end: Int }

pub fn whole_cycle(draft: Draft) -> Playing {
  Playing { section: 0, start: 0, end: drafts.eighths(draft.voices()[0].music) }
}

pub fn playings(piece: Piece) -> List<Playing> {
  var found = List<Playing>(), start = 0
  for (section, count) in piece.order() {
    for _ in 0..count {
      end = start + piece.eighths(section)
      found.push(Playing { section, start, end })
      start = end
    }
  }

  found
}

// Each part's slots by its name, with the pair first, and the notes that may sound together. The
// last slot of a part comes round to its first.
pub type Performance { parts: Map<Text, List<Slot>>, listed: List<(Kind, Kind)> }

pub fn of_loop(draft: Draft) -> Performance {
  places = draft.page().places
  parts = Map.of(draft.voices(), voice => (voice.name, slots_of(voice.music, places[voice.name])))
  Performance { parts, listed: draft.listed() }
}

pub fn of_piece(piece: Piece) -> Performance {
  parts = Map.of(piece.part_names(), name => (name, played_through(piece, name)))
  Performance { parts, listed: pieces.listed }
}

// A rest after the end keeps the last note from coming round to the start.
fn played_through(piece: Piece, name: Str) -> List<Slot> {
  silence = Slot { kind: :rest, place: "nowhere" }
  var slots = List<Slot>()
  for playing in playings(piece) {
    if piece.voice(playing.section, name) is some(voice) {
      slots.append(slots_of(voice.music, piece.places(playing.section, name)))
    }

    slots.grow_to(playing.end, silence)
  }

  slots + [silence]
}

// Looks back for the note that's sounding, or else the rest.
fn sounding(slots: [Slot], at: Int) -> Kind {
  var back = at
  while slots[back].kind == :hold { back = (back + slots.size - 1) % slots.size }
  slots[back].kind
}

fn Performance.struck(self, name: Str, at: Int) -> Kind? {
  kind = @parts[name][at].kind
  if kind.is_struck() { kind } else { none }
}

pub type Trouble = hole | clash(Kind, Kind)

pub fn Trouble.text(self) -> Text {
  if self is :clash(a, b) { "{a.text}+{b.text}" } else { "hole" }
}

pub fn Performance.trouble_at(self, at: Int) -> Trouble? {
  (a, b) = (sounding(@parts["a"], at), sounding(@parts["b"], at))
  if a == :rest and b == :rest { return :hole }
  is_listed = @listed.has((a, b)) or @listed.has((b, a))
  if a == :rest or b == :rest or is_listed { none } else { :clash(a, b) }
}

// Returns the start of each hole and of each stroke of a clash, in eighths from the playing's.
fn Performance.incidents(self, playing: Playing) -> List<(Int, Trouble)> {
  var found = List<(Int, Trouble)>()
  for at in playing.start..playing.end {
    trouble = @trouble_at(at) else continue
    is_struck = @struck("a", at) is not none or @struck("b", at) is not none
    if at == playing.start or is_struck or @trouble_at(at - 1) != trouble {
      found.push((at - playing.start, trouble))
    }
  }

  found
}

// A row of the check, in eighths from its playing's start.
data Finding { start: Int, end: Int, trouble: Trouble, times: Int }

// A row lasts as long as its trouble does, and counts the incidents in that time.
fn Performance.findings(self, playing: Playing) -> List<Finding> {
  troubles = List.filled_by(playing.end - playing.start, at => @trouble_at(playing.start + at))
  incidents = @incidents(playing)
  var rows = List<Finding>()
  for start, now in troubles {
    trouble = now else continue
    if start > 0 and troubles[start - 1] == now { continue }
    end = start + (troubles[start..].find_where(later => later != now) else (troubles.size - start))
    rows.push(Finding {
      start,
      end,
      trouble,
      times: incidents.count(each => start <= each.0 < end),
    })
  }

  rows
}

const eighth_names: List<Text> = ["", "1/8", "1/4", "3/8", "1/2", "5/8", "3/4", "7/8"]

fn in_beats(eighths: Int) -> Text {
  whole = if eighths < 8 { "" } else { "{eighths / 8}" }
  [whole, eighth_names[eighths % 8]].filter(each => each != "").join("+")
}

// Beats are counted from 1.
fn beat_and_length(start: Int, end: Int) -> Text { "{in_beats(start + 8)} {in_beats(end - start)}" }

fn Performance.time_and_places(self, row: Finding, playing: Playing) -> Text {
  at = playing.start + row.start
  "{beat_and_length(row.start, row.end)} {@parts["a"][at].place} {@parts["b"][at].place}"
}

fn what_happens(row: Finding) -> Text {
  if row.trouble == :hole {
    "hole: neither player sounds"
  } else if row.times == 1 {
    "clash: {row.trouble.text()} isn't on your list"
  } else {
    "clash: {row.trouble.text()} isn't on your list ({row.times} times)"
  }
}

// Here and below, a table's row has one space between its words.
pub fn loop_check(draft: Draft) -> List<Text> {
  (music, whole) = (of_loop(draft), whole_cycle(draft))
  music.findings(whole).map(row => "{music.time_and_places(row, whole)} {what_happens(row)}")
}

pub fn piece_check(piece: Piece) -> List<Text> {
  (music, all) = (of_piece(piece), playings(piece))
  findings = all.map(playing => music.findings(playing))

  // Each row has its section, its beat and the section before, to sort by.
  var rows = List<(Int, Int, Int, Text)>()
  for at, playing in all {
    for row in findings[at] {
      is_always = every other in 0..all.size {
        all[other].section != playing.section or findings[other].has(row)
      }

      before = if is_always or at == 0 { -1 } else { all[at - 1].section }
      when = if is_always {
        "always"
      } else if at == 0 {
        "at the start"
      } else {
        "after {section_names[before]}"
      }

      name = section_names[playing.section]
      text = "{name} {music.time_and_places(row, playing)} {when} {what_happens(row)}"
      rows.push_unique((playing.section, row.start, before, text))
    }
  }

  rows.sorted().map(row => row.3)
}

pub fn Performance.timed_notes(self) -> List<Text> {
  var rows = List<Text>()
  for name, slots in @parts {
    for start, slot in slots {
      if not slot.kind.is_struck() { continue }
      var end = start + 1
      while slots[end % slots.size].kind == :hold { end += 1 }
      rows.push("{name} {slot.kind.text} {beat_and_length(start, end)} {slot.place}")
    }
  }

  rows
}

// What the melody has in one eighth. A note is written as 1^ or 6v.
pub type Sound = struck(Text) | ringing | silent

// The melody's own row, eighth by eighth, and the three rows that go under it.
pub data Melody {
  sounds: List<Sound>,
  partner: List<Drawn>,
  players: List<Drawn>,
  check: List<Drawn>,
}

pub fn Performance.melody(self, playing: Playing) -> Melody {
  var sounds = List<Sound>(), partner = List<Drawn>(), players = List<Drawn>()
  for at in playing.start..playing.end {
    (a, b, start) = (@struck("a", at), @struck("b", at), at - playing.start)
    lead = a else b else {
      sounds.push(if @trouble_at(at) == :hole { :silent } else { :ringing })
      continue
    }

    sounds.push(:struck(lead.text))
    if b is some(note) and note != lead { partner.push(Drawn { start, name: note.text }) }
    players.push(Drawn { start, name: if b is none { "a" } else if a is none { "b" } else { "+" } })
  }

  check = @incidents(playing).map(((start, trouble)) => {
    Drawn { start, name: if trouble == :hole { "?" } else { "!" } }
  })

  Melody { sounds, partner, players, check }
}

// Returns a part's row as it has to be drawn, which is just as it was typed.
pub fn row_of(voice: Voice, signs: Spelling) -> List<Drawn> {
  var row = List<Drawn>(), start = 0
  for each in voice.music {
    row.push(Drawn { start, name: signs.name(each.kind), halvings: each.halvings })
    start += 8 >> each.halvings
  }

  row
}

// Writes each of a part's signs with its length in eighths.
pub fn part_in_eighths(voice: Voice) -> Text {
  "{voice.name}: {voice.music.map(each => "{each.kind.text} {8 >> each.halvings}").join(", ")}"
}
