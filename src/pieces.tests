// Generated pieces with sections: the music that a composer has in mind, and the text that they'd
// type for it. Nothing here calls the program.
import ./drafts { Kind, Typed, Voice }

// There are few notes, so that different sections often end alike.
table Tone | kind: Kind {
  rest     | :rest
  low      | :low_one
  one      | :one
  five     | :five
}

type Few = Int where 0 <= it <= 2
type Choice = Int where 0 <= it <= 3

// A sign with no tone is a hold.
data Sign { tone: Tone?, halvings: Choice }
type Signs = List<Sign> where it.size <= 4

// A part has some holds, the signs that there's room for, its last tone, and holds to the end.
data Phrase { holds: Few, signs: Signs, last: Tone }

data Passage { size: Choice, a: Phrase, b: Phrase, jublag: Phrase?, c: Phrase?, is_backward: Bool }

type Passages = List<Passage> where it.size <= 3
type Runs = List<(Choice, Few)> where it.size <= 6

pub data Piece { opening: Passage, more: Passages, runs: Runs, has_order: Bool }

// These aren't in alphabetical order, so that sorting by name would be noticed.
pub const section_names: List<Text> = ["z", "m", "pengawak", "a"]

// The second is the legend's cycle.
const cycles: List<Int> = [4, 16, 11, 24]

fn Phrase.music(self, eighths: Int) -> List<Typed> {
  var music = List.filled(@holds, Typed { kind: :hold, halvings: 3 })
  for sign in @signs {
    typed = Typed { kind: sign.tone?.kind else :hold, halvings: sign.halvings }
    if drafts.eighths(music + [typed]) < eighths { music.push(typed) }
  }

  music.push(Typed { kind: @last.kind, halvings: 3 })
  music + List.filled(eighths - drafts.eighths(music), Typed { kind: :hold, halvings: 3 })
}

// Returns the parts in the order that they're typed.
fn Passage.voices(self) -> List<Voice> {
  phrases: List<(Text, Phrase?)> = [("a", @a), ("b", @b), ("jublag", @jublag), ("c", @c)]
  voices = phrases.filter_map(((name, phrase)) => {
    Voice { name, music: (try phrase).music(cycles[@size]) }
  })

  if @is_backward { voices.reversed() } else { voices }
}

fn Piece.passages(self) -> List<Passage> { [@opening] + @more }

pub fn Piece.section_count(self) -> Int { 1 + @more.size }

pub fn Piece.eighths(self, section: Int) -> Int { cycles[@passages()[section].size] }

pub fn Piece.voice(self, section: Int, name: Str) -> Voice? {
  @passages()[section].voices().first_where(voice => voice.name == name)
}

// Returns the pair, and then the others as they first come.
pub fn Piece.part_names(self) -> List<Text> {
  var found: List<Text> = ["a", "b"]
  for voice in @passages().flat_map(each => each.voices()) { found.push_unique(voice.name) }
  found
}

// Returns each word of the order as a section and a count. Sections that it lacks go at the end.
pub fn Piece.order(self) -> List<(Int, Int)> {
  var order = List<(Int, Int)>()
  if @has_order {
    for (choice, repeats) in @runs { order.push((choice % @section_count(), repeats + 1)) }
  }

  for section in 0..@section_count() {
    if not order.any(run => run.0 == section) { order.push((section, 1)) }
  }

  order
}

pub fn Piece.order_words(self) -> Text {
  @order()
    .map(((section, count)) => "{section_names[section]}{if count > 1 { "*{count}" } else { "" }}")
    .join(" ")
}

const legend = "cycle = 2\npair = a b\nnotes = 1 5\nrest = .\nhold = -"

// The notes that the legend lets sound together.
pub const listed: List<(Kind, Kind)> = [(:five, :one)]

// Each part is one row, with a column for each sign from column 9. The list comes first, and the
// rest of the legend last.
pub fn Piece.lines(self) -> List<Text> {
  var typed: List<Text> = ["together = 5+1"]
  for section, passage in @passages() {
    cycle = if passage.size == 1 { "" } else { "{cycles[passage.size]}/8" }
    typed.push("section = {section_names[section]} {cycle}")
    for voice in passage.voices() {
      signs = voice.music.map(each => {
        each.kind.text.replace("v", "\u{323}") + "\u{305}".repeat(each.halvings)
      })

      typed.push("{voice.name}:".pad_end(8) + signs.join(""))
    }
  }

  typed + [legend, if @has_order { "order = {@order_words()}" } else { "" }]
}

pub fn Piece.text(self) -> Text { @lines().join("\n") }

// Returns where each sign of a section's part is typed.
pub fn Piece.places(self, section: Int, name: Str) -> List<Text> {
  heading_line = @passages()[..section].sum(each => 1 + each.voices().size) + 2
  voices = @passages()[section].voices()
  row = voices.find_where(voice => voice.name == name) else panic("the section leaves it out")
  List.filled_by(voices[row].music.size, at => "{heading_line + row + 1}:{9 + at}")
}
