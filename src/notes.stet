// Each part's notes as they're played, with the time that each one rings for.
import ./beats { Ticks }
import ./mistake { Place }
import ./order { Order }
import ./part { Cell, Part }
import ./pitch { Pitch }
import ./score { Score }

pub data Note { pitch: Pitch, start: Ticks, end: Ticks, place: Place }

pub type ByPart = Map<Text, List<Note>>

// Returns the notes by the part's name, with the pair first. Time runs from the piece's start.
pub fn by_part(score: Score) -> ByPart {
  match score.form {
    :looped(_) => Map.of(score.sections[0].parts(), part => (part.name, in_loop(part)))
    :piece(_, order) => in_piece(score, order)
  }
}

// The cycle comes round again, so the holds at its start follow its last signs.
fn in_loop(part: Part) -> List<Note> {
  var notes = List<Note>()
  play(edit notes, part.cells, 0)
  play(edit notes, part.opening_holds(), part.cycle)
  notes
}

fn in_piece(score: Score, order: Order) -> ByPart {
  var found = Map.of(score.part_names().keys(), name => (name, List<Note>())), start = 0
  for run in order.runs {
    section = score.sections[run.section]
    for _ in 0..run.count {
      play(edit found[section.first.name], section.first.cells, start)
      play(edit found[section.second.name], section.second.cells, start)
      for other in section.others { play(edit found[other.name], other.cells, start) }
      start += section.cycle
    }
  }

  found
}

fn play(edit notes: List<Note>, cells: [Cell], section_start: Ticks) {
  for cell in cells {
    (start, end) = (section_start + cell.start, section_start + cell.end)
    match cell.written.action {
      :strike(pitch) => notes.push(Note { pitch, start, end, place: cell.written.place })
      // After a rest, or a section that leaves the part out, the last note has already ended.
      :hold => if edit notes.last() is some(last) and last.end == start { last.end = end }
      :rest => {}
    }
  }
}
