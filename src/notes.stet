// Each part's notes as they're played, with the time that each one rings for.
import ./beats { Ticks }
import ./mistake { Place }
import ./part { Cell }
import ./pitch { Pitch }
import ./score { Score }

pub data Note { pitch: Pitch, start: Ticks, end: Ticks, place: Place }

// Returns the notes by the part's name, with the pair first. Time runs from the piece's start.
pub fn by_part(score: Score) -> Map<Text, List<Note>> {
  var found = Map.of(score.part_names().keys(), name => (name, List<Note>()))
  order = score.order else {
    // The cycle comes round again, so the holds at its start follow its last signs.
    for part in score.sections[0].parts() {
      play(edit found, part.name, part.cells, 0)
      play(edit found, part.name, part.opening_holds(), part.cycle)
    }

    return found
  }

  var start = 0
  for run in order.runs {
    section = score.sections[run.section]
    for _ in 0..run.count {
      play(edit found, section.first.name, section.first.cells, start)
      play(edit found, section.second.name, section.second.cells, start)
      for other in section.others { play(edit found, other.name, other.cells, start) }
      start += section.cycle
    }
  }

  found
}

fn play(edit found: Map<Text, List<Note>>, name: Str, cells: [Cell], section_start: Ticks) {
  edit notes = found.get(name) else panic("every part has its list")
  for cell in cells {
    (start, end) = (section_start + cell.start, section_start + cell.end)
    match cell.written.action {
      :strike(pitch) => notes.push(Note { pitch, start, end, place: cell.written.place })
      // After a rest, or a section that leaves the part out, the last note has already ended.
      :hold => if edit notes.last() is some(last) and last.end == start { last.end = end }
      :rest => {}
    }
  }
}
