// Each part's notes as they're played, with the time that each one rings for.
import ./beats { Ticks }
import ./mistake { Place }
import ./part { Part }
import ./pitch { Pitch }
import ./score { Score }

pub data Note { pitch: Pitch, start: Ticks, end: Ticks, place: Place }

// Returns the notes by the part's name, with the pair first. Time runs from the piece's start.
pub fn by_part(score: Score) -> Map<Text, List<Note>> {
  order =
    score.order else return Map.of(score.sections[0].parts(), part => (part.name, looped(part)))

  var found = Map.of(score.part_names().keys(), name => (name, List<Note>())), start = 0
  for run in order.runs {
    section = score.sections[run.section]
    for _ in 0..run.count {
      play(edit found, section.first, start)
      play(edit found, section.second, start)
      for other in section.others { play(edit found, other, start) }
      start += section.cycle
    }
  }

  found
}

fn looped(part: Part) -> List<Note> {
  var notes = List<Note>()
  for index, cell in part.cells {
    :strike(pitch) = cell.written.action else continue
    end = cell.start + part.ringing_time(index)
    notes.push(Note { pitch, start: cell.start, end, place: cell.written.place })
  }

  notes
}

fn play(edit found: Map<Text, List<Note>>, part: Part, section_start: Ticks) {
  edit notes = found.get(part.name) else panic("every part has its list")
  for cell in part.cells {
    (start, end) = (section_start + cell.start, section_start + cell.end)
    match cell.written.action {
      :strike(pitch) => notes.push(Note { pitch, start, end, place: cell.written.place })
      // After a rest, or a section that leaves the part out, the last note has already ended.
      :hold => if edit notes.last() is some(last) and last.end == start { last.end = end }
      :rest => {}
    }
  }
}
