// A part: its signs as they're written, and the time that each one takes up in the gong cycle.
import ./beats { Cycle, Overlines, Ticks }
import ./mistake { Place }
import ./pitch { Pitch }

// A hold carries on whatever is before it, which may be a rest.
pub type Action = strike(Pitch) | rest | hold

pub data Written { place: Place, action: Action, overlines: Overlines }

// A sign in time. It lasts from `start` up to, but not including, `end`.
pub data Cell { written: Written, start: Ticks, end: Ticks, sound: Pitch? }

pub type Part { pub readonly name: Text, pub readonly cycle: Cycle, pub readonly cells: List<Cell> }
  // The part fills the cycle, with no gap and no overlap.
  claim @cells.size > 0 and @cells[0].start == 0 and @cells[@cells.size - 1].end == @cycle
  claim every i in 1..@cells.size { @cells[i - 1].end == @cells[i].start }
  claim every cell in @cells { cell.start < cell.end }
  claim every i in 0..@cells.size, j in i + 1..@cells.size { @cells[i].end <= @cells[j].start }

  // A note sounds when it's struck, and a rest is silent.
  claim every cell in @cells { cell.written.action == :hold or sounds_right(cell, none) }

  // A hold carries on the sign before it, and there's more than holds.
  claim every i in 1..@cells.size { sounds_right(@cells[i], @cells[i - 1].sound) }
  claim any cell in @cells { cell.written.action != :hold }

pub type Misfit = wrong_length(Ticks) | only_holds

pub fn length(signs: [Written]) -> Ticks { signs.sum(sign => beats.duration(sign.overlines)) }

spec fn sounds_right(cell: Cell, before: Pitch?) -> Bool {
  match cell.written.action {
    :strike(pitch) => cell.sound == pitch
    :rest => cell.sound is none
    :hold => cell.sound == before
  }
}

// Returns the part as it sounds when it follows itself.
pub fn Part.new(take name: Text, signs: [Written], cycle: Cycle) -> Part {
  claim succeeds == (length(signs) == cycle and signs.any(sign => sign.action != :hold))
  claim if succeeds { result.name == old name }
  claim if succeeds { result.cycle == cycle and result.cells.size == signs.size }

  // Each sign is kept, in order, and lasts a beat that's halved once for each overline.
  claim if succeeds {
    every i, cell in result.cells {
      cell.written == signs[i] and cell.end - cell.start == beats.duration(signs[i].overlines)
    }
  }

  // The cycle repeats, so the last sign comes before the first.
  claim if succeeds {
    sounds_right(result.cells[0], result.cells[signs.size - 1].sound)
  }

  total = length(signs)
  if total != cycle { fail Misfit.wrong_length(total) }

  closing = signs.find_last_where(sign => sign.action != :hold) else fail Misfit.only_holds
  carried = sound_after(signs[closing].action, none)
  var cells = List<Cell>(), start = 0, sound = carried
  for at, written in signs {
    invariant if at == 0 or at > closing { sound == carried }
    invariant if at > 0 {
      sounds_right(cells[0], carried) and cells[at - 1].sound == sound
    }

    end = start + beats.duration(written.overlines)
    sound = sound_after(written.action, sound)
    cells.push(Cell { written, start, end, sound })
    start = end
  }

  Part { name, cycle, cells }
}

fn sound_after(action: Action, before: Pitch?) -> Pitch? {
  match action {
    :strike(pitch) => pitch
    :rest => none
    :hold => before
  }
}

// A part has more than holds, so it ends with this sound whatever came before it.
pub fn Part.last_sound(self) -> Pitch? { @cells[@cells.size - 1].sound }

// `played` has the part's signs at their times. Holds at its start carry on `carried`, and that
// doesn't change how it ends.
pub spec fn is_played_after(played: Part, part: Part, carried: Pitch?) -> Bool {
  last = part.cells.size - 1
  played.name == part.name
    and played.cycle == part.cycle
    and played.cells.size == part.cells.size
    and (every i, cell in played.cells { is_same_sign(cell, part.cells[i]) })
    and sounds_right(played.cells[0], carried)
    and played.cells[last].sound == part.cells[last].sound
}

spec fn is_same_sign(a: Cell, b: Cell) -> Bool {
  a.written == b.written and a.start == b.start and a.end == b.end
}

// Returns the part as it sounds when it follows this note, or silence.
pub fn Part.after(self, carried: Pitch?) -> Part {
  claim is_played_after(result, self, carried)

  var cells = List<Cell>(), sound = carried
  for at, cell in @cells {
    invariant cells.size == at and every i, done in cells { is_same_sign(done, @cells[i]) }
    invariant if at == 0 {
      sound == carried
    } else {
      sounds_right(cells[0], carried) and cells[at - 1].sound == sound
    }

    invariant every i in 0..at {
      @cells[i].written.action == :hold or sound == @cells[at - 1].sound
    }

    sound = sound_after(cell.written.action, sound)
    cells.push(Cell { ..cell, sound })
  }

  Part { name: @name, cycle: @cycle, cells }
}

// Returns the holds that the part begins with, which carry on whatever came before it.
pub fn Part.opening_holds(self) -> [Cell] {
  end = @cells.find_where(cell => cell.written.action != :hold)
    else panic("a part has more than holds")
  @cells[..end]
}
