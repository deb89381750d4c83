// Decides where on the page each time goes, so that signs that start together share a column.
import ./beats { Cycle, Ticks, ticks_per_beat }

// One line of music, which begins on a beat. `columns` gives the offset of each time that's in it.
pub data System { start: Ticks, end: Ticks, columns: Map<Int, Size> }

data Beat { number: Size, times: List<Ticks> }

const sign_width = 2  // with the space after it
const beat_gap = 2

fn Beat.width(self) -> Size {
  max(@times.size * sign_width, "{@number + 1} ".size) + beat_gap
}

// A beat is never split, so one that's wider than `width` gets a line that's too long.
pub fn systems(starts: [Ticks], cycle: Cycle, width: Int) -> List<System> {
  all = beats_of(starts, cycle)
  var found = List<System>(), done = 0
  while done < all.size {
    count = beats_in_line(all[done..], width)
    found.push(system(all[done..done + count]))
    done += count
  }

  found
}

// Beats are spaced evenly down to their quarters. Anything finer only takes room where it's used.
fn beats_of(starts: [Ticks], cycle: Cycle) -> List<Beat> {
  var step = ticks_per_beat
  for start in starts { step = max(step.gcd(start), ticks_per_beat / 4) }

  var times = copy starts
  for time in 0..cycle by step { times.push(time) }
  times.sort()
  times.dedup()
  times
    .chunks_by(time => time / ticks_per_beat)
    .map(run => { Beat { number: run[0] / ticks_per_beat, times: copy run } })
}

// Gamelan music goes in fours, so a line breaks after four beats, or two, where it can.
fn beats_in_line(left: [Beat], width: Int) -> Size {
  var used = -(beat_gap + 1)  // The spaces after the last sign aren't printed.
  for fitting, beat in left {
    used += beat.width()
    if used <= width { continue }
    return if fitting >= 4 { fitting / 4 * 4 } else if fitting >= 2 { 2 } else { 1 }
  }

  left.size
}

fn system(line: [Beat]) -> System {
  var columns = Map<Int, Size>(), offset = 0
  for beat in line {
    for index, time in beat.times { columns[time] = offset + index * sign_width }
    offset += beat.width()
  }

  start = line[0].number * ticks_per_beat
  System { start, end: start + line.size * ticks_per_beat, columns }
}
