// Lays the two players' parts side by side.
import ./beats { Ticks }
import ./part { Cell, Part }
import ./pitch { Pitch }

// A stretch of time in which neither player moves on to another sign.
pub data Span { start: Ticks, end: Ticks, first: Cell, second: Cell }

// Returns the note that the cell strikes just as this span begins.
pub fn Span.struck(self, cell: Cell) -> Pitch? {
  if cell.start == @start and cell.written.action is :strike(pitch) { pitch } else { none }
}

pub spec fn is_overlap(span: Span, first: Cell, second: Cell) -> Bool {
  span.first == first
    and span.second == second
    and span.start == max(first.start, second.start)
    and span.end == min(first.end, second.end)
}

pub spec fn meet(a: Cell, b: Cell) -> Bool { a.start < b.end and b.start < a.end }

pub fn spans(first: Part, second: Part) -> List<Span> {
  require first.cycle == second.cycle

  // The spans fill the cycle, in order.
  claim result.size > 0 and result[0].start == 0 and result[result.size - 1].end == first.cycle
  claim every k in 1..result.size { result[k - 1].end == result[k].start }
  claim every k in 0..result.size, l in k + 1..result.size { result[k].end <= result[l].start }

  // Each one is where a sign of each player overlaps, and no such overlap is left out.
  claim every span in result {
    first.cells.has(span.first)
      and second.cells.has(span.second)
      and span.start < span.end
      and is_overlap(span, span.first, span.second)
  }

  claim every a in first.cells, b in second.cells {
    if meet(a, b) {
      any span in result { is_overlap(span, a, b) }
    }
  }

  // Each sign begins a span.
  claim every a in first.cells {
    any span in result { span.first == a and span.start == a.start }
  }

  claim every b in second.cells {
    any span in result { span.second == b and span.start == b.start }
  }

  var found = List<Span>(), i = 0, j = 0, start = 0
  while start < first.cycle {
    invariant if start < first.cycle {
      i < first.cells.size
        and j < second.cells.size
        and start == max(first.cells[i].start, second.cells[j].start)
        and meet(first.cells[i], second.cells[j])
    }

    invariant every a in first.cells, b in second.cells {
      if meet(a, b) and max(a.start, b.start) < start {
        any span in found { is_overlap(span, a, b) }
      }
    }

    invariant every a in first.cells {
      if a.start < start {
        any span in found { span.first == a and span.start == a.start }
      }
    }

    invariant every b in second.cells {
      if b.start < start {
        any span in found { span.second == b and span.start == b.start }
      }
    }

    a = first.cells[i]
    b = second.cells[j]
    end = min(a.end, b.end)
    found.push(Span { start, end, first: a, second: b })
    if a.end == end { i += 1 }
    if b.end == end { j += 1 }
    start = end
  }

  found
}
