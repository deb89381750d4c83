// The single melody that the pair makes together.
import ./beats { Ticks }
import ./part { Cell, Part }
import ./pitch { Pitch }
import ./weave { Span }

// `first` and `second` are what each player strikes as the step begins. A step with neither is a
// silence, or a note that rings on from the end of the cycle.
pub data Step { start: Ticks, end: Ticks, first: Pitch?, second: Pitch?, is_sounding: Bool }

pub fn Step.is_struck(self) -> Bool { @first is not none or @second is not none }

spec fn strikes(part: Part, time: Int, pitch: Pitch) -> Bool {
  any cell in part.cells { cell.start == time and cell.written.action == :strike(pitch) }
}

pub fn combine(first: Part, second: Part) -> List<Step> {
  require first.cycle == second.cycle

  // The melody fills the cycle.
  claim fills(result, first.cycle)

  // It has each note that either player strikes, at its time and as that player's.
  claim every cell in first.cells {
    if cell.written.action is :strike(pitch) {
      any step in result { step.start == cell.start and step.first == pitch }
    }
  }

  claim every cell in second.cells {
    if cell.written.action is :strike(pitch) {
      any step in result { step.start == cell.start and step.second == pitch }
    }
  }

  // It has no other note.
  claim every step in result {
    if step.first is some(pitch) { strikes(first, step.start, pitch) }
  }

  claim every step in result {
    if step.second is some(pitch) { strikes(second, step.start, pitch) }
  }

  // At every instant, it rests if both players are silent, and otherwise some note rings.
  claim every a in first.cells, b in second.cells, step in result {
    if is_during_both(step, a, b) {
      step.is_sounding == (a.sound is not none or b.sound is not none)
    }
  }

  // So no note is struck only to be taken for a silence.
  claim every step in result {
    if step.is_struck() { step.is_sounding }
  }

  joined(weave.spans(first, second))
}

// Says whether there's an instant that's in the step and in both signs.
spec fn is_during_both(step: Step, a: Cell, b: Cell) -> Bool {
  max(step.start, max(a.start, b.start)) < min(step.end, min(a.end, b.end))
}

spec fn fills(steps: [Step], end: Int) -> Bool {
  steps.size > 0
    and steps[0].start == 0
    and steps[steps.size - 1].end == end
    and (every step in steps { step.start < step.end })
    and every k in 1..steps.size { steps[k - 1].end == steps[k].start }
}

spec fn begins(span: Span, step: Step) -> Bool {
  step.start == span.start
    and step.first == span.struck(span.first)
    and step.second == span.struck(span.second)
    and step.is_sounding == sounds(span)
}

spec fn sounds(span: Span) -> Bool {
  span.first.sound is not none or span.second.sound is not none
}

// Each step that shares any time with the span sounds just if the span does.
spec fn is_heard(span: Span, steps: [Step]) -> Bool {
  every step in steps {
    if step.start < span.end and span.start < step.end { step.is_sounding == sounds(span) }
  }
}

spec fn is_kept(span: Span, steps: [Step]) -> Bool {
  (span.struck(span.first) is none and span.struck(span.second) is none)
    or any step in steps { begins(span, step) }
}

// A step lasts until the next stroke, or until the sound gives way to silence.
fn joined(spans: [Span]) -> List<Step> {
  proved require spans.size > 0 and spans[0].start == 0
  proved require every span in spans { span.start < span.end }
  proved require every k in 1..spans.size { spans[k - 1].end == spans[k].start }
  proved require every k in 0..spans.size, l in k + 1..spans.size { spans[k].end <= spans[l].start }
  claim fills(result, spans[spans.size - 1].end)
  claim every span in spans { is_kept(span, result) and is_heard(span, result) }
  claim every step in result {
    any span in spans { begins(span, step) }
  }

  var steps = List<Step>()
  for at, span in spans {
    invariant if at == 0 { steps.size == 0 } else { fills(steps, spans[at - 1].end) }

    // Lengthening the last step can't make it wrong about a span that's already done.
    invariant every done in spans[..at] { is_kept(done, steps) and is_heard(done, steps) }

    step = Step {
      start: span.start,
      end: span.end,
      first: span.struck(span.first),
      second: span.struck(span.second),
      is_sounding: span.first.sound is not none or span.second.sound is not none,
    }

    if edit steps.last() is some(last)
        and not step.is_struck()
        and last.is_sounding == step.is_sounding {
      last.end = step.end
    } else {
      steps.push(step)
    }
  }

  steps
}
