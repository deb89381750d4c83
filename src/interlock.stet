// Finds where the pair leaves a hole, or sounds notes together that the composer hasn't listed.
import ./beats { Ticks }
import ./legend { Chord }
import ./mistake { Place }
import ./part { Cell, Part }
import ./pitch { Pitch }
import ./weave { Span }

pub type Trouble = hole | clash(first: Pitch, second: Pitch)

// One hole, or one stroke of a clash. The melody has a mark for each, and findings.stet folds them
// into the rows of the check. The places are those of each player's sign as the trouble begins.
pub data Incident { start: Ticks, end: Ticks, trouble: Trouble, first_at: Place, second_at: Place }

spec fn is_listed(a: Pitch, b: Pitch, together: [Chord]) -> Bool {
  any chord in together {
    (chord.one == a and chord.other == b) or (chord.one == b and chord.other == a)
  }
}

// No interval is acceptable by itself, not even a unison.
fn judge(first: Pitch?, second: Pitch?, together: [Chord]) -> Trouble? {
  claim (result == :hole) == (first is none and second is none)
  claim match (first, second) {
    (some(a), some(b)) => if is_listed(a, b, together) {
      result is none
    } else {
      result == :clash(a, b)
    }
    else => result is not some(:clash(_, _))
  }

  match (first, second) {
    (none, none) => :hole
    (some(one), some(other)) => {
      is_allowed =
        together.has(Chord { one, other }) or together.has(Chord { one: other, other: one })
      if is_allowed { none } else { :clash(one, other) }
    }
    else => none
  }
}

spec fn is_during(cell: Cell, time: Int) -> Bool { cell.start <= time < cell.end }

spec fn covers(incident: Incident, time: Int) -> Bool { incident.start <= time < incident.end }

pub spec fn is_in_order(found: [Incident]) -> Bool {
  every k in 0..found.size, l in k + 1..found.size { found[k].end <= found[l].start }
}

pub spec fn tells_of(found: [Incident], time: Int, trouble: Trouble) -> Bool {
  any incident in found { covers(incident, time) and incident.trouble == trouble }
}

// At every instant, any trouble is told of, and whatever is told of is the trouble.
pub spec fn is_the_trouble(
  first: Part,
  second: Part,
  together: [Chord],
  is_told: fn(Int, Trouble) -> Bool,
) -> Bool {
  every a in first.cells, b in second.cells {
    heard = judge(a.sound, b.sound, together)
    every time: Int, trouble: Trouble {
      if is_during(a, time) and is_during(b, time) { is_told(time, trouble) == (heard == trouble) }
    }
  }
}

pub fn incidents(first: Part, second: Part, together: [Chord]) -> List<Incident> {
  require first.cycle == second.cycle
  claim every incident in result { incident.start < incident.end <= first.cycle }
  claim is_in_order(result)
  claim is_the_trouble(first, second, together, (time, trouble) => tells_of(result, time, trouble))

  in_spans(weave.spans(first, second), together)
}

// Trouble that goes on with no new stroke is one incident, however many signs it's written with.
fn in_spans(spans: [Span], together: [Chord]) -> List<Incident> {
  proved require every span in spans { span.start < span.end }
  proved require every k in 0..spans.size, l in k + 1..spans.size { spans[k].end <= spans[l].start }
  claim every incident in result {
    incident.start < incident.end and any span in spans { span.end == incident.end }
  }

  claim is_in_order(result)
  claim every span in spans { is_reported(span, result, together) }

  var found = List<Incident>()
  for at, span in spans {
    invariant every incident in found {
      incident.start < incident.end and any done in spans[..at] { done.end == incident.end }
    }

    // Lengthening the last incident can't make it wrong about a span that's already done.
    invariant every done in spans[..at] { is_reported(done, found, together) }

    trouble = judge(span.first.sound, span.second.sound, together) else continue
    is_struck = span.struck(span.first) is not none or span.struck(span.second) is not none
    if edit found.last() is some(last)
        and last.end == span.start
        and last.trouble == trouble
        and not is_struck {
      last.end = span.end
    } else {
      found.push(Incident {
        start: span.start,
        end: span.end,
        trouble,
        first_at: span.first.written.place,
        second_at: span.second.written.place,
      })
    }
  }

  found
}

// An incident covers the span if it has trouble, and no incident says anything else about it.
spec fn is_reported(span: Span, found: [Incident], together: [Chord]) -> Bool {
  trouble = judge(span.first.sound, span.second.sound, together)
  (trouble is none
      or any incident in found { incident.start <= span.start and span.end <= incident.end })
    and every incident in found {
      if incident.start < span.end and span.start < incident.end { trouble == incident.trouble }
    }
}
