// Finds where the pair leaves a hole, or sounds notes together that the composer hasn't listed.
import ./beats { Ticks }
import ./legend { Chord }
import ./mistake { Place }
import ./part { Cell, Part }
import ./pitch { Pitch }
import ./weave { Span }

pub type Trouble = hole | clash(first: Pitch, second: Pitch)

// The places are those of each player's sign as the trouble begins. `times` is above 1 only for a
// clash that's been folded together with its repeats.
pub data Finding {
  start: Ticks,
  end: Ticks,
  trouble: Trouble,
  first_at: Place,
  second_at: Place,
  times: Int = 1,
}

spec fn is_listed(a: Pitch, b: Pitch, together: [Chord]) -> Bool {
  any chord in together {
    (chord.one == a and chord.other == b) or (chord.one == b and chord.other == a)
  }
}

// No interval is acceptable by itself, not even a unison.
fn judge(first: Pitch?, second: Pitch?, together: [Chord]) -> Trouble? {
  claim (result == :hole) == (first is none and second is none)
  claim match (first, second) {
    (some(a), some(b)) => if is_listed(a, b, together) {
      result is none
    } else {
      result == :clash(a, b)
    }
    else => result is not some(:clash(_, _))
  }

  match (first, second) {
    (none, none) => :hole
    (some(one), some(other)) => {
      is_allowed =
        together.has(Chord { one, other }) or together.has(Chord { one: other, other: one })
      if is_allowed { none } else { :clash(one, other) }
    }
    else => none
  }
}

spec fn is_during(cell: Cell, time: Int) -> Bool { cell.start <= time < cell.end }

spec fn covers(finding: Finding, time: Int) -> Bool { finding.start <= time < finding.end }

spec fn is_in_order(found: [Finding]) -> Bool {
  every k in 0..found.size, l in k + 1..found.size { found[k].end <= found[l].start }
}

// At every instant, any trouble is reported, and whatever is reported is the trouble.
spec fn tells_the_trouble(found: [Finding], first: Part, second: Part, together: [Chord]) -> Bool {
  every a in first.cells, b in second.cells {
    trouble = judge(a.sound, b.sound, together)
    every time: Int {
      if is_during(a, time) and is_during(b, time) {
        (trouble is none or any finding in found { covers(finding, time) })
          and every finding in found {
            if covers(finding, time) { trouble == finding.trouble }
          }
      }
    }
  }
}

pub fn findings(first: Part, second: Part, together: [Chord]) -> List<Finding> {
  require first.cycle == second.cycle
  claim every finding in result { finding.start < finding.end <= first.cycle }
  claim is_in_order(result)
  claim every finding in result { finding.times == 1 }
  claim tells_the_trouble(result, first, second, together)

  in_spans(weave.spans(first, second), together)
}

// Trouble that goes on with no new stroke is one finding, however many signs it's written with.
fn in_spans(spans: [Span], together: [Chord]) -> List<Finding> {
  proved require every span in spans { span.start < span.end }
  proved require every k in 0..spans.size, l in k + 1..spans.size { spans[k].end <= spans[l].start }
  claim every finding in result {
    finding.start < finding.end and any span in spans { span.end == finding.end }
  }

  claim is_in_order(result)
  claim every finding in result { finding.times == 1 }
  claim every span in spans { is_reported(span, result, together) }

  var found = List<Finding>()
  for at, span in spans {
    invariant every finding in found {
      finding.start < finding.end and any done in spans[..at] { done.end == finding.end }
    }

    // Lengthening the last finding can't make it wrong about a span that's already done.
    invariant every done in spans[..at] { is_reported(done, found, together) }

    trouble = judge(span.first.sound, span.second.sound, together) else continue
    is_struck = span.struck(span.first) is not none or span.struck(span.second) is not none
    if edit found.last() is some(last)
        and last.end == span.start
        and last.trouble == trouble
        and not is_struck {
      last.end = span.end
    } else {
      found.push(Finding {
        start: span.start,
        end: span.end,
        trouble,
        first_at: span.first.written.place,
        second_at: span.second.written.place,
      })
    }
  }

  found
}

// A finding covers the span if it has trouble, and no finding says anything else about it.
spec fn is_reported(span: Span, found: [Finding], together: [Chord]) -> Bool {
  trouble = judge(span.first.sound, span.second.sound, together)
  (trouble is none
      or any finding in found { finding.start <= span.start and span.end <= finding.end })
    and every finding in found {
      if finding.start < span.end and span.start < finding.end { trouble == finding.trouble }
    }
}

// Returns the findings, with just one for a clash that comes several times in a row.
pub fn folded_findings(first: Part, second: Part, together: [Chord]) -> List<Finding> {
  require first.cycle == second.cycle
  claim every row in result { row.start < row.end <= first.cycle }
  claim is_in_order(result)
  claim tells_the_trouble(result, first, second, together)
  claim if findings(first, second, together) returns found {
    every row in result { stands_for(row, found) }
  }

  // No row stops short, only for the next to go on with the same clash.
  claim every k in 1..result.size { not is_same_clash_again(result[k - 1], result[k]) }

  folded(findings(first, second, together))
}

spec fn is_same_clash_again(before: Finding, next: Finding) -> Bool {
  before.end == next.start and before.trouble == next.trouble and next.trouble != :hole
}

// The row's number counts the findings in its time. It has the beat and the places of the first,
// and ends with the last. A hole is left as it is.
spec fn stands_for(row: Finding, found: [Finding]) -> Bool {
  row.times == found.count(each => covers(row, each.start))
    and (any each in found { begins_as(row, each) })
    and (any each in found { each.end == row.end })
    and (row.trouble != :hole or found.has(row))
}

spec fn begins_as(row: Finding, first: Finding) -> Bool {
  row.start == first.start
    and row.trouble == first.trouble
    and row.first_at == first.first_at
    and row.second_at == first.second_at
}

spec fn is_inside(finding: Finding, row: Finding) -> Bool {
  row.start <= finding.start and finding.end <= row.end and row.trouble == finding.trouble
}

// At every instant of the row, some finding has its trouble.
spec fn is_filled(row: Finding, found: [Finding]) -> Bool {
  every time: Int {
    if covers(row, time) {
      any each in found { covers(each, time) and each.trouble == row.trouble }
    }
  }
}

fn folded(found: [Finding]) -> List<Finding> {
  proved require every each in found { each.start < each.end and each.times == 1 }
  proved require is_in_order(found)
  claim is_in_order(result)
  claim every row in result { row.start < row.end and stands_for(row, found) }
  claim every row in result { is_filled(row, found) }
  claim every each in found {
    any row in result { is_inside(each, row) }
  }

  claim every k in 1..result.size { not is_same_clash_again(result[k - 1], result[k]) }

  var rows = List<Finding>()
  for at, finding in found {
    invariant is_in_order(rows)
    invariant every row in rows { row.start < row.end and stands_for(row, found[..at]) }
    invariant every each in found[..at] {
      any row in rows { is_inside(each, row) }
    }

    if edit rows.last() is some(last)
        and finding.trouble is :clash(_, _)
        and last.trouble == finding.trouble
        and last.end == finding.start {
      last.end = finding.end
      last.times += 1
    } else {
      rows.push(finding)
    }
  }

  rows
}
