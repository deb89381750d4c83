// Folds the pair's incidents into the rows of the check, so that a clash that keeps coming is one.
import ./beats { Ticks }
import ./interlock { Incident, Trouble }
import ./legend { Chord }
import ./mistake { Place }
import ./part { Part }

// A row of the check: a hole, or a clash that comes `times` times with nothing in between.
pub data Finding {
  start: Ticks,
  end: Ticks,
  trouble: Trouble,
  first_at: Place,
  second_at: Place,
  times: Int,
}

pub fn of_pair(first: Part, second: Part, together: [Chord]) -> List<Finding> {
  require first.cycle == second.cycle
  claim every row in result { row.start < row.end <= first.cycle }
  claim is_in_order(result)
  claim interlock.is_the_trouble(first, second, together, (time, trouble) => {
    tells_of(result, time, trouble)
  })

  claim if interlock.incidents(first, second, together) returns incidents {
    every row in result { stands_for(row, incidents) }
  }

  // No row stops short, only for the next to go on with the same clash.
  claim every k in 1..result.size { not is_same_clash_again(result[k - 1], result[k]) }

  folded(interlock.incidents(first, second, together))
}

fn folded(incidents: [Incident]) -> List<Finding> {
  proved require every each in incidents { each.start < each.end }
  proved require interlock.is_in_order(incidents)
  claim is_in_order(result)
  claim every row in result { row.start < row.end and stands_for(row, incidents) }
  claim every row in result { is_filled(row, incidents) }
  claim every each in incidents {
    any row in result { is_inside(each, row) }
  }

  claim every k in 1..result.size { not is_same_clash_again(result[k - 1], result[k]) }

  var rows = List<Finding>()
  for at, incident in incidents {
    invariant is_in_order(rows)
    invariant every row in rows { row.start < row.end and stands_for(row, incidents[..at]) }
    invariant every each in incidents[..at] {
      any row in rows { is_inside(each, row) }
    }

    Incident { start, end, trouble, first_at, second_at } = incident
    if edit rows.last() is some(last)
        and trouble is :clash(_, _)
        and last.trouble == trouble
        and last.end == start {
      last.end = end
      last.times += 1
    } else {
      rows.push(Finding { start, end, trouble, first_at, second_at, times: 1 })
    }
  }

  rows
}

spec fn covers(row: Finding, time: Int) -> Bool { row.start <= time < row.end }

spec fn tells_of(rows: [Finding], time: Int, trouble: Trouble) -> Bool {
  any row in rows { covers(row, time) and row.trouble == trouble }
}

spec fn is_in_order(rows: [Finding]) -> Bool {
  every k in 0..rows.size, l in k + 1..rows.size { rows[k].end <= rows[l].start }
}

spec fn is_same_clash_again(before: Finding, next: Finding) -> Bool {
  before.end == next.start and before.trouble == next.trouble and next.trouble != :hole
}

// The row's number counts the incidents in its time. It has the beat and the places of the first,
// and ends with the last. A hole is left as it is.
spec fn stands_for(row: Finding, incidents: [Incident]) -> Bool {
  row.times == incidents.count(each => covers(row, each.start))
    and (any each in incidents { begins_as(row, each) })
    and (any each in incidents { each.end == row.end })
    and (row.trouble != :hole or any each in incidents { is_just(row, each) })
}

spec fn begins_as(row: Finding, first: Incident) -> Bool {
  row.start == first.start
    and row.trouble == first.trouble
    and row.first_at == first.first_at
    and row.second_at == first.second_at
}

spec fn is_just(row: Finding, only: Incident) -> Bool {
  begins_as(row, only) and row.end == only.end and row.times == 1
}

spec fn is_inside(incident: Incident, row: Finding) -> Bool {
  row.start <= incident.start and incident.end <= row.end and row.trouble == incident.trouble
}

// At every instant of the row, some incident has its trouble.
spec fn is_filled(row: Finding, incidents: [Incident]) -> Bool {
  every time: Int {
    if covers(row, time) { interlock.tells_of(incidents, time, row.trouble) }
  }
}
