// Checks each section for every way that it's entered, since a hold may carry a note into it.
import ./findings { Finding }
import ./order { Entrance }
import ./score { Score, is_entered }

// A row of the check. It has no entrance if it's heard at every playing of its section.
pub data Listed { finding: Finding, entrance: Entrance? }

spec fn applies(row: Listed, entered: Entrance) -> Bool {
  if row.entrance is some(only) { only == entered } else { true }
}

spec fn tells(rows: [Listed], entrance: Entrance, found: [Finding]) -> Bool {
  every finding: Finding {
    found.has(finding) == any row in rows { row.finding == finding and applies(row, entrance) }
  }
}

// Returns the rows of each section.
pub fn check(score: Score) -> List<List<Listed>> {
  claim result.size == score.sections.size

  // At each playing, the rows that apply to it are just its findings.
  claim every section in 0..result.size, entrance: Entrance {
    if is_entered(score, section, entrance) {
      tells(result[section], entrance, findings_in(score, section, entrance))
    }
  }

  // No row is about a playing that never comes.
  claim every section in 0..result.size {
    every row in result[section] {
      any entrance: Entrance {
        is_entered(score, section, entrance) and applies(row, entrance)
      }
    }
  }

  var rows = List<List<Listed>>()
  for section, entrances in score.entrances() {
    invariant rows.size == section
    invariant every done in 0..section, entrance: Entrance {
      if is_entered(score, done, entrance) {
        tells(rows[done], entrance, findings_in(score, done, entrance))
      }
    }

    ways = entrances.keys()
    prove every entrance: Entrance { ways.has(entrance) == is_entered(score, section, entrance) }
    rows.push(in_section(score, section, ways))
  }

  rows
}

fn findings_in(score: Score, section: Size, entrance: Entrance) -> List<Finding> {
  claim if score.pair(section, entrance) returns pair {
    result == findings.of_pair(pair.0, pair.1, score.legend.together)
  }

  (first, second) = score.pair(section, entrance)
  findings.of_pair(first, second, score.legend.together)
}

fn in_section(score: Score, section: Size, entrances: [Entrance]) -> List<Listed> {
  claim every entrance in entrances {
    tells(result, entrance, findings_in(score, section, entrance))
  }

  claim every row in result {
    any entrance in entrances { applies(row, entrance) }
  }

  var heard = Heard()
  for at, entrance in entrances {
    invariant every done in entrances[..at], finding: Finding {
      is_heard_from(heard, finding, done) == findings_in(score, section, done).has(finding)
    }

    invariant every _, ways in heard {
      ways.size > 0 and every way in ways { entrances[..at].has(way) }
    }

    add(edit heard, findings_in(score, section, entrance), entrance)
  }

  rows = in_order(rows_of(heard, entrances))
  prove every finding, ways in heard { is_told(finding, ways, rows) }

  rows
}

// The ways of entering a section that give each finding.
type Heard = Map<Finding, List<Entrance>>

spec fn is_heard_from(heard: Heard, finding: Finding, entrance: Entrance) -> Bool {
  heard.get(finding) is some(ways) and ways.has(entrance)
}

fn add(edit heard: Heard, found: [Finding], entrance: Entrance) {
  claim every finding: Finding, way: Entrance {
    is_heard_from(heard, finding, way)
      == (is_heard_from(old heard, finding, way) or (way == entrance and found.has(finding)))
  }

  claim if (every _, ways in old heard { ways.size > 0 }) {
    every _, ways in heard { ways.size > 0 }
  }

  for at, each in found {
    invariant every finding: Finding, way: Entrance {
      is_heard_from(heard, finding, way)
        == (is_heard_from(old heard, finding, way)
          or (way == entrance and found[..at].has(finding)))
    }

    heard.get_or_insert(each, []).push(entrance)
  }
}

fn rows_of(heard: Heard, entrances: [Entrance]) -> List<Listed> {
  claim every row in result { is_true(row, heard, entrances) }
  claim every finding, ways in heard { is_told(finding, ways, result) }

  var rows = List<Listed>()
  for finding, ways in heard {
    if ways == entrances {
      rows.push(Listed { finding, entrance: none })
    } else {
      rows.append(ways.map(entrance => Listed { finding, entrance }))
    }
  }

  rows
}

spec fn is_true(row: Listed, heard: Heard, entrances: [Entrance]) -> Bool {
  ways = heard.get(row.finding) else return false
  if row.entrance is some(only) { ways.has(only) } else { ways == entrances }
}

spec fn is_told(finding: Finding, ways: [Entrance], rows: [Listed]) -> Bool {
  every way in ways {
    any row in rows { row.finding == finding and applies(row, way) }
  }
}

fn in_order(rows: [Listed]) -> List<Listed> {
  claim (every row in rows { result.has(row) }) and every row in result { rows.has(row) }

  rows.sorted_by(row => (row.finding.start, rank(row.entrance)))
}

// The start comes first, and then the sections as they're written.
fn rank(entrance: Entrance?) -> Int {
  if entrance is some(:after(section)) { section } else { -1 }
}
