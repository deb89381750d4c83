// Checks each section for every way that it's entered, since a hold may carry a note into it.
import ./interlock { Finding }
import ./order { Entrance }
import ./score { Score }

// A row of the check. It has no entrance if it's heard at every playing of its section.
pub data Listed { finding: Finding, entrance: Entrance? }

pub fn Listed.is_heard(self, entered: Entrance) -> Bool {
  @entrance is none or @entrance == entered
}

// Returns the rows of each section.
pub fn check(score: Score) -> List<List<Listed>> {
  var rows = List<List<Listed>>()
  for section, entrances in score.entrances() {
    rows.push(in_section(score, section, entrances.keys()))
  }

  rows
}

fn findings(score: Score, section: Size, entrance: Entrance) -> List<Finding> {
  (first, second) = score.pair(section, entrance)
  interlock.findings(first, second, score.legend.together)
}

fn in_section(score: Score, section: Size, entrances: [Entrance]) -> List<Listed> {
  var heard = Map<Finding, List<Entrance>>()
  for entrance in entrances {
    for finding in findings(score, section, entrance) {
      heard.get_or_insert(finding, []).push(entrance)
    }
  }

  var rows = List<Listed>()
  for finding, ways in heard {
    if ways == entrances {
      rows.push(Listed { finding, entrance: none })
    } else {
      for entrance in ways { rows.push(Listed { finding, entrance }) }
    }
  }

  rows.sort_by(row => (row.finding.start, rank(row.entrance)))
  rows
}

// The start comes first, and then the sections as they're written.
fn rank(entrance: Entrance?) -> Int {
  if entrance is some(:after(section)) { section } else { -1 }
}
