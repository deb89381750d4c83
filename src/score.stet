// A whole score: how it's read from its text, and how each of its sections is entered.
import ./form
import ./legend { Legend }
import ./lines
import ./marks
import ./names
import ./order { Entrance, Order }
import ./part { Part }
import ./pitch { Pitch }
import ./section { Section }

// A score with no order is a single section with no name, which loops.
pub type Score {
  pub readonly legend: Legend,
  pub readonly sections: List<Section>,
  pub readonly order: Order?,
}
  claim @order is not none or @sections.size == 1

// Reading stops at the first mistake, and each step goes over the whole score before the next one
// begins. So moving a step changes which refusal a score with two mistakes gets.
pub fn read(input: [u8]) -> Score {
  claim if succeeds {
    lines.read(input) returns page
      and legend.read(lines.entries(page)) returns legend
      and form.read(page, legend) returns plan
      and marks.gather(page, legend) returns gathered
      and result.legend == legend
      and result.order == plan.order
      and result.sections.size == plan.outlines.size
      and every i, outline in plan.outlines {
        section.is_read_from(result.sections[i], outline, page, gathered, legend)
      }
  }

  page = lines.read(input)
  legend = legend.read(lines.entries(page))
  plan = form.read(page, legend)
  names.check(lines.labels(page), legend)
  gathered = marks.gather(page, legend)
  sections = plan.outlines.map(outline => section.read(outline, page, gathered, legend))
  Score { legend, sections, order: plan.order }
}

// Returns the pair's names, and then the others in the order of their first rows.
pub fn Score.part_names(self) -> Set<Text> {
  var names = Set.of([@legend.first_player, @legend.second_player])
  for section in @sections {
    for other in section.others { names.add(other.name) }
  }

  names
}

// Returns each section's entrances, beginning with that of its first playing.
pub fn Score.entrances(self) -> List<Set<Entrance>> {
  claim result.size == @sections.size
  claim every section in 0..result.size, entrance: Entrance {
    result[section].has(entrance) == is_entered(self, section, entrance)
  }

  played = @order else return [Set.of([Entrance.after(0)])]
  order.entrances(played.runs, @sections.size)
}

// Returns a section's pair, as it sounds when it's entered this way.
pub fn Score.pair(self, section: Size, entrance: Entrance) -> (Part, Part) {
  claim part.is_played_after(result.0, @sections[section].first, carried(self, entrance).0)
  claim part.is_played_after(result.1, @sections[section].second, carried(self, entrance).1)

  entered = @sections[section]
  :after(before) = entrance else return (entered.first.after(none), entered.second.after(none))
  (
    entered.first.after(@sections[before].first.last_sound()),
    entered.second.after(@sections[before].second.last_sound()),
  )
}

// Says whether the section is ever entered this way. A cycle that loops only follows itself.
pub spec fn is_entered(score: Score, section: Int, entrance: Entrance) -> Bool {
  whole = score.order else return section == 0 and entrance == :after(0)
  order.is_entered(order.played(whole.runs), section, entrance)
}

// What each player is sounding just before a section that's entered this way.
spec fn carried(score: Score, entrance: Entrance) -> (Pitch?, Pitch?) {
  :after(index) = entrance else return (none, none)
  before = score.sections.get(index) else return (none, none)
  (before.first.cells.last()?.sound, before.second.cells.last()?.sound)
}
