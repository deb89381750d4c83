// A whole score: how it's read from its text, and how each of its sections is entered.
import ./form { Form, Outline }
import ./legend { Legend }
import ./lines { Line }
import ./marks
import ./names
import ./order { Entrance }
import ./part { Part }
import ./pitch { Pitch }
import ./section { Section }
import ./signs { Signs }

// `sections` has the music for each of a piece's outlines, or else just the cycle that loops.
pub type Score {
  pub readonly legend: Legend,
  pub readonly form: Form,
  pub readonly sections: List<Section>,
}
  claim @sections.size == match @form {
    :looped(_) => 1
    :piece(outlines, _) => outlines.size
  }

// Reading stops at the first mistake, and each step goes over the whole score before the next one
// begins. So moving a step changes which refusal a score with two mistakes gets.
pub fn read(input: [u8]) -> Score {
  claim if succeeds {
    lines.read(input) returns page
      and legend.read(lines.entries(page)) returns legend
      and form.read(page, legend) returns form
      and marks.gather(page, legend) returns gathered
      and result.legend == legend
      and result.form == form
      and are_read_from(result.sections, form, page, gathered, legend)
  }

  page = lines.read(input)
  legend = legend.read(lines.entries(page))
  form = form.read(page, legend)
  names.check(lines.labels(page), legend)
  gathered = marks.gather(page, legend)
  sections = read_sections(form, page, gathered, legend)
  Score { legend, form, sections }
}

fn read_sections(form: Form, page: [Line], gathered: Signs, legend: Legend) -> List<Section> {
  claim if succeeds { are_read_from(result, form, page, gathered, legend) }

  match form {
    :looped(cycle) => [section.read(page, 1, cycle, gathered, legend)]
    :piece(outlines, _) => outlines.map(outline => {
      typed = page[outline.start..outline.end]
      section.read(typed, outline.start + 1, outline.cycle, gathered, legend) catch e {
        fail outline.locate(e)
      }
    })
  }
}

// Returns the pair's names, and then the others in the order of their first rows.
pub fn Score.part_names(self) -> Set<Text> {
  var names = Set.of([@legend.first_player, @legend.second_player])
  for section in @sections {
    for other in section.others { names.add(other.name) }
  }

  names
}

// Returns each section's entrances, beginning with that of its first playing.
pub fn Score.entrances(self) -> List<Set<Entrance>> {
  claim result.size == @sections.size
  claim every section in 0..result.size, entrance: Entrance {
    result[section].has(entrance) == is_entered(self, section, entrance)
  }

  match @form {
    :looped(_) => [Set.of([Entrance.after(0)])]
    :piece(_, played) => order.entrances(played.runs, @sections.size)
  }
}

// Returns a section's pair, as it sounds when it's entered this way.
pub fn Score.pair(self, section: Size, entrance: Entrance) -> (Part, Part) {
  claim part.is_played_after(result.0, @sections[section].first, carried(self, entrance).0)
  claim part.is_played_after(result.1, @sections[section].second, carried(self, entrance).1)

  entered = @sections[section]
  :after(before) = entrance else return (entered.first.after(none), entered.second.after(none))
  (
    entered.first.after(@sections[before].first.last_sound()),
    entered.second.after(@sections[before].second.last_sound()),
  )
}

// A cycle that loops is read from the whole page, and a piece's section from its own lines.
spec fn are_read_from(
  sections: [Section],
  form: Form,
  page: [Line],
  gathered: Signs,
  legend: Legend,
) -> Bool {
  match form {
    :looped(cycle) =>
      sections is [only] and section.is_read_from(only, page, cycle, gathered, legend)
    :piece(outlines, _) => sections.size == outlines.size and every i, outline in outlines {
      Outline { start, end, cycle, .. } = outline
      start <= end <= page.size
        and section.is_read_from(sections[i], page[start..end], cycle, gathered, legend)
    }
  }
}

// Says whether the section is ever entered this way. A cycle that loops only follows itself.
pub spec fn is_entered(score: Score, section: Int, entrance: Entrance) -> Bool {
  match score.form {
    :looped(_) => section == 0 and entrance == :after(0)
    :piece(_, whole) => order.is_entered(order.played(whole.runs), section, entrance)
  }
}

// What each player is sounding just before a section that's entered this way.
spec fn carried(score: Score, entrance: Entrance) -> (Pitch?, Pitch?) {
  :after(index) = entrance else return (none, none)
  before = score.sections.get(index) else return (none, none)
  (before.first.cells.last()?.sound, before.second.cells.last()?.sound)
}
