import ./samples

const beat = ticks_per_beat

fn drawn(rows: [Row], legend: Legend) -> List<Text> {
  draw(rows, 2 * beat, legend, 80).lines().map(each => "{each}")
}

fn note(start: Ticks, sign: Char, octave: Int = 0, overlines: Overlines = 0) -> Symbol {
  Symbol { start, pitch: Pitch { sign, octave }, overlines }
}

fn usual_legend() -> Legend { samples.page("").1 }

test "dots touch their notes, and overlines join within a beat" {
  symbols = [
    note(0, '1', 2, 1),
    note(beat / 2, '2', 1, 2),
    note(beat / 4 * 3, '3', 0, 2),
    note(beat, '6', -2, 1),
  ]
  expect drawn([Row { label: "a:", symbols }], usual_legend()) == [
    "beat 1         2",
    "     _______   _",
    "         ___",
    "     .",
    "     .   .",
    "a:   1   2 3   6",
    "               .",
    "               .",
  ]
}

test "a blank line keeps a dot away from the row that it doesn't belong to" {
  rows = [0, 1, -1, 0].map(octave => Row { label: "a:", symbols: [note(0, '1', octave)] })
  expect drawn(rows, usual_legend())
    == ["beat 1   2", "a:   1", "", "     .", "a:   1", "a:   1", "     .", "", "a:   1"]
}

fn is_parted(lower: [Symbol], legend: Legend = usual_legend()) -> Bool {
  rows = [Row { label: "a:", symbols: [note(0, '6', -1)] }, Row { label: "b:", symbols: lower }]
  drawn(rows, legend).has("")
}

test "a blank line parts a low dot from an overline only if the dot could raise a note" {
  halved = note(0, '1', overlines: 1)
  expect is_parted([halved])
  expect is_parted([note(0, '1'), note(beat, '.', overlines: 1)])
  expect is_parted([halved], Legend { ..usual_legend(), high: "'.".char_list() })
  expect not is_parted([halved], Legend { ..usual_legend(), low: ",.".char_list() })
  expect not is_parted([note(0, each('.', '-', 'G'), overlines: 1), note(beat / 2, '1')])
}

test "high and low dots are each drawn with their own first sign" {
  legend = Legend { ..usual_legend(), high: "'.".char_list(), low: ",.".char_list() }
  rows = [Row { label: "a:", symbols: [note(0, '1', 1), note(beat, '6', -1)] }]
  expect drawn(rows, legend) == ["beat 1   2", "     '", "a:   1   6", "         ,"]
}

test "a legend with no signs to stack gets combining marks" {
  legend = Legend { ..usual_legend(), high: [], low: [], overline: [] }
  rows = [Row { label: "a:", symbols: [note(0, '1', 1, 1), note(beat, '6', -1)] }]
  expect drawn(rows, legend) == ["beat 1   2", "a:   1\u{307}\u{305}   6\u{323}"]
}

test "a legend with no hold gets one that it doesn't use for anything else" {
  var legend = usual_legend()
  legend.in_row.clear()
  expect hold_sign(legend) == '-'
  legend.in_row['-'] = :rest
  expect hold_sign(legend) == '='
  legend.in_row['~'] = :hold
  expect hold_sign(legend) == '~'
}

test "a legend with no rest gets one that it doesn't use for anything else" {
  var legend = usual_legend()
  legend.in_row.clear()
  expect rest_sign(legend) == '.'
  legend.in_row['.'] = :hold
  expect rest_sign(legend) == '0'
  legend.in_row['0'] = :note
  expect rest_sign(legend) == '='
}
