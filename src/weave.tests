import ./samples

test "a span ends wherever either player's sign does" {
  section = samples.section_of("2", [
    "   _   _",
    "a: 1 2 -",
    "b: 5  6",
  ])
  described = spans(section.first, section.second).map(span => {
    struck = [span.first, span.second].map(cell => span.struck(cell)?.text() else "-")
    "{beats.fraction(span.start)} to {beats.fraction(span.end)}: {struck.join(" ")}"
  })

  expect described == ["0 to 1/2: 1 5", "1/2 to 1: 2 -", "1 to 1+1/2: - 6", "1+1/2 to 2: - -"]
}
