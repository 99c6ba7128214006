// Ways for tests to read a report.

pub const faulty_warning =
  "   Warning: a truck from a faulty period may have been on the bridge too."

pub const outside_warning =
  "   Warning: a truck from outside these dates may have been on the bridge too."

pub const overlap_warning =
  "   Warning: two trucks overlap in one lane, so this may not have happened."

// Returns the lines after the heading, apart from the tables of axles.
pub fn headlines(report: Str) -> List<Text> {
  report.lines()
    .filter(line => ["in a crossing of", "Warning", "Note"].any(words => line.contains(words)))
    .map(line => copy line)
}

// `notices` are its warnings and its note.
pub fn expect_one_crossing(report: Str, effect: Str, notices: [Str]) {
  lines = headlines(report)
  expect lines[0].starts_with("1. {effect} kN·m") and lines[1..].join("\n") == notices.join("\n")
}

// Returns the number after `label`.
pub fn figure(text: Str, label: Str) -> F64 {
  rest = text.cut_text(label).1 else panic("there's no {label}")
  (rest.words().first() else "").replace(",", "").to_float() else panic("{label} has no number")
}
