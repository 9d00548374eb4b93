// Picks a printed report apart, for the tests that read one.

pub const stopping = "WHAT STOPS IF NOTHING IS DONE"
pub const to_do = "WHAT TO DO"
pub const letting_go = "WHAT YOU'RE LETTING GO"
pub const not_checked = "WHAT COULDN'T BE CHECKED"

// The lines under this heading. There are none if the report doesn't have it.
pub fn section(report: Str, heading: Str) -> List<Text> {
  rest = report.cut_text("\n\n{heading}\n").1 else ""
  rest.cut_text("\n\nWHAT ").0.lines().map(line => "{line}")
}

// The first line of each action.
pub fn actions_in(report: Str) -> List<Text> {
  section(report, to_do).filter(line => line.get(0)?.is_digit() == true)
}

// The names of the domains and plans that a report says will stop.
pub fn subscriptions_in(report: Str) -> List<Text> {
  report.lines()
    .filter_map(line => {
      rest = try (line.strip_prefix("  domain ") else line.strip_prefix("  plan "))
      "{rest.cut(':').0.cut(' ').0}"
    })
    .sorted()
}
