// Prints a report as the command would, and finds the parts of its text.
import /src/assessment { Assessment, Facts }
import /src/changes
import /src/inputs { Inputs }
import /src/report
import ./files { Disease }

// `since` has the facts of the last report, if there was one.
pub fn report_of(facts: Facts, since: Facts? = none, only_current: Bool = false) -> Text {
  found = Assessment(facts)
  report.render(
    found,
    since.map(old_facts => changes.compare(old_facts, facts, found)),
    only_current,
  )
}

pub fn what_moved(before: Inputs, inputs: Inputs) -> List<Text> {
  section(report_of(inputs.facts(), since: before.facts()), "WHAT MOVED")
}

// Checks a whole report. `rest` is all that follows TIMINGS.
pub fn expect_report(
  before: Inputs?,
  inputs: Inputs,
  disease: Disease,
  rest: Str,
  only_current: Bool = false,
) {
  expect report_of(
    inputs.facts(),
    since: before.map(was => was.facts()),
    only_current: only_current,
  ) == "Kennel exposure report for {inputs.date}\n\n{disease.timings}\n\n{rest}\n"
}

// Returns the lines under a heading, without their first indent.
pub fn section(text: Str, heading: Str) -> List<Text> {
  block =
    text.split_text("\n\n").first_where(each => each.starts_with("{heading}\n")) else return []
  block.lines()[1..].map(line => "{line.trim_prefix("  ")}")
}

// Returns the lines that are indented under one line.
pub fn lines_under(lines: [Text], line: Str) -> List<Text> {
  at = lines.find_where(each => each == line) else return []
  rest = lines[at + 1..]
  rest[..rest.find_where(each => not each.starts_with("  ")) else rest.size].map(
    each => "{each[2..]}"
  )
}
