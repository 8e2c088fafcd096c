// How far exposure is followed along a chain of companions.
import /src/calendar { day_text }
import /src/inputs { Inputs }
import ../helpers/files { example_disease, files_of, outbreak }
import ../helpers/reports { expect_report, lines_under, report_of, section, what_moved }
import ../helpers/samples { january }

// `limit` is the row for trace_after_infectious, if there is one.
fn traced_outbreak(moves: [Text], on: Int, limit: Int? = none) -> Inputs {
  var inputs = outbreak(moves.join("\n"), on)
  if limit is some(days) { inputs.disease += "trace_after_infectious,{days}" }
  inputs
}

fn arrival(dog: Str, pen: Str) -> Text { "2027-01-01,{dog},outside,{pen}" }

fn visit(day: Int, dog: Str, home: Str, pen: Str) -> Text {
  date = day_text(january(day))
  "{date} 14:00,{dog},{home},{pen}\n{date} 15:00,{dog},{pen},{home}"
}

// Rex exposes Ann. Each week after that, Ann, Bo and Cy take turns to visit the next one.
fn weekly_visits(on: Int) -> Inputs {
  var moves: List<Text> = [
    arrival("Rex", "Pen 1"),
    arrival("Ann", "Pen 1"),
    arrival("Bo", "Pen 2"),
    arrival("Cy", "Pen 3"),
    "2027-01-03 09:00,Rex,Pen 1,Isolation",
  ]
  for day in 4..on by 7 {
    turn = day / 7 % 3
    moves.push(visit(day, ["Ann", "Bo", "Cy"][turn], "Pen {turn + 1}", "Pen {(turn + 1) % 3 + 1}"))
  }

  traced_outbreak(moves, on)
}

const april_15 = 105

test "weekly visits don't keep dogs in forever after one positive test" {
  expect section(report_of(weekly_visits(on: each(april_15, 380)).facts()), "RELEASE DATES") == [
    "Dog  Place      Status   Last exposure  Release",
    "Ann  Pen 1      cleared  2027-03-01     2027-03-16",
    "Bo   Pen 2      cleared  2027-03-08     2027-03-23",
    "Cy   Pen 3      cleared  2027-02-22     2027-03-09",
    "Rex  Isolation  cleared  -              2027-01-14",
  ]
}

test "a new positive doesn't revive the chains of an old one" {
  before = weekly_visits(on: april_15)
  expect what_moved(before, Inputs { ..before, tests: before.tests + "2027-04-14,Cy,positive" })
    == [
      "2 dogs have been revised since the report of 2027-04-15.",
      "New: Cy's positive test of 2027-04-14.",
      "Ann: 2027-03-16 -> 2027-04-27 (42 days later)",
      "  Because of Cy's positive test of 2027-04-14, which is new.",
      "    2027-04-14  Cy tested positive",
      "    2027-04-12  Cy exposed Ann in Pen 1",
      "Cy: 2027-03-09 -> 2027-04-25 (47 days later)",
      "  Because of Cy's positive test of 2027-04-14, which is new.",
      "    2027-04-14  Cy tested positive",
    ]
}

// Rex exposes Ann on the 12th. Bo, Cy and Di visit her on the 16th, the 17th and the 18th.
fn three_visitors(limit: Int?) -> Inputs {
  moves: List<Text> = [
    arrival("Rex", "Isolation"),
    arrival("Ann", "Pen 1"),
    arrival("Bo", "Pen 2"),
    arrival("Cy", "Pen 3"),
    arrival("Di", "Pen 4"),
    visit(12, "Ann", "Pen 1", "Isolation"),
    visit(16, "Bo", "Pen 2", "Pen 1"),
    visit(17, "Cy", "Pen 3", "Pen 1"),
    visit(18, "Di", "Pen 4", "Pen 1"),
    "2027-01-19,Di,Pen 4,outside",
  ]
  traced_outbreak(moves, on: 20, limit: limit)
}

test "an exposure on the last traced day brings the full quarantine, and a later one none" {
  expect section(report_of(three_visitors(limit: 3).facts()), "RELEASE DATES") == [
    "Dog  Place      Status       Last exposure  Release",
    "Ann  Pen 1      quarantine   2027-01-12     2027-01-27",
    "Bo   Pen 2      quarantine   2027-01-16     2027-01-31",
    "Rex  Isolation  cleared      -              2027-01-14",
    "Cy   Pen 3      not exposed  -              no quarantine",
    "Di   outside    not exposed  -              no quarantine",
  ]
}

test "changing the limit is a change of timings" {
  expect what_moved(three_visitors(limit: none), three_visitors(limit: 4))[1..]
    == ["Di: 2027-02-02 -> no quarantine", "  The disease's timings changed."]
}

// Ann lives with Bo, and may be infectious from the 11th to the 15th. Tracing ends on the 13th.
fn pen_mates() -> Inputs {
  moves = [
    arrival("Rex", "Isolation"),
    arrival("Ann", "Pen 1"),
    arrival("Bo", "Pen 1"),
    visit(8, "Ann", "Pen 1", "Isolation"),
  ]
  traced_outbreak(moves, on: 11, limit: 0)
}

test "expected contacts stop at the limit too" {
  details = section(report_of(pen_mates().facts()), "Bo: may leave on 2027-01-28")
  expect lines_under(details, "Contacts:") == [
    "2027-01-11  in Pen 1 with Ann (exposed earlier)",
    "2027-01-12 to 2027-01-13  in Pen 1 with Ann (exposed earlier) [expected]",
  ]
}

// Both tests' chains reach Ann on the 12th. Only Max's, which is longer, is traced to the 18th.
fn two_tests() -> Inputs {
  moves: List<Text> = [
    arrival("Rex", "Isolation"),
    arrival("Ann", "Pen 1"),
    arrival("Bo", "Pen 2"),
    arrival("Eve", "Pen 3"),
    arrival("Max", "Pen 4"),
    visit(8, "Eve", "Pen 3", "Pen 4"),
    "2027-01-12 09:00,Eve,Pen 3,Pen 1",
    "2027-01-12 10:00,Eve,Pen 1,Pen 3",
    visit(12, "Ann", "Pen 1", "Isolation"),
    visit(18, "Bo", "Pen 2", "Pen 1"),
  ]
  var inputs = traced_outbreak(moves, on: 22, limit: 2)
  inputs.tests += "2027-01-09,Max,positive"
  inputs
}

test "a longer chain is shown when the shorter one is past its limit" {
  text = report_of(two_tests().facts())
  heading = "The chain that sets its date:"
  expect lines_under(section(text, "Ann: may leave on 2027-01-27"), heading)
    == ["2027-01-03  Rex tested positive", "2027-01-12  Rex exposed Ann in Isolation"]
  expect lines_under(section(text, "Bo: may leave on 2027-02-02"), heading) == [
    "2027-01-09  Max tested positive",
    "2027-01-08  Max exposed Eve in Pen 4",
    "2027-01-12  Eve exposed Ann in Pen 1",
    "2027-01-18  Ann exposed Bo in Pen 1",
  ]
}

test "the dogs that the limit leaves untraced are named, unless they have left" {
  visits = weekly_visits(on: april_15)
  (inputs, names) = each(
    (visits, "Cy"),
    (Inputs { ..visits, tests: visits.tests + "2027-04-14,Cy,positive" }, "Cy"),
    (three_visitors(limit: 3), "Cy"),
    (three_visitors(limit: 2), "Bo, Cy"),
    (pen_mates(), "Bo"),
  )
  expect section(report_of(inputs.facts()), "WARNINGS")
    == ["Tracing reached its limit, so later contacts of these dogs aren't counted: {names}."]
}

test "a contact on a protected day isn't warned of" {
  (day, names) = each((17, "Bo"), (18, "Bo, Cy"))
  var inputs = three_visitors(limit: 2)
  inputs.disease += "\nprotected_before_titer,0"
  inputs.tests += "2027-01-{day},Cy,protective titer"
  expect section(report_of(inputs.facts()), "WARNINGS")
    == ["Tracing reached its limit, so later contacts of these dogs aren't counted: {names}."]
}

test "a contact that another test traces isn't warned of" {
  expect section(report_of(two_tests().facts()), "WARNINGS") == []
}

test "pen mates expose each other in a second round, which reaches a newcomer" {
  moves = """
    2026-12-20 09:00,Rex,outside,Pen 1
    2026-12-20 09:00,Ann,outside,Pen 1
    2026-12-20 09:00,Bo,outside,Pen 1
    2027-01-03 10:00,Rex,Pen 1,Isolation
    2027-01-11 09:00,Bo,Pen 1,Pen 2
    2027-01-12 09:00,Cy,outside,Pen 1
    """
  inputs =
    files_of(moves, ["2027-01-03,Rex,positive", "2027-01-09,Ann,negative"], example_disease, on: 20)
  rest = """
    WHAT MOVED
      This is the first report.

    RELEASE DATES
      Dog  Place      Status      Last exposure  Release
      Ann  Pen 1      quarantine  2027-01-10     2027-01-25
      Bo   Pen 2      quarantine  2027-01-10     2027-01-25
      Cy   Pen 1      quarantine  2027-01-17     2027-02-01
      Rex  Isolation  cleared     -              2027-01-14

    Ann: may leave on 2027-01-25
      Contacts:
        2027-01-01 to 2027-01-03  in Pen 1 with Rex (positive)
        2027-01-04 to 2027-01-10  in Pen 1 with Bo (exposed earlier)
      The chain that sets its date:
        2027-01-03  Rex tested positive
        2027-01-03  Rex exposed Bo in Pen 1
        2027-01-10  Bo exposed Ann in Pen 1

    Bo: may leave on 2027-01-25
      Contacts:
        2027-01-01 to 2027-01-03  in Pen 1 with Rex (positive)
        2027-01-04 to 2027-01-10  in Pen 1 with Ann (exposed earlier)
      The chain that sets its date:
        2027-01-03  Rex tested positive
        2027-01-03  Rex exposed Ann in Pen 1
        2027-01-10  Ann exposed Bo in Pen 1

    Cy: may leave on 2027-02-01
      Contacts:
        2027-01-12 to 2027-01-17  in Pen 1 with Ann (exposed earlier)
      The chain that sets its date:
        2027-01-03  Rex tested positive
        2027-01-03  Rex exposed Bo in Pen 1
        2027-01-10  Bo exposed Ann in Pen 1
        2027-01-17  Ann exposed Cy in Pen 1

    Rex: cleared since 2027-01-14
      Tested positive on 2027-01-03, so infectious 2027-01-01 to 2027-01-13.
    """
  expect_report(none, inputs, example_disease, rest)
}
