// Reads the printed report back, as the manager would, and compares what it says with the model.
import /src/assessment { Assessment }
import /src/calendar { day_text }
import /src/records { Name, TestResult }
import ../helpers/drawing { draw_case, each_case, with_records }
import ../helpers/model { Step, horizon, steps_after }
import ../helpers/reports { lines_under, report_of, section }
import ../helpers/shelters { Case, Illness, dog_name, last_logged_day, spot_name }
import ../helpers/wording { expected_mark, follow_chain, read_day, record_text, release_text }

// Returns the dog's status in the table, and the heading of its own section.
fn standing(case: Case, dog: Int, steps: [Step]) -> (Text, Text) {
  name = dog_name(dog)
  if model.is_flagged(case, dog) {
    return ("HOLD", "{name}: HOLD until its housing history is corrected")
  }

  day = model.release(case, dog, steps) else {
    // Judged by what the dog would get with no rows of its own.
    bare = Case { ..case, records: case.records.filter(record => record.dog != dog) }
    is_spared =
      bare != case and model.exposures(bare, model.meetings_of(case)).any(step => step.dog == dog)
    status = if is_spared { "protected" } else { "not exposed" }
    return (status, "{name}: {status}")
  }

  if day <= case.today { return ("cleared", "{name}: cleared since {day_text(day)}") }

  is_ill = case.swabs.any(swab => model.is_shed(case.illness, swab, dog, case.today))
  (if is_ill { "positive" } else { "quarantine" }, "{name}: may leave on {day_text(day)}")
}

fn details_of(case: Case, dog: Int, steps: [Step]) -> List<Text> {
  section(report_of(case.facts()), standing(case, dog, steps).1)
}

test "the table has the model's row for each dog, with the most urgent first" (seed: u64) {
  case = each_case(seed)
  steps = model.exposures(case, model.meetings_of(case))
  var rows: List<List<Text>> = [["Dog", "Place", "Status", "Last exposure", "Release"]]
  for status in ["HOLD", "positive", "quarantine", "cleared", "protected", "not exposed"] {
    for dog in case.dogs().filter(each => standing(case, each, steps).0 == status) {
      last = steps.filter(step => step.dog == dog).map(step => step.day).max()
      rows.push([
        dog_name(dog),
        spot_name(model.history_of(case, dog).last()?.to),
        status,
        last.map(day => "{day_text(day)}{expected_mark(case, day)}") else "-",
        release_text(case, dog, steps),
      ])
    }
  }

  printed = section(report_of(case.facts()), "RELEASE DATES")
  expect printed.map(cells) == rows
}

fn cells(line: Str) -> List<Text> {
  line.split_text("  ").filter(cell => not cell.is_empty()).map(cell => "{cell.trim()}")
}

fn all_but_the_table(text: Str) -> List<Text> {
  text.trim()
    .split_text("\n\n")
    .map(block => "{block}")
    .filter(block => not block.starts_with("RELEASE DATES"))
}

test "a current report is the full one without the rows and details of the dogs that have gone" (
  seeds: [u64; 2],
) {
  case = each_case(seeds[0])
  steps = model.exposures(case, model.meetings_of(case))
  gone = case.dogs()
    .filter(dog => spot_name(model.history_of(case, dog).last()?.to) == "outside")
    .filter(dog => standing(case, dog, steps).0 is "cleared" | "protected" | "not exposed")
    .map(dog_name)

  (facts, since) = (case.facts(), draw_case(seeds[1], percent_wrong: 15).facts())
  (full, current) = (report_of(facts, since), report_of(facts, since, only_current: true))
  expect all_but_the_table(current)
    == all_but_the_table(full).filter(block => not gone.any(name => block.starts_with("{name}: ")))

  var rows = section(full, "RELEASE DATES").map(cells).filter(row => not gone.has(row[0]))
  if gone.size == 1 { rows.push(["1 dog that has left isn't shown."]) }
  if gone.size > 1 { rows.push(["{gone.size} dogs that have left aren't shown."]) }
  expect section(current, "RELEASE DATES").map(cells) == rows
}

fn limit_warning(case: Case) -> List<Text> {
  meetings = model.meetings_of(case)
  steps = model.exposures(case, meetings)
  missed = steps
    .flat_map(step => steps_after(step, meetings, case.illness))
    .filter(next => not model.is_protected(case, next))
    .filter(next => not steps.any(step => step.dog == next.dog and step.day >= next.day))
  dogs = case.dogs().filter(dog => {
    missed.any(step => step.dog == dog)
      and spot_name(model.history_of(case, dog).last()?.to) != "outside"
  })

  if dogs.is_empty() { return [] }

  names = dogs.map(dog_name).join(", ")
  ["Tracing reached its limit, so later contacts of these dogs aren't counted: {names}."]
}

test "the warnings are just those that the model calls for" (seed: u64) {
  case = each_case(seed)
  steps = model.exposures(case, model.meetings_of(case))
  var warnings = Set<Text>()
  for swab in case.swabs.filter(each => not model.is_in_a_pen(case, each.dog, each.day)) {
    when = "on {day_text(swab.day)}, when the log has it in no pen"
    warnings.add("{dog_name(swab.dog)} tested positive {when}. Check the row.")
  }

  for dog in case.dogs() {
    (name, some(day)) = (dog_name(dog), model.release(case, dog, steps)) else continue
    if model.is_flagged(case, dog) {
      warnings.add(
        "{name} has a flagged history, and may have exposed dogs that the log can't show."
      )
    }

    if spot_name(model.history_of(case, dog).last()?.to) == "outside" and case.today < day {
      warnings.add("{name} has left the shelter, but should be kept apart until {day_text(day)}.")
    }
  }

  printed = section(report_of(case.facts()), "WARNINGS")
  expect printed.first_items(warnings.size).sorted() == warnings.keys().sorted()
  expect printed[warnings.size..] == limit_warning(case)
}

test "the dogs that a tight limit leaves untraced are just the model's" (seed: u64) {
  var case = each_case(seed)
  case.illness = Illness { ..case.illness, after: 0, trace: each(0, 2) }
  printed = section(report_of(case.facts()), "WARNINGS")
  expect printed.filter(line => line.starts_with("Tracing")) == limit_warning(case)
}

// Turns "A to B  in…" into a line for each of its days.
fn day_by_day(line: Str) -> List<Text> {
  (dates, some(rest)) = line.cut_text("  ") else panic("{line} has no date")
  (first, last) = dates.cut_text(" to ")
  (from, through) = (read_day(first), read_day(last else first))
  List.filled_by(through - from + 1, i => "{day_text(from + i)}  {rest}")
}

test "a dog's contacts cover each day of exposure, real or averted, once, and no other" (
  seed: u64,
) {
  case = each_case(seed)
  meetings = model.meetings_of(case)
  steps = model.exposures(case, meetings)
  (heading, listed) =
    each(("Contacts:", steps), ("Contacts that don't count:", model.averted(case, meetings)))
  for dog in case.dogs() {
    var expected = List<Text>()
    for meeting, venues in meetings {
      if meeting.dog != dog { continue }
      (giver, day) = (meeting.other, meeting.day)
      if not listed.any(step => (step.giver, step.dog, step.day) == (giver, dog, day)) { continue }
      is_positive = case.swabs.any(swab => model.is_shed(case.illness, swab, giver, day))
      why = if is_positive { "positive" } else { "exposed earlier" }
      for venue in venues {
        doubt = if venue.is_doubtful { " [housing in doubt]" } else { "" }
        who = "in {venue.pen.name} with {dog_name(giver)} ({why})"
        expected.push("{day_text(day)}  {who}{doubt}{expected_mark(case, day)}")
      }
    }

    contacts = lines_under(details_of(case, dog, steps), heading)
    expect contacts.flat_map(day_by_day).sorted() == expected.sorted()
    expect contacts.map(line => read_day(line[..10])).is_sorted()
  }
}

test "a dog's section gives each of its positive tests, and a flag just if it's held" (seed: u64) {
  case = each_case(seed)
  steps = model.exposures(case, model.meetings_of(case))
  for dog in case.dogs() {
    details = details_of(case, dog, steps)
    days = Set.of(case.swabs.filter(swab => swab.dog == dog).map(swab => Int(swab.day))).keys()
    expect details.filter(line => line.starts_with("Tested")) == days.sorted().map(day => {
      (first, last) = (day_text(day - case.illness.before), day_text(day + case.illness.after))
      span = if first == last { first } else { "{first} to {last}" }
      "Tested positive on {day_text(day)}, so infectious {span}."
    })

    expect details.any(line => line.starts_with("Gap: ") or line.starts_with("Contradiction: "))
      == model.is_flagged(case, dog)
  }
}

test "a dog's section says which of its rows are set aside, and which protects it" (seed: u64) {
  case = each_case(seed)
  steps = model.exposures(case, model.meetings_of(case))
  for dog in case.dogs().filter(each => standing(case, each, steps).0 != "not exposed") {
    own = Set.of(case.records.filter(record => record.dog == dog))
      .keys()
      .sorted_by(record => (record.day, record.is_titer))
    var expected = own
      .filter(record => model.protected_from(case, record) is none)
      .map(record => "Its {record_text(record)} is set aside by a positive test.")
    starts = own.filter_map(record => (try model.protected_from(case, record), record))
    if starts.min_by(start => start.0) is some((day, record)) {
      expected.push("Protected from {day_text(day)}, by its {record_text(record)}.")
    }

    expect details_of(case, dog, steps)
        .filter(line => line.starts_with("Its ") or line.starts_with("Protected "))
      == expected
  }
}

test "the chain that's shown really leads from a test to the dog's date" (seed: u64) {
  case = each_case(seed)
  steps = model.exposures(case, model.meetings_of(case))
  for dog in case.dogs() {
    chain = lines_under(details_of(case, dog, steps), "The chain that sets its date:")
    if chain.is_empty() {
      expect model.release(case, dog, steps) == model.release(case, dog, steps: [])
    } else {
      expect follow_chain(case, chain) == (dog, model.release(case, dog, steps))
    }
  }
}

test "what's said of housing a dog alone is what the model gives once it is" (seed: u64) {
  case = each_case(seed)
  meetings = model.meetings_of(case)
  steps = model.exposures(case, meetings)
  for dog in case.dogs() {
    advice = details_of(case, dog, steps).filter(line => line.starts_with("Expected"))
    if model.is_flagged(case, dog)
        or not steps.any(step => step.dog == dog and step.day > case.today) {
      expect advice == []
      continue
    }

    var apart = copy meetings
    apart.retain((each, _) => each.day <= case.today or (each.dog != dog and each.other != dog))
    date = model.release(case, dog, model.exposures(case, apart))
    outcome = date.map(day => "its date is {day_text(day)}") else "it needs no quarantine"
    expect advice == [
      "Expected contacts assume that nobody is moved. If it's housed alone from today, {outcome}.",
    ]
  }
}

// This doesn't use the rule for the advice, but tries a titer on each day to come.
test "a titer is suggested just where one would end the quarantine, with its last day" (seed: u64) {
  var case = with_records(draw_case(seed, percent_wrong: each(0, 15)), seed)
  case.today = last_logged_day
  meetings = model.meetings_of(case)
  steps = model.exposures(case, meetings)
  for dog in case.dogs() {
    var expected = List<Text>()
    if standing(case, dog, steps).0 == "quarantine"
        and not case.swabs.any(swab => swab.dog == dog) {
      for day in case.today..horizon {
        var facts = case.facts()
        facts.results.push(TestResult {
          line: 0,
          day,
          dog: Name(dog_name(dog)),
          finding: :protective(:titer),
        })

        found = Assessment(facts)
        id = found.find(Name(dog_name(dog))) else panic("it's in the files")
        if found.status(id) is :protected | :cleared {
          expected = ["A protective titer taken by {day_text(day)} would end its quarantine."]
        }
      }
    }

    expect details_of(case, dog, steps).filter(line => line.starts_with("A protective")) == expected
  }
}
