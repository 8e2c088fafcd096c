// Reads the printed report back, as the manager would, and compares what it says with the model.
import ./assessment { Assessment }
import ./calendar { Day, When, day_text }
import ./cases { Case, dog_name, draw_case, each_case, spot_name }
import ./model {
  Illness, Meeting, Record, Step, Swab, dog_count, horizon, last_logged_day, steps_after,
}
import ./records { Name, TestResult }
import ./tests/helpers/reports { lines_under, report_of, section }

fn read_day(text: Str) -> Day { (When.parse(text) else panic("{text} isn't a date")).day }

fn read_dog(text: Str) -> Int {
  List.filled_by(dog_count, dog_name).find_where(name => name == text)
    else panic("{text} isn't a dog")
}

fn expected_mark(case: Case, day: Day) -> Str {
  if day > case.today { " [expected]" } else { "" }
}

pub fn release_text(case: Case, dog: Int, steps: [Step]) -> Text {
  date = case.release(dog, steps).map(day_text)
  if not case.dogs().has(dog) or not case.is_flagged(dog) { return date else "no quarantine" }
  if date is some(earliest) { "on hold, {earliest} or later" } else { "on hold" }
}

// Returns the dog's status in the table, and the heading of its own section.
fn standing(case: Case, dog: Int, steps: [Step]) -> (Text, Text) {
  name = dog_name(dog)
  if case.is_flagged(dog) {
    return ("HOLD", "{name}: HOLD until its housing history is corrected")
  }

  day = case.release(dog, steps) else {
    // Judged by what the dog would get with no rows of its own.
    bare = Case { ..case, records: case.records.filter(record => record.dog != dog) }
    is_spared = bare != case and bare.steps(case.meetings()).any(step => step.dog == dog)
    status = if is_spared { "protected" } else { "not exposed" }
    return (status, "{name}: {status}")
  }

  if day <= case.today { return ("cleared", "{name}: cleared since {day_text(day)}") }

  is_ill = case.swabs.any(swab => case.illness.is_shed(swab, dog, case.today))
  (if is_ill { "positive" } else { "quarantine" }, "{name}: may leave on {day_text(day)}")
}

fn details_of(case: Case, dog: Int, steps: [Step]) -> List<Text> {
  section(report_of(case.inputs().facts()), standing(case, dog, steps).1)
}

test "the table has the model's row for each dog, with the most urgent first" (seed: u64) {
  case = each_case(seed)
  steps = case.steps(case.meetings())
  var rows: List<List<Text>> = [["Dog", "Place", "Status", "Last exposure", "Release"]]
  for status in ["HOLD", "positive", "quarantine", "cleared", "protected", "not exposed"] {
    for dog in case.dogs().filter(each => standing(case, each, steps).0 == status) {
      last = steps.filter(step => step.dog == dog).map(step => step.day).max()
      rows.push([
        dog_name(dog),
        spot_name(case.history(dog).last()?.to),
        status,
        last.map(day => "{day_text(day)}{expected_mark(case, day)}") else "-",
        release_text(case, dog, steps),
      ])
    }
  }

  printed = section(report_of(case.inputs().facts()), "RELEASE DATES")
  expect printed.map(cells) == rows
}

fn cells(line: Str) -> List<Text> {
  line.split_text("  ").filter(cell => not cell.is_empty()).map(cell => "{cell.trim()}")
}

fn all_but_the_table(text: Str) -> List<Text> {
  text.trim()
    .split_text("\n\n")
    .map(block => "{block}")
    .filter(block => not block.starts_with("RELEASE DATES"))
}

test "a current report is the full one without the rows and details of the dogs that have gone" (
  seeds: [u64; 2],
) {
  case = each_case(seeds[0])
  steps = case.steps(case.meetings())
  gone = case.dogs()
    .filter(dog => spot_name(case.history(dog).last()?.to) == "outside")
    .filter(dog => standing(case, dog, steps).0 is "cleared" | "protected" | "not exposed")
    .map(dog_name)

  (facts, since) = (case.inputs().facts(), draw_case(seeds[1], percent_wrong: 15).inputs().facts())
  (full, current) = (report_of(facts, since), report_of(facts, since, only_current: true))
  expect all_but_the_table(current)
    == all_but_the_table(full).filter(block => not gone.any(name => block.starts_with("{name}: ")))

  var rows = section(full, "RELEASE DATES").map(cells).filter(row => not gone.has(row[0]))
  if gone.size == 1 { rows.push(["1 dog that has left isn't shown."]) }
  if gone.size > 1 { rows.push(["{gone.size} dogs that have left aren't shown."]) }
  expect section(current, "RELEASE DATES").map(cells) == rows
}

fn limit_warning(case: Case) -> List<Text> {
  meetings = case.meetings()
  steps = case.steps(meetings)
  missed = steps
    .flat_map(step => steps_after(step, meetings, case.illness))
    .filter(next => not next.is_blocked(case.shields()))
    .filter(next => not steps.any(step => step.dog == next.dog and step.day >= next.day))
  dogs = case.dogs().filter(dog => {
    missed.any(step => step.dog == dog) and spot_name(case.history(dog).last()?.to) != "outside"
  })

  if dogs.is_empty() { return [] }

  names = dogs.map(dog_name).join(", ")
  ["Tracing reached its limit, so later contacts of these dogs aren't counted: {names}."]
}

test "the warnings are just those that the model calls for" (seed: u64) {
  case = each_case(seed)
  steps = case.steps(case.meetings())
  var warnings = Set<Text>()
  for swab in case.swabs.filter(each => not case.is_in_a_pen(each.dog, each.day)) {
    when = "on {day_text(swab.day)}, when the log has it in no pen"
    warnings.add("{dog_name(swab.dog)} tested positive {when}. Check the row.")
  }

  for dog in case.dogs() {
    (name, some(day)) = (dog_name(dog), case.release(dog, steps)) else continue
    if case.is_flagged(dog) {
      warnings.add(
        "{name} has a flagged history, and may have exposed dogs that the log can't show."
      )
    }

    if spot_name(case.history(dog).last()?.to) == "outside" and case.today < day {
      warnings.add("{name} has left the shelter, but should be kept apart until {day_text(day)}.")
    }
  }

  printed = section(report_of(case.inputs().facts()), "WARNINGS")
  expect printed.first_items(warnings.size).sorted() == warnings.keys().sorted()
  expect printed[warnings.size..] == limit_warning(case)
}

test "the dogs that a tight limit leaves untraced are just the model's" (seed: u64) {
  var case = each_case(seed)
  case.illness = Illness { ..case.illness, after: 0, trace: each(0, 2) }
  printed = section(report_of(case.inputs().facts()), "WARNINGS")
  expect printed.filter(line => line.starts_with("Tracing")) == limit_warning(case)
}

// Turns "A to B  in…" into a line for each of its days.
fn day_by_day(line: Str) -> List<Text> {
  (dates, some(rest)) = line.cut_text("  ") else panic("{line} has no date")
  (first, last) = dates.cut_text(" to ")
  (from, through) = (read_day(first), read_day(last else first))
  List.filled_by(through - from + 1, i => "{day_text(from + i)}  {rest}")
}

test "a dog's contacts cover each day of exposure, real or averted, once, and no other" (
  seed: u64,
) {
  case = each_case(seed)
  meetings = case.meetings()
  steps = case.steps(meetings)
  (heading, listed) =
    each(("Contacts:", steps), ("Contacts that don't count:", case.averted(meetings)))
  for dog in case.dogs() {
    var expected = List<Text>()
    for meeting, venues in meetings {
      if meeting.dog != dog { continue }
      (giver, day) = (meeting.other, meeting.day)
      if not listed.any(step => (step.giver, step.dog, step.day) == (giver, dog, day)) { continue }
      is_positive = case.swabs.any(swab => case.illness.is_shed(swab, giver, day))
      why = if is_positive { "positive" } else { "exposed earlier" }
      for venue in venues {
        doubt = if venue.is_doubtful { " [housing in doubt]" } else { "" }
        who = "in {venue.pen.name} with {dog_name(giver)} ({why})"
        expected.push("{day_text(day)}  {who}{doubt}{expected_mark(case, day)}")
      }
    }

    contacts = lines_under(details_of(case, dog, steps), heading)
    expect contacts.flat_map(day_by_day).sorted() == expected.sorted()
    expect contacts.map(line => read_day(line[..10])).is_sorted()
  }
}

test "a dog's section gives each of its positive tests, and a flag just if it's held" (seed: u64) {
  case = each_case(seed)
  steps = case.steps(case.meetings())
  for dog in case.dogs() {
    details = details_of(case, dog, steps)
    days = Set.of(case.swabs.filter(swab => swab.dog == dog).map(swab => Int(swab.day))).keys()
    expect details.filter(line => line.starts_with("Tested")) == days.sorted().map(day => {
      (first, last) = (day_text(day - case.illness.before), day_text(day + case.illness.after))
      span = if first == last { first } else { "{first} to {last}" }
      "Tested positive on {day_text(day)}, so infectious {span}."
    })

    expect details.any(line => line.starts_with("Gap: ") or line.starts_with("Contradiction: "))
      == case.is_flagged(dog)
  }
}

test "a dog's section says which of its rows are set aside, and which protects it" (seed: u64) {
  case = each_case(seed)
  steps = case.steps(case.meetings())
  for dog in case.dogs().filter(each => standing(case, each, steps).0 != "not exposed") {
    own = Set.of(case.records.filter(record => record.dog == dog))
      .keys()
      .sorted_by(record => (record.day, record.is_titer))
    var expected = own
      .filter(record => record.start(case.swabs, case.illness) is none)
      .map(record => "Its {record_text(record)} is set aside by a positive test.")
    starts = own.filter_map(record => (try record.start(case.swabs, case.illness), record))
    if starts.min_by(start => start.0) is some((day, record)) {
      expected.push("Protected from {day_text(day)}, by its {record_text(record)}.")
    }

    expect details_of(case, dog, steps)
        .filter(line => line.starts_with("Its ") or line.starts_with("Protected "))
      == expected
  }
}

pub fn record_text(record: Record) -> Text {
  "{if record.is_titer { "protective titer" } else { "vaccination" }} of {day_text(record.day)}"
}

// Follows a printed chain from its test, and returns the dog that it ends at and the date that it
// sets.
pub fn follow_chain(case: Case, lines: [Text]) -> (Int, Day?) {
  [date, name, "tested", "positive"] = lines[0].words().list() else panic("{lines[0]} is no test")
  swab = Swab { dog: read_dog(name), day: read_day(date) }
  expect case.swabs.has(swab)

  meetings = case.meetings()
  steps = case.steps(meetings)
  var holder = Int(swab.dog), release = swab.day + case.illness.after + 1
  var infectious = (swab.day - case.illness.before, swab.day + case.illness.after)
  for line in lines[1..] {
    words = line.words().list()
    (day, dog, pen) = (read_day(words[0]), read_dog(words[3]), words[5])
    expect infectious.0 <= day <= infectious.1 and day <= case.illness.limit(swab)
    expect steps.any(step => (step.giver, step.dog, step.day) == (holder, dog, day))

    // The contact that's named is only a doubtful one if there's no other.
    venues = meetings[Meeting { dog: holder, other: dog, day }]
    is_doubtful = venues.all(each => each.is_doubtful)
    expect venues.any(each => each.pen.name == pen and each.is_doubtful == is_doubtful)
    notes = "{if is_doubtful { " [housing in doubt]" } else { "" }}{expected_mark(case, day)}"
    expect line == "{day_text(day)}  {dog_name(holder)} exposed {dog_name(dog)} in {pen}{notes}"

    infectious = (day + case.illness.from(), day + case.illness.through())
    (holder, release) = (dog, max(day + case.illness.quarantine, infectious.1) + 1)
  }

  (holder, release)
}

test "the chain that's shown really leads from a test to the dog's date" (seed: u64) {
  case = each_case(seed)
  steps = case.steps(case.meetings())
  for dog in case.dogs() {
    chain = lines_under(details_of(case, dog, steps), "The chain that sets its date:")
    if chain.is_empty() {
      expect case.release(dog, steps) == case.release(dog, steps: [])
    } else {
      expect follow_chain(case, chain) == (dog, case.release(dog, steps))
    }
  }
}

test "what's said of housing a dog alone is what the model gives once it is" (seed: u64) {
  case = each_case(seed)
  meetings = case.meetings()
  steps = case.steps(meetings)
  for dog in case.dogs() {
    advice = details_of(case, dog, steps).filter(line => line.starts_with("Expected"))
    if case.is_flagged(dog) or not steps.any(step => step.dog == dog and step.day > case.today) {
      expect advice == []
      continue
    }

    var apart = copy meetings
    apart.retain((each, _) => each.day <= case.today or (each.dog != dog and each.other != dog))
    date = case.release(dog, case.steps(apart))
    outcome = date.map(day => "its date is {day_text(day)}") else "it needs no quarantine"
    expect advice == [
      "Expected contacts assume that nobody is moved. If it's housed alone from today, {outcome}.",
    ]
  }
}

// This doesn't use the rule for the advice, but tries a titer on each day to come.
test "a titer is suggested just where one would end the quarantine, with its last day" (seed: u64) {
  var case = draw_case(seed, percent_wrong: each(0, 15)).with_records(seed)
  case.today = last_logged_day
  meetings = case.meetings()
  steps = case.steps(meetings)
  for dog in case.dogs() {
    var expected = List<Text>()
    if standing(case, dog, steps).0 == "quarantine"
        and not case.swabs.any(swab => swab.dog == dog) {
      for day in case.today..horizon {
        var facts = case.inputs().facts()
        facts.results.push(TestResult {
          line: 0,
          day,
          dog: Name(dog_name(dog)),
          finding: :protective(:titer),
        })

        found = Assessment(facts)
        id = found.find(Name(dog_name(dog))) else panic("it's in the files")
        if found.status(id) is :protected | :cleared {
          expected = ["A protective titer taken by {day_text(day)} would end its quarantine."]
        }
      }
    }

    expect details_of(case, dog, steps).filter(line => line.starts_with("A protective")) == expected
  }
}
