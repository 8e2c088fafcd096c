// Reads the printed report back, as the manager would, and compares what it says with the model.
import /src/assessment { Assessment }
import /src/calendar { day_text }
import /src/records { Name, TestResult }
import ../helpers/drawing { draw_shelter, each_shelter, with_safeguards }
import ../helpers/model { Step, horizon, steps_after }
import ../helpers/reports { lines_under, report_of, section }
import ../helpers/shelters { Illness, Shelter, dog_name, last_logged_day, spot_name }
import ../helpers/wording { expected_mark, follow_chain, read_day, release_text, safeguard_text }

// Returns the dog's status in the table, and the heading of its own section.
fn standing(shelter: Shelter, dog: Int, steps: [Step]) -> (Text, Text) {
  name = dog_name(dog)
  if model.is_flagged(shelter, dog) {
    return ("HOLD", "{name}: HOLD until its housing history is corrected")
  }

  day = model.release(shelter, dog, steps) else {
    // Judged by what the dog would get with no rows of its own.
    bare = Shelter {
      ..shelter,
      safeguards: shelter.safeguards.filter(safeguard => safeguard.dog != dog),
    }

    has_averted_exposure = bare != shelter
      and model.exposures(bare, model.meetings_of(shelter)).any(step => step.dog == dog)
    status = if has_averted_exposure { "protected" } else { "not exposed" }
    return (status, "{name}: {status}")
  }

  if day <= shelter.today { return ("cleared", "{name}: cleared since {day_text(day)}") }

  is_ill = shelter.swabs.any(swab => model.is_shed(shelter.illness, swab, dog, shelter.today))
  (if is_ill { "positive" } else { "quarantine" }, "{name}: may leave on {day_text(day)}")
}

fn details_of(shelter: Shelter, dog: Int, steps: [Step]) -> List<Text> {
  section(report_of(shelter.facts()), standing(shelter, dog, steps).1)
}

test "the table has the model's row for each dog, with the most urgent first" (seed: u64) {
  shelter = each_shelter(seed)
  steps = model.exposures(shelter, model.meetings_of(shelter))
  var rows: List<List<Text>> = [["Dog", "Place", "Status", "Last exposure", "Release"]]
  for status in ["HOLD", "positive", "quarantine", "cleared", "protected", "not exposed"] {
    for dog in shelter.dogs().filter(each => standing(shelter, each, steps).0 == status) {
      last = steps.filter(step => step.dog == dog).map(step => step.day).max()
      rows.push([
        dog_name(dog),
        spot_name(model.history_of(shelter, dog).last()?.to),
        status,
        last.map(day => "{day_text(day)}{expected_mark(shelter, day)}") else "-",
        release_text(shelter, dog, steps),
      ])
    }
  }

  printed = section(report_of(shelter.facts()), "RELEASE DATES")
  expect printed.map(cells) == rows
}

fn cells(line: Str) -> List<Text> {
  line.split_text("  ").filter(cell => not cell.is_empty()).map(cell => "{cell.trim()}")
}

fn all_but_the_table(text: Str) -> List<Text> {
  text.trim()
    .split_text("\n\n")
    .map(block => "{block}")
    .filter(block => not block.starts_with("RELEASE DATES"))
}

test "a current report is the full one without the rows and details of the dogs that have gone" (
  seeds: [u64; 2],
) {
  shelter = each_shelter(seeds[0])
  steps = model.exposures(shelter, model.meetings_of(shelter))
  gone = shelter.dogs()
    .filter(dog => spot_name(model.history_of(shelter, dog).last()?.to) == "outside")
    .filter(dog => standing(shelter, dog, steps).0 is "cleared" | "protected" | "not exposed")
    .map(dog_name)

  (facts, since) = (shelter.facts(), draw_shelter(seeds[1], percent_wrong: 15).facts())
  (full, current) = (report_of(facts, since), report_of(facts, since, only_current: true))
  expect all_but_the_table(current)
    == all_but_the_table(full).filter(block => not gone.any(name => block.starts_with("{name}: ")))

  var rows = section(full, "RELEASE DATES").map(cells).filter(row => not gone.has(row[0]))
  if gone.size == 1 { rows.push(["1 dog that has left isn't shown."]) }
  if gone.size > 1 { rows.push(["{gone.size} dogs that have left aren't shown."]) }
  expect section(current, "RELEASE DATES").map(cells) == rows
}

fn limit_warning(shelter: Shelter) -> List<Text> {
  meetings = model.meetings_of(shelter)
  steps = model.exposures(shelter, meetings)
  missed = steps
    .flat_map(step => steps_after(step, meetings, shelter.illness))
    .filter(next => not model.is_protected(shelter, next))
    .filter(next => not steps.any(step => step.dog == next.dog and step.day >= next.day))
  dogs = shelter.dogs().filter(dog => {
    missed.any(step => step.dog == dog)
      and spot_name(model.history_of(shelter, dog).last()?.to) != "outside"
  })

  if dogs.is_empty() { return [] }

  names = dogs.map(dog_name).join(", ")
  ["Tracing reached its limit, so later contacts of these dogs aren't counted: {names}."]
}

test "the warnings are just those that the model calls for" (seed: u64) {
  shelter = each_shelter(seed)
  steps = model.exposures(shelter, model.meetings_of(shelter))
  var warnings = Set<Text>()
  for swab in shelter.swabs.filter(each => not model.is_in_a_pen(shelter, each.dog, each.day)) {
    when = "on {day_text(swab.day)}, when the log has it in no pen"
    warnings.add("{dog_name(swab.dog)} tested positive {when}. Check the row.")
  }

  for dog in shelter.dogs() {
    (name, some(day)) = (dog_name(dog), model.release(shelter, dog, steps)) else continue
    if model.is_flagged(shelter, dog) {
      warnings.add(
        "{name} has a flagged history, and may have exposed dogs that the log can't show."
      )
    }

    if spot_name(model.history_of(shelter, dog).last()?.to) == "outside" and shelter.today < day {
      warnings.add("{name} has left the shelter, but should be kept apart until {day_text(day)}.")
    }
  }

  printed = section(report_of(shelter.facts()), "WARNINGS")
  expect printed.first_items(warnings.size).sorted() == warnings.keys().sorted()
  expect printed[warnings.size..] == limit_warning(shelter)
}

test "the dogs that a tight limit leaves untraced are just the model's" (seed: u64) {
  var shelter = each_shelter(seed)
  shelter.illness = Illness { ..shelter.illness, after: 0, trace: each(0, 2) }
  printed = section(report_of(shelter.facts()), "WARNINGS")
  expect printed.filter(line => line.starts_with("Tracing")) == limit_warning(shelter)
}

// Turns "A to B  in…" into a line for each of its days.
fn day_by_day(line: Str) -> List<Text> {
  (dates, some(rest)) = line.cut_text("  ") else panic("{line} has no date")
  (first, last) = dates.cut_text(" to ")
  (from, through) = (read_day(first), read_day(last else first))
  List.filled_by(through - from + 1, i => "{day_text(from + i)}  {rest}")
}

test "a dog's contacts cover each day of exposure, real or averted, once, and no other" (
  seed: u64,
) {
  shelter = each_shelter(seed)
  meetings = model.meetings_of(shelter)
  steps = model.exposures(shelter, meetings)
  (heading, listed) =
    each(("Contacts:", steps), ("Contacts that don't count:", model.averted(shelter, meetings)))
  for dog in shelter.dogs() {
    var expected = List<Text>()
    for meeting, venues in meetings {
      if meeting.dog != dog { continue }
      (giver, day) = (meeting.other, meeting.day)
      if not listed.any(step => (step.giver, step.dog, step.day) == (giver, dog, day)) { continue }
      is_positive = shelter.swabs.any(swab => model.is_shed(shelter.illness, swab, giver, day))
      why = if is_positive { "positive" } else { "exposed earlier" }
      for venue in venues {
        doubt = if venue.is_doubtful { " [housing in doubt]" } else { "" }
        who = "in {venue.pen.name} with {dog_name(giver)} ({why})"
        expected.push("{day_text(day)}  {who}{doubt}{expected_mark(shelter, day)}")
      }
    }

    contacts = lines_under(details_of(shelter, dog, steps), heading)
    expect contacts.flat_map(day_by_day).sorted() == expected.sorted()
    expect contacts.map(line => read_day(line[..10])).is_sorted()
  }
}

test "a dog's section gives each of its positive tests, and a flag just if it's held" (seed: u64) {
  shelter = each_shelter(seed)
  steps = model.exposures(shelter, model.meetings_of(shelter))
  for dog in shelter.dogs() {
    details = details_of(shelter, dog, steps)
    days = Set.of(shelter.swabs.filter(swab => swab.dog == dog).map(swab => Int(swab.day))).keys()
    expect details.filter(line => line.starts_with("Tested")) == days.sorted().map(day => {
      (first, last) =
        (day_text(day - shelter.illness.before), day_text(day + shelter.illness.after))
      span = if first == last { first } else { "{first} to {last}" }
      "Tested positive on {day_text(day)}, so infectious {span}."
    })

    expect details.any(line => line.starts_with("Gap: ") or line.starts_with("Contradiction: "))
      == model.is_flagged(shelter, dog)
  }
}

test "a dog's section says which of its rows are set aside, and which protects it" (seed: u64) {
  shelter = each_shelter(seed)
  steps = model.exposures(shelter, model.meetings_of(shelter))
  for dog in shelter.dogs().filter(each => standing(shelter, each, steps).0 != "not exposed") {
    own = Set.of(shelter.safeguards.filter(safeguard => safeguard.dog == dog))
      .keys()
      .sorted_by(safeguard => (safeguard.day, safeguard.is_titer))
    var expected = own
      .filter(safeguard => model.protected_from(shelter, safeguard) is none)
      .map(safeguard => "Its {safeguard_text(safeguard)} is set aside by a positive test.")
    starts = own.filter_map(safeguard => (try model.protected_from(shelter, safeguard), safeguard))
    if starts.min_by(start => start.0) is some((day, safeguard)) {
      expected.push("Protected from {day_text(day)}, by its {safeguard_text(safeguard)}.")
    }

    expect details_of(shelter, dog, steps)
        .filter(line => line.starts_with("Its ") or line.starts_with("Protected "))
      == expected
  }
}

test "the chain that's shown really leads from a test to the dog's date" (seed: u64) {
  shelter = each_shelter(seed)
  steps = model.exposures(shelter, model.meetings_of(shelter))
  for dog in shelter.dogs() {
    chain = lines_under(details_of(shelter, dog, steps), "The chain that sets its date:")
    if chain.is_empty() {
      expect model.release(shelter, dog, steps) == model.release(shelter, dog, steps: [])
    } else {
      expect follow_chain(shelter, chain) == (dog, model.release(shelter, dog, steps))
    }
  }
}

test "what's said of housing a dog alone is what the model gives once it is" (seed: u64) {
  shelter = each_shelter(seed)
  meetings = model.meetings_of(shelter)
  steps = model.exposures(shelter, meetings)
  for dog in shelter.dogs() {
    advice = details_of(shelter, dog, steps).filter(line => line.starts_with("Expected"))
    if model.is_flagged(shelter, dog)
        or not steps.any(step => step.dog == dog and step.day > shelter.today) {
      expect advice == []
      continue
    }

    var apart = copy meetings
    apart.retain((each, _) => each.day <= shelter.today or (each.dog != dog and each.other != dog))
    date = model.release(shelter, dog, model.exposures(shelter, apart))
    outcome = date.map(day => "its date is {day_text(day)}") else "it needs no quarantine"
    expect advice == [
      "Expected contacts assume that nobody is moved. If it's housed alone from today, {outcome}.",
    ]
  }
}

// This doesn't use the rule for the advice, but tries a titer on each day to come.
test "a titer is suggested just where one would end the quarantine, with its last day" (seed: u64) {
  var shelter = with_safeguards(draw_shelter(seed, percent_wrong: each(0, 15)), seed)
  shelter.today = last_logged_day
  meetings = model.meetings_of(shelter)
  steps = model.exposures(shelter, meetings)
  for dog in shelter.dogs() {
    var expected = List<Text>()
    if standing(shelter, dog, steps).0 == "quarantine"
        and not shelter.swabs.any(swab => swab.dog == dog) {
      for day in shelter.today..horizon {
        var facts = shelter.facts()
        facts.results.push(TestResult {
          line: 0,
          day,
          dog: Name(dog_name(dog)),
          finding: :protective(:titer),
        })

        found = Assessment(facts)
        id = found.find(Name(dog_name(dog))) else panic("it's in the files")
        if found.status(id) is :protected | :cleared {
          expected = ["A protective titer taken by {day_text(day)} would end its quarantine."]
        }
      }
    }

    expect details_of(shelter, dog, steps).filter(line => line.starts_with("A protective"))
      == expected
  }
}
