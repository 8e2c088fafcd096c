// Lays out the report.
import unicode
import ./assessment { Assessment, Outcome }
import ./calendar { Day, day_text, days_text }
import ./changes { Change, Changes }
import ./contacts { DogId }
import ./disease { Timings }
import ./explain { chain_lines, contact_lines, flag_text, protection_lines }
import ./exposure { Link, find_cut_off, is_cut_off }
import ./release { is_kept_through, release_if_separated, titer_deadline }
import ./spelling { LookAlike }

// `changes` is none for a first report. They're all given, even for dogs that `only_current` leaves
// out, since no later report would show them.
pub fn render(found: Assessment, changes: Changes?, only_current: Bool = false) -> Text {
  dogs = shown_dogs(found, only_current)
  left_out = found.names.size - dogs.size
  links = links_by_dog(found)

  var text = "Kennel exposure report for {day_text(found.today)}\n"
  text.add(section("TIMINGS", timing_lines(found.timings)))
  text.add(section("WARNINGS", warnings(found)))
  text.add(section("WHAT MOVED", changes.map(changes_lines) else ["This is the first report."]))
  text.add(section("RELEASE DATES", table_lines(found, dogs, links) + left_out_lines(left_out)))
  for dog in dogs {
    text.add(section("{found.name(dog)}: {verdict(found, dog)}", details(found, dog, links[dog])))
  }

  text
}

// The dogs that get a row and their details, with the most urgent first.
fn shown_dogs(found: Assessment, only_current: Bool) -> List<DogId> {
  claim every dog, housing in found.housings {
    result.has(dog)
      == not (only_current
        and housing.place is :outside
        and housing.flags.is_empty()
        and not is_kept_through(found.releases[dog], found.today))
  }

  // The harm: no dog is hidden while it has a day of infection or of quarantine left.
  claim every test in found.positives {
    if test.day + found.timings.after_positive >= found.today { result.has(test.dog) }
  }

  spec wait = max(found.timings.quarantine, found.timings.through_exposure)
  claim every link in found.links {
    if link.exposure.day + wait >= found.today { result.has(link.exposure.dog) }
  }

  dogs =
    List.filled_by(found.names.size, dog => DogId(dog)).sorted_by(dog => Int(found.status(dog)))
  dogs.filter(dog => not only_current or is_current(found, dog))
}

pub proof fn current_dogs_keep_their_order(found: Assessment) {
  spec current = shown_dogs(found, only_current: true)
  claim current == shown_dogs(found, only_current: false).filter(dog => current.has(dog))
}

// Leaving out a flagged dog would quietly clear it.
fn is_current(found: Assessment, dog: DogId) -> Bool {
  found.housings[dog].place is not :outside
    or found.is_flagged(dog)
    or (found.releases[dog] is some(due) and due.day > found.today)
}

fn links_by_dog(found: Assessment) -> List<List<Link>> {
  claim result.size == found.names.size
  claim every dog, own in result { own == found.links.filter(link => link.exposure.dog == dog) }

  var links = List.filled(found.names.size, List<Link>())
  for at, link in found.links {
    invariant every dog, own in links {
      own == found.links[..at].filter(each => each.exposure.dog == dog)
    }

    links[link.exposure.dog].push(link)
  }

  links
}

// A section with no lines is left out.
fn section(title: Str, lines: [Text]) -> Text {
  if lines.is_empty() { return "" }
  "\n{title}\n{indented(lines).join("\n")}\n"
}

fn indented(lines: [Text]) -> List<Text> { lines.map(line => "  {line}") }

fn days(count: Int) -> Text { count.with_noun("day", "days") }

fn timing_lines(timings: Timings) -> List<Text> {
  (before, after) = (days(timings.before_positive), days(timings.after_positive))
  (from, through) = (timings.from_exposure, timings.through_exposure)
  traced = days(timings.trace_after_infectious)
  var lines: List<Text> = [
    "A dog is infectious from {before} before a positive test to {after} after it.",
    "It may be infectious from day {from} to day {through} after an exposure.",
    "Quarantine runs for {days(timings.quarantine)} after the last exposure.",
    "A positive test is traced for {traced} after the dog's last infectious day.",
  ]
  if timings.after_vaccination is some(count) {
    lines.push("A vaccination protects a dog from {days(count)} after it.")
  }

  if timings.before_titer is some(count) {
    lines.push("A protective titer protects a dog from {days(count)} before it.")
  }

  if timings.quarantine < through {
    lines.push(
      "Quarantine would end while a dog may be infectious, so it's kept for {days(through)}."
    )
  }

  lines
}

fn warnings(found: Assessment) -> List<Text> {
  var lines = List<Text>()
  for positive in found.positives {
    if not found.housings[positive.dog].is_in_a_pen_on(positive.day) {
      (name, day) = (found.name(positive.dog), day_text(positive.day))
      lines.push("{name} tested positive on {day}, when the log has it in no pen. Check the row.")
    }
  }

  for dog, release in found.releases {
    due = release else continue
    name = found.name(dog)
    if found.is_flagged(dog) {
      lines.push("{name} has a flagged history, and may have exposed dogs that the log can't show.")
    }

    if found.housings[dog].place is :outside and found.today < due.day {
      lines.push("{name} has left the shelter, but should be kept apart until {day_text(due.day)}.")
    }
  }

  untraced = untraced_dogs(found)
  if not untraced.is_empty() {
    names = untraced.map(dog => found.name(dog)).join(", ")
    lines.push(
      "Tracing reached its limit, so later contacts of these dogs aren't counted: {names}."
    )
  }

  lines + found.look_alikes.map(spelling_warning)
}

fn spelling_warning(pair: LookAlike) -> Text {
  pens = [pair.first, pair.later].map(mention => "{mention.pen} (line {mention.line})")
  "{pens.join(" and ")} count as different pens. Check the spelling."
}

fn untraced_dogs(found: Assessment) -> List<DogId> {
  claim every dog, housing in found.housings {
    result.has(dog)
      == (housing.place is not :outside
        and is_cut_off(found.contacts, found.protections, found.timings, found.links, dog))
  }

  cut_off = find_cut_off(found.contacts, found.protections, found.timings, found.links)
  cut_off.keys().filter(dog => found.housings[dog].place is not :outside).sorted()
}

fn changes_lines(changes: Changes) -> List<Text> {
  count = changes.dogs.size.with_noun("dog has", "dogs have")
  since = "since the report of {day_text(changes.since)}."
  var lines: List<Text> = [
    if changes.dogs.is_empty() {
      "No release date has moved {since}"
    } else {
      "{count} been revised {since}"
    },
  ]
  lines.extend(changes.news)
  for change in changes.dogs {
    lines.push(
      "{change.dog}: {outcome_text(change.before)} -> {outcome_text(change.after)}{shift(change)}"
    )
    lines.append(indented(change.reasons + indented(change.chain)))
  }

  lines
}

fn shift(change: Change) -> Text {
  (some(before), some(after)) = (change.before.release, change.after.release) else return ""
  if after == before { return "" }
  " ({days((after - before).abs())} {if after > before { "later" } else { "earlier" }})"
}

fn table_lines(found: Assessment, dogs: [DogId], links: [List<Link>]) -> List<Text> {
  var rows: List<List<Text>> = [["Dog", "Place", "Status", "Last exposure", "Release"]]
  for dog in dogs {
    rows.push([
      found.name(dog),
      found.housings[dog].place.text(),
      found.status(dog).text,
      last_exposure(links[dog]).map(day => exposure_text(day, found.today)) else "-",
      release_text(found, dog),
    ])
  }

  unicode.format_table(rows, []).lines().map(line => "{line}")
}

fn left_out_lines(count: Int) -> List<Text> {
  if count == 0 { return [] }
  ["{count.with_noun("dog that has left isn't", "dogs that have left aren't")} shown."]
}

fn last_exposure(links: [Link]) -> Day? {
  claim every link in links { result is some(last) and link.exposure.day <= last }
  claim if result is some(last) { links.any(link => link.exposure.day == last) }

  links.map(link => link.exposure.day).max()
}

fn exposure_text(day: Day, today: Day) -> Text {
  if day > today { "{day_text(day)} [expected]" } else { day_text(day) }
}

fn release_text(found: Assessment, dog: DogId) -> Text { outcome_text(found.outcome(dog)) }

fn outcome_text(outcome: Outcome) -> Text {
  date = outcome.release.map(day_text)
  if not outcome.is_flagged { return date else "no quarantine" }
  date.map(earliest => "on hold, {earliest} or later") else "on hold"
}

fn verdict(found: Assessment, dog: DogId) -> Text {
  match found.status(dog) {
    :held => "HOLD until its housing history is corrected"
    :positive | :quarantined => "may leave on {release_text(found, dog)}"
    :cleared => "cleared since {release_text(found, dog)}"
    :protected => "protected"
    :not_exposed => "not exposed"
  }
}

// `links` are the dog's own.
fn details(found: Assessment, dog: DogId, links: [Link]) -> List<Text> {
  status = found.status(dog)
  if status is :not_exposed { return [] }

  var lines = found.housings[dog].flags.map(flag_text)
  tests = found.positives.filter(positive => positive.dog == dog).map(positive => positive.day)
  for day in tests {
    infectious = days_text(found.timings.infectious_around(day))
    lines.push("Tested positive on {day_text(day)}, so infectious {infectious}.")
  }

  lines.append(protection_lines(found.protections[dog]))
  if not links.is_empty() {
    lines.push("Contacts:")
    lines.append(indented(contact_lines(found, dog, links.map(link => link.exposure))))
  }

  if found.averted.get(dog) is some(averted) {
    lines.push("Contacts that don't count:")
    lines.append(indented(contact_lines(found, dog, averted)))
  }

  if found.releases[dog] is some(release) and release.cause is :exposed(_) {
    lines.push("The chain that sets its date:")
    lines.append(indented(chain_lines(found, release.cause)))
  }

  if not found.is_flagged(dog) and links.any(link => link.exposure.day > found.today) {
    lines.push(if_separated(found, tests, links))
  }

  if status is :quarantined
      and tests.is_empty()
      and titer_deadline(found.timings, links, found.today) is some(day) {
    lines.push("A protective titer taken by {day_text(day)} would end its quarantine.")
  }

  lines
}

// Says what could be gained by preventing the exposures that haven't happened yet.
fn if_separated(found: Assessment, tests: [Day], links: [Link]) -> Text {
  date = release_if_separated(found.timings, tests, links, found.today)
  outcome = date.map(day => "its date is {day_text(day)}") else "it needs no quarantine"
  "Expected contacts assume that nobody is moved. If it's housed alone from today, {outcome}."
}
