// Puts into words the flags, protection, contacts and chains behind a dog's release date.
import ./assessment { Assessment }
import ./calendar { Day, Span, day_text, days_text }
import ./contacts { DogId }
import ./exposure { Cause, Exposure, Positive, chain_to }
import ./flags { Flag }
import ./protection { Protection, SafeguardRow }
import ./records { Move }

pub fn flag_text(flag: Flag) -> Text {
  match flag {
    :no_moves => "Gap: it has a test result, but isn't in the move log. Is its name misspelled?"
    :no_arrival(first) => "Gap: its first move is from {first.from.text()} {source(first)}, with no arrival from outside."
    :broken(earlier, later) => {
      kind = if earlier.to is :unknown or later.from is :unknown { "Gap" } else { "Contradiction" }
      "{kind}: it went to {earlier.to.text()} {source(earlier)}, "
        + "but next came from {later.from.text()} {source(later)}."
    }
    :lost(last) => "Gap: its last move is to an unknown place {source(last)}."
  }
}

fn source(move: Move) -> Text { "({day_text(move.when.day)}, line {move.line})" }

pub fn test_text(found: Assessment, positive: Positive) -> Text {
  "{found.name(positive.dog)}'s positive test of {day_text(positive.day)}"
}

pub fn safeguard_text(row: SafeguardRow) -> Text { "{row.safeguard.text} of {day_text(row.day)}" }

pub fn protection_lines(protection: Protection) -> List<Text> {
  var lines = protection.rows
    .filter(row => row.from is none)
    .map(row => "Its {safeguard_text(row)} is set aside by a positive test.")
  if protection.from is some(day) {
    first = protection.rows.first_where(row => row.from == day)
      else panic("protection starts on a day that one of its rows gives")
    lines.push("Protected from {day_text(day)}, by its {safeguard_text(first)}.")
  }

  lines
}

// Returns the positive test that the cause goes back to, and the exposures that lead from it.
pub fn chain_behind(found: Assessment, cause: Cause) -> (Positive, List<Exposure>) {
  match cause {
    :tested(positive) => (positive, [])
    :exposed(position) => chain_to(found.links, position)
  }
}

// Returns a line for the test, and one for each exposure after it.
pub fn chain_lines(found: Assessment, cause: Cause) -> List<Text> {
  (positive, chain) = chain_behind(found, cause)
  var lines: List<Text> = ["{day_text(positive.day)}  {found.name(positive.dog)} tested positive"]
  for step in chain {
    contact = found.contacts[step.dog]
        .filter(each => each.companion == step.giver and each.days.has(step.day))
        .min_by(each => each.is_doubtful)
      else panic("every exposure comes from a contact")
    who = "{found.name(step.giver)} exposed {found.name(step.dog)}"
    notes = remarks(contact.is_doubtful, step.day > found.today)
    lines.push("{day_text(step.day)}  {who} in {contact.pen}{notes}")
  }

  lines
}

// Days of exposure go on one line if they're consecutive and have all of this in common.
data Occasion { giver: DogId, is_positive: Bool, pen: Text, is_doubtful: Bool, is_expected: Bool }

// Lists every contact behind these exposures of the dog, in order of date.
pub fn contact_lines(found: Assessment, dog: DogId, exposures: [Exposure]) -> List<Text> {
  var days_by_giver = Map<DogId, Set<Day>>()
  for exposure in exposures {
    days_by_giver.get_or_insert(exposure.giver, Set()).add(exposure.day)
  }

  var occasions = Map<Occasion, List<Day>>()
  for contact in found.contacts[dog] {
    for day in days_by_giver.get(contact.companion) else continue {
      if not contact.days.has(day) { continue }
      occasion = Occasion {
        giver: contact.companion,
        is_positive: is_positive_on(found, contact.companion, day),
        pen: contact.pen,
        is_doubtful: contact.is_doubtful,
        is_expected: day > found.today,
      }

      occasions.get_or_insert(occasion, []).push(day)
    }
  }

  var lines = List<(Day, Text)>()
  for occasion, days in occasions {
    for run in runs_of(days) { lines.push((run.first, contact_line(found, occasion, run))) }
  }

  lines.sorted().map(line => line.1)
}

// Whether the dog is infectious by a test of its own.
fn is_positive_on(found: Assessment, dog: DogId, day: Day) -> Bool {
  found.positives.any(
    test => test.dog == dog and found.timings.infectious_around(test.day).has(day)
  )
}

fn contact_line(found: Assessment, occasion: Occasion, days: Span) -> Text {
  why = if occasion.is_positive { "positive" } else { "exposed earlier" }
  notes = remarks(occasion.is_doubtful, occasion.is_expected)
  "{days_text(days)}  in {occasion.pen} with {found.name(occasion.giver)} ({why}){notes}"
}

fn runs_of(days: [Day]) -> List<Span> {
  claim every day: Day { result.any(run => run.has(day)) == days.has(day) }

  var runs = List<Span>()
  in_order = days.sorted()
  for at, day in in_order {
    invariant if runs.last() is some(run) {
      at > 0 and run.first <= run.last and run.last == in_order[at - 1]
    }

    invariant every each: Day { runs.any(run => run.has(each)) == in_order[..at].has(each) }

    if runs.last() is some(run) and day <= run.last + 1 {
      runs[runs.size - 1].last = day
    } else {
      runs.push(Span { first: day, last: day })
    }
  }

  runs
}

fn remarks(is_doubtful: Bool, is_expected: Bool) -> Text {
  var notes = ""
  if is_doubtful { notes.add(" [housing in doubt]") }
  if is_expected { notes.add(" [expected]") }
  notes
}
