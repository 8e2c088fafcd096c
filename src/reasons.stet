// Says why a dog's date or hold has moved.
//
// Several files can change between two reports. To blame the right one, the old facts are turned
// into the new ones a part at a time, and a dog is given a reason at each step that moves it.
import ./assessment { Assessment, Facts }
import ./calendar { Day }
import ./disease { Timings }
import ./edits { TestEdits, move_edits, test_edits }
import ./explain { chain_behind, safeguard_text, test_text }
import ./exposure { Exposure, Positive }
import ./protection { SafeguardRow }
import ./records { Name }
import ./release { Release }

// The report's date goes with the moves, or it would prolong a doubt that they have corrected.
type Step = new_timings | new_housing | new_results

// Returns the reasons for each of `dogs`, whose outcomes have changed.
pub fn find_reasons(
  dogs: [Name],
  old_facts: Facts,
  facts: Facts,
  earliest: Assessment,
  latest: Assessment,
) -> List<List<Text>> {
  proved require earliest == Assessment(old_facts) and latest == Assessment(facts)
  proved require every name in dogs { earliest.outcome_of(name) != latest.outcome_of(name) }
  claim result.size == dogs.size and every reasons in result { not reasons.is_empty() }

  if dogs.is_empty() { return [] }
  edits = move_edits(old_facts.moves, facts.moves)

  var reasons = List.filled(dogs.size, List<Text>())
  var facts_so_far = old_facts, before = earliest
  for done, step in Step.all {
    invariant if facts_so_far == facts { before == latest }
    invariant done < 3 or facts_so_far == facts

    // A dog has no reason only while no step has moved it, and by the last step each has moved.
    invariant every i, name in dogs {
      not reasons[i].is_empty() or before.outcome_of(name) == earliest.outcome_of(name)
    }

    next_facts = with_step(facts_so_far, step, facts)
    if next_facts == facts_so_far { continue }

    after = if next_facts == facts { latest } else { Assessment(next_facts) }
    tests = test_edits(before, after)
    for i, name in dogs {
      invariant every j, each in dogs {
        not reasons[j].is_empty()
          or (if j < i { after } else { before }).outcome_of(each) == earliest.outcome_of(each)
      }

      if before.outcome_of(name) == after.outcome_of(name) { continue }
      reasons[i].append(match step {
        :new_timings => ["The disease's timings changed."]
        :new_housing => housing_reasons(before, after, name, edits)
        :new_results => result_reasons(before, after, name, tests)
      })
    }

    (facts_so_far, before) = (next_facts, after)
  }

  reasons
}

fn with_step(facts: Facts, step: Step, target: Facts) -> Facts {
  match step {
    :new_timings => Facts {
      ..facts,
      // A timing that's been dropped is still needed until its rows are withdrawn.
      timings: Timings {
        ..target.timings,
        after_vaccination: target.timings.after_vaccination else facts.timings.after_vaccination,
        before_titer: target.timings.before_titer else facts.timings.before_titer,
      },
    }
    :new_housing => Facts { ..facts, moves: target.moves, today: target.today }
    :new_results => target  // This is the last step, so it drops those timings too.
  }
}

// When only the results differ, the chain that sets the later of a dog's two dates is missing from
// the other report. The reasons are the rows that make it so.
fn result_reasons(
  before: Assessment,
  after: Assessment,
  name: Name,
  tests: TestEdits,
) -> List<Text> {
  claim not result.is_empty()

  (was, now) = (before.release_of(name), after.release_of(name))
  reasons = if now is some(release) and is_later(release, was) {
    differences(after, before, tests.added, release)
      .map(each => row_reason(each.row, is_new: each.is_added))
  } else if was is some(release) and is_later(release, now) {
    differences(before, after, tests.withdrawn, release)
      .map(each => row_reason(each.row, is_new: not each.is_added))
  } else {
    return ["A result was added or withdrawn for this dog, which isn't in the move log."]
  }

  // No files are known to give this. Results can only break a chain by its test or by protection,
  // and `differences` names both. That's tested but not proved, and a change must have a reason.
  if reasons.is_empty() { ["The results changed."] } else { reasons }
}

fn row_reason(row: Str, is_new: Bool) -> Text {
  if is_new { "Because of {row}, which is new." } else { "Because {row} was withdrawn." }
}

// A row that's added or removed in going from `other` to `found`.
data Difference { row: Text, is_added: Bool }

// Why `other` lacks the chain behind this release of `found`: it doesn't have the chain's test, or
// it protects one of the chain's dogs.
fn differences(
  found: Assessment,
  other: Assessment,
  only_in_found: Set<Positive>,
  release: Release,
) -> List<Difference> {
  (positive, chain) = chain_behind(found, release.cause)
  var blamed = Set<Difference>()
  if only_in_found.has(positive) {
    blamed.add(Difference { row: test_text(found, positive), is_added: true })
  }

  for step in chain {
    dog = other.find(found.names[step.dog]) else panic("both have the same moves")
    for row in other.protections[dog].rows {
      if row.from is some(day) and day <= step.day {
        blamed.extend(why_unprotected(found, step, row))
      }
    }
  }

  blamed.into_list()
}

// `row` would have stopped the exposure. Either `found` doesn't have it, or it has a positive test
// that sets the row aside or delays it.
fn why_unprotected(found: Assessment, step: Exposure, row: SafeguardRow) -> List<Difference> {
  own = found.protections[step.dog].rows
  if not own.any(each => each.safeguard == row.safeguard and each.day == row.day) {
    return [Difference { row: "{found.name(step.dog)}'s {safeguard_text(row)}", is_added: false }]
  }

  found.positives
    .filter(
      test => test.dog == step.dog
        and found.timings.infectious_around(test.day).last >= min(row.day, step.day)
    )
    .map(test => Difference { row: test_text(found, test), is_added: true })
}

fn is_later(release: Release, other: Release?) -> Bool {
  if other is some(known) { release.day > known.day } else { true }
}

// Names the changed rows of the dog, and of the dogs on its old and new chains. A chain depends
// only on where its own dogs were, so a date can't move unless one of those has a changed row,
// or a doubt that runs to the date of both reports.
fn housing_reasons(
  before: Assessment,
  after: Assessment,
  name: Name,
  edits: Map<Text, List<Text>>,
) -> List<Text> {
  claim not result.is_empty()

  dogs = Map.of([name] + givers(before, name) + givers(after, name), dog => (dog.key, dog))
  var reasons = dogs.keys().flat_map(key => edits.get(key) else [])
  if before.today != after.today
      and dogs.any((_, dog) => is_in_doubt(before, dog) and is_in_doubt(after, dog)) {
    reasons.push(date_reason(before.today, after.today))
  }

  // The only edit that's known to give this is one that leaves a move's wording as it was, such as
  // from "A to B" to "C" in place of from "A" to "B to C". `move_edits` takes those for one move.
  if reasons.is_empty() { ["The move log changed."] } else { reasons }
}

fn is_in_doubt(found: Assessment, name: Name) -> Bool {
  found.find(name) is some(dog) and found.housings[dog].is_in_doubt_at_end_of(found.today)
}

fn givers(found: Assessment, name: Name) -> List<Name> {
  release = found.release_of(name) else return []
  chain_behind(found, release.cause).1.map(step => found.names[step.giver])
}

// The report's date only matters to a doubt that no later move has ended.
fn date_reason(was: Day, now: Day) -> Text {
  if now > was { return "A housing history has stayed in doubt for longer." }
  "This report is for an earlier day, when a housing history had been in doubt for less time."
}
