// Finds which release dates have moved since an earlier report, and why.
//
// Several files can change between two reports. To blame the right one, the old facts are turned
// into the new ones a part at a time, and a dog is given a reason at each step that moves it.
import ./assessment { Assessment, Facts, Outcome }
import ./calendar { Day, day_text }
import ./disease { Timings }
import ./explain { chain_lines, cover_text, origin }
import ./exposure { Exposure, Positive }
import ./housing { in_time_order }
import ./protection { Cover }
import ./records { Move, Name }
import ./release { Release }

// `chain` is the one that sets the new date.
pub data Change {
  dog: Text,
  before: Outcome,
  after: Outcome,
  reasons: List<Text>,
  chain: List<Text>,
}

// `news` has the positive results that were added or withdrawn, even if they moved nothing.
pub data Changes { since: Day, news: List<Text>, dogs: List<Change> }

// The report's date goes with the moves, or it would prolong a doubt that they have corrected.
type Step = new_timings | new_housing | new_results

pub fn compare(old_facts: Facts, facts: Facts, latest: Assessment) -> Changes {
  proved require latest == Assessment(facts)

  // Just the revised dogs are listed, each with both of its outcomes and a reason.
  claim result.dogs.size == revised_dogs(Assessment(old_facts), latest).size
  claim every i, name in revised_dogs(Assessment(old_facts), latest) {
    result.dogs[i].dog == name.text
      and result.dogs[i].before == outcome(Assessment(old_facts), name)
      and result.dogs[i].after == outcome(latest, name)
      and not result.dogs[i].reasons.is_empty()
  }

  earliest = Assessment(old_facts)
  dogs = revised_dogs(earliest, latest)
  reasons = find_reasons(dogs, old_facts, facts, earliest, latest)

  Changes {
    since: old_facts.today,
    news: positives_only_in(latest, earliest).map(test => "New: {test}.")
      + positives_only_in(earliest, latest).map(test => "Withdrawn: {test}."),
    dogs: List.filled_by(dogs.size, i => Change {
      dog: dogs[i].text,
      before: outcome(earliest, dogs[i]),
      after: outcome(latest, dogs[i]),
      reasons: reasons[i],
      chain: release_of(latest, dogs[i]).map(release => chain_lines(latest, release.cause)) else [],
    }),
  }
}

// Returns the dogs whose date or hold has moved, including any that are gone from the files.
fn revised_dogs(earliest: Assessment, latest: Assessment) -> List<Name> {
  claim every name in result { outcome(earliest, name) != outcome(latest, name) }
  claim every name in latest.names {
    if outcome(earliest, name) != outcome(latest, name) { result.has(name) }
  }

  claim every name in earliest.names {
    if latest.find(name) is none and outcome(earliest, name) != Outcome {} { result.has(name) }
  }

  (latest.names + earliest.names.filter(name => latest.find(name) is none)).filter(
    name => outcome(earliest, name) != outcome(latest, name)
  )
}

// Returns the reasons for each of `dogs`, whose outcomes have changed.
fn find_reasons(
  dogs: [Name],
  old_facts: Facts,
  facts: Facts,
  earliest: Assessment,
  latest: Assessment,
) -> List<List<Text>> {
  proved require earliest == Assessment(old_facts) and latest == Assessment(facts)
  proved require every name in dogs { outcome(earliest, name) != outcome(latest, name) }
  claim result.size == dogs.size and every reasons in result { not reasons.is_empty() }

  if dogs.is_empty() { return [] }
  edits = move_edits(old_facts.moves, facts.moves)

  var reasons = List.filled(dogs.size, List<Text>())
  var facts_so_far = old_facts, before = earliest
  for done, step in Step.all {
    invariant if facts_so_far == facts { before == latest }
    invariant done < 3 or facts_so_far == facts

    // A dog has no reason only while no step has moved it, and by the last step each has moved.
    invariant every i, name in dogs {
      not reasons[i].is_empty() or outcome(before, name) == outcome(earliest, name)
    }

    next_facts = with_step(facts_so_far, step, facts)
    if next_facts == facts_so_far { continue }

    after = if next_facts == facts { latest } else { Assessment(next_facts) }
    for i, name in dogs {
      invariant every j, each in dogs {
        not reasons[j].is_empty()
          or outcome(if j < i { after } else { before }, each) == outcome(earliest, each)
      }

      if outcome(before, name) == outcome(after, name) { continue }
      reasons[i].append(match step {
        :new_timings => ["The disease's timings changed."]
        :new_housing => housing_reasons(before, after, name, edits)
        :new_results => result_reasons(before, after, name)
      })
    }

    (facts_so_far, before) = (next_facts, after)
  }

  reasons
}

fn with_step(facts: Facts, step: Step, target: Facts) -> Facts {
  match step {
    :new_timings => Facts {
      ..facts,
      // A timing that's been dropped is still needed until its rows are withdrawn.
      timings: Timings {
        ..target.timings,
        after_vaccination: target.timings.after_vaccination else facts.timings.after_vaccination,
        before_titer: target.timings.before_titer else facts.timings.before_titer,
      },
    }
    :new_housing => Facts { ..facts, moves: target.moves, today: target.today }
    :new_results => target  // This is the last step, so it drops those timings too.
  }
}

fn release_of(found: Assessment, name: Name) -> Release? { found.releases[try found.find(name)] }

fn outcome(found: Assessment, name: Name) -> Outcome {
  claim every dog, known in found.names {
    if known.key == name.key {
      result.release == found.releases[dog]?.day
        and result.is_flagged == (found.housings[dog].flags.size > 0)
    }
  }

  claim if every known in found.names { known.key != name.key } { result == Outcome {} }

  dog = found.find(name) else return Outcome {}
  found.outcome(dog)
}

fn test_text(found: Assessment, positive: Positive) -> Text {
  "{found.name(positive.dog)}'s positive test of {day_text(positive.day)}"
}

fn positives_only_in(found: Assessment, other: Assessment) -> List<Text> {
  known = Set.of(other.positives)
  found.positives.filter_map(positive => {
    if other.find(found.names[positive.dog]) is some(dog)
        and known.has(Positive { ..positive, dog }) {
      return none
    }

    test_text(found, positive)
  })
}

// The report's date only matters to a doubt that no later move has ended.
fn date_reason(was: Day, now: Day) -> Text {
  if now > was { return "A housing history has stayed in doubt for longer." }
  "This report is for an earlier day, when a housing history had been in doubt for less time."
}

// When only the results differ, the chain that sets the later of a dog's two dates is missing from
// the other report. The reasons are the rows that make it so.
fn result_reasons(before: Assessment, after: Assessment, name: Name) -> List<Text> {
  claim not result.is_empty()

  (was, now) = (release_of(before, name), release_of(after, name))
  reasons = if now is some(release) and is_later(release, was) {
    differences(after, before, release).map(each => row_reason(each.row, is_new: each.is_added))
  } else if was is some(release) and is_later(release, now) {
    differences(before, after, release).map(each => row_reason(each.row, is_new: not each.is_added))
  } else {
    return ["A result was added or withdrawn for this dog, which isn't in the move log."]
  }

  if reasons.is_empty() { ["The results changed."] } else { reasons }
}

fn row_reason(row: Str, is_new: Bool) -> Text {
  if is_new { "Because of {row}, which is new." } else { "Because {row} was withdrawn." }
}

// A row that's added or removed in going from `other` to `found`.
data Difference { row: Text, is_added: Bool }

// Why `other` lacks the chain behind this release of `found`: it doesn't have the chain's test, or
// it protects one of the chain's dogs.
fn differences(found: Assessment, other: Assessment, release: Release) -> List<Difference> {
  (positive, chain) = origin(found, release.cause)
  var rows = Set<Difference>()
  if not has_test(other, found.names[positive.dog], positive.day) {
    rows.add(Difference { row: test_text(found, positive), is_added: true })
  }

  for step in chain {
    dog = other.find(found.names[step.dog]) else panic("both have the same moves")
    for cover in other.protections[dog].covers {
      if cover.from is some(day) and day <= step.day {
        rows.extend(why_unprotected(found, step, cover))
      }
    }
  }

  rows.into_list()
}

// `cover` would have stopped the exposure. Either `found` doesn't have its row, or it has a
// positive test that sets the row aside or delays it.
fn why_unprotected(found: Assessment, step: Exposure, cover: Cover) -> List<Difference> {
  own = found.protections[step.dog].covers
  if not own.any(each => each.safeguard == cover.safeguard and each.day == cover.day) {
    return [Difference { row: "{found.name(step.dog)}'s {cover_text(cover)}", is_added: false }]
  }

  found.positives
    .filter(
      test => test.dog == step.dog
        and found.timings.infectious_around(test.day).last >= min(cover.day, step.day)
    )
    .map(test => Difference { row: test_text(found, test), is_added: true })
}

fn has_test(found: Assessment, name: Name, day: Day) -> Bool {
  found.find(name) is some(dog) and found.positives.has(Positive { dog, day })
}

fn is_later(release: Release, other: Release?) -> Bool {
  if other is some(known) { release.day > known.day } else { true }
}

// Names the changed rows of the dog, and of the dogs on its old and new chains. A chain depends
// only on where its own dogs were, so a date can't move unless one of those has a changed row,
// or a doubt that runs to the date of both reports.
fn housing_reasons(
  before: Assessment,
  after: Assessment,
  name: Name,
  edits: Map<Text, List<Text>>,
) -> List<Text> {
  claim not result.is_empty()

  dogs = Map.of([name] + givers(before, name) + givers(after, name), dog => (dog.key, dog))
  var reasons = dogs.keys().flat_map(key => edits.get(key) else [])
  if before.today != after.today
      and dogs.any((_, dog) => is_in_doubt(before, dog) and is_in_doubt(after, dog)) {
    reasons.push(date_reason(before.today, after.today))
  }

  if reasons.is_empty() { ["The move log changed."] } else { reasons }
}

fn is_in_doubt(found: Assessment, name: Name) -> Bool {
  found.find(name) is some(dog) and found.housings[dog].is_in_doubt_at_end_of(found.today)
}

fn givers(found: Assessment, name: Name) -> List<Name> {
  release = release_of(found, name) else return []
  origin(found, release.cause).1.map(step => found.names[step.giver])
}

// Describes each row that was added to the log or removed from it, and each day whose moves are in
// another order, under its dog's key.
fn move_edits(old_moves: [Move], moves: [Move]) -> Map<Text, List<Text>> {
  var surplus = Map<(Text, Text), Int>()
  for move in old_moves {
    surplus.get_or_insert((move.dog.key, move_text(move)), 0) -= 1
  }

  for move in moves {
    surplus.get_or_insert((move.dog.key, move_text(move)), 0) += 1
  }

  var edits = Map<Text, List<Text>>()
  for (dog, move), count in surplus {
    if count == 0 { continue }
    verb = if count > 0 { "added" } else { "removed" }
    edits.get_or_insert(dog, []).push("A move was {verb}: {move}.")
  }

  old_days = kept_moves_by_day(old_moves, surplus)
  for (dog, day), logged in kept_moves_by_day(moves, surplus) {
    if logged.size > 1 and old_days.get((dog, day)) is some(was) and is_reordered(was, logged) {
      reason = "{logged[0].dog.text}'s moves of {day_text(day)} were put in another order."
      edits.get_or_insert(dog, []).push(reason)
    }
  }

  edits
}

// The moves that are in both logs, by dog and day.
fn kept_moves_by_day(
  moves: [Move],
  surplus: Map<(Text, Text), Int>,
) -> Map<(Text, Day), List<Move>> {
  moves
    .filter(move => surplus[(move.dog.key, move_text(move))] == 0)
    .group_by(move => (move.dog.key, move.when.day))
}

fn is_reordered(old_moves: [Move], moves: [Move]) -> Bool {
  in_time_order(old_moves).map(move_text) != in_time_order(moves).map(move_text)
}

fn move_text(move: Move) -> Text {
  "{move.dog.text} from {move.from.text()} to {move.to.text()} on {move.when.text()}"
}
