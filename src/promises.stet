// The promises that the manager relies on, stated from the rows of her files to the release dates.
part of assessment

// No positive row is overlooked, for the dog itself or for an unprotected one in its pen.
pub proof fn every_positive_row_counts(
  facts: Facts,
  found: Assessment,
  row: TestResult,
  dog: DogId,
  other: DogId,
  day: Day,
) {
  require found == Assessment(facts), facts.results.has(row), row.is_positive()
  require dog < found.names.size, found.names[dog].key == row.dog.key
  require -facts.timings.before_positive <= day - row.day <= facts.timings.after_positive
  claim is_kept_through(found.releases[dog], day)
  claim if shared_pen(found.housings, dog, other, day)
      and not is_protected_by(facts, found.names[other].key, day) {
    is_kept_through(found.releases[other], day + facts.timings.quarantine)
  }

  positive = Positive { dog, day: row.day }
  prove found.positives.has(positive)
  if shared_pen(found.housings, dog, other, day) and not found.protections[other].has(day) {
    exposure.companion_is_exposed(
      found.contacts, found.protections, found.positives, found.timings, found.links, positive,
      other, day,
    )
  }
}

// Whatever the log says, no date is later than an exposure on the last traced day of the latest
// positive test would give.
pub proof fn quarantine_always_ends(facts: Facts, found: Assessment, latest: Day, dog: DogId) {
  require found == Assessment(facts), dog < found.names.size
  require every row in facts.results {
    if row.is_positive() { row.day <= latest }
  }

  claim if found.releases[dog] is some(due) {
    due.day
      <= latest
        + facts.timings.after_positive
        + facts.timings.trace_after_infectious
        + max(facts.timings.quarantine, facts.timings.through_exposure)
        + 1
  }

  if found.releases[dog] is some(due) and due.cause is :exposed(at) {
    exposure.exposure_is_limited(
      found.contacts, found.protections, found.positives, found.timings, found.links, at,
    )
  }
}

spec fn is_in_pen_after(housing: Housing, pen: Str, day: Day) -> Bool {
  any stay in housing.stays { stay.pen.key == pen and lasts_beyond(stay, day) }
}

// After this day the dog has no move, no positive test and no stay that's in doubt.
spec fn is_quiet_after(facts: Facts, name: Name, housing: Housing, day: Day) -> Bool {
  every move in facts.moves {
    if move.dog.key == name.key { move.when.day <= day }
  }
    and every row in facts.results {
      if row.is_positive() and row.dog.key == name.key { row.day <= day }
    }
    and every stay in housing.stays { not (stay.is_doubtful and lasts_beyond(stay, day)) }
}

// Dogs that stay together get out, whatever goes on in other pens and however late the report is.
pub proof fn quiet_pen_gets_out(facts: Facts, found: Assessment, pen: Text, last: Day, dog: DogId) {
  require found == Assessment(facts)
  require every id, housing in found.housings {
    if is_in_pen_after(housing, pen, last) { is_quiet_after(facts, found.names[id], housing, last) }
  }

  require dog < found.names.size, is_in_pen_after(found.housings[dog], pen, last)
  claim if found.releases[dog] is some(due) {
    due.day
      <= last
        + max(facts.timings.after_positive, facts.timings.through_exposure)
        + facts.timings.through_exposure
        + max(facts.timings.quarantine, facts.timings.through_exposure)
        + 1
  }

  group = found.housings.map(housing => is_in_pen_after(housing, pen, last))
  prove every id, housing in found.housings {
    if group[id] { stays_put(housing.stays, housing.place, last) }
  } by {
    quiet_dog_stays_put(facts, found.names[id], housing, last)
  }

  pen_is_closed(found.contacts, found.housings, group, pen, last)

  exposure.exposure_dies_out(
    found.contacts, found.protections, found.positives, found.timings, found.links, group, last,
  )
}

proof fn quiet_dog_stays_put(facts: Facts, name: Name, housing: Housing, last: Day) {
  require housing == Housing(facts.moves.filter(move => move.dog.key == name.key), facts.today)
  require is_quiet_after(facts, name, housing, last)
  claim stays_put(housing.stays, housing.place, last)

  // This is what Housing.new asks for, to promise that the dog stays put.
  prove every move in facts.moves.filter(each => each.dog.key == name.key) { move.when.day <= last }
}

proof fn pen_is_closed(
  contacts: [List<Contact>],
  housings: [Housing],
  group: [Bool],
  pen: Text,
  last: Day,
) {
  require match_stays(contacts, housings), group.size == housings.size
  require every id, housing in housings { group[id] == is_in_pen_after(housing, pen, last) }
  require every id, housing in housings {
    if group[id] {
      stays_put(housing.stays, housing.place, last)
        and every stay in housing.stays { not (stay.is_doubtful and lasts_beyond(stay, last)) }
    }
  }

  claim exposure.is_closed_group(contacts, group, last)

  prove every id, housing in housings {
    every stay in housing.stays {
      if group[id] and lasts_beyond(stay, last) {
        stay.pen.key == pen
          and stay.seconds.first < (last + 1) * 86_400
          and stay.seconds.last == Int.max_value()
      }
    }
  }

  prove every dog: Int, other: Int, day: Day {
    if day > last
        and shared_pen(housings, other, dog, day)
        and (exposure.is_in(group, dog) or exposure.is_in(group, other)) {
      exposure.is_in(group, other)
        and exposure.is_in(group, dog)
        and day * 86_400 <= Int.max_value()
    }
  }

  prove every dog: Int, other: Int, day: Day {
    if day > last
        and day * 86_400 <= Int.max_value()
        and dog != other
        and exposure.is_in(group, dog)
        and exposure.is_in(group, other) {
      shared_pen(housings, dog, other, day)
    }
  }
}

// Whether the results have this row, on whatever line.
spec fn has_row(results: [TestResult], row: TestResult) -> Bool {
  any each in results {
    each.dog.key == row.dog.key and each.day == row.day and each.finding == row.finding
  }
}

// New positive and negative results, on any dates and for any dogs, bring no dog's date forward
// and lift no hold.
pub proof fn new_results_free_no_dog(
  old_facts: Facts,
  facts: Facts,
  before: Assessment,
  after: Assessment,
  dog: DogId,
) {
  require facts == Facts { ..old_facts, results: facts.results }
  require every row in old_facts.results { has_row(facts.results, row) }
  require every row in facts.results {
    if row.finding is :protective(_) { has_row(old_facts.results, row) }
  }

  require before == Assessment(old_facts), after == Assessment(facts), dog < before.names.size
  claim after.find(before.names[dog]) is some(id)
    and after.housings[id] == before.housings[dog]
    and if before.releases[dog] is some(due) { is_kept_through(after.releases[id], due.day - 1) }

  prove is_in_files(old_facts, before.names[dog].key)

  date_is_kept(old_facts, facts, before, after, dog)
}

// New vaccinations and titers, on any dates and for any dogs, make no date later, and give no dog a
// date that had none.
pub proof fn protection_delays_no_dog(
  old_facts: Facts,
  facts: Facts,
  before: Assessment,
  after: Assessment,
  dog: DogId,
) {
  require facts == Facts { ..old_facts, results: facts.results }
  require every row in old_facts.results { has_row(facts.results, row) }
  require every row in facts.results {
    row.finding is :protective(_) or has_row(old_facts.results, row)
  }

  require before == Assessment(old_facts), after == Assessment(facts), dog < after.names.size
  claim if after.releases[dog] is some(due) {
    before.find(after.names[dog]) is some(id) and is_kept_through(before.releases[id], due.day - 1)
  }

  date_is_kept(facts, old_facts, after, before, dog)
}

// Take any chain that would count if no dog were protected. Unless one of its dogs is protected on
// the day that it's reached, each of its exposures does count.
pub proof fn only_protection_removes_exposure(
  facts: Facts,
  found: Assessment,
  chain: [Link],
  at: Size,
) {
  require found == Assessment(facts), at < chain.size
  require is_founded(found.contacts, [], found.positives, facts.timings, chain)
  require every link in chain {
    link.exposure.dog < found.names.size
      and not is_protected_by(facts, found.names[link.exposure.dog].key, link.exposure.day)
  }

  claim any link in found.links { link.exposure == chain[at].exposure }

  ids = List.filled_by(found.names.size, dog => DogId(dog))
  exposure.exposure_is_kept(
    found.contacts, found.protections, found.positives, chain, found.contacts, found.protections,
    found.positives, found.links, facts.timings, ids, at,
  )
}

// `results` has every positive row of `earlier`, and no vaccination or titer that it lacks.
spec fn is_no_safer(results: [TestResult], earlier: [TestResult]) -> Bool {
  every row in earlier {
    if row.finding is :positive { has_row(results, row) }
  }
    and every row in results {
      if row.finding is :protective(_) { has_row(earlier, row) }
    }
}

proof fn protection_only_shrinks(old_facts: Facts, facts: Facts, key: Text, day: Day) {
  require facts.timings == old_facts.timings, is_no_safer(facts.results, old_facts.results)
  claim if is_protected_by(facts, key, day) { is_protected_by(old_facts, key, day) }
}

// More positive tests and less protection bring no date forward.
proof fn date_is_kept(
  old_facts: Facts,
  facts: Facts,
  before: Assessment,
  after: Assessment,
  dog: DogId,
) {
  require facts == Facts { ..old_facts, results: facts.results }
  require is_no_safer(facts.results, old_facts.results)
  require before == Assessment(old_facts), after == Assessment(facts), dog < before.names.size
  claim if before.releases[dog] is some(due) {
    after.find(before.names[dog]) is some(id) and is_kept_through(after.releases[id], due.day - 1)
  }

  // A dog that's only in one file of results renumbers the others.
  ids = List.filled_by(
    before.names.size,
    id => DogId(new_id(after.names, before.names[id].key, id)),
  )
  prove every id, housing in before.housings {
    if ids[id] < after.names.size {
      after.housings[ids[id]] == housing
    } else {
      housing.stays.is_empty()
    }
  } by {
    housing_is_kept(old_facts, facts, before, after, id)
  }

  same_stays_same_contacts(before.contacts, before.housings, after.contacts, after.housings, ids)
  prove every positive in before.positives {
    positive.dog < ids.size and after.positives.has(Positive { ..positive, dog: ids[positive.dog] })
  } by {
    key = before.names[positive.dog].key
    prove tested_positive(old_facts.results, key, positive.day)
    prove is_named(after.names, key)
  }

  prove every id in 0..ids.size, day: Day {
    if after.protections.get(ids[id]) is some(protection) and protection.has(day) {
      before.protections[id].has(day)
    }
  } by {
    protection_only_shrinks(old_facts, facts, before.names[id].key, day)
  }

  prove if ids[dog] < after.names.size { after.find(before.names[dog]) == ids[dog] }

  if before.releases[dog] is some(due) and due.cause is :exposed(at) {
    exposure.exposure_is_kept(
      before.contacts, before.protections, before.positives, before.links, after.contacts,
      after.protections, after.positives, after.links, facts.timings, ids, at,
    )
  }
}

proof fn housing_is_kept(
  old_facts: Facts,
  facts: Facts,
  before: Assessment,
  after: Assessment,
  dog: DogId,
) {
  require facts == Facts { ..old_facts, results: facts.results }
  require before == Assessment(old_facts), after == Assessment(facts), dog < before.names.size
  claim every id, name in after.names {
    if name.key == before.names[dog].key { after.housings[id] == before.housings[dog] }
  }

  claim is_named(after.names, before.names[dog].key) or before.housings[dog].stays.is_empty()

  key = before.names[dog].key
  if not is_named(after.names, key) {
    prove not is_in_files(facts, key)
    prove old_facts.moves.filter(move => move.dog.key == key).is_empty()
  }
}

// A dog that's gone from the files had no moves, and gets a number that no dog has.
spec fn new_id(names: [Name], key: Str, old_id: Int) -> Int {
  names.find_where(name => name.key == key) else (names.size + old_id)
}

proof fn same_stays_same_contacts(
  contacts: [List<Contact>],
  housings: [Housing],
  new_contacts: [List<Contact>],
  new_housings: [Housing],
  ids: [DogId],
) {
  require match_stays(contacts, housings), match_stays(new_contacts, new_housings)
  require ids.size == housings.size
  require every dog in 0..ids.size, other in 0..ids.size {
    (ids[dog] == ids[other]) == (dog == other)
  }

  require every dog, id in ids {
    if id < new_housings.size {
      new_housings[id] == housings[dog]
    } else {
      housings[dog].stays.is_empty()
    }
  }

  claim exposure.are_renumbered(contacts, new_contacts, ids)

  // Either both dogs keep their stays, or one of them is gone and had none.
  prove every dog in 0..ids.size, other in 0..ids.size, day: Day {
    shared_pen(housings, dog, other, day) == shared_pen(new_housings, ids[dog], ids[other], day)
  } by {
    cases ids[dog] < new_housings.size and ids[other] < new_housings.size
  }
}
