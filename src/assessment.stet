// Everything that follows from the manager's files.
part promises

import ./calendar { Day }
import ./contacts { Contact, DogId, find_contacts, match_stays, met, shared_pen }
import ./disease { Timings }
import ./exposure {
  Exposure, Link, Positive, Traced, is_averted, is_complete, is_founded, trace_exposures,
}
import ./housing { Housing }
import ./protection { Protection, protects }
import ./records { Move, Name, TestResult }
import ./release {
  Release, Status, are_justified, are_safe, day_after_test, find_releases, is_kept_through,
  status_of,
}
import ./spelling { LookAlike, find_look_alikes }
import ./stays { lasts_beyond, stays_put }

pub data Facts { moves: List<Move>, results: List<TestResult>, timings: Timings, today: Day }

// What a report tells the manager to do with a dog. Unlike a status, it doesn't depend on the day.
pub data Outcome { release: Day? = none, is_flagged: Bool = false }

pub type Assessment {
  pub readonly timings: Timings,
  pub readonly today: Day,
  pub readonly positives: List<Positive>,
  pub readonly links: List<Link>,
  pub readonly averted: Map<DogId, List<Exposure>>,  // But for protection, these would be links.
  pub readonly look_alikes: List<LookAlike>,

  // These have an item for each dog, in order of their names.
  pub readonly names: List<Name>,
  pub readonly housings: List<Housing>,
  pub readonly contacts: List<List<Contact>>,
  pub readonly protections: List<Protection>,
  pub readonly releases: List<Release?>,
}
  claim @housings.size == @names.size and @releases.size == @names.size
  claim @protections.size == @names.size
  claim are_in_order(@names)
  claim match_stays(@contacts, @housings)
  claim is_founded(@contacts, @protections, @positives, @timings, @links)
  claim is_complete(@contacts, @protections, @positives, @timings, @links)
  claim every dog, own in @averted {
    not own.is_empty() and every next in own { next.dog == dog }
  }
  claim every next: Exposure {
    (@averted.get(next.dog) is some(own) and own.has(next))
      == is_averted(@contacts, @protections, @positives, @timings, @links, next)
  }

  claim are_safe(@releases, @positives, @links, @timings)
  claim are_justified(@releases, @positives, @links, @timings)

spec fn are_in_order(names: [Name]) -> Bool {
  every i, name in names {
    every j in i + 1..names.size { name.key < names[j].key }
  }
}

spec fn is_named(names: [Name], key: Str) -> Bool {
  any name in names { name.key == key }
}

spec fn is_in_files(facts: Facts, key: Str) -> Bool {
  any move in facts.moves { move.dog.key == key } or any row in facts.results { row.dog.key == key }
}

// Each dog in the files is listed once, and no other.
spec fn are_the_dogs(names: [Name], facts: Facts) -> Bool {
  are_in_order(names) and every key: Text { is_named(names, key) == is_in_files(facts, key) }
}

spec fn tested_positive(results: [TestResult], key: Str, day: Day) -> Bool {
  any row in results { row.is_positive() and row.dog.key == key and row.day == day }
}

// Every positive row counts, for its own dog and day, and nothing else does.
spec fn are_the_positives(positives: [Positive], names: [Name], results: [TestResult]) -> Bool {
  every positive: Positive {
    positives.has(positive)
      == (positive.dog < names.size
        and tested_positive(results, names[positive.dog].key, positive.day))
  }
}

spec fn is_protected_by(facts: Facts, key: Str, day: Day) -> Bool {
  protects(facts.results.filter(row => row.dog.key == key), facts.timings, day)
}

pub fn Assessment.new(facts: Facts) -> Assessment {
  claim result.timings == facts.timings and result.today == facts.today
  claim are_the_dogs(result.names, facts)
  claim are_the_positives(result.positives, result.names, facts.results)
  claim every dog, name in result.names {
    result.housings[dog]
      == Housing(facts.moves.filter(move => move.dog.key == name.key), facts.today)
  }

  claim every dog, name in result.names {
    every day: Day {
      result.protections[dog].has(day) == is_protected_by(facts, name.key, day)
    }
  }

  names = all_dogs(facts)
  housings = moves_by_dog(names, facts.moves).map(logged => Housing(logged, facts.today))
  contacts = find_contacts(housings)
  positives = find_positives(names, facts.results)
  protections = results_by_dog(names, facts.results).map(own => Protection(own, facts.timings))
  Traced { links, averted } = trace_exposures(contacts, protections, positives, facts.timings)
  releases = find_releases(names.size, positives, links, facts.timings)
  Assessment {
    timings: facts.timings,
    today: facts.today,
    positives,
    links,
    averted: exposures_by_dog(averted),
    look_alikes: find_look_alikes(facts.moves),
    names,
    housings,
    contacts,
    protections,
    releases,
  }
}

pub fn Assessment.name(self, dog: DogId) -> Str { @names[dog].text }
pub fn Assessment.find(self, name: Name) -> DogId? { find_dog(@names, name) }
pub fn Assessment.is_flagged(self, dog: DogId) -> Bool { not @housings[dog].flags.is_empty() }

pub fn Assessment.outcome(self, dog: DogId) -> Outcome {
  Outcome { release: @releases[dog]?.day, is_flagged: @is_flagged(dog) }
}

// A dog that isn't in the files has no date and no flag.
pub fn Assessment.outcome_of(self, name: Name) -> Outcome {
  claim every dog, known in @names {
    if known.key == name.key {
      result.release == @releases[dog]?.day and result.is_flagged == (@housings[dog].flags.size > 0)
    }
  }

  claim if every known in @names { known.key != name.key } { result == Outcome {} }

  dog = @find(name) else return Outcome {}
  @outcome(dog)
}

pub fn Assessment.release_of(self, name: Name) -> Release? { @releases[try @find(name)] }

pub fn Assessment.status(self, dog: DogId) -> Status {
  claim (result is :held) == (@housings[dog].flags.size > 0)
  claim (result is :cleared)
    == (result is not :held and @releases[dog] is some(due) and due.day <= @today)
  claim (result is :protected | :not_exposed) == (result is not :held and @releases[dog] is none)
  claim if result is :protected | :not_exposed {
    (result is :protected) == any next: Exposure {
      next.dog == dog and is_averted(@contacts, @protections, @positives, @timings, @links, next)
    }
  }

  claim (result is :positive)
    == (result is not :held and any test in @positives {
      test.dog == dog and @today <= test.day + @timings.after_positive
    })

  // The harm: a dog that's free to go has no day of infection left, and none to come.
  claim if result is :cleared | :protected | :not_exposed {
    every test in @positives {
      if test.dog == dog { test.day + @timings.after_positive < @today }
    }
      and every link in @links {
        if link.exposure.dog == dog { link.exposure.day + @timings.through_exposure < @today }
      }
  }

  is_ill = @positives.any(test => test.dog == dog and @today < day_after_test(@timings, test.day))
  status_of(@releases[dog], @is_flagged(dog), is_ill, @averted.has(dog), @today)
}

// A dog that's only in the test results is included, so that a misspelled name gets flagged.
fn all_dogs(facts: Facts) -> List<Name> {
  claim are_the_dogs(result, facts)

  var names = facts.moves.map(move => move.dog) + facts.results.map(row => row.dog)
  names.sort_by(name => name.key[..])
  prove every key: Text { is_named(names, key) == is_in_files(facts, key) }
  names.dedup_by(name => name.key[..])
  prove are_in_order(names)
  names
}

fn moves_by_dog(names: [Name], moves: [Move]) -> List<List<Move>> {
  proved require are_in_order(names)
  claim result.size == names.size
  claim every dog, name in names {
    result[dog] == moves.filter(move => move.dog.key == name.key)
  }

  var by_dog = List.filled(names.size, List<Move>())
  for at, move in moves {
    invariant every dog, name in names {
      by_dog[dog] == moves[..at].filter(each => each.dog.key == name.key)
    }

    by_dog[id_of(names, move.dog)].push(move)
  }

  by_dog
}

fn results_by_dog(names: [Name], results: [TestResult]) -> List<List<TestResult>> {
  proved require are_in_order(names)
  claim result.size == names.size
  claim every dog, name in names {
    result[dog] == results.filter(row => row.dog.key == name.key)
  }

  var by_dog = List.filled(names.size, List<TestResult>())
  for at, row in results {
    invariant every dog, name in names {
      by_dog[dog] == results[..at].filter(each => each.dog.key == name.key)
    }

    by_dog[id_of(names, row.dog)].push(row)
  }

  by_dog
}

fn exposures_by_dog(exposures: Set<Exposure>) -> Map<DogId, List<Exposure>> {
  claim every dog, own in result {
    not own.is_empty() and every next in own { next.dog == dog }
  }

  claim every next: Exposure {
    (result.get(next.dog) is some(own) and own.has(next)) == exposures.has(next)
  }

  exposures.keys().group_by(each => each.dog)
}

fn find_positives(names: [Name], results: [TestResult]) -> List<Positive> {
  proved require are_in_order(names)
  claim are_the_positives(result, names, results)

  var positives = Set<Positive>()
  by_day = results.sorted_by(each => each.day)
  for at, row in by_day {
    invariant every positive: Positive {
      positives.has(positive)
        == (positive.dog < names.size
          and tested_positive(by_day[..at], names[positive.dog].key, positive.day))
    }

    if row.is_positive() {
      positives.add(Positive { dog: id_of(names, row.dog), day: row.day })
    }
  }

  positives.into_list()
}

fn find_dog(names: [Name], wanted: Name) -> DogId? {
  claim if result is some(dog) { dog < names.size and names[dog].key == wanted.key }
  claim if are_in_order(names) { (result is not none) == is_named(names, wanted.key) }

  at = names.partition_point(name => name.key < wanted.key)
  if (try names.get(at)).key == wanted.key { at } else { none }
}

fn id_of(names: [Name], name: Name) -> DogId {
  find_dog(names, name) else panic("every dog in the files is among the names")
}
