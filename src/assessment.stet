// Everything that follows from the manager's files.
import ./calendar { Day }
import ./contacts { Contact, DogId, find_contacts, match_stays }
import ./disease { Timings }
import ./exposure { Link, Positive, is_complete, is_founded, trace_exposures }
import ./housing { Housing }
import ./records { Move, Name, TestResult }
import ./release {
  Release, Status, are_justified, are_safe, day_after_test, find_releases, status_of,
}

pub data Facts { moves: List<Move>, results: List<TestResult>, timings: Timings, today: Day }

// What a report tells the manager to do with a dog. Unlike a status, it doesn't depend on the day.
pub data Outcome { release: Day? = none, is_flagged: Bool = false }

pub type Assessment {
  pub readonly timings: Timings,
  pub readonly today: Day,
  pub readonly positives: List<Positive>,
  pub readonly links: List<Link>,

  // These have an item for each dog, in order of their names.
  pub readonly names: List<Name>,
  pub readonly housings: List<Housing>,
  pub readonly contacts: List<List<Contact>>,
  pub readonly releases: List<Release?>,
}
  claim match_stays(@contacts, @housings)
  claim is_founded(@contacts, @positives, @timings, @links)
  claim is_complete(@contacts, @positives, @timings, @links)
  claim are_safe(@releases, @positives, @links, @timings)
  claim are_justified(@releases, @positives, @links, @timings)

pub fn Assessment.new(facts: Facts) -> Assessment {
  names = all_dogs(facts)
  var moves = List.filled(names.size, List<Move>())
  for move in facts.moves { moves[id_of(names, move.dog)].push(move) }

  housings = moves.map(logged => Housing(logged, facts.today))
  contacts = find_contacts(housings)
  positives = find_positives(names, facts.results)
  links = trace_exposures(contacts, positives, facts.timings)
  releases = find_releases(names.size, positives, links, facts.timings)
  Assessment {
    timings: facts.timings,
    today: facts.today,
    positives,
    links,
    names,
    housings,
    contacts,
    releases,
  }
}

pub fn Assessment.name(self, dog: DogId) -> Str { @names[dog].text }
pub fn Assessment.find(self, name: Name) -> DogId? { find_dog(@names, name) }
pub fn Assessment.is_flagged(self, dog: DogId) -> Bool { not @housings[dog].flags.is_empty() }

pub fn Assessment.outcome(self, dog: DogId) -> Outcome {
  Outcome { release: @releases[dog]?.day, is_flagged: @is_flagged(dog) }
}

pub fn Assessment.status(self, dog: DogId) -> Status {
  claim (result is :held) == (@housings[dog].flags.size > 0)
  claim (result is :cleared)
    == (result is not :held and @releases[dog] is some(due) and due.day <= @today)
  claim (result is :not_exposed) == (result is not :held and @releases[dog] is none)

  // The harm: a dog that's free to go has no day of infection left, and none to come.
  claim if result is :cleared | :not_exposed {
    every test in @positives {
      if test.dog == dog { test.day + @timings.after_positive < @today }
    }
      and every link in @links {
        if link.exposure.dog == dog { link.exposure.day + @timings.through_exposure < @today }
      }
  }

  is_ill = @positives.any(test => test.dog == dog and @today < day_after_test(@timings, test.day))
  status_of(@releases[dog], @is_flagged(dog), is_ill, @today)
}

// A dog that's only in the test results is included, so that a misspelled name gets flagged.
fn all_dogs(facts: Facts) -> List<Name> {
  var names = facts.moves.map(move => move.dog) + facts.results.map(row => row.dog)
  names.sort_by(name => name.key[..])
  names.dedup_by(name => name.key[..])
  names
}

fn find_positives(names: [Name], results: [TestResult]) -> List<Positive> {
  var positives = Set<Positive>()
  for row in results.sorted_by(each => each.day) {
    if row.is_positive {
      positives.add(Positive { dog: id_of(names, row.dog), day: row.day })
    }
  }

  positives.into_list()
}

fn find_dog(names: [Name], wanted: Name) -> DogId? {
  at = names.partition_point(name => name.key < wanted.key)
  if (try names.get(at)).key == wanted.key { at } else { none }
}

fn id_of(names: [Name], name: Name) -> DogId {
  find_dog(names, name) else panic("every dog in the files is among the names")
}
