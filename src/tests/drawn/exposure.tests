// Compares exposures and dates with the slow model, and tries their rules on logs full of mistakes.
import random
import /src/assessment { Assessment }
import /src/calendar { When }
import /src/exposure { Exposure, chain_to }
import /src/records { Move }
import ../helpers/drawing { draw_shelter, faultless_entries }
import ../helpers/model
import ../helpers/shelters {
  Shelter, Dog, Entry, Hour, Illness, LoggedDay, Spot, Swab, dog_count, last_logged_day,
}

test "release dates match the model, whatever the order of the rows" (
  first_spots: [Spot; dog_count],
  destinations: Map<(Dog, LoggedDay), (Hour, Spot)>,
  first_swab: Swab,
  other_swab: Swab?,
  illness: Illness,
  is_newest_first: Bool,
) {
  entries = faultless_entries(first_spots, (dog, day) => destinations.get((dog, day)))
  shelter = Shelter {
    entries: if is_newest_first { entries.reversed() } else { entries },
    swabs: [first_swab, other_swab else first_swab],
    illness,
  }

  (found, meetings) = (shelter.assess(), model.simple_meetings(shelter))
  expect meetings == model.meetings_of(shelter)

  steps = model.exposures(shelter, meetings)
  expect found.releases.map(release => release?.day)
    == List.filled_by(dog_count, dog => model.release(shelter, dog, steps))
  expect found.housings.all(housing => housing.flags.is_empty())
}

// A chain through all five dogs needs groups that keep changing, which a drawn log seldom has.
test "exposures match the model when the dogs meet in new groups every day" (seed: u64) {
  var rng = random.new(seed)
  entries = faultless_entries(List.filled(dog_count, Spot.outside), (dog, day) => {
    is_in = day <= dog + 1 + rng.below(3) and day >= dog - rng.below(3)
    (Hour.midnight, if is_in { Spot.yard } else { Spot.outside })
  })

  illness = Illness { before: 0, after: 0, onset: [1, each(1, 2)], quarantine: 0 }
  shelter = Shelter { entries, swabs: [Swab { dog: 0, day: 1 }], illness }
  exposures = shelter.assess().links.map(link => link.exposure)
  expect Set.of(exposures.map(step => (Int(step.giver), Int(step.dog), step.day))) == Set.of(
    model.exposures(shelter, model.simple_meetings(shelter))
      .map(step => (step.giver, step.dog, step.day))
  )
}

test "each test has its own limit, and a date's chain is a shortest of those that count" (
  seed: u64,
) {
  var rng = random.new(seed)
  entries = faultless_entries(List.filled(dog_count, Spot.yard), (_, _) => {
    (Hour.midnight, Spot.all[rng.below(Spot.all.size)])
  })

  swabs = List.filled_by(3, _ => Swab { dog: rng.below(dog_count), day: rng.below(5) })
  illness = Illness {
    before: 0,
    after: 0,
    onset: [each(0, 1), 2],
    quarantine: 0,
    trace: rng.below(7),
  }

  shelter = Shelter { entries, swabs, illness }
  found = shelter.assess()

  var lengths = Map<Exposure, List<Int>>()
  for swab in swabs {
    for step, length in model.chains(shelter, model.simple_meetings(shelter), swab) {
      lengths.get_or_insert(Exposure { dog: step.dog, giver: step.giver, day: step.day }, [])
        .push(length)
    }
  }

  expect Set.of(found.links.map(link => link.exposure)) == Set.of(lengths.keys())
  for dog, release in found.releases {
    some(:exposed(at)) = release?.cause else continue
    (positive, chain) = chain_to(found.links, at)
    day = found.links[at].exposure.day
    rivals = lengths.keys().filter(step => step.dog == dog and step.day == day)
    expect day <= positive.day + model.traced_days(illness)
    expect chain.size == rivals.flat_map(step => lengths[step]).min()
  }
}

test "exposure dies out within two rounds of the last move or infectious day" (
  entries: List<Entry>,
  swabs: List<Swab>,
  illness: Illness,
) {
  end = last_logged_day + max(illness.after, illness.through()) + illness.through()
  expect Shelter { entries, swabs, illness }.assess().links.all(link => link.exposure.day <= end)
}

test "the rules against echoes never hide a companion of a dog that may be infectious" (
  entries: List<Entry>,
  swabs: List<Swab>,
  illness: Illness,
) {
  found = Shelter { entries, swabs, illness }.assess()
  for at, link in found.links {
    limit = chain_to(found.links, at).0.day + illness.after + model.traced_days(illness)
    for contact in found.contacts[link.exposure.dog] {
      if contact.days.last < link.exposure.day + illness.from() { continue }
      if contact.days.first > link.exposure.day + illness.through() { continue }
      if max(contact.days.first, link.exposure.day + illness.from()) > limit { continue }
      expect found.releases[contact.companion] is not none
    }
  }
}

test "no routine keeps a dog in beyond the limit, however often it's repeated" (seed: u64) {
  shelter = draw_shelter(seed, percent_wrong: each(0, 15))
  var facts = shelter.facts()
  routine = copy facts.moves
  for round in 1..8 {
    facts.moves += routine.map(move => Move {
      ..move,
      when: When { day: move.when.day + 10 * round },
    })

    facts.today += 10
  }

  illness = shelter.illness
  wait = max(illness.quarantine, illness.through())
  for day in Assessment(facts).releases.filter_map(release => release?.day) {
    expect shelter.swabs.any(
      swab => day <= swab.day + illness.after + model.traced_days(illness) + wait + 1
    )
  }
}
