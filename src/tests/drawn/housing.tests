// Compares contacts, flags and dates with the slow model, and careless logs with true ones.
import random
import ../helpers/drawing { draw_shelter, with_safeguards }
import ../helpers/model { Meeting, Meetings, Venue, first_day, horizon }
import ../helpers/shelters { Entry, Shelter, Spot, dog_name }

fn meetings_found(shelter: Shelter) -> Meetings {
  (found, dogs) = (shelter.assess(), shelter.dogs())
  var meetings = Meetings()
  for id, contacts in found.contacts {
    for contact in contacts {
      pen = Spot.from_name(contact.pen) else panic("that's one of the shelter's pens")
      (dog, other) = (dogs[id], dogs[contact.companion])
      for day in max(contact.days.first, first_day)..min(contact.days.last + 1, horizon) {
        venue = Venue { pen, is_doubtful: contact.is_doubtful }
        meetings.get_or_insert(Meeting { dog, other, day }, Set()).add(venue)
      }
    }
  }

  meetings
}

test "contacts, flags and dates match the model, with mistakes and several moves a day" (
  seed: u64,
  is_shuffled: Bool,
  is_newest_first: Bool,
) {
  var shelter = draw_shelter(seed, percent_wrong: each(0, 10, 40)), rng = random.new(seed)
  if each(false, true) { shelter = with_safeguards(shelter, seed) }
  if is_shuffled { rng.shuffle(edit shelter.entries) }
  if is_newest_first { shelter.entries.reverse() }

  meetings = model.meetings_of(shelter)
  expect meetings_found(shelter) == meetings

  (found, steps) = (shelter.assess(), model.exposures(shelter, meetings))
  expect found.names.map(name => name.text) == shelter.dogs().map(dog_name)
  for id, dog in shelter.dogs() {
    expect found.releases[id]?.day == model.release(shelter, dog, steps)
    expect found.is_flagged(id) == model.is_flagged(shelter, dog)
  }
}

fn days_together(shelter: Shelter) -> Set<Meeting> { Set.of(meetings_found(shelter).keys()) }

// What really happened. The tests below use no model, and ask that a careless log hide none of it.
fn perfect_log(seed: u64) -> Shelter { draw_shelter(seed, percent_wrong: 0, percent_untimed: 0) }

// A visit that takes no time is only told by two timed rows. Without one of those, the dog left at
// the very time that it came, and NOTES.md says that it hasn't met a dog that entered then.
fn days_really_together(shelter: Shelter) -> Set<Meeting> {
  visits = shelter.entries.chunks_by(entry => (entry.dog, entry.day, entry.hour))
  entries = visits.map(rows => Entry { ..rows[0], to: rows[rows.size - 1].to })
  days_together(Shelter { ..shelter, entries })
}

fn standings(shelter: Shelter) -> List<(Text, Text, Int?)> {
  found = shelter.assess()
  List.filled_by(found.names.size, dog => {
    (found.housings[dog].place.text(), "{found.status(dog).text}", found.releases[dog]?.day)
  })
}

test "listing a faultless, fully timed log newest first changes no place, status or date" (
  seed: u64,
) {
  shelter = with_safeguards(perfect_log(seed), seed)
  newest_first = Shelter { ..shelter, entries: shelter.entries.reversed() }
  expect standings(newest_first) == standings(shelter)
  expect meetings_found(newest_first) == meetings_found(shelter)
}

test "leaving out the times of moves hides no contact, and flags no dog" (seed: u64) {
  var shelter = perfect_log(seed), rng = random.new(seed)
  known = days_really_together(shelter)
  for _ in 0..shelter.entries.size {
    at = rng.below(shelter.entries.size)
    shelter.entries[at].hour = :not_given
    expect days_together(shelter).has_all(known)
    expect shelter.assess().housings.all(housing => housing.flags is [] | [:no_moves])
  }
}

test "forgetting a move hides no contact, and the dog's next move gets it held" (seed: u64) {
  shelter = perfect_log(seed)
  known = days_really_together(shelter)
  for i, entry in shelter.entries {
    next = shelter.entries.get(i + 1) else continue
    if next.dog != entry.dog or entry.from == entry.to { continue }

    careless = Shelter { ..shelter, entries: shelter.entries[..i] + shelter.entries[i + 1..] }
    id = shelter.dogs().find(entry.dog) else panic("the dog has a later move")

    // What's left may be just what a faultless log would have, if it were listed newest first.
    is_tied =
      careless.entries.count(each => each.dog == next.dog and each.date() == next.date()) > 1
    if is_tied and not model.is_flagged(careless, entry.dog) {
      expect careless.assess().status(id) is not :held
      continue
    }

    expect careless.assess().status(id) is :held
    expect days_together(careless).has_all(known)
  }
}
