// Compares contacts, flags and dates with the slow model, and tries careless logs against true
// ones.
import random
import ../helpers/drawing { draw_case, with_records }
import ../helpers/model { Meeting, Meetings, Venue, first_day, horizon }
import ../helpers/shelters { Case, Entry, Spot, dog_name }

fn meetings_found(case: Case) -> Meetings {
  (found, dogs) = (case.assess(), case.dogs())
  var meetings = Meetings()
  for id, contacts in found.contacts {
    for contact in contacts {
      pen = Spot.from_name(contact.pen) else panic("that's one of the case's pens")
      (dog, other) = (dogs[id], dogs[contact.companion])
      for day in max(contact.days.first, first_day)..min(contact.days.last + 1, horizon) {
        venue = Venue { pen, is_doubtful: contact.is_doubtful }
        meetings.get_or_insert(Meeting { dog, other, day }, Set()).add(venue)
      }
    }
  }

  meetings
}

test "contacts, flags and dates match the model, with mistakes and several moves a day" (
  seed: u64,
  is_shuffled: Bool,
  is_newest_first: Bool,
) {
  var case = draw_case(seed, percent_wrong: each(0, 10, 40)), rng = random.new(seed)
  if each(false, true) { case = with_records(case, seed) }
  if is_shuffled { rng.shuffle(edit case.entries) }
  if is_newest_first { case.entries.reverse() }

  meetings = model.meetings_of(case)
  expect meetings_found(case) == meetings

  (found, steps) = (case.assess(), model.exposures(case, meetings))
  expect found.names.map(name => name.text) == case.dogs().map(dog_name)
  for id, dog in case.dogs() {
    expect found.releases[id]?.day == model.release(case, dog, steps)
    expect found.is_flagged(id) == model.is_flagged(case, dog)
  }
}

fn days_together(case: Case) -> Set<Meeting> { Set.of(meetings_found(case).keys()) }

// What really happened. The tests below use no model, and ask that a careless log hide none of it.
fn perfect_log(seed: u64) -> Case { draw_case(seed, percent_wrong: 0, percent_untimed: 0) }

// A visit that takes no time is only told by two timed rows. Without one of those, the dog left at
// the very time that it came, and NOTES.md says that it hasn't met a dog that entered then.
fn days_really_together(case: Case) -> Set<Meeting> {
  visits = case.entries.chunks_by(entry => (entry.dog, entry.day, entry.hour))
  entries = visits.map(rows => Entry { ..rows[0], to: rows[rows.size - 1].to })
  days_together(Case { ..case, entries })
}

fn standings(case: Case) -> List<(Text, Text, Int?)> {
  found = case.assess()
  List.filled_by(found.names.size, dog => {
    (found.housings[dog].place.text(), "{found.status(dog).text}", found.releases[dog]?.day)
  })
}

test "listing a faultless, fully timed log newest first changes no place, status or date" (
  seed: u64,
) {
  case = with_records(perfect_log(seed), seed)
  newest_first = Case { ..case, entries: case.entries.reversed() }
  expect standings(newest_first) == standings(case)
  expect meetings_found(newest_first) == meetings_found(case)
}

test "leaving out the times of moves hides no contact, and flags no dog" (seed: u64) {
  var case = perfect_log(seed), rng = random.new(seed)
  known = days_really_together(case)
  for _ in 0..case.entries.size {
    at = rng.below(case.entries.size)
    case.entries[at].hour = :not_given
    expect days_together(case).has_all(known)
    expect case.assess().housings.all(housing => housing.flags is [] | [:no_moves])
  }
}

test "forgetting a move hides no contact, and the dog's next move gets it held" (seed: u64) {
  case = perfect_log(seed)
  known = days_really_together(case)
  for i, entry in case.entries {
    next = case.entries.get(i + 1) else continue
    if next.dog != entry.dog or entry.from == entry.to { continue }

    careless = Case { ..case, entries: case.entries[..i] + case.entries[i + 1..] }
    id = case.dogs().find(entry.dog) else panic("the dog has a later move")

    // What's left may be just what a faultless log would have, if it were listed newest first.
    is_tied =
      careless.entries.count(each => each.dog == next.dog and each.date() == next.date()) > 1
    if is_tied and not model.is_flagged(careless, entry.dog) {
      expect careless.assess().status(id) is not :held
      continue
    }

    expect careless.assess().status(id) is :held
    expect days_together(careless).has_all(known)
  }
}
