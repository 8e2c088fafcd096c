// Finds which dogs were in the same pen at the same time.
import ./calendar { Day, Span, days_of }
import ./housing { Housing }
import ./stays { Stay }

pub type DogId = Size  // A position in the list of all dogs.

pub data Contact { companion: DogId, pen: Text, days: Span, is_doubtful: Bool }

data Occupant { dog: DogId, stay: Stay }

pub spec fn met(contacts: [List<Contact>], dog: Int, other: Int, day: Day) -> Bool {
  0 <= dog < contacts.size and any contact in contacts[dog] {
    contact.companion == other and contact.days.first <= day <= contact.days.last
  }
}

// Some second of the day is in both stays.
pub spec fn overlap_on(one: Stay, other: Stay, day: Day) -> Bool {
  max(max(one.seconds.first, other.seconds.first), day * 86_400)
    <= min(min(one.seconds.last, other.seconds.last), day * 86_400 + 86_399)
}

pub spec fn shared_pen(housings: [Housing], dog: Int, other: Int, day: Day) -> Bool {
  0 <= dog < housings.size
    and 0 <= other < housings.size
    and dog != other
    and any stay in housings[dog].stays {
      any theirs in housings[other].stays {
        stay.pen.key == theirs.pen.key and overlap_on(stay, theirs, day)
      }
    }
}

// Two dogs are in contact on just the days when their stays in one pen overlap.
pub spec fn match_stays(contacts: [List<Contact>], housings: [Housing]) -> Bool {
  contacts.size == housings.size and every dog: Int, other: Int, day: Day {
    met(contacts, dog, other, day) == shared_pen(housings, dog, other, day)
  }
}

// Returns each dog's contacts. Every contact is listed for both of its dogs.
pub fn find_contacts(housings: [Housing]) -> List<List<Contact>> {
  claim match_stays(result, housings)

  var contacts = List.filled(housings.size, List<Contact>())
  pens = occupants_by_pen(housings)
  for _, occupants in pens {
    invariant contacts.size == housings.size
    invariant every dog: Int, other: Int, day: Day {
      if met(contacts, dog, other, day) { shared_pen(housings, dog, other, day) }
    }

    invariant every dog: Int, other: Int, day: Day {
      every pen, done in pens {
        if not _rest.has(pen) and are_pen_mates(done, dog, other, day) {
          met(contacts, dog, other, day)
        }
      }
    }

    add_pen(edit contacts, occupants)
  }

  contacts
}

fn occupants_by_pen(housings: [Housing]) -> Map<Text, List<Occupant>> {
  claim every pen, occupants in result {
    every occupant in occupants {
      occupant.dog < housings.size
        and housings[occupant.dog].stays.has(occupant.stay)
        and occupant.stay.pen.key == pen
    }
  }

  claim every dog, housing in housings {
    every stay in housing.stays {
      result.get(stay.pen.key) is some(occupants) and occupants.has(Occupant { dog, stay })
    }
  }

  var pens = Map<Text, List<Occupant>>()
  for dog, housing in housings {
    for stay in housing.stays {
      pens.get_or_insert(stay.pen.key, []).push(Occupant { dog, stay })
    }
  }

  pens
}

spec fn are_pair(one: Occupant, two: Occupant, dog: Int, other: Int, day: Day) -> Bool {
  dog != other
    and ((one.dog == dog and two.dog == other) or (one.dog == other and two.dog == dog))
    and overlap_on(one.stay, two.stay, day)
}

spec fn are_pen_mates(occupants: [Occupant], dog: Int, other: Int, day: Day) -> Bool {
  any one in occupants {
    any two in occupants { are_pair(one, two, dog, other, day) }
  }
}

fn add_pen(edit contacts: List<List<Contact>>, occupants: [Occupant]) {
  claim contacts.size == old contacts.size
  claim every dog: Int, other: Int, day: Day {
    met(contacts, dog, other, day)
      == (met(old contacts, dog, other, day) or are_pen_mates(occupants, dog, other, day))
  }

  arrivals = occupants.sorted_by(occupant => occupant.stay.seconds.first)
  for i, earlier in arrivals {
    invariant every dog: Int, other: Int, day: Day {
      met(contacts, dog, other, day)
        == (met(old contacts, dog, other, day) or any j in 0..i {
          any two in arrivals[j + 1..] { are_pair(arrivals[j], two, dog, other, day) }
        })
    }

    add_arrivals(edit contacts, earlier, arrivals[i + 1..])
  }
}

// Adds the contacts of one occupant with those that came after it, which are in order of arrival.
fn add_arrivals(edit contacts: List<List<Contact>>, earlier: Occupant, arrivals: [Occupant]) {
  proved require every i, one in arrivals {
    earlier.stay.seconds.first <= one.stay.seconds.first
      and every j in i..arrivals.size { one.stay.seconds.first <= arrivals[j].stay.seconds.first }
  }

  claim contacts.size == old contacts.size
  claim every dog: Int, other: Int, day: Day {
    met(contacts, dog, other, day)
      == (met(old contacts, dog, other, day)
        or any later in arrivals { are_pair(earlier, later, dog, other, day) })
  }

  for later in arrivals {
    together = earlier.stay.seconds.overlap(later.stay.seconds)
    if together.is_empty() { break }  // The rest arrived later still.
    if earlier.dog == later.dog { continue }

    contact = Contact {
      companion: later.dog,
      pen: earlier.stay.pen.text,
      days: days_of(together),
      is_doubtful: earlier.stay.is_doubtful or later.stay.is_doubtful,
    }

    add_contact(edit contacts, later.dog, Contact { ..contact, companion: earlier.dog })
    add_contact(edit contacts, earlier.dog, contact)
  }
}

fn add_contact(edit contacts: List<List<Contact>>, owner: DogId, take contact: Contact) {
  claim contacts.size == old contacts.size
  claim every dog: Int, other: Int, day: Day {
    met(contacts, dog, other, day)
      == (met(old contacts, dog, other, day)
        or (dog == owner and other == old contact.companion and (old contact).days.has(day)))
  }

  contacts[owner].push(contact)
}
