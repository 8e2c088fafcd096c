// Finds which dogs were in the same pen at the same time.
import ./calendar { Span, days_of }
import ./housing { Housing, Stay }

pub type DogId = Size  // A position in the list of all dogs.

pub data Contact { companion: DogId, pen: Text, days: Span, is_doubtful: Bool }

data Occupant { dog: DogId, stay: Stay }

// Returns each dog's contacts. Every contact is listed for both of its dogs.
pub fn find_contacts(housings: [Housing]) -> List<List<Contact>> {
  var pens = Map<Text, List<Occupant>>()
  for dog, housing in housings {
    for stay in housing.stays {
      pens.get_or_insert(stay.pen.key, []).push(Occupant { dog, stay })
    }
  }

  var contacts = List.filled(housings.size, List<Contact>())
  for _, occupants in pens {
    arrivals = occupants.sorted_by(occupant => occupant.stay.seconds.first)
    for i, earlier in arrivals {
      for later in arrivals[i + 1..] {
        together = earlier.stay.seconds.overlap(later.stay.seconds)
        if together.is_empty() { break }  // The rest arrived later still.
        if earlier.dog == later.dog { continue }

        contact = Contact {
          companion: later.dog,
          pen: earlier.stay.pen.text,
          days: days_of(together),
          is_doubtful: earlier.stay.is_doubtful or later.stay.is_doubtful,
        }

        contacts[later.dog].push(Contact { ..contact, companion: earlier.dog })
        contacts[earlier.dog].push(contact)
      }
    }
  }

  contacts
}
