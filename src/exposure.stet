// Follows exposure from the positive tests along every chain of companions.
//
// Left alone, two dogs in a pen would expose each other forever. Two rules stop that:
// - An exposure never goes straight back to the dog that it came from.
// - Dogs that met the same infectious dog on the same day can pass that exposure to each other
//   once. This second round doesn't start a third among them, but it still reaches anyone else.
import ./calendar { Day, Span }
import ./contacts { Contact, DogId }
import ./disease { Timings }

pub data Positive { dog: DogId, day: Day }

// `dog` shared a pen with `giver` on a day when the giver counted as infectious.
pub data Exposure { dog: DogId, giver: DogId, day: Day, is_second_round: Bool }

// Why the giver counted as infectious: its own test, or the exposure at this earlier position.
pub type Cause = tested(Positive) | exposed(Size)

pub data Link { exposure: Exposure, cause: Cause }

// Returns every exposure, each with the cause that has the shortest chain.
pub fn trace_exposures(
  contacts: [List<Contact>],
  positives: [Positive],
  timings: Timings,
) -> List<Link> {
  var links = List<Link>(), seen = Set<Exposure>()
  for positive in positives {
    for exposure in caused_by_test(contacts, timings, positive) {
      if seen.add(exposure) { links.push(Link { exposure, cause: :tested(positive) }) }
    }
  }

  var done = 0
  while done < links.size {
    for exposure in passed_on(contacts, timings, links[done].exposure) {
      if seen.add(exposure) { links.push(Link { exposure, cause: :exposed(done) }) }
    }

    done += 1
  }

  links
}

fn caused_by_test(
  contacts: [List<Contact>],
  timings: Timings,
  positive: Positive,
) -> List<Exposure> {
  infectious = timings.infectious_around(positive.day)
  var caused = List<Exposure>()
  for contact in contacts[positive.dog] {
    add_days(edit caused, positive.dog, contact.companion, contact.days.overlap(infectious), false)
  }

  caused
}

fn passed_on(contacts: [List<Contact>], timings: Timings, earlier: Exposure) -> List<Exposure> {
  infectious = timings.infectious_after(earlier.day)
  exposed_together = companions_on(contacts[earlier.giver], earlier.day)
  var caused = List<Exposure>()
  for contact in contacts[earlier.dog] {
    days = contact.days.overlap(infectious)
    if days.is_empty() or contact.companion == earlier.giver { continue }

    is_second_round = exposed_together.has(contact.companion)
    if is_second_round and earlier.is_second_round { continue }
    add_days(edit caused, earlier.dog, contact.companion, days, is_second_round)
  }

  caused
}

fn companions_on(contacts: [Contact], day: Day) -> List<DogId> {
  var companions = List<DogId>()
  for contact in contacts {
    if contact.days.has(day) { companions.push(contact.companion) }
  }

  companions
}

fn add_days(
  edit caused: List<Exposure>,
  giver: DogId,
  dog: DogId,
  days: Span,
  is_second_round: Bool,
) {
  for day in days.first..days.last + 1 {
    caused.push(Exposure { dog, giver, day, is_second_round })
  }
}

// Returns the positive test behind the exposure at this position, and the chain from one to the
// other.
pub fn chain_to(links: [Link], position: Size) -> (Positive, List<Exposure>) {
  var chain = List<Exposure>(), at = position
  loop {
    chain.push(links[at].exposure)
    match links[at].cause {
      :tested(positive) => return (positive, chain.reversed())
      :exposed(earlier) => at = earlier
    }
  }
}
