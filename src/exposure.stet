// Follows exposure from the positive tests along every chain of companions.
//
// Left alone, two dogs in a pen would expose each other forever. Two rules stop that:
// - An exposure never goes straight back to the dog that it came from.
// - Dogs that met the same infectious dog on the same day can pass that exposure to each other
//   once. This second round doesn't start a third among them, but it still reaches anyone else.
part chains, newcomers

import ./calendar { Day, Span }
import ./contacts { Contact, DogId, are_mutual, met }
import ./disease { Timings }

pub data Positive { dog: DogId, day: Day }

// `dog` shared a pen with `giver` on a day when the giver counted as infectious.
pub data Exposure { dog: DogId, giver: DogId, day: Day, is_second_round: Bool }

// Why the giver counted as infectious: its own test, or the exposure at this earlier position.
pub type Cause = tested(Positive) | exposed(Size)

pub data Link { exposure: Exposure, cause: Cause }

spec fn follows_test(
  contacts: [List<Contact>],
  timings: Timings,
  positive: Positive,
  next: Exposure,
) -> Bool {
  next.giver == positive.dog
    and met(contacts, next.giver, next.dog, next.day)
    and -timings.before_positive <= next.day - positive.day <= timings.after_positive
    and not next.is_second_round
}

spec fn follows(
  contacts: [List<Contact>],
  timings: Timings,
  earlier: Exposure,
  next: Exposure,
) -> Bool {
  next.giver == earlier.dog
    and met(contacts, next.giver, next.dog, next.day)
    and timings.from_exposure <= next.day - earlier.day <= timings.through_exposure
    and next.dog != earlier.giver
    and next.is_second_round == met(contacts, earlier.giver, next.dog, earlier.day)
    and not (earlier.is_second_round and next.is_second_round)
}

// A dog that had no part in the first round gets the next, even if it was there when that was
// passed on. `follows` alone would take this for a third round.
spec fn reaches_newcomer(
  contacts: [List<Contact>],
  timings: Timings,
  first: Exposure,
  second: Exposure,
  next: Exposure,
) -> Bool {
  not first.is_second_round
    and follows(contacts, timings, first, second)
    and next.giver == second.dog
    and met(contacts, next.giver, next.dog, next.day)
    and timings.from_exposure <= next.day - second.day <= timings.through_exposure
    and next.dog != first.giver
    and not met(contacts, first.giver, next.dog, first.day)
    and met(contacts, second.giver, next.dog, second.day)
    and next.is_second_round
}

// Each link follows from a positive test or from earlier links, so no chain rests on itself.
pub spec fn is_founded(
  contacts: [List<Contact>],
  positives: [Positive],
  timings: Timings,
  links: [Link],
) -> Bool {
  every i, link in links {
    match link.cause {
      :tested(positive) =>
        positives.has(positive) and follows_test(contacts, timings, positive, link.exposure)
      :exposed(earlier) => earlier < i
        and (follows(contacts, timings, links[earlier].exposure, link.exposure)
          or (links[earlier].cause is :exposed(first)
            and first < earlier
            and reaches_newcomer(
              contacts,
              timings,
              links[first].exposure,
              links[earlier].exposure,
              link.exposure,
            )))
    }
  }
}

spec fn is_listed(links: [Link], exposure: Exposure) -> Bool {
  any link in links { link.exposure == exposure }
}

// Whatever follows from a positive test or from a link is a link too.
pub spec fn is_complete(
  contacts: [List<Contact>],
  positives: [Positive],
  timings: Timings,
  links: [Link],
) -> Bool {
  every next: Exposure {
    every positive in positives {
      if follows_test(contacts, timings, positive, next) { is_listed(links, next) }
    }
      and every link in links {
        if follows(contacts, timings, link.exposure, next) { is_listed(links, next) }
      }
      and every link in links {
        every second: Exposure {
          if reaches_newcomer(contacts, timings, link.exposure, second, next) {
            is_listed(links, next)
          }
        }
      }
  }
}

// Returns every exposure with a cause, going breadth first to keep the chains short. An exposure is
// listed again if a newcomer's chain needs it with a particular cause.
pub fn trace_exposures(
  contacts: [List<Contact>],
  positives: [Positive],
  timings: Timings,
) -> List<Link> {
  proved require are_mutual(contacts)
  claim is_founded(contacts, positives, timings, result)
  claim is_complete(contacts, positives, timings, result)

  var links = List<Link>(), seen = Set<Exposure>()
  for at, positive in positives {
    invariant every next: Exposure {
      every test in positives[..at] {
        if follows_test(contacts, timings, test, next) { seen.has(next) }
      }
    }

    add_links(edit links, edit seen, caused_by_test(contacts, timings, positive), :tested(positive))
  }

  var done = 0, relayed = 0, waiting = Waiting()
  while relayed < links.size {
    invariant every next: Exposure {
      every link in links[..done] {
        if follows(contacts, timings, link.exposure, next) { seen.has(next) }
      }
    }

    invariant relayed <= done <= links.size and are_companions(contacts, waiting)
    invariant every joined: Exposure, next: Exposure {
      if has_passed(waiting, joined, next.giver) and is_from_mate(contacts, timings, joined, next) {
        seen.has(next)
      }
    }

    invariant every second: Exposure, next: Exposure {
      every link in links[..relayed] {
        if reaches_newcomer(contacts, timings, link.exposure, second, next) { seen.has(next) }
      }
    }

    // Relays come last, so that they only add what no other chain gives.
    if done < links.size {
      caused = passed_on(contacts, timings, links[done].exposure)
      add_links(edit links, edit seen, caused, :exposed(done))
      done += 1
    } else {
      relays = find_relays(contacts, timings, links[relayed].exposure, edit waiting)
      add_relays(edit links, edit seen, relays, relayed)
      relayed += 1
    }
  }

  links
}

// `seen` has the exposures that are in `links`.
fn add_links(
  edit links: List<Link>,
  edit seen: Set<Exposure>,
  exposures: [Exposure],
  cause: Cause,
) {
  proved require every next: Exposure { seen.has(next) == is_listed(links, next) }
  claim every next: Exposure { seen.has(next) == is_listed(links, next) }
  claim every next: Exposure {
    seen.has(next) == ((old seen).has(next) or exposures.has(next))
  }

  claim links.size >= old links.size and every i in 0..old links.size { links[i] == (old links)[i] }
  claim every i in old links.size..links.size {
    links[i].cause == cause and exposures.has(links[i].exposure)
  }

  for exposure in exposures {
    if seen.add(exposure) { links.push(Link { exposure, cause }) }
  }
}

fn caused_by_test(
  contacts: [List<Contact>],
  timings: Timings,
  positive: Positive,
) -> List<Exposure> {
  claim every next: Exposure {
    result.has(next) == follows_test(contacts, timings, positive, next)
  }

  infectious = timings.infectious_around(positive.day)
  var caused = List<Exposure>()
  for contact in contacts[positive.dog] {
    add_days(edit caused, positive.dog, contact.companion, contact.days.overlap(infectious), false)
  }

  caused
}

fn passed_on(contacts: [List<Contact>], timings: Timings, earlier: Exposure) -> List<Exposure> {
  claim every next: Exposure {
    result.has(next) == follows(contacts, timings, earlier, next)
  }

  infectious = timings.infectious_after(earlier.day)
  exposed_together = companions_on(contacts[earlier.giver], earlier.day)
  var caused = List<Exposure>()
  for at, contact in contacts[earlier.dog] {
    invariant every next: Exposure {
      every done in contacts[earlier.dog][..at] {
        if done.companion == next.dog
            and done.days.has(next.day)
            and follows(contacts, timings, earlier, next) {
          caused.has(next)
        }
      }
    }

    days = contact.days.overlap(infectious)
    if days.is_empty() or contact.companion == earlier.giver { continue }

    is_second_round = exposed_together.has(contact.companion)
    if is_second_round and earlier.is_second_round { continue }
    add_days(edit caused, earlier.dog, contact.companion, days, is_second_round)
  }

  caused
}

fn companions_on(contacts: [Contact], day: Day) -> List<DogId> {
  claim every dog: DogId {
    result.has(dog)
      == any contact in contacts { contact.companion == dog and contact.days.has(day) }
  }

  var companions = List<DogId>()
  for contact in contacts {
    if contact.days.has(day) { companions.push(contact.companion) }
  }

  companions
}

fn add_days(
  edit caused: List<Exposure>,
  giver: DogId,
  dog: DogId,
  days: Span,
  is_second_round: Bool,
) {
  claim every next: Exposure {
    caused.has(next)
      == ((old caused).has(next)
        or (next.giver == giver
          and next.dog == dog
          and days.has(next.day)
          and next.is_second_round == is_second_round))
  }

  for day in days.first..days.last + 1 {
    caused.push(Exposure { dog, giver, day, is_second_round })
  }
}

// Returns the positive test behind the exposure at this position, and the chain from one to the
// other.
pub fn chain_to(links: [Link], position: Size) -> (Positive, List<Exposure>) {
  var chain = List<Exposure>(), at = position
  loop {
    chain.push(links[at].exposure)
    match links[at].cause {
      :tested(positive) => return (positive, chain.reversed())
      :exposed(earlier) => at = earlier
    }
  }
}
