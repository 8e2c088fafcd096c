// Carries a second round to the dogs that had no part in the first.
//
// That depends on two links of a chain. Recording the first round in each link of the second would
// multiply the links by hundreds in a shared yard, so this looks two steps ahead from the first.
part of exposure

data Relay { second: Exposure, next: Exposure }

// For an exposure of a newcomer, the giver's companions of that day that have yet to pass it on to
// the newcomer. Many first rounds lead to the same exposure, and each companion only needs one.
type Waiting = Map<Exposure, List<DogId>>

spec fn are_companions(contacts: [List<Contact>], waiting: Waiting) -> Bool {
  every joined: Exposure, dog: DogId {
    if waiting.get(joined) is some(left) and left.has(dog) {
      met(contacts, joined.giver, dog, joined.day)
    }
  }
}

spec fn has_passed(waiting: Waiting, joined: Exposure, mate: DogId) -> Bool {
  waiting.get(joined) is some(left) and not left.has(mate)
}

// `next` is a second round for `joined.dog`, from a dog that met the same giver on the same day.
spec fn is_from_mate(
  contacts: [List<Contact>],
  timings: Timings,
  joined: Exposure,
  next: Exposure,
) -> Bool {
  next.dog == joined.dog
    and met(contacts, joined.giver, next.giver, joined.day)
    and met(contacts, next.giver, next.dog, next.day)
    and timings.from_exposure <= next.day - joined.day <= timings.through_exposure
    and next.is_second_round
}

spec fn is_relayed(relays: [Relay], next: Exposure) -> Bool {
  any relay in relays { relay.next == next }
}

fn find_relays(
  contacts: [List<Contact>],
  timings: Timings,
  first: Exposure,
  edit waiting: Waiting,
) -> List<Relay> {
  proved require are_mutual(contacts), are_companions(contacts, waiting)
  claim are_companions(contacts, waiting)
  claim every relay in result {
    reaches_newcomer(contacts, timings, first, relay.second, relay.next)
  }

  claim every second: Exposure, next: Exposure {
    if reaches_newcomer(contacts, timings, first, second, next) {
      has_passed(waiting, Exposure { ..second, dog: next.dog, is_second_round: false }, next.giver)
    }
  }

  claim every joined: Exposure, next: Exposure {
    if has_passed(waiting, joined, next.giver) and is_from_mate(contacts, timings, joined, next) {
      has_passed(old waiting, joined, next.giver) or is_relayed(result, next)
    }
  }

  if first.is_second_round { return [] }

  var relays = List<Relay>()
  caused = passed_on(contacts, timings, first)
  for at, joined in caused {
    invariant are_companions(contacts, waiting)
    invariant every relay in relays {
      reaches_newcomer(contacts, timings, first, relay.second, relay.next)
    }

    invariant every done in caused[..at] {
      every mate: DogId {
        if not done.is_second_round and mate != first.giver { has_passed(waiting, done, mate) }
      }
    }

    invariant every each: Exposure, next: Exposure {
      if has_passed(waiting, each, next.giver) and is_from_mate(contacts, timings, each, next) {
        has_passed(old waiting, each, next.giver) or is_relayed(relays, next)
      }
    }

    if joined.is_second_round { continue }
    mates = take_mates(contacts, joined, first.giver, edit waiting)
    if not mates.is_empty() {
      relays.append(relays_by(contacts, timings, first, joined, mates))
    }
  }

  relays
}

// The exposure doesn't go back to `source`, which is left waiting for a chain from another dog.
fn take_mates(
  contacts: [List<Contact>],
  joined: Exposure,
  source: DogId,
  edit waiting: Waiting,
) -> List<DogId> {
  proved require are_companions(contacts, waiting)
  claim are_companions(contacts, waiting)
  claim every mate: DogId {
    result.has(mate)
      == (mate != source
        and met(contacts, joined.giver, mate, joined.day)
        and not has_passed(old waiting, joined, mate))
  }

  claim every mate: DogId {
    if mate != source { has_passed(waiting, joined, mate) }
  }

  claim every each: Exposure, mate: DogId {
    if has_passed(waiting, each, mate) and met(contacts, each.giver, mate, each.day) {
      has_passed(old waiting, each, mate) or (each == joined and result.has(mate))
    }
  }

  edit left =
    waiting.get_or_insert_by(joined, () => companions_on(contacts[joined.giver], joined.day))
  mates = left.filter(dog => dog != source)
  left = left.filter(dog => dog == source)
  mates
}

fn relays_by(
  contacts: [List<Contact>],
  timings: Timings,
  first: Exposure,
  joined: Exposure,
  mates: [DogId],
) -> List<Relay> {
  proved require are_mutual(contacts), follows(contacts, timings, first, joined)
  proved require not first.is_second_round and not joined.is_second_round
  proved require every mate in mates {
    mate != first.giver and met(contacts, joined.giver, mate, joined.day)
  }

  claim every relay in result {
    reaches_newcomer(contacts, timings, first, relay.second, relay.next)
  }

  claim every next: Exposure {
    if mates.has(next.giver) and is_from_mate(contacts, timings, joined, next) {
      is_relayed(result, next)
    }
  }

  infectious = timings.infectious_after(joined.day)
  exposed_together = companions_on(contacts[first.giver], first.day)
  var relays = List<Relay>()
  for at, contact in contacts[joined.dog] {
    invariant every next: Exposure {
      every done in contacts[joined.dog][..at] {
        if done.companion == next.giver
            and done.days.has(next.day)
            and mates.has(next.giver)
            and is_from_mate(contacts, timings, joined, next) {
          is_relayed(relays, next)
        }
      }
    }

    (mate, days) = (contact.companion, contact.days.overlap(infectious))
    if days.is_empty() or not mates.has(mate) { continue }

    second = Exposure { ..joined, dog: mate, is_second_round: exposed_together.has(mate) }
    relay_days(edit relays, second, joined.dog, days)
  }

  relays
}

fn relay_days(edit relays: List<Relay>, second: Exposure, dog: DogId, days: Span) {
  claim every relay: Relay {
    relays.has(relay)
      == ((old relays).has(relay)
        or (days.has(relay.next.day) and relay == relay_on(second, dog, relay.next.day)))
  }

  claim every next: Exposure {
    if days.has(next.day) and next == relay_on(second, dog, next.day).next {
      is_relayed(relays, next)
    }
  }

  for day in days.first..days.last + 1 { relays.push(relay_on(second, dog, day)) }
}

fn relay_on(second: Exposure, dog: DogId, day: Day) -> Relay {
  Relay { second, next: Exposure { dog, giver: second.dog, day, is_second_round: true } }
}

spec fn is_part_of(links: [Link], i: Int, relay: Relay, first: Size) -> Bool {
  second = Link { exposure: relay.second, cause: :exposed(first) }
  links.get(i) == second
    or (links.get(i - 1) == second
      and links.get(i) is some(link)
      and link.exposure == relay.next
      and link.cause is :exposed(at)
      and at == i - 1)
}

// `first` is the position of the first round that the relays come from.
fn add_relays(edit links: List<Link>, edit seen: Set<Exposure>, relays: [Relay], first: Size) {
  proved require every next: Exposure { seen.has(next) == is_listed(links, next) }
  proved require every relay in relays { seen.has(relay.second) }
  claim every next: Exposure { seen.has(next) == is_listed(links, next) }
  claim every next: Exposure {
    seen.has(next) == ((old seen).has(next) or is_relayed(relays, next))
  }

  claim links.size >= old links.size and every i in 0..old links.size { links[i] == (old links)[i] }
  claim every i in old links.size..links.size {
    any relay in relays { is_part_of(links, i, relay, first) }
  }

  for relay in relays {
    if not seen.add(relay.next) { continue }
    links.push(Link { exposure: relay.second, cause: :exposed(first) })
    links.push(Link { exposure: relay.next, cause: :exposed(links.size - 1) })
  }
}
