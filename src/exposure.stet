// Follows exposure from the positive tests along every chain of companions.
//
// Left alone, two dogs in a pen would expose each other forever. Two rules stop that:
// - An exposure never goes straight back to the dog that it came from.
// - Dogs that met the same infectious dog on the same day can pass that exposure to each other
//   once. This second round doesn't start a third among them, but it still reaches anyone else.
//
// Dogs that keep parting and meeting again get past both, so each test also has a limit: the last
// day on which its chains expose anyone.
//
// A dog isn't exposed on a day when it's protected. The exposure is then averted, though the dog
// is still there for the two rules above.
part chains

import ./calendar { Day, Span }
import ./contacts { Contact, DogId, met }
import ./disease { Timings }
import ./protection { Protection }

pub data Positive { dog: DogId, day: Day }

// `dog` shared a pen with `giver` on a day when the giver counted as infectious.
pub data Exposure { dog: DogId, giver: DogId, day: Day }

// Why the giver counted as infectious: its own test, or the exposure at this earlier position.
pub type Cause = tested(Positive) | exposed(Size)

// A link is a second round if it has a `first_round`, which is the giver's own exposure. `limit`
// is that of the test that its chain starts from.
pub data Link { exposure: Exposure, first_round: Exposure?, cause: Cause, limit: Day }

spec fn limit_of(timings: Timings, positive: Positive) -> Day {
  positive.day + timings.after_positive + timings.trace_after_infectious
}

// The dog is protected on that day, whether or not any chain would reach it.
pub spec fn is_protected(protections: [Protection], exposure: Exposure) -> Bool {
  protections.get(exposure.dog) is some(protection) and protection.has(exposure.day)
}

spec fn follows_test(
  contacts: [List<Contact>],
  timings: Timings,
  positive: Positive,
  next: Exposure,
) -> Bool {
  next.giver == positive.dog
    and met(contacts, next.giver, next.dog, next.day)
    and -timings.before_positive <= next.day - positive.day <= timings.after_positive
}

// An exposure is passed on in a second round to a dog that met the same giver on the same day.
spec fn round_before(contacts: [List<Contact>], earlier: Exposure, dog: DogId) -> Exposure? {
  if met(contacts, earlier.giver, dog, earlier.day) { earlier } else { none }
}

// It would be a third round for a dog that was there for both the first and the second.
spec fn is_third_round(
  contacts: [List<Contact>],
  exposure: Exposure,
  first_round: Exposure?,
  dog: DogId,
) -> Bool {
  first_round is some(first)
    and (dog == first.giver or met(contacts, first.giver, dog, first.day))
    and met(contacts, exposure.giver, dog, exposure.day)
}

spec fn follows(
  contacts: [List<Contact>],
  timings: Timings,
  earlier: Link,
  next: Exposure,
) -> Bool {
  next.giver == earlier.exposure.dog
    and met(contacts, next.giver, next.dog, next.day)
    and timings.from_exposure <= next.day - earlier.exposure.day <= timings.through_exposure
    and next.dog != earlier.exposure.giver
    and not is_third_round(contacts, earlier.exposure, earlier.first_round, next.dog)
}

// Each link follows from a positive test or from an earlier link, so no chain rests on itself.
pub spec fn is_founded(
  contacts: [List<Contact>],
  protections: [Protection],
  positives: [Positive],
  timings: Timings,
  links: [Link],
) -> Bool {
  every i, link in links {
    link.exposure.day <= link.limit
      and not is_protected(protections, link.exposure)
      and match link.cause {
        :tested(positive) => positives.has(positive)
          and follows_test(contacts, timings, positive, link.exposure)
          and link.first_round is none
          and link.limit == limit_of(timings, positive)
        :exposed(earlier) => earlier < i
          and follows(contacts, timings, links[earlier], link.exposure)
          and link.first_round == round_before(contacts, links[earlier].exposure, link.exposure.dog)
          and link.limit == links[earlier].limit
      }
  }
}

spec fn is_listed(links: [Link], exposure: Exposure, limit: Day) -> Bool {
  any link in links { link.exposure == exposure and link.limit >= limit }
}

spec fn can_reach(
  contacts: [List<Contact>],
  links: [Link],
  exposure: Exposure,
  dog: DogId,
  limit: Day,
) -> Bool {
  any link in links {
    link.exposure == exposure
      and link.limit >= limit
      and not is_third_round(contacts, exposure, link.first_round, dog)
  }
}

// The exposure is listed, and can go on to every dog that it could with this first round and limit.
spec fn is_traced(
  contacts: [List<Contact>],
  links: [Link],
  exposure: Exposure,
  first_round: Exposure?,
  limit: Day,
) -> Bool {
  is_listed(links, exposure, limit) and every dog: DogId {
    is_third_round(contacts, exposure, first_round, dog)
      or can_reach(contacts, links, exposure, dog, limit)
  }
}

// Whatever follows from a positive test, or from a link within its limit, is a link too, unless
// its dog is protected that day.
pub spec fn is_complete(
  contacts: [List<Contact>],
  protections: [Protection],
  positives: [Positive],
  timings: Timings,
  links: [Link],
) -> Bool {
  every next: Exposure {
    every positive in positives {
      if follows_test(contacts, timings, positive, next) and not is_protected(protections, next) {
        is_traced(contacts, links, next, none, limit_of(timings, positive))
      }
    }
      and every link in links {
        if follows(contacts, timings, link, next)
            and next.day <= link.limit
            and not is_protected(protections, next) {
          is_traced(
            contacts,
            links,
            next,
            round_before(contacts, link.exposure, next.dog),
            link.limit,
          )
        }
      }
  }
}

// A test, or a link within its limit, would be passed straight on to the dog, but for its
// protection.
pub spec fn is_averted(
  contacts: [List<Contact>],
  protections: [Protection],
  positives: [Positive],
  timings: Timings,
  links: [Link],
  next: Exposure,
) -> Bool {
  is_protected(protections, next)
    and (any positive in positives { follows_test(contacts, timings, positive, next) }
      or any link in links {
        follows(contacts, timings, link, next) and next.day <= link.limit
      })
}

// The latest limit among an exposure's links: among all of them, among those that can pass it on to
// every dog that was there, and among those that can pass it on to each newcomer.
data Reach { listed: Day, everyone: Day? = none, newcomers: Map<DogId, Day> = Map() }

fn Reach.has_everyone(self, limit: Day) -> Bool { @everyone is some(day) and day >= limit }

fn Reach.has(self, dog: DogId, limit: Day) -> Bool {
  @has_everyone(limit) or (@newcomers.get(dog) is some(day) and day >= limit)
}

pub data Traced { links: List<Link>, averted: Set<Exposure> }

// Returns every exposure, with its shortest chain first. It's listed again for another chain only
// if that lets it reach another dog or a later day, since in a shared yard it has hundreds. Also
// returns those that protection averts.
pub fn trace_exposures(
  contacts: [List<Contact>],
  protections: [Protection],
  positives: [Positive],
  timings: Timings,
) -> Traced {
  claim is_founded(contacts, protections, positives, timings, result.links)
  claim is_complete(contacts, protections, positives, timings, result.links)
  claim every next: Exposure {
    result.averted.has(next)
      == is_averted(contacts, protections, positives, timings, result.links, next)
  }

  var links = List<Link>(), seen = Map<Exposure, Reach>(), averted = Set<Exposure>()
  for at, positive in positives {
    invariant every next: Exposure {
      every test in positives[..at] {
        if follows_test(contacts, timings, test, next) and not is_protected(protections, next) {
          is_traced(contacts, links, next, none, limit_of(timings, test))
        }
      }
    }

    invariant every next: Exposure {
      averted.has(next) == is_averted(contacts, protections, positives[..at], timings, [], next)
    }

    caused = Caused { exposures: caused_by_test(contacts, timings, positive) }
    limit = timings.last_traced_day(positive.day)
    add_links(contacts, protections, edit links, edit seen, caused, :tested(positive), limit)
    add_averted(protections, edit averted, caused.exposures)
  }

  var done = 0
  while done < links.size {
    invariant is_founded(contacts, protections, positives, timings, links)

    invariant every next: Exposure {
      every link in links[..done] {
        if follows(contacts, timings, link, next)
            and next.day <= link.limit
            and not is_protected(protections, next) {
          is_traced(
            contacts,
            links,
            next,
            round_before(contacts, link.exposure, next.dog),
            link.limit,
          )
        }
      }
    }

    invariant every next: Exposure {
      averted.has(next)
        == is_averted(contacts, protections, positives, timings, links[..done], next)
    }

    limit = links[done].limit
    caused = passed_on(contacts, timings, links[done], through: limit)
    add_links(contacts, protections, edit links, edit seen, caused, :exposed(done), limit)
    add_averted(protections, edit averted, caused.exposures)
    done += 1
  }

  Traced { links, averted }
}

fn add_averted(protections: [Protection], edit averted: Set<Exposure>, exposures: [Exposure]) {
  claim every next: Exposure {
    averted.has(next)
      == ((old averted).has(next) or (exposures.has(next) and is_protected(protections, next)))
  }

  for exposure in exposures {
    if protections[exposure.dog].has(exposure.day) { averted.add(exposure) }
  }
}

// What follows from a test, or from the exposure `earlier`. Newcomers are the dogs that weren't
// there for that.
data Caused { exposures: List<Exposure>, earlier: Exposure? = none, newcomers: List<DogId> = [] }

fn Caused.first_round(self, dog: DogId) -> Exposure? {
  if @newcomers.has(dog) { none } else { @earlier }
}

spec fn is_summary(contacts: [List<Contact>], links: [Link], seen: Map<Exposure, Reach>) -> Bool {
  every exposure: Exposure {
    if seen.get(exposure) is some(reach) { is_listed(links, exposure, reach.listed) }
  }
    and every exposure: Exposure, dog: DogId {
      if seen.get(exposure) is some(reach) {
        (if reach.everyone is some(limit) { can_reach(contacts, links, exposure, dog, limit) })
          and if reach.newcomers.get(dog) is some(limit) {
            can_reach(contacts, links, exposure, dog, limit)
          }
      }
    }
}

spec fn traces_as_much(contacts: [List<Contact>], links: [Link], old_links: [Link]) -> Bool {
  every exposure: Exposure, limit: Day {
    if is_listed(old_links, exposure, limit) { is_listed(links, exposure, limit) }
  }
    and every exposure: Exposure, dog: DogId, limit: Day {
      if can_reach(contacts, old_links, exposure, dog, limit) {
        can_reach(contacts, links, exposure, dog, limit)
      }
    }
}

fn add_links(
  contacts: [List<Contact>],
  protections: [Protection],
  edit links: List<Link>,
  edit seen: Map<Exposure, Reach>,
  caused: Caused,
  cause: Cause,
  limit: Day,
) {
  proved require is_summary(contacts, links, seen), has_its_newcomers(contacts, caused)
  claim is_summary(contacts, links, seen)
  claim every next in caused.exposures {
    is_protected(protections, next)
      or is_traced(contacts, links, next, caused.first_round(next.dog), limit)
  }

  claim traces_as_much(contacts, links, old links)
  claim links.size >= old links.size and every i in 0..old links.size { links[i] == (old links)[i] }
  claim every i in old links.size..links.size {
    links[i].cause == cause
      and links[i].limit == limit
      and caused.exposures.has(links[i].exposure)
      and not is_protected(protections, links[i].exposure)
      and links[i].first_round == caused.first_round(links[i].exposure.dog)
  }

  for exposure in caused.exposures {
    if protections[exposure.dog].has(exposure.day) { continue }
    link = Link { exposure, first_round: caused.first_round(exposure.dog), cause, limit }
    add_link(contacts, edit links, edit seen, link, caused.newcomers)
  }
}

fn add_link(
  contacts: [List<Contact>],
  edit links: List<Link>,
  edit seen: Map<Exposure, Reach>,
  link: Link,
  newcomers: [DogId],
) {
  proved require is_summary(contacts, links, seen)
  proved require are_newcomers(contacts, link.exposure, link.first_round, newcomers)
  claim is_summary(contacts, links, seen)
  claim is_traced(contacts, links, link.exposure, link.first_round, link.limit)
  claim traces_as_much(contacts, links, old links)
  claim links == old links or links == old links + [link]

  (is_first, limit) = (link.first_round is none, link.limit)
  if seen.get(link.exposure) is some(known) and known.listed >= limit {
    if known.has_everyone(limit) { return }
    if not is_first and newcomers.all(dog => known.has(dog, limit)) { return }
  }

  edit reach = seen.get_or_insert(link.exposure, Reach { listed: limit })
  reach.listed = max(reach.listed, limit)
  if is_first {
    reach.everyone = limit
  } else {
    for dog in newcomers {
      if not reach.has(dog, limit) { reach.newcomers[dog] = limit }
    }
  }

  links.push(link)
}

spec fn are_newcomers(
  contacts: [List<Contact>],
  exposure: Exposure,
  first_round: Exposure?,
  newcomers: [DogId],
) -> Bool {
  every dog: DogId {
    if first_round is not none and met(contacts, exposure.giver, dog, exposure.day) {
      newcomers.has(dog) == not is_third_round(contacts, exposure, first_round, dog)
    }
  }
}

spec fn has_its_newcomers(contacts: [List<Contact>], caused: Caused) -> Bool {
  every next in caused.exposures {
    are_newcomers(contacts, next, caused.earlier, caused.newcomers)
  }
}

fn caused_by_test(
  contacts: [List<Contact>],
  timings: Timings,
  positive: Positive,
) -> List<Exposure> {
  claim every next: Exposure {
    result.has(next) == follows_test(contacts, timings, positive, next)
  }

  infectious = timings.infectious_around(positive.day)
  var caused = List<Exposure>()
  for contact in contacts[positive.dog] {
    add_days(edit caused, positive.dog, contact.companion, contact.days.overlap(infectious))
  }

  caused
}

fn passed_on(contacts: [List<Contact>], timings: Timings, link: Link, through: Day) -> Caused {
  claim every next: Exposure {
    result.exposures.has(next) == (follows(contacts, timings, link, next) and next.day <= through)
  }

  claim every next in result.exposures {
    result.first_round(next.dog) == round_before(contacts, link.exposure, next.dog)
  }

  claim has_its_newcomers(contacts, result)

  earlier = link.exposure
  infectious =
    timings.infectious_after(earlier.day).overlap(Span { first: earlier.day, last: through })
  present = dogs_at(contacts, earlier)
  in_first_round = link.first_round.map(first => dogs_at(contacts, first)) else []
  var exposures = List<Exposure>(), newcomers = List<DogId>()
  for at, contact in contacts[earlier.dog] {
    invariant every next in exposures {
      follows(contacts, timings, link, next) and next.day <= through
    }

    invariant every each in newcomers { not present.has(each) }
    invariant every next: Exposure {
      every done in contacts[earlier.dog][..at] {
        if done.companion == next.dog
            and done.days.has(next.day)
            and next.day <= through
            and follows(contacts, timings, link, next) {
          exposures.has(next) and (present.has(next.dog) or newcomers.has(next.dog))
        }
      }
    }

    (dog, days) = (contact.companion, contact.days.overlap(infectious))
    if days.is_empty() or dog == earlier.giver { continue }

    if not present.has(dog) {
      newcomers.push_unique(dog)
    } else if in_first_round.has(dog) {
      continue
    }

    add_days(edit exposures, earlier.dog, dog, days)
  }

  Caused { exposures, earlier, newcomers }
}

// The giver of an exposure, and its companions of that day.
fn dogs_at(contacts: [List<Contact>], exposure: Exposure) -> List<DogId> {
  claim every dog: DogId {
    result.has(dog) == (dog == exposure.giver or met(contacts, exposure.giver, dog, exposure.day))
  }

  var dogs: List<DogId> = [exposure.giver]
  for contact in contacts[exposure.giver] {
    if contact.days.has(exposure.day) { dogs.push(contact.companion) }
  }

  dogs
}

fn add_days(edit caused: List<Exposure>, giver: DogId, dog: DogId, days: Span) {
  claim every next: Exposure {
    caused.has(next)
      == ((old caused).has(next)
        or (next.giver == giver and next.dog == dog and days.has(next.day)))
  }

  for day in days.first..days.last + 1 { caused.push(Exposure { dog, giver, day }) }
}

// But for its limit, a link would be passed straight on to the dog, on a day after all of the dog's
// own exposures, when it isn't protected.
pub spec fn is_cut_off(
  contacts: [List<Contact>],
  protections: [Protection],
  timings: Timings,
  links: [Link],
  dog: DogId,
) -> Bool {
  any next: Exposure {
    next.dog == dog
      and not is_protected(protections, next)
      and is_after_its_last(links, next)
      and any link in links {
        follows(contacts, timings, link, next) and next.day > link.limit
      }
  }
}

spec fn is_after_its_last(links: [Link], next: Exposure) -> Bool {
  every link in links {
    if link.exposure.dog == next.dog { link.exposure.day < next.day }
  }
}

pub fn find_cut_off(
  contacts: [List<Contact>],
  protections: [Protection],
  timings: Timings,
  links: [Link],
) -> Set<DogId> {
  claim every dog: DogId {
    result.has(dog) == is_cut_off(contacts, protections, timings, links, dog)
  }

  last_days = last_days_exposed(links)
  var dogs = Set<DogId>()
  for at, link in links {
    invariant every next: Exposure {
      every done in links[..at] {
        if follows(contacts, timings, done, next)
            and next.day > done.limit
            and not is_protected(protections, next)
            and is_after_its_last(links, next) {
          dogs.has(next.dog)
        }
      }
    }

    invariant every dog in dogs { is_cut_off(contacts, protections, timings, links, dog) }

    missed = past_limit(contacts, timings, link)
      .filter(next => is_later(next, last_days) and not protections[next.dog].has(next.day))
    dogs.extend(missed.map(next => next.dog))
  }

  dogs
}

fn past_limit(contacts: [List<Contact>], timings: Timings, link: Link) -> List<Exposure> {
  claim every next: Exposure {
    result.has(next) == (follows(contacts, timings, link, next) and next.day > link.limit)
  }

  last_infectious = timings.infectious_after(link.exposure.day).last
  if last_infectious <= link.limit { return [] }

  caused = passed_on(contacts, timings, link, through: last_infectious)
  caused.exposures.filter(next => next.day > link.limit)
}

fn last_days_exposed(links: [Link]) -> Map<DogId, Day> {
  claim every next: Exposure { is_later(next, result) == is_after_its_last(links, next) }

  var last_days = Map<DogId, Day>()
  for link in links {
    if is_later(link.exposure, last_days) { last_days[link.exposure.dog] = link.exposure.day }
  }

  last_days
}

fn is_later(exposure: Exposure, last_days: Map<DogId, Day>) -> Bool {
  if last_days.get(exposure.dog) is some(last) { exposure.day > last } else { true }
}

// Returns the positive test behind the exposure at this position, and the chain from one to the
// other.
pub fn chain_to(links: [Link], position: Size) -> (Positive, List<Exposure>) {
  var chain = List<Exposure>(), at = position
  loop {
    chain.push(links[at].exposure)
    match links[at].cause {
      :tested(positive) => return (positive, chain.reversed())
      :exposed(earlier) => at = earlier
    }
  }
}
