// What holds of any list of exposures that's founded and complete.
part of exposure

pub proof fn companion_is_exposed(
  contacts: [List<Contact>],
  protections: [Protection],
  positives: [Positive],
  timings: Timings,
  links: [Link],
  positive: Positive,
  dog: DogId,
  day: Day,
) {
  require is_complete(contacts, protections, positives, timings, links), positives.has(positive)
  require met(contacts, positive.dog, dog, day)
  require not is_protected(protections, Exposure { dog, giver: positive.dog, day })
  require -timings.before_positive <= day - positive.day <= timings.after_positive
  claim any link in links { link.exposure.dog == dog and link.exposure.day == day }
}

// The harm: the rule against mutual exposure never shields a dog that had no part in the first
// round. `first.dog` passes its exposure to `mate`, who passes it to `newcomer`.
pub proof fn newcomer_is_exposed(
  contacts: [List<Contact>],
  protections: [Protection],
  positives: [Positive],
  timings: Timings,
  links: [Link],
  first: Exposure,
  mate: DogId,
  mate_day: Day,
  newcomer: DogId,
  day: Day,
  limit: Day,
) {
  require is_complete(contacts, protections, positives, timings, links)
  require can_reach(contacts, links, first, mate, limit), day <= limit
  require mate != first.giver, newcomer != first.giver, newcomer != first.dog
  require not met(contacts, first.giver, newcomer, first.day)
  require met(contacts, first.dog, mate, mate_day), met(contacts, mate, newcomer, day)
  require not is_protected(protections, Exposure { dog: mate, giver: first.dog, day: mate_day })
  require not is_protected(protections, Exposure { dog: newcomer, giver: mate, day })
  require timings.from_exposure <= mate_day - first.day <= timings.through_exposure
  require timings.from_exposure <= day - mate_day <= timings.through_exposure
  claim any link in links { link.exposure.dog == newcomer and link.exposure.day == day }
}

// No exposure is later than the limit of the test that its chain starts from.
pub proof fn exposure_is_limited(
  contacts: [List<Contact>],
  protections: [Protection],
  positives: [Positive],
  timings: Timings,
  links: [Link],
  at: Size,
) {
  decreases at
  require is_founded(contacts, protections, positives, timings, links), at < links.size
  claim links[at].exposure.day <= links[at].limit
  claim any positive in positives { links[at].limit == limit_of(timings, positive) }

  if links[at].cause is :exposed(earlier) {
    exposure_is_limited(contacts, protections, positives, timings, links, earlier)
  }
}

// After `last`, the dogs in the group meet only each other, and a companion's companion is one too.
pub spec fn is_closed_group(contacts: [List<Contact>], group: [Bool], last: Day) -> Bool {
  every dog: Int, other: Int, day: Day {
    if day > last and met(contacts, other, dog, day) and is_in(group, dog) {
      is_in(group, other) and every third: Int, later: Day {
        if later >= day and met(contacts, dog, third, later) and third != other {
          met(contacts, other, third, day)
        }
      }
    }
  }
}

pub spec fn is_in(group: [Bool], dog: Int) -> Bool { 0 <= dog < group.size and group[dog] }

// In a closed group, an exposure after `last` can only cause a second round, which causes nothing.
pub proof fn exposure_dies_out(
  contacts: [List<Contact>],
  protections: [Protection],
  positives: [Positive],
  timings: Timings,
  links: [Link],
  group: [Bool],
  last: Day,
) {
  require is_founded(contacts, protections, positives, timings, links),
    is_closed_group(contacts, group, last)
  require every positive in positives {
    if is_in(group, positive.dog) { positive.day <= last }
  }

  claim every link in links {
    if is_in(group, link.exposure.dog) {
      link.exposure.day
        <= last + max(timings.after_positive, timings.through_exposure) + timings.through_exposure
    }
  }

  // Only a link that comes from a test, or from an exposure no later than `last`, can cause
  // another.
  prove every link in links {
    if is_in(group, link.exposure.dog) and (link.first_round?.day else last) <= last {
      link.exposure.day <= last + max(timings.after_positive, timings.through_exposure)
    }
  }
}

// `ids` has each dog's number in `new_contacts`, where the same dogs meet on the same days.
pub spec fn are_renumbered(
  contacts: [List<Contact>],
  new_contacts: [List<Contact>],
  ids: [DogId],
) -> Bool {
  every dog in 0..ids.size, other in 0..ids.size { (ids[dog] == ids[other]) == (dog == other) }
    and every dog: Int, other: Int, day: Day {
      if met(contacts, dog, other, day) { 0 <= dog < ids.size and 0 <= other < ids.size }
    }
    and every dog in 0..ids.size, other in 0..ids.size, day: Day {
      met(contacts, dog, other, day) == met(new_contacts, ids[dog], ids[other], day)
    }
}

// More positive tests and less protection never remove an exposure. The proof follows its chain
// back to its test.
pub proof fn exposure_is_kept(
  contacts: [List<Contact>],
  protections: [Protection],
  positives: [Positive],
  links: [Link],
  new_contacts: [List<Contact>],
  new_protections: [Protection],
  new_positives: [Positive],
  new_links: [Link],
  timings: Timings,
  ids: [DogId],
  at: Size,
) {
  decreases at
  require is_founded(contacts, protections, positives, timings, links), at < links.size
  require is_complete(new_contacts, new_protections, new_positives, timings, new_links)
  require are_renumbered(contacts, new_contacts, ids)
  require every positive in positives {
    positive.dog < ids.size and new_positives.has(Positive { ..positive, dog: ids[positive.dog] })
  }

  require every next: Exposure {
    if next.dog < ids.size and is_protected(new_protections, renumbered(next, ids)) {
      is_protected(protections, next)
    }
  }

  claim links[at].exposure.dog < ids.size
    and links[at].exposure.giver < ids.size
    and is_listed(new_links, renumbered(links[at].exposure, ids), links[at].limit)
  claim every dog, id in ids {
    is_third_round(contacts, links[at].exposure, links[at].first_round, dog)
      or can_reach(
        new_contacts,
        new_links,
        renumbered(links[at].exposure, ids),
        id,
        links[at].limit,
      )
  }

  if links[at].cause is :exposed(earlier) {
    exposure_is_kept(
      contacts, protections, positives, links, new_contacts, new_protections, new_positives,
      new_links, timings, ids, earlier,
    )
    (before, after) =
      (renumbered(links[earlier].exposure, ids), renumbered(links[at].exposure, ids))
    prove is_traced(
      new_contacts,
      new_links,
      after,
      round_before(new_contacts, before, after.dog),
      links[at].limit,
    )
  }
}

spec fn renumbered(exposure: Exposure, ids: [DogId]) -> Exposure {
  Exposure { ..exposure, dog: ids.get(exposure.dog) else 0, giver: ids.get(exposure.giver) else 0 }
}
