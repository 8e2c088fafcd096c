// What holds of any list of exposures that's founded and complete.
part of exposure

pub proof fn companion_is_exposed(
  contacts: [List<Contact>],
  positives: [Positive],
  timings: Timings,
  links: [Link],
  positive: Positive,
  dog: DogId,
  day: Day,
) {
  require is_complete(contacts, positives, timings, links), positives.has(positive)
  require met(contacts, positive.dog, dog, day)
  require -timings.before_positive <= day - positive.day <= timings.after_positive
  claim any link in links { link.exposure.dog == dog and link.exposure.day == day }

  prove is_listed(links, Exposure { dog, giver: positive.dog, day, is_second_round: false })
}

// After `last`, the dogs in the group meet only each other, and a companion's companion is one too.
pub spec fn is_closed_group(contacts: [List<Contact>], group: [Bool], last: Day) -> Bool {
  every dog: Int, other: Int, day: Day {
    if day > last and met(contacts, other, dog, day) and is_in(group, dog) {
      is_in(group, other) and every third: Int, later: Day {
        if later >= day and met(contacts, dog, third, later) and third != other {
          met(contacts, other, third, day)
        }
      }
    }
  }
}

pub spec fn is_in(group: [Bool], dog: Int) -> Bool { 0 <= dog < group.size and group[dog] }

// In a closed group, an exposure after `last` can only cause a second round, which causes nothing.
pub proof fn exposure_dies_out(
  contacts: [List<Contact>],
  positives: [Positive],
  timings: Timings,
  links: [Link],
  group: [Bool],
  last: Day,
) {
  require is_founded(contacts, positives, timings, links), is_closed_group(contacts, group, last)
  require every positive in positives {
    if is_in(group, positive.dog) { positive.day <= last }
  }

  claim every link in links {
    if is_in(group, link.exposure.dog) {
      link.exposure.day
        <= last + max(timings.after_positive, timings.through_exposure) + timings.through_exposure
    }
  }

  prove every link in links {
    met(contacts, link.exposure.giver, link.exposure.dog, link.exposure.day)
  }

  prove every link in links {
    if is_in(group, link.exposure.dog) and not link.exposure.is_second_round {
      link.exposure.day <= last + max(timings.after_positive, timings.through_exposure)
    }
  }
}
