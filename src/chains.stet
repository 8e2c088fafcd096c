// What holds of any list of exposures that's founded and complete.
part of exposure

pub proof fn companion_is_exposed(
  contacts: [List<Contact>],
  positives: [Positive],
  timings: Timings,
  links: [Link],
  positive: Positive,
  dog: DogId,
  day: Day,
) {
  require is_complete(contacts, positives, timings, links), positives.has(positive)
  require met(contacts, positive.dog, dog, day)
  require -timings.before_positive <= day - positive.day <= timings.after_positive
  claim any link in links { link.exposure.dog == dog and link.exposure.day == day }

  prove is_listed(links, Exposure { dog, giver: positive.dog, day, is_second_round: false })
}
