// The promises that the manager relies on, stated from the rows of her files to the release dates.
part of assessment

// No positive row is overlooked, for the dog itself or for one that shares its pen.
pub proof fn every_positive_row_counts(
  facts: Facts,
  found: Assessment,
  row: TestResult,
  dog: DogId,
  other: DogId,
  day: Day,
) {
  require found == Assessment(facts), facts.results.has(row), row.is_positive
  require dog < found.names.size, found.names[dog].key == row.dog.key
  require -facts.timings.before_positive <= day - row.day <= facts.timings.after_positive
  claim is_kept_through(found.releases[dog], day)
  claim if shared_pen(found.housings, dog, other, day) {
    is_kept_through(found.releases[other], day + facts.timings.quarantine)
  }

  positive = Positive { dog, day: row.day }
  prove found.positives.has(positive)
  if shared_pen(found.housings, dog, other, day) {
    exposure.companion_is_exposed(
      found.contacts, found.positives, found.timings, found.links, positive, other, day,
    )
  }
}
