import ./tests/helpers/samples

const for_good = Int.max_value()

type Meeting = (DogId, DogId, Day, Day)

// Dog 0 tests positive on day 10, so it's infectious from day 9 to day 12. Each meeting is two
// dogs, a first day and a last day.
fn links_of(meetings: [Meeting]) -> List<Link> {
  var contacts = List.filled(5, List<Contact>())
  for (one, other, first, last) in meetings {
    contact = Contact { companion: other, pen: "A", days: Span { first, last }, is_doubtful: false }
    contacts[other].push(Contact { ..contact, companion: one })
    contacts[one].push(contact)
  }

  trace_exposures(
    contacts,
    List.filled(5, Protection {}),
    [Positive { dog: 0, day: 10 }],
    samples.timings,
  ).links
}

fn last_exposures(meetings: [Meeting]) -> List<Day?> {
  links = links_of(meetings)
  List.filled_by(5, dog => {
    links.filter(link => link.exposure.dog == dog).map(link => link.exposure.day).max()
  })
}

test "a positive dog exposes its companions only on its infectious days" {
  expect last_exposures([(0, 1, 0, 8), (0, 2, 0, 9), (0, 3, 12, 20), (0, 4, 13, 13)])
    == [none, none, 9, 12, none]
}

test "an exposed dog exposes its companions only on the days when it may be infectious" {
  expect last_exposures([(0, 1, 10, 10), (1, 2, 0, 12), (1, 3, 13, 20), (1, 4, 16, 16)])
    == [none, 10, none, 15, none]
}

test "exposure follows a chain, which can be read back to its test" {
  links = links_of([(0, 1, 10, 10), (1, 2, 13, 13), (2, 3, 18, 18), (3, 4, 22, 22)])
  (positive, chain) = chain_to(links, links.size - 1)
  expect positive == Positive { dog: 0, day: 10 }
  expect chain.map(step => (step.giver, step.dog, step.day))
    == [(0, 1, 10), (1, 2, 13), (2, 3, 18), (3, 4, 22)]
}

test "two dogs that stay together don't pass an exposure back" {
  expect last_exposures([(0, 1, 0, for_good)]) == [none, 12, none, none, none]
  expect last_exposures([(0, 1, 10, 10), (1, 2, 0, for_good)]) == [none, 10, 15, none, none]
}

test "dogs that were exposed together expose each other for one more round" {
  meetings: List<Meeting> = [
    (0, 1, 0, 10),
    (0, 2, 0, 10),
    (0, 3, 0, 10),
    (1, 2, 0, for_good),
    (1, 3, 0, for_good),
    (2, 3, 0, for_good),
  ]
  expect last_exposures(meetings) == [none, 15, 15, 15, none]
}

test "the second round still reaches a new companion" {
  meetings: List<Meeting> = [(0, 1, 0, 10), (0, 2, 0, 10), (1, 2, 0, for_good), (2, 3, 20, 20)]
  expect last_exposures(meetings) == [none, 15, 15, 20, none]
}

test "each newcomer's second round reaches the next newcomer" {
  meetings: List<Meeting> = [
    (0, 1, 10, 10),
    (0, 2, 10, 10),
    (1, 2, 15, 15),
    (1, 3, 15, 15),
    (2, 3, 20, 20),
    (2, 4, 20, 20),
    (3, 4, 25, 25),
  ]
  exposures = links_of(meetings).map(link => link.exposure)
  expect exposures.any(step => (step.giver, step.dog, step.day) == (3, 4, 25))
}

test "a dog that was exposed first can be exposed again by one that was exposed separately" {
  expect last_exposures([(0, 1, 9, 9), (0, 2, 12, 12), (1, 2, 17, 17)])
    == [none, 17, 12, none, none]
}
