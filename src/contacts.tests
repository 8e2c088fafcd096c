import ./tests/helpers/samples { housing_of }

// Returns the days on which Ann shared a pen with Bo. Each row has a date in January 1970.
fn days_together(ann: [Str], bo: [Str]) -> List<Span> {
  contacts = find_contacts([housing_of(ann), housing_of(bo)])
  expect contacts[0].map(contact => contact.days) == contacts[1].map(contact => contact.days)
  expect contacts[0].all(contact => contact.companion == 1)
  expect contacts[1].all(contact => contact.companion == 0)
  contacts[0].map(contact => contact.days)
}

test "dogs are in contact while their stays in one pen overlap" {
  expect days_together(["01,outside,A", "05,A,B"], ["03,outside,a", "09,A,outside"])
    == [Span { first: 2, last: 4 }]
}

test "dogs in different pens, or both outside, are not in contact" {
  expect days_together(["01,outside,A", "05,A,outside"], ["01,outside,B", "05,B,outside"])
    .is_empty()
}

test "a dog that takes over a pen as another leaves is not in contact" {
  arrival = each("05 09:00", "05 14:00", "06")
  expect days_together(["01,outside,A", "05 09:00,A,B"], ["{arrival},outside,A"]).is_empty()
}

test "dogs may have met on the day of a move that has no time" {
  (departure, arrival) = each(("05", "05"), ("05 09:00", "05"), ("05", "05 23:59"))
  expect days_together(["01,outside,A", "{departure},A,B"], ["{arrival},outside,A"])
    == [Span { first: 4, last: 4 }]
}

test "a dog that goes out and back in a day isn't its own companion" {
  expect days_together(["01,outside,A", "05,A,B", "05,B,A"], []).is_empty()
}
