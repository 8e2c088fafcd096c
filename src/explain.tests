import ./tests/helpers/samples { facts_of }

fn contacts_of(found: Assessment, dog: DogId) -> List<Text> {
  contact_lines(
    found,
    dog,
    found.links.filter(link => link.exposure.dog == dog).map(link => link.exposure),
  )
}

test "a chain is told from its test, with the steps that are still to come marked" {
  moves: List<Str> = ["01,Rex,outside,A", "01,Bo,outside,A", "01,Ann,outside,B", "10,Bo,A,B"]
  found = Assessment(facts_of(moves, ["10,Rex,positive"], on: 14))
  release = found.releases[0] else panic("Ann was exposed")
  expect chain_lines(found, release.cause) == [
    "2027-01-10  Rex tested positive",
    "2027-01-10  Rex exposed Bo in A",
    "2027-01-15  Bo exposed Ann in B [expected]",
  ]
  expect contacts_of(found, 0) == [
    "2027-01-12 to 2027-01-14  in B with Bo (exposed earlier)",
    "2027-01-15  in B with Bo (exposed earlier) [expected]",
  ]
}

test "each pen and each run of days has its own line" {
  moves: List<Str> = [
    "01,Rex,outside,A",
    "01,Bo,outside,A",
    "09,Bo,A,B",
    "11 08:00,Rex,A,B",
    "12 08:00,Rex,B,A",
    "12 09:00,Bo,B,A",
  ]
  expect contacts_of(Assessment(facts_of(moves, ["10,Rex,positive"])), 0) == [
    "2027-01-09  in A with Rex (positive)",
    "2027-01-11 to 2027-01-12  in B with Rex (positive)",
    "2027-01-12  in A with Rex (positive)",
  ]
}

test "a contact that rests on a damaged history says so" {
  moves: List<Str> = ["01,Rex,outside,C", "01,Bo,outside,A", "10,Rex,A,C"]
  expect contacts_of(Assessment(facts_of(moves, ["10,Rex,positive"])), 0)
    == ["2027-01-09 to 2027-01-10  in A with Rex (positive) [housing in doubt]"]
}

test "a flag names the lines to look at" {
  found = Assessment(facts_of(["01,Bo,A,B", "02,Bo,C,", "03,Bo,,D", "04,Bo,D,"], []))
  expect found.housings[0].flags.map(flag_text) == [
    "Gap: its first move is from A (2027-01-01, line 2), with no arrival from outside.",
    "Contradiction: it went to B (2027-01-01, line 2), but next came from C (2027-01-02, line 3).",
    "Gap: it went to unknown (2027-01-02, line 3), but next came from unknown (2027-01-03, line 4).",
    "Gap: its last move is to an unknown place (2027-01-04, line 5).",
  ]
}

test "an unknown place at either end is a gap, however it's written" {
  unknown = each("unknown", "?", "")
  (to, from) = each((unknown, "A"), ("A", unknown))
  found = Assessment(facts_of(["01,Bo,outside,{to}", "02,Bo,{from},B"], []))
  expect found.housings[0].flags.map(flag => flag_text(flag).starts_with("Gap: ")) == [true]
}
