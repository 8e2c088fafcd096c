import ./calendar { When }
import ./tests/helpers/samples { facts_of, january, safeguard_facts }

const pen_mates: List<Str> = ["01,Rex,outside,A", "01,Bo,outside,A", "01,Ann,outside,B"]

// Lists each dog with its status, and the day of January on which it may leave.
fn standings(facts: Facts) -> Text {
  found = Assessment(facts)
  List
    .filled_by(found.names.size, dog => {
      day = found.releases[dog].map(release => " {release.day - january(0)}") else ""
      "{found.name(dog)} {found.status(dog).text}{day}"
    })
    .join(", ")
}

test "a dog is cleared on the day after its time has run, and no sooner" {
  (on, expected) = each(
    (12, "Bo quarantine 20, Rex positive 13"),
    (13, "Bo quarantine 20, Rex cleared 13"),
    (19, "Bo quarantine 20, Rex cleared 13"),
    (20, "Bo cleared 20, Rex cleared 13"),
  )
  expect standings(facts_of(pen_mates, ["10,REX,positive"], on)) == "Ann not exposed, {expected}"
}

test "a negative result shortens nothing" {
  results: List<Str> = ["10,Rex,positive", "10,Rex,negative", "12,Bo,negative"]
  expect standings(facts_of(pen_mates, results, on: 12))
    == "Ann not exposed, Bo quarantine 20, Rex positive 13"
}

test "a short quarantine doesn't release a dog that may be infectious" {
  var facts = facts_of(pen_mates, ["10,Rex,positive"], on: 17)
  facts.timings.quarantine = 0
  expect standings(facts) == "Ann not exposed, Bo quarantine 18, Rex cleared 13"
}

test "two positive dogs in a pen expose each other" {
  expect standings(facts_of(pen_mates, ["10,Rex,positive", "11,Bo,positive"]))
    == "Ann not exposed, Bo cleared 20, Rex quarantine 21"
}

test "a flagged dog is held, whether its quarantine is over or it had none" {
  moves = pen_mates + ["15,Bo,C,D", "15,Ann,B,unknown"]
  expect standings(facts_of(moves, ["10,Rex,positive"], on: 30))
    == "Ann HOLD, Bo HOLD 20, Rex cleared 13"
}

test "a pen is the same pen, whatever spaces or invisible marks were pasted in with its name" {
  pen = each(
    "Pen\u{a0}1",
    "Pen \u{202f}1",
    "Pen 1\u{200b}",
    "\u{200e}Pen 1",
    "\u{feff} Pen 1",
    "P\u{ad}en 1",
  )
  facts = facts_of(["01,Rex,outside,Pen 1", "01,Bo,outside,{pen}"], ["10,Rex,positive"], on: 12)
  expect standings(facts) == "Bo quarantine 20, Rex positive 13"
}

test "a move with no time doesn't expose a dog before it arrived, or after it left" {
  moves = each(
    ["01,Rex,outside,B", "10 09:00,Rex,B,C", "10 15:00,Bo,outside,A", "10,Bo,A,B"],
    ["01,Bo,outside,A", "10,Bo,A,B", "10 09:00,Bo,B,outside", "10 15:00,Rex,outside,A"],
  )
  expect standings(facts_of(moves, ["10,Rex,positive"], on: 12))
    == "Bo not exposed, Rex positive 13"
}

test "a tested dog that isn't in the log is held" {
  expect standings(facts_of([], ["10,Rx,positive", "10,Zed,negative"])) == "Rx HOLD 13, Zed HOLD"
}

test "dogs that stay together get out, while others go on moving and testing positive" {
  moves = pen_mates + ["01,Cy,outside,A", "25,Ann,B,C", "29,Ann,C,B"]
  expect standings(facts_of(moves, ["01,Rex,positive", "29,Ann,positive"], on: each(29, 31)))
    == "Ann positive 32, Bo cleared 16, Cy cleared 16, Rex cleared 4"
}

// Ann exposes Bo through the 15th, so Bo may be infectious through the 20th. Cy never met Rex.
test "a dog that joins a pen gets its second round, however early it joins" {
  joins = "{each(11, 15, 16, 20)},Cy,outside,A"
  moves: List<Str> = [
    "01,Rex,outside,A",
    "01,Ann,outside,A",
    "01,Bo,outside,A",
    "10,Rex,A,B",
    joins,
  ]
  expect standings(facts_of(moves, ["10,Rex,positive"], on: 23)).contains("Cy quarantine 28")
}

// In these two, Ann's test is traced through the 44th day.
test "pen mates that take turns to go out keep exposure going until the limit" {
  var facts = facts_of(
    ["01,Ann,outside,A", "01,Bo,outside,A", "01,Cy,outside,A"],
    ["02,Ann,positive"],
    on: 400,
  )
  outings =
    facts_of(["02,Bo,A,outside", "04,Bo,outside,A", "05,Cy,A,outside", "07,Cy,outside,A"], []).moves
  weeks = each(8, 52)
  for week in 0..weeks {
    facts.moves += outings.map(move => Move {
      ..move,
      when: When { day: move.when.day + 7 * week },
    })
  }

  last = Assessment(facts).releases.filter_map(release => release?.day).max()
  expect last == january(52)
}

test "two dogs that count as being in the same two pens keep exposure going until the limit" {
  moves: List<Str> = ["01,Ann,outside,A", "01,Bo,outside,B", "01,Cy,outside,B", "01,Di,outside,B"]
  slips: List<Str> = ["01,Cy,outside,A", "01,Di,outside,A"]
  on = each(100, 200)
  doubtful = Assessment(facts_of(slips + moves, ["02,Ann,positive"], on))
  expect [0, 1, 2, 3].map(dog => doubtful.status(dog)) == [:cleared, :cleared, :held, :held]
  expect doubtful.releases.filter_map(release => release?.day).max() == january(52)

  corrected = Assessment(facts_of(slips[..each(0, 1)] + moves, ["02,Ann,positive"], on))
  expect corrected.releases.all(release => (release?.day else 0) < january(31))
}

test "an extra contact can make a round the second, and so bring a companion's date forward" {
  moves: List<Str> = [
    "01,Rex,outside,A",
    "01,Bo,outside,A",
    "01,Ann,outside,B",
    "01,Cy,outside,B",
    "09 12:00,Rex,A,outside",
    "10,Bo,A,B",
  ]
  results: List<Str> = ["10,Rex,positive"]
  expect standings(facts_of(moves, results))
    == "Ann quarantine 27, Bo cleared 17, Cy quarantine 27, Rex cleared 13"

  ann_visits = moves + ["09 08:00,Ann,B,A", "09 09:00,Ann,A,B"]
  expect standings(facts_of(ann_visits, results))
    == "Ann quarantine 27, Bo quarantine 27, Cy quarantine 27, Rex cleared 13"
  expect standings(facts_of(ann_visits + ["09 08:00,Cy,B,A", "09 09:00,Cy,A,B"], results))
    == "Ann quarantine 22, Bo quarantine 22, Cy quarantine 22, Rex cleared 13"
}

// A third round would have left the pen infectious through the 25th.
test "a dog that joins a pen after its second round is over isn't exposed" {
  (day, expected) = each((20, "Di quarantine 28"), (21, "Di not exposed"))
  moves = ["Rex", "Ann", "Bo", "Cy"].map(dog => "01,{dog},outside,A")
    + ["10,Rex,A,B", "{day},Di,outside,A"]
  expect standings(facts_of(moves, ["10,Rex,positive"], on: 23)).contains(expected)
}

// Bo is with Rex on his infectious 9th and 10th, and then with Ann.
const chain: List<Str> = ["01,Rex,outside,A", "01,Bo,outside,A", "01,Ann,outside,B", "10,Bo,A,B"]

test "a contact on a protected day isn't passed on, and an earlier one is" {
  (row, expected) = each(
    ("05,Bo,vaccinated", "Ann not exposed, Bo protected"),
    ("06,Bo,vaccinated", "Ann quarantine 22, Bo quarantine 17"),
    ("07,Bo,vaccinated", "Ann quarantine 23, Bo quarantine 18"),
    ("12,Bo,protective titer", "Ann not exposed, Bo protected"),
    ("13,Bo,protective titer", "Ann quarantine 22, Bo quarantine 17"),
  )
  expect standings(safeguard_facts(chain, ["10,Rex,positive", row], on: 14))
    == "{expected}, Rex cleared 13"
}

test "a vaccinated dog that tests positive exposes others, and can be exposed" {
  results: List<Str> = ["01,Rex,vaccinated", "10,Rex,positive", "11,Bo,positive"]
  expect standings(safeguard_facts(pen_mates, results))
    == "Ann not exposed, Bo cleared 20, Rex quarantine 21"
}

test "protection lifts no hold" {
  results: List<Str> = ["10,Rex,positive", "01,Bo,vaccinated", "01,Zed,vaccinated"]
  expect standings(safeguard_facts(pen_mates + ["15,Bo,C,D"], results))
    == "Ann not exposed, Bo HOLD, Rex cleared 13, Zed HOLD"
}
