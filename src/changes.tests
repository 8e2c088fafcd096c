import ./tests/helpers/samples { facts_of, january, safeguard_facts }

// Bo lives with Rex until the 10th, and then with Ann.
const moves: List<Str> = ["01,Rex,outside,A", "01,Bo,outside,A", "01,Ann,outside,B", "10,Bo,A,B"]

fn changes_between(old_facts: Facts, facts: Facts) -> Changes {
  compare(old_facts, facts, Assessment(facts))
}

fn brief(standing: Outcome) -> Text {
  day = standing.release.map(release => "{release - january(0)}") else "none"
  if standing.is_flagged { "{day}!" } else { day }
}

fn summary(old_facts: Facts, facts: Facts) -> List<Text> {
  changes_between(old_facts, facts).dogs.map(change => {
    "{change.dog} {brief(change.before)} > {brief(change.after)}: {change.reasons.join(" ")}"
  })
}

test "a backdated positive moves every date down its chain" {
  old_facts = facts_of(moves, ["18,Ann,positive"])
  facts = facts_of(moves, ["18,Ann,positive", "09,Rex,positive"])
  reason = "Because of Rex's positive test of 2027-01-09, which is new."
  expect summary(old_facts, facts) == ["Ann 21 > 23: {reason}", "Rex none > 12: {reason}"]

  changes = changes_between(old_facts, facts)
  expect changes.news == ["New: Rex's positive test of 2027-01-09."]
  expect changes.dogs[0].chain.last() == "2027-01-15  Bo exposed Ann in B"
}

test "a new positive that moves nothing is still news" {
  old_facts = facts_of(moves, ["18,Ann,positive"])
  changes = changes_between(old_facts, facts_of(moves, ["18,Ann,positive", "17,ann,positive"]))
  expect changes.news == ["New: Ann's positive test of 2027-01-17."] and changes.dogs.is_empty()
}

test "a withdrawn positive is named" {
  reason = "Because Ann's positive test of 2027-01-18 was withdrawn."
  expect summary(facts_of(moves, ["18,Ann,positive"]), facts_of(moves, ["18,Ann,negative"]))
    == ["Ann 21 > none: {reason}", "Bo 28 > none: {reason}"]
}

test "a dog that's gone from the files is still reported" {
  expect summary(facts_of([], ["10,Rx,positive", "10,Zed,negative"]), facts_of([], [])) == [
    "Rx 13! > none: Because Rx's positive test of 2027-01-10 was withdrawn.",
    "Zed none! > none: A result was added or withdrawn for this dog, which isn't in the move log.",
  ]
}

test "a change of housing isn't blamed on a positive that came with it" {
  old_facts = facts_of(moves, ["09,Rex,positive"])
  facts =
    facts_of(moves + ["14,Bo,B,C", "01,Zed,outside,Z"], ["09,Rex,positive", "10,Zed,positive"])
  expect summary(old_facts, facts) == [
    "Ann 23 > 22: A move was added: Bo from B to C on 2027-01-14.",
    "Zed none > 13: Because of Zed's positive test of 2027-01-10, which is new.",
  ]
}

test "a date that moves for two reasons gets both" {
  var facts = facts_of(moves, ["17,Ann,positive", "18,Ann,positive"])
  facts.timings.quarantine = 9
  reason = "Because of Ann's positive test of 2027-01-18, which is new."
  expect summary(facts_of(moves, ["17,Ann,positive"]), facts)
    == ["Ann 20 > 21: {reason}", "Bo 27 > 30: The disease's timings changed. {reason}"]
}

test "a corrected move of a dog that's no longer on the chain is named" {
  corrected = moves[..3] + ["10,Bo,A,C"]
  results: List<Str> = ["09,Rex,positive"]
  expect summary(facts_of(moves, results), facts_of(corrected, results)) == [
    "Ann 23 > none: A move was removed: Bo from A to B on 2027-01-10. "
      + "A move was added: Bo from A to C on 2027-01-10.",
  ]
}

test "a corrected history lifts a hold" {
  expect summary(facts_of(["01,Bo,A,B"], []), facts_of(["01,Bo,outside,B"], [])) == [
    "Bo none! > none: A move was removed: Bo from A to B on 2027-01-01. "
      + "A move was added: Bo from outside to B on 2027-01-01.",
  ]
}

test "putting a day's moves in their right order is named as what lifts a hold" {
  (arrival, out, back) = ("01,Bo,outside,A", "03,Bo,A,Yard", "03,Bo,Yard,A")
  expect summary(facts_of([arrival, back, out], []), facts_of([arrival, out, back], []))
    == ["Bo none! > none: Bo's moves of 2027-01-03 were put in another order."]
}

test "a day's new order is named even if that day has a new move too" {
  (arrival, out, back) = ("01,Bo,outside,A", "03,Bo,A,Yard", "03,Bo,Yard,A")
  corrected = facts_of([arrival, out, back, "03,Bo,A,B"], [])
  expect summary(facts_of([arrival, back, out], []), corrected) == [
    "Bo none! > none: A move was added: Bo from A to B on 2027-01-03. "
      + "Bo's moves of 2027-01-03 were put in another order.",
  ]
}

test "rows that only trade places in the file aren't blamed" {
  rows: List<Str> = ["01 08:00,Bo,outside,A", "01 09:00,Bo,A,B"]
  expect summary(facts_of(rows, []), facts_of(rows.reversed() + ["02,Bo,C,D"], []))
    == ["Bo none > none!: A move was added: Bo from C to D on 2027-01-02."]
}

test "an edit that leaves a move's wording as it was is only called a change to the log" {
  old_facts = facts_of(["01,Bo,outside,A", "03,Bo,A to B,C"], [])
  expect summary(old_facts, facts_of(["01,Bo,outside,A", "03,Bo,A,B to C"], []))
    == ["Bo none! > none: The move log changed."]
}

test "a move that's only spelled with other capitals is named along with the one that mattered" {
  old_facts = facts_of(["01,Bo,outside,a", "03,Bo,B,C"], [])
  expect summary(old_facts, facts_of(["01,Bo,outside,A"], [])) == [
    "Bo none! > none: A move was removed: Bo from outside to a on 2027-01-01. "
      + "A move was removed: Bo from B to C on 2027-01-03. "
      + "A move was added: Bo from outside to A on 2027-01-01.",
  ]
}

test "time alone moves a date only while a history is in doubt" {
  results: List<Str> = ["12,Bo,positive"]
  expect summary(facts_of(moves, results, on: 12), facts_of(moves, results, on: 30)).is_empty()

  doubtful = moves + ["10,Bo,A,C"]
  expect summary(facts_of(doubtful, results, on: 12), facts_of(doubtful, results, on: 30))
    == ["Ann 20 > 22: A housing history has stayed in doubt for longer."]
}

test "a report for an earlier day doesn't say that a doubt has lasted longer" {
  (doubtful, results) = (moves + ["10,Bo,A,C"], ["12,Bo,positive"])
  expect summary(facts_of(doubtful, results, on: 30), facts_of(doubtful, results, on: 12)) == [
    "Ann 22 > 20: This report is for an earlier day, "
      + "when a housing history had been in doubt for less time.",
  ]
}

test "a doubt that has been corrected by the next day isn't said to have lasted longer" {
  (doubtful, results) = (moves + ["10,Bo,A,C"], ["12,Bo,positive"])
  corrected = moves[..3] + ["10,Bo,A,C"]
  expect summary(facts_of(doubtful, results, on: 12), facts_of(corrected, results, on: 13))[0]
    == "Ann 20 > none: A move was removed: Bo from A to B on 2027-01-10."
}

test "a timing of protection can be dropped along with its rows" {
  old_facts = safeguard_facts(moves, ["02,Bo,vaccinated", "02,Ann,protective titer"])
  expect summary(old_facts, facts_of(moves + ["01,Cy,A,B"], []))
    == ["Cy none > none!: A move was added: Cy from A to B on 2027-01-01."]
}

// Rex exposes Bo on the 9th and the 10th, and Bo exposes Ann.
fn outbreak_with(results: [Str]) -> Facts {
  rows: List<Str> = ["10,Rex,positive"]
  safeguard_facts(moves, rows + results)
}

test "a vaccination or titer is a reason all down the chain, but isn't news" {
  (row, text) = each(
    ("02,Bo,vaccinated", "Bo's vaccination of 2027-01-02"),
    ("12,Bo,protective titer", "Bo's protective titer of 2027-01-12"),
  )
  (bare, protected) = (outbreak_with([]), outbreak_with([row]))
  (added, removed) = ("Because of {text}, which is new.", "Because {text} was withdrawn.")
  expect summary(bare, protected) == ["Ann 23 > none: {added}", "Bo 18 > none: {added}"]
  expect changes_between(bare, protected).news == [] and changes_between(protected, bare).news == []

  // The rows are blamed even if their timings come and go with them.
  untimed = facts_of(moves, ["10,Rex,positive"])
  expect summary(untimed, protected) == summary(bare, protected)
  expect summary(protected, each(bare, untimed))
    == ["Ann none > 23: {removed}", "Bo none > 18: {removed}"]
}

test "a positive test that sets protection aside is named, whether it's new or withdrawn" {
  protected = outbreak_with(["02,Bo,vaccinated"])
  ill = outbreak_with(["02,Bo,vaccinated", "03,Bo,positive"])
  text = "Bo's positive test of 2027-01-03"
  expect summary(protected, ill)[0] == "Ann none > 23: Because of {text}, which is new."
  expect summary(ill, protected)[0] == "Ann 23 > none: Because {text} was withdrawn."
}

test "a positive test that only delays protection is named" {
  protected = outbreak_with(["11,Bo,protective titer"])
  ill = outbreak_with(["11,Bo,protective titer", "07,Bo,positive"])
  text = "Bo's positive test of 2027-01-07"
  expect summary(protected, ill)[0] == "Ann none > 22: Because of {text}, which is new."
  expect summary(ill, protected)[0] == "Ann 22 > none: Because {text} was withdrawn."
}

test "a date that took two rows to move names both" {
  expect summary(safeguard_facts(moves, ["02,Bo,vaccinated"]), outbreak_with([]))[0]
    == "Ann none > 23: Because of Rex's positive test of 2027-01-10, which is new. "
      + "Because Bo's vaccination of 2027-01-02 was withdrawn."
}

test "a row that's still there isn't blamed, even if it loses a repeat or takes over" {
  old_facts = outbreak_with(["06,Bo,vaccinated", "06,Bo,vaccinated", "12,Bo,protective titer"])
  expect summary(old_facts, outbreak_with(["06,bo,vaccinated"]))[1]
    == "Bo none > 17: Because Bo's protective titer of 2027-01-12 was withdrawn."
}

test "changing a timing of protection is a change of timings" {
  var facts = outbreak_with(["05,Bo,vaccinated"])
  facts.timings.after_vaccination = 5
  expect summary(outbreak_with(["05,Bo,vaccinated"]), facts)[1]
    == "Bo none > 17: The disease's timings changed."
}

test "a vaccination of a dog that isn't in the log is said to be why it's held" {
  expect summary(outbreak_with([]), outbreak_with(["02,Zed,vaccinated"])) == [
    "Zed none > none!: A result was added or withdrawn for this dog, which isn't in the move log.",
  ]
}
