import ./tests/helpers/reports { report_of }
import ./tests/helpers/samples { facts_of, safeguard_facts }

const pen_mates: List<Str> = ["01,Rex,outside,A", "01,Bo,outside,A"]

test "a flagged dog is given no date to leave on" {
  text = report_of(facts_of(pen_mates + ["15,Bo,B,C", "02,Ann,D,E"], ["10,Rex,positive"], on: 30))
  expect text.contains("""
      Dog  Place  Status   Last exposure  Release
      Ann  E      HOLD     -              on hold
      Bo   C      HOLD     2027-01-12     on hold, 2027-01-20 or later
      Rex  A      cleared  -              2027-01-13
    """)
  expect text.contains("Bo has a flagged history, and may have exposed dogs")
  expect text.contains("Bo: HOLD until its housing history is corrected\n  Contradiction:")
}

test "an exposed dog that has left is pointed out until its date" {
  moves = pen_mates + ["11,Bo,A,outside"]
  warning = "Bo has left the shelter, but should be kept apart until 2027-01-19."
  expect report_of(facts_of(moves, ["10,Rex,positive"], on: 18)).contains(warning)
  expect not report_of(facts_of(moves, ["10,Rex,positive"], on: 19)).contains("WARNINGS")
}

test "a positive test after a dog has left still reaches back, and is pointed out" {
  text = report_of(facts_of(pen_mates + ["09,Rex,A,outside"], ["10,Rex,positive"]))
  expect text.contains("Rex tested positive on 2027-01-10, when the log has it in no pen.")
  expect text.contains("Bo: cleared since 2027-01-17")
}

test "the report says what separating a dog would gain" {
  text =
    report_of(facts_of(pen_mates + ["01,Ann,outside,B", "10,Bo,A,B"], ["10,Rex,positive"], on: 11))
  expect text.contains("Ann: may leave on 2027-01-23")
  expect text.contains("If it's housed alone from today, it needs no quarantine.")
  expect report_of(facts_of(pen_mates, ["10,Rex,positive"], on: 10))
    .contains("If it's housed alone from today, its date is 2027-01-18.")
}

test "the report says when it keeps dogs for longer than the quarantine" {
  var facts = facts_of([], [])
  facts.timings.quarantine = each(4, 5)
  expect report_of(facts).contains("so it's kept for 5 days.") == (facts.timings.quarantine == 4)
}

test "the limit comes straight after the quarantine, even if that's too short" {
  var facts = facts_of([], [])
  facts.timings.quarantine = 4
  facts.timings.trace_after_infectious = 1
  expect timing_lines(facts.timings)[2..] == [
    "Quarantine runs for 4 days after the last exposure.",
    "A positive test is traced for 1 day after the dog's last infectious day.",
    "Quarantine would end while a dog may be infectious, so it's kept for 5 days.",
  ]
}

test "the timings of protection come between the limit and the line on a short quarantine" {
  timings = Timings { ..samples.timings, quarantine: 4, after_vaccination: 0, before_titer: 1 }
  lines: List<Text> = [
    "A vaccination protects a dog from 0 days after it.",
    "A protective titer protects a dog from 1 day before it.",
    "Quarantine would end while a dog may be infectious, so it's kept for 5 days.",
  ]
  expect timing_lines(timings)[4..] == lines
  expect timing_lines(Timings { ..timings, after_vaccination: none })[4..] == lines[1..]
}

test "the report gives each timing as it was supplied" {
  expect report_of(facts_of([], [])).contains("""
    TIMINGS
      A dog is infectious from 1 day before a positive test to 2 days after it.
      It may be infectious from day 3 to day 5 after an exposure.
      Quarantine runs for 7 days after the last exposure.
      A positive test is traced for 40 days after the dog's last infectious day.
    """)
}

test "a slip in a pen's name is pointed out, and changes no status" {
  moves: List<Str> = [
    "01,Rex,outside,Pen 1",
    "02,Ann,outside,Pen1",
    "02,Bo,outside,Pen 11",
    "03,Cy,outside,pen-1",
    "04,Cy,pen-1,Pen 2",
  ]
  text = report_of(facts_of(moves, ["04,Rex,positive"], on: 6))
  expect reports.section(text, "WARNINGS") == [
    "Pen 1 (line 2) and Pen1 (line 3) count as different pens. Check the spelling.",
    "Pen 1 (line 2) and pen-1 (line 5) count as different pens. Check the spelling.",
  ]
  expect text.contains("Ann  Pen1    not exposed")
}

test "a dog's rows go by date and then vaccination first, and repeats count once" {
  results: List<Str> = [
    "14,Rex,protective titer",
    "13,Rex,protective titer",
    "12,Rex,protective titer",
    "12,Rex,vaccinated",
    "10,Rex,positive",
    "03,Rex,protective titer",
    "12 09:30,rex,vaccinated",
  ]
  expect reports.section(
    report_of(safeguard_facts(pen_mates, results)),
    "Rex: cleared since 2027-01-13",
  )
    == [
      "Tested positive on 2027-01-10, so infectious 2027-01-09 to 2027-01-12.",
      "Its protective titer of 2027-01-03 is set aside by a positive test.",
      "Its vaccination of 2027-01-12 is set aside by a positive test.",
      "Its protective titer of 2027-01-12 is set aside by a positive test.",
      "Protected from 2027-01-13, by its protective titer of 2027-01-13.",
    ]
}

test "a dog that isn't exposed has no details, even if it's vaccinated" {
  expect not report_of(safeguard_facts(pen_mates, ["02,Bo,vaccinated"])).contains("Bo:")
}

test "a titer is suggested last, through the last day on which it would help" {
  advice = "\n  A protective titer taken by 2027-01-12 would end its quarantine.\n"
  expect report_of(safeguard_facts(pen_mates, ["10,Rex,positive"], on: 10))
    .ends_with("its date is 2027-01-18.{advice}")
  expect report_of(safeguard_facts(pen_mates, ["10,Rex,positive"], on: 12)).ends_with(advice)
  expect not report_of(safeguard_facts(pen_mates, ["10,Rex,positive"], on: 13))
    .contains("titer taken")
}

test "an earlier exposure stops the advice on titers only until its own release date" {
  // Rex exposes Bo on the 2nd, and Ann does on the 7th.
  moves = pen_mates + ["02,Rex,A,B", "07,Ann,outside,A", "07,Ann,A,C"]
  (quarantine, release) = each((7, 10), (2, 8))  // The second is shorter than Bo is infectious.
  today = each(release - 1, release)
  var facts = safeguard_facts(moves, ["03,Rex,positive", "07,Ann,positive"], on: today)
  facts.timings.quarantine = quarantine
  lines = report_of(facts).lines().map(line => "{line}")
  expect lines.filter(line => line.contains("titer taken"))
    == if today == release {
      ["  A protective titer taken by 2027-01-10 would end its quarantine."]
    } else {
      List<Text>()
    }
}

test "no titer is suggested without its timing, or for a dog that's held or has tested positive" {
  expect not each(
    report_of(facts_of(pen_mates, ["10,Rex,positive"], on: 10)),
    report_of(safeguard_facts(pen_mates + ["10,Bo,B,C"], ["10,Rex,positive"], on: 10)),
    report_of(
      safeguard_facts(
        ["08,Rex,outside,A", "01,Bo,outside,A"],
        ["10,Rex,positive", "01,Bo,positive"],
        on: 10,
      )
    ),
  ).contains("titer taken")
}

test "a dog that has left is current until its release date" {
  moves = pen_mates + ["11,Bo,A,outside"]
  expect report_of(facts_of(moves, ["10,Rex,positive"], on: 18), only_current: true)
    == report_of(facts_of(moves, ["10,Rex,positive"], on: 18))
  expect not report_of(facts_of(moves, ["10,Rex,positive"], on: 19), only_current: true)
    .contains("Bo")
}

test "a dog on hold is current, however long ago it left" {
  moves = pen_mates + ["11,Bo,B,outside", "02,Ann,C,outside"]
  text = report_of(facts_of(moves, ["10,Rex,positive"], on: 400), only_current: true)
  expect text == report_of(facts_of(moves, ["10,Rex,positive"], on: 400))
  expect text.contains("Ann  outside  HOLD") and text.contains("Bo   outside  HOLD")
}

test left_out_lines {
  0    => []
  1    => ["1 dog that has left isn't shown."]
  5001 => ["5,001 dogs that have left aren't shown."]
}
