const sample = """
  timing,days
  infectious_before_positive,1
  infectious_after_positive,2
  infectious_from_exposure,3
  infectious_through_exposure,4
  quarantine,5
  """

fn refusal(text: Str) -> Mistake? {
  _ = read_timings(text) catch mistake { return mistake }
  none
}

test "each timing is read from its own row" {
  timings = read_timings(sample)
  expect timings.infectious_around(100) == Span { first: 99, last: 102 }
  expect timings.infectious_after(100) == Span { first: 103, last: 104 }
  expect timings.quarantine == 5
}

test "days are a whole number, up to a year" {
  days = each("", "-1", "366", "1.5", "99999999999999999999")
  expect refusal(sample.replace(",5", ",{days}"))
    == Mistake { line: 6, message: "\"{days}\" isn't a whole number of days from 0 to 365" }
}

test "no timing may be missing, repeated, unknown or back to front" {
  expect refusal(sample.replace("quarantine,5", ""))?.message == "there's no row for quarantine"
  expect refusal(sample + "\nquarantine,6")?.message == "quarantine is given twice"
  expect refusal(sample + "\nincubation,6") is some(Mistake { line: some(7), .. })
  expect refusal(sample.replace(",3", ",5"))?.message
    == "infectious_from_exposure is later than infectious_through_exposure"
}

test "the limit on tracing is read and refused like the other timings" {
  row = "\ntrace_after_infectious"
  days = each(0, 3, 365)
  expect read_timings("{sample}{row},{days}").trace_after_infectious == days

  wrong = each("", "-1", "366", "1.5")
  expect refusal("{sample}{row},{wrong}")
    == Mistake { line: 7, message: "\"{wrong}\" isn't a whole number of days from 0 to 365" }
  expect refusal("{sample}{row},1{row},1")?.message == "trace_after_infectious is given twice"
}

test "without its row, the limit is eight times infectious_through_exposure, even over a year" {
  expect read_timings(sample).trace_after_infectious == 32
  expect read_timings(sample.replace(",4", ",365")).trace_after_infectious == 2920
}

test "either timing of protection may be given without the other" {
  days = each(0, 7, 365)
  plain = read_timings(sample)
  expect plain.after_vaccination is none and plain.before_titer is none
  expect read_timings("{sample}\nprotected_after_vaccination,{days}")
    == Timings { ..plain, after_vaccination: days }
  expect read_timings("{sample}\nProtected_Before_Titer,{days}")
    == Timings { ..plain, before_titer: days }
}

test "the timings of protection are refused like the others" {
  name = each("protected_after_vaccination", "protected_before_titer")
  wrong = each("", "-1", "366", "1.5")
  expect refusal("{sample}\n{name},{wrong}")
    == Mistake { line: 7, message: "\"{wrong}\" isn't a whole number of days from 0 to 365" }
  expect refusal("{sample}\n{name},1\n{name},1")?.message == "{name} is given twice"
}
