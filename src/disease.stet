// The disease's timings, and the days on which they make a dog count as infectious.
import ./calendar { Day, Span }
import ./sheet { Mistake, Row }

// Exposure is traced a day at a time, so a slip of the keyboard mustn't ask for centuries of it.
const max_days = 365

// Unless the file gives a limit, a test is traced for this many times `through_exposure`.
const default_trace_factor = 8

pub type Days = Int where 0 <= it <= max_days
pub type TracedDays = Int where 0 <= it <= default_trace_factor * max_days

pub data Timings {
  before_positive: Days,
  after_positive: Days,
  from_exposure: Days,
  through_exposure: Days,
  quarantine: Days,
  trace_after_infectious: TracedDays,
  after_vaccination: Days? = none,
  before_titer: Days? = none,
} where from_exposure <= through_exposure

pub fn Timings.infectious_around(self, positive: Day) -> Span {
  Span { first: positive - @before_positive, last: positive + @after_positive }
}

pub fn Timings.infectious_after(self, exposure: Day) -> Span {
  Span { first: exposure + @from_exposure, last: exposure + @through_exposure }
}

// A positive test's chains expose nobody after this day.
pub fn Timings.last_traced_day(self, positive: Day) -> Day {
  @infectious_around(positive).last + @trace_after_infectious
}

// What can protect a dog, in the order that the report lists those of one day.
pub table Safeguard | text: Str          | timing: Timing {
  vaccination       | "vaccination"      | :protected_after_vaccination
  titer             | "protective titer" | :protected_before_titer
}

// Returns none if the disease file doesn't give the safeguard's timing.
pub fn Timings.protected_from(self, safeguard: Safeguard, dated: Day) -> Day? {
  match safeguard {
    :vaccination => dated + (try @after_vaccination)
    :titer => dated - (try @before_titer)
  }
}

// The rows of the disease file.
pub type Timing =
  | infectious_before_positive
  | infectious_after_positive
  | infectious_from_exposure
  | infectious_through_exposure
  | quarantine
  | trace_after_infectious
  | protected_after_vaccination
  | protected_before_titer

pub const timing_columns: List<Str> = ["timing", "days"]

pub fn read_timings(text: Str) -> Timings { parse_timings(sheet.read_rows(text, timing_columns)) }

pub fn parse_timings(rows: [Row]) -> Timings {
  var given = Map<Timing, Days>()
  for row in rows {
    (name, number) = (row.cells[0], row.cells[1])
    timing = Timing.from_name(name.lower_ascii()) else fail row.mistake(
      "\"{name}\" isn't one of {Timing.all.map(known => known.name).join(", ")}"
    )
    if given.has(timing) { fail row.mistake("{timing.name} is given twice") }
    given[timing] = parse_days(number)
      else fail row.mistake("\"{number}\" isn't a whole number of days from 0 to {max_days}")
  }

  from_exposure = required(given, :infectious_from_exposure)
  through_exposure = required(given, :infectious_through_exposure)
  if from_exposure > through_exposure {
    message = "infectious_from_exposure is later than infectious_through_exposure"
    fail Mistake { line: none, message }
  }

  Timings {
    before_positive: required(given, :infectious_before_positive),
    after_positive: required(given, :infectious_after_positive),
    from_exposure,
    through_exposure,
    quarantine: required(given, :quarantine),
    trace_after_infectious: given.get(:trace_after_infectious)
      else (default_trace_factor * through_exposure),
    after_vaccination: given.get(:protected_after_vaccination),
    before_titer: given.get(:protected_before_titer),
  }
}

fn parse_days(text: Str) -> Days? { Days.of(try text.to_int()) }

fn required(given: Map<Timing, Days>, timing: Timing) -> Days {
  given.get(timing) else fail Mistake { line: none, message: "there's no row for {timing.name}" }
}
