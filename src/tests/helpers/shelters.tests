// A small shelter for generated tests. The slow model works from these values, and the program from
// the files that they're written out as.
import time
import /src/assessment { Assessment, Facts }
import /src/calendar { day_text }
import /src/inputs { Inputs }

pub const dog_count = 5
pub const last_logged_day = 9

pub type Dog = Int where 0 <= it < dog_count
pub type LoggedDay = Int where 0 <= it <= last_logged_day
pub type FewDays = Int where 0 <= it <= 4
pub type TracedDays = Int where 0 <= it <= 6
pub type Spot = pen_a | pen_b | outside | yard
pub type Hour = midnight | noon | not_given

// The disease's timings. `onset` has the two that follow an exposure, in either order.
pub data Illness {
  before: FewDays,
  after: FewDays,
  onset: [FewDays; 2],
  quarantine: FewDays,
  trace: TracedDays? = none,
  after_vaccination: FewDays = 0,
  before_titer: FewDays = 0,
}

pub data Swab { dog: Dog, day: LoggedDay }
pub data Safeguard { dog: Dog, day: LoggedDay, is_titer: Bool }  // Otherwise it's a vaccination.

// A row of the move log. A place is none if it's unknown.
pub data Entry { dog: Dog, day: LoggedDay, hour: Hour, from: Spot?, to: Spot? }

// `swabs` are the positive tests.
pub data Shelter {
  entries: List<Entry>,
  swabs: List<Swab>,
  negatives: List<Swab> = [],
  safeguards: List<Safeguard> = [],
  illness: Illness,
  today: Int = last_logged_day,
}

pub fn Illness.from(self) -> FewDays { min(@onset[0], @onset[1]) }
pub fn Illness.through(self) -> FewDays { max(@onset[0], @onset[1]) }

pub fn dog_name(dog: Int) -> Text { "dog{dog}" }
pub fn spot_name(spot: Spot?) -> Text { spot.map(known => "{known.name}") else "unknown" }

pub fn Entry.date(self) -> Text {
  match @hour {
    :midnight => "{day_text(@day)} 00:00"
    :noon => "{day_text(@day)} 12:00"
    :not_given => day_text(@day)
  }
}

pub fn Shelter.inputs(self) -> Inputs {
  moves = @entries.map(
    entry => "{entry.date()},{dog_name(entry.dog)},{spot_name(entry.from)},{spot_name(entry.to)}"
  )
  tests = @negatives.map(swab => "{day_text(swab.day)},{dog_name(swab.dog)},negative")
    + @swabs.map(swab => "{day_text(swab.day)},{dog_name(swab.dog)},positive")
    + @safeguards.map(safeguard => {
      result = if safeguard.is_titer { "protective titer" } else { "vaccinated" }
      "{day_text(safeguard.day)},{dog_name(safeguard.dog)},{result}"
    })

  protection = """
    protected_after_vaccination,{@illness.after_vaccination}
    protected_before_titer,{@illness.before_titer}
    """
  Inputs {
    moves: "date,dog,from,to\n{moves.join("\n")}",
    tests: "date,dog,result\n{tests.join("\n")}",
    disease: """
      timing,days
      infectious_before_positive,{@illness.before}
      infectious_after_positive,{@illness.after}
      infectious_from_exposure,{@illness.from()}
      infectious_through_exposure,{@illness.through()}
      quarantine,{@illness.quarantine}
      {@illness.trace.map(days => "trace_after_infectious,{days}") else ""}
      {if @safeguards.is_empty() { "" } else { protection }}
      """,
    date: time.Date.from_day_number(@today),
  }
}

pub fn Shelter.facts(self) -> Facts { @inputs().facts() }
pub fn Shelter.assess(self) -> Assessment { Assessment(@facts()) }

// The dogs that are in the files, in order of their names.
pub fn Shelter.dogs(self) -> List<Int> {
  Set.of(
    @entries.map(entry => Int(entry.dog))
      + (@swabs + @negatives).map(swab => Int(swab.dog))
      + @safeguards.map(safeguard => Int(safeguard.dog))
  )
    .keys()
    .sorted()
}
