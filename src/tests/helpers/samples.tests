// Builds facts and housings from brief rows, for the tests of single modules. Their timings are
// shorter than the example's, so that an outbreak fits in a month.
import /src/assessment { Facts }
import /src/calendar { Day, When }
import /src/disease { Timings }
import /src/housing { Housing }
import /src/records

pub const timings = Timings {
  before_positive: 1,
  after_positive: 2,
  from_exposure: 3,
  through_exposure: 5,
  quarantine: 7,
  trace_after_infectious: 40,
}

pub const safeguard_timings = Timings { ..timings, after_vaccination: 4, before_titer: 3 }

pub const open_quote = "a quote isn't closed on this line: "
  + "remove a stray quote, even if it's a ditto mark, or put the note on one line"

pub fn january(day: Int) -> Day {
  (When.parse("2027-01-01") else panic("that's a date")).day + day - 1
}

// Each row begins with a day of January 2027, and `on` is the day of the report.
pub fn facts_of(moves: [Str], results: [Str], on: Int = 20) -> Facts {
  today = january(on)
  Facts {
    moves: records.read_moves(sheet_of("date,dog,from,to", moves), today),
    results: records.read_results(sheet_of("date,dog,result", results), today),
    timings,
    today,
  }
}

// The same, for a disease that has both timings of protection.
pub fn safeguard_facts(moves: [Str], results: [Str], on: Int = 20) -> Facts {
  Facts { ..facts_of(moves, results, on), timings: safeguard_timings }
}

fn sheet_of(header: Str, rows: [Str]) -> Text {
  "{header}\n{rows.map(row => "2027-01-{row}").join("\n")}"
}

// One dog's housing on 1970-01-20. Each row is a day of that month, perhaps with a time, and then
// two places. Days and seconds count from the start of the month, so a test can write them out.
pub fn housing_of(rows: [Str]) -> Housing {
  today = 19
  log = "dog,date,from,to\n" + rows.map(row => "Rex,1970-01-{row}").join("\n")
  Housing(records.read_moves(log, today), today)
}
