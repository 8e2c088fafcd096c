// Builds facts for the tests, from rows whose dates are days of January 2027.
import ./assessment { Facts }
import ./calendar { Day, When }
import ./disease { Timings }
import ./records

pub const timings = Timings {
  before_positive: 1,
  after_positive: 2,
  from_exposure: 3,
  through_exposure: 5,
  quarantine: 7,
  trace_after_infectious: 40,
}

pub const safeguard_timings = Timings { ..timings, after_vaccination: 4, before_titer: 3 }

pub const open_quote = "a quote isn't closed on this line: "
  + "remove a stray quote, even if it's a ditto mark, or put the note on one line"

pub fn january(day: Int) -> Day {
  (When.parse("2027-01-01") else panic("that's a date")).day + day - 1
}

pub fn facts_of(moves: [Str], results: [Str], on: Int = 20) -> Facts {
  today = january(on)
  Facts {
    moves: records.read_moves(sheet_of("date,dog,from,to", moves), today),
    results: records.read_results(sheet_of("date,dog,result", results), today),
    timings,
    today,
  }
}

// The same, for a disease that has both timings of protection.
pub fn guarded_facts(moves: [Str], results: [Str], on: Int = 20) -> Facts {
  Facts { ..facts_of(moves, results, on), timings: safeguard_timings }
}

fn sheet_of(header: Str, rows: [Str]) -> Text {
  "{header}\n{rows.map(row => "2027-01-{row}").join("\n")}"
}
