// Works out from when one dog's vaccinations and titers protect it.
import ./calendar { Day }
import ./disease { Safeguard, Timings }
import ./records { TestResult }

// A vaccination or a titer, and the first day that it protects, which is none if a positive test
// sets it aside.
pub data SafeguardRow { safeguard: Safeguard, day: Day, from: Day? }

// `rows` go by date, then vaccination first. `from` is the earliest day that any of them gives.
pub data Protection { rows: List<SafeguardRow> = [], from: Day? = none }

pub fn Protection.has(self, day: Day) -> Bool { @from is some(first) and first <= day }

spec fn has_begun(row: TestResult, timings: Timings, day: Day) -> Bool {
  (row.finding is :protective(:vaccination)
      and timings.after_vaccination is some(wait)
      and day - row.day >= wait)
    or (row.finding is :protective(:titer)
      and timings.before_titer is some(reach)
      and row.day - day <= reach)
}

// One of the dog's rows has begun to protect it, and both that row and the day come after the last
// infectious day of each of its positive tests.
pub spec fn protects(own: [TestResult], timings: Timings, day: Day) -> Bool {
  any row in own {
    has_begun(row, timings, day) and every test in own {
      if test.finding is :positive { test.day + timings.after_positive < min(row.day, day) }
    }
  }
}

// Takes all of one dog's results.
pub fn Protection.new(own: [TestResult], timings: Timings) -> Protection {
  claim every day: Day { result.has(day) == protects(own, timings, day) }

  last_infectious = last_infectious_day(own, timings)
  var rows = own.filter_map(row => safeguard_row_of(row, timings, last_infectious))
  from = rows.filter_map(each => each.from).min()
  prove every day: Day {
    (from is some(first) and first <= day) == any row in own {
      has_begun(row, timings, day) and is_over(last_infectious, min(row.day, day))
    }
  }

  rows.sort_by(each => (each.day, Int(each.safeguard)))
  rows.dedup()
  Protection { rows, from }
}

spec fn is_over(last_infectious: Day?, day: Day) -> Bool {
  if last_infectious is some(last) { last < day }
}

fn last_infectious_day(own: [TestResult], timings: Timings) -> Day? {
  claim every day: Day {
    is_over(result, day) == every test in own {
      if test.finding is :positive { test.day + timings.after_positive < day }
    }
  }

  own.filter(row => row.is_positive()).map(row => timings.infectious_around(row.day).last).max()
}

fn safeguard_row_of(row: TestResult, timings: Timings, last_infectious: Day?) -> SafeguardRow? {
  claim every day: Day {
    (result is some(made) and made.from is some(first) and first <= day)
      == (has_begun(row, timings, day) and is_over(last_infectious, min(row.day, day)))
  }

  :protective(safeguard) = row.finding else return none
  from = timings.protected_from(safeguard, row.day)
    else panic("a row without its timing is refused when it's read")
  last = last_infectious else return SafeguardRow { safeguard, day: row.day, from }
  SafeguardRow {
    safeguard,
    day: row.day,
    from: if row.day <= last { none } else { max(from, last + 1) },
  }
}
