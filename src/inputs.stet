// What a report is made from, as the manager gave it.
import time
import ./assessment { Facts }
import ./crowds
import ./disease
import ./records
import ./sheet { Mistake }

pub data Inputs { moves: Text, tests: Text, disease: Text, date: time.Date }

pub type Source = moves | tests | disease
pub data BadInput { source: Source, mistake: Mistake }

// Reads the files for a new report. A history's are read by `history.reread`, which refuses less,
// so see there before you add a refusal.
pub fn Inputs.facts(self) -> Facts {
  today = @date.day_number()
  moves = records.read_moves(@moves, today) catch e { fail BadInput { source: :moves, mistake: e } }

  crowds.check_crowds(moves) catch e { fail BadInput { source: :moves, mistake: e } }

  results = records.read_results(@tests, today) catch e {
    fail BadInput { source: :tests, mistake: e }
  }

  timings = disease.read_timings(@disease) catch e {
    fail BadInput { source: :disease, mistake: e }
  }

  records.check_timings(results, timings) catch e { fail BadInput { source: :tests, mistake: e } }

  Facts { moves, results, timings, today }
}
