// Remembers what the last reports were made from, so that the next can show what moved.
import json { Json }
import ./inputs { Inputs }

// `previous` is kept so that running the same report twice shows the same changes twice.
pub type History { previous: Inputs?, latest: Inputs }

pub History is Json { is_saved = true }

// Returns the history once a report has been made from `inputs`.
pub fn record(saved: History?, inputs: Inputs) -> History {
  claim result.latest == inputs
  claim result.baseline()
    == if saved is some(had) {
      if had.latest == inputs { had.baseline() } else { some(had.latest) }
    } else {
      none
    }

  history = saved else return History { previous: none, latest: inputs }
  if history.latest == inputs {
    history
  } else {
    History { previous: history.latest, latest: inputs }
  }
}

// What the latest report is compared with.
pub fn History.baseline(self) -> Inputs? { @previous }
