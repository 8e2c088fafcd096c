// Remembers what the last reports were made from, so that the next can show what moved.
import csv
import json { Json }
import ./assessment { Facts }
import ./disease { parse_timings, timing_columns }
import ./inputs { Inputs }
import ./records { check_timings, move_columns, parse_move, parse_result, result_columns }
import ./sheet { Row, printable_words, read_columns, tidy }

// `previous` is kept so that running the same report twice shows the same changes twice.
pub type History { previous: Inputs?, latest: Inputs }

pub History is Json { is_saved = true }

// Returns the history once a report has been made from `inputs`.
pub fn record(saved: History?, inputs: Inputs) -> History {
  claim result.latest == inputs
  claim result.baseline()
    == if saved is some(had) {
      if had.latest == inputs { had.baseline() } else { some(had.latest) }
    } else {
      none
    }

  history = saved else return History { previous: none, latest: inputs }
  if history.latest == inputs {
    history
  } else {
    History { previous: history.latest, latest: inputs }
  }
}

// What the latest report is compared with.
pub fn History.baseline(self) -> Inputs? { @previous }

// Reads the files of an earlier report. They were accepted when they were saved, perhaps by a
// version that refused less, and the manager can't correct them now. So they're excused four
// refusals:
// - a line break in a cell
// - more than 100 dogs that start in one pen, or end in one
// - two headings that differ only by a control character or a placeholder
// - a dog whose name has nothing but those
//
// Put a new refusal in `Inputs.facts` or `sheet.read_rows`, which aren't called from here, and add
// it to that list. In a function that's called below, it would lock a manager out of her history.
pub fn reread(inputs: Inputs) -> Facts {
  today = inputs.date.day_number()
  moves = saved_rows(inputs.moves, move_columns).map(row => parse_move(row, today))
  results = saved_rows(inputs.tests, result_columns).map(row => parse_result(row, today))
  timings = parse_timings(saved_rows(inputs.disease, timing_columns))
  check_timings(results, timings)
  Facts { moves, results, timings, today }
}

// Control characters and placeholders used to be kept. They still are where dropping them would
// make two headings the same, or leave a cell empty.
fn saved_rows(text: Str, columns: [Str]) -> List<Row> {
  read_columns(text, columns, read_heading: tidy, read_cell: saved_cell) catch e {
    if e is not csv.ParseError(csv.ParseError { kind: :duplicate_column, .. }) { fail e }
    read_columns(text, columns, read_heading: printable_words, read_cell: saved_cell)
  }
}

fn saved_cell(cell: Str) -> Text {
  text = tidy(cell)
  if text.is_empty() { printable_words(cell) } else { text }
}
