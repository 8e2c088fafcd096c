// Builds the manager's three files, with the example's disease or one that's like it.
import time
import /src/inputs { Inputs }
import ./samples { january }

// A disease file, and what TIMINGS says of it.
pub data Disease { file: Text, timings: Text }

const example_file: [u8] = embed "../../../example/disease.csv"

pub const example_disease = Disease {
  file: example_file.utf8_lossy(),
  timings: """
    TIMINGS
      A dog is infectious from 2 days before a positive test to 10 days after it.
      It may be infectious from day 3 to day 7 after an exposure.
      Quarantine runs for 14 days after the last exposure.
      A positive test is traced for 56 days after the dog's last infectious day.
    """,
}

pub const with_vaccinations = Disease {
  file: "{example_disease.file}protected_after_vaccination,7\n",
  timings: "{example_disease.timings}\n  A vaccination protects a dog from 7 days after it.",
}

pub const with_safeguards = Disease {
  file: "{with_vaccinations.file}protected_before_titer,5\n",
  timings: "{with_vaccinations.timings}\n  A protective titer protects a dog from 5 days before it.",
}

pub fn Disease.with_quarantine(self, days: Int) -> Disease {
  Disease {
    file: @file.replace("quarantine,14", "quarantine,{days}"),
    timings: @timings.replace("runs for 14 days", "runs for {days} days"),
  }
}

// The report is for day `on`, counting from the start of January 2027.
pub fn files_of(moves: Str, tests: [Str], disease: Disease, on: Int) -> Inputs {
  Inputs {
    moves: "date,dog,from,to\n{moves}",
    tests: "date,dog,result\n{tests.map(row => "{row}\n").join("")}",
    disease: disease.file,
    date: time.Date.from_day_number(january(on)),
  }
}

// Rex tests positive, so he's infectious from 1 to 13 January.
pub fn outbreak(moves: Str, on: Int = 6) -> Inputs {
  files_of(moves, ["2027-01-03,Rex,positive"], example_disease, on)
}
