// The command line: reads the files, and prints the report.
import cli
import io
import system
import time
import zone
import ./assessment { Assessment }
import ./inputs { BadInput, Inputs }
import ./report

// Reports which dogs were exposed through shared pens, and when each can leave quarantine.
data Options {
  moves: cli.File,    // CSV of moves between pens: date,dog,from,to
  tests: cli.File,    // CSV of test results: date,dog,result
  disease: cli.File,  // CSV of the disease's timings: timing,days
  today: time.Date?,  // the report's date, if it isn't today
}

Options is cli.Cli {
  moves as "MOVES", tests as "TESTS", disease as "DISEASE", today as "--today DATE"
}

table Problem  | exit_code: u8 {
  bad_input    | 1
  cannot_start | 2
  cannot_write | 3
}

data Failure { problem: Problem, message: Text }

fn read_file(file: cli.File) -> Text {
  io.read_text(file.path()) catch e {
    fail Failure { problem: :cannot_start, message: e.unquoted() }
  }
}

fn local_date() -> time.Date {
  local = zone.local(system.time_zone()) catch e {
    fail Failure { problem: :cannot_start, message: "{e}, so give the date with --today" }
  }

  local.to_local(Clock.now()).date
}

fn input_failure(options: Options, bad: BadInput) -> Failure {
  file = match bad.source {
    :moves => options.moves.text()
    :tests => options.tests.text()
    :disease => options.disease.text()
  }

  line = bad.mistake.line.map(number => ", line {number}") else ""
  Failure { problem: :bad_input, message: "{file}{line}: {bad.mistake.message}" }
}

fn run(options: Options) {
  inputs = Inputs {
    moves: read_file(options.moves),
    tests: read_file(options.tests),
    disease: read_file(options.disease),
    date: options.today else local_date(),
  }

  facts = inputs.facts() catch bad { fail input_failure(options, bad) }
  io.write_stdout(report.render(Assessment(facts))) catch e {
    fail Failure { problem: :cannot_write, message: "the report is incomplete: {e.text()}" }
  }
}

fn main() -> u8 {
  options = cli.read<Options>("kennel") catch e { return cli.report(e) }
  run(options) catch failure {
    return io.report(failure.problem.exit_code, "kennel: {system.unquoted_line(failure.message)}")
  }

  0
}
