// The command line: reads the files, prints the report and saves its history.
import cli
import io
import json
import system
import time
import zone
import ./assessment { Assessment, Facts }
import ./changes
import ./history { History }
import ./inputs { BadInput, Inputs }
import ./report

// Reports which dogs were exposed through shared pens, and when each can leave quarantine.
data Options {
  moves: cli.File,    // CSV of moves between pens: date,dog,from,to
  tests: cli.File,    // CSV of test results: date,dog,result
  disease: cli.File,  // CSV of the disease's timings: timing,days
  history: cli.File,  // where to remember this report, so that the next can show what moved
  today: time.Date?,  // the report's date, if it isn't today
  current: Bool,      // omit dogs that have left, unless on HOLD or with a release date to come
}

Options is cli.Cli {
  moves as "MOVES",
  tests as "TESTS",
  disease as "DISEASE",
  history as "--history FILE",
  today as "--today DATE"
}

table Problem  | exit_code: u8 {
  bad_input    | 1
  cannot_start | 2
  cannot_write | 3
}

data Failure { problem: Problem, message: Text }

fn read_input(file: cli.File) -> Text {
  io.read_text(file.path()) catch e {
    fail Failure { problem: :cannot_start, message: e.unquoted() }
  }
}

fn local_date() -> time.Date {
  local = zone.local(system.time_zone()) catch e {
    fail Failure { problem: :cannot_start, message: "{e}, so give the date with --today" }
  }

  local.to_local(Clock.now()).date
}

fn input_failure(options: Options, bad: BadInput) -> Failure {
  file = match bad.source {
    :moves => options.moves.text()
    :tests => options.tests.text()
    :disease => options.disease.text()
  }

  line = bad.mistake.line.map(number => ", line {number}") else ""
  Failure { problem: :bad_input, message: "{file}{line}: {bad.mistake.message}" }
}

// A file that isn't a history stops the run, so that a slip in --history can't overwrite it.
fn read_history(file: cli.File) -> History? {
  saved = io.read(file.path()) catch e {
    if e.reason is :missing { return none }
    fail Failure { problem: :cannot_start, message: e.unquoted() }
  }

  json.decode_saved<History>(saved) catch _ { fail bad_history(file) }
}

fn baseline_facts(file: cli.File, updated: History) -> Facts? {
  history.reread(try updated.baseline()) catch _ { fail bad_history(file) }
}

fn bad_history(file: cli.File) -> Failure {
  message = "{file.text()} is damaged, or isn't a history: give --history a new name to start again"
  Failure { problem: :bad_input, message }
}

fn run(options: Options) {
  // Changes only count as seen once the whole report is out.
  claim before io.save(_, _) { io.write_stdout returned _ }

  inputs = Inputs {
    moves: read_input(options.moves),
    tests: read_input(options.tests),
    disease: read_input(options.disease),
    date: options.today else local_date(),
  }

  facts = inputs.facts() catch bad { fail input_failure(options, bad) }
  updated = history.record(read_history(options.history), inputs)

  found = Assessment(facts)
  moved = baseline_facts(options.history, updated)
    .map(old_facts => changes.compare(old_facts, facts, found))
  io.write_stdout(report.render(found, moved, options.current)) catch e {
    fail Failure { problem: :cannot_write, message: "the report is incomplete: {e.text()}" }
  }

  io.save(options.history.path(), json.encode(updated)) catch e {
    fail Failure { problem: :cannot_write, message: "the history wasn't saved: {e.unquoted()}" }
  }
}

fn main() -> u8 {
  options = cli.read<Options>("kennel") catch e { return cli.report(e) }
  run(options) catch failure {
    return io.report(failure.problem.exit_code, "kennel: {system.unquoted_line(failure.message)}")
  }

  0
}
