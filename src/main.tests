// These tests run the real main on a simulated machine.
import server/scenarios {
  CommandResult, check_all_or_nothing, check_concurrent, read_file, run_command, start_command,
  write_file,
}
import ./tests/helpers/files { example_disease, outbreak }
import ./tests/helpers/samples { january, open_quote }

const moves: [u8] = embed "../example/moves.csv"
const tests: [u8] = embed "../example/tests.csv"
const disease: [u8] = embed "../example/disease.csv"
const first_report: [u8] = embed "../example/first-report.txt"
const second_report: [u8] = embed "../example/second-report.txt"
const old_history: [u8] = embed "../test/old-history.json"
const history_with_note: [u8] = embed "../test/history-with-note.json"

const command = "moves tests disease --history history --today 2027-01-06"

fn with_example(scene: fn()) {
  files = [("moves", moves), ("tests", tests), ("disease", disease)]
  scenarios.run(main, autostart: false, files: files, scene)
}

fn write_files(inputs: Inputs) {
  write_file("moves", inputs.moves)
  write_file("tests", inputs.tests)
  write_file("disease", inputs.disease)
}

test "the example's report" with scenarios {
  with_example(() => {
    expect run_command(command) == CommandResult { stdout: first_report.utf8_lossy() }
  })
}

test "a mistake gives its file and line, and no report" with scenarios {
  (file, text, message) = each(
    ("moves", "date,dog,from,to\n2027-01-01,,A,B", "moves, line 2: the dog has no name"),
    ("tests", "date,dog,result\n\"2027", "tests, line 2: a quote isn't closed"),
    ("disease", "timing,days", "disease: there's no row for infectious_from_exposure"),
  )
  with_example(() => {
    write_file(file, text)
    expect run_command(command) == CommandResult { exit_code: 1, stderr: "kennel: {message}\n" }
  })
}

test "a line break in a cell stops the run, whether it's from ditto marks or a note"
    with scenarios {
  (file, text, line) = each(
    (
      "tests",
      "date,dog,result,notes\n2027-01-02,Bo,negative,\"\n2027-01-03 9:30,Rex,positive,\"\n",
      2,
    ),
    ("tests", "date,dog,result,\"notes\n2027-01-03,Rex,positive,cut 2\"\n", 1),
    ("moves", "date,dog,from,to,by\n2027-01-01,Rex,outside,Pen 1,\"day shift\nfront desk\"\n", 2),
    (
      "disease",
      """
        timing,days,source
        infectious_before_positive,2,textbook
        infectious_after_positive,10,textbook
        infectious_from_exposure,3,textbook
        infectious_through_exposure,7,vet
        quarantine,14,"
        trace_after_infectious,120,"

        """,
      6,
    ),
  )
  with_example(() => {
    write_file(file, text)
    expect run_command(command)
      == CommandResult { exit_code: 1, stderr: "kennel: {file}, line {line}: {open_quote}\n" }
  })
}

const stray = "2027-01-01,d#,Stray,P#"
const adopted = "2027-01-01,d#,outside,P#\n2027-01-02,d#,P#,Adopted"

// A log with these rows for each dog, whose number takes the place of #.
fn log_of(rows: Str, dogs: Size) -> Text {
  "date,dog,from,to\n" + List.filled_by(dogs, dog => rows.replace("#", "{dog}")).join("\n")
}

test "a pen that over 100 dogs start or end in stops the run, whatever the tests say"
    with scenarios {
  (rows, crowd) =
    each((stray, "first moves come from \"Stray\""), (adopted, "last moves go to \"Adopted\""))
  results = each("", "2027-01-01,d0,positive\n")
  with_example(() => {
    write_file("moves", log_of(rows, dogs: 101))
    write_file("tests", "date,dog,result\n{results}")
    message = "moves: more than 100 dogs' {crowd}: write outside for an intake or an adoption"
    expect run_command(command) == CommandResult { exit_code: 1, stderr: "kennel: {message}\n" }
    expect read_file("history") is none
  })
}

test "a result whose timing is missing gives its line and that timing" with scenarios {
  (result, noun, missing, given) = each(
    ("vaccinated", "vaccination", "protected_after_vaccination", "protected_before_titer"),
    (
      "protective titer",
      "protective titer",
      "protected_before_titer",
      "protected_after_vaccination",
    ),
  )
  with_example(() => {
    write_file("tests", concat([tests, "2027-01-04,Pip,{result}\n"]))
    write_file("disease", concat([disease, "{given},7\n"]))
    message = "tests, line 4: a {noun} needs a row for {missing} in the disease file"
    expect run_command(command) == CommandResult { exit_code: 1, stderr: "kennel: {message}\n" }
    expect read_file("history") is none
  })
}

test "a missing file or operand stops the run" with scenarios {
  with_example(() => {
    expect run_command(command.replace("tests", "x"))
      == CommandResult { exit_code: 2, stderr: "kennel: x: no such file or folder\n" }
    expect run_command("moves").exit_code == 2
  })
}

fn add_backdated_positive() {
  write_file("tests", concat([tests, "2027-01-01,Milo,positive\n"]))
}

test "a backdated positive shows what moved, each time that report is run" with scenarios {
  with_example(() => {
    _ = run_command(command)
    add_backdated_positive()
    for _ in 0..2 {
      expect run_command(command) == CommandResult { stdout: second_report.utf8_lossy() }
    }

    expect run_command(command.replace("01-06", "01-07")).stdout
      .contains("WHAT MOVED\n  No release date has moved since the report of 2027-01-06.\n\n")
  })
}

test "--current still shows what moved, saves the same history and isn't remembered"
    with scenarios {
  with_example(() => {
    write_file("moves", concat([
      moves,
      "2026-11-01,Zed,outside,Yard\n2026-11-05,Zed,Yard,outside\n",
    ]))
    write_file("tests", concat([tests, "2026-11-02,Zed,positive\n"]))
    write_file("history", old_history)
    full = run_command(command)
    saved = read_file("history")

    write_file("history", old_history)
    current = run_command("{command} --current").stdout
    expect full.stdout.contains("\nZed: cleared") and not current.contains("\nZed: cleared")
    expect current.contains("  Zed: no quarantine -> 2026-11-")
    expect current.contains("    Because of Zed's positive test of 2026-11-02, which is new.")
    expect read_file("history") == saved
    expect run_command(command) == full
  })
}

test "a history from before there was a limit on tracing still opens" with scenarios {
  with_example(() => {
    write_file("history", old_history)
    add_backdated_positive()
    expect run_command(command) == CommandResult { stdout: second_report.utf8_lossy() }
  })
}

// Saves a history as an earlier version would have, without asking whether its files are sound.
fn save_history(inputs: Inputs) {
  write_file("history", json.encode(history.record(none, inputs)))
}

fn example_inputs() -> Inputs {
  Inputs {
    moves: moves.utf8_lossy(),
    tests: tests.utf8_lossy(),
    disease: disease.utf8_lossy(),
    date: time.Date.from_day_number(january(6)),
  }
}

// Adds a column, with this cell in the header and in every row.
fn with_column(file: Str, cell: Str) -> Text {
  file.lines().map(line => "{line},{cell}").join("\n")
}

test "a history whose files have notes of two lines still opens" with scenarios {
  (plain, note) = (example_inputs(), "\"seen by\nthe vet\"")
  with_example(() => {
    save_history(Inputs {
      ..plain,
      moves: with_column(plain.moves, note),
      tests: with_column(plain.tests, note),
      disease: with_column(plain.disease, note),
    })

    add_backdated_positive()
    for _ in 0..2 {
      expect run_command(command) == CommandResult { stdout: second_report.utf8_lossy() }
    }
  })
}

test "a history that was saved with a note of two lines shows which moves were put in order"
    with scenarios {
  log = """
    2026-12-20,Rex,outside,Pen 1
    2026-12-20,Bo,outside,Pen 2
    2027-01-04,Bo,Pen 2,Yard
    2027-01-04,Bo,Yard,Pen 2
    """
  rest = """
    WHAT MOVED
      1 dog has been revised since the report of 2027-01-05.
      Bo: on hold -> no quarantine
        Bo's moves of 2027-01-04 were put in another order.

    RELEASE DATES
      Dog  Place  Status       Last exposure  Release
      Rex  Pen 1  positive     -              2027-01-14
      Bo   Pen 2  not exposed  -              no quarantine

    Rex: may leave on 2027-01-14
      Tested positive on 2027-01-03, so infectious 2027-01-01 to 2027-01-13.
    """
  with_example(() => {
    write_files(outbreak(log))
    write_file("history", history_with_note)
    stdout = "Kennel exposure report for 2027-01-06\n\n{example_disease.timings}\n\n{rest}\n"
    expect run_command(command) == CommandResult { stdout }
  })
}

test "a positive test that the last report lost to ditto marks is new once they're removed"
    with scenarios {
  plain = example_inputs()
  with_example(() => {
    lost = with_column(plain.tests, "") + "\"\n2027-01-01,Milo,positive,\"\n"
    save_history(Inputs { ..plain, tests: lost })
    add_backdated_positive()
    expect run_command(command) == CommandResult { stdout: second_report.utf8_lossy() }
  })
}

test "a history opens even if an unseen character was a dog's name, or told two headings apart"
    with scenarios {
  (plain, char) = (example_inputs(), each("\u{1a}", "\u{2800}", "\u{fffc}"))
  (file, message, first_line) = each(
    (
      "{plain.tests}2027-01-02,{char},negative\n",
      "line 4: the dog has no name",
      "1 dog has been revised",
    ),
    (
      plain.tests.lines().map(line => "{char}dog,{line}").join("\n"),
      "line 1: two columns have the same name",
      "No release date has moved",
    ),
  )
  with_example(() => {
    save_history(Inputs { ..plain, tests: file })
    write_file("tests", file)
    expect run_command(command)
      == CommandResult { exit_code: 1, stderr: "kennel: tests, {message}\n" }

    write_file("tests", tests)
    expect run_command(command).stdout.contains("WHAT MOVED\n  {first_line} since the report")
  })
}

test "a test isn't called new or withdrawn for a control character in the last report's files"
    with scenarios {
  plain = example_inputs()
  with_example(() => {
    save_history(Inputs { ..plain, tests: plain.tests.replace("Rex", "R\u{7f}ex") })
    add_backdated_positive()
    expect run_command(command) == CommandResult { stdout: second_report.utf8_lossy() }
  })
}

test "a history with over 100 strays still opens, and shows that their holds are lifted"
    with scenarios {
  (log, no_tests) = (log_of(stray, dogs: 101), "date,dog,result")
  with_example(() => {
    save_history(Inputs { ..example_inputs(), moves: log, tests: no_tests })
    write_file("moves", log.replace("Stray", "outside"))
    write_file("tests", no_tests)
    expect run_command(command).stdout.contains("WHAT MOVED\n  101 dogs have been revised since")
  })
}

test "a run that's refused, or whose report is lost, doesn't use up the changes" with scenarios {
  with_example(() => {
    _ = run_command(command)
    saved = read_file("history")
    write_file("tests", "date,dog,result\nsoon,Milo,positive")
    expect run_command(command).exit_code == 1

    add_backdated_positive()
    process = start_command(command)
    process.close_output()
    expect process.wait_for_exit(1m) == 3
    expect read_file("history") == saved
  })
}

test "a file that isn't a history is left alone" with scenarios {
  with_example(() => {
    message = "moves is damaged, or isn't a history: give --history a new name to start again"
    expect run_command(command.replace("--history history", "--history moves"))
      == CommandResult { exit_code: 1, stderr: "kennel: {message}\n" }
    expect read_file("moves") == moves.utf8_lossy()
  })
}

test "a note that's given as the history still holds just what it did" with scenarios {
  with_example(() => {
    write_files(outbreak("2026-12-20,Rex,outside,Pen 1\n2026-12-20,Bo,outside,Pen 2"))
    write_file("h.json", "Order more bleach\n")
    message = "h.json is damaged, or isn't a history: give --history a new name to start again"
    expect run_command(command.replace("--history history", "--history h.json"))
      == CommandResult { exit_code: 1, stderr: "kennel: {message}\n" }
    expect read_file("h.json") == "Order more bleach\n"
  })
}

test "a history whose last report can't be read again is left alone" with scenarios {
  with_example(() => {
    _ = run_command(command)
    damaged = (read_file("history") else panic("it was saved")).replace("positive", "pos")
    write_file("history", damaged)
    message = "history is damaged, or isn't a history: give --history a new name to start again"
    expect run_command(command) == CommandResult { exit_code: 1, stderr: "kennel: {message}\n" }
    expect read_file("history") == damaged
  })
}

test "whatever fails, the history is the old one or the new one" with scenarios {
  with_example(() => {
    _ = run_command(command)
    add_backdated_positive()
    check_all_or_nothing(command)
  })
}

test "two people who run the report at once both see what moved" with scenarios {
  with_example(() => {
    _ = run_command(command)
    add_backdated_positive()
    check_concurrent(command, command)
  })
}
