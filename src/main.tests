// These tests run the real main on a simulated machine.
import server/scenarios { CommandResult, run_command, write_file }

const moves: [u8] = embed "../example/moves.csv"
const tests: [u8] = embed "../example/tests.csv"
const disease: [u8] = embed "../example/disease.csv"
const first_report: [u8] = embed "../example/first-report.txt"

const command = "moves tests disease --today 2027-01-06"

fn with_example(scene: fn()) {
  files = [("moves", moves), ("tests", tests), ("disease", disease)]
  scenarios.run(main, autostart: false, files: files, scene)
}

test "the example's report" with scenarios {
  with_example(() => {
    expect run_command(command) == CommandResult { stdout: first_report.utf8_lossy() }
  })
}

test "a mistake gives its file and line, and no report" with scenarios {
  (file, text, message) = each(
    ("moves", "date,dog,from,to\n2027-01-01,,A,B", "moves, line 2: the dog has no name"),
    ("tests", "date,dog,result\n\"2027", "tests, line 2: a quote isn't closed"),
    ("disease", "timing,days", "disease: there's no row for infectious_from_exposure"),
  )
  with_example(() => {
    write_file(file, text)
    expect run_command(command) == CommandResult { exit_code: 1, stderr: "kennel: {message}\n" }
  })
}

test "a missing file or operand stops the run" with scenarios {
  with_example(() => {
    expect run_command(command.replace("tests", "x"))
      == CommandResult { exit_code: 2, stderr: "kennel: x: no such file or folder\n" }
    expect run_command("moves").exit_code == 2
  })
}
