// Which dogs a report shows, with and without --current.
import /src/inputs { Inputs }
import ../helpers/files { example_disease, files_of, with_safeguards }
import ../helpers/reports { expect_report }

const six_dogs = """
  2026-12-01 09:00,Rex,outside,Pen 1
  2026-12-01 09:00,Cy,outside,Pen 1
  2026-12-01 09:00,Bo,outside,Pen 2
  2026-12-01 09:00,Di,outside,Pen 4
  2026-12-01 09:00,Eve,outside,Pen 4
  2026-12-10 09:00,Eve,Pen 4,outside
  2026-12-19 08:00,Ann,outside,Pen 1
  2026-12-19 10:00,Rex,Pen 1,Isolation
  2026-12-20 09:00,Ann,Pen 1,Pen 2
  2026-12-21 09:00,Cy,Pen 1,outside
  2026-12-24 09:00,Ann,Pen 2,Pen 3
  2026-12-28 09:00,Eve,outside,Pen 4
  2027-01-02 09:00,Rex,Isolation,outside
  2027-01-03 09:00,Di,Pen 4,outside
  2027-01-04 09:00,Ann,Pen 3,outside
  """

const results: List<Str> = ["2026-12-01,Cy,vaccinated", "2026-12-19,Rex,positive"]

fn first_report() -> Inputs { files_of(six_dogs, results, with_safeguards, on: 6) }

test "dogs that have gone are only named in chains, and one that came back is shown" {
  rest = """
    WHAT MOVED
      This is the first report.

    RELEASE DATES
      Dog  Place  Status       Last exposure  Release
      Bo   Pen 2  quarantine   2026-12-24     2027-01-08
      Eve  Pen 4  not exposed  -              no quarantine
      4 dogs that have left aren't shown.

    Bo: may leave on 2027-01-08
      Contacts:
        2026-12-22 to 2026-12-24  in Pen 2 with Ann (exposed earlier)
      The chain that sets its date:
        2026-12-19  Rex tested positive
        2026-12-19  Rex exposed Ann in Pen 1
        2026-12-24  Ann exposed Bo in Pen 2
    """
  expect_report(none, first_report(), with_safeguards, rest, only_current: true)
}

test "without the option, every dog is shown" {
  rest = """
    WHAT MOVED
      This is the first report.

    RELEASE DATES
      Dog  Place    Status       Last exposure  Release
      Bo   Pen 2    quarantine   2026-12-24     2027-01-08
      Ann  outside  cleared      2026-12-19     2027-01-03
      Rex  outside  cleared      -              2026-12-30
      Cy   outside  protected    -              no quarantine
      Di   outside  not exposed  -              no quarantine
      Eve  Pen 4    not exposed  -              no quarantine

    Bo: may leave on 2027-01-08
      Contacts:
        2026-12-22 to 2026-12-24  in Pen 2 with Ann (exposed earlier)
      The chain that sets its date:
        2026-12-19  Rex tested positive
        2026-12-19  Rex exposed Ann in Pen 1
        2026-12-24  Ann exposed Bo in Pen 2

    Ann: cleared since 2027-01-03
      Contacts:
        2026-12-19  in Pen 1 with Rex (positive)
      The chain that sets its date:
        2026-12-19  Rex tested positive
        2026-12-19  Rex exposed Ann in Pen 1

    Rex: cleared since 2026-12-30
      Tested positive on 2026-12-19, so infectious 2026-12-17 to 2026-12-29.

    Cy: protected
      Protected from 2026-12-08, by its vaccination of 2026-12-01.
      Contacts that don't count:
        2026-12-17 to 2026-12-19  in Pen 1 with Rex (positive)
    """
  expect_report(none, first_report(), with_safeguards, rest)
}

test "a new positive brings a dog that has left back into the report" {
  inputs = files_of(six_dogs, results + ["2027-01-04,Eve,positive"], with_safeguards, on: 6)
  rest = """
    WARNINGS
      Di has left the shelter, but should be kept apart until 2027-01-18.

    WHAT MOVED
      2 dogs have been revised since the report of 2027-01-06.
      New: Eve's positive test of 2027-01-04.
      Di: no quarantine -> 2027-01-18
        Because of Eve's positive test of 2027-01-04, which is new.
          2027-01-04  Eve tested positive
          2027-01-03  Eve exposed Di in Pen 4
      Eve: no quarantine -> 2027-01-15
        Because of Eve's positive test of 2027-01-04, which is new.
          2027-01-04  Eve tested positive

    RELEASE DATES
      Dog  Place    Status      Last exposure  Release
      Eve  Pen 4    positive    -              2027-01-15
      Bo   Pen 2    quarantine  2026-12-24     2027-01-08
      Di   outside  quarantine  2027-01-03     2027-01-18
      3 dogs that have left aren't shown.

    Eve: may leave on 2027-01-15
      Tested positive on 2027-01-04, so infectious 2027-01-02 to 2027-01-14.

    Bo: may leave on 2027-01-08
      Contacts:
        2026-12-22 to 2026-12-24  in Pen 2 with Ann (exposed earlier)
      The chain that sets its date:
        2026-12-19  Rex tested positive
        2026-12-19  Rex exposed Ann in Pen 1
        2026-12-24  Ann exposed Bo in Pen 2

    Di: may leave on 2027-01-18
      Contacts:
        2027-01-02 to 2027-01-03  in Pen 4 with Eve (positive)
      The chain that sets its date:
        2027-01-04  Eve tested positive
        2027-01-03  Eve exposed Di in Pen 4
      A protective titer taken by 2027-01-07 would end its quarantine.
    """
  expect_report(first_report(), inputs, with_safeguards, rest, only_current: true)
}

const three_dogs = """
  2026-12-01 09:00,Rex,outside,Pen 1
  2026-12-01 09:00,Ann,outside,Pen 1
  2026-12-01 09:00,Bo,outside,Pen 1
  2026-12-22 09:00,Ann,Pen 1,outside
  2026-12-23 09:00,Bo,Pen 1,outside
  """

fn last_day_of_quarantine() -> Inputs {
  files_of(three_dogs, ["2026-12-24,Rex,positive"], example_disease, on: 6)
}

test "a dog that has left is shown the day before its release date, but not on it" {
  rest = """
    WARNINGS
      Bo has left the shelter, but should be kept apart until 2027-01-07.

    WHAT MOVED
      This is the first report.

    RELEASE DATES
      Dog  Place    Status      Last exposure  Release
      Bo   outside  quarantine  2026-12-23     2027-01-07
      Rex  Pen 1    cleared     -              2027-01-04
      1 dog that has left isn't shown.

    Bo: may leave on 2027-01-07
      Contacts:
        2026-12-22 to 2026-12-23  in Pen 1 with Rex (positive)
      The chain that sets its date:
        2026-12-24  Rex tested positive
        2026-12-23  Rex exposed Bo in Pen 1

    Rex: cleared since 2027-01-04
      Tested positive on 2026-12-24, so infectious 2026-12-22 to 2027-01-03.
    """
  expect_report(none, last_day_of_quarantine(), example_disease, rest, only_current: true)
}

test "the table keeps its heading when every dog has gone" {
  moves = "{three_dogs}\n2027-01-07 09:00,Rex,Pen 1,outside"
  inputs = files_of(moves, ["2026-12-24,Rex,positive"], example_disease, on: 7)
  rest = """
    WHAT MOVED
      No release date has moved since the report of 2027-01-06.

    RELEASE DATES
      Dog  Place  Status  Last exposure  Release
      3 dogs that have left aren't shown.
    """
  expect_report(last_day_of_quarantine(), inputs, example_disease, rest, only_current: true)
}

test "a dog on hold is shown, even if it has left or is only in the tests" {
  moves = """
    2026-12-01,Rex,outside,Pen 1
    2026-12-01,Bo,outside,Pen 2
    2026-12-01,Cy,outside,Pen 4
    2026-12-09,Bo,Pen 3,outside
    2026-12-09,Cy,Pen 4,outside
    """
  inputs = files_of(moves, ["2027-01-03,Rx,positive"], example_disease, on: 6)
  rest = """
    WARNINGS
      Rx tested positive on 2027-01-03, when the log has it in no pen. Check the row.
      Rx has a flagged history, and may have exposed dogs that the log can't show.

    WHAT MOVED
      This is the first report.

    RELEASE DATES
      Dog  Place    Status       Last exposure  Release
      Bo   outside  HOLD         -              on hold
      Rx   unknown  HOLD         -              on hold, 2027-01-14 or later
      Rex  Pen 1    not exposed  -              no quarantine
      1 dog that has left isn't shown.

    Bo: HOLD until its housing history is corrected
      Contradiction: it went to Pen 2 (2026-12-01, line 3), but next came from Pen 3 (2026-12-09, line 5).

    Rx: HOLD until its housing history is corrected
      Gap: it has a test result, but isn't in the move log. Is its name misspelled?
      Tested positive on 2027-01-03, so infectious 2027-01-01 to 2027-01-13.
    """
  expect_report(none, inputs, example_disease, rest, only_current: true)
}
