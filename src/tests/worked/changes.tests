// What WHAT MOVED says as the move log and the timings are corrected, from one report to the next.
import /src/inputs { Inputs }
import ../helpers/files { example_disease, files_of, outbreak }
import ../helpers/reports { expect_report }

// Bo's move from Pen 2 to Pen 1 is missing.
const first_log = """
  2026-12-20 09:00,Rex,outside,Pen 1
  2026-12-20 09:00,Bo,outside,Pen 2
  2027-01-02 09:00,Bo,Pen 1,Pen 3
  2027-01-03 10:00,Rex,Pen 1,Isolation
  """

const corrected_log = "{first_log}\n2026-12-28 09:00,Bo,Pen 2,Pen 1"

fn corrected() -> Inputs { outbreak(corrected_log, on: 7) }

test "a contradiction holds a dog, and its contacts in either pen count" {
  rest = """
    WARNINGS
      Bo has a flagged history, and may have exposed dogs that the log can't show.

    WHAT MOVED
      This is the first report.

    RELEASE DATES
      Dog  Place      Status    Last exposure  Release
      Bo   Pen 3      HOLD      2027-01-02     on hold, 2027-01-17 or later
      Rex  Isolation  positive  -              2027-01-14

    Bo: HOLD until its housing history is corrected
      Contradiction: it went to Pen 2 (2026-12-20, line 3), but next came from Pen 1 (2027-01-02, line 4).
      Contacts:
        2027-01-01 to 2027-01-02  in Pen 1 with Rex (positive) [housing in doubt]
      The chain that sets its date:
        2027-01-03  Rex tested positive
        2027-01-02  Rex exposed Bo in Pen 1 [housing in doubt]

    Rex: may leave on 2027-01-14
      Tested positive on 2027-01-03, so infectious 2027-01-01 to 2027-01-13.
    """
  expect_report(none, outbreak(first_log), example_disease, rest)
}

test "adding the missing move lifts the hold, and keeps the date" {
  rest = """
    WHAT MOVED
      1 dog has been revised since the report of 2027-01-06.
      Bo: on hold, 2027-01-17 or later -> 2027-01-17
        A move was added: Bo from Pen 2 to Pen 1 on 2026-12-28 09:00.
          2027-01-03  Rex tested positive
          2027-01-02  Rex exposed Bo in Pen 1

    RELEASE DATES
      Dog  Place      Status      Last exposure  Release
      Rex  Isolation  positive    -              2027-01-14
      Bo   Pen 3      quarantine  2027-01-02     2027-01-17

    Rex: may leave on 2027-01-14
      Tested positive on 2027-01-03, so infectious 2027-01-01 to 2027-01-13.

    Bo: may leave on 2027-01-17
      Contacts:
        2027-01-01 to 2027-01-02  in Pen 1 with Rex (positive)
      The chain that sets its date:
        2027-01-03  Rex tested positive
        2027-01-02  Rex exposed Bo in Pen 1
    """
  expect_report(outbreak(first_log), corrected(), example_disease, rest)
}

test "a shorter quarantine and a redated test are each blamed for the date that they move" {
  disease = example_disease.with_quarantine(10)
  inputs = files_of(corrected_log, ["2027-01-04,Rex,positive"], disease, on: 8)
  rest = """
    WHAT MOVED
      2 dogs have been revised since the report of 2027-01-07.
      New: Rex's positive test of 2027-01-04.
      Withdrawn: Rex's positive test of 2027-01-03.
      Bo: 2027-01-17 -> 2027-01-13 (4 days earlier)
        The disease's timings changed.
          2027-01-04  Rex tested positive
          2027-01-02  Rex exposed Bo in Pen 1
      Rex: 2027-01-14 -> 2027-01-15 (1 day later)
        Because of Rex's positive test of 2027-01-04, which is new.
          2027-01-04  Rex tested positive

    RELEASE DATES
      Dog  Place      Status      Last exposure  Release
      Rex  Isolation  positive    -              2027-01-15
      Bo   Pen 3      quarantine  2027-01-02     2027-01-13

    Rex: may leave on 2027-01-15
      Tested positive on 2027-01-04, so infectious 2027-01-02 to 2027-01-14.

    Bo: may leave on 2027-01-13
      Contacts:
        2027-01-02  in Pen 1 with Rex (positive)
      The chain that sets its date:
        2027-01-04  Rex tested positive
        2027-01-02  Rex exposed Bo in Pen 1
    """
  expect_report(corrected(), inputs, disease, rest)
}
