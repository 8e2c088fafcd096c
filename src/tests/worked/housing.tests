// How a dog's moves are put in order, and when its history puts it on hold.
import ../helpers/files { example_disease, outbreak }
import ../helpers/reports { expect_report }

test "a log that's listed newest first gets no hold, though two moves have the same time" {
  moves = """
    2027-01-05 10:00,Bo,Intake,Pen 2
    2027-01-05 10:00,Bo,outside,Intake
    2027-01-02 09:00,Rex,Intake,Isolation
    2026-12-20 09:00,Rex,outside,Intake
    """
  rest = """
    WHAT MOVED
      This is the first report.

    RELEASE DATES
      Dog  Place      Status       Last exposure  Release
      Rex  Isolation  positive     -              2027-01-14
      Bo   Pen 2      not exposed  -              no quarantine

    Rex: may leave on 2027-01-14
      Tested positive on 2027-01-03, so infectious 2027-01-01 to 2027-01-13.
    """
  expect_report(none, outbreak(moves), example_disease, rest)
}

test "a history that needed the second try gets no warning" {
  moves = """
    2027-01-01 09:00,Rex,outside,Pen 1
    2027-01-01 09:00,Bo,outside,Pen 2
    2027-01-04 09:00,Bo,Pen 3,Pen 2
    2027-01-04 09:00,Bo,Pen 2,Pen 3
    """
  rest = """
    WHAT MOVED
      This is the first report.

    RELEASE DATES
      Dog  Place  Status       Last exposure  Release
      Rex  Pen 1  positive     -              2027-01-14
      Bo   Pen 2  not exposed  -              no quarantine

    Rex: may leave on 2027-01-14
      Tested positive on 2027-01-03, so infectious 2027-01-01 to 2027-01-13.
    """
  expect_report(none, outbreak(moves), example_disease, rest)
}
