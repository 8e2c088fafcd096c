// Reports from cells that are easy to misread.
import /src/inputs { Inputs }
import ../helpers/files { example_disease, outbreak }
import ../helpers/reports { expect_report }

test "a ditto mark, question marks or a dash for a place puts the dog on hold" {
  moves = """
    2027-01-01,Rex,outside,Pen 1
    2027-01-01,Bo,outside,\"\"\"\"
    2027-01-01,Cy,outside,Pen 2
    2027-01-02,Cy,Pen 2,??
    2027-01-04,Cy,-,Pen 2
    2027-01-01,Di,outside,n/a
    2027-01-01,Ed,outside,Б
    """
  rest = """
    WHAT MOVED
      This is the first report.

    RELEASE DATES
      Dog  Place    Status       Last exposure  Release
      Bo   unknown  HOLD         -              on hold
      Cy   Pen 2    HOLD         -              on hold
      Rex  Pen 1    positive     -              2027-01-14
      Di   n/a      not exposed  -              no quarantine
      Ed   Б        not exposed  -              no quarantine

    Bo: HOLD until its housing history is corrected
      Gap: its last move is to an unknown place (2027-01-01, line 3).

    Cy: HOLD until its housing history is corrected
      Gap: it went to unknown (2027-01-02, line 5), but next came from unknown (2027-01-04, line 6).

    Rex: may leave on 2027-01-14
      Tested positive on 2027-01-03, so infectious 2027-01-01 to 2027-01-13.
    """
  expect_report(none, outbreak(moves), example_disease, rest)
}

test "invisible characters make no other pen or dog, and a quoted cell on one line still works" {
  moves = """
    2027-01-01,Rex,outside,Pen 1
    2027-01-01,Bo,outside,Pen 1\u{fffc}
    2027-01-01,Cy,outside,Pen\u{2800}2\u{1a}
    2027-01-02,Cy,Pen\t2,Pen 3
    """
  tests = "date,dog,result,notes\n2027-01-03,R\u{7f}ex,positive,\"cut 2\"\", left leg\"\n"
  rest = """
    WHAT MOVED
      This is the first report.

    RELEASE DATES
      Dog  Place  Status       Last exposure          Release
      Rex  Pen 1  positive     -                      2027-01-14
      Bo   Pen 1  quarantine   2027-01-13 [expected]  2027-01-28
      Cy   Pen 3  not exposed  -                      no quarantine

    Rex: may leave on 2027-01-14
      Tested positive on 2027-01-03, so infectious 2027-01-01 to 2027-01-13.

    Bo: may leave on 2027-01-28
      Contacts:
        2027-01-01 to 2027-01-06  in Pen 1 with Rex (positive)
        2027-01-07 to 2027-01-13  in Pen 1 with Rex (positive) [expected]
      The chain that sets its date:
        2027-01-03  Rex tested positive
        2027-01-13  Rex exposed Bo in Pen 1 [expected]
      Expected contacts assume that nobody is moved. If it's housed alone from today, its date is 2027-01-21.
    """
  expect_report(none, Inputs { ..outbreak(moves), tests }, example_disease, rest)
}
