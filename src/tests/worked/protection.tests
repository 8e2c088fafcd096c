// What vaccinations and titers do to a report, and when it suggests a titer.
import /src/inputs { Inputs }
import ../helpers/files { Disease, files_of, with_safeguards, with_vaccinations }
import ../helpers/reports { expect_report }

const five_days = with_vaccinations.with_quarantine(5)

const short_quarantine = Disease {
  ..five_days,
  timings: five_days.timings
    + "\n  Quarantine would end while a dog may be infectious, so it's kept for 7 days.",
}

const five_dogs = """
  2026-12-20 09:00,Rex,outside,Pen 1
  2026-12-20 09:00,Ann,outside,Pen 1
  2026-12-20 09:00,Cy,outside,Pen 1
  2026-12-20 09:00,Bo,outside,Pen 2
  2026-12-20 09:00,Di,outside,Pen 4
  2027-01-01 09:00,Ann,Pen 1,Pen 2
  2027-01-03 10:00,Rex,Pen 1,Isolation
  2027-01-05 09:00,Ann,Pen 2,Pen 3
  """

const four_dogs = """
  2026-12-20 09:00,Rex,outside,Pen 1
  2026-12-26 09:00,Ann,outside,Pen 1
  2026-12-20 09:00,Bo,outside,Pen 2
  2026-12-20 09:00,Cy,outside,Pen 2
  2027-01-03 09:00,Ann,Pen 1,Pen 2
  2027-01-06 09:00,Cy,Pen 2,Pen 3
  """

fn first_report() -> Inputs {
  files_of(
    five_dogs,
    ["2026-12-20,Cy,vaccinated", "2026-12-20,Di,vaccinated", "2027-01-03,Rex,positive"],
    with_safeguards,
    on: 6,
  )
}

test "a vaccinated dog is protected, and titers are suggested for the others" {
  rest = """
    WHAT MOVED
      This is the first report.

    RELEASE DATES
      Dog  Place      Status       Last exposure  Release
      Rex  Isolation  positive     -              2027-01-14
      Ann  Pen 3      quarantine   2027-01-01     2027-01-16
      Bo   Pen 2      quarantine   2027-01-05     2027-01-20
      Cy   Pen 1      protected    -              no quarantine
      Di   Pen 4      not exposed  -              no quarantine

    Rex: may leave on 2027-01-14
      Tested positive on 2027-01-03, so infectious 2027-01-01 to 2027-01-13.

    Ann: may leave on 2027-01-16
      Contacts:
        2027-01-01  in Pen 1 with Rex (positive)
      The chain that sets its date:
        2027-01-03  Rex tested positive
        2027-01-01  Rex exposed Ann in Pen 1
      A protective titer taken by 2027-01-06 would end its quarantine.

    Bo: may leave on 2027-01-20
      Contacts:
        2027-01-04 to 2027-01-05  in Pen 2 with Ann (exposed earlier)
      The chain that sets its date:
        2027-01-03  Rex tested positive
        2027-01-01  Rex exposed Ann in Pen 1
        2027-01-05  Ann exposed Bo in Pen 2
      A protective titer taken by 2027-01-09 would end its quarantine.

    Cy: protected
      Protected from 2026-12-27, by its vaccination of 2026-12-20.
      Contacts that don't count:
        2027-01-01 to 2027-01-03  in Pen 1 with Rex (positive)
    """
  expect_report(none, first_report(), with_safeguards, rest)
}

fn with_titer() -> Inputs {
  files_of(
    five_dogs,
    [
      "2026-12-20,Cy,vaccinated",
      "2026-12-20,Di,vaccinated",
      "2027-01-03,Rex,positive",
      "2027-01-06,Ann,protective titer",
    ],
    with_safeguards,
    on: 7,
  )
}

test "a titer frees its dog and the next one down the chain" {
  rest = """
    WHAT MOVED
      2 dogs have been revised since the report of 2027-01-06.
      Ann: 2027-01-16 -> no quarantine
        Because of Ann's protective titer of 2027-01-06, which is new.
      Bo: 2027-01-20 -> no quarantine
        Because of Ann's protective titer of 2027-01-06, which is new.

    RELEASE DATES
      Dog  Place      Status       Last exposure  Release
      Rex  Isolation  positive     -              2027-01-14
      Ann  Pen 3      protected    -              no quarantine
      Cy   Pen 1      protected    -              no quarantine
      Bo   Pen 2      not exposed  -              no quarantine
      Di   Pen 4      not exposed  -              no quarantine

    Rex: may leave on 2027-01-14
      Tested positive on 2027-01-03, so infectious 2027-01-01 to 2027-01-13.

    Ann: protected
      Protected from 2027-01-01, by its protective titer of 2027-01-06.
      Contacts that don't count:
        2027-01-01  in Pen 1 with Rex (positive)

    Cy: protected
      Protected from 2026-12-27, by its vaccination of 2026-12-20.
      Contacts that don't count:
        2027-01-01 to 2027-01-03  in Pen 1 with Rex (positive)
    """
  expect_report(first_report(), with_titer(), with_safeguards, rest)
}

fn with_positive() -> Inputs {
  files_of(
    five_dogs,
    [
      "2026-12-20,Cy,vaccinated",
      "2026-12-20,Di,vaccinated",
      "2027-01-03,Rex,positive",
      "2027-01-06,Ann,protective titer",
      "2027-01-09,Ann,positive",
    ],
    with_safeguards,
    on: 9,
  )
}

test "a positive test sets the titer aside again" {
  rest = """
    WHAT MOVED
      2 dogs have been revised since the report of 2027-01-07.
      New: Ann's positive test of 2027-01-09.
      Ann: no quarantine -> 2027-01-20
        Because of Ann's positive test of 2027-01-09, which is new.
          2027-01-09  Ann tested positive
      Bo: no quarantine -> 2027-01-20
        Because of Ann's positive test of 2027-01-09, which is new.
          2027-01-03  Rex tested positive
          2027-01-01  Rex exposed Ann in Pen 1
          2027-01-05  Ann exposed Bo in Pen 2

    RELEASE DATES
      Dog  Place      Status       Last exposure  Release
      Ann  Pen 3      positive     2027-01-01     2027-01-20
      Rex  Isolation  positive     -              2027-01-14
      Bo   Pen 2      quarantine   2027-01-05     2027-01-20
      Cy   Pen 1      protected    -              no quarantine
      Di   Pen 4      not exposed  -              no quarantine

    Ann: may leave on 2027-01-20
      Tested positive on 2027-01-09, so infectious 2027-01-07 to 2027-01-19.
      Its protective titer of 2027-01-06 is set aside by a positive test.
      Contacts:
        2027-01-01  in Pen 1 with Rex (positive)

    Rex: may leave on 2027-01-14
      Tested positive on 2027-01-03, so infectious 2027-01-01 to 2027-01-13.

    Bo: may leave on 2027-01-20
      Contacts:
        2027-01-04 to 2027-01-05  in Pen 2 with Ann (exposed earlier)
      The chain that sets its date:
        2027-01-03  Rex tested positive
        2027-01-01  Rex exposed Ann in Pen 1
        2027-01-05  Ann exposed Bo in Pen 2
      A protective titer taken by 2027-01-09 would end its quarantine.

    Cy: protected
      Protected from 2026-12-27, by its vaccination of 2026-12-20.
      Contacts that don't count:
        2027-01-01 to 2027-01-03  in Pen 1 with Rex (positive)
    """
  expect_report(with_titer(), with_positive(), with_safeguards, rest)
}

fn late_vaccination() -> Inputs {
  files_of(
    four_dogs,
    ["2026-12-20,Cy,vaccinated", "2026-12-26,Ann,vaccinated", "2027-01-03,Rex,positive"],
    short_quarantine,
    on: 6,
  )
}

test "an exposure before protection starts is still passed on" {
  rest = """
    WHAT MOVED
      This is the first report.

    RELEASE DATES
      Dog  Place  Status      Last exposure          Release
      Rex  Pen 1  positive    -                      2027-01-14
      Ann  Pen 2  quarantine  2027-01-01             2027-01-09
      Bo   Pen 2  quarantine  2027-01-08 [expected]  2027-01-16
      Cy   Pen 3  protected   -                      no quarantine

    Rex: may leave on 2027-01-14
      Tested positive on 2027-01-03, so infectious 2027-01-01 to 2027-01-13.

    Ann: may leave on 2027-01-09
      Protected from 2027-01-02, by its vaccination of 2026-12-26.
      Contacts:
        2027-01-01  in Pen 1 with Rex (positive)
      Contacts that don't count:
        2027-01-02 to 2027-01-03  in Pen 1 with Rex (positive)
      The chain that sets its date:
        2027-01-03  Rex tested positive
        2027-01-01  Rex exposed Ann in Pen 1

    Bo: may leave on 2027-01-16
      Contacts:
        2027-01-04 to 2027-01-06  in Pen 2 with Ann (exposed earlier)
        2027-01-07 to 2027-01-08  in Pen 2 with Ann (exposed earlier) [expected]
      The chain that sets its date:
        2027-01-03  Rex tested positive
        2027-01-01  Rex exposed Ann in Pen 1
        2027-01-08  Ann exposed Bo in Pen 2 [expected]
      Expected contacts assume that nobody is moved. If it's housed alone from today, its date is 2027-01-14.

    Cy: protected
      Protected from 2026-12-27, by its vaccination of 2026-12-20.
      Contacts that don't count:
        2027-01-04 to 2027-01-06  in Pen 2 with Ann (exposed earlier)
    """
  expect_report(none, late_vaccination(), short_quarantine, rest)
}

fn withdrawn_vaccination() -> Inputs {
  files_of(
    four_dogs,
    ["2026-12-26,Ann,vaccinated", "2027-01-03,Rex,positive"],
    short_quarantine,
    on: 7,
  )
}

test "a withdrawn vaccination is the reason for a new quarantine" {
  rest = """
    WHAT MOVED
      1 dog has been revised since the report of 2027-01-06.
      Cy: no quarantine -> 2027-01-14
        Because Cy's vaccination of 2026-12-20 was withdrawn.
          2027-01-03  Rex tested positive
          2027-01-01  Rex exposed Ann in Pen 1
          2027-01-06  Ann exposed Cy in Pen 2

    RELEASE DATES
      Dog  Place  Status      Last exposure          Release
      Rex  Pen 1  positive    -                      2027-01-14
      Ann  Pen 2  quarantine  2027-01-01             2027-01-09
      Bo   Pen 2  quarantine  2027-01-08 [expected]  2027-01-16
      Cy   Pen 3  quarantine  2027-01-06             2027-01-14

    Rex: may leave on 2027-01-14
      Tested positive on 2027-01-03, so infectious 2027-01-01 to 2027-01-13.

    Ann: may leave on 2027-01-09
      Protected from 2027-01-02, by its vaccination of 2026-12-26.
      Contacts:
        2027-01-01  in Pen 1 with Rex (positive)
      Contacts that don't count:
        2027-01-02 to 2027-01-03  in Pen 1 with Rex (positive)
      The chain that sets its date:
        2027-01-03  Rex tested positive
        2027-01-01  Rex exposed Ann in Pen 1

    Bo: may leave on 2027-01-16
      Contacts:
        2027-01-04 to 2027-01-07  in Pen 2 with Ann (exposed earlier)
        2027-01-08  in Pen 2 with Ann (exposed earlier) [expected]
      The chain that sets its date:
        2027-01-03  Rex tested positive
        2027-01-01  Rex exposed Ann in Pen 1
        2027-01-08  Ann exposed Bo in Pen 2 [expected]
      Expected contacts assume that nobody is moved. If it's housed alone from today, its date is 2027-01-15.

    Cy: may leave on 2027-01-14
      Contacts:
        2027-01-04 to 2027-01-06  in Pen 2 with Ann (exposed earlier)
      The chain that sets its date:
        2027-01-03  Rex tested positive
        2027-01-01  Rex exposed Ann in Pen 1
        2027-01-06  Ann exposed Cy in Pen 2
    """
  expect_report(late_vaccination(), withdrawn_vaccination(), short_quarantine, rest)
}

test "only rows after the last infectious day count, and a late titer ends nothing" {
  moves = """
    2026-12-01 09:00,Ann,outside,Pen 1
    2026-12-01 09:00,Rex,outside,Pen 2
    2026-12-01 09:00,Bo,outside,Pen 3
    2027-01-01 09:00,Ann,Pen 1,Pen 2
    2027-01-02 09:00,Ann,Pen 2,Pen 1
    2027-01-03 09:00,Bo,Pen 3,Pen 2
    2027-01-03 10:00,Bo,Pen 2,Pen 3
    """
  inputs = files_of(
    moves,
    [
      "2026-12-01,Ann,vaccinated",
      "2026-12-01,Ann,vaccinated",
      "2026-12-10,Ann,positive",
      "2026-12-20,Ann,protective titer",
      "2026-12-21,Ann,protective titer",
      "2027-01-03,Rex,positive",
      "2027-01-09,Bo,protective titer",
    ],
    with_safeguards,
    on: 9,
  )
  rest = """
    WHAT MOVED
      This is the first report.

    RELEASE DATES
      Dog  Place  Status      Last exposure  Release
      Rex  Pen 2  positive    -              2027-01-14
      Bo   Pen 3  quarantine  2027-01-03     2027-01-18
      Ann  Pen 1  cleared     -              2026-12-21

    Rex: may leave on 2027-01-14
      Tested positive on 2027-01-03, so infectious 2027-01-01 to 2027-01-13.

    Bo: may leave on 2027-01-18
      Protected from 2027-01-04, by its protective titer of 2027-01-09.
      Contacts:
        2027-01-03  in Pen 2 with Rex (positive)
      The chain that sets its date:
        2027-01-03  Rex tested positive
        2027-01-03  Rex exposed Bo in Pen 2

    Ann: cleared since 2026-12-21
      Tested positive on 2026-12-10, so infectious 2026-12-08 to 2026-12-20.
      Its vaccination of 2026-12-01 is set aside by a positive test.
      Its protective titer of 2026-12-20 is set aside by a positive test.
      Protected from 2026-12-21, by its protective titer of 2026-12-21.
      Contacts that don't count:
        2027-01-01 to 2027-01-02  in Pen 2 with Rex (positive)
    """
  expect_report(none, inputs, with_safeguards, rest)
}

test "a protected dog stays on hold" {
  moves = """
    2026-12-20 09:00,Rex,outside,Pen 1
    2026-12-20 09:00,Ann,Pen 9,Pen 1
    """
  inputs = files_of(
    moves,
    ["2026-12-20,Ann,Vaccinated", "2027-01-03,Rex,positive"],
    with_safeguards,
    on: 6,
  )
  rest = """
    WHAT MOVED
      This is the first report.

    RELEASE DATES
      Dog  Place  Status    Last exposure  Release
      Ann  Pen 1  HOLD      -              on hold
      Rex  Pen 1  positive  -              2027-01-14

    Ann: HOLD until its housing history is corrected
      Gap: its first move is from Pen 9 (2026-12-20, line 3), with no arrival from outside.
      Protected from 2026-12-27, by its vaccination of 2026-12-20.
      Contacts that don't count:
        2027-01-01 to 2027-01-06  in Pen 1 with Rex (positive)
        2027-01-07 to 2027-01-13  in Pen 1 with Rex (positive) [expected]

    Rex: may leave on 2027-01-14
      Tested positive on 2027-01-03, so infectious 2027-01-01 to 2027-01-13.
    """
  expect_report(none, inputs, with_safeguards, rest)
}

test "a titer is suggested once an earlier quarantine is over" {
  moves = """
    2026-12-01 09:00,Rex,outside,Pen 1
    2026-12-01 09:00,Ann,outside,Pen 1
    2026-12-01 09:00,Bo,outside,Pen 1
    2026-12-01 09:00,Max,outside,Pen 4
    2026-12-22 09:00,Ann,Pen 1,Pen 2
    2026-12-23 09:00,Bo,Pen 1,Pen 3
    2027-01-04 09:00,Max,Pen 4,Pen 2
    2027-01-04 15:00,Max,Pen 2,Pen 3
    2027-01-05 09:00,Max,Pen 3,Isolation
    """
  inputs =
    files_of(moves, ["2026-12-24,Rex,positive", "2027-01-05,Max,positive"], with_safeguards, on: 6)
  rest = """
    WHAT MOVED
      This is the first report.

    RELEASE DATES
      Dog  Place      Status      Last exposure  Release
      Max  Isolation  positive    -              2027-01-16
      Ann  Pen 2      quarantine  2027-01-04     2027-01-19
      Bo   Pen 3      quarantine  2027-01-05     2027-01-20
      Rex  Pen 1      cleared     -              2027-01-04

    Max: may leave on 2027-01-16
      Tested positive on 2027-01-05, so infectious 2027-01-03 to 2027-01-15.

    Ann: may leave on 2027-01-19
      Contacts:
        2026-12-22  in Pen 1 with Rex (positive)
        2027-01-04  in Pen 2 with Max (positive)
      The chain that sets its date:
        2027-01-05  Max tested positive
        2027-01-04  Max exposed Ann in Pen 2
      A protective titer taken by 2027-01-09 would end its quarantine.

    Bo: may leave on 2027-01-20
      Contacts:
        2026-12-22 to 2026-12-23  in Pen 1 with Rex (positive)
        2027-01-04 to 2027-01-05  in Pen 3 with Max (positive)
      The chain that sets its date:
        2027-01-05  Max tested positive
        2027-01-05  Max exposed Bo in Pen 3

    Rex: cleared since 2027-01-04
      Tested positive on 2026-12-24, so infectious 2026-12-22 to 2027-01-03.
    """
  expect_report(none, inputs, with_safeguards, rest, only_current: each(false, true))
}
