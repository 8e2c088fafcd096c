Kennel exposure report for 2027-01-06

TIMINGS
  A dog is infectious from 2 days before a positive test to 10 days after it.
  It may be infectious from day 3 to day 7 after an exposure.
  Quarantine runs for 14 days after the last exposure.
  A positive test is traced for 56 days after the dog's last infectious day.

WHAT MOVED
  2 dogs have been revised since the report of 2027-01-06.
  New: Milo's positive test of 2027-01-01.
  Bella: 2027-01-12 -> 2027-01-17 (5 days later)
    Because of Milo's positive test of 2027-01-01, which is new.
      2027-01-01  Milo tested positive
      2027-01-02  Milo exposed Bella in Pen 3
  Pip: 2027-01-24 -> 2027-01-26 (2 days later)
    Because of Milo's positive test of 2027-01-01, which is new.
      2027-01-01  Milo tested positive
      2027-01-11  Milo exposed Pip in Pen 4 [expected]

RELEASE DATES
  Dog    Place      Status       Last exposure          Release
  Scout  Pen 2      HOLD         -                      on hold
  Milo   Pen 4      positive     2027-01-02             2027-01-17
  Rex    Isolation  positive     -                      2027-01-09
  Bella  Pen 3      quarantine   2027-01-02             2027-01-17
  Pip    Pen 4      quarantine   2027-01-11 [expected]  2027-01-26
  Olive  Pen 1      not exposed  -                      no quarantine

Scout: HOLD until its housing history is corrected
  Contradiction: it went to Pen 5 (2026-12-20, line 7), but next came from Pen 6 (2027-01-03, line 12).

Milo: may leave on 2027-01-17
  Tested positive on 2027-01-01, so infectious 2026-12-30 to 2027-01-11.
  Contacts:
    2026-12-30 to 2027-01-02  in Pen 3 with Bella (exposed earlier)
  The chain that sets its date:
    2026-12-29  Rex tested positive
    2026-12-27  Rex exposed Bella in Pen 1
    2027-01-02  Bella exposed Milo in Pen 3

Rex: may leave on 2027-01-09
  Tested positive on 2026-12-29, so infectious 2026-12-27 to 2027-01-08.

Bella: may leave on 2027-01-17
  Contacts:
    2026-12-27 to 2026-12-28  in Pen 1 with Rex (positive)
    2026-12-30 to 2027-01-02  in Pen 3 with Milo (positive)
  The chain that sets its date:
    2027-01-01  Milo tested positive
    2027-01-02  Milo exposed Bella in Pen 3

Pip: may leave on 2027-01-26
  Contacts:
    2027-01-02 to 2027-01-06  in Pen 4 with Milo (positive)
    2027-01-07 to 2027-01-11  in Pen 4 with Milo (positive) [expected]
  The chain that sets its date:
    2027-01-01  Milo tested positive
    2027-01-11  Milo exposed Pip in Pen 4 [expected]
  Expected contacts assume that nobody is moved. If it's housed alone from today, its date is 2027-01-21.
