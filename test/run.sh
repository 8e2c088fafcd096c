#!/bin/sh
# Tries the built program, $PROGRAM, with the real clock and files. It runs in an empty folder.
set -eu

cp "$(dirname "$0")"/../example/*.csv .

# The report's date is the local one. These two zones never have the same date.
printf 'date,dog,from,to\n' > no-moves.csv
printf 'date,dog,result\n' > no-tests.csv
for zone in EAST-14 WEST+12; do
  before=$(TZ=$zone date +%F)
  TZ=$zone "$PROGRAM" no-moves.csv no-tests.csv disease.csv --history "$zone.json" > out
  grep -qE "^Kennel exposure report for ($before|$(TZ=$zone date +%F))$" out
done

# A report that can't be written is an error.
code=0
"$PROGRAM" moves.csv tests.csv disease.csv --history lost.json --today 2027-01-06 > /dev/full 2> err || code=$?
test "$code" = 3
grep -q 'the report is incomplete' err
test ! -e lost.json

# The example's two reports, with its tests edited in place.
for report in first second; do
  "$PROGRAM" moves.csv tests.csv disease.csv --history history.json --today 2027-01-06 > out
  diff "$(dirname "$0")/../example/$report-report.txt" out
  echo 2027-01-01,Milo,positive >> tests.csv
done
