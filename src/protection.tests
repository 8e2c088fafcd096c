import ./tests/helpers/samples { facts_of, january, safeguard_timings }

// Returns the day of January from which the rows protect their dog. A vaccination takes 4 days, a
// titer reaches back 3, and a dog is infectious through 2 days after a positive test.
fn first_day(rows: [Str]) -> Int? {
  Protection(facts_of([], rows).results, safeguard_timings).from.map(day => day - january(0))
}

test "a vaccination protects from after its date, and a titer from before" {
  expect first_day(["10,Bo,vaccinated"]) == 14
  expect first_day(["10,Bo,protective titer"]) == 7
  expect first_day(["10,Bo,negative"]) is none
}

test "protection starts on the earliest day that any row gives" {
  expect first_day(["09,Bo,vaccinated", "15,Bo,protective titer", "08,Bo,negative"]) == 12
  expect first_day(["15,Bo,protective titer", "07,Bo,vaccinated"]) == 11
}

test "a positive test sets aside the rows up to its last infectious day" {
  row = "{each("01", "10", "12")},Bo,{each("vaccinated", "protective titer")}"
  expect first_day([row, "10,Bo,positive"]) is none
}

test "a later row counts, but protects no day up to the last infectious one" {
  expect first_day(["10,Bo,positive", "13,Bo,protective titer"]) == 13
  expect first_day(["10,Bo,positive", "17,Bo,protective titer"]) == 14
  expect first_day(["10,Bo,positive", "13,Bo,vaccinated"]) == 17
}

test "a second positive test sets aside what came after the first" {
  expect first_day(["18,Bo,positive", "08,Bo,protective titer", "02,Bo,positive"]) is none
}
