import time

test "a day is written as it was read" (date: time.Date) {
  expect When.parse("{date}").map(when => day_text(when.day)) == "{date}"
}

test "a day past the year 9999 can be written" {
  expect When.parse("9999-12-31").map(when => day_text(when.day + 1)) == "10000-01-01"
}

test "a time splits its day, and a bare date leaves all of it open" {
  timed = When.parse("1970-01-02 01:30") else panic("that's a time")
  expect (timed.last_second_before(), timed.first_second_after()) == (91_799, 91_800)

  untimed = When.parse("1970-01-02") else panic("that's a date")
  expect (untimed.last_second_before(), untimed.first_second_after()) == (172_799, 86_400)
}

test "dates and times that don't exist are refused" {
  expect When.parse(each("", "2027-02-30", "6/1/2027", "2027-01-06 24:00", "2027-01-06 x")) is none
}

test "a time is written as it was read" {
  text = each("2027-01-06", "2027-01-06 00:00", "1969-12-31 23:59:07")
  expect When.parse(text).map(when => when.text()) == text
}
