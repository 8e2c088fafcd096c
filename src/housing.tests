// These try ordering, flags and stays together, as Housing uses them.
import ./calendar { Second, Span, always_before, from_now_on }
import ./tests/helpers/samples { housing_of }

fn day_number(second: Second) -> Text {
  if second == always_before or second == from_now_on { return "" }
  "{calendar.day_of(second) + 1}"
}

// Writes a stay as "A 1-5", with a question mark if it's doubtful.
fn Housing.summary(self) -> Text {
  @stays
    .map(stay => {
      doubt = if stay.is_doubtful { "?" } else { "" }
      "{stay.pen.text}{doubt} {day_number(stay.seconds.first)}-{day_number(stay.seconds.last)}"
    })
    .join(", ")
}

test "an unbroken history has no flags, even with time away, and in any order" {
  rows: List<Str> = ["01,outside,A", "05,a,B", "07,B,outside", "09,outside,A"]
  housing = housing_of(each(rows, rows.reversed()))
  expect housing.summary() == "A 1-5, B 5-7, A 9-"
  expect housing.flags.is_empty() and housing.place.text() == "A"
}

test "a day's moves go by their times, and otherwise by their lines" {
  housing = housing_of(["01 15:00,C,D", "01 09:00,outside,A", "01,A,B", "01,B,C"])
  expect housing.flags.is_empty() and housing.place.text() == "D"
}

test "a flagged history is tried once more, with all moves that share a time taken last row first" {
  first: List<Str> = ["01 09:00,A,B", "01 09:00,outside,A"]
  second: List<Str> = ["02 09:00,C,D", "02 09:00,B,C"]
  housing = housing_of(first + second + ["03,D,E", "03,E,F"])
  expect housing.flags.is_empty() and housing.place.text() == "F"

  // No other order is tried, and a second try that still has a flag isn't used.
  expect housing_of(first + second.reversed()).flags
    is [:no_arrival(_), :broken(_, _), :broken(_, _)]
  expect housing_of(first + ["02,C,D"]).flags is [:no_arrival(_), :broken(_, _), :broken(_, _)]
}

test "a day on which a move has no time keeps its order" {
  expect housing_of(["01 09:00,A,B", "01 09:00,outside,A", "01,B,C"]).flags is [:no_arrival(_), ..]
}

test "a forgotten move goes unnoticed if the second try makes an unbroken history of the rest" {
  rows: List<Str> = ["01 09:00,outside,A", "02 09:00,A,B", "03 09:00,B,A", "03 09:00,A,B"]
  housing = housing_of(rows[..1] + rows[2..])
  expect housing.flags.is_empty() and housing.summary() == "A 1-3, B 3-3, A 3-"
}

// In order, every way of giving the moves an hour from 0 to 5 that keeps the hours that are known.
fn timetables(hours: [Int?]) -> List<List<Int>> {
  var tables: List<List<Int>> = [[]]
  for known in hours {
    tables = tables
      .flat_map(start => [0, 1, 2, 3, 4, 5].map(hour => start + [known else hour]))
      .filter(times => times.is_sorted())
  }

  tables
}

test "a dog that goes from pen to pen is in each just when some timing of its moves allows" {
  hours = List<Int?>.filled_by(4, i => if each(true, false) { i + 1 } else { none })
  rows = List.filled_by(4, i => "02{hours[i].map(hour => " 0{hour}:00") else ""},{i},{i + 1}")
  housing = housing_of(["01,outside,0", rows[0], rows[1], rows[2], rows[3]])
  for hour in 0..5 {
    second = seconds_of(1).first + hour * 3600 + 1800
    possible = timetables(hours).map(times => "{times.count(time => time <= hour)}")
    pens = housing.stays.filter(stay => stay.seconds.has(second)).map(stay => stay.pen.text)
    expect Set.of(pens) == Set.of(possible)
  }
}

test "a visit that may have been logged out of turn counts for the whole day" {
  rows = each(
    ["01,outside,A", "02 15:00,A,B", "02 16:00,B,A", "02,A,Yard", "02,Yard,A"],
    ["01,outside,A", "02 15:00,B,C", "02 16:00,C,D", "02,A,Yard", "02,Yard,B"],
  )
  expect housing_of(rows).stays
    .any(stay => stay.pen.text == "Yard" and stay.seconds == seconds_of(1))
}

test "a visit that takes no time still counts" {
  housing = housing_of(["01 00:01,outside,A", "01 00:01,A,outside"])
  expect housing.stays.map(stay => stay.seconds) == [Span { first: 60, last: 60 }]
}

test "a dog with no moves is flagged" { expect housing_of([]).flags == [:no_moves] }

test "a dog with no arrival may have been in its first pen all along" {
  housing = housing_of(["05,A,B"])
  expect housing.flags is [:no_arrival(_)] and housing.summary() == "A? -5, B 5-"
}

test "a dog that leaves the wrong pen may have been in either" {
  housing = housing_of(["01,outside,A", "05,B,C"])
  expect housing.flags is [:broken(_, _)] and housing.summary() == "A? 1-5, B? 1-5, C 5-"
}

test "arriving twice, moving after leaving and time in an unknown place are flagged" {
  (to, from) = each(("A", "outside"), ("outside", "A"), ("unknown", "unknown"), ("A", ""))
  expect housing_of(["01,outside,{to}", "05,{from},C"]).flags is [:broken(_, _)]
}

test "a dog that was last moved to an unknown place is flagged" {
  housing = housing_of(["01,outside,A", "05,A,"])
  expect housing.flags is [:lost(_)] and housing.summary() == "A 1-5"
}

test "a dog that's sent to two pens at once may be in either until its next move" {
  when = each("05", "05 12:00")
  rows = ["01,outside,A", "{when},A,B", "{when},A,C"]
  expect housing_of([rows[0], rows[1], rows[2]]).summary() == "A 1-5, B? 5-20, A? 5-5, C 5-"
  expect housing_of([rows[0], rows[1], rows[2], "09,C,D"]).summary()
    == "A 1-5, B? 5-9, A? 5-5, C 5-9, D 9-"
}
