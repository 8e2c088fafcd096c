// Days, seconds and spans of them, on the shelter's own clock.
import time

pub type Day = Int     // This counts from 1970-01-01.
pub type Second = Int  // This counts from the start of day 0.

pub const always_before: Second = Int.min_value()
pub const from_now_on: Second = Int.max_value()

const seconds_per_day = 24 * 60 * 60
const days_per_400_years = 146_097

// A run of days or seconds that includes both of its ends. It's empty if `last` is before `first`.
pub data Span { first: Int, last: Int }

pub fn Span.has(self, point: Int) -> Bool { @first <= point <= @last }
pub fn Span.is_empty(self) -> Bool { @last < @first }

pub fn Span.overlap(self, other: Span) -> Span {
  claim every point: Int { result.has(point) == (@has(point) and other.has(point)) }

  Span { first: max(@first, other.first), last: min(@last, other.last) }
}

pub fn seconds_of(day: Day) -> Span {
  Span { first: day * seconds_per_day, last: (day + 1) * seconds_per_day - 1 }
}

pub fn day_of(second: Second) -> Day { second.floor_div(seconds_per_day) }

pub fn days_of(seconds: Span) -> Span {
  Span { first: day_of(seconds.first), last: day_of(seconds.last) }
}

// When something happened. Without a second, it could have been at any time of the day.
pub data When { day: Day, second: Second? = none }
  where if second is some(moment) { day_of(moment) == day } else { true }

// Reads "2027-01-06" or "2027-01-06 14:30", which may have seconds too.
pub fn When.parse(text: Str) -> When? {
  (date, clock) = text.cut(' ')
  day = (try time.Date.parse(date)).day_number()
  clock_text = clock else return When { day }
  time_of_day = try time.TimeOfDay.parse(clock_text)
  When { day, second: seconds_of(day).first + time_of_day.ms_since_midnight() / 1000 }
}

// The first second that may have come after the event.
pub fn When.first_second_after(self) -> Second { @second else seconds_of(@day).first }

// The last second that may have come before the event.
pub fn When.last_second_before(self) -> Second {
  if @second is some(second) { second - 1 } else { seconds_of(@day).last }
}

// A release date can fall after the year 9999, where time.Date ends. The calendar repeats every 400
// years, so this finds the date within one cycle.
pub fn day_text(day: Day) -> Text {
  date = time.Date.from_day_number(day.floor_mod(days_per_400_years))
  year = date.year + 400 * day.floor_div(days_per_400_years)
  "{year.zero_pad(4)}-{date.month.zero_pad(2)}-{date.day.zero_pad(2)}"
}

pub fn days_text(days: Span) -> Text {
  if days.first == days.last { return day_text(days.first) }
  "{day_text(days.first)} to {day_text(days.last)}"
}

pub fn When.text(self) -> Text {
  second = @second else return day_text(@day)
  since_midnight = second - seconds_of(@day).first
  clock = "{(since_midnight / 3600).zero_pad(2)}:{(since_midnight / 60 % 60).zero_pad(2)}"
  "{day_text(@day)} {clock}:{(since_midnight % 60).zero_pad(2)}".trim_suffix(":00")
}
