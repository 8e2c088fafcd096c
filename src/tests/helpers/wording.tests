// Puts the slow model's answers in the report's words, and reads the report's words back.
import /src/calendar { Day, When, day_text }
import ./model { Meeting, Step }
import ./shelters { Case, Record, Swab, dog_count, dog_name }

pub fn read_day(text: Str) -> Day { (When.parse(text) else panic("{text} isn't a date")).day }

fn read_dog(text: Str) -> Int {
  List.filled_by(dog_count, dog_name).find_where(name => name == text)
    else panic("{text} isn't a dog")
}

pub fn expected_mark(case: Case, day: Day) -> Str {
  if day > case.today { " [expected]" } else { "" }
}

pub fn release_text(case: Case, dog: Int, steps: [Step]) -> Text {
  date = model.release(case, dog, steps).map(day_text)
  if not case.dogs().has(dog) or not model.is_flagged(case, dog) {
    return date else "no quarantine"
  }

  if date is some(earliest) { "on hold, {earliest} or later" } else { "on hold" }
}

pub fn record_text(record: Record) -> Text {
  "{if record.is_titer { "protective titer" } else { "vaccination" }} of {day_text(record.day)}"
}

// Follows a printed chain from its test, and returns the dog that it ends at and the date that it
// sets.
pub fn follow_chain(case: Case, lines: [Text]) -> (Int, Day?) {
  [date, name, "tested", "positive"] = lines[0].words().list() else panic("{lines[0]} is no test")
  swab = Swab { dog: read_dog(name), day: read_day(date) }
  expect case.swabs.has(swab)

  meetings = model.meetings_of(case)
  steps = model.exposures(case, meetings)
  var holder = Int(swab.dog), release = swab.day + case.illness.after + 1
  var infectious = (swab.day - case.illness.before, swab.day + case.illness.after)
  for line in lines[1..] {
    words = line.words().list()
    (day, dog, pen) = (read_day(words[0]), read_dog(words[3]), words[5])
    expect infectious.0 <= day <= infectious.1 and day <= model.limit(case.illness, swab)
    expect steps.any(step => (step.giver, step.dog, step.day) == (holder, dog, day))

    // The contact that's named is only a doubtful one if there's no other.
    venues = meetings[Meeting { dog: holder, other: dog, day }]
    is_doubtful = venues.all(each => each.is_doubtful)
    expect venues.any(each => each.pen.name == pen and each.is_doubtful == is_doubtful)
    notes = "{if is_doubtful { " [housing in doubt]" } else { "" }}{expected_mark(case, day)}"
    expect line == "{day_text(day)}  {dog_name(holder)} exposed {dog_name(dog)} in {pen}{notes}"

    infectious = (day + case.illness.from(), day + case.illness.through())
    (holder, release) = (dog, max(day + case.illness.quarantine, infectious.1) + 1)
  }

  (holder, release)
}
