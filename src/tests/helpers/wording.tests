// Puts the slow model's answers in the report's words, and reads the report's words back.
import /src/calendar { Day, When, day_text }
import ./model { Meeting, Step }
import ./shelters { Safeguard, Shelter, Swab, dog_count, dog_name }

pub fn read_day(text: Str) -> Day { (When.parse(text) else panic("{text} isn't a date")).day }

fn read_dog(text: Str) -> Int {
  List.filled_by(dog_count, dog_name).find_where(name => name == text)
    else panic("{text} isn't a dog")
}

pub fn expected_mark(shelter: Shelter, day: Day) -> Str {
  if day > shelter.today { " [expected]" } else { "" }
}

pub fn release_text(shelter: Shelter, dog: Int, steps: [Step]) -> Text {
  date = model.release(shelter, dog, steps).map(day_text)
  if not shelter.dogs().has(dog) or not model.is_flagged(shelter, dog) {
    return date else "no quarantine"
  }

  if date is some(earliest) { "on hold, {earliest} or later" } else { "on hold" }
}

pub fn safeguard_text(safeguard: Safeguard) -> Text {
  "{if safeguard.is_titer { "protective titer" } else { "vaccination" }} of {day_text(safeguard.day)}"
}

// Follows a printed chain from its test, and returns the dog that it ends at and the date that it
// sets.
pub fn follow_chain(shelter: Shelter, lines: [Text]) -> (Int, Day?) {
  [date, name, "tested", "positive"] = lines[0].words().list() else panic("{lines[0]} is no test")
  swab = Swab { dog: read_dog(name), day: read_day(date) }
  expect shelter.swabs.has(swab)

  meetings = model.meetings_of(shelter)
  steps = model.exposures(shelter, meetings)
  var holder = Int(swab.dog), release = swab.day + shelter.illness.after + 1
  var infectious = (swab.day - shelter.illness.before, swab.day + shelter.illness.after)
  for line in lines[1..] {
    words = line.words().list()
    (day, dog, pen) = (read_day(words[0]), read_dog(words[3]), words[5])
    expect infectious.0 <= day <= infectious.1 and day <= model.limit(shelter.illness, swab)
    expect steps.any(step => (step.giver, step.dog, step.day) == (holder, dog, day))

    // The contact that's named is only a doubtful one if there's no other.
    venues = meetings[Meeting { dog: holder, other: dog, day }]
    is_doubtful = venues.all(each => each.is_doubtful)
    expect venues.any(each => each.pen.name == pen and each.is_doubtful == is_doubtful)
    notes = "{if is_doubtful { " [housing in doubt]" } else { "" }}{expected_mark(shelter, day)}"
    expect line == "{day_text(day)}  {dog_name(holder)} exposed {dog_name(dog)} in {pen}{notes}"

    infectious = (day + shelter.illness.from(), day + shelter.illness.through())
    (holder, release) = (dog, max(day + shelter.illness.quarantine, infectious.1) + 1)
  }

  (holder, release)
}
