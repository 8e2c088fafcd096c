// The slow model: what README.md says should follow from a shelter's files, worked out plainly. It
// calls none of the program's code, so that one slip can't be in both.
import ./shelters { Entry, Illness, Safeguard, Shelter, Spot, Swab, dog_count, last_logged_day }

pub const first_day = -4  // No dog is infectious before this.
pub const horizon = 30    // Nothing can happen this late, with timings of at most 4 days.

// A day has four parts: the stroke of midnight, the morning, the stroke of noon and the rest.
const parts_a_day = 4

// A flagged dog gets one more try, and keeps its first history unless that has no flag.
pub fn history_of(shelter: Shelter, dog: Int) -> List<Entry> {
  listed = history_in_turn(shelter, dog, last_row_first: false)
  retried = history_in_turn(shelter, dog, last_row_first: true)
  if not is_unbroken(listed) and is_unbroken(retried) { retried } else { listed }
}

// A move with no time goes with the last time that's listed above it for the same dog and day.
fn history_in_turn(shelter: Shelter, dog: Int, last_row_first: Bool) -> List<Entry> {
  var history = List<Entry>()
  for day in 0..=last_logged_day {
    var morning = List<Entry>(), afternoon = List<Entry>(), is_afternoon = false
    for entry in shelter.entries.filter(each => each.dog == dog and each.day == day) {
      if entry.hour is not :not_given { is_afternoon = entry.hour is :noon }
      if is_afternoon { afternoon.push(entry) } else { morning.push(entry) }
    }

    if last_row_first and (morning + afternoon).all(entry => entry.hour is not :not_given) {
      (morning, afternoon) = (morning.reversed(), afternoon.reversed())
    }

    history += morning + afternoon
  }

  history
}

pub fn is_flagged(shelter: Shelter, dog: Int) -> Bool { not is_unbroken(history_of(shelter, dog)) }

fn is_unbroken(history: [Entry]) -> Bool {
  var place: Spot? = Spot.outside
  for entry in history {
    if entry.from != place or entry.to is none { return false }
    place = entry.to
  }

  not history.is_empty()
}

fn earliest(entry: Entry) -> Int {
  entry.day * parts_a_day + if entry.hour is :noon { 2 } else { 0 }
}

fn latest(entry: Entry) -> Int {
  earliest(entry) + if entry.hour is :not_given { parts_a_day } else { 0 }
}

// The earliest and the latest that a move can have been made. The day's other moves narrow that,
// unless the dog is on hold or left a place twice.
fn window(history: [Entry], i: Int) -> (Int, Int) {
  var first = earliest(history[i]), last = latest(history[i])
  left = history.filter(entry => entry.day == history[i].day).map(entry => entry.from)
  if not is_unbroken(history) or left.any(place => left.count(each => each == place) > 1) {
    return (first, last)
  }

  for entry in history[..i] { first = max(first, earliest(entry)) }
  for entry in history[i..] { last = min(last, latest(entry)) }
  (first, last)
}

// Where a dog counts as being in one part of a day, and whether that's in doubt.
fn whereabouts(history: [Entry], part: Int, today: Int) -> List<(Spot?, Bool)> {
  var places = List<(Spot?, Bool)>()
  if history.first() is some(first) and part < latest(first) { places.push((first.from, true)) }

  for i, entry in history {
    since = window(history, i).0
    if part < since { continue }
    next = history.get(i + 1) else {
      places.push((entry.to, false))
      continue
    }

    is_between = part < window(history, i + 1).1 or part == since
    if next.from == entry.to {
      if is_between { places.push((entry.to, false)) }
      continue
    }

    moved_on = history[i + 1..].first_where(
      later => earliest(later) >= max(latest(entry), earliest(entry) + 1)
    )
    is_still_in_doubt = part < (moved_on.map(latest) else (today + 1) * parts_a_day)
    if is_between or is_still_in_doubt { places.push((entry.to, true)) }
    if is_between { places.push((next.from, true)) }
  }

  places
}

pub fn is_in_a_pen(shelter: Shelter, dog: Int, day: Int) -> Bool {
  places = [0, 1, 2, 3].flat_map(
    part => whereabouts(history_of(shelter, dog), day * parts_a_day + part, shelter.today)
  )
  places.any(place => place.0 is some(spot) and spot is not :outside)
}

// Two dogs, and a day on which they shared a pen.
pub data Meeting { dog: Int, other: Int, day: Int }
pub data Venue { pen: Spot, is_doubtful: Bool = false }

// Each meeting, from the side of both of its dogs, with everywhere that it took place.
pub type Meetings = Map<Meeting, Set<Venue>>

// `present` has each place where a dog counts as being, at one time of the day.
fn add_meetings(edit meetings: Meetings, day: Int, present: [(Int, Venue)]) {
  for (dog, here) in present {
    for (other, there) in present {
      if dog == other or here.pen is :outside or here.pen != there.pen { continue }
      venue = Venue { pen: here.pen, is_doubtful: here.is_doubtful or there.is_doubtful }
      meetings.get_or_insert(Meeting { dog, other, day }, Set()).add(venue)
    }
  }
}

fn met(meetings: Meetings, dog: Int, other: Int, day: Int) -> Bool {
  meetings.has(Meeting { dog, other, day })
}

pub fn meetings_of(shelter: Shelter) -> Meetings {
  histories = List.filled_by(dog_count, dog => history_of(shelter, dog))
  var meetings = Meetings()
  for part in first_day * parts_a_day..horizon * parts_a_day {
    var present = List<(Int, Venue)>()
    for dog, history in histories {
      for (place, is_doubtful) in whereabouts(history, part, shelter.today) {
        if place is some(pen) { present.push((dog, Venue { pen, is_doubtful })) }
      }
    }

    add_meetings(edit meetings, part.floor_div(parts_a_day), present)
  }

  meetings
}

// A second model of meetings, which is short enough to trust at a glance. It's only right for a
// faultless log in which no dog moves twice in a day.
pub fn simple_meetings(shelter: Shelter) -> Meetings {
  var meetings = Meetings()
  for day in 0..horizon {
    for is_morning in [true, false] {
      var present = List<(Int, Venue)>()
      for dog in 0..dog_count {
        made = shelter.entries.filter(entry => entry.dog == dog and entry.day <= day)
        last = made.max_by(entry => entry.day) else continue
        places: List<Spot?> = match last.hour {
          :noon if last.day == day and is_morning => [last.from]
          :not_given if last.day == day => [last.from, last.to]
          else => [last.to]
        }

        for pen in places.filter_map(place => place) { present.push((dog, Venue { pen })) }
      }

      add_meetings(edit meetings, day, present)
    }
  }

  meetings
}

// A second round has the giver and the day of its first.
pub data Step { giver: Int, dog: Int, day: Int, first_round: (Int, Int)? = none }

pub fn is_shed(illness: Illness, swab: Swab, dog: Int, day: Int) -> Bool {
  swab.dog == dog and -illness.before <= day - swab.day <= illness.after
}

pub fn limit(illness: Illness, swab: Swab) -> Int {
  swab.day + illness.after + traced_days(illness)
}

pub fn traced_days(illness: Illness) -> Int { illness.trace else (8 * illness.through()) }

// Where an exposure goes next, if no limit stops it.
pub fn steps_after(earlier: Step, meetings: Meetings, illness: Illness) -> List<Step> {
  var steps = List<Step>()
  for meeting, _ in meetings {
    (giver, dog, day) = (meeting.dog, meeting.other, meeting.day)
    if earlier.dog != giver or dog == earlier.giver { continue }
    if not illness.from() <= day - earlier.day <= illness.through() { continue }

    var step = Step { giver, dog, day }
    if met(meetings, earlier.giver, dog, earlier.day) {
      is_third = earlier.first_round is some((source, source_day))
        and (dog == source or met(meetings, source, dog, source_day))
      if is_third { continue }
      step.first_round = (earlier.giver, earlier.day)
    }

    steps.push(step)
  }

  steps
}

// The first day that a vaccination or a titer protects, unless a positive test sets it aside.
pub fn protected_from(shelter: Shelter, safeguard: Safeguard) -> Int? {
  illness = shelter.illness
  own = shelter.swabs.filter(swab => swab.dog == safeguard.dog)
  if own.any(swab => safeguard.day <= swab.day + illness.after) { return none }

  var day = safeguard.day
    + if safeguard.is_titer { -illness.before_titer } else { illness.after_vaccination }
  while own.any(swab => day <= swab.day + illness.after) { day += 1 }
  day
}

pub fn is_protected(shelter: Shelter, step: Step) -> Bool {
  shelter.safeguards.any(safeguard => {
    safeguard.dog == step.dog
      and protected_from(shelter, safeguard) is some(from)
      and from <= step.day
  })
}

fn first_steps(meetings: Meetings, swab: Swab, illness: Illness) -> List<Step> {
  meetings.keys()
    .filter(meeting => is_shed(illness, swab, meeting.dog, meeting.day))
    .map(meeting => Step { giver: meeting.dog, dog: meeting.other, day: meeting.day })
}

// Walks every chain of one test. Each step comes with the length of its shortest chain.
pub fn chains(shelter: Shelter, meetings: Meetings, swab: Swab) -> Map<Step, Int> {
  var steps = first_steps(meetings, swab, shelter.illness)
  var lengths = Map<Step, Int>(), length = 1
  while not steps.is_empty() {
    steps.retain(step => not is_protected(shelter, step))
    for step in steps { lengths[step] = length }
    steps = Set.of(steps.flat_map(step => steps_after(step, meetings, shelter.illness)))
      .keys()
      .filter(step => step.day <= limit(shelter.illness, swab) and not lengths.has(step))
    length += 1
  }

  lengths
}

pub fn exposures(shelter: Shelter, meetings: Meetings) -> List<Step> {
  Set.of(shelter.swabs.flat_map(swab => chains(shelter, meetings, swab).keys())).keys()
}

// The steps that would come next in some test's chain, if their dogs weren't protected.
pub fn averted(shelter: Shelter, meetings: Meetings) -> List<Step> {
  shelter.swabs.flat_map(swab => {
    later = chains(shelter, meetings, swab)
      .keys()
      .flat_map(step => steps_after(step, meetings, shelter.illness))
    (first_steps(meetings, swab, shelter.illness) + later).filter(
      step => step.day <= limit(shelter.illness, swab) and is_protected(shelter, step)
    )
  })
}

pub fn release(shelter: Shelter, dog: Int, steps: [Step]) -> Int? {
  illness = shelter.illness
  wait = max(illness.quarantine, illness.through())
  last_days = shelter.swabs.filter(swab => swab.dog == dog).map(swab => swab.day + illness.after)
    + steps.filter(step => step.dog == dog).map(step => step.day + wait)
  last_days.max().map(day => day + 1)
}
