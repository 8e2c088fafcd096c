// Draws a shelter's files, mistakes and all, and works out from the README's words what follows.
import random
import time
import ./assessment { Assessment }
import ./calendar { When, day_text }
import ./inputs { Inputs }
import ./model {
  Dog, FewDays, Hour, Illness, LoggedDay, Meeting, Meetings, Record, Shield, Spot, Step, Swab,
  Venue, add_meetings, dog_count, horizon, last_logged_day, model_averted, model_release,
  model_steps,
}
import ./records { Move }

const first_day = -4  // No dog is infectious before this.

// A day has four parts: the stroke of midnight, the morning, the stroke of noon and the rest.
const parts_a_day = 4

// A place is none if it's unknown.
pub data Entry { dog: Dog, day: LoggedDay, hour: Hour, from: Spot?, to: Spot? }

pub data Case {
  entries: List<Entry>,
  swabs: List<Swab>,
  negatives: List<Swab> = [],
  records: List<Record> = [],
  illness: Illness,
  today: Int = last_logged_day,
}

// Generated lists are mostly too short for a chain, or for a history with just one mistake, so a
// case is drawn from a seed. Each dog's moves are in order, and fall on few enough days to clash.
pub fn draw_case(seed: u64, percent_wrong: Int, percent_untimed: Int = 33) -> Case {
  var rng = random.new(seed), entries = List<Entry>()
  for dog in 0..dog_count {
    var place = Spot.outside, day = rng.below(3), is_afternoon = false
    for _ in 0..rng.below(6) {
      is_afternoon = is_afternoon or rng.below(2) == 0
      hour: Hour = if rng.below(100) < percent_untimed {
        :not_given
      } else if is_afternoon {
        :noon
      } else {
        :midnight
      }

      to = draw_spot(edit rng)
      entries.push(Entry {
        dog,
        day,
        hour,
        from: as_logged(edit rng, place, percent_wrong),
        to: as_logged(edit rng, to, percent_wrong),
      })

      place = to
      if rng.below(3) > 0 and day < last_logged_day {
        (day, is_afternoon) = (min(day + 1 + rng.below(4), last_logged_day), false)
      }
    }
  }

  Case {
    entries,
    swabs: List.filled_by(1 + rng.below(2), _ => draw_swab(edit rng)),
    negatives: [draw_swab(edit rng)],
    illness: Illness {
      before: draw_days(edit rng),
      after: draw_days(edit rng),
      onset: [draw_days(edit rng), draw_days(edit rng)],
      quarantine: draw_days(edit rng),
      trace: if rng.below(2) == 0 { none } else { rng.below(7) },
    },
    today: last_logged_day + rng.below(2) * rng.below(8),
  }
}

// The same case, with some vaccinations and titers.
pub fn Case.with_records(self, seed: u64) -> Case {
  var rng = random.new(~seed), case = copy self
  case.illness.after_vaccination = draw_days(edit rng)
  case.illness.before_titer = draw_days(edit rng)
  case.records = List.filled_by(1 + rng.below(6), _ => draw_record(edit rng))
  case
}

// Tries a case with and without mistakes, and with and without protection.
pub fn each_case(seed: u64) -> Case {
  case = draw_case(seed, percent_wrong: each(0, 15))
  if each(false, true) { case.with_records(seed) } else { case }
}

// Makes a faultless log. Each dog arrives on day 0, and on each later day it makes the move that
// `destination(dog, day)` gives, if any.
pub fn faultless_entries(
  first_spots: [Spot],
  destination: fn(Int, Int) -> (Hour, Spot)?,
) -> List<Entry> {
  var entries = List<Entry>(), places = List.filled(dog_count, Spot.outside)
  for day in 0..=last_logged_day {
    for dog in 0..dog_count {
      plan: (Hour, Spot)? = if day == 0 {
        (:midnight, first_spots[dog])
      } else {
        destination(dog, day)
      }

      (hour, to) = plan else continue
      entries.push(Entry { dog, day, hour, from: places[dog], to })
      places[dog] = to
    }
  }

  entries
}

fn draw_record(edit rng: random.Rng) -> Record {
  swab = draw_swab(edit rng)
  Record { dog: swab.dog, day: swab.day, is_titer: rng.below(2) == 0 }
}

fn draw_days(edit rng: random.Rng) -> FewDays { rng.below(5) }
fn draw_spot(edit rng: random.Rng) -> Spot { Spot.all[rng.below(5) % Spot.all.size] }

fn draw_swab(edit rng: random.Rng) -> Swab {
  Swab { dog: rng.below(dog_count), day: rng.below(last_logged_day + 1) }
}

fn as_logged(edit rng: random.Rng, spot: Spot, percent_wrong: Int) -> Spot? {
  if rng.below(100) >= percent_wrong { return spot }
  if rng.below(4) == 0 { none } else { draw_spot(edit rng) }
}

pub fn dog_name(dog: Int) -> Text { "dog{dog}" }
pub fn spot_name(spot: Spot?) -> Text { spot.map(known => "{known.name}") else "unknown" }

pub fn Entry.date(self) -> Text {
  match @hour {
    :midnight => "{day_text(@day)} 00:00"
    :noon => "{day_text(@day)} 12:00"
    :not_given => day_text(@day)
  }
}

pub fn Case.inputs(self) -> Inputs {
  moves = @entries.map(
    entry => "{entry.date()},{dog_name(entry.dog)},{spot_name(entry.from)},{spot_name(entry.to)}"
  )
  tests = @negatives.map(swab => "{day_text(swab.day)},{dog_name(swab.dog)},negative")
    + @swabs.map(swab => "{day_text(swab.day)},{dog_name(swab.dog)},positive")
    + @records.map(record => {
      result = if record.is_titer { "protective titer" } else { "vaccinated" }
      "{day_text(record.day)},{dog_name(record.dog)},{result}"
    })

  protection = """
    protected_after_vaccination,{@illness.after_vaccination}
    protected_before_titer,{@illness.before_titer}
    """
  Inputs {
    moves: "date,dog,from,to\n{moves.join("\n")}",
    tests: "date,dog,result\n{tests.join("\n")}",
    disease: """
      timing,days
      infectious_before_positive,{@illness.before}
      infectious_after_positive,{@illness.after}
      infectious_from_exposure,{@illness.from()}
      infectious_through_exposure,{@illness.through()}
      quarantine,{@illness.quarantine}
      {@illness.trace.map(days => "trace_after_infectious,{days}") else ""}
      {if @records.is_empty() { "" } else { protection }}
      """,
    date: time.Date.from_day_number(@today),
  }
}

pub fn Case.assess(self) -> Assessment { Assessment(@inputs().facts()) }

// The dogs that are in the files, in order of their names.
pub fn Case.dogs(self) -> List<Int> {
  Set.of(
    @entries.map(entry => Int(entry.dog))
      + (@swabs + @negatives).map(swab => Int(swab.dog))
      + @records.map(record => Int(record.dog))
  )
    .keys()
    .sorted()
}

// A flagged dog gets one more try, and keeps its first history unless that has no flag.
pub fn Case.history(self, dog: Int) -> List<Entry> {
  listed = @history_in_turn(dog, last_row_first: false)
  retried = @history_in_turn(dog, last_row_first: true)
  if is_damaged(listed) and not is_damaged(retried) { retried } else { listed }
}

// A move with no time goes with the last time that's listed above it for the same dog and day.
fn Case.history_in_turn(self, dog: Int, last_row_first: Bool) -> List<Entry> {
  var history = List<Entry>()
  for day in 0..=last_logged_day {
    var morning = List<Entry>(), afternoon = List<Entry>(), is_afternoon = false
    for entry in @entries.filter(each => each.dog == dog and each.day == day) {
      if entry.hour is not :not_given { is_afternoon = entry.hour is :noon }
      if is_afternoon { afternoon.push(entry) } else { morning.push(entry) }
    }

    if last_row_first and (morning + afternoon).all(entry => entry.hour is not :not_given) {
      (morning, afternoon) = (morning.reversed(), afternoon.reversed())
    }

    history += morning + afternoon
  }

  history
}

pub fn Case.is_flagged(self, dog: Int) -> Bool { is_damaged(@history(dog)) }

fn is_damaged(history: [Entry]) -> Bool {
  var place: Spot? = Spot.outside
  for entry in history {
    if entry.from != place or entry.to is none { return true }
    place = entry.to
  }

  history.is_empty()
}

fn Entry.earliest(self) -> Int {
  @day * parts_a_day + if @hour is :noon { 2 } else { 0 }
}

fn Entry.latest(self) -> Int {
  @earliest() + if @hour is :not_given { parts_a_day } else { 0 }
}

// The earliest and the latest that a move can have been made. The day's other moves narrow that,
// unless the dog is on hold or left a place twice.
fn window(history: [Entry], i: Int) -> (Int, Int) {
  var first = history[i].earliest(), last = history[i].latest()
  left = history.filter(entry => entry.day == history[i].day).map(entry => entry.from)
  if is_damaged(history) or left.any(place => left.count(each => each == place) > 1) {
    return (first, last)
  }

  for entry in history[..i] { first = max(first, entry.earliest()) }
  for entry in history[i..] { last = min(last, entry.latest()) }
  (first, last)
}

// Where a dog counts as being in one part of a day, and whether that's in doubt.
fn whereabouts(history: [Entry], part: Int, today: Int) -> List<(Spot?, Bool)> {
  var places = List<(Spot?, Bool)>()
  if history.first() is some(first) and part < first.latest() { places.push((first.from, true)) }

  for i, entry in history {
    since = window(history, i).0
    if part < since { continue }
    next = history.get(i + 1) else {
      places.push((entry.to, false))
      continue
    }

    is_between = part < window(history, i + 1).1 or part == since
    if next.from == entry.to {
      if is_between { places.push((entry.to, false)) }
      continue
    }

    moved_on = history[i + 1..].first_where(
      later => later.earliest() >= max(entry.latest(), entry.earliest() + 1)
    )
    is_unsettled = part < (moved_on?.latest() else (today + 1) * parts_a_day)
    if is_between or is_unsettled { places.push((entry.to, true)) }
    if is_between { places.push((next.from, true)) }
  }

  places
}

pub fn Case.is_in_a_pen(self, dog: Int, day: Int) -> Bool {
  places =
    [0, 1, 2, 3].flat_map(part => whereabouts(@history(dog), day * parts_a_day + part, @today))
  places.any(place => place.0 is some(spot) and spot is not :outside)
}

pub fn Case.meetings(self) -> Meetings {
  histories = List.filled_by(dog_count, dog => @history(dog))
  var meetings = Meetings()
  for part in first_day * parts_a_day..horizon * parts_a_day {
    var present = List<(Int, Venue)>()
    for dog, history in histories {
      for (place, is_doubtful) in whereabouts(history, part, @today) {
        if place is some(pen) { present.push((dog, Venue { pen, is_doubtful })) }
      }
    }

    add_meetings(edit meetings, part.floor_div(parts_a_day), present)
  }

  meetings
}

// A second model of meetings, which is short enough to trust at a glance. It's only right for a
// faultless log in which no dog moves twice in a day.
pub fn Case.simple_meetings(self) -> Meetings {
  var meetings = Meetings()
  for day in 0..horizon {
    for is_morning in [true, false] {
      var present = List<(Int, Venue)>()
      for dog in 0..dog_count {
        made = @entries.filter(entry => entry.dog == dog and entry.day <= day)
        last = made.max_by(entry => entry.day) else continue
        places: List<Spot?> = match last.hour {
          :noon if last.day == day and is_morning => [last.from]
          :not_given if last.day == day => [last.from, last.to]
          else => [last.to]
        }

        for pen in places.filter_map(place => place) { present.push((dog, Venue { pen })) }
      }

      add_meetings(edit meetings, day, present)
    }
  }

  meetings
}

pub fn Case.shields(self) -> List<Shield> {
  @records.filter_map(record => (Int(record.dog), try record.start(@swabs, @illness)))
}

pub fn Case.steps(self, meetings: Meetings) -> List<Step> {
  model_steps(meetings, @swabs, @illness, @shields())
}

pub fn Case.averted(self, meetings: Meetings) -> List<Step> {
  model_averted(meetings, @swabs, @illness, @shields())
}

pub fn Case.release(self, dog: Int, steps: [Step]) -> Int? {
  model_release(dog, steps, @swabs, @illness)
}

fn meetings_found(case: Case) -> Meetings {
  (found, dogs) = (case.assess(), case.dogs())
  var meetings = Meetings()
  for id, contacts in found.contacts {
    for contact in contacts {
      pen = Spot.from_name(contact.pen) else panic("that's one of the case's pens")
      (dog, other) = (dogs[id], dogs[contact.companion])
      for day in max(contact.days.first, first_day)..min(contact.days.last + 1, horizon) {
        venue = Venue { pen, is_doubtful: contact.is_doubtful }
        meetings.get_or_insert(Meeting { dog, other, day }, Set()).add(venue)
      }
    }
  }

  meetings
}

test "contacts, flags and dates match the model, with mistakes and several moves a day" (
  seed: u64,
  is_shuffled: Bool,
  is_newest_first: Bool,
) {
  var case = draw_case(seed, percent_wrong: each(0, 10, 40)), rng = random.new(seed)
  if each(false, true) { case = case.with_records(seed) }
  if is_shuffled { rng.shuffle(edit case.entries) }
  if is_newest_first { case.entries.reverse() }

  meetings = case.meetings()
  expect meetings_found(case) == meetings

  (found, steps) = (case.assess(), case.steps(meetings))
  expect found.names.map(name => name.text) == case.dogs().map(dog_name)
  for id, dog in case.dogs() {
    expect found.releases[id]?.day == case.release(dog, steps)
    expect found.is_flagged(id) == case.is_flagged(dog)
  }
}

fn days_together(case: Case) -> Set<Meeting> { Set.of(meetings_found(case).keys()) }

// What really happened. The tests below use no model, and ask that a careless log hide none of it.
fn perfect_log(seed: u64) -> Case { draw_case(seed, percent_wrong: 0, percent_untimed: 0) }

// A visit that takes no time is only told by two timed rows. Without one of those, the dog left at
// the very time that it came, and NOTES.md says that it hasn't met a dog that entered then.
fn days_really_together(case: Case) -> Set<Meeting> {
  visits = case.entries.chunks_by(entry => (entry.dog, entry.day, entry.hour))
  entries = visits.map(rows => Entry { ..rows[0], to: rows[rows.size - 1].to })
  days_together(Case { ..case, entries })
}

fn standings(case: Case) -> List<(Text, Text, Int?)> {
  found = case.assess()
  List.filled_by(found.names.size, dog => {
    (found.housings[dog].place.text(), "{found.status(dog).text}", found.releases[dog]?.day)
  })
}

test "listing a faultless, fully timed log newest first changes no place, status or date" (
  seed: u64,
) {
  case = perfect_log(seed).with_records(seed)
  newest_first = Case { ..case, entries: case.entries.reversed() }
  expect standings(newest_first) == standings(case)
  expect meetings_found(newest_first) == meetings_found(case)
}

test "leaving out the times of moves hides no contact, and flags no dog" (seed: u64) {
  var case = perfect_log(seed), rng = random.new(seed)
  known = days_really_together(case)
  for _ in 0..case.entries.size {
    at = rng.below(case.entries.size)
    case.entries[at].hour = :not_given
    expect days_together(case).has_all(known)
    expect case.assess().housings.all(housing => housing.flags is [] | [:no_moves])
  }
}

test "forgetting a move hides no contact, and the dog's next move gets it held" (seed: u64) {
  case = perfect_log(seed)
  known = days_really_together(case)
  for i, entry in case.entries {
    next = case.entries.get(i + 1) else continue
    if next.dog != entry.dog or entry.from == entry.to { continue }

    careless = Case { ..case, entries: case.entries[..i] + case.entries[i + 1..] }
    id = case.dogs().find(entry.dog) else panic("the dog has a later move")

    // What's left may be just what a faultless log would have, if it were listed newest first.
    is_tied =
      careless.entries.count(each => each.dog == next.dog and each.date() == next.date()) > 1
    if is_tied and not careless.is_flagged(entry.dog) {
      expect careless.assess().status(id) is not :held
      continue
    }

    expect careless.assess().status(id) is :held
    expect days_together(careless).has_all(known)
  }
}

test "no routine keeps a dog in beyond the limit, however often it's repeated" (seed: u64) {
  case = draw_case(seed, percent_wrong: each(0, 15))
  var facts = case.inputs().facts()
  routine = copy facts.moves
  for round in 1..8 {
    facts.moves += routine.map(move => Move {
      ..move,
      when: When { day: move.when.day + 10 * round },
    })

    facts.today += 10
  }

  illness = case.illness
  wait = max(illness.quarantine, illness.through())
  for day in Assessment(facts).releases.filter_map(release => release?.day) {
    expect case.swabs.any(
      swab => day <= swab.day + illness.after + illness.traced_days() + wait + 1
    )
  }
}
