// Compares the program with a slow model, and tries its promises on logs that are full of mistakes.
import random
import ./assessment { Assessment, Facts }
import ./calendar { When }
import ./changes
import ./disease { Timings }
import ./exposure { Exposure, chain_to }
import ./records { Move, Name, Place, TestResult }
import ./report

pub const dog_count = 5
pub const last_logged_day = 9
pub const horizon = 30  // Nothing can happen this late, with timings of at most 4 days.

pub type Dog = Int where 0 <= it < dog_count
pub type LoggedDay = Int where 0 <= it <= last_logged_day
pub type FewDays = Int where 0 <= it <= 4
pub type TracedDays = Int where 0 <= it <= 6
pub type Spot = pen_a | pen_b | outside | yard
pub type Hour = midnight | noon | not_given

pub data Illness {
  before: FewDays,
  after: FewDays,
  onset: [FewDays; 2],
  quarantine: FewDays,
  trace: TracedDays? = none,
  after_vaccination: FewDays = 0,
  before_titer: FewDays = 0,
}

pub data Swab { dog: Dog, day: LoggedDay }
pub data Record { dog: Dog, day: LoggedDay, is_titer: Bool }  // Otherwise it's a vaccination.
pub data Trip { dog: Dog, day: LoggedDay, hour: Hour, to: Spot }

pub fn Illness.from(self) -> FewDays { min(@onset[0], @onset[1]) }
pub fn Illness.through(self) -> FewDays { max(@onset[0], @onset[1]) }
pub fn Illness.traced_days(self) -> Int { @trace else (8 * @through()) }

fn place_of(spot: Spot?) -> Place {
  known = spot else return :unknown
  if known is :outside { :outside } else { :pen(Name(known.name)) }
}

fn move_of(trip: Trip, from: Spot?) -> Move {
  second: Int? = match trip.hour {
    :midnight => trip.day * 86_400
    :noon => trip.day * 86_400 + 43_200
    :not_given => none
  }

  when = When { day: trip.day, second }
  Move { line: 0, when, dog: Name("{trip.dog}"), from: place_of(from), to: place_of(trip.to) }
}

fn facts_with(moves: [Move], swabs: [Swab], illness: Illness) -> Facts {
  Facts {
    moves,
    results: swabs.map(swab => TestResult {
      line: 0,
      day: swab.day,
      dog: Name("{swab.dog}"),
      finding: :positive,
    }),
    timings: Timings {
      before_positive: illness.before,
      after_positive: illness.after,
      from_exposure: illness.from(),
      through_exposure: illness.through(),
      quarantine: illness.quarantine,
      trace_after_infectious: illness.traced_days(),
    },
    today: last_logged_day,
  }
}

// A shelter with a faultless log. `spots[day][dog]` has where the dog may have been that morning,
// and that afternoon.
data Shelter { moves: List<Move>, spots: List<List<[List<Spot>; 2]>> }

// Each dog arrives on day 0, and takes at most one of its trips on each later day.
fn shelter_with(first_spots: [Spot], trips: [Trip]) -> Shelter {
  var shelter = Shelter { moves: [], spots: [] }, now = List.filled(dog_count, Spot.outside)
  for day in 0..horizon {
    shelter.spots.push([])
    for dog in 0..dog_count {
      from = now[dog]
      planned: Trip? = if day == 0 {
        Trip { dog, day, hour: :midnight, to: first_spots[dog] }
      } else {
        trips.first_where(each => each.dog == dog and each.day == day)
      }

      trip = planned else {
        shelter.spots[day].push([[from], [from]])
        continue
      }

      shelter.moves.push(move_of(trip, from))
      shelter.spots[day].push(match trip.hour {
        :midnight => [[trip.to], [trip.to]]
        :noon => [[from], [trip.to]]
        :not_given => [[from, trip.to], [from, trip.to]]
      })

      now[dog] = trip.to
    }
  }

  shelter
}

fn Shelter.meetings(self) -> Meetings {
  var meetings = Meetings()
  for day in 0..horizon {
    for half in [0, 1] {
      var present = List<(Int, Venue)>()
      for dog in 0..dog_count {
        for pen in @spots[day][dog][half] { present.push((dog, Venue { pen })) }
      }

      add_meetings(edit meetings, day, present)
    }
  }

  meetings
}

// Two dogs, and a day on which they shared a pen.
pub data Meeting { dog: Int, other: Int, day: Int }
pub data Venue { pen: Spot, is_doubtful: Bool = false }

// Each meeting, from the side of both of its dogs, with everywhere that it took place.
pub type Meetings = Map<Meeting, Set<Venue>>

// `present` has each place where a dog counts as being, at one time of the day.
pub fn add_meetings(edit meetings: Meetings, day: Int, present: [(Int, Venue)]) {
  for (dog, here) in present {
    for (other, there) in present {
      if dog == other or here.pen is :outside or here.pen != there.pen { continue }
      venue = Venue { pen: here.pen, is_doubtful: here.is_doubtful or there.is_doubtful }
      meetings.get_or_insert(Meeting { dog, other, day }, Set()).add(venue)
    }
  }
}

fn met(meetings: Meetings, dog: Int, other: Int, day: Int) -> Bool {
  meetings.has(Meeting { dog, other, day })
}

// A second round has the giver and the day of its first.
pub data Step { giver: Int, dog: Int, day: Int, first_round: (Int, Int)? = none }

pub fn Illness.is_shed(self, swab: Swab, dog: Int, day: Int) -> Bool {
  swab.dog == dog and -@before <= day - swab.day <= @after
}

pub fn Illness.limit(self, swab: Swab) -> Int { swab.day + @after + @traced_days() }

// Where an exposure goes next, if no limit stops it.
pub fn steps_after(earlier: Step, meetings: Meetings, illness: Illness) -> List<Step> {
  var steps = List<Step>()
  for meeting, _ in meetings {
    (giver, dog, day) = (meeting.dog, meeting.other, meeting.day)
    if earlier.dog != giver or dog == earlier.giver { continue }
    if not illness.from() <= day - earlier.day <= illness.through() { continue }

    var step = Step { giver, dog, day }
    if met(meetings, earlier.giver, dog, earlier.day) {
      is_third = earlier.first_round is some((source, first_day))
        and (dog == source or met(meetings, source, dog, first_day))
      if is_third { continue }
      step.first_round = (earlier.giver, earlier.day)
    }

    steps.push(step)
  }

  steps
}

pub fn Illness.sets_aside(self, swab: Swab, record: Record) -> Bool {
  swab.dog == record.dog and record.day <= swab.day + @after
}

// The first day that a vaccination or a titer protects, straight from the README's words.
pub fn Record.start(self, swabs: [Swab], illness: Illness) -> Int? {
  if swabs.any(swab => illness.sets_aside(swab, self)) { return none }

  var day = if @is_titer { @day - illness.before_titer } else { @day + illness.after_vaccination }
  while swabs.any(swab => swab.dog == @dog and day <= swab.day + illness.after) { day += 1 }
  day
}

// A dog, and a day from which it's protected.
pub type Shield = (Int, Int)

pub fn Step.is_blocked(self, shields: [Shield]) -> Bool {
  shields.any(((dog, from)) => dog == @dog and from <= @day)
}

fn first_steps(meetings: Meetings, swab: Swab, illness: Illness) -> List<Step> {
  var steps = List<Step>()
  for meeting, _ in meetings {
    (giver, dog, day) = (meeting.dog, meeting.other, meeting.day)
    if illness.is_shed(swab, giver, day) { steps.push(Step { giver, dog, day }) }
  }

  steps
}

// Walks every chain of one test, straight from the README's words. Each step comes with the length
// of its shortest chain.
pub fn model_chains(
  meetings: Meetings,
  swab: Swab,
  illness: Illness,
  shields: [Shield] = [],
) -> Map<Step, Int> {
  var steps = first_steps(meetings, swab, illness)
  var lengths = Map<Step, Int>(), length = 1
  while not steps.is_empty() {
    steps.retain(step => not step.is_blocked(shields))
    for step in steps { lengths[step] = length }
    steps = Set.of(steps.flat_map(step => steps_after(step, meetings, illness)))
      .keys()
      .filter(step => step.day <= illness.limit(swab) and not lengths.has(step))
    length += 1
  }

  lengths
}

pub fn model_steps(
  meetings: Meetings,
  swabs: [Swab],
  illness: Illness,
  shields: [Shield] = [],
) -> List<Step> {
  Set.of(swabs.flat_map(swab => model_chains(meetings, swab, illness, shields).keys())).keys()
}

// The steps that would come next in some test's chain, if their dogs weren't protected.
pub fn model_averted(
  meetings: Meetings,
  swabs: [Swab],
  illness: Illness,
  shields: [Shield],
) -> List<Step> {
  swabs.flat_map(swab => {
    later = model_chains(meetings, swab, illness, shields)
      .keys()
      .flat_map(step => steps_after(step, meetings, illness))
    (first_steps(meetings, swab, illness) + later).filter(
      step => step.day <= illness.limit(swab) and step.is_blocked(shields)
    )
  })
}

pub fn model_release(dog: Int, steps: [Step], swabs: [Swab], illness: Illness) -> Int? {
  wait = max(illness.quarantine, illness.through())
  last_days = swabs.filter(swab => swab.dog == dog).map(swab => swab.day + illness.after)
    + steps.filter(step => step.dog == dog).map(step => step.day + wait)
  last_days.max().map(day => day + 1)
}

test "release dates match the model, whatever the order of the rows" (
  first_spots: [Spot; dog_count],
  trips: List<Trip>,
  first_swab: Swab,
  other_swab: Swab?,
  illness: Illness,
  is_newest_first: Bool,
) {
  shelter = shelter_with(first_spots, trips)
  swabs: List<Swab> = [first_swab, other_swab else first_swab]
  moves = if is_newest_first { shelter.moves.reversed() } else { shelter.moves }
  found = Assessment(facts_with(moves, swabs, illness))
  steps = model_steps(shelter.meetings(), swabs, illness)
  expect found.releases.map(release => release?.day)
    == List.filled_by(dog_count, dog => model_release(dog, steps, swabs, illness))
  expect found.housings.all(housing => housing.flags.is_empty())
}

// A chain through all five dogs needs groups that keep changing, which a drawn log seldom has.
test "exposures match the model when the dogs meet in new groups every day" (seed: u64) {
  var rng = random.new(seed), trips = List<Trip>()
  for day in 1..=last_logged_day {
    for dog in 0..dog_count {
      is_in = day <= dog + 1 + rng.below(3) and day >= dog - rng.below(3)
      trips.push(Trip { dog, day, hour: :midnight, to: if is_in { :yard } else { :outside } })
    }
  }

  shelter = shelter_with(List.filled(dog_count, Spot.outside), trips)
  swabs = [Swab { dog: 0, day: 1 }]
  illness = Illness { before: 0, after: 0, onset: [1, each(1, 2)], quarantine: 0 }
  exposures = Assessment(facts_with(shelter.moves, swabs, illness)).links.map(link => link.exposure)
  expect Set.of(exposures.map(step => (Int(step.giver), Int(step.dog), step.day))) == Set.of(
    model_steps(shelter.meetings(), swabs, illness).map(step => (step.giver, step.dog, step.day))
  )
}

test "each test has its own limit, and a date's chain is a shortest of those that count" (
  seed: u64,
) {
  var rng = random.new(seed), trips = List<Trip>()
  for day in 1..=last_logged_day {
    for dog in 0..dog_count {
      trips.push(Trip { dog, day, hour: :midnight, to: Spot.all[rng.below(Spot.all.size)] })
    }
  }

  shelter = shelter_with(List.filled(dog_count, Spot.yard), trips)
  swabs = List.filled_by(3, _ => Swab { dog: rng.below(dog_count), day: rng.below(5) })
  illness = Illness {
    before: 0,
    after: 0,
    onset: [each(0, 1), 2],
    quarantine: 0,
    trace: rng.below(7),
  }

  found = Assessment(facts_with(shelter.moves, swabs, illness))

  var lengths = Map<Exposure, List<Int>>()
  for swab in swabs {
    for step, length in model_chains(shelter.meetings(), swab, illness) {
      lengths.get_or_insert(Exposure { dog: step.dog, giver: step.giver, day: step.day }, [])
        .push(length)
    }
  }

  expect Set.of(found.links.map(link => link.exposure)) == Set.of(lengths.keys())
  for dog, release in found.releases {
    some(:exposed(at)) = release?.cause else continue
    (positive, chain) = chain_to(found.links, at)
    day = found.links[at].exposure.day
    rivals = lengths.keys().filter(step => step.dog == dog and step.day == day)
    expect day <= positive.day + illness.traced_days()
    expect chain.size == rivals.flat_map(step => lengths[step]).min()
  }
}

// A move from anywhere at all.
data Scribble { trip: Trip, from: Spot? }

fn messy_facts(scribbles: [Scribble], swabs: [Swab], illness: Illness) -> Facts {
  facts_with(scribbles.map(scribble => move_of(scribble.trip, scribble.from)), swabs, illness)
}

test "exposure dies out within two rounds of the last move or infectious day" (
  scribbles: List<Scribble>,
  swabs: List<Swab>,
  illness: Illness,
) {
  end = last_logged_day + max(illness.after, illness.through()) + illness.through()
  expect Assessment(messy_facts(scribbles, swabs, illness)).links
    .all(link => link.exposure.day <= end)
}

test "the rules against echoes never hide a companion of a dog that may be infectious" (
  scribbles: List<Scribble>,
  swabs: List<Swab>,
  illness: Illness,
) {
  found = Assessment(messy_facts(scribbles, swabs, illness))
  for at, link in found.links {
    limit = chain_to(found.links, at).0.day + illness.after + illness.traced_days()
    for contact in found.contacts[link.exposure.dog] {
      if contact.days.last < link.exposure.day + illness.from() { continue }
      if contact.days.first > link.exposure.day + illness.through() { continue }
      if max(contact.days.first, link.exposure.day + illness.from()) > limit { continue }
      expect found.releases[contact.companion] is not none
    }
  }
}

test "a new positive brings no date forward, and is named for every date that it moves" (
  scribbles: List<Scribble>,
  swabs: List<Swab>,
  swab: Swab,
  illness: Illness,
) {
  old_facts = messy_facts(scribbles, swabs, illness)
  facts = messy_facts(scribbles, [swab] + swabs, illness)
  (before, after) = (Assessment(old_facts), Assessment(facts))
  moved = changes.compare(old_facts, facts, after)
  day = calendar.day_text(swab.day)
  reason = "Because of {swab.dog}'s positive test of {day}, which is new."

  for dog, name in after.names {
    was = before.find(name).map(old_dog => before.outcome(old_dog))?.release
    now = after.outcome(dog).release
    if was is some(old_day) { expect now is some(new_day) and new_day >= old_day }

    reasons =
      moved.dogs.filter(change => change.dog == name.text).flat_map(change => change.reasons)
    expect reasons == if was == now { List<Text>() } else { [reason] }
  }
}

test "any two sets of files give a report, with a reason for each change" (
  scribbles: [List<Scribble>; 2],
  swabs: [List<Swab>; 2],
  illnesses: [Illness; 2],
) {
  facts = messy_facts(scribbles[1], swabs[1], illnesses[1])
  found = Assessment(facts)
  moved = changes.compare(messy_facts(scribbles[0], swabs[0], illnesses[0]), facts, found)
  text = report.render(found, moved)
  for change in moved.dogs {
    expect not change.reasons.is_empty() and change.reasons.all(reason => text.contains(reason))
  }

  for dog, name in found.names {
    expect text.contains("\n{name.text}: HOLD") == found.is_flagged(dog)
  }
}
