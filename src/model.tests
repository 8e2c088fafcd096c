// A slow model of how exposure spreads.
pub const dog_count = 5
pub const last_logged_day = 9
pub const horizon = 30  // Nothing can happen this late, with timings of at most 4 days.

pub type Dog = Int where 0 <= it < dog_count
pub type LoggedDay = Int where 0 <= it <= last_logged_day
pub type FewDays = Int where 0 <= it <= 4
pub type TracedDays = Int where 0 <= it <= 6
pub type Spot = pen_a | pen_b | outside | yard
pub type Hour = midnight | noon | not_given

pub data Illness {
  before: FewDays,
  after: FewDays,
  onset: [FewDays; 2],
  quarantine: FewDays,
  trace: TracedDays? = none,
  after_vaccination: FewDays = 0,
  before_titer: FewDays = 0,
}

pub data Swab { dog: Dog, day: LoggedDay }
pub data Record { dog: Dog, day: LoggedDay, is_titer: Bool }  // Otherwise it's a vaccination.

pub fn Illness.from(self) -> FewDays { min(@onset[0], @onset[1]) }
pub fn Illness.through(self) -> FewDays { max(@onset[0], @onset[1]) }
pub fn Illness.traced_days(self) -> Int { @trace else (8 * @through()) }

// Two dogs, and a day on which they shared a pen.
pub data Meeting { dog: Int, other: Int, day: Int }
pub data Venue { pen: Spot, is_doubtful: Bool = false }

// Each meeting, from the side of both of its dogs, with everywhere that it took place.
pub type Meetings = Map<Meeting, Set<Venue>>

// `present` has each place where a dog counts as being, at one time of the day.
pub fn add_meetings(edit meetings: Meetings, day: Int, present: [(Int, Venue)]) {
  for (dog, here) in present {
    for (other, there) in present {
      if dog == other or here.pen is :outside or here.pen != there.pen { continue }
      venue = Venue { pen: here.pen, is_doubtful: here.is_doubtful or there.is_doubtful }
      meetings.get_or_insert(Meeting { dog, other, day }, Set()).add(venue)
    }
  }
}

fn met(meetings: Meetings, dog: Int, other: Int, day: Int) -> Bool {
  meetings.has(Meeting { dog, other, day })
}

// A second round has the giver and the day of its first.
pub data Step { giver: Int, dog: Int, day: Int, first_round: (Int, Int)? = none }

pub fn Illness.is_shed(self, swab: Swab, dog: Int, day: Int) -> Bool {
  swab.dog == dog and -@before <= day - swab.day <= @after
}

pub fn Illness.limit(self, swab: Swab) -> Int { swab.day + @after + @traced_days() }

// Where an exposure goes next, if no limit stops it.
pub fn steps_after(earlier: Step, meetings: Meetings, illness: Illness) -> List<Step> {
  var steps = List<Step>()
  for meeting, _ in meetings {
    (giver, dog, day) = (meeting.dog, meeting.other, meeting.day)
    if earlier.dog != giver or dog == earlier.giver { continue }
    if not illness.from() <= day - earlier.day <= illness.through() { continue }

    var step = Step { giver, dog, day }
    if met(meetings, earlier.giver, dog, earlier.day) {
      is_third = earlier.first_round is some((source, first_day))
        and (dog == source or met(meetings, source, dog, first_day))
      if is_third { continue }
      step.first_round = (earlier.giver, earlier.day)
    }

    steps.push(step)
  }

  steps
}

pub fn Illness.sets_aside(self, swab: Swab, record: Record) -> Bool {
  swab.dog == record.dog and record.day <= swab.day + @after
}

// The first day that a vaccination or a titer protects, straight from the README's words.
pub fn Record.start(self, swabs: [Swab], illness: Illness) -> Int? {
  if swabs.any(swab => illness.sets_aside(swab, self)) { return none }

  var day = if @is_titer { @day - illness.before_titer } else { @day + illness.after_vaccination }
  while swabs.any(swab => swab.dog == @dog and day <= swab.day + illness.after) { day += 1 }
  day
}

// A dog, and a day from which it's protected.
pub type Shield = (Int, Int)

pub fn Step.is_blocked(self, shields: [Shield]) -> Bool {
  shields.any(((dog, from)) => dog == @dog and from <= @day)
}

fn first_steps(meetings: Meetings, swab: Swab, illness: Illness) -> List<Step> {
  var steps = List<Step>()
  for meeting, _ in meetings {
    (giver, dog, day) = (meeting.dog, meeting.other, meeting.day)
    if illness.is_shed(swab, giver, day) { steps.push(Step { giver, dog, day }) }
  }

  steps
}

// Walks every chain of one test, straight from the README's words. Each step comes with the length
// of its shortest chain.
pub fn model_chains(
  meetings: Meetings,
  swab: Swab,
  illness: Illness,
  shields: [Shield] = [],
) -> Map<Step, Int> {
  var steps = first_steps(meetings, swab, illness)
  var lengths = Map<Step, Int>(), length = 1
  while not steps.is_empty() {
    steps.retain(step => not step.is_blocked(shields))
    for step in steps { lengths[step] = length }
    steps = Set.of(steps.flat_map(step => steps_after(step, meetings, illness)))
      .keys()
      .filter(step => step.day <= illness.limit(swab) and not lengths.has(step))
    length += 1
  }

  lengths
}

pub fn model_steps(
  meetings: Meetings,
  swabs: [Swab],
  illness: Illness,
  shields: [Shield] = [],
) -> List<Step> {
  Set.of(swabs.flat_map(swab => model_chains(meetings, swab, illness, shields).keys())).keys()
}

// The steps that would come next in some test's chain, if their dogs weren't protected.
pub fn model_averted(
  meetings: Meetings,
  swabs: [Swab],
  illness: Illness,
  shields: [Shield],
) -> List<Step> {
  swabs.flat_map(swab => {
    later = model_chains(meetings, swab, illness, shields)
      .keys()
      .flat_map(step => steps_after(step, meetings, illness))
    (first_steps(meetings, swab, illness) + later).filter(
      step => step.day <= illness.limit(swab) and step.is_blocked(shields)
    )
  })
}

pub fn model_release(dog: Int, steps: [Step], swabs: [Swab], illness: Illness) -> Int? {
  wait = max(illness.quarantine, illness.through())
  last_days = swabs.filter(swab => swab.dog == dog).map(swab => swab.day + illness.after)
    + steps.filter(step => step.dog == dog).map(step => step.day + wait)
  last_days.max().map(day => day + 1)
}
