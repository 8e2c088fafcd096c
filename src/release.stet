// When each dog may leave, and where it stands today.
import ./calendar { Day }
import ./disease { Timings }
import ./exposure { Cause, Link, Positive }

// The first day on which a dog may leave, and the test or the exposure that keeps it until then.
pub data Release { day: Day, cause: Cause }

pub fn day_after_test(timings: Timings, positive: Day) -> Day {
  timings.infectious_around(positive).last + 1
}

// A dog stays for as long as it may be infectious, even if its quarantine is shorter than that.
fn day_after_exposure(timings: Timings, exposed: Day) -> Day {
  max(exposed + timings.quarantine, timings.infectious_after(exposed).last) + 1
}

pub spec fn is_kept_through(release: Release?, day: Day) -> Bool {
  release is some(due) and due.day > day
}

// No dog leaves before its quarantine has run, or on a day when it may be infectious.
pub spec fn are_safe(
  releases: [Release?],
  positives: [Positive],
  links: [Link],
  timings: Timings,
) -> Bool {
  every positive in positives {
    positive.dog < releases.size
      and is_kept_through(releases[positive.dog], positive.day + timings.after_positive)
  }
    and every link in links {
      link.exposure.dog < releases.size
        and is_kept_through(releases[link.exposure.dog], link.exposure.day + timings.quarantine)
        and is_kept_through(
          releases[link.exposure.dog],
          link.exposure.day + timings.through_exposure,
        )
    }
}

// No dog is kept a day longer than one of its own tests or exposures asks.
pub spec fn are_justified(
  releases: [Release?],
  positives: [Positive],
  links: [Link],
  timings: Timings,
) -> Bool {
  every dog, release in releases {
    if release is some(due) {
      match due.cause {
        :tested(positive) => positives.has(positive)
          and positive.dog == dog
          and due.day == positive.day + timings.after_positive + 1
        :exposed(at) => at < links.size
          and links[at].exposure.dog == dog
          and due.day
            == links[at].exposure.day + max(timings.quarantine, timings.through_exposure) + 1
      }
    }
  }
}

// Returns each dog's release, which is none if it was neither positive nor exposed.
pub fn find_releases(
  dog_count: Size,
  positives: [Positive],
  links: [Link],
  timings: Timings,
) -> List<Release?> {
  claim result.size == dog_count
  claim are_safe(result, positives, links, timings)
  claim are_justified(result, positives, links, timings)

  var releases = List<Release?>.filled(dog_count, none)
  for positive in positives {
    day = day_after_test(timings, positive.day)
    keep_later(edit releases[positive.dog], Release { day, cause: :tested(positive) })
  }

  for position, link in links {
    day = day_after_exposure(timings, link.exposure.day)
    keep_later(edit releases[link.exposure.dog], Release { day, cause: :exposed(position) })
  }

  releases
}

fn keep_later(edit kept: Release?, candidate: Release) {
  if kept is some(current) and current.day >= candidate.day { return }
  kept = candidate
}

// The date that a dog's own tests and exposures would give it if it met no other dog after today.
pub fn release_if_separated(timings: Timings, tests: [Day], links: [Link], today: Day) -> Day? {
  spec wait = max(timings.quarantine, timings.through_exposure)
  claim every test in tests { result is some(day) and day > test + timings.after_positive }
  claim every link in links {
    if link.exposure.day <= today { result is some(day) and day > link.exposure.day + wait }
  }

  claim if result is some(day) {
    any test in tests { day == test + timings.after_positive + 1 } or any link in links {
      link.exposure.day <= today and day == link.exposure.day + wait + 1
    }
  }

  so_far = links.map(link => link.exposure.day).filter(day => day <= today)
  dates = so_far.map(day => day_after_exposure(timings, day))
    + tests.map(day => day_after_test(timings, day))
  dates.max()
}

// The last day on which a titer would reach back to every one of a dog's own exposures that still
// keeps it. Returns none if that day has passed, or titers have no timing.
pub fn titer_deadline(timings: Timings, links: [Link], today: Day) -> Day? {
  spec wait = max(timings.quarantine, timings.through_exposure)
  claim every day: Day {
    (result is some(last) and today <= day <= last)
      == (any link in links { link.exposure.day + wait >= today }
        and day >= today
        and timings.before_titer is some(reach)
        and every link in links {
          day - reach <= link.exposure.day or link.exposure.day + wait < today
        })
  }

  running =
    links.map(link => link.exposure.day).filter(day => day_after_exposure(timings, day) > today)
  last = (try running.min()) + (try timings.before_titer)
  if last < today { none } else { last }
}

// In order of urgency.
pub table Status | text: Str {
  held           | "HOLD"
  positive       | "positive"
  quarantined    | "quarantine"
  cleared        | "cleared"
  protected      | "protected"
  not_exposed    | "not exposed"
}

pub fn status_of(
  release: Release?,
  is_flagged: Bool,
  is_ill: Bool,
  has_averted_exposure: Bool,
  today: Day,
) -> Status {
  if is_flagged { return :held }
  due = release else return if has_averted_exposure { :protected } else { :not_exposed }
  if due.day <= today { :cleared } else if is_ill { :positive } else { :quarantined }
}
