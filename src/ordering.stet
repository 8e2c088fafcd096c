// Puts one dog's moves in the order that they happened.
import ./calendar { Second, When, always_before, seconds_of }
import ./flags { find_flags, is_unbroken }
import ./records { Move }

// The first and the last second in which something may have happened.
pub spec fn earliest(when: When) -> Int { when.second else when.day * 86_400 }
pub spec fn latest(when: When) -> Int { when.second else when.day * 86_400 + 86_399 }

pub spec fn surely_precedes(one: When, other: When) -> Bool { latest(one) < earliest(other) }

// The order that a dog's history is read in. The log may be listed newest first, so a history that
// would be flagged in time order gets a second try, with the moves that share a time taken last row
// first.
pub fn in_history_order(logged: [Move]) -> List<Move> {
  claim result.size == logged.size
  claim is_permutation(result, logged)
  claim every i, move in result {
    every later in result[i..] { not surely_precedes(later.when, move.when) }
  }

  // The second try is only used to mend a history, and only if it mends all of it.
  claim if result != in_time_order(logged) {
    is_unbroken(result) and not is_unbroken(in_time_order(logged))
  }

  claim if logged.all(move => move.when.second is not none)
      and is_unbroken(in_time_order(logged.reversed())) {
    is_unbroken(result)
  }

  listed = in_time_order(logged)
  if find_flags(listed).is_empty() { return listed }

  retried = in_time_order(with_timed_days_reversed(logged))
  if find_flags(retried).is_empty() { retried } else { listed }
}

// On a day when some move has no time, the rows have to be in the order that they happened.
fn with_timed_days_reversed(logged: [Move]) -> List<Move> {
  claim is_permutation(result, logged)
  claim if logged.all(move => move.when.second is not none) { result == logged.reversed() }

  untimed_days = Set.of(logged.filter(move => move.when.second is none).map(move => move.when.day))
  logged.filter(move => untimed_days.has(move.when.day))
    + logged.filter(move => not untimed_days.has(move.when.day)).reversed()
}

// A move with no time comes straight after the one that's listed before it for the same day.
pub fn in_time_order(logged: [Move]) -> List<Move> {
  claim result.size == logged.size
  claim is_permutation(result, logged)
  claim every i, move in result {
    every later in result[i..] { not surely_precedes(later.when, move.when) }
  }

  var timed = List<(Second, Move)>(), previous = always_before
  by_day = logged.sorted_by(each => each.when.day)
  for at, move in by_day {
    invariant timed.map(pair => pair.1) == by_day[..at]
    invariant if at == 0 {
      previous == always_before
    } else {
      previous < (by_day[at - 1].when.day + 1) * 86_400
    }

    invariant every pair in timed { earliest(pair.1.when) <= pair.0 <= latest(pair.1.when) }

    previous = move.when.second else max(previous, seconds_of(move.when.day).first)
    timed.push((previous, move))
  }

  timed.sorted_by(pair => pair.0).map(pair => pair.1)
}
