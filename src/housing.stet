// One dog's housing: where it has been, where it is, and what's wrong with its history.
import ./calendar { Day, seconds_of }
import ./flags { Flag, find_flags, is_unbroken }
import ./ordering { in_history_order, in_time_order }
import ./records { Move, Place }
import ./stays { Stay, find_stays, match_moves, stays_put }

pub data Housing { stays: List<Stay>, flags: List<Flag>, place: Place }

// Takes all of one dog's moves, in the order of the file.
pub fn Housing.new(logged: [Move], today: Day) -> Housing {
  claim result.flags.is_empty() == is_unbroken(in_history_order(logged))
  claim match_moves(result.stays, in_history_order(logged), today)
  claim if logged.is_empty() { result.stays.is_empty() }
  claim every day: Day {
    if every move in logged { move.when.day <= day } { stays_put(result.stays, result.place, day) }
  }

  // The harm: a faultless, fully timed log is never flagged for being listed newest first.
  claim if logged.all(move => move.when.second is not none)
      and is_unbroken(in_time_order(logged.reversed())) {
    result.flags.is_empty()
  }

  // The harm: a pen is never in doubt without the manager being told.
  claim every stay in result.stays {
    if stay.is_doubtful { not result.flags.is_empty() }
  }

  moves = in_history_order(logged)
  place: Place = if moves.last() is some(last) { last.to } else { :unknown }
  flags = find_flags(moves)
  Housing { stays: find_stays(moves, today, is_unbroken: flags.is_empty()), flags, place }
}

pub fn Housing.is_in_a_pen_on(self, day: Day) -> Bool {
  @stays.any(stay => calendar.days_of(stay.seconds).has(day))
}

pub fn Housing.is_in_doubt_at_end_of(self, day: Day) -> Bool {
  @stays.any(stay => stay.is_doubtful and stay.seconds.has(seconds_of(day).last))
}
