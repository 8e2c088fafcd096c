// Works out from one dog's moves, once they're in order, when it counts as being in each pen. The
// spec functions come first, and then the code that's proved to match them.
import ./calendar { Day, Second, Span, When, always_before, from_now_on, seconds_of }
import ./flags { are_one_known_place }
import ./ordering { earliest, latest, surely_precedes }
import ./records { Move, Name, Place }

// A stay is doubtful if the log doesn't agree about both of its ends. It still counts, so that a
// damaged history hides no exposure that the log hints at.
pub data Stay { pen: Name, seconds: Span, is_doubtful: Bool } where seconds.first <= seconds.last

// A timed move is made as its second begins. One with no time may be made as its day ends.
spec fn may_be_ahead(move: Move, second: Second) -> Bool {
  if move.when.second is some(moment) { second < moment } else { second <= latest(move.when) }
}

// Rows may be listed out of turn, so only their places can settle the order of a day's moves. They
// do if the history is unbroken, and the dog leaves no place twice that day.
spec fn has_one_order(moves: [Move], day: Day) -> Bool {
  flags.is_unbroken(moves) and every i in 0..moves.size {
    every j in 0..i {
      if moves[i].when.day == day and moves[j].when.day == day {
        not are_one_known_place(moves[i].from, moves[j].from)
      }
    }
  }
}

// Whether the time of the move at `j` limits that of the move at `i`.
spec fn limits(moves: [Move], j: Int, i: Int) -> Bool {
  j == i
    or (moves.get(i) is some(move)
      and moves.get(j) is some(other)
      and other.when.day == move.when.day
      and has_one_order(moves, move.when.day))
}

spec fn may_be_made(moves: [Move], i: Int, second: Int) -> Bool {
  every j, move in moves {
    if j <= i and limits(moves, j, i) { earliest(move.when) <= second }
  }
}

spec fn may_be_unmade(moves: [Move], i: Int, second: Second) -> Bool {
  every j, move in moves {
    if j >= i and limits(moves, j, i) { may_be_ahead(move, second) }
  }
}

spec fn is_pen(place: Place, pen: Str) -> Bool { place is :pen(name) and name.key == pen }

// Whether the move at `i` has the dog in this pen at this second, and whether that's in doubt.
spec fn puts_in(
  moves: [Move],
  i: Int,
  today: Day,
  pen: Str,
  second: Second,
  is_doubtful: Bool,
) -> Bool {
  if not 0 <= i < moves.size or not may_be_made(moves, i, second) { return false }
  move = moves[i]
  if i == moves.size - 1 { return is_pen(move.to, pen) and not is_doubtful }

  next = moves[i + 1]
  is_between = may_be_unmade(moves, i + 1, second) or not may_be_made(moves, i, second - 1)
  if are_one_known_place(move.to, next.from) {
    return is_between and is_pen(move.to, pen) and not is_doubtful
  }

  // The log disagrees with itself. The doubt lasts until a move that's surely later, or through
  // today.
  is_still_in_doubt = if moves[i + 1..].find_where(later => surely_precedes(move.when, later.when))
      is some(at) {
    may_be_ahead(moves[i + 1 + at], second)
  } else {
    second < (today + 1) * 86_400
  }

  is_doubtful
    and ((is_pen(move.to, pen) and (is_between or is_still_in_doubt))
      or (is_pen(next.from, pen) and is_between))
}

// A dog with no arrival has been in its first pen all along.
spec fn was_there_first(moves: [Move], pen: Str, second: Second) -> Bool {
  moves.size > 0 and is_pen(moves[0].from, pen) and may_be_ahead(moves[0], second)
}

spec fn has_stay(stays: [Stay], pen: Str, second: Second, is_doubtful: Bool) -> Bool {
  any stay in stays {
    stay.pen.key == pen and stay.seconds.has(second) and stay.is_doubtful == is_doubtful
  }
}

// The stays have the dog in a pen at just the times when its moves do.
pub spec fn match_moves(stays: [Stay], moves: [Move], today: Day) -> Bool {
  every pen: Text, second: Second, is_doubtful: Bool {
    has_stay(stays, pen, second, is_doubtful)
      == ((is_doubtful and was_there_first(moves, pen, second))
        or any i in 0..moves.size { puts_in(moves, i, today, pen, second, is_doubtful) })
  }
}

pub spec fn lasts_beyond(stay: Stay, day: Day) -> Bool { stay.seconds.last >= (day + 1) * 86_400 }

// After this day the dog is in one place for good, apart from any stay that's in doubt.
pub spec fn stays_put(stays: [Stay], place: Place, day: Day) -> Bool {
  every stay in stays {
    if lasts_beyond(stay, day) and not stay.is_doubtful {
      is_pen(place, stay.pen.key)
        and stay.seconds.first < (day + 1) * 86_400
        and stay.seconds.last == from_now_on
    }
  }
}

pub spec fn are_by_day(moves: [Move]) -> Bool {
  every i, move in moves {
    every j in 0..i { moves[j].when.day <= move.when.day }
  }
}

pub fn find_stays(moves: [Move], today: Day, is_unbroken: Bool) -> List<Stay> {
  proved require are_by_day(moves), is_unbroken == flags.is_unbroken(moves)
  claim match_moves(result, moves, today)
  claim every stay in result {
    if stay.is_doubtful { not flags.is_unbroken(moves) }
  }

  claim every day: Day {
    if moves.last() is some(last) and every move in moves { move.when.day <= day } {
      stays_put(result, last.to, day)
    }
  }

  first = moves.first() else return []
  var stays = List<Stay>()
  add_stay(
    edit stays,
    first.from,
    always_before,
    first.when.last_second_before(),
    is_doubtful: true,
  )

  for i, move in moves {
    invariant every pen: Text, second: Second, is_doubtful: Bool {
      has_stay(stays, pen, second, is_doubtful)
        == ((is_doubtful and was_there_first(moves, pen, second))
          or any done in 0..i { puts_in(moves, done, today, pen, second, is_doubtful) })
    }

    invariant every day: Day {
      if every each in moves { each.when.day <= day } {
        every stay in stays { stay.is_doubtful or not lasts_beyond(stay, day) }
      }
    }

    since = bounds_of(moves, i, is_unbroken).first_after
    next = moves.get(i + 1) else {
      add_stay(edit stays, move.to, since, from_now_on, is_doubtful: false)
      break
    }

    until = bounds_of(moves, i + 1, is_unbroken).last_before
    if move.to.is_same(next.from) {
      add_stay(edit stays, move.to, since, until, is_doubtful: false)
      continue
    }

    // The dog may have been in either place. If the two moves could have come in either order, the
    // doubt lasts until a move that's clearly later.
    clearly_later = moves[i + 1..].first_where(later => is_clearly_before(move.when, later.when))
    doubt_ends =
      clearly_later.map(later => later.when.last_second_before()) else seconds_of(today).last
    add_stay(edit stays, move.to, since, max(until, doubt_ends), is_doubtful: true)
    add_stay(edit stays, next.from, since, until, is_doubtful: true)
  }

  stays
}

// The first second that may have come after a move, and the last that may have come before it.
data Bounds { first_after: Second, last_before: Second }

fn bounds_of(moves: [Move], i: Size, is_unbroken: Bool) -> Bounds {
  proved require i < moves.size, are_by_day(moves), is_unbroken == flags.is_unbroken(moves)
  claim every second: Int {
    may_be_made(moves, i, second) == (second >= result.first_after)
  }

  claim every second: Second {
    may_be_unmade(moves, i, second) == (second <= result.last_before)
  }

  claim max(result.first_after, result.last_before) < (moves[i].when.day + 1) * 86_400

  (start, end) = limiting_moves(moves, i, is_unbroken)
  Bounds {
    first_after: moves[start..i + 1].map(move => move.when.first_second_after()).max()
      else panic("a move limits itself"),
    last_before: moves[i..end].map(move => move.when.last_second_before()).min()
      else panic("a move limits itself"),
  }
}

fn limiting_moves(moves: [Move], i: Size, is_unbroken: Bool) -> (Int, Int) {
  proved require i < moves.size, are_by_day(moves), is_unbroken == flags.is_unbroken(moves)
  claim 0 <= result.0 <= i < result.1 <= moves.size
  claim every j in 0..moves.size { limits(moves, j, i) == (result.0 <= j < result.1) }

  day = moves[i].when.day
  start = moves.partition_point(move => move.when.day < day)
  end = moves.partition_point(move => move.when.day <= day)
  if is_unbroken and not leaves_a_place_twice(moves[start..end]) {
    (start, end)
  } else {
    (i, i + 1)
  }
}

fn leaves_a_place_twice(moves: [Move]) -> Bool {
  claim result == any i in 0..moves.size {
    any j in 0..i { are_one_known_place(moves[i].from, moves[j].from) }
  }

  for i, move in moves {
    if moves[..i].any(earlier => move.from.is_same(earlier.from)) { return true }
  }

  false
}

fn is_clearly_before(earlier: When, later: When) -> Bool {
  claim result == surely_precedes(earlier, later)

  if earlier.second is some(one) and later.second is some(other) { return one < other }
  earlier.day < later.day
}

fn add_stay(edit stays: List<Stay>, place: Place, since: Second, until: Second, is_doubtful: Bool) {
  :pen(pen) = place else return

  // A dog that's moved in and out at the same time was still there for a moment.
  stays.push(Stay { pen, seconds: Span { first: since, last: max(since, until) }, is_doubtful })
}
