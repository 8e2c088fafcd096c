// Works out where one dog has been, and what's wrong with its history.
import ./calendar { Day, Second, Span, When, seconds_of }
import ./records { Move, Name, Place }

const always_before: Second = Int.min_value()
const from_now_on: Second = Int.max_value()

// A stay is doubtful if the log doesn't agree about both of its ends. It still counts, so that a
// damaged history hides no exposure that the log hints at.
pub data Stay { pen: Name, seconds: Span, is_doubtful: Bool } where seconds.first <= seconds.last

pub type Flag =
  | no_moves
  | no_arrival(first: Move)
  | broken(earlier: Move, later: Move)
  | lost(last: Move)

pub data Housing { stays: List<Stay>, flags: List<Flag>, place: Place }

// Takes all of one dog's moves, in the order of the file.
pub fn Housing.new(logged: [Move], today: Day) -> Housing {
  claim result.flags.is_empty() == is_unbroken(in_time_order(logged))

  moves = in_time_order(logged)
  place: Place = if moves.last() is some(last) { last.to } else { :unknown }
  Housing { stays: find_stays(moves, today), flags: find_flags(moves), place }
}

pub fn Housing.is_in_a_pen_on(self, day: Day) -> Bool {
  @stays.any(stay => calendar.days_of(stay.seconds).has(day))
}

// A move with no time comes straight after the one that's listed before it for the same day.
pub fn in_time_order(logged: [Move]) -> List<Move> {
  claim result.size == logged.size

  var timed = List<(Second, Move)>(), previous = always_before
  for move in logged.sorted_by(each => each.when.day) {
    previous = move.when.second else max(previous, seconds_of(move.when.day).first)
    timed.push((previous, move))
  }

  timed.sorted_by(pair => pair.0).map(pair => pair.1)
}

spec fn is_unbroken(moves: [Move]) -> Bool {
  moves.size > 0
    and moves[0].from is :outside
    and every i in 1..moves.size { are_one_known_place(moves[i - 1].to, moves[i].from) }
    and moves[moves.size - 1].to is not :unknown
}

spec fn are_one_known_place(left: Place, right: Place) -> Bool {
  (left is :outside and right is :outside)
    or (left is :pen(one) and right is :pen(other) and one.key == other.key)
}

fn find_flags(moves: [Move]) -> List<Flag> {
  claim result.is_empty() == is_unbroken(moves)

  first = moves.first() else return [:no_moves]
  var flags = List<Flag>()
  if first.from is not :outside { flags.push(:no_arrival(first)) }

  for i in 1..moves.size {
    if not moves[i - 1].to.is_same(moves[i].from) { flags.push(:broken(moves[i - 1], moves[i])) }
  }

  last = moves[moves.size - 1]
  if last.to is :unknown { flags.push(:lost(last)) }
  flags
}

fn find_stays(moves: [Move], today: Day) -> List<Stay> {
  first = moves.first() else return []
  var stays = List<Stay>()
  add_stay(
    edit stays,
    first.from,
    always_before,
    first.when.last_second_before(),
    is_doubtful: true,
  )

  for i, move in moves {
    since = move.when.first_second_after()
    next = moves.get(i + 1) else {
      add_stay(edit stays, move.to, since, from_now_on, is_doubtful: false)
      break
    }

    until = next.when.last_second_before()
    if move.to.is_same(next.from) {
      add_stay(edit stays, move.to, since, until, is_doubtful: false)
      continue
    }

    // The dog may have been in either place. If the two moves could have come in either order, the
    // doubt lasts until a move that's clearly later.
    clearly_later = moves[i + 1..].first_where(later => is_clearly_before(move.when, later.when))
    doubt_ends =
      clearly_later.map(later => later.when.last_second_before()) else seconds_of(today).last
    add_stay(edit stays, move.to, since, max(until, doubt_ends), is_doubtful: true)
    add_stay(edit stays, next.from, since, until, is_doubtful: true)
  }

  stays
}

fn is_clearly_before(earlier: When, later: When) -> Bool {
  if earlier.second is some(one) and later.second is some(other) { return one < other }
  earlier.day < later.day
}

fn add_stay(edit stays: List<Stay>, place: Place, since: Second, until: Second, is_doubtful: Bool) {
  :pen(pen) = place else return

  // A dog that's moved in and out at the same time was still there for a moment.
  stays.push(Stay { pen, seconds: Span { first: since, last: max(since, until) }, is_doubtful })
}
