// Finds the gaps and contradictions in one dog's moves, once they're in order.
import ./records { Move, Place }

pub type Flag =
  | no_moves
  | no_arrival(first: Move)
  | broken(earlier: Move, later: Move)
  | lost(last: Move)

pub spec fn is_unbroken(moves: [Move]) -> Bool {
  moves.size > 0
    and moves[0].from is :outside
    and every i in 1..moves.size { are_one_known_place(moves[i - 1].to, moves[i].from) }
    and moves[moves.size - 1].to is not :unknown
}

pub spec fn are_one_known_place(left: Place, right: Place) -> Bool {
  (left is :outside and right is :outside)
    or (left is :pen(one) and right is :pen(other) and one.key == other.key)
}

pub fn find_flags(moves: [Move]) -> List<Flag> {
  claim result.is_empty() == is_unbroken(moves)

  first = moves.first() else return [:no_moves]
  var flags = List<Flag>()
  if first.from is not :outside { flags.push(:no_arrival(first)) }

  for i in 1..moves.size {
    if not moves[i - 1].to.is_same(moves[i].from) { flags.push(:broken(moves[i - 1], moves[i])) }
  }

  last = moves[moves.size - 1]
  if last.to is :unknown { flags.push(:lost(last)) }
  flags
}
