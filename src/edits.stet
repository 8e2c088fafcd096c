// Finds the rows that differ between two reports: their positive tests, and their moves.
import ./assessment { Assessment }
import ./calendar { Day, day_text }
import ./explain { test_text }
import ./exposure { Positive }
import ./housing { in_time_order }
import ./records { Move }

pub fn positives_only_in(found: Assessment, other: Assessment) -> List<Text> {
  known = Set.of(other.positives)
  found.positives.filter_map(positive => {
    if other.find(found.names[positive.dog]) is some(dog)
        and known.has(Positive { ..positive, dog }) {
      return none
    }

    test_text(found, positive)
  })
}

// Describes each row that was added to the log or removed from it, and each day whose moves are in
// another order, under its dog's key.
pub fn move_edits(old_moves: [Move], moves: [Move]) -> Map<Text, List<Text>> {
  var surplus = Map<(Text, Text), Int>()
  for move in old_moves {
    surplus.get_or_insert((move.dog.key, move_text(move)), 0) -= 1
  }

  for move in moves {
    surplus.get_or_insert((move.dog.key, move_text(move)), 0) += 1
  }

  var edits = Map<Text, List<Text>>()
  for (dog, move), count in surplus {
    if count == 0 { continue }
    verb = if count > 0 { "added" } else { "removed" }
    edits.get_or_insert(dog, []).push("A move was {verb}: {move}.")
  }

  old_days = kept_moves_by_day(old_moves, surplus)
  for (dog, day), logged in kept_moves_by_day(moves, surplus) {
    if logged.size > 1 and old_days.get((dog, day)) is some(was) and is_reordered(was, logged) {
      reason = "{logged[0].dog.text}'s moves of {day_text(day)} were put in another order."
      edits.get_or_insert(dog, []).push(reason)
    }
  }

  edits
}

// The moves that are in both logs, by dog and day.
fn kept_moves_by_day(
  moves: [Move],
  surplus: Map<(Text, Text), Int>,
) -> Map<(Text, Day), List<Move>> {
  moves
    .filter(move => surplus[(move.dog.key, move_text(move))] == 0)
    .group_by(move => (move.dog.key, move.when.day))
}

fn is_reordered(old_moves: [Move], moves: [Move]) -> Bool {
  in_time_order(old_moves).map(move_text) != in_time_order(moves).map(move_text)
}

fn move_text(move: Move) -> Text {
  "{move.dog.text} from {move.from.text()} to {move.to.text()} on {move.when.text()}"
}
