// Finds the rows that differ between two reports: their positive tests, and their moves.
import ./assessment { Assessment }
import ./calendar { Day, When, day_text }
import ./exposure { Positive }
import ./ordering { in_time_order }
import ./records { Move, Name }

// Each test has its dog's number in the report that has the test.
pub data TestEdits { added: Set<Positive>, withdrawn: Set<Positive> }

pub fn test_edits(before: Assessment, after: Assessment) -> TestEdits {
  TestEdits { added: positives_only_in(after, before), withdrawn: positives_only_in(before, after) }
}

fn positives_only_in(found: Assessment, other: Assessment) -> Set<Positive> {
  known = Set.of(other.positives)
  Set.of(found.positives.filter(positive => {
    dog = other.find(found.names[positive.dog]) else return true
    not known.has(Positive { ..positive, dog })
  }))
}

// What makes a move the same in two logs, whatever line it's on. Names count as they're spelled,
// capitals and all. The two places are one text, so that a report can't say in the very same words
// that a move was added and that it was removed.
data MoveKey { dog: Name, when: When, route: Text }

fn key_of(move: Move) -> MoveKey {
  MoveKey { dog: move.dog, when: move.when, route: "from {move.from.text()} to {move.to.text()}" }
}

data DogDay { dog_key: Text, day: Day }

// Describes each row that was added to the log or removed from it, and each day whose moves are in
// another order, under its dog's key.
pub fn move_edits(old_moves: [Move], moves: [Move]) -> Map<Text, List<Text>> {
  var surplus = Map<MoveKey, Int>()
  for move in old_moves { surplus.get_or_insert(key_of(move), 0) -= 1 }
  for move in moves { surplus.get_or_insert(key_of(move), 0) += 1 }

  var edits = Map<Text, List<Text>>()
  for move, count in surplus {
    if count == 0 { continue }
    verb = if count > 0 { "added" } else { "removed" }
    reason = "A move was {verb}: {move.dog.text} {move.route} on {move.when.text()}."
    edits.get_or_insert(move.dog.key, []).push(reason)
  }

  old_days = kept_moves_by_day(old_moves, surplus)
  for group, logged in kept_moves_by_day(moves, surplus) {
    if logged.size > 1 and old_days.get(group) is some(was) and is_reordered(was, logged) {
      reason = "{logged[0].dog.text}'s moves of {day_text(group.day)} were put in another order."
      edits.get_or_insert(group.dog_key, []).push(reason)
    }
  }

  edits
}

// The moves that both logs have the same number of times.
fn kept_moves_by_day(moves: [Move], surplus: Map<MoveKey, Int>) -> Map<DogDay, List<Move>> {
  moves
    .filter(move => surplus[key_of(move)] == 0)
    .group_by(move => DogDay { dog_key: move.dog.key, day: move.when.day })
}

// Takes one dog's moves of one day, and asks what the manager changed, so it gives them no second
// try. That needs all of the dog's moves, and another day's edit can decide whether it's used. No
// change is missed, since days that are in the same order on the first try are so on the second
// too.
fn is_reordered(old_moves: [Move], moves: [Move]) -> Bool {
  in_time_order(old_moves).map(key_of) != in_time_order(moves).map(key_of)
}
