// Refuses a log that seems to have a pen, such as Stray or Adopted, in place of `outside`.
//
// A dog counts as being in such a pen for all the time before it came, or after it left. So each
// would meet all of the others, and tracing them would take too long for any report to say so.
import ./ordering { in_history_order }
import ./records { Move, Name, Place }
import ./sheet { Mistake }

const max_dogs = 100

pub fn check_crowds(moves: [Move]) {
  histories = moves.group_by(move => move.dog.key).map((_, logged) => in_history_order(logged))
  if crowded_pen(histories.map(own => own[0].from)) is some(pen) {
    fail crowd_mistake("first moves come from", pen)
  }

  if crowded_pen(histories.map(own => own[own.size - 1].to)) is some(pen) {
    fail crowd_mistake("last moves go to", pen)
  }
}

// Takes a place for each dog.
fn crowded_pen(places: [Place]) -> Name? {
  var counts = Map<Text, Int>()
  for place in places {
    :pen(pen) = place else continue
    counts.increment(pen.key)
    if counts[pen.key] > max_dogs { return pen }
  }

  none
}

fn crowd_mistake(moves: Str, pen: Name) -> Mistake {
  advice = "write outside for an intake or an adoption"
  Mistake { line: none, message: "more than {max_dogs} dogs' {moves} \"{pen.text}\": {advice}" }
}
