// How far a positive test is traced, from the manager's files to the report.
import time
import ./assessment { Assessment }
import ./calendar { When, day_text }
import ./cases { draw_case }
import ./inputs { Inputs }
import ./printed { section }
import ./records { Move }
import ./report
import ./samples { january }

const disease = """
  timing,days
  infectious_before_positive,2
  infectious_after_positive,10
  infectious_from_exposure,3
  infectious_through_exposure,7
  quarantine,14
  """

// Rex is infectious from 1 to 13 January. `on` counts from the start of that month.
fn outbreak(moves: [Text], on: Int, limit: Int? = none) -> Inputs {
  Inputs {
    moves: "date,dog,from,to\n{moves.join("\n")}",
    tests: "date,dog,result\n2027-01-03,Rex,positive\n",
    disease: disease + (limit.map(days => "\ntrace_after_infectious,{days}") else ""),
    date: time.Date.from_day_number(january(on)),
  }
}

fn arrival(dog: Str, pen: Str) -> Text { "2027-01-01,{dog},outside,{pen}" }

fn visit(day: Int, dog: Str, home: Str, pen: Str) -> Text {
  date = day_text(january(day))
  "{date} 14:00,{dog},{home},{pen}\n{date} 15:00,{dog},{pen},{home}"
}

fn report_of(inputs: Inputs) -> Text { report.render(Assessment(inputs.facts()), none) }

// Rex exposes Ann. Each week after that, Ann, Bo and Cy take turns to visit the next one.
fn weekly_visits(on: Int) -> Inputs {
  var moves: List<Text> = [
    arrival("Rex", "Pen 1"),
    arrival("Ann", "Pen 1"),
    arrival("Bo", "Pen 2"),
    arrival("Cy", "Pen 3"),
    "2027-01-03 09:00,Rex,Pen 1,Isolation",
  ]
  for day in 4..on by 7 {
    turn = day / 7 % 3
    moves.push(visit(day, ["Ann", "Bo", "Cy"][turn], "Pen {turn + 1}", "Pen {(turn + 1) % 3 + 1}"))
  }

  outbreak(moves, on)
}

const april_15 = 105

test "weekly visits don't keep dogs in forever after one positive test" {
  expect section(report_of(weekly_visits(on: each(april_15, 380))), "RELEASE DATES") == [
    "Dog  Place      Status   Last exposure  Release",
    "Ann  Pen 1      cleared  2027-03-01     2027-03-16",
    "Bo   Pen 2      cleared  2027-03-08     2027-03-23",
    "Cy   Pen 3      cleared  2027-02-22     2027-03-09",
    "Rex  Isolation  cleared  -              2027-01-14",
  ]
}

test "no routine keeps a dog in beyond the limit, however often it's repeated" (seed: u64) {
  case = draw_case(seed, percent_wrong: each(0, 15))
  var facts = case.inputs().facts()
  routine = copy facts.moves
  for round in 1..8 {
    facts.moves += routine.map(move => Move {
      ..move,
      when: When { day: move.when.day + 10 * round },
    })

    facts.today += 10
  }

  illness = case.illness
  wait = max(illness.quarantine, illness.through())
  for day in Assessment(facts).releases.filter_map(release => release?.day) {
    expect case.swabs.any(
      swab => day <= swab.day + illness.after + illness.traced_days() + wait + 1
    )
  }
}
