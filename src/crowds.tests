import random
import ./history
import ./tests/helpers/files { example_disease, files_of }

const dog_count = 210

// A place for each dog. Just `crowd` of them have the barn, and no other pen has over 100.
fn draw_places(edit rng: random.Rng, crowd: Int) -> List<Text> {
  others: List<Text> = ["outside", "unknown", "-", "pen"]
  other = others[rng.below(others.size)]
  var places = List<Text>.filled_by(dog_count, dog => {
    if dog < crowd {
      if rng.below(2) == 0 { "Barn" } else { "BARN" }
    } else if other == "pen" {
      "Shed {dog % 3}"
    } else {
      other
    }
  })

  rng.shuffle(edit places)
  places
}

test "a log is refused just if over 100 dogs start in one pen, or end in one, however it's listed" (
  seed: u64,
  is_newest_first: Bool,
) {
  set_time_limit(120s)
  var rng = random.new(seed)
  (starters, enders) = (each(0, 100, 101), each(0, 100, 101))
  (sources, destinations) = (draw_places(edit rng, starters), draw_places(edit rng, enders))

  // Every dog passes through Intake and the barn on its way. A faultless one may take no time.
  var rows = List<Text>()
  for dog in 0..dog_count {
    is_faultless = sources[dog] == "outside" and destinations[dog] is not "unknown" | "-"
    places: List<Text> = [sources[dog], "Intake", "Barn", "Intake", destinations[dog]]
    for i in 0..4 {
      hour = if is_faultless { 10 } else { 10 + i }
      rows.push("2027-01-01 {hour}:00,d{dog},{places[i]},{places[i + 1]}")
    }
  }

  if is_newest_first { rows.reverse() }
  inputs = files_of(rows.join("\n"), [], example_disease, on: 6)
  expect history.reread(inputs) succeeds

  _ = inputs.facts() catch bad {
    expect starters > 100 or enders > 100
    expect bad.source is :moves and bad.mistake.message.lower_ascii().contains("\"barn\"")
    return
  }

  expect starters <= 100 and enders <= 100
}
