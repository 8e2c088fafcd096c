// Draws shelters for the generated tests, with and without mistakes in their logs.
import random
import ./shelters {
  Shelter, Entry, FewDays, Hour, Illness, Safeguard, Spot, Swab, dog_count, last_logged_day,
}

// Generated lists are mostly too short for a chain, or for a history with just one mistake, so a
// shelter is drawn from a seed. Each dog's moves are in order, and fall on few enough days to
// clash.
pub fn draw_shelter(seed: u64, percent_wrong: Int, percent_untimed: Int = 33) -> Shelter {
  var rng = random.new(seed), entries = List<Entry>()
  for dog in 0..dog_count {
    var place = Spot.outside, day = rng.below(3), is_afternoon = false
    for _ in 0..rng.below(6) {
      is_afternoon = is_afternoon or rng.below(2) == 0
      hour: Hour = if rng.below(100) < percent_untimed {
        :not_given
      } else if is_afternoon {
        :noon
      } else {
        :midnight
      }

      to = draw_spot(edit rng)
      entries.push(Entry {
        dog,
        day,
        hour,
        from: as_logged(edit rng, place, percent_wrong),
        to: as_logged(edit rng, to, percent_wrong),
      })

      place = to
      if rng.below(3) > 0 and day < last_logged_day {
        (day, is_afternoon) = (min(day + 1 + rng.below(4), last_logged_day), false)
      }
    }
  }

  Shelter {
    entries,
    swabs: List.filled_by(1 + rng.below(2), _ => draw_swab(edit rng)),
    negatives: [draw_swab(edit rng)],
    illness: Illness {
      before: draw_days(edit rng),
      after: draw_days(edit rng),
      onset: [draw_days(edit rng), draw_days(edit rng)],
      quarantine: draw_days(edit rng),
      trace: if rng.below(2) == 0 { none } else { rng.below(7) },
    },
    today: last_logged_day + rng.below(2) * rng.below(8),
  }
}

// The same shelter, with some vaccinations and titers.
pub fn with_safeguards(plain: Shelter, seed: u64) -> Shelter {
  var rng = random.new(~seed), shelter = copy plain
  shelter.illness.after_vaccination = draw_days(edit rng)
  shelter.illness.before_titer = draw_days(edit rng)
  shelter.safeguards = List.filled_by(1 + rng.below(6), _ => draw_safeguard(edit rng))
  shelter
}

// Tries a shelter with and without mistakes, and with and without protection.
pub fn each_shelter(seed: u64) -> Shelter {
  shelter = draw_shelter(seed, percent_wrong: each(0, 15))
  if each(false, true) { with_safeguards(shelter, seed) } else { shelter }
}

// Makes a faultless log. Each dog arrives on day 0, and on each later day it makes the move that
// `destination(dog, day)` gives, if any.
pub fn faultless_entries(
  first_spots: [Spot],
  destination: fn(Int, Int) -> (Hour, Spot)?,
) -> List<Entry> {
  var entries = List<Entry>(), places = List.filled(dog_count, Spot.outside)
  for day in 0..=last_logged_day {
    for dog in 0..dog_count {
      plan: (Hour, Spot)? = if day == 0 {
        (:midnight, first_spots[dog])
      } else {
        destination(dog, day)
      }

      (hour, to) = plan else continue
      entries.push(Entry { dog, day, hour, from: places[dog], to })
      places[dog] = to
    }
  }

  entries
}

fn draw_safeguard(edit rng: random.Rng) -> Safeguard {
  swab = draw_swab(edit rng)
  Safeguard { dog: swab.dog, day: swab.day, is_titer: rng.below(2) == 0 }
}

fn draw_days(edit rng: random.Rng) -> FewDays { rng.below(5) }
fn draw_spot(edit rng: random.Rng) -> Spot { Spot.all[rng.below(5) % Spot.all.size] }

fn draw_swab(edit rng: random.Rng) -> Swab {
  Swab { dog: rng.below(dog_count), day: rng.below(last_logged_day + 1) }
}

fn as_logged(edit rng: random.Rng, spot: Spot, percent_wrong: Int) -> Spot? {
  if rng.below(100) >= percent_wrong { return spot }
  if rng.below(4) == 0 { none } else { draw_spot(edit rng) }
}
