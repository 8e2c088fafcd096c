// Edits a shelter's files between two reports, and compares the printed changes with the model.
import random
import /src/assessment { Assessment }
import /src/calendar { day_text }
import /src/changes
import /src/report
import ../helpers/drawing { draw_shelter, each_shelter, with_safeguards }
import ../helpers/model
import ../helpers/reports { lines_under, what_moved }
import ../helpers/shelters {
  Shelter, Entry, Illness, Safeguard, Spot, Swab, dog_count, dog_name, last_logged_day, spot_name,
}
import ../helpers/wording { follow_chain, release_text, safeguard_text }

data Revision { dog: Int, was: Int?, now: Int?, reasons: List<Text> }

// Checks that the report lists just the dogs whose date or hold has changed, each with the chain
// behind its new date, and returns the reasons that it gives.
fn revisions(old_shelter: Shelter, shelter: Shelter) -> List<Revision> {
  lines = what_moved(old_shelter.inputs(), shelter.inputs())
  (old_steps, steps) = (
    model.exposures(old_shelter, model.meetings_of(old_shelter)),
    model.exposures(shelter, model.meetings_of(shelter)),
  )
  var revised = List<Revision>()
  for dog in 0..dog_count {
    (before, after) = (release_text(old_shelter, dog, old_steps), release_text(shelter, dog, steps))
    listed = lines.filter(line => line.starts_with("{dog_name(dog)}: "))
    if before == after {
      expect listed == []
      continue
    }

    (was, now) = (model.release(old_shelter, dog, old_steps), model.release(shelter, dog, steps))
    expect listed == ["{dog_name(dog)}: {before} -> {after}{shift_text(was, now)}"]

    body = lines_under(lines, listed[0])
    chain = body.filter(line => line.starts_with("  ")).map(line => "{line.trim()}")
    if now is none { expect chain == [] } else { expect follow_chain(shelter, chain) == (dog, now) }
    reasons = body.filter(line => not line.starts_with("  "))
    revised.push(Revision { dog, was, now, reasons })
  }

  count = match revised.size {
    0 => "No release date has moved"
    1 => "1 dog has been revised"
    else => "{revised.size} dogs have been revised"
  }

  expect lines[0] == "{count} since the report of {day_text(old_shelter.today)}."
  revised
}

fn shift_text(was: Int?, now: Int?) -> Text {
  (some(before), some(after)) = (was, now) else return ""
  days = (after - before).abs().with_noun("day", "days")
  if after > before { " ({days} later)" } else if after < before { " ({days} earlier)" } else { "" }
}

fn test_text(swab: Swab) -> Text {
  "{dog_name(swab.dog)}'s positive test of {day_text(swab.day)}"
}

test "whatever changes, just the dogs that moved are shown, each with a reason" (seeds: [u64; 2]) {
  expect revisions(each_shelter(seeds[0]), each_shelter(seeds[1]))
    .all(revision => not revision.reasons.is_empty())
}

test "a result that's corrected is blamed on the new row if a date is later, or else the old one" (
  seed: u64,
  swab: Swab,
) {
  old_shelter = each_shelter(seed)
  withdrawn = old_shelter.swabs[0]
  shelter = Shelter { ..old_shelter, swabs: old_shelter.swabs[1..] + [swab] }
  for revision in revisions(old_shelter, shelter) {
    expect revision.reasons == [
      if (revision.now else -1) > (revision.was else -1) {
        "Because of {test_text(swab)}, which is new."
      } else {
        "Because {test_text(withdrawn)} was withdrawn."
      },
    ]
  }

  var news = List<Text>()
  if not old_shelter.swabs.has(swab) { news.push("New: {test_text(swab)}.") }
  if not shelter.swabs.has(withdrawn) { news.push("Withdrawn: {test_text(withdrawn)}.") }
  expect what_moved(old_shelter.inputs(), shelter.inputs())
      .filter(line => line.starts_with("New: ") or line.starts_with("Withdrawn: "))
    == news
}

fn row_text(safeguard: Safeguard) -> Text {
  "{dog_name(safeguard.dog)}'s {safeguard_text(safeguard)}"
}

test "a vaccination or titer only brings dates forward, and is named for each" (seed: u64) {
  full = with_safeguards(draw_shelter(seed, percent_wrong: each(0, 15)), seed)
  for at, safeguard in full.safeguards {
    var short = copy full
    _ = short.safeguards.remove(at)
    if short.dogs() != full.dogs() { continue }  // That's a hold, which src/changes.tests covers.

    for revision in revisions(short, full) {
      expect (revision.now else -1) < (revision.was else -1)
      expect revision.reasons == ["Because of {row_text(safeguard)}, which is new."]
    }

    for revision in revisions(full, short) {
      expect revision.reasons == ["Because {row_text(safeguard)} was withdrawn."]
    }
  }
}

test "however the results change, a row is only called new or withdrawn if it is" (
  seeds: [u64; 2],
) {
  old_shelter = with_safeguards(draw_shelter(seeds[0], percent_wrong: 0), seeds[0])
  other = with_safeguards(draw_shelter(seeds[1], percent_wrong: 0), seeds[1])
  shelter = Shelter {
    ..old_shelter,
    swabs: old_shelter.swabs[each(0, 1)..] + other.swabs[1..],
    safeguards: old_shelter.safeguards[..old_shelter.safeguards.size / 2] + other.safeguards[1..],
  }

  (was, now) = (rows_of(old_shelter), rows_of(shelter))
  allowed = now.difference(was).map(row => "Because of {row}, which is new.")
    + was.difference(now).map(row => "Because {row} was withdrawn.")
  for revision in revisions(old_shelter, shelter).filter(each => each.was != each.now) {
    expect not revision.reasons.is_empty() and revision.reasons.all(reason => allowed.has(reason))
    expect Set.of(revision.reasons).size == revision.reasons.size
  }
}

fn rows_of(shelter: Shelter) -> Set<Text> {
  Set.of(shelter.swabs.map(test_text) + shelter.safeguards.map(row_text))
}

fn Entry.described(self) -> Text {
  "{dog_name(@dog)} from {spot_name(@from)} to {spot_name(@to)} on {@date()}"
}

test "a move that's added or removed is named for every dog that it frees or keeps" (seed: u64) {
  full = each_shelter(seed)
  if full.entries.is_empty() { return }
  var rng = random.new(seed), short = copy full
  entry = short.entries.remove(rng.below(full.entries.size))

  for revision in revisions(full, short) {
    expect revision.reasons == ["A move was removed: {entry.described()}."]
  }

  for revision in revisions(short, full) {
    expect revision.reasons == ["A move was added: {entry.described()}."]
  }
}

test "moves that trade places are named for every dog that this frees or keeps" (seed: u64) {
  old_shelter = each_shelter(seed)
  for i in 1..old_shelter.entries.size {
    var shelter = copy old_shelter
    shelter.entries.swap(i - 1, i)
    (dog, day) = (dog_name(shelter.entries[i].dog), day_text(shelter.entries[i].day))
    for revision in revisions(old_shelter, shelter) {
      expect revision.reasons == ["{dog}'s moves of {day} were put in another order."]
    }
  }
}

test "moves that trade places are named, whatever else is added to their day or removed" (
  seed: u64,
) {
  short = draw_shelter(seed, percent_wrong: 0, percent_untimed: 100)
  for i in 1..short.entries.size {
    (one, other) = (short.entries[i - 1], short.entries[i])
    if one == other or (one.dog, one.day) != (other.dog, other.day) { continue }

    var full = copy short
    full.entries.swap(i - 1, i)
    full.entries.push(Entry { ..one, to: none })
    reason = "{dog_name(one.dog)}'s moves of {day_text(one.day)} were put in another order."
    for revised in [revisions(short, full), revisions(full, short)] {
      expect revised.any(revision => revision.dog == one.dog and revision.reasons.has(reason))
    }
  }
}

test "a later report blames a lasting doubt only until the log is corrected" (seed: u64) {
  reason = "A housing history has stayed in doubt for longer."
  var old_shelter = each_shelter(seed)
  old_shelter.swabs.push(Swab { dog: 0, day: last_logged_day })
  for to in [Spot.pen_a, Spot.pen_b] {
    old_shelter.entries.push(Entry {
      dog: 0,
      day: last_logged_day,
      hour: :noon,
      from: Spot.yard,
      to,
    })
  }

  var shelter = Shelter { ..old_shelter, today: old_shelter.today + 2 }
  for revision in revisions(old_shelter, shelter) { expect revision.reasons == [reason] }

  shelter.entries.retain(entry => not model.is_flagged(old_shelter, entry.dog))
  for revision in revisions(old_shelter, shelter) {
    expect revision.reasons.filter(each => not each.starts_with("A move was removed")) == []
  }
}

test "a new positive brings no date forward, and is named for every date that it moves" (
  entries: List<Entry>,
  swabs: List<Swab>,
  swab: Swab,
  illness: Illness,
) {
  old_facts = Shelter { entries, swabs, illness }.facts()
  facts = Shelter { entries, swabs: [swab] + swabs, illness }.facts()
  (before, after) = (Assessment(old_facts), Assessment(facts))
  moved = changes.compare(old_facts, facts, after)
  reason = "Because of {test_text(swab)}, which is new."

  for dog, name in after.names {
    was = before.find(name).map(old_dog => before.outcome(old_dog))?.release
    now = after.outcome(dog).release
    if was is some(old_day) { expect now is some(new_day) and new_day >= old_day }

    reasons =
      moved.dogs.filter(change => change.dog == name.text).flat_map(change => change.reasons)
    expect reasons == if was == now { List<Text>() } else { [reason] }
  }
}

test "any two sets of files give a report, with a reason for each change" (
  entries: [List<Entry>; 2],
  swabs: [List<Swab>; 2],
  illnesses: [Illness; 2],
) {
  both = [0, 1].map(i => {
    Shelter { entries: entries[i], swabs: swabs[i], illness: illnesses[i] }.facts()
  })

  (old_facts, facts) = (both[0], both[1])
  found = Assessment(facts)
  moved = changes.compare(old_facts, facts, found)
  text = report.render(found, moved)
  for change in moved.dogs {
    expect not change.reasons.is_empty() and change.reasons.all(reason => text.contains(reason))
  }

  for dog, name in found.names {
    expect text.contains("\n{name.text}: HOLD") == found.is_flagged(dog)
  }
}
