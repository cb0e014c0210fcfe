// Draws small fleets at random, as lines of records and as the model's days and logs.

import random
import ./model {
  Day, Log, Reading, World, aircraft, all_ratings, are_alike, date, disks, last_day, models,
  serials,
}

pub fn any_rating(edit rng: random.Rng) -> Str {
  if rng.below(25) == 0 { "max" } else { ["low", "high"][rng.below(2)] }
}

fn any_model(edit rng: random.Rng, is_suitable: fn(Str) -> Bool) -> Text {
  suitable = models.filter(is_suitable)
  suitable[rng.below(suitable.size)]
}

pub fn random_world(edit rng: random.Rng) -> World {
  var world = World {}, today = Day {}
  first_days = serials.map(_ => if rng.below(4) == 0 { rng.below(last_day + 1) } else { 0 })
  for number in 0..=last_day {
    for at, serial in serials {
      if first_days[at] != number { continue }
      today.models[serial] = any_model(edit rng, model => model[0] == serial[0])
      verb = if rng.below(10) == 0 { "acquired" } else { "made" }
      world.lines.push("{date(number)} {serial} {verb} as {today.models[serial]}")
    }

    for at, serial in serials {
      is_new = first_days[at] == number
      if not today.models.has(serial) or rng.below(10) >= (if is_new { 9 } else { 1 }) { continue }
      for change in random_changes(edit rng, edit today, serial, is_new) {
        world.lines.push("{date(number)} {serial} {change}")
      }
    }

    world.days.push(today)
  }

  for at, serial in serials { world.add_logs(edit rng, serial, first_days[at]) }
  rng.shuffle(edit world.lines)
  world
}

fn random_changes(edit rng: random.Rng, edit today: Day, serial: Str, is_new: Bool) -> List<Text> {
  var changes: List<Text> = ["overhauled"]
  if serial.starts_with("E") and (if is_new { rng.below(10) > 0 } else { rng.below(2) == 0 }) {
    today.ratings[serial] = any_rating(edit rng)
    changes.push("rated {today.ratings[serial]}")
  }

  if not is_new and rng.below(2) == 0 {
    modified = any_model(edit rng, model => are_alike(model, today.models[serial]))
    today.models[serial] = modified
    changes.push("modified to {modified}")
  }

  if serial.starts_with("A") { return changes }
  if today.inside.swap_remove(serial) is some(outer) { changes.push("removed from {outer}") }
  target = serials[rng.below(if serial.starts_with("E") { 3 } else { 6 })]
  if rng.below(6) > 0 and today.models.has(target) and not today.chain(target).has(serial) {
    today.inside[serial] = target
    changes.push("installed in {target}")
  }

  changes
}

// Most logs are for outermost items and end at each change, but some are missing or careless. On a
// quiet day nothing flies and the logs are more careless, so that an item may have one as well as
// what holds it, or instead.
fn World.add_logs(edit self, edit rng: random.Rng, serial: Str, first_day: Int) {
  var from = first_day
  while from < last_day {
    var until = from + 1
    is_lax = is_quiet(from) and rng.below(4) == 0
    while until < last_day
        and is_quiet(until) == is_quiet(from)
        and rng.below(if is_lax or @days[until] == @days[from] { 2 } else { 15 }) == 0 {
      until += 1
    }

    is_wanted = not @days[from].inside.has(serial) or (is_quiet(from) and rng.below(3) == 0)
    if is_wanted != (rng.below(if is_lax { 4 } else { 200 }) == 0) {
      var counts = List<(Text, Int)>()
      for rating in Set.of(List.filled_by(rng.below(4), _ => any_rating(edit rng))) {
        counts.push((rating, if is_quiet(from) { 0 } else { rng.below(4) * 3 }))
      }

      @add_log(Log { serial, from, until, counts })
      if is_quiet(from) and rng.below(5) == 0 { @add_log(Log { serial, from, until, counts: [] }) }
    }

    from = until
  }
}

fn is_quiet(number: Int) -> Bool { number is 5 | 6 }

fn World.add_log(edit self, log: Log) {
  @logs.push(log)
  @lines.push(log.text())
}

// Its aircraft have readings, and logs that take no notice of changes.
pub fn world_with_readings(edit rng: random.Rng) -> World {
  var world = random_world(edit rng)
  world.lines.retain(line => not line.contains(".."))
  for log in replace(edit world.logs, []) {
    // An installed item's log is likely to clash with a long one of its aircraft.
    is_wanted = not world.days[log.from].inside.has(log.serial) or rng.below(5) == 0
    if is_wanted and not log.serial.starts_with("A") { world.add_log(log) }
  }

  for serial in aircraft { world.fly(edit rng, serial) }
  rng.shuffle(edit world.lines)
  world
}

// Draws an aircraft's true totals for each day, and records some of them. A few readings are wrong.
fn World.fly(edit self, edit rng: random.Rng, serial: Str) {
  first_day = @first_day(serial)
  is_used = @lines.any(line => line.contains("{serial} acquired"))
  var truth = Map<(Int, Text), Int>()
  for rating in all_ratings {
    var total = if is_used { rng.below(3) } else { 0 }
    for number in first_day..=last_day {
      truth[(number, rating)] = total
      if not is_quiet(number) and any_rating(edit rng) == rating { total += rng.below(4) }
    }
  }

  var from = first_day, ratings = all_ratings
  while from < last_day {
    until = min(from + 1 + rng.below(4), last_day)
    rng.shuffle(edit ratings)
    counts = ratings.map(rating => (copy rating, truth[(until, rating)] - truth[(from, rating)]))
    log = Log { serial, from, until, counts }
    if rng.below(3) > 0 { @add_log(log) }
    if not log.has_flights() and rng.below(2) == 0 { @add_log(Log { ..log, until: from + 1 }) }
    from = until
  }

  for _ in 0..rng.below(6) {
    number = first_day + rng.below(last_day + 1 - first_day)
    rng.shuffle(edit ratings)
    var counts = ratings.map(rating => (copy rating, truth[(number, rating)]))
    if rng.below(10) == 0 { counts[0].1 = max(counts[0].1 + rng.below(7) - 3, 0) }
    if counts[2].1 == 0 { counts.truncate(2) }
    reading = Reading { serial, number, counts }
    @lines.push(reading.text())
    @readings.push(reading)
  }
}

// Where an aircraft has no log, what's in it often has one of its own, with any number of flights.
pub fn world_with_patched_logs(edit rng: random.Rng) -> World {
  var world = world_with_readings(edit rng), by_readings = copy world
  by_readings.replay() catch _ { return world }
  by_readings.apply_readings() catch _ { return world }
  for from in 0..last_day {
    today = by_readings.days[from]
    for serial, holder in today.inside {
      is_logged = (world.logs + by_readings.logs).any(log => {
        log.from <= from < log.until and today.chain(serial).has(log.serial)
      })

      is_aboard = today.chain(holder).any(outer => aircraft.has(outer))
      if is_logged or not is_aboard or is_quiet(from) or rng.below(8) == 0 { continue }
      if today.inside.has(holder) and rng.below(8) > 0 { continue }
      world.add_log(Log { serial, from, until: from + 1, counts: [("low", min(rng.below(8), 1))] })
    }
  }

  rng.shuffle(edit world.lines)
  world
}

// Most of its disks are scrapped. Some are taken out for good, and the rest go on moving and
// flying.
pub fn world_with_scrappings(edit rng: random.Rng) -> World {
  var world = if rng.below(4) == 0 { world_with_readings(edit rng) } else { random_world(edit rng) }
  for serial in disks {
    if rng.below(3) == 0 { continue }
    first_day = world.first_day(serial)
    number = first_day + rng.below(last_day + 1 - first_day)
    world.drop_events(serial, "modified overhauled", number + 1)
    if rng.below(3) > 0 {
      world.drop_events(serial, "installed removed", number)
      if world.days.get(number - 1) is some(eve) and eve.inside.get(serial) is some(outer) {
        world.lines.push("{date(number)} {serial} removed from {outer}")
      }
    }

    world.lines.push("{date(number)} {serial} scrapped")
  }

  rng.shuffle(edit world.lines)
  world
}

fn World.drop_events(edit self, serial: Str, verbs: Str, from: Int) {
  @lines.retain(line => {
    words = line.words().list()
    not (words[0] >= date(from) and words[1] == serial and verbs.contains(words[2]))
  })
}

// Adds a record with no regard for the others, so that it's often impossible.
pub fn add_careless_record(edit world: World, edit rng: random.Rng) {
  number = rng.below(last_day)
  serial = if rng.below(20) == 0 { "D9" } else { serials[rng.below(serials.size)] }
  other = if rng.below(20) == 0 { "M9" } else { serials[rng.below(serials.size)] }
  model = if rng.below(10) == 0 { "D-9" } else { models[rng.below(models.size)] }
  change: Text = match rng.below(11) {
    0 => "{["made", "acquired"][rng.below(2)]} as {model}"
    1 | 2 => "installed in {other}"
    3 => "removed from {world.days[number].inside.get(serial) else other}"
    4 => "removed from {other}"
    5 => "modified to {model}"
    6 => "modified to {world.days[number].models.get(serial) else model}"
    7 => "rated {any_rating(edit rng)}"
    8 => "overhauled"
    9 => "scrapped"
    else => {
      counts: List<(Text, Int)> = [("low", rng.below(2)), ("high", rng.below(2))]
      world.add_log(Log { serial, from: number, until: number + 1, counts })
      return
    }
  }

  world.lines.insert(rng.below(world.lines.size + 1), "{date(number)} {serial} {change}")
}
