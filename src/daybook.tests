// Compares the library with a plain model, on random small fleets. The model writes down where
// everything is on each day, counts life in 1/720ths, and uses none of the library's code.

import random
import ./assessment { Assessment, Remaining, assess }
import ./fleet { Fleet }
import ./helpers { day }
import ./notation
import ./period { moment_text }
import ./release { release }

const last_day = 10
const whole_life = 720

// The first letter says what each is: an aircraft, an engine, a module or a disk.
const serials: [Str; 9] = ["A1", "A2", "E1", "E2", "M1", "M2", "D1", "D2", "D3"]
const catalog = """
  model A aircraft
  model E engine
  model M assembly
  model D part low=60 high=36
  model D-B part low=80 high=45 max=16
  """

table cost_of_flight(model: Str, rating: Str) -> Int? {
  "D"   | "low"  => 12
  "D"   | "high" => 20
  "D-B" | "low"  => 9
  "D-B" | "high" => 16
  "D-B" | "max"  => 45
  _     | _      => none
}

type Day { inside: Map<Text, Text>, ratings: Map<Text, Text>, models: Map<Text, Text> }
type Log { serial: Text, from: Int, until: Int, rating: Text, flights: Int }
type World { days: List<Day> = [], logs: List<Log> = [], lines: List<Text> = [] }

// The item, and then each assembly around it.
fn Day.chain(self, serial: Str) -> List<Text> {
  var chain: List<Text> = [serial]
  while @inside.get(chain[chain.size - 1]) is some(outer) { chain.push(outer) }
  chain
}

// The rating that a disk counts if `carrier` is logged at `logged`, or none if it isn't in there.
fn Day.rating_of(self, disk: Str, carrier: Str, logged: Str) -> Text? {
  chain = @chain(disk)
  below = chain[..try chain.find_where(serial => serial == carrier)]
  engine = below.first_where(serial => serial.starts_with("E")) else return logged
  "engine {@ratings.get(engine) else "unrated"}"
}

fn date(number: Int) -> Text { moment_text(day(number)) }

fn any_rating(edit rng: random.Rng) -> Str {
  if rng.below(25) == 0 { "max" } else { ["low", "high"][rng.below(2)] }
}

fn random_world(edit rng: random.Rng) -> World {
  var world = World {}, today = Day { inside: Map(), ratings: Map(), models: Map() }
  for serial in serials {
    today.models[serial] = serial[..1]
    world.lines.push("{date(0)} {serial} made as {serial[..1]}")
  }

  for number in 0..=last_day {
    for serial in serials {
      if rng.below(10) >= (if number == 0 { 9 } else { 1 }) { continue }
      for change in random_changes(edit rng, edit today, serial, number) {
        world.lines.push("{date(number)} {serial} {change}")
      }
    }

    world.days.push(today)
  }

  for serial in serials { world.add_logs(edit rng, serial) }
  rng.shuffle(edit world.lines)
  world
}

fn random_changes(edit rng: random.Rng, edit today: Day, serial: Str, number: Int) -> List<Text> {
  var changes: List<Text> = ["overhauled"]
  if serial.starts_with("A") { return changes }
  if serial.starts_with("E") and (number == 0 or rng.below(2) == 0) {
    today.ratings[serial] = any_rating(edit rng)
    changes.push("rated {today.ratings[serial]}")
  }

  if serial.starts_with("D") and number > 0 and rng.below(2) == 0 {
    today.models[serial] = ["D", "D-B"][rng.below(2)]
    changes.push("modified to {today.models[serial]}")
  }

  if today.inside.swap_remove(serial) is some(outer) { changes.push("removed from {outer}") }
  target = serials[rng.below(if serial.starts_with("E") { 3 } else { 6 })]
  if rng.below(6) > 0 and not today.chain(target).has(serial) {
    today.inside[serial] = target
    changes.push("installed in {target}")
  }

  changes
}

// Most logs are for outermost items and end at each change, but some are missing or careless.
fn World.add_logs(edit self, edit rng: random.Rng, serial: Str) {
  var from = 0
  while from < last_day {
    var until = from + 1
    while until < last_day and rng.below(if @days[until] == @days[from] { 2 } else { 25 }) == 0 {
      until += 1
    }

    if @days[from].inside.has(serial) == (rng.below(150) == 0) {
      log = Log { serial, from, until, rating: any_rating(edit rng), flights: rng.below(4) * 3 }
      @logs.push(log)
      @lines.push("{date(from)}..{date(until)} {serial} flew {log.rating}={log.flights}")
    }

    from = until
  }
}

fn World.has_contradiction(self) -> Bool {
  for number, today in @days {
    for serial in serials {
      chain = today.chain(serial)
      logs = @logs.filter(log => log.from <= number < log.until and chain.has(log.serial))
      if logs.size > 1 and logs.any(log => log.flights > 0) { return true }
    }
  }

  false
}

// The life that a disk has used, and the days that lack evidence.
fn World.history(self, disk: Str, as_of: Int) -> (Int, List<Int>) {
  var used = 0, explained = Set<Int>()
  for log in @logs {
    var states = List<(Text, Text)>()
    for number in log.from..min(log.until, as_of) {
      rating = @days[number].rating_of(disk, log.serial, log.rating) else continue
      states.push((@days[number].models[disk], rating))
      if log.flights == 0 { explained.add(number) }
    }

    if states.size < log.until - log.from or states.any(state => state != states[0]) { continue }
    used += log.flights
      * (cost_of_flight(states[0].0, states[0].1.trim_prefix("engine ")) else continue)
    for number in log.from..log.until { explained.add(number) }
  }

  (used, List.filled_by(as_of, number => number).filter(number => not explained.has(number)))
}

// Checks one assessment against the model, and returns whether it was released.
fn World.check(self, assessment: Assessment, as_of: Int, rating: Str) -> Bool {
  today = @days[as_of]
  disks = serials[6..].filter(disk => today.chain(disk).has(assessment.serial))
  expect assessment.parts.map(part => part.history.serial).sorted().join(" ") == disks.join(" ")

  var left = List<(Int, Text)>(), has_gaps = false
  for part in assessment.parts {
    disk = part.history.serial
    (used, unexplained) = @history(disk, as_of)
    common = used.gcd(whole_life)
    expect "{part.history.life}" == "{used / common}/{whole_life / common}"
    expect unexplained
      == part.history.gaps.flat_map(gap => days_in(gap.period.from, gap.period.until))

    own_rating = today.rating_of(disk, assessment.serial, rating) else panic("it's in there")
    cost = cost_of_flight(today.models[disk], own_rating.trim_prefix("engine "))
    left.push((cost.map(each => max(whole_life - used, 0) / each) else -1, disk))
    has_gaps = has_gaps or not unexplained.is_empty()
  }

  is_released = release(assessment, rating) is :released(_)
  expect is_released == (not disks.is_empty() and not has_gaps and left.all(each => each.0 >= 1))
  if left.sorted().first() is some((flights, disk)) {
    remaining: Remaining = if flights < 0 {
      :no_limit
    } else if has_gaps {
      :at_most(flights)
    } else {
      :exactly(flights)
    }

    expect assessment.outlook(rating) is some(outlook)
      and outlook.limited_by == disk
      and outlook.remaining == remaining
  }

  is_released
}

fn days_in(from: Moment, until: Moment) -> List<Int> {
  List.filled_by((until - from) / 24h, later => (from - day(0)) / 24h + later)
}

// Returns how each question ended.
fn compare(seed: u64) -> List<Text> {
  var rng = random.new(seed)
  world = random_world(edit rng)
  records = notation.parse("{catalog}\n{world.lines.join("\n")}")
  fleet = Fleet.new(records) catch refusal {
    expect refusal.fault is :overlapping_logs(_, _) and world.has_contradiction()
    return ["refused"]
  }

  expect not world.has_contradiction()
  var outcomes = List<Text>()
  for as_of in [rng.below(last_day), last_day] {
    for _, assessment in assess(fleet, day(as_of)) {
      is_released = world.check(assessment, as_of, any_rating(edit rng))
      outcomes.push(if is_released { "released" } else { "blocked" })
    }
  }

  outcomes
}

test "agrees with a day-by-day model" (seed: u64) { _ = compare(seed) }

test "the random fleets reach every outcome" {
  var counts = Map<Text, Int>()
  for seed in 0..200 {
    for outcome in compare(u64(seed)) { counts.increment(outcome) }
  }

  expect ["refused", "released", "blocked"].all(outcome => (counts.get(outcome) else 0) >= 20)
}
