// Compares the library with a plain model, on random small fleets. The model writes down where
// everything is on each day, counts life in 1/720ths, and uses none of the library's code.

import random
import ./assessment { Assessment, Remaining, assess }
import ./fleet { Fleet }
import ./helpers { day, days }
import ./history { History }
import ./life { Life }
import ./notation
import ./period { Period, moment_text }
import ./records { Fault, Refusal }
import ./release { Problem, release }
import ./report { blocked_report, fleet_report, history_report, statement_report }

const last_day = 10
const whole_life = 720

// The first letter of a serial or a model is its kind: an aircraft, an engine, a module or a disk.
const serials: [Str; 9] = ["A1", "A2", "E1", "E2", "M1", "M2", "D1", "D2", "D3"]
const models: [Str; 9] = ["A", "A-L", "E", "E-L", "E-B", "M", "M-L", "D", "D-B"]
const aircraft: [Str; 2] = ["A1", "A2"]
const disks: [Str; 3] = ["D1", "D2", "D3"]
const all_ratings: [Str; 3] = ["high", "low", "max"]
const catalog = """
  model A aircraft
  model A-L aircraft low=90 high=72
  model E engine
  model E-L engine low=120 high=48
  model E-B engine low=144 high=40 max=30
  model M assembly
  model M-L assembly low=180 high=24
  model D part low=60 high=36
  model D-B part low=80 high=45 max=16
  """

table cost_of_flight(model: Str, rating: Str) -> Int? {
  "A-L" | "low"  => 8
  "A-L" | "high" => 10
  "E-L" | "low"  => 6
  "E-L" | "high" => 15
  "E-B" | "low"  => 5
  "E-B" | "high" => 18
  "E-B" | "max"  => 24
  "M-L" | "low"  => 4
  "M-L" | "high" => 30
  "D"   | "low"  => 12
  "D"   | "high" => 20
  "D-B" | "low"  => 9
  "D-B" | "high" => 16
  "D-B" | "max"  => 45
  _     | _      => none
}

fn has_limits(model: Str) -> Bool { cost_of_flight(model, "low") is not none }

// Whether the model has a lower limit at this rating than at its engine's.
fn costs_more(model: Str, rating: Str, engine_rating: Str) -> Bool {
  cost_of_flight(model, rating) is some(cost)
    and cost_of_flight(model, engine_rating) is some(usual)
    and cost > usual
}

fn are_alike(model: Str, other: Str) -> Bool {
  model[0] == other[0] and has_limits(model) == has_limits(other)
}

// An item exists once it has a model.
type Day {
  models: Map<Text, Text> = Map(),
  acquired: Set<Text> = Set(),
  inside: Map<Text, Text> = Map(),
  ratings: Map<Text, Text> = Map(),
  scrapped: Set<Text> = Set(),
}

type Log {
  serial: Text,
  from: Int,
  until: Int,
  counts: List<(Text, Int)>,
  origin: Text? = none,  // the line that a piece or a worked-out log comes from
  is_worked_out: Bool = false,
}

type Reading { serial: Text, number: Int, counts: List<(Text, Int)> }

type World {
  days: List<Day> = [],
  logs: List<Log> = [],
  readings: List<Reading> = [],
  lines: List<Text> = [],
}

fn Log.has_flights(self) -> Bool { @counts.sum(((_, flights)) => flights) > 0 }

// The item, and then each assembly around it.
fn Day.chain(self, serial: Str) -> List<Text> {
  var chain: List<Text> = [serial]
  while @inside.get(chain[chain.size - 1]) is some(outer) { chain.push(outer) }
  chain
}

// The rating that a part counts for `carrier`'s flights, which may be "logged" or "unrated". It's
// none if the part isn't in there.
fn Day.rating_of(self, part: Str, carrier: Str) -> Text? {
  if not @models.has(part) { return none }
  chain = @chain(part)
  below = chain[..try chain.find_where(serial => serial == carrier)]
  engine = below.first_where(serial => serial.starts_with("E")) else return "logged"
  @ratings.get(engine) else "unrated"
}

// The life-limited items that are in this one, or are this one.
fn Day.parts_in(self, holder: Str) -> List<Str> {
  serials.sorted().filter(part => {
    @rating_of(part, holder) is not none and has_limits(@models[part])
  })
}

fn date(number: Int) -> Text { moment_text(day(number)) }

fn any_rating(edit rng: random.Rng) -> Str {
  if rng.below(25) == 0 { "max" } else { ["low", "high"][rng.below(2)] }
}

fn any_model(edit rng: random.Rng, is_suitable: fn(Str) -> Bool) -> Text {
  suitable = models.filter(is_suitable)
  suitable[rng.below(suitable.size)]
}

fn random_world(edit rng: random.Rng) -> World {
  var world = World {}, today = Day {}
  first_days = serials.map(_ => if rng.below(4) == 0 { rng.below(last_day + 1) } else { 0 })
  for number in 0..=last_day {
    for at, serial in serials {
      if first_days[at] != number { continue }
      today.models[serial] = any_model(edit rng, model => model[0] == serial[0])
      verb = if rng.below(10) == 0 { "acquired" } else { "made" }
      world.lines.push("{date(number)} {serial} {verb} as {today.models[serial]}")
    }

    for at, serial in serials {
      is_new = first_days[at] == number
      if not today.models.has(serial) or rng.below(10) >= (if is_new { 9 } else { 1 }) { continue }
      for change in random_changes(edit rng, edit today, serial, is_new) {
        world.lines.push("{date(number)} {serial} {change}")
      }
    }

    world.days.push(today)
  }

  for at, serial in serials { world.add_logs(edit rng, serial, first_days[at]) }
  rng.shuffle(edit world.lines)
  world
}

fn random_changes(edit rng: random.Rng, edit today: Day, serial: Str, is_new: Bool) -> List<Text> {
  var changes: List<Text> = ["overhauled"]
  if serial.starts_with("E") and (if is_new { rng.below(10) > 0 } else { rng.below(2) == 0 }) {
    today.ratings[serial] = any_rating(edit rng)
    changes.push("rated {today.ratings[serial]}")
  }

  if not is_new and rng.below(2) == 0 {
    modified = any_model(edit rng, model => are_alike(model, today.models[serial]))
    today.models[serial] = modified
    changes.push("modified to {modified}")
  }

  if serial.starts_with("A") { return changes }
  if today.inside.swap_remove(serial) is some(outer) { changes.push("removed from {outer}") }
  target = serials[rng.below(if serial.starts_with("E") { 3 } else { 6 })]
  if rng.below(6) > 0 and today.models.has(target) and not today.chain(target).has(serial) {
    today.inside[serial] = target
    changes.push("installed in {target}")
  }

  changes
}

// Most logs are for outermost items and end at each change, but some are missing or careless. On a
// quiet day nothing flies and the logs are more careless, so that an item may have one as well as
// what holds it, or instead.
fn World.add_logs(edit self, edit rng: random.Rng, serial: Str, first_day: Int) {
  var from = first_day
  while from < last_day {
    var until = from + 1
    is_lax = is_quiet(from) and rng.below(4) == 0
    while until < last_day
        and is_quiet(until) == is_quiet(from)
        and rng.below(if is_lax or @days[until] == @days[from] { 2 } else { 15 }) == 0 {
      until += 1
    }

    is_wanted = not @days[from].inside.has(serial) or (is_quiet(from) and rng.below(3) == 0)
    if is_wanted != (rng.below(if is_lax { 4 } else { 200 }) == 0) {
      var counts = List<(Text, Int)>()
      for rating in Set.of(List.filled_by(rng.below(4), _ => any_rating(edit rng))) {
        counts.push((rating, if is_quiet(from) { 0 } else { rng.below(4) * 3 }))
      }

      @add_log(Log { serial, from, until, counts })
      if is_quiet(from) and rng.below(5) == 0 { @add_log(Log { serial, from, until, counts: [] }) }
    }

    from = until
  }
}

fn is_quiet(number: Int) -> Bool { number is 5 | 6 }

fn World.add_log(edit self, log: Log) {
  @logs.push(log)
  @lines.push(log.text())
}

fn Log.text(self) -> Text {
  verb = if @counts.is_empty() { "stored" } else { "flew" }
  "{date(@from)}..{date(@until)} {@serial} {verb} {counts_text(@counts)}"
}

fn Reading.text(self) -> Text { "{date(@number)} {@serial} had flown {counts_text(@counts)}" }

fn counts_text(counts: [(Text, Int)]) -> Text {
  counts.map(((rating, flights)) => "{rating}={flights}").join(" ")
}

fn flights_at(counts: [(Text, Int)], rating: Str) -> Int {
  counts.sum(((each, flights)) => if each == rating { flights } else { 0 })
}

// Its aircraft have readings, and logs that take no notice of changes.
fn world_with_readings(edit rng: random.Rng) -> World {
  var world = random_world(edit rng)
  world.lines.retain(line => not line.contains(".."))
  for log in replace(edit world.logs, []) {
    // An installed item's log is likely to clash with a long one of its aircraft.
    is_wanted = not world.days[log.from].inside.has(log.serial) or rng.below(5) == 0
    if is_wanted and not log.serial.starts_with("A") { world.add_log(log) }
  }

  for serial in aircraft { world.fly(edit rng, serial) }
  rng.shuffle(edit world.lines)
  world
}

// Draws an aircraft's true totals for each day, and records some of them. A few readings are wrong.
fn World.fly(edit self, edit rng: random.Rng, serial: Str) {
  first_day = @first_day(serial)
  is_used = @lines.any(line => line.contains("{serial} acquired"))
  var truth = Map<(Int, Text), Int>()
  for rating in all_ratings {
    var total = if is_used { rng.below(3) } else { 0 }
    for number in first_day..=last_day {
      truth[(number, rating)] = total
      if not is_quiet(number) and any_rating(edit rng) == rating { total += rng.below(4) }
    }
  }

  var from = first_day, ratings = all_ratings
  while from < last_day {
    until = min(from + 1 + rng.below(4), last_day)
    rng.shuffle(edit ratings)
    counts = ratings.map(rating => (copy rating, truth[(until, rating)] - truth[(from, rating)]))
    log = Log { serial, from, until, counts }
    if rng.below(3) > 0 { @add_log(log) }
    if not log.has_flights() and rng.below(2) == 0 { @add_log(Log { ..log, until: from + 1 }) }
    from = until
  }

  for _ in 0..rng.below(6) {
    number = first_day + rng.below(last_day + 1 - first_day)
    rng.shuffle(edit ratings)
    var counts = ratings.map(rating => (copy rating, truth[(number, rating)]))
    if rng.below(10) == 0 { counts[0].1 = max(counts[0].1 + rng.below(7) - 3, 0) }
    if counts[2].1 == 0 { counts.truncate(2) }
    reading = Reading { serial, number, counts }
    @lines.push(reading.text())
    @readings.push(reading)
  }
}

// Where an aircraft has no log, what's in it often has one of its own, with any number of flights.
fn world_with_patched_logs(edit rng: random.Rng) -> World {
  var world = world_with_readings(edit rng), settled = copy world
  settled.replay() catch _ { return world }
  settled.apply_readings() catch _ { return world }
  for from in 0..last_day {
    today = settled.days[from]
    for serial, holder in today.inside {
      is_logged = (world.logs + settled.logs).any(log => {
        log.from <= from < log.until and today.chain(serial).has(log.serial)
      })

      is_aboard = today.chain(holder).any(outer => aircraft.has(outer))
      if is_logged or not is_aboard or is_quiet(from) or rng.below(8) == 0 { continue }
      if today.inside.has(holder) and rng.below(8) > 0 { continue }
      world.add_log(Log { serial, from, until: from + 1, counts: [("low", min(rng.below(8), 1))] })
    }
  }

  rng.shuffle(edit world.lines)
  world
}

// Most of its disks are scrapped. Some are taken out for good, and the rest go on moving and
// flying.
fn world_with_scrappings(edit rng: random.Rng) -> World {
  var world = if rng.below(4) == 0 { world_with_readings(edit rng) } else { random_world(edit rng) }
  for serial in disks {
    if rng.below(3) == 0 { continue }
    first_day = world.first_day(serial)
    number = first_day + rng.below(last_day + 1 - first_day)
    world.drop_events(serial, "modified overhauled", number + 1)
    if rng.below(3) > 0 {
      world.drop_events(serial, "installed removed", number)
      if world.days.get(number - 1) is some(eve) and eve.inside.get(serial) is some(outer) {
        world.lines.push("{date(number)} {serial} removed from {outer}")
      }
    }

    world.lines.push("{date(number)} {serial} scrapped")
  }

  rng.shuffle(edit world.lines)
  world
}

fn World.drop_events(edit self, serial: Str, verbs: Str, from: Int) {
  @lines.retain(line => {
    words = line.words().list()
    not (words[0] >= date(from) and words[1] == serial and verbs.contains(words[2]))
  })
}

fn World.first_day(self, serial: Str) -> Int {
  @days.find_where(each => each.models.has(serial)) else panic("it's made in time")
}

// Adds a record with no regard for the others, so that it's often impossible.
fn World.add_careless_record(edit self, edit rng: random.Rng) {
  number = rng.below(last_day)
  serial = if rng.below(20) == 0 { "D9" } else { serials[rng.below(serials.size)] }
  other = if rng.below(20) == 0 { "M9" } else { serials[rng.below(serials.size)] }
  model = if rng.below(10) == 0 { "D-9" } else { models[rng.below(models.size)] }
  change: Text = match rng.below(11) {
    0 => "{["made", "acquired"][rng.below(2)]} as {model}"
    1 | 2 => "installed in {other}"
    3 => "removed from {@days[number].inside.get(serial) else other}"
    4 => "removed from {other}"
    5 => "modified to {model}"
    6 => "modified to {@days[number].models.get(serial) else model}"
    7 => "rated {any_rating(edit rng)}"
    8 => "overhauled"
    9 => "scrapped"
    else => {
      counts: List<(Text, Int)> = [("low", rng.below(2)), ("high", rng.below(2))]
      @add_log(Log { serial, from: number, until: number + 1, counts })
      return
    }
  }

  @lines.insert(rng.below(@lines.size + 1), "{date(number)} {serial} {change}")
}

// Works the days out again from the lines alone, and fails at the first event that's impossible.
fn World.replay(edit self) fails Refusal {
  var today = Day {}
  for number in 0..=last_day {
    var changed = Set<Text>()
    prefix = "{date(number)} "
    for verbs in [
      "made acquired",
      "removed",
      "modified rated overhauled",
      "installed",
      "scrapped",
    ] {
      for index, line in @lines {
        words = (line.strip_prefix(prefix) else continue).words().list()
        if not verbs.contains(words[1]) { continue }
        today.apply(words[0], words[1], words[words.size - 1], edit changed) catch fault {
          fail Refusal { line: index + 1, fault }
        }
      }
    }

    @days[number] = today
  }
}

// `changed` has what has been given a model or a rating today.
fn Day.apply(edit self, serial: Str, verb: Str, name: Str, edit changed: Set<Text>) fails Fault {
  is_new = verb is "made" | "acquired"
  if is_new and @models.has(serial) { fail :repeated_serial(serial) }
  if (is_new or verb == "modified") and not models.has(name) { fail :unknown_model(name) }
  if verb == "installed" {
    if not @models.has(name) { fail :unknown_serial(name) }
    if @models[name].starts_with("D") { fail :holds_nothing(name) }
    if @chain(name).has(serial) { fail :inside_itself(serial) }
  }

  if not is_new and not @models.has(serial) { fail :unknown_serial(serial) }
  if verb is "scrapped" | "modified" | "overhauled" and @scrapped.has(serial) {
    fail :already_scrapped(serial)
  }

  match verb {
    "made" | "acquired" | "modified" => {
      if not is_new and not are_alike(name, @models[serial]) { fail :unlike_model(serial, name) }
      if changed.has("model {serial}") { fail :two_changes_at_once(serial) }
      changed.add("model {serial}")
      @models[serial] = name
      if verb == "acquired" { @acquired.add(serial) }
    }
    "rated" => {
      if not @models[serial].starts_with("E") { fail :not_an_engine(serial) }
      if changed.has("rating {serial}") { fail :two_changes_at_once(serial) }
      changed.add("rating {serial}")
      @ratings[serial] = name
    }
    "installed" => {
      if @models[serial].starts_with("A") { fail :installed_aircraft(serial) }
      if @inside.get(serial) is some(outer) { fail :already_installed(serial, outer) }
      @inside[serial] = name
    }
    "removed" => if @inside.swap_remove(serial) != name { fail :not_installed(serial, name) }
    "scrapped" => {
      if not @models[serial].starts_with("D") { fail :not_a_part(serial) }
      @scrapped.add(serial)
    }
    else => {}
  }
}

// Fails at the earliest reading that can't be true, or else splits and fills in the logs.
fn World.apply_readings(edit self) fails Refusal {
  @readings = @readings.sorted_by(reading => (reading.number, @line_of(reading)))
  for at, reading in @readings {
    for rating in all_ratings {
      if not @could_fly(reading.serial, rating, @readings[..at + 1]) {
        fail Refusal { line: @line_of(reading), fault: :impossible_reading(reading.serial, rating) }
      }
    }
  }

  for serial in aircraft {
    readings = @readings.filter(reading => reading.serial == serial)
    known = @known_totals(serial, readings)
    worked_out = @worked_out_logs(serial, readings, known)
    @logs = @logs.flat_map(log => log.pieces(serial, readings, known)) + worked_out
  }
}

fn World.line_of(self, reading: Reading) -> Int {
  1 + (@lines.find(reading.text()) else panic("it was written down"))
}

// Raises each day's total from 0 as far as the records force it, and then sees if they're all true.
fn World.could_fly(self, serial: Str, rating: Str, all_readings: [Reading]) -> Bool {
  logs = @logs.filter(log => log.serial == serial)
  readings = all_readings.filter(reading => reading.serial == serial)
  var totals = List.filled(last_day + 1, 0), before = List<Int>()
  for reading in readings { totals[reading.number] = flights_at(reading.counts, rating) }
  while totals != before {
    before = totals
    for number in 0..last_day { totals[number + 1] = max(totals[number + 1], totals[number]) }
    for log in logs {
      flights = flights_at(log.counts, rating)
      totals[log.from] = max(totals[log.from], totals[log.until] - flights)
      totals[log.until] = totals[log.from] + flights
    }
  }

  readings.all(reading => totals[reading.number] == flights_at(reading.counts, rating))
    and (@days[last_day].acquired.has(serial) or totals[@first_day(serial)] == 0)
}

// An aircraft's totals, on the days when they're known.
type Known = Map<Int, List<(Text, Int)>>

fn World.known_totals(self, serial: Str, readings: [Reading]) -> Known {
  var known = Known()
  if not @days[last_day].acquired.has(serial) { known[@first_day(serial)] = [] }
  for reading in readings { known[reading.number] = reading.counts }
  for _ in 0..last_day {
    for log in @logs.filter(each => each.serial == serial) {
      spread(edit known, log.from, log.until, log.counts)
      if log.has_flights() { continue }
      for number in log.from..log.until { spread(edit known, number, log.until, []) }
    }
  }

  known
}

// With these flights between two days, the totals on either give those on the other.
fn spread(edit known: Known, earlier: Int, later: Int, counts: [(Text, Int)]) {
  for (source, target, sign) in [(earlier, later, 1), (later, earlier, -1)] {
    totals = known.get(source) else continue
    known[target] = all_ratings.map(rating => {
      (copy rating, flights_at(totals, rating) + sign * flights_at(counts, rating))
    })
  }
}

// The difference of two known totals, with its ratings in the order of `like`.
fn difference(known: Known, from: Int, until: Int, like: [(Text, Int)]) -> List<(Text, Int)> {
  like.map(((rating, _)) => {
    (rating, flights_at(known[until], rating) - flights_at(known[from], rating))
  })
}

fn Log.pieces(self, serial: Str, readings: [Reading], known: Known) -> List<Log> {
  if @serial != serial or not known.has(@from) { return [self] }
  var pieces = List<Log>(), from = @from
  for until in @from + 1..=@until {
    if until < @until and not readings.any(reading => reading.number == until) { continue }
    counts = difference(known, from, until, @counts)
    pieces.push(Log { serial, from, until, counts, origin: @text() })
    from = until
  }

  pieces
}

fn World.worked_out_logs(self, serial: Str, readings: [Reading], known: Known) -> List<Log> {
  var logs = List<Log>()
  numbers = known.keys().sorted()
  for at, from in numbers {
    until = numbers.get(at + 1) else break
    if @logs.any(log => log.serial == serial and log.from < until and from < log.until) { continue }
    next = readings.first_where(each => each.number >= until) else panic("nothing else gives it")
    counts = difference(known, from, until, next.counts)
    logs.push(Log { serial, from, until, counts, origin: next.text(), is_worked_out: true })
  }

  logs
}

// Each refusal that the logs deserve. The library may give any one of them.
fn World.faults_in_logs(self) -> List<Refusal> {
  var refusals = List<Refusal>()
  for at, log in @logs {
    if not @days[log.from].models.has(log.serial) {
      for line in @lines_of(log) {
        refusals.push(Refusal { line, fault: :unknown_serial(log.serial) })
      }
    }

    for other_at, other in @logs {
      if at == other_at or not @contradicts(log, other) { continue }
      for line in @lines_of(log) {
        for other_line in @lines_of(other) {
          refusals.push(Refusal { line, fault: :overlapping_logs(log.serial, other_line) })
        }
      }
    }
  }

  if refusals.is_empty() { @logs_under_readings() } else { refusals }
}

// The lowest line that gives an item flights on a day that its aircraft's readings account for.
fn World.logs_under_readings(self) -> List<Refusal> {
  var refusals = List<Refusal>()
  for log in @logs.filter(each => each.has_flights()) {
    for number in log.from..log.until {
      for outer in @days[number].chain(log.serial)[1..] {
        read_on = @readings.filter(each => each.serial == outer).map(each => each.number)
        has_begun = not @days[number].acquired.has(outer) or read_on.any(each => each <= number)
        if has_begun and read_on.any(each => number < each) {
          fault: Fault = :covered_by_readings(log.serial, outer)
          refusals.push(Refusal { line: @lines_of(log)[0], fault })
        }
      }
    }
  }

  refusals.filter(refusal => refusals.all(other => refusal.line <= other.line))
}

fn World.has_sound_logbooks(self) -> Bool {
  for at, log in @logs {
    if not @days[log.from].models.has(log.serial)
        or @logs[..at].any(other => other.serial == log.serial and @contradicts(log, other)) {
      return false
    }
  }

  true
}

fn World.contradicts(self, log: Log, outer: Log) -> Bool {
  for number in max(log.from, outer.from)..min(log.until, outer.until) {
    if @days[number].chain(log.serial).has(outer.serial) {
      return log.has_flights() or outer.has_flights()
    }
  }

  false
}

// Two logs can be the same, word for word.
fn World.lines_of(self, log: Log) -> List<Int> {
  text = log.origin else log.text()
  List.filled_by(@lines.size, index => index + 1).filter(line => @lines[line - 1] == text)
}

// Returns the library's fleet or its refusal, after checking that the model agrees.
fn World.load(edit self) -> Fleet fails Refusal {
  deserved: List<Refusal> = {
    @replay()

    // Readings can only be compared with logs that each item could have by itself.
    if not @readings.is_empty() and @has_sound_logbooks() { @apply_readings() }
    @faults_in_logs()
  } catch refusal {
    [refusal]
  }

  records = notation.parse("{@lines.join("\n")}\n{catalog}") catch e { panic("{e}") }
  fleet = Fleet.new(records) catch refusal {
    expect deserved.has(refusal)
    fail refusal
  }

  expect deserved.is_empty()
  fleet
}

// The life that a part has used, the logs that account for each day, and each day that's a gap.
type Trace { used: Int = 0, accounted: Set<(Int, Text)> = Set(), gaps: List<(Int, Text)> = [] }
type Doubt { reason: Text }

fn World.trace_of(self, part: Str, as_of: Int) -> Trace {
  var found = Trace {}, logged = Set<Int>()
  for log in @logs {
    aboard = List.filled_by(as_of, number => number).filter(number => {
      log.from <= number < log.until
        and @days[number].rating_of(part, log.serial) is not none
        and (log.has_flights() or not @days[number].inside.has(log.serial))
        and (log.has_flights() or not @days[number].scrapped.has(part))
    })

    logged.extend(aboard)
    cost = @cost_of(log, part, aboard, as_of) catch doubt {
      found.gaps.append(aboard.map(number => (number, marked(doubt.reason, log.is_worked_out))))
      continue
    }

    found.used += cost
    for number in aboard {
      label = marked("{log.serial} {@days[number].models[part]}", log.is_worked_out)
      found.accounted.add((number, label))
    }
  }

  for number in 0..as_of {
    if @days[number].scrapped.has(part) { break }
    if @days[number].models.has(part) and not logged.has(number) {
      found.gaps.push((number, "no_log"))
    }
  }

  found
}

fn marked(label: Str, is_worked_out: Bool) -> Text {
  if is_worked_out { "{label} by readings" } else { label }
}

// `aboard` has the days on which the log is evidence for the part.
fn World.cost_of(self, log: Log, part: Str, aboard: [Int], as_of: Int) -> Int fails Doubt {
  if aboard.is_empty() or not log.has_flights() { return 0 }
  line = @lines_of(log)[0]
  if log.until > as_of { fail Doubt { reason: "unfinished_log({line})" } }

  states = aboard.map(number => {
    (@days[number].models[part], @days[number].rating_of(part, log.serial) else "")
  })

  if aboard.size < log.until - log.from or states.any(state => state != states[0]) {
    fail Doubt { reason: "spans_a_change({line})" }
  }

  (model, source) = states[0]
  if source == "unrated" { fail Doubt { reason: "unrated_engine({line})" } }
  var cost = 0
  for (logged, flights) in log.counts {
    if flights == 0 { continue }
    rating = if source == "logged" { logged } else { source }
    cost += flights
      * (cost_of_flight(model, rating) else fail Doubt { reason: "no_limit({line}, {rating})" })
  }

  for (logged, flights) in log.counts {
    if flights > 0 and costs_more(model, logged, source) {
      fail Doubt { reason: "harder_rating({line}, {logged}, {source})" }
    }
  }

  cost
}

fn Trace.check(self, history: History) {
  common = @used.gcd(whole_life)
  expect "{history.life}" == "{@used / common}/{whole_life / common}"
  expect history.life.is_overrun() == (@used > whole_life)
  expect @gaps.sorted() == history.gaps.flat_map(gap => {
    each_day(gap.period, marked("{gap.reason}".replace("\"", ""), gap.is_worked_out))
  })

  accounted = history.stretches.flat_map(stretch => {
    each_day(stretch.period, marked("{stretch.carrier} {stretch.model}", stretch.is_worked_out))
  })

  expect @accounted.keys().sorted() == accounted.sorted()
}

fn each_day(period: Period, label: Str) -> List<(Int, Text)> {
  first = (period.from - day(0)) / 24h
  List.filled_by((period.until - period.from) / 24h, later => (first + later, copy label))
}

// Checks one assessment against the model, and notes what it had in `seen`.
fn World.check(self, assessment: Assessment, as_of: Int, rating: Str, edit seen: Set<Text>) {
  today = @days[as_of]
  parts = today.parts_in(assessment.serial)
  expect assessment.parts.map(part => part.history.serial).sorted().join(" ") == parts.join(" ")

  empty_engines = serials.filter(serial => {
    serial.starts_with("E")
      and today.rating_of(serial, assessment.serial) is not none
      and today.parts_in(serial).is_empty()
  })

  if not parts.is_empty() and not empty_engines.is_empty() { seen.add("empty_engine") }

  var left = List<(Int, Text)>(), is_complete = empty_engines.is_empty()
  for part in assessment.parts {
    serial = part.history.serial
    expected = @trace_of(serial, as_of)
    expected.check(part.history)
    expect part.history.has_manufacture_record != today.acquired.has(serial)
    expect part.model.name == today.models[serial]

    source = today.rating_of(serial, assessment.serial) else panic("it's in there")
    is_too_hard = costs_more(today.models[serial], rating, source)
    counted = if source == "logged" { rating } else { source }
    cost = if is_too_hard { none } else { cost_of_flight(today.models[serial], counted) }
    unused = if today.scrapped.has(serial) { 0 } else { max(whole_life - expected.used, 0) }
    left.push((cost.map(each => unused / each) else -1, serial))
    is_complete = is_complete and expected.gaps.is_empty() and not today.acquired.has(serial)

    for (_, reason) in expected.gaps { seen.add(reason.cut('(').0) }
    if is_too_hard { seen.add("too_hard") }
    if expected.used > 0 { seen.add("used_{serial[..1]}") }
    if expected.used > whole_life { seen.add("overrun") }
    if today.acquired.has(serial) { seen.add("acquired") }
    if today.scrapped.has(serial) {
      seen.add(if today.inside.has(serial) { "scrapped_in_place" } else { "scrapped" })
      if expected.accounted.any(((number, _)) => @days[number].scrapped.has(serial)) {
        seen.add("flown_as_scrap")
      }
    }
  }

  decision = release(assessment, rating)
  seen.add(if decision is :released(_) { "released" } else { "blocked" })
  if decision is :blocked(blockers) {
    empty = serials.filter(serial => {
      empty_engines.has(serial) or (serial == assessment.serial and parts.is_empty())
    })

    rows = blockers.filter(blocker => blocker.problem == :no_parts).map(blocker => blocker.serial)
    expect rows.sorted().join(" ") == empty.sorted().join(" ")
  }

  if today.scrapped.has(assessment.serial) {
    number = @days.find_where(each => each.scrapped.has(assessment.serial)) else panic("it was")
    expect decision is :blocked(blockers) and blockers[0].problem == Problem.scrapped(day(number))
  }

  (flights, limited_by) = left.min() else {
    expect decision is :blocked(_) and assessment.outlook(rating) is none
    return
  }

  remaining: Remaining = if flights < 0 {
    :no_limit
  } else if is_complete {
    :exactly(flights)
  } else {
    :at_most(flights)
  }

  expect assessment.outlook(rating) is some(outlook)
    and outlook.limited_by == limited_by
    and outlook.remaining == remaining
  expect (decision is :released(_)) == (is_complete and flights >= 1)
  if decision is :released(statement) {
    expect statement.flights == flights and statement.limited_by == limited_by
  }
}

// Checks an aircraft's logs with flights, even those that no part counts.
fn World.check_logs(self, fleet: Fleet, serial: Str, edit seen: Set<Text>) {
  logs = @logs.filter(log => log.serial == serial and log.has_flights()).sorted_by(log => log.from)
  filed = fleet.items[serial].logbook.logs.filter(log => log.flights.values().sum() > 0)
  expect filed.map(log => log.period) == logs.map(log => days(log.from, log.until))
  for at, log in logs {
    expect filed[at].line == @lines_of(log)[0] and filed[at].is_worked_out == log.is_worked_out
    for rating in all_ratings {
      expect (filed[at].flights.get(rating) else 0) == flights_at(log.counts, rating)
    }

    if log.is_worked_out { seen.add("worked_out") }
    if at > 0 and not log.is_worked_out and filed[at - 1].line == filed[at].line {
      seen.add("split")
    }

    if @readings.any(each => each.serial == serial and log.from < each.number < log.until) {
      seen.add("left_whole")
    }
  }
}

fn fault_name(refusal: Refusal) -> Text { "{refusal.fault}".cut('(').0 }

// Returns the kinds of case that the fleet had.
fn compare(seed: u64, draw: fn(edit random.Rng) -> World) -> Set<Text> {
  var rng = random.new(seed), seen = Set<Text>()
  var world = draw(edit rng)
  fleet = world.load() catch refusal { return Set.of(["refused", fault_name(refusal)]) }
  for serial in aircraft { world.check_logs(fleet, serial, edit seen) }
  for as_of in [rng.below(last_day), last_day] {
    assessments = assess(fleet, day(as_of))
    expect assessments.keys().sorted() == world.days[as_of].models.keys().sorted()
    for _, assessment in assessments {
      world.check(assessment, as_of, any_rating(edit rng), edit seen)
    }
  }

  seen
}

test "agrees with a day-by-day model" (seed: u64) { _ = compare(seed, random_world) }

test "the random fleets reach every outcome" {
  var counts = Map<Text, Int>()
  for seed in 0..400 {
    for outcome in compare(u64(seed), random_world) { counts.increment(outcome) }
  }

  outcomes = """
    refused released blocked acquired overrun used_A used_E used_M used_D
    no_log spans_a_change unfinished_log unrated_engine no_limit harder_rating too_hard empty_engine
    """

  expect outcomes.words().filter(outcome => (counts.get(outcome) else 0) < 20).is_empty()
}

test "agrees with the model when there are readings" (seed: u64) {
  _ = compare(seed, world_with_readings)
}

test "the random readings reach every outcome" {
  var counts = Map<Text, Int>()
  for seed in 0..400 {
    for outcome in compare(u64(seed), world_with_readings) { counts.increment(outcome) }
  }

  outcomes = """
    split left_whole worked_out impossible_reading overlapping_logs released blocked
    no_log spans_a_change unfinished_log harder_rating
    """

  expect outcomes.words().filter(outcome => (counts.get(outcome) else 0) < 20).is_empty()
}

test "agrees with the model when other logs fill the holes in an aircraft's" (seed: u64) {
  _ = compare(seed, world_with_patched_logs)
}

test "the random patched logs reach every outcome" {
  var counts = Map<Text, Int>()
  for seed in 0..300 {
    for outcome in compare(u64(seed), world_with_patched_logs) { counts.increment(outcome) }
  }

  outcomes = "covered_by_readings overlapping_logs worked_out released blocked"
  expect outcomes.words().filter(outcome => (counts.get(outcome) else 0) < 20).is_empty()
}

test "agrees with the model when parts are scrapped" (seed: u64) {
  _ = compare(seed, world_with_scrappings)
}

test "the random scrappings reach every outcome" {
  var counts = Map<Text, Int>()
  for seed in 0..200 {
    for outcome in compare(u64(seed), world_with_scrappings) { counts.increment(outcome) }
  }

  outcomes = "scrapped scrapped_in_place flown_as_scrap released blocked no_log spans_a_change"
  expect outcomes.words().filter(outcome => (counts.get(outcome) else 0) < 20).is_empty()
}

// Returns the name of the fault, if the record is refused.
fn try_careless_record(seed: u64, draw: fn(edit random.Rng) -> World) -> Text {
  var rng = random.new(seed)
  var world = draw(edit rng)
  world.add_careless_record(edit rng)
  _ = world.load() catch refusal { return fault_name(refusal) }
  "accepted"
}

test "refuses just the records that the model does" (seed: u64) {
  _ = try_careless_record(seed, random_world)
  _ = try_careless_record(seed, world_with_scrappings)
}

test "the careless records reach every refusal of an event or a log's period" {
  var counts = Map<Text, Int>()
  for seed in 0..1_000 {
    counts.increment(try_careless_record(u64(seed), random_world))
    counts.increment(try_careless_record(u64(seed), world_with_scrappings))
  }

  outcomes = """
    accepted unknown_model repeated_serial unknown_serial already_installed not_installed
    installed_aircraft holds_nothing inside_itself not_an_engine unlike_model two_changes_at_once
    overlapping_logs not_a_part already_scrapped
    """

  expect outcomes.words().filter(outcome => (counts.get(outcome) else 0) < 10).is_empty()
}

// The tests below look for the harm itself, and don't ask the model what the answer should be.

fn accepted_fleet(lines: [Text]) -> Fleet? {
  Fleet.new(notation.parse("{lines.join("\n")}\n{catalog}")) catch _ { none }
}

fn lives(fleet: Fleet, as_of: Moment) -> Map<Text, Life> {
  var found = Map<Text, Life>()
  for serial, assessment in assess(fleet, as_of) {
    if assessment.own_part() is some(part) { found[serial] = part.history.life }
  }

  found
}

test "no part ever gets life back, or drops out of sight" (seed: u64) {
  var rng = random.new(seed)
  lines =
    (if each(false, true) { world_with_readings(edit rng) } else { random_world(edit rng) }).lines
  fleet = accepted_fleet(lines) else return
  for half_days in 0..2 * last_day {
    now = day(0) + 12h * half_days
    later = lives(fleet, now + 12h)
    for serial, before in lives(fleet, now) {
      expect later.get(serial) is some(after)
        and after.numerator.mul(before.denominator).compare(before.numerator.mul(after.denominator))
          >= 0
    }
  }

  expect accepted_fleet(lines.filter(line => not line.ends_with("overhauled"))) is some(plain)
    and lives(plain, day(last_day)) == lives(fleet, day(last_day))
}

test "no storage log gets a part released from an aircraft whose logs are lost" (seed: u64) {
  var rng = random.new(seed)
  world = random_world(edit rng)
  var lines = world.lines.filter(line => not line.contains(".."))
  for serial in serials.filter(serial => serial != "A1") {
    lines.push(Log { serial, from: world.first_day(serial), until: 9_999, counts: [] }.text())
  }

  fleet = accepted_fleet(lines) else panic("idle logs never contradict each other")
  for _, assessment in assess(fleet, day(last_day)) {
    if release(assessment, "low") is :blocked(_) { continue }
    for part in assessment.parts {
      expect not world.days[..last_day].any(each => {
        each.rating_of(part.history.serial, "A1") is not none
      })
    }
  }
}

// The disk is aboard throughout. Its aircraft's logs and readings are true, but on any day the log
// may be missing, or be one of something aboard that has too few flights.
test "no part is released with fewer flights than its aircraft made between readings" (seed: u64) {
  var rng = random.new(seed)
  is_made = rng.below(2) == 0
  var events: List<Text> = ["A1 {if is_made { "made" } else { "acquired" }} as A", "E1 rated low"]
  for (serial, holder) in [("E1", "A1"), ("M1", "E1"), ("D1", "M1")] {
    events.append(["{serial} made as {serial[..1]}", "{serial} installed in {holder}"])
  }

  var lines = events.map(event => "{date(0)} {event}"), total = 0
  var known: List<Int> = if is_made { [0] } else { [] }
  for from in 0..last_day {
    flights = 2 + rng.below(3)
    total += flights
    serial = ["A1", "A1", "A1", "E1", "M1", "D1"][rng.below(6)]
    counts: List<(Text, Int)> = [("low", if serial == "A1" { flights } else { rng.below(2) + 1 })]
    if rng.below(20) > 0 {
      lines.push(Log { serial, from, until: from + 1, counts }.text())
    }

    if rng.below(6) == 0 {
      lines.push(Reading { serial: "A1", number: from + 1, counts: [("low", total)] }.text())
      known.push(total)
    }
  }

  fleet = accepted_fleet(lines) else return
  :released(statement) = release(assess(fleet, day(last_day))["D1"], "low") else return
  [first, .., last] = known else return
  expect statement.flights <= 60 - (last - first)
}

test "no part is charged less than its flights cost at their logged ratings" (seed: u64) {
  var rng = random.new(seed)
  world = random_world(edit rng)
  fleet = accepted_fleet(world.lines) else return
  for _, assessment in assess(fleet, day(last_day)) {
    history = (assessment.own_part() else continue).history
    for stretch in history.stretches {
      logs = world.logs.filter(log => {
        log.serial == stretch.carrier
          and stretch.period.from <= day(log.from) < stretch.period.until
      })

      logged = logs
        .flat_map(log => log.counts)
        .sum(((rating, flights)) => { flights * (cost_of_flight(stretch.model, rating) else 0) })

      expect stretch.charges.sum(charge => charge.flights * whole_life / charge.limit) >= logged
    }
  }
}

test "a rating that's misspelled on any lines is refused at the first of them" (seed: u64) {
  var rng = random.new(seed)
  var lines = world_with_readings(edit rng).lines
  if accepted_fleet(lines) is none { return }

  rating = any_rating(edit rng)
  for edit line in lines {
    if rng.below(4) == 0 { line = line.replace(" {rating}", " {rating.upper_ascii()}") }
  }

  index = lines.find_where(line => line.contains(rating.upper_ascii())) else return
  records = notation.parse("{lines.join("\n")}\n{catalog}")
  _ = Fleet.new(records) catch refusal {
    expect refusal == Refusal { line: index + 1, fault: :unknown_rating(rating.upper_ascii()) }
    return
  }

  panic("the misspelling was accepted")
}

test "nothing is released at a rating that no record makes known" (seed: u64, rating: Text) {
  var rng = random.new(seed)
  fleet = accepted_fleet(random_world(edit rng).lines) else return
  for _, assessment in assess(fleet, day(rng.below(last_day + 1))) {
    expect all_ratings.has(rating) or release(assessment, rating) is :blocked(_)
  }
}

test "an engine with no parts on record grounds all that's around it, and no more" (seed: u64) {
  var rng = random.new(seed)
  world = random_world(edit rng)
  today = world.days[last_day]
  holder = serials[rng.below(6)]
  added = ["E9 made as E", "E9 rated low", "E9 installed in {holder}"]
  before = assess(accepted_fleet(world.lines) else return, day(last_day))
  fleet = accepted_fleet(world.lines + added.map(line => "{date(last_day)} {line}"))
    else panic("no log is of the new engine")
  after = assess(fleet, day(last_day))
  for serial in serials {
    expect (release(after[serial], "low") is :released(_))
      == (release(before[serial], "low") is :released(_) and not today.chain(holder).has(serial))
  }
}

test "the flights that a statement allows overrun no part, and one more does" (seed: u64) {
  var rng = random.new(seed)
  lines = random_world(edit rng).lines
  fleet = accepted_fleet(lines) else return
  for serial, assessment in assess(fleet, day(last_day)) {
    rating = any_rating(edit rng)
    :released(statement) = release(assessment, rating) else continue
    for extra in 0..=1 {
      counts: List<(Text, Int)> = [(rating, statement.flights + extra)]
      log = Log { serial, from: last_day, until: last_day + 1, counts }
      flown = accepted_fleet(lines + [log.text()]) else panic("no other log covers that day")
      var overrun = List<Text>()
      for part, life in lives(flown, day(last_day + 1)) {
        if life.is_overrun() and not lives(fleet, day(last_day))[part].is_overrun() {
          overrun.push(part)
        }
      }

      expect if extra == 0 { overrun.is_empty() } else { overrun.has(statement.limited_by) }
    }
  }
}

// The parts that can't make these flights at any rating that the line names.
fn overstated(line: Str, flights: Int, assessment: Assessment) -> List<Text> {
  words = line.replace(",", "").words().map(word => copy word)
  assessment.parts.filter_map(part => {
    can_fly = part.model.limits.any((rating, limit) => {
      words.has(rating) and part.history.life.flights_left(limit) >= flights
    })

    if can_fly or flights == 0 { none } else { part.history.serial }
  })
}

test "every part can make the flights that are printed, at a rating printed with them" (seed: u64) {
  var rng = random.new(seed)
  fleet = accepted_fleet(random_world(edit rng).lines) else return
  assessments = assess(fleet, day(last_day))
  for _, assessment in assessments {
    :released(statement) = release(assessment, any_rating(edit rng)) else continue
    headline = statement_report(statement).lines()[1]
    expect overstated(headline, statement.flights, assessment) == []
  }

  report = fleet_report(fleet, day(last_day))
  assemblies =
    report.split_text("\n\n").get(2) else panic("a report has a title and three sections")
  for row in assemblies.lines() {
    [serial, .., figure, _] = row.words().list() else continue
    flights = figure.to_int() else continue
    expect overstated(row, flights, assessments[serial]) == []
  }
}

// All that can be printed for one moment.
fn answers(fleet: Fleet, as_of: Moment) -> List<Text> {
  var texts: List<Text> = [fleet_report(fleet, as_of)]
  for serial, assessment in assess(fleet, as_of) {
    texts.push(match release(assessment, "low") {
      :released(statement) => statement_report(statement)
      :blocked(blockers) => blocked_report(serial, as_of, blockers)
    })

    part = assessment.own_part() else continue
    texts.push(history_report(fleet.items[serial], part.history))
  }

  texts
}

test "a scrapping changes no earlier answer, gives no life back and frees nothing" (seed: u64) {
  var rng = random.new(seed)
  var lines = world_with_scrappings(edit rng).lines
  fleet = accepted_fleet(lines) else return
  index = lines.find_where(line => line.ends_with("scrapped")) else return

  // A blank line keeps the others' numbers.
  scrapping = replace(edit lines[index], "")
  without = accepted_fleet(lines) else panic("no record needs a scrapping")
  for number in 0..=last_day {
    now = day(number)
    expect answers(fleet, now - 1ms) == answers(without, now - 1ms)
    if scrapping.starts_with(date(number)) { break }
  }

  end = day(last_day)
  expect lives(fleet, end) == lives(without, end)
  before = assess(without, end)
  for serial, assessment in assess(fleet, end) {
    if release(assessment, "low") is :blocked(_) { continue }
    expect release(before[serial], "low") is :released(_)
    expect not before[serial].parts.any(part => scrapping.contains(part.history.serial))
  }
}

// Whether a log with flights covers the part on some earlier day, when it had been scrapped.
fn World.has_flown_as_scrap(self, part: Str, as_of: Int) -> Bool {
  @logs.any(log => {
    log.has_flights() and @days[min(log.from, as_of)..min(log.until, as_of)].any(each => {
      each.scrapped.has(part) and each.chain(part).has(log.serial)
    })
  })
}

test "a report loses no part or gap but those of scrapped parts that flew no more" (seed: u64) {
  var rng = random.new(seed)
  var world = world_with_scrappings(edit rng)
  fleet = world.load() catch _ { return }
  as_of = rng.below(last_day + 1)
  today = world.days[as_of]
  sections = fleet_report(fleet, day(as_of)).split_text("\n\n").list()
  for serial, model in today.models {
    flew_on = world.has_flown_as_scrap(serial, as_of)
    is_listed = has_limits(model) and (flew_on or not today.scrapped.has(serial))
    has_gap = today.acquired.has(serial) or not world.trace_of(serial, as_of).gaps.is_empty()
    row = sections[1].lines().first_where(each => each.starts_with("{serial} "))
    expect (row is not none) == is_listed
    expect (row is some(text) and text.contains("none: logged as flying after")) == flew_on
    expect sections[3].contains("\n{serial} ") == (is_listed and has_gap)
  }
}
