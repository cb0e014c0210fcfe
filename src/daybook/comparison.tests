// Compares the library with the model on random fleets, and checks that those are varied enough.

import random
import ../assessment { Assessment, Remaining, assess }
import ../fleet { Fleet }
import ../helpers { day, days }
import ../history { History }
import ../notation
import ../period { Period }
import ../records { Refusal }
import ../release { Problem, release }
import ../report { fleet_report }
import ./drawing {
  add_careless_record, any_rating, random_world, world_with_patched_logs, world_with_readings,
  world_with_scrappings,
}
import ./model {
  Trace, World, aircraft, all_ratings, catalog, cost_of_flight, costs_more, flights_at, has_limits,
  last_day, marked, serials, whole_life,
}

// Returns the library's fleet or its refusal, after checking that the model agrees.
fn World.load(edit self) -> Fleet fails Refusal {
  deserved: List<Refusal> = {
    @replay()

    // Readings can only be compared with logs that each item could have by itself.
    if not @readings.is_empty() and @has_sound_logbooks() { @apply_readings() }
    @faults_in_logs()
  } catch refusal {
    [refusal]
  }

  records = notation.parse("{@lines.join("\n")}\n{catalog}") catch e { panic("{e}") }
  fleet = Fleet.new(records) catch refusal {
    expect deserved.has(refusal)
    fail refusal
  }

  expect deserved.is_empty()
  fleet
}

fn Trace.check(self, history: History) {
  common = @used.gcd(whole_life)
  expect "{history.life}" == "{@used / common}/{whole_life / common}"
  expect history.life.is_overrun() == (@used > whole_life)
  expect @gaps.sorted() == history.gaps.flat_map(gap => {
    each_day(gap.period, marked("{gap.reason}".replace("\"", ""), gap.is_worked_out))
  })

  accounted = history.stretches.flat_map(stretch => {
    each_day(stretch.period, marked("{stretch.carrier} {stretch.model}", stretch.is_worked_out))
  })

  expect @accounted.keys().sorted() == accounted.sorted()
}

fn each_day(period: Period, label: Str) -> List<(Int, Text)> {
  first = (period.from - day(0)) / 24h
  List.filled_by((period.until - period.from) / 24h, later => (first + later, copy label))
}

// Checks one assessment against the model, and notes what it had in `seen`.
fn World.check(self, assessment: Assessment, as_of: Int, rating: Str, edit seen: Set<Text>) {
  today = @days[as_of]
  parts = today.parts_in(assessment.serial)
  expect assessment.parts.map(part => part.history.serial).sorted().join(" ") == parts.join(" ")

  empty_engines = serials.filter(serial => {
    serial.starts_with("E")
      and today.rating_of(serial, assessment.serial) is not none
      and today.parts_in(serial).is_empty()
  })

  if not parts.is_empty() and not empty_engines.is_empty() { seen.add("empty_engine") }

  var left = List<(Int, Text)>(), is_complete = empty_engines.is_empty()
  for part in assessment.parts {
    serial = part.history.serial
    expected = @trace_of(serial, as_of)
    expected.check(part.history)
    expect part.history.has_manufacture_record != today.acquired.has(serial)
    expect part.model.name == today.models[serial]

    source = today.rating_of(serial, assessment.serial) else panic("it's in there")
    is_too_hard = costs_more(today.models[serial], rating, source)
    counted = if source == "logged" { rating } else { source }
    cost = if is_too_hard { none } else { cost_of_flight(today.models[serial], counted) }
    unused = if today.scrapped.has(serial) { 0 } else { max(whole_life - expected.used, 0) }
    left.push((cost.map(each => unused / each) else -1, serial))
    is_complete = is_complete and expected.gaps.is_empty() and not today.acquired.has(serial)

    for (_, reason) in expected.gaps { seen.add(reason.cut('(').0) }
    if is_too_hard { seen.add("too_hard") }
    if expected.used > 0 { seen.add("used_{serial[..1]}") }
    if expected.used > whole_life { seen.add("overrun") }
    if today.acquired.has(serial) { seen.add("acquired") }
    if today.scrapped.has(serial) {
      seen.add(if today.inside.has(serial) { "scrapped_in_place" } else { "scrapped" })
      if expected.accounted.any(((number, _)) => @days[number].scrapped.has(serial)) {
        seen.add("flown_as_scrap")
      }
    }
  }

  decision = release(assessment, rating)
  seen.add(if decision is :released(_) { "released" } else { "blocked" })
  if decision is :blocked(blockers) {
    empty = serials.filter(serial => {
      empty_engines.has(serial) or (serial == assessment.serial and parts.is_empty())
    })

    rows = blockers.filter(blocker => blocker.problem == :no_parts).map(blocker => blocker.serial)
    expect rows.sorted().join(" ") == empty.sorted().join(" ")
  }

  if today.scrapped.has(assessment.serial) {
    number = @days.find_where(each => each.scrapped.has(assessment.serial)) else panic("it was")
    expect decision is :blocked(blockers) and blockers[0].problem == Problem.scrapped(day(number))
  }

  (flights, limited_by) = left.min() else {
    expect decision is :blocked(_) and assessment.outlook(rating) is none
    return
  }

  remaining: Remaining = if flights < 0 {
    :no_limit
  } else if is_complete {
    :exactly(flights)
  } else {
    :at_most(flights)
  }

  expect assessment.outlook(rating) is some(outlook)
    and outlook.limited_by == limited_by
    and outlook.remaining == remaining
  expect (decision is :released(_)) == (is_complete and flights >= 1)
  if decision is :released(statement) {
    expect statement.flights == flights and statement.limited_by == limited_by
  }
}

// Checks an aircraft's logs with flights, even those that no part counts.
fn World.check_logs(self, fleet: Fleet, serial: Str, edit seen: Set<Text>) {
  logs = @logs.filter(log => log.serial == serial and log.has_flights()).sorted_by(log => log.from)
  filed = fleet.items[serial].logbook.logs.filter(log => log.flights.values().sum() > 0)
  expect filed.map(log => log.period) == logs.map(log => days(log.from, log.until))
  for at, log in logs {
    expect filed[at].line == @lines_of(log)[0] and filed[at].is_worked_out == log.is_worked_out
    for rating in all_ratings {
      expect (filed[at].flights.get(rating) else 0) == flights_at(log.counts, rating)
    }

    if log.is_worked_out { seen.add("worked_out") }
    if at > 0 and not log.is_worked_out and filed[at - 1].line == filed[at].line {
      seen.add("split")
    }

    if @readings.any(each => each.serial == serial and log.from < each.number < log.until) {
      seen.add("left_whole")
    }
  }
}

fn fault_name(refusal: Refusal) -> Text { "{refusal.fault}".cut('(').0 }

// Returns the kinds of case that the fleet had.
fn compare(seed: u64, draw: fn(edit random.Rng) -> World) -> Set<Text> {
  var rng = random.new(seed), seen = Set<Text>()
  var world = draw(edit rng)
  fleet = world.load() catch refusal { return Set.of(["refused", fault_name(refusal)]) }
  for serial in aircraft { world.check_logs(fleet, serial, edit seen) }
  for as_of in [rng.below(last_day), last_day] {
    assessments = assess(fleet, day(as_of))
    expect assessments.keys().sorted() == world.days[as_of].models.keys().sorted()
    for _, assessment in assessments {
      world.check(assessment, as_of, any_rating(edit rng), edit seen)
    }
  }

  seen
}

test "agrees with a day-by-day model" (seed: u64) { _ = compare(seed, random_world) }

test "the random fleets reach every outcome" {
  var counts = Map<Text, Int>()
  for seed in 0..400 {
    for outcome in compare(u64(seed), random_world) { counts.increment(outcome) }
  }

  outcomes = """
    refused released blocked acquired overrun used_A used_E used_M used_D
    no_log spans_a_change unfinished_log unrated_engine no_limit harder_rating too_hard empty_engine
    """

  expect outcomes.words().filter(outcome => (counts.get(outcome) else 0) < 20).is_empty()
}

test "agrees with the model when there are readings" (seed: u64) {
  _ = compare(seed, world_with_readings)
}

test "the random readings reach every outcome" {
  var counts = Map<Text, Int>()
  for seed in 0..400 {
    for outcome in compare(u64(seed), world_with_readings) { counts.increment(outcome) }
  }

  outcomes = """
    split left_whole worked_out impossible_reading overlapping_logs released blocked
    no_log spans_a_change unfinished_log harder_rating
    """

  expect outcomes.words().filter(outcome => (counts.get(outcome) else 0) < 20).is_empty()
}

test "agrees with the model when other logs fill the holes in an aircraft's" (seed: u64) {
  _ = compare(seed, world_with_patched_logs)
}

test "the random patched logs reach every outcome" {
  var counts = Map<Text, Int>()
  for seed in 0..300 {
    for outcome in compare(u64(seed), world_with_patched_logs) { counts.increment(outcome) }
  }

  outcomes = "covered_by_readings overlapping_logs worked_out released blocked"
  expect outcomes.words().filter(outcome => (counts.get(outcome) else 0) < 20).is_empty()
}

test "agrees with the model when parts are scrapped" (seed: u64) {
  _ = compare(seed, world_with_scrappings)
}

test "the random scrappings reach every outcome" {
  var counts = Map<Text, Int>()
  for seed in 0..200 {
    for outcome in compare(u64(seed), world_with_scrappings) { counts.increment(outcome) }
  }

  outcomes = "scrapped scrapped_in_place flown_as_scrap released blocked no_log spans_a_change"
  expect outcomes.words().filter(outcome => (counts.get(outcome) else 0) < 20).is_empty()
}

// Returns the name of the fault, if the record is refused.
fn try_careless_record(seed: u64, draw: fn(edit random.Rng) -> World) -> Text {
  var rng = random.new(seed)
  var world = draw(edit rng)
  add_careless_record(edit world, edit rng)
  _ = world.load() catch refusal { return fault_name(refusal) }
  "accepted"
}

test "refuses just the records that the model does" (seed: u64) {
  _ = try_careless_record(seed, random_world)
  _ = try_careless_record(seed, world_with_scrappings)
}

test "the careless records reach every refusal of an event or a log's period" {
  var counts = Map<Text, Int>()
  for seed in 0..1_000 {
    counts.increment(try_careless_record(u64(seed), random_world))
    counts.increment(try_careless_record(u64(seed), world_with_scrappings))
  }

  outcomes = """
    accepted unknown_model repeated_serial unknown_serial already_installed not_installed
    installed_aircraft holds_nothing inside_itself not_an_engine unlike_model two_changes_at_once
    overlapping_logs not_a_part already_scrapped
    """

  expect outcomes.words().filter(outcome => (counts.get(outcome) else 0) < 10).is_empty()
}

test "a report loses no part or gap but those of scrapped parts that flew no more" (seed: u64) {
  var rng = random.new(seed)
  var world = world_with_scrappings(edit rng)
  fleet = world.load() catch _ { return }
  as_of = rng.below(last_day + 1)
  today = world.days[as_of]
  sections = fleet_report(fleet, day(as_of)).split_text("\n\n").list()
  for serial, model in today.models {
    flew_on = world.has_flown_as_scrap(serial, as_of)
    is_listed = has_limits(model) and (flew_on or not today.scrapped.has(serial))
    has_gap = today.acquired.has(serial) or not world.trace_of(serial, as_of).gaps.is_empty()
    row = sections[1].lines().first_where(each => each.starts_with("{serial} "))
    expect (row is not none) == is_listed
    expect (row is some(text) and text.contains("none: logged as flying after")) == flew_on
    expect sections[3].contains("\n{serial} ") == (is_listed and has_gap)
  }
}
