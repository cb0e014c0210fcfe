// Compares the library with the model on random fleets, and checks that those are varied enough.

import random
import ../assessment { Assessment, Outlook, Remaining, assess }
import ../fleet { Fleet }
import ../helpers { day, days }
import ../history { History }
import ../notation
import ../period { Period }
import ../records { Refusal }
import ../release { Decision, Problem, release }
import ../report { fleet_report }
import ./drawing {
  add_careless_record, any_rating, random_world, world_with_patched_logs, world_with_readings,
  world_with_scrappings,
}
import ./model {
  Answer, Log, Trace, World, aircraft, all_ratings, catalog, flights_at, has_limits, last_day,
  marked, whole_life,
}

// Returns the library's fleet or its refusal, after checking that the model agrees.
fn World.load(edit self) -> Fleet fails Refusal {
  deserved = @deserved_refusals()
  records = notation.parse("{@lines.join("\n")}\n{catalog}") catch e { panic("{e}") }
  fleet = Fleet.new(records) catch refusal {
    expect deserved.has(refusal)
    fail refusal
  }

  expect deserved.is_empty()
  fleet
}

fn Trace.check(self, history: History) {
  common = @used.gcd(whole_life)
  expect "{history.life}" == "{@used / common}/{whole_life / common}"
  expect history.life.is_overrun() == (@used > whole_life)
  expect @gaps.sorted() == history.gaps.flat_map(gap => {
    each_day(gap.period, marked("{gap.reason}".replace("\"", ""), gap.is_worked_out))
  })

  accounted = history.stretches.flat_map(stretch => {
    each_day(stretch.period, marked("{stretch.carrier} {stretch.model}", stretch.is_worked_out))
  })

  expect @accounted.keys().sorted() == accounted.sorted()
}

fn each_day(period: Period, label: Str) -> List<(Int, Text)> {
  first = (period.from - day(0)) / 24h
  List.filled_by((period.until - period.from) / 24h, later => (first + later, copy label))
}

fn World.check_parts(self, expected: Answer, assessment: Assessment) {
  parts = assessment.parts.sorted_by(part => part.history.serial[..])
  expect parts.map(part => part.history.serial) == expected.parts.map(part => part.serial)
  for at, part in parts {
    expected.parts[at].trace.check(part.history)
    expect part.history.has_manufacture_record != expected.parts[at].is_acquired
    expect part.model.name == @days[expected.as_of].models[part.history.serial]
  }
}

fn check_outlook(expected: Answer, outlook: Outlook?) {
  expect outlook == expected.limiting_part().map(part => {
    remaining: Remaining = match part.flights_left {
      some(flights) if expected.is_complete() => :exactly(flights)
      some(flights) => :at_most(flights)
      none => :no_limit
    }

    Outlook { limited_by: part.serial, remaining }
  })
}

fn World.check_release(self, expected: Answer, decision: Decision) {
  expect (decision is :released(_)) == expected.is_released()
  match decision {
    :released(statement) => expect expected.limiting_part() is some(part)
      and statement.flights == part.flights_left
      and statement.limited_by == part.serial
    :blocked(blockers) => {
      var empty = copy expected.empty_engines
      if expected.parts.is_empty() { empty.push_unique(expected.serial) }
      rows = blockers.filter(blocker => blocker.problem == :no_parts).map(blocker => blocker.serial)
      expect rows.sorted() == empty.sorted()
    }
  }

  if @days[..expected.as_of + 1].find_where(each => each.scrapped.has(expected.serial))
      is some(number) {
    expect decision is :blocked(blockers) and blockers[0].problem == Problem.scrapped(day(number))
  }
}

// Checks an aircraft's logs with flights, even those that no part counts.
fn World.check_logs(self, fleet: Fleet, serial: Str) {
  logs = @flight_logs_of(serial)
  filed = fleet.items[serial].logbook.logs.filter(log => log.flights.values().sum() > 0)
  expect filed.map(log => log.period) == logs.map(log => days(log.from, log.until))
  for at, log in logs {
    expect filed[at].line == @lines_of(log)[0] and filed[at].is_worked_out == log.is_worked_out
    for rating in all_ratings {
      expect (filed[at].flights.get(rating) else 0) == flights_at(log.counts, rating)
    }
  }
}

fn World.flight_logs_of(self, serial: Str) -> List<Log> {
  @logs.filter(log => log.serial == serial and log.has_flights()).sorted_by(log => log.from)
}

// What readings did to an aircraft's logs.
fn World.outcomes_of_logs(self, serial: Str) -> Set<Text> {
  var seen = Set<Text>()
  logs = @flight_logs_of(serial)
  for at, log in logs {
    if log.is_worked_out { seen.add("worked_out") }
    if at > 0 and not log.is_worked_out and @lines_of(logs[at - 1]) == @lines_of(log) {
      seen.add("split")
    }

    if @readings.any(each => each.serial == serial and log.from < each.number < log.until) {
      seen.add("left_whole")
    }
  }

  seen
}

// The kinds of case that an answer has.
fn World.outcomes_of(self, answer: Answer) -> Set<Text> {
  var seen = Set<Text>()
  today = @days[answer.as_of]
  seen.add(if answer.is_released() { "released" } else { "blocked" })
  if not answer.parts.is_empty() and not answer.empty_engines.is_empty() {
    seen.add("empty_engine")
  }

  for part in answer.parts {
    for (_, reason) in part.trace.gaps { seen.add(reason.cut('(').0) }
    if part.is_too_hard { seen.add("too_hard") }
    if part.trace.used > 0 { seen.add("used_{part.serial[..1]}") }
    if part.trace.used > whole_life { seen.add("overrun") }
    if part.is_acquired { seen.add("acquired") }
    if today.scrapped.has(part.serial) {
      seen.add(if today.inside.has(part.serial) { "scrapped_in_place" } else { "scrapped" })
      if part.trace.accounted.any(((number, _)) => @days[number].scrapped.has(part.serial)) {
        seen.add("flown_as_scrap")
      }
    }
  }

  seen
}

fn fault_name(refusal: Refusal) -> Text { "{refusal.fault}".cut('(').0 }

// Checks a fleet against the model, and returns each outcome that it had, once.
fn compare(seed: u64, draw: fn(edit random.Rng) -> World) -> List<Text> {
  var rng = random.new(seed), seen = Set<Text>()
  var world = draw(edit rng)
  fleet = world.load() catch refusal { return ["refused", fault_name(refusal)] }
  for serial in aircraft {
    world.check_logs(fleet, serial)
    seen.add_all(world.outcomes_of_logs(serial))
  }

  for as_of in [rng.below(last_day), last_day] {
    assessments = assess(fleet, day(as_of))
    expect assessments.keys().sorted() == world.days[as_of].models.keys().sorted()
    for _, assessment in assessments {
      rating = any_rating(edit rng)
      expected = world.answer_for(assessment.serial, as_of, rating)
      world.check_parts(expected, assessment)
      check_outlook(expected, assessment.outlook(rating))
      world.check_release(expected, release(assessment, rating))
      seen.add_all(world.outcomes_of(expected))
    }
  }

  seen.keys()
}

// Those of the outcomes that come up fewer than `fewest` times, in this many runs.
fn rare(outcomes: Str, fewest: Int, runs: Int, run: fn(u64) -> List<Text>) -> List<Str> {
  var counts = Map<Text, Int>()
  for seed in 0..runs {
    for outcome in run(u64(seed)) { counts.increment(outcome) }
  }

  outcomes.words().filter(outcome => (counts.get(outcome) else 0) < fewest)
}

test "agrees with a day-by-day model" (seed: u64) { _ = compare(seed, random_world) }

test "the random fleets reach every outcome" {
  outcomes = """
    refused released blocked acquired overrun used_A used_E used_M used_D
    no_log spans_a_change unfinished_log unrated_engine no_limit harder_rating too_hard empty_engine
    """

  expect rare(outcomes, fewest: 20, runs: 400, seed => compare(seed, random_world)) == []
}

test "agrees with the model when there are readings" (seed: u64) {
  _ = compare(seed, world_with_readings)
}

test "the random readings reach every outcome" {
  outcomes = """
    split left_whole worked_out impossible_reading overlapping_logs released blocked
    no_log spans_a_change unfinished_log harder_rating
    """

  expect rare(outcomes, fewest: 20, runs: 400, seed => compare(seed, world_with_readings)) == []
}

test "agrees with the model when other logs fill the holes in an aircraft's" (seed: u64) {
  _ = compare(seed, world_with_patched_logs)
}

test "the random patched logs reach every outcome" {
  outcomes = "covered_by_readings overlapping_logs worked_out released blocked"
  expect rare(outcomes, fewest: 20, runs: 300, seed => compare(seed, world_with_patched_logs)) == []
}

test "agrees with the model when parts are scrapped" (seed: u64) {
  _ = compare(seed, world_with_scrappings)
}

test "the random scrappings reach every outcome" {
  outcomes = "scrapped scrapped_in_place flown_as_scrap released blocked no_log spans_a_change"
  expect rare(outcomes, fewest: 20, runs: 200, seed => compare(seed, world_with_scrappings)) == []
}

// Returns the name of the fault, if the record is refused.
fn try_careless_record(seed: u64, draw: fn(edit random.Rng) -> World) -> Text {
  var rng = random.new(seed)
  var world = draw(edit rng)
  add_careless_record(edit world, edit rng)
  _ = world.load() catch refusal { return fault_name(refusal) }
  "accepted"
}

fn try_careless_records(seed: u64) -> List<Text> {
  [try_careless_record(seed, random_world), try_careless_record(seed, world_with_scrappings)]
}

test "refuses just the records that the model does" (seed: u64) { _ = try_careless_records(seed) }

test "the careless records reach every refusal of an event or a log's period" {
  outcomes = """
    accepted unknown_model repeated_serial unknown_serial already_installed not_installed
    installed_aircraft holds_nothing inside_itself not_an_engine unlike_model two_changes_at_once
    overlapping_logs not_a_part already_scrapped
    """

  expect rare(outcomes, fewest: 10, runs: 1_000, try_careless_records) == []
}

test "a report loses no part or gap but those of scrapped parts that flew no more" (seed: u64) {
  var rng = random.new(seed)
  var world = world_with_scrappings(edit rng)
  fleet = world.load() catch _ { return }
  as_of = rng.below(last_day + 1)
  today = world.days[as_of]
  sections = fleet_report(fleet, day(as_of)).split_text("\n\n").list()
  for serial, model in today.models {
    flew_on = world.has_flown_as_scrap(serial, as_of)
    is_listed = has_limits(model) and (flew_on or not today.scrapped.has(serial))
    has_gap = today.acquired.has(serial) or not world.trace_of(serial, as_of).gaps.is_empty()
    row = sections[1].lines().first_where(each => each.starts_with("{serial} "))
    expect (row is not none) == is_listed
    expect (row is some(text) and text.contains("none: logged as flying after")) == flew_on
    expect sections[3].contains("\n{serial} ") == (is_listed and has_gap)
  }
}
