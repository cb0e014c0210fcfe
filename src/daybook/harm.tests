// Looks for the harm itself in random fleets, and doesn't ask the model what the answer should be.

import random
import ../assessment { Assessment, assess }
import ../fleet { Fleet }
import ../helpers { day }
import ../life { Life }
import ../notation
import ../records { Refusal }
import ../release { release }
import ../report { blocked_report, fleet_report, history_report, statement_report }
import ./drawing { any_rating, random_world, world_with_readings, world_with_scrappings }
import ./model {
  Log, Reading, all_ratings, catalog, cost_of_flight, date, last_day, serials, whole_life,
}

fn accepted_fleet(lines: [Text]) -> Fleet? {
  Fleet.new(notation.parse("{lines.join("\n")}\n{catalog}")) catch _ { none }
}

fn lives(fleet: Fleet, as_of: Moment) -> Map<Text, Life> {
  var found = Map<Text, Life>()
  for serial, assessment in assess(fleet, as_of) {
    if assessment.own_part() is some(part) { found[serial] = part.history.life }
  }

  found
}

test "no part ever gets life back, or drops out of sight" (seed: u64) {
  var rng = random.new(seed)
  lines =
    (if each(false, true) { world_with_readings(edit rng) } else { random_world(edit rng) }).lines
  fleet = accepted_fleet(lines) else return
  for half_days in 0..2 * last_day {
    now = day(0) + 12h * half_days
    later = lives(fleet, now + 12h)
    for serial, before in lives(fleet, now) {
      expect later.get(serial) is some(after)
        and after.numerator.mul(before.denominator).compare(before.numerator.mul(after.denominator))
          >= 0
    }
  }

  expect accepted_fleet(lines.filter(line => not line.ends_with("overhauled"))) is some(plain)
    and lives(plain, day(last_day)) == lives(fleet, day(last_day))
}

test "no storage log gets a part released from an aircraft whose logs are lost" (seed: u64) {
  var rng = random.new(seed)
  world = random_world(edit rng)
  var lines = world.lines.filter(line => not line.contains(".."))
  for serial in serials.filter(serial => serial != "A1") {
    lines.push(Log { serial, from: world.first_day(serial), until: 9_999, counts: [] }.text())
  }

  fleet = accepted_fleet(lines) else panic("idle logs never contradict each other")
  for _, assessment in assess(fleet, day(last_day)) {
    if release(assessment, "low") is :blocked(_) { continue }
    for part in assessment.parts {
      expect not world.days[..last_day].any(each => {
        each.rating_of(part.history.serial, "A1") is not none
      })
    }
  }
}

// The disk is aboard throughout. Its aircraft's logs and readings are true, but on any day the log
// may be missing, or be one of something aboard that has too few flights.
test "no part is released with fewer flights than its aircraft made between readings" (seed: u64) {
  var rng = random.new(seed)
  is_made = rng.below(2) == 0
  var events: List<Text> = ["A1 {if is_made { "made" } else { "acquired" }} as A", "E1 rated low"]
  for (serial, holder) in [("E1", "A1"), ("M1", "E1"), ("D1", "M1")] {
    events.append(["{serial} made as {serial[..1]}", "{serial} installed in {holder}"])
  }

  var lines = events.map(event => "{date(0)} {event}"), total = 0
  var known: List<Int> = if is_made { [0] } else { [] }
  for from in 0..last_day {
    flights = 2 + rng.below(3)
    total += flights
    serial = ["A1", "A1", "A1", "E1", "M1", "D1"][rng.below(6)]
    counts: List<(Text, Int)> = [("low", if serial == "A1" { flights } else { rng.below(2) + 1 })]
    if rng.below(20) > 0 {
      lines.push(Log { serial, from, until: from + 1, counts }.text())
    }

    if rng.below(6) == 0 {
      lines.push(Reading { serial: "A1", number: from + 1, counts: [("low", total)] }.text())
      known.push(total)
    }
  }

  fleet = accepted_fleet(lines) else return
  :released(statement) = release(assess(fleet, day(last_day))["D1"], "low") else return
  [first, .., last] = known else return
  expect statement.flights <= 60 - (last - first)
}

test "no part is charged less than its flights cost at their logged ratings" (seed: u64) {
  var rng = random.new(seed)
  world = random_world(edit rng)
  fleet = accepted_fleet(world.lines) else return
  for _, assessment in assess(fleet, day(last_day)) {
    history = (assessment.own_part() else continue).history
    for stretch in history.stretches {
      logs = world.logs.filter(log => {
        log.serial == stretch.carrier
          and stretch.period.from <= day(log.from) < stretch.period.until
      })

      logged = logs
        .flat_map(log => log.counts)
        .sum(((rating, flights)) => { flights * (cost_of_flight(stretch.model, rating) else 0) })

      expect stretch.charges.sum(charge => charge.flights * whole_life / charge.limit) >= logged
    }
  }
}

test "a rating that's misspelled on any lines is refused at the first of them" (seed: u64) {
  var rng = random.new(seed)
  var lines = world_with_readings(edit rng).lines
  if accepted_fleet(lines) is none { return }

  rating = any_rating(edit rng)
  for edit line in lines {
    if rng.below(4) == 0 { line = line.replace(" {rating}", " {rating.upper_ascii()}") }
  }

  index = lines.find_where(line => line.contains(rating.upper_ascii())) else return
  records = notation.parse("{lines.join("\n")}\n{catalog}")
  _ = Fleet.new(records) catch refusal {
    expect refusal == Refusal { line: index + 1, fault: :unknown_rating(rating.upper_ascii()) }
    return
  }

  panic("the misspelling was accepted")
}

test "nothing is released at a rating that no record makes known" (seed: u64, rating: Text) {
  var rng = random.new(seed)
  fleet = accepted_fleet(random_world(edit rng).lines) else return
  for _, assessment in assess(fleet, day(rng.below(last_day + 1))) {
    expect all_ratings.has(rating) or release(assessment, rating) is :blocked(_)
  }
}

test "an engine with no parts on record grounds all that's around it, and no more" (seed: u64) {
  var rng = random.new(seed)
  world = random_world(edit rng)
  today = world.days[last_day]
  holder = serials[rng.below(6)]
  added = ["E9 made as E", "E9 rated low", "E9 installed in {holder}"]
  before = assess(accepted_fleet(world.lines) else return, day(last_day))
  fleet = accepted_fleet(world.lines + added.map(line => "{date(last_day)} {line}"))
    else panic("no log is of the new engine")
  after = assess(fleet, day(last_day))
  for serial in serials {
    expect (release(after[serial], "low") is :released(_))
      == (release(before[serial], "low") is :released(_) and not today.chain(holder).has(serial))
  }
}

test "the flights that a statement allows overrun no part, and one more does" (seed: u64) {
  var rng = random.new(seed)
  lines = random_world(edit rng).lines
  fleet = accepted_fleet(lines) else return
  for serial, assessment in assess(fleet, day(last_day)) {
    rating = any_rating(edit rng)
    :released(statement) = release(assessment, rating) else continue
    for extra in 0..=1 {
      counts: List<(Text, Int)> = [(rating, statement.flights + extra)]
      log = Log { serial, from: last_day, until: last_day + 1, counts }
      flown = accepted_fleet(lines + [log.text()]) else panic("no other log covers that day")
      var overrun = List<Text>()
      for part, life in lives(flown, day(last_day + 1)) {
        if life.is_overrun() and not lives(fleet, day(last_day))[part].is_overrun() {
          overrun.push(part)
        }
      }

      expect if extra == 0 { overrun.is_empty() } else { overrun.has(statement.limited_by) }
    }
  }
}

// The parts that can't make these flights at any rating that the line names.
fn overstated(line: Str, flights: Int, assessment: Assessment) -> List<Text> {
  words = line.replace(",", "").words().map(word => copy word)
  assessment.parts.filter_map(part => {
    can_fly = part.model.limits.any((rating, limit) => {
      words.has(rating) and part.history.life.flights_left(limit) >= flights
    })

    if can_fly or flights == 0 { none } else { part.history.serial }
  })
}

test "every part can make the flights that are printed, at a rating printed with them" (seed: u64) {
  var rng = random.new(seed)
  fleet = accepted_fleet(random_world(edit rng).lines) else return
  assessments = assess(fleet, day(last_day))
  for _, assessment in assessments {
    :released(statement) = release(assessment, any_rating(edit rng)) else continue
    headline = statement_report(statement).lines()[1]
    expect overstated(headline, statement.flights, assessment) == []
  }

  report = fleet_report(fleet, day(last_day))
  assemblies =
    report.split_text("\n\n").get(2) else panic("a report has a title and three sections")
  for row in assemblies.lines() {
    [serial, .., figure, _] = row.words().list() else continue
    flights = figure.to_int() else continue
    expect overstated(row, flights, assessments[serial]) == []
  }
}

// All that can be printed for one moment.
fn answers(fleet: Fleet, as_of: Moment) -> List<Text> {
  var texts: List<Text> = [fleet_report(fleet, as_of)]
  for serial, assessment in assess(fleet, as_of) {
    texts.push(match release(assessment, "low") {
      :released(statement) => statement_report(statement)
      :blocked(blockers) => blocked_report(serial, as_of, blockers)
    })

    part = assessment.own_part() else continue
    texts.push(history_report(fleet.items[serial], part.history))
  }

  texts
}

test "a scrapping changes no earlier answer, gives no life back and frees nothing" (seed: u64) {
  var rng = random.new(seed)
  var lines = world_with_scrappings(edit rng).lines
  fleet = accepted_fleet(lines) else return
  index = lines.find_where(line => line.ends_with("scrapped")) else return

  // A blank line keeps the others' numbers.
  scrapping = replace(edit lines[index], "")
  without = accepted_fleet(lines) else panic("no record needs a scrapping")
  for number in 0..=last_day {
    now = day(number)
    expect answers(fleet, now - 1ms) == answers(without, now - 1ms)
    if scrapping.starts_with(date(number)) { break }
  }

  end = day(last_day)
  expect lives(fleet, end) == lives(without, end)
  before = assess(without, end)
  for serial, assessment in assess(fleet, end) {
    if release(assessment, "low") is :blocked(_) { continue }
    expect release(before[serial], "low") is :released(_)
    expect not before[serial].parts.any(part => scrapping.contains(part.history.serial))
  }
}
