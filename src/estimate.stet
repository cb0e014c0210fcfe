// Compares an aircraft's readings with its logs, to find where its totals are known and how few
// flights the logs can have left out. Refuses the readings if no number would make them all true.
// readings.stet says how this is used.

import ./account { are_in_order }
import ./fleet { Item }
import ./life { Flights }
import ./period { Period }
import ./records { Counts, Reading, Usage }
import ./totals { Totals, count_at }

// The first reading that can't be true along with the logs and the readings before it.
pub data Contradiction { reading: Reading, rating: Text }

// The fewest flights that the logs can have left out. They're exact between two known totals.
pub data Estimate {
  opening: Counts = Map(),     // before the aircraft was first seen
  unlogged: List<Usage> = [],  // for periods that have no log and no reading inside them
  known: Set<Moment> = Set(),  // the ends of logs, and of those periods, where totals are known
}

// The readings are the aircraft's own, in order of time and then line.
pub fn Estimate.new(aircraft: Item, readings: [Reading]) -> Estimate fails Contradiction {
  proved require are_in_order(readings)
  proved require every log in aircraft.logbook.logs { aircraft.first_seen <= log.period.from }
  claim if succeeds {
    every log in result.unlogged { aircraft.first_seen <= log.period.from }
  }

  var found = Estimate {}, totals = Totals.new()
  runs = runs_of(aircraft, readings)
  for at, run in runs {
    is_new = at == 0 and aircraft.has_manufacture_record
    flights = run.fewest_unlogged(edit totals, is_new)
    if at == 0 {
      found.opening = flights
    } else if run.readings.first() is some(first) {
      period = Period { from: runs[at - 1].until, until: run.from }
      found.unlogged.push(Usage { line: first.line, serial: aircraft.serial, period, flights })
    }

    if is_new or run.readings.any(reading => run.has_known_totals_from(reading)) {
      found.known.add(run.from)
      for log in run.logs { found.known.add(log.period.until) }
    }
  }

  found
}

// Whether the totals are known at both ends of a log's period, or an unlogged one.
pub fn Estimate.knows(self, period: Period) -> Bool {
  @known.has(period.from) and @known.has(period.until)
}

// Logs that meet end to end, with the readings in them and at their ends. A reading that touches no
// log is a run of its own, and so is the moment when the aircraft was first seen.
type Run { from: Moment, until: Moment, logs: [Usage], readings: [Reading] }

// The runs up to the last that has a reading.
fn runs_of(aircraft: Item, all_readings: [Reading]) -> List<Run> {
  proved require are_in_order(all_readings)
  proved require every log in aircraft.logbook.logs { aircraft.first_seen <= log.period.from }
  claim every run in result { aircraft.first_seen <= run.until }

  var runs = List<Run>(), from = aircraft.first_seen
  var logs = aircraft.logbook.logs[..], readings = all_readings
  loop {
    invariant every log in logs { aircraft.first_seen <= log.period.from }

    var until = from, log_count = 0
    while logs.get(log_count) is some(log) and log.period.from == until {
      until = log.period.until
      log_count += 1
    }

    reading_count = readings.partition_point(reading => reading.at <= until)
    runs.push(Run { from, until, logs: logs[..log_count], readings: readings[..reading_count] })
    logs = logs[log_count..]
    readings = readings[reading_count..]

    next = readings.first() else return runs
    from = min(next.at, logs.first()?.period.from else next.at)
  }
}

// The flights at one rating that there may have been just before a run, where no log has them.
type Bounds { fewest: Flights = 0, most: Flights = 0 }

// The fewest flights between the last run and this one that make its readings true. There can't be
// any if the aircraft is new. Moves `totals` on from the end of the last run to the end of this.
fn Run.fewest_unlogged(self, edit totals: Totals, is_new: Bool) -> Counts fails Contradiction {
  var unlogged = Map<Text, Bounds>(), logs = @logs
  if not is_new and @readings.first() is some(first) {
    for rating, most in first.totals { unlogged[rating] = Bounds { most } }
  }

  for at, reading in @readings {
    while logs.first() is some(log) and log.period.until <= reading.at {
      totals.add(log.flights)
      logs = logs[1..]
    }

    previous = @readings[max(at - 1, 0)]
    around = @log_around(reading.at)
    for rating in (reading.totals.keys() + previous.totals.keys() + totals.ratings()).sorted() {
      // The flights that no finished log has are unlogged, or else in the log that's under way.
      excess = count_at(reading.totals, rating) - totals.at(rating)
      under_way = if around is some(log) { count_at(log.flights, rating) } else { 0 }
      edit bounds = unlogged.get_or_insert(rating, Bounds {})
      fewest = max(i128(bounds.fewest), excess - under_way)
      most = min(i128(bounds.most), excess)
      if fewest > most or not can_follow(previous, reading, rating) {
        fail Contradiction { reading, rating }
      }

      bounds = Bounds { fewest: Int(fewest), most: Int(most) }
    }
  }

  flights = Counts.of_pairs(unlogged.map((rating, bounds) => (rating, bounds.fewest)))
  totals.add(flights)
  for log in logs { totals.add(log.flights) }
  flights
}

// A reading gives the totals all through its run, unless it's inside a log with flights.
fn Run.has_known_totals_from(self, reading: Reading) -> Bool {
  log = @log_around(reading.at) else return true
  log.is_idle()
}

// The log that has begun before this moment, and ends after it.
fn Run.log_around(self, moment: Moment) -> read Usage? {
  log = try @logs.get(@logs.partition_point(each => each.period.until <= moment))
  if log.period.from < moment { log } else { none }
}

// A total never falls, and it takes time to rise.
fn can_follow(earlier: Reading, later: Reading, rating: Str) -> Bool {
  rise = count_at(later.totals, rating) - count_at(earlier.totals, rating)
  rise == 0 or (rise > 0 and earlier.at < later.at)
}
