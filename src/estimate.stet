// Compares an aircraft's readings with its logs, to find how few flights can be missing from the
// logs. Refuses the readings if no number would make them all true.

import ./fleet { Item }
import ./life { Flights }
import ./records { Reading, Usage }
import ./totals { Counts, Totals, count_at }

// The first reading that can't be true along with the logs and the readings before it.
pub data Contradiction { reading: Reading, rating: Text }

// The readings are the aircraft's own, in order of time and then line.
pub fn check(aircraft: Item, readings: [Reading]) fails Contradiction {
  var totals = Totals.new()
  for at, run in runs_of(aircraft, readings) {
    _ = run.fewest_unlogged(edit totals, is_new: at == 0 and aircraft.has_manufacture_record)
  }
}

// Logs that meet end to end, with the readings in them and at their ends. A reading that touches no
// log is a run of its own, and so is the moment when the aircraft was first seen.
type Run { from: Moment, until: Moment, logs: [Usage], readings: [Reading] }

// The runs up to the last that has a reading.
fn runs_of(aircraft: Item, all_readings: [Reading]) -> List<Run> {
  var runs = List<Run>(), from = aircraft.first_seen
  var logs = aircraft.logbook.logs[..], readings = all_readings
  loop {
    var until = from, log_count = 0
    while logs.get(log_count) is some(log) and log.period.from == until {
      until = log.period.until
      log_count += 1
    }

    reading_count = readings.partition_point(reading => reading.at <= until)
    runs.push(Run { from, until, logs: logs[..log_count], readings: readings[..reading_count] })
    logs = logs[log_count..]
    readings = readings[reading_count..]

    next = readings.first() else return runs
    from = min(next.at, logs.first()?.period.from else next.at)
  }
}

// The flights at one rating that there may have been just before a run, where no log has them.
type Bounds { fewest: Flights = 0, most: Flights = 0 }

// The fewest flights between the last run and this one that make its readings true. There can't be
// any if the aircraft is new. Moves `totals` on from the end of the last run to the end of this.
fn Run.fewest_unlogged(self, edit totals: Totals, is_new: Bool) -> Counts fails Contradiction {
  var unlogged = Map<Text, Bounds>(), logs = @logs
  if not is_new and @readings.first() is some(first) {
    for rating, most in first.totals { unlogged[rating] = Bounds { most } }
  }

  for at, reading in @readings {
    while logs.first() is some(log) and log.period.until <= reading.at {
      totals.add(log.flights)
      logs = logs[1..]
    }

    previous = @readings[max(at - 1, 0)]
    around = @log_around(reading.at)
    for rating in (reading.totals.keys() + previous.totals.keys() + totals.ratings()).sorted() {
      // The flights that no finished log has are unlogged, or else in the log that's under way.
      excess = count_at(reading.totals, rating) - totals.at(rating)
      under_way = if around is some(log) { count_at(log.flights, rating) } else { 0 }
      edit bounds = unlogged.get_or_insert(rating, Bounds {})
      fewest = max(i128(bounds.fewest), excess - under_way)
      most = min(i128(bounds.most), excess)
      if fewest > most or not can_follow(previous, reading, rating) {
        fail Contradiction { reading, rating }
      }

      bounds = Bounds { fewest: Int(fewest), most: Int(most) }
    }
  }

  flights = Counts.of_pairs(unlogged.map((rating, bounds) => (rating, bounds.fewest)))
  totals.add(flights)
  for log in logs { totals.add(log.flights) }
  flights
}

// The log that has begun before this moment, and ends after it.
fn Run.log_around(self, moment: Moment) -> read Usage? {
  log = try @logs.get(@logs.partition_point(each => each.period.until <= moment))
  if log.period.from < moment { log } else { none }
}

// A total never falls, and it takes time to rise.
fn can_follow(earlier: Reading, later: Reading, rating: Str) -> Bool {
  rise = count_at(later.totals, rating) - count_at(earlier.totals, rating)
  rise == 0 or (rise > 0 and earlier.at < later.at)
}
