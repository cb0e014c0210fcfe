// Compares each item's logs with the logs and the readings of whatever held it at the time.

part of fleet

data Clashes {
  with_a_log: Refusal? = none,     // the first log that overlaps one of something around its item
  with_readings: Refusal? = none,  // the lowest line that an aircraft's readings account for
}

// One pass over the written logs looks for both kinds, since most of the work is finding each log's
// rides. It stops at a clash with a log, which is the one that `Fleet.new` reports.
fn Fleet.find_clashes(self, logs: [Usage], readings: [Reading]) -> Clashes {
  proved require every log in logs {
    log.total() == 0
      or (@items.get(log.serial) is some(item) and item.first_seen <= log.period.from)
  }

  claim if result.with_a_log is none and result.with_readings is none {
    every log in logs { @is_checked(log) and @defers_to(readings, log) }
  }

  coverage = @coverage_by(readings)
  var refusals = List<Refusal>()
  for done, log in logs {
    invariant every checked in logs[..done] { @is_checked(checked) }
    invariant not refusals.is_empty()
      or every checked in logs[..done] { @defers_to(readings, checked) }

    // Most logs are an aircraft's, and nothing holds one of those.
    item = @item(log.serial)
    proof nothing_carries_an_aircraft(self, log.serial)
    if item.kind == :aircraft { continue }

    proof always_has_model(self, log.serial)
    rides = rides_of(self, item, log.period)
    @check_against_carriers(log, rides) catch fault {
      return Clashes { with_a_log: Refusal { line: log.line, fault } }
    }

    check_against_readings(log, rides, coverage) catch fault {
      refusals.push(Refusal { line: log.line, fault })
      continue
    }

    prove every carrier: Carrier, moment: Moment {
      if log.period.has(moment) and carrier.carries(self, log.serial, moment) {
        item.first_seen > moment
          or (item.models.name_at(moment) is some(model)
            and has_ride(rides, carrier, model, moment))
      }
    }
  }

  Clashes { with_readings: refusals.min_by(refusal => refusal.line) }
}

// An item's own log mustn't contradict the log of anything that held it at the time.
fn Fleet.check_against_carriers(self, log: Usage, rides: [Ride]) fails Fault {
  proved require @items.get(log.serial) is some(item)
    and are_rides_of(rides, self, item, log.period)
  claim if succeeds { @is_checked(log) }

  proof always_has_model(self, log.serial)
  for done, ride in rides {
    invariant every earlier in rides[..done] {
      every other in @logs_of(earlier.carrier) {
        if earlier.carrier != log.serial
            and other.period.from < earlier.period.until
            and earlier.period.from < other.period.until {
          log.total() == 0 and other.total() == 0
        }
      }
    }

    if ride.carrier == log.serial { continue }
    for other in @item(ride.carrier).logbook.during(ride.period) {
      if log.contradicts(other) { fail :overlapping_logs(log.serial, other.line) }
    }
  }
}

// The time that an aircraft's readings account for. There's none if it was acquired, and was read
// at just one moment.
data Coverage { from: Moment, until: Moment }

// Each runs from an aircraft's manufacture, or else its first reading, until its last reading.
fn Fleet.coverage_by(self, readings: [Reading]) -> Map<Text, Coverage> {
  claim every serial: Text, moment: Moment {
    if @is_read_at(readings, serial, moment) {
      result.get(serial) is some(covered) and covered.from <= moment < covered.until
    }
  }

  var coverage = Map<Text, Coverage>()
  for done, reading in readings {
    invariant every each in readings[..done] {
      coverage.get(each.serial) is some(covered)
        and @items.get(each.serial) is some(item)
        and covered.from <= (if item.has_manufacture_record { item.first_seen } else { each.at })
        and each.at <= covered.until
    }

    aircraft = @item(reading.serial)
    from = if aircraft.has_manufacture_record { aircraft.first_seen } else { reading.at }
    edit covered = coverage.get_or_insert(reading.serial, Coverage { from, until: reading.at })
    covered = Coverage { from: min(covered.from, from), until: max(covered.until, reading.at) }
  }

  coverage
}

// Readings are compared only with their aircraft's own logs, so any other log could give a part
// fewer flights than they show.
fn check_against_readings(log: Usage, rides: [Ride], coverage: Map<Text, Coverage>) fails Fault {
  claim if succeeds and log.total() > 0 {
    every carrier: Carrier, model: Text, moment: Moment {
      if has_ride(rides, carrier, model, moment) and coverage.get(carrier.serial) is some(covered) {
        not covered.from <= moment < covered.until
      }
    }
  }

  for ride in rides {
    covered = coverage.get(ride.carrier) else continue
    if max(covered.from, ride.period.from) < min(covered.until, ride.period.until)
        and not log.is_idle() {
      fail :covered_by_readings(log.serial, ride.carrier)
    }
  }
}

// The rest are terms for claims.

// Whether an item's log only ever overlaps that of something around it when both are idle.
pub spec fn Fleet.logs_agree(self) -> Bool {
  every serial: Text {
    every log in @logs_of(serial) { @agrees_with_carriers(serial, log) }
  }
}

pub spec fn Fleet.agrees_with_carriers(self, serial: Str, log: Usage) -> Bool {
  every carrier: Carrier, moment: Moment {
    if log.period.has(moment)
        and carrier.serial != serial
        and carrier.carries(self, serial, moment) {
      every other in @logs_of(carrier.serial) {
        if other.period.has(moment) { log.total() == 0 and other.total() == 0 }
      }
    }
  }
}

// Whether the log gives its item no flights while the readings of an aircraft around it account for
// them.
spec fn Fleet.defers_to(self, readings: [Reading], log: Usage) -> Bool {
  every carrier: Carrier, moment: Moment {
    if log.period.has(moment)
        and carrier.serial != log.serial
        and carrier.carries(self, log.serial, moment)
        and @is_read_at(readings, carrier.serial, moment) {
      log.total() == 0
    }
  }
}

// Whether the aircraft's totals were read later, and it had been made by then, or else read.
spec fn Fleet.is_read_at(self, readings: [Reading], serial: Str, moment: Moment) -> Bool {
  has_begun = if @items.get(serial) is some(item) and item.has_manufacture_record {
    item.first_seen <= moment
  } else {
    any reading in readings { reading.serial == serial and reading.at <= moment }
  }

  has_begun and any reading in readings { reading.serial == serial and moment < reading.at }
}
