// Hands each aircraft's readings to ../readings.stet, and keeps the logbook that comes back.

part of fleet

// A reading has to be of an aircraft that exists by then.
fn Fleet.check_subjects(self, readings: [Reading]) fails Refusal {
  claim if succeeds {
    every reading in readings { @items.get(reading.serial)?.kind == :aircraft }
  }

  for reading in readings {
    @check_subject(reading) catch fault { fail Refusal { line: reading.line, fault } }
  }
}

fn Fleet.check_subject(self, reading: Reading) fails Fault {
  item = @items.get(reading.serial) else fail :unknown_serial(reading.serial)
  if item.kind != :aircraft { fail :not_an_aircraft(reading.serial) }
  if reading.at < item.first_seen { fail :unknown_serial(reading.serial) }
}

// Splits and fills in each aircraft's logs, or returns the refusal of the earliest reading that
// can't be true. The readings are in order of time and then line.
fn Fleet.apply_readings(edit self, readings: [Reading]) -> Refusal? {
  proved require are_in_order(readings)
  proved require every reading in readings { @items.get(reading.serial)?.kind == :aircraft }
  claim @has_same_events_as(old self)
  claim if result is none { @has_applied(old self, readings) }

  var contradictions = List<Contradiction>()
  by_aircraft = readings.group_by(reading => reading.serial)
  for serial, own in by_aircraft {
    invariant @has_same_events_as(old self)
    invariant every each: Text {
      if by_aircraft.has(each) and not _rest.has(each) {
        not contradictions.is_empty() or @has_applied_to(each, old self, readings)
      } else {
        identical(@items.get(each), (old @items).get(each))
      }
    }

    prove every reading in readings {
      reading.serial != serial or any each in own { identical(each, reading) }
    }

    @apply_own_readings(serial, own) catch found { contradictions.push(found) }
  }

  first = try contradictions.min_by(each => (each.reading.at, each.reading.line))
  fault: Fault = :impossible_reading(first.reading.serial, first.rating)
  Refusal { line: first.reading.line, fault }
}

fn Fleet.apply_own_readings(edit self, serial: Str, readings: [Reading]) fails Contradiction {
  proved require are_in_order(readings), @items.get(serial)?.kind == :aircraft
  claim @has_same_events_as(old self)
  claim every other: Text {
    other == serial or identical(@items.get(other), (old @items).get(other))
  }

  claim if succeeds { @has_applied_to(serial, old self, readings) }

  @items[serial].logbook = split_and_fill(@item(serial), readings)
}

fn Fleet.worked_out_logs(self) -> List<Usage> {
  var logs = List<Usage>()
  for _, item in @items {
    logs.append(item.logbook.logs.filter(log => log.is_worked_out))
  }

  logs.sorted_by(log => log.line)
}

// The rest are terms for claims.

// Whether each aircraft with readings has had its logs split and filled, and every other item is
// as it was.
spec fn Fleet.has_applied(self, written: Fleet, readings: [Reading]) -> Bool {
  every serial: Text {
    if any reading in readings { reading.serial == serial } {
      @has_applied_to(serial, written, readings)
    } else {
      identical(@items.get(serial), written.items.get(serial))
    }
  }
}

spec fn Fleet.has_applied_to(self, serial: Str, written: Fleet, readings: [Reading]) -> Bool {
  written.items.get(serial) is some(before)
    and before.kind == :aircraft
    and @items.get(serial) is some(after)
    and identical(after, Item { ..before, logbook: after.logbook })
    and can_stand_for(after.logbook.logs, before, readings)
}
