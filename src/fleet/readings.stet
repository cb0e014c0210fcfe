// Hands each aircraft's readings to ../readings.stet, and keeps the logbook that comes back.

part of fleet

// Splits and fills in the aircraft's logs. The readings are in order of time and then line.
fn Fleet.apply_readings(edit self, readings: [Reading]) fails Refusal {
  proved require are_in_order(readings)
  claim @has_same_events_as(old self)
  claim if succeeds { @is_settled_from(old self, readings) }

  for done, reading in readings {
    invariant every each in readings[..done] { @items.get(each.serial)?.kind == :aircraft }

    @check_subject(reading) catch fault { fail Refusal { line: reading.line, fault } }
  }

  var contradictions = List<Contradiction>()
  by_aircraft = readings.group_by(reading => reading.serial)
  for serial, own in by_aircraft {
    invariant @has_same_events_as(old self)
    invariant every each: Text {
      if by_aircraft.has(each) and not _rest.has(each) {
        not contradictions.is_empty() or @has_settled(each, old self, readings)
      } else {
        identical(@items.get(each), (old @items).get(each))
      }
    }

    prove every reading in readings {
      reading.serial != serial or any each in own { identical(each, reading) }
    }

    @settle(serial, own) catch found { contradictions.push(found) }
  }

  if contradictions.min_by(each => (each.reading.at, each.reading.line)) is some(first) {
    fault: Fault = :impossible_reading(first.reading.serial, first.rating)
    fail Refusal { line: first.reading.line, fault }
  }
}

fn Fleet.check_subject(self, reading: Reading) fails Fault {
  item = @items.get(reading.serial) else fail :unknown_serial(reading.serial)
  if item.kind != :aircraft { fail :not_an_aircraft(reading.serial) }
  if reading.at < item.first_seen { fail :unknown_serial(reading.serial) }
}

fn Fleet.settle(edit self, serial: Str, readings: [Reading]) fails Contradiction {
  proved require are_in_order(readings), @items.get(serial)?.kind == :aircraft
  claim @has_same_events_as(old self)
  claim every other: Text {
    other == serial or identical(@items.get(other), (old @items).get(other))
  }

  claim if succeeds { @has_settled(serial, old self, readings) }

  @items[serial].logbook = settled_logbook(@item(serial), readings)
}

fn Fleet.worked_out_logs(self) -> List<Usage> {
  var logs = List<Usage>()
  for _, item in @items {
    logs.append(item.logbook.logs.filter(log => log.is_worked_out))
  }

  logs.sorted_by(log => log.line)
}

// The rest are terms for claims.

// Whether each aircraft with readings has had its logs settled, and every other item is as it was.
spec fn Fleet.is_settled_from(self, written: Fleet, readings: [Reading]) -> Bool {
  every serial: Text {
    if any reading in readings { reading.serial == serial } {
      @has_settled(serial, written, readings)
    } else {
      identical(@items.get(serial), written.items.get(serial))
    }
  }
}

spec fn Fleet.has_settled(self, serial: Str, written: Fleet, readings: [Reading]) -> Bool {
  written.items.get(serial) is some(before)
    and before.kind == :aircraft
    and @items.get(serial) is some(after)
    and identical(after, Item { ..before, logbook: after.logbook })
    and are_settled(after.logbook.logs, before, readings)
}
