// Files each log in its own item's logbook.

part of fleet

fn Fleet.file_all(edit self, logs: [Usage]) fails Refusal {
  proved require @has_no_logs()
  claim @has_same_events_as(old self)
  claim if succeeds { @has_filed(logs) }

  for done, log in logs {
    invariant @has_filed(logs[..done])
    invariant @has_same_events_as(old self)

    @file(log) catch fault { fail Refusal { line: log.line, fault } }
  }
}

fn Fleet.file(edit self, log: Usage) fails Fault {
  claim @has_same_events_as(old self)

  edit item = @items.get(log.serial) else fail :unknown_serial(log.serial)
  if log.period.from < item.first_seen { fail :unknown_serial(log.serial) }
  item.logbook.add(log)
}

// Adds the logs' flights to `total`, and refuses the log that takes it past what an Int can hold.
// No part counts a log twice, so once every log has passed through here, a part's own sums fit too.
fn refuse_too_many_flights(logs: [Usage], edit total: Int) fails Refusal {
  for log in logs {
    for _, count in log.flights {
      total = total.checked_add(count)
        else fail Refusal { line: log.line, fault: :too_many_flights }
    }
  }
}

// The rest are terms for claims.

// Whether every log with flights is filed under its serial, and nothing else is but idle logs.
spec fn Fleet.has_filed(self, logs: [Usage]) -> Bool {
  is_none_lost = every log in logs {
    log.total() == 0 or any kept in @logs_of(log.serial) { identical(kept, log) }
  }

  is_none_lost and every serial: Text {
    every kept in @logs_of(serial) {
      kept.serial == serial and any log in logs { kept.is_cut_from(log) }
    }
  }
}
