// Splits an aircraft's logs at its readings and fills in the missing ones, wherever its totals are
// known. Three other modules serve this one:
// - estimate.stet goes first. It finds a reading that can't be true, or else says where the totals
//   are known, and supposes some flights for the time that has no log. It isn't proved.
// - account.stet goes last. An account is one way that the aircraft may have flown, which here is
//   its written logs and the supposed ones, cut at every reading. It's proved to match the readings
//   only if it makes them all true, so supposed flights that don't fit them are a panic.
// - totals.stet has the running total at each rating, for each walk through the logs.
// The aircraft keeps the pieces of that account where its totals are known. Elsewhere it keeps its
// written logs whole, and the supposed ones are dropped.

part proofs/readings

import ./account { Account, add_up_to, are_in_order, flights_during, sum_at }
import ./estimate { Contradiction, Estimate }
import ./fleet { Item }
import ./logbook { Logbook }
import ./period { Period }
import ./records { Counts, Reading, Usage }
import ./totals { Totals, count_at }

// The readings are the aircraft's own, in order of time and then line.
pub fn split_and_fill(aircraft: Item, readings: [Reading]) -> Logbook fails Contradiction {
  proved require are_in_order(readings)
  proved require every log in aircraft.logbook.logs { aircraft.first_seen <= log.period.from }
  claim if succeeds { can_stand_for(result.logs, aircraft, readings) }
  claim if succeeds {
    every log in result.logs { aircraft.first_seen <= log.period.from }
  }

  estimated = Estimate.new(aircraft, readings)
  drafts = in_order(aircraft.logbook.logs, estimated.unlogged)

  // Saying this first makes the proof of the second claim quicker.
  prove every draft in drafts { aircraft.first_seen <= draft.log.period.from }

  // `possible` has every draft in pieces, whether or not its totals are known.
  var totals = Totals.new(), logbook = Logbook.new(), possible = Logbook.new()
  totals.add(estimated.opening)
  for done, draft in drafts {
    // Both logbooks add up to each written log so far, and `possible` adds up to each one in
    // `logbook`.
    invariant are_done(drafts[..done], logbook.logs, possible.logs)

    spec logbook_before = logbook.logs
    spec possible_before = possible.logs
    pieces = split(draft.log, readings, edit totals)
    possible.append(pieces)
    spec added = pieces
    kept: List<Usage> = if estimated.knows(draft.log.period) {
      pieces
    } else if draft.is_written {
      [draft.log]
    } else {
      []
    }

    logbook.append(kept)
    proof one_more_is_done(drafts[..done], logbook_before, possible_before, draft, kept, added)
  }

  // The estimate isn't proved, so this checks that it does make every reading true.
  account = Account { opening: estimated.opening, logs: possible.logs }
  if not account.matches(readings) { panic("an estimate bears out each reading") }
  if aircraft.has_manufacture_record and not account.starts_from_zero(aircraft.first_seen) {
    panic("an estimate has no flights from before the aircraft was made")
  }

  logbook
}

// A log that has yet to be split: a written one, or the estimate for a period that has none.
data Draft { log: Usage, is_written: Bool }

fn in_order(written: [Usage], unlogged: [Usage]) -> List<Draft> {
  claim every log in written {
    any draft in result { draft.is_written and identical(draft.log, log) }
  }

  claim every draft in result {
    if draft.is_written {
      any log in written { identical(draft.log, log) }
    } else {
      draft.log.is_worked_out
    }
  }

  drafts = written.map(log => Draft { log, is_written: true })
    + unlogged.map(log => Draft { log: Usage { ..log, is_worked_out: true }, is_written: false })
  drafts.sorted_by(draft => draft.log.period.from)
}

// Cuts a log at each reading inside it, and moves `totals` on from its start to its end.
fn split(log: Usage, readings: [Reading], edit totals: Totals) -> List<Usage> {
  claim are_pieces_of(result, log)

  var pieces = List<Usage>(), rest = log
  for reading in readings[readings.partition_point(each => each.at <= log.period.from)..] {
    invariant are_pieces_of(pieces + [rest], log)

    before = Period.between(rest.period.from, reading.at) else continue
    after = Period.between(reading.at, rest.period.until) else break
    (flown, left) = share_out(rest.flights, totals, reading)
    totals.add(flown)
    pieces.push(Usage { ..log, period: before, flights: flown })
    rest = Usage { ..log, period: after, flights: left }
  }

  totals.add(rest.flights)
  pieces + [rest]
}

// The flights that take the totals up to the reading's, and the rest.
fn share_out(flights: Counts, totals: Totals, reading: Reading) -> (Counts, Counts) {
  claim every rating: Text {
    count_at(result.0, rating) + count_at(result.1, rating) == count_at(flights, rating)
  }

  var flown = Counts(), left = Counts()
  for rating, count in flights {
    invariant every each: Text {
      count_at(flown, each) + count_at(left, each)
        == (if _rest.has(each) { 0 } else { count_at(flights, each) })
    }

    rise = count_at(reading.totals, rating) - totals.at(rating)
    if not 0 <= rise <= count { panic("an estimate leaves room for each reading") }
    flown[rating] = Int(rise)
    left[rating] = count - Int(rise)
  }

  (flown, left)
}

// The rest say what `split_and_fill` claims.

// Whether these logs can stand for the aircraft's written ones, given those of the readings that
// are its own.
pub spec fn can_stand_for(logs: [Usage], aircraft: Item, readings: [Reading]) -> Bool {
  written = aircraft.logbook.logs
  is_none_lost = every whole in written { add_up_to(logs, whole) and cover(logs, whole) }
  is_none_made_up = every log in logs {
    log.is_worked_out or any whole in written { is_piece_of(log, whole) }
  }

  is_none_lost
    and is_none_made_up
    and any account: Account { explains(account, logs, aircraft, readings) }
}

// Whether one account makes these logs, the written ones and the readings all true.
spec fn explains(account: Account, logs: [Usage], aircraft: Item, readings: [Reading]) -> Bool {
  starts_new = every rating: Text { account.total_by(aircraft.first_seen, rating) == 0 }

  (starts_new or not aircraft.has_manufacture_record)
    and (every log in logs { add_up_to(account.logs, log) })
    and (every log in aircraft.logbook.logs { add_up_to(account.logs, log) })
    and every reading in readings {
      reading.serial != aircraft.serial or account.bears_out(reading)
    }
}

// Whether each moment of the whole log is in one of its pieces.
spec fn cover(logs: [Usage], whole: Usage) -> Bool {
  every moment: Moment {
    if whole.period.has(moment) {
      any log in logs { is_piece_of(log, whole) and log.period.has(moment) }
    }
  }
}

spec fn is_piece_of(log: Usage, whole: Usage) -> Bool {
  log.line == whole.line
    and log.serial == whole.serial
    and log.is_worked_out == whole.is_worked_out
    and whole.period.from <= log.period.from
    and log.period.until <= whole.period.until
}
