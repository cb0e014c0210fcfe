// Splits an aircraft's logs at its readings and works out the missing ones, wherever its totals are
// known.

part proofs/readings

import ./account { Account, add_up_to, are_in_order, flights_during, sum_at }
import ./estimate { Contradiction, Estimate }
import ./fleet { Item }
import ./logbook { Logbook }
import ./period { Period }
import ./records { Reading, Usage }
import ./totals { Counts, Totals, count_at }

// The readings are the aircraft's own, in order of time and then line.
pub fn settled_logbook(aircraft: Item, readings: [Reading]) -> Logbook fails Contradiction {
  proved require are_in_order(readings)
  proved require every log in aircraft.logbook.logs { aircraft.first_seen <= log.period.from }
  claim if succeeds { are_settled(result.logs, aircraft, readings) }
  claim if succeeds {
    every log in result.logs { aircraft.first_seen <= log.period.from }
  }

  guess = Estimate.new(aircraft, readings)
  spans = in_order(aircraft.logbook.logs, guess.unlogged)

  // Saying this first makes the proof of the second claim quicker.
  prove every span in spans { aircraft.first_seen <= span.log.period.from }

  // `possible` has every span in pieces, whether or not its totals are known.
  var totals = Totals.new(), settled = Logbook.new(), possible = Logbook.new()
  totals.add(guess.opening)
  for done, span in spans {
    // Both logbooks add up to each written log so far, and `possible` adds up to each settled one.
    invariant are_done(spans[..done], settled.logs, possible.logs)

    spec settled_before = settled.logs
    spec possible_before = possible.logs
    pieces = split(span.log, readings, edit totals)
    possible.append(pieces)
    spec added = pieces
    kept: List<Usage> = if guess.knows(span.log.period) {
      pieces
    } else if span.is_written {
      [span.log]
    } else {
      []
    }

    settled.append(kept)
    proof one_more_is_done(spans[..done], settled_before, possible_before, span, kept, added)
  }

  // The estimate isn't proved, so this checks that it does make every reading true.
  account = Account { opening: guess.opening, logs: possible.logs }
  if not account.matches(readings) { panic("an estimate bears out each reading") }
  when_new = Reading { line: 0, at: aircraft.first_seen, serial: aircraft.serial, totals: Map() }
  if aircraft.has_manufacture_record and not account.matches([when_new]) {
    panic("an estimate has no flights from before the aircraft was made")
  }

  settled
}

// A written log, or the estimate for a period that has none.
data Span { log: Usage, is_written: Bool }

fn in_order(written: [Usage], unlogged: [Usage]) -> List<Span> {
  claim every log in written {
    any span in result { span.is_written and identical(span.log, log) }
  }

  claim every span in result {
    if span.is_written {
      any log in written { identical(span.log, log) }
    } else {
      span.log.is_worked_out
    }
  }

  spans = written.map(log => Span { log, is_written: true })
    + unlogged.map(log => Span { log: Usage { ..log, is_worked_out: true }, is_written: false })
  spans.sorted_by(span => span.log.period.from)
}

// Cuts a log at each reading inside it, and moves `totals` on from its start to its end.
fn split(log: Usage, readings: [Reading], edit totals: Totals) -> List<Usage> {
  claim are_pieces_of(result, log)

  var pieces = List<Usage>(), rest = log
  for reading in readings[readings.partition_point(each => each.at <= log.period.from)..] {
    invariant are_pieces_of(pieces + [rest], log)

    before = Period.between(rest.period.from, reading.at) else continue
    after = Period.between(reading.at, rest.period.until) else break
    (flown, left) = share_out(rest.flights, totals, reading)
    totals.add(flown)
    pieces.push(Usage { ..log, period: before, flights: flown })
    rest = Usage { ..log, period: after, flights: left }
  }

  totals.add(rest.flights)
  pieces + [rest]
}

// The flights that take the totals up to the reading's, and the rest.
fn share_out(flights: Counts, totals: Totals, reading: Reading) -> (Counts, Counts) {
  claim every rating: Text {
    count_at(result.0, rating) + count_at(result.1, rating) == count_at(flights, rating)
  }

  var flown = Counts(), left = Counts()
  for rating, count in flights {
    invariant every each: Text {
      count_at(flown, each) + count_at(left, each)
        == (if _rest.has(each) { 0 } else { count_at(flights, each) })
    }

    rise = count_at(reading.totals, rating) - totals.at(rating)
    if not 0 <= rise <= count { panic("an estimate leaves room for each reading") }
    flown[rating] = Int(rise)
    left[rating] = count - Int(rise)
  }

  (flown, left)
}

// The rest say what `settled_logbook` claims.

// Whether these logs can stand for the aircraft's written ones, given those of the readings that
// are its own.
pub spec fn are_settled(logs: [Usage], aircraft: Item, readings: [Reading]) -> Bool {
  written = aircraft.logbook.logs
  is_none_lost = every whole in written { add_up_to(logs, whole) and cover(logs, whole) }
  is_none_made_up = every log in logs {
    log.is_worked_out or any whole in written { is_piece_of(log, whole) }
  }

  is_none_lost
    and is_none_made_up
    and any account: Account { explains(account, logs, aircraft, readings) }
}

// Whether one account makes these logs, the written ones and the readings all true.
spec fn explains(account: Account, logs: [Usage], aircraft: Item, readings: [Reading]) -> Bool {
  starts_new = every rating: Text { account.total_by(aircraft.first_seen, rating) == 0 }

  (starts_new or not aircraft.has_manufacture_record)
    and (every log in logs { add_up_to(account.logs, log) })
    and (every log in aircraft.logbook.logs { add_up_to(account.logs, log) })
    and every reading in readings {
      reading.serial != aircraft.serial or account.bears_out(reading)
    }
}

// Whether each moment of the whole log is in one of its pieces.
spec fn cover(logs: [Usage], whole: Usage) -> Bool {
  every moment: Moment {
    if whole.period.has(moment) {
      any log in logs { is_piece_of(log, whole) and log.period.has(moment) }
    }
  }
}

spec fn is_piece_of(log: Usage, whole: Usage) -> Bool {
  log.line == whole.line
    and log.serial == whole.serial
    and log.is_worked_out == whole.is_worked_out
    and whole.period.from <= log.period.from
    and log.period.until <= whole.period.until
}
