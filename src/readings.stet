// Splits an aircraft's logs at its readings and works out the missing ones, wherever its totals are
// known.

import ./estimate { Contradiction, Estimate }
import ./fleet { Item }
import ./logbook { Logbook }
import ./period { Period }
import ./records { Reading, Usage }
import ./totals { Counts, Totals, count_at }

// The readings are the aircraft's own, in order of time and then line.
pub fn settled_logbook(aircraft: Item, readings: [Reading]) -> Logbook fails Contradiction {
  guess = Estimate.new(aircraft, readings)
  spans = aircraft.logbook.logs.map(log => Span { log, is_written: true })
    + guess.unlogged.map(log => Span { log, is_written: false })

  var totals = Totals.new(), settled = Logbook.new()
  totals.add(guess.opening)
  for span in spans.sorted_by(each => each.log.period.from) {
    pieces = split(span.log, readings, edit totals)
    if guess.knows(span.log.period) {
      settled.append(pieces)
    } else if span.is_written {
      settled.append([span.log])
    }
  }

  settled
}

// A written log, or the estimate for a period that has none.
data Span { log: Usage, is_written: Bool }

// Cuts a log at each reading inside it, and moves `totals` on from its start to its end.
fn split(log: Usage, readings: [Reading], edit totals: Totals) -> List<Usage> {
  var pieces = List<Usage>(), rest = log
  for reading in readings[readings.partition_point(each => each.at <= log.period.from)..] {
    before = Period.between(rest.period.from, reading.at) else continue
    after = Period.between(reading.at, rest.period.until) else break
    (flown, left) = share_out(rest.flights, totals, reading)
    totals.add(flown)
    pieces.push(Usage { ..log, period: before, flights: flown })
    rest = Usage { ..log, period: after, flights: left }
  }

  totals.add(rest.flights)
  pieces + [rest]
}

// The flights that take the totals up to the reading's, and the rest.
fn share_out(flights: Counts, totals: Totals, reading: Reading) -> (Counts, Counts) {
  var flown = Counts(), left = Counts()
  for rating, count in flights {
    rise = count_at(reading.totals, rating) - totals.at(rating)
    if not 0 <= rise <= count { panic("an estimate leaves room for each reading") }
    flown[rating] = Int(rise)
    left[rating] = count - Int(rise)
  }

  (flown, left)
}
