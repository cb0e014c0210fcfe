// One way that an aircraft may have flown. Records can all be true just when some account bears
// them all out, so this is what the claims about readings are stated in. readings.stet says
// how one is made.

import ./period { Period }
import ./records { Counts, Reading, Usage }
import ./totals { Totals, count_at }

// `opening` has the flights from before it was first seen, and `logs` has all that it made since.
pub data Account { opening: Counts, logs: List<Usage> }

// Whether each reading gives just the totals that the account does. The logs and the readings are
// in order of time.
pub fn Account.matches(self, readings: [Reading]) -> Bool {
  proved require are_in_order(readings)
  proved require every later in 0..@logs.size {
    every earlier in 0..later { @logs[earlier].period.until <= @logs[later].period.from }
  }

  claim if result {
    every reading in readings { @bears_out(reading) }
  }

  var totals = Totals.new(), ended: Size = 0
  totals.add(@opening)
  for done, reading in readings {
    invariant every earlier in readings[..done] { @bears_out(earlier) }
    invariant every log in @logs[..ended] { done > 0 and log.period.until <= readings[done - 1].at }

    while @logs.get(ended) is some(next) and next.period.until <= reading.at {
      invariant every log in @logs[..ended] { log.period.until <= reading.at }
      invariant every rating: Text {
        totals.at(rating) == count_at(@opening, rating) + sum_at(@logs[..ended], rating)
      }

      totals.add(next.flights)
      ended += 1
    }

    prove every log in @logs[ended..] { log.period.until > reading.at }
    prove every rating: Text { totals.at(rating) == @total_by(reading.at, rating) }
    if not totals.are(reading.totals) { return false }
  }

  true
}

// Whether the account has no flights up to this moment.
pub fn Account.starts_from_zero(self, moment: Moment) -> Bool {
  claim if result {
    every rating: Text { @total_by(moment, rating) == 0 }
  }

  @opening.all((_, count) => count == 0) and @logs.all(log => moment < log.period.until)
}

// The rest are a promise, and then the terms for claims. They take a log's flights to be made just
// before it ends.

// Logs that cover the time between two known totals add up to the difference.
pub proof fn logs_that_meet_add_up(account: Account, logs: [Usage], rating: Str) {
  require not logs.is_empty()
  require every log in logs { add_up_to(account.logs, log) }
  require every at in 1..logs.size { logs[at - 1].period.until == logs[at].period.from }

  claim sum_at(logs, rating)
    == account.total_by(logs[logs.size - 1].period.until, rating)
      - account.total_by(logs[0].period.from, rating)

  if logs.size > 1 {
    logs_that_meet_add_up(account, logs[..logs.size - 1], rating)
  }
}

pub spec fn Account.total_by(self, moment: Moment, rating: Str) -> Int {
  count_at(@opening, rating)
    + @logs.sum(log => if log.period.until <= moment { count_at(log.flights, rating) } else { 0 })
}

pub spec fn Account.bears_out(self, reading: Reading) -> Bool {
  every rating: Text {
    @total_by(reading.at, rating) == count_at(reading.totals, rating)
  }
}

// Whether the logs have just this one's flights during its period, rating by rating.
pub spec fn add_up_to(logs: [Usage], whole: Usage) -> Bool {
  every rating: Text {
    flights_during(logs, whole.period, rating) == count_at(whole.flights, rating)
  }
}

pub spec fn flights_during(logs: [Usage], period: Period, rating: Str) -> Int {
  logs.sum(log => {
    if period.from < log.period.until <= period.until { count_at(log.flights, rating) } else { 0 }
  })
}

pub spec fn sum_at(logs: [Usage], rating: Str) -> Int {
  logs.sum(log => count_at(log.flights, rating))
}

pub spec fn are_in_order(readings: [Reading]) -> Bool {
  every later in 0..readings.size {
    every earlier in 0..later { readings[earlier].at <= readings[later].at }
  }
}
