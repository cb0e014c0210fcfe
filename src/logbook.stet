// The logs of one item, in order of time, with no two covering the same moment.

import ./period { Period }
import ./records { Fault, Usage }

pub type Logbook { pub readonly logs: List<Usage> = [] }
  claim every later in 0..@logs.size {
    every earlier in 0..later { @logs[earlier].period.until <= @logs[later].period.from }
  }

pub fn Logbook.new() -> Logbook { Logbook {} }

// Logs have to be added in order of their starts.
pub fn Logbook.add(edit self, log: Usage) fails Fault {
  claim fails
    == ((old @logs).last() is some(last)
      and log.period.from < last.period.until
      and last.total() + log.total() > 0)

  // A log with flights is kept whole, and nothing else is added or lost.
  claim if succeeds and log.total() > 0 { identical(@logs, old @logs + [log]) }
  claim identical(@logs, old @logs)
    or (@logs.last() is some(kept)
      and kept.is_cut_from(log)
      and identical(@logs, old @logs + [kept]))

  var start = log.period.from
  if @logs.last() is some(last) and start < last.period.until {
    if log.contradicts(last) { fail :overlapping_logs(log.serial, last.line) }
    start = last.period.until  // Both say that it was idle, so only the new stretch is kept.
  }

  if Period.between(start, log.period.until) is some(period) { @logs.push(Usage { ..log, period }) }
}

// For logs that are in order, and overlap neither each other nor those already here.
internal fn Logbook.append(edit self, logs: [Usage]) {
  claim identical(@logs, old @logs + logs)

  for log in logs {
    if @logs.last() is some(last) and log.period.from < last.period.until {
      panic("a log is only appended after the last one has ended")
    }

    @logs.push(log)
  }
}

// The logs that overlap a period. The first and the last may reach outside it.
pub fn Logbook.during(self, period: Period) -> [Usage] {
  claim result
    == @logs.filter(log => log.period.from < period.until and period.from < log.period.until)

  later = @logs[@logs.partition_point(log => log.period.until <= period.from)..]
  later[..later.partition_point(log => log.period.from < period.until)]
}
