import ./helpers { day, fleet_with }

// Each of an aircraft's logs, as its line, its days and its flights.
fn logs_of(serial: Str, lines: [Str]) -> List<Text> {
  fleet_with(lines.join("\n")).items[serial].logbook.logs.map(log => {
    period = "{(log.period.from - day(0)) / 24h}..{(log.period.until - day(0)) / 24h}"
    counts = log.flights.filter((_, count) => count > 0).map((rating, count) => " {rating}={count}")
    "{if log.is_worked_out { "from " } else { "" }}{log.line}: {period}{counts.join("")}"
  })
}

test "a log is split at each reading, and keeps its line and its order of ratings" {
  lines: List<Str> = [
    "2020-01-08 N1 had flown rough=1 short=4",
    "2020-01-04 N1 had flown rough=1 short=4",
    "2020-01-04 N1 had flown rough=1 short=4",
    "2020-01-01..2020-01-11 N1 flew short=10 rough=3",
  ]

  expect logs_of("N1", lines) == ["4: 0..3 short=4 rough=1", "4: 3..7", "4: 7..10 short=6 rough=2"]
}

test "totals are known backward through logs that meet, and from inside an idle log" {
  lines: List<Str> = [
    "2020-01-01..2020-01-05 N2 flew short=10",
    "2020-01-05..2020-01-08 N2 stored",
    "2020-01-06..2020-01-11 N2 flew short=0",
    "2020-01-03 N2 had flown short=104",
    "2020-01-01 N2 acquired as JET",
  ]

  expect logs_of("N2", lines) == ["1: 0..4 short=10", "2: 4..7", "3: 7..10"]
  expect logs_of("N2", lines + ["2020-01-10 N2 had flown short=110"])
    == ["1: 0..2 short=4", "1: 2..4 short=6", "2: 4..7", "3: 7..9", "3: 9..10"]
}

test "readings inside a log don't make its totals known, even if they leave one answer" {
  lines: List<Str> = [
    "2020-01-03..2020-01-11 N1 flew short=10",
    "2020-01-04 N1 had flown short=100",
    "2020-01-08 N1 had flown short=110",
  ]

  expect logs_of("N1", lines) == ["1: 2..10 short=10"]
}

test "a piece with no flights may overlap another idle log" {
  lines: List<Str> = [
    "2020-01-01..2020-01-11 N1 flew short=10",
    "2020-01-04 N1 had flown short=0",
    "2020-01-01..2020-01-04 E1 stored",
  ]

  expect logs_of("N1", lines) == ["1: 0..3", "1: 3..10 short=10"]
}

test "a worked-out log has the line and the order of the first reading at or after its end" {
  lines: List<Str> = [
    "2020-01-11 N1 had flown short=30 rough=3",
    "2020-01-08 N1 had flown rough=3 short=24",
    "2020-01-08 N1 had flown short=24 rough=3",
    "2020-01-05..2020-01-11 N1 flew short=10",
    "2020-01-21 N1 had flown short=30 rough=3",
  ]

  expect logs_of("N1", lines)
    == ["from 2: 0..4 rough=3 short=20", "4: 4..7 short=4", "4: 7..10 short=6", "from 5: 10..20"]
}

test "nothing is worked out beside a log whose totals aren't known" {
  lines: List<Str> = ["2020-01-03..2020-01-05 N1 stored", "2020-01-11 N1 had flown short=0"]
  expect logs_of("N1", lines) == ["1: 2..4"]
}

test "an acquired aircraft's flights are worked out only from its first known total" {
  lines: List<Str> = [
    "2020-01-03 N2 had flown short=9000",
    "2020-01-11 N2 had flown short=9007",
    "2020-01-01 N2 acquired as JET",
  ]

  expect logs_of("N2", lines) == ["from 2: 2..10 short=7"]
}
