import ./helpers { fleet_with }
import ./records { Refusal }

// The line, the aircraft and the rating of a contradiction.
fn verdict(lines: [Str]) -> Text {
  _ = fleet_with(lines.join("\n")) catch e {
    Refusal(refusal) = e else panic("{e}")
    :impossible_reading(serial, rating) = refusal.fault else panic("{e}")
    return "{refusal.line} {serial} {rating}"
  }

  "accepted"
}

const acquired = "2020-01-01 N2 acquired as JET"

test "a new aircraft has flown nothing, but an acquired one may have" {
  expect verdict(["2020-01-01 N1 had flown short=1"]) == "1 N1 short"
  expect verdict(["2020-01-01 N2 had flown short=1", acquired]) == "accepted"
}

test "readings at one moment have to agree, and a rating that's left out is 0" {
  first = "2020-02-01 N1 had flown short=5 rough=0"
  expect verdict([first, "2020-02-01 N1 had flown short=5"]) == "accepted"
  expect verdict([first, "2020-02-01 N1 had flown short={each(4, 6)}"]) == "2 N1 short"
  expect verdict([first, "2020-02-01 N1 had flown rough=0"]) == "2 N1 short"
}

test "an acquired aircraft's total includes the flights in its logs" {
  log = "2020-01-01..2020-02-01 N2 flew short=10"
  expect verdict([log, "2020-03-01 N2 had flown short=10", acquired]) == "accepted"
  expect verdict([log, "2020-03-01 N2 had flown short=9", acquired]) == "2 N2 short"
}

// February's totals aren't known, as January has no log.
fn after_mid_february(reading: Str) -> Text {
  verdict([
    reading,
    "2020-02-01..2020-03-01 N1 flew short=10",
    "2020-03-01..2020-04-01 N1 flew short=20",
    "2020-04-01..2020-05-01 N1 flew short=40",
    "2020-02-10 N1 had flown short=100",
    "2020-02-15 N1 had flown short=103",
  ])
}

test "logs bound a total from both sides, even where their own totals aren't known" {
  (date, fewest, most) =
    each(("2020-02-20", 103, 110), ("2020-04-01", 123, 130), ("2020-04-10", 123, 170))
  for total in [fewest, most] {
    expect after_mid_february("{date} N1 had flown short={total}") == "accepted"
  }

  for total in [fewest - 1, most + 1] {
    expect after_mid_february("{date} N1 had flown short={total}") == "1 N1 short"
  }
}

test "time with no log can have any number of flights, but not fewer than none" {
  expect after_mid_february("2020-05-02 N1 had flown short={each(163, 9_999)}") == "accepted"
  expect after_mid_february("2020-05-02 N1 had flown short=162") == "1 N1 short"
}

test "the earliest wrong reading of any aircraft is named, with its first wrong rating" {
  expect verdict([
    "2020-01-02 N1 had flown short=5",
    "2020-04-01 N1 had flown short=4",
    "2020-03-01 N2 had flown short=4 rough=4",
    "2020-02-01 N2 had flown short=5 rough=5",
    acquired,
  ]) == "3 N2 rough"
}

test "totals may pass the largest reading" {
  lines: List<Str> = [
    acquired,
    "2020-01-01 N2 had flown short=9223372036854775807",
    "2020-01-01..2020-02-01 N2 flew short=9223372036854775807",
  ]

  expect verdict(lines) == "accepted"
  expect verdict(lines + ["2020-03-01 N2 had flown short=9223372036854775807"]) == "4 N2 short"
}
