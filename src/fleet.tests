import ./helpers { already_read, day, days, fleet_with, records_with }

fn refusal_of(lines: Str) -> Text {
  _ = fleet_with(lines) catch e { return "{e}" }
  "accepted"
}

test "a part can be swapped on one date, whatever the order of the lines" {
  fleet = fleet_with("""
    2020-01-06 D1 installed in M2
    2020-01-06 D1 removed from M1
    2020-01-06 M2 made as CORE
    """)

  expect fleet.item("D1").assemblies.during(days(0, 9)) == [("M1", days(0, 5)), ("M2", days(5, 9))]
}

test "modifications, ratings and overhauls are kept" {
  fleet = fleet_with("""
    2020-01-03 D1 modified to DISK-B
    2020-01-04 E1 rated high
    2020-01-05 D1 overhauled
    """)

  expect fleet.item("D1").models.during(days(0, 9))
    == [("DISK", days(0, 2)), ("DISK-B", days(2, 9))]
  expect fleet.item("E1").ratings.during(days(0, 9)) == [("low", days(0, 3)), ("high", days(3, 9))]
  expect fleet.item("D1").overhauls == [day(4)]
}

test "a part is never in two assemblies at once" {
  expect refusal_of("2020-02-01 D1 installed in E1") == "line 1: D1 is still in M1"
  expect refusal_of("2020-02-02 D1 removed from M1\n2020-02-01 D1 installed in E1")
    == "line 2: D1 is still in M1"
  expect refusal_of("2020-02-01 D1 removed from E1") == "line 1: D1 isn't in E1 just before then"
}

test "an installation has to be possible" {
  expect refusal_of("2020-02-01 E1 removed from N1\n2020-02-01 E1 installed in M1")
    == "line 2: E1 would be inside itself"
  expect refusal_of("2020-02-01 M1 installed in M1") == "line 1: M1 would be inside itself"
  expect refusal_of("2020-02-01 M1 installed in D1")
    == "line 1: D1 is a part, and nothing can be installed in it"
  expect refusal_of("2020-02-01 N2 made as JET\n2020-02-01 N2 installed in N1")
    == "line 2: N2 is an aircraft, and can't be installed"
}

test "a part can't start again, or shed its limits" {
  expect refusal_of("2021-01-01 D1 {each("made", "acquired")} as DISK")
    == "line 1: D1 has already been made or acquired"
  expect refusal_of("2021-01-01 D1 modified to CORE").starts_with("line 1: D1 can't become a CORE")
  expect refusal_of("""
    model CASE assembly low=9000
    2020-01-01 C1 made as CASE
    2021-01-01 C1 modified to CORE
    """)
    .starts_with("line 3: C1 can't become a CORE")
}

test "a modification can't change an item's kind, or give it its first limit" {
  (serial, model) =
    each(("E1", "CORE"), ("M1", "FAN"), ("N1", "FAN"), ("D1", "CASE"), ("M1", "CASE"))
  expect refusal_of("2021-01-01 {serial} modified to {model}\nmodel CASE assembly low=9000")
    .starts_with("line 1: {serial} can't become a {model}")
}

test "an item has one model at a time" {
  expect refusal_of("2020-02-01 D1 modified to DISK-B\n2020-02-01 D1 modified to SEAL")
    == "line 2: D1 is given two models or two ratings at the same moment"
  expect refusal_of("2020-01-01 D1 modified to DISK-B")
    == "line 1: D1 is given two models or two ratings at the same moment"
  expect refusal_of("2020-02-01 D1 modified to DISK-B\n2020-02-01T00:00:01Z D1 modified to SEAL")
    == "accepted"
}

test "names have to be declared, once" {
  expect refusal_of("2019-12-31 D1 overhauled") == "line 1: D1 hasn't been made or acquired by then"
  expect refusal_of("2020-02-01 D1 installed in X")
    == "line 1: X hasn't been made or acquired by then"
  expect refusal_of("2020-02-01 D2 made as DSIK") == "line 1: there's no model DSIK"
  expect refusal_of("model JET aircraft") == "line 2: the model JET is declared twice"
  expect refusal_of("model HUB part") == "line 1: the part HUB needs at least one limit"
}

test "only an engine is rated, and at one rating at a time" {
  expect refusal_of("2020-02-01 M1 rated high")
    == "line 1: M1 isn't an engine, so it has no rating of its own"
  expect refusal_of("2020-02-01 E1 rated high\n2020-02-01 E1 rated low")
    == "line 2: E1 is given two models or two ratings at the same moment"
}

test "a log is for an item that exists, and isn't entered twice" {
  expect refusal_of("2019-12-31..2020-02-01 N1 stored")
    == "line 1: N1 hasn't been made or acquired by then"
  expect refusal_of("2020-01-01..2020-02-01 N2 stored")
    == "line 1: N2 hasn't been made or acquired by then"
  expect refusal_of("2020-01-01..2020-02-01 N1 flew short=9\n".repeat(2))
    == "line 2: line 1 already accounts for N1 during some of this period"
}

test "a log isn't idle just because one of its counts is 0" {
  log = "2020-01-01..2020-02-01 N1 flew low=0 high=5"
  serial = each("N1", "D1")
  expect refusal_of("{log}\n2020-01-01..2020-02-01 {serial} {each("flew low=0 high=5", "stored")}")
    == "line 2: line 1 already accounts for {serial} during some of this period"
}

test "flights that can't be added up are refused" {
  expect refusal_of("""
    2020-01-01..2020-02-01 N1 flew short=9223372036854775807
    2020-02-01..2020-03-01 N1 flew short=1
    """)
    == "line 2: the logs add up to more than 9,223,372,036,854,775,807 flights"
  expect refusal_of("2020-01-01..2020-02-01 N1 flew short=9223372036854775807 rough=1")
    == "line 1: the logs add up to more than 9,223,372,036,854,775,807 flights"
}

test "worked-out flights count toward that limit, and a log's pieces count once" {
  most = "2020-02-01 N1 had flown short=9223372036854775807"
  expect refusal_of("{most}\n2020-02-01..2020-03-01 N1 flew short=1")
    == "line 1: the logs add up to more than 9,223,372,036,854,775,807 flights"
  expect refusal_of("{most} rough=1")
    == "line 1: the logs add up to more than 9,223,372,036,854,775,807 flights"
  expect refusal_of("{most}\n2020-01-01..2020-03-01 N1 flew short=9223372036854775807")
    == "accepted"
}

test "a part can't be stored, or have flights of its own, while its aircraft's log covers it" {
  flying = "2020-01-01..2020-02-01 N1 flew short=9"
  expect refusal_of("{flying}\n2020-01-31..2020-03-01 D1 {each("stored", "flew low=9")}")
    == "line 2: line 1 already accounts for D1 during some of this period"
  expect refusal_of("2020-01-01..2020-02-01 N1 stored\n2020-01-01..2020-02-01 E1 flew low=9")
    == "line 2: line 1 already accounts for E1 during some of this period"

  expect refusal_of("{flying}\n2020-01-31 D1 removed from M1\n2020-01-31..2020-03-01 D1 stored")
    == "accepted"
  expect refusal_of("2020-01-01..2020-02-01 N1 stored\n2020-01-01..2020-02-01 D1 stored")
    == "accepted"
}

test "a reading is of an aircraft that exists by then" {
  serial = each("E1", "M1", "D1")
  expect refusal_of("2020-02-01 {serial} had flown low=1")
    == "line 1: {serial} isn't an aircraft, so it can't have a reading"
  expect refusal_of("2019-12-31 N1 had flown low=0")
    == "line 1: N1 hasn't been made or acquired by then"
  expect refusal_of("2020-01-01 N2 had flown low=0")
    == "line 1: N2 hasn't been made or acquired by then"
  expect refusal_of("2020-01-01 N1 had flown low=0") == "accepted"
}

test "only a part that exists by then can be scrapped" {
  serial = each("N1", "E1", "M1", "C1")
  limited = "model CASE assembly low=9000\n2020-01-01 C1 made as CASE"
  expect refusal_of("2020-02-01 {serial} scrapped\n{limited}")
    == "line 1: {serial} isn't a part, so it can't be scrapped"
  expect refusal_of("2019-12-31 D1 scrapped") == "line 1: D1 hasn't been made or acquired by then"
}

test "a scrapped part can't be scrapped, modified, overhauled or made again" {
  scrapping = "2020-02-01 D1 scrapped"
  change = each("scrapped", "modified to DISK-B", "overhauled")
  expect refusal_of("2020-02-02 D1 {change}\n{scrapping}") == "line 1: D1 has been scrapped by then"
  expect refusal_of("{scrapping}\n{scrapping}") == "line 2: D1 has been scrapped by then"
  expect refusal_of("2020-02-02 D1 made as DISK\n{scrapping}")
    == "line 1: D1 has already been made or acquired"
}

test "a scrapping comes last among the events at its moment" {
  fleet = fleet_with("""
    2020-01-06 D1 scrapped
    2020-01-06 D1 overhauled
    2020-01-06 D1 modified to DISK-B
    2020-01-06 D1 removed from M1
    2020-01-06 D2 scrapped
    2020-01-06 D2 made as DISK
    """)

  expect fleet.item(each("D1", "D2")).scrapped_at == day(5)
}

// N1's totals aren't known in February, so no log is worked out on either side of it.
const read_in_april = "2020-02-01..2020-03-01 N1 flew short=5\n2020-04-01 N1 had flown short=20"

test "readings account for what's aboard up to their last moment, and only against flights" {
  serial = each("E1", "M1", "D1")
  expect refusal_of("2020-03-31T23:59:59Z..2020-05-01 {serial} flew low=1\n{read_in_april}")
    == already_read(1, serial)
  expect refusal_of("2020-04-01..2020-05-01 {serial} flew low=1\n{read_in_april}") == "accepted"
  expect refusal_of("2020-03-01..2020-05-01 {serial} flew low=0\n{read_in_april}") == "accepted"
}

test "the lowest line that readings account for is named, unless some logs overlap" {
  lines = """
    2020-03-01..2020-04-01 M1 flew low=1
    2020-01-01..2020-02-01 E1 flew low=1
    {read_in_april}
    """

  expect refusal_of(lines) == already_read(1, "M1")
  expect refusal_of("{lines}\n2020-02-01..2020-03-01 D1 stored")
    == "line 5: line 3 already accounts for D1 during some of this period"

  // A caller's logs can be in any order.
  var records = records_with(lines)
  records.logs.reverse()
  expect Fleet.new(records) fails Refusal { line: 1, .. }
}

test "a log that two aircraft's readings account for names the first in byte order" {
  expect refusal_of("""
    2020-03-01..2020-04-01 E1 flew low=1
    2020-03-15 E1 removed from N1
    2020-03-15 E1 installed in A1
    2020-01-01 A1 made as JET
    {read_in_april}
    {read_in_april.replace("N1", "A1")}
    """)
    == already_read(1, "E1", "A1")
}

test "the first unknown rating on the lowest line is named, in place of a total that it upsets" {
  log = "2020-01-01..2020-02-01 N1 flew short=1 Short=2 Rough=0"
  expect refusal_of("2020-03-01 E1 rated Low\n{log}") == "line 1: there's no rating Low"
  expect refusal_of("2020-02-01 N1 had flown short=3\n{log}") == "line 2: there's no rating Short"
  expect refusal_of("{log}\n2020-01-01..2020-02-01 D1 stored")
    == "line 2: line 1 already accounts for D1 during some of this period"
}

// Each has a fault of its own, which hides those below it. The one exception is in the test.
const faulty_records: List<(Text, Text)> = [
  ("repeated_model", "model JET aircraft"),
  ("already_installed", "2020-02-01 D1 installed in E1"),
  ("too_many_flights", "2021-01-01..2021-02-01 N1 flew low=9223372036854775807 high=1"),
  ("unknown_serial", "2020-01-01..2020-02-01 X1 stored"),
  ("not_an_aircraft", "2020-02-01 E1 had flown low=1"),
  ("impossible_reading", "2020-01-01 N2 made as JET\n2020-01-01 N2 had flown low=1"),
  (
    "too_many_flights",
    "2020-01-01 N3 made as JET\n2020-02-01 N3 had flown low=9223372036854775807 high=1",
  ),
  ("overlapping_logs", "2020-06-01..2020-07-01 N1 stored\n2020-06-01..2020-07-01 E1 flew low=1"),
  ("covered_by_readings", "2020-01-01..2020-02-01 E1 flew low=1\n{read_in_april}"),
  ("unknown_rating", "2020-03-01 E1 rated Low"),
]

fn fault_in(lines: Str) -> Text {
  records = records_with(lines) catch e { panic("{e}") }
  _ = Fleet.new(records) catch refusal { return "{refusal.fault}".cut('(').0 }
  "accepted"
}

test "of any two faults, the same one is reported whichever is written first" {
  for at, (fault, lines) in faulty_records {
    expect fault_in(lines) == fault
    for (later_fault, later_lines) in faulty_records[at + 1..] {
      may_be_the_cause = fault == "impossible_reading" and later_fault == "unknown_rating"
      expected = if may_be_the_cause { later_fault } else { fault }
      expect fault_in("{lines}\n{later_lines}") == expected
      expect fault_in("{later_lines}\n{lines}") == expected
    }
  }
}
