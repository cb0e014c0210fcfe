import ./helpers { day, days, fleet_with }

// The history as of 2020-01-11.
fn history_of(serial: Str, lines: Str) -> History {
  fleet = fleet_with(lines)
  History.trace(fleet, fleet.item(serial), day(10))
}

test "flights pass down through the assemblies, at the engine's rating of the time" {
  history = history_of(
    "D1",
    """
      2020-01-01..2020-01-03 N1 flew short=2000
      2020-01-03..2020-01-06 N1 flew short=2500 rough=500
      2020-01-06 E1 rated high
      2020-01-06..2020-01-11 N1 flew short=5000
      """,
  )

  charges: List<Charge> = [
    Charge { rating: "low", flights: 5_000, limit: 20_000 },
    Charge { rating: "high", flights: 5_000, limit: 15_000 },
  ]

  expect history.stretches
    == [Stretch { period: days(0, 10), carrier: "N1", model: "DISK", charges }]
  expect "{history.life}" == "7/12" and history.is_complete()
}

test "a part outside any engine counts the kind of service that's logged" {
  history = history_of(
    "L1",
    """
      2020-01-01 L1 made as LEG
      2020-01-01 L1 installed in N1
      2020-01-01..2020-01-11 N1 flew short=6000 rough=4000 ferry=0
      rating ferry
      """,
  )

  expect "{history.life}" == "1/5" and history.is_complete()
}

test "an overhaul gives no life back, and a modification only changes later flights" {
  history = history_of(
    "D1",
    """
      2020-01-01..2020-01-06 N1 flew short=10000
      2020-01-06 {each("D1", "M1", "E1")} overhauled
      2020-01-06 D1 modified to DISK-B
      2020-01-06..2020-01-11 N1 flew short=3000
      """,
  )

  expect "{history.life}" == "3/5" and history.is_complete()
}

test "time off the aircraft is a gap until a log of the part or its assembly explains it" {
  lines = """
    2020-01-01..2020-01-04 N1 flew short=200
    2020-01-04 E1 removed from N1
    2020-01-04..2020-01-11 N1 flew short=999
    """

  expect history_of("D1", lines).gaps == [Gap { period: days(3, 10), reason: :no_log }]

  // D1 and M1 are still installed, so only E1 can say that they were idle.
  holder = each("D1", "M1", "E1")
  stored = history_of("D1", "{lines}\n2020-01-04..2021-01-01 {holder} stored")
  expect "{stored.life}" == "1/100" and stored.is_complete() == (holder == "E1")
  expect stored.is_complete() or stored.gaps == history_of("D1", lines).gaps

  lent = history_of("D1", "{lines}\n2020-01-04..2020-01-11 {holder} flew high=150")
  expect "{lent.life}" == "1/50" and lent.is_complete()
}

test "where two logs both say idle, only the outer one is listed" {
  history = history_of(
    "D1",
    """
      2020-01-01..2020-01-04 N1 flew short=2000
      2020-01-04..2020-01-07 N1 stored
      2020-01-04..2020-01-07 E1 stored
      2020-01-07..2020-01-11 E1 flew low=3000
      """,
  )

  expect history.stretches.map(stretch => (stretch.carrier, stretch.period))
    == [("N1", days(0, 6)), ("E1", days(6, 10))]
  expect "{history.life}" == "1/4" and history.is_complete()
}

test "an idle log covers what's in its item each time that the item is in nothing" {
  history = history_of(
    "D1",
    """
      2020-01-01..2099-01-01 E1 {each("stored", "flew low=0 high=0")}
      2020-01-03 E1 removed from N1
      2020-01-05 E1 installed in N1
      2020-01-08 E1 removed from N1
      """,
  )

  expect history.stretches.map(stretch => stretch.period) == [days(2, 4), days(7, 10)]
  expect history.gaps == [days(0, 2), days(4, 7)].map(period => Gap { period, reason: :no_log })
}

test "a log with flights counts whole, though its item is installed partway through" {
  history = history_of(
    "D1",
    """
      2020-01-01..2020-01-11 E1 flew low=5000
      2020-01-03 E1 removed from N1
      2020-01-05 E1 installed in N1
      """,
  )

  expect "{history.life}" == "1/4" and history.is_complete()
}

test "a hole of one second between logs is a gap" {
  history = history_of(
    "D1",
    """
      2020-01-01..2020-01-04 N1 flew short=1
      2020-01-04T00:00:01Z..2020-01-11 N1 flew short=1
      """,
  )

  expect history.gaps
    == [Gap { period: Period { from: day(3), until: day(3) + 1s }, reason: :no_log }]
}

test "a part with no record of manufacture is never complete" {
  history = history_of("D2", "2020-01-05 D2 acquired as DISK\n2020-01-05..2020-01-11 D2 stored")
  expect history.gaps.is_empty() and not history.is_complete()
}

test "a log isn't shared out across a change, or across the moment that's asked about" {
  log = "2020-01-01..2020-01-11 N1 flew short=100"
  expect history_of("D1", "{log}\n2020-01-05 {each("E1 rated high", "D1 modified to DISK-B")}").gaps
    == [days(0, 4), days(4, 10)].map(period => Gap { period, reason: :spans_a_change(1) })
  expect history_of("D1", "{log}\n2020-01-05 D1 removed from M1").gaps == [
    Gap { period: days(0, 4), reason: :spans_a_change(1) },
    Gap { period: days(4, 10), reason: :no_log },
  ]

  expect history_of("D1", "2020-01-01..2020-01-12 N1 flew short=100").gaps
    == [Gap { period: days(0, 10), reason: :unfinished_log(1) }]
}

test "flights with no rating or no limit are a gap, and never free" {
  lines = """
    2020-01-02..2020-01-11 N1 flew low=100
    2020-01-01..2020-01-02 N1 stored
    2020-01-01 E2 made as FAN
    2020-01-01 E2 installed in N1
    2020-01-02 M1 removed from E1
    2020-01-02 M1 installed in E2
    """

  expect history_of("D1", lines).gaps == [Gap { period: days(1, 10), reason: :unrated_engine(1) }]
  expect history_of("D1", "{lines}\n2020-01-01 E2 rated max\nrating max").gaps
    == [Gap { period: days(1, 10), reason: :no_limit(1, "max") }]
}

fn harder(period: Period, line: Int, rating: Str) -> Gap {
  Gap { period, reason: :harder_rating(line, rating, "low") }
}

test "a log with any flight at a harder rating than the engine's counts for nothing" {
  lines = """
    2020-01-01..2020-01-06 N1 flew low=1000 high=0
    2020-01-06..2020-01-11 N1 flew low=1000 high=1
    2020-01-01 S1 made as SEAL
    2020-01-01 S1 installed in M1
    """

  history = history_of("D1", lines)
  expect history.gaps == [harder(days(5, 10), 2, "high")] and "{history.life}" == "1/20"

  // A seal has no limit at high, so for it those flights count at low.
  expect history_of("S1", lines).is_complete() and "{history_of("S1", lines).life}" == "2001/1000"
}

test "what's harder depends on the part's model when it flew" {
  history = history_of(
    "D1",
    """
      2020-01-01..2020-01-06 N1 flew high=100
      2020-01-06..2020-01-11 N1 flew high=100
      model EVEN part low=1000 high={each(1000, 1001)}
      2020-01-06 D1 modified to EVEN
      """,
  )

  expect history.gaps == [harder(days(0, 5), 1, "high")] and "{history.life}" == "1/10"
}

test "a gap names the log's first harder rating, unless there's another reason" {
  model =
    "model TRI part low=9 high=8 max=7\n2020-01-01 D2 made as TRI\n2020-01-01 D2 installed in E1"
  log = "2020-01-01..2020-01-11 N1 flew max=0 low=1 high=1"
  expect history_of("D2", "{log}\n{model}").gaps == [harder(days(0, 10), 1, "high")]
  expect history_of("D2", "2020-01-01..2020-01-11 N1 flew max=1 high=1\n{model}").gaps
    == [harder(days(0, 10), 1, "max")]

  expect history_of("D1", "2020-01-01..2020-01-12 N1 flew high=1").gaps
    == [Gap { period: days(0, 10), reason: :unfinished_log(1) }]
  expect history_of("D1", "{log}\n2020-01-05 D1 modified to DISK-B\nrating max").gaps
    == [days(0, 4), days(4, 10)].map(period => Gap { period, reason: :spans_a_change(1) })
}

test "a scrapped part needs no more logs, and a storage log stops counting" {
  history = history_of(
    "D1",
    """
      2020-01-01..2020-01-04 N1 flew short=200
      2020-01-04 D1 removed from M1
      2020-01-04..{each("2020-01-06", "2020-01-08", "2020-02-01")} D1 stored
      2020-01-06 D1 scrapped
      2020-01-09..2020-01-10 D1 stored
      """,
  )

  expect history.stretches.map(stretch => stretch.period) == [days(0, 3), days(3, 5)]
  expect "{history.life}" == "1/100" and history.is_complete() and history.scrapped_at == day(5)
}

test "flights that are logged for a scrapped part still count, or are a gap" {
  lines = """
    2020-01-03 D1 scrapped
    2020-01-01..2020-01-04 N1 flew short=200
    2020-01-05 D1 removed from M1
    2020-01-06..2020-01-08 D1 flew low=200
    """

  history = history_of("D1", lines)
  expect history.stretches.map(stretch => stretch.period) == [days(0, 3), days(5, 7)]
  expect "{history.life}" == "1/50" and history.is_complete()
  expect history_of("D1", "{lines}\n2020-01-09..2020-02-01 D1 flew low=1").gaps
    == [Gap { period: days(8, 10), reason: :unfinished_log(5) }]
}
