import ./assessment { assess }
import ./helpers { day, days, fleet_with }

// The decision as of 2020-01-11.
fn decide(serial: Str, rating: Str, lines: Str) -> Decision {
  release(assess(fleet_with(lines), day(10))[serial], rating)
}

fn problems(serial: Str, rating: Str, lines: Str) -> List<(Text, Problem)> {
  :blocked(blockers) = decide(serial, rating, lines) else return []
  blockers.map(blocker => (blocker.serial, blocker.problem))
}

fn flown(flights: Int) -> Text { "2020-01-01..2020-01-11 N1 flew short={flights}" }

test "a complete history is released, down to its last flight" {
  decision = decide(each("N1", "E1", "M1", "D1"), "low", flown(19_999))
  expect decision is :released(statement)
    and statement.flights == 1
    and statement.limited_by == "D1"
}

test "less than one whole flight blocks release, even after an overhaul" {
  expect problems("E1", "high", flown(19_999)) == [("D1", :no_flights_left)]
  expect problems("E1", "low", "{flown(each(20_000, 20_001))}\n2020-01-11 D1 overhauled")
    == [("D1", :no_flights_left)]
}

test "a gap in one part blocks everything above it, and nothing beside it" {
  lines = "{flown(5)}\n2019-12-31 S1 made as SEAL\n2020-01-01 S1 installed in M1"
  expect problems(each("N1", "E1", "M1", "S1"), "low", lines)
    == [("S1", :gap(Gap { period: days(-1, 0), reason: :no_log }))]
  expect decide("D1", "low", lines) is :released(_)
  expect decide("N1", "low", "{lines}\n2019-12-31..2020-01-01 S1 stored") is :released(_)
}

test "every reason is given" {
  lines = "{flown(20_000)}\n2020-01-11 S1 acquired as SEAL\n2020-01-11 S1 installed in M1"
  expect problems("E1", "high", lines) == [
    ("D1", :no_flights_left),
    ("S1", :no_manufacture_record(day(10))),
    ("S1", :no_limit("high")),
  ]
}

test "an aircraft isn't released with an engine that has no rating" {
  lines = """
    {flown(5)}
    2020-01-11 E2 made as FAN
    2020-01-11 E2 installed in N1
    2020-01-11 D2 made as DISK
    2020-01-11 D2 installed in E2
    """

  expect problems("N1", "low", lines) == [("D2", :unrated_engine)]
  expect decide("E2", "low", lines) is :released(_)
}

test "an assembly with no parts on record isn't released" {
  expect problems("E2", "low", "2020-01-11 E2 made as FAN") == [("E2", :no_parts)]
}

test "nothing that's done to an acquired part gives it a record of manufacture" {
  change = each("modified to DISK-B", "overhauled", "installed in M1")
  lines = "{flown(0)}\n2020-01-05 D2 acquired as DISK\n2020-01-05..2020-01-11 D2 stored"
  expect problems("D2", "low", "{lines}\n2020-01-07 D2 {change}")
    == [("D2", :no_manufacture_record(day(4)))]
}

test "an engine or an aircraft that has used up its own limit isn't released" {
  kind = each("engine", "aircraft")
  lines = "model OLD {kind} low=9\n2020-01-01 X1 made as OLD\n2020-01-01..2020-01-11 X1 flew low=9"
  expect problems("X1", "low", lines) == [("X1", :no_flights_left)]
}

test "a harder rating than the engine's blocks each part that it's harder for" {
  lines = """
    {flown(5)}
    model EVEN part low=1000 high=1000
    2020-01-11 D2 made as DISK-B
    2020-01-11 D2 installed in E1
    2020-01-11 S1 made as {each("SEAL", "EVEN")}
    2020-01-11 S1 installed in E1
    """

  harder: Problem = :harder_rating("high", "low")
  expect problems("N1", "high", lines).sorted_by(((serial, _)) => serial[..])
    == [("D1", harder), ("D2", harder)]
  expect decide("N1", "low", lines) is :released(_)
}

test "a worn-out part is reported at a harder rating too" {
  expect problems("N1", "high", flown(20_000))
    == [("D1", :harder_rating("high", "low")), ("D1", :no_flights_left)]
}

const two_empty_engines = """
  2020-01-11 E2 made as FAN
  2020-01-11 E3 made as FAN
  2020-01-11 M2 made as CORE
  2020-01-11 M2 installed in E3
  2020-01-11 E2 installed in M1
  2020-01-11 E3 installed in N1
  """

test "each empty engine is given, beside any other problem" {
  lines = "{flown(20_000)}\n{two_empty_engines}"
  expect problems("N1", "low", lines)
    == [("E2", :no_parts), ("E3", :no_parts), ("D1", :no_flights_left)]
  expect problems(each("E1", "M1"), "low", lines) == [("E2", :no_parts), ("D1", :no_flights_left)]
}

test "a holder with no parts at all is given as well as its empty engines" {
  lines = "{flown(5)}\n{two_empty_engines}\n2020-01-11 D1 removed from M1"
  expect problems("N1", "low", lines).sorted_by(((serial, _)) => serial[..])
    == [("E1", :no_parts), ("E2", :no_parts), ("E3", :no_parts), ("N1", :no_parts)]
}

test "an engine with a limit of its own isn't empty" {
  lines = """
    {flown(5)}
    model FAN-L engine low=9
    2020-01-11 E2 made as FAN-L
    2020-01-11 E2 rated low
    2020-01-11 E2 installed in N1
    """

  expect decide("N1", "low", lines) is :released(statement) and statement.flights == 9
}

test "the flight logs of items side by side aren't compared" {
  lines = """
    2020-01-01 L1 made as LEG
    2020-01-01 L1 installed in N1
    2020-01-01..2020-01-11 L1 flew short=1
    2020-01-01..2020-01-11 E1 flew low=7000
    """

  expect decide("N1", "short", lines) is :released(statement) and statement.flights == 13_000
}

test "a scrapped part blocks whatever still holds it, and nothing once it's removed" {
  spare = "2020-01-11 D2 made as DISK\n2020-01-11 D2 installed in M1"
  lines = "{flown(5)}\n{spare}\n2020-01-11 D1 scrapped"
  serial = each("N1", "E1", "M1")
  expect problems(serial, "low", lines) == [("D1", :scrapped(day(10)))]
  expect decide(serial, "low", "{lines}\n2020-01-11 D1 removed from M1") is :released(statement)
    and statement.flights == 20_000
}

test "a scrapped part's other problems follow" {
  expect problems(each("E1", "D1"), "low", "{flown(20_000)}\n2020-01-11 D1 scrapped")
    == [("D1", :scrapped(day(10))), ("D1", :no_flights_left)]
  expect problems(each("E1", "D1"), "max", "2020-01-03 D1 scrapped\nrating max") == [
    ("D1", :scrapped(day(2))),
    ("D1", :gap(Gap { period: days(0, 2), reason: :no_log })),
    ("D1", :no_limit("max")),
  ]
}

test "an unknown rating is given once, for the item asked about, after all else" {
  unknown: Problem = :unknown_rating("Low")
  expect problems("N1", "Low", flown(20_000)) == [("D1", :no_flights_left), ("N1", unknown)]
  expect problems("E2", "Low", "2020-01-11 E2 made as FAN") == [("E2", :no_parts), ("E2", unknown)]
}
