import ./helpers { day, fleet_with }
import ./life { Limit }
import ./records { Action, Event, Model, Records }
import ./release { release }

// Each kind of report on an engine in an aircraft, which both have their names from the caller.
fn reports_on(name: Str) -> Text {
  limits = Map<Text, Limit>.of_pairs([("R{name}", 10)])
  models: List<Model> = [
    Model { line: 0, name: "JET{name}", kind: :aircraft, limits: Map() },
    Model { line: 0, name: "FAN{name}", kind: :engine, limits },
  ]

  actions: List<(Text, Action)> = [
    ("N{name}", :made("JET{name}")),
    ("E{name}", :made("FAN{name}")),
    ("E{name}", :rated("R{name}")),
    ("E{name}", :installed("N{name}")),
  ]

  events = actions.map(((serial, action)) => Event { line: 0, at: day(0), serial, action })
  fleet = Fleet.new(Records { models, events, ratings: ["S{name}"] })
  aircraft = assess(fleet, day(0))["N{name}"]
  :released(statement) = release(aircraft, "S{name}") else panic("it's new")
  :blocked(blockers) = release(assess(fleet, day(1))["N{name}"], name) else panic("it has a gap")

  fleet_report(fleet, day(0))
    + history_report(fleet.item("E{name}"), aircraft.parts[0].history)
    + statement_report(statement)
    + blocked_report("N{name}", day(1), blockers)
}

// A caller who builds `Records` doesn't go through the notation, which refuses such names.
test "no name adds a line to a report, or a character that a terminal would act on" (name: Text) {
  reports = reports_on(name)
  expect reports.count("\n") == reports_on("1").count("\n")
  expect reports.chars.all(char => char == '\n' or not char.is_unsafe_to_print())
}

// D1's engine is re-rated, and a second engine with a newer disk joins it. Both change again in
// February, which is after the date that the tests ask about.
const two_engines = """
  2020-01-01..2020-01-06 N1 flew short=2000
  2020-01-06 E1 rated high
  2020-01-06 E2 made as FAN
  2020-01-06 E2 rated low
  2020-01-06 E2 installed in N1
  2020-01-06 D2 made as DISK
  2020-01-06 D2 installed in E2
  2020-01-06..2020-01-11 N1 flew short=3000
  2020-02-01 E1 rated low
  2020-02-01 D2 removed from E2
  """

test "a report shows things as they were then, and not as they are later" {
  expect fleet_report(fleet_with(two_engines), day(10)) == """
    As of 2020-01-11

    Part  Model  In  Life used  Flights left
    D1    DISK   M1  3/10       14,000 at low; 10,500 at high
    D2    DISK   E2  3/20       17,000 at low; 12,750 at high

    Assembly  Rating                                  Flights left   Limited by
    E1        high (current)                          10,500         D1
    E1        low                                     14,000         D1
    E2        high                                    12,750         D2
    E2        low (current)                           17,000         D2
    M1        high                                    10,500         D1
    M1        low                                     14,000         D1
    N1        high with engines at high and low       none approved  D2
    N1        any other with engines at high and low  10,500         D1

    No gaps.

    """
}

test "each harder rating has one row, in byte order, even if it's called any" {
  fleet = fleet_with("""
    model HUB part max=5 low=9 high=8 any=7 Top=6 even=9 soft=10
    2020-01-01 H1 made as HUB
    2020-01-01 H1 installed in E1
    """)

  expect fleet_report(fleet, day(0)).lines().filter(row => row.starts_with("N1")) == [
    "N1        Top with engines at low        none approved  H1",
    "N1        any with engines at low        none approved  H1",
    "N1        high with engines at low       none approved  D1",
    "N1        max with engines at low        none approved  H1",
    "N1        any other with engines at low  9              H1",
  ]
}

test "the row for any rating leaves out an engine's rating only if that's called any too" {
  fleet = fleet_with("""
    model HUB part any=7
    2020-01-02 D1 removed from M1
    2020-01-02 H1 made as HUB
    2020-01-02 H1 installed in E1
    2020-01-02 E1 rated any
    """)

  expect fleet_report(fleet, day(1)).lines().filter(row => row.starts_with("N1"))
    == ["N1        any            7             H1"]
}

test "a statement gives each part its own date and rating" {
  aircraft = assess(fleet_with(two_engines), day(10))["N1"]
  :released(statement) = release(aircraft, "low") else panic("it has no gaps")
  expect statement_report(statement) == """
    RELEASED: N1 as of 2020-01-11
    10,500 flights left at low with engines at high and low, limited by D1.
    Each part below is accounted for since its manufacture.

    Part  Model  Made        Life used  Flights left
    D1    DISK   2020-01-01  3/10       10,500 at high
    D2    DISK   2020-01-06  3/20       17,000 at low

    """
}

test "a history lists every rating, and the flights at each" {
  fleet = fleet_with("""
    model FAN-L engine low=1000 high=500
    2020-01-01 E2 made as FAN-L
    2020-01-01 E2 rated low
    2020-01-01 E2 installed in N1
    2020-01-01..2020-01-06 N1 flew short=100
    2020-01-06 E2 rated high
    2020-01-06..2020-01-11 N1 flew short=200
    """)

  expect history_report(fleet.item("E2"), History.trace(fleet, fleet.item("E2"), day(10))) == """
    History of E2 as of 2020-01-11
    Life used: 1/2

    Date        Event
    2020-01-01  made as FAN-L
    2020-01-01  rated low
    2020-01-01  installed in N1
    2020-01-06  rated high

    Period                  Log of  Model  Flights/limit
    2020-01-01..2020-01-11  N1      FAN-L  100/1000 at low + 200/500 at high

    No gaps.

    """
}

test "a history lists a modification, a new rating and an overhaul at one moment in that order" {
  fleet = fleet_with("""
    model FAN-L engine low=1000
    2020-01-01 E2 made as FAN-L
    2020-01-02 E2 overhauled
    2020-01-02 E2 rated low
    2020-01-02 E2 modified to FAN-L
    """)

  history = assess(fleet, day(1))["E2"].parts[0].history
  expect history_report(fleet.items["E2"], history).lines()[5..8]
    == ["2020-01-02  modified to FAN-L", "2020-01-02  rated low", "2020-01-02  overhauled"]
}

test "a blocked release lists every gap of every part" {
  fleet = fleet_with("""
    2020-01-01 A1 acquired as SEAL
    2020-01-01 A1 installed in M1
    2020-01-03..2020-01-06 N1 flew short=1
    """)

  :blocked(blockers) = release(assess(fleet, day(10))["E1"], "low") else panic("it has gaps")
  expect blocked_report("E1", day(10), blockers) == """
    BLOCKED: E1 as of 2020-01-11

    Serial  Problem
    A1      gap before 2020-01-01: no record of manufacture
    A1      gap 2020-01-01..2020-01-03: no log of flights or storage
    A1      gap 2020-01-06..2020-01-11: no log of flights or storage
    D1      gap 2020-01-01..2020-01-03: no log of flights or storage
    D1      gap 2020-01-06..2020-01-11: no log of flights or storage

    """
}
