import ./helpers { day, fleet_with }

// The assessment as of 2020-01-11.
fn assessment_of(serial: Str, lines: Str) -> Assessment {
  assess(fleet_with(lines), day(10))[serial]
}

fn limited(serial: Str, remaining: Remaining) -> Outlook {
  Outlook { limited_by: serial, remaining }
}

const worn_leg = """
  2019-01-01 L1 made as LEG
  2019-01-01..2020-01-01 L1 flew short=40000
  2020-01-01 L1 installed in N1
  2020-01-01..2020-01-11 N1 flew short=5000
  """

test "the limiting part depends on the service" {
  aircraft = assessment_of("N1", "{worn_leg}\n2020-01-11 E1 rated high")
  expect aircraft.ratings() == ["rough", "short"]
  expect aircraft.outlook("short") == limited("D1", :exactly(11_250))
  expect aircraft.outlook("rough") == limited("L1", :exactly(10_000))
  expect aircraft.outlook("ferry") == limited("L1", :no_limit)
}

test "an engine and what's in it can be asked about any rating" {
  assessment = assessment_of(each("E1", "M1", "D1"), worn_leg)
  expect assessment.ratings() == ["high", "low"]
  expect assessment.outlook("low") == limited("D1", :exactly(15_000))
  expect assessment.outlook("high") == limited("D1", :exactly(11_250))
}

test "a tie goes to the first serial" {
  lines = "{worn_leg}\n2020-01-11 D0 made as DISK\n2020-01-11 D0 installed in M1"
  expect assessment_of("M1", lines).outlook("low") == limited("D1", :exactly(15_000))

  twins = "{worn_leg}\n2020-01-01 D0 made as DISK\n2020-01-01 D0 installed in M1"
  expect assessment_of("M1", twins).outlook("low") == limited("D0", :exactly(15_000))
}

test "a gap in any part makes the answer an upper bound" {
  lines = "{worn_leg}\n2020-01-11 D2 acquired as DISK\n2020-01-11 D2 installed in M1"
  expect assessment_of("E1", lines).outlook("low") == limited("D1", :at_most(15_000))
}

test "only what's there at that moment is assessed" {
  lines = "{worn_leg}\n2020-01-11 D1 removed from M1\n2020-01-12 D2 made as DISK"
  expect assessment_of("E1", lines).outlook("low") is none
  expect not assess(fleet_with(lines), day(10)).has("D2")
}

test "an assembly can have a limit of its own" {
  lines = """
    {worn_leg}
    model CASE assembly low=6000
    2020-01-01 C1 made as CASE
    2020-01-01 C1 installed in E1
    """

  expect assessment_of(each("C1", "E1", "N1"), lines).parts.any(part => part.history.serial == "C1")
  expect assessment_of("E1", lines).outlook("low") == limited("C1", :exactly(1_000))
}

// E2 and N2 have limits of their own, and no other parts.
const limited_airframe = """
  model FAN-L engine low=1000 high=500
  model JET-L aircraft low=400 high=200
  2020-01-01 E2 made as FAN-L
  2020-01-01 N2 made as JET-L
  2020-01-01 E2 rated high
  2020-01-01 E2 installed in N2
  2020-01-01..2020-01-11 N2 flew low=100
  """

test "an engine or an aircraft can have a limit of its own" {
  aircraft = assessment_of("N2", limited_airframe)
  expect aircraft.parts.map(part => part.history.serial) == ["E2", "N2"]
  expect aircraft.outlook("low") == limited("N2", :exactly(300))
  expect assessment_of("E2", limited_airframe).outlook("low") == limited("E2", :exactly(800))
}

test "an engine's own limit counts at its rating, and not at the one that its aircraft logs" {
  aircraft = assessment_of("N2", limited_airframe)
  expect aircraft.parts.map(part => "{part.history.life}") == ["1/5", "1/4"]
  expect aircraft.parts.map(part => part.flights_left("low")) == [400, 300]
}

test "the last moment that there is can be asked about" {
  // A time that's too late is clamped to that moment.
  end_of_time = day(0) + Duration.from_ms(Int.max_value())
  expect assess(fleet_with(worn_leg), end_of_time)["N1"].outlook("rough")
    == limited("L1", :at_most(10_000))
}

test "a scrapped part has no flights left, and nor has anything that still holds it" {
  (serial, rating) = each(("N1", "short"), ("E1", "low"), ("D1", "high"))
  expect assessment_of(serial, "{worn_leg}\n2020-01-11 D1 scrapped").outlook(rating)
    == limited("D1", :exactly(0))
}
