// What the library leaves to its caller.

const flown_disk = """
  model JET aircraft
  model FAN engine
  model DISK part low=20000 high=10000
  2020-01-01 N1 made as JET
  2020-01-01 E1 made as FAN
  2020-01-01 E1 rated low
  2020-01-01 D1 made as DISK
  2020-01-01 D1 installed in E1
  2020-01-01 E1 installed in N1
  2020-01-01..2024-01-01 N1 flew low=4000
  """

fn assessment_of(serial: Str, date: Str) -> Assessment {
  assess(Fleet.new(parse(flown_disk)), parse_moment(date) else panic("it's a date"))[serial]
}

test "a part's flights left ignore a gap, which its outlook and its release don't" {
  disk = assessment_of("D1", "2024-01-03")
  expect disk.parts[0].history.gaps.map(gap => "{gap.period}") == ["2024-01-01..2024-01-03"]
  expect disk.parts[0].flights_left("low") == 16_000
  expect disk.outlook("low") == Outlook { limited_by: "D1", remaining: :at_most(16_000) }
  expect release(disk, "low") is :blocked(_)
}

test "an unknown rating has an outlook, but no release" {
  aircraft = assessment_of("N1", "2024-01-01")
  expect aircraft.outlook("High") == Outlook { limited_by: "D1", remaining: :exactly(16_000) }
  expect release(aircraft, "High") is :blocked(_)
}

test "a history is printed under whatever item is passed with it" {
  engine = Fleet.new(parse(flown_disk)).items["E1"]
  history = assessment_of("D1", "2024-01-01").parts[0].history
  expect history_report(engine, history)
    .starts_with("History of E1 as of 2024-01-01\nLife used: 1/5\n")
}
