import ./helpers { days, fleet_with }

fn disk_rides(lines: Str, carrier: Str) -> List<(Period, RatingSource)> {
  fleet = fleet_with(lines)
  rides = rides_of(fleet, fleet.item("D1"), days(0, 10))
  rides.filter(ride => ride.carrier == carrier).map(ride => (ride.period, ride.rating))
}

test "an engine's rating applies to the flights that come from above it" {
  expect disk_rides("", each("D1", "M1", "E1")) == [(days(0, 10), :as_logged)]
  expect disk_rides("2020-01-05 E1 rated high", "N1")
    == [(days(0, 4), :engine("low")), (days(4, 10), :engine("high"))]
}

test "a part follows its module into another engine" {
  lines = """
    2020-01-01 E2 made as FAN
    2020-01-01 E2 installed in N1
    2020-01-03 M1 removed from E1
    2020-01-05 M1 installed in E2
    2020-01-08 E2 rated high
    """

  expect disk_rides(lines, "E1") == [(days(0, 2), :as_logged)]
  expect disk_rides(lines, "N1")
    == [(days(0, 2), :engine("low")), (days(4, 7), :unrated_engine), (days(7, 10), :engine("high"))]
}

test "changes that make no difference leave a ride whole" {
  lines = """
    2020-01-03 E1 rated low
    2020-01-05 D1 removed from M1
    2020-01-05 D1 installed in E1
    """

  expect disk_rides(lines, "N1") == [(days(0, 10), :engine("low"))]
}

test "two assemblies can hold each other at different times" {
  lines = """
    2020-01-03 M1 removed from E1
    2020-01-03 E1 removed from N1
    2020-01-03 E1 installed in M1
    """

  expect disk_rides(lines, "E1") == [(days(0, 2), :as_logged)]
}
