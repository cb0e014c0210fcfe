import ./helpers { day, days }

fn in_two_engines() -> Timeline {
  var timeline = Timeline.new()
  expect timeline.begin("E1", day(2)) and timeline.end(day(5)) and timeline.begin("E2", day(7))
  timeline
}

test "a stay includes its first moment and not its last" {
  timeline = in_two_engines()
  expect [1, 2, 4, 5, 7, 9_000].map(number => "{timeline.at(day(number)) else "-"}")
    == ["-", "E1", "E1", "-", "E2", "E2"]
  expect timeline.current() == "E2"
}

test "stays are cut down to the period that's asked for" {
  timeline = in_two_engines()
  expect timeline.during(days(3, 9)) == [("E1", days(3, 5)), ("E2", days(7, 9))]
  expect timeline.during(days(5, 7)).is_empty()
}

test "the vacancies are the time before, between and after the stays" {
  var timeline = in_two_engines()
  expect timeline.vacancies(days(0, 9)) == [days(0, 2), days(5, 7)]
  expect timeline.vacancies(days(2, 5)).is_empty()
  expect timeline.end(day(8)) and timeline.vacancies(days(6, 9)) == [days(6, 7), days(8, 9)]
}

test "a stay can't begin during another, or end as it begins" {
  var timeline = in_two_engines()
  expect not timeline.begin("E3", day(8))
  expect not timeline.end(day(7))
  expect not timeline.switch_to("E3", day(7))
  expect timeline == in_two_engines()

  expect timeline.switch_to("E3", day(8))
  expect timeline.during(days(7, 9)) == [("E2", days(7, 8)), ("E3", days(8, 9))]
}
