import ./helpers { day, days }

test "periods that only touch don't overlap" {
  expect days(0, 5).overlap(days(5, 9)) is none
  expect days(0, 6).overlap(days(5, 9)) == days(5, 6)
}

test "holes are found before, between and after covers that are out of order" {
  expect days(0, 10).uncovered_by([days(6, 8), days(1, 5), days(2, 3)])
    == [days(0, 1), days(5, 6), days(8, 10)]
  expect days(0, 10).uncovered_by([]) == [days(0, 10)]
  expect days(2, 4).uncovered_by([days(0, 3), days(3, 9), days(20, 30)]).is_empty()
}

test "a moment is a date or a timestamp" {
  expect parse_moment("2020-01-02") == day(1)
  expect parse_moment("2020-01-02T03:00:00+02:00") == day(1) + 1h
  expect parse_moment(each("2020-02-30", "2020-01-02T03:00:00", "")) is none
  expect "{Period { from: day(0), until: day(1) + 1h }}" == "2020-01-01..2020-01-02T01:00:00Z"
}
