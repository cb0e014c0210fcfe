import ./helpers { days }

fn usage(line: Int, period: Period, flights: u8) -> Usage {
  Usage { line, serial: "N1", period, flights: Map.of_pairs([("short", Int(flights))]) }
}

test "finds the logs that overlap a period" {
  var book = Logbook.new()
  for line in 0..5 { book.add(usage(line, days(line * 10, line * 10 + 10), 7)) }

  expect book.during(days(10, 30)).map(log => log.line) == [1, 2]
  expect book.during(days(9, 31)).map(log => log.line) == [0, 1, 2, 3]
  expect book.during(days(50, 60)).is_empty()
}

test "logs may overlap only if neither has flights" {
  var book = Logbook.new()
  book.add(usage(1, days(0, 10), 0))
  book.add(usage(2, days(5, 20), 0))
  book.add(usage(3, days(6, 8), 0))
  expect book.logs.map(log => log.period) == [days(0, 10), days(10, 20)]
  expect book.add(usage(4, days(7, 9), 1)) fails :overlapping_logs("N1", 2)

  book.add(usage(5, days(20, 30), 1))
  expect book.add(usage(6, days(29, 40), each(0, 1))) fails :overlapping_logs("N1", 5)
}
