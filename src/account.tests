import ./notation

fn is_matched(readings: Str) -> Bool {
  records = notation.parse("""
    2020-01-01..2020-02-01 N1 flew short=10 rough=0
    2020-02-01..2020-03-01 N1 flew short=20 rough=1
    {readings}
    """)

  Account { opening: Counts.of_pairs([("short", 100)]), logs: records.logs }.matches(
    records.readings
  )
}

test "an account matches only the readings that give its own totals" {
  right = "2020-01-01 N1 had flown short=100\n2020-02-01 N1 had flown short=110 ferry=0"
  expect is_matched("{right}\n2020-03-01 N1 had flown rough=1 short=130")

  wrong = each("short=130", "short=129 rough=1", "short=131 rough=1", "short=130 rough=1 ferry=1")
  expect not is_matched("{right}\n2020-03-01 N1 had flown {wrong}")
}

test "an account starts from zero only if it has no earlier flights" {
  logs = notation.parse("2020-01-01..2020-02-01 N1 flew short=10").logs
  period = logs[0].period
  new = Account { opening: Counts.of_pairs([("short", 0)]), logs }
  used = Account { opening: Counts.of_pairs([("short", 0), ("rough", 1)]), logs }
  expect new.starts_from_zero(period.from) and not new.starts_from_zero(period.until)
  expect not used.starts_from_zero(period.from)
}
