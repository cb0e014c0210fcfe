// How an aircraft's readings split and fill in its logs, and what they refuse.

import server/scenarios
import ../main { with_tool }
import ./samples {
  engine_swap, expect_refusal, flown_all_along, left_at_low, one_disk, release_at_low, rows_under,
  summary,
}
import /src/helpers { already_read }

const january = "2024-01-01..2024-02-01 N1 flew paved=150"
const february = "2024-02-01..2024-03-01 N1 flew paved=120 gravel=20"
const march = "2024-03-01..2024-04-01 N1 flew paved=130"
const at_swap = "2024-02-14 N1 had flown paved=195 gravel=5"

fn wrong_total(line: Int, rating: Str) -> Text {
  "line {line}: the total for N1 at {rating} can't be true, given its logs and earlier records"
}

test "a reading that can't be true is refused" with scenarios {
  with_tool(() => {
    (reading, message) = each(
      ("2024-02-14 N1 had flown paved=149 gravel=5", wrong_total(24, "paved")),
      ("2024-02-14 N1 had flown paved=179 gravel=21", wrong_total(24, "gravel")),
      ("2024-04-01 N1 had flown paved=401 gravel=20", wrong_total(24, "paved")),
    )

    engine_swap.write([january, february, march, reading])
    expect_refusal(message)
    engine_swap.write(["2024-04-01 N1 had flown paved=400", at_swap])
    expect_refusal(wrong_total(21, "gravel"))
    engine_swap.write([february, "2024-04-01 N1 had flown paved=119 gravel=20"])
    expect_refusal(wrong_total(22, "paved"))
    engine_swap.write([january, february, march, "2024-02-14 E1 had flown low=200"])
    expect_refusal("line 24: E1 isn't an aircraft, so it can't have a reading")
  })
}

// Each part's serial and its life used, from the report.
fn lives_used() -> List<Text> {
  rows_under("Life used", engine_swap.ask("report")).map(row => {
    cells = row.split_text(" | ").list()
    "{cells[0]} {cells[3]}"
  })
}

// Expects the answers for 200 flights before the swap and 220 after it.
fn expect_exact_swap() {
  expect engine_swap.ask("report").stdout.ends_with("No gaps.\n")
  expect lives_used() == ["D1 1/100", "D2 11/500", "L1 43/6000"]
  expect summary(engine_swap.ask("release", "N1 --rating paved"))
    == "9,780 flights left at paved with engines at high, limited by D2."
  expect summary(engine_swap.ask("release", "E1 --rating low", "2024-02-14"))
    == "19,800 flights left at low, limited by D1."
}

test "a reading at a swap splits the month's log" with scenarios {
  with_tool(() => {
    engine_swap.write([january, february, march])
    unsplit = engine_swap.ask("history", "L1")
    engine_swap.write([january, february, march, at_swap, each("", at_swap)])
    expect_exact_swap()
    expect engine_swap.ask("history", "L1") == unsplit
  })
}

const spans = "spans a move, a modification or a new rating"

test "an acquired aircraft's log is split only once its totals are known" with scenarios {
  with_tool(() => {
    acquired = engine_swap.replacing("N1 made", "N1 acquired")
    reading = "2024-02-14 N1 had flown paved=9195 gravel=5"
    acquired.write([january, february, march, reading])
    expect engine_swap.why_blocked("N1 --rating paved")
      == ["D2 | gap 2024-02-14..2024-03-01: the log on line 22 {spans}"]
    acquired.write([january, february, march, reading, "2024-01-01 N1 had flown paved=9000"])
    expect_exact_swap()
  })
}

const at_last = "2024-04-01 N1 had flown paved=400 gravel=20"
const no_log = "no log of flights or storage"

fn stretches_of(serial: Str) -> List<Text> {
  rows_under("Log of", engine_swap.ask("history", serial))
}

test "readings alone account for the time between them" with scenarios {
  with_tool(() => {
    engine_swap.write([at_swap, at_last])
    expect_exact_swap()
    expect stretches_of("D1") == [
      "2024-01-01..2024-02-14 | N1 (by readings) | DISK | 200/20000 at low",
      "2024-02-14..2024-04-01 | E1 | DISK | idle",
    ]

    with_both = engine_swap.ask("history", "D1")
    engine_swap.write([at_swap])
    expect engine_swap.ask("history", "D1") == with_both
    expect engine_swap.why_blocked("N1 --rating paved")
      == ["D2", "L1"].map(part => "{part} | gap 2024-02-14..2024-04-01: {no_log}")

    engine_swap.write([at_last])
    expect lives_used().has("L1 43/6000")
    expect engine_swap.why_blocked("N1 --rating paved")
      == ["D2 | gap 2024-02-14..2024-04-01: the log worked out from line 21 {spans}"]
    expect rows_under("Reason", engine_swap.ask("history", "L1", "2024-03-01"))
      == ["2024-01-01..2024-03-01 | the log worked out from line 21 ends later"]
  })
}

test "a later reading settles an earlier log, and the month that's missing before it"
    with scenarios {
  with_tool(() => {
    engine_swap.write([february, march, at_swap])
    expect engine_swap.why_blocked("N1 --rating paved") == [
      "D2 | gap 2024-02-14..2024-03-01: the log on line 21 {spans}",
      "L1 | gap 2024-01-01..2024-02-01: {no_log}",
    ]

    engine_swap.write([february, march, at_swap, at_last])
    expect_exact_swap()
    expect stretches_of("L1") == [
      "2024-01-01..2024-02-01 | N1 (by readings) | LEG | 150/60000 at paved",
      "2024-02-01..2024-04-01 | N1 | LEG | 250/60000 at paved + 20/40000 at gravel",
    ]
  })
}

test "a reading in storage gives the totals at both ends of it" with scenarios {
  with_tool(() => {
    engine_swap.write([
      "2024-02-10..2024-02-20 N1 stored",
      at_swap,
      "2024-04-01 N1 had flown paved=195 gravel=5",
    ])

    expect engine_swap.ask("report").stdout.ends_with("No gaps.\n")
    expect lives_used() == ["D1 1/100", "D2 0/1", "L1 27/8000"]
    expect summary(engine_swap.ask("release", "N1 --rating paved"))
      == "10,000 flights left at paved with engines at high, limited by D2."
  })
}

test "a date can be inside a log's idle piece, but not inside one with flights" with scenarios {
  with_tool(() => {
    one_disk.write([flown_all_along, "2021-01-01 N1 had flown low=0"])
    expect summary(one_disk.ask("release", "N1 --rating low", "2020-06-01"))
      == left_at_low("20,000")
    expect one_disk.why_blocked("N1 --rating low", "2021-06-01")
      == ["D1 | gap 2021-01-01..2021-06-01: the log on line 10 ends later"]
  })
}

test "a worked-out log is held to the rules for ratings and overlaps" with scenarios {
  with_tool(() => {
    engine_swap.write(["2024-02-14 N1 had flown paved=195 high=5"])
    reason = "the log worked out from line 21 has flights at high, but its engine is rated low"
    expect engine_swap.why_blocked("E1 --rating low", "2024-02-14")
      == ["D1 | gap 2024-01-01..2024-02-14: {reason}"]

    engine_swap.write([at_swap, at_last, "2024-01-01..2024-02-14 E1 flew low=200"])
    expect_refusal("line 23: line 21 already accounts for E1 during some of this period")
  })
}

// E1's own logs fill two holes in N1's.
const patched_logs = """
  2020-01-01..2021-01-01 E1 flew low=900
  2021-01-01..2022-01-01 N1 flew low=6000
  2022-01-01..2024-01-01 E1 flew low=6000
  """

test "an engine's or a disk's own flights are refused where its aircraft has readings"
    with scenarios {
  (first_log, total, serial) = each(
    ("E1 flew low=900", 21_000, "E1"),
    ("E1 flew low=9000", 21_000, "E1"),
    ("E1 flew low=900", 6_000, "E1"),
    ("D1 flew low=900", 21_000, "D1"),
  )

  with_tool(() => {
    logs = patched_logs.replace("E1 flew low=900", first_log)
    one_disk.write([logs, "2024-01-01 N1 had flown low={total}"])
    expect_refusal(already_read(10, serial))
  })
}

test "an engine's own flights count with no reading, after the last, or off the aircraft"
    with scenarios {
  with_tool(() => {
    one_disk.write([patched_logs])
    expect summary(release_at_low()) == left_at_low("7,100")

    logs = "2020-01-01..2022-01-01 N1 flew low=900\n2022-01-01..2024-01-01 E1 flew low=6000"
    one_disk.write([logs, "2022-01-01 N1 had flown low=900"])
    expect summary(release_at_low()) == left_at_low("13,100")
    one_disk.write([logs, "2024-01-01 N1 had flown low=950", "2022-01-01 E1 removed from N1"])
    expect summary(release_at_low("E1")) == left_at_low("13,100")
  })
}

test "an acquired aircraft's readings account for its engine from the first of them"
    with scenarios {
  with_tool(() => {
    acquired = one_disk.replacing("N1 made", "N1 acquired")
    lines = "{patched_logs}\n2024-01-01 N1 had flown low=21000"
    acquired.write([lines])
    expect summary(release_at_low()) == left_at_low("7,100")
    acquired.write([lines, "2021-07-01 N1 had flown low=12000"])
    expect_refusal(already_read(12, "E1"))
  })
}
