// Ratings that are harder or gentler than an engine's, and those that are unknown.

import server/scenarios
import ../main { with_tool }
import ./samples {
  all_along, engine_swap, expect_refusal, flown_all_along, flown_by_n1, gentle_flights, left_at_low,
  n1_blocked_by, one_disk, printed, release_after_short_flights, release_at_low, rows_under,
  short_flights, summary, two_spares, write_lines,
}

test "flights at a harder rating than the engine's are a gap, for its parts alone" with scenarios {
  with_tool(() => {
    two_spares.write([flown_by_n1("paved=100 high=12000")])
    reason = "the log on line 16 has flights at high, but its engine is rated low"
    expect two_spares.ask("release", "N1 --rating paved")
      == n1_blocked_by(["D1      gap 2021-01-01..2026-01-01: {reason}"])
    expect two_spares.ask("report") == printed("""
      As of 2026-01-01

      Part  Model  In  Life used     Flights left
      D1    DISK   E1  at least 0/1  at most 20,000 at low; at most 10,000 at high
      L1    LEG    N1  181/600       41,900 at paved; 34,916 at low; 27,933 at high

      Assembly  Rating                     Flights left    Limited by
      E1        high                       at most 10,000  D1
      E1        low (current)              at most 20,000  D1
      N1        high with engines at low   none approved   D1
      N1        low                        at most 20,000  D1
      N1        paved with engines at low  at most 20,000  D1

      Part  Gap                     Reason
      D1    2021-01-01..2026-01-01  {reason}
      """)
  })
}

test "an aircraft isn't released at a harder rating than its engine's" with scenarios {
  with_tool(() => {
    two_spares.write([flown_by_n1(gentle_flights)])
    expect two_spares.ask("release", "N1 --rating high")
      == n1_blocked_by(["D1      its engine is rated low, and high is harder"])
    expect summary(two_spares.ask("release", "N1 --rating paved"))
      == "17,000 flights left at paved with engines at low, limited by D1."
    expect summary(two_spares.ask("release", "N1 --rating low"))
      == "17,000 flights left at low, limited by D1."
    expect summary(two_spares.ask("release", "E1 --rating high"))
      == "8,500 flights left at high, limited by D1."
    expect two_spares.ask("report") == printed("""
      As of 2026-01-01

      Part  Model  In  Life used  Flights left
      D1    DISK   E1  3/20       17,000 at low; 8,500 at high
      L1    LEG    N1  17/300     56,600 at paved; 47,166 at low; 37,733 at high

      Assembly  Rating                     Flights left   Limited by
      E1        high                       8,500          D1
      E1        low (current)              17,000         D1
      N1        high with engines at low   none approved  D1
      N1        low                        17,000         D1
      N1        paved with engines at low  17,000         D1

      No gaps.
      """)
  })
}

test "an aircraft's figure doesn't pass for one with its engine at another rating" with scenarios {
  with_tool(() => {
    // D1 has only 7,500 flights left at high.
    one_disk.write([short_flights])
    expect release_after_short_flights("--rating high").stdout.lines()[3..]
      == ["D1      its engine is rated low, and high is harder"]
    expect release_after_short_flights("--rating short").stdout.lines()[1]
      == "15,000 flights left at short with engines at low, limited by D1."
    expect release_after_short_flights("--rating low").stdout.lines()[1]
      == "15,000 flights left at low, limited by D1."
  })
}

test "a gentler rating than the engine's counts at the engine's" with scenarios {
  with_tool(() => {
    two_spares.replacing("rated low", "rated high").write([flown_by_n1(gentle_flights)])
    expect summary(two_spares.ask("history", "D1")) == "Life used: 3/10"
    expect summary(two_spares.ask("release", "N1 --rating low"))
      == "7,000 flights left at low with engines at high, limited by D1."
  })
}

test "a report lists the ratings that are too hard for an aircraft's engines" with scenarios {
  with_tool(() => {
    without_leg = engine_swap.opening.lines().filter(line => not line.contains("L1"))
    write_lines("records.txt", without_leg.join("\n"))
    before = rows_under("Assembly", engine_swap.ask("report", at: "2024-01-01"))
    expect before.filter(row => row.starts_with("N1")) == [
      "N1 | high with engines at low | none approved | D1",
      "N1 | any other with engines at low | 20,000 | D1",
    ]

    after = rows_under("Assembly", engine_swap.ask("report", at: "2024-02-14"))
    expect after.filter(row => row.starts_with("N1"))
      == ["N1 | any with engines at high | 10,000 | D2"]
  })
}

test "a rated engine that holds only another engine has just the row for its own rating"
    with scenarios {
  with_tool(() => {
    one_disk.write([
      flown_all_along,
      "2024-01-01 E0 made as FAN",
      "2024-01-01 E0 rated high",
      "2024-01-01 E1 removed from N1",
      "2024-01-01 E1 installed in E0",
    ])

    expect rows_under("Assembly", one_disk.ask("report")).filter(row => row.starts_with("E0"))
      == ["E0 | high (current) with engines at low | none approved | D1"]
    expect one_disk.why_blocked("E0 --rating high")
      == ["D1 | its engine is rated low, and high is harder"]
    expect summary(release_at_low("E0")) == left_at_low("16,000")
  })
}

test "a log, a reading or an engine with an unknown rating is refused" with scenarios {
  line = each(
    "{all_along} N1 flew High=15000",
    "{all_along} N1 flew low=5 High=0",
    "2024-01-01 N1 had flown High=15000",
    "2024-01-01 E1 rated High",
  )

  with_tool(() => {
    one_disk.write([line])
    expect_refusal("line 10: there's no rating High")
    one_disk.replacing(" high=10000", "").write(["{all_along} N1 flew high=15000"])
    expect_refusal("line 10: there's no rating high")
  })
}

const paved_log = "{all_along} N1 flew paved=15000"

test "a rating is known if it's declared, or if any model has a limit for it" with scenarios {
  declaration =
    each("rating paved", "rating paved\nrating paved\nrating low", "model LEG part paved=60000")

  with_tool(() => {
    one_disk.write([paved_log])
    expect_refusal("line 10: there's no rating paved")
    one_disk.write([paved_log, declaration])
    expect summary(one_disk.ask("release", "N1 --rating paved"))
      == "5,000 flights left at paved with engines at low, limited by D1."
  })
}

test "a release at an unknown rating is blocked, after the item's other problems" with scenarios {
  (serial, rows) = each(
    ("N1", "N1 | there's no rating High"),
    ("E1", "D1 | it has no limit at High; E1 | there's no rating High"),
    ("D1", "D1 | it has no limit at High; D1 | there's no rating High"),
  )

  with_tool(() => {
    one_disk.write([paved_log, each("model LEG part paved=60000", "rating paved")])
    expect one_disk.why_blocked("{serial} --rating High").join("; ") == rows
  })
}
