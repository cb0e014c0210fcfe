// When a log with no flights is evidence.

import server/scenarios
import ../main { with_tool }
import ./samples { n1_blocked_by, printed, refused, summary, two_spares }

const stored_for_good = """
  2020-01-01..2099-01-01 E1 stored
  2020-01-01..2099-01-01 L1 stored
  """

test "a spare's storage log doesn't stand in for its aircraft's missing logs" with scenarios {
  with_tool(() => {
    two_spares.write([stored_for_good])
    expect two_spares.ask("release", "N1 --rating paved") == n1_blocked_by([
      "D1      gap 2021-01-01..2026-01-01: no log of flights or storage",
      "L1      gap 2021-01-01..2026-01-01: no log of flights or storage",
    ])

    expect summary(two_spares.ask("release", "N1 --rating paved", "2021-01-01"))
      == "20,000 flights left at paved with engines at low, limited by D1."
  })
}

test "idle time is listed once, under the outermost item" with scenarios {
  with_tool(() => {
    two_spares.write([stored_for_good, "2021-01-01..2026-01-01 N1 stored"])
    expect summary(two_spares.ask("release", "N1 --rating paved"))
      == "20,000 flights left at paved with engines at low, limited by D1."
    expect two_spares.ask("history", "L1") == printed("""
      History of L1 as of 2026-01-01
      Life used: 0/1

      Date        Event
      2020-01-01  made as LEG
      2021-01-01  installed in N1

      Period                  Log of  Model  Flights/limit
      2020-01-01..2021-01-01  L1      LEG    idle
      2021-01-01..2026-01-01  N1      LEG    idle

      No gaps.
      """)
  })
}

test "a storage log that's no evidence still can't contradict a flight log" with scenarios {
  with_tool(() => {
    two_spares.write([stored_for_good, "2021-01-01..2026-01-01 N1 flew paved=1"])
    expect two_spares.ask("release", "N1 --rating paved")
      == refused("line 14: line 16 already accounts for E1 during some of this period")
  })
}

test "a leg isn't idle on its own word while the engine beside it flies" with scenarios {
  with_tool(() => {
    two_spares.write([
      "2020-01-01..2021-01-01 E1 stored",
      "2021-01-01..2026-01-01 E1 flew low=7000",
      "2020-01-01..2026-01-01 L1 flew paved=0",
    ])

    expect two_spares.ask("release", "N1 --rating paved")
      == n1_blocked_by(["L1      gap 2021-01-01..2026-01-01: no log of flights or storage"])
    expect summary(two_spares.ask("release", "E1 --rating low"))
      == "13,000 flights left at low, limited by D1."
  })
}
