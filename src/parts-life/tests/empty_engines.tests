// Engines and other assemblies that have no parts on record.

import server/scenarios
import ../main { with_tool }
import ./samples { flown_by_n1, gentle_flights, n1_blocked_by, printed, summary, two_spares }

// E2 has no parts, and is in a pod on N1.
const empty_engine = """
  {flown_by_n1(gentle_flights)}
  2025-01-01 P1 made as POD
  2025-01-01 P1 installed in N1
  2025-01-01 E2 made as FAN
  2025-01-01 E2 installed in P1
  """

test "an aircraft isn't released with an engine that has no parts on record" with scenarios {
  with_tool(() => {
    two_spares.write([empty_engine])
    expect two_spares.ask("release", "N1 --rating paved")
      == n1_blocked_by(["E2      no life-limited parts are on record in it"])
    expect two_spares.ask("report") == printed("""
      As of 2026-01-01

      Part  Model  In  Life used  Flights left
      D1    DISK   E1  3/20       17,000 at low; 8,500 at high
      L1    LEG    N1  17/300     56,600 at paved; 47,166 at low; 37,733 at high

      Assembly  Rating                     Flights left    Limited by
      E1        high                       8,500           D1
      E1        low (current)              17,000          D1
      E2        -                          no parts        -
      N1        high with engines at low   none approved   D1
      N1        low                        at most 17,000  D1
      N1        paved with engines at low  at most 17,000  D1
      P1        -                          no parts        -

      No gaps.
      """)
  })
}

test "an empty assembly blocks nothing around it" with scenarios {
  with_tool(() => {
    two_spares.write([empty_engine, "2026-01-01 E2 removed from P1"])
    expect summary(two_spares.ask("release", "N1 --rating paved"))
      == "17,000 flights left at paved with engines at low, limited by D1."
  })
}
