// What each command prints, and how it exits.

import server/scenarios { run_command, write_file }
import ../main { example, with_tool }
import ./samples {
  all_along, expect_refusal, flown_all_along, one_disk, printed, refused, rows_under, summary,
  write_lines,
}

test "reports the example fleet" with scenarios {
  with_tool(() => {
    expect run_command("report fleet.txt --at 2024-01-01") == printed("""
      As of 2024-01-01

      Part  Model   In    Life used     Flights left
      D-1   DISK-B  C-1   7/12          10,416 at 24k; 7,500 at 27k
      D-2   DISK    -     at least 1/6  at most 16,666 at 24k; at most 12,500 at 27k
      L-1   LEG     N100  23/120        48,500 at paved; 32,333 at gravel
      S-1   SHAFT   E-1   5/12          17,500 at 24k; 14,000 at 27k

      Assembly  Rating                      Flights left  Limited by
      C-1       24k                         10,416        D-1
      C-1       27k                         7,500         D-1
      E-1       24k                         10,416        D-1
      E-1       27k (current)               7,500         D-1
      N100      gravel with engines at 27k  7,500         D-1
      N100      paved with engines at 27k   7,500         D-1

      Part  Gap                     Reason
      D-2   2021-01-01..2021-07-01  no log of flights or storage
      """)

    expect run_command("report fleet.txt --at 2014-01-01")
      == printed("As of 2014-01-01\n\nNo life-limited parts.\n\nNo assemblies.\n\nNo gaps.")
  })
}

const troubled = """
  model JET aircraft
  model FAN engine
  model DISK part low=100
  2020-01-01 N1 made as JET
  2020-01-01 N2 made as JET
  2020-01-01 E1 made as FAN
  2020-01-01 D1 acquired as DISK
  2020-01-01 D1 installed in E1
  2020-01-01 E1 installed in N1
  2020-01-01..2020-02-01 N1 flew short=1
  2020-02-01 E1 rated low
  2020-02-01..2020-03-01 N1 flew short=101
  2020-03-01..2020-04-01 N1 flew short=1
  2020-03-15 E1 rated max
  2020-04-01..2020-05-01 N1 flew short=1
  2020-05-01..2020-07-01 N1 flew short=1
  rating short
  rating max
  """

test "reports an overrun, and each kind of gap" with scenarios {
  with_tool(() => {
    write_lines("troubled.txt", troubled)
    expect run_command("report troubled.txt --at 2020-06-01") == printed("""
      As of 2020-06-01

      Part  Model  In  Life used                   Flights left
      D1    DISK   E1  at least 101/100 (overrun)  at most 0 at low

      Assembly  Rating                   Flights left   Limited by
      E1        low                      at most 0      D1
      E1        max (current)            none approved  D1
      N1        any with engines at max  none approved  D1
      N2        -                        no parts       -

      Part  Gap                     Reason
      D1    before 2020-01-01       no record of manufacture
      D1    2020-01-01..2020-02-01  its engine has no rating for the flights on line 10
      D1    2020-03-01..2020-03-15  the log on line 13 spans a move, a modification or a new rating
      D1    2020-03-15..2020-04-01  the log on line 13 spans a move, a modification or a new rating
      D1    2020-04-01..2020-05-01  it has no limit at max for the flights on line 15
      D1    2020-05-01..2020-06-01  the log on line 16 ends later
      """)
  })
}

test "traces a part's history" with scenarios {
  with_tool(() => {
    write_file("moved.txt", concat([
      example,
      "2024-01-01 D-1 overhauled\n2024-01-01 D-1 removed from C-1\n",
    ]))
    expect run_command("history moved.txt D-1 --at 2024-02-01") == printed("""
      History of D-1 as of 2024-02-01
      Life used: at least 7/12

      Date        Event
      2015-01-01  made as DISK
      2015-01-01  installed in C-1
      2019-02-01  modified to DISK-B
      2024-01-01  removed from C-1
      2024-01-01  overhauled

      Period                  Log of  Model   Flights/limit
      2015-01-01..2019-01-01  N100    DISK    5000/20000 at 24k
      2019-01-01..2019-02-01  E-1     DISK    idle
      2019-02-01..2019-04-01  E-1     DISK-B  idle
      2019-04-01..2024-01-01  N100    DISK-B  6000/18000 at 27k

      Gap                     Reason
      2024-01-01..2024-02-01  no log of flights or storage
      """)

    expect not run_command("history fleet.txt D-1 --at 2019-01-01").stdout.contains("DISK-B")
    expect run_command("history fleet.txt E-1 --at 2024-01-01")
      == refused("E-1 has no limit of its own, so ask about a part in it")
    expect run_command("history fleet.txt D-2 --at 2018-01-01")
      == refused("D-2 hasn't been made or acquired by then")
  })
}

test "a history lists the events at one moment in the order in which they take effect"
    with scenarios {
  with_tool(() => {
    events = ["scrapped", "installed in N1", "overhauled", "modified to DISK", "removed from E1"]
    one_disk.write([flown_all_along, events.map(event => "2024-01-01 D1 {event}").join("\n")])
    history = one_disk.ask("history", "D1")
    expect summary(history) == "Life used: 1/5"
    expect rows_under("Event", history)[2..] == [
      "2024-01-01 | removed from E1",
      "2024-01-01 | modified to DISK",
      "2024-01-01 | overhauled",
      "2024-01-01 | installed in N1",
      "2024-01-01 | scrapped",
    ]
  })
}

test "prints a release statement" with scenarios {
  with_tool(() => {
    expect run_command("release fleet.txt N100 --rating paved --at 2024-01-01") == printed("""
      RELEASED: N100 as of 2024-01-01
      7,500 flights left at paved with engines at 27k, limited by D-1.
      Each part below is accounted for since its manufacture.

      Part  Model   Made        Life used  Flights left
      D-1   DISK-B  2015-01-01  7/12       7,500 at 27k
      L-1   LEG     2015-01-01  23/120     48,500 at paved
      S-1   SHAFT   2015-01-01  5/12       14,000 at 27k
      """)
  })
}

test "a blocked release says why, and exits with 1" with scenarios {
  with_tool(() => {
    expect run_command("release fleet.txt D-2 --rating 30k --at 2024-01-01") == printed(
      """
        BLOCKED: D-2 as of 2024-01-01

        Serial  Problem
        D-2     gap 2021-01-01..2021-07-01: no log of flights or storage
        D-2     it has no limit at 30k
        D-2     there's no rating 30k
        """,
      exit_code: 1,
    )

    write_lines("troubled.txt", troubled)
    (arguments, problem) = each(
      ("N1 --at 2020-01-01", "gap before 2020-01-01: no record of manufacture"),
      ("N1 --at 2020-01-01", "its engine has no rating"),
      ("N1 --at 2020-03-01", "it has no flights left"),
      ("N2 --at 2020-01-01", "no life-limited parts are on record in it"),
    )

    outcome = run_command("release troubled.txt --rating short {arguments}")
    expect outcome.exit_code == 1 and outcome.stdout.contains("  {problem}\n")
  })
}

const limited_engine = """
  model JET aircraft low=400
  model FAN engine low=1000 high=500
  2020-01-01 N1 made as JET
  2020-01-01 E1 acquired as FAN
  2020-01-01 E1 rated high
  2020-01-01 E1 installed in N1
  2020-01-01..2020-02-01 N1 flew low=100
  """

test "an engine or an aircraft with limits is reported as a part and as an assembly"
    with scenarios {
  with_tool(() => {
    write_lines("engine.txt", limited_engine)
    expect run_command("report engine.txt --at 2020-02-01") == printed("""
      As of 2020-02-01

      Part  Model  In  Life used     Flights left
      E1    FAN    N1  at least 1/5  at most 800 at low; at most 400 at high
      N1    JET    -   1/4           300 at low

      Assembly  Rating                    Flights left  Limited by
      E1        high (current)            at most 400   E1
      E1        low                       at most 800   E1
      N1        low with engines at high  at most 300   N1

      Part  Gap                Reason
      E1    before 2020-01-01  no record of manufacture
      """)

    expect run_command("history engine.txt E1 --at 2020-02-01") == printed("""
      History of E1 as of 2020-02-01
      Life used: at least 1/5

      Date        Event
      2020-01-01  acquired as FAN
      2020-01-01  rated high
      2020-01-01  installed in N1

      Period                  Log of  Model  Flights/limit
      2020-01-01..2020-02-01  N1      FAN    100/500 at high

      Gap                Reason
      before 2020-01-01  no record of manufacture
      """)
  })
}

test "input that can't be used exits with 2, and prints no answer" with scenarios {
  with_tool(() => {
    write_lines("garbled.txt", "\nnonsense")
    write_lines("twice.txt", "{troubled}\n2021-01-01 D1 installed in N2")
    expect run_command("report garbled.txt --at 2020-01-01")
      == refused("line 2: expected a model, an event or a log")
    expect run_command("report twice.txt --at 2020-01-01") == refused("line 19: D1 is still in E1")
    expect run_command("report lost.txt --at 2020-01-01")
      == refused(`"lost.txt": no such file or folder`)
    expect run_command("report fleet.txt --at soon")
      == refused("--at needs a date or an RFC 3339 time, and not soon")
    expect run_command("report fleet.txt").exit_code == 2
  })
}

test "records with several faults are refused for just one" with scenarios {
  with_tool(() => {
    var lines: List<Str> = ["{all_along} N1 flew High=4000", "2020-01-01..2021-01-01 D1 stored"]
    one_disk.write(lines)
    expect_refusal("line 11: line 10 already accounts for D1 during some of this period")

    lines.push("2024-01-01 N1 had flown low=1")
    one_disk.write(lines)
    expect_refusal("line 10: there's no rating High")

    lines.push("2025-01-01 D1 installed in N1")
    one_disk.write(lines)
    expect_refusal("line 13: D1 is still in E1")
  })
}
