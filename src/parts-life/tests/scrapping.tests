// Scrapped parts, including those that stay installed or fly on.

import server/scenarios
import ../main { with_tool }
import ./samples {
  expect_refusal, flown_all_along, one_disk, printed, retired_disk, rows_under, summary,
}

test "an impossible scrapping, or work on a scrapped part, is refused at any date" with scenarios {
  (line, message) = each(
    ("2025-01-01 E1 scrapped", "E1 isn't a part, so it can't be scrapped"),
    ("2023-06-01 D2 scrapped", "D2 hasn't been made or acquired by then"),
    ("2024-06-01 D1 scrapped", "D1 has been scrapped by then"),
    ("2024-06-01 D1 overhauled", "D1 has been scrapped by then"),
    ("2024-06-01 D1 modified to DISK", "D1 has been scrapped by then"),
    ("2024-06-01 D1 made as DISK", "D1 has already been made or acquired"),
  )

  with_tool(() => {
    retired_disk.write(["2024-01-01 D1 scrapped", line])
    expect_refusal("line 13: {message}")
  })
}

test "a history stops where its part was scrapped" with scenarios {
  with_tool(() => {
    retired_disk.write(["2024-01-01 D1 scrapped", each("", "2025-01-01 D1 installed in E1")])
    expect retired_disk.ask("history", "D1") == printed("""
      History of D1 as of 2025-01-01
      Life used: 19/20

      Date        Event
      2020-01-01  made as DISK
      2020-01-01  installed in E1
      2024-01-01  removed from E1
      2024-01-01  scrapped

      Period                  Log of  Model  Flights/limit
      2020-01-01..2024-01-01  E1      DISK   19000/20000 at low

      No gaps.
      """)
  })
}

const scrapped_in_march = "2024-03-01 D1 scrapped"
const stored_on = "2024-01-01..2026-01-01 D1 stored"
const scrapped_on_arrival = "2024-06-01 D3 scrapped\n2024-06-01 D3 acquired as DISK"

test "a scrapped part's history keeps its earlier gaps and logs" with scenarios {
  with_tool(() => {
    retired_disk.write([scrapped_in_march])
    unlogged = retired_disk.ask("history", "D1")
    expect summary(unlogged) == "Life used: at least 19/20"
    expect rows_under("Reason", unlogged)
      == ["2024-01-01..2024-03-01 | no log of flights or storage"]

    retired_disk.write([scrapped_in_march, stored_on])
    stored = retired_disk.ask("history", "D1")
    expect summary(stored) == "Life used: 19/20" and stored.stdout.ends_with("No gaps.\n")
    expect rows_under("Log of", stored).last() == "2024-01-01..2024-03-01 | D1 | DISK | idle"

    retired_disk.write([scrapped_on_arrival])
    expect rows_under("Event", retired_disk.ask("history", "D3"))
      == ["2024-06-01 | acquired as DISK", "2024-06-01 | scrapped"]
  })
}

test "a scrapped part's release is blocked, and says so first" with scenarios {
  with_tool(() => {
    retired_disk.write(["2024-01-01 D1 scrapped"])
    for at in ["2024-01-01", "2025-01-01"] {
      expect retired_disk.why_blocked("D1 --rating low", at)
        == ["D1 | it was scrapped on 2024-01-01"]
    }

    retired_disk.write([scrapped_in_march])
    expect retired_disk.why_blocked("D1 --rating low") == [
      "D1 | it was scrapped on 2024-03-01",
      "D1 | gap 2024-01-01..2024-03-01: no log of flights or storage",
    ]

    retired_disk.write([scrapped_on_arrival])
    expect retired_disk.why_blocked("D3 --rating low") == [
      "D3 | it was scrapped on 2024-06-01",
      "D3 | gap before 2024-06-01: no record of manufacture",
    ]

    retired_disk.write(["2024-03-01T14:00:00Z D1 scrapped", stored_on])
    expect retired_disk.why_blocked("D1 --rating low")
      == ["D1 | it was scrapped on 2024-03-01T14:00:00Z"]
  })
}

test "a part can be released until the moment when it's scrapped" with scenarios {
  with_tool(() => {
    retired_disk.write([scrapped_in_march, stored_on])
    expect summary(retired_disk.ask("release", "D1 --rating low", "2024-02-29"))
      == "1,000 flights left at low, limited by D1."
    expect retired_disk.why_blocked("D1 --rating low", "2024-03-01")
      == ["D1 | it was scrapped on 2024-03-01"]
  })
}

test "a report leaves out a scrapped part, with all of its gaps" with scenarios {
  lines = each(
    "2024-01-01 D1 scrapped",
    scrapped_in_march,
    "{scrapped_in_march}\n{stored_on}",
    "{scrapped_in_march}\n{scrapped_on_arrival}",
  )

  with_tool(() => {
    retired_disk.write([lines])
    expect summary(retired_disk.ask("release", "E1 --rating low"))
      == "19,000 flights left at low, limited by D2."
    expect retired_disk.ask("report") == printed("""
      As of 2025-01-01

      Part  Model  In  Life used  Flights left
      D2    DISK   E1  1/20       19,000 at low; 9,500 at high

      Assembly  Rating         Flights left  Limited by
      E1        high           9,500         D2
      E1        low (current)  19,000        D2

      No gaps.
      """)
  })
}

test "a part leaves the report at the moment when it's scrapped" with scenarios {
  with_tool(() => {
    retired_disk.write(["2024-01-01 D1 scrapped"])
    expect retired_disk.ask("report", at: "2023-12-31T23:59:59Z").stdout.contains("D1")
    expect rows_under("Life used", retired_disk.ask("report", at: "2024-01-01"))
      == ["D2 | DISK | E1 | 0/1 | 20,000 at low; 10,000 at high"]

    retired_disk.write([scrapped_on_arrival])
    report = retired_disk.ask("report").stdout
    expect report.contains("D1") and not report.contains("D3")
  })
}

test "a scrapping changes no answer for an earlier date" with scenarios {
  (command, arguments) = each(("report", ""), ("history", "D1"), ("release", "D1 --rating low"))
  with_tool(() => {
    retired_disk.write([])
    without = retired_disk.ask(command, arguments, "2024-02-01")
    retired_disk.write([scrapped_in_march])
    expect retired_disk.ask(command, arguments, "2024-02-01") == without
  })
}

test "an engine that still holds a scrapped part has no flights left" with scenarios {
  with_tool(() => {
    retired_disk.write(["2024-01-01 D1 scrapped", "2025-01-01 D1 installed in E1"])
    expect retired_disk.why_blocked("E1 --rating low") == ["D1 | it was scrapped on 2024-01-01"]
    expect retired_disk.ask("report") == printed("""
      As of 2025-01-01

      Part  Model  In  Life used  Flights left
      D2    DISK   E1  1/20       19,000 at low; 9,500 at high

      Assembly  Rating         Flights left  Limited by
      E1        high           0             D1 (scrapped)
      E1        low (current)  0             D1 (scrapped)

      No gaps.
      """)
  })
}

// D1 is scrapped at the end of its life, but N1's log on line 12 goes on.
const flown_as_scrap = """
  2020-01-01..2022-01-01 N1 flew low=20000
  2022-01-01 D1 scrapped
  2022-01-01..2024-01-01 N1 flew low=5000
  """

const flew_on = "none: logged as flying after it was scrapped on 2022-01-01"

test "a report keeps a scrapped part that flew on, with its gaps, installed or not" with scenarios {
  with_tool(() => {
    one_disk.write([flown_as_scrap, "2024-01-01 D1 removed from E1"])
    expect one_disk.ask("report") == printed("""
      As of 2024-01-01

      Part  Model  In  Life used      Flights left
      D1    DISK   -   5/4 (overrun)  {flew_on}

      Assembly  Rating  Flights left  Limited by
      E1        -       no parts      -
      N1        -       no parts      -

      No gaps.
      """)

    midway = one_disk.ask("report", at: "2023-01-01")
    expect rows_under("Life used", midway) == ["D1 | DISK | E1 | at least 1/1 | {flew_on}"]
    expect rows_under("Reason", midway)
      == ["D1 | 2022-01-01..2023-01-01 | the log on line 12 ends later"]
  })
}

test "a report leaves out a scrapped part that no later flights have reached" with scenarios {
  (removal, at) = each(("2024-01-01", "2022-01-01"), ("2022-01-01", "2024-01-01"))
  with_tool(() => {
    one_disk.write([flown_as_scrap, "{removal} D1 removed from E1"])
    expect one_disk.ask("report", at: at).stdout.lines()[2] == "No life-limited parts."
  })
}

test "a part that's scrapped partway through a log flew on, unless it was removed" with scenarios {
  with_tool(() => {
    one_disk.write([flown_all_along, "2022-01-01 D1 scrapped"])
    in_place = one_disk.ask("report")
    expect rows_under("Life used", in_place) == ["D1 | DISK | E1 | 1/5 | {flew_on}"]
    expect in_place.stdout.ends_with("No gaps.\n")

    one_disk.write([flown_all_along, "2022-01-01 D1 scrapped", "2022-01-01 D1 removed from E1"])
    removed = one_disk.ask("report").stdout
    expect removed.lines()[2] == "No life-limited parts." and removed.ends_with("No gaps.\n")

    history = one_disk.ask("history", "D1")
    expect summary(history) == "Life used: at least 0/1"
    expect rows_under("Reason", history) == [
      "2020-01-01..2022-01-01 | the log on line 10 spans a move, a modification or a new rating",
    ]
  })
}
