import shlex
import server/scenarios { CommandResult, run_command, write_file }
import /src/helpers { already_read }

const example: [u8] = embed "../../examples/fleet.txt"

fn with_tool(scene: fn()) {
  files: [(Str, [u8])] = [("fleet.txt", example)]
  scenarios.run(main, autostart: false, files: files, scene)
}

fn write_lines(name: Str, lines: Str) { write_file(name, "{lines}\n") }

// Records that tests add their own lines to, and the date that they usually ask about.
data Sample { at: Text, opening: Text }

// A new aircraft with one engine and one disk. Lines that follow these are numbered from 10.
const one_disk = Sample {
  at: "2024-01-01",
  opening: """
    model JET aircraft
    model FAN engine
    model DISK part low=20000 high=10000
    2020-01-01 N1 made as JET
    2020-01-01 E1 made as FAN
    2020-01-01 E1 rated low
    2020-01-01 D1 made as DISK
    2020-01-01 D1 installed in E1
    2020-01-01 E1 installed in N1
    """,
}

// An engine and a leg, which are spares for a year and are then installed in an aircraft. Lines
// that follow these are numbered from 14.
const two_spares = Sample {
  at: "2026-01-01",
  opening: """
    model JET aircraft
    model FAN engine
    model POD assembly
    model DISK part low=20000 high=10000
    model LEG part paved=60000 low=50000 high=40000
    2020-01-01 N1 made as JET
    2020-01-01 E1 made as FAN
    2020-01-01 D1 made as DISK
    2020-01-01 L1 made as LEG
    2020-01-01 D1 installed in E1
    2020-01-01 E1 rated low
    2021-01-01 E1 installed in N1
    2021-01-01 L1 installed in N1
    """,
}

// N1's engine is swapped in the middle of February. Lines that follow these are numbered from 21.
const engine_swap = Sample {
  at: "2024-04-01",
  opening: """
    model JET aircraft
    model FAN engine
    model DISK part low=20000 high=10000
    model LEG part paved=60000 gravel=40000
    2024-01-01 N1 made as JET
    2024-01-01 L1 made as LEG
    2024-01-01 E1 made as FAN
    2024-01-01 D1 made as DISK
    2024-01-01 E2 made as FAN
    2024-01-01 D2 made as DISK
    2024-01-01 D1 installed in E1
    2024-01-01 D2 installed in E2
    2024-01-01 E1 rated low
    2024-01-01 E2 rated high
    2024-01-01 L1 installed in N1
    2024-01-01 E1 installed in N1
    2024-02-14 E1 removed from N1
    2024-02-14 E2 installed in N1
    2024-01-01..2024-02-14 E2 stored
    2024-02-14..2025-01-01 E1 stored
    """,
}

// D1 comes out of E1 with 1,000 flights left. Lines that follow these are numbered from 12.
const retired_disk = Sample {
  at: "2025-01-01",
  opening: """
    model FAN engine
    model DISK part low=20000 high=10000
    2020-01-01 E1 made as FAN
    2020-01-01 E1 rated low
    2020-01-01 D1 made as DISK
    2020-01-01 D1 installed in E1
    2020-01-01..2024-01-01 E1 flew low=19000
    2024-01-01 D1 removed from E1
    2024-01-01 D2 made as DISK
    2024-01-01 D2 installed in E1
    2024-01-01..2025-01-01 E1 flew low=1000
    """,
}

fn Sample.replacing(self, text: Str, replacement: Str) -> Sample {
  Sample { ..self, opening: @opening.replace(text, replacement) }
}

// Writes records.txt.
fn Sample.write(self, lines: [Str]) { write_lines("records.txt", "{@opening}\n{lines.join("\n")}") }

// Runs a command on records.txt.
fn Sample.ask(self, command: Str, arguments: Str = "", at: Str? = none) -> CommandResult {
  run_command("{command} records.txt {arguments} --at {at else @at}")
}

// Expects a release to be blocked, and returns its rows.
fn Sample.why_blocked(self, arguments: Str, at: Str? = none) -> List<Text> {
  outcome = @ask("release", arguments, at)
  expect outcome.exit_code == 1
  rows_under("Problem", outcome)
}

// Some of these are before each sample's records, and some are among them.
const assorted_dates =
  "2019-01-01 2020-06-01 2021-01-01 2023-01-01 2024-01-01 2024-02-14 2024-04-01 2025-01-01"

// Expects records.txt to be refused, whatever is asked.
fn expect_refusal(message: Str) {
  for at in assorted_dates.words() {
    expect run_command("release records.txt N1 --rating low --at {at}") == refused(message)
    expect run_command("history records.txt D1 --at {at}") == refused(message)
    expect run_command("report records.txt --at {at}") == refused(message)
  }
}

// The line under the title, which has a statement's flights left or a history's life used. It's
// none unless the command succeeded.
fn summary(outcome: CommandResult) -> Text? {
  if outcome.exit_code == 0 { outcome.stdout.lines()[1] } else { none }
}

// The rows of the first table that has this heading, with a bar between cells.
fn rows_under(heading: Str, outcome: CommandResult) -> List<Text> {
  found = outcome.stdout.split_text("\n\n").first_where(each => each.cut('\n').0.contains(heading))
    else return []
  found.lines()[1..].map(row => {
    row.split_text("  ").map(cell => cell.trim()).filter(cell => cell != "").join(" | ")
  })
}

fn printed(lines: Str, exit_code: u8 = 0) -> CommandResult {
  CommandResult { exit_code, stdout: "{lines}\n" }
}

fn refused(message: Str) -> CommandResult {
  CommandResult { exit_code: 2, stderr: "parts-life: {message}\n" }
}

test "reports the example fleet" with scenarios {
  with_tool(() => {
    expect run_command("report fleet.txt --at 2024-01-01") == printed("""
      As of 2024-01-01

      Part  Model   In    Life used     Flights left
      D-1   DISK-B  C-1   7/12          10,416 at 24k; 7,500 at 27k
      D-2   DISK    -     at least 1/6  at most 16,666 at 24k; at most 12,500 at 27k
      L-1   LEG     N100  23/120        48,500 at paved; 32,333 at gravel
      S-1   SHAFT   E-1   5/12          17,500 at 24k; 14,000 at 27k

      Assembly  Rating                      Flights left  Limited by
      C-1       24k                         10,416        D-1
      C-1       27k                         7,500         D-1
      E-1       24k                         10,416        D-1
      E-1       27k (current)               7,500         D-1
      N100      gravel with engines at 27k  7,500         D-1
      N100      paved with engines at 27k   7,500         D-1

      Part  Gap                     Reason
      D-2   2021-01-01..2021-07-01  no log of flights or storage
      """)

    expect run_command("report fleet.txt --at 2014-01-01")
      == printed("As of 2014-01-01\n\nNo life-limited parts.\n\nNo assemblies.\n\nNo gaps.")
  })
}

const troubled = """
  model JET aircraft
  model FAN engine
  model DISK part low=100
  2020-01-01 N1 made as JET
  2020-01-01 N2 made as JET
  2020-01-01 E1 made as FAN
  2020-01-01 D1 acquired as DISK
  2020-01-01 D1 installed in E1
  2020-01-01 E1 installed in N1
  2020-01-01..2020-02-01 N1 flew short=1
  2020-02-01 E1 rated low
  2020-02-01..2020-03-01 N1 flew short=101
  2020-03-01..2020-04-01 N1 flew short=1
  2020-03-15 E1 rated max
  2020-04-01..2020-05-01 N1 flew short=1
  2020-05-01..2020-07-01 N1 flew short=1
  rating short
  rating max
  """

test "reports an overrun, and each kind of gap" with scenarios {
  with_tool(() => {
    write_lines("troubled.txt", troubled)
    expect run_command("report troubled.txt --at 2020-06-01") == printed("""
      As of 2020-06-01

      Part  Model  In  Life used                   Flights left
      D1    DISK   E1  at least 101/100 (overrun)  at most 0 at low

      Assembly  Rating                   Flights left   Limited by
      E1        low                      at most 0      D1
      E1        max (current)            none approved  D1
      N1        any with engines at max  none approved  D1
      N2        -                        no parts       -

      Part  Gap                     Reason
      D1    before 2020-01-01       no record of manufacture
      D1    2020-01-01..2020-02-01  its engine has no rating for the flights on line 10
      D1    2020-03-01..2020-03-15  the log on line 13 spans a move, a modification or a new rating
      D1    2020-03-15..2020-04-01  the log on line 13 spans a move, a modification or a new rating
      D1    2020-04-01..2020-05-01  it has no limit at max for the flights on line 15
      D1    2020-05-01..2020-06-01  the log on line 16 ends later
      """)
  })
}

test "input that can't be used exits with 2, and prints no answer" with scenarios {
  with_tool(() => {
    write_lines("garbled.txt", "\nnonsense")
    write_lines("twice.txt", "{troubled}\n2021-01-01 D1 installed in N2")
    expect run_command("report garbled.txt --at 2020-01-01")
      == refused("line 2: expected a model, an event or a log")
    expect run_command("report twice.txt --at 2020-01-01") == refused("line 19: D1 is still in E1")
    expect run_command("report lost.txt --at 2020-01-01")
      == refused(`"lost.txt": no such file or folder`)
    expect run_command("report fleet.txt --at soon")
      == refused("--at needs a date or an RFC 3339 time, and not soon")
    expect run_command("report fleet.txt").exit_code == 2
  })
}

test "traces a part's history" with scenarios {
  with_tool(() => {
    write_file("moved.txt", concat([
      example,
      "2024-01-01 D-1 overhauled\n2024-01-01 D-1 removed from C-1\n",
    ]))
    expect run_command("history moved.txt D-1 --at 2024-02-01") == printed("""
      History of D-1 as of 2024-02-01
      Life used: at least 7/12

      Date        Event
      2015-01-01  made as DISK
      2015-01-01  installed in C-1
      2019-02-01  modified to DISK-B
      2024-01-01  removed from C-1
      2024-01-01  overhauled

      Period                  Log of  Model   Flights/limit
      2015-01-01..2019-01-01  N100    DISK    5000/20000 at 24k
      2019-01-01..2019-02-01  E-1     DISK    idle
      2019-02-01..2019-04-01  E-1     DISK-B  idle
      2019-04-01..2024-01-01  N100    DISK-B  6000/18000 at 27k

      Gap                     Reason
      2024-01-01..2024-02-01  no log of flights or storage
      """)

    expect not run_command("history fleet.txt D-1 --at 2019-01-01").stdout.contains("DISK-B")
    expect run_command("history fleet.txt E-1 --at 2024-01-01")
      == refused("E-1 has no limit of its own, so ask about a part in it")
    expect run_command("history fleet.txt D-2 --at 2018-01-01")
      == refused("D-2 hasn't been made or acquired by then")
  })
}

test "prints a release statement" with scenarios {
  with_tool(() => {
    expect run_command("release fleet.txt N100 --rating paved --at 2024-01-01") == printed("""
      RELEASED: N100 as of 2024-01-01
      7,500 flights left at paved with engines at 27k, limited by D-1.
      Each part below is accounted for since its manufacture.

      Part  Model   Made        Life used  Flights left
      D-1   DISK-B  2015-01-01  7/12       7,500 at 27k
      L-1   LEG     2015-01-01  23/120     48,500 at paved
      S-1   SHAFT   2015-01-01  5/12       14,000 at 27k
      """)
  })
}

test "a blocked release says why, and exits with 1" with scenarios {
  with_tool(() => {
    expect run_command("release fleet.txt D-2 --rating 30k --at 2024-01-01") == printed(
      """
        BLOCKED: D-2 as of 2024-01-01

        Serial  Problem
        D-2     gap 2021-01-01..2021-07-01: no log of flights or storage
        D-2     it has no limit at 30k
        D-2     there's no rating 30k
        """,
      exit_code: 1,
    )

    write_lines("troubled.txt", troubled)
    (arguments, problem) = each(
      ("N1 --at 2020-01-01", "gap before 2020-01-01: no record of manufacture"),
      ("N1 --at 2020-01-01", "its engine has no rating"),
      ("N1 --at 2020-03-01", "it has no flights left"),
      ("N2 --at 2020-01-01", "no life-limited parts are on record in it"),
    )

    outcome = run_command("release troubled.txt --rating short {arguments}")
    expect outcome.exit_code == 1 and outcome.stdout.contains("  {problem}\n")
  })
}

const limited_engine = """
  model JET aircraft low=400
  model FAN engine low=1000 high=500
  2020-01-01 N1 made as JET
  2020-01-01 E1 acquired as FAN
  2020-01-01 E1 rated high
  2020-01-01 E1 installed in N1
  2020-01-01..2020-02-01 N1 flew low=100
  """

test "an engine or an aircraft with limits is reported as a part and as an assembly"
    with scenarios {
  with_tool(() => {
    write_lines("engine.txt", limited_engine)
    expect run_command("report engine.txt --at 2020-02-01") == printed("""
      As of 2020-02-01

      Part  Model  In  Life used     Flights left
      E1    FAN    N1  at least 1/5  at most 800 at low; at most 400 at high
      N1    JET    -   1/4           300 at low

      Assembly  Rating                    Flights left  Limited by
      E1        high (current)            at most 400   E1
      E1        low                       at most 800   E1
      N1        low with engines at high  at most 300   N1

      Part  Gap                Reason
      E1    before 2020-01-01  no record of manufacture
      """)

    expect run_command("history engine.txt E1 --at 2020-02-01") == printed("""
      History of E1 as of 2020-02-01
      Life used: at least 1/5

      Date        Event
      2020-01-01  acquired as FAN
      2020-01-01  rated high
      2020-01-01  installed in N1

      Period                  Log of  Model  Flights/limit
      2020-01-01..2020-02-01  N1      FAN    100/500 at high

      Gap                Reason
      before 2020-01-01  no record of manufacture
      """)
  })
}

// All of N1's parts are in its engine, so after this it can be released for any known service but a
// harder one.
const short_flights = "2020-01-01..2021-01-01 N1 flew short=5000\nrating short"

fn release_after_short_flights(option: Str) -> CommandResult {
  one_disk.ask("release", "N1 {option}", "2021-01-01")
}

test "a rating that isn't one word gets no statement" with scenarios {
  with_tool(() => {
    one_disk.write([short_flights])
    rating = each("", "short, or 99,000 at long", "short.\nRELEASED:N2", "\u{1b}[2J")
    outcome = release_after_short_flights("--rating '{rating}'")
    expect outcome.exit_code == 2 and outcome.stdout == ""
  })
}

test "a statement is for one service, whatever is passed as the rating" (rating: Text)
    with scenarios {
  with_tool(() => {
    declaration = "rating {rating}"
    is_declared = (parts_life.parse(declaration).ratings == [rating]) catch _ { false }
    one_disk.write([short_flights, if is_declared { declaration } else { "" }])
    option = shlex.join(["--rating={rating}"])
    outcome = release_after_short_flights(option)
    plain = release_after_short_flights("--rating short").stdout
    is_blocked = rating == "high" or (is_word(rating) and not is_declared)
    expect (outcome.exit_code == 1) == is_blocked
    if outcome.exit_code == 0 {
      service = if rating == "low" { "short with engines at low" } else { "short" }
      expect outcome.stdout == plain.replace(service, rating)
      expect rating.words().list() == [rating]
    } else if not is_blocked {
      expect outcome.exit_code == 2 and outcome.stdout == ""
      expect rating.is_empty() or not rating.chars.all(char => char is '!'..='~')
    }
  })
}

test "an aircraft's figure doesn't pass for one with its engine at another rating" with scenarios {
  with_tool(() => {
    // D1 has only 7,500 flights left at high.
    one_disk.write([short_flights])
    expect release_after_short_flights("--rating high").stdout.lines()[3..]
      == ["D1      its engine is rated low, and high is harder"]
    expect release_after_short_flights("--rating short").stdout.lines()[1]
      == "15,000 flights left at short with engines at low, limited by D1."
    expect release_after_short_flights("--rating low").stdout.lines()[1]
      == "15,000 flights left at low, limited by D1."
  })
}

fn n1_blocked_by(rows: [Str]) -> CommandResult {
  printed("BLOCKED: N1 as of 2026-01-01\n\nSerial  Problem\n{rows.join("\n")}", exit_code: 1)
}

const stored_for_good = """
  2020-01-01..2099-01-01 E1 stored
  2020-01-01..2099-01-01 L1 stored
  """

test "a spare's storage log doesn't stand in for its aircraft's missing logs" with scenarios {
  with_tool(() => {
    two_spares.write([stored_for_good])
    expect two_spares.ask("release", "N1 --rating paved") == n1_blocked_by([
      "D1      gap 2021-01-01..2026-01-01: no log of flights or storage",
      "L1      gap 2021-01-01..2026-01-01: no log of flights or storage",
    ])

    expect summary(two_spares.ask("release", "N1 --rating paved", "2021-01-01"))
      == "20,000 flights left at paved with engines at low, limited by D1."
  })
}

test "idle time is listed once, under the outermost item" with scenarios {
  with_tool(() => {
    two_spares.write([stored_for_good, "2021-01-01..2026-01-01 N1 stored"])
    expect summary(two_spares.ask("release", "N1 --rating paved"))
      == "20,000 flights left at paved with engines at low, limited by D1."
    expect two_spares.ask("history", "L1") == printed("""
      History of L1 as of 2026-01-01
      Life used: 0/1

      Date        Event
      2020-01-01  made as LEG
      2021-01-01  installed in N1

      Period                  Log of  Model  Flights/limit
      2020-01-01..2021-01-01  L1      LEG    idle
      2021-01-01..2026-01-01  N1      LEG    idle

      No gaps.
      """)
  })
}

test "a storage log that's no evidence still can't contradict a flight log" with scenarios {
  with_tool(() => {
    two_spares.write([stored_for_good, "2021-01-01..2026-01-01 N1 flew paved=1"])
    expect two_spares.ask("release", "N1 --rating paved")
      == refused("line 14: line 16 already accounts for E1 during some of this period")
  })
}

test "a leg isn't idle on its own word while the engine beside it flies" with scenarios {
  with_tool(() => {
    two_spares.write([
      "2020-01-01..2021-01-01 E1 stored",
      "2021-01-01..2026-01-01 E1 flew low=7000",
      "2020-01-01..2026-01-01 L1 flew paved=0",
    ])

    expect two_spares.ask("release", "N1 --rating paved")
      == n1_blocked_by(["L1      gap 2021-01-01..2026-01-01: no log of flights or storage"])
    expect summary(two_spares.ask("release", "E1 --rating low"))
      == "13,000 flights left at low, limited by D1."
  })
}

// The spares' year in store, and then the aircraft's log on line 16.
fn flown_by_n1(counts: Str) -> Text {
  """
    2020-01-01..2021-01-01 E1 stored
    2020-01-01..2021-01-01 L1 stored
    2021-01-01..2026-01-01 N1 flew {counts}
    """
}

test "flights at a harder rating than the engine's are a gap, for its parts alone" with scenarios {
  with_tool(() => {
    two_spares.write([flown_by_n1("paved=100 high=12000")])
    reason = "the log on line 16 has flights at high, but its engine is rated low"
    expect two_spares.ask("release", "N1 --rating paved")
      == n1_blocked_by(["D1      gap 2021-01-01..2026-01-01: {reason}"])
    expect two_spares.ask("report") == printed("""
      As of 2026-01-01

      Part  Model  In  Life used     Flights left
      D1    DISK   E1  at least 0/1  at most 20,000 at low; at most 10,000 at high
      L1    LEG    N1  181/600       41,900 at paved; 34,916 at low; 27,933 at high

      Assembly  Rating                     Flights left    Limited by
      E1        high                       at most 10,000  D1
      E1        low (current)              at most 20,000  D1
      N1        high with engines at low   none approved   D1
      N1        low                        at most 20,000  D1
      N1        paved with engines at low  at most 20,000  D1

      Part  Gap                     Reason
      D1    2021-01-01..2026-01-01  {reason}
      """)
  })
}

const gentle_flights = "paved=1000 low=2000 high=0"

test "an aircraft isn't released at a harder rating than its engine's" with scenarios {
  with_tool(() => {
    two_spares.write([flown_by_n1(gentle_flights)])
    expect two_spares.ask("release", "N1 --rating high")
      == n1_blocked_by(["D1      its engine is rated low, and high is harder"])
    expect summary(two_spares.ask("release", "N1 --rating paved"))
      == "17,000 flights left at paved with engines at low, limited by D1."
    expect summary(two_spares.ask("release", "N1 --rating low"))
      == "17,000 flights left at low, limited by D1."
    expect summary(two_spares.ask("release", "E1 --rating high"))
      == "8,500 flights left at high, limited by D1."
    expect two_spares.ask("report") == printed("""
      As of 2026-01-01

      Part  Model  In  Life used  Flights left
      D1    DISK   E1  3/20       17,000 at low; 8,500 at high
      L1    LEG    N1  17/300     56,600 at paved; 47,166 at low; 37,733 at high

      Assembly  Rating                     Flights left   Limited by
      E1        high                       8,500          D1
      E1        low (current)              17,000         D1
      N1        high with engines at low   none approved  D1
      N1        low                        17,000         D1
      N1        paved with engines at low  17,000         D1

      No gaps.
      """)
  })
}

test "a gentler rating than the engine's counts at the engine's" with scenarios {
  with_tool(() => {
    two_spares.replacing("rated low", "rated high").write([flown_by_n1(gentle_flights)])
    expect summary(two_spares.ask("history", "D1")) == "Life used: 3/10"
    expect summary(two_spares.ask("release", "N1 --rating low"))
      == "7,000 flights left at low with engines at high, limited by D1."
  })
}

// E2 has no parts, and is in a pod on N1.
const empty_engine = """
  {flown_by_n1(gentle_flights)}
  2025-01-01 P1 made as POD
  2025-01-01 P1 installed in N1
  2025-01-01 E2 made as FAN
  2025-01-01 E2 installed in P1
  """

test "an aircraft isn't released with an engine that has no parts on record" with scenarios {
  with_tool(() => {
    two_spares.write([empty_engine])
    expect two_spares.ask("release", "N1 --rating paved")
      == n1_blocked_by(["E2      no life-limited parts are on record in it"])
    expect two_spares.ask("report") == printed("""
      As of 2026-01-01

      Part  Model  In  Life used  Flights left
      D1    DISK   E1  3/20       17,000 at low; 8,500 at high
      L1    LEG    N1  17/300     56,600 at paved; 47,166 at low; 37,733 at high

      Assembly  Rating                     Flights left    Limited by
      E1        high                       8,500           D1
      E1        low (current)              17,000          D1
      E2        -                          no parts        -
      N1        high with engines at low   none approved   D1
      N1        low                        at most 17,000  D1
      N1        paved with engines at low  at most 17,000  D1
      P1        -                          no parts        -

      No gaps.
      """)
  })
}

test "an empty assembly blocks nothing around it" with scenarios {
  with_tool(() => {
    two_spares.write([empty_engine, "2026-01-01 E2 removed from P1"])
    expect summary(two_spares.ask("release", "N1 --rating paved"))
      == "17,000 flights left at paved with engines at low, limited by D1."
  })
}

test "a report lists the ratings that are too hard for an aircraft's engines" with scenarios {
  with_tool(() => {
    without_leg = engine_swap.opening.lines().filter(line => not line.contains("L1"))
    write_lines("records.txt", without_leg.join("\n"))
    before = rows_under("Assembly", engine_swap.ask("report", at: "2024-01-01"))
    expect before.filter(row => row.starts_with("N1")) == [
      "N1 | high with engines at low | none approved | D1",
      "N1 | any other with engines at low | 20,000 | D1",
    ]

    after = rows_under("Assembly", engine_swap.ask("report", at: "2024-02-14"))
    expect after.filter(row => row.starts_with("N1"))
      == ["N1 | any with engines at high | 10,000 | D2"]
  })
}

const january = "2024-01-01..2024-02-01 N1 flew paved=150"
const february = "2024-02-01..2024-03-01 N1 flew paved=120 gravel=20"
const march = "2024-03-01..2024-04-01 N1 flew paved=130"
const at_swap = "2024-02-14 N1 had flown paved=195 gravel=5"

fn wrong_total(line: Int, rating: Str) -> Text {
  "line {line}: the total for N1 at {rating} can't be true, given its logs and earlier records"
}

test "a reading that can't be true is refused" with scenarios {
  with_tool(() => {
    (reading, message) = each(
      ("2024-02-14 N1 had flown paved=149 gravel=5", wrong_total(24, "paved")),
      ("2024-02-14 N1 had flown paved=179 gravel=21", wrong_total(24, "gravel")),
      ("2024-04-01 N1 had flown paved=401 gravel=20", wrong_total(24, "paved")),
    )

    engine_swap.write([january, february, march, reading])
    expect_refusal(message)
    engine_swap.write(["2024-04-01 N1 had flown paved=400", at_swap])
    expect_refusal(wrong_total(21, "gravel"))
    engine_swap.write([february, "2024-04-01 N1 had flown paved=119 gravel=20"])
    expect_refusal(wrong_total(22, "paved"))
    engine_swap.write([january, february, march, "2024-02-14 E1 had flown low=200"])
    expect_refusal("line 24: E1 isn't an aircraft, so it can't have a reading")
  })
}

// Each part's serial and its life used, from the report.
fn lives_used() -> List<Text> {
  rows_under("Life used", engine_swap.ask("report")).map(row => {
    cells = row.split_text(" | ").list()
    "{cells[0]} {cells[3]}"
  })
}

// Expects the answers for 200 flights before the swap and 220 after it.
fn expect_exact_swap() {
  expect engine_swap.ask("report").stdout.ends_with("No gaps.\n")
  expect lives_used() == ["D1 1/100", "D2 11/500", "L1 43/6000"]
  expect summary(engine_swap.ask("release", "N1 --rating paved"))
    == "9,780 flights left at paved with engines at high, limited by D2."
  expect summary(engine_swap.ask("release", "E1 --rating low", "2024-02-14"))
    == "19,800 flights left at low, limited by D1."
}

test "a reading at a swap splits the month's log" with scenarios {
  with_tool(() => {
    engine_swap.write([january, february, march])
    unsplit = engine_swap.ask("history", "L1")
    engine_swap.write([january, february, march, at_swap, each("", at_swap)])
    expect_exact_swap()
    expect engine_swap.ask("history", "L1") == unsplit
  })
}

const spans = "spans a move, a modification or a new rating"

test "an acquired aircraft's log is split only once its totals are known" with scenarios {
  with_tool(() => {
    acquired = engine_swap.replacing("N1 made", "N1 acquired")
    reading = "2024-02-14 N1 had flown paved=9195 gravel=5"
    acquired.write([january, february, march, reading])
    expect engine_swap.why_blocked("N1 --rating paved")
      == ["D2 | gap 2024-02-14..2024-03-01: the log on line 22 {spans}"]
    acquired.write([january, february, march, reading, "2024-01-01 N1 had flown paved=9000"])
    expect_exact_swap()
  })
}

const at_last = "2024-04-01 N1 had flown paved=400 gravel=20"
const no_log = "no log of flights or storage"

fn stretches_of(serial: Str) -> List<Text> {
  rows_under("Log of", engine_swap.ask("history", serial))
}

test "readings alone account for the time between them" with scenarios {
  with_tool(() => {
    engine_swap.write([at_swap, at_last])
    expect_exact_swap()
    expect stretches_of("D1") == [
      "2024-01-01..2024-02-14 | N1 (by readings) | DISK | 200/20000 at low",
      "2024-02-14..2024-04-01 | E1 | DISK | idle",
    ]

    with_both = engine_swap.ask("history", "D1")
    engine_swap.write([at_swap])
    expect engine_swap.ask("history", "D1") == with_both
    expect engine_swap.why_blocked("N1 --rating paved")
      == ["D2", "L1"].map(part => "{part} | gap 2024-02-14..2024-04-01: {no_log}")

    engine_swap.write([at_last])
    expect lives_used().has("L1 43/6000")
    expect engine_swap.why_blocked("N1 --rating paved")
      == ["D2 | gap 2024-02-14..2024-04-01: the log worked out from line 21 {spans}"]
    expect rows_under("Reason", engine_swap.ask("history", "L1", "2024-03-01"))
      == ["2024-01-01..2024-03-01 | the log worked out from line 21 ends later"]
  })
}

test "a later reading settles an earlier log, and the month that's missing before it"
    with scenarios {
  with_tool(() => {
    engine_swap.write([february, march, at_swap])
    expect engine_swap.why_blocked("N1 --rating paved") == [
      "D2 | gap 2024-02-14..2024-03-01: the log on line 21 {spans}",
      "L1 | gap 2024-01-01..2024-02-01: {no_log}",
    ]

    engine_swap.write([february, march, at_swap, at_last])
    expect_exact_swap()
    expect stretches_of("L1") == [
      "2024-01-01..2024-02-01 | N1 (by readings) | LEG | 150/60000 at paved",
      "2024-02-01..2024-04-01 | N1 | LEG | 250/60000 at paved + 20/40000 at gravel",
    ]
  })
}

test "a reading in storage gives the totals at both ends of it" with scenarios {
  with_tool(() => {
    engine_swap.write([
      "2024-02-10..2024-02-20 N1 stored",
      at_swap,
      "2024-04-01 N1 had flown paved=195 gravel=5",
    ])

    expect engine_swap.ask("report").stdout.ends_with("No gaps.\n")
    expect lives_used() == ["D1 1/100", "D2 0/1", "L1 27/8000"]
    expect summary(engine_swap.ask("release", "N1 --rating paved"))
      == "10,000 flights left at paved with engines at high, limited by D2."
  })
}

test "a worked-out log is held to the rules for ratings and overlaps" with scenarios {
  with_tool(() => {
    engine_swap.write(["2024-02-14 N1 had flown paved=195 high=5"])
    reason = "the log worked out from line 21 has flights at high, but its engine is rated low"
    expect engine_swap.why_blocked("E1 --rating low", "2024-02-14")
      == ["D1 | gap 2024-01-01..2024-02-14: {reason}"]

    engine_swap.write([at_swap, at_last, "2024-01-01..2024-02-14 E1 flew low=200"])
    expect_refusal("line 23: line 21 already accounts for E1 during some of this period")
  })
}

test "an impossible scrapping, or work on a scrapped part, is refused at any date" with scenarios {
  (line, message) = each(
    ("2025-01-01 E1 scrapped", "E1 isn't a part, so it can't be scrapped"),
    ("2023-06-01 D2 scrapped", "D2 hasn't been made or acquired by then"),
    ("2024-06-01 D1 scrapped", "D1 has been scrapped by then"),
    ("2024-06-01 D1 overhauled", "D1 has been scrapped by then"),
    ("2024-06-01 D1 modified to DISK", "D1 has been scrapped by then"),
    ("2024-06-01 D1 made as DISK", "D1 has already been made or acquired"),
  )

  with_tool(() => {
    retired_disk.write(["2024-01-01 D1 scrapped", line])
    expect_refusal("line 13: {message}")
  })
}

test "a history stops where its part was scrapped" with scenarios {
  with_tool(() => {
    retired_disk.write(["2024-01-01 D1 scrapped", each("", "2025-01-01 D1 installed in E1")])
    expect retired_disk.ask("history", "D1") == printed("""
      History of D1 as of 2025-01-01
      Life used: 19/20

      Date        Event
      2020-01-01  made as DISK
      2020-01-01  installed in E1
      2024-01-01  removed from E1
      2024-01-01  scrapped

      Period                  Log of  Model  Flights/limit
      2020-01-01..2024-01-01  E1      DISK   19000/20000 at low

      No gaps.
      """)
  })
}

const scrapped_in_march = "2024-03-01 D1 scrapped"
const stored_on = "2024-01-01..2026-01-01 D1 stored"
const scrapped_on_arrival = "2024-06-01 D3 scrapped\n2024-06-01 D3 acquired as DISK"

test "a scrapped part's history keeps its earlier gaps and logs" with scenarios {
  with_tool(() => {
    retired_disk.write([scrapped_in_march])
    unlogged = retired_disk.ask("history", "D1")
    expect summary(unlogged) == "Life used: at least 19/20"
    expect rows_under("Reason", unlogged)
      == ["2024-01-01..2024-03-01 | no log of flights or storage"]

    retired_disk.write([scrapped_in_march, stored_on])
    stored = retired_disk.ask("history", "D1")
    expect summary(stored) == "Life used: 19/20" and stored.stdout.ends_with("No gaps.\n")
    expect rows_under("Log of", stored).last() == "2024-01-01..2024-03-01 | D1 | DISK | idle"

    retired_disk.write([scrapped_on_arrival])
    expect rows_under("Event", retired_disk.ask("history", "D3"))
      == ["2024-06-01 | acquired as DISK", "2024-06-01 | scrapped"]
  })
}

test "a scrapped part's release is blocked, and says so first" with scenarios {
  with_tool(() => {
    retired_disk.write(["2024-01-01 D1 scrapped"])
    for at in ["2024-01-01", "2025-01-01"] {
      expect retired_disk.why_blocked("D1 --rating low", at)
        == ["D1 | it was scrapped on 2024-01-01"]
    }

    retired_disk.write([scrapped_in_march])
    expect retired_disk.why_blocked("D1 --rating low") == [
      "D1 | it was scrapped on 2024-03-01",
      "D1 | gap 2024-01-01..2024-03-01: no log of flights or storage",
    ]

    retired_disk.write([scrapped_on_arrival])
    expect retired_disk.why_blocked("D3 --rating low") == [
      "D3 | it was scrapped on 2024-06-01",
      "D3 | gap before 2024-06-01: no record of manufacture",
    ]

    retired_disk.write(["2024-03-01T14:00:00Z D1 scrapped", stored_on])
    expect retired_disk.why_blocked("D1 --rating low")
      == ["D1 | it was scrapped on 2024-03-01T14:00:00Z"]
  })
}

test "a part can be released until the moment when it's scrapped" with scenarios {
  with_tool(() => {
    retired_disk.write([scrapped_in_march, stored_on])
    expect summary(retired_disk.ask("release", "D1 --rating low", "2024-02-29"))
      == "1,000 flights left at low, limited by D1."
    expect retired_disk.why_blocked("D1 --rating low", "2024-03-01")
      == ["D1 | it was scrapped on 2024-03-01"]
  })
}

test "a report leaves out a scrapped part, with all of its gaps" with scenarios {
  lines = each(
    "2024-01-01 D1 scrapped",
    scrapped_in_march,
    "{scrapped_in_march}\n{stored_on}",
    "{scrapped_in_march}\n{scrapped_on_arrival}",
  )

  with_tool(() => {
    retired_disk.write([lines])
    expect summary(retired_disk.ask("release", "E1 --rating low"))
      == "19,000 flights left at low, limited by D2."
    expect retired_disk.ask("report") == printed("""
      As of 2025-01-01

      Part  Model  In  Life used  Flights left
      D2    DISK   E1  1/20       19,000 at low; 9,500 at high

      Assembly  Rating         Flights left  Limited by
      E1        high           9,500         D2
      E1        low (current)  19,000        D2

      No gaps.
      """)
  })
}

test "a part leaves the report at the moment when it's scrapped" with scenarios {
  with_tool(() => {
    retired_disk.write(["2024-01-01 D1 scrapped"])
    expect retired_disk.ask("report", at: "2023-12-31T23:59:59Z").stdout.contains("D1")
    expect rows_under("Life used", retired_disk.ask("report", at: "2024-01-01"))
      == ["D2 | DISK | E1 | 0/1 | 20,000 at low; 10,000 at high"]

    retired_disk.write([scrapped_on_arrival])
    report = retired_disk.ask("report").stdout
    expect report.contains("D1") and not report.contains("D3")
  })
}

test "a scrapping changes no answer for an earlier date" with scenarios {
  (command, arguments) = each(("report", ""), ("history", "D1"), ("release", "D1 --rating low"))
  with_tool(() => {
    retired_disk.write([])
    without = retired_disk.ask(command, arguments, "2024-02-01")
    retired_disk.write([scrapped_in_march])
    expect retired_disk.ask(command, arguments, "2024-02-01") == without
  })
}

test "an engine that still holds a scrapped part has no flights left" with scenarios {
  with_tool(() => {
    retired_disk.write(["2024-01-01 D1 scrapped", "2025-01-01 D1 installed in E1"])
    expect retired_disk.why_blocked("E1 --rating low") == ["D1 | it was scrapped on 2024-01-01"]
    expect retired_disk.ask("report") == printed("""
      As of 2025-01-01

      Part  Model  In  Life used  Flights left
      D2    DISK   E1  1/20       19,000 at low; 9,500 at high

      Assembly  Rating         Flights left  Limited by
      E1        high           0             D1 (scrapped)
      E1        low (current)  0             D1 (scrapped)

      No gaps.
      """)
  })
}

fn release_at_low(serial: Str = "N1") -> CommandResult {
  one_disk.ask("release", "{serial} --rating low")
}

fn left_at_low(flights: Str) -> Text { "{flights} flights left at low, limited by D1." }

// E1's own logs fill two holes in N1's.
const patched_logs = """
  2020-01-01..2021-01-01 E1 flew low=900
  2021-01-01..2022-01-01 N1 flew low=6000
  2022-01-01..2024-01-01 E1 flew low=6000
  """

test "an engine's or a disk's own flights are refused where its aircraft has readings"
    with scenarios {
  (first_log, total, serial) = each(
    ("E1 flew low=900", 21_000, "E1"),
    ("E1 flew low=9000", 21_000, "E1"),
    ("E1 flew low=900", 6_000, "E1"),
    ("D1 flew low=900", 21_000, "D1"),
  )

  with_tool(() => {
    logs = patched_logs.replace("E1 flew low=900", first_log)
    one_disk.write([logs, "2024-01-01 N1 had flown low={total}"])
    expect_refusal(already_read(10, serial))
  })
}

test "an engine's own flights count with no reading, after the last, or off the aircraft"
    with scenarios {
  with_tool(() => {
    one_disk.write([patched_logs])
    expect summary(release_at_low()) == left_at_low("7,100")

    logs = "2020-01-01..2022-01-01 N1 flew low=900\n2022-01-01..2024-01-01 E1 flew low=6000"
    one_disk.write([logs, "2022-01-01 N1 had flown low=900"])
    expect summary(release_at_low()) == left_at_low("13,100")
    one_disk.write([logs, "2024-01-01 N1 had flown low=950", "2022-01-01 E1 removed from N1"])
    expect summary(release_at_low("E1")) == left_at_low("13,100")
  })
}

test "an acquired aircraft's readings account for its engine from the first of them"
    with scenarios {
  with_tool(() => {
    acquired = one_disk.replacing("N1 made", "N1 acquired")
    lines = "{patched_logs}\n2024-01-01 N1 had flown low=21000"
    acquired.write([lines])
    expect summary(release_at_low()) == left_at_low("7,100")
    acquired.write([lines, "2021-07-01 N1 had flown low=12000"])
    expect_refusal(already_read(12, "E1"))
  })
}

const all_along = "2020-01-01..2024-01-01"

test "a log, a reading or an engine with an unknown rating is refused" with scenarios {
  line = each(
    "{all_along} N1 flew High=15000",
    "{all_along} N1 flew low=5 High=0",
    "2024-01-01 N1 had flown High=15000",
    "2024-01-01 E1 rated High",
  )

  with_tool(() => {
    one_disk.write([line])
    expect_refusal("line 10: there's no rating High")
    one_disk.replacing(" high=10000", "").write(["{all_along} N1 flew high=15000"])
    expect_refusal("line 10: there's no rating high")
  })
}

const paved_log = "{all_along} N1 flew paved=15000"

test "a rating is known if it's declared, or if any model has a limit for it" with scenarios {
  declaration =
    each("rating paved", "rating paved\nrating paved\nrating low", "model LEG part paved=60000")

  with_tool(() => {
    one_disk.write([paved_log])
    expect_refusal("line 10: there's no rating paved")
    one_disk.write([paved_log, declaration])
    expect summary(one_disk.ask("release", "N1 --rating paved"))
      == "5,000 flights left at paved with engines at low, limited by D1."
  })
}

test "a release at an unknown rating is blocked, after the item's other problems" with scenarios {
  (serial, rows) = each(
    ("N1", "N1 | there's no rating High"),
    ("E1", "D1 | it has no limit at High; E1 | there's no rating High"),
    ("D1", "D1 | it has no limit at High; D1 | there's no rating High"),
  )

  with_tool(() => {
    one_disk.write([paved_log, each("model LEG part paved=60000", "rating paved")])
    expect one_disk.why_blocked("{serial} --rating High").join("; ") == rows
  })
}

fn cut_short(line: Int) -> Text {
  "line {line}: the last line has no line end, so the file may be cut short"
}

const nineteen_flights = "{one_disk.opening}\n{all_along} N1 flew low=19"

test "a file whose last line has no line end is refused, even if that's a comment" with scenarios {
  with_tool(() => {
    write_file("records.txt", nineteen_flights)
    expect_refusal(cut_short(10))
    write_file("records.txt", "{nineteen_flights}\n# the end")
    expect_refusal(cut_short(11))
  })
}

test "a file can end with LF or CR LF, or be empty, and a caller's text needs no line end"
    with scenarios {
  with_tool(() => {
    write_file("records.txt", "{nineteen_flights}{each("\n", "\r\n")}")
    statement = release_at_low()
    expect summary(statement) == left_at_low("19,981")

    fleet = Fleet.new(parts_life.parse(nineteen_flights))
    expect release(assess_one(fleet, "N1", read_moment("2024-01-01")), "low") is :released(same)
      and parts_life.statement_report(same) == statement.stdout

    for empty in ["", "\u{feff}"] {
      write_file("records.txt", empty)
      expect one_disk.ask("report")
        == printed("As of 2024-01-01\n\nNo life-limited parts.\n\nNo assemblies.\n\nNo gaps.")
    }
  })
}

test "a file with the wrong line ends is told so, and not that it's cut short" with scenarios {
  with_tool(() => {
    write_file("records.txt", "{nineteen_flights}\n".replace("\n", "\r"))
    expect_refusal("line 1: a line has to end with LF or CR LF")
    write_file("records.txt", "{nineteen_flights}\n\u{1a}")
    expect_refusal("line 11: the line has a control character")
  })
}

test "wherever a file is cut inside a line, that line is refused" with scenarios {
  text = example.utf8_lossy().replace("\n", each("\n", "\r\n"))
  with_tool(() => {
    var line = 1
    for last, byte in text.bytes {
      write_file("records.txt", text[..last + 1])
      if byte == '\n' {
        expect one_disk.ask("report").exit_code == 0
        line += 1
      } else {
        expect one_disk.ask("report") == refused(cut_short(line))
      }
    }
  })
}

// D1 is worn out and scrapped, and a new disk is made on line 13 and takes its place.
fn replaced_by(serial: Str) -> Text {
  """
    {all_along} N1 flew low=20000
    2024-01-01 D1 removed from E1
    2024-01-01 D1 scrapped
    2024-01-01 {serial} made as DISK
    2024-01-01 {serial} installed in E1
    """
}

test "an invisible character doesn't bring a scrapped serial back as new" with scenarios {
  (char, code) =
    each(("\u{200b}", "200B"), ("\u{a0}", "00A0"), ("\u{ad}", "00AD"), ("\u{feff}", "FEFF"))
  with_tool(() => {
    one_disk.write([replaced_by("D1{char}")])
    expect_refusal("line 13: the line has an invisible character, U+{code}")
  })
}

test "any letter, an opening byte order mark and invisible characters in comments are accepted"
    with scenarios {
  with_tool(() => {
    marked = Sample { ..one_disk, opening: each("", "\u{feff}") + one_disk.opening }
    marked.write(["{replaced_by("Ø1")} # new\u{200b}\u{a0}disk"])
    expect summary(release_at_low()) == "20,000 flights left at low, limited by Ø1."
  })
}

// D1 is scrapped at the end of its life, but N1's log on line 12 goes on.
const flown_as_scrap = """
  2020-01-01..2022-01-01 N1 flew low=20000
  2022-01-01 D1 scrapped
  2022-01-01..2024-01-01 N1 flew low=5000
  """

const flew_on = "none: logged as flying after it was scrapped on 2022-01-01"

test "a report keeps a scrapped part that flew on, with its gaps, installed or not" with scenarios {
  with_tool(() => {
    one_disk.write([flown_as_scrap, "2024-01-01 D1 removed from E1"])
    expect one_disk.ask("report") == printed("""
      As of 2024-01-01

      Part  Model  In  Life used      Flights left
      D1    DISK   -   5/4 (overrun)  {flew_on}

      Assembly  Rating  Flights left  Limited by
      E1        -       no parts      -
      N1        -       no parts      -

      No gaps.
      """)

    midway = one_disk.ask("report", at: "2023-01-01")
    expect rows_under("Life used", midway) == ["D1 | DISK | E1 | at least 1/1 | {flew_on}"]
    expect rows_under("Reason", midway)
      == ["D1 | 2022-01-01..2023-01-01 | the log on line 12 ends later"]
  })
}

test "a report leaves out a scrapped part that no later flights have reached" with scenarios {
  (removal, at) = each(("2024-01-01", "2022-01-01"), ("2022-01-01", "2024-01-01"))
  with_tool(() => {
    one_disk.write([flown_as_scrap, "{removal} D1 removed from E1"])
    expect one_disk.ask("report", at: at).stdout.lines()[2] == "No life-limited parts."
  })
}
