import shlex
import server/scenarios { CommandResult, run_command, write_file }

const example: [u8] = embed "../../examples/fleet.txt"

fn with_tool(scene: fn()) {
  files: [(Str, [u8])] = [("fleet.txt", example)]
  scenarios.run(main, autostart: false, files: files, scene)
}

fn write_lines(name: Str, lines: Str) { write_file(name, "{lines}\n") }

fn printed(lines: Str, exit_code: u8 = 0) -> CommandResult {
  CommandResult { exit_code, stdout: "{lines}\n" }
}

fn refused(message: Str) -> CommandResult {
  CommandResult { exit_code: 2, stderr: "parts-life: {message}\n" }
}

test "reports the example fleet" with scenarios {
  with_tool(() => {
    expect run_command("report fleet.txt --at 2024-01-01") == printed("""
      As of 2024-01-01

      Part  Model   In    Life used     Flights left
      D-1   DISK-B  C-1   7/12          10,416 at 24k; 7,500 at 27k
      D-2   DISK    -     at least 1/6  at most 16,666 at 24k; at most 12,500 at 27k
      L-1   LEG     N100  23/120        48,500 at paved; 32,333 at gravel
      S-1   SHAFT   E-1   5/12          17,500 at 24k; 14,000 at 27k

      Assembly  Rating                      Flights left  Limited by
      C-1       24k                         10,416        D-1
      C-1       27k                         7,500         D-1
      E-1       24k                         10,416        D-1
      E-1       27k (current)               7,500         D-1
      N100      gravel with engines at 27k  7,500         D-1
      N100      paved with engines at 27k   7,500         D-1

      Part  Gap                     Reason
      D-2   2021-01-01..2021-07-01  no log of flights or storage
      """)

    expect run_command("report fleet.txt --at 2014-01-01")
      == printed("As of 2014-01-01\n\nNo life-limited parts.\n\nNo assemblies.\n\nNo gaps.")
  })
}

const troubled = """
  model JET aircraft
  model FAN engine
  model DISK part low=100
  2020-01-01 N1 made as JET
  2020-01-01 N2 made as JET
  2020-01-01 E1 made as FAN
  2020-01-01 D1 acquired as DISK
  2020-01-01 D1 installed in E1
  2020-01-01 E1 installed in N1
  2020-01-01..2020-02-01 N1 flew short=1
  2020-02-01 E1 rated low
  2020-02-01..2020-03-01 N1 flew short=101
  2020-03-01..2020-04-01 N1 flew short=1
  2020-03-15 E1 rated max
  2020-04-01..2020-05-01 N1 flew short=1
  2020-05-01..2020-07-01 N1 flew short=1
  rating short
  rating max
  """

test "reports an overrun, and each kind of gap" with scenarios {
  with_tool(() => {
    write_lines("troubled.txt", troubled)
    expect run_command("report troubled.txt --at 2020-06-01") == printed("""
      As of 2020-06-01

      Part  Model  In  Life used                   Flights left
      D1    DISK   E1  at least 101/100 (overrun)  at most 0 at low

      Assembly  Rating                   Flights left   Limited by
      E1        low                      at most 0      D1
      E1        max (current)            none approved  D1
      N1        any with engines at max  none approved  D1
      N2        -                        no parts       -

      Part  Gap                     Reason
      D1    before 2020-01-01       no record of manufacture
      D1    2020-01-01..2020-02-01  its engine has no rating for the flights on line 10
      D1    2020-03-01..2020-03-15  the log on line 13 spans a move, a modification or a new rating
      D1    2020-03-15..2020-04-01  the log on line 13 spans a move, a modification or a new rating
      D1    2020-04-01..2020-05-01  it has no limit at max for the flights on line 15
      D1    2020-05-01..2020-06-01  the log on line 16 ends later
      """)
  })
}

test "input that can't be used exits with 2, and prints no answer" with scenarios {
  with_tool(() => {
    write_lines("garbled.txt", "\nnonsense")
    write_lines("twice.txt", "{troubled}\n2021-01-01 D1 installed in N2")
    expect run_command("report garbled.txt --at 2020-01-01")
      == refused("line 2: expected a model, an event or a log")
    expect run_command("report twice.txt --at 2020-01-01") == refused("line 19: D1 is still in E1")
    expect run_command("report lost.txt --at 2020-01-01")
      == refused(`"lost.txt": no such file or folder`)
    expect run_command("report fleet.txt --at soon")
      == refused("--at needs a date or an RFC 3339 time, and not soon")
    expect run_command("report fleet.txt").exit_code == 2
  })
}

test "traces a part's history" with scenarios {
  with_tool(() => {
    write_file("moved.txt", concat([
      example,
      "2024-01-01 D-1 overhauled\n2024-01-01 D-1 removed from C-1\n",
    ]))
    expect run_command("history moved.txt D-1 --at 2024-02-01") == printed("""
      History of D-1 as of 2024-02-01
      Life used: at least 7/12

      Date        Event
      2015-01-01  made as DISK
      2015-01-01  installed in C-1
      2019-02-01  modified to DISK-B
      2024-01-01  removed from C-1
      2024-01-01  overhauled

      Period                  Log of  Model   Flights/limit
      2015-01-01..2019-01-01  N100    DISK    5000/20000 at 24k
      2019-01-01..2019-02-01  E-1     DISK    idle
      2019-02-01..2019-04-01  E-1     DISK-B  idle
      2019-04-01..2024-01-01  N100    DISK-B  6000/18000 at 27k

      Gap                     Reason
      2024-01-01..2024-02-01  no log of flights or storage
      """)

    expect not run_command("history fleet.txt D-1 --at 2019-01-01").stdout.contains("DISK-B")
    expect run_command("history fleet.txt E-1 --at 2024-01-01")
      == refused("E-1 has no limit of its own, so ask about a part in it")
    expect run_command("history fleet.txt D-2 --at 2018-01-01")
      == refused("D-2 hasn't been made or acquired by then")
  })
}

test "prints a release statement" with scenarios {
  with_tool(() => {
    expect run_command("release fleet.txt N100 --rating paved --at 2024-01-01") == printed("""
      RELEASED: N100 as of 2024-01-01
      7,500 flights left at paved with engines at 27k, limited by D-1.
      Each part below is accounted for since its manufacture.

      Part  Model   Made        Life used  Flights left
      D-1   DISK-B  2015-01-01  7/12       7,500 at 27k
      L-1   LEG     2015-01-01  23/120     48,500 at paved
      S-1   SHAFT   2015-01-01  5/12       14,000 at 27k
      """)
  })
}

test "a blocked release says why, and exits with 1" with scenarios {
  with_tool(() => {
    expect run_command("release fleet.txt D-2 --rating 30k --at 2024-01-01") == printed(
      """
        BLOCKED: D-2 as of 2024-01-01

        Serial  Problem
        D-2     gap 2021-01-01..2021-07-01: no log of flights or storage
        D-2     it has no limit at 30k
        D-2     there's no rating 30k
        """,
      exit_code: 1,
    )

    write_lines("troubled.txt", troubled)
    (arguments, problem) = each(
      ("N1 --at 2020-01-01", "gap before 2020-01-01: no record of manufacture"),
      ("N1 --at 2020-01-01", "its engine has no rating"),
      ("N1 --at 2020-03-01", "it has no flights left"),
      ("N2 --at 2020-01-01", "no life-limited parts are on record in it"),
    )

    outcome = run_command("release troubled.txt --rating short {arguments}")
    expect outcome.exit_code == 1 and outcome.stdout.contains("  {problem}\n")
  })
}

const limited_engine = """
  model JET aircraft low=400
  model FAN engine low=1000 high=500
  2020-01-01 N1 made as JET
  2020-01-01 E1 acquired as FAN
  2020-01-01 E1 rated high
  2020-01-01 E1 installed in N1
  2020-01-01..2020-02-01 N1 flew low=100
  """

test "an engine or an aircraft with limits is reported as a part and as an assembly"
    with scenarios {
  with_tool(() => {
    write_lines("engine.txt", limited_engine)
    expect run_command("report engine.txt --at 2020-02-01") == printed("""
      As of 2020-02-01

      Part  Model  In  Life used     Flights left
      E1    FAN    N1  at least 1/5  at most 800 at low; at most 400 at high
      N1    JET    -   1/4           300 at low

      Assembly  Rating                    Flights left  Limited by
      E1        high (current)            at most 400   E1
      E1        low                       at most 800   E1
      N1        low with engines at high  at most 300   N1

      Part  Gap                Reason
      E1    before 2020-01-01  no record of manufacture
      """)

    expect run_command("history engine.txt E1 --at 2020-02-01") == printed("""
      History of E1 as of 2020-02-01
      Life used: at least 1/5

      Date        Event
      2020-01-01  acquired as FAN
      2020-01-01  rated high
      2020-01-01  installed in N1

      Period                  Log of  Model  Flights/limit
      2020-01-01..2020-02-01  N1      FAN    100/500 at high

      Gap                Reason
      before 2020-01-01  no record of manufacture
      """)
  })
}

// All of N1's parts are in its engine, so it can be released for any known service but a harder
// one.
const one_engine = """
  model JET aircraft
  model FAN engine
  model DISK part low=20000 high=10000
  2020-01-01 N1 made as JET
  2020-01-01 E1 made as FAN
  2020-01-01 D1 made as DISK
  2020-01-01 E1 rated low
  2020-01-01 E1 installed in N1
  2020-01-01 D1 installed in E1
  2020-01-01..2021-01-01 N1 flew short=5000
  rating short
  """

test "a rating that isn't one word gets no statement" with scenarios {
  with_tool(() => {
    write_lines("one.txt", one_engine)
    rating = each("", "short, or 99,000 at long", "short.\nRELEASED:N2", "\u{1b}[2J")
    outcome = run_command("release one.txt N1 --rating '{rating}' --at 2021-01-01")
    expect outcome.exit_code == 2 and outcome.stdout == ""
  })
}

test "a statement is for one service, whatever is passed as the rating" (rating: Text)
    with scenarios {
  with_tool(() => {
    declaration = "rating {rating}"
    is_declared = (parts_life.parse(declaration).ratings == [rating]) catch _ { false }
    write_lines("one.txt", if is_declared { "{one_engine}\n{declaration}" } else { one_engine })
    option = shlex.join(["--rating={rating}"])
    outcome = run_command("release one.txt N1 {option} --at 2021-01-01")
    plain = run_command("release one.txt N1 --rating short --at 2021-01-01").stdout
    is_blocked = rating == "high" or (is_word(rating) and not is_declared)
    expect (outcome.exit_code == 1) == is_blocked
    if outcome.exit_code == 0 {
      service = if rating == "low" { "short with engines at low" } else { "short" }
      expect outcome.stdout == plain.replace(service, rating)
      expect rating.words().list() == [rating]
    } else if not is_blocked {
      expect outcome.exit_code == 2 and outcome.stdout == ""
      expect rating.is_empty() or not rating.chars.all(char => char is '!'..='~')
    }
  })
}

test "an aircraft's figure doesn't pass for one with its engine at another rating" with scenarios {
  with_tool(() => {
    // D1 has only 7,500 flights left at high.
    write_lines("one.txt", one_engine)
    expect run_command("release one.txt N1 --rating high --at 2021-01-01").stdout.lines()[3..]
      == ["D1      its engine is rated low, and high is harder"]
    expect run_command("release one.txt N1 --rating short --at 2021-01-01").stdout.lines()[1]
      == "15,000 flights left at short with engines at low, limited by D1."
    expect run_command("release one.txt N1 --rating low --at 2021-01-01").stdout.lines()[1]
      == "15,000 flights left at low, limited by D1."
  })
}

// An engine and a leg, which are spares for a year and are then installed in an aircraft. Lines
// that follow these are numbered from 14.
const two_spares = """
  model JET aircraft
  model FAN engine
  model POD assembly
  model DISK part low=20000 high=10000
  model LEG part paved=60000 low=50000 high=40000
  2020-01-01 N1 made as JET
  2020-01-01 E1 made as FAN
  2020-01-01 D1 made as DISK
  2020-01-01 L1 made as LEG
  2020-01-01 D1 installed in E1
  2020-01-01 E1 rated low
  2021-01-01 E1 installed in N1
  2021-01-01 L1 installed in N1
  """

// Runs a command on records.txt, as of 2026.
fn ask(command: Str, arguments: Str = "") -> CommandResult {
  run_command("{command} records.txt {arguments} --at 2026-01-01")
}

// The line of a statement that gives its flights, or none if there was no release.
fn headline(outcome: CommandResult) -> Text? {
  if outcome.exit_code == 0 { outcome.stdout.lines()[1] } else { none }
}

fn n1_blocked_by(rows: [Str]) -> CommandResult {
  printed("BLOCKED: N1 as of 2026-01-01\n\nSerial  Problem\n{rows.join("\n")}", exit_code: 1)
}

const stored_for_good = """
  {two_spares}
  2020-01-01..2099-01-01 E1 stored
  2020-01-01..2099-01-01 L1 stored
  """

test "a spare's storage log doesn't stand in for its aircraft's missing logs" with scenarios {
  with_tool(() => {
    write_lines("records.txt", stored_for_good)
    expect ask("release", "N1 --rating paved") == n1_blocked_by([
      "D1      gap 2021-01-01..2026-01-01: no log of flights or storage",
      "L1      gap 2021-01-01..2026-01-01: no log of flights or storage",
    ])

    expect headline(run_command("release records.txt N1 --rating paved --at 2021-01-01"))
      == "20,000 flights left at paved with engines at low, limited by D1."
  })
}

test "idle time is listed once, under the outermost item" with scenarios {
  with_tool(() => {
    write_lines("records.txt", "{stored_for_good}\n2021-01-01..2026-01-01 N1 stored")
    expect headline(ask("release", "N1 --rating paved"))
      == "20,000 flights left at paved with engines at low, limited by D1."
    expect ask("history", "L1") == printed("""
      History of L1 as of 2026-01-01
      Life used: 0/1

      Date        Event
      2020-01-01  made as LEG
      2021-01-01  installed in N1

      Period                  Log of  Model  Flights/limit
      2020-01-01..2021-01-01  L1      LEG    idle
      2021-01-01..2026-01-01  N1      LEG    idle

      No gaps.
      """)
  })
}

test "a storage log that's no evidence still can't contradict a flight log" with scenarios {
  with_tool(() => {
    write_lines("records.txt", "{stored_for_good}\n2021-01-01..2026-01-01 N1 flew paved=1")
    expect ask("release", "N1 --rating paved")
      == refused("line 14: line 16 already accounts for E1 during some of this period")
  })
}

test "a leg isn't idle on its own word while the engine beside it flies" with scenarios {
  with_tool(() => {
    write_lines(
      "records.txt",
      """
        {two_spares}
        2020-01-01..2021-01-01 E1 stored
        2021-01-01..2026-01-01 E1 flew low=7000
        2020-01-01..2026-01-01 L1 flew paved=0
        """,
    )

    expect ask("release", "N1 --rating paved")
      == n1_blocked_by(["L1      gap 2021-01-01..2026-01-01: no log of flights or storage"])
    expect headline(ask("release", "E1 --rating low"))
      == "13,000 flights left at low, limited by D1."
  })
}

// The spares' year in store, and then the aircraft's log on line 16.
fn flown_by_n1(counts: Str) -> Text {
  """
    {two_spares}
    2020-01-01..2021-01-01 E1 stored
    2020-01-01..2021-01-01 L1 stored
    2021-01-01..2026-01-01 N1 flew {counts}
    """
}

test "flights at a harder rating than the engine's are a gap, for its parts alone" with scenarios {
  with_tool(() => {
    write_lines("records.txt", flown_by_n1("paved=100 high=12000"))
    reason = "the log on line 16 has flights at high, but its engine is rated low"
    expect ask("release", "N1 --rating paved")
      == n1_blocked_by(["D1      gap 2021-01-01..2026-01-01: {reason}"])
    expect ask("report") == printed("""
      As of 2026-01-01

      Part  Model  In  Life used     Flights left
      D1    DISK   E1  at least 0/1  at most 20,000 at low; at most 10,000 at high
      L1    LEG    N1  181/600       41,900 at paved; 34,916 at low; 27,933 at high

      Assembly  Rating                     Flights left    Limited by
      E1        high                       at most 10,000  D1
      E1        low (current)              at most 20,000  D1
      N1        high with engines at low   none approved   D1
      N1        low                        at most 20,000  D1
      N1        paved with engines at low  at most 20,000  D1

      Part  Gap                     Reason
      D1    2021-01-01..2026-01-01  {reason}
      """)
  })
}

const gentle_flights = "paved=1000 low=2000 high=0"

test "an aircraft isn't released at a harder rating than its engine's" with scenarios {
  with_tool(() => {
    write_lines("records.txt", flown_by_n1(gentle_flights))
    expect ask("release", "N1 --rating high")
      == n1_blocked_by(["D1      its engine is rated low, and high is harder"])
    expect headline(ask("release", "N1 --rating paved"))
      == "17,000 flights left at paved with engines at low, limited by D1."
    expect headline(ask("release", "N1 --rating low"))
      == "17,000 flights left at low, limited by D1."
    expect headline(ask("release", "E1 --rating high"))
      == "8,500 flights left at high, limited by D1."
    expect ask("report") == printed("""
      As of 2026-01-01

      Part  Model  In  Life used  Flights left
      D1    DISK   E1  3/20       17,000 at low; 8,500 at high
      L1    LEG    N1  17/300     56,600 at paved; 47,166 at low; 37,733 at high

      Assembly  Rating                     Flights left   Limited by
      E1        high                       8,500          D1
      E1        low (current)              17,000         D1
      N1        high with engines at low   none approved  D1
      N1        low                        17,000         D1
      N1        paved with engines at low  17,000         D1

      No gaps.
      """)
  })
}

test "a gentler rating than the engine's counts at the engine's" with scenarios {
  with_tool(() => {
    write_lines("records.txt", flown_by_n1(gentle_flights).replace("rated low", "rated high"))
    expect ask("history", "D1").stdout.lines()[1] == "Life used: 3/10"
    expect headline(ask("release", "N1 --rating low"))
      == "7,000 flights left at low with engines at high, limited by D1."
  })
}

// E2 has no parts, and is in a pod on N1.
const empty_engine = """
  {flown_by_n1(gentle_flights)}
  2025-01-01 P1 made as POD
  2025-01-01 P1 installed in N1
  2025-01-01 E2 made as FAN
  2025-01-01 E2 installed in P1
  """

test "an aircraft isn't released with an engine that has no parts on record" with scenarios {
  with_tool(() => {
    write_lines("records.txt", empty_engine)
    expect ask("release", "N1 --rating paved")
      == n1_blocked_by(["E2      no life-limited parts are on record in it"])
    expect ask("report") == printed("""
      As of 2026-01-01

      Part  Model  In  Life used  Flights left
      D1    DISK   E1  3/20       17,000 at low; 8,500 at high
      L1    LEG    N1  17/300     56,600 at paved; 47,166 at low; 37,733 at high

      Assembly  Rating                     Flights left    Limited by
      E1        high                       8,500           D1
      E1        low (current)              17,000          D1
      E2        -                          no parts        -
      N1        high with engines at low   none approved   D1
      N1        low                        at most 17,000  D1
      N1        paved with engines at low  at most 17,000  D1
      P1        -                          no parts        -

      No gaps.
      """)
  })
}

test "an empty assembly blocks nothing around it" with scenarios {
  with_tool(() => {
    write_lines("records.txt", "{empty_engine}\n2026-01-01 E2 removed from P1")
    expect headline(ask("release", "N1 --rating paved"))
      == "17,000 flights left at paved with engines at low, limited by D1."
  })
}

// N1's engine is swapped in the middle of February. Lines that follow these are numbered from 21.
const engine_swap = """
  model JET aircraft
  model FAN engine
  model DISK part low=20000 high=10000
  model LEG part paved=60000 gravel=40000
  2024-01-01 N1 made as JET
  2024-01-01 L1 made as LEG
  2024-01-01 E1 made as FAN
  2024-01-01 D1 made as DISK
  2024-01-01 E2 made as FAN
  2024-01-01 D2 made as DISK
  2024-01-01 D1 installed in E1
  2024-01-01 D2 installed in E2
  2024-01-01 E1 rated low
  2024-01-01 E2 rated high
  2024-01-01 L1 installed in N1
  2024-01-01 E1 installed in N1
  2024-02-14 E1 removed from N1
  2024-02-14 E2 installed in N1
  2024-01-01..2024-02-14 E2 stored
  2024-02-14..2025-01-01 E1 stored
  """

// Runs a command on swap.txt.
fn ask_swap(command: Str, arguments: Str = "", at: Str = "2024-04-01") -> CommandResult {
  run_command("{command} swap.txt {arguments} --at {at}")
}

// The rows of the first table that has this heading, with a bar between cells.
fn rows_under(heading: Str, outcome: CommandResult) -> List<Text> {
  found = outcome.stdout.split_text("\n\n").first_where(each => each.cut('\n').0.contains(heading))
    else return []
  found.lines()[1..].map(row => {
    row.split_text("  ").map(cell => cell.trim()).filter(cell => cell != "").join(" | ")
  })
}

test "a report lists the ratings that are too hard for an aircraft's engines" with scenarios {
  with_tool(() => {
    write_lines("swap.txt", engine_swap.lines().filter(line => not line.contains("L1")).join("\n"))
    before = rows_under("Assembly", ask_swap("report", at: "2024-01-01"))
    expect before.filter(row => row.starts_with("N1")) == [
      "N1 | high with engines at low | none approved | D1",
      "N1 | any other with engines at low | 20,000 | D1",
    ]

    after = rows_under("Assembly", ask_swap("report", at: "2024-02-14"))
    expect after.filter(row => row.starts_with("N1"))
      == ["N1 | any with engines at high | 10,000 | D2"]
  })
}

const january = "2024-01-01..2024-02-01 N1 flew paved=150"
const february = "2024-02-01..2024-03-01 N1 flew paved=120 gravel=20"
const march = "2024-03-01..2024-04-01 N1 flew paved=130"
const at_swap = "2024-02-14 N1 had flown paved=195 gravel=5"

fn write_swap(lines: [Str]) { write_lines("swap.txt", "{engine_swap}\n{lines.join("\n")}") }

// Expects the records to be refused, whatever date is asked about.
fn expect_refusal(lines: [Str], message: Str) {
  write_swap(lines)
  for at in ["2023-01-01", "2024-02-14", "2024-04-01"] {
    expect ask_swap("report", at: at) == refused(message)
  }
}

fn wrong_total(line: Int, rating: Str) -> Text {
  "line {line}: the total for N1 at {rating} can't be true, given its logs and earlier records"
}

test "a reading that can't be true is refused" with scenarios {
  with_tool(() => {
    (reading, message) = each(
      ("2024-02-14 N1 had flown paved=149 gravel=5", wrong_total(24, "paved")),
      ("2024-02-14 N1 had flown paved=179 gravel=21", wrong_total(24, "gravel")),
      ("2024-04-01 N1 had flown paved=401 gravel=20", wrong_total(24, "paved")),
    )

    expect_refusal([january, february, march, reading], message)
    expect_refusal(["2024-04-01 N1 had flown paved=400", at_swap], wrong_total(21, "gravel"))
    expect_refusal(
      [february, "2024-04-01 N1 had flown paved=119 gravel=20"],
      wrong_total(22, "paved"),
    )
    expect_refusal(
      [january, february, march, "2024-02-14 E1 had flown low=200"],
      "line 24: E1 isn't an aircraft, so it can't have a reading",
    )
  })
}

// Each part's serial and its life used, from the report.
fn lives_used() -> List<Text> {
  rows_under("Life used", ask_swap("report")).map(row => {
    cells = row.split_text(" | ").list()
    "{cells[0]} {cells[3]}"
  })
}

fn n1_problems() -> List<Text> {
  rows_under("Problem", ask_swap("release", "N1 --rating paved"))
}

// Expects the answers for 200 flights before the swap and 220 after it.
fn expect_settled_swap() {
  expect ask_swap("report").stdout.ends_with("No gaps.\n")
  expect lives_used() == ["D1 1/100", "D2 11/500", "L1 43/6000"]
  expect headline(ask_swap("release", "N1 --rating paved"))
    == "9,780 flights left at paved with engines at high, limited by D2."
  expect headline(ask_swap("release", "E1 --rating low", "2024-02-14"))
    == "19,800 flights left at low, limited by D1."
}

test "a reading at a swap splits the month's log" with scenarios {
  with_tool(() => {
    write_swap([january, february, march])
    unsplit = ask_swap("history", "L1")
    write_swap([january, february, march, at_swap, each("", at_swap)])
    expect_settled_swap()
    expect ask_swap("history", "L1") == unsplit
  })
}

const spans = "spans a move, a modification or a new rating"

test "an acquired aircraft's log is split only once its totals are known" with scenarios {
  with_tool(() => {
    acquired = engine_swap.replace("N1 made", "N1 acquired")
    lines =
      "{acquired}\n{january}\n{february}\n{march}\n2024-02-14 N1 had flown paved=9195 gravel=5"
    write_lines("swap.txt", lines)
    expect n1_problems() == ["D2 | gap 2024-02-14..2024-03-01: the log on line 22 {spans}"]
    write_lines("swap.txt", "{lines}\n2024-01-01 N1 had flown paved=9000")
    expect_settled_swap()
  })
}

const at_last = "2024-04-01 N1 had flown paved=400 gravel=20"
const no_log = "no log of flights or storage"

fn stretches_of(serial: Str) -> List<Text> { rows_under("Log of", ask_swap("history", serial)) }

test "readings alone account for the time between them" with scenarios {
  with_tool(() => {
    write_swap([at_swap, at_last])
    expect_settled_swap()
    expect stretches_of("D1") == [
      "2024-01-01..2024-02-14 | N1 (by readings) | DISK | 200/20000 at low",
      "2024-02-14..2024-04-01 | E1 | DISK | idle",
    ]

    with_both = ask_swap("history", "D1")
    write_swap([at_swap])
    expect ask_swap("history", "D1") == with_both
    expect n1_problems()
      == ["D2", "L1"].map(part => "{part} | gap 2024-02-14..2024-04-01: {no_log}")

    write_swap([at_last])
    expect lives_used().has("L1 43/6000")
    expect n1_problems()
      == ["D2 | gap 2024-02-14..2024-04-01: the log worked out from line 21 {spans}"]
    expect rows_under("Reason", ask_swap("history", "L1", "2024-03-01"))
      == ["2024-01-01..2024-03-01 | the log worked out from line 21 ends later"]
  })
}

test "a later reading settles an earlier log, and the month that's missing before it"
    with scenarios {
  with_tool(() => {
    write_swap([february, march, at_swap])
    expect n1_problems() == [
      "D2 | gap 2024-02-14..2024-03-01: the log on line 21 {spans}",
      "L1 | gap 2024-01-01..2024-02-01: {no_log}",
    ]

    write_swap([february, march, at_swap, at_last])
    expect_settled_swap()
    expect stretches_of("L1") == [
      "2024-01-01..2024-02-01 | N1 (by readings) | LEG | 150/60000 at paved",
      "2024-02-01..2024-04-01 | N1 | LEG | 250/60000 at paved + 20/40000 at gravel",
    ]
  })
}

test "a reading in storage gives the totals at both ends of it" with scenarios {
  with_tool(() => {
    write_swap([
      "2024-02-10..2024-02-20 N1 stored",
      at_swap,
      "2024-04-01 N1 had flown paved=195 gravel=5",
    ])

    expect ask_swap("report").stdout.ends_with("No gaps.\n")
    expect lives_used() == ["D1 1/100", "D2 0/1", "L1 27/8000"]
    expect headline(ask_swap("release", "N1 --rating paved"))
      == "10,000 flights left at paved with engines at high, limited by D2."
  })
}

test "a worked-out log is held to the rules for ratings and overlaps" with scenarios {
  with_tool(() => {
    write_swap(["2024-02-14 N1 had flown paved=195 high=5"])
    reason = "the log worked out from line 21 has flights at high, but its engine is rated low"
    expect rows_under("Problem", ask_swap("release", "E1 --rating low", "2024-02-14"))
      == ["D1 | gap 2024-01-01..2024-02-14: {reason}"]

    expect_refusal(
      [at_swap, at_last, "2024-01-01..2024-02-14 E1 flew low=200"],
      "line 23: line 21 already accounts for E1 during some of this period",
    )
  })
}

// D1 comes out of E1 with 1,000 flights left. Lines that follow these are numbered from 12.
const retired_disk = """
  model FAN engine
  model DISK part low=20000 high=10000
  2020-01-01 E1 made as FAN
  2020-01-01 E1 rated low
  2020-01-01 D1 made as DISK
  2020-01-01 D1 installed in E1
  2020-01-01..2024-01-01 E1 flew low=19000
  2024-01-01 D1 removed from E1
  2024-01-01 D2 made as DISK
  2024-01-01 D2 installed in E1
  2024-01-01..2025-01-01 E1 flew low=1000
  """

fn write_retired(lines: [Str]) {
  write_lines("retired.txt", "{retired_disk}\n{lines.join("\n")}")
}

fn ask_retired(command: Str, arguments: Str = "", at: Str = "2025-01-01") -> CommandResult {
  run_command("{command} retired.txt {arguments} --at {at}")
}

test "an impossible scrapping, or work on a scrapped part, is refused at any date" with scenarios {
  (line, message) = each(
    ("2025-01-01 E1 scrapped", "E1 isn't a part, so it can't be scrapped"),
    ("2023-06-01 D2 scrapped", "D2 hasn't been made or acquired by then"),
    ("2024-06-01 D1 scrapped", "D1 has been scrapped by then"),
    ("2024-06-01 D1 overhauled", "D1 has been scrapped by then"),
    ("2024-06-01 D1 modified to DISK", "D1 has been scrapped by then"),
    ("2024-06-01 D1 made as DISK", "D1 has already been made or acquired"),
  )

  with_tool(() => {
    write_retired(["2024-01-01 D1 scrapped", line])
    for at in ["2021-01-01", "2025-01-01"] {
      expect ask_retired("report", at: at) == refused("line 13: {message}")
    }
  })
}

test "a history stops where its part was scrapped" with scenarios {
  with_tool(() => {
    write_retired(["2024-01-01 D1 scrapped", each("", "2025-01-01 D1 installed in E1")])
    expect ask_retired("history", "D1") == printed("""
      History of D1 as of 2025-01-01
      Life used: 19/20

      Date        Event
      2020-01-01  made as DISK
      2020-01-01  installed in E1
      2024-01-01  removed from E1
      2024-01-01  scrapped

      Period                  Log of  Model  Flights/limit
      2020-01-01..2024-01-01  E1      DISK   19000/20000 at low

      No gaps.
      """)
  })
}

const scrapped_in_march = "2024-03-01 D1 scrapped"
const stored_on = "2024-01-01..2026-01-01 D1 stored"
const scrapped_on_arrival = "2024-06-01 D3 scrapped\n2024-06-01 D3 acquired as DISK"

test "a scrapped part's history keeps its earlier gaps and logs" with scenarios {
  with_tool(() => {
    write_retired([scrapped_in_march])
    unlogged = ask_retired("history", "D1")
    expect headline(unlogged) == "Life used: at least 19/20"
    expect rows_under("Reason", unlogged)
      == ["2024-01-01..2024-03-01 | no log of flights or storage"]

    write_retired([scrapped_in_march, stored_on])
    stored = ask_retired("history", "D1")
    expect headline(stored) == "Life used: 19/20" and stored.stdout.ends_with("No gaps.\n")
    expect rows_under("Log of", stored).last() == "2024-01-01..2024-03-01 | D1 | DISK | idle"

    write_retired([scrapped_on_arrival])
    expect rows_under("Event", ask_retired("history", "D3"))
      == ["2024-06-01 | acquired as DISK", "2024-06-01 | scrapped"]
  })
}

fn why_blocked(serial: Str, at: Str = "2025-01-01") -> List<Text> {
  outcome = ask_retired("release", "{serial} --rating low", at)
  expect outcome.exit_code == 1
  rows_under("Problem", outcome)
}

test "a scrapped part's release is blocked, and says so first" with scenarios {
  with_tool(() => {
    write_retired(["2024-01-01 D1 scrapped"])
    for at in ["2024-01-01", "2025-01-01"] {
      expect why_blocked("D1", at) == ["D1 | it was scrapped on 2024-01-01"]
    }

    write_retired([scrapped_in_march])
    expect why_blocked("D1") == [
      "D1 | it was scrapped on 2024-03-01",
      "D1 | gap 2024-01-01..2024-03-01: no log of flights or storage",
    ]

    write_retired([scrapped_on_arrival])
    expect why_blocked("D3") == [
      "D3 | it was scrapped on 2024-06-01",
      "D3 | gap before 2024-06-01: no record of manufacture",
    ]

    write_retired(["2024-03-01T14:00:00Z D1 scrapped", stored_on])
    expect why_blocked("D1") == ["D1 | it was scrapped on 2024-03-01T14:00:00Z"]
  })
}

test "a part can be released until the moment when it's scrapped" with scenarios {
  with_tool(() => {
    write_retired([scrapped_in_march, stored_on])
    expect headline(ask_retired("release", "D1 --rating low", "2024-02-29"))
      == "1,000 flights left at low, limited by D1."
    expect why_blocked("D1", "2024-03-01") == ["D1 | it was scrapped on 2024-03-01"]
  })
}

test "a report leaves out a scrapped part, with all of its gaps" with scenarios {
  lines = each(
    "2024-01-01 D1 scrapped",
    scrapped_in_march,
    "{scrapped_in_march}\n{stored_on}",
    "{scrapped_in_march}\n{scrapped_on_arrival}",
  )

  with_tool(() => {
    write_retired([lines])
    expect headline(ask_retired("release", "E1 --rating low"))
      == "19,000 flights left at low, limited by D2."
    expect ask_retired("report") == printed("""
      As of 2025-01-01

      Part  Model  In  Life used  Flights left
      D2    DISK   E1  1/20       19,000 at low; 9,500 at high

      Assembly  Rating         Flights left  Limited by
      E1        high           9,500         D2
      E1        low (current)  19,000        D2

      No gaps.
      """)
  })
}

test "a part leaves the report at the moment when it's scrapped" with scenarios {
  with_tool(() => {
    write_retired(["2024-01-01 D1 scrapped"])
    expect ask_retired("report", at: "2023-12-31T23:59:59Z").stdout.contains("D1")
    expect rows_under("Life used", ask_retired("report", at: "2024-01-01"))
      == ["D2 | DISK | E1 | 0/1 | 20,000 at low; 10,000 at high"]

    write_retired([scrapped_on_arrival])
    report = ask_retired("report").stdout
    expect report.contains("D1") and not report.contains("D3")
  })
}

test "a scrapping changes no answer for an earlier date" with scenarios {
  (command, arguments) = each(("report", ""), ("history", "D1"), ("release", "D1 --rating low"))
  with_tool(() => {
    write_retired([])
    without = ask_retired(command, arguments, "2024-02-01")
    write_retired([scrapped_in_march])
    expect ask_retired(command, arguments, "2024-02-01") == without
  })
}

test "an engine that still holds a scrapped part has no flights left" with scenarios {
  with_tool(() => {
    write_retired(["2024-01-01 D1 scrapped", "2025-01-01 D1 installed in E1"])
    expect why_blocked("E1") == ["D1 | it was scrapped on 2024-01-01"]
    expect ask_retired("report") == printed("""
      As of 2025-01-01

      Part  Model  In  Life used  Flights left
      D2    DISK   E1  1/20       19,000 at low; 9,500 at high

      Assembly  Rating         Flights left  Limited by
      E1        high           0             D1 (scrapped)
      E1        low (current)  0             D1 (scrapped)

      No gaps.
      """)
  })
}

// A new aircraft with one engine and one disk. Lines that follow these are numbered from 10.
const one_disk = """
  model JET aircraft
  model FAN engine
  model DISK part low=20000 high=10000
  2020-01-01 N1 made as JET
  2020-01-01 E1 made as FAN
  2020-01-01 E1 rated low
  2020-01-01 D1 made as DISK
  2020-01-01 D1 installed in E1
  2020-01-01 E1 installed in N1
  """

fn write_disk(lines: [Str], opening: Str = one_disk) {
  write_lines("disk.txt", "{opening}\n{lines.join("\n")}")
}

fn ask_disk(command: Str, arguments: Str = "", at: Str = "2024-01-01") -> CommandResult {
  run_command("{command} disk.txt {arguments} --at {at}")
}

fn release_at_low(serial: Str = "N1") -> CommandResult {
  ask_disk("release", "{serial} --rating low")
}

fn left_at_low(flights: Str) -> Text { "{flights} flights left at low, limited by D1." }

// Expects disk.txt to be refused, whatever is asked.
fn expect_disk_refused(message: Str) {
  for at in ["2024-01-01", "2020-06-01", "2019-01-01"] {
    expect ask_disk("release", "N1 --rating low", at) == refused(message)
    expect ask_disk("history", "D1", at) == refused(message)
    expect ask_disk("report", at: at) == refused(message)
  }
}

// E1's own logs fill two holes in N1's.
const patched_logs = """
  2020-01-01..2021-01-01 E1 flew low=900
  2021-01-01..2022-01-01 N1 flew low=6000
  2022-01-01..2024-01-01 E1 flew low=6000
  """

fn already_read(line: Int, serial: Str) -> Text {
  "line {line}: the readings of N1 already account for {serial} during some of this period"
}

test "an engine's or a disk's own flights are refused where its aircraft has readings"
    with scenarios {
  (first_log, total, serial) = each(
    ("E1 flew low=900", 21_000, "E1"),
    ("E1 flew low=9000", 21_000, "E1"),
    ("E1 flew low=900", 6_000, "E1"),
    ("D1 flew low=900", 21_000, "D1"),
  )

  with_tool(() => {
    logs = patched_logs.replace("E1 flew low=900", first_log)
    write_disk([logs, "2024-01-01 N1 had flown low={total}"])
    expect_disk_refused(already_read(10, serial))
  })
}

test "an engine's own flights count with no reading, after the last, or off the aircraft"
    with scenarios {
  with_tool(() => {
    write_disk([patched_logs])
    expect headline(release_at_low()) == left_at_low("7,100")

    logs = "2020-01-01..2022-01-01 N1 flew low=900\n2022-01-01..2024-01-01 E1 flew low=6000"
    write_disk([logs, "2022-01-01 N1 had flown low=900"])
    expect headline(release_at_low()) == left_at_low("13,100")
    write_disk([logs, "2024-01-01 N1 had flown low=950", "2022-01-01 E1 removed from N1"])
    expect headline(release_at_low("E1")) == left_at_low("13,100")
  })
}

test "an acquired aircraft's readings account for its engine from the first of them"
    with scenarios {
  with_tool(() => {
    acquired = one_disk.replace("N1 made", "N1 acquired")
    lines = "{patched_logs}\n2024-01-01 N1 had flown low=21000"
    write_disk([lines], acquired)
    expect headline(release_at_low()) == left_at_low("7,100")
    write_disk([lines, "2021-07-01 N1 had flown low=12000"], acquired)
    expect_disk_refused(already_read(12, "E1"))
  })
}

const all_along = "2020-01-01..2024-01-01"

test "a log, a reading or an engine with an unknown rating is refused" with scenarios {
  line = each(
    "{all_along} N1 flew High=15000",
    "{all_along} N1 flew low=5 High=0",
    "2024-01-01 N1 had flown High=15000",
    "2024-01-01 E1 rated High",
  )

  with_tool(() => {
    write_disk([line])
    expect_disk_refused("line 10: there's no rating High")
    write_disk(["{all_along} N1 flew high=15000"], one_disk.replace(" high=10000", ""))
    expect_disk_refused("line 10: there's no rating high")
  })
}

const paved_log = "{all_along} N1 flew paved=15000"

test "a rating is known if it's declared, or if any model has a limit for it" with scenarios {
  declaration =
    each("rating paved", "rating paved\nrating paved\nrating low", "model LEG part paved=60000")

  with_tool(() => {
    write_disk([paved_log])
    expect_disk_refused("line 10: there's no rating paved")
    write_disk([paved_log, declaration])
    expect headline(ask_disk("release", "N1 --rating paved"))
      == "5,000 flights left at paved with engines at low, limited by D1."
  })
}

test "a release at an unknown rating is blocked, after the item's other problems" with scenarios {
  (serial, rows) = each(
    ("N1", "N1 | there's no rating High"),
    ("E1", "D1 | it has no limit at High; E1 | there's no rating High"),
    ("D1", "D1 | it has no limit at High; D1 | there's no rating High"),
  )

  with_tool(() => {
    write_disk([paved_log, each("model LEG part paved=60000", "rating paved")])
    outcome = ask_disk("release", "{serial} --rating High")
    expect outcome.exit_code == 1 and rows_under("Problem", outcome).join("; ") == rows
  })
}

fn cut_short(line: Int) -> Text {
  "line {line}: the last line has no line end, so the file may be cut short"
}

const nineteen_flights = "{one_disk}\n{all_along} N1 flew low=19"

test "a file whose last line has no line end is refused, even if that's a comment" with scenarios {
  with_tool(() => {
    write_file("disk.txt", nineteen_flights)
    expect_disk_refused(cut_short(10))
    write_file("disk.txt", "{nineteen_flights}\n# the end")
    expect_disk_refused(cut_short(11))
  })
}

test "a file can end with LF or CR LF, or be empty, and a caller's text needs no line end"
    with scenarios {
  with_tool(() => {
    write_file("disk.txt", "{nineteen_flights}{each("\n", "\r\n")}")
    statement = release_at_low()
    expect headline(statement) == left_at_low("19,981")

    fleet = Fleet.new(parts_life.parse(nineteen_flights))
    expect release(assess_one(fleet, "N1", read_moment("2024-01-01")), "low") is :released(same)
      and parts_life.statement_report(same) == statement.stdout

    for empty in ["", "\u{feff}"] {
      write_file("disk.txt", empty)
      expect ask_disk("report")
        == printed("As of 2024-01-01\n\nNo life-limited parts.\n\nNo assemblies.\n\nNo gaps.")
    }
  })
}

test "a file with the wrong line ends is told so, and not that it's cut short" with scenarios {
  with_tool(() => {
    write_file("disk.txt", "{nineteen_flights}\n".replace("\n", "\r"))
    expect_disk_refused("line 1: a line has to end with LF or CR LF")
    write_file("disk.txt", "{nineteen_flights}\n\u{1a}")
    expect_disk_refused("line 11: the line has a control character")
  })
}

test "wherever a file is cut inside a line, that line is refused" with scenarios {
  text = example.utf8_lossy().replace("\n", each("\n", "\r\n"))
  with_tool(() => {
    var line = 1
    for last, byte in text.bytes {
      write_file("disk.txt", text[..last + 1])
      if byte == '\n' {
        expect ask_disk("report").exit_code == 0
        line += 1
      } else {
        expect ask_disk("report") == refused(cut_short(line))
      }
    }
  })
}

// D1 is worn out and scrapped, and a new disk is made on line 13 and takes its place.
fn replaced_by(serial: Str) -> Text {
  """
    {all_along} N1 flew low=20000
    2024-01-01 D1 removed from E1
    2024-01-01 D1 scrapped
    2024-01-01 {serial} made as DISK
    2024-01-01 {serial} installed in E1
    """
}

test "an invisible character doesn't bring a scrapped serial back as new" with scenarios {
  (char, code) =
    each(("\u{200b}", "200B"), ("\u{a0}", "00A0"), ("\u{ad}", "00AD"), ("\u{feff}", "FEFF"))
  with_tool(() => {
    write_disk([replaced_by("D1{char}")])
    expect_disk_refused("line 13: the line has an invisible character, U+{code}")
  })
}

test "any letter, an opening byte order mark and invisible characters in comments are accepted"
    with scenarios {
  with_tool(() => {
    write_disk(["{replaced_by("Ø1")} # new\u{200b}\u{a0}disk"], "{each("", "\u{feff}")}{one_disk}")
    expect headline(release_at_low()) == "20,000 flights left at low, limited by Ø1."
  })
}

// D1 is scrapped at the end of its life, but N1's log on line 12 goes on.
const flown_as_scrap = """
  2020-01-01..2022-01-01 N1 flew low=20000
  2022-01-01 D1 scrapped
  2022-01-01..2024-01-01 N1 flew low=5000
  """

const flew_on = "none: logged as flying after it was scrapped on 2022-01-01"

test "a report keeps a scrapped part that flew on, with its gaps, installed or not" with scenarios {
  with_tool(() => {
    write_disk([flown_as_scrap, "2024-01-01 D1 removed from E1"])
    expect ask_disk("report") == printed("""
      As of 2024-01-01

      Part  Model  In  Life used      Flights left
      D1    DISK   -   5/4 (overrun)  {flew_on}

      Assembly  Rating  Flights left  Limited by
      E1        -       no parts      -
      N1        -       no parts      -

      No gaps.
      """)

    midway = ask_disk("report", at: "2023-01-01")
    expect rows_under("Life used", midway) == ["D1 | DISK | E1 | at least 1/1 | {flew_on}"]
    expect rows_under("Reason", midway)
      == ["D1 | 2022-01-01..2023-01-01 | the log on line 12 ends later"]
  })
}

test "a report leaves out a scrapped part that no later flights have reached" with scenarios {
  (removal, at) = each(("2024-01-01", "2022-01-01"), ("2022-01-01", "2024-01-01"))
  with_tool(() => {
    write_disk([flown_as_scrap, "{removal} D1 removed from E1"])
    expect ask_disk("report", at: at).stdout.lines()[2] == "No life-limited parts."
  })
}
