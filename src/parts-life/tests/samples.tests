// What the command's tests share: ways to run it and read its output, and then the sample records.

import server/scenarios { CommandResult, run_command, write_file }

pub fn write_lines(name: Str, lines: Str) { write_file(name, "{lines}\n") }

pub fn printed(lines: Str, exit_code: u8 = 0) -> CommandResult {
  CommandResult { exit_code, stdout: "{lines}\n" }
}

pub fn refused(message: Str) -> CommandResult {
  CommandResult { exit_code: 2, stderr: "parts-life: {message}\n" }
}

// The line under the title, which has a statement's flights left or a history's life used. It's
// none unless the command succeeded.
pub fn summary(outcome: CommandResult) -> Text? {
  if outcome.exit_code == 0 { outcome.stdout.lines()[1] } else { none }
}

// The rows of the first table that has this heading, with a bar between cells.
pub fn rows_under(heading: Str, outcome: CommandResult) -> List<Text> {
  found = outcome.stdout.split_text("\n\n").first_where(each => each.cut('\n').0.contains(heading))
    else return []
  found.lines()[1..].map(row => {
    row.split_text("  ").map(cell => cell.trim()).filter(cell => cell != "").join(" | ")
  })
}

// Some of these are before each sample's records, and some are among them.
const assorted_dates =
  "2019-01-01 2020-06-01 2021-01-01 2023-01-01 2024-01-01 2024-02-14 2024-04-01 2025-01-01"

// Expects records.txt to be refused, whatever is asked.
pub fn expect_refusal(message: Str) {
  for at in assorted_dates.words() {
    expect run_command("release records.txt N1 --rating low --at {at}") == refused(message)
    expect run_command("history records.txt D1 --at {at}") == refused(message)
    expect run_command("report records.txt --at {at}") == refused(message)
  }
}

// Records that tests add their own lines to, and the date that they usually ask about.
pub data Sample { at: Text, opening: Text }

pub fn Sample.replacing(self, text: Str, replacement: Str) -> Sample {
  Sample { ..self, opening: @opening.replace(text, replacement) }
}

// Writes records.txt.
pub fn Sample.write(self, lines: [Str]) {
  write_lines("records.txt", "{@opening}\n{lines.join("\n")}")
}

// Runs a command on records.txt.
pub fn Sample.ask(self, command: Str, arguments: Str = "", at: Str? = none) -> CommandResult {
  run_command("{command} records.txt {arguments} --at {at else @at}")
}

// Expects a release to be blocked, and returns its rows.
pub fn Sample.why_blocked(self, arguments: Str, at: Str? = none) -> List<Text> {
  outcome = @ask("release", arguments, at)
  expect outcome.exit_code == 1
  rows_under("Problem", outcome)
}

// A new aircraft with one engine and one disk. Lines that follow these are numbered from 10.
pub const one_disk = Sample {
  at: "2024-01-01",
  opening: """
    model JET aircraft
    model FAN engine
    model DISK part low=20000 high=10000
    2020-01-01 N1 made as JET
    2020-01-01 E1 made as FAN
    2020-01-01 E1 rated low
    2020-01-01 D1 made as DISK
    2020-01-01 D1 installed in E1
    2020-01-01 E1 installed in N1
    """,
}

// The time from the making of one_disk's items until the date that it's asked about.
pub const all_along = "2020-01-01..2024-01-01"
pub const flown_all_along = "{all_along} N1 flew low=4000"

pub fn release_at_low(serial: Str = "N1") -> CommandResult {
  one_disk.ask("release", "{serial} --rating low")
}

pub fn left_at_low(flights: Str) -> Text { "{flights} flights left at low, limited by D1." }

// All of N1's parts are in its engine, so after this it can be released for any known service but a
// harder one.
pub const short_flights = "2020-01-01..2021-01-01 N1 flew short=5000\nrating short"

pub fn release_after_short_flights(option: Str) -> CommandResult {
  one_disk.ask("release", "N1 {option}", "2021-01-01")
}

// An engine and a leg, which are spares for a year and are then installed in an aircraft. Lines
// that follow these are numbered from 14.
pub const two_spares = Sample {
  at: "2026-01-01",
  opening: """
    model JET aircraft
    model FAN engine
    model POD assembly
    model DISK part low=20000 high=10000
    model LEG part paved=60000 low=50000 high=40000
    2020-01-01 N1 made as JET
    2020-01-01 E1 made as FAN
    2020-01-01 D1 made as DISK
    2020-01-01 L1 made as LEG
    2020-01-01 D1 installed in E1
    2020-01-01 E1 rated low
    2021-01-01 E1 installed in N1
    2021-01-01 L1 installed in N1
    """,
}

// The spares' year in store, and then the aircraft's log on line 16.
pub fn flown_by_n1(counts: Str) -> Text {
  """
    2020-01-01..2021-01-01 E1 stored
    2020-01-01..2021-01-01 L1 stored
    2021-01-01..2026-01-01 N1 flew {counts}
    """
}

pub const gentle_flights = "paved=1000 low=2000 high=0"

pub fn n1_blocked_by(rows: [Str]) -> CommandResult {
  printed("BLOCKED: N1 as of 2026-01-01\n\nSerial  Problem\n{rows.join("\n")}", exit_code: 1)
}

// N1's engine is swapped in the middle of February. Lines that follow these are numbered from 21.
pub const engine_swap = Sample {
  at: "2024-04-01",
  opening: """
    model JET aircraft
    model FAN engine
    model DISK part low=20000 high=10000
    model LEG part paved=60000 gravel=40000
    2024-01-01 N1 made as JET
    2024-01-01 L1 made as LEG
    2024-01-01 E1 made as FAN
    2024-01-01 D1 made as DISK
    2024-01-01 E2 made as FAN
    2024-01-01 D2 made as DISK
    2024-01-01 D1 installed in E1
    2024-01-01 D2 installed in E2
    2024-01-01 E1 rated low
    2024-01-01 E2 rated high
    2024-01-01 L1 installed in N1
    2024-01-01 E1 installed in N1
    2024-02-14 E1 removed from N1
    2024-02-14 E2 installed in N1
    2024-01-01..2024-02-14 E2 stored
    2024-02-14..2025-01-01 E1 stored
    """,
}

// D1 comes out of E1 with 1,000 flights left. Lines that follow these are numbered from 12.
pub const retired_disk = Sample {
  at: "2025-01-01",
  opening: """
    model FAN engine
    model DISK part low=20000 high=10000
    2020-01-01 E1 made as FAN
    2020-01-01 E1 rated low
    2020-01-01 D1 made as DISK
    2020-01-01 D1 installed in E1
    2020-01-01..2024-01-01 E1 flew low=19000
    2024-01-01 D1 removed from E1
    2024-01-01 D2 made as DISK
    2024-01-01 D2 installed in E1
    2024-01-01..2025-01-01 E1 flew low=1000
    """,
}
