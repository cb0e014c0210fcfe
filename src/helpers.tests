import ./fleet { Fleet }
import ./notation
import ./period { Period }
import ./records { Records }

// Day 0 is 2020-01-01.
pub fn day(number: Int) -> Moment { Moment.from_seconds(1_577_836_800) + 24h * number }

pub fn days(from: Int, until: Int) -> Period { Period { from: day(from), until: day(until) } }

// Reads the records of a test, after some models and an aircraft N1 that has an engine E1, which
// has a module M1, which has a disk D1. A test's own lines are numbered from 1.
pub fn records_with(lines: Str) -> Records {
  notation.parse("""
    {lines}
    model JET aircraft
    model FAN engine
    model CORE assembly
    model DISK part low=20000 high=15000
    model DISK-B part low=30000 high=25000
    model SEAL part low=1000
    model LEG part short=60000 rough=40000
    2020-01-01 N1 made as JET
    2020-01-01 E1 made as FAN
    2020-01-01 M1 made as CORE
    2020-01-01 D1 made as DISK
    2020-01-01 E1 rated low
    2020-01-01 E1 installed in N1
    2020-01-01 M1 installed in E1
    2020-01-01 D1 installed in M1
    """)
}

pub fn fleet_with(lines: Str) -> Fleet { Fleet.new(records_with(lines)) }

// The refusal of a log that an aircraft's readings account for.
pub fn already_read(line: Int, serial: Str, aircraft: Str = "N1") -> Text {
  "line {line}: the readings of {aircraft} already account for {serial} during some of this period"
}
