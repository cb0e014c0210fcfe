import ./period { Period }

// Day 0 is 2020-01-01.
pub fn day(number: Int) -> Moment { Moment.from_seconds(1_577_836_800) + 24h * number }

pub fn days(from: Int, until: Int) -> Period { Period { from: day(from), until: day(until) } }
