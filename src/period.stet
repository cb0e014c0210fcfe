// Periods of time, and the parts of one that others leave uncovered.

import time

// A period includes `from` and not `until`, so one can begin just where another ends.
pub data Period { from: Moment, until: Moment } where from < until

Period is Shown {
  fn text(self) -> Text { "{moment_text(@from)}..{moment_text(@until)}" }
}

// Midnight in UTC is written as just its date.
pub fn moment_text(moment: Moment) -> Text {
  date = time.date(moment)
  if date.start_of_day() == moment { "{date}" } else { "{moment}".replace(".000Z", "Z") }
}

// Reads a date, which stands for its start in UTC, or an RFC 3339 timestamp.
pub fn parse_moment(text: Str) -> Moment? {
  if time.Date.parse(text) is some(date) { date.start_of_day() } else { time.parse(text) }
}

// Returns none if there's no time between the two.
pub fn Period.between(from: Moment, until: Moment) -> Period? {
  if from < until { Period { from, until } } else { none }
}

pub fn Period.overlap(self, other: Period) -> Period? {
  claim every moment: Moment {
    (result is some(both) and both.has(moment)) == (@has(moment) and other.has(moment))
  }

  Period.between(max(@from, other.from), min(@until, other.until))
}

// The stretches of this period that none of `covers` reach, earliest first. The covers can be in
// any order, and can overlap.
pub fn Period.uncovered_by(self, covers: [Period]) -> List<Period> {
  claim every moment: Moment {
    (any hole in result { hole.has(moment) })
      == (@has(moment) and not any cover in covers { cover.has(moment) })
  }

  claim every moment: Moment { result.count(hole => hole.has(moment)) <= 1 }

  in_order = covers.sorted_by(cover => cover.from)
  var holes = List<Period>(), reached = @from
  for at, cover in in_order {
    invariant reached >= @from
    invariant every done in in_order[..at] { done.until <= reached }
    invariant every moment: Moment {
      (any hole in holes { hole.has(moment) })
        == (@has(moment) and moment < reached and not any each in in_order { each.has(moment) })
    }

    if Period.between(reached, min(cover.from, @until)) is some(hole) { holes.push(hole) }
    reached = max(reached, cover.until)
  }

  if Period.between(reached, @until) is some(hole) { holes.push(hole) }
  holes
}

// The rest are terms for claims.

pub spec fn Period.has(self, moment: Moment) -> Bool { @from <= moment < @until }

pub spec fn Period.overlaps(self, other: Period) -> Bool {
  @from < other.until and other.from < @until
}
