// A name that changes over time: the assembly that a part is in, its model, or an engine's rating.

part proofs/timeline

import ./period { Period }

// `until` is none while the stay goes on.
pub data Stay { name: Text, from: Moment, until: Moment? }

pub type Timeline { pub readonly stays: List<Stay> = [] }
  claim every stay in @stays {
    if stay.until is some(until) { stay.from < until }
  }

  // Each stay ends before any later one begins.
  claim every later in 0..@stays.size {
    every earlier in 0..later {
      @stays[earlier].until is some(until) and until <= @stays[later].from
    }
  }

pub fn Timeline.new() -> Timeline { Timeline {} }

// The name of the stay that hasn't ended.
pub fn Timeline.current(self) -> Str? {
  last = try @stays.last()
  if last.until is none { last.name } else { none }
}

// Returns false, and changes nothing, unless every stay has ended by then.
pub fn Timeline.begin(edit self, name: Str, from: Moment) -> Bool {
  claim result == every stay in old @stays { stay.until is some(until) and until <= from }
  claim @stays == if result { old @stays + [Stay { name, from, until: none }] } else { old @stays }

  if @stays.last() is some(last) and not (last.until is some(until) and until <= from) {
    return false
  }

  @stays.push(Stay { name, from, until: none })
  true
}

// Returns false, and changes nothing, unless there's a current stay that began earlier.
pub fn Timeline.end(edit self, until: Moment) -> Bool {
  last = @stays.last() else return false
  if last.until is not none or until <= last.from { return false }
  @stays[@stays.size - 1].until = until
  true
}

// Ends any current stay and begins another. Returns false if the two would begin together.
pub fn Timeline.switch_to(edit self, name: Str, from: Moment) -> Bool {
  (@current() is none or @end(from)) and @begin(name, from)
}

// A change counts from its own moment on.
pub fn Timeline.at(self, moment: Moment) -> Str? {
  claim result == @name_at(moment)

  stay = try @stays.get(@ended_by(moment))
  if stay.from <= moment { stay.name } else { none }
}

// The stays that overlap a period, each cut down to it.
pub fn Timeline.during(self, period: Period) -> List<(Text, Period)> {
  claim every (name, cut) in result {
    every moment: Moment {
      if cut.has(moment) { period.has(moment) and @name_at(moment) == name }
    }
  }

  claim every moment: Moment {
    if period.has(moment) and @name_at(moment) is not none {
      any (_, cut) in result { cut.has(moment) }
    }
  }

  var found = List<(Text, Period)>()
  for stay in @stays[@ended_by(period.from)..] {
    until = min(stay.until else period.until, period.until)
    found.push((stay.name, Period.between(max(stay.from, period.from), until) else break))
  }

  found
}

// The parts of a period that no stay covers, earliest first.
pub fn Timeline.vacancies(self, period: Period) -> List<Period> {
  claim every moment: Moment {
    result.count(vacancy => vacancy.has(moment))
      == (if period.has(moment) and @name_at(moment) is none { 1 } else { 0 })
  }

  period.uncovered_by(@during(period).map(((_, cut)) => cut))
}

fn Timeline.ended_by(self, moment: Moment) -> Size {
  claim result <= @stays.size
  claim every at, stay in @stays {
    (at < result) == (stay.until is some(until) and until <= moment)
  }

  @stays.partition_point(stay => stay.until is some(until) and until <= moment)
}

// The rest are a promise, and then the terms for claims.

// A part is never in two assemblies at once.
pub proof fn one_stay_at_a_time(timeline: Timeline, moment: Moment, first: Size, second: Size) {
  require first < timeline.stays.size, second < timeline.stays.size
  require timeline.stays[first].has(moment), timeline.stays[second].has(moment)

  claim first == second
}

pub spec fn Stay.has(self, moment: Moment) -> Bool {
  @from <= moment and (if @until is some(until) { moment < until } else { true })
}

// What claims mean by the name at a moment. `at` and `during` find it by a binary search.
pub spec fn Timeline.name_at(self, moment: Moment) -> Text? {
  claim every stay in @stays {
    if stay.has(moment) { result == stay.name }
  }

  claim if result is not none {
    any stay in @stays { stay.has(moment) }
  }

  @stays[try @stays.find_where(stay => stay.has(moment))].name
}

pub spec fn Timeline.has_start(self, name: Str, moment: Moment) -> Bool {
  any stay in @stays { stay.name == name and stay.from == moment }
}

pub spec fn Timeline.has_end(self, name: Str, moment: Moment) -> Bool {
  any stay in @stays { stay.name == name and stay.until == moment }
}

// Whether a stay only ever ends because the next one begins.
pub spec fn Timeline.is_unbroken(self) -> Bool {
  every at, stay in @stays { stay.until == @stays.get(at + 1)?.from }
}
