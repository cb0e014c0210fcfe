// A plain model of the whole library, for small fleets. It writes down where everything is on each
// day, counts life in 1/720ths, and uses none of the library's code.

import ../helpers { day }
import ../period { moment_text }
import ../records { Fault, Refusal }

pub const last_day = 10
pub const whole_life = 720

// The first letter of a serial or a model is its kind: an aircraft, an engine, a module or a disk.
pub const serials: [Str; 9] = ["A1", "A2", "E1", "E2", "M1", "M2", "D1", "D2", "D3"]
pub const models: [Str; 9] = ["A", "A-L", "E", "E-L", "E-B", "M", "M-L", "D", "D-B"]
pub const aircraft: [Str; 2] = ["A1", "A2"]
pub const disks: [Str; 3] = ["D1", "D2", "D3"]
pub const all_ratings: [Str; 3] = ["high", "low", "max"]
pub const catalog = """
  model A aircraft
  model A-L aircraft low=90 high=72
  model E engine
  model E-L engine low=120 high=48
  model E-B engine low=144 high=40 max=30
  model M assembly
  model M-L assembly low=180 high=24
  model D part low=60 high=36
  model D-B part low=80 high=45 max=16
  """

pub table cost_of_flight(model: Str, rating: Str) -> Int? {
  "A-L" | "low"  => 8
  "A-L" | "high" => 10
  "E-L" | "low"  => 6
  "E-L" | "high" => 15
  "E-B" | "low"  => 5
  "E-B" | "high" => 18
  "E-B" | "max"  => 24
  "M-L" | "low"  => 4
  "M-L" | "high" => 30
  "D"   | "low"  => 12
  "D"   | "high" => 20
  "D-B" | "low"  => 9
  "D-B" | "high" => 16
  "D-B" | "max"  => 45
  _     | _      => none
}

pub fn has_limits(model: Str) -> Bool { cost_of_flight(model, "low") is not none }

// Whether the model has a lower limit at this rating than at its engine's.
fn costs_more(model: Str, rating: Str, engine_rating: Str) -> Bool {
  cost_of_flight(model, rating) is some(cost)
    and cost_of_flight(model, engine_rating) is some(usual)
    and cost > usual
}

pub fn are_alike(model: Str, other: Str) -> Bool {
  model[0] == other[0] and has_limits(model) == has_limits(other)
}

// An item exists once it has a model.
pub data Day {
  models: Map<Text, Text> = Map(),
  acquired: Set<Text> = Set(),
  inside: Map<Text, Text> = Map(),
  ratings: Map<Text, Text> = Map(),
  scrapped: Set<Text> = Set(),
}

pub data Log {
  serial: Text,
  from: Int,
  until: Int,
  counts: List<(Text, Int)>,
  origin: Text? = none,  // the line that a piece or a worked-out log comes from
  is_worked_out: Bool = false,
}

pub data Reading { serial: Text, number: Int, counts: List<(Text, Int)> }

pub data World {
  days: List<Day> = [],
  logs: List<Log> = [],
  readings: List<Reading> = [],
  lines: List<Text> = [],
}

pub fn Log.has_flights(self) -> Bool { @counts.sum(((_, flights)) => flights) > 0 }

// The item, and then each assembly around it.
pub fn Day.chain(self, serial: Str) -> List<Text> {
  var chain: List<Text> = [serial]
  while @inside.get(chain[chain.size - 1]) is some(outer) { chain.push(outer) }
  chain
}

// The rating that a part counts for `carrier`'s flights, which may be "logged" or "unrated". It's
// none if the part isn't in there.
pub fn Day.rating_of(self, part: Str, carrier: Str) -> Text? {
  if not @models.has(part) { return none }
  chain = @chain(part)
  below = chain[..try chain.find_where(serial => serial == carrier)]
  engine = below.first_where(serial => serial.starts_with("E")) else return "logged"
  @ratings.get(engine) else "unrated"
}

// The life-limited items that are in this one, or are this one.
fn Day.parts_in(self, holder: Str) -> List<Str> {
  serials.sorted().filter(part => {
    @rating_of(part, holder) is not none and has_limits(@models[part])
  })
}

pub fn date(number: Int) -> Text { moment_text(day(number)) }

pub fn Log.text(self) -> Text {
  verb = if @counts.is_empty() { "stored" } else { "flew" }
  "{date(@from)}..{date(@until)} {@serial} {verb} {counts_text(@counts)}"
}

pub fn Reading.text(self) -> Text { "{date(@number)} {@serial} had flown {counts_text(@counts)}" }

fn counts_text(counts: [(Text, Int)]) -> Text {
  counts.map(((rating, flights)) => "{rating}={flights}").join(" ")
}

pub fn flights_at(counts: [(Text, Int)], rating: Str) -> Int {
  counts.sum(((each, flights)) => if each == rating { flights } else { 0 })
}

pub fn World.first_day(self, serial: Str) -> Int {
  @days.find_where(each => each.models.has(serial)) else panic("it's made in time")
}

// Works the days out again from the lines alone, and fails at the first event that's impossible.
pub fn World.replay(edit self) fails Refusal {
  var today = Day {}
  for number in 0..=last_day {
    var changed = Set<Text>()
    prefix = "{date(number)} "
    for verbs in [
      "made acquired",
      "removed",
      "modified rated overhauled",
      "installed",
      "scrapped",
    ] {
      for index, line in @lines {
        words = (line.strip_prefix(prefix) else continue).words().list()
        if not verbs.contains(words[1]) { continue }
        today.apply(words[0], words[1], words[words.size - 1], edit changed) catch fault {
          fail Refusal { line: index + 1, fault }
        }
      }
    }

    @days[number] = today
  }
}

// `changed` has what has been given a model or a rating today.
fn Day.apply(edit self, serial: Str, verb: Str, name: Str, edit changed: Set<Text>) fails Fault {
  is_new = verb is "made" | "acquired"
  if is_new and @models.has(serial) { fail :repeated_serial(serial) }
  if (is_new or verb == "modified") and not models.has(name) { fail :unknown_model(name) }
  if verb == "installed" {
    if not @models.has(name) { fail :unknown_serial(name) }
    if @models[name].starts_with("D") { fail :holds_nothing(name) }
    if @chain(name).has(serial) { fail :inside_itself(serial) }
  }

  if not is_new and not @models.has(serial) { fail :unknown_serial(serial) }
  if verb is "scrapped" | "modified" | "overhauled" and @scrapped.has(serial) {
    fail :already_scrapped(serial)
  }

  match verb {
    "made" | "acquired" | "modified" => {
      if not is_new and not are_alike(name, @models[serial]) { fail :unlike_model(serial, name) }
      if changed.has("model {serial}") { fail :two_changes_at_once(serial) }
      changed.add("model {serial}")
      @models[serial] = name
      if verb == "acquired" { @acquired.add(serial) }
    }
    "rated" => {
      if not @models[serial].starts_with("E") { fail :not_an_engine(serial) }
      if changed.has("rating {serial}") { fail :two_changes_at_once(serial) }
      changed.add("rating {serial}")
      @ratings[serial] = name
    }
    "installed" => {
      if @models[serial].starts_with("A") { fail :installed_aircraft(serial) }
      if @inside.get(serial) is some(outer) { fail :already_installed(serial, outer) }
      @inside[serial] = name
    }
    "removed" => if @inside.swap_remove(serial) != name { fail :not_installed(serial, name) }
    "scrapped" => {
      if not @models[serial].starts_with("D") { fail :not_a_part(serial) }
      @scrapped.add(serial)
    }
    else => {}
  }
}

// Fails at the earliest reading that can't be true, or else splits and fills in the logs.
pub fn World.apply_readings(edit self) fails Refusal {
  @readings = @readings.sorted_by(reading => (reading.number, @line_of(reading)))
  for at, reading in @readings {
    for rating in all_ratings {
      if not @could_fly(reading.serial, rating, @readings[..at + 1]) {
        fail Refusal { line: @line_of(reading), fault: :impossible_reading(reading.serial, rating) }
      }
    }
  }

  for serial in aircraft {
    readings = @readings.filter(reading => reading.serial == serial)
    known = @known_totals(serial, readings)
    worked_out = @worked_out_logs(serial, readings, known)
    @logs = @logs.flat_map(log => log.pieces(serial, readings, known)) + worked_out
  }
}

fn World.line_of(self, reading: Reading) -> Int {
  1 + (@lines.find(reading.text()) else panic("it was written down"))
}

// Raises each day's total from 0 as far as the records force it, and then sees if they're all true.
fn World.could_fly(self, serial: Str, rating: Str, all_readings: [Reading]) -> Bool {
  logs = @logs.filter(log => log.serial == serial)
  readings = all_readings.filter(reading => reading.serial == serial)
  var totals = List.filled(last_day + 1, 0), before = List<Int>()
  for reading in readings { totals[reading.number] = flights_at(reading.counts, rating) }
  while totals != before {
    before = totals
    for number in 0..last_day { totals[number + 1] = max(totals[number + 1], totals[number]) }
    for log in logs {
      flights = flights_at(log.counts, rating)
      totals[log.from] = max(totals[log.from], totals[log.until] - flights)
      totals[log.until] = totals[log.from] + flights
    }
  }

  readings.all(reading => totals[reading.number] == flights_at(reading.counts, rating))
    and (@days[last_day].acquired.has(serial) or totals[@first_day(serial)] == 0)
}

// An aircraft's totals, on the days when they're known.
type Known = Map<Int, List<(Text, Int)>>

fn World.known_totals(self, serial: Str, readings: [Reading]) -> Known {
  var known = Known()
  if not @days[last_day].acquired.has(serial) { known[@first_day(serial)] = [] }
  for reading in readings { known[reading.number] = reading.counts }
  for _ in 0..last_day {
    for log in @logs.filter(each => each.serial == serial) {
      spread(edit known, log.from, log.until, log.counts)
      if log.has_flights() { continue }
      for number in log.from..log.until { spread(edit known, number, log.until, []) }
    }
  }

  known
}

// With these flights between two days, the totals on either give those on the other.
fn spread(edit known: Known, earlier: Int, later: Int, counts: [(Text, Int)]) {
  for (source, target, sign) in [(earlier, later, 1), (later, earlier, -1)] {
    totals = known.get(source) else continue
    known[target] = all_ratings.map(rating => {
      (copy rating, flights_at(totals, rating) + sign * flights_at(counts, rating))
    })
  }
}

// The difference of two known totals, with its ratings in the order of `like`.
fn difference(known: Known, from: Int, until: Int, like: [(Text, Int)]) -> List<(Text, Int)> {
  like.map(((rating, _)) => {
    (rating, flights_at(known[until], rating) - flights_at(known[from], rating))
  })
}

fn Log.pieces(self, serial: Str, readings: [Reading], known: Known) -> List<Log> {
  if @serial != serial or not known.has(@from) { return [self] }
  var pieces = List<Log>(), from = @from
  for until in @from + 1..=@until {
    if until < @until and not readings.any(reading => reading.number == until) { continue }
    counts = difference(known, from, until, @counts)
    pieces.push(Log { serial, from, until, counts, origin: @text() })
    from = until
  }

  pieces
}

fn World.worked_out_logs(self, serial: Str, readings: [Reading], known: Known) -> List<Log> {
  var logs = List<Log>()
  numbers = known.keys().sorted()
  for at, from in numbers {
    until = numbers.get(at + 1) else break
    if @logs.any(log => log.serial == serial and log.from < until and from < log.until) { continue }
    next = readings.first_where(each => each.number >= until) else panic("nothing else gives it")
    counts = difference(known, from, until, next.counts)
    logs.push(Log { serial, from, until, counts, origin: next.text(), is_worked_out: true })
  }

  logs
}

// Replays the lines, and returns each refusal that they deserve. The library may give any one.
pub fn World.deserved_refusals(edit self) -> List<Refusal> {
  {
    @replay()

    // Readings can only be compared with logs that each item could have by itself.
    if not @readings.is_empty() and @has_sound_logbooks() { @apply_readings() }
    @faults_in_logs()
  } catch refusal {
    [refusal]
  }
}

fn World.faults_in_logs(self) -> List<Refusal> {
  var refusals = List<Refusal>()
  for at, log in @logs {
    if not @days[log.from].models.has(log.serial) {
      for line in @lines_of(log) {
        refusals.push(Refusal { line, fault: :unknown_serial(log.serial) })
      }
    }

    for other_at, other in @logs {
      if at == other_at or not @contradicts(log, other) { continue }
      for line in @lines_of(log) {
        for other_line in @lines_of(other) {
          refusals.push(Refusal { line, fault: :overlapping_logs(log.serial, other_line) })
        }
      }
    }
  }

  if refusals.is_empty() { @logs_under_readings() } else { refusals }
}

// The lowest line that gives an item flights on a day that its aircraft's readings account for.
fn World.logs_under_readings(self) -> List<Refusal> {
  var refusals = List<Refusal>()
  for log in @logs.filter(each => each.has_flights()) {
    for number in log.from..log.until {
      for outer in @days[number].chain(log.serial)[1..] {
        read_on = @readings.filter(each => each.serial == outer).map(each => each.number)
        has_begun = not @days[number].acquired.has(outer) or read_on.any(each => each <= number)
        if has_begun and read_on.any(each => number < each) {
          fault: Fault = :covered_by_readings(log.serial, outer)
          refusals.push(Refusal { line: @lines_of(log)[0], fault })
        }
      }
    }
  }

  refusals.filter(refusal => refusals.all(other => refusal.line <= other.line))
}

fn World.has_sound_logbooks(self) -> Bool {
  for at, log in @logs {
    if not @days[log.from].models.has(log.serial)
        or @logs[..at].any(other => other.serial == log.serial and @contradicts(log, other)) {
      return false
    }
  }

  true
}

fn World.contradicts(self, log: Log, outer: Log) -> Bool {
  for number in max(log.from, outer.from)..min(log.until, outer.until) {
    if @days[number].chain(log.serial).has(outer.serial) {
      return log.has_flights() or outer.has_flights()
    }
  }

  false
}

// Two logs can be the same, word for word.
pub fn World.lines_of(self, log: Log) -> List<Int> {
  text = log.origin else log.text()
  List.filled_by(@lines.size, index => index + 1).filter(line => @lines[line - 1] == text)
}

// The life that a part has used, the logs that account for each day, and each day that's a gap.
pub data Trace { used: Int = 0, accounted: Set<(Int, Text)> = Set(), gaps: List<(Int, Text)> = [] }
type Doubt { reason: Text }

pub fn World.trace_of(self, part: Str, as_of: Int) -> Trace {
  var found = Trace {}, logged = Set<Int>()
  for log in @logs {
    aboard = List.filled_by(as_of, number => number).filter(number => {
      log.from <= number < log.until
        and @days[number].rating_of(part, log.serial) is not none
        and (log.has_flights() or not @days[number].inside.has(log.serial))
        and (log.has_flights() or not @days[number].scrapped.has(part))
    })

    logged.extend(aboard)
    cost = @cost_of(log, part, aboard, as_of) catch doubt {
      found.gaps.append(aboard.map(number => (number, marked(doubt.reason, log.is_worked_out))))
      continue
    }

    found.used += cost
    for number in aboard {
      label = marked("{log.serial} {@days[number].models[part]}", log.is_worked_out)
      found.accounted.add((number, label))
    }
  }

  for number in 0..as_of {
    if @days[number].scrapped.has(part) { break }
    if @days[number].models.has(part) and not logged.has(number) {
      found.gaps.push((number, "no_log"))
    }
  }

  found
}

pub fn marked(label: Str, is_worked_out: Bool) -> Text {
  if is_worked_out { "{label} by readings" } else { label }
}

// `aboard` has the days on which the log is evidence for the part.
fn World.cost_of(self, log: Log, part: Str, aboard: [Int], as_of: Int) -> Int fails Doubt {
  if aboard.is_empty() or not log.has_flights() { return 0 }
  line = @lines_of(log)[0]
  if log.until > as_of { fail Doubt { reason: "unfinished_log({line})" } }

  states = aboard.map(number => {
    (@days[number].models[part], @days[number].rating_of(part, log.serial) else "")
  })

  if aboard.size < log.until - log.from or states.any(state => state != states[0]) {
    fail Doubt { reason: "spans_a_change({line})" }
  }

  (model, source) = states[0]
  if source == "unrated" { fail Doubt { reason: "unrated_engine({line})" } }
  var cost = 0
  for (logged, flights) in log.counts {
    if flights == 0 { continue }
    rating = if source == "logged" { logged } else { source }
    cost += flights
      * (cost_of_flight(model, rating) else fail Doubt { reason: "no_limit({line}, {rating})" })
  }

  for (logged, flights) in log.counts {
    if flights > 0 and costs_more(model, logged, source) {
      fail Doubt { reason: "harder_rating({line}, {logged}, {source})" }
    }
  }

  cost
}

// Whether a log with flights covers the part on some earlier day, when it had been scrapped.
pub fn World.has_flown_as_scrap(self, part: Str, as_of: Int) -> Bool {
  @logs.any(log => {
    log.has_flights() and @days[min(log.from, as_of)..min(log.until, as_of)].any(each => {
      each.scrapped.has(part) and each.chain(part).has(log.serial)
    })
  })
}

// Where an item stands on one day, if it's asked about at one rating.
pub data Answer { serial: Text, as_of: Int, parts: List<PartAnswer>, empty_engines: List<Text> }

pub data PartAnswer {
  serial: Text,
  trace: Trace,
  is_acquired: Bool,
  is_too_hard: Bool,
  flights_left: Int?,  // It's none if the part may not fly in this service.
}

pub fn World.answer_for(self, serial: Str, as_of: Int, rating: Str) -> Answer {
  today = @days[as_of]
  parts = today.parts_in(serial).map(part => {
    trace = @trace_of(part, as_of)
    source = today.rating_of(part, serial) else panic("it's in there")
    is_too_hard = costs_more(today.models[part], rating, source)
    counted = if source == "logged" { rating } else { source }
    cost = if is_too_hard { none } else { cost_of_flight(today.models[part], counted) }
    unused = if today.scrapped.has(part) { 0 } else { max(whole_life - trace.used, 0) }
    PartAnswer {
      serial: part,
      trace,
      is_acquired: today.acquired.has(part),
      is_too_hard,
      flights_left: cost.map(each => unused / each),
    }
  })

  empty_engines = today.models.keys().filter(each => {
    each.starts_with("E")
      and today.rating_of(each, serial) is not none
      and today.parts_in(each).is_empty()
  })

  Answer { serial, as_of, parts, empty_engines }
}

pub fn Answer.is_complete(self) -> Bool {
  @empty_engines.is_empty()
    and @parts.all(part => part.trace.gaps.is_empty() and not part.is_acquired)
}

pub fn Answer.limiting_part(self) -> read PartAnswer? {
  @parts.min_by(part => (part.flights_left else -1, part.serial[..]))
}

pub fn Answer.is_released(self) -> Bool {
  @is_complete() and @limiting_part()?.flights_left is some(flights) and flights >= 1
}
