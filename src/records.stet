// What a certification writer supplies, and why it can be refused. A record's `line` is only used
// to point at it in a refusal or a report.

import ./life { Flights, Limit }
import ./period { Period }

pub type Kind =
  | aircraft  // is never installed in anything
  | engine    // has a rating of its own, which applies to the parts in it
  | assembly  // holds parts, and passes its flights down to them
  | part      // holds nothing, and always has limits

// A part number. It's life-limited if it has any limits, each of which is for one rating.
pub data Model { line: Int, name: Text, kind: Kind, limits: Map<Text, Limit> }

pub fn Model.is_life_limited(self) -> Bool { not @limits.is_empty() }

// Whether a flight at this rating would be undercharged if it counted at the engine's.
pub fn Model.is_harder(self, rating: Str, engine_rating: Str) -> Bool {
  limit = @limits.get(rating) else return false
  @limits.get(engine_rating) is some(usual) and limit < usual
}

pub type Action =
  | made(model: Text)
  | acquired(model: Text)  // first seen, with no record of its manufacture
  | removed(assembly: Text)
  | modified(model: Text)
  | rated(rating: Text)
  | overhauled
  | installed(assembly: Text)
  | scrapped

pub data Event { line: Int, at: Moment, serial: Text, action: Action }

// Flights by rating. A rating that's left out has none.
pub type Counts = Map<Text, Flights>

// A log of all the flights that an item made in a period, by rating. It has none if the item was
// stored. It's evidence for the item and for whatever was inside it, but if it has no flights, only
// while the item was installed in nothing.
pub data Usage {
  line: Int,
  serial: Text,
  period: Period,
  flights: Counts,
  is_worked_out: Bool = false,  // A fleet made it from readings, and `line` is one of theirs.
}

pub fn Usage.is_idle(self) -> Bool {
  claim result == (@total() == 0)

  @flights.all((_, count) => count == 0)
}

// For two logs that cover one item at the same time. Unless both say that it was idle, they either
// disagree or would count the same flights twice.
pub fn Usage.contradicts(self, other: Usage) -> Bool { not (@is_idle() and other.is_idle()) }

// An aircraft's flights from its manufacture up to a moment.
pub data Reading { line: Int, at: Moment, serial: Text, totals: Counts }

// The order of the records in each list has no meaning.
pub data Records {
  models: List<Model> = [],
  events: List<Event> = [],
  logs: List<Usage> = [],
  readings: List<Reading> = [],
  ratings: List<Text> = [],  // These are known even if no model has a limit for them.
}

pub data Refusal { line: Int, fault: Fault }

Refusal is Shown {
  fn text(self) -> Text { "line {@line}: {@fault.message()}" }
}

pub type Fault =
  | repeated_model(model: Text)
  | no_limits(model: Text)
  | unknown_model(model: Text)
  | unknown_rating(rating: Text)
  | repeated_serial(serial: Text)
  | unknown_serial(serial: Text)
  | already_installed(serial: Text, assembly: Text)
  | not_installed(serial: Text, assembly: Text)
  | installed_aircraft(serial: Text)
  | holds_nothing(serial: Text)
  | inside_itself(serial: Text)
  | not_an_engine(serial: Text)
  | not_an_aircraft(serial: Text)
  | not_a_part(serial: Text)
  | already_scrapped(serial: Text)
  | unlike_model(serial: Text, model: Text)
  | two_changes_at_once(serial: Text)
  | overlapping_logs(serial: Text, other_line: Int)
  | covered_by_readings(serial: Text, aircraft: Text)
  | impossible_reading(serial: Text, rating: Text)
  | too_many_flights

fn Fault.message(self) -> Text {
  match self {
    :repeated_model(model) => "the model {model} is declared twice"
    :no_limits(model) => "the part {model} needs at least one limit"
    :unknown_model(model) => "there's no model {model}"
    :unknown_rating(rating) => "there's no rating {rating}"
    :repeated_serial(serial) => "{serial} has already been made or acquired"
    :unknown_serial(serial) => "{serial} hasn't been made or acquired by then"
    :already_installed(serial, assembly) => "{serial} is still in {assembly}"
    :not_installed(serial, assembly) => "{serial} isn't in {assembly} just before then"
    :installed_aircraft(serial) => "{serial} is an aircraft, and can't be installed"
    :holds_nothing(serial) => "{serial} is a part, and nothing can be installed in it"
    :inside_itself(serial) => "{serial} would be inside itself"
    :not_an_engine(serial) => "{serial} isn't an engine, so it has no rating of its own"
    :not_an_aircraft(serial) => "{serial} isn't an aircraft, so it can't have a reading"
    :not_a_part(serial) => "{serial} isn't a part, so it can't be scrapped"
    :already_scrapped(serial) => "{serial} has been scrapped by then"
    :unlike_model(serial, model) =>
      "{serial} can't become a {model}, which would change its kind or whether it's life-limited"
    :two_changes_at_once(serial) => "{serial} is given two models or two ratings at the same moment"
    :overlapping_logs(serial, other_line) =>
      "line {other_line} already accounts for {serial} during some of this period"
    :covered_by_readings(serial, aircraft) =>
      "the readings of {aircraft} already account for {serial} during some of this period"
    :impossible_reading(serial, rating) =>
      "the total for {serial} at {rating} can't be true, given its logs and earlier records"
    :too_many_flights => "the logs add up to more than {Int.max_value().with_commas()} flights"
  }
}

// The rest are terms for claims.

// Whether the limit at one rating is no higher than at the other, if there's a limit for both.
pub spec fn Model.allows_no_more(self, rating: Str, other: Str) -> Bool {
  if @limits.get(rating) is some(limit) and @limits.get(other) is some(other_limit) {
    limit <= other_limit
  } else {
    true
  }
}

pub spec fn Usage.total(self) -> Int { @flights.values().sum() }

// Whether this is that log, or a stretch of it if it's idle.
pub spec fn Usage.is_cut_from(self, whole: Usage) -> Bool {
  identical(self, Usage { ..whole, period: @period })
    and whole.period.from <= @period.from
    and @period.until <= whole.period.until
    and (@period == whole.period or whole.total() == 0)
}

pub spec fn Records.knows(self, rating: Str) -> Bool {
  @ratings.has(rating) or any model in @models { model.limits.has(rating) }
}

// Whether a log, a reading or an event names the rating, even with no flights.
pub spec fn Records.mentions(self, rating: Str) -> Bool {
  (any log in @logs { log.flights.has(rating) })
    or (any reading in @readings { reading.totals.has(rating) })
    or any event in @events { event.action is :rated(named) and named == rating }
}
