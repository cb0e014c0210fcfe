// Replays the records into a timeline for each serial number, and refuses those that contradict
// each other. Records that are only missing aren't refused, and show up later as gaps.

part proofs/fleet

import ./account { are_in_order }
import ./estimate { Contradiction }
import ./logbook { Logbook }
import ./period { Period }
import ./ratings { check_ratings, known_ratings }
import ./readings { are_settled, settled_logbook }
import ./records { Action, Event, Fault, Kind, Model, Reading, Records, Refusal, Usage }
import ./rides { Carrier, Ride, are_rides_of, has_ride, nothing_is_above, rides_of }
import ./timeline { Timeline, unbroken_has_name }

// Anything with a serial number, from an aircraft down to a part.
pub data Item {
  serial: Text,
  kind: Kind,
  first_seen: Moment,
  has_manufacture_record: Bool,
  models: Timeline = Timeline.new(),
  assemblies: Timeline = Timeline.new(),
  ratings: Timeline = Timeline.new(),
  overhauls: List<Moment> = [],
  logbook: Logbook = Logbook.new(),
  scrapped_at: Moment? = none,
}

// A scrapping counts from its own moment on.
pub fn Item.is_scrapped_by(self, moment: Moment) -> Bool {
  @scrapped_at is some(at) and at <= moment
}

// As much of a period as comes before any scrapping.
internal fn Item.before_scrapping(self, period: Period) -> Period? {
  claim every moment: Moment {
    (result is some(cut) and cut.has(moment))
      == (period.has(moment) and not @is_scrapped_by(moment))
  }

  Period.between(period.from, min(period.until, @scrapped_at else period.until))
}

pub type Fleet {
  models: Map<Text, Model> = Map(),
  pub readonly items: Map<Text, Item> = Map(),
  pub readonly known_ratings: Frozen<Set<Text>>,
}
  claim every serial, item in @items { item.serial == serial }

  // An item has a model from when it was first seen, and an engine never loses its rating.
  claim every _, item in @items {
    item.models.stays.first()?.from == item.first_seen
      and item.models.is_unbroken()
      and item.ratings.is_unbroken()
  }

  // No modification changes an item's kind, or whether it's life-limited.
  claim every _, item in @items {
    every stay in item.models.stays {
      @models.get(stay.name) is some(model)
        and @models.get(item.models.stays[0].name) is some(original)
        and model.kind == item.kind
        and model.limits.is_empty() == original.limits.is_empty()
    }
  }

  claim every _, item in @items {
    every log in item.logbook.logs { item.first_seen <= log.period.from }
  }

  claim every _, item in @items { item.kind != :aircraft or item.assemblies.stays.is_empty() }

  // Only a part is scrapped, and a part always has limits.
  claim every _, item in @items { item.kind == :part or item.scrapped_at is none }
  claim every _, model in @models { model.kind != :part or not model.limits.is_empty() }

pub fn Fleet.new(records: Records) -> Fleet fails Refusal {
  // The fleet has every event in the records, and no other.
  claim if succeeds {
    every serial: Text, at: Moment, action: Action {
      result.shows(serial, at, action) == has_event(records.events, serial, at, action)
    }
  }

  // It has the logs in the records, which are changed only by an aircraft's own readings.
  claim if succeeds {
    any written: Fleet {
      written.has_filed(records.logs) and result.is_settled_from(written, records.readings)
    }
  }

  claim if succeeds { result.logs_agree() }
  claim if succeeds {
    every log in records.logs { result.defers_to(records.readings, log) }
  }

  claim if succeeds {
    every model in records.models { identical(result.models.get(model.name), model) }
  }

  // No flight is logged, read or counted at an unknown rating.
  claim if succeeds {
    every rating: Text { records.knows(rating) or not records.mentions(rating) }
  }

  claim if succeeds {
    every rating: Text { result.known_ratings.has(rating) == records.knows(rating) }
  }

  var fleet = Fleet { known_ratings: Frozen.of(known_ratings(records)) }
  for done, model in records.models {
    invariant fleet.items.is_empty()
    invariant every each in records.models[..done] { identical(fleet.models.get(each.name), each) }

    fleet.declare(model) catch fault { fail Refusal { line: model.line, fault } }
  }

  fleet.replay(records.events.sorted_by(each => (each.at, turn(each.action))))
  written_flights = count_flights(records.logs, 0)
  fleet.file_all(records.logs.sorted_by(each => each.period.from))
  spec as_written = fleet
  fleet.apply_readings(records.readings.sorted_by(each => (each.at, each.line))) catch refusal {
    // A misspelled rating can be why a total is wrong.
    if refusal.fault is :impossible_reading(_, _) { check_ratings(records, fleet.known_ratings) }
    fail refusal
  }

  prove fleet.is_settled_from(as_written, records.readings)
  if not records.readings.is_empty() { _ = count_flights(fleet.worked_out_logs(), written_flights) }
  fleet.check_logs(records.logs, records.readings)
  check_ratings(records, fleet.known_ratings)
  prove every serial: Text {
    every log in fleet.logs_of(serial) { fleet.agrees_with_carriers(serial, log) }
  } by {
    nothing_carries_an_aircraft(fleet, serial)
  }

  fleet
}

fn Fleet.replay(edit self, events: [Event]) fails Refusal {
  proved require @items.is_empty()
  claim @has_no_logs()
  claim if succeeds {
    every serial: Text, at: Moment, action: Action {
      @shows(serial, at, action) == has_event(events, serial, at, action)
    }
  }

  for event in events {
    @apply(event) catch fault { fail Refusal { line: event.line, fault } }
  }
}

fn Fleet.file_all(edit self, logs: [Usage]) fails Refusal {
  proved require @has_no_logs()
  claim @has_same_events_as(old self)
  claim if succeeds { @has_filed(logs) }

  for done, log in logs {
    invariant @has_filed(logs[..done])
    invariant @has_same_events_as(old self)

    @file(log) catch fault { fail Refusal { line: log.line, fault } }
  }
}

// Splits and fills in the aircraft's logs. The readings are in order of time and then line.
fn Fleet.apply_readings(edit self, readings: [Reading]) fails Refusal {
  proved require are_in_order(readings)
  claim @has_same_events_as(old self)
  claim if succeeds { @is_settled_from(old self, readings) }

  for done, reading in readings {
    invariant every each in readings[..done] { @items.get(each.serial)?.kind == :aircraft }

    @check_subject(reading) catch fault { fail Refusal { line: reading.line, fault } }
  }

  var contradictions = List<Contradiction>()
  by_aircraft = readings.group_by(reading => reading.serial)
  for serial, own in by_aircraft {
    invariant @has_same_events_as(old self)
    invariant every each: Text {
      if by_aircraft.has(each) and not _rest.has(each) {
        not contradictions.is_empty() or @has_settled(each, old self, readings)
      } else {
        identical(@items.get(each), (old @items).get(each))
      }
    }

    prove every reading in readings {
      reading.serial != serial or any each in own { identical(each, reading) }
    }

    @settle(serial, own) catch found { contradictions.push(found) }
  }

  if contradictions.min_by(each => (each.reading.at, each.reading.line)) is some(first) {
    fault: Fault = :impossible_reading(first.reading.serial, first.rating)
    fail Refusal { line: first.reading.line, fault }
  }
}

fn Fleet.settle(edit self, serial: Str, readings: [Reading]) fails Contradiction {
  proved require are_in_order(readings), @items.get(serial)?.kind == :aircraft
  claim @has_same_events_as(old self)
  claim every other: Text {
    other == serial or identical(@items.get(other), (old @items).get(other))
  }

  claim if succeeds { @has_settled(serial, old self, readings) }

  @items[serial].logbook = settled_logbook(@item(serial), readings)
}

fn Fleet.worked_out_logs(self) -> List<Usage> {
  var logs = List<Usage>()
  for _, item in @items {
    logs.append(item.logbook.logs.filter(log => log.is_worked_out))
  }

  logs.sorted_by(log => log.line)
}

// No part counts a log twice, so once every log has been counted here, its own totals fit in an
// Int.
fn count_flights(logs: [Usage], so_far: Int) -> Int fails Refusal {
  var total = so_far
  for log in logs {
    for _, count in log.flights {
      total = total.checked_add(count)
        else fail Refusal { line: log.line, fault: :too_many_flights }
    }
  }

  total
}

// The order of events at the same moment, which lets a part be swapped on one date.
table turn(action: Action) -> Int {
  :made(_) or :acquired(_)                 => 0
  :removed(_)                              => 1
  :modified(_) or :rated(_) or :overhauled => 2
  :installed(_)                            => 3
  :scrapped                                => 4
}

// For a serial that the fleet itself gave out.
internal fn Fleet.item(self, serial: Str) -> read Item {
  @items.get(serial) else panic("a fleet only stores serials that it knows")
}

// For a name from an item's timeline.
internal fn Fleet.model(self, name: Str) -> read Model {
  @models.get(name) else panic("a fleet only stores models that it knows")
}

fn Fleet.declare(edit self, model: Model) fails Fault {
  if @models.has(model.name) { fail :repeated_model(model.name) }
  if model.kind == :part and not model.is_life_limited() { fail :no_limits(model.name) }
  @models[model.name] = model
}

fn Fleet.apply(edit self, event: Event) fails Fault {
  claim if (old self).has_no_logs() { @has_no_logs() }
  claim if succeeds {
    every serial: Text, at: Moment, action: Action {
      @shows(serial, at, action)
        == ((old self).shows(serial, at, action) or has_event([event], serial, at, action))
    }
  }

  match event.action {
    :made(model) | :acquired(model) => @add(event.serial, model, event.at, event.action is :made(_))
    :installed(assembly) => @install(event.serial, assembly, event.at)
    :removed(assembly) => @remove(event.serial, assembly, event.at)
    :modified(model) => @modify(event.serial, model, event.at)
    :rated(rating) => @rate(event.serial, rating, event.at)
    :overhauled => @overhaul(event.serial, event.at)
    :scrapped => @scrap(event.serial, event.at)
  }
}

fn Fleet.add(edit self, serial: Str, model_name: Str, at: Moment, is_made: Bool) fails Fault {
  // Making a part again would give it a new life.
  claim if (old @items).has(serial) { fails }

  if @items.has(serial) { fail :repeated_serial(serial) }
  model = @models.get(model_name) else fail :unknown_model(model_name)
  var item = Item { serial, kind: model.kind, first_seen: at, has_manufacture_record: is_made }
  if not item.models.begin(model_name, at) { panic("a new timeline is empty") }
  @items[serial] = item
}

fn Fleet.install(edit self, serial: Str, assembly: Str, at: Moment) fails Fault {
  holder = @items.get(assembly) else fail :unknown_serial(assembly)
  if holder.kind == :part { fail :holds_nothing(assembly) }
  if @is_now_within(assembly, serial) { fail :inside_itself(serial) }

  edit item = @items.get(serial) else fail :unknown_serial(serial)
  if item.kind == :aircraft { fail :installed_aircraft(serial) }
  if item.assemblies.current() is some(other) { fail :already_installed(serial, other) }
  if not item.assemblies.begin(assembly, at) { panic("events are applied in order of time") }
}

fn Fleet.is_now_within(self, inner: Str, outer: Str) -> Bool {
  var serial = inner
  while serial != outer {
    serial = @item(serial).assemblies.current() else return false
  }

  true
}

fn Fleet.remove(edit self, serial: Str, assembly: Str, at: Moment) fails Fault {
  edit item = @items.get(serial) else fail :unknown_serial(serial)
  if item.assemblies.current() != assembly { fail :not_installed(serial, assembly) }
  if not item.assemblies.end(at) {
    panic("removals come before installations at the same moment")
  }
}

fn Fleet.modify(edit self, serial: Str, model_name: Str, at: Moment) fails Fault {
  model = @models.get(model_name) else fail :unknown_model(model_name)
  edit item = @items.get(serial) else fail :unknown_serial(serial)
  if item.scrapped_at is not none { fail :already_scrapped(serial) }
  before = @models[item.models.current() else panic("an item always has a model")]

  // A part that lost its limits would drop out of every report, however much life it had used.
  if model.kind != before.kind or model.is_life_limited() != before.is_life_limited() {
    fail :unlike_model(serial, model_name)
  }

  if not item.models.switch_to(model_name, at) { fail :two_changes_at_once(serial) }
}

fn Fleet.rate(edit self, serial: Str, rating: Str, at: Moment) fails Fault {
  edit item = @items.get(serial) else fail :unknown_serial(serial)
  if item.kind != :engine { fail :not_an_engine(serial) }
  if not item.ratings.switch_to(rating, at) { fail :two_changes_at_once(serial) }
}

fn Fleet.overhaul(edit self, serial: Str, at: Moment) fails Fault {
  // An overhaul is noted, and changes nothing else about any item.
  claim every other: Text {
    match (old @items).get(other) {
      some(before) => @items.get(other) is some(after)
        and identical(after, Item { ..before, overhauls: after.overhauls })
      none => not @items.has(other)
    }
  }

  edit item = @items.get(serial) else fail :unknown_serial(serial)
  if item.scrapped_at is not none { fail :already_scrapped(serial) }
  item.overhauls.push(at)
}

fn Fleet.scrap(edit self, serial: Str, at: Moment) fails Fault {
  // Any part can be scrapped, once, whatever its life and its gaps.
  claim succeeds
    == ((old @items).get(serial) is some(before)
      and before.kind == :part
      and before.scrapped_at is none)

  // A scrapping is noted, and changes nothing else about any item.
  claim every other: Text {
    match (old @items).get(other) {
      some(before) => @items.get(other) is some(after)
        and identical(after, Item { ..before, scrapped_at: after.scrapped_at })
      none => not @items.has(other)
    }
  }

  edit item = @items.get(serial) else fail :unknown_serial(serial)
  if item.kind != :part { fail :not_a_part(serial) }
  if item.scrapped_at is not none { fail :already_scrapped(serial) }
  item.scrapped_at = at
}

fn Fleet.file(edit self, log: Usage) fails Fault {
  claim @has_same_events_as(old self)

  edit item = @items.get(log.serial) else fail :unknown_serial(log.serial)
  if log.period.from < item.first_seen { fail :unknown_serial(log.serial) }
  item.logbook.add(log)
}

fn Fleet.check_subject(self, reading: Reading) fails Fault {
  item = @items.get(reading.serial) else fail :unknown_serial(reading.serial)
  if item.kind != :aircraft { fail :not_an_aircraft(reading.serial) }
  if reading.at < item.first_seen { fail :unknown_serial(reading.serial) }
}

// Compares each written log with the records of whatever held its item at the time. An overlap with
// another log is reported first, and then the lowest line that readings already account for.
fn Fleet.check_logs(self, logs: [Usage], readings: [Reading]) fails Refusal {
  proved require every log in logs {
    log.total() == 0
      or (@items.get(log.serial) is some(item) and item.first_seen <= log.period.from)
  }

  claim if succeeds {
    every log in logs { @is_checked(log) and @defers_to(readings, log) }
  }

  spans = @read_spans(readings)
  var covered = List<Refusal>()
  for done, log in logs {
    invariant every checked in logs[..done] { @is_checked(checked) }
    invariant not covered.is_empty()
      or every checked in logs[..done] { @defers_to(readings, checked) }

    // Most logs are an aircraft's, and nothing holds one of those.
    item = @item(log.serial)
    proof nothing_carries_an_aircraft(self, log.serial)
    if item.kind == :aircraft { continue }

    proof always_has_model(self, log.serial)
    rides = rides_of(self, item, log.period)
    @check_against_carriers(log, rides) catch fault { fail Refusal { line: log.line, fault } }
    check_against_readings(log, rides, spans) catch fault {
      covered.push(Refusal { line: log.line, fault })
      continue
    }

    prove every carrier: Carrier, moment: Moment {
      if log.period.has(moment) and carrier.carries(self, log.serial, moment) {
        item.first_seen > moment
          or (item.models.name_at(moment) is some(model)
            and has_ride(rides, carrier, model, moment))
      }
    }
  }

  if covered.min_by(refusal => refusal.line) is some(first) { fail first }
}

// The time that an aircraft's readings account for. There's none if it was acquired, and was read
// at just one moment.
data ReadSpan { from: Moment, until: Moment }

// Each runs from an aircraft's manufacture, or else its first reading, until its last reading.
fn Fleet.read_spans(self, readings: [Reading]) -> Map<Text, ReadSpan> {
  claim every serial: Text, moment: Moment {
    if @is_read_at(readings, serial, moment) {
      result.get(serial) is some(span) and span.from <= moment < span.until
    }
  }

  var spans = Map<Text, ReadSpan>()
  for done, reading in readings {
    invariant every each in readings[..done] {
      spans.get(each.serial) is some(span)
        and @items.get(each.serial) is some(item)
        and span.from <= (if item.has_manufacture_record { item.first_seen } else { each.at })
        and each.at <= span.until
    }

    aircraft = @item(reading.serial)
    from = if aircraft.has_manufacture_record { aircraft.first_seen } else { reading.at }
    edit span = spans.get_or_insert(reading.serial, ReadSpan { from, until: reading.at })
    span = ReadSpan { from: min(span.from, from), until: max(span.until, reading.at) }
  }

  spans
}

// Readings are compared only with their aircraft's own logs, so any other log could give a part
// fewer flights than they show.
fn check_against_readings(log: Usage, rides: [Ride], spans: Map<Text, ReadSpan>) fails Fault {
  claim if succeeds and log.total() > 0 {
    every carrier: Carrier, model: Text, moment: Moment {
      if has_ride(rides, carrier, model, moment) and spans.get(carrier.serial) is some(span) {
        not span.from <= moment < span.until
      }
    }
  }

  for ride in rides {
    span = spans.get(ride.carrier) else continue
    if max(span.from, ride.period.from) < min(span.until, ride.period.until) and not log.is_idle() {
      fail :covered_by_readings(log.serial, ride.carrier)
    }
  }
}

// An item's own log mustn't contradict the log of anything that held it at the time.
fn Fleet.check_against_carriers(self, log: Usage, rides: [Ride]) fails Fault {
  proved require @items.get(log.serial) is some(item)
    and are_rides_of(rides, self, item, log.period)
  claim if succeeds { @is_checked(log) }

  proof always_has_model(self, log.serial)
  for done, ride in rides {
    invariant every earlier in rides[..done] {
      every other in @logs_of(earlier.carrier) {
        if earlier.carrier != log.serial
            and other.period.from < earlier.period.until
            and earlier.period.from < other.period.until {
          log.total() == 0 and other.total() == 0
        }
      }
    }

    if ride.carrier == log.serial { continue }
    for other in @item(ride.carrier).logbook.during(ride.period) {
      if log.contradicts(other) { fail :overlapping_logs(log.serial, other.line) }
    }
  }
}

// The rest are terms for claims.

// Whether this happened to the item at that moment, going by its own fields.
pub spec fn Item.shows(self, at: Moment, action: Action) -> Bool {
  match action {
    :made(model) | :acquired(model) => at == @first_seen
      and @models.has_start(model, at)
      and @has_manufacture_record == (action is :made(_))
    :modified(model) => at != @first_seen and @models.has_start(model, at)
    :installed(assembly) => @assemblies.has_start(assembly, at)
    :removed(assembly) => @assemblies.has_end(assembly, at)
    :rated(rating) => @ratings.has_start(rating, at)
    :overhauled => @overhauls.has(at)
    :scrapped => @scrapped_at == at
  }
}

pub spec fn Fleet.shows(self, serial: Str, at: Moment, action: Action) -> Bool {
  @items.get(serial) is some(item) and item.shows(at, action)
}

pub spec fn Fleet.model_at(self, item: Item, moment: Moment) -> Model? {
  @models.get(try item.models.name_at(moment))
}

spec fn has_event(events: [Event], serial: Str, at: Moment, action: Action) -> Bool {
  any event in events {
    event.serial == serial and event.at == at and event.action == action
  }
}

pub spec fn Fleet.logs_of(self, serial: Str) -> [Usage] {
  item = @items.get(serial) else return []
  item.logbook.logs
}

pub spec fn Fleet.has_log(self, serial: Str, moment: Moment) -> Bool {
  any log in @logs_of(serial) { log.period.has(moment) }
}

pub spec fn Fleet.has_flight_log(self, serial: Str, moment: Moment) -> Bool {
  any log in @logs_of(serial) { log.period.has(moment) and log.total() > 0 }
}

pub spec fn Fleet.is_installed(self, serial: Str, moment: Moment) -> Bool {
  @items.get(serial) is some(item) and item.assemblies.name_at(moment) is not none
}

// Whether the item's own logs account for it then. An installed item goes wherever its assembly
// does, so it can't be idle on its own word.
pub spec fn Fleet.has_evidence(self, serial: Str, moment: Moment) -> Bool {
  @has_flight_log(serial, moment)
    or (@has_log(serial, moment) and not @is_installed(serial, moment))
}

// Whether an item's log only ever overlaps that of something around it when both are idle.
pub spec fn Fleet.logs_agree(self) -> Bool {
  every serial: Text {
    every log in @logs_of(serial) { @agrees_with_carriers(serial, log) }
  }
}

pub spec fn Fleet.agrees_with_carriers(self, serial: Str, log: Usage) -> Bool {
  every carrier: Carrier, moment: Moment {
    if log.period.has(moment)
        and carrier.serial != serial
        and carrier.carries(self, serial, moment) {
      every other in @logs_of(carrier.serial) {
        if other.period.has(moment) { log.total() == 0 and other.total() == 0 }
      }
    }
  }
}

// Whether the log gives its item no flights while the readings of an aircraft around it account for
// them.
spec fn Fleet.defers_to(self, readings: [Reading], log: Usage) -> Bool {
  every carrier: Carrier, moment: Moment {
    if log.period.has(moment)
        and carrier.serial != log.serial
        and carrier.carries(self, log.serial, moment)
        and @is_read_at(readings, carrier.serial, moment) {
      log.total() == 0
    }
  }
}

// Whether the aircraft's totals were read later, and it had been made by then, or else read.
spec fn Fleet.is_read_at(self, readings: [Reading], serial: Str, moment: Moment) -> Bool {
  has_begun = if @items.get(serial) is some(item) and item.has_manufacture_record {
    item.first_seen <= moment
  } else {
    any reading in readings { reading.serial == serial and reading.at <= moment }
  }

  has_begun and any reading in readings { reading.serial == serial and moment < reading.at }
}

// Whether every log with flights is filed under its serial, and nothing else is but idle logs.
spec fn Fleet.has_filed(self, logs: [Usage]) -> Bool {
  is_none_lost = every log in logs {
    log.total() == 0 or any kept in @logs_of(log.serial) { identical(kept, log) }
  }

  is_none_lost and every serial: Text {
    every kept in @logs_of(serial) {
      kept.serial == serial and any log in logs { kept.is_cut_from(log) }
    }
  }
}

// Whether each aircraft with readings has had its logs settled, and every other item is as it was.
spec fn Fleet.is_settled_from(self, written: Fleet, readings: [Reading]) -> Bool {
  every serial: Text {
    if any reading in readings { reading.serial == serial } {
      @has_settled(serial, written, readings)
    } else {
      identical(@items.get(serial), written.items.get(serial))
    }
  }
}

spec fn Fleet.has_settled(self, serial: Str, written: Fleet, readings: [Reading]) -> Bool {
  written.items.get(serial) is some(before)
    and before.kind == :aircraft
    and @items.get(serial) is some(after)
    and identical(after, Item { ..before, logbook: after.logbook })
    and are_settled(after.logbook.logs, before, readings)
}
