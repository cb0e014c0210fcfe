// A fleet has a timeline and a logbook for each serial number. `Fleet.new` builds one from records,
// by the steps in fleet/, and refuses those that contradict each other. Records that are only
// missing aren't refused, and show up later as gaps.

part fleet/events, fleet/logs, fleet/readings, fleet/clashes, proofs/fleet

import ./account { are_in_order }
import ./estimate { Contradiction }
import ./logbook { Logbook }
import ./period { Period }
import ./ratings { first_unknown_rating, known_ratings }
import ./readings { can_stand_for, split_and_fill }
import ./records { Action, Event, Fault, Kind, Model, Reading, Records, Refusal, Usage }
import ./rides { Carrier, Ride, are_rides_of, has_ride, nothing_is_above, rides_of }
import ./timeline { Timeline, unbroken_has_name }

// Anything with a serial number, from an aircraft down to a part.
pub data Item {
  serial: Text,
  kind: Kind,
  first_seen: Moment,
  has_manufacture_record: Bool,
  models: Timeline = Timeline.new(),
  assemblies: Timeline = Timeline.new(),
  ratings: Timeline = Timeline.new(),
  overhauls: List<Moment> = [],
  logbook: Logbook = Logbook.new(),
  scrapped_at: Moment? = none,
}

// A scrapping counts from its own moment on.
pub fn Item.is_scrapped_by(self, moment: Moment) -> Bool {
  @scrapped_at is some(at) and at <= moment
}

// As much of a period as comes before any scrapping.
internal fn Item.before_scrapping(self, period: Period) -> Period? {
  claim every moment: Moment {
    (result is some(cut) and cut.has(moment))
      == (period.has(moment) and not @is_scrapped_by(moment))
  }

  Period.between(period.from, min(period.until, @scrapped_at else period.until))
}

pub type Fleet {
  models: Map<Text, Model> = Map(),
  pub readonly items: Map<Text, Item> = Map(),
  pub readonly known_ratings: Frozen<Set<Text>>,
}
  claim every serial, item in @items { item.serial == serial }

  // An item has a model from when it was first seen, and an engine never loses its rating.
  claim every _, item in @items {
    item.models.stays.first()?.from == item.first_seen
      and item.models.is_unbroken()
      and item.ratings.is_unbroken()
  }

  // No modification changes an item's kind, or whether it's life-limited.
  claim every _, item in @items {
    every stay in item.models.stays {
      @models.get(stay.name) is some(model)
        and @models.get(item.models.stays[0].name) is some(original)
        and model.kind == item.kind
        and model.limits.is_empty() == original.limits.is_empty()
    }
  }

  claim every _, item in @items {
    every log in item.logbook.logs { item.first_seen <= log.period.from }
  }

  claim every _, item in @items { item.kind != :aircraft or item.assemblies.stays.is_empty() }

  // Only a part is scrapped, and a part always has limits.
  claim every _, item in @items { item.kind == :part or item.scrapped_at is none }
  claim every _, model in @models { model.kind != :part or not model.limits.is_empty() }

pub fn Fleet.new(records: Records) -> Fleet fails Refusal {
  // The fleet has every event in the records, and no other.
  claim if succeeds {
    every serial: Text, at: Moment, action: Action {
      result.shows(serial, at, action) == has_event(records.events, serial, at, action)
    }
  }

  // It has the logs in the records, which are changed only by an aircraft's own readings.
  claim if succeeds {
    any written: Fleet {
      written.has_filed(records.logs) and result.has_applied(written, records.readings)
    }
  }

  claim if succeeds { result.logs_agree() }
  claim if succeeds {
    every log in records.logs { result.defers_to(records.readings, log) }
  }

  claim if succeeds {
    every model in records.models { identical(result.models.get(model.name), model) }
  }

  // No flight is logged, read or counted at an unknown rating.
  claim if succeeds {
    every rating: Text { records.knows(rating) or not records.mentions(rating) }
  }

  claim if succeeds {
    every rating: Text { result.known_ratings.has(rating) == records.knows(rating) }
  }

  // Refusals come in the order of these steps, which NOTES.md gives too.
  var fleet = Fleet { known_ratings: Frozen.of(known_ratings(records)) }, flights = 0
  fleet.declare_all(records.models)
  fleet.replay(records.events.sorted_by(each => (each.at, turn(each.action))))
  refuse_too_many_flights(records.logs, edit flights)
  fleet.file_all(records.logs.sorted_by(each => each.period.from))
  spec as_written = fleet

  readings = records.readings.sorted_by(each => (each.at, each.line))
  fleet.check_subjects(readings)
  impossible_reading = fleet.apply_readings(readings)

  // These steps need logs that have been split and filled, so an impossible reading skips them.
  if impossible_reading is none {
    prove fleet.has_applied(as_written, records.readings)
    if not readings.is_empty() {
      refuse_too_many_flights(fleet.worked_out_logs(), edit flights)
    }

    clashes = fleet.find_clashes(records.logs, records.readings)
    if clashes.with_a_log is some(refusal) { fail refusal }
    if clashes.with_readings is some(refusal) { fail refusal }
  }

  // A misspelled rating comes before a wrong total, which it may have caused.
  if first_unknown_rating(records, fleet.known_ratings) is some(refusal) { fail refusal }
  if impossible_reading is some(refusal) { fail refusal }

  prove every serial: Text {
    every log in fleet.logs_of(serial) { fleet.agrees_with_carriers(serial, log) }
  } by {
    nothing_carries_an_aircraft(fleet, serial)
  }

  fleet
}

fn Fleet.declare_all(edit self, models: [Model]) fails Refusal {
  proved require @items.is_empty()
  claim @items.is_empty()
  claim if succeeds {
    every model in models { identical(@models.get(model.name), model) }
  }

  for model in models {
    @declare(model) catch fault { fail Refusal { line: model.line, fault } }
  }
}

fn Fleet.declare(edit self, model: Model) fails Fault {
  if @models.has(model.name) { fail :repeated_model(model.name) }
  if model.kind == :part and not model.is_life_limited() { fail :no_limits(model.name) }
  @models[model.name] = model
}

// For a serial that the fleet itself gave out.
internal fn Fleet.item(self, serial: Str) -> read Item {
  @items.get(serial) else panic("a fleet only stores serials that it knows")
}

// For a name from an item's timeline.
internal fn Fleet.model(self, name: Str) -> read Model {
  @models.get(name) else panic("a fleet only stores models that it knows")
}

// The rest are terms for claims.

pub spec fn Fleet.model_at(self, item: Item, moment: Moment) -> Model? {
  @models.get(try item.models.name_at(moment))
}

pub spec fn Fleet.logs_of(self, serial: Str) -> [Usage] {
  item = @items.get(serial) else return []
  item.logbook.logs
}

pub spec fn Fleet.has_log(self, serial: Str, moment: Moment) -> Bool {
  any log in @logs_of(serial) { log.period.has(moment) }
}

pub spec fn Fleet.has_flight_log(self, serial: Str, moment: Moment) -> Bool {
  any log in @logs_of(serial) { log.period.has(moment) and log.total() > 0 }
}

pub spec fn Fleet.is_installed(self, serial: Str, moment: Moment) -> Bool {
  @items.get(serial) is some(item) and item.assemblies.name_at(moment) is not none
}

// Whether the item's own logs account for it then. An installed item goes wherever its assembly
// does, so it can't be idle on its own word.
pub spec fn Fleet.has_evidence(self, serial: Str, moment: Moment) -> Bool {
  @has_flight_log(serial, moment)
    or (@has_log(serial, moment) and not @is_installed(serial, moment))
}
