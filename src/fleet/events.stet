// Replays the events into each item's timelines, and refuses one that's impossible by then.

part of fleet

fn Fleet.replay(edit self, events: [Event]) fails Refusal {
  proved require @items.is_empty()
  claim @has_no_logs()
  claim if succeeds {
    every serial: Text, at: Moment, action: Action {
      @shows(serial, at, action) == has_event(events, serial, at, action)
    }
  }

  for event in events {
    @apply(event) catch fault { fail Refusal { line: event.line, fault } }
  }
}

// The order of events at the same moment, which lets a part be swapped on one date.
table turn(action: Action) -> Int {
  :made(_) or :acquired(_)                 => 0
  :removed(_)                              => 1
  :modified(_) or :rated(_) or :overhauled => 2
  :installed(_)                            => 3
  :scrapped                                => 4
}

// Reads an item's events back from its timelines, in the order in which they take effect. They stop
// at `as_of`, or earlier at its scrapping.
internal fn Item.events_until(self, as_of: Moment) -> List<(Moment, Action)> {
  model = @models.stays[0].name
  origin: Action = if @has_manufacture_record { :made(model) } else { :acquired(model) }
  var events: List<(Moment, Action)> = [(@first_seen, origin)]
  for stay in @assemblies.stays {
    events.push((stay.from, :installed(stay.name)))
    if stay.until is some(until) { events.push((until, :removed(stay.name))) }
  }

  // These three share a turn, so at one moment they stay in this order.
  for stay in @models.stays[1..] { events.push((stay.from, :modified(stay.name))) }
  for stay in @ratings.stays { events.push((stay.from, :rated(stay.name))) }
  for at in @overhauls { events.push((at, :overhauled)) }

  if @scrapped_at is some(at) { events.push((at, :scrapped)) }
  last = min(as_of, @scrapped_at else as_of)
  events.retain(((at, _)) => at <= last)
  events.sort_by(((at, action)) => (at, turn(action)))
  events
}

fn Fleet.apply(edit self, event: Event) fails Fault {
  claim if (old self).has_no_logs() { @has_no_logs() }
  claim if succeeds {
    every serial: Text, at: Moment, action: Action {
      @shows(serial, at, action)
        == ((old self).shows(serial, at, action) or has_event([event], serial, at, action))
    }
  }

  match event.action {
    :made(model) | :acquired(model) => @add(event.serial, model, event.at, event.action is :made(_))
    :installed(assembly) => @install(event.serial, assembly, event.at)
    :removed(assembly) => @remove(event.serial, assembly, event.at)
    :modified(model) => @modify(event.serial, model, event.at)
    :rated(rating) => @rate(event.serial, rating, event.at)
    :overhauled => @overhaul(event.serial, event.at)
    :scrapped => @scrap(event.serial, event.at)
  }
}

fn Fleet.add(edit self, serial: Str, model_name: Str, at: Moment, is_made: Bool) fails Fault {
  // Making a part again would give it a new life.
  claim if (old @items).has(serial) { fails }

  if @items.has(serial) { fail :repeated_serial(serial) }
  model = @models.get(model_name) else fail :unknown_model(model_name)
  var item = Item { serial, kind: model.kind, first_seen: at, has_manufacture_record: is_made }
  if not item.models.begin(model_name, at) { panic("a new timeline is empty") }
  @items[serial] = item
}

fn Fleet.install(edit self, serial: Str, assembly: Str, at: Moment) fails Fault {
  holder = @items.get(assembly) else fail :unknown_serial(assembly)
  if holder.kind == :part { fail :holds_nothing(assembly) }
  if @is_now_within(assembly, serial) { fail :inside_itself(serial) }

  edit item = @items.get(serial) else fail :unknown_serial(serial)
  if item.kind == :aircraft { fail :installed_aircraft(serial) }
  if item.assemblies.current() is some(other) { fail :already_installed(serial, other) }
  if not item.assemblies.begin(assembly, at) { panic("events are applied in order of time") }
}

fn Fleet.is_now_within(self, inner: Str, outer: Str) -> Bool {
  var serial = inner
  while serial != outer {
    serial = @item(serial).assemblies.current() else return false
  }

  true
}

fn Fleet.remove(edit self, serial: Str, assembly: Str, at: Moment) fails Fault {
  edit item = @items.get(serial) else fail :unknown_serial(serial)
  if item.assemblies.current() != assembly { fail :not_installed(serial, assembly) }
  if not item.assemblies.end(at) {
    panic("removals come before installations at the same moment")
  }
}

fn Fleet.modify(edit self, serial: Str, model_name: Str, at: Moment) fails Fault {
  model = @models.get(model_name) else fail :unknown_model(model_name)
  edit item = @items.get(serial) else fail :unknown_serial(serial)
  if item.scrapped_at is not none { fail :already_scrapped(serial) }
  before = @models[item.models.current() else panic("an item always has a model")]

  // A part that lost its limits would drop out of every report, however much life it had used.
  if model.kind != before.kind or model.is_life_limited() != before.is_life_limited() {
    fail :unlike_model(serial, model_name)
  }

  if not item.models.switch_to(model_name, at) { fail :two_changes_at_once(serial) }
}

fn Fleet.rate(edit self, serial: Str, rating: Str, at: Moment) fails Fault {
  edit item = @items.get(serial) else fail :unknown_serial(serial)
  if item.kind != :engine { fail :not_an_engine(serial) }
  if not item.ratings.switch_to(rating, at) { fail :two_changes_at_once(serial) }
}

fn Fleet.overhaul(edit self, serial: Str, at: Moment) fails Fault {
  // An overhaul is noted, and changes nothing else about any item.
  claim every other: Text {
    match (old @items).get(other) {
      some(before) => @items.get(other) is some(after)
        and identical(after, Item { ..before, overhauls: after.overhauls })
      none => not @items.has(other)
    }
  }

  edit item = @items.get(serial) else fail :unknown_serial(serial)
  if item.scrapped_at is not none { fail :already_scrapped(serial) }
  item.overhauls.push(at)
}

fn Fleet.scrap(edit self, serial: Str, at: Moment) fails Fault {
  // Any part can be scrapped, once, whatever its life and its gaps.
  claim succeeds
    == ((old @items).get(serial) is some(before)
      and before.kind == :part
      and before.scrapped_at is none)

  // A scrapping is noted, and changes nothing else about any item.
  claim every other: Text {
    match (old @items).get(other) {
      some(before) => @items.get(other) is some(after)
        and identical(after, Item { ..before, scrapped_at: after.scrapped_at })
      none => not @items.has(other)
    }
  }

  edit item = @items.get(serial) else fail :unknown_serial(serial)
  if item.kind != :part { fail :not_a_part(serial) }
  if item.scrapped_at is not none { fail :already_scrapped(serial) }
  item.scrapped_at = at
}

// The rest are terms for claims.

// Whether this happened to the item at that moment, going by its own fields.
pub spec fn Item.shows(self, at: Moment, action: Action) -> Bool {
  match action {
    :made(model) | :acquired(model) => at == @first_seen
      and @models.has_start(model, at)
      and @has_manufacture_record == (action is :made(_))
    :modified(model) => at != @first_seen and @models.has_start(model, at)
    :installed(assembly) => @assemblies.has_start(assembly, at)
    :removed(assembly) => @assemblies.has_end(assembly, at)
    :rated(rating) => @ratings.has_start(rating, at)
    :overhauled => @overhauls.has(at)
    :scrapped => @scrapped_at == at
  }
}

pub spec fn Fleet.shows(self, serial: Str, at: Moment, action: Action) -> Bool {
  @items.get(serial) is some(item) and item.shows(at, action)
}

spec fn has_event(events: [Event], serial: Str, at: Moment, action: Action) -> Bool {
  any event in events {
    event.serial == serial and event.at == at and event.action == action
  }
}
