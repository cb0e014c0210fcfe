// What the proofs in fleet.stet need along the way.

part of fleet

pub proof fn always_has_model(fleet: Fleet, serial: Str) {
  claim every moment: Moment {
    if fleet.items.get(serial) is some(item) {
      (fleet.model_at(item, moment) is not none) == (item.first_seen <= moment)
    }
  } by {
    if fleet.items.get(serial) is some(item) and item.first_seen <= moment {
      unbroken_has_name(item.models, moment)
    }
  }
}

proof fn nothing_carries_an_aircraft(fleet: Fleet, serial: Str) {
  claim every carrier: Carrier, moment: Moment {
    if fleet.items.get(serial)?.kind == :aircraft and carrier.carries(fleet, serial, moment) {
      carrier.serial == serial
    }
  } by {
    if fleet.items.get(serial)?.kind == :aircraft { nothing_is_above(fleet, serial, moment, 1) }
  }
}

spec fn Fleet.has_no_logs(self) -> Bool {
  every _, item in @items { item.logbook.logs.is_empty() }
}

spec fn Fleet.is_checked(self, log: Usage) -> Bool {
  every kept in @logs_of(log.serial) {
    if kept.is_cut_from(log) { @agrees_with_carriers(log.serial, kept) }
  }
}

spec fn Fleet.has_same_events_as(self, other: Fleet) -> Bool {
  every serial: Text, at: Moment, action: Action {
    @shows(serial, at, action) == other.shows(serial, at, action)
  }
}
