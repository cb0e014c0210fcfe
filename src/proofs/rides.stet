// Why `rides_of` and `carriers_at` find every carrier, and nothing else.

part of rides

spec fn are_real(rides: [Ride], fleet: Fleet, item: Item, within: Period) -> Bool {
  every carrier: Carrier, model: Text, moment: Moment {
    if has_ride(rides, carrier, model, moment) {
      within.has(moment)
        and item.models.name_at(moment) == model
        and carrier.carries(fleet, item.serial, moment)
    }
  }
}

// Whether they include the item's rides in itself.
spec fn start_from(rides: [Ride], item: Item, within: Period) -> Bool {
  every moment: Moment {
    if within.has(moment) and item.models.name_at(moment) is some(model) {
      has_ride(rides, Carrier { serial: item.serial, rating: :as_logged }, model, moment)
    }
  }
}

// Whether `found` has the next ride up from each of `followed`.
spec fn lead_to(followed: [Ride], found: [Ride], fleet: Fleet) -> Bool {
  every carrier: Carrier, model: Text, moment: Moment {
    if has_ride(followed, carrier, model, moment)
        and carrier.holder(fleet, moment) is some(holder) {
      has_ride(found, holder, model, moment)
    }
  }
}

proof fn none_is_missed(rides: [Ride], fleet: Fleet, item: Item, within: Period) {
  require start_from(rides, item, within), lead_to(rides, rides, fleet)

  claim every levels: Levels, moment: Moment {
    is_found(rides, fleet, item, within, moment, levels.count)
  } by {
    level_is_found(rides, fleet, item, within, moment, levels.count)
  }
}

spec fn is_found(
  rides: [Ride],
  fleet: Fleet,
  item: Item,
  within: Period,
  moment: Moment,
  levels: Int,
) -> Bool {
  if within.has(moment)
      and item.models.name_at(moment) is some(model)
      and carrier_above(fleet, item.serial, moment, levels) is some(carrier) {
    has_ride(rides, carrier, model, moment)
  } else {
    true
  }
}

proof fn level_is_found(
  rides: [Ride],
  fleet: Fleet,
  item: Item,
  within: Period,
  moment: Moment,
  levels: Int,
) {
  require start_from(rides, item, within), lead_to(rides, rides, fleet)

  claim is_found(rides, fleet, item, within, moment, levels)

  if levels > 0 {
    level_is_found(rides, fleet, item, within, moment, levels - 1)
  }
}

pub proof fn carries_itself(fleet: Fleet, serial: Str) {
  claim every moment: Moment {
    Carrier { serial, rating: :as_logged }.carries(fleet, serial, moment)
  }
}

pub proof fn holders_carry(fleet: Fleet, serial: Str) {
  claim every carrier: Carrier, moment: Moment {
    if carrier.carries(fleet, serial, moment) and carrier.holder(fleet, moment) is some(holder) {
      holder.carries(fleet, serial, moment)
    }
  } by {
    prove every levels: Levels {
      if carrier_above(fleet, serial, moment, levels.count) == carrier
          and carrier.holder(fleet, moment) is some(holder) {
        holder.carries(fleet, serial, moment)
      }
    } by {
      carries_at(fleet, serial, moment, Levels { count: max(levels.count, 0) + 1 })
    }
  }
}

proof fn carries_at(fleet: Fleet, serial: Str, moment: Moment, levels: Levels) {
  claim if carrier_above(fleet, serial, moment, levels.count) is some(carrier) {
    carrier.carries(fleet, serial, moment)
  }
}

pub proof fn nothing_is_above(fleet: Fleet, serial: Str, moment: Moment, top: Int) {
  require carrier_above(fleet, serial, moment, top) is none

  claim every levels: Levels {
    if levels.count >= top { carrier_above(fleet, serial, moment, levels.count) is none }
  }
}

// Of two carriers of one item, one carries the other.
pub proof fn carriers_nest(
  fleet: Fleet,
  serial: Str,
  moment: Moment,
  one: Carrier,
  other: Carrier,
) {
  require one.carries(fleet, serial, moment), other.carries(fleet, serial, moment)

  claim is_within(fleet, one.serial, other.serial, moment)
    or is_within(fleet, other.serial, one.serial, moment)

  prove every first: Levels, second: Levels {
    if carrier_above(fleet, serial, moment, first.count) == one
        and carrier_above(fleet, serial, moment, second.count) == other {
      is_within(fleet, one.serial, other.serial, moment)
        or is_within(fleet, other.serial, one.serial, moment)
    }
  } by {
    higher_carries_lower(fleet, serial, moment, first.count, second.count)
    higher_carries_lower(fleet, serial, moment, second.count, first.count)
  }
}

// Of an item's carriers, only one is installed in nothing.
pub proof fn only_one_is_outermost(
  fleet: Fleet,
  serial: Str,
  moment: Moment,
  one: Carrier,
  other: Carrier,
) {
  claim if one.carries(fleet, serial, moment)
      and other.carries(fleet, serial, moment)
      and not fleet.is_installed(one.serial, moment)
      and not fleet.is_installed(other.serial, moment) {
    one.serial == other.serial
  } by {
    carriers_nest(fleet, serial, moment, one, other)
    nothing_is_above(fleet, one.serial, moment, 1)
    nothing_is_above(fleet, other.serial, moment, 1)
  }
}

proof fn higher_carries_lower(fleet: Fleet, serial: Str, moment: Moment, low: Int, high: Int) {
  decreases max(high - low, 0)
  claim if low <= high
      and carrier_above(fleet, serial, moment, low) is some(lower)
      and carrier_above(fleet, serial, moment, high) is some(higher) {
    is_within(fleet, lower.serial, higher.serial, moment)
  }

  if carrier_above(fleet, serial, moment, low) is some(lower) {
    carries_itself(fleet, lower.serial)
    holders_carry(fleet, lower.serial)
    if low < high { higher_carries_lower(fleet, serial, moment, low, high - 1) }
  }
}
