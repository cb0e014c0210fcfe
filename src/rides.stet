// Works out whose logs reach an item, by following it up through the assemblies that held it.

part proofs/rides

import ./fleet { Fleet, Item }
import ./period { Period }

// Which rating a carrier's flights count at. An aircraft's log can't speak for its engines, which
// may each be rated differently, so the nearest engine below the carrier decides.
pub type RatingSource = as_logged | engine(rating: Text) | unrated_engine

// A period in which an item was inside `carrier`, at any depth, or was the carrier itself. The
// item's model and the source of its rating are the same throughout.
pub data Ride { carrier: Text, period: Period, model: Text, rating: RatingSource }

// An item whose logs reach another, and how its flights count for that one.
pub data Carrier { serial: Text, rating: RatingSource }

// The item itself, and then each assembly around it at one moment.
pub fn carriers_at(fleet: Fleet, serial: Str, moment: Moment) -> List<Carrier> {
  claim every carrier: Carrier {
    result.has(carrier) == carrier.carries(fleet, serial, moment)
  }

  var carriers = List<Carrier>(), carrier = Carrier { serial, rating: :as_logged }
  loop {
    invariant carrier_above(fleet, serial, moment, carriers.size) == carrier
    invariant every levels, lower in carriers {
      carrier_above(fleet, serial, moment, levels) == lower
    }

    carriers.push(carrier)
    item = fleet.item(carrier.serial)
    carrier.serial = item.assemblies.at(moment) else break
    if item.kind == :engine and carrier.rating == :as_logged {
      carrier.rating = if item.ratings.at(moment) is some(rating) {
        :engine(rating)
      } else {
        :unrated_engine
      }
    }
  }

  proof nothing_is_above(fleet, serial, moment, carriers.size)
  prove every levels, each in carriers { each.carries(fleet, serial, moment) } by {
    carries_at(fleet, serial, moment, Levels { count: levels })
  }

  carriers
}

// All of an item's rides within a period, each as long as it can be.
pub fn rides_of(fleet: Fleet, item: Item, within: Period) -> List<Ride> {
  claim every carrier: Carrier, model: Text, moment: Moment {
    has_ride(result, carrier, model, moment)
      == (within.has(moment)
        and item.models.name_at(moment) == model
        and carrier.carries(fleet, item.serial, moment))
  }

  claim are_apart(result)

  proof carries_itself(fleet, item.serial)
  var rides = List<Ride>()
  var pending = item.models.during(within).map(((model, period)) => {
    Ride { carrier: item.serial, period, model, rating: :as_logged }
  })

  // This ends because nothing is inside itself at any moment, and a ride's period never grows.
  while pending.pop() is some(ride) {
    invariant are_real(rides + pending, fleet, item, within)
    invariant start_from(rides + pending, item, within)
    invariant lead_to(rides, rides + pending, fleet)

    proof holders_carry(fleet, item.serial)
    pending.append(rides_above(fleet, ride))
    rides.push(ride)
  }

  proof none_is_missed(rides, fleet, item, within)
  joined(rides)
}

// The rides in whatever held this ride's carrier.
fn rides_above(fleet: Fleet, ride: Ride) -> List<Ride> {
  claim every holder: Carrier, model: Text, moment: Moment {
    has_ride(result, holder, model, moment)
      == (ride.period.has(moment)
        and ride.model == model
        and Carrier { serial: ride.carrier, rating: ride.rating }.holder(fleet, moment) == holder)
  }

  carrier = fleet.item(ride.carrier)
  ratings_above(carrier, ride).flat_map(((rating, rated_period)) => {
    carrier.assemblies.during(rated_period).map(((assembly, period)) => {
      Ride { carrier: assembly, period, model: ride.model, rating }
    })
  })
}

// How flights count when they're passed down from above this ride's carrier.
fn ratings_above(carrier: Item, ride: Ride) -> List<(RatingSource, Period)> {
  claim every rating: RatingSource, moment: Moment {
    (any (source, period) in result { source == rating and period.has(moment) })
      == (ride.period.has(moment) and rating == passed_down(carrier, ride.rating, moment))
  }

  if carrier.kind != :engine or ride.rating != :as_logged { return [(ride.rating, ride.period)] }

  rated = carrier.ratings.during(ride.period)
  unrated = ride.period.uncovered_by(rated.map(((_, period)) => period))
  rated.map(((rating, period)) => (RatingSource.engine(rating), period))
    + unrated.map(period => (RatingSource.unrated_engine, period))
}

// A change that makes no difference to how a carrier's flights count doesn't split its log.
fn joined(rides: [Ride]) -> List<Ride> {
  claim every carrier: Carrier, model: Text, moment: Moment {
    has_ride(result, carrier, model, moment) == has_ride(rides, carrier, model, moment)
  }

  claim are_apart(result)

  in_order = rides.sorted_by(ride => (ride.carrier[..], ride.period.from))
  var whole = List<Ride>()
  for done, ride in in_order {
    invariant every carrier: Carrier, model: Text, moment: Moment {
      has_ride(whole, carrier, model, moment) == has_ride(in_order[..done], carrier, model, moment)
    }

    invariant whole.last()?.carrier == in_order[..done].last()?.carrier
    invariant every each in whole { done > 0 and each.carrier <= in_order[done - 1].carrier }

    if whole.last() is some(last)
        and last.carrier == ride.carrier
        and ride.period.from < last.period.until {
      panic("an item is only in a carrier one way at a time, or its flights would count twice")
    }

    if edit whole.last() is some(last) and ride.continues(last) {
      last.period = Period { from: last.period.from, until: ride.period.until }
    } else {
      whole.push(ride)
    }
  }

  whole
}

fn Ride.continues(self, earlier: Ride) -> Bool {
  @period.from == earlier.period.until
    and @carrier == earlier.carrier
    and @model == earlier.model
    and @rating == earlier.rating
}

// The rest are terms for claims.

// The rule for one moment, which the claims above hold the code to. It gives the next carrier up.
pub spec fn Carrier.holder(self, fleet: Fleet, moment: Moment) -> Carrier? {
  item = try fleet.items.get(@serial)
  Carrier {
    serial: try item.assemblies.name_at(moment),
    rating: passed_down(item, @rating, moment),
  }
}

// The first engine on the way up decides, even if that's the life-limited item itself.
pub spec fn passed_down(item: Item, below: RatingSource, moment: Moment) -> RatingSource {
  match (below, item.kind, item.ratings.name_at(moment)) {
    (:as_logged, :engine, some(rating)) => :engine(rating)
    (:as_logged, :engine, none) => :unrated_engine
    else => below
  }
}

pub spec fn carrier_above(fleet: Fleet, serial: Str, moment: Moment, levels: Int) -> Carrier? {
  if levels <= 0 { return Carrier { serial, rating: :as_logged } }
  (try carrier_above(fleet, serial, moment, levels - 1)).holder(fleet, moment)
}

pub spec data Levels { count: Int }

// Whether the item with this serial was the carrier then, or was inside it at any depth.
pub spec fn Carrier.carries(self, fleet: Fleet, serial: Str, moment: Moment) -> Bool {
  any levels: Levels { carrier_above(fleet, serial, moment, levels.count) == self }
}

pub spec fn is_within(fleet: Fleet, inner: Str, outer: Str, moment: Moment) -> Bool {
  any carrier: Carrier {
    carrier.serial == outer and carrier.carries(fleet, inner, moment)
  }
}

pub spec fn Ride.has(self, carrier: Carrier, model: Str, moment: Moment) -> Bool {
  @period.has(moment)
    and @carrier == carrier.serial
    and @rating == carrier.rating
    and @model == model
}

pub spec fn has_ride(rides: [Ride], carrier: Carrier, model: Str, moment: Moment) -> Bool {
  any ride in rides { ride.has(carrier, model, moment) }
}

// Whether no two rides in the same carrier overlap.
pub spec fn are_apart(rides: [Ride]) -> Bool {
  every later in 0..rides.size {
    every earlier in 0..later {
      if rides[earlier].carrier == rides[later].carrier {
        rides[earlier].period.until <= rides[later].period.from
      }
    }
  }
}

pub spec fn are_rides_of(rides: [Ride], fleet: Fleet, item: Item, within: Period) -> Bool {
  are_apart(rides) and every carrier: Carrier, model: Text, moment: Moment {
    has_ride(rides, carrier, model, moment)
      == (within.has(moment)
        and item.models.name_at(moment) == model
        and carrier.carries(fleet, item.serial, moment))
  }
}
