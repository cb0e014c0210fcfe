// Why the stretches and gaps that `History.trace` builds are true to the logs.

part of history

// Whether the part had this model throughout the ride, and was in its carrier at this rating alone.
spec fn is_exact(ride: Ride, fleet: Fleet, part: Item) -> Bool {
  every moment: Moment, rating: RatingSource {
    if ride.period.has(moment) {
      part.models.name_at(moment) == ride.model
        and Carrier { serial: ride.carrier, rating }.carries(fleet, part.serial, moment)
          == (rating == ride.rating)
    }
  }
}

proof fn rides_are_exact(fleet: Fleet, part: Item, within: Period, rides: [Ride]) {
  require are_rides_of(rides, fleet, part, within)

  claim every ride in rides { is_exact(ride, fleet, part) } by {
    prove every moment: Moment, rating: RatingSource {
      if ride.period.has(moment) {
        has_ride(rides, Carrier { serial: ride.carrier, rating }, ride.model, moment)
            == (rating == ride.rating)
          and has_ride(
            rides,
            Carrier { serial: ride.carrier, rating: ride.rating },
            ride.model,
            moment,
          )
      }
    }
  }
}

// Whether these charges are the whole log, at the ride's rating.
spec fn are_charged(charges: [Charge], log: Usage, ride: Ride) -> Bool {
  is_countable = ride.rating != :unrated_engine
    and ride.period.from <= log.period.from
    and log.period.until <= ride.period.until

  (log.total() == 0 or is_countable) and every rating: Text {
    flights_at(charges, rating) == counted_at(SpecMap.of(log.flights), ride.rating, rating)
  }
}

spec fn suits_engine(log: Usage, ride: Ride, model: Model) -> Bool {
  every logged, flights in log.flights {
    if flights > 0 and ride.rating is :engine(counted) { model.allows_no_more(counted, logged) }
  }
}

spec fn counted_at(flights: SpecMap<Text, Flights>, source: RatingSource, rating: Str) -> Int {
  if source == :as_logged {
    flights.get(rating) else 0
  } else if source == :engine(rating) {
    flights.entry_list().sum(entry => entry.value)
  } else {
    0
  }
}

spec fn stretch_of(ride: Ride, period: Period, charges: List<Charge>) -> Stretch {
  Stretch { period, carrier: ride.carrier, model: ride.model, charges }
}

proof fn idle_log_is_true(fleet: Fleet, part: Item, ride: Ride, log: Usage, period: Period) {
  require is_exact(ride, fleet, part), log.total() == 0
  require any each in fleet.logs_of(ride.carrier) { identical(each, log) }
  require every moment: Moment {
    if period.has(moment) {
      log.period.has(moment)
        and ride.period.has(moment)
        and not fleet.is_installed(ride.carrier, moment)
    }
  }

  claim stretch_of(ride, period, []).is_true_to(fleet, part)
}

proof fn flight_log_is_true(fleet: Fleet, part: Item, ride: Ride, log: Usage, stretch: Stretch) {
  require is_exact(ride, fleet, part), log.total() > 0
  require any each in fleet.logs_of(ride.carrier) { identical(each, log) }
  require stretch.carrier == ride.carrier, stretch.model == ride.model
  require stretch.period.from == max(log.period.from, ride.period.from)
  require stretch.period.until == min(log.period.until, ride.period.until)
  require are_charged(stretch.charges, log, ride)
  require fleet.model_at(part, stretch.period.from) is some(model)
    and suits_engine(log, ride, model)
  require every charge in stretch.charges {
    fleet.model_at(part, stretch.period.from) is some(model)
      and model.limits.get(charge.rating) == charge.limit
  }

  claim stretch.is_true_to(fleet, part)
}

proof fn two_are_true(fleet: Fleet, part: Item, first: Stretch, second: Stretch, both: Stretch) {
  require first.is_true_to(fleet, part), second.is_true_to(fleet, part)
  require first.carrier == second.carrier, both.carrier == first.carrier
  require first.model == second.model, both.model == first.model
  require first.period.until == second.period.from
  require both.period.from == first.period.from, both.period.until == second.period.until
  require every rating: Text {
    flights_at(both.charges, rating)
      == flights_at(first.charges, rating) + flights_at(second.charges, rating)
  }

  require every charge in both.charges {
    any given in first.charges + second.charges {
      given.rating == charge.rating and given.limit == charge.limit
    }
  }

  claim both.is_true_to(fleet, part)
}

spec fn is_logged(ride: Ride, fleet: Fleet, part: Item, moment: Moment) -> Bool {
  ride.period.has(moment)
    and fleet.has_evidence(ride.carrier, moment)
    and (not part.is_scrapped_by(moment) or fleet.has_flight_log(ride.carrier, moment))
}

spec fn is_flown(gap: Gap, fleet: Fleet, part: Item) -> Bool {
  every moment: Moment {
    if gap.period.has(moment) { has_flights(fleet, part.serial, moment) }
  }
}

// Where one carrier's log has flights, no other carrier of the same item has a log.
proof fn only_one_logs(fleet: Fleet, serial: Str, moment: Moment, one: Carrier, other: Carrier) {
  claim if fleet.logs_agree()
      and one.carries(fleet, serial, moment)
      and fleet.has_flight_log(one.serial, moment)
      and other.carries(fleet, serial, moment)
      and fleet.has_log(other.serial, moment) {
    one.serial == other.serial
  }

  if one.carries(fleet, serial, moment) and other.carries(fleet, serial, moment) {
    carriers_nest(fleet, serial, moment, one, other)
  }
}

proof fn few_are_logged(fleet: Fleet, part: Item, within: Period, rides: [Ride]) {
  require are_rides_of(rides, fleet, part, within)

  claim every moment: Moment {
    if not within.has(moment) {
      rides.count(ride => is_logged(ride, fleet, part, moment)) == 0
    }
  } by {
    prove every ride in rides {
      if ride.period.has(moment) {
        has_ride(rides, Carrier { serial: ride.carrier, rating: ride.rating }, ride.model, moment)
      }
    }
  }

  claim every moment: Moment {
    if fleet.logs_agree() {
      rides.count(ride => is_logged(ride, fleet, part, moment)) <= 1
    }
  } by {
    prove every one in rides {
      every other in rides {
        if is_logged(one, fleet, part, moment) and is_logged(other, fleet, part, moment) {
          one.carrier == other.carrier
        }
      }
    } by {
      spec first = Carrier { serial: one.carrier, rating: one.rating }
      spec second = Carrier { serial: other.carrier, rating: other.rating }
      prove has_ride(rides, first, one.model, moment)
      prove has_ride(rides, second, other.model, moment)
      only_one_logs(fleet, part.serial, moment, first, second)
      only_one_logs(fleet, part.serial, moment, second, first)
      only_one_is_outermost(fleet, part.serial, moment, first, second)
    }
  }
}

// Once a part is scrapped, it has a log just when one with flights reaches it.
proof fn only_flights_are_logged(fleet: Fleet, part: Item, within: Period, rides: [Ride]) {
  require are_rides_of(rides, fleet, part, within)
  require every moment: Moment {
    if within.has(moment) { part.models.name_at(moment) is not none }
  }

  claim every moment: Moment {
    if within.has(moment) and part.is_scrapped_by(moment) {
      (rides.count(ride => is_logged(ride, fleet, part, moment)) > 0)
        == has_flights(fleet, part.serial, moment)
    }
  } by {
    prove every ride in rides {
      if is_logged(ride, fleet, part, moment) and part.is_scrapped_by(moment) {
        has_flights(fleet, part.serial, moment)
      }
    } by {
      prove has_ride(
        rides,
        Carrier { serial: ride.carrier, rating: ride.rating },
        ride.model,
        moment,
      )
    }

    prove every carrier: Carrier {
      if within.has(moment)
          and carrier.carries(fleet, part.serial, moment)
          and fleet.has_flight_log(carrier.serial, moment) {
        any ride in rides { is_logged(ride, fleet, part, moment) }
      }
    } by {
      prove part.models.name_at(moment) is some(model) and has_ride(rides, carrier, model, moment)
    }
  }
}
