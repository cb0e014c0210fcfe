// Traces one life-limited part back to manufacture: the flights that it made, the life that they
// used, and the periods that lack evidence. Once it's scrapped it needs no logs, but any flights
// that are logged for it still count.

part proofs/history

import ./fleet { Fleet, Item, always_has_model }
import ./life { Charge, Flights, Life }
import ./period { Period }
import ./records { Model, Usage }
import ./rides {
  Carrier, RatingSource, Ride, are_rides_of, carriers_nest, has_ride, is_within,
  only_one_is_outermost, rides_of,
}

// A period that one carrier's logs account for. It has no charges if the part was idle.
pub data Stretch {
  period: Period,
  carrier: Text,
  model: Text,
  charges: List<Charge>,
  is_worked_out: Bool = false,  // Its logs were all worked out from readings, or else none was.
}

// A period whose flights aren't known. Nothing in it has been counted.
pub data Gap {
  period: Period,
  reason: Reason,
  is_worked_out: Bool = false,  // The reason's line is a reading that a log was worked out from.
}

pub type Reason =
  | no_log
  | spans_a_change(line: Int)  // The part was moved, modified or re-rated during this log.
  | unfinished_log(line: Int)  // This log ends after the moment that was asked about.
  | unrated_engine(line: Int)
  | no_limit(line: Int, rating: Text)
  | harder_rating(line: Int, rating: Text, engine_rating: Text)

pub type History {
  pub readonly serial: Text,
  pub readonly first_seen: Moment,
  pub readonly has_manufacture_record: Bool,
  pub readonly as_of: Moment,
  pub readonly scrapped_at: Moment?,  // It's none until the part has been scrapped.
  pub readonly stretches: List<Stretch>,
  pub readonly gaps: List<Gap>,
  pub readonly life: Life,
}
  // No moment of a part's history is passed over in silence.
  claim every moment: Moment {
    if @first_seen <= moment < (@scrapped_at else @as_of) {
      @accounts_for(moment) or any gap in @gaps { gap.period.has(moment) }
    }
  }

  // The life used is exactly that of the flights in the stretches.
  claim @life.is_sum_of(@stretches.flat_map(stretch => stretch.charges))

// If it isn't, the part may have used more life than `life` says.
pub fn History.is_complete(self) -> Bool {
  claim if result {
    @has_manufacture_record and every moment: Moment {
      if @first_seen <= moment < (@scrapped_at else @as_of) { @accounts_for(moment) }
    }
  }

  @has_manufacture_record and @gaps.is_empty()
}

// Whether a log with flights has reached the part since its scrapping. Nothing else is listed then.
internal fn History.has_flown_as_scrap(self) -> Bool {
  scrapped_at = @scrapped_at else return false
  @stretches.any(stretch => stretch.period.until > scrapped_at)
    or @gaps.any(gap => gap.period.until > scrapped_at)
}

internal fn History.trace(fleet: Fleet, part: Item, as_of: Moment) -> History {
  proved require identical(fleet.items.get(part.serial), part)
  claim result.is_of(fleet, part, as_of)

  var stretches = List<Stretch>(), gaps = List<Gap>()
  if Period.between(part.first_seen, as_of) is some(lifetime) {
    rides = rides_of(fleet, part, lifetime)
    proof rides_are_exact(fleet, part, lifetime, rides)
    for done, ride in rides {
      invariant every moment: Moment {
        times_listed(stretches, gaps, moment)
          == rides[..done].count(each => is_logged(each, fleet, part, moment))
      }

      invariant every gap in gaps { is_flown(gap, fleet, part) }
      invariant every stretch in stretches { stretch.is_true_to(fleet, part) }

      trace_ride(fleet, part, ride, as_of, edit stretches, edit gaps)
    }

    proof few_are_logged(fleet, part, lifetime, rides)
    proof always_has_model(fleet, part.serial)
    proof only_flights_are_logged(fleet, part, lifetime, rides)
    logged = stretches.map(stretch => stretch.period) + gaps.map(gap => gap.period)
    holes = part.before_scrapping(lifetime).map(needed => needed.uncovered_by(logged)) else []
    spec doubts = gaps
    prove every moment: Moment {
      (any period in logged { period.has(moment) }) == (times_listed(stretches, gaps, moment) > 0)
    }

    gaps.append(holes.map(period => Gap { period, reason: :no_log }))
    prove every moment: Moment {
      times_listed(stretches, gaps, moment)
        == times_listed(stretches, doubts, moment) + holes.count(hole => hole.has(moment))
    }

    prove every moment: Moment {
      holes.count(hole => hole.has(moment))
        == (if lifetime.has(moment)
            and not part.is_scrapped_by(moment)
            and times_listed(stretches, doubts, moment) == 0 {
              1
            } else {
              0
            })
    }

    prove if fleet.logs_agree() { lists_once(stretches, gaps, fleet, part, as_of) }
  }

  stretches.sort_by(stretch => stretch.period.from)
  life = Life.used_by(stretches.flat_map(stretch => stretch.charges))
  History {
    serial: part.serial,
    first_seen: part.first_seen,
    has_manufacture_record: part.has_manufacture_record,
    as_of,
    scrapped_at: if part.is_scrapped_by(as_of) { part.scrapped_at } else { none },
    stretches,
    gaps: gaps.sorted_by(gap => gap.period.from),
    life,
  }
}

// Turns each log that's evidence for the part during a ride into stretches or a gap.
fn trace_ride(
  fleet: Fleet,
  part: Item,
  ride: Ride,
  as_of: Moment,
  edit stretches: List<Stretch>,
  edit gaps: List<Gap>,
) {
  proved require is_exact(ride, fleet, part)
  proved require every stretch in stretches { stretch.is_true_to(fleet, part) }
  proved require every gap in gaps { is_flown(gap, fleet, part) }
  claim every stretch in stretches { stretch.is_true_to(fleet, part) }
  claim every gap in gaps { is_flown(gap, fleet, part) }
  claim every moment: Moment {
    times_listed(stretches, gaps, moment)
      == times_listed(old stretches, old gaps, moment)
        + (if is_logged(ride, fleet, part, moment) { 1 } else { 0 })
  }

  model = fleet.model(ride.model)
  carrier = fleet.item(ride.carrier)
  logs = carrier.logbook.during(ride.period)
  for done, log in logs {
    invariant every moment: Moment {
      times_listed(stretches, gaps, moment)
        == times_listed(old stretches, old gaps, moment)
          + (if is_logged(ride, fleet, part, moment)
              and any each in logs[..done] { each.period.has(moment) } {
                1
              } else {
                0
              })
    }

    invariant every gap in gaps { is_flown(gap, fleet, part) }
    invariant every stretch in stretches { stretch.is_true_to(fleet, part) }

    period = log.period.overlap(ride.period) else panic("a logbook gives only logs that overlap")
    if log.is_idle() {
      // An installed item goes wherever its assembly does, so it can't be idle on its own word.
      vacancies = carrier.assemblies.vacancies(part.before_scrapping(period) else continue)
      spec before = stretches
      for added, vacancy in vacancies {
        invariant every stretch in stretches { stretch.is_true_to(fleet, part) }
        invariant every moment: Moment {
          stretches.count(stretch => stretch.period.has(moment))
            == before.count(stretch => stretch.period.has(moment))
              + vacancies[..added].count(each => each.has(moment))
        }

        proof idle_log_is_true(fleet, part, ride, log, vacancy)
        add_stretch(fleet, part, ride, log, vacancy, [], edit stretches)
      }

      continue
    }

    charges = charges_for(log, ride, model, as_of) catch reason {
      gaps.push(Gap { period, reason, is_worked_out: log.is_worked_out })
      continue
    }

    proof flight_log_is_true(fleet, part, ride, log, stretch_of(ride, period, charges))
    add_stretch(fleet, part, ride, log, period, charges, edit stretches)
  }
}

// Adds a period of a log to the last stretch if it follows on, or else begins another. Only the
// claims use `fleet` and `part`.
fn add_stretch(
  fleet: Fleet,
  part: Item,
  ride: Ride,
  log: Usage,
  period: Period,
  charges: List<Charge>,
  edit stretches: List<Stretch>,
) {
  proved require stretch_of(ride, period, charges).is_true_to(fleet, part)
  proved require every stretch in stretches { stretch.is_true_to(fleet, part) }
  claim every stretch in stretches { stretch.is_true_to(fleet, part) }
  claim every moment: Moment {
    stretches.count(stretch => stretch.period.has(moment))
      == (old stretches).count(stretch => stretch.period.has(moment))
        + (if period.has(moment) { 1 } else { 0 })
  }

  spec before = stretches
  if edit stretches.last() is some(last) and last.leads_into(period, ride, log) {
    last.extend(period, charges)
    proof two_are_true(
      fleet,
      part,
      before[before.size - 1],
      stretch_of(ride, period, charges),
      last,
    )
  } else {
    var stretch = Stretch {
      period,
      carrier: ride.carrier,
      model: ride.model,
      charges: [],
      is_worked_out: log.is_worked_out,
    }

    stretch.extend(period, charges)
    stretches.push(stretch)
  }
}

// What a log costs the part, or why that can't be told.
fn charges_for(log: Usage, ride: Ride, model: Model, as_of: Moment) -> List<Charge> fails Reason {
  // A log that's accepted is charged in full, at the model's own limits.
  claim if succeeds {
    result.sum(charge => charge.flights) == log.flights.values().sum()
  }

  claim if succeeds {
    every charge in result { model.limits.get(charge.rating) == charge.limit }
  }

  claim if succeeds { are_charged(result, log, ride) } else { log.total() > 0 }
  claim if succeeds { suits_engine(log, ride, model) }

  var charges = List<Charge>()
  for logged_rating, flights in log.flights {
    invariant every rating: Text {
      flights_at(charges, rating) + counted_at(_rest, ride.rating, rating)
        == counted_at(SpecMap.of(log.flights), ride.rating, rating)
    }

    if flights == 0 { continue }

    // Flights aren't spread evenly in time, so no share of a log would be exact.
    if log.period.until > as_of { fail :unfinished_log(log.line) }
    if log.period.from < ride.period.from or log.period.until > ride.period.until {
      fail :spans_a_change(log.line)
    }

    rating = match ride.rating {
      :as_logged => logged_rating
      :engine(engine_rating) => engine_rating
      :unrated_engine => fail :unrated_engine(log.line)
    }

    limit = model.limits.get(rating) else fail :no_limit(log.line, rating)
    if model.is_harder(logged_rating, rating) {
      fail :harder_rating(log.line, logged_rating, rating)
    }

    charges.push(Charge { rating, flights, limit })
  }

  charges
}

fn Stretch.leads_into(self, period: Period, ride: Ride, log: Usage) -> Bool {
  @period.until == period.from
    and @carrier == ride.carrier
    and @model == ride.model
    and @is_worked_out == log.is_worked_out
}

// Keeps one charge for each rating, so that years of daily logs make one short stretch.
fn Stretch.extend(edit self, period: Period, charges: [Charge]) {
  claim @period.from == old @period.from and @period.until == period.until
  claim every rating: Text {
    flights_at(@charges, rating) == flights_at(old @charges, rating) + flights_at(charges, rating)
  }

  claim every charge in @charges {
    any given in old @charges + charges {
      given.rating == charge.rating and given.limit == charge.limit
    }
  }

  @period = Period { from: @period.from, until: period.until }
  for charge in charges {
    if edit @charges.first_where(each => each.rating == charge.rating) is some(same) {
      same.flights += charge.flights
    } else {
      @charges.push(charge)
    }
  }
}

// The rest say what a history claims, and what follows from that.

// Whether this is the part's own history, and is true to the fleet's logs. `Fleet.new` claims that
// those agree, and nothing else makes a fleet.
pub spec fn History.is_of(self, fleet: Fleet, part: Item, as_of: Moment) -> Bool {
  @serial == part.serial
    and @as_of == as_of
    and @first_seen == part.first_seen
    and @has_manufacture_record == part.has_manufacture_record
    and @scrapped_at == (if part.scrapped_at is some(at) and at <= as_of { at } else { none })
    and (every stretch in @stretches { stretch.is_true_to(fleet, part) })
    and (not fleet.logs_agree() or lists_once(@stretches, @gaps, fleet, part, as_of))
}

// So wherever a log with flights reaches the part, there's a gap or else just one stretch, which is
// of that log's own item and so has all of its flights.
pub proof fn every_flight_counts_once(
  history: History,
  fleet: Fleet,
  part: Item,
  carrier: Carrier,
  moment: Moment,
) {
  require fleet.logs_agree(), history.is_of(fleet, part, history.as_of)
  require part.first_seen <= moment < history.as_of
  require carrier.carries(fleet, part.serial, moment), fleet.has_flight_log(carrier.serial, moment)

  claim times_listed(history.stretches, history.gaps, moment) == 1
  claim every stretch in history.stretches {
    if stretch.period.has(moment) { stretch.carrier == carrier.serial }
  }

  prove every other: Carrier {
    if other.carries(fleet, part.serial, moment) and fleet.has_log(other.serial, moment) {
      other.serial == carrier.serial
    }
  } by {
    only_one_logs(fleet, part.serial, moment, carrier, other)
  }
}

// So a part is found to have flown as scrap just when a log with flights reached it then.
pub proof fn flying_as_scrap_is_found(history: History, fleet: Fleet, part: Item) {
  require fleet.logs_agree(), history.is_of(fleet, part, history.as_of)

  claim history.has_flown_as_scrap() == any moment: Moment {
    part.first_seen <= moment < history.as_of
      and part.is_scrapped_by(moment)
      and has_flights(fleet, part.serial, moment)
  }

  if history.scrapped_at is some(at) {
    prove every stretch in history.stretches {
      stretch.period.until <= at
        or times_listed(history.stretches, history.gaps, max(at, stretch.period.from)) > 0
    }

    prove every gap in history.gaps {
      gap.period.until <= at
        or times_listed(history.stretches, history.gaps, max(at, gap.period.from)) > 0
    }
  }
}

pub spec fn History.accounts_for(self, moment: Moment) -> Bool {
  any stretch in @stretches { stretch.period.has(moment) }
}

// Whether each moment of the part's life is in just one stretch or gap, and no other moment is.
// Once it's scrapped, only the time in which a log with flights reaches it is listed.
spec fn lists_once(
  stretches: [Stretch],
  gaps: [Gap],
  fleet: Fleet,
  part: Item,
  as_of: Moment,
) -> Bool {
  every moment: Moment {
    is_listed = part.first_seen <= moment < as_of
      and (not part.is_scrapped_by(moment) or has_flights(fleet, part.serial, moment))
    times_listed(stretches, gaps, moment) == (if is_listed { 1 } else { 0 })
  }
}

spec fn times_listed(stretches: [Stretch], gaps: [Gap], moment: Moment) -> Int {
  stretches.count(stretch => stretch.period.has(moment)) + gaps.count(gap => gap.period.has(moment))
}

// Whether a log with flights covers the item then, be it its own or that of something around it.
spec fn has_flights(fleet: Fleet, serial: Str, moment: Moment) -> Bool {
  any carrier: Carrier {
    carrier.carries(fleet, serial, moment) and fleet.has_flight_log(carrier.serial, moment)
  }
}

// Whether the stretch says just what its carrier's logs do.
pub spec fn Stretch.is_true_to(self, fleet: Fleet, part: Item) -> Bool {
  opaque

  logs = fleet.logs_of(@carrier)
  is_logged = every moment: Moment {
    if @period.has(moment) {
      part.models.name_at(moment) == @model
        and is_within(fleet, part.serial, @carrier, moment)
        and fleet.has_evidence(@carrier, moment)
    }
  }

  // A log with flights is in it whole or not at all, and the part had one rating all through it.
  has_whole_logs = every log in logs {
    if log.total() > 0 and log.period.overlaps(@period) {
      @period.from <= log.period.from
        and log.period.until <= @period.until
        and has_one_rating(fleet, part, @carrier, log.period)
    }
  }

  has_own_limits = every charge in @charges {
    fleet.model_at(part, @period.from) is some(model)
      and model.limits.get(charge.rating) == charge.limit
  }

  is_cautious = every log in logs {
    if log.period.overlaps(@period) { is_never_undercharged(log, fleet, part, @carrier) }
  }

  is_logged and has_whole_logs and has_own_limits and is_cautious and every rating: Text {
    flights_at(@charges, rating) == flights_logged(fleet, part, @carrier, @period, rating)
  }
}

// Whether none of the log's flights counts at a higher limit than the part has for the rating that
// it was logged at. Only an engine can make them count at another.
spec fn is_never_undercharged(log: Usage, fleet: Fleet, part: Item, carrier: Str) -> Bool {
  every logged: Text, counted: Text {
    by_engine = Carrier { serial: carrier, rating: :engine(counted) }
    if (log.flights.get(logged) else 0) > 0
        and by_engine.carries(fleet, part.serial, log.period.from)
        and fleet.model_at(part, log.period.from) is some(model) {
      model.allows_no_more(counted, logged)
    }
  }
}

spec fn has_one_rating(fleet: Fleet, part: Item, carrier: Str, period: Period) -> Bool {
  any rating: RatingSource {
    rating != :unrated_engine and every moment: Moment {
      if period.has(moment) {
        Carrier { serial: carrier, rating }.carries(fleet, part.serial, moment)
      }
    }
  }
}

spec fn flights_at(charges: [Charge], rating: Str) -> Int {
  charges.sum(charge => if charge.rating == rating { charge.flights } else { 0 })
}

// The flights that count at this rating for the part, in the carrier's logs that begin in the
// period.
spec fn flights_logged(fleet: Fleet, part: Item, carrier: Str, period: Period, rating: Str) -> Int {
  fleet.logs_of(carrier).sum(log => {
    if period.has(log.period.from) { flights_in(log, fleet, part, carrier, rating) } else { 0 }
  })
}

spec fn flights_in(log: Usage, fleet: Fleet, part: Item, carrier: Str, rating: Str) -> Int {
  as_logged = Carrier { serial: carrier, rating: :as_logged }
  by_engine = Carrier { serial: carrier, rating: :engine(rating) }
  if as_logged.carries(fleet, part.serial, log.period.from) {
    return log.flights.get(rating) else 0
  }

  if by_engine.carries(fleet, part.serial, log.period.from) { log.total() } else { 0 }
}
