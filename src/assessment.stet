// Where each item stands at one moment: the life-limited parts in it, and which of them limits it.

import ./fleet { Fleet, Item }
import ./history { History }
import ./life { Flights, Limit }
import ./records { Model }
import ./rides { Carrier, RatingSource, carriers_at, is_within }

// `parts` has the life-limited items at any depth inside this one, and itself if it's life-limited.
// A scrapped part is in there too until it's removed, or scrapping it would release its holders.
// `empty_engines` has the engines with no such parts, whether they're inside it or are the item
// itself. Only `assess` can make or change one, so a caller can't leave a part out of a release.
pub type Assessment {
  pub readonly serial: Text,
  pub readonly as_of: Moment,
  pub readonly parts: List<Part>,
  pub readonly empty_engines: List<Text>,
  pub readonly known_ratings: Frozen<Set<Text>>,  // the fleet's, which every assessment shares
}

// A life-limited item, as seen from the item that's assessed. Every assembly above it shares its
// history and its model.
pub data Part { history: Frozen<History>, model: Frozen<Model>, rating: RatingSource }

pub data Outlook { limited_by: Text, remaining: Remaining }

pub type Remaining =
  | exactly(Flights)
  | at_most(Flights)  // Some part has a gap, or some engine has no parts on record.
  | no_limit          // The limiting part may not fly in this service. See `Part.limit_under`.

// Assesses every item that exists by then, by its serial.
pub fn assess(fleet: Fleet, as_of: Moment) -> Map<Text, Assessment> {
  claim covers(result, fleet, as_of)

  // No life-limited item is left out, whatever its kind and however deep it sits.
  claim every _, item in fleet.items { is_listed(result, fleet, item, as_of) }

  claim every holder: Text, engine: Text {
    lists_empty(result, holder, engine) == holds_empty(fleet, holder, engine, as_of)
  }

  var assessments = Map<Text, Assessment>()
  for serial, item in fleet.items {
    invariant every _, assessment in assessments {
      assessment.parts.is_empty() and assessment.empty_engines.is_empty()
    }

    if item.first_seen <= as_of {
      assessments[serial] = Assessment {
        serial,
        as_of,
        parts: [],
        empty_engines: [],
        known_ratings: fleet.known_ratings,
      }
    }
  }

  for _, item in fleet.items {
    invariant covers(assessments, fleet, as_of)

    // An item stays listed while the later ones are added.
    invariant every serial, done in fleet.items {
      _rest.has(serial) or is_listed(assessments, fleet, done, as_of)
    }

    add_if_limited(edit assessments, fleet, item, as_of)
  }

  for _, item in fleet.items {
    invariant every holder: Text, engine: Text {
      lists_empty(assessments, holder, engine)
        == (not _rest.has(engine) and holds_empty(fleet, holder, engine, as_of))
    }

    add_if_empty(edit assessments, fleet, item, as_of)
  }

  assessments
}

fn add_if_limited(
  edit assessments: Map<Text, Assessment>,
  fleet: Fleet,
  item: Item,
  as_of: Moment,
) {
  proved require identical(fleet.items.get(item.serial), item), covers(assessments, fleet, as_of)
  claim covers(assessments, fleet, as_of)
  claim is_listed(assessments, fleet, item, as_of)
  claim every serial: Text, part: Text {
    if lists(old assessments, serial, part) { lists(assessments, serial, part) }
  }

  claim every holder: Text, engine: Text {
    lists_empty(assessments, holder, engine) == lists_empty(old assessments, holder, engine)
  }

  model = Frozen.of(copy fleet.model(item.models.at(as_of) else return))
  if not model.is_life_limited() { return }

  history = Frozen.of(History.trace(fleet, item, as_of))
  carriers = carriers_at(fleet, item.serial, as_of)
  for done, carrier in carriers {
    invariant covers(assessments, fleet, as_of)
    invariant every each in carriers[..done] { lists(assessments, each.serial, item.serial) }
    invariant every serial: Text, part: Text {
      if lists(old assessments, serial, part) { lists(assessments, serial, part) }
    }

    assessments[carrier.serial].parts.push(Part { history, model, rating: carrier.rating })
  }
}

// For use once every part has been added.
fn add_if_empty(edit assessments: Map<Text, Assessment>, fleet: Fleet, item: Item, as_of: Moment) {
  proved require identical(fleet.items.get(item.serial), item), covers(assessments, fleet, as_of)
  proved require every _, each in fleet.items { is_listed(assessments, fleet, each, as_of) }
  claim covers(assessments, fleet, as_of)
  claim every serial: Text, part: Text {
    if lists(old assessments, serial, part) { lists(assessments, serial, part) }
  }

  claim every holder: Text, engine: Text {
    lists_empty(assessments, holder, engine)
      == (lists_empty(old assessments, holder, engine)
        or (engine == item.serial and holds_empty(fleet, holder, engine, as_of)))
  }

  is_empty =
    item.kind == :engine and assessments.get(item.serial) is some(own) and own.parts.is_empty()
  prove is_empty == is_empty_engine(fleet, item.serial, as_of)
  if not is_empty { return }

  carriers = carriers_at(fleet, item.serial, as_of)
  for done, carrier in carriers {
    invariant covers(assessments, fleet, as_of)
    invariant every serial: Text, part: Text {
      if lists(old assessments, serial, part) { lists(assessments, serial, part) }
    }

    invariant every holder: Text, engine: Text {
      lists_empty(assessments, holder, engine)
        == (lists_empty(old assessments, holder, engine)
          or (engine == item.serial and any each in carriers[..done] { each.serial == holder }))
    }

    assessments[carrier.serial].empty_engines.push(item.serial)
  }
}

// The rating that the part counts when the assessed item is logged at `rating`.
pub fn Part.rating_under(self, rating: Str) -> Text? {
  match @rating {
    :as_logged => rating
    :engine(engine_rating) => engine_rating
    :unrated_engine => none
  }
}

// It's none if the part has no limit at that rating, or if `rating` is harder than its engine's.
pub fn Part.limit_under(self, rating: Str) -> Limit? {
  own_rating = try @rating_under(rating)
  if @model.is_harder(rating, own_rating) { none } else { @model.limits.get(own_rating) }
}

// This goes by the flights that were counted, so it may be too high if the part has a gap.
// `Assessment.outlook` says when it is only an upper bound.
pub fn Part.flights_left(self, rating: Str) -> Flights? {
  claim every flights: Int {
    if flights >= 1 {
      @can_fly(flights, rating) == (result is some(left) and flights <= left)
    }
  }

  limit = try @limit_under(rating)
  if @history.scrapped_at is none { @history.life.flights_left(limit) } else { 0 }
}

// The assessed item itself, if it's life-limited.
pub fn Assessment.own_part(self) -> read Part? {
  @parts.first_where(part => part.history.serial == @serial)
}

// The ratings of the parts that count flights as they're logged. There are none if engines decide
// for every part.
pub fn Assessment.ratings(self) -> List<Text> {
  var ratings = Set<Text>()
  for part in @parts {
    if part.rating == :as_logged { ratings.extend(part.model.limits.keys()) }
  }

  ratings.keys().sorted()
}

// The ratings that are harder than its engine's for some part, in byte order.
pub fn Assessment.harder_ratings(self) -> List<Text> {
  var ratings = Set<Text>()
  for part in @parts {
    :engine(engine_rating) = part.rating else continue
    for rating, _ in part.model.limits {
      if part.model.is_harder(rating, engine_rating) { ratings.add(rating) }
    }
  }

  ratings.keys().sorted()
}

// How many more flights the item can be logged for at this rating, and which part runs out first.
// A tie goes to the first serial. Returns none if there are no life-limited parts.
pub fn Assessment.outlook(self, rating: Str) -> Outlook? {
  claim (result is none) == @parts.is_empty()

  // No part is taken past its life, and the part that's named can't make one flight more.
  claim if result is some(outlook) and outlook.remaining is :exactly(flights) | :at_most(flights) {
    (flights == 0 or every part in @parts { part.can_fly(flights, rating) })
      and any part in @parts {
        part.history.serial == outlook.limited_by and not part.can_fly(flights + 1, rating)
      }
  }

  // The figure is exact just when every history is complete and no engine is empty. It's missing
  // only for want of a limit.
  claim if result is some(outlook) {
    match outlook.remaining {
      :exactly(_) => @empty_engines.is_empty() and every part in @parts { part.is_documented() }
      :at_most(_) => not @empty_engines.is_empty()
        or any part in @parts { not part.is_documented() }
      :no_limit => any part in @parts {
        part.history.serial == outlook.limited_by and not part.has_limit(rating)
      }
    }
  }

  // A part with no limit comes before one with no flights left.
  left = @parts.map(part => (part.flights_left(rating), part.history.serial[..]))
  (fewest, limited_by) = try left.min_by(((flights, serial)) => (flights else -1, serial))
  is_complete = @empty_engines.is_empty() and @parts.all(part => part.history.is_complete())
  remaining: Remaining = match fewest {
    some(flights) if is_complete => :exactly(flights)
    some(flights) => :at_most(flights)
    none => :no_limit
  }

  Outlook { limited_by, remaining }
}

// The rest are terms for claims.

// Whether there's an assessment of just the items that exist, with no part that doesn't belong.
spec fn covers(assessments: Map<Text, Assessment>, fleet: Fleet, as_of: Moment) -> Bool {
  every serial: Text {
    exists = fleet.items.get(serial) is some(item) and item.first_seen <= as_of
    match assessments.get(serial) {
      some(assessment) => exists
        and assessment.serial == serial
        and assessment.as_of == as_of
        and identical(assessment.known_ratings, fleet.known_ratings)
        and every part in assessment.parts { part.belongs_in(serial, fleet, as_of) }
      none => not exists
    }
  }
}

spec fn lists(assessments: Map<Text, Assessment>, serial: Str, part_serial: Str) -> Bool {
  assessments.get(serial) is some(assessment)
    and any part in assessment.parts { part.history.serial == part_serial }
}

// Whether an item that has limits is a part of itself, and of everything around it.
spec fn is_listed(
  assessments: Map<Text, Assessment>,
  fleet: Fleet,
  item: Item,
  as_of: Moment,
) -> Bool {
  every carrier: Carrier {
    if fleet.model_at(item, as_of) is some(model)
        and not model.limits.is_empty()
        and carrier.carries(fleet, item.serial, as_of) {
      lists(assessments, carrier.serial, item.serial)
    }
  }
}

spec fn lists_empty(assessments: Map<Text, Assessment>, holder: Str, engine: Str) -> Bool {
  assessments.get(holder) is some(assessment) and assessment.empty_engines.has(engine)
}

spec fn holds_empty(fleet: Fleet, holder: Str, engine: Str, as_of: Moment) -> Bool {
  is_empty_engine(fleet, engine, as_of) and is_within(fleet, engine, holder, as_of)
}

// Whether it's an engine by then, and neither it nor anything in it is life-limited.
pub spec fn is_empty_engine(fleet: Fleet, serial: Str, as_of: Moment) -> Bool {
  fleet.items.get(serial) is some(engine)
    and engine.kind == :engine
    and engine.first_seen <= as_of
    and every _, item in fleet.items {
      if fleet.model_at(item, as_of) is some(model)
          and is_within(fleet, item.serial, serial, as_of) {
        model.limits.is_empty()
      }
    }
}

// Whether the part is in that item, and has its own model, rating and history.
spec fn Part.belongs_in(self, serial: Str, fleet: Fleet, as_of: Moment) -> Bool {
  fleet.items.get(@history.serial) is some(item)
    and Carrier { serial, rating: @rating }.carries(fleet, item.serial, as_of)
    and fleet.model_at(item, as_of) is some(model)
    and identical(@model.limits, model.limits)
    and not model.limits.is_empty()
    and @history.is_of(fleet, item, as_of)
}

// Whether the part isn't scrapped, has a limit for this service, and would be within its life after
// these flights.
pub spec fn Part.can_fly(self, flights: Int, rating: Str) -> Bool {
  @history.scrapped_at is none and any own_rating, limit in @model.limits {
    @counts_at(own_rating, rating)
      and @model.allows_no_more(own_rating, rating)
      and @history.life.has_room_for(flights, limit)
  }
}

pub spec fn Part.has_limit(self, rating: Str) -> Bool {
  any own_rating, _ in @model.limits {
    @counts_at(own_rating, rating) and @model.allows_no_more(own_rating, rating)
  }
}

// Whether flights that are logged at one rating count at the other for this part.
pub spec fn Part.counts_at(self, own_rating: Str, logged: Str) -> Bool {
  @rating == :engine(own_rating) or (@rating == :as_logged and own_rating == logged)
}

pub spec fn Part.is_documented(self) -> Bool {
  @history.has_manufacture_record and @history.gaps.is_empty()
}
