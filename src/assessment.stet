// Where each item stands at one moment: the life-limited parts in it, and which of them limits it.

import ./fleet { Fleet }
import ./history { History }
import ./life { Flights, Limit }
import ./records { Model }
import ./rides { RatingSource, carriers_at }

// `parts` has the life-limited items at any depth inside this one, and itself if it's life-limited.
// Only `assess` can make or change one, so a caller can't leave a part out of a release.
pub type Assessment {
  pub readonly serial: Text,
  pub readonly as_of: Moment,
  pub readonly parts: List<Part>,
}

// A life-limited item, as seen from the item that's assessed. Every assembly above it shares its
// history and its model.
pub data Part { history: Frozen<History>, model: Frozen<Model>, rating: RatingSource }

pub data Outlook { limited_by: Text, remaining: Remaining }

pub type Remaining =
  | exactly(Flights)
  | at_most(Flights)  // Some part has a gap, in which it may have used any amount of life.
  | no_limit          // The limiting part has no limit for this service, so it may not fly in it.

// Assesses every item that exists by then, by its serial.
pub fn assess(fleet: Fleet, as_of: Moment) -> Map<Text, Assessment> {
  var assessments = Map<Text, Assessment>()
  for serial, item in fleet.items {
    if item.first_seen <= as_of {
      assessments[serial] = Assessment { serial, as_of, parts: [] }
    }
  }

  for _, item in fleet.items {
    model = Frozen.of(copy fleet.model(item.models.at(as_of) else continue))
    if not model.is_life_limited() { continue }

    history = Frozen.of(History.trace(fleet, item, as_of))
    for carrier in carriers_at(fleet, item.serial, as_of) {
      assessments[carrier.serial].parts.push(Part { history, model, rating: carrier.rating })
    }
  }

  assessments
}

// The rating that the part counts when the assessed item is logged at `rating`.
pub fn Part.rating_under(self, rating: Str) -> Text? {
  match @rating {
    :as_logged => rating
    :engine(engine_rating) => engine_rating
    :unrated_engine => none
  }
}

pub fn Part.limit_under(self, rating: Str) -> Limit? {
  @model.limits.get(try @rating_under(rating))
}

pub fn Part.flights_left(self, rating: Str) -> Flights? {
  claim every flights: Int {
    if flights >= 1 {
      @can_fly(flights, rating) == (result is some(left) and flights <= left)
    }
  }

  @history.life.flights_left(try @limit_under(rating))
}

// Whether the part has a limit for this service, and these flights would keep it within its life.
pub spec fn Part.can_fly(self, flights: Int, rating: Str) -> Bool {
  @limit_under(rating) is some(limit) and @history.life.has_room_for(flights, limit)
}

// The assessed item itself, if it's life-limited.
pub fn Assessment.own_part(self) -> read Part? {
  @parts.first_where(part => part.history.serial == @serial)
}

// The ratings that the outlook depends on. There are none if engines decide for every part.
pub fn Assessment.ratings(self) -> List<Text> {
  var ratings = Set<Text>()
  for part in @parts {
    if part.rating == :as_logged { ratings.extend(part.model.limits.keys()) }
  }

  ratings.keys().sorted()
}

// How many more flights the item can be logged for at this rating, and which part runs out first.
// A tie goes to the first serial. Returns none if there are no life-limited parts.
pub fn Assessment.outlook(self, rating: Str) -> Outlook? {
  claim (result is none) == @parts.is_empty()

  // No part is taken past its life, and the part that's named can't make one flight more.
  claim if result is some(outlook) and outlook.remaining is :exactly(flights) | :at_most(flights) {
    (flights == 0 or every part in @parts { part.can_fly(flights, rating) })
      and any part in @parts {
        part.history.serial == outlook.limited_by and not part.can_fly(flights + 1, rating)
      }
  }

  // The figure is exact just when every history is complete, and is missing only for want of a
  // limit.
  claim if result is some(outlook) {
    match outlook.remaining {
      :exactly(_) => every part in @parts { part.history.is_complete() }
      :at_most(_) => any part in @parts { not part.history.is_complete() }
      :no_limit => any part in @parts {
        part.history.serial == outlook.limited_by and part.limit_under(rating) is none
      }
    }
  }

  // A part with no limit comes before one with no flights left.
  left = @parts.map(part => (part.flights_left(rating), part.history.serial[..]))
  (fewest, limited_by) = try left.min_by(((flights, serial)) => (flights else -1, serial))
  remaining: Remaining = match fewest {
    some(flights) if @parts.all(part => part.history.is_complete()) => :exactly(flights)
    some(flights) => :at_most(flights)
    none => :no_limit
  }

  Outlook { limited_by, remaining }
}
