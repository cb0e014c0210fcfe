// Works out whose logs reach an item, by following it up through the assemblies that held it.

import ./fleet { Fleet, Item }
import ./period { Period }

// Which rating a carrier's flights count at. An aircraft's log can't speak for its engines, which
// may each be rated differently, so the nearest engine below the carrier decides.
pub type RatingSource = as_logged | engine(rating: Text) | unrated_engine

// A period in which an item was inside `carrier`, at any depth, or was the carrier itself. The
// item's model and the source of its rating are the same throughout.
pub data Ride { carrier: Text, period: Period, model: Text, rating: RatingSource }

// All of an item's rides within a period, each as long as it can be.
pub fn rides_of(fleet: Fleet, item: Item, within: Period) -> List<Ride> {
  var rides = List<Ride>()
  var pending = item.models.during(within).map(((model, period)) => {
    Ride { carrier: item.serial, period, model, rating: :as_logged }
  })

  // This ends because nothing is inside itself at any moment, and a ride's period never grows.
  while pending.pop() is some(ride) {
    carrier = fleet.item(ride.carrier)
    for (rating, rated_period) in ratings_above(carrier, ride) {
      for (assembly, period) in carrier.assemblies.during(rated_period) {
        pending.push(Ride { carrier: assembly, period, model: ride.model, rating })
      }
    }

    rides.push(ride)
  }

  joined(rides)
}

// How flights count when they're passed down from above this ride's carrier.
fn ratings_above(carrier: Item, ride: Ride) -> List<(RatingSource, Period)> {
  if carrier.kind != :engine or ride.rating != :as_logged { return [(ride.rating, ride.period)] }

  rated = carrier.ratings.during(ride.period)
  unrated = ride.period.uncovered_by(rated.map(((_, period)) => period))
  rated.map(((rating, period)) => (RatingSource.engine(rating), period))
    + unrated.map(period => (RatingSource.unrated_engine, period))
}

// A change that makes no difference to how a carrier's flights count doesn't split its log.
fn joined(take rides: List<Ride>) -> List<Ride> {
  rides.sort_by(ride => (ride.carrier[..], ride.period.from))
  var whole = List<Ride>()
  for ride in take rides {
    if edit whole.last() is some(last) and ride.continues(last) {
      last.period = Period { from: last.period.from, until: ride.period.until }
    } else {
      whole.push(ride)
    }
  }

  whole
}

fn Ride.continues(self, earlier: Ride) -> Bool {
  @period.from == earlier.period.until
    and @carrier == earlier.carrier
    and @model == earlier.model
    and @rating == earlier.rating
}
