// An aircraft's flights so far, rating by rating.

import ./life { Flights }
import ./records { Counts }

pub fn count_at(counts: Counts, rating: Str) -> Flights { counts.get(rating) else 0 }

// A reading fits in an Int, and so do all the logs together, but their sum may not.
pub type Totals { counts: Map<Text, i128> = Map() }

pub fn Totals.new() -> Totals { Totals {} }

pub fn Totals.at(self, rating: Str) -> i128 { @counts.get(rating) else 0 }

// The ratings that have any flights.
pub fn Totals.ratings(self) -> List<Text> { @counts.keys() }

pub fn Totals.add(edit self, flights: Counts) {
  claim every rating: Text {
    @at(rating) == (old self).at(rating) + count_at(flights, rating)
  }

  for rating, count in flights {
    invariant every each: Text {
      @at(each) + (_rest.get(each) else 0) == (old self).at(each) + count_at(flights, each)
    }

    if count > 0 { @counts.get_or_insert(rating, 0) += count }
  }
}

pub fn Totals.are(self, counts: Counts) -> Bool {
  claim if result {
    every rating: Text { @at(rating) == count_at(counts, rating) }
  }

  @counts.all((rating, total) => total == count_at(counts, rating))
    and counts.all((rating, count) => count == @at(rating))
}
