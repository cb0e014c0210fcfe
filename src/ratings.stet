// Which ratings are known. Any other may be a misspelling of a hard one, whose flights would then
// count at an engine's gentler rating.

import ./records { Counts, Records, Refusal }

pub fn known_ratings(records: Records) -> Set<Text> {
  claim every rating: Text { result.has(rating) == records.knows(rating) }

  var known = Set.of(records.ratings)
  for model in records.models { known.extend(model.limits.keys()) }
  known
}

// The refusal of the lowest line that names an unknown rating, for the first such rating on it.
pub fn first_unknown_rating(records: Records, known: Set<Text>) -> Refusal? {
  claim (result is none) == every rating: Text { known.has(rating) or not records.mentions(rating) }

  in_logs = records.logs.filter_map(log => unknown_in(log.line, log.flights, known))
  in_readings = records.readings.filter_map(each => unknown_in(each.line, each.totals, known))
  in_events = records.events.filter_map(event => {
    :rated(rating) = event.action else return none
    refusal_of(event.line, rating, known)
  })

  (in_logs + in_readings + in_events).min_by(each => each.line)
}

fn unknown_in(line: Int, counts: Counts, known: Set<Text>) -> Refusal? {
  claim (result is none) == every rating, _ in counts { known.has(rating) }

  for rating, _ in counts {
    if refusal_of(line, rating, known) is some(refusal) { return refusal }
  }

  none
}

fn refusal_of(line: Int, rating: Str, known: Set<Text>) -> Refusal? {
  if known.has(rating) { none } else { Refusal { line, fault: :unknown_rating(rating) } }
}
