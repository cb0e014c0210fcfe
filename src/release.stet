// Decides whether an item can have a release statement.

import ./assessment { Assessment, Part, assess, is_empty_engine }
import ./fleet { Fleet, always_has_model }
import ./history { Gap }
import ./life { Flights }
import ./records { Records }
import ./rides { carries_itself, is_within }

// Only `release` can make one.
pub type Statement {
  pub readonly assessment: Assessment,
  pub readonly rating: Text,
  pub readonly flights: Flights,
  pub readonly limited_by: Text,
}
  // It covers something, and every part can make the flights that it states.
  claim not @assessment.parts.is_empty() and @flights >= 1
  claim every part in @assessment.parts { part.can_fly(@flights, @rating) }

  // They can make them at the rating that it states too, whatever their engines are rated.
  claim every part in @assessment.parts {
    if part.model.limits.get(@rating) is some(limit) {
      part.history.life.has_room_for(@flights, limit)
    }
  }

  // The part that it names can't make one flight more.
  claim any part in @assessment.parts {
    part.history.serial == @limited_by and not part.can_fly(@flights + 1, @rating)
  }

  claim @assessment.known_ratings.has(@rating)
  claim @assessment.empty_engines.is_empty()
  claim every part in @assessment.parts { part.history.scrapped_at is none }

  // Every part has evidence for every moment since it was made.
  claim every part in @assessment.parts {
    part.history.has_manufacture_record and every moment: Moment {
      if part.history.first_seen <= moment < part.history.as_of {
        part.history.accounts_for(moment)
      }
    }
  }

pub type Decision = released(Statement) | blocked(List<Blocker>)

pub data Blocker { serial: Text, problem: Problem }

pub type Problem =
  | no_parts  // An item whose parts were never entered would otherwise pass.
  | scrapped(at: Moment)
  | no_manufacture_record(first_seen: Moment)
  | gap(Gap)
  | unrated_engine
  | no_limit(rating: Text)
  | harder_rating(rating: Text, engine_rating: Text)
  | no_flights_left
  | unknown_rating(rating: Text)  // This is given for the item that was asked about.

// Releases the item for service at this rating, or gives every reason why not.
pub fn release(assessment: Assessment, rating: Str) -> Decision {
  claim (result is :released(_))
    == (not assessment.parts.is_empty()
      and assessment.empty_engines.is_empty()
      and assessment.known_ratings.has(rating)
      and every part in assessment.parts { is_fit(part, rating) })
  claim if result is :released(statement) {
    identical(statement.assessment, assessment) and statement.rating == rating
  }

  // A statement's figures are the outlook's.
  claim if result is :released(statement) and assessment.outlook(rating) returns found {
    found is some(expected)
      and expected.limited_by == statement.limited_by
      and expected.remaining == :exactly(statement.flights)
  }

  claim if result is :blocked(blockers) { not blockers.is_empty() }

  // Every problem is given, and nothing else.
  claim if result is :blocked(blockers) {
    every blocker: Blocker { blockers.has(blocker) == blocker.is_in(assessment, rating) }
  }

  var empty = assessment.empty_engines
  if assessment.parts.is_empty() { empty.push_unique(assessment.serial) }
  var blockers = empty.map(serial => Blocker { serial, problem: :no_parts })
    + assessment.parts.flat_map(part => blockers_of(part, rating))
  if not assessment.known_ratings.has(rating) {
    blockers.push(Blocker { serial: assessment.serial, problem: :unknown_rating(rating) })
  }

  if not blockers.is_empty() { return :blocked(blockers) }

  outlook = assessment.outlook(rating) else panic("an item with parts has an outlook")
  :exactly(flights) = outlook.remaining else panic("parts with no problems have an exact outlook")
  :released(Statement { assessment, rating, flights, limited_by: outlook.limited_by })
}

fn blockers_of(part: Part, rating: Str) -> List<Blocker> {
  claim result.is_empty() == is_fit(part, rating)
  claim every blocker: Blocker {
    result.has(blocker)
      == (blocker.serial == part.history.serial and has_problem(part, blocker.problem, rating))
  }

  problems_of(part, rating).map(problem => Blocker { serial: part.history.serial, problem })
}

fn problems_of(part: Part, rating: Str) -> List<Problem> {
  claim result.is_empty() == is_fit(part, rating)
  claim every problem: Problem { result.has(problem) == has_problem(part, problem, rating) }

  history = part.history
  var problems = List<Problem>()
  if history.scrapped_at is some(at) { problems.push(:scrapped(at)) }
  if not history.has_manufacture_record {
    problems.push(:no_manufacture_record(history.first_seen))
  }

  for gap in history.gaps { problems.push(:gap(gap)) }

  // Settling the history's problems first makes the proof quicker.
  prove every problem: Problem {
    problems.has(problem)
      == (problem is :scrapped(_) | :no_manufacture_record(_) | :gap(_)
        and has_problem(part, problem, rating))
  }

  own_rating = part.rating_under(rating) else return problems + [:unrated_engine]
  if part.model.is_harder(rating, own_rating) { problems.push(:harder_rating(rating, own_rating)) }
  match part.model.limits.get(own_rating) {
    none => problems.push(:no_limit(own_rating))
    some(limit) => if history.life.flights_left(limit) == 0 { problems.push(:no_flights_left) }
  }

  problems
}

// The rest are promises that span several modules, and then the terms for claims.

pub proof fn no_empty_engine_is_released(
  fleet: Fleet,
  as_of: Moment,
  engine: Str,
  holder: Str,
  rating: Str,
) {
  require is_empty_engine(fleet, engine, as_of), is_within(fleet, engine, holder, as_of)

  claim if assess(fleet, as_of).get(holder) is some(assessment) {
    release(assessment, rating) is :blocked(_)
  }
}

// The holder can be the part itself.
pub proof fn no_scrapped_part_is_released(
  fleet: Fleet,
  scrapped_at: Moment,
  as_of: Moment,
  serial: Str,
  holder: Str,
  rating: Str,
) {
  require fleet.shows(serial, scrapped_at, :scrapped), scrapped_at <= as_of
  require holder == serial or is_within(fleet, serial, holder, as_of)

  claim if assess(fleet, as_of) returns assessments
      and assessments.has(serial)
      and assessments.get(holder) is some(assessment) {
    release(assessment, rating) is :blocked(_)
  }

  always_has_model(fleet, serial)
  carries_itself(fleet, serial)
  prove if fleet.items.get(serial) is some(item) and item.first_seen <= as_of {
    fleet.model_at(item, as_of) is some(model) and not model.limits.is_empty()
  }

  prove is_within(fleet, serial, holder, as_of)
  prove if assess(fleet, as_of) returns assessments
      and assessments.has(serial)
      and assessments.get(holder) is some(assessment) {
    any part in assessment.parts {
      part.history.serial == serial and part.history.scrapped_at is not none
    }
  }
}

pub proof fn nothing_is_released_at_an_unknown_rating(
  records: Records,
  as_of: Moment,
  serial: Str,
  rating: Str,
) {
  require not records.knows(rating)

  claim if Fleet.new(records) returns fleet
      and assess(fleet, as_of).get(serial) is some(assessment) {
    release(assessment, rating) is :blocked(_)
  }
}

spec fn is_fit(part: Part, rating: Str) -> Bool { part.is_documented() and part.can_fly(1, rating) }

spec fn Blocker.is_in(self, assessment: Assessment, rating: Str) -> Bool {
  is_empty = assessment.empty_engines.has(@serial)
    or (@serial == assessment.serial and assessment.parts.is_empty())

  match @problem {
    :no_parts => is_empty
    :unknown_rating(asked) =>
      @serial == assessment.serial and asked == rating and not assessment.known_ratings.has(rating)
    else => any part in assessment.parts {
      part.history.serial == @serial and has_problem(part, @problem, rating)
    }
  }
}

spec fn has_problem(part: Part, problem: Problem, rating: Str) -> Bool {
  opaque

  match problem {
    :no_parts | :unknown_rating(_) => false
    :scrapped(at) => part.history.scrapped_at == at
    :no_manufacture_record(first_seen) =>
      not part.history.has_manufacture_record and first_seen == part.history.first_seen
    :gap(gap) => part.history.gaps.has(gap)
    :unrated_engine => part.rating == :unrated_engine
    :no_limit(own_rating) =>
      part.counts_at(own_rating, rating) and not part.model.limits.has(own_rating)
    :harder_rating(asked, engine_rating) => asked == rating
      and part.rating == :engine(engine_rating)
      and not part.model.allows_no_more(engine_rating, rating)
    :no_flights_left => any own_rating, limit in part.model.limits {
      part.counts_at(own_rating, rating) and not part.history.life.has_room_for(1, limit)
    }
  }
}
