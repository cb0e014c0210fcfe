// Words the library's answers for people.

import printf
import unicode
import ./assessment { Assessment, Part, Remaining, assess }
import ./fleet { Fleet, Item }
import ./history { Gap, History, Stretch }
import ./period { moment_text }
import ./records { Action }
import ./release { Blocker, Problem, Statement }

// Every life-limited part with its gaps, and every assembly. A scrapped part is left out, unless it
// went on flying.
pub fn fleet_report(fleet: Fleet, as_of: Moment) -> Text {
  var parts = List<List<Text>>(), assemblies = List<List<Text>>(), gaps = List<List<Text>>()
  assessments = assess(fleet, as_of)
  for serial in assessments.keys().sorted() {
    assessment = assessments[serial]
    item = fleet.item(serial)
    if item.kind != :part {
      assemblies.append(outlook_rows(assessment, item.ratings.at(as_of)))
    }

    part = assessment.own_part() else continue
    history = part.history
    if history.scrapped_at is not none and not history.has_flown_as_scrap() { continue }
    parts.push([
      serial,
      part.model.name,
      item.assemblies.at(as_of) else "-",
      life_text(history),
      flights_left_text(part),
    ])

    for (period, reason) in missing_evidence(history) { gaps.push([serial, period, reason]) }
  }

  line_text("As of {moment_text(as_of)}")
    + section(["Part", "Model", "In", "Life used", "Flights left"], parts, "No life-limited parts.")
    + section(["Assembly", "Rating", "Flights left", "Limited by"], assemblies, "No assemblies.")
    + section(["Part", "Gap", "Reason"], gaps, "No gaps.")
}

// For a part that has a row in the report.
fn flights_left_text(part: Part) -> Text {
  history = part.history
  if history.scrapped_at is some(at) {
    return "none: logged as flying after it was scrapped on {moment_text(at)}"
  }

  left = part.model.limits.map((rating, limit) => {
    flights = history.life.flights_left(limit)
    remaining: Remaining = if history.is_complete() { :exactly(flights) } else { :at_most(flights) }
    "{remaining_text(remaining)} at {rating}"
  })

  left.join("; ")
}

fn outlook_rows(assessment: Assessment, current_rating: Str?) -> List<List<Text>> {
  var rows = List<List<Text>>()
  for rating in ratings_to_show(assessment, current_rating) {
    outlook = assessment.outlook(rating) else return [[assessment.serial, "-", "no parts", "-"]]
    label = if current_rating == rating { "{rating} (current)" } else { rating }
    rows.push([
      assessment.serial,
      label + engines_text(assessment, rating),
      remaining_text(outlook.remaining),
      limiting_part_text(assessment, outlook.limited_by),
    ])
  }

  rows
}

fn ratings_to_show(assessment: Assessment, current_rating: Str?) -> List<Text> {
  var ratings = assessment.ratings()

  // An engine's own rating is shown even if no part has a limit for it.
  if current_rating is some(current) { ratings.push_unique(current) }
  if not ratings.is_empty() { return ratings }

  harder = assessment.harder_ratings()
  harder + [stand_in_for_all_but(harder)]
}

// If engines decide for every part, then all ratings but the harder ones have the same outlook, as
// each part counts at its engine's. So any name that isn't a harder rating can stand in for them,
// and their row's label is such a name: "any" is used only if none is harder, and no rating that's
// read from text has a space in it.
fn stand_in_for_all_but(harder: [Text]) -> Text {
  if harder.is_empty() { "any" } else { "any other" }
}

// A scrapped part may have no row of its own to explain the figure.
fn limiting_part_text(assessment: Assessment, serial: Str) -> Text {
  is_scrapped = assessment.parts.any(part => {
    part.history.scrapped_at is not none and part.history.serial == serial
  })

  if is_scrapped { "{serial} (scrapped)" } else { serial }
}

// Engines keep their own ratings, so a figure that depends on any but `rating` has to name them.
fn engines_text(assessment: Assessment, rating: Str) -> Text {
  var ratings = Set<Text>()
  for part in assessment.parts {
    if part.rating is :engine(engine_rating) { ratings.add(engine_rating) }
  }

  if ratings.all(each => each == rating) { return "" }
  " with engines at {ratings.keys().sorted().join(" and ")}"
}

// What happened to one part, and the evidence for each period of its life. The history has to be
// that item's own, which isn't checked.
pub fn history_report(item: Item, history: History) -> Text {
  events = item.events_until(history.as_of).map(((at, action)) => event_row(at, action))
  line_text("History of {item.serial} as of {moment_text(history.as_of)}")
    + line_text("Life used: {life_text(history)}")
    + table_text(["Date", "Event"], events)
    + section(
      ["Period", "Log of", "Model", "Flights/limit"],
      history.stretches.map(stretch_row),
      "No logs.",
    )
    + section(
      ["Gap", "Reason"],
      missing_evidence(history).map(((period, reason)) => [period, reason]),
      "No gaps.",
    )
}

fn event_row(at: Moment, action: Action) -> List<Text> {
  event: Text = match action {
    :made(model) => "made as {model}"
    :acquired(model) => "acquired as {model}"
    :removed(assembly) => "removed from {assembly}"
    :modified(model) => "modified to {model}"
    :rated(rating) => "rated {rating}"
    :overhauled => "overhauled"
    :installed(assembly) => "installed in {assembly}"
    :scrapped => "scrapped"
  }

  [moment_text(at), event]
}

fn stretch_row(stretch: Stretch) -> List<Text> {
  charges = stretch.charges.map(charge => "{charge.flights}/{charge.limit} at {charge.rating}")
  flights: Text = if charges.is_empty() { "idle" } else { charges.join(" + ") }
  source = if stretch.is_worked_out { "{stretch.carrier} (by readings)" } else { stretch.carrier }
  ["{stretch.period}", source, stretch.model, flights]
}

pub fn statement_report(statement: Statement) -> Text {
  assessment = statement.assessment
  var rows = List<List<Text>>()
  for part in assessment.parts {
    rating = part.rating_under(statement.rating) else panic("a released part has a rating")
    flights = part.flights_left(statement.rating) else panic("a released part has a limit")
    history = part.history
    rows.push([
      history.serial,
      part.model.name,
      moment_text(history.first_seen),
      life_text(history),
      "{flights.with_commas()} at {rating}",
    ])
  }

  left = statement.flights.with_noun("flight", "flights")
  service = statement.rating + engines_text(assessment, statement.rating)
  line_text("RELEASED: {assessment.serial} as of {moment_text(assessment.as_of)}")
    + line_text("{left} left at {service}, limited by {statement.limited_by}.")
    + line_text("Each part below is accounted for since its manufacture.")
    + table_text(["Part", "Model", "Made", "Life used", "Flights left"], rows.sorted())
}

pub fn blocked_report(serial: Str, as_of: Moment, blockers: [Blocker]) -> Text {
  rows: List<List<Text>> = blockers
    .sorted_by(blocker => blocker.serial[..])
    .map(blocker => [blocker.serial, problem_text(blocker.problem)])
  line_text("BLOCKED: {serial} as of {moment_text(as_of)}")
    + table_text(["Serial", "Problem"], rows)
}

fn problem_text(problem: Problem) -> Text {
  match problem {
    :no_parts => "no life-limited parts are on record in it"
    :scrapped(at) => "it was scrapped on {moment_text(at)}"
    :no_manufacture_record(first_seen) => gap_problem_text(origin_text(first_seen))
    :gap(gap) => gap_problem_text(gap_text(gap))
    :unrated_engine => "its engine has no rating"
    :no_limit(rating) => "it has no limit at {rating}"
    :harder_rating(rating, engine_rating) =>
      "its engine is rated {engine_rating}, and {rating} is harder"
    :no_flights_left => "it has no flights left"
    :unknown_rating(rating) => "there's no rating {rating}"
  }
}

fn gap_problem_text(gap: (Text, Text)) -> Text {
  (period, reason) = gap
  "gap {period}: {reason}"
}

fn remaining_text(remaining: Remaining) -> Text {
  match remaining {
    :exactly(flights) => flights.with_commas()
    :at_most(flights) => "at most {flights.with_commas()}"
    :no_limit => "none approved"
  }
}

fn life_text(history: History) -> Text {
  amount = if history.is_complete() { "{history.life}" } else { "at least {history.life}" }
  if history.life.is_overrun() { "{amount} (overrun)" } else { amount }
}

// Each period that lacks evidence, and why.
fn missing_evidence(history: History) -> List<(Text, Text)> {
  gaps = history.gaps.map(gap_text)
  if history.has_manufacture_record { gaps } else { [origin_text(history.first_seen)] + gaps }
}

fn origin_text(first_seen: Moment) -> (Text, Text) {
  ("before {moment_text(first_seen)}", "no record of manufacture")
}

fn gap_text(gap: Gap) -> (Text, Text) {
  the_log = if gap.is_worked_out { "the log worked out from" } else { "the log on" }
  reason: Text = match gap.reason {
    :no_log => "no log of flights or storage"
    :spans_a_change(line) => "{the_log} line {line} spans a move, a modification or a new rating"
    :unfinished_log(line) => "{the_log} line {line} ends later"
    :unrated_engine(line) => "its engine has no rating for the flights on line {line}"
    :no_limit(line, rating) => "it has no limit at {rating} for the flights on line {line}"
    :harder_rating(line, rating, engine_rating) =>
      "{the_log} line {line} has flights at {rating}, but its engine is rated {engine_rating}"
  }

  ("{gap.period}", reason)
}

// A library's caller can give a name any characters, so they're made safe here as they are in a
// table.
fn line_text(text: Str) -> Text { "{printf.replace_control_chars(text)}\n" }

fn section(headings: List<Text>, rows: List<List<Text>>, if_empty: Str) -> Text {
  if rows.is_empty() { "\n{if_empty}\n" } else { table_text(headings, rows) }
}

fn table_text(headings: List<Text>, rows: List<List<Text>>) -> Text {
  "\n" + unicode.format_table([headings] + rows, [])
}
