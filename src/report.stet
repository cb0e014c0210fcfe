// Words the library's answers for people.

import printf
import unicode
import ./assessment { Assessment, Part, Remaining, assess }
import ./fleet { Fleet, Item }
import ./history { Gap, History, Stretch }
import ./period { moment_text }
import ./release { Blocker, Problem, Statement }

// Every life-limited part with its gaps, and every assembly. A scrapped part is left out, unless it
// went on flying.
pub fn fleet_report(fleet: Fleet, as_of: Moment) -> Text {
  var parts = List<List<Text>>(), assemblies = List<List<Text>>(), gaps = List<List<Text>>()
  assessments = assess(fleet, as_of)
  for serial in assessments.keys().sorted() {
    assessment = assessments[serial]
    item = fleet.item(serial)
    if item.kind != :part {
      assemblies.append(outlook_rows(fleet, assessment, item.ratings.at(as_of)))
    }

    part = assessment.own_part() else continue
    history = part.history
    if history.scrapped_at is not none and not history.has_flown_as_scrap() { continue }
    parts.push([
      serial,
      part.model.name,
      item.assemblies.at(as_of) else "-",
      life_text(history),
      flights_left_text(part),
    ])

    for (period, reason) in missing_evidence(history) { gaps.push([serial, period, reason]) }
  }

  line_text("As of {moment_text(as_of)}")
    + section(["Part", "Model", "In", "Life used", "Flights left"], parts, "No life-limited parts.")
    + section(["Assembly", "Rating", "Flights left", "Limited by"], assemblies, "No assemblies.")
    + section(["Part", "Gap", "Reason"], gaps, "No gaps.")
}

// For a part that has a row in the report.
fn flights_left_text(part: Part) -> Text {
  history = part.history
  if history.scrapped_at is some(at) {
    return "none: logged as flying after it was scrapped on {moment_text(at)}"
  }

  bound = if history.is_complete() { "" } else { "at most " }
  left = part.model.limits.map((rating, limit) => {
    "{bound}{history.life.flights_left(limit).with_commas()} at {rating}"
  })

  left.join("; ")
}

fn outlook_rows(fleet: Fleet, assessment: Assessment, current_rating: Str?) -> List<List<Text>> {
  var ratings = assessment.ratings(), rows = List<List<Text>>()

  // An engine's own rating is shown even if no part has a limit for it.
  if current_rating is some(current) { ratings.push_unique(current) }
  if ratings.is_empty() {
    ratings = assessment.harder_ratings()
    ratings.push(if ratings.is_empty() { "any" } else { "any other" })
  }

  for rating in ratings {
    outlook = assessment.outlook(rating) else return [[assessment.serial, "-", "no parts", "-"]]
    label = if current_rating == rating { "{rating} (current)" } else { rating }
    service = label + engines_text(assessment, rating)

    // A scrapped part may have no row of its own to explain the figure.
    is_scrapped = fleet.item(outlook.limited_by).is_scrapped_by(assessment.as_of)
    limited_by = if is_scrapped { "{outlook.limited_by} (scrapped)" } else { outlook.limited_by }
    rows.push([assessment.serial, service, remaining_text(outlook.remaining), limited_by])
  }

  rows
}

// Engines keep their own ratings, so a figure that depends on any but `rating` has to name them.
fn engines_text(assessment: Assessment, rating: Str) -> Text {
  var ratings = Set<Text>()
  for part in assessment.parts {
    if part.rating is :engine(engine_rating) { ratings.add(engine_rating) }
  }

  if ratings.all(each => each == rating) { return "" }
  " with engines at {ratings.keys().sorted().join(" and ")}"
}

// What happened to one part, and the evidence for each period of its life.
pub fn history_report(item: Item, history: History) -> Text {
  line_text("History of {item.serial} as of {moment_text(history.as_of)}")
    + line_text("Life used: {life_text(history)}")
    + table_text(["Date", "Event"], event_rows(item, history.as_of))
    + section(
      ["Period", "Log of", "Model", "Flights/limit"],
      history.stretches.map(stretch_row),
      "No logs.",
    )
    + section(
      ["Gap", "Reason"],
      missing_evidence(history).map(((period, reason)) => [period, reason]),
      "No gaps.",
    )
}

fn event_rows(item: Item, as_of: Moment) -> List<List<Text>> {
  // The sort is stable, so events at one moment come in the order in which they took effect.
  var events = List<(Moment, Text)>()
  origin = if item.has_manufacture_record { "made" } else { "acquired" }
  events.push((item.first_seen, "{origin} as {item.models.stays[0].name}"))
  for stay in item.assemblies.stays {
    events.push((stay.until else continue, "removed from {stay.name}"))
  }

  for stay in item.models.stays[1..] { events.push((stay.from, "modified to {stay.name}")) }
  for stay in item.ratings.stays { events.push((stay.from, "rated {stay.name}")) }
  for at in item.overhauls { events.push((at, "overhauled")) }
  for stay in item.assemblies.stays { events.push((stay.from, "installed in {stay.name}")) }
  if item.scrapped_at is some(at) { events.push((at, "scrapped")) }

  last = min(as_of, item.scrapped_at else as_of)
  events.retain(((at, _)) => at <= last)
  events.sorted_by(((at, _)) => at).map(((at, event)) => [moment_text(at), event])
}

fn stretch_row(stretch: Stretch) -> List<Text> {
  charges = stretch.charges.map(charge => "{charge.flights}/{charge.limit} at {charge.rating}")
  flights: Text = if charges.is_empty() { "idle" } else { charges.join(" + ") }
  source = if stretch.is_worked_out { "{stretch.carrier} (by readings)" } else { stretch.carrier }
  ["{stretch.period}", source, stretch.model, flights]
}

pub fn statement_report(statement: Statement) -> Text {
  assessment = statement.assessment
  var rows = List<List<Text>>()
  for part in assessment.parts {
    rating = part.rating_under(statement.rating) else panic("a released part has a rating")
    flights = part.flights_left(statement.rating) else panic("a released part has a limit")
    history = part.history
    rows.push([
      history.serial,
      part.model.name,
      moment_text(history.first_seen),
      life_text(history),
      "{flights.with_commas()} at {rating}",
    ])
  }

  left = statement.flights.with_noun("flight", "flights")
  service = statement.rating + engines_text(assessment, statement.rating)
  line_text("RELEASED: {assessment.serial} as of {moment_text(assessment.as_of)}")
    + line_text("{left} left at {service}, limited by {statement.limited_by}.")
    + line_text("Each part below is accounted for since its manufacture.")
    + table_text(["Part", "Model", "Made", "Life used", "Flights left"], rows.sorted())
}

pub fn blocked_report(serial: Str, as_of: Moment, blockers: [Blocker]) -> Text {
  rows: List<List<Text>> = blockers
    .sorted_by(blocker => blocker.serial[..])
    .map(blocker => [blocker.serial, problem_text(blocker.problem)])
  line_text("BLOCKED: {serial} as of {moment_text(as_of)}")
    + table_text(["Serial", "Problem"], rows)
}

fn problem_text(problem: Problem) -> Text {
  (period, reason) = match problem {
    :no_manufacture_record(first_seen) => origin_text(first_seen)
    :gap(gap) => gap_text(gap)
    :scrapped(at) => return "it was scrapped on {moment_text(at)}"
    :no_parts => return "no life-limited parts are on record in it"
    :unrated_engine => return "its engine has no rating"
    :no_limit(rating) => return "it has no limit at {rating}"
    :harder_rating(rating, engine_rating) =>
      return "its engine is rated {engine_rating}, and {rating} is harder"
    :no_flights_left => return "it has no flights left"
    :unknown_rating(rating) => return "there's no rating {rating}"
  }

  "gap {period}: {reason}"
}

fn remaining_text(remaining: Remaining) -> Text {
  match remaining {
    :exactly(flights) => flights.with_commas()
    :at_most(flights) => "at most {flights.with_commas()}"
    :no_limit => "none approved"
  }
}

fn life_text(history: History) -> Text {
  amount = if history.is_complete() { "{history.life}" } else { "at least {history.life}" }
  if history.life.is_overrun() { "{amount} (overrun)" } else { amount }
}

// Each period that lacks evidence, and why.
fn missing_evidence(history: History) -> List<(Text, Text)> {
  gaps = history.gaps.map(gap_text)
  if history.has_manufacture_record { gaps } else { [origin_text(history.first_seen)] + gaps }
}

fn origin_text(first_seen: Moment) -> (Text, Text) {
  ("before {moment_text(first_seen)}", "no record of manufacture")
}

fn gap_text(gap: Gap) -> (Text, Text) {
  the_log = if gap.is_worked_out { "the log worked out from" } else { "the log on" }
  reason: Text = match gap.reason {
    :no_log => "no log of flights or storage"
    :spans_a_change(line) => "{the_log} line {line} spans a move, a modification or a new rating"
    :unfinished_log(line) => "{the_log} line {line} ends later"
    :unrated_engine(line) => "its engine has no rating for the flights on line {line}"
    :no_limit(line, rating) => "it has no limit at {rating} for the flights on line {line}"
    :harder_rating(line, rating, engine_rating) =>
      "{the_log} line {line} has flights at {rating}, but its engine is rated {engine_rating}"
  }

  ("{gap.period}", reason)
}

// A library's caller can give a name any characters, so they're made safe here as they are in a
// table.
fn line_text(text: Str) -> Text { "{printf.replace_control_chars(text)}\n" }

fn section(headings: List<Text>, rows: List<List<Text>>, if_empty: Str) -> Text {
  if rows.is_empty() { "\n{if_empty}\n" } else { table_text(headings, rows) }
}

fn table_text(headings: List<Text>, rows: List<List<Text>>) -> Text {
  "\n" + unicode.format_table([headings] + rows, [])
}
