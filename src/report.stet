// Words the library's answers for people.

import unicode
import ./assessment { Assessment, Remaining, assess }
import ./fleet { Fleet }
import ./history { Gap, History }
import ./period { moment_text }

// Every life-limited part, every assembly that has any, and every gap.
pub fn fleet_report(fleet: Fleet, as_of: Moment) -> Text {
  var parts = List<List<Text>>(), assemblies = List<List<Text>>(), gaps = List<List<Text>>()
  assessments = assess(fleet, as_of)
  for serial in assessments.keys().sorted() {
    assessment = assessments[serial]
    item = fleet.item(serial)
    if item.kind != :part {
      assemblies.append(outlook_rows(assessment, item.ratings.at(as_of)))
    }

    part = assessment.own_part() else continue
    history = part.history
    bound = if history.is_complete() { "" } else { "at most " }
    left = part.model.limits.map((rating, limit) => {
      "{bound}{history.life.flights_left(limit).with_commas()} at {rating}"
    })

    parts.push([
      serial,
      part.model.name,
      item.assemblies.at(as_of) else "-",
      life_text(history),
      left.join("; "),
    ])

    for (period, reason) in missing_evidence(history) { gaps.push([serial, period, reason]) }
  }

  "As of {moment_text(as_of)}\n"
    + section(["Part", "Model", "In", "Life used", "Flights left"], parts, "No life-limited parts.")
    + section(["Assembly", "Rating", "Flights left", "Limited by"], assemblies, "No assemblies.")
    + section(["Part", "Gap", "Reason"], gaps, "No gaps.")
}

fn outlook_rows(assessment: Assessment, current_rating: Str?) -> List<List<Text>> {
  var ratings = assessment.ratings(), rows = List<List<Text>>()

  // An engine's own rating is shown even if no part has a limit for it.
  if current_rating is some(current) { ratings.push_unique(current) }
  if ratings.is_empty() { ratings.push("any") }
  for rating in ratings {
    outlook = assessment.outlook(rating) else return [[assessment.serial, "-", "no parts", "-"]]
    label = if current_rating == rating { "{rating} (current)" } else { rating }
    rows.push([assessment.serial, label, remaining_text(outlook.remaining), outlook.limited_by])
  }

  rows
}

fn remaining_text(remaining: Remaining) -> Text {
  match remaining {
    :exactly(flights) => flights.with_commas()
    :at_most(flights) => "at most {flights.with_commas()}"
    :no_limit => "none approved"
  }
}

fn life_text(history: History) -> Text {
  amount = if history.is_complete() { "{history.life}" } else { "at least {history.life}" }
  if history.life.is_overrun() { "{amount} (overrun)" } else { amount }
}

// Each period that lacks evidence, and why.
fn missing_evidence(history: History) -> List<(Text, Text)> {
  gaps = history.gaps.map(gap_text)
  if history.has_manufacture_record { gaps } else { [origin_text(history.first_seen)] + gaps }
}

fn origin_text(first_seen: Moment) -> (Text, Text) {
  ("before {moment_text(first_seen)}", "no record of manufacture")
}

fn gap_text(gap: Gap) -> (Text, Text) {
  reason: Text = match gap.reason {
    :no_log => "no log of flights or storage"
    :spans_a_change(line) => "the log on line {line} spans a move, a modification or a new rating"
    :unfinished_log(line) => "the log on line {line} ends later"
    :unrated_engine(line) => "its engine has no rating for the flights on line {line}"
    :no_limit(line, rating) => "it has no limit at {rating} for the flights on line {line}"
  }

  ("{gap.period}", reason)
}

fn section(headings: List<Text>, rows: List<List<Text>>, if_empty: Str) -> Text {
  if rows.is_empty() {
    "\n{if_empty}\n"
  } else {
    "\n" + unicode.format_table([headings] + rows, [])
  }
}
