// Follows life-limited aircraft parts between assemblies and ratings. This is all that a caller can
// use. Each name is described in the module that it comes from.

pub module

import ./src/assessment as assessing
import ./src/fleet as fleets
import ./src/history as histories
import ./src/life
import ./src/logbook
import ./src/notation
import ./src/period
import ./src/records
import ./src/release as releasing
import ./src/report
import ./src/rides
import ./src/timeline

// The records, which can be built by hand or parsed.
pub type Records = records.Records
pub type Model = records.Model
pub type Kind = records.Kind
pub type Event = records.Event
pub type Action = records.Action
pub type Usage = records.Usage
pub type Reading = records.Reading
pub type Period = period.Period
pub type Flights = life.Flights
pub type Limit = life.Limit
pub type Unreadable = notation.Unreadable
pub type Mistake = notation.Mistake

pub fn parse(text: Str) -> Records fails Unreadable { notation.parse(text) }

pub fn parse_moment(text: Str) -> Moment? { period.parse_moment(text) }

// `Fleet.new` checks the records against each other.
pub type Fleet = fleets.Fleet
pub type Item = fleets.Item
pub type Timeline = timeline.Timeline
pub type Stay = timeline.Stay
pub type Logbook = logbook.Logbook
pub type Refusal = records.Refusal
pub type Fault = records.Fault

// Where each item stands at one moment.
pub type Assessment = assessing.Assessment
pub type Part = assessing.Part
pub type RatingSource = rides.RatingSource
pub type Outlook = assessing.Outlook
pub type Remaining = assessing.Remaining
pub type History = histories.History
pub type Stretch = histories.Stretch
pub type Gap = histories.Gap
pub type Reason = histories.Reason
pub type Life = life.Life
pub type Charge = life.Charge

pub fn assess(fleet: Fleet, as_of: Moment) -> Map<Text, Assessment> {
  assessing.assess(fleet, as_of)
}

// Whether an item can have a release statement.
pub type Decision = releasing.Decision
pub type Statement = releasing.Statement
pub type Blocker = releasing.Blocker
pub type Problem = releasing.Problem

pub fn release(assessment: Assessment, rating: Str) -> Decision {
  releasing.release(assessment, rating)
}

// The answers, in words.
pub fn fleet_report(fleet: Fleet, as_of: Moment) -> Text { report.fleet_report(fleet, as_of) }

pub fn history_report(item: Item, history: History) -> Text { report.history_report(item, history) }

pub fn statement_report(statement: Statement) -> Text { report.statement_report(statement) }

pub fn blocked_report(serial: Str, as_of: Moment, blockers: [Blocker]) -> Text {
  report.blocked_report(serial, as_of, blockers)
}
