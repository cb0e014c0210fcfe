// What a certification writer supplies, and why it can be refused. Each record has a `line`, which
// is only used to point at it in a refusal or a report.

import ./life { Limit }

pub type Kind =
  | aircraft  // is never installed in anything
  | engine    // has a rating of its own, which applies to the parts in it
  | assembly  // holds parts, and passes its flights down to them
  | part      // holds nothing, and always has limits

// A part number. It's life-limited if it has any limits, each of which is for one rating.
pub data Model { line: Int, name: Text, kind: Kind, limits: Map<Text, Limit> }

pub fn Model.is_life_limited(self) -> Bool { not @limits.is_empty() }

pub type Action =
  | made(model: Text)
  | acquired(model: Text)  // first seen, with no record of its manufacture
  | removed(assembly: Text)
  | modified(model: Text)
  | rated(rating: Text)
  | overhauled
  | installed(assembly: Text)

pub data Event { line: Int, at: Moment, serial: Text, action: Action }

// The order of the records in each list has no meaning.
pub data Records { models: List<Model> = [], events: List<Event> = [] }
