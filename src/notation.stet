// Reads records from text, one to a line. README.md describes the notation.

import unicode
import ./life { Flights, Limit }
import ./period { Period, parse_moment }
import ./records { Action, Counts, Event, Kind, Model, Reading, Records, Usage }

pub data Unreadable { line: Int, mistake: Mistake }

Unreadable is Shown {
  fn text(self) -> Text { "line {@line}: {@mistake.message()}" }
}

pub type Mistake =
  | bad_line_end
  | unprintable
  | invisible(Char)
  | unknown_record
  | bad_kind
  | bad_moment
  | bad_period
  | bad_count
  | bad_limit
  | repeated_rating

pub fn Mistake.message(self) -> Text {
  match self {
    :bad_line_end => "a line has to end with LF or CR LF"
    :unprintable => "the line has a control character"
    :invisible(char) => "the line has an invisible character, U+{Int(char).hex(4).upper_ascii()}"
    :unknown_record => "expected a model, an event or a log"
    :bad_kind => "a model's kind is aircraft, engine, assembly or part"
    :bad_moment => "expected a date such as 2020-01-31, or a time such as 2020-01-31T14:00:00Z"
    :bad_period => "expected a period such as 2020-01-01..2020-02-01, which ends after it begins"
    :bad_count => "expected a rating and a whole number, such as standard=120"
    :bad_limit => "a limit is at least 1"
    :repeated_rating => "a rating is named twice"
  }
}

pub fn parse(text: Str) -> Records fails Unreadable {
  var records = Records {}

  // `lines` drops an opening byte order mark.
  for index, content in text.lines() {
    line = index + 1
    read_line(edit records, line, content) catch mistake { fail Unreadable { line, mistake } }
  }

  records
}

fn read_line(edit records: Records, line: Int, content: Str) fails Mistake {
  words = words_of(content)
  match words {
    [] => {}
    ["rating", name] => records.ratings.push(name)
    ["model", name, kind, ..] => records.models.push(read_model(line, name, kind, words[3..]))
    [when, serial, "flew", _, ..] | [when, serial, "stored"] => records.logs.push(Usage {
      line,
      serial,
      period: read_period(when),
      flights: read_counts(words[3..]),
    })
    [when, serial, "had", "flown", _, ..] => records.readings.push(Reading {
      line,
      at: read_moment(when),
      serial,
      totals: read_counts(words[4..]),
    })
    [when, serial, ..] => {
      action = read_action(words[2..]) else fail :unknown_record
      records.events.push(Event { line, at: read_moment(when), serial, action })
    }
    else => fail :unknown_record
  }
}

// The words before any comment. Refuses a line that a person wouldn't see as it's read here. It's
// inline since a call for each line slows parsing by about 3%.
inline fn words_of(content: Str) -> List<Str> fails Mistake {
  // An editor may show what follows as a line of its own, which a comment here would swallow.
  if content.trim().chars.any(is_line_break) { fail :bad_line_end }

  // A # inside a word is part of it, so that ENG#1 and ENG#2 don't become the same serial.
  var words = content.words().list()
  if words.find_where(word => word.starts_with("#")) is some(comment) { words.truncate(comment) }

  // Names are printed in reports, where these could hide or forge a line.
  if words.any(word => word.chars.any(char => char.is_unsafe_to_print())) { fail :unprintable }

  // With one of these, two names could differ and look the same.
  for word in words {
    if word.is_ascii() { continue }
    for char in word.chars {
      if char.is_space() or unicode.is_default_ignorable(char) { fail :invisible(char) }
    }
  }

  words
}

fn is_line_break(char: Char) -> Bool {
  char is '\r' | '\u{b}' | '\u{c}' | '\u{85}' | '\u{2028}' | '\u{2029}'
}

fn read_model(line: Int, name: Str, kind_name: Str, words: [Str]) -> Model fails Mistake {
  kind = Kind.from_name(kind_name) else fail :bad_kind
  var limits = Map<Text, Limit>()
  for rating, count in read_counts(words) { limits[rating] = Limit.of(count) else fail :bad_limit }
  Model { line, name, kind, limits }
}

fn read_action(words: [Str]) -> Action? {
  match words {
    ["made", "as", model] => :made(model)
    ["acquired", "as", model] => :acquired(model)
    ["installed", "in", assembly] => :installed(assembly)
    ["removed", "from", assembly] => :removed(assembly)
    ["modified", "to", model] => :modified(model)
    ["rated", rating] => :rated(rating)
    ["overhauled"] => :overhauled
    ["scrapped"] => :scrapped
    else => none
  }
}

fn read_moment(word: Str) -> Moment fails Mistake { parse_moment(word) else fail :bad_moment }

fn read_period(word: Str) -> Period fails Mistake {
  (from, some(until)) = word.cut_text("..") else fail :bad_period
  Period.between(read_moment(from), read_moment(until)) else fail :bad_period
}

// Reads words such as standard=120.
fn read_counts(words: [Str]) -> Counts fails Mistake {
  var counts = Counts()
  for word in words {
    (rating, some(digits)) = word.cut('=') else fail :bad_count
    if rating.is_empty() { fail :bad_count }
    if counts.has(rating) { fail :repeated_rating }
    counts[rating] = Flights.of(digits.to_int() else fail :bad_count) else fail :bad_count
  }

  counts
}
