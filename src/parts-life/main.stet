import cli
import io
import parts_life { Assessment, Fleet, Records, assess, parse_moment, release }

// Works out the life that's left in aircraft parts, and finds the gaps in their records.
type Command =
  | report(file: cli.File, When)                    // list every part, assembly and gap
  | history(file: cli.File, serial: Text, When)     // trace one part back to manufacture
  | release(file: cli.File, serial: Text, Service)  // print a release statement, or what blocks it

data When {
  at: Text,  // the date (at its start, in UTC) or the RFC 3339 time to answer for
}

data Service {
  at: Text,        // the date (at its start, in UTC) or the RFC 3339 time to answer for
  rating: Rating,  // the service to release it for. An aircraft's engines keep their own ratings
}

// A statement names its rating even if no limit is looked up for it, so it can't be just any text.
type Rating = Text where is_word(it), "has to be one word"

fn is_word(text: Str) -> Bool {
  not text.is_empty() and text.chars.all(char => char != ' ' and not char.is_unsafe_to_print())
}

Command is cli.Cli
When is cli.Cli { at as "--at DATE" }
Service is cli.Cli { at as "--at DATE", rating as "--rating RATING" }

type Trouble = bad_date(Text) | cut_short(line: Int) | unknown_serial(Text) | not_life_limited(Text)

Trouble is Shown {
  fn text(self) -> Text {
    match self {
      :bad_date(text) => "--at needs a date or an RFC 3339 time, and not {text}"
      :cut_short(line) => "line {line}: the last line has no line end, so the file may be cut short"
      :unknown_serial(serial) => "{serial} hasn't been made or acquired by then"
      :not_life_limited(serial) => "{serial} has no limit of its own, so ask about a part in it"
    }
  }
}

fn main() -> u8 {
  command = cli.read<Command>("parts-life") catch e { return cli.report(e) }
  run(command) catch e {
    io.print_error("parts-life: {e}")
    2
  }
}

fn run(command: Command) -> u8 {
  match command {
    :report(file, when) => {
      as_of = read_moment(when.at)
      io.write_stdout(parts_life.fleet_report(load(file), as_of))
      0
    }
    :history(file, serial, when) => {
      as_of = read_moment(when.at)
      fleet = load(file)
      assessment = assess_one(fleet, serial, as_of)
      part = assessment.own_part() else fail Trouble.not_life_limited(serial)
      io.write_stdout(parts_life.history_report(fleet.items[serial], part.history))
      0
    }
    :release(file, serial, service) => {
      as_of = read_moment(service.at)
      decision = release(assess_one(load(file), serial, as_of), service.rating)
      io.write_stdout(match decision {
        :released(statement) => parts_life.statement_report(statement)
        :blocked(blockers) => parts_life.blocked_report(serial, as_of, blockers)
      })

      if decision is :released(_) { 0 } else { 1 }
    }
  }
}

fn read_moment(text: Str) -> Moment { parse_moment(text) else fail Trouble.bad_date(text) }

fn load(file: cli.File) -> Fleet { Fleet.new(read_records(io.read_text(file.path()))) }

// A file that may be cut short is refused as that, ahead of other mistakes in it. But a whole file
// from another system can look cut too, if it has that system's line ends or end mark. Parsing
// tells the two apart, so it comes first.
fn read_records(text: Str) -> Records {
  records = parts_life.parse(text) catch e {
    is_from_another_system = e.mistake is :bad_line_end | :unprintable
    if not is_from_another_system { refuse_if_cut_short(text) }
    fail e
  }

  // What's left of a line that was cut can still be a record, with too few flights.
  refuse_if_cut_short(text)
  records
}

fn refuse_if_cut_short(text: Str) {
  is_whole = text.ends_with("\n") or text.trim_prefix("\u{feff}").is_empty()
  if not is_whole { fail Trouble.cut_short(text.count("\n") + 1) }
}

fn assess_one(fleet: Fleet, serial: Str, as_of: Moment) -> Assessment {
  var assessments = assess(fleet, as_of)
  assessments.swap_remove(serial) else fail Trouble.unknown_serial(serial)
}
