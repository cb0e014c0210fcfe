import cli
import io
import ./fleet { Fleet }
import ./notation
import ./period { parse_moment }
import ./report

// Works out the life that's left in aircraft parts, and finds the gaps in their records.
type Command =
  | report(file: cli.File, When)  // list every part, assembly and gap

data When {
  at: Text,  // the date (at its start, in UTC) or the RFC 3339 time to answer for
}

Command is cli.Cli
When is cli.Cli { at as "--at DATE" }

type Trouble = bad_date(Text)

Trouble is Shown {
  fn text(self) -> Text {
    match self {
      :bad_date(text) => "--at needs a date or an RFC 3339 time, and not {text}"
    }
  }
}

fn main() -> u8 {
  command = cli.read<Command>("parts-life") catch e { return cli.report(e) }
  run(command) catch e {
    io.print_error("parts-life: {e}")
    2
  }
}

fn run(command: Command) -> u8 {
  match command {
    :report(file, when) => {
      as_of = read_moment(when.at)
      io.write_stdout(report.fleet_report(load(file), as_of))
      0
    }
  }
}

fn read_moment(text: Str) -> Moment { parse_moment(text) else fail Trouble.bad_date(text) }

fn load(file: cli.File) -> Fleet { Fleet.new(notation.parse(io.read_text(file.path()))) }
