import ./helpers { day }
import ./life { Limit }
import ./records { Action, Event, Model, Records }
import ./release { release }

// Each kind of report on an engine in an aircraft, which both have their names from the caller.
fn reports_on(name: Str) -> Text {
  limits = Map<Text, Limit>.of_pairs([("R{name}", 10)])
  models: List<Model> = [
    Model { line: 0, name: "JET{name}", kind: :aircraft, limits: Map() },
    Model { line: 0, name: "FAN{name}", kind: :engine, limits },
  ]

  actions: List<(Text, Action)> = [
    ("N{name}", :made("JET{name}")),
    ("E{name}", :made("FAN{name}")),
    ("E{name}", :rated("R{name}")),
    ("E{name}", :installed("N{name}")),
  ]

  events = actions.map(((serial, action)) => Event { line: 0, at: day(0), serial, action })
  fleet = Fleet.new(Records { models, events })
  aircraft = assess(fleet, day(0))["N{name}"]
  :released(statement) = release(aircraft, "S{name}") else panic("it's new")
  :blocked(blockers) = release(assess(fleet, day(1))["N{name}"], name) else panic("it has a gap")

  fleet_report(fleet, day(0))
    + history_report(fleet.item("E{name}"), aircraft.parts[0].history)
    + statement_report(statement)
    + blocked_report("N{name}", day(1), blockers)
}

// A caller who builds `Records` doesn't go through the notation, which refuses such names.
test "no name adds a line to a report, or a character that a terminal would act on" (name: Text) {
  reports = reports_on(name)
  expect reports.count("\n") == reports_on("1").count("\n")
  expect reports.chars.all(char => char == '\n' or not char.is_unsafe_to_print())
}
