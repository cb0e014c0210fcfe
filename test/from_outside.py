#!/usr/bin/env python3
"""Adds the library to another project, as a user would, and runs README.md's sample there."""
import re
import subprocess
import tempfile
from pathlib import Path

library = Path(__file__).resolve().parent.parent
[sample] = re.findall(r"```stet\n(.*?)```", (library / "README.md").read_text(), re.DOTALL)

# Records that are built by hand, so that the types for those are tried too.
main = """
fn main() {
  as_of = parts_life.parse_moment("2020-01-01") else panic("it's a date")
  text = "model DISK part low=20\\n2020-01-01 D1 made as DISK"
  Console.print("{flights_released(text, "D1", "low", as_of) else 0}")

  limits = Map<Text, parts_life.Limit>.of_pairs([("low", 20)])
  period = parts_life.Period { from: as_of, until: as_of + 24h }
  flights = Map<Text, parts_life.Flights>.of_pairs([("low", 5), ("paved", 0)])
  fleet = Fleet.new(parts_life.Records {
    models: [parts_life.Model { line: 1, name: "DISK", kind: :part, limits }],
    events: [parts_life.Event { line: 2, at: as_of, serial: "D1", action: :made("DISK") }],
    logs: [parts_life.Usage { line: 3, serial: "D1", period, flights }],
    ratings: ["paved"],
  })

  assessments = assess(fleet, as_of + 48h)
  history = assessments["D1"].parts[0].history
  Console.print("{history.life} {history.gaps[0].period}")

  by_readings = Fleet.new(parts_life.Records {
    models: [parts_life.Model { line: 1, name: "JET", kind: :aircraft, limits }],
    events: [parts_life.Event { line: 2, at: as_of, serial: "N1", action: :made("JET") }],
    readings: [parts_life.Reading { line: 3, at: period.until, serial: "N1", totals: flights }],
    ratings: ["paved"],
  })

  Console.print("{assess(by_readings, period.until)["N1"].parts[0].history.life}")

  var records = parts_life.parse(text)
  records.events.push(parts_life.Event { line: 3, at: as_of, serial: "D1", action: :scrapped })
  if release(assess(Fleet.new(records), as_of)["D1"], "low") is :blocked(blockers) {
    Console.print(parts_life.blocked_report("D1", as_of, blockers).lines()[3])
  }
}
"""

with tempfile.TemporaryDirectory() as folder:
    user = Path(folder, "user")
    subprocess.run(["stet", "new", user, "tool", "empty"], check=True, stdout=subprocess.DEVNULL)
    subprocess.run(["stet", "add", library, "acme/parts_life"], check=True, cwd=user)
    (user / "src/main.stet").write_text(sample + main)
    run = subprocess.run(["stet", "run", "src/main.stet"], check=True, cwd=user, stdout=subprocess.PIPE)
    expected = b"20\n1/4 2020-01-02..2020-01-03\n1/4\nD1      it was scrapped on 2020-01-01\n"
    assert run.stdout == expected, run.stdout
