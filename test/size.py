#!/usr/bin/env python3
"""Runs each command on a large fleet, and checks every part against Python's own fractions.

Each aircraft has a daily log for 20 years and two engines of 20 disks. Every year the engines move
on to the next aircraft and change their rating. Pass the number of aircraft, which is 30 by default.
Then it does the same with a reading for every day, and expects the same answers. Next it
scraps as many spare disks again, which have gaps, and expects the same report until they fly on. Last,
it spoils the records in several ways, and expects each refusal to name the right line.
"""
import subprocess
import sys
import tempfile
import time
from datetime import date, timedelta
from fractions import Fraction
from pathlib import Path

aircraft_count = int(sys.argv[1]) if len(sys.argv) > 1 else 30
engines, disks, years = range(2 * aircraft_count), range(20), range(2000, 2020)
ratings = ["low", "mid", "high"]


def limit(disk, rating):
    return 60_013 + 101 * disk - 7_001 * ratings.index(rating)


lines = ["model JET aircraft", "model FAN engine", "model CORE assembly", "rating line"]
for disk in disks:
    lines.append(f"model DISK{disk} part " + " ".join(f"{r}={limit(disk, r)}" for r in ratings))

flights_in_year, with_readings = {}, []
for aircraft in range(aircraft_count):
    lines.append(f"2000-01-01 N{aircraft} made as JET")
    day, total = date(2000, 1, 1), 0
    while day.year in years:
        flights = (day.toordinal() + aircraft) % 7
        flights_in_year[aircraft, day.year] = flights_in_year.get((aircraft, day.year), 0) + flights
        lines.append(f"{day}..{day + timedelta(1)} N{aircraft} flew line={flights}")
        day, total = day + timedelta(1), total + flights

        # Beside their readings, a third keep their daily logs, a third have one log and a third none.
        with_readings.append(f"{day} N{aircraft} had flown line={total}")
        if aircraft % 3 == 0:
            with_readings.append(lines[-1])
    if aircraft % 3 == 1:
        with_readings.append(f"2000-01-01..{day} N{aircraft} flew line={total}")

used = {(engine, disk): Fraction(0) for engine in engines for disk in disks}
for engine in engines:
    lines += [f"2000-01-01 E{engine} made as FAN", f"2000-01-01 C{engine} made as CORE"]
    lines.append(f"2000-01-01 C{engine} installed in E{engine}")
    for disk in disks:
        lines.append(f"2000-01-01 D{engine}-{disk} made as DISK{disk}")
        lines.append(f"2000-01-01 D{engine}-{disk} installed in C{engine}")
    for year in years:
        aircraft, rating = (engine // 2 + year) % aircraft_count, ratings[(engine + year) % 3]
        lines.append(f"{year}-01-01 E{engine} rated {rating}")
        lines.append(f"{year}-01-01 E{engine} installed in N{aircraft}")
        lines.append(f"{year + 1}-01-01 E{engine} removed from N{aircraft}")
        for disk in disks:
            used[engine, disk] += Fraction(flights_in_year[aircraft, year], limit(disk, rating))

folder = tempfile.TemporaryDirectory()
program, fleet = Path(folder.name, "parts-life"), Path(folder.name, "fleet.txt")
fleet.write_text("\n".join(lines) + "\n")
library = Path(__file__).resolve().parent.parent
subprocess.run(["stet", "build", "src/parts-life/main.stet", "-o", program], check=True, cwd=library)


def run(command, *arguments):
    start = time.monotonic()
    argv = [program, command, fleet, *arguments, "--at", "2020-01-01"]
    output = subprocess.run(argv, check=True, stdout=subprocess.PIPE, text=True).stdout
    print(f"{command}: {len(lines):,} records, {len(used):,} parts, {time.monotonic() - start:.1f} s")
    return output


def flights_left(engine, disk, rating):
    return int((1 - used[engine, disk]) * limit(disk, rating))


report = run("report")
rows = {" ".join(row.split()) for row in report.splitlines()}
assert "No gaps." in rows
for (engine, disk), life in used.items():
    left = "; ".join(f"{flights_left(engine, disk, r):,} at {r}" for r in ratings)
    assert f"D{engine}-{disk} DISK{disk} C{engine} {life} {left}" in rows, (engine, disk)

assert f"Life used: {used[0, 0]}\n" in run("history", "D0-0")
fewest = min(flights_left(0, disk, "high") for disk in disks)
assert f"\n{fewest:,} flights left at high" in run("release", "E0", "--rating", "high")

lines = [line for line in lines if " flew " not in line] + with_readings
fleet.write_text("\n".join(lines) + "\n")
assert run("report") == report
assert f"Life used: {used[0, 0]}\n" in run("history", "D0-0")
assert f"\n{fewest:,} flights left at high" in run("release", "E0", "--rating", "high")

for engine, disk in used:
    spare = f"S{engine}-{disk}"
    lines += [f"2000-01-01 {spare} made as DISK{disk}", f"2010-01-01 {spare} scrapped"]
    lines.append(f"2005-01-01..2030-01-01 {spare} stored")
fleet.write_text("\n".join(lines) + "\n")
assert run("report") == report
assert "\n2005-01-01..2010-01-01 " in run("history", "S0-0")
assert f"\n{fewest:,} flights left at high" in run("release", "E0", "--rating", "high")

# Each spare flies once more, and is back in the report with its gap.
lines = [line.replace("2030-01-01 S", "2015-01-01 S") for line in lines]
lines += [f"2015-01-01..2015-01-02 S{engine}-{disk} flew low=1" for engine, disk in used]
fleet.write_text("\n".join(lines) + "\n")
flown_on = run("report")
assert flown_on.count("logged as flying after it was scrapped on 2010-01-01\n") == len(used)
assert flown_on.count(" 2000-01-01..2005-01-01 ") == len(used)


def refusal(text):
    fleet.write_text(text)
    outcome = subprocess.run([program, "report", fleet, "--at", "2020-01-01"], capture_output=True, text=True)
    assert outcome.returncode == 2 and outcome.stdout == "", outcome.returncode
    return outcome.stderr.removeprefix("parts-life: ").rstrip()


text = "\n".join(lines)
assert refusal(text) == f"line {len(lines)}: the last line has no line end, so the file may be cut short"
assert refusal(f"{text}\u200b\n") == f"line {len(lines)}: the line has an invisible character, U+200B"
first = next(number for number, line in enumerate(lines, 1) if " line=" in line)
assert refusal(text.replace("rating line", "rating Line") + "\n") == f"line {first}: there's no rating line"

# Each day's log is an engine's own, and a day in store keeps its aircraft's from being worked out.
lines = [line for line in lines if " line=" not in line]
first = len(lines) + 1
for engine in engines[::2]:
    for ordinal in range(date(2000, 1, 2).toordinal(), date(2020, 1, 1).toordinal()):
        lines.append(f"{date.fromordinal(ordinal)}..{date.fromordinal(ordinal + 1)} E{engine} flew low=1")
for aircraft in range(aircraft_count):
    lines += [f"2000-01-01T12:00:00Z..2000-01-02 N{aircraft} stored", f"2020-01-01 N{aircraft} had flown line=9"]
covered = f"the readings of N{2000 % aircraft_count} already account for E0 during some of this period"
assert refusal("\n".join(lines) + "\n") == f"line {first}: {covered}"
