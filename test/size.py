#!/usr/bin/env python3
"""Runs each command on a large fleet, and checks every part against Python's own fractions.

Each aircraft flies every day for 20 years with two engines of 20 disks. Every year the engines move
on to the next aircraft and change their rating. Pass the number of aircraft, which is 30 by default.
Each check puts its own records together from the lists of lines below, and can be read alone.
"""
import subprocess
import sys
import tempfile
import time
from datetime import date, timedelta
from fractions import Fraction
from functools import cache
from pathlib import Path

aircraft_count = int(sys.argv[1]) if len(sys.argv) > 1 else 30
all_aircraft, engines, disks = range(aircraft_count), range(2 * aircraft_count), range(20)
parts = [(engine, disk) for engine in engines for disk in disks]
ratings = ["low", "mid", "high"]
years = range(2000, 2020)
start, end, one_day = date(2000, 1, 1), date(2020, 1, 1), timedelta(1)
days = [start + timedelta(number) for number in range((end - start).days)]

folder = tempfile.TemporaryDirectory()
program, records = Path(folder.name, "parts-life"), Path(folder.name, "fleet.txt")


# What really happened.

def limit(disk, rating):
    return 60_013 + 101 * disk - 7_001 * ratings.index(rating)


def flights_on(aircraft, day):
    return (day.toordinal() + aircraft) % 7


def aircraft_of(engine, year):
    return (engine // 2 + year) % aircraft_count


def rating_of(engine, year):
    return ratings[(engine + year) % 3]


@cache
def flights_in(aircraft, year):
    return sum(flights_on(aircraft, day) for day in days if day.year == year)


@cache
def life_used(engine, disk):
    return sum(
        Fraction(flights_in(aircraft_of(engine, year), year), limit(disk, rating_of(engine, year)))
        for year in years
    )


def flights_left(engine, disk, rating):
    return int((1 - life_used(engine, disk)) * limit(disk, rating))


# The lines that record it.

def models_and_events():
    lines = ["model JET aircraft", "model FAN engine", "model CORE assembly", "rating line"]
    for disk in disks:
        lines.append(f"model DISK{disk} part " + " ".join(f"{r}={limit(disk, r)}" for r in ratings))
    lines += [f"{start} N{aircraft} made as JET" for aircraft in all_aircraft]
    for engine in engines:
        lines += [f"{start} E{engine} made as FAN", f"{start} C{engine} made as CORE"]
        lines.append(f"{start} C{engine} installed in E{engine}")
        for disk in disks:
            lines.append(f"{start} D{engine}-{disk} made as DISK{disk}")
            lines.append(f"{start} D{engine}-{disk} installed in C{engine}")
        for year in years:
            lines.append(f"{year}-01-01 E{engine} rated {rating_of(engine, year)}")
            lines.append(f"{year}-01-01 E{engine} installed in N{aircraft_of(engine, year)}")
            lines.append(f"{year + 1}-01-01 E{engine} removed from N{aircraft_of(engine, year)}")
    return lines


def daily_log(aircraft, day):
    return f"{day}..{day + one_day} N{aircraft} flew line={flights_on(aircraft, day)}"


def daily_logs():
    return [daily_log(aircraft, day) for aircraft in all_aircraft for day in days]


@cache
def daily_readings():
    """Beside their readings, a third keep their daily logs, a third have one log and a third none."""
    lines = []
    for aircraft in all_aircraft:
        total = 0
        for day in days:
            total += flights_on(aircraft, day)
            lines.append(f"{day + one_day} N{aircraft} had flown line={total}")
            if aircraft % 3 == 0:
                lines.append(daily_log(aircraft, day))
        if aircraft % 3 == 1:
            lines.append(f"{start}..{end} N{aircraft} flew line={total}")
    return lines


def scrapped_spares(stored_until):
    """There's one for each part. It has a gap until 2005, and is scrapped in 2010."""
    lines = []
    for engine, disk in parts:
        spare = f"S{engine}-{disk}"
        lines += [f"{start} {spare} made as DISK{disk}", f"2010-01-01 {spare} scrapped"]
        lines.append(f"2005-01-01..{stored_until} {spare} stored")
    return lines


def spares_that_flew_on():
    flights = [f"2015-01-01..2015-01-02 S{engine}-{disk} flew low=1" for engine, disk in parts]
    return scrapped_spares(stored_until="2015-01-01") + flights


# Running the command.

def write(lines, ending="\n"):
    records.write_text("\n".join(lines) + ending)
    print(f"{len(lines):,} records, {len(parts):,} parts")


def run(command, *arguments):
    began = time.monotonic()
    argv = [program, command, records, *arguments, "--at", str(end)]
    outcome = subprocess.run(argv, capture_output=True, text=True)
    print(f"  {command}: {time.monotonic() - began:.1f} s")
    return outcome


def answer(command, *arguments):
    outcome = run(command, *arguments)
    assert outcome.returncode == 0, outcome.stderr
    return outcome.stdout


def expect_refusal(message):
    outcome = run("report")
    assert outcome.returncode == 2 and outcome.stdout == "", outcome.returncode
    assert outcome.stderr == f"parts-life: {message}\n", outcome.stderr


def expect_true_history_and_release():
    assert f"Life used: {life_used(0, 0)}\n" in answer("history", "D0-0")
    fewest = min(flights_left(0, disk, "high") for disk in disks)
    assert f"\n{fewest:,} flights left at high" in answer("release", "E0", "--rating", "high")


# The checks.

def check_daily_logs():
    """Returns the report, which other ways of recording the same flights have to match."""
    write(models_and_events() + daily_logs())
    report = answer("report")
    rows = {" ".join(row.split()) for row in report.splitlines()}
    assert "No gaps." in rows
    for engine, disk in parts:
        left = "; ".join(f"{flights_left(engine, disk, r):,} at {r}" for r in ratings)
        row = f"D{engine}-{disk} DISK{disk} C{engine} {life_used(engine, disk)} {left}"
        assert row in rows, (engine, disk)
    expect_true_history_and_release()
    return report


def check_daily_readings(true_report):
    write(models_and_events() + daily_readings())
    assert answer("report") == true_report
    expect_true_history_and_release()


def check_scrapped_spares_are_left_out(true_report):
    write(models_and_events() + daily_readings() + scrapped_spares(stored_until="2030-01-01"))
    assert answer("report") == true_report
    assert "\n2005-01-01..2010-01-01 " in answer("history", "S0-0")
    expect_true_history_and_release()


def check_spares_that_flew_on_are_reported():
    write(models_and_events() + daily_readings() + spares_that_flew_on())
    report = answer("report")
    assert report.count("logged as flying after it was scrapped on 2010-01-01\n") == len(parts)
    assert report.count(" 2000-01-01..2005-01-01 ") == len(parts)


def check_spoiled_text_is_refused():
    lines = models_and_events() + daily_readings() + spares_that_flew_on()
    write(lines, ending="")
    expect_refusal(f"line {len(lines)}: the last line has no line end, so the file may be cut short")

    write(lines, ending="\u200b\n")
    expect_refusal(f"line {len(lines)}: the line has an invisible character, U+200B")

    write([line.replace("rating line", "rating Line") for line in lines])
    first = next(number for number, line in enumerate(lines, 1) if " line=" in line)
    expect_refusal(f"line {first}: there's no rating line")


def check_engine_logs_under_readings_are_refused():
    opening = models_and_events() + spares_that_flew_on()
    logs = [f"{day}..{day + one_day} E{engine} flew low=1" for engine in engines[::2] for day in days[1:]]

    # Half a day in store keeps an aircraft's own log from being worked out.
    for aircraft in all_aircraft:
        logs.append(f"2000-01-01T12:00:00Z..2000-01-02 N{aircraft} stored")
        logs.append(f"{end} N{aircraft} had flown line=9")
    write(opening + logs)
    covered = f"the readings of N{aircraft_of(0, 2000)} already account for E0 during some of this period"
    expect_refusal(f"line {len(opening) + 1}: {covered}")


def main():
    library = Path(__file__).resolve().parent.parent
    subprocess.run(["stet", "build", "src/parts-life/main.stet", "-o", program], check=True, cwd=library)
    true_report = check_daily_logs()
    check_daily_readings(true_report)
    check_scrapped_spares_are_left_out(true_report)
    check_spares_that_flew_on_are_reported()
    check_spoiled_text_is_refused()
    check_engine_logs_under_readings_are_refused()


if __name__ == "__main__":
    main()
