# Remaining Life of Parts

Some aircraft parts must be retired after a set number of flights, which is called their **life limit**.
The limit depends on the kind of service, which is called a **rating**. An engine's disk might last for
20,000 flights at low thrust, but only 10,000 at high thrust. Over the years a part moves between engines
and aircraft and flies at several ratings, so it's hard to tell how much of its life is left.

This program works that out for the people who certify parts. You give it the limits, and the records
of what was installed where and what flew. It tells you how much life each part has used, how many
flights are left, and which part will run out first. If the records account for every part since it was
made, and each has a flight left, it prints a **release statement**. If not, it says what blocks one.

It's a library written in Stet, with a small command.

## Getting a release statement
These records are in [examples/one-disk.txt](examples/one-disk.txt). The disk D1 is in the engine E1,
which is on the aircraft N1. The engine runs at `low` for two years, and then at `high` for two more.

    model JET  aircraft
    model FAN  engine
    model DISK part low=20000 high=10000

    2020-01-01 N1 made as JET
    2020-01-01 E1 made as FAN
    2020-01-01 D1 made as DISK
    2020-01-01 D1 installed in E1
    2020-01-01 E1 installed in N1

    2020-01-01 E1 rated low
    2020-01-01..2022-01-01 N1 flew low=4000
    2022-01-01 E1 rated high
    2022-01-01..2024-01-01 N1 flew high=3000

From this folder, build the command, and ask whether the aircraft can be released for service at `high`:

    stet build src/parts-life/main.stet -o tmp/parts-life
    tmp/parts-life release examples/one-disk.txt N1 --rating high --at 2024-01-01

It prints:

    RELEASED: N1 as of 2024-01-01
    5,000 flights left at high, limited by D1.
    Each part below is accounted for since its manufacture.

    Part  Model  Made        Life used  Flights left
    D1    DISK   2020-01-01  1/2        5,000 at high

The disk has used 4,000/20,000 of its life at `low` and 3,000/10,000 at `high`, which makes half. Now ask
about a month later, which the records don't cover:

    tmp/parts-life release examples/one-disk.txt N1 --rating high --at 2024-02-01

It prints:

    BLOCKED: N1 as of 2024-02-01

    Serial  Problem
    D1      gap 2024-01-01..2024-02-01: no log of flights or storage

There are two other commands. `report` lists every part, assembly and gap, and `history` traces one part
back to its manufacture. Try them on the larger records in [examples/fleet.txt](examples/fleet.txt):

    tmp/parts-life report examples/fleet.txt --at 2024-01-01
    tmp/parts-life history examples/fleet.txt D-1 --at 2024-01-01

The command exits with 1 if a release is blocked, and with 2 if the arguments or the records can't
be used.

## What a release can't tell you
- **The flight logs of items side by side aren't compared.** An engine can have flown 7,000 times while
  a leg on the same aircraft flew once, and both logs are believed.
- **There's no parts list.** A part that was never entered isn't missed, and nor is one that's removed and
  never replaced, unless that leaves an engine, or the item that you ask about, with no parts at all. So
  check the parts that a statement names.
- **A later reading with a wrong date can turn unlogged time into idle time.** If an aircraft's totals
  for 2022 are dated 2204, it's taken to have stood still since 2022.
- **A file can lose records unnoticed** if it's cut at a line end, or is joined to another without one.
- **A known rating that an engine's part has no limit for is never harder** than the engine's own (see
  [Ratings](#ratings)). The aircraft's flights at it count at the engine's rating, and the aircraft can be
  released for it. So don't declare a misspelling to get it accepted.

## The records
Write one record to a line, in any order. Names are single words, and case matters. A word that begins
with `#` starts a comment. An **item** is anything with a serial number, from an aircraft down to a part.

| Record | Meaning |
|-|-|
| `model DISK part 24k=20000 27k=15000` | A model, its kind and its limit at each rating. The kinds are `aircraft`, `engine`, `assembly` and `part`. A part needs limits, and the others may have them. |
| `rating paved` | Makes a rating known, though no model has a limit for it. It may be repeated, or name one that has limits. |
| `2015-01-01 D-1 made as DISK` | Manufacture. |
| `2015-01-01 D-1 acquired as DISK` | First seen, with no record of manufacture. That blocks release. |
| `2015-01-01 D-1 installed in C-1` | Assemblies nest to any depth. |
| `2019-01-01 D-1 removed from C-1` | What's inside an item goes with it. |
| `2019-02-01 D-1 modified to DISK-B` | The life used carries over, and later flights count at the new model's limits. |
| `2019-02-01 D-1 overhauled` | Noted, and gives no life back. |
| `2024-01-01 D-1 scrapped` | The end of a part. Only an item whose kind is `part` can be scrapped. |
| `2019-03-01 E-1 rated 27k` | The rating at which an engine counts its aircraft's flights. |
| `2019-04-01..2024-01-01 N100 flew paved=5000 gravel=1000` | A log of all the flights in a period, for an item and whatever was in it. |
| `2019-01-01..2019-04-01 E-1 stored` | A log with no flights, as is a `flew` with only zeros. It's evidence for the item and what's in it, but only while the item isn't installed in anything. |
| `2021-02-14 N100 had flown paved=6950 gravel=400` | A reading: an aircraft's totals from its manufacture up to that moment. A rating that's left out is 0. |

A date means its start in UTC, and a period stops just before its end, so January is
`2024-01-01..2024-02-01`. A time such as `2024-01-31T14:00:00Z` can stand wherever a date does.

Records that contradict each other are **refused**, with the number of the line. [NOTES.md](NOTES.md) has
the finer rules, such as which refusal comes first.

### Gaps
Every moment of a part's life needs a log, of the part or of something that held it, even while it's on a
shelf. Without one it has a **gap**, which blocks release. It also has a gap if a log's flights can't be
counted exactly, which happens when:
- the part was moved, modified or re-rated partway through the log
- the log ends after the date that you ask about
- the part's engine has no rating, or the part has no limit for the flights
- some of the flights were at a harder rating than its engine's.

A part with a gap has its life used marked "at least", and its flights left marked "at most".

An engine with no life-limited part in it and no limits of its own is **empty**. It blocks whatever holds
it, at any depth, and the report marks that holder's figures "at most".

### Ratings
A rating is **known** if some model has a limit for it, or a `rating` record declares it. A log, a reading
or a `rated` event that names any other is refused, even with 0 flights, and a release at one is blocked.

Engines keep their own ratings. An aircraft's flights count at the rating of the nearest engine around a
part, or as they're logged if there's none. A log of the engine itself, or of something in it, counts as
it's logged, whatever the engine is rated. A figure names the engines' ratings unless all are at the one
that you ask about.

For a part in an engine, a rating is **harder** than the engine's if the part's model has a lower limit
there. Whatever holds the engine isn't released at a harder rating, and a report's row for one says
"none approved".

### Scrapping
From the moment when it's scrapped, a part needs no more logs, and a report leaves it out with all of
its gaps, unless it flew on. Its history stops there, it has no flights left, and its own release is blocked.
It can't be scrapped again, modified or overhauled, and its serial stays taken.

**Record its removal too,** which can be on the same date. While the records have a scrapped part
installed, whatever holds it has no flights left and isn't released. If a log with flights reaches the part
for any time after its scrapping, that log still counts, or is a gap, and shows in its history. From then on
a report keeps its row and all its gaps, installed or not, and says that it was "logged as flying after it
was scrapped".

### Readings
A **reading** gives an aircraft's total flights up to one moment. If an engine is swapped partway through
its aircraft's log, add a reading at the swap. An aircraft's totals are **known**:
- at each reading, and at its manufacture, where they're 0, but not at an acquisition
- at one end of a log, if they're known at the other, and so on through logs that meet
- throughout a log with no flights, if they're known anywhere in it.

A log whose totals are known is split at each reading inside it. A period with no log, from one known
total to the next, gets a **worked-out** log of the difference, which a history lists as "N100 (by
readings)". Both count as if they were written so, even if they rest on records later than `--at`.
Flights from before an aircraft was acquired count for nothing.

**Nothing else is inferred,** even where only one answer is possible. A reading inside a log with flights
doesn't give the totals at that log's ends, so by itself it neither splits the log nor fills the time
beside it. Add a reading at one of the ends.

Whether or not totals are known, the records are refused if no flights could make all of an aircraft's
logs and readings true. The refusal names the earliest reading that can't be, and a wrong rating.

From an aircraft's manufacture, or its first reading if it was acquired, until its last reading, **only
its own logs give flights to what's in it.** Another item's log with flights is refused if it covers any
of that time while the item is aboard, at any depth, even if the figures agree. So enter an engine's own
log only for time that its aircraft's logs and readings don't account for.

### Line ends and characters
Lines end with LF or CR LF, and any other line break inside one is refused. The command refuses a file
whose last line has no line end, even if it's a comment, since the file may be cut short. A library
caller's text needs none.

Outside comments, a line can't have an **invisible** character: one that Unicode calls default ignorable,
or any space but the plain space and the tab. An opening byte order mark is accepted. So are the visible
letters of any script, and names that only look alike, as with a Latin and a Cyrillic A, are different.

## The library
Add it to your project with `stet add DIR acme/parts_life`, where the scope is your choice.
[parts_life.stet](parts_life.stet) lists what it offers, and it does no input or output. Build a
`Records` value ([src/records.stet](src/records.stet)), or parse one from text:

```stet
import acme/parts_life { Fleet, assess, release }

// Fails if the text can't be read, or if its records contradict each other.
fn flights_released(text: Str, serial: Str, rating: Str, as_of: Moment) -> Int? {
  fleet = Fleet.new(parts_life.parse(text))
  assessments = assess(fleet, as_of)
  match release(try assessments.get(serial), rating) {
    :released(statement) => statement.flights
    :blocked(_) => none
  }
}
```

An assessment's `outlook(rating)` gives the flights left and the limiting part. Each of its `parts` has
a `history`, with its `life`, its `gaps`, and the `stretches` that logs account for.

The library leaves three things to its caller:
- **`Part.flights_left` ignores gaps.** It gives a plain number where `outlook` says "at most".
- **`history_report` trusts that its item and its history belong together.** Given an engine and a disk's
  history, it prints the disk's life under the engine's name.
- **Only `release` checks that a rating is known.** `outlook` and `flights_left` can give a figure for one
  that's misspelled.

## Time and memory
With 1.5 million records and 8,000 parts, a command took about 4 seconds and 870 MB. With 2 million, of
which 1.5 million were readings, it took 4 to 7 seconds and 1.2 GB.

**Memory grows with the gaps.** With 4,000 parts, 20 years of daily logs and no `rated` lines, each flight
log is a gap for each part, and one history took 3.4 GB.

## What's proved, and what's only tested
Stet's prover checks the library's claims for every possible input. The proofs begin with a `Records`
value and end with the decision on a release. **Reading your text and printing the answer are only tested.**

### The main promises
These are proved:
1. **Every flight is counted once, or else shows as a gap.** Each flight log that has reached a part by the
   date asked about, at any depth, is either a gap or counts once and in full. No other flights count.
2. **The life used is exact.** It's the sum of the counted flights over the limits of the part's model at
   the time. An overhaul changes nothing but the item's overhaul dates.
3. **The flights on a statement take no part past its life,** and the part that it names can't make one more.
4. **An unexplained gap blocks release.** An item is released exactly when the rating is known, it has
   life-limited parts, it holds no empty engine, and each part has a record of manufacture, no gap and a
   flight left.
5. **A scrapped part is never released,** and nor is anything that holds it.
6. **A part is never in two assemblies at once.**

### What's only tested
- Nothing is proved of the notation, the command, or the one-line functions in parts_life.stet.
- Nothing is proved of what a report prints: its words, its figures, or which rows it has, in what order.
- It isn't proved that sound records are accepted, or that a refusal gives the right line and reason.
- It isn't proved that a log which could be counted is never called a gap, or that a gap's reason is right.
- It isn't proved that a part's life used never falls from one date to a later one, though adding flights
  to it is proved never to lower it.
- It isn't proved that a call never panics or loops forever.

Three things that the proofs rely on are checked on every call, which panics if one fails. Reducing a
fraction must lose nothing, and a part must be found in an assembly only one way at a time. The flights
supposed for an aircraft's unlogged time must overlap no log, and make every reading true.

### The finer points
**Records.** It's proved that a fleet has just the events in its records, with every model and every log
that has flights. No serial is made twice, no item has two models at once, and no modification changes an
item's kind or whether it's life-limited. Two logs never cover one item at the same time, unless neither
has flights. It's only tested that no storage log is lost, and that an impossible installation, such as
of an assembly inside itself, is refused.

**Ratings.** It's proved that no accepted log, reading or `rated` event names an unknown rating. Flights
count at the rating that [Ratings](#ratings) gives. If a part has a limit for the rating that a flight was
logged at, the flight never counts at a higher limit.

**Histories.** It's proved that every moment from when a part was first seen until any scrapping is listed
just once, in a gap or under a log. A log with no flights covers only time when its own item was installed
in nothing. That it covers all the time that it should is only tested.

**Flights left.** It's proved that a part's flights left are the most whole flights that keep it within its
life, going by the flights that were counted. If you ask about something that holds its engine, they're at
the engine's rating, and it has none at a harder one. A scrapped part has none at all. An assembly's figure
takes none of its parts past its life. It's exact just when every part has a record of manufacture and no
gap, and no engine is empty. Only tests show that a harder rating gives "none approved" and not 0, and
which part is named in a tie.

**Releases.** It's proved that an assessment has just the life-limited parts and the empty engines that are
in the item then, counting the item itself. A statement's flights also fit any limit that a part has for
the stated rating. A blocked release gives every problem that there is, and nothing else. The order of the
problems is only tested, and so is that no part or problem is listed twice.

**Readings.** It's proved that logs are split or added only for an aircraft that has readings. A log's pieces
cover it, keep its line and add up to it, rating by rating. An added log is marked as worked out, and
overlaps no other log of the aircraft. No other item's log with flights is accepted for time aboard that
the readings account for.

That accepted readings and their aircraft's logs can all be true together, starting from 0 at manufacture,
rests on the check above that's made on every call. Given that, it's proved that the logs between two
known totals add up to the difference, if they cover all that time.

Finding where totals are known is only tested, and that decides which logs are split and which periods are
filled. Only tests show that a worked-out log has the right line, that impossible readings get a refusal
and not a panic, and that a part is never released with fewer flights than its aircraft's totals show for
its time aboard.

**Scrapping.** It's proved that only a part can be scrapped, and only once, and that this changes nothing but
its scrapping date. From then on its history lists just the time that logs with flights reach, and it's
found to have flown on just when there is some. It's only tested that a report then keeps its row and its
gaps, that later work on the part is refused, and that no answer for an earlier moment changes.

### How it's tested
Run `stet prove` for the proofs, and `stet test --scripts` for the tests.

The tests compare the library with a separate day-by-day model, on random fleets and on careless
records that reach every refusal of an event but an unknown rating. Any kind of item can have limits
there, and be made late or acquired. Aircraft can have readings, some of them wrong, and holes in their
logs that other items' logs fill, and parts can be scrapped, installed or not. The tests also fly each
statement's flights and then one more, misspell ratings at random, cut a file at every byte, and try
every character beyond ASCII in a name. Another test checks the records and the two answers at the top of
this page.

test/from_outside.py adds the library to another project, and runs the Stet sample above there.
test/size.py checks the built command against Python's fractions, on 225,000 records and 1,200 parts,
and again with daily readings, with scrapped spares and with records that it has to refuse.
