# Remaining Life of Parts

A Stet library, with a small command, that follows life-limited aircraft parts between assemblies and
ratings. It reports the life that each has used as an exact fraction, the flights that are left, the
part that limits each assembly, and the gaps in the records that block a release statement.

## The command

    stet build src/parts-life/main.stet -o tmp/parts-life
    tmp/parts-life report  examples/fleet.txt --at 2024-01-01
    tmp/parts-life history examples/fleet.txt D-1 --at 2024-01-01
    tmp/parts-life release examples/fleet.txt N100 --rating paved --at 2024-01-01

The last one prints:

    RELEASED: N100 as of 2024-01-01
    7,500 flights left at paved with engines at 27k, limited by D-1.
    Each part below is accounted for since its manufacture.

    Part  Model   Made        Life used  Flights left
    D-1   DISK-B  2015-01-01  7/12       7,500 at 27k
    L-1   LEG     2015-01-01  23/120     48,500 at paved
    S-1   SHAFT   2015-01-01  5/12       14,000 at 27k

Engines keep their own ratings, and a figure names them unless all are at the one asked about. A rating
is **harder** than an engine's, for a part in it, if the part's model has a lower limit there. Whatever
holds the engine isn't released at a harder rating, and a report's row for one says "none approved".

An engine with no life-limited part in it and no limits of its own is **empty**. It blocks whatever holds
it, at any depth, and the report marks that holder's figures "at most".

The command exits with 1 if a release is blocked, and with 2 if the arguments or the records can't
be used.

## The records
Write one to a line, in any order, as in [examples/fleet.txt](examples/fleet.txt). Names are single
words, and case matters. A word that begins with `#` starts a comment. Lines end with LF or CR LF,
and any other line break inside one is refused. The command refuses a file whose last line has no line
end, even if it's a comment, since the file may be cut short. A library caller's text needs none.

Outside comments, a line can't have an **invisible** character: one that Unicode calls default ignorable,
or any space but the plain space and the tab. An opening byte order mark is accepted. So are the visible
letters of any script, and names that only look alike, as with a Latin and a Cyrillic A, are different.

| Record | Meaning |
|-|-|
| `model DISK part 24k=20000 27k=15000` | A model, its kind and its limit at each rating. The kinds are `aircraft`, `engine`, `assembly` and `part`. A part needs limits, and the others may have them. |
| `rating paved` | Makes a rating known, though no model has a limit for it. It may be repeated, or name one that has limits. |
| `2015-01-01 D-1 made as DISK` | Manufacture. |
| `2015-01-01 D-1 acquired as DISK` | First seen, with no record of manufacture. That blocks release. |
| `2015-01-01 D-1 installed in C-1` | Assemblies nest to any depth. |
| `2019-01-01 D-1 removed from C-1` | What's inside an item goes with it. |
| `2019-02-01 D-1 modified to DISK-B` | Later flights count at the new model's limits. |
| `2019-02-01 D-1 overhauled` | Noted, and gives no life back. |
| `2024-01-01 D-1 scrapped` | The end of a part. Only an item whose kind is `part` can be scrapped. |
| `2019-03-01 E-1 rated 27k` | The rating at which an engine counts its aircraft's flights. |
| `2019-04-01..2024-01-01 N100 flew paved=5000 gravel=1000` | A log of all the flights in a period, for an item and whatever was in it. |
| `2019-01-01..2019-04-01 E-1 stored` | A log with no flights, as is a `flew` with only zeros. It's evidence for the item and what's in it, but only while the item isn't installed in anything. |
| `2021-02-14 N100 had flown paved=6950 gravel=400` | A reading: an aircraft's totals from its manufacture up to that moment. A rating that's left out is 0. |

A rating is **known** if some model has a limit for it, or a `rating` record declares it. A log, a reading
or a `rated` event that names any other is refused, even with 0 flights, and a release at one is blocked.

A date means its start in UTC, and a period stops just before its end, so January is
`2024-01-01..2024-02-01`. A time such as `2024-01-31T14:00:00Z` can stand wherever a date does.

Every moment of a part's life needs a log, of the part or of something that held it. Without one it has
a **gap**, as it does if a log's flights can't be counted exactly: the part was moved, modified or
re-rated partway through, the log ends after `--at`, there's no rating or no limit for them, or some
were at a harder rating than its engine's. Figures are then marked "at least" and "at most". Records
that contradict each other are **refused**, with the line. [NOTES.md](NOTES.md) has the finer rules.

There are limits to what a release can tell you:
- **The flight logs of items side by side aren't compared.** An engine can have flown 7,000 times while
  a leg on the same aircraft flew once, and both logs are believed.
- **There's no parts list.** A part that was never entered isn't missed, and nor is one that's removed and
  never replaced, unless that leaves an engine empty or the item with no parts at all. So check the parts
  that a statement names.
- **A later reading with a wrong date can turn unlogged time into idle time.** If 2022's totals are dated
  2204, the aircraft is taken to have stood still since 2022.
- **A file can lose records unnoticed** if it's cut at a line end, or is joined to another without one.

### Scrapping
From the moment when it's scrapped, a part needs no more logs, and a report leaves it out with all of
its gaps, unless it flew on. Its history stops there, and its own release is blocked. It can't be scrapped
again, modified or overhauled, and its serial stays taken.

**Record its removal too,** which can be on the same date. While the records have a scrapped part
installed, whatever holds it has no flights left and isn't released. If a log with flights reaches the part
for any time after its scrapping, that log still counts, or is a gap, and shows in its history. From then on
a report keeps its row and all its gaps, installed or not, and says that it was "logged as flying after it
was scrapped".

### Readings
If an engine is swapped partway through its aircraft's log, add a reading at the swap. An aircraft's
totals are **known**:
- at each reading, and at its manufacture, where they're 0, but not at an acquisition
- at one end of a log, if they're known at the other, and so on through logs that meet
- throughout a log with no flights, if they're known anywhere in it.

A log whose totals are known is split at each reading inside it. A period with no log, from one known
total to the next, gets a **worked-out** log of the difference, which a history lists as "N100 (by
readings)". Both count as if they were written so, even if they rest on records later than `--at`.
Flights from before an aircraft was acquired count for nothing.

**Nothing else is inferred,** even where only one answer is possible. A reading inside a log with flights
doesn't give the totals at that log's ends, so by itself it neither splits the log nor fills the time
beside it. Add a reading at one of the ends.

Whether or not totals are known, the records are refused if no flights could make all of an aircraft's
logs and readings true. The refusal names the earliest reading that can't be, and a wrong rating.

From an aircraft's manufacture, or its first reading if it was acquired, until its last reading, **only
its own logs give flights to what's in it.** Another item's log with flights is refused if it covers any
of that time while the item is aboard, at any depth, even if the figures agree.

## The library
Add it to your project with `stet add DIR acme/parts_life`, where the scope is your choice.
[parts_life.stet](parts_life.stet) lists what it offers, and it does no input or output. Build a
`Records` value ([src/records.stet](src/records.stet)), or parse one from text:

```stet
import acme/parts_life { Fleet, assess, release }

// Fails if the text can't be read, or if its records contradict each other.
fn flights_released(text: Str, serial: Str, rating: Str, as_of: Moment) -> Int? {
  fleet = Fleet.new(parts_life.parse(text))
  assessments = assess(fleet, as_of)
  match release(try assessments.get(serial), rating) {
    :released(statement) => statement.flights
    :blocked(_) => none
  }
}
```

An assessment's `outlook(rating)` gives the flights left and the limiting part. Each of its `parts` has
a `history`, with its `life`, its `gaps`, and the `stretches` that logs account for.

## What's proved, and what's tested
The proofs run from a `Records` value to the decision on a release. These are only tested, for every
rule below:
- reading the notation, the command, and the one-line functions in parts_life.stet that pass each call on
- what a report prints: its words, its figures, and which rows it has, in what order
- that sound records are accepted, and the line and reason of a refusal
- that a call doesn't panic or loop forever.

| Proved | Only tested |
|-|-|
| A fleet has just the events in its records, with every model and every log that has flights. A serial can't be made twice. | That no storage log is lost. |
| No accepted log, reading or `rated` event names an unknown rating, and nothing is released at one. | |
| Logs are split or added only for an aircraft that has readings. A log's pieces cover it, keep its line and add up to it, rating by rating. An added log is marked as worked out, and overlaps no other log of the aircraft. | Where totals are known, and so which logs are split and which periods are filled. A worked-out log's line, and how a history marks it. |
| If an aircraft's readings are accepted, they and its own logs can all be true together, starting from 0 at its manufacture. So its logs between two known totals, if they cover all that time, add up to the difference. | That readings which can't be true get a refusal and not a panic. |
| A part is never in two assemblies at once, and never has two models at once. No modification changes its kind, or whether it's life-limited. | Refusing an impossible installation, such as of an assembly inside itself. |
| Two logs never cover one item at the same time, unless neither has flights. | |
| No other item's log with flights is accepted if it covers time aboard an aircraft between that aircraft's manufacture, or else its first reading, and its last reading. | That a part is never released with fewer flights than its aircraft's totals show for its time aboard. |
| Every flight log that has reached a part by the date asked about, at any depth, is a gap or else counts once and in full, at the limits of the part's model at the time. No other flights count. | That a log which could be counted isn't called a gap, and each gap's reason. |
| An aircraft's flights count at the rating of the nearest engine around a part, or as logged if there's none. A log of that engine, or of something in it, counts as logged, whatever the engine is rated. If the part has a limit for the rating that a flight was logged at, the flight never counts at a higher one. | |
| Every moment from when a part was first seen until any scrapping is listed just once, in a gap or under a log. After a scrapping, just the time that logs with flights reach is listed. A log with no flights covers only time when its own item was installed in nothing. | That a log with no flights covers all the time that it should. |
| A part's life used is the exact sum of its counted flights over their limits, and adding flights never lowers it. An overhaul changes nothing but the item's overhaul dates. | That a part's life used never falls from one date to a later one. |
| A part's flights left are the most whole flights that keep it within its life, at the rating asked about. If you ask about something that holds its engine, they're at the engine's rating instead, and it has none at a harder one. A scrapped part has none. | That a harder rating gives "none approved" and not 0. |
| An item's assessment has just the life-limited parts and the empty engines that are in it then, and the item itself if it's one of those. Each part has its own history, limits and engine rating. | That none is listed twice. |
| Going by the flights that were counted, an assembly's flights left take none of its parts past its life, and the limiting part can't make one more. The figure is exact just when every part has a record of manufacture and no gap, and no engine is empty. | Which part is named in a tie. |
| An item is released exactly when the rating is known, it has parts, it holds no empty engine, and each part has a record of manufacture, no gap and a flight left. The statement gives the item's flights left and limiting part. Those flights also fit any limit that a part has for the stated rating. | |
| A blocked release gives every problem of every part, each empty engine, and the item itself if it has no parts or the rating is unknown, and nothing else. | The order of the problems, and that none is given twice. |
| Once a part is scrapped, neither it nor anything that holds it is released. Only a part can be scrapped, and only once. A scrapping changes nothing but that part's scrapping date, and a history for an earlier moment doesn't have that date. | That every answer for an earlier moment is the same as without it, and that later work on the part is refused. |
| A scrapped part is found to have flown on just when a log with flights has reached it since its scrapping. | That a report then keeps its row and its gaps. |

One thing that you might expect from those rules doesn't hold. **A known rating that an engine's part has
no limit for is never harder.** The aircraft's flights at it count at the engine's rating, and the
aircraft can be released for it. So don't declare a misspelling to get it accepted.

Three things that the proofs rely on are checked on every call, which panics if they fail:
- that reducing a fraction loses nothing
- that a part is found in an assembly only one way at a time
- that the flights supposed for an aircraft's unlogged time overlap no log and make every reading true.
  The rule that accepted readings can all be true rests on this.

The tests compare the library with a separate day-by-day model, on random fleets and on careless
records that reach every refusal of an event but an unknown rating. Any kind of item can have limits
there, and be made late or acquired. Aircraft can have readings, some of them wrong, and holes in their
logs that other items' logs fill, and parts can be scrapped, installed or not. The tests also fly each
statement's flights and then one more, misspell ratings at random, cut a file at every byte, and try
every character beyond ASCII in a name.

test/from_outside.py adds the library to another project, and runs the sample above there.
test/size.py checks the built command against Python's fractions, on 225,000 records and 1,200 parts,
and again with daily readings, with scrapped spares and with records that it has to refuse. With 1.5
million records and 8,000 parts, a command took about 4 seconds and 870 MB. With 2 million, of which 1.5
million were readings, it took 4 to 7 seconds and 1.2 GB.
