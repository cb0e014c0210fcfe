# Reviews

## 2027-01-09, at e723a2b
One bug was found. The cases below use these nine lines, and ask `--at 2024-01-01`.

    model JET aircraft
    model FAN engine
    model DISK part low=20000 high=10000
    2020-01-01 N1 made as JET
    2020-01-01 E1 made as FAN
    2020-01-01 E1 rated low
    2020-01-01 D1 made as DISK
    2020-01-01 D1 installed in E1
    2020-01-01 E1 installed in N1

### Bug: a disk is released though its aircraft's reading puts it past its life
**Input.** The engine's own logs fill the time that the aircraft's doesn't cover, as NOTES.md advises.
The first has 900 typed for 9000. Add these, and run `release FILE N1 --rating low`:

    2020-01-01..2021-01-01 E1 flew low=900
    2021-01-01..2022-01-01 N1 flew low=6000
    2022-01-01..2024-01-01 E1 flew low=6000
    2024-01-01 N1 had flown low=21000

**The right answer** is a refusal, or at least a blocked release. N1's totals are known to be 0 at the
start and 21,000 at the end, and D1 was aboard throughout. So it made 21,000 flights of its 20,000,
while the logs give it 12,900. README.md says that records which contradict each other are refused, and
this is neither of its "two limits to what a release can tell you", since E1 is in N1 and not beside it.
The statement also goes against rules 1 and 2 in NOTES.md.

**The program** exits with 0: "RELEASED: N1 as of 2024-01-01", "7,100 flights left at low, limited by
D1." The report has D1 at exactly 129/200, and "No gaps." It also releases N1 with a reading of
`low=6000`, which leaves no room for E1's flights. With E1 for N1 in the second log, it refuses the records.

The ticket for readings asked only that they be checked against the aircraft's own logs, and said to
infer nothing else. So it didn't ask for this refusal, but nothing warns a user of the case either.

### For the owner to decide
Each of these follows a rule or a limit that README.md or NOTES.md gives, and could hurt a user. A log
here is for `2020-01-01..2024-01-01`.
1. **A misspelled rating gets past the rule about harder ratings.** `N1 flew high=15000` is a gap. With
   `High`, or a no-break space pasted before `high`, it counts at `low`, and N1 is released with 5,000
   flights, though D1 is good for 10,000 at `high`. No model names that rating. `--rating High` is
   released too. Should a rating that no model names be refused, unless it's declared?
2. **A part with no limit at `high` is treated better than one with a low limit there.** Take `high=10000`
   off DISK, and add `N1 flew high=15000`. N1 is released at `high` with 5,000 flights, "with engines at
   low", while E1 alone is blocked because D1 "has no limit at high".
3. **An engine's own log overrides its rating.** Rate E1 `high`, and add `E1 flew low=15000`. N1 is
   released at `high` with 2,500 flights. The same flights in N1's log would put D1 at 3/2 of its life.
4. **An engine's own statement doesn't mention its rating.** Rate E1 `high`, and add `N1 flew paved=5000`.
   E1 and D1 are each released at `low` with 10,000 flights. As E1 is rated, they have 5,000.
5. **Parts side by side aren't compared.** With D2 in E1 too, `D1 flew low=1` and `D2 flew low=7000` are
   both believed, and N1 is released.
6. **There's no parts list.** An aircraft with a leg and no engine at all is released.
7. **A file that's cut short inside its last number is believed.** `N1 flew low=19000`, cut to `low=19`
   with no line end, is released with 19,981 flights in place of 1,000.
8. **A scrapped part that's still installed** blocks its holders, and its history runs on, though the
   ticket leaves it out of every answer. That's the safe choice, and is the open question in NOTES.md.

### What was tried, and held
- 5,000 random fleets built from known flights, with swaps, modules, re-ratings, modifications, readings
  and scrappings, in shuffled lines. None was refused, every exact life was the true one, and no "at
  least" was above it. In 1,070, the answers just before a scrapping were the same without it. Changing
  the counts in one line of 2,500 of them, up to 2^63 - 1, caused no panic.
- Years 0000 and 9999, offsets, leap seconds, odd numbers and names, CR LF, a byte order mark, UTF-16,
  an empty file, a file or a log given twice, a full disk, and assemblies nested 2,000 deep.
- The library from another project, with hand-built records, an empty serial and a date in 12013.
- 8,000 parts with 20 years of daily logs: a report took 12 s and 0.9 GB here. With idle days left out of
  the logs, it took under 30 s and up to 4.2 GB. With no `rated` lines, so that each flight log is a gap
  for each part, one part's history took 14 s and 6.9 GB. A report on just 2,400 such parts took 7.7 GB,
  and had 15 million lines.

## 2027-01-09, a second review, at c481b6c
No new bug was found. The one above is still there, and its input gives the same release. The cases
below add to the same nine lines, and ask `--at 2024-01-01`.

### More for the owner to decide
Each follows a ticket, README.md or NOTES.md, and could hurt a user.

9. **A scrapped part that went on flying leaves no trace in the report, once it's removed.** Add the lines
   below. D1's history says "5/4 (overrun)", with 5,000 flights after its scrapping. The report doesn't
   name D1, and says "No gaps." This bears on the open question in NOTES.md: should such records be refused?

       2020-01-01..2022-01-01 N1 flew low=20000
       2022-01-01 D1 scrapped
       2022-01-01..2024-01-01 N1 flew low=5000
       2024-01-01 D1 removed from E1

10. **A reading with a wrong year, far in the future, closes a gap.** With `2020-01-01..2022-01-01 N1 flew
    low=1000` and `2022-01-01 N1 had flown low=1000`, N1 is blocked for the two years with no log. Type 2204
    for the reading's year, and those years are worked out as idle, and N1 is released with 19,000 flights.
    Only D1's history shows that this rests on readings, and it gives neither their dates nor their lines.
11. **Removing a worn-out part releases its aircraft, with nothing in its place.** Give E1 a second disk
    with life left, and fly D1 to its limit. N1 is blocked. Add just `2024-01-01 D1 removed from E1`, and
    it's released. README.md warns of a part that was never entered, but not of one that was never replaced.
12. **An invisible character makes a new serial.** After D1 is worn out, removed and scrapped, a `D1` that's
    pasted with a zero-width space (U+200B) after it can be made and installed. N1 is released, "limited by
    D1" to the eye. The same lines without that character are refused. Should names refuse such characters?
13. **Joining two files can lose a record.** If the first ends in a comment with no line end, `cat` makes
    the second's first line part of that comment. With `2020-01-01..2024-01-01 N1 flew paved=15000`, losing
    `2020-01-02 E1 rated high` that way turns a blocked N1 into one that's released with 5,000 flights.
14. **A retired aircraft or engine that has limits of its own keeps a growing gap,** since only a `part` can
    be scrapped. That's the clutter that the ticket for scrapping set out to remove.
15. **The library leaves two checks to its caller.** `Part.flights_left` gives a plain number for a part
    with a gap, where `outlook` says `at_most`. And `history_report` doesn't check that its arguments
    match: given E1 and D1's history, it prints D1's life under "History of E1".

One line of NOTES.md says too much. A rated engine that holds only another engine gets just its "(current)"
row in a report, with no "none approved" or "any other" row. That's what the ticket for readings asks,
and its release at a harder rating is blocked, so it isn't counted as a bug.

### What was tried, and held
- The printed answers for 20,000 careless random fleets, against a new model in Python. They had missing
  logs and limits, unrated, empty and nested engines, acquisitions, scrappings and wrong readings. Every row
  agreed in 15,223 reports, 5,895 statements and 39,774 blocked releases, with each gap's period, reason and
  line, and each tie. So did 2,227 refusals of a reading, with their line and rating, which the model found
  by solving the totals as inequalities, and 2,550 refusals of overlapping logs.
- One thing at a time, up to 100,000 of it: moves, re-ratings, modifications, overhauls, overlapping storage
  logs, equal readings, readings inside one log, empty engines, aircraft, parts on one shelf, and scrappings.
  Also 500 ratings, and 2,000 different limits for one part. No command took over a second.
- The command with a pipe, a link, a folder, Latin-1 text, a byte order mark in mid-file, times finer than a
  microsecond, and missing or extra arguments. If `--rating` or `--at` is given twice, the last one counts.
- From another project: no records at all, and the earliest and latest moments. The compiler refused each
  try to edit a fleet or an assessment, or to forge one of those, a history or a statement from JSON.
