# Reviews

## 2027-01-09, at e723a2b
One bug was found. The cases below use these nine lines, and ask `--at 2024-01-01`.

    model JET aircraft
    model FAN engine
    model DISK part low=20000 high=10000
    2020-01-01 N1 made as JET
    2020-01-01 E1 made as FAN
    2020-01-01 E1 rated low
    2020-01-01 D1 made as DISK
    2020-01-01 D1 installed in E1
    2020-01-01 E1 installed in N1

### Bug: a disk is released though its aircraft's reading puts it past its life
**Input.** The engine's own logs fill the time that the aircraft's doesn't cover, as NOTES.md advises.
The first has 900 typed for 9000. Add these, and run `release FILE N1 --rating low`:

    2020-01-01..2021-01-01 E1 flew low=900
    2021-01-01..2022-01-01 N1 flew low=6000
    2022-01-01..2024-01-01 E1 flew low=6000
    2024-01-01 N1 had flown low=21000

**The right answer** is a refusal, or at least a blocked release. N1's totals are known to be 0 at the
start and 21,000 at the end, and D1 was aboard throughout. So it made 21,000 flights of its 20,000,
while the logs give it 12,900. README.md says that records which contradict each other are refused, and
this is neither of its "two limits to what a release can tell you", since E1 is in N1 and not beside it.
The statement also goes against rules 1 and 2 in NOTES.md.

**The program** exits with 0: "RELEASED: N1 as of 2024-01-01", "7,100 flights left at low, limited by
D1." The report has D1 at exactly 129/200, and "No gaps." It also releases N1 with a reading of
`low=6000`, which leaves no room for E1's flights. With E1 for N1 in the second log, it refuses the records.

The ticket for readings asked only that they be checked against the aircraft's own logs, and said to
infer nothing else. So it didn't ask for this refusal, but nothing warns a user of the case either.

### For the owner to decide
Each of these follows a rule or a limit that README.md or NOTES.md gives, and could hurt a user. A log
here is for `2020-01-01..2024-01-01`.
1. **A misspelled rating gets past the rule about harder ratings.** `N1 flew high=15000` is a gap. With
   `High`, or a no-break space pasted before `high`, it counts at `low`, and N1 is released with 5,000
   flights, though D1 is good for 10,000 at `high`. No model names that rating. `--rating High` is
   released too. Should a rating that no model names be refused, unless it's declared?
2. **A part with no limit at `high` is treated better than one with a low limit there.** Take `high=10000`
   off DISK, and add `N1 flew high=15000`. N1 is released at `high` with 5,000 flights, "with engines at
   low", while E1 alone is blocked because D1 "has no limit at high".
3. **An engine's own log overrides its rating.** Rate E1 `high`, and add `E1 flew low=15000`. N1 is
   released at `high` with 2,500 flights. The same flights in N1's log would put D1 at 3/2 of its life.
4. **An engine's own statement doesn't mention its rating.** Rate E1 `high`, and add `N1 flew paved=5000`.
   E1 and D1 are each released at `low` with 10,000 flights. As E1 is rated, they have 5,000.
5. **Parts side by side aren't compared.** With D2 in E1 too, `D1 flew low=1` and `D2 flew low=7000` are
   both believed, and N1 is released.
6. **There's no parts list.** An aircraft with a leg and no engine at all is released.
7. **A file that's cut short inside its last number is believed.** `N1 flew low=19000`, cut to `low=19`
   with no line end, is released with 19,981 flights in place of 1,000.
8. **A scrapped part that's still installed** blocks its holders, and its history runs on, though the
   ticket leaves it out of every answer. That's the safe choice, and is the open question in NOTES.md.

### What was tried, and held
- 5,000 random fleets built from known flights, with swaps, modules, re-ratings, modifications, readings
  and scrappings, in shuffled lines. None was refused, every exact life was the true one, and no "at
  least" was above it. In 1,070, the answers just before a scrapping were the same without it. Changing
  the counts in one line of 2,500 of them, up to 2^63 - 1, caused no panic.
- Years 0000 and 9999, offsets, leap seconds, odd numbers and names, CR LF, a byte order mark, UTF-16,
  an empty file, a file or a log given twice, a full disk, and assemblies nested 2,000 deep.
- The library from another project, with hand-built records, an empty serial and a date in 12013.
- 8,000 parts with 20 years of daily logs: a report took 12 s and 0.9 GB here. With idle days left out of
  the logs, it took under 30 s and up to 4.2 GB. With no `rated` lines, so that each flight log is a gap
  for each part, one part's history took 14 s and 6.9 GB. A report on just 2,400 such parts took 7.7 GB,
  and had 15 million lines.
