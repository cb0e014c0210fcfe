# Notes

## Open questions
None.

## Rules that must always hold
1. The life that a part has used is exact: every flight that it made counts once, at the limit for
   the service that it was in, however deep in an assembly it sat.
2. Remaining flights are rounded down. Flying them never takes a part past its life.
3. A part is never in two assemblies at once.
4. Used life never comes back, whether by an overhaul, a modification or a move.
5. Nothing is released while any life-limited part in it has an unexplained gap since manufacture,
   or has no flight left.
6. An assembly has no more flights left than any part in it.
7. A part counts as idle only on the word of an item that was installed in nothing then.
8. No flight is charged at a higher limit than the part has for the rating that it was logged at.
9. Nothing is released while it holds an engine with no life-limited part on record.
10. A reading never loses, invents or doubles a flight. A log's pieces add up to it, and the logs between
    two known totals, if they cover all that time, add up to the difference.
11. Readings that can't all be true along with the aircraft's logs are never accepted.
12. Once a part is scrapped, its own release is always blocked.
13. If the records are accepted, a scrapping changes no answer for an earlier moment.
14. Once a part has been aboard from one known total to another, it's never released with fewer flights
    counted than its aircraft made between them.
15. No flight is counted, and nothing is released, at an unknown rating.
16. A report never leaves out a part that was logged as flying after its scrapping.

## Other rules
- A modification changes only what later flights cost, and the fraction used carries over. A maker's
  revision that applies to past flights too is entered by changing the model's limits.
- Only a log explains a gap. A remark doesn't, and a part that's off an aircraft isn't assumed to be idle.
- A log with flights is never shared out by time. If a part is moved, modified or re-rated partway
  through one, it has a gap until the log is split, by hand or by a reading.
- An aircraft's flights count at the rating of the nearest engine around a part, and at the logged
  rating if there's none. A log of an engine, or of something in it, counts at the ratings that it names,
  whatever the engine is rated. For the parts of an engine inside another, the inner one's rating decides.
- A log is a gap for a harder rating only if there's no other reason, and the gap names the first such
  rating that has flights in the log. Other parts still count that log.
- An engine's own limit counts its aircraft's flights at the engine's rating too.
- An engine keeps its rating when it's moved.
- Two logs that cover the same item at the same time are refused, even if they agree, unless neither
  has any flights. That includes a log with no flights while its item is installed, though it's no
  evidence then. So enter an engine's own log only for periods that its aircraft's logs and readings don't
  account for.
- If no logs overlap, the lowest line that readings already account for is refused. If those of several
  aircraft do, it names the first in byte order.
- A log with no flights can be divided, so it may span any change, or end after the date asked about.
- None of a log's flights count for a part unless all of them can.
- Events at one moment take effect in this order: manufacture or acquisition, removals, modifications,
  ratings and overhauls, installations, and then scrappings. To install and then remove a part on one
  day, or to give an item two models or two ratings on one day, write times.
- An answer includes the events at its own moment. Later records count toward it only by splitting logs
  and working them out, but are still refused if they contradict each other.
- Pieces and worked-out logs count under every rule as if they were written so. A piece with no flights
  is an idle log, and a worked-out log can be refused for overlapping that of something in the aircraft.
- A piece keeps its log's line and order of ratings. A worked-out log takes both from the first reading
  at or after its end, which is the one on the lowest line in a tie.
- A gap's reason that speaks of "the flights on line 21" is worded the same for a worked-out log.
- A contradiction is reported at the earliest reading of any aircraft, by time and then line, that can't
  be true along with the logs and the readings before it. It names the first wrong rating in byte order.
  A reading of something that isn't an aircraft, or doesn't exist yet, is reported before that.
- A modification can't change an item's kind, or whether it's life-limited.
- Only life-limited items need a full history. An assembly with none in it isn't released, but
  blocks nothing around it unless it's an engine. If it holds an empty engine, each has its own row.
- An empty engine marks only the figures of the assemblies around it "at most". A holder that has limits
  keeps its own figures as a part, and one with no parts at all is still reported as "no parts".
- A release is for one rating, and is blocked if a part has no limit for it. An engine can be released
  for a rating other than its current one, even a harder one, if it's asked about alone.
- A part that's worn out at its engine's rating, and is asked about at a harder one, has both problems.
- The command's `--rating` has to be one word. If engines decide for every part, any known rating will
  do that isn't a harder one.
- The lowest line with an unknown rating is refused, for the first such rating on it. That's reported in
  place of a reading that can't be true, since it may be the cause, and otherwise after every other fault.
- Only a release is blocked at an unknown rating. `outlook` and `flights_left` still give a caller figures.
- A file with no last line end is refused for that, unless it isn't UTF-8, or its first unreadable line has
  a wrong line break or a control character. A file with only a byte order mark is empty.
- A line with a control character, such as a mark that changes the direction of text, is refused for that
  even if an invisible one comes first. A form feed or a CR at either end of a line is ignored.
- Only text is checked for invisible characters, and not the names in records that a caller builds.
- A control character in a name, which only a library's caller can supply, is printed as U+FFFD.
- If engines decide for every part of an assembly, and it isn't a rated engine itself, a report gives it a
  "none approved" row for each rating that's harder for some part, in byte order, and then one for "any
  other". With none, its row is for "any". Both mean a known rating.
- If several parts limit an assembly equally, the first serial in byte order is named.
- A part that was flown past its life is reported as overrun, with 0 flights left.
- A scrapped part has 0 flights left, but its release says "it has no flights left" only if it's worn out.
- Records are accepted though they scrap a part that's still installed, install a scrapped part, or give
  one flights. While it's installed, it blocks everything around it, and leaves that no flights. A log with
  flights that reaches it after its scrapping still counts, or is a gap, as for any part.
- Where a scrapped part limits an assembly, a report calls it "D1 (scrapped)", whether or not it has a row
  of its own. Its history lists no move after the scrapping.
- All the logs together, written and worked out, can have at most 2^63 - 1 flights.
