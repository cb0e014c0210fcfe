# Notes

## Rules that must always hold
1. The life that a part has used is exact: every flight that it made counts once, at the limit for
   the service that it was in, however deep in an assembly it sat.
2. No flight is charged at a higher limit than the part has for the rating that it was logged at, and
   none is counted at an unknown rating.
3. Used life never comes back, whether by an overhaul, a modification or a move.
4. Remaining flights are rounded down, and an assembly has no more of them than any part in it. Flying
   them never takes a part past its life.
5. A part is never in two assemblies at once.
6. A part counts as idle only on the word of an item that was installed in nothing then.
7. Nothing is released at an unknown rating, or while it holds an engine with no life-limited part on
   record. Nor is it released while it is, or holds, a life-limited part that has an unexplained gap
   since manufacture, has no flight left or has been scrapped.
8. A reading never loses, invents or doubles a flight. A log's pieces add up to it, and the logs between
   two known totals, if they cover all that time, add up to the difference.
9. Readings that can't all be true along with the aircraft's logs are never accepted.
10. Once a part has been aboard from one known total to another, it's never released with fewer flights
    counted than its aircraft made between them.
11. If the records are accepted, a scrapping changes no answer for an earlier moment.
12. A report never leaves out a part that was logged as flying after its scrapping.

## Other rules

### Which refusal comes first
Only one refusal is given, and it's the first of these that applies:
1. The command's file isn't UTF-8.
2. The file has no last line end, unless its first unreadable line has a wrong line break or a control
   character. A file with only a byte order mark is empty, and isn't refused.
3. A line can't be read. The first such line is refused for a wrong line break, or else for a control
   character (such as a mark that changes the direction of text), or else for its first invisible
   character, or else for its words.
4. A model is declared twice, or is a part with no limits.
5. An event is impossible. The first to take effect is named.
6. The written logs add up to more than 2^63 - 1 flights.
7. A log is of an item that doesn't exist yet, or overlaps another of the same item.
8. A reading is of something that isn't an aircraft, or doesn't exist yet.
9. The written and worked-out logs together add up to more than 2^63 - 1 flights.
10. A log overlaps one of something that held its item.
11. A log gives an item flights for time that an aircraft's readings account for. The lowest such line
    is named, with the first such aircraft in byte order.
12. A rating is unknown. The lowest line that has one is refused, for the first on it.
13. A reading can't be true along with the logs and the readings before it. The earliest of any aircraft
    is named, by time and then line, with its first wrong rating in byte order. If there's such a
    reading, 9 to 11 aren't looked for.

### Characters
- A form feed or a CR at either end of a line is ignored.
- The names in records that a caller builds aren't checked for invisible or control characters. A control
  character in one is printed as U+FFFD.

### Events
- Events at one moment take effect in this order: manufacture or acquisition; removals; modifications,
  ratings and overhauls; installations; and then scrappings. A history lists them in that order too. To
  install and then remove a part on one day, or to give an item two models or two ratings, write times.
- An answer includes the events at its own moment. Later records count toward it only by splitting logs
  and working them out, but are refused if they contradict each other.
- A modification can't change an item's kind, or whether it's life-limited. A maker's revision that
  applies to past flights too is entered by changing the model's limits.
- An engine keeps its rating when it's moved, and its own limit counts its aircraft's flights at that rating.

### Logs
- A log with flights is never shared out, by time or by rating: none of its flights count for a part
  unless all of them can. A log with no flights can be divided, so it may span any change, or end after
  the date asked about.
- Two logs that cover the same item at the same time are refused, even if they agree, unless neither has
  any flights. That includes a log with no flights while its item is installed, though it's no evidence then.
- A log is a gap for a harder rating only if there's no other reason, and only for the parts that it's
  harder for. The gap names the first such rating that has flights in the log.
- A piece of a log keeps that log's line and order of ratings, and is an idle log if it has no flights. A
  worked-out log takes both from the first reading at or after its end, the lowest line winning a tie.

### Releases
- A release is blocked if a part has no limit at the rating that it would count. An engine that's asked
  about alone can be released at a rating other than its current one, even a harder one.
- The command's `--rating` has to be one word. If engines decide for every part, any known rating will do
  that isn't a harder one.
- Only life-limited items need a full history. An assembly with none in it isn't released, but blocks
  nothing around it unless it's an engine. If it holds an empty engine, each has its own row.
- A release says that a part "has no flights left" only if it's worn out, and not because it's scrapped. A
  part that's worn out at its engine's rating, and is asked about at a harder one, has both problems.

### Reports
- If engines decide for every part of an assembly, and it isn't a rated engine itself, a report gives it a
  "none approved" row for each rating that's harder for some part, in byte order, and then one for "any
  other". With none, its row is for "any". Both mean a known rating. A rated engine that holds only
  another engine has just the row for its current rating.
- If several parts limit an assembly equally, the first serial in byte order is named. A scrapped one is
  called "D1 (scrapped)", whether or not it has a row of its own.
- A part that was flown past its life is reported as overrun, with 0 flights left.
- An empty engine marks only assemblies' figures "at most", so a holder that has limits keeps its own
  figures as a part. A holder with no parts at all is reported as "no parts".
- Records can install a part after its scrapping, but its history lists no move after that moment.
