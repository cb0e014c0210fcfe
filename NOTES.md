# Notes

## Open questions
SPEC.md is silent on these. Each has the answer that the program takes for now.

- **Does a modification change what earlier flights cost?** No. A flight costs what the part's model
  allowed when it was flown, and the fraction used carries over. A maker's revision that applies to
  past flights too is entered by changing the model's limits.
- **What explains a gap?** Only a record that says how many flights there were: a flight log or a
  storage record, for the part or for an assembly that held it. A remark doesn't, and a part that's
  off an aircraft isn't assumed to be idle.
- **What if a part is moved, modified or re-rated partway through a flight log?** Nobody can tell how
  the flights divide, so they aren't shared out by time. The part has a gap until the log is split.
- **Is an assembly complete?** The records have no parts list, so a part that was never entered can't
  be missed. A release statement names every part that it covers.

## Rules that must always hold
1. The life that a part has used is exact: every flight that it made counts once, at the limit for
   the service that it was in, however deep in an assembly it sat.
2. Remaining flights are rounded down. Flying them never takes a part past its life.
3. A part is never in two assemblies at once.
4. Used life never comes back, whether by an overhaul, a modification or a move.
5. Nothing is released while any life-limited part in it has an unexplained gap since manufacture,
   or has no flight left.
6. An assembly has no more flights left than any part in it.
