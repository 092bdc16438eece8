# Notes

## Open questions about the spec
None.

## Rules that must always hold
1. A log that puts two parcels in one compartment is rejected, and a consistent log never is.
2. A size counts as unavailable only when it and every larger size are full.
3. Estimated demand is never below the deposits actually seen.
4. A site that always filled, on every day of its delivery weekdays, gets only a lower bound, and
   never ranks below a site that didn't.
5. A size that was never unavailable has lost nothing.
6. The ranking lists every site once, and a site that loses more never comes after one that loses
   less, apart from those that always filled.
7. The order of the rows in the files doesn't change the answer.
8. A week or more that's counted with no event at any site never passes without a warning.
9. Each deposit in the period is counted on exactly one day.

## Other rules
- Any full day means "at least this many", however long it was full.
- Each size is fitted by itself, and the sites share their weekday effects. So a site that fills
  every Monday still gets an estimate, from how busy Mondays are elsewhere.
- A site that always filled ranks first. One where only the larger sizes always filled ranks by its
  lower bound.
- Demand goes by the parcel's size where the log gives it, and else by the compartment's.
- A compartment whose first event is a pickup held a parcel from before the log. One with no events
  is taken to be empty throughout. Any other pickup from an empty compartment is rejected.
- Events at the same instant are taken in whichever order is possible, and being full for no time
  at all doesn't count.
- An unlisted compartment or size, a compartment that's listed twice, a parcel that's larger than
  its compartment, a date without a time, and a log with no events are rejected.
- The whole log is checked, and fills compartments, whatever `--from` and `--to` say.
- Sizes and event names ignore case. The names of sites and compartments don't.
- A local time that the clocks show twice is read as the first, so a log that has events in that
  hour needs offsets. One that they skip is moved forward.
- A day begins when the clocks first show its date. If they then go back across midnight, the
  repeated time belongs to the new day. A date that they skip isn't one of a site's days.
- A site's days run from its first event to the end of the period, and all its compartments count
  for all of them. A site with no events by then has no days, and gets only a lower bound of 0.
- The warnings about silences come in order of date.
- A site has a row for each size that it has compartments of, or received parcels of.
- A size gets a lower bound if it was full on every day of some weekday, and no site with room links
  that weekday to its others. The bound then includes the estimate for the other weekdays.
- A weekday on which no site got a size, though one that gets it had room, loses nothing of that
  size. Nor does a site that never got the size, though it had room on a weekday when others did.
  But a size that always filled is a lower bound even then.
- Among sites with the same weekly loss, those that had a full day come first, then those with more
  deposits a week, and then they go by name.
