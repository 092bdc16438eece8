# Notes

## Open questions about the spec
- **Should the model use how long a day was full?** The spec reads any full day as "at least this
  many", and the program does that. It overstates losses when a size fills through other sizes'
  overflow or gets room again during deliveries (README.md has figures). A model of the hours with
  room should do better, but it would need delivery times, and it isn't the spec's.
- **Whose weekday effects?** Each size is fitted by itself, with a level for each site and weekday
  effects that the sites share. So a site that fills every Monday still gets an estimate, from how
  busy Mondays are elsewhere. The cost is that a site with an unusual week is fitted badly.
- **Where does a site that always filled rank?** Its loss has no estimate, but it's the plainest
  case for more doors, so it comes first.
- **What if only the larger sizes always filled?** The site is ranked by its lower bound, which
  may be too low, and its figures are marked. Ranking it first would favor any site whose one large
  door is always taken.
- **Is demand by the parcel's size or the compartment's?** By the parcel's, if the log gives it.
  Otherwise a small parcel that overflowed into a medium compartment counts as medium.

## Rules that must always hold
1. A log that puts two parcels in one compartment is rejected, and a consistent log never is.
2. A size counts as unavailable only when it and every larger size are full.
3. Estimated demand is never below the deposits actually seen.
4. A site that always filled gets only a lower bound.
5. A size that was never unavailable has lost nothing.
6. The ranking lists every site once, and a site that loses more never comes after one that loses
   less, apart from those that always filled.
7. The order of the rows in the files doesn't change the answer.

## Other rules
- A compartment whose first event is a pickup held a parcel from before the log. One with no events
  is taken to be empty throughout. Any other pickup from an empty compartment is rejected.
- Events at the same instant are taken in whichever order is possible, and being full for no time
  at all doesn't count.
- An unlisted compartment or size, a compartment that's listed twice, a parcel that's larger than
  its compartment, a date without a time, and a log with no events are rejected.
- The whole log is checked, and fills compartments, whatever `--from` and `--to` say.
- Sizes and event names ignore case. The names of sites and compartments don't.
- A local time that the clocks show twice is read as the first, so a log that has events in that
  hour needs offsets. One that they skip is moved forward.
- A site's days run from its first event to the end of the period, and all its compartments count
  for all of them. A site with no events by then has no days, and gets only a lower bound of 0.
- Seven or more days with no event at any site get a warning, and still count.
- A site has a row for each size that it has compartments of, or received parcels of.
- A size also gets a lower bound if it always filled on some weekday, and no site with room links
  that weekday to its others. The bound then includes the estimate for the other weekdays.
- A weekday on which no site got a size, though one that gets it had room, loses nothing of that
  size. Nor does a site that never got the size, though it had room on a weekday when others did.
- Among sites with the same weekly loss, those that had a full day come first, then those with more
  deposits a week, and then they go by name.
- A site's worst size is the smallest that always filled, or else the one that lost the most.
