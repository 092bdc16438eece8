# Notes

## Open questions about the spec
The first two can send a busy site to the bottom of the ranking, with no warning. The figures are
from a simulated quarter at two sites of ten doors.
1. **Is a compartment with no events out of service?** Today it's empty, so its size and all smaller
   ones never fill. Listing one dead large door took a site's loss from 65 to 0. The alternative is
   to warn of it, or to leave it out. A door that breaks or is added partway has the same effect.
2. **Should a site's days end at its last event?** Today they go on, as days with no demand. A site
   whose log stopped halfway fell from 5.51 lost a week to 0.70. The alternative is to end its days
   there, or to warn of a silent week at a single site.
3. **Should a very long period be refused?** Today it gets its warning at once, and then every day is
   worked through. One event dated 9999-12-31 costs about three minutes at 100 sites, for a useless
   report. The alternative is a limit, such as 50 years.
4. **Should a local time that the clocks show twice be read whichever way fits?** Today it's read as
   the first, so a deposit at 02:50 and its pickup 20 minutes later, at 02:10, can get a true log
   rejected, despite rule 1.

## Rules that must always hold
1. A log that puts two parcels in one compartment is rejected, and a consistent log never is.
2. A size counts as unavailable only when it and every larger size are full.
3. Estimated demand is never below the deposits actually seen.
4. A site that always filled, on every day of its delivery weekdays, gets only a lower bound, and
   never ranks below a site that didn't.
5. A size that was never unavailable has lost nothing.
6. The ranking lists every site once, and a site that loses more never comes after one that loses
   less, apart from those that always filled or are too full to estimate.
7. The order of the rows in the files doesn't change the answer.
8. A week or more that's counted with no event at any site never passes without a warning.
9. Each deposit in the period is counted on exactly one day.
10. A site that's too full to estimate never ranks below a site that has an estimate, nor above one
    that always filled.

## Other rules
- Any full day means "at least this many", however long it was full.
- Each size is fitted by itself, and the sites share their weekday effects. So a site that fills
  every Monday still gets an estimate, from how busy Mondays are elsewhere.
- A site with an estimate for some sizes, and a lower bound for others, ranks by their sum.
- Demand goes by the parcel's size where the log gives it, and else by the compartment's.
- A compartment whose first event is a pickup held a parcel from before the log. One with no events
  is taken to be empty throughout. Any other pickup from an empty compartment is rejected.
- Events at the same instant are taken in whichever order is possible, and being full for no time
  at all doesn't count. If all of a compartment's events are such pairs, it was empty between them.
- An unlisted compartment or size, a compartment that's listed twice, a parcel that's larger than
  its compartment, a date without a time, and a log with no events are rejected.
- The names of columns have to match exactly, so `Parcel_Size` is ignored. A header that has a name
  twice is rejected, even if that column isn't used.
- The whole log is checked, and fills compartments, whatever `--from` and `--to` say.
- Sizes and event names ignore case. The names of sites and compartments don't.
- A local time that the clocks show twice is read as the first, so a log that has events in that
  hour needs offsets. One that they skip is moved forward.
- A day begins when the clocks first show its date. If they then go back across midnight, the
  repeated time belongs to the new day. A date that they skip isn't one of a site's days.
- A site's days run from its first event to the end of the period, and all its compartments count
  for all of them. A site with no events by then has no days, and gets only a lower bound of 0.
- The warnings about silences come in order of date.
- A site has a row for each size that it has compartments of, or received parcels of.
- A size gets a lower bound if it was full on every day of some weekday, and no site with room links
  that weekday to its others. The bound then includes the estimate for the other weekdays.
- A weekday on which no site got a size, though one that gets it had room, loses nothing of that
  size. Nor does a site that never got the size, though it had room on a weekday when others did.
  But a size that always filled is a lower bound even then.
- Among sites with the same weekly loss, those that had a full day come first, then those with more
  deposits a week, and then they go by name.
