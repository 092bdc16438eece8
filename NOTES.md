# Notes

## Rules that must always hold
1. A log that puts two parcels in one compartment, or a parcel in one that's out of service, is
   rejected. A log that's consistent with itself and the outages, as their times are read, never is.
2. A size counts as unavailable only when each compartment of that size or larger is full or out of
   service. One that's out of service never counts as room.
3. An outage that's supplied is counted or refused, and never ignored.
4. Each deposit in the period is counted on exactly one day, so no outage changes the deposits seen.
   A closed day adds nothing to a site's days or its loss.
5. Estimated demand is never below the deposits actually seen, on any day, whatever the daily limit.
   A size that was never unavailable has lost nothing.
6. No day adds more to a size's loss than five times its busiest day's deposits, and a day that's
   left out for that always brings a `>=`.
7. A daily limit never raises a loss, and changes no site's days, full days, outage days or lower
   bound marks. One that no day's demand exceeds changes nothing.
8. The ranking lists every site once. Those that always filled come first, and get only a lower
   bound. Those that are too full to estimate come next, and then the rest. Within a group, a site
   that loses more a week never comes after one that loses less.
9. Seven counted days in a row without an event never pass without a warning, whether no site has
   one, or one site is silent while others have events on each. A warning changes no count, loss or
   lower bound mark.
10. The order of the rows in the files doesn't change the answer.

## Other rules
These are the rules that neither SPEC.md nor README.md gives.

### Files and options
- An unlisted compartment or size, a compartment that's listed twice, a parcel that's larger than
  its compartment, an event with a date but no time, and a log with no events are rejected.
- A header that has a name twice is rejected, even if that column isn't used.
- Sizes and event names ignore case. The names of sites and compartments don't.
- An outage row whose four cells are all blank puts every compartment out of service for good.
- The outages are checked after the compartments and before the log. A deposit into a compartment
  that's both full and out of service is rejected as out of service.
- A period that's too long is refused after the files are checked, and before any warning.
- A daily limit is written in digits alone, so `+5` and `5.0` are refused. It may be of any size.

### Compartments
- The whole log is checked, and fills compartments, whatever `--from` and `--to` say.
- A compartment whose first event is a pickup held a parcel from before the log. Any other pickup
  from an empty compartment is rejected.
- Events at the same instant are taken in whichever order is possible, and being full for no time
  at all doesn't count. If all of a compartment's events are such pairs, it was empty between them.
- A parcel in a compartment that's out of service still fills it, when outage days are counted.

### Clocks and days
- A local time that the clocks skip is moved forward.
- A day begins when the clocks first show its date. If they then go back across midnight, the
  repeated time belongs to the new day.
- Where the clocks show 23:59:59 twice, as Santiago's do, it's read as the first. So an outage that
  ends then doesn't close the day. A bare date does, and so does the second time's offset.
- A date that the clocks skip isn't one of a site's days, and no site is closed on it. It still
  counts toward the period's 7,305 days.
- A site with no event by the end of the period gets only a lower bound of 0. It reads `no events`
  even if it's closed too.

### Losses and the ranking
- A site has a row for each size that it has compartments of, or received parcels of.
- A size gets a lower bound if it was full on every day of some weekday, and no site with room links
  that weekday to its others. The bound then includes the estimate for the other weekdays.
- A weekday on which no site got a size, though one that gets it had room, loses nothing of that
  size. Nor does a site that never got the size, though it had room on a weekday when others did.
  But a size that always filled is a lower bound even then.
- The fit isn't exact, so a loss that's over five times the busiest day by no more than one part in
  100 million counts as just five times, and is kept.
- A full day that has no estimate makes its size a lower bound even if its deposits reached the
  daily limit.
- A size that had a full day can be a site's worst, even if the daily limit cuts its loss to 0.
- Among sites with the same weekly loss, those that had a full day come first, then those with more
  deposits a week, and then they go by name. Both weekly figures use the site's own week.

### Warnings
- A pickup on a closed day is an event, and so ends a silence.
- A site with no events gets no warning. But a date is left out of a silence of the whole log only
  if that site is closed on it too.
- A size keeps its row, for the warning about unused compartments, even by its parcels alone. That
  warning also names the unused compartments that have outages.
- The warnings about the whole log go by date. Sites go by their names' code points, and each has
  its silences by date, and then its unused compartments.
