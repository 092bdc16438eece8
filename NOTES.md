# Notes

## Open questions about the spec
- Should an outage that ends at 23:59:59 close a day on which the clocks go back from midnight to
  23:00, as Santiago's do? That time is read as the first of the two, which is an hour before the
  day's last 60 seconds. So it stays as it is, and the day is full and not closed. A bare date, or
  the second time's offset, closes it.

## Rules that must always hold
1. A log that puts two parcels in one compartment is rejected, and a log that's consistent with
   itself and the outages never is. This is about times as they're read, so a local time that the
   clocks show twice is the first.
2. A size counts as unavailable only when each compartment of that size or larger is full or out of
   service.
3. Estimated demand is never below the deposits actually seen, on any day, whatever the daily limit.
4. A site that always filled, on every day of its delivery weekdays, gets only a lower bound, and
   never ranks below a site that didn't.
5. A size that was never unavailable has lost nothing.
6. The ranking lists every site once, and a site that loses more never comes after one that loses
   less, apart from those that always filled or are too full to estimate.
7. The order of the rows in the files doesn't change the answer.
8. A week or more that's counted with no event at any site never passes without a warning.
9. Each deposit in the period is counted on exactly one day.
10. A site that's too full to estimate never ranks below a site that has an estimate, nor above one
    that always filled.
11. A site that's silent on seven counted days in a row, while others have events on each, never
    passes without a warning.
12. Neither a warning nor the limit on the period changes a count, a loss or a lower bound mark of a
    period that's accepted.
13. A compartment that's out of service never counts as room, and a log that puts a parcel in one is
    rejected.
14. A closed day adds nothing to a site's days or its loss, and no outage changes the deposits seen
    in a log that's accepted.
15. Without `--outages`, nothing is out of service or closed, and the report has no outage days.
16. A daily limit never raises a loss, and one that no day's demand exceeds changes nothing.
17. A daily limit changes no site's days, full days, outage days or lower bound marks.
18. Without `--daily-limit`, no day's demand is cut.
19. No day adds more to a size's loss than five times its busiest day's deposits, and a day that's
    left out for that always brings a `>=`.
20. An outage that's supplied is counted or refused, and never ignored.

## Other rules
- Any full day means "at least this many", however long it was full.
- Each size is fitted by itself, and the sites share their weekday effects. So a site that fills
  every Monday still gets an estimate, from how busy Mondays are elsewhere.
- A site with an estimate for some sizes, and a lower bound for others, ranks by their sum.
- Demand goes by the parcel's size where the log gives it, and else by the compartment's.
- A compartment whose first event is a pickup held a parcel from before the log. One with no events
  is taken to hold no parcel throughout. Any other pickup from an empty compartment is rejected.
- Events at the same instant are taken in whichever order is possible, and being full for no time
  at all doesn't count. If all of a compartment's events are such pairs, it was empty between them.
- An unlisted compartment or size, a compartment that's listed twice, a parcel that's larger than
  its compartment, a date without a time, and a log with no events are rejected.
- The names of columns have to match exactly, so `Parcel_Size` is ignored. A header that has a name
  twice is rejected, even if that column isn't used.
- The whole log is checked, and fills compartments, whatever `--from` and `--to` say.
- Sizes and event names ignore case. The names of sites and compartments don't.
- A local time that the clocks skip is moved forward.
- A day begins when the clocks first show its date. If they then go back across midnight, the
  repeated time belongs to the new day. A date that they skip isn't one of a site's days.
- A site's days run from its first event to the end of the period, apart from those on which it's
  closed. A site with no events by then has no days, and gets only a lower bound of 0. It reads
  `no events` even if it's closed too.
- An outage's bare date is written as `--from` is, like 2026-03-09. A row whose four cells are all
  blank puts every compartment out of service for good.
- The outages are checked after the compartments and before the log. A deposit into a compartment
  that's both full and out of service is rejected as out of service.
- A parcel in a compartment that's out of service still fills it, when outage days are counted.
- A period of more than 7,305 dates is refused, after the files are checked and before any warning.
  A date that the clocks skip counts toward that.
- A site's silence gets a warning if it holds seven or more of the period's dates on which another
  site has an event and it isn't closed. They needn't be in a row. A site with no events gets no
  warning. A pickup on a closed day is an event, and so ends a silence.
- A date is left out of a silence of the whole log only if every listed site is closed on it, even
  one with no events yet. No site is closed on a date that the clocks skip.
- A site's unused compartments get a warning if, without them, a size would go from no full days to
  seven or more. That's any size that would still have a row in the report, even by its parcels alone.
  The site keeps the same days for this, and the warning also names those that have outages.
- The warnings about the whole log come first, by date. Each site's follow, by its name's code
  points: its silences by date, and then its unused compartments.
- A site has a row for each size that it has compartments of, or received parcels of.
- A size gets a lower bound if it was full on every day of some weekday, and no site with room links
  that weekday to its others. The bound then includes the estimate for the other weekdays.
- A weekday on which no site got a size, though one that gets it had room, loses nothing of that
  size. Nor does a site that never got the size, though it had room on a weekday when others did.
  But a size that always filled is a lower bound even then.
- The fit isn't exact, so a loss that's over five times the busiest day by no more than one part in
  100 million counts as just five times, and is kept.
- A daily limit is written in digits alone, so `+5` and `5.0` are refused. It may be of any size.
- A full day that has no estimate still loses nothing under a daily limit, and still makes its size
  a lower bound, even if its deposits reached the limit.
- A size that had a full day can be a site's worst, even if the daily limit cuts its loss to 0.
- Among sites with the same weekly loss, those that had a full day come first, then those with more
  deposits a week, and then they go by name. Both weekly figures use the site's own week.
