# Reviews

## 2027-01-07, at e0bdfd1

### What was tried
- About 4,000 drawn networks, against a separate model written from README.md and NOTES.md, with
  another way of fitting. They had outages, daily limits, ties, shuffled rows, `--from`, `--to` and
  six zones. Every count, mark, loss and ranking agreed. The warnings weren't compared.
- 2,500 networks made to strain the fit, with weekdays that were always full, empty or nearly so.
  None made it stop. 1,000 sites for 20 years, with 7,300 outages of them all, took 9 seconds.
- Odd times, site names, zones and values of `--daily-limit`. Files that were empty, cut short,
  doubled, swapped, linked, piped, in UTF-16, or without a header. The report as its own input, and
  a full disk.

### Bug: an outages file that's one row and no header is ignored, with no warning
Input: a file `o.csv` whose only line is `Library,L2,,2026-03-06`, and

    tmp/main example/compartments.csv example/events.csv --zone Europe/Paris --outages o.csv

Right answer: exit code 1, with the file and the line. README.md says that the file has a header,
with the columns `site`, `compartment`, `from` and `to`. This one has none of them, and the same
file with a second row is rejected for that.

What it did: exit code 0, nothing on standard error, and a report with an `Outage days` column, as
if the outage had been counted. Library has lost 0.00, with no full days. With the header, its L
has 2 outage days and has lost 1.03.

The line `Library,L2,2026-03-02,` is ignored too, so a log is accepted that has a deposit into that
door (line 59), against rule 13. Also taken for "no outages" are `foo,bar`, an empty file, and
`ERROR: permission denied`, as a failed export might leave.

### For the owner to decide
Each of these follows the rules as they're written, but could mislead a planner. The worst is first.

1. **One or two stray parcels can turn a lower bound into a wild estimate, with no `>=`.** Take four
   weeks from a Monday. Busy fills its 20 doors each day from Monday to Saturday, and takes one
   parcel on one Sunday. All parcels are picked up on the same evening.
   - Add 100 sites that take 10 parcels a day, never fill, and get none on Sundays. Busy is
     `too full to estimate`. Now give just one of them one Sunday parcel. Busy has lost **23520.00**,
     having seen 481. In a simulated year with 200 such sites, it really lost 9,394, and the report
     said 617291.23. README.md's worst overstatement is 75%.
   - In their place, add five sites that take parcels on Sundays too: 20 a day for three weeks, which
     fills them, and then 19. Busy ranks **last**, with 95.84 lost. Without its Sunday parcel,
     it's first.

   Should so little evidence give only a lower bound, or a warning?
2. **A site that the van's limit rules out can still rank first.** A site with 6 doors takes 6
   parcels on each of 28 days. With `--daily-limit 6` more doors would win it nothing, but it's first,
   as `always filled`, above a site that lost at least 35.24. The note says that its loss "may be far
   higher". The ticket keeps the marks, but also says that such parcels shouldn't move a site up.
3. **A limit that's too low hides losses, with no warning** (the open question in NOTES.md). With
   `--daily-limit 1`, the example's Station has lost 0.00, though it took 33 small parcels in 14 days.
4. **One dead door can hide all of a site's losses, with no warning,** if that's fewer than seven
   full days. Add `Station,L3,L` to the example's compartments, and Station's 4.14 becomes 0.00.
5. **A misspelled `parcel_size` is ignored.** With `Parcel_Size` in the example's header, Station's
   worst size goes from S to L.
6. **A door whose parcel is always swapped at one instant reads as empty.** A site with one door,
   and a pickup and a deposit at 10:00 on each of 8 days, has no full days. With one more pickup, at
   18:00 on the last day, it always filled.
7. **Of two `--outages` options, only the last counts,** with no warning. So a file of repairs is
   dropped if a file of holidays follows it.

### What's called proved
Seven slips were planted together in a copy, and every claim was still proved. They dropped a site,
dropped all the deposits, left pickups out of a site's first event, rejected a valid log, refused a
period that's short enough, analyzed only the period's first day, and let a daily limit add a `>=`.
README.md now says that these are only tested.
