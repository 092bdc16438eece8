# Reviews

## 2027-01-07, at e0bdfd1

### What was tried
- About 4,000 drawn networks, against a separate model written from README.md and NOTES.md, with
  another way of fitting. They had outages, daily limits, ties, shuffled rows, `--from`, `--to` and
  six zones. Every count, mark, loss and ranking agreed. The warnings weren't compared.
- 2,500 networks made to strain the fit, with weekdays that were always full, empty or nearly so.
  None made it stop. 1,000 sites for 20 years, with 7,300 outages of them all, took 9 seconds.
- Odd times, site names, zones and values of `--daily-limit`. Files that were empty, cut short,
  doubled, swapped, linked, piped, in UTF-16, or without a header. The report as its own input, and
  a full disk.

### Bug: an outages file that's one row and no header is ignored, with no warning
Input: a file `o.csv` whose only line is `Library,L2,,2026-03-06`, and

    tmp/main example/compartments.csv example/events.csv --zone Europe/Paris --outages o.csv

Right answer: exit code 1, with the file and the line. README.md says that the file has a header,
with the columns `site`, `compartment`, `from` and `to`. This one has none of them, and the same
file with a second row is rejected for that.

What it did: exit code 0, nothing on standard error, and a report with an `Outage days` column, as
if the outage had been counted. Library has lost 0.00, with no full days. With the header, its L
has 2 outage days and has lost 1.03.

The line `Library,L2,2026-03-02,` is ignored too, so a log is accepted that has a deposit into that
door (line 59), against rule 13. Also taken for "no outages" are `foo,bar`, an empty file, and
`ERROR: permission denied`, as a failed export might leave.

### For the owner to decide
Each of these follows the rules as they're written, but could mislead a planner. The worst is first.

1. **One or two stray parcels can turn a lower bound into a wild estimate, with no `>=`.** Take four
   weeks from a Monday. Busy fills its 20 doors each day from Monday to Saturday, and takes one
   parcel on one Sunday. All parcels are picked up on the same evening.
   - Add 100 sites that take 10 parcels a day, never fill, and get none on Sundays. Busy is
     `too full to estimate`. Now give just one of them one Sunday parcel. Busy has lost **23520.00**,
     having seen 481. In a simulated year with 200 such sites, it really lost 9,394, and the report
     said 617291.23. README.md's worst overstatement is 75%.
   - In their place, add five sites that take parcels on Sundays too: 20 a day for three weeks, which
     fills them, and then 19. Busy ranks **last**, with 95.84 lost. Without its Sunday parcel,
     it's first.

   Should so little evidence give only a lower bound, or a warning?
2. **A site that the van's limit rules out can still rank first.** A site with 6 doors takes 6
   parcels on each of 28 days. With `--daily-limit 6` more doors would win it nothing, but it's first,
   as `always filled`, above a site that lost at least 35.24. The note says that its loss "may be far
   higher". The ticket keeps the marks, but also says that such parcels shouldn't move a site up.
3. **A limit that's too low hides losses, with no warning** (the open question in NOTES.md). With
   `--daily-limit 1`, the example's Station has lost 0.00, though it took 33 small parcels in 14 days.
4. **One dead door can hide all of a site's losses, with no warning,** if that's fewer than seven
   full days. Add `Station,L3,L` to the example's compartments, and Station's 4.14 becomes 0.00.
5. **A misspelled `parcel_size` is ignored.** With `Parcel_Size` in the example's header, Station's
   worst size goes from S to L.
6. **A door whose parcel is always swapped at one instant reads as empty.** A site with one door,
   and a pickup and a deposit at 10:00 on each of 8 days, has no full days. With one more pickup, at
   18:00 on the last day, it always filled.
7. **Of two `--outages` options, only the last counts,** with no warning. So a file of repairs is
   dropped if a file of holidays follows it.

### What's called proved
Seven slips were planted together in a copy, and every claim was still proved. They dropped a site,
dropped all the deposits, left pickups out of a site's first event, rejected a valid log, refused a
period that's short enough, analyzed only the period's first day, and let a daily limit add a `>=`.
README.md now says that these are only tested.

## 2027-01-07, at ceb1f83
This one looked where the review above didn't. The code is the same, so that one's bug still stands.

### What was tried
- The warnings, on about 5,400 drawn networks in eight zones, against a separate model that goes hour
  by hour. There were about 8,200, and all agreed in wording and order.
- About 10,000 networks whose sites open on different weekdays. None made the fit stop.
- Simulated years with a peak season, with growth, and with pickups before the van comes.
- Exports with cells of several lines, blank or repeated columns, stray quotes, bare CRs and Latin-1.
  Placeholder times in the years 1 and 9999, in five zones. Site names that look like formulas, in the
  CSV. Empty option values, and a standard error that's full or closed.
- 25,000 sites for two weeks took 12 seconds, and 39 with `--to` 20 years on. One site with 20,000
  doors took 2. A year at 1,000 sites took 8 or 9 in each of four zones, and 376 MB.

### Bug: a valid log panics if its weekdays are linked only through a chain of lopsided sites
This was built on purpose, and a real network is unlikely to look like it. Sites 0 to 5 each open on
two weekdays in a row. They get one parcel in the year on the first, and 20 each week on the second,
and never fill. Site 6 has three doors, and fills on every day but Monday. This writes the files:

    from datetime import date, timedelta
    c, e, o = (open(name + ".csv", "w") for name in "ceo")
    c.write("site,compartment,size\n")
    e.write("time,site,compartment,event\n")
    o.write("site,compartment,from,to\n")
    for site in range(7):
        c.writelines(f"{site},{door},M\n" for door in range(21 if site < 6 else 3))
        for n in range(364):
            day = date(2026, 1, 5) + timedelta(n)
            if site == 6: parcels = 3 if n % 7 else 2
            elif n % 7 == site: parcels = int(n == site)
            elif n % 7 == site + 1: parcels = 20
            else: parcels = 0; o.write(f"{site},,{day},{day}\n")
            for door in range(parcels):
                e.write(f"{day}T10:00,{site},{door},deposit\n{day}T18:00,{site},{door},pickup\n")

Then run `tmp/main c.csv e.csv --outages o.csv`.

Right answer: exit code 0 and a report, with 0.00 for sites 0 to 5, and an estimate or a lower bound
for site 6. The files break no rule. README.md allows a stop if the fit doesn't settle or a loss isn't
finite, but this fit settles and its rates are finite.

What it did: exit code 101, no report, and `Panic at src/estimate.stet:103 "the excess is finite"`.
With `--to 2026-02-01` it doesn't panic, but says that site 6, which took 80 parcels, lost
2123698227768.00, with no `>=`. That's question 1 above, at its worst.

### For the owner to decide
Each of these follows the rules as they're written, but could mislead a planner. The worst is first.
In the small cases, the log is four weeks from a Monday, and parcels are picked up on the same evening
unless it says otherwise.

1. **Listing a site's closed weekends moves it up the ranking.** Office and Street have 10 doors, and
   take 8 parcels each day from Monday to Friday. They take 10, and fill, on one day a week, and
   Street does once more. Street is first with 9.31 lost, and Office has 7.28. Now list Office's
   weekends in `--outages`. The losses stay the same, but Office is first, with 2.55 a week, though
   it lost 7.28 in four weeks. Should a week be seven open days, as now, or a calendar week?
2. **A site loses parcels on weekdays when it never gets a delivery.** Office has 10 doors, and takes
   8 parcels a day from Monday to Thursday. On Friday it takes 10, which stay until Sunday night.
   Street takes 10 a day, and never fills. If Street gets none at weekends, Office has lost 10.57. If
   Street gets them at weekends too, Office has lost **81.99**, from the same events of its own.
3. **The errors can be well beyond those in README.md.** These are simulated years at 50 sites, with
   20 doors of one size, and three runs of each. At least eight of the worst ten sites were always in
   the report's top ten.

   | Case | Report's total, as a share of the true loss |
   |-|-|
   | Steady demand, with pickups after the van | 98% to 101% |
   | Demand doubles for the last four weeks | **43% to 45%** |
   | Demand grows steadily, and doubles over the year | 70% to 75% |
   | 60% of parcels are picked up each morning, before the van | **195% to 200%** |
   | All are picked up the next morning, before the van | **258% to 290%** |

   README.md doesn't mention seasons or growth, and its worst overstatement is 75%.
4. **One tiny door sends a site that's always full to last place** (a gap that README.md names). Busy
   fills its 20 M doors every day, and has one XS door that's never used. It ranks below a site that
   lost 0.52, with `>= 0.00` and no warning.
5. **Any short outage of a site silences the warning about its dead door.** A site has four doors, of
   which one is never used, and takes 3 and 2 parcels on alternate days. It gets the warning. Add a
   five-minute outage of the whole site, one night at 03:00, and the warning goes, though the door
   still hides 13 full days.
6. **A door that isn't fitted yet becomes the worst size, and makes all full days outage days.** Add
   `Station,X1,XL` to the example's compartments, with the one outage `Station,X1,,2026-06-01`.
   Station's worst size goes from S to XL, which had no parcel. Every full day of S and L is now an
   outage day, which suggests a repair, though nothing is broken.
7. **A holiday that ends at 23:59:59 counts as a day's lost demand.** A site with 30 doors takes 10
   parcels a day, and none on 11 March. With `,,2026-03-11,2026-03-11` it has lost 0.00. With
   `,,2026-03-11 00:00:00,2026-03-11 23:59:59`, as many exports write it, it has lost 10.00.
8. **A new site can rank first on one day's evidence,** however long the log is. A site with two
   doors that opens on the last day, and takes two parcels, is `always filled`. It ranks above one
   that lost 78.27. README.md warns of this only for short logs.
