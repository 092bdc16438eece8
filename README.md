# Hidden Locker Demand

A full parcel locker turns deliveries away, so its records understate demand. This command
estimates how many parcels each site lost, for each size, and ranks the sites for extra doors.

    stet build
    tmp/main example/compartments.csv example/events.csv --zone Europe/Paris

prints

    2026-03-02 to 2026-03-15 (Europe/Paris)

    Sites ranked for extra columns of doors
    Rank  Site     Days  Seen     Lost  Lost a week  Worst size
       1  Kiosk      14     8  >= 0.00      >= 0.00  all (always filled)
       2  Station    14    41     4.14         2.07  S
       3  Library    14    20     0.00         0.00  none

    Demand by size
    Site     Size  Full days  Seen     Lost   Demand
    Kiosk    L         14/14     8  >= 0.00  >= 8.00
    Station  S          2/14    33     2.56    35.56
    Station  L          4/14     8     1.58     9.58
    Library  S          0/14    15     0.00    15.00
    Library  L          0/14     5     0.00     5.00

    >= marks a lower bound. Some days that filled had no days with room to be compared with, so
    nothing is counted as lost on them, and the true figure may be far higher.

## Input
Both files are CSV with a header. Rows may be in any order, and other columns are ignored.

| File | Columns |
|-|-|
| Compartments | `site`, `compartment`, `size` |
| Events | `time` (ISO 8601), `site`, `compartment`, `event` (`deposit` or `pickup`) and, optionally, `parcel_size` |

| Option | Meaning |
|-|-|
| `--sizes A,B,C` | The names of the sizes, smallest first. The default is `XS,S,M,L,XL`. |
| `--zone Europe/Paris` | Where days begin and end, and how to read a time with no offset. The default is UTC, even if the log's times have offsets. |
| `--from 2026-03-09`, `--to 2026-03-15` | The days to analyze. The default is the whole log. Use them to leave out a partial first or last day. |
| `--csv` | Print CSV, with a row for each site and size. |

A local time that the clocks show twice is read as the first. A log with events in that hour needs
offsets, as in `2026-10-25T02:10+01:00`, or it may be misread or rejected.

A period of more than 7,305 days (20 years), counting both ends, is refused. If the log has a
placeholder date, such as 9999-12-31, shorten the period with `--from` and `--to`.

It exits with 1 if a file is rejected, 2 for a bad option, a period that's too long or an unreadable
file, and 3 if the output couldn't be written. A year at 1,000 sites (13 million events) takes about
5 to 10 seconds, depending on the machine.

## Warnings
Warnings go to standard error, and change neither the report nor the exit code.

Days with no event at any site still count, so each run of seven or more gets a warning, whether
it's inside the log or after its last event. Days before the log's first event count for no site,
and get none.

A site's days also count when it alone goes quiet. After its first event, each of its silences gets
a warning if it holds seven or more of the period's dates on which another site has an event. A
shorter silence gets none.

    site Station has no event between 2026-03-04 and 2026-03-13, and those days count
    site Station has no event after 2026-03-06, and those days count

A compartment is *unused* if it has no event in the whole log, and it still counts as empty. Suppose
that a site's unused compartments were left out of the file. If a size that still had a row would
then go from no full days to seven or more, one warning lists them all. A door that breaks or is
added partway through the log has events, so it gets none.

    site Station has compartments that may be out of service: L1, L2

The warnings about the whole log come first. Each site's follow, in the order of the sites' names.

## How it estimates
A size is unavailable while it and every larger size are full, and a day with any such time is a
*full day*. For each size, daily demand is Poisson, and its mean is a level for the site times a
weekday effect that the sites share. These are fitted by maximum likelihood, with a full day
meaning "at least this many". The loss is the expected demand beyond the deposits on the full days.

**Losses can be overstated.** In a simulation with one size and no pickups during deliveries, the
total was within 1% of the truth. With three sizes that overflowed, and pickups during deliveries,
it was about 50% too high, though the sites came out in the right order. In another such simulation
it was 75% too high.

**They can be understated too.** A compartment that's listed but out of service counts as free, and
a site that has closed or stopped reporting counts as having no demand. The warnings catch only some
of these. Leave such compartments out of the file, and such days out of the period.

## How it ranks
Sites that *always filled* come first, then those that are *too full to estimate*, and then the rest.
Within each group they go by their weekly loss.

A site's *delivery weekdays* are those on which it took at least one deposit, of any size, in the
period. If it took none, all seven count. A size always filled if the site has days, and each of
them that falls on a delivery weekday was a full day. A site always filled if all its sizes did.

A site is too full to estimate if it has days, didn't always fill, and every one of its sizes is a
lower bound. Any other site's worst size is the smallest that always filled, or else the one that
lost the most.

The log can't tell a weekday without deliveries from one that happened to be quiet. So a log of only
a week or so can mark a quiet site, and one holiday with room on a delivery weekday takes the mark
away. So does one stray deposit on another weekday, and the site may then be too full to estimate. A
site with an estimate for even one size ranks with the rest, so look at every site that has a `>=`.

## What's proved
The proofs start from each site's deposits and pickups, and end at the figures that the report is
given. Reading the files and printing are outside them.

- A compartment's history is accepted exactly when its deposits and pickups can take turns, so no
  compartment ever holds two parcels. It's full from each deposit to that parcel's pickup, or for
  good if there's none, and from before the log only if its events need that.
- A size is unavailable at exactly the times when every compartment of that size or larger is full,
  and a site's full days are exactly those of its days that have such a time.
- The period is the log's, apart from `--from` and `--to`. Its days follow one another with no gap or
  overlap, and stop at its end. Each deposit during them is counted on exactly one, even at a site
  that opened late. For the years 1 to 9998, a time whose date is in the period is on one of those
  days. That each day has the right midnights and weekday is only tested.
- No period of more than 7,305 days is accepted.
- Estimated demand is the deposits counted plus the loss, and so is never below them.
- A size with no full days has lost nothing. One whose days were all full gets only its deposits, as
  a lower bound. A site's total is a lower bound exactly when one of its sizes is.
- A size or a site is marked as always filled exactly when its history meets the rule above, with
  its own delivery weekdays. The loss of such a size or site is a lower bound of 0, whatever the
  other sites show.
- The ranking keeps each site once. Those that always filled come first. Next come exactly those
  others that have days and only lower bounds, and then the rest. These two groups are each in order
  of weekly loss. That's the sum of a site's losses, times 7, over its days, to the nearest
  hundredth.
- Given the dates that have events, each run of seven or more days that count and have none is
  found once, with the dates of the events beside it. No shorter run is.
- Given those dates and a site's own, a silence of that site is found exactly when it holds seven or
  more of the period's dates that have events, and has the dates of the site's events beside it. So
  seven counted days in a row on which only other sites have events are always within one.
- A site's unused compartments are named, all of them and no others, exactly when they meet the rule
  above.

## What's checked at run time
That the fit settles, and that its losses are finite and not negative. If one of these checks
failed, the command would stop without a report.

## What's only tested
The whole command is compared with simple models, on generated logs with shuffled rows. These have
ties, weekly routines, late openings, unused doors, `--from` and `--to`, and seven kinds of clock
change.

- Reading the files, giving each row to its compartment and size, and collecting the dates. So it's
  only tested that the order of the rows doesn't matter.
- The loss of a size that filled on some days but not always, and whether it's a lower bound. Both
  are compared with a slow fit by another method, the loss to its last printed digit. The fit is
  also tested against exact sums, the likelihood's definition and simulated lockers whose true
  losses are known.
- Which size is the worst, and the order of sites with the same weekly loss.
- Printing the report, its `>=` marks and the warnings, and the exit codes. The warnings are
  compared with a model's, in order, so one that isn't due fails just as one that's missing does.
