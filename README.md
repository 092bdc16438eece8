# Hidden Locker Demand

A full parcel locker turns deliveries away, so its records understate demand. This command is for a
network planner who has to decide where to add doors. It reads a list of each site's compartments
and a log of deposits and pickups. It estimates how many parcels each site lost, for each size of
compartment, and ranks the sites for extra columns of doors.

## Try it
The folder example/ has two weeks at three sites. Run these commands from the top of the project:

    stet build
    tmp/main example/compartments.csv example/events.csv --zone Europe/Paris

The second one prints this report:

    2026-03-02 to 2026-03-15 (Europe/Paris)

    Sites ranked for extra columns of doors
    Rank  Site     Days  Seen     Lost  Lost a week  Worst size
       1  Kiosk      14     8  >= 0.00      >= 0.00  all (always filled)
       2  Station    14    41     4.14         2.07  S
       3  Library    14    20     0.00         0.00  none

    Demand by size
    Site     Size  Full days  Seen     Lost   Demand
    Kiosk    L         14/14     8  >= 0.00  >= 8.00
    Station  S          2/14    33     2.56    35.56
    Station  L          4/14     8     1.58     9.58
    Library  S          0/14    15     0.00    15.00
    Library  L          0/14     5     0.00     5.00

    >= marks a lower bound. Some days that filled had no days with room to be compared with, so
    nothing is counted as lost on them, and the true figure may be far higher.

Kiosk comes first because it was full every day, so the log can't show how much it lost. Station
lost about two parcels a week, most of them small. Library always had room, and lost nothing.

## Reading the report
A parcel fits a compartment of its own size or larger. So a size is *unavailable* while every
compartment of that size or larger is full or out of service. A day on which that happens, however
briefly, is a *full day* for that size. Parcels can be lost only on full days.

The report begins with the *period*, which is the dates that were analyzed. Its first table has a
row for each site, and its second has one for each size at each site.

| Column | Meaning |
|-|-|
| Rank | This is the site's place in the queue for extra doors. See [How it ranks](#how-it-ranks). |
| Days | A site's days run from its first event to the end of the period, without any on which it was [closed](#outages). |
| Full days | `2/14` means that the size had 2 full days in the site's 14 days. |
| Seen | This counts the parcels that were deposited in the period. |
| Lost | This is the estimate of the parcels that were turned away. It's an average, so it needn't be whole. |
| Demand | This is Seen plus Lost, so it's what would have come if there had always been room. |
| Lost a week | This is the site's loss in an average week, so that new and old sites can be compared. |
| Worst size | This is the size that most needs more doors, or `none` if no size had a full day. It reads `all` if the site was too full for any estimate, and `no events` or `closed` if it has no days. |

A figure with `>=` is a *lower bound*. The log couldn't show what was lost on some full days, so the
true figure may be far higher. Read [Limits](#limits) before you act on a report.

## Running it on your own files
    tmp/main COMPARTMENTS EVENTS [options]

The files are CSV with a header. Rows may be in any order, and other columns are ignored. A parcel
counts toward its `parcel_size` if the log gives one, and otherwise toward its compartment's size.

| File | Columns |
|-|-|
| Compartments | `site`, `compartment`, `size` |
| Events | `time` (ISO 8601), `site`, `compartment`, `event` (`deposit` or `pickup`) and, optionally, `parcel_size` |
| Outages, if you have any | `site`, `compartment`, `from`, `to` |

| Option | Meaning |
|-|-|
| `--zone Europe/Paris` | This sets where days begin and end, and how to read a time with no offset. The default is UTC, even if the log's times have offsets. |
| `--sizes A,B,C` | This names the sizes, smallest first. The default is `XS,S,M,L,XL`. |
| `--from 2026-03-09`, `--to 2026-03-15` | These set the period, which is the whole log by default. Use them to leave out a partial first or last day. |
| `--csv` | This prints CSV, with a row for each site and size. Its `kind` column reads `lower_bound` in place of `>=`, and otherwise `estimate`. |
| `--outages FILE` | This says when doors were out of service, and may be given only once. See [Outages](#outages). |
| `--daily-limit N` | This is the most parcels of one size that a van can bring to a site in a day. See [Daily limit](#daily-limit). |

The command exits with 1 if a file is rejected, as a log is if it puts two parcels in one
compartment. It exits with 2 for a bad option, a period that's too long or an unreadable file, and
with 3 if the output couldn't be written. A year at 1,000 sites (13 million events) takes about 5 to
10 seconds, depending on the machine.

## How it estimates
On a day with room, a size's deposits are its demand. On a full day, demand was at least the
deposits. The command takes daily demand to be a Poisson count, whose mean is a level for the site
times a weekday effect that the sites share. So a site that fills every Monday still gets an
estimate, from how busy Mondays are elsewhere. The levels and effects are fitted by maximum
likelihood, for each size by itself. The loss is the expected demand beyond the deposits on the full
days, up to any daily limit.

A full day has *no estimate* if it has no days with room to be compared with. Nor has it one if its
loss would be more than five times the most parcels of that size that the site took on one day of
the period, since the log can't settle such a loss. That's judged after the fit, and before any
daily limit. A day with no estimate loses nothing, and makes its size a lower bound. The size's
other days still count. The note under the tables is the same for both kinds of day.

## How it ranks
Sites that *always filled* come first, then those that are *too full to estimate*, and then the
rest. Within each group they go by their weekly loss.

A site's *week* is seven days, less each weekday on which it would have had days but is closed on
them all. So a site that's closed every weekend has a week of five days, and one that's closed on
only one of two Wednesdays keeps seven. Its weekly loss is the sum of its sizes' losses, times that
week, over its days.

A site's *delivery weekdays* are those on which it took at least one deposit, of any size, in the
period. If it took none, all seven count. A size always filled if the site has days, and each of
them that falls on a delivery weekday was a full day. A site always filled if all its sizes did.

A site is too full to estimate if it has days, didn't always fill, and every one of its sizes is a
lower bound. Any other site's worst size is the smallest that always filled, or else the one that
lost the most.

## Limits
The estimates rest on a simple model, and on what the files say. These are the known ways in which
a report can mislead.

**Losses can be too high.**
- Pickups before the van comes make losses far too high. In simulated years at 50 sites, the total
  was 98% to 101% of the true loss when pickups came after the van. It was 195% to 200% when 60% of
  parcels were picked up each morning before the van, and 258% to 290% when all were.
- With three sizes that overflowed, and pickups during deliveries, a simulation's total was about
  50% too high, though the sites came out in the right order. Another's was 75% too high.
- A site can be said to lose parcels on weekdays when it gets no delivery, if it's full then and
  other sites get parcels. Listing those days as outages prevents it.
- A loss below five times the busiest day can still rest on very few parcels, and has no `>=`. A
  site that fills its two doors from Monday to Saturday for two weeks can be said to have lost
  96.33, having seen 25, because it and one other site each got one Sunday parcel.

**Losses can be too low.**
- A peak season or growth makes losses too low. In those simulated years, the total was 43% to 45%
  of the true loss when demand doubled for the last four weeks, and 70% to 75% when it doubled
  steadily over the year.
- Unless `--outages` says otherwise, a broken door counts as free, and a site that has shut or
  stopped reporting counts as having no demand. The warnings catch only some of these.
- A short outage can silence the warning about a dead door. That warning needs a size with no full
  days, and five minutes' outage of the whole site gives each size one.
- A daily limit that's too low hides losses, and there's no warning of that.

**The ranking and the worst size can mislead.**
- A site that's at the daily limit, or is one day old, can rank first as always filled. More doors
  would win the first nothing, and the second has only one day's evidence.
- The log can't tell a weekday without deliveries from one that happened to be quiet. So a log of
  only a week or so can mark a quiet site as always filled, and one holiday with room on a delivery
  weekday takes the mark away, unless it's in `--outages`. So does one stray deposit on another
  weekday, and the site may then be too full to estimate.
- A site with an estimate for even one size ranks with the rest, so look at every site that has a
  `>=`.
- A door that isn't fitted yet can become the worst size, if it's listed with an outage and is the
  site's largest. Its size is then full every day, though it had no parcel.

**The files are taken as they're written.**
- The names of columns must match exactly, so a misspelled `parcel_size` is ignored, as
  `Parcel_Size` is.
- A local time that the clocks show twice is read as the first. A log with events in that hour needs
  offsets, as in `2026-10-25T02:10+01:00`, or it may be misread or rejected.
- A site that's shut for only part of a day has a full day. So leave regular nightly closing out of
  the outages, or the site will read as always filled.
- A period of more than 7,305 days (20 years), counting both ends, is refused. If the log has a
  placeholder date, such as 9999-12-31, shorten the period with `--from` and `--to`.

## Outages
`--outages FILE` says when doors were broken or not yet fitted, and when sites were shut. In
example/outages.csv, one door is fitted on 7 March, one breaks for six days, and Station shuts for a
day:

    site,compartment,from,to
    Library,L2,,2026-03-06
    Station,S1,2026-03-03 08:00,2026-03-09 07:00
    Station,,2026-03-07,2026-03-07

- A blank compartment means all of that site's. A blank site and compartment mean every compartment
  everywhere, so `,,2026-12-25,2026-12-25` is a holiday.
- `from` and `to` are each a time, read as in the log, or a date such as 2026-03-07. An outage
  includes its `from` time, but not its `to` time. A date includes that whole day in `--zone`, at
  either end.
- A `to` time in the last 60 seconds of a day in `--zone`, so from 23:59:00 on, runs to the end of
  that day, for every purpose. One at 23:58:59 stays as it is.
- A blank `from` means that it was always out, and a blank `to` that it stays out.
- Rows may overlap or touch, and there needn't be any.

The file is rejected unless it has a header with all four columns, whether or not rows follow. It's
also rejected for an unlisted site or compartment, a compartment without a site, an unreadable time,
or an outage that doesn't end after it begins, by its times as written.

A compartment that's out of service has no room. A parcel may stay in it and be picked up, but a
deposit into it rejects the log, whatever `--from` and `--to` say.

A site is *closed* on a day if all its compartments are out for the whole of it, by any mix of rows.
That isn't one of the site's days, and is left out of all its figures. A site that would have had
days, but is closed on them all, is reported like one with no events, and its worst size reads
`closed`. Outages aren't events, so they move neither the period nor a site's first event.

A size's *outage days* are those of its full days on which parcels alone never made it unavailable.
Where they're most of its full days, a repair might do instead of a new column. Their losses count,
and rank, like any others. With `--outages`, the CSV ends with `outage_days`, and the second table
gains a column. Adding `--outages example/outages.csv` to the first example gives this one:

    Demand by size
    Site     Size  Full days  Seen     Lost   Demand  Outage days
    Kiosk    L         14/14     8  >= 0.00  >= 8.00            0
    Station  S          2/13    33     2.63    35.63            0
    Station  L          4/13     8     1.75     9.75            0
    Library  S          0/14    15     0.00    15.00            0
    Library  L          2/14     5     0.95     5.95            2

## Daily limit
More doors can't win parcels that a van couldn't bring. `--daily-limit N`, a whole number of 1 or
more, is the most that it can. The same N applies to every site, to each size by itself, and to each
day, even an outage day.

A size's demand on a day is its deposits plus that day's estimated loss, and where that's more than
N, it's cut to N. With a limit of 6, a day with 4 deposits and a loss of 2.6 has a demand of 6, and
one with 4 deposits and a loss of 1.3 keeps its 5.3. Only the sums over the days are rounded.

Deposits are never cut. A day that had more than N keeps them all, loses nothing, and takes nothing
off another day's loss.

The limit applies after the fit. The totals, the worst size and the ranking go by the cut figures,
but days, full days, outage days and `>=` marks stay as they are. So a site that always filled still
comes first. With `--daily-limit 4`, the first example's Station loses 1.00 small parcels in place
of 2.56, and its worst size becomes L.

## Warnings
Warnings go to standard error, and change neither the report nor the exit code.

Days with no event at any site still count, so each run of seven or more gets a warning, whether
it's inside the log or after its last event. Days before the log's first event count for no site,
and get none. A date on which every listed site is closed doesn't count toward the seven.

A site's days also count when it alone goes quiet. After its first event, each of its silences gets
a warning if it holds seven or more of the period's dates on which another site has an event, and it
isn't closed. A shorter silence gets none. For both warnings, the seven needn't be in a row.

    site Station has no event between 2026-03-04 and 2026-03-13, and those days count
    site Station has no event after 2026-03-06, and those days count

A compartment is *unused* if it has no event in the whole log, and it still counts as empty unless
it's out of service. Suppose that a site's unused compartments were left out of the file, and it
kept the same days. If a size that still had a row would then go from no full days to seven or more,
one warning lists them all. A door that breaks or is added partway through the log has events, so it
gets none.

    site Station has compartments that may be out of service: L1, L2

The warnings about the whole log come first. Each site's follow, in the order of the sites' names.

## What's proved
The prover shows that a rule holds for every input, while a test tries only some. The counting of
days, full days and deposits is proved, and so is the ranking by weekly loss. How large a loss is
comes from the fit, which is only tested.

Each rule below is proved of the step that applies it, given what that step is handed. It's only
tested that each step is handed the right things: every site, compartment and deposit in the files,
each site's first event, the dates that have events, and the chosen period. Reading the files and
printing the report are only tested too.

**The log**
- A log in which a compartment holds two parcels, or takes one while it's out of service, is never
  accepted. Nor is a period of more than 7,305 days. That a valid log and period are always accepted
  is only tested.
- A compartment is full from each deposit until that parcel's pickup, or for good if there's none.
  It starts with a parcel in it only if its events make no sense otherwise.

**Days**
- The period is the log's, unless `--from` or `--to` changes it. Its days have no gap or overlap, and
  stop at its end. That each has the right date, midnights and weekday is only tested.
- Each deposit in the period is counted on exactly one day, even at a site that opened late or has
  closed days. So no outage changes the deposits seen. This is proved for the years 1 to 9998.
- A site's days are those of the period from its first event on, less those on which it's closed.
  It's marked as closed exactly when it would have had days, but is closed on them all.
- A size's full days are exactly those of the site's days on which, at some time, every compartment
  of that size or larger was full or out of service. Its outage days are exactly the full days on
  which parcels alone never filled all those compartments at once.

**Losses**
- Estimated demand is the deposits counted plus the loss, and is never below those deposits.
- A size with no full days has lost nothing.
- The loss that's taken for a day is never more than five times the size's busiest day's deposits.
  A size with a full day that has no estimate is always a lower bound. That the report's sums keep
  within the five times is only tested.
- A size or a site is marked as always filled exactly when it meets the rule in
  [How it ranks](#how-it-ranks). Its loss is then a lower bound of 0, whatever the other sites show.
- A site's total is a lower bound exactly when one of its sizes is.

**The daily limit**
- A day that's over the limit is cut to the limit, or to its deposits if those are more. Any other
  day stays as it is. So a limit never raises a day's loss, or makes it negative. That the report's
  sums follow from this is only tested.
- A limit changes no site's days, full days, outage days or deposits, nor whether it always filled.
  That it changes no `>=` mark is proved where each size is estimated, and only tested from there on.

**The ranking**
- Each site is listed once. Those that always filled come first, then those that are too full to
  estimate, and then the rest.
- Within each group, sites go by their weekly loss. That's the sum of a site's losses, times its
  week, over its days, to the nearest hundredth. Its week leaves out exactly the weekdays on which
  it would have had days, but is closed on them all.

**Warnings**
- A silence of the whole log is found exactly when it holds seven or more of the period's dates, not
  counting those on which every site is closed.
- A site's silence is found exactly when it holds seven or more of the period's dates on which
  another site has an event, not counting those on which it's closed.
- Each silence is found once, with the dates of the events beside it.
- A site's unused compartments are named, all of them and no others, exactly when they meet the rule
  in [Warnings](#warnings).

## What's checked at run time
Every run checks that the fit settles, and that its losses are finite and not negative. If one of
these checks failed, the command would stop without a report.

## What's only tested
The whole command is compared with simple models, on generated logs with shuffled rows. These have
ties, weekly routines, late openings, unused doors, outages, daily limits, `--from` and `--to`, and
seven kinds of clock change.

- These tests cover reading the files, giving each row to its compartments and size, and passing the
  results from step to step. So it's only tested that the order of the rows doesn't matter, where
  an outage begins and ends, and that each outage that you supply is counted or refused.
- The loss of a size that filled on some days but not always is only tested, and so is which of
  those days have no estimate. The loss and its mark are compared with a slow fit by another method,
  to the last printed digit, on lopsided weeks too. The fit is also tested against exact sums, the
  likelihood's definition and simulated lockers whose true losses are known.
- Reading `--daily-limit`, and applying it to each day of each size, are only tested. The cut losses
  are compared with the slow fit's, and the report with the one that has no limit.
- The choice of the worst size is only tested, and so is the order of sites with the same weekly
  loss.
- The printed report, its `>=` marks, the warnings and the exit codes are only tested. The warnings
  are compared with a model's, in order, so one that isn't due fails just as a missing one does.

## Finding your way in the code
NOTES.md has the rules that must always hold, and the small ones that this page leaves out. To check
a change, run `stet prove --thorough` and then `stet test --thorough --scripts`.

src/main.stet runs these steps in order. Each name is a module in src/.

1. `command_line` checks the options.
2. `input` reads the files, and `records` checks their rows and builds each `site`, with the help of
   `timestamps` and `stays`.
3. `period` chooses the dates, and `days` cuts them into local days.
4. `warnings` words what `silences` and `unused` find.
5. `site_days` finds a site's own days, and `size_days` finds each size's full days from
   `occupancy`.
6. `analysis` fits the demand with `evidence`, `model` and `poisson`, and `estimate` turns it into
   losses.
7. `ranking` orders the sites, and `report` lays them out.

`facts` has the terms that the claims use, and stays apart from the code that they check. A module's
tests are beside it. src/end_to_end/ tests the whole command, with a file for each group of rules,
and its support/ folder has the helpers and the slow models. The scripts in test/ run the built
program.
