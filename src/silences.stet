// Finds the stretches without an event that the planner should be warned of.
import time { Date }
import ./period { Period, are_in_order }

// A silence this long is more likely a hole in the log, a closed site or a mistyped date.
const suspect_gap_days = 7

// A break in the whole log, or in one site's. Each case holds the dates of the events beside it.
pub type Silence = between(Period) | after_last_event(Date)

// `dates` has the dates with an event at any site, and `closed` those on which every site is
// closed.
pub fn of_whole_log(chosen: Period, dates: [Date], closed: Set<Date>) -> List<Silence> {
  proved require are_in_order(dates)

  // No silent week is left out of the warnings.
  claim every start: Int {
    if counts_silent_week(chosen, dates, closed, start) {
      any silence in result { silence.has_week(start) }
    }
  } by {
    if counts_silent_week(chosen, dates, closed, start) {
      all = chosen.first.through(chosen.last)
      prove every day in start..start + 7 {
        all[day - chosen.first.day_number()].day_number() == day
      }

      no_silent_week_is_missed(chosen, dates, all, closed, start)
    }
  }

  // Each warning is due, and names the events beside its silence.
  claim every silence: Silence {
    result.has(silence)
      == is_suspect(chosen, silence, dates, chosen.first.through(chosen.last), closed)
  }

  // They come in order, so none is given twice.
  claim every i in 1..result.size { result[i - 1].begins_after() < result[i].begins_after() }

  suspects(chosen, dates, chosen.first.through(chosen.last), closed)
}

// `own` has the dates with an event at this site, and `closed` those on which it's closed. `all`
// has the dates with an event at any site, which within this site's silences is another one.
pub fn of_site(chosen: Period, own: [Date], all: [Date], closed: Set<Date>) -> List<Silence> {
  proved require are_in_order(own), are_in_order(all)

  // A site that's silent for a week, while others have events every day, never passes unnoticed.
  claim every start: Int {
    if counts_silent_week(chosen, own, closed, start) and has_each_day(all, start, start + 7) {
      any silence in result { silence.has_week(start) }
    }
  } by {
    if counts_silent_week(chosen, own, closed, start) and has_each_day(all, start, start + 7) {
      no_silent_week_is_missed(chosen, own, all, closed, start)
    }
  }

  // Each warning is due, and names the events beside its silence.
  claim every silence: Silence {
    result.has(silence) == is_suspect(chosen, silence, own, all, closed)
  }

  // They come in order, so none is given twice.
  claim every i in 1..result.size { result[i - 1].begins_after() < result[i].begins_after() }

  suspects(chosen, own, all, closed)
}

// Returns the silences in `own` that are long enough. Each of the period's dates in `all` counts
// toward one, unless it's closed.
fn suspects(chosen: Period, own: [Date], all: [Date], closed: Set<Date>) -> List<Silence> {
  proved require are_in_order(own), are_in_order(all)
  claim every silence: Silence {
    result.has(silence) == is_suspect(chosen, silence, own, all, closed)
  }

  claim every later in 0..result.size {
    every earlier in 0..later {
      result[earlier].begins_after() < result[later].begins_after()
    }
  }

  counted = all.filter(date => not closed.has(date))
  prove every silence: Silence {
    counted.count(date => has_within(chosen, silence, date))
      == all.count(date => has_within(chosen, silence, date) and not closed.has(date))
  } by {
    count_without(chosen, silence, all, closed)
  }

  candidates = silences_in(own)
  var found = List<Silence>()
  for at, candidate in candidates {
    invariant every silence: Silence {
      found.has(silence)
        == (candidates[..at].has(silence)
          and counted.count(date => has_within(chosen, silence, date)) >= 7)
    }

    invariant every silence in found {
      every i in at..candidates.size { silence.begins_after() < candidates[i].begins_after() }
    }

    if count_within(chosen, candidate, counted) >= suspect_gap_days { found.push(candidate) }
  }

  found
}

// Returns the silence that follows each date, however short.
fn silences_in(dates: [Date]) -> List<Silence> {
  proved require are_in_order(dates)
  claim every silence: Silence { result.has(silence) == silence.is_in(dates) }
  claim every later in 0..result.size {
    every earlier in 0..later {
      result[earlier] is :between(gap) and gap.last.day_number() <= result[later].begins_after()
    }
  }

  List.filled_by(dates.size, index => {
    if dates.get(index + 1) is some(next) {
      Silence.between(Period { first: dates[index], last: next })
    } else {
      Silence.after_last_event(dates[index])
    }
  })
}

fn count_within(chosen: Period, silence: Silence, dates: [Date]) -> Size {
  proved require are_in_order(dates)
  claim result == dates.count(date => has_within(chosen, silence, date))

  (before, last_silent) = match silence {
    :between(gap) => (gap.first, min(gap.last.day_number() - 1, chosen.last.day_number()))
    :after_last_event(end) => (end, Int(chosen.last.day_number()))
  }

  first_silent = max(before.day_number() + 1, chosen.first.day_number())
  earlier = dates.partition_point(date => date.day_number() < first_silent)
  dates[earlier..].partition_point(date => date.day_number() <= last_silent)
}

spec fn Silence.has_week(self, start: Int) -> Bool {
  match self {
    :between(gap) => gap.first.day_number() < start and start + 6 < gap.last.day_number()
    :after_last_event(end) => end.day_number() < start
  }
}

spec fn Silence.begins_after(self) -> Int {
  match self {
    :between(gap) => gap.first.day_number()
    :after_last_event(end) => end.day_number()
  }
}

// Says whether the seven days from day number `start` on count, though they have no event. Days
// before the first event don't count, and nor do closed ones.
spec fn counts_silent_week(chosen: Period, dates: [Date], closed: Set<Date>, start: Int) -> Bool {
  dates.size > 0
    and dates[0].day_number() < start
    and chosen.first.day_number() <= start
    and start + 6 <= chosen.last.day_number()
    and (every date in dates { not (start <= date.day_number() <= start + 6) })
    and every date: Date {
      if closed.has(date) { not (start <= date.day_number() <= start + 6) }
    }
}

// Says that `date` is one of the period's, and falls within the silence.
spec fn has_within(chosen: Period, silence: Silence, date: Date) -> Bool {
  chosen.first.day_number() <= date.day_number() <= chosen.last.day_number() and match silence {
    :between(gap) => gap.first.day_number() < date.day_number() < gap.last.day_number()
    :after_last_event(end) => end.day_number() < date.day_number()
  }
}

// Says that the silence runs from one of these dates to the next, or on from the last.
spec fn Silence.is_in(self, dates: [Date]) -> Bool {
  match self {
    :between(gap) => any i in 1..dates.size { gap.first == dates[i - 1] and gap.last == dates[i] }
    :after_last_event(end) => dates.last() == end
  }
}

// Says that it's a silence in `own`, and holds seven or more of `all` that aren't closed.
spec fn is_suspect(
  chosen: Period,
  silence: Silence,
  own: [Date],
  all: [Date],
  closed: Set<Date>,
) -> Bool {
  silence.is_in(own)
    and all.count(date => has_within(chosen, silence, date) and not closed.has(date)) >= 7
}

// Says that there's a date for each day number from `start` up to `end`.
spec fn has_each_day(dates: [Date], start: Int, end: Int) -> Bool {
  every day in start..end {
    any date in dates { date.day_number() == day }
  }
}

proof fn count_without(chosen: Period, silence: Silence, dates: [Date], closed: Set<Date>) {
  claim dates.filter(date => not closed.has(date)).count(date => has_within(chosen, silence, date))
    == dates.count(date => has_within(chosen, silence, date) and not closed.has(date))

  if dates.size > 0 {
    count_without(chosen, silence, dates[..dates.size - 1], closed)
  }
}

// A silent week is always found, if `all` has each of its dates.
proof fn no_silent_week_is_missed(
  chosen: Period,
  own: [Date],
  all: [Date],
  closed: Set<Date>,
  start: Int,
) {
  require are_in_order(own), are_in_order(all)
  require counts_silent_week(chosen, own, closed, start), has_each_day(all, start, start + 7)

  claim any silence in suspects(chosen, own, all, closed) { silence.has_week(start) }

  next = own.partition_point(date => date.day_number() < start)
  around = if next < own.size {
    Silence.between(Period { first: own[next - 1], last: own[next] })
  } else {
    Silence.after_last_event(own[next - 1])
  }

  prove around.is_in(own) and around.has_week(start)
  each_day_counts(all, start, start + 7)
}

proof fn each_day_counts(dates: [Date], start: Int, end: Int) {
  require has_each_day(dates, start, end)
  claim dates.count(date => start <= date.day_number() < end) >= end - start
  decreases max(end - start, 0)

  if start < end { each_day_counts(dates, start, end - 1) }
}
