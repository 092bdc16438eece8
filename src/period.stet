// Chooses the days to analyze.
import time { Date }

// From `first` through `last`.
pub data Period { first: Date, last: Date } where first <= last

pub spec fn are_in_order(dates: [Date]) -> Bool {
  every later in 0..dates.size {
    every earlier in 0..later { dates[earlier] <= dates[later] }
  }
}

// Twenty years. A longer period more likely comes from a placeholder date, and would take minutes.
pub const max_days = 7305

pub fn Period.is_too_long(self) -> Bool {
  claim result == (@first.through(@last).size > 7305)

  @last.day_number() - @first.day_number() + 1 > max_days
}

// A silence this long is more likely a hole in the log, a closed site or a mistyped date.
const suspect_gap_days = 7

// An end that isn't given is the log's. Returns none if that leaves no days.
pub fn Period.choose(dates: [Date], from: Date?, to: Date?) -> Period? {
  proved require are_in_order(dates)

  // Only --from and --to can leave an event out.
  claim every date in dates {
    (result is some(chosen) and chosen.first <= date <= chosen.last)
      == ((from else date) <= date <= (to else date))
  }

  // Only they can add days beyond the log.
  claim if result is some(chosen) {
    (if from is some(date) { chosen.first == date } else { dates.has(chosen.first) })
      and if to is some(date) { chosen.last == date } else { dates.has(chosen.last) }
  }

  first = from else try dates.first()
  last = to else try dates.last()
  if first <= last { Period { first, last } } else { none }
}

// Says whether the seven days from day number `start` on count, though they have no event. Days
// before the log's first event count for no site.
spec fn Period.counts_silent_week(self, dates: [Date], start: Int) -> Bool {
  dates.size > 0
    and dates[0].day_number() < start
    and @first.day_number() <= start
    and start + 6 <= @last.day_number()
    and every date in dates { not (start <= date.day_number() <= start + 6) }
}

// Counts the period's days that are strictly between two dates.
spec fn Period.days_between(self, before: Date, after: Date) -> Int {
  min(after.day_number() - 1, @last.day_number())
    - max(before.day_number(), @first.day_number() - 1)
}

// Says that `gap` runs from one event to the next, with a week or more that counts between them.
spec fn Period.is_long_gap(self, dates: [Date], gap: Period) -> Bool {
  @days_between(gap.first, gap.last) >= 7
    and any i in 1..dates.size { gap.first == dates[i - 1] and gap.last == dates[i] }
}

// A break in the whole log, or in one site's. Each case holds the dates of the events beside it.
pub type Silence = between(Period) | after_log(Date)

spec fn Silence.has_week(self, start: Int) -> Bool {
  match self {
    :between(gap) => gap.first.day_number() < start and start + 6 < gap.last.day_number()
    :after_log(end) => end.day_number() < start
  }
}

spec fn Silence.begins_after(self) -> Int {
  match self {
    :between(gap) => gap.first.day_number()
    :after_log(end) => end.day_number()
  }
}

// Returns the silences that the planner should be warned of.
pub fn Period.suspect_silences(self, dates: [Date]) -> List<Silence> {
  proved require are_in_order(dates)

  // No silent week is left out of the warnings.
  claim every start: Int {
    if @counts_silent_week(dates, start) {
      any silence in result { silence.has_week(start) }
    }
  }

  // Each warning is due, and names the events beside its silence.
  claim every silence in result {
    match silence {
      :between(gap) => @is_long_gap(dates, gap)
      :after_log(end) => dates.last() == end and any start: Int {
        @counts_silent_week(dates, start) and end.day_number() < start
      }
    }
  }

  // They come in order, so none is given twice.
  claim every i in 1..result.size { result[i - 1].begins_after() < result[i].begins_after() }

  var found = List<Silence>()
  for index in 1..dates.size {
    invariant every start: Int {
      if @counts_silent_week(dates, start) and start <= dates[index - 1].day_number() {
        any silence in found { silence.has_week(start) }
      }
    }

    invariant every silence in found {
      silence is :between(gap)
        and @is_long_gap(dates, gap)
        and gap.first.day_number() < dates[index - 1].day_number()
    }

    (before, after) = (dates[index - 1], dates[index])
    first_silent = max(before.day_number() + 1, @first.day_number())
    last_silent = min(after.day_number() - 1, @last.day_number())
    if last_silent - first_silent + 1 >= suspect_gap_days {
      found.push(:between(Period { first: before, last: after }))
    }
  }

  if dates.last() is some(end) and @days_after(end) >= suspect_gap_days {
    prove @counts_silent_week(dates, max(end.day_number() + 1, @first.day_number()))
    found.push(:after_log(end))
  }

  found
}

// Counts the period's days that come after `date`.
fn Period.days_after(self, date: Date) -> Int {
  max(@last.day_number() - max(date.day_number(), @first.day_number() - 1), 0)
}

// Says that `date` is one of the period's, and falls within the silence.
spec fn Period.has_within(self, silence: Silence, date: Date) -> Bool {
  @first.day_number() <= date.day_number() <= @last.day_number() and match silence {
    :between(gap) => gap.first.day_number() < date.day_number() < gap.last.day_number()
    :after_log(end) => end.day_number() < date.day_number()
  }
}

// Says that the silence runs from one of these dates to the next, or on from the last.
spec fn Silence.is_in(self, dates: [Date]) -> Bool {
  match self {
    :between(gap) => any i in 1..dates.size { gap.first == dates[i - 1] and gap.last == dates[i] }
    :after_log(end) => dates.last() == end
  }
}

// Returns the silences of one site that the planner should be warned of. `own` has the dates of its
// events, and `all` has each date with an event at any site. Within its silences, that's another's.
pub fn Period.site_silences(self, own: [Date], all: [Date]) -> List<Silence> {
  proved require are_in_order(own), are_in_order(all)

  claim every silence: Silence {
    result.has(silence)
      == (silence.is_in(own) and all.count(date => @has_within(silence, date)) >= 7)
  }

  silences_in(own).filter(silence => @count_within(silence, all) >= suspect_gap_days)
}

// A site that's silent for a week, while others have events every day, never passes unnoticed.
pub proof fn no_quiet_site_is_missed(chosen: Period, own: [Date], all: [Date], start: Int) {
  require are_in_order(own), are_in_order(all)
  require chosen.counts_silent_week(own, start), has_each_day(all, start, start + 7)

  claim any silence in chosen.site_silences(own, all) { silence.has_week(start) }

  next = own.partition_point(date => date.day_number() < start)
  around = if next < own.size {
    Silence.between(Period { first: own[next - 1], last: own[next] })
  } else {
    Silence.after_log(own[next - 1])
  }

  prove around.is_in(own) and around.has_week(start)
  each_day_counts(all, start, start + 7)
}

// Says that there's a date for each day number from `start` up to `end`.
spec fn has_each_day(dates: [Date], start: Int, end: Int) -> Bool {
  every day in start..end {
    any date in dates { date.day_number() == day }
  }
}

proof fn each_day_counts(dates: [Date], start: Int, end: Int) {
  require has_each_day(dates, start, end)
  claim dates.count(date => start <= date.day_number() < end) >= end - start
  decreases max(end - start, 0)

  if start < end { each_day_counts(dates, start, end - 1) }
}

// Returns the silence that follows each date, however short.
fn silences_in(dates: [Date]) -> List<Silence> {
  proved require are_in_order(dates)
  claim every silence: Silence { result.has(silence) == silence.is_in(dates) }

  List.filled_by(dates.size, index => {
    if dates.get(index + 1) is some(next) {
      Silence.between(Period { first: dates[index], last: next })
    } else {
      Silence.after_log(dates[index])
    }
  })
}

fn Period.count_within(self, silence: Silence, dates: [Date]) -> Size {
  proved require are_in_order(dates)
  claim result == dates.count(date => @has_within(silence, date))

  (before, last_silent) = match silence {
    :between(gap) => (gap.first, min(gap.last.day_number() - 1, @last.day_number()))
    :after_log(end) => (end, Int(@last.day_number()))
  }

  first_silent = max(before.day_number() + 1, @first.day_number())
  earlier = dates.partition_point(date => date.day_number() < first_silent)
  dates[earlier..].partition_point(date => date.day_number() <= last_silent)
}
