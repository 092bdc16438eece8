// Chooses the days to analyze.
import time { Date }

// From `first` through `last`.
pub data Period { first: Date, last: Date } where first <= last

pub spec fn are_in_order(dates: [Date]) -> Bool {
  every later in 0..dates.size {
    every earlier in 0..later { dates[earlier] <= dates[later] }
  }
}

// Twenty years. A longer period more likely comes from a placeholder date, and would take minutes.
pub const max_days = 7305

pub fn Period.is_too_long(self) -> Bool {
  claim result == (@first.through(@last).size > 7305)

  @last.day_number() - @first.day_number() + 1 > max_days
}

// A silence this long across every site is more likely a hole in the log, or a mistyped date.
const suspect_gap_days = 7

// An end that isn't given is the log's. Returns none if that leaves no days.
pub fn Period.choose(dates: [Date], from: Date?, to: Date?) -> Period? {
  proved require are_in_order(dates)

  // Only --from and --to can leave an event out.
  claim every date in dates {
    (result is some(chosen) and chosen.first <= date <= chosen.last)
      == ((from else date) <= date <= (to else date))
  }

  // Only they can add days beyond the log.
  claim if result is some(chosen) {
    (if from is some(date) { chosen.first == date } else { dates.has(chosen.first) })
      and if to is some(date) { chosen.last == date } else { dates.has(chosen.last) }
  }

  first = from else try dates.first()
  last = to else try dates.last()
  if first <= last { Period { first, last } } else { none }
}

// Says whether the seven days from day number `start` on count, though they have no event. Days
// before the log's first event count for no site.
spec fn Period.counts_silent_week(self, dates: [Date], start: Int) -> Bool {
  dates.size > 0
    and dates[0].day_number() < start
    and @first.day_number() <= start
    and start + 6 <= @last.day_number()
    and every date in dates { not (start <= date.day_number() <= start + 6) }
}

// Counts the period's days that are strictly between two dates.
spec fn Period.days_between(self, before: Date, after: Date) -> Int {
  min(after.day_number() - 1, @last.day_number())
    - max(before.day_number(), @first.day_number() - 1)
}

// Says that `gap` runs from one event to the next, with a week or more that counts between them.
spec fn Period.is_long_gap(self, dates: [Date], gap: Period) -> Bool {
  @days_between(gap.first, gap.last) >= 7
    and any i in 1..dates.size { gap.first == dates[i - 1] and gap.last == dates[i] }
}

// Each of these holds the dates of the events beside it.
pub type Silence = between(Period) | after_log(Date)

spec fn Silence.has_week(self, start: Int) -> Bool {
  match self {
    :between(gap) => gap.first.day_number() < start and start + 6 < gap.last.day_number()
    :after_log(end) => end.day_number() < start
  }
}

spec fn Silence.begins_after(self) -> Int {
  match self {
    :between(gap) => gap.first.day_number()
    :after_log(end) => end.day_number()
  }
}

// Returns the silences that the planner should be warned of.
pub fn Period.suspect_silences(self, dates: [Date]) -> List<Silence> {
  proved require are_in_order(dates)

  // No silent week is left out of the warnings.
  claim every start: Int {
    if @counts_silent_week(dates, start) {
      any silence in result { silence.has_week(start) }
    }
  }

  // Each warning is due, and names the events beside its silence.
  claim every silence in result {
    match silence {
      :between(gap) => @is_long_gap(dates, gap)
      :after_log(end) => dates.last() == end and any start: Int {
        @counts_silent_week(dates, start) and end.day_number() < start
      }
    }
  }

  // They come in order, so none is given twice.
  claim every i in 1..result.size { result[i - 1].begins_after() < result[i].begins_after() }

  var found = List<Silence>()
  for index in 1..dates.size {
    invariant every start: Int {
      if @counts_silent_week(dates, start) and start <= dates[index - 1].day_number() {
        any silence in found { silence.has_week(start) }
      }
    }

    invariant every silence in found {
      silence is :between(gap)
        and @is_long_gap(dates, gap)
        and gap.first.day_number() < dates[index - 1].day_number()
    }

    (before, after) = (dates[index - 1], dates[index])
    first_silent = max(before.day_number() + 1, @first.day_number())
    last_silent = min(after.day_number() - 1, @last.day_number())
    if last_silent - first_silent + 1 >= suspect_gap_days {
      found.push(:between(Period { first: before, last: after }))
    }
  }

  if dates.last() is some(end) and @days_after(end) >= suspect_gap_days {
    prove @counts_silent_week(dates, max(end.day_number() + 1, @first.day_number()))
    found.push(:after_log(end))
  }

  found
}

// Counts the period's days that come after `date`.
fn Period.days_after(self, date: Date) -> Int {
  max(@last.day_number() - max(date.day_number(), @first.day_number() - 1), 0)
}
