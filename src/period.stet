// Chooses the days to analyze.
import time { Date }

// From `first` through `last`.
pub data Period { first: Date, last: Date } where first <= last

// A silence this long across every site is more likely a hole in the log, or a mistyped date.
const suspect_gap_days = 7

// An end that isn't given is the log's. Returns none if that leaves no days. `dates` is sorted.
pub fn Period.choose(dates: [Date], from: Date?, to: Date?) -> Period? {
  first = from else try dates.first()
  last = to else try dates.last()
  if first <= last { Period { first, last } } else { none }
}

// Says whether the seven days from day number `start` on count, though they have no event. Days
// before the log's first event count for no site.
spec fn Period.counts_silent_week(self, dates: [Date], start: Int) -> Bool {
  dates.size > 0
    and dates[0].day_number() < start
    and @first.day_number() <= start
    and start + 6 <= @last.day_number()
    and every date in dates { not (start <= date.day_number() <= start + 6) }
}

// Each of these holds the dates of the events beside it.
pub type Silence = between(Period) | after_log(Date)

// Returns the silences that the planner should be warned of. `dates` is sorted.
pub fn Period.suspect_silences(self, dates: [Date]) -> List<Silence> {
  claim every start: Int {
    if @counts_silent_week(dates, start) { result.size > 0 }
  }

  var found = List<Silence>()
  if @suspect_gap(dates) is some(gap) { found.push(:between(gap)) }
  if dates.last() is some(end) and @days_after(end) >= suspect_gap_days {
    found.push(:after_log(end))
  }

  found
}

// Counts the period's days that come after `date`.
fn Period.days_after(self, date: Date) -> Int {
  max(@last.day_number() - max(date.day_number(), @first.day_number() - 1), 0)
}

// Returns the dates on either side of the period's longest silence between events, if it's suspect.
fn Period.suspect_gap(self, dates: [Date]) -> Period? {
  var longest: Period? = none, longest_days = suspect_gap_days - 1
  for index in 1..dates.size {
    // Until a gap is found, any silent week is still ahead.
    invariant if longest is none {
      longest_days == suspect_gap_days - 1 and every start: Int {
        if @counts_silent_week(dates, start) { dates[index - 1].day_number() < start }
      }
    }

    (before, after) = (dates[index - 1], dates[index])
    first_silent = max(before.day_number() + 1, @first.day_number())
    last_silent = min(after.day_number() - 1, @last.day_number())
    if last_silent - first_silent + 1 > longest_days {
      longest = Period { first: before, last: after }
      longest_days = last_silent - first_silent + 1
    }
  }

  longest
}
