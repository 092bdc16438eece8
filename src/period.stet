// Chooses the days to analyze.
import time { Date }

// From `first` through `last`.
pub data Period { first: Date, last: Date } where first <= last

pub spec fn are_in_order(dates: [Date]) -> Bool {
  every later in 0..dates.size {
    every earlier in 0..later { dates[earlier] <= dates[later] }
  }
}

// Twenty years. A longer period more likely comes from a placeholder date, and would take minutes.
pub const max_days = 7305

pub fn Period.is_too_long(self) -> Bool {
  claim result == (@first.through(@last).size > 7305)

  @last.day_number() - @first.day_number() + 1 > max_days
}

// An end that isn't given is the log's. Returns none if that leaves no days.
pub fn Period.choose(dates: [Date], from: Date?, to: Date?) -> Period? {
  proved require are_in_order(dates)

  // Only --from and --to can leave an event out.
  claim every date in dates {
    (result is some(chosen) and chosen.first <= date <= chosen.last)
      == ((from else date) <= date <= (to else date))
  }

  // Only they can add days beyond the log.
  claim if result is some(chosen) {
    (if from is some(date) { chosen.first == date } else { dates.has(chosen.first) })
      and if to is some(date) { chosen.last == date } else { dates.has(chosen.last) }
  }

  first = from else try dates.first()
  last = to else try dates.last()
  if first <= last { Period { first, last } } else { none }
}
