// Cuts time into local days, and says what each day's record is worth as evidence of demand.
import time
import zone
import ./spans { Span, are_in_turn, covers }

pub type Weekday = Int where 0 <= it < 7  // Monday is 0.
pub const all_weekdays: List<Weekday> = [0, 1, 2, 3, 4, 5, 6]

pub data Day { date: time.Date, weekday: Weekday, span: Span } where span.from < span.to

// Each day begins just as the one before it ends.
pub spec fn are_consecutive(days: [Day]) -> Bool {
  (every i in 1..days.size { days[i - 1].span.to == days[i].span.from })
    and every later in 0..days.size {
      every earlier in 0..later { days[earlier].span.to <= days[later].span.from }
    }
}

pub spec fn is_during(days: [Day], moment: Moment) -> Bool {
  days.size > 0 and days[0].span.from <= moment < days[days.size - 1].span.to
}

// The days are in order and don't overlap, though some may be left out.
pub spec fn never_overlap(days: [Day]) -> Bool {
  every later in 0..days.size {
    every earlier in 0..later { days[earlier].span.to <= days[later].span.from }
  }
}

pub spec fn is_on_any(days: [Day], moment: Moment) -> Bool {
  any day in days { day.span.has(moment) }
}

pub proof fn days_leave_no_gap(days: [Day]) {
  require are_consecutive(days)
  claim every moment: Moment { is_on_any(days, moment) == is_during(days, moment) }

  if days.size > 0 { days_leave_no_gap(days[..days.size - 1]) }
}

pub spec fn are_in_order(times: [Moment]) -> Bool {
  every later in 0..times.size {
    every earlier in 0..later { times[earlier] <= times[later] }
  }
}

// One day of one size at one site. If the size was unavailable at any time in the day, demand was
// at least `deposits`. Otherwise it was exactly that.
pub data Observation { weekday: Weekday, deposits: Size, is_full: Bool }

// Says that there was room only on weekdays that never had a deposit.
pub spec fn had_no_useful_room(observed: [Observation]) -> Bool {
  every open in observed {
    every day in observed {
      open.is_full or day.weekday != open.weekday or day.deposits == 0
    }
  }
}

// Lists the days from `first` through `last`. A date that the zone skipped has no time in it, and
// is left out.
pub fn calendar(first: time.Date, last: time.Date, local: zone.Zone) -> List<Day> {
  claim are_consecutive(result)

  // The days run from the start of `first`, and none of the dates is cut short.
  claim if result.size > 0 { result[0].span.from == local.start_of_day(first) }
  claim every date in first.through(last) {
    every moment: Moment {
      if local.start_of_day(first) <= moment < end_of_day(date, local) { is_during(result, moment) }
    }
  }

  // They go no further than those dates do.
  claim if result.last() is some(day) {
    any date in first.through(last) { day.span.to == end_of_day(date, local) }
  }

  var found = List<Day>(), from = local.start_of_day(first)
  dates = first.through(last)
  for at, date in dates {
    invariant from == (found.last()?.span.to else local.start_of_day(first))
    invariant every done in 0..at { end_of_day(dates[done], local) <= from }

    to = end_of_day(date, local)
    if to <= from { continue }
    found.push(Day { date, weekday: date.weekday() - 1, span: Span { from, to } })
    from = to
  }

  found
}

// Returns the date of the day that `moment` falls in. An offset can put a time before the first day
// that there is, and then it has none.
pub fn date_at(moment: Moment, local: zone.Zone) -> time.Date? {
  claim if result is some(date) { local.start_of_day(date) <= moment < end_of_day(date, local) }

  // Clocks that go back across midnight show the old date again, after the new day has begun.
  var date = local.to_local(moment).date
  while moment >= end_of_day(date, local) { date = try date.plus_days(1) }

  // This runs for every event, and only the calendar's first and last years need the test.
  if not (0 < date.year < 9999) and moment < local.start_of_day(date) { none } else { date }
}

// A moment whose date is in the period falls on one of its days. The library's zones promise
// nothing about the years 0 and 9999.
pub proof fn no_moment_is_missed(first: time.Date, last: time.Date, local: zone.Zone, at: Moment) {
  require 0 < first.year, last.year < 9999

  claim if date_at(at, local) is some(date) and first <= date <= last {
    is_during(calendar(first, last, local), at)
  }

  if date_at(at, local) is some(date) and first <= date <= last {
    // A later date never starts earlier, however the clocks change.
    prove local.start_of_day(first) <= local.start_of_day(date)
  }
}

pub fn end_of_day(date: time.Date, local: zone.Zone) -> Moment {
  if date.plus_days(1) is some(next) { local.start_of_day(next) } else { spans.far_ahead }
}

// Moves a time in the last 60 seconds of a day to that day's end. Any other stays as it is.
pub fn round_up_last_minute(moment: Moment, local: zone.Zone) -> Moment {
  date = date_at(moment, local) else return moment
  end = end_of_day(date, local)

  // The calendar's last day never ends, so its last minute is counted from its start.
  midnight = if end == spans.far_ahead { local.start_of_day(date) + 24h } else { end }
  if moment >= midnight - 60s { end } else { moment }
}

pub fn observe(days: [Day], deposits: [Moment], unavailable: [Span]) -> List<Observation> {
  proved require are_in_order(deposits)
  proved require are_in_turn(unavailable), every span in unavailable { span.from < span.to }

  claim result.size == days.size and every i, day in days {
    result[i].weekday == day.weekday
      and result[i].deposits == deposits.count(moment => day.span.has(moment))
      and result[i].is_full == any time: Moment { day.span.has(time) and covers(unavailable, time) }
  }

  // No deposit is dropped, and none is counted twice.
  claim if never_overlap(days) {
    result.sum(day => day.deposits) == deposits.count(moment => is_on_any(days, moment))
  }

  observed = days.map(day => Observation {
    weekday: day.weekday,
    deposits: count_in(deposits, day.span),
    is_full: overlaps(unavailable, day.span),
  })

  proof if never_overlap(days) { counts_add_up(days, deposits, observed) }
  observed
}

proof fn counts_add_up(days: [Day], deposits: [Moment], observed: [Observation]) {
  require never_overlap(days), observed.size == days.size
  require every i, day in days {
    observed[i].deposits == deposits.count(moment => day.span.has(moment))
  }

  claim observed.sum(day => day.deposits) == deposits.count(moment => is_on_any(days, moment))

  if days.size > 0 {
    last = days.size - 1
    counts_add_up(days[..last], deposits, observed[..last])
  }
}

pub spec fn has_deposit(day: Day, deposits: [List<Moment>]) -> Bool {
  any times in deposits {
    any moment in times { day.span.has(moment) }
  }
}

pub spec fn is_delivery_weekday(days: [Day], deposits: [List<Moment>], weekday: Weekday) -> Bool {
  (any day in days { day.weekday == weekday and has_deposit(day, deposits) })
    or every day in days { not has_deposit(day, deposits) }
}

// Returns the weekdays on which a site took a parcel of any size, or all seven if it took none.
// `deposits` has a list for each size.
pub fn delivery_weekdays(days: [Day], deposits: [List<Moment>]) -> List<Weekday> {
  proved require every times in deposits { are_in_order(times) }

  claim every weekday: Weekday {
    result.has(weekday) == is_delivery_weekday(days, deposits, weekday)
  }

  used = all_weekdays.filter(weekday => {
    days.any(day => day.weekday == weekday and took_parcel(day, deposits))
  })

  prove every weekday: Weekday { all_weekdays[weekday] == weekday }
  prove every day in days {
    if has_deposit(day, deposits) { used.has(day.weekday) }
  }

  prove if used.size > 0 {
    any day in days { day.weekday == used[0] and has_deposit(day, deposits) }
  }

  if used.is_empty() { all_weekdays } else { used }
}

fn took_parcel(day: Day, deposits: [List<Moment>]) -> Bool {
  proved require every times in deposits { are_in_order(times) }
  claim result == has_deposit(day, deposits)

  deposits.any(times => count_in(times, day.span) > 0)
}

// Room on a weekday without deliveries is no use to anyone, so it doesn't count.
pub fn always_filled(observed: [Observation], deliveries: [Weekday]) -> Bool {
  observed.size > 0 and observed.all(day => day.is_full or not deliveries.has(day.weekday))
}

fn count_in(times: [Moment], day: Span) -> Size {
  proved require are_in_order(times)
  claim result == times.count(moment => day.has(moment))

  earlier = times.partition_point(moment => moment < day.from)
  times[earlier..].partition_point(moment => moment < day.to)
}

pub fn overlaps(unavailable: [Span], day: Span) -> Bool {
  proved require are_in_turn(unavailable), every span in unavailable { span.from < span.to }
  proved require day.from < day.to
  claim result == any time: Moment { day.has(time) and covers(unavailable, time) }

  next = unavailable.partition_point(span => span.to <= day.from)
  unavailable.get(next) is some(span) and span.from < day.to
}
