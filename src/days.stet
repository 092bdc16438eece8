// Cuts time into local days, and says what each day's record is worth as evidence of demand.
import time
import zone
import ./spans { Span }

pub type Weekday = Int where 0 <= it < 7  // Monday is 0.
pub const all_weekdays: List<Weekday> = [0, 1, 2, 3, 4, 5, 6]

pub data Day { weekday: Weekday, span: Span }

// One day of one size at one site. If the size was unavailable at any time in the day, demand was
// at least `deposits`. Otherwise it was exactly that.
pub data Observation { weekday: Weekday, deposits: Size, is_full: Bool }

// Lists the days from `first` through `last`. A date that the zone skipped has no time in it, and
// is left out.
pub fn calendar(first: time.Date, last: time.Date, local: zone.Zone) -> List<Day> {
  var found = List<Day>(), from = local.start_of_day(first)
  for date in first.through(last) {
    to = end_of_day(date, local)
    if to <= from { continue }
    found.push(Day { weekday: date.weekday() - 1, span: Span { from, to } })
    from = to
  }

  found
}

// Returns the date of the day that `moment` falls in. An offset can put a time before the first day
// that there is, and then it has none.
pub fn date_at(moment: Moment, local: zone.Zone) -> time.Date? {
  // Clocks that go back across midnight show the old date again, after the new day has begun.
  var date = local.to_local(moment).date
  while moment >= end_of_day(date, local) { date = try date.plus_days(1) }
  if moment < local.start_of_day(date) { none } else { date }
}

fn end_of_day(date: time.Date, local: zone.Zone) -> Moment {
  if date.plus_days(1) is some(next) { local.start_of_day(next) } else { spans.far_ahead }
}

// `deposits` has to be in time order.
pub fn observe(days: [Day], deposits: [Moment], unavailable: [Span]) -> List<Observation> {
  days.map(day => Observation {
    weekday: day.weekday,
    deposits: count_in(deposits, day.span),
    is_full: overlaps(unavailable, day.span),
  })
}

// Returns the weekdays on which a site took a parcel of any size, or all seven if it took none.
// `deposits` has a list for each size, in time order.
pub fn delivery_weekdays(days: [Day], deposits: [List<Moment>]) -> List<Weekday> {
  used = all_weekdays.filter(weekday => {
    days.any(day => day.weekday == weekday and deposits.any(times => count_in(times, day.span) > 0))
  })

  if used.is_empty() { all_weekdays } else { used }
}

// Room on a weekday without deliveries is no use to anyone, so it doesn't count.
pub fn always_filled(observed: [Observation], deliveries: [Weekday]) -> Bool {
  observed.size > 0 and observed.all(day => day.is_full or not deliveries.has(day.weekday))
}

fn count_in(times: [Moment], day: Span) -> Size {
  earlier = times.partition_point(moment => moment < day.from)
  times[earlier..].partition_point(moment => moment < day.to)
}

fn overlaps(unavailable: [Span], day: Span) -> Bool {
  next = unavailable.partition_point(span => span.to <= day.from)
  unavailable.get(next) is some(span) and span.from < day.to
}
