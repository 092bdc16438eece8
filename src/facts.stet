// Says what a site's history means, in the words of README.md. Only claims use these.
import ./days { Day, Observation, Weekday }
import ./model { Rates }
import ./occupancy
import ./site { Site }
import ./spans { covers }

// A site's days run from its first event to the end of the period, apart from the closed ones.
pub spec fn days_of(site: Site, calendar: [Day]) -> [Day] {
  calendar.filter(day => has_begun(site, day) and not is_closed(site, day))
}

pub spec fn has_begun(site: Site, day: Day) -> Bool {
  site.first_event is some(first) and first < day.span.to
}

pub spec fn is_closed(site: Site, day: Day) -> Bool {
  every time: Moment {
    if day.span.has(time) { covers(site.closures, time) }
  }
}

pub proof fn days_are_those_not_closed(site: Site, calendar: [Day]) {
  claim days_of(site, calendar)
    == calendar.filter(day => has_begun(site, day)).filter(day => not is_closed(site, day))

  if calendar.size > 0 {
    days_are_those_not_closed(site, calendar[..calendar.size - 1])
  }
}

// Says that the site would have had days, but is closed on them all.
pub spec fn is_closed_throughout(site: Site, calendar: [Day]) -> Bool {
  days_of(site, calendar).is_empty() and any day in calendar { has_begun(site, day) }
}

// A site's week is seven days, less its closed weekdays.
pub spec fn week_length(site: Site, calendar: [Day]) -> Int {
  7 - days.all_weekdays.count(weekday => is_closed_weekday(site, weekday, calendar))
}

// Says that the site would have had days on this weekday, but is closed on them all.
pub spec fn is_closed_weekday(site: Site, weekday: Weekday, calendar: [Day]) -> Bool {
  (any day in calendar { day.weekday == weekday and has_begun(site, day) })
    and every day in days_of(site, calendar) { day.weekday != weekday }
}

pub spec fn has_size(site: Site, size: Size) -> Bool {
  (any compartment in site.compartments { compartment.size == size })
    or (site.deposits.get(size) is some(times) and times.size > 0)
}

pub spec fn was_full(site: Site, size: Size, day: Day) -> Bool {
  any time: Moment {
    day.span.has(time) and occupancy.is_unavailable(site.compartments, site.closures, size, time)
  }
}

// An outage day is a full day on which parcels alone never made the size unavailable.
pub spec fn is_outage_day(site: Site, size: Size, day: Day) -> Bool {
  was_full(site, size, day) and not any time: Moment {
    day.span.has(time) and occupancy.is_filled(site.compartments, size, time)
  }
}

pub spec fn deposits_on(site: Site, size: Size, day: Day) -> Int {
  if site.deposits.get(size) is some(times) { times.count(time => day.span.has(time)) } else { 0 }
}

pub spec fn delivers_on(site: Site, weekday: Weekday, calendar: [Day]) -> Bool {
  days.is_delivery_weekday(days_of(site, calendar), site.deposits, weekday)
}

pub spec fn always_filled(site: Site, size: Size, calendar: [Day]) -> Bool {
  days_of(site, calendar).size > 0 and every day in days_of(site, calendar) {
    if delivers_on(site, day.weekday, calendar) { was_full(site, size, day) }
  }
}

pub spec fn all_sizes_always_filled(site: Site, calendar: [Day]) -> Bool {
  every size in 0..site.deposits.size {
    if has_size(site, size) { always_filled(site, size, calendar) }
  }
}

pub spec fn are_observations(
  found: [Observation],
  site: Site,
  size: Size,
  calendar: [Day],
) -> Bool {
  found.size == days_of(site, calendar).size and every i, day in days_of(site, calendar) {
    found[i].weekday == day.weekday
      and found[i].deposits == deposits_on(site, size, day)
      and found[i].is_full == was_full(site, size, day)
  }
}

// A size that always filled gets no rate on a day when it took a parcel, and none but 0 on others.
pub spec fn admit_no_ceiling(rates: Rates, site: Site, size: Size, calendar: [Day]) -> Bool {
  if has_size(site, size) and always_filled(site, size, calendar) {
    every day in days_of(site, calendar) {
      if rates[day.weekday] is some(rate) { rate == 0.0 and deposits_on(site, size, day) == 0 }
    }
  }
}

// A size that always filled was full whenever it took a parcel, and on all days of that weekday.
pub proof fn room_was_no_use(found: [Observation], site: Site, size: Size, calendar: [Day]) {
  require are_observations(found, site, size, calendar), always_filled(site, size, calendar)
  claim days.had_no_useful_room(found)
}
