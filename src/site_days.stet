// A site's own calendar: which of the period's days are its own, and on which it's closed.
import time
import ./days { Day, are_consecutive, is_during }
import ./facts
import ./site { Site }

// Counting the days before a new site opened, or those when it was closed, would make its demand
// look low.
pub fn days_in_service(site: Site, calendar: [Day]) -> List<Day> {
  proved require are_consecutive(calendar)
  claim result == facts.days_of(site, calendar)
  claim days.never_overlap(result)

  // Leaving those days out loses no deposit.
  claim every times in site.deposits {
    every moment in times {
      days.is_on_any(result, moment) == is_during(calendar, moment)
    }
  }

  begun = days_since_opening(site, calendar)
  proof days.days_leave_no_gap(begun)
  proof facts.days_are_those_not_closed(site, calendar)
  served = begun.filter(day => not site.is_closed_on(day))
  prove served == begun.filter(day => not facts.is_closed(site, day))
  served
}

fn days_since_opening(site: Site, calendar: [Day]) -> [Day] {
  proved require are_consecutive(calendar)
  claim result == calendar.filter(day => facts.has_begun(site, day))
  claim are_consecutive(result)

  // Leaving the earlier days out loses no deposit.
  claim every times in site.deposits {
    every moment in times { is_during(result, moment) == is_during(calendar, moment) }
  }

  opened = site.first_event else return calendar[..0]
  calendar[calendar.partition_point(day => day.span.to <= opened)..]
}

// `served` has the site's days in service, here and in `week_length`.
pub fn is_closed_throughout(site: Site, served: [Day], calendar: [Day]) -> Bool {
  proved require are_consecutive(calendar), served == facts.days_of(site, calendar)
  claim result == facts.is_closed_throughout(site, calendar)

  served.is_empty() and not days_since_opening(site, calendar).is_empty()
}

pub fn week_length(site: Site, served: [Day], calendar: [Day]) -> Size {
  proved require are_consecutive(calendar), served == facts.days_of(site, calendar)
  claim result == facts.week_length(site, calendar)

  begun = days_since_opening(site, calendar)
  7 - days.all_weekdays.count(weekday => {
    begun.any(day => day.weekday == weekday) and not served.any(day => day.weekday == weekday)
  })
}

// Returns the dates on which the site is closed, even before its first event.
pub fn closed_dates(site: Site, calendar: [Day]) -> Set<time.Date> {
  claim every date: time.Date {
    result.has(date) == any day in calendar { day.date == date and facts.is_closed(site, day) }
  }

  Set.of(calendar.filter(day => site.is_closed_on(day)).map(day => day.date))
}

// Returns the dates on which all of these sites are closed, even before their first events.
pub fn dates_all_closed(sites: [Site], calendar: [Day]) -> Set<time.Date> {
  claim every date: time.Date {
    result.has(date) == any day in calendar {
      day.date == date and every site in sites { facts.is_closed(site, day) }
    }
  }

  Set.of(calendar.filter(day => sites.all(site => site.is_closed_on(day))).map(day => day.date))
}
