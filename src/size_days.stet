// Says what one size saw on each of a site's days: its deposits, and whether it was full.
import ./days { Day, Observation, are_consecutive, is_during }
import ./facts
import ./occupancy
import ./site { Site }
import ./site_days { days_in_service }

pub fn observe(site: Site, size: Size, calendar: [Day]) -> List<Observation> {
  proved require are_consecutive(calendar)
  claim size < site.deposits.size and facts.are_observations(result, site, size, calendar)
  claim result.sum(day => day.deposits)
    == site.deposits[size].count(moment => is_during(calendar, moment))

  unavailable = occupancy.unavailable_spans(site.compartments, site.closures, size)
  days.observe(days_in_service(site, calendar), site.deposits[size], unavailable)
}

pub fn full_days(site: Site, size: Size, calendar: [Day]) -> Size {
  proved require are_consecutive(calendar)
  claim result == facts.days_of(site, calendar).count(day => facts.was_full(site, size, day))

  observe(site, size, calendar).count(day => day.is_full)
}

pub fn outage_days(site: Site, size: Size, calendar: [Day]) -> Size {
  proved require are_consecutive(calendar)
  claim result == facts.days_of(site, calendar).count(day => facts.is_outage_day(site, size, day))

  if not site.has_outages() { return 0 }
  unavailable = occupancy.unavailable_spans(site.compartments, site.closures, size)
  filled = occupancy.filled_spans(site.compartments, size)
  days_in_service(site, calendar).count(day => {
    days.overlaps(unavailable, day.span) and not days.overlaps(filled, day.span)
  })
}
