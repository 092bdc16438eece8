// Takes each size in turn from occupancy, through the fit, to an estimate for every site.
import ./days { Day, Observation, are_consecutive, is_during }
import ./estimate { Estimate }
import ./evidence { Week }
import ./model
import ./occupancy
import ./records { Site }

pub data SizeEstimate { size: Size, estimate: Estimate, always_filled: Bool }

pub data SiteEstimate {
  name: Text,
  days: Size,
  sizes: List<SizeEstimate>,  // smallest first
} where sizes.size > 0

pub fn SiteEstimate.total(self) -> Estimate { estimate.total(@sizes.map(size => size.estimate)) }

pub fn analyze(sites: [Site], size_count: Size, calendar: [Day]) -> List<SiteEstimate> {
  proved require are_consecutive(calendar)

  deliveries =
    sites.map(site => days.delivery_weekdays(days_in_service(site, calendar), site.deposits))

  var by_site = List.filled(sites.size, List<SizeEstimate>())
  for size in 0..size_count {
    // A site's days are worked out again after the fit, so that only one site's are in memory.
    weeks = sites.map(
      site => Week.of(if has_size(site, size) { observe(site, size, calendar) } else { [] })
    )
    for index, rates in model.fit(weeks) {
      if not has_size(sites[index], size) { continue }
      observed = observe(sites[index], size, calendar)
      by_site[index].push(SizeEstimate {
        size,
        estimate: estimate.estimate(observed, rates),
        always_filled: days.always_filled(observed, deliveries[index]),
      })
    }
  }

  List.filled_by(sites.size, index => SiteEstimate {
    name: sites[index].name,
    days: days_in_service(sites[index], calendar).size,
    sizes: by_site[index],
  })
}

fn has_size(site: Site, size: Size) -> Bool {
  site.compartments.any(compartment => compartment.size == size) or site.deposits[size].size > 0
}

// Counting the days before a new site opened would make its demand look low.
fn days_in_service(site: Site, calendar: [Day]) -> [Day] {
  proved require are_consecutive(calendar)
  claim result == calendar.filter(day => site.first_event is some(first) and first < day.span.to)
  claim are_consecutive(result)

  // Leaving those days out loses no deposit.
  claim every times in site.deposits {
    every moment in times { is_during(result, moment) == is_during(calendar, moment) }
  }

  opened = site.first_event else return calendar[..0]
  calendar[calendar.partition_point(day => day.span.to <= opened)..]
}

fn observe(site: Site, size: Size, calendar: [Day]) -> List<Observation> {
  proved require are_consecutive(calendar)

  unavailable = occupancy.unavailable_spans(site.compartments, size)
  days.observe(days_in_service(site, calendar), site.deposits[size], unavailable)
}
