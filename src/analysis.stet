// Fits each size from all the sites' days, and then makes each site's estimates.
import ./days { Day, Weekday, are_consecutive, is_during }
import ./estimate { DailyLimit, Estimate, Total }
import ./evidence { Week }
import ./facts
import ./model { Rates }
import ./site { Site }
import ./site_days
import ./size_days { observe }

pub data SizeEstimate { size: Size, estimate: Estimate, always_filled: Bool, outage_days: Size }

pub data SiteEstimate {
  name: Text,
  days: Size,
  week_length: Size,          // in days, without the weekdays on which it's always closed
  is_closed: Bool,            // on all the days that it would have had
  sizes: List<SizeEstimate>,  // smallest first
} where sizes.size > 0

pub fn SiteEstimate.total(self) -> Total { estimate.total(@sizes.map(size => size.estimate)) }

// Says that the counts and the marks are those of the site's own history.
pub spec fn SiteEstimate.is_true_of(self, site: Site, calendar: [Day]) -> Bool {
  has_each_size_once = (every i in 1..@sizes.size { @sizes[i - 1].size < @sizes[i].size })
    and every size in 0..site.deposits.size {
      facts.has_size(site, size) == any part in @sizes { part.size == size }
    }

  @name == site.name
    and @days == facts.days_of(site, calendar).size
    and @week_length == facts.week_length(site, calendar)
    and @is_closed == facts.is_closed_throughout(site, calendar)
    and has_each_size_once
    and every part in @sizes { part.is_true_of(site, calendar) }
}

// This gives the loss only where a size never filled or always did. The fit's answer is tested.
pub spec fn SizeEstimate.is_true_of(self, site: Site, calendar: [Day]) -> Bool {
  served = facts.days_of(site, calendar)
  found = @estimate
  @size < site.deposits.size
    and found.seen == site.deposits[@size].count(moment => is_during(calendar, moment))
    and found.full_days == served.count(day => facts.was_full(site, @size, day))
    and @outage_days == served.count(day => facts.is_outage_day(site, @size, day))
    and @always_filled == facts.always_filled(site, @size, calendar)
    and (if found.full_days == 0 {
      found.lost == 0 and found.is_lower_bound == served.is_empty()
    })
    and (if found.full_days == served.size { found.is_lower_bound })
    and if @always_filled { found.lost == 0 and found.is_lower_bound }
}

pub fn analyze(
  sites: [Site],
  size_count: Size,
  calendar: [Day],
  limit: DailyLimit?,
) -> List<SiteEstimate> {
  require every site in sites { site.deposits.size == size_count }
  proved require are_consecutive(calendar)
  claim result.size == sites.size
    and every i, site in sites { result[i].is_true_of(site, calendar) }

  // A site's days are worked out again after the fit, so that only one site's are in memory.
  rates = List.filled_by(size_count, size => fit_size(sites, size, calendar))
  List.filled_by(sites.size, index => {
    estimate_site(sites[index], rates.map(by_site => by_site[index]), calendar, limit)
  })
}

// Returns each site's rates for one size.
fn fit_size(sites: [Site], size: Size, calendar: [Day]) -> List<Rates> {
  proved require are_consecutive(calendar)

  // Other sites never put a ceiling on the demand for a size that always filled.
  claim result.size == sites.size
    and every i, site in sites { facts.admit_no_ceiling(result[i], site, size, calendar) }

  model.fit(sites.map(site => week_of(site, size, calendar)))
}

fn week_of(site: Site, size: Size, calendar: [Day]) -> Week {
  proved require are_consecutive(calendar)
  claim if facts.has_size(site, size) and facts.always_filled(site, size, calendar) {
    not result.cells.any(cell => cell.is_anchor()) and every day in facts.days_of(site, calendar) {
      if facts.deposits_on(site, size, day) > 0 { result.cells[day.weekday].has_deposits() }
    }
  }

  if not site.has_size(size) { return Week.of([]) }
  observed = observe(site, size, calendar)
  proof if facts.always_filled(site, size, calendar) {
    facts.room_was_no_use(observed, site, size, calendar)
  }

  Week.of(observed)
}

// `rates` has the site's rates for each size.
fn estimate_site(site: Site, rates: [Rates], calendar: [Day], limit: DailyLimit?) -> SiteEstimate {
  proved require are_consecutive(calendar)
  proved require rates.size == site.deposits.size
  claim result.is_true_of(site, calendar)

  served = site_days.days_in_service(site, calendar)
  deliveries = days.delivery_weekdays(served, site.deposits)
  var sizes = List<SizeEstimate>()
  for size in 0..site.deposits.size {
    invariant every part in sizes { part.size < size and part.is_true_of(site, calendar) }

    if site.has_size(size) {
      sizes.push(estimate_size(site, size, rates[size], deliveries, calendar, limit))
    }
  }

  SiteEstimate {
    name: site.name,
    days: served.size,
    week_length: site_days.week_length(site, served, calendar),
    is_closed: site_days.is_closed_throughout(site, served, calendar),
    sizes,
  }
}

fn estimate_size(
  site: Site,
  size: Size,
  rates: Rates,
  deliveries: [Weekday],
  calendar: [Day],
  limit: DailyLimit?,
) -> SizeEstimate {
  proved require are_consecutive(calendar)
  proved require facts.has_size(site, size)
  proved require every weekday: Weekday {
    deliveries.has(weekday) == facts.delivers_on(site, weekday, calendar)
  }

  claim result.size == size and result.is_true_of(site, calendar)

  // The limit has no say in the mark.
  claim result.estimate.is_lower_bound
    == (result.always_filled
      or result.estimate.full_days == facts.days_of(site, calendar).size
      or estimate.leaves_out_a_day(observe(site, size, calendar), rates))

  observed = observe(site, size, calendar)
  SizeEstimate {
    size,
    estimate: estimate.estimate(observed, deliveries, rates, limit),
    always_filled: days.always_filled(observed, deliveries),
    outage_days: size_days.outage_days(site, size, calendar),
  }
}
