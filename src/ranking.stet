// Orders the sites by how much they need another column of doors.
import ./analysis { SiteEstimate }
import ./days { Day, are_consecutive }
import ./estimate { DailyLimit, Parcels, Total }
import ./facts
import ./site { Site }

// The weekly figures compare sites that were in service for different times.
pub type Standing {
  pub readonly site: SiteEstimate,
  pub readonly total: Total,
  pub readonly always_filled: Bool,
  pub readonly is_too_full: Bool,  // too full to estimate
  pub readonly lost_per_week: Parcels,
  pub readonly seen_per_week: Parcels,
}
  claim @always_filled == @site.sizes.all(size => size.always_filled)
  claim @is_too_full == (has_unknown_loss(@site) and not @always_filled)
  claim @total.seen == @site.sizes.sum(size => size.estimate.seen)
  claim @total.lost.units == @site.sizes.sum(size => size.estimate.lost.units)
  claim @total.is_lower_bound == @site.sizes.any(size => size.estimate.is_lower_bound)
  claim is_weekly(@lost_per_week.units, @total.lost.units, @site)
  claim is_weekly(@seen_per_week.units, 100 * @total.seen, @site)

// Says that the site was in service, but none of its sizes has an estimate.
spec fn has_unknown_loss(site: SiteEstimate) -> Bool {
  site.days > 0 and every part in site.sizes { part.estimate.is_lower_bound }
}

// Says that `weekly` is a nearest whole number to the share of `amount` in one of the site's weeks.
spec fn is_weekly(weekly: Int, amount: Int, site: SiteEstimate) -> Bool {
  if site.days == 0 { return weekly == 0 }
  -site.days <= 2 * (weekly * site.days - site.week_length * amount) <= site.days
}

pub fn Standing.of(take site: SiteEstimate) -> Standing {
  claim result.site == old site

  total = site.total()
  always_filled = site.sizes.all(size => size.always_filled)
  has_estimate = site.sizes.any(size => not size.estimate.is_lower_bound)
  Standing {
    always_filled,
    is_too_full: site.days > 0 and not always_filled and not has_estimate,
    lost_per_week: per_week(total.lost, site),
    seen_per_week: per_week(estimate.whole(total.seen), site),
    total,
    site,
  }
}

fn per_week(parcels: Parcels, site: SiteEstimate) -> Parcels {
  claim is_weekly(result.units, parcels.units, site)

  if site.days == 0 { 0 } else { (parcels * site.week_length).div(site.days, :half_even) }
}

// Returns the smallest size that always filled, or else the one that lost the most, or the smaller
// of two that tie.
pub fn Standing.worst_size(self) -> Size? {
  claim (result is none)
    == every part in @site.sizes { not part.always_filled and part.estimate.full_days == 0 }

  if @site.sizes.first_where(size => size.always_filled) is some(worst) { return worst.size }
  filled = @site.sizes.filter(size => size.estimate.full_days > 0)
  filled.min_by(size => -size.estimate.lost.units)?.size
}

// Estimates every site's losses, and ranks the sites. Those that tie keep their order.
pub fn rank_sites(
  sites: [Site],
  size_count: Size,
  calendar: [Day],
  limit: DailyLimit?,
) -> List<Standing> {
  proved require are_consecutive(calendar)
  claim result.size == sites.size
  claim every site in sites {
    any standing in result { standing.site.is_true_of(site, calendar) }
  }

  claim every standing in result {
    any site in sites { standing.site.is_true_of(site, calendar) }
  }

  claim is_ranked(result)
  claim no_unknown_loss_sinks(result)

  rank(analysis.analyze(sites, size_count, calendar, limit).map(site => Standing.of(site)))
}

// A site that always filled is never below one that didn't, and never passes for an estimate. This
// is said of the sites' own histories, and not of the marks that they were given.
pub proof fn overload_is_never_hidden(
  ranked: [Standing],
  calendar: [Day],
  overloaded: Site,
  place: Size,
  other: Site,
  other_place: Size,
) {
  require is_ranked(ranked), place < ranked.size, other_place < ranked.size
  require ranked[place].site.is_true_of(overloaded, calendar)
  require ranked[other_place].site.is_true_of(other, calendar)
  require facts.all_sizes_always_filled(overloaded, calendar)

  claim ranked[place].always_filled
  claim ranked[place].total.is_lower_bound and ranked[place].total.lost == 0
  claim every part in ranked[place].site.sizes { part.estimate.is_lower_bound }
  claim if not facts.all_sizes_always_filled(other, calendar) {
    place < other_place and not ranked[other_place].always_filled
  }
}

// An unknown loss may be the largest of all, so it's never ranked as if it were a small one.
pub spec fn no_unknown_loss_sinks(standings: [Standing]) -> Bool {
  every later in 0..standings.size {
    every earlier in 0..later {
      if has_unknown_loss(standings[later].site) {
        has_unknown_loss(standings[earlier].site) or standings[earlier].always_filled
      }
    }
  }
}

pub spec fn is_ranked(standings: [Standing]) -> Bool {
  every later in 0..standings.size {
    every earlier in 0..later { standings[earlier].may_precede(standings[later]) }
  }
}

spec fn Standing.may_precede(self, later: Standing) -> Bool {
  if @always_filled or later.always_filled { return @always_filled }
  if @is_too_full != later.is_too_full { return @is_too_full }
  @lost_per_week >= later.lost_per_week
}

fn rank(take standings: List<Standing>) -> List<Standing> {
  claim is_permutation(result, old standings)
  claim is_ranked(result)
  claim no_unknown_loss_sinks(result)

  standings.sort_by(
    standing => (
      not standing.always_filled,
      not standing.is_too_full,
      -standing.lost_per_week.units,
      standing.worst_size() is none,
      -standing.seen_per_week.units,
    )
  )

  standings
}
