// Orders the sites by how much they need another column of doors.
import ./analysis { SiteEstimate }
import ./estimate { Estimate, Parcels }

pub data Standing {
  site: SiteEstimate,
  total: Estimate,
  always_filled: Bool,
  lost_per_week: Parcels,  // This compares sites that were in service for different times.
  seen_per_week: Parcels,
}

pub fn Standing.of(take site: SiteEstimate) -> Standing {
  claim result.site == old site

  total = site.total()
  Standing {
    always_filled: site.sizes.all(size => size.always_filled),
    lost_per_week: per_week(total.lost, site.days),
    seen_per_week: per_week(estimate.whole(total.seen), site.days),
    total,
    site,
  }
}

fn per_week(parcels: Parcels, days: Size) -> Parcels {
  if days == 0 { 0 } else { (parcels * 7).div(days, :half_even) }
}

// Returns the smallest size that always filled, or else the one that lost the most, or the smaller
// of two that tie.
pub fn Standing.worst_size(self) -> Size? {
  if @site.sizes.first_where(size => size.always_filled) is some(worst) { return worst.size }
  filled = @site.sizes.filter(size => size.estimate.full_days > 0)
  filled.min_by(size => -size.estimate.lost.units)?.size
}

// Sites that tie keep their order.
pub fn rank(take standings: List<Standing>) -> List<Standing> {
  claim is_permutation(result, old standings)
  claim every later in 0..result.size {
    every earlier in 0..later {
      result[earlier].always_filled
        or (not result[later].always_filled
          and result[earlier].lost_per_week >= result[later].lost_per_week)
    }
  }

  standings.sort_by(
    standing => (
      not standing.always_filled,
      -standing.lost_per_week.units,
      standing.worst_size() is none,
      -standing.seen_per_week.units,
    )
  )

  standings
}
