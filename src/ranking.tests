import ./analysis { SizeEstimate }
import ./estimate { Estimate }

// Each size is its full days and its loss.
fn site(name: Str, days: Size, seen: Size, sizes: [(Size, Parcels)]) -> Standing {
  var estimates = List<SizeEstimate>()
  for size, (full_days, lost) in sizes {
    found = Estimate { full_days, seen, lost, is_lower_bound: full_days == days }
    always_filled = days > 0 and full_days == days
    estimates.push(SizeEstimate { size, estimate: found, always_filled, outage_days: 0 })
  }

  Standing.of(SiteEstimate { name, days, week_length: 7, is_closed: false, sizes: estimates })
}

test "sites that always filled come first, and then the rest by their weekly loss" {
  ranked = rank([
    site("no events", 0, 0, [(0, 0)]),
    site("never full", 28, 500, [(0, 0)]),
    site("large always full", 28, 10, [(0, 0), (28, 0)]),
    site("old", 28, 10, [(9, 40)]),
    site("new", 7, 10, [(3, 20)]),
    site("full", 28, 10, [(28, 0)]),
    site("full and busy", 28, 90, [(28, 0)]),
  ])

  expect ranked.map(standing => standing.site.name).join(", ")
    == "full and busy, full, new, old, large always full, never full, no events"
}

fn too_full(name: Str, seen: Size, lost: Parcels) -> Standing {
  found = Estimate { full_days: 24, seen, lost, is_lower_bound: true }
  only_size = SizeEstimate { size: 0, estimate: found, always_filled: false, outage_days: 0 }
  Standing.of(SiteEstimate { name, days: 28, week_length: 7, is_closed: false, sizes: [only_size] })
}

test "sites that are too full to estimate come second, by their weekly loss and then deposits" {
  ranked = rank([
    site("no events", 0, 0, [(0, 0)]),
    site("estimated", 28, 500, [(9, 400)]),
    too_full("quiet", 10, 0),
    too_full("busy", 90, 0),
    too_full("lost some", 5, 3),
    site("full", 28, 1, [(28, 0)]),
  ])

  expect ranked.map(standing => standing.site.name).join(", ")
    == "full, lost some, busy, quiet, estimated, no events"
}

test "the worst size is one that always filled, or else the one that lost most" {
  expect site("A", 28, 1, [(2, 5), (4, 9), (6, 9)]).worst_size() == 1
  expect site("A", 28, 1, [(2, 5), (28, 0), (28, 0)]).worst_size() == 1
  expect site("A", 28, 1, [(0, 0)]).worst_size() is none
}
