import time
import zone
import ./occupancy { Compartment }
import ./spans { Span }

const monday = time.Date { year: 2026, month: 3, day: 2 }

fn at(day: Int, hour: Int) -> Moment { monday.start_of_day() + 24h * day + 1h * hour }

fn analyze_fortnight(sites: [Site]) -> List<SiteEstimate> {
  analyze(sites, 3, days.calendar(monday, monday.with_day(15), zone.Zone.new_utc()), none)
}

// Its one medium compartment holds a small parcel from 9 to 17 on each of these days.
fn site_with(busy_days: [Int]) -> Site {
  stays = busy_days.map(day => Span { from: at(day, 9), to: at(day, 17) })
  deposits = busy_days.map(day => at(day, 9))
  dates = deposits.map(moment => time.date(moment))
  Site("A", [Compartment("M1", 1, stays)], [deposits, [], []], deposits.first(), dates)
}

// One Monday had at least 1 and the other had 0, so the rate is ln 2, and the excess 2 ln 2 - 1.
test "a site has an estimate for each size that it has or received" {
  expect analyze_fortnight([site_with([0])])[0].sizes == [
    SizeEstimate {
      size: 0,
      estimate: Estimate { full_days: 1, seen: 1, lost: 0.39, is_lower_bound: false },
      always_filled: false,
      outage_days: 0,
    },
    SizeEstimate {
      size: 1,
      estimate: Estimate { full_days: 1, seen: 0, lost: 0, is_lower_bound: false },
      always_filled: false,
      outage_days: 0,
    },
  ]
}

test "a site's days run from its first event to the end of the period" {
  found = analyze_fortnight([site_with([0]), site_with([12, 13]), site_with([])])
  expect found.map(site => Int(site.days)) == [14, 2, 0]
  expect found.map(site => site.total().is_lower_bound) == [false, true, true]
}
