// Finds compartments that may be out of service. One of those counts as empty, and so hides every
// full day of the sizes that fit it.
import ./days { Day, are_consecutive }
import ./facts
import ./occupancy
import ./site { Site }
import ./size_days

// A site that fills less often than this may just have doors that it never needs.
const suspect_full_days = 7

// Says that, without the unused compartments, a size that kept its row would go from no full days
// to seven or more.
spec fn hide_filling(site: Site, calendar: [Day]) -> Bool {
  served = facts.days_of(site, calendar)
  any size in 0..site.deposits.size {
    keeps_row(site, size)
      and served.count(day => facts.was_full(site, size, day)) == 0
      and served.count(day => would_be_full(site, size, day)) >= 7
  }
}

spec fn keeps_row(site: Site, size: Size) -> Bool {
  (any compartment in site.compartments { compartment.size == size and compartment.stays.size > 0 })
    or (site.deposits.get(size) is some(times) and times.size > 0)
}

spec fn would_be_full(site: Site, size: Size, day: Day) -> Bool {
  used = site.compartments.filter(compartment => compartment.stays.size > 0)
  any time: Moment {
    day.span.has(time) and occupancy.is_unavailable(used, site.closures, size, time)
  }
}

// Returns the names of all the site's unused compartments if they hide filling, and else none.
pub fn suspects(site: Site, calendar: [Day]) -> List<Text> {
  proved require are_consecutive(calendar)
  claim result.is_sorted()
  claim every name: Text {
    result.has(name)
      == (hide_filling(site, calendar) and any compartment in site.compartments {
        compartment.name == name and compartment.stays.size == 0
      })
  }

  unused = site.compartments.filter(compartment => compartment.is_unused())
  if unused.is_empty() or not would_fill_without_unused(site, calendar) { return [] }
  unused.map(compartment => compartment.name).sorted()
}

fn would_fill_without_unused(site: Site, calendar: [Day]) -> Bool {
  proved require are_consecutive(calendar)
  claim result == hide_filling(site, calendar)

  reduced = site.without_unused()
  spec served = facts.days_of(site, calendar)
  prove facts.days_of(reduced, calendar) == served
  for size in 0..site.deposits.size {
    prove reduced.has_size(size) == keeps_row(site, size)
    prove every day in served {
      facts.was_full(reduced, size, day) == would_be_full(site, size, day)
    }

    prove served.count(day => facts.was_full(reduced, size, day))
      == served.count(day => would_be_full(site, size, day))
    if reduced.has_size(size)
        and size_days.full_days(site, size, calendar) == 0
        and size_days.full_days(reduced, size, calendar) >= suspect_full_days {
      return true
    }
  }

  false
}
