// A site's checked history, which all the later steps work from.
import time
import ./days { Day }
import ./occupancy { Compartment }
import ./period
import ./spans { Span, are_apart, covers }

pub type Site {
  pub readonly name: Text,
  pub readonly compartments: List<Compartment>,
  pub readonly closures: List<Span>,          // when all its compartments are out of service
  pub readonly deposits: List<List<Moment>>,  // for each parcel size
  pub readonly first_event: Moment?,
  pub readonly event_dates: List<time.Date>,
}
  claim are_apart(@closures)
  claim period.are_in_order(@event_dates)
  claim every times in @deposits { days.are_in_order(times) }
  claim none_is_before(@deposits, @first_event)

  // Closed days are left out, so no deposit may be on one.
  claim every times in @deposits {
    every moment in times { not covers(@closures, moment) }
  }

// The days before a site's first event are left out, so no deposit may be on one.
pub spec fn none_is_before(deposits: [List<Moment>], first_event: Moment?) -> Bool {
  every times in deposits {
    every moment in times { first_event is some(first) and first <= moment }
  }
}

pub fn Site.new(
  take name: Text,
  take compartments: List<Compartment>,
  take deposits: List<List<Moment>>,
  first_event: Moment?,
  event_dates: [time.Date],
  site_outages: [Span] = [],
) -> Site {
  proved require none_is_before(deposits, first_event)
  proved require every times in deposits {
    every moment in times {
      not occupancy.are_all_out(compartments, site_outages, moment)
    }
  }

  claim result.deposits.size == (old deposits).size
    and every size, times in old deposits { is_permutation(result.deposits[size], times) }
  claim every moment: Moment {
    covers(result.closures, moment)
      == occupancy.are_all_out(result.compartments, site_outages, moment)
  }

  for edit times in deposits { times.sort() }
  closures = occupancy.find_closures(compartments, site_outages)
  Site { name, compartments, closures, deposits, first_event, event_dates: event_dates.sorted() }
}

// Says whether the report has a row for this size.
pub fn Site.has_size(self, size: Size) -> Bool {
  @compartments.any(compartment => compartment.size == size) or @deposits[size].size > 0
}

pub fn Site.is_closed_on(self, day: Day) -> Bool { spans.covers_all(@closures, day.span) }

pub fn Site.has_outages(self) -> Bool {
  @closures.size > 0 or @compartments.any(compartment => compartment.outages.size > 0)
}

// Returns the site as it would be if the file left out its unused compartments. It keeps its
// closures, and so its days.
pub fn Site.without_unused(self) -> Site {
  Site { ..self, compartments: @compartments.filter(compartment => not compartment.is_unused()) }
}
