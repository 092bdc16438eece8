// Finds when a site had no room for a parcel of a given size.
//
// A compartment's `outages` are its own, and `site_outages` put all of a site's compartments out at
// once. The site's `closures` are the times when all are out, by any mix of the two. A day that its
// closures cover is `closed`.
import ./spans { Span, are_apart, are_in_turn, covers, far_ahead, intersect, long_ago, union }

// A size is its position in the list of sizes, so 0 is the smallest.
pub type Compartment {
  pub readonly name: Text,
  pub readonly size: Size,
  pub readonly stays: List<Span>,
  pub readonly outages: List<Span>,
}
  // A compartment never holds two parcels.
  claim are_in_turn(@stays)
  claim are_apart(@outages)

pub fn Compartment.new(
  take name: Text,
  size: Size,
  take stays: List<Span>,
  take outages: List<Span> = [],
) -> Compartment {
  proved require are_in_turn(stays), are_apart(outages)

  Compartment { name, size, stays, outages }
}

// Says that it has no event in the whole log, since each event begins or ends a stay.
pub fn Compartment.is_unused(self) -> Bool { @stays.is_empty() }

// Returns the times when every compartment is out of service.
pub fn find_closures(compartments: [Compartment], site_outages: [Span]) -> List<Span> {
  claim are_apart(result)
  claim every time: Moment {
    covers(result, time) == are_all_out(compartments, site_outages, time)
  }

  var all_out: List<Span> = [Span { from: long_ago, to: far_ahead }]
  for at, compartment in compartments {
    invariant every time: Moment {
      covers(all_out, time)
        == (long_ago <= time < far_ahead
          and every done in compartments[..at] { covers(done.outages, time) })
    }

    all_out = intersect(all_out, compartment.outages)
  }

  union(all_out, site_outages)
}

pub spec fn are_all_out(compartments: [Compartment], site_outages: [Span], time: Moment) -> Bool {
  covers(site_outages, time)
    or (long_ago <= time < far_ahead
      and every compartment in compartments { covers(compartment.outages, time) })
}

// A parcel fits any compartment of its own size or larger, so each of those has to be full or out
// of service. During the site's closures, they're all out.
pub spec fn is_unavailable(
  compartments: [Compartment],
  closures: [Span],
  size: Size,
  time: Moment,
) -> Bool {
  covers(closures, time)
    or (long_ago <= time < far_ahead and every compartment in compartments {
      compartment.size < size
        or covers(compartment.stays, time)
        or covers(compartment.outages, time)
    })
}

// Says that parcels alone made the size unavailable, whatever was out of service.
pub spec fn is_filled(compartments: [Compartment], size: Size, time: Moment) -> Bool {
  long_ago <= time < far_ahead and every compartment in compartments {
    compartment.size < size or covers(compartment.stays, time)
  }
}

pub fn unavailable_spans(compartments: [Compartment], closures: [Span], size: Size) -> List<Span> {
  claim are_apart(result)
  claim every time: Moment {
    covers(result, time) == is_unavailable(compartments, closures, size, time)
  }

  union(spans_without_room(compartments, size, counts_outages: true), closures)
}

pub fn filled_spans(compartments: [Compartment], size: Size) -> List<Span> {
  claim are_in_turn(result)
  claim every span in result { span.from < span.to }
  claim every time: Moment { covers(result, time) == is_filled(compartments, size, time) }

  spans_without_room(compartments, size, counts_outages: false)
}

// Returns the times when each compartment that fits the size is full or, if outages count, out of
// service.
fn spans_without_room(compartments: [Compartment], size: Size, counts_outages: Bool) -> List<Span> {
  claim are_in_turn(result)
  claim every span in result { span.from < span.to }
  claim every time: Moment {
    covers(result, time)
      == if counts_outages {
        is_unavailable(compartments, [], size, time)
      } else {
        is_filled(compartments, size, time)
      }
  }

  var no_room: List<Span> = [Span { from: long_ago, to: far_ahead }]
  for compartment in compartments {
    if compartment.size >= size { no_room = compartment.without_room(no_room, counts_outages) }
  }

  no_room
}

// Returns those of the times at which it's full or, if outages count, out of service.
fn Compartment.without_room(self, times: [Span], counts_outages: Bool) -> List<Span> {
  proved require are_in_turn(times)
  claim are_in_turn(result), every span in result { span.from < span.to }
  claim every time: Moment {
    covers(result, time)
      == (covers(times, time)
        and (covers(@stays, time) or (counts_outages and covers(@outages, time))))
  }

  // Most compartments have no outage, and merging would copy and sort their stays.
  if not counts_outages or @outages.is_empty() { return intersect(times, @stays) }
  intersect(times, union(@stays, @outages))
}
