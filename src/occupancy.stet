// Finds when a site had no room for a parcel of a given size.
import ./spans { Span, are_in_turn, covers, far_ahead, intersect, long_ago }

// A size is its position in the list of sizes, so 0 is the smallest.
pub type Compartment {
  pub readonly name: Text,
  pub readonly size: Size,
  pub readonly stays: List<Span>,
}
  // A compartment never holds two parcels.
  claim are_in_turn(@stays)

pub fn Compartment.new(take name: Text, size: Size, take stays: List<Span>) -> Compartment {
  proved require are_in_turn(stays)

  Compartment { name, size, stays }
}

// Says that it has no event in the whole log, since each event begins or ends a stay.
pub fn Compartment.is_unused(self) -> Bool { @stays.is_empty() }

// A parcel fits any compartment of its own size or larger, so all of those have to be full.
pub spec fn is_unavailable(compartments: [Compartment], size: Size, time: Moment) -> Bool {
  long_ago <= time < far_ahead and every compartment in compartments {
    compartment.size < size or covers(compartment.stays, time)
  }
}

pub fn unavailable_spans(compartments: [Compartment], size: Size) -> List<Span> {
  claim are_in_turn(result)
  claim every span in result { span.from < span.to }
  claim every time: Moment {
    covers(result, time) == is_unavailable(compartments, size, time)
  }

  var full: List<Span> = [Span { from: long_ago, to: far_ahead }]
  for compartment in compartments {
    if compartment.size >= size { full = intersect(full, compartment.stays) }
  }

  full
}
