import ./samples { span }

test "a size is available while a larger compartment is free" {
  site = [Compartment("S1", 0, [span(1, 9)]), Compartment("M1", 1, [span(3, 5), span(7, 12)])]
  expect unavailable_spans(site, [], 0) == [span(3, 5), span(7, 9)]
}

test "a free smaller compartment is no help" {
  site = [Compartment("S1", 0, []), Compartment("M1", 1, [span(3, 5)])]
  expect unavailable_spans(site, [], 0).is_empty()
  expect unavailable_spans(site, [], 1) == [span(3, 5)]
}

test "one parcel that leaves as another arrives doesn't fill two compartments" {
  site = [Compartment("S1", 0, [span(1, 3)]), Compartment("S2", 0, [span(3, 5)])]
  expect unavailable_spans(site, [], 0).is_empty()
}

test "a compartment that's out of service has no room, with or without a parcel" {
  site = [Compartment("S1", 0, [span(1, 9)]), Compartment("M1", 1, [span(3, 5)], [span(4, 12)])]
  expect unavailable_spans(site, [], 0) == [span(3, 9)]
  expect unavailable_spans(site, [span(20, 21)], 1) == [span(3, 12), span(20, 21)]
}

test "a site's closures come from any mix of its own outages and its compartments'" {
  site = [Compartment("S1", 0, [], [span(1, 5)]), Compartment("M1", 1, [span(0, 3)], [span(3, 9)])]
  expect find_closures(site, []) == [span(3, 5)]
  expect find_closures(site, [span(5, 7)]) == [span(3, 7)]
}
