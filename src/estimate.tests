import ./samples { observations }

const rates: Rates = [2.5, 30.0, none, 0.0, 1.0, 1.0, 1.0]

// The excess is 0.704 for 4 at a rate of 2.5, and 18.001 for 12 at a rate of 30.
test "each full day loses its expected excess" {
  found = estimate(observations("4+ 12+ 7 0+"), rates)
  expect found == Estimate { full_days: 3, seen: 23, lost: 18.71, is_lower_bound: false }
  expect found.demand() == 41.71
}

test "a full day without a rate makes the estimate a lower bound" {
  expect estimate(observations("4+ 12 7+"), rates)
    == Estimate { full_days: 2, seen: 23, lost: 0.70, is_lower_bound: true }
}

test "a size that always filled gets only its deposits, as a lower bound" {
  expect estimate(observations("4+ 12+"), rates)
    == Estimate { full_days: 2, seen: 16, lost: 0, is_lower_bound: true }
}

test "a total is a lower bound if any part of it is" {
  small = Estimate { full_days: 1, seen: 5, lost: 1.25, is_lower_bound: false }
  large = Estimate { full_days: 3, seen: 2, lost: 0.5, is_lower_bound: true }
  expect total([small, large])
    == Estimate { full_days: 1, seen: 7, lost: 1.75, is_lower_bound: true }
}
