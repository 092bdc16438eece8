import ./days { all_weekdays }
import ./samples { observations }

const rates: Rates = [2.5, 30.0, none, 0.0, 1.0, 1.0, 1.0]

// The excess is 0.704 for 4 at a rate of 2.5, and 18.001 for 12 at a rate of 30.
test "each full day loses its expected excess" {
  found = estimate(observations("4+ 12+ 7 0+"), all_weekdays, rates, none)
  expect found == Estimate { full_days: 3, seen: 23, lost: 18.71, is_lower_bound: false }
  expect found.demand() == 41.71
}

test "a full day without a rate makes the estimate a lower bound" {
  expect estimate(observations("4+ 12 7+"), all_weekdays, rates, none)
    == Estimate { full_days: 2, seen: 23, lost: 0.70, is_lower_bound: true }
}

test "a size that was full on every day gets only its deposits, as a lower bound" {
  expect estimate(observations("4+ 12+"), all_weekdays, rates, none)
    == Estimate { full_days: 2, seen: 16, lost: 0, is_lower_bound: true }
}

test "a size that always filled gets only its deposits, though it had room on other weekdays" {
  expect estimate(observations("4+ 12+ 0"), [0, 1], rates, none)
    == Estimate { full_days: 2, seen: 16, lost: 0, is_lower_bound: true }
  expect estimate(observations("4+ 12+ 0"), [0, 1, 2], rates, none)
    == Estimate { full_days: 2, seen: 16, lost: 18.71, is_lower_bound: false }
}

test "a day's demand is cut to the limit, and one within it stays as it is" {
  expect cut_loss(2.6, 4, 6) == 2.0
  expect cut_loss(1.3, 4, 6) == 1.3
  expect cut_loss(2.0, 4, 6) == 2.0
  expect cut_loss(2.6, 6, 6) == 0.0
  expect cut_loss(2.6, 4, none) == 2.6
}

test "each day is cut by itself, and only the sum is rounded" {
  // The Mondays lose 0.704 each, and Tuesday's 18.001 is cut to 2.
  expect estimate(observations("4+ 12+ 0 0 0 0 0 4+"), all_weekdays, rates, 14).lost == 3.41
}

test "deposits beyond the limit still count, and take nothing off another day's loss" {
  expect estimate(observations("4+ 12+ 7"), all_weekdays, rates, 5)
    == Estimate { full_days: 2, seen: 23, lost: 0.70, is_lower_bound: false }
}

test "a full day without a rate loses nothing under a limit, and is still a lower bound" {
  expect estimate(observations("4+ 12 7+"), all_weekdays, rates, each(5, 7, 20))
    == Estimate { full_days: 2, seen: 23, lost: 0.70, is_lower_bound: true }
}

test "a total is a lower bound if any part of it is" {
  small = Estimate { full_days: 1, seen: 5, lost: 1.25, is_lower_bound: false }
  large = Estimate { full_days: 3, seen: 2, lost: 0.5, is_lower_bound: true }
  expect total([small, large]) == Total { seen: 7, lost: 1.75, is_lower_bound: true }
}

// A day that was full before any parcel came loses its whole rate.
test "a loss of just five times the busiest day counts, and one above it doesn't" {
  days = observations("0+ 2 1")
  kept = Estimate { full_days: 1, seen: 3, lost: 10, is_lower_bound: false }
  expect estimate(days, all_weekdays, List.filled(7, each(9.99999999, 10.0, 10.00000001)), none)
    == kept
  expect estimate(days, all_weekdays, List.filled(7, each(10.00001, 1e300)), each(none, 3))
    == Estimate { ..kept, lost: 0, is_lower_bound: true }
}

test "the busiest day may be a full one, and the days within five times it still count" {
  expect estimate(observations("4+ 4+ 1"), all_weekdays, rates, none)
    == Estimate { full_days: 2, seen: 9, lost: 0.70, is_lower_bound: true }
  expect estimate(
    observations("4+ 5+ 1"),
    all_weekdays,
    [2.5, 29.0, none, none, none, none, none],
    none,
  ) == Estimate { full_days: 2, seen: 10, lost: 24.70, is_lower_bound: false }
}
