fn is_close(a: F64, b: F64) -> Bool { (a - b).abs() <= 1e-9 * b.abs() }

// These were summed from the definition with 60 digits.
test "the excess matches exact sums" {
  expect is_close(tail(1.0, 1).excess, 0.581976706869)
  expect is_close(tail(2.5, 4).excess, 0.70443453044)
  expect is_close(tail(10.0, 10).excess, 2.30800394453)
  expect is_close(tail(9.999, 10).excess, 2.30753666693)
  expect is_close(tail(30.0, 12).excess, 18.0012459271)
  expect is_close(tail(0.001, 50).excess, 1.96082128243e-05)
  expect is_close(tail(900.0, 1000).excess, 7.78193971882)
  expect is_close(tail(1100.0, 1000).excess, 100.116030228)
}

test "at least nothing says nothing, and a rate of zero has no excess" {
  expect tail(3.5, 0) == Tail { excess: 3.5, slope: 0.0 }
  expect tail(0.0, 4).excess == 0.0
}

test "the mean given the tail is the rate plus the slope" (hundredths: u32, seen: u16) {
  rate = (F64(hundredths) + 1.0) / 100.0
  found = tail(rate, seen)
  expect found.excess > 0.0 and found.slope >= 0.0
  expect is_close(F64(seen) + found.excess, rate + found.slope)
}
