// What a Poisson count is likely to have been, when all that's known is that it reached some
// number.

// These describe a count N, given that N >= seen.
pub data Tail {
  excess: F64,  // the mean of N - seen
  slope: F64,   // the derivative of ln P(N >= seen) with respect to ln rate
}

// Minus the second derivative, which is how much the observation says about the rate.
pub fn Tail.information(self) -> F64 { @slope * @excess }

// Both branches sum terms that only shrink, so neither overflows or loses a tiny tail to rounding.
pub fn tail(rate: F64, seen: Size) -> Tail {
  require rate.is_finite() and rate >= 0.0
  claim if seen == 0 and rate == 0.0 { result.excess == 0.0 }

  if seen == 0 { return Tail { excess: rate, slope: 0.0 } }
  if rate < F64(seen) { sum_upward(rate, F64(seen)) } else { sum_downward(rate, F64(seen)) }
}

// Sums P(N = seen + extra) / P(N = seen) over every `extra`.
fn sum_upward(rate: F64, seen: F64) -> Tail {
  var term = 1.0, total = 1.0, weighted = 0.0, extra = 0.0
  while term > total * F64.epsilon() {
    extra += 1.0
    term *= rate / (seen + extra)
    total += term
    weighted += extra * term
  }

  Tail { excess: weighted / total, slope: seen / total }
}

// Sums P(N < seen), which is under a half here, and takes the tail as the rest.
fn sum_downward(rate: F64, seen: F64) -> Tail {
  at_seen = (seen * rate.ln() - rate - (seen + 1.0).ln_gamma()).exp()
  var term = at_seen, below = 0.0, count = seen
  while count > 0.0 and term > below * F64.epsilon() {
    term *= count / rate
    below += term
    count -= 1.0
  }

  slope = seen * at_seen / (1.0 - below)
  Tail { excess: rate - seen + slope, slope }
}
