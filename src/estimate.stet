// Turns one size's days and fitted rates into the parcels that a site lost.
import ./days { Observation, Weekday, always_filled }
import ./model { Rates }
import ./poisson

// The log can't settle a day's loss of more than this many times the busiest day's deposits.
const max_loss_factor = 5.0

// The fit is only good to about nine digits, so a loss of just five times may come out above it.
const fit_allowance = 1.00000001

pub type Hundredths = Decimal(2)

// A number of parcels that's an average, and so needn't be whole.
pub type Parcels = Hundredths where it >= 0

pub fn whole(count: Size) -> Parcels { Hundredths.units(100 * count) }

// The most parcels of one size that a van can bring to a site in a day.
pub type DailyLimit = Size where it >= 1

pub data Estimate {
  full_days: Size,
  seen: Size,
  lost: Parcels,
  is_lower_bound: Bool,  // Some full days have no estimate, and `lost` leaves them out.
}

pub fn Estimate.demand(self) -> Parcels {
  claim result.units == 100 * @seen + @lost.units
  claim result.units >= 100 * @seen

  whole(@seen) + @lost
}

// Says that the rates give no estimate of any day, except that one without deposits had no demand.
pub spec fn say_nothing_of(rates: Rates, days: [Observation]) -> Bool {
  every day in days {
    if rates[day.weekday] is some(rate) { rate == 0.0 and day.deposits == 0 }
  }
}

// Returns the most deposits on any one day.
fn busiest(days: [Observation]) -> Size {
  claim every day in days { day.deposits <= result }
  claim result == 0 or any day in days { day.deposits == result }

  days.map(day => day.deposits).max() else 0
}

// Says that a full day has no rate, or would lose more than five times `peak`, by more than the
// fit's own error.
spec fn has_no_estimate(day: Observation, rates: Rates, peak: Size) -> Bool {
  rate = rates[day.weekday] else return true
  is_valid = rate.is_finite() and rate >= 0.0  // `tail` panics on any other rate.
  is_valid and poisson.tail(rate, day.deposits).excess > 5.0 * F64(peak) * 1.00000001
}

pub spec fn leaves_out_a_day(days: [Observation], rates: Rates) -> Bool {
  any day in days { day.is_full and has_no_estimate(day, rates, busiest(days)) }
}

// `deliveries` has the site's delivery weekdays.
pub fn estimate(
  days: [Observation],
  deliveries: [Weekday],
  rates: Rates,
  limit: DailyLimit?,
) -> Estimate {
  claim result.seen == days.sum(day => day.deposits)
  claim result.full_days == days.count(day => day.is_full)
  claim result.is_lower_bound
    == (days.is_empty()
      or (days.any(day => day.is_full) and always_filled(days, deliveries))
      or leaves_out_a_day(days, rates))
  claim if days.any(day => day.is_full) and always_filled(days, deliveries) { result.lost == 0 }
  claim if days.all(day => day.is_full) { result.is_lower_bound and result.lost == 0 }
  claim if days.size > 0 and not days.any(day => day.is_full) {
    result.lost == 0 and not result.is_lower_bound
  }

  claim if say_nothing_of(rates, days) {
    result.lost == 0
      and if days.any(day => day.is_full and day.deposits > 0) { result.is_lower_bound }
  }

  // However the fit came out, no day adds more than five times the busiest day's deposits.
  tested claim result.lost.units <= 500 * busiest(days) * result.full_days

  seen = days.sum(day => day.deposits)
  full_days = days.count(day => day.is_full)
  if full_days == 0 {
    return Estimate { full_days, seen, lost: 0, is_lower_bound: days.is_empty() }
  }

  // The fit takes room on a weekday without deliveries for a sign that nobody wants this size, so
  // it could pass off a loss of 0 as an estimate.
  if always_filled(days, deliveries) {
    return Estimate { full_days, seen, lost: 0, is_lower_bound: true }
  }

  peak = busiest(days)
  var excess = 0.0, is_lower_bound = false
  for at, day in days {
    invariant if say_nothing_of(rates, days) { excess == 0.0 }
    invariant is_lower_bound
      == days[..at].any(done => done.is_full and has_no_estimate(done, rates, peak))

    if not day.is_full { continue }
    if full_day_loss(day, rates, peak) is some(loss) {
      excess += cut_loss(loss, day.deposits, limit)
    } else {
      is_lower_bound = true
    }
  }

  Estimate { full_days, seen, lost: rounded(excess), is_lower_bound }
}

// Returns none if the day has no estimate. `peak` is the size's deposits on its busiest day.
fn full_day_loss(day: Observation, rates: Rates, peak: Size) -> F64? {
  claim (result is none) == has_no_estimate(day, rates, peak)
  claim if result is some(loss) { not (loss > 5.0 * F64(peak)) }

  loss = poisson.tail(try rates[day.weekday], day.deposits).excess
  most = max_loss_factor * F64(peak)
  if loss > most * fit_allowance { none } else { min(loss, most) }
}

// Cuts one day's loss so that its demand is within the limit. Deposits beyond the limit did come,
// so they still count, and the day loses nothing.
fn cut_loss(loss: F64, deposits: Size, limit: DailyLimit?) -> F64 {
  claim if limit is none { identical(result, loss) }
  claim if limit is some(most) and loss >= 0.0 {
    if deposits >= most {
      result == 0.0
    } else if loss > F64(most - deposits) {
      result == F64(most - deposits)
    } else {
      result == loss
    }
  }

  // A limit never raises a day's loss, nor takes its demand below its deposits.
  claim if loss >= 0.0 { 0.0 <= result <= loss }

  most = limit else return loss
  min(loss, F64(max(most - deposits, 0)))
}

fn rounded(excess: F64) -> Parcels {
  claim if excess == 0.0 { result == 0 }

  if excess == 0.0 { return 0 }  // A proof can't see what `from_float` returns.
  Hundredths.from_float(excess, :half_even) else panic("the excess is finite")
}

// The sum of a site's sizes.
pub data Total { seen: Size, lost: Parcels, is_lower_bound: Bool }

pub fn total(sizes: [Estimate]) -> Total {
  claim result.seen == sizes.sum(size => size.seen)
  claim result.lost == sizes.sum(size => size.lost)
  claim result.is_lower_bound == sizes.any(size => size.is_lower_bound)

  Total {
    seen: sizes.sum(size => size.seen),
    lost: sizes.sum(size => size.lost),
    is_lower_bound: sizes.any(size => size.is_lower_bound),
  }
}
