// Fits one size's daily demand by maximum likelihood. A day's demand is Poisson, with
//
//     ln rate = the site's level + the weekday's effect
//
// An open day contributes P(N = deposits), and a full day P(N >= deposits). The log likelihood is
// concave, so Newton's method with a line search finds its one maximum.
import ./days { Weekday, all_weekdays }
import ./evidence { Cell, Week, Weekdays }
import ./poisson

const tolerance = 1e-9   // The fit stops when no parameter moves by more than this.
const max_rounds = 1000  // It usually takes a few dozen.

// A site's mean daily demand on each weekday, or none where the data puts no ceiling on it.
pub type Rates = List<F64?> where it.size == 7

// A cell that takes part in the fit.
data Term { weekday: Weekday, cell: Cell }

// A point in the search, or a direction from one.
data Parameters { levels: List<F64>, effects: [F64; 7] }

fn Parameters.rate(self, site: Int, weekday: Weekday) -> F64 {
  (@levels[site] + @effects[weekday]).exp()
}

fn Parameters.moved(self, direction: Parameters, scale: F64) -> Parameters {
  var moved = copy self
  for site, change in direction.levels { moved.levels[site] += scale * change }
  for weekday, change in direction.effects { moved.effects[weekday] += scale * change }
  moved
}

fn Parameters.largest(self) -> F64 {
  var largest = 0.0
  for value in @levels { largest = max(largest, value.abs()) }
  for value in @effects { largest = max(largest, value.abs()) }
  largest
}

pub fn fit(sites: [Week]) -> List<Rates> {
  claim result.size == sites.size

  // A site that has no anchor gets no rate, except 0 on a weekday without deposits.
  claim every i, site in sites {
    every weekday: Weekday {
      if not site.cells.any(cell => cell.is_anchor()) and result[i][weekday] is some(rate) {
        rate == 0.0 and not site.cells[weekday].has_deposits()
      }
    }
  }

  weekdays = Weekdays.of(sites)
  terms = sites.map(site => {
    all_weekdays
      .filter(weekday => weekdays.basis(site, weekday) is :fitted)
      .map(weekday => Term { weekday, cell: site.cells[weekday] })
  })

  best = maximize(terms, weekdays)
  List.filled_by(sites.size, site => {
    all_weekdays.map(weekday => match weekdays.basis(sites[site], weekday) {
      :fitted => some(best.rate(site, weekday))
      :zero => some(0.0)
      :unknown => none
    })
  })
}

fn maximize(sites: [List<Term>], weekdays: Weekdays) -> Parameters {
  var point = Parameters { levels: sites.map(terms => first_level(terms)), effects: [0.0; 7] }
  for _ in 0..max_rounds {
    direction = newton_direction(sites, weekdays, point)
    length = direction.largest()

    // A long step could overflow a rate, and one that passes the top could lose ground.
    var scale = 1.0 / max(length, 1.0)
    while scale * length > tolerance
        and slope_along(sites, point.moved(direction, scale), direction) < 0.0 {
      scale /= 2.0
    }

    point = point.moved(direction, scale)
    if scale * length <= tolerance { return point }
  }

  panic("the likelihood has a maximum, since every fitted rate is tied to an anchor")
}

fn first_level(terms: [Term]) -> F64 {
  if terms.is_empty() { return 0.0 }
  deposits = terms.sum(term => term.cell.deposits())
  (F64(deposits) / F64(terms.sum(term => term.cell.day_count()))).ln()
}

// The first derivative of a cell's log likelihood with respect to ln rate, and minus the second.
data Derivatives { slope: F64, information: F64 }

fn derivatives(cell: Cell, rate: F64) -> Derivatives {
  expected = F64(cell.open_days) * rate
  var sum = Derivatives { slope: F64(cell.open_deposits) - expected, information: expected }
  for deposits, count in cell.full_days {
    tail = poisson.tail(rate, deposits)
    sum.slope += F64(count) * tail.slope
    sum.information += F64(count) * tail.information()
  }

  sum
}

fn slope_along(sites: [List<Term>], point: Parameters, direction: Parameters) -> F64 {
  var total = 0.0
  for site, terms in sites {
    for term in terms {
      change = direction.levels[site] + direction.effects[term.weekday]
      total += change * derivatives(term.cell, point.rate(site, term.weekday)).slope
    }
  }

  total
}

// A site's level only meets the seven effects, so it can be eliminated from Newton's equations.
// That leaves seven equations, however many sites there are.
fn newton_direction(sites: [List<Term>], weekdays: Weekdays, point: Parameters) -> Parameters {
  var matrix = [[0.0; 7]; 7], right = [0.0; 7]
  var levels = List.filled(sites.size, 0.0), shares = List.filled(sites.size, [0.0; 7])
  for site, terms in sites {
    if terms.is_empty() { continue }
    var slopes = [0.0; 7], weights = [0.0; 7]
    for term in terms {
      found = derivatives(term.cell, point.rate(site, term.weekday))
      slopes[term.weekday] = found.slope
      weights[term.weekday] = found.information
    }

    levels[site] = slopes.sum() / weights.sum()
    for row in 0..7 {
      shares[site][row] = weights[row] / weights.sum()
      right[row] += slopes[row] - weights[row] * levels[site]
      matrix[row][row] += weights[row]
      for column in 0..7 { matrix[row][column] -= shares[site][row] * weights[column] }
    }
  }

  // A reference weekday's effect stays at 0.
  for weekday in all_weekdays.filter(weekday => weekdays.is_reference(weekday)) {
    matrix[weekday] = [0.0; 7]
    matrix[weekday][weekday] = 1.0
    right[weekday] = 0.0
  }

  effects = solve(matrix, right)
  for site, edit level in levels {
    for weekday in 0..7 { level -= shares[site][weekday] * effects[weekday] }
  }

  Parameters { levels, effects }
}

// This is Gauss-Jordan elimination. The matrix is diagonally dominant, so it needs no pivoting.
fn solve(take matrix: [[F64; 7]; 7], take right: [F64; 7]) -> [F64; 7] {
  for pivot in 0..7 {
    for row in 0..7 {
      if row == pivot { continue }
      factor = matrix[row][pivot] / matrix[pivot][pivot]
      for column in 0..7 { matrix[row][column] -= factor * matrix[pivot][column] }
      right[row] -= factor * right[pivot]
    }
  }

  for row in 0..7 { right[row] /= matrix[row][row] }
  right
}
