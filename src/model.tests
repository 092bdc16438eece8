import random
import ./days { Observation }
import ./samples { observations }

fn fit_counts(counts: [Str]) -> List<Rates> { fit(counts.map(site => Week.of(observations(site)))) }

fn shown(rates: Rates) -> Text { rates.map(rate => rate?.to_fixed(3) else "?").join(" ") }

test "one site that never filled gets its weekday means" {
  expect shown(fit_counts(["1 2 3 4 5 6 0 3 2 4 4 5 9 0"])[0])
    == "2.000 2.000 3.500 4.000 5.000 7.500 0.000"
}

test "sites that never filled share the weekday pattern of their totals" {
  rates = fit_counts(["6 4", "24 6"])
  expect shown(rates[0]) == "7.500 2.500 ? ? ? ? ?"
  expect shown(rates[1]) == "22.500 7.500 ? ? ? ? ?"
}

// With counts of 0 and at least 1, the likelihood is e^-r (1 - e^-r), which peaks at ln 2.
test "a full day counts as at least its deposits" {
  expect shown(fit_counts(["0 0 0 0 0 0 0 1+"])[0]).starts_with("0.693 ")
}

test "a site that fills every Monday borrows the Monday effect" {
  expect shown(fit_counts(["5+ 20", "30 10"])[0]).starts_with("60.000 20.000 ")
}

test "the fit settles when the counts are far apart" {
  rates = fit_counts(["1000000 1", "1 1000000+ 1", "0+ 1 900000"])
  expect rates.all(site => site[..3].all(rate => rate is some(value) and value.is_finite()))
}

// The rest of these tests work from the definition, and share nothing with the fit.
fn probability(rate: F64, count: Int) -> F64 {
  var product = (-rate).exp()
  for factor in 1..=count { product *= rate / F64(factor) }
  product
}

fn log_likelihood(day: Observation, rate: F64) -> F64 {
  if not day.is_full { return probability(rate, day.deposits).ln() }
  var tail = 0.0
  if rate > F64(day.deposits) {
    tail = 1.0
    for count in 0..day.deposits { tail -= probability(rate, count) }
  } else {
    for extra in 0..60 { tail += probability(rate, day.deposits + extra) }
  }

  tail.ln()
}

type Count = Int where 0 <= it <= 12

test "no change to a level or an effect makes the days more likely" (
  drawn: [List<(Count, Bool)>; 3],
) {
  sites = drawn.map(site => {
    observations(
      site.map(((count, is_full)) => if is_full { "{count}+" } else { "{count}" }).join(" ")
    )
  })

  rates = fit(sites.map(site => Week.of(site)))
  for factor in [0.999, 1.001] {
    var by_site = [0.0; 3], by_weekday = [0.0; 7]
    for site, observed in sites {
      for day in observed {
        rate = rates[site][day.weekday] else continue
        if rate == 0.0 {
          expect day.deposits == 0
          continue
        }

        gain = log_likelihood(day, rate * factor) - log_likelihood(day, rate)
        by_site[site] += gain
        by_weekday[day.weekday] += gain
      }
    }

    expect by_site.all(gain => gain <= 1e-12) and by_weekday.all(gain => gain <= 1e-12)
  }
}

fn draw(edit rng: random.Rng, rate: F64) -> Size {
  var count = 0, product = rng.float()
  while product > (-rate).exp() {
    count += 1
    product *= rng.float()
  }

  count
}

test "the true rates are recovered from days that were cut off" {
  levels = [5.0, 10.0, 14.0]
  effects = [1.5, 1.2, 1.0, 1.0, 0.9, 0.6, 0.3]
  var rng = random.new(7), sites = List<Week>()
  for level in levels {
    var observed = List<Observation>()
    for day in 0..7000 {
      demand = draw(edit rng, level * effects[day % 7])
      observed.push(Observation {
        weekday: day % 7,
        deposits: min(demand, 12),
        is_full: demand >= 12,
      })
    }

    sites.push(Week.of(observed))
  }

  for site, rates in fit(sites) {
    for weekday, rate in rates {
      expect rate is some(found) and (found / (levels[site] * effects[weekday]) - 1.0).abs() < 0.04
    }
  }
}

test "the fit settles, whatever the counts" (drawn: [List<(u16, Bool)>; 4]) {
  sites = drawn.map(site => {
    words = site.map(((count, is_full)) => if is_full { "{count}+" } else { "{count}" })
    Week.of(observations(words.join(" ")))
  })

  for rates in fit(sites) {
    expect rates.all(rate => rate is none or (rate is some(value) and value.is_finite()))
  }
}
