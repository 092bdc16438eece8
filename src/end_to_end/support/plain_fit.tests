// Works out one size's losses slowly, from the words of README.md and NOTES.md. Where the command
// takes Newton's steps, this fills in each full day's expected demand and rescales, over and over.
import ./network { Record }

// `peak` is the largest demand on any day, before it's cut.
pub data Loss { parcels: F64, is_lower_bound: Bool, peak: F64 }

// `sites` has each site's days.
pub fn losses(sites: [List<Record>], daily_limit: Int?) -> List<Loss> {
  linked = sites.map(days => linked_weekdays(sites, days))
  rates =
    fit(List.filled_by(sites.size, at => sites[at].filter(day => linked[at].has(day.weekday))))
  List.filled_by(sites.size, at => {
    var loss = Loss { parcels: 0.0, is_lower_bound: sites[at].all(day => day.is_full), peak: 0.0 }
    busiest = F64(sites[at].map(day => day.deposits).max() else 0)
    for day in sites[at] {
      seen = F64(day.deposits)
      var demand = seen
      if linked[at].has(day.weekday) {
        demand = expected_demand(day, rates.on(at, day))
      } else if day.is_full and not has_no_demand(sites, sites[at], day.weekday) {
        loss.is_lower_bound = true
      }

      // Neither fit is exact, so this allows for a loss that's just five times.
      if demand - seen > 5.00000005 * busiest {
        demand = seen
        loss.is_lower_bound = true
      }

      loss.peak = max(loss.peak, demand)
      if daily_limit is some(limit) and demand > F64(limit) { demand = F64(limit) }
      if demand > seen { loss.parcels += demand - seen }
    }

    loss
  })
}

fn had_room(days: [Record], weekday: Int) -> Bool {
  days.any(day => day.weekday == weekday and not day.is_full)
}

fn got_parcels(days: [Record], weekday: Int) -> Bool {
  days.any(day => day.weekday == weekday and day.deposits > 0)
}

fn measured_weekdays(days: [Record]) -> Set<Int> {
  weekdays = days.map(day => day.weekday)
  Set.of(weekdays.filter(weekday => had_room(days, weekday) and got_parcels(days, weekday)))
}

// Returns the weekdays that can be compared with those on which the site had room and parcels.
fn linked_weekdays(sites: [List<Record>], days: [Record]) -> Set<Int> {
  var linked = measured_weekdays(days)
  for _ in sites {
    for other in sites {
      if linked.has_any(measured_weekdays(other)) { linked.add_all(measured_weekdays(other)) }
    }
  }

  linked
}

fn has_no_demand(sites: [List<Record>], days: [Record], weekday: Int) -> Bool {
  receivers = sites.filter(other => other.any(day => day.deposits > 0))
  is_quiet_weekday = not receivers.any(other => got_parcels(other, weekday))
    and receivers.any(other => had_room(other, weekday))
  is_quiet_site = days.all(day => day.deposits == 0)
    and days.any(day => not day.is_full and receivers.any(other => got_parcels(other, day.weekday)))
  had_room(days, weekday) or is_quiet_weekday or is_quiet_site
}

data Rates { levels: List<F64>, effects: List<F64> }

fn Rates.on(self, site: Int, day: Record) -> F64 { @levels[site] * @effects[day.weekday] }

fn fit(sites: [List<Record>]) -> Rates {
  var rates = Rates { levels: List.filled(sites.size, 1.0), effects: List.filled(7, 1.0) }
  loop {
    var demand = [0.0; 7], predicted = [0.0; 7], change = 0.0
    for site, days in sites {
      if days.is_empty() { continue }
      filled_in = days.map(day => expected_demand(day, rates.on(site, day)))
      factor = filled_in.sum() / days.sum(day => rates.on(site, day))
      rates.levels[site] *= factor
      change = max(change, (factor - 1.0).abs())
      for at, day in days {
        demand[day.weekday] += filled_in[at]
        predicted[day.weekday] += rates.on(site, day)
      }
    }

    for weekday, edit effect in rates.effects {
      if predicted[weekday] == 0.0 { continue }
      factor = demand[weekday] / predicted[weekday]
      effect *= factor
      change = max(change, (factor - 1.0).abs())
    }

    if change < 1e-11 { return rates }
  }
}

// Averages the counts that the day allows, each weighted by its Poisson probability.
fn expected_demand(day: Record, rate: F64) -> F64 {
  var count = F64(day.deposits), weight = 1.0, total = 0.0, weighted = 0.0
  if not day.is_full { return count }
  while weight > 1e-15 * total {
    total += weight
    weighted += count * weight
    count += 1.0
    weight *= rate / count
  }

  weighted / total
}
