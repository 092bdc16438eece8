// Sums up a site's days by weekday, and decides which rates the data can pin down.
//
// A full day only pushes a rate up, and an empty one only pushes it down. Fitting a rate that's
// pushed just one way would run off to infinity or zero, so those are found here, before the fit.
import ./days { Observation, Weekday, all_weekdays }

// One weekday of one size at one site. An open day is one on which the size never filled.
pub data Cell {
  open_days: Size = 0,
  open_deposits: Size = 0,
  full_days: Map<Size, Int> = Map(),  // how many full days had each number of deposits
}

pub fn Cell.day_count(self) -> Int { @open_days + @full_days.values().sum() }

pub fn Cell.deposits(self) -> Int {
  @open_deposits + @full_days.map((deposits, count) => deposits * count).sum()
}

pub fn Cell.has_deposits(self) -> Bool {
  @open_deposits > 0 or @full_days.any((deposits, _) => deposits > 0)
}

// An anchor's own days bound its rate from both sides.
pub fn Cell.is_anchor(self) -> Bool { @open_days > 0 and @has_deposits() }

pub spec fn Cell.sums_up(self, weekday: Int, observations: [Observation]) -> Bool {
  (@open_days > 0) == (any day in observations { day.weekday == weekday and not day.is_full })
    and @has_deposits() == any day in observations { day.weekday == weekday and day.deposits > 0 }
}

pub data Week { cells: List<Cell> } where cells.size == 7

pub fn Week.of(observations: [Observation]) -> Week {
  claim every weekday, cell in result.cells { cell.sums_up(weekday, observations) }

  var cells = List.filled(7, Cell {})
  for at, day in observations {
    invariant every weekday, cell in cells { cell.sums_up(weekday, observations[..at]) }

    edit cell = cells[day.weekday]
    if day.is_full {
      cell.full_days.increment(day.deposits)
    } else {
      cell.open_days += 1
      cell.open_deposits += day.deposits
    }
  }

  Week { cells }
}

fn Week.has_deposits(self) -> Bool { @cells.any(cell => cell.has_deposits()) }

pub type Basis = fitted | zero | unknown

// What the sites together show about each weekday, for one size.
pub type Weekdays {
  // Two weekdays can be compared if a site has anchors on both, or through a chain of such sites.
  // Each such group goes by its earliest weekday.
  group: [Int; 7],
  is_used: [Bool; 7],  // Some site had a deposit on it.
  is_idle: [Bool; 7],  // None did, though a site that gets deposits had room.
}

pub fn Weekdays.of(sites: [Week]) -> Weekdays {
  // Other sites can't put a ceiling on the demand at a site that has no anchor.
  claim every site in sites {
    every weekday: Weekday {
      if not site.cells.any(cell => cell.is_anchor()) {
        result.basis(site, weekday) is :unknown
          or (result.basis(site, weekday) is :zero and not site.cells[weekday].has_deposits())
      }
    }
  }

  var group = [0, 1, 2, 3, 4, 5, 6], is_used = [false; 7], is_idle = [false; 7]
  for site in sites {
    var linked = List<Int>()
    for weekday, cell in site.cells {
      if cell.is_anchor() { linked.push(group[weekday]) }
    }

    earliest = linked.min() else continue
    for edit name in group {
      if linked.has(name) { name = earliest }
    }
  }

  for weekday in 0..7 {
    is_used[weekday] = sites.any(site => site.cells[weekday].has_deposits())
    is_idle[weekday] = not is_used[weekday]
      and sites.any(site => site.cells[weekday].open_days > 0 and site.has_deposits())
  }

  Weekdays { group, is_used, is_idle }
}

// The other effects in a group are measured against this weekday's.
pub fn Weekdays.is_reference(self, weekday: Weekday) -> Bool { @group[weekday] == weekday }

pub fn Weekdays.basis(self, site: Week, weekday: Weekday) -> Basis {
  if site.cells.find_where(cell => cell.is_anchor()) is some(anchor)
      and @group[anchor] == @group[weekday] {
    return :fitted
  }

  // A cell that had room and isn't an anchor got no deposits.
  if site.cells[weekday].open_days > 0 or @is_idle[weekday] or @is_idle_site(site) {
    :zero
  } else {
    :unknown
  }
}

// The site got nothing, even with room on a weekday when others got parcels.
fn Weekdays.is_idle_site(self, site: Week) -> Bool {
  not site.has_deposits()
    and all_weekdays.any(weekday => @is_used[weekday] and site.cells[weekday].open_days > 0)
}
