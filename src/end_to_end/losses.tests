// Tests the estimated losses, and the rule that leaves out a day that would lose more than five
// times the busiest day's deposits.
import random
import server/scenarios { CommandResult, run_command, write_file }
import ./support/columns { Column, sunday_station, write_columns }
import ./support/drawn { check_losses, draw_network }
import ./support/network
import ./support/plain_fit
import ./support/printed { csv_rows, lower_bound_note, unused_warning }
import ./support/tool { date_of, run_outages, with_tool }

// Busy's rate comes from its Sundays, and Mall's one Sunday parcel scales that up to other days.
const busy = Column { ..sunday_station, site: "Busy" }
const mall = Column { site: "Mall", size: "M", doors: 10, deposits: "9 9 9 9 9 9 1 9 9 9 9 9 9" }
const park = Column { ..mall, site: "Park", deposits: "9 9 9 9 9 9 0 9 9 9 9 9 9" }

// Sites 0 to 5 each open on two weekdays in a row. They get one parcel in the year on the first,
// and 20 each week on the second. Site 6 fills on every day but Monday.
fn write_chain() {
  var doors = "site,compartment,size\n", log = "time,site,compartment,event\n"
  var outages = "site,compartment,from,to\n"
  for site in 0..7 {
    for door in 0..(if site < 6 { 21 } else { 3 }) { doors.add("{site},{door},M\n") }
    for day in 0..364 {
      date = date_of(day)
      var parcels = 0
      if site == 6 {
        parcels = if day % 7 == 0 { 2 } else { 3 }
      } else if day == site {
        parcels = 1
      } else if day % 7 == site + 1 {
        parcels = 20
      } else if day % 7 != site {
        outages.add("{site},,{date},{date}\n")
      }

      for door in 0..parcels {
        log.add("{date} 10:00,{site},{door},deposit\n{date} 18:00,{site},{door},pickup\n")
      }
    }
  }

  write_file("doors", doors)
  write_file("log", log)
  write_file("outages", outages)
}

// A drawn network's weekdays are much alike. Here each one is busy or nearly empty, with a few
// stray days, so that the fit often has to scale up from one parcel.
fn draw_lopsided(edit rng: random.Rng, site: Str) -> (Column, List<network.Record>) {
  doors = [1, 2, 3, 12][rng.below(4)]
  usual = List.filled_by(7, _ => [0, doors - 1, doors, doors][rng.below(4)])
  days = List.filled_by(14, day => {
    deposits = max(if rng.chance(0.15) { 1 } else { usual[day % 7] }, if day == 0 { 1 } else { 0 })
    network.Record { weekday: day % 7, deposits, is_full: deposits == doors }
  })

  (Column { site, size: "M", doors, deposits: days.map(day => "{day.deposits}").join(" ") }, days)
}

test "each loss matches a plain fit, to the last digit" (seed: u16) with scenarios {
  set_time_limit(120s)
  check_losses(draw_network(seed), seed)
}

test "a stray parcel doesn't turn a lower bound into a wild estimate" with scenarios {
  with_tool(() => {
    write_columns([busy, mall, park])
    expect run_command("doors log --to 2026-03-15") == CommandResult {
      stdout: """
        2026-03-02 to 2026-03-15 (UTC)

        Sites ranked for extra columns of doors
        Rank  Site  Days  Seen     Lost  Lost a week  Worst size
           1  Busy    14    25  >= 0.00      >= 0.00  all (too full to estimate)
           2  Mall    14   109     0.00         0.00  none
           3  Park    14   108     0.00         0.00  none

        Demand by size
        Site  Size  Full days  Seen     Lost    Demand
        Busy  M         12/14    25  >= 0.00  >= 25.00
        Mall  M          0/14   109     0.00    109.00
        Park  M          0/14   108     0.00    108.00

        {lower_bound_note}

        """,
      stderr: unused_warning("Mall", "M10") + unused_warning("Park", "M10"),
    }
  })
}

test "a loss below five times the busiest day is an estimate, however large" with scenarios {
  with_tool(() => {
    write_columns([busy, mall])
    expect run_command("doors log --to 2026-03-15 --csv").stdout == """
      rank,site,size,days,full_days,seen,lost,demand,kind
      1,Busy,M,14,12,25,96.33,121.33,estimate
      2,Mall,M,14,0,109,0.00,109.00,estimate

      """
  })
}

test "a wild day is left out before the daily limit, and the others still count" with scenarios {
  with_tool(() => {
    write_columns([
      busy,
      Column { ..mall, deposits: "9 9 9 9 9 3 1 9 9 9 9 9 3" },
      Column { ..park, deposits: "9 9 9 9 9 3 0 9 9 9 9 9 3" },
    ])
    expect run_command("doors log --to 2026-03-15 --daily-limit 5 --csv").stdout == """
      rank,site,size,days,full_days,seen,lost,demand,kind
      1,Busy,M,14,12,25,6.00,31.00,lower_bound
      2,Mall,M,14,0,97,0.00,97.00,estimate
      3,Park,M,14,0,96,0.00,96.00,estimate

      """
  })
}

// Mall's Tuesdays are five times its Mondays, so Busy's one outage day loses just five times too.
test "a loss of just five times the busiest day counts, whatever the fit's error" with scenarios {
  with_tool(() => {
    (parcels, elsewhere) = (each(1..=4), each(1..=3))
    write_columns([
      Column { ..busy, doors: 5, deposits: "{parcels}" },
      Column { ..mall, doors: 16, deposits: "{elsewhere} {5 * elsewhere}" },
    ])
    expect run_outages("Busy,,2026-03-03 06:00,2026-03-03 20:00", "--csv").stdout
      .contains("\n1,Busy,M,2,1,{parcels},{5 * parcels}.00,{6 * parcels}.00,estimate,1\n")
  })
}

test "a chain of lopsided sites leaves the last too full to estimate" with scenarios {
  with_tool(() => {
    write_chain()
    outcome = run_command("doors log --outages outages{each("", " --to 2026-03-29")}")
    expect outcome.exit_code == 0
    ranking = outcome.stdout.lines()[4..11].map(line => copy line)
    expect ranking[0].starts_with("   1  6  ")
    expect ranking[0].ends_with(">= 0.00      >= 0.00  all (too full to estimate)")
    expect ranking[1..].all(line => line.ends_with("   0.00         0.00  none"))
  })
}

test "on lopsided weeks, just the days beyond five times the busiest are left out" (seed: u16)
    with scenarios {
  set_time_limit(120s)
  var rng = random.new(seed)
  sites = ["A", "B", "C"].map(site => draw_lopsided(edit rng, site))
  limit = if rng.chance(0.3) { some(rng.between(1, 15)) } else { none }
  option = limit.map(most => " --daily-limit {most}") else ""
  with_tool(() => {
    write_columns(sites.map(site => site.0))
    rows = csv_rows(run_command("doors log --to 2026-03-15 --csv{option}"))
    for at, loss in plain_fit.losses(sites.map(site => site.1), limit) {
      (column, days) = sites[at]
      row = rows.first_where(row => row.site == column.site) else panic("it has a row")
      busiest = days.map(day => day.deposits).max() else panic("it has days")
      expect row.lost <= 500 * busiest * days.count(day => day.is_full)
      expect (F64(row.lost) - 100.0 * loss.parcels).abs() <= 0.501
      always_filled = days.all(day => {
        day.is_full or days.all(other => other.weekday != day.weekday or other.deposits == 0)
      })

      expect row.is_lower_bound == (loss.is_lower_bound or always_filled)
    }
  })
}
