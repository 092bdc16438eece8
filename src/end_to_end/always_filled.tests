// Tests when a size or a site is marked as always filled, and what follows from that.
import server/scenarios { CommandResult, run_command }
import ./support/columns { Column, library, station, two_small, write_columns }
import ./support/printed { csv_rows, lower_bound_note }
import ./support/tool { DayNumber, date_of, run_outages, with_tool }
import ./support/two_sites { Routine, follow, run_rows, size_letters }

test "a site that fills on every delivery day ranks first" with scenarios {
  with_tool(() => {
    write_columns([station, library])
    expect run_command("doors log") == CommandResult {
      stdout: """
        2026-03-02 to 2026-03-14 (UTC)

        Sites ranked for extra columns of doors
        Rank  Site     Days  Seen     Lost  Lost a week  Worst size
           1  Station    13    24  >= 0.00      >= 0.00  all (always filled)
           2  Library    13    18     1.75         0.94  M

        Demand by size
        Site     Size  Full days  Seen     Lost    Demand
        Station  M         12/13    24  >= 0.00  >= 24.00
        Library  M          2/13    18     1.75     19.75

        {lower_bound_note}

        """,
    }

    expect run_command("doors log --csv") == CommandResult {
      stdout: """
        rank,site,size,days,full_days,seen,lost,demand,kind
        1,Station,M,13,12,24,0.00,24.00,lower_bound
        2,Library,M,13,2,18,1.75,19.75,estimate

        """,
    }
  })
}

test "each site has its own delivery weekdays" with scenarios {
  with_tool(() => {
    write_columns([
      Column { ..station, deposits: "2 2 2 2 2 0 0 2 2 2 2 2" },
      Column { ..library, deposits: "3 1 1 2 1 1 1 1 2 1 1 1 3 1" },
    ])
    expect run_command("doors log") == CommandResult {
      stdout: """
        2026-03-02 to 2026-03-15 (UTC)

        Sites ranked for extra columns of doors
        Rank  Site     Days  Seen     Lost  Lost a week  Worst size
           1  Station    14    20  >= 0.00      >= 0.00  all (always filled)
           2  Library    14    20     1.75         0.88  M

        Demand by size
        Site     Size  Full days  Seen     Lost    Demand
        Station  M         10/14    20  >= 0.00  >= 20.00
        Library  M          2/14    20     1.75     21.75

        {lower_bound_note}

        """,
    }
  })
}

test "one delivery day with room takes the mark away" with scenarios {
  with_tool(() => {
    write_columns([Column { ..station, deposits: "2 2 2 2 2 2 0 2 2 1 2 2 2" }, library])
    expect run_command("doors log") == CommandResult {
      stdout: """
        2026-03-02 to 2026-03-14 (UTC)

        Sites ranked for extra columns of doors
        Rank  Site     Days  Seen   Lost  Lost a week  Worst size
           1  Station    13    23  54.94        29.58  M
           2  Library    13    18   1.76         0.95  M

        Demand by size
        Site     Size  Full days  Seen   Lost  Demand
        Station  M         11/13    23  54.94   77.94
        Library  M          2/13    18   1.76   19.76

        """,
    }
  })
}

test "a holiday doesn't take the mark from a site that always filled" with scenarios {
  with_tool(() => {
    write_columns([
      Column { site: "Kiosk", size: "S", doors: 1, deposits: "1 1 1 1 1 1 0 1 1 0 1 1 1" },
      Column { ..two_small, deposits: "1 2 1 1 2 1 0 2 1 0 2 1 1" },
    ])
    expect run_outages(",,2026-03-11,2026-03-11\n") == CommandResult {
      stdout: """
        2026-03-02 to 2026-03-14 (UTC)

        Sites ranked for extra columns of doors
        Rank  Site     Days  Seen     Lost  Lost a week  Worst size
           1  Kiosk      12    11  >= 0.00      >= 0.00  all (always filled)
           2  Station    12    15     3.50         2.04  S

        Demand by size
        Site     Size  Full days  Seen     Lost    Demand  Outage days
        Kiosk    S         11/12    11  >= 0.00  >= 11.00            0
        Station  S          4/12    15     3.50     18.50            0

        {lower_bound_note}

        """,
    }
  })
}

test "a size that fills on every delivery day is the worst" with scenarios {
  with_tool(() => {
    write_columns([
      Column { ..station, size: "S", deposits: "2 1 1 1 1 1 0 1 1 1 1 2 1" },
      Column { ..station, size: "L", doors: 1, deposits: "1 1 1 1 1 1 0 1 1 1 1 1 1" },
      Column { ..library, deposits: "3 1 3 2 1 1 0 1 3 1 1 1 3" },
    ])
    expect run_command("doors log") == CommandResult {
      stdout: """
        2026-03-02 to 2026-03-14 (UTC)

        Sites ranked for extra columns of doors
        Rank  Site     Days  Seen     Lost  Lost a week  Worst size
           1  Library    13    21     3.50         1.88  M
           2  Station    13    26  >= 1.75      >= 0.94  L

        Demand by size
        Site     Size  Full days  Seen     Lost    Demand
        Library  M          4/13    21     3.50     24.50
        Station  S          2/13    14     1.75     15.75
        Station  L         12/13    12  >= 0.00  >= 12.00

        {lower_bound_note}

        """,
    }
  })
}

// Station's large door is free only on Sundays, when Library gets parcels and Station doesn't.
test "a size that smaller parcels always filled gets only a lower bound" with scenarios {
  with_tool(() => {
    small_doors = each(1, 2)
    daily = Column { ..station, doors: 1, deposits: "1 1 1 1 1 1 0 1 1 1 1 1 1" }
    write_columns([
      Column { ..daily, size: "S", doors: small_doors },
      Column { ..daily, size: "L", parcel_size: "S" },
      Column { ..library, size: "L", deposits: "3 1 1 2 1 1 1 1 2 1 1 1 3 1" },
    ])
    expect run_command("doors log --csv").stdout
      .contains(",Station,L,14,12,0,0.00,0.00,lower_bound\n")
    expect run_command("doors log").stdout.contains("Station    14    24  >= 0.00      >= 0.00  ")
  })
}

test "sites that always filled go by their deposits, whatever their weekdays" with scenarios {
  with_tool(() => {
    write_columns([
      station,
      library,
      Column { site: "Kiosk", size: "M", doors: 1, deposits: "1 1 1 1 1 1 1 1 1 1 1 1 1" },
      Column { site: "Annex", size: "M", doors: 1, deposits: "" },
    ])
    expect run_command("doors log") == CommandResult {
      stdout: """
        2026-03-02 to 2026-03-14 (UTC)

        Sites ranked for extra columns of doors
        Rank  Site     Days  Seen     Lost  Lost a week  Worst size
           1  Station    13    24  >= 0.00      >= 0.00  all (always filled)
           2  Kiosk      13    13  >= 0.00      >= 0.00  all (always filled)
           3  Library    13    18     1.75         0.94  M
           4  Annex       0     0  >= 0.00      >= 0.00  no events

        Demand by size
        Site     Size  Full days  Seen     Lost    Demand
        Station  M         12/13    24  >= 0.00  >= 24.00
        Kiosk    M         13/13    13  >= 0.00  >= 13.00
        Library  M          2/13    18     1.75     19.75
        Annex    M           0/0     0  >= 0.00   >= 0.00

        {lower_bound_note}

        """,
    }
  })
}

test "a site is marked, bounded and first exactly when it filled on all its delivery days" (
  a: Routine,
  b: Routine,
  ends: [DayNumber; 2],
) with scenarios {
  (first, last) = (min(ends[0], ends[1]), max(ends[0], ends[1]))
  world = follow(a, b, last)
  if world.rows.is_empty() { return }
  with_tool(() => {
    period = "--from {date_of(first)} --to {date_of(last)}"
    _ = run_rows(world.rows, 0)
    ranking = run_command("doors log {period}").stdout.lines()[4..6].map(line => copy line)
    rows = csv_rows(run_command("doors log {period} --csv"))
    var is_past_marked = false
    for index, line in ranking {
      sizes = rows.filter(row => row.rank == index + 1)
      site = sizes[0].site
      expect line.words().get(1) == site
      filled = sizes.filter(row => {
        world.always_filled(site, size_letters.find(row.size) else panic("that's a size"), first)
      })

      expect filled.all(row => row.is_lower_bound)
      if filled.size == sizes.size {
        expect line.ends_with("  all (always filled)") and not is_past_marked
        expect line.count(">=") == 2 and sizes.any(row => row.is_lower_bound)
      } else {
        is_past_marked = true
        expect not line.contains("always filled")
        if sizes.all(row => row.days > 0 and row.is_lower_bound) {
          expect line.ends_with("  all (too full to estimate)")
        } else if filled.first() is some(smallest) {
          expect line.ends_with("  {smallest.size}")
        }
      }
    }
  })
}
