// Tests the order of the sites: those that are too full to estimate, and each site's weekly loss.
import random
import server/scenarios { CommandResult, run_command }
import ./support/columns {
  Column, quiet_library, small_library, station, sunday_station, two_small, write_columns,
}
import ./support/drawn { check_ranking, draw_network, with_report }
import ./support/printed { hundredths, lower_bound_note, unused_warning }
import ./support/tool { append_to_log, date_of, run_outages, with_tool }

type WeekCount = Int where 1 <= it <= 4

test "one Sunday parcel doesn't send a full site below one that hardly fills" with scenarios {
  with_tool(() => {
    write_columns([sunday_station, quiet_library])
    expect run_command("doors log") == CommandResult {
      stdout: """
        2026-03-02 to 2026-03-14 (UTC)

        Sites ranked for extra columns of doors
        Rank  Site     Days  Seen     Lost  Lost a week  Worst size
           1  Station    13    25  >= 0.00      >= 0.00  all (too full to estimate)
           2  Library    13    21     1.23         0.66  M

        Demand by size
        Site     Size  Full days  Seen     Lost    Demand
        Station  M         12/13    25  >= 0.00  >= 25.00
        Library  M          1/13    21     1.23     22.23

        {lower_bound_note}

        """,
    }
  })
}

test "sites that are too full to estimate follow those that always filled" with scenarios {
  with_tool(() => {
    kiosk = Column { site: "Kiosk", size: "M", doors: 1, deposits: "1 1 1 1 1 1 0 1 1 1 1 1 1" }
    write_columns([
      sunday_station,
      quiet_library,
      kiosk,
      Column { site: "Mall", size: "M", doors: 3, deposits: "3 3 3 3 3 3 0 3 3 3 3 3 3 2" },
      Column { ..kiosk, site: "Mall", size: "S" },
      Column { ..kiosk, site: "Annex", deposits: "" },
    ])
    expect run_command("doors log --csv") == CommandResult {
      stdout: """
        rank,site,size,days,full_days,seen,lost,demand,kind
        1,Kiosk,M,14,12,12,0.00,12.00,lower_bound
        2,Mall,S,14,12,12,0.00,12.00,lower_bound
        2,Mall,M,14,12,38,0.00,38.00,lower_bound
        3,Station,M,14,12,25,0.00,25.00,lower_bound
        4,Library,M,14,1,21,1.23,22.23,estimate
        5,Annex,M,0,0,0,0.00,0.00,lower_bound

        """,
    }
  })
}

test "a site with an estimate for one size ranks by its weekly loss" with scenarios {
  with_tool(() => {
    write_columns([
      Column { ..station, size: "S", deposits: "1 1 1 1 1 1 0 1 1 1 1 1 1" },
      Column { ..station, size: "L", doors: 1, deposits: "1 1 1 1 1 1 1 1 1 1 1 1 1 1" },
      quiet_library,
    ])
    expect run_command("doors log") == CommandResult {
      stdout: """
        2026-03-02 to 2026-03-15 (UTC)

        Sites ranked for extra columns of doors
        Rank  Site     Days  Seen     Lost  Lost a week  Worst size
           1  Library    14    21     1.23         0.62  M
           2  Station    14    26  >= 0.00      >= 0.00  L

        Demand by size
        Site     Size  Full days  Seen     Lost    Demand
        Library  M          1/14    21     1.23     22.23
        Station  S          0/14    12     0.00     12.00
        Station  L         14/14    14  >= 0.00  >= 14.00

        {lower_bound_note}

        """,
      stderr: unused_warning("Station", "S2"),
    }
  })
}

test "no site with an estimate ranks above one that has days and only bounds" (seed: u16)
    with scenarios {
  with_report(draw_network(seed), seed, (_, rows) => {
    estimated = rows.filter(row => not row.is_lower_bound).map(row => row.site)
    first = rows.find_where(row => estimated.has(row.site)) else return
    expect rows[first..].all(row => estimated.has(row.site) or row.days == 0)
  })
}

test "a site that opened late ranks by its own days" with scenarios {
  with_tool(() => {
    write_columns([
      Column { ..station, site: "Old", deposits: "2 1 1 2 1 1 1 2 1 1 1 2 1 1 1 1 2 1 1 1 2" },
      Column { ..station, site: "New", deposits: "0 0 0 0 0 0 0 0 0 0 0 0 0 0 2 1 2 1 1 2 1" },
    ])
    expect run_command("doors log") == CommandResult {
      stdout: """
        2026-03-02 to 2026-03-22 (UTC)

        Sites ranked for extra columns of doors
        Rank  Site  Days  Seen  Lost  Lost a week  Worst size
           1  New      7    10  3.86         3.86  M
           2  Old     21    27  5.14         1.71  M

        Demand by size
        Site  Size  Full days  Seen  Lost  Demand
        New   M           3/7    10  3.86   13.86
        Old   M          6/21    27  5.14   32.14

        """,
    }
  })
}

test "a site that has shut for good ranks by the days that it was open" with scenarios {
  with_tool(() => {
    write_columns([
      Column { ..two_small, site: "Mall", deposits: "2 1 2 1 2 1 1" },
      Column { ..two_small, deposits: "1 2 1 1 2 1 1 2 1 1 2 1 1 1" },
      Column { ..small_library, deposits: "1 1 1 1 1 1 1 1 1 1 1 1 1 1" },
    ])
    outcome = run_outages("Mall,,2026-03-09,\n")
    expect outcome.exit_code == 0 and outcome.stderr == unused_warning("Library", "S2")
    expect outcome.stdout == """
      2026-03-02 to 2026-03-15 (UTC)

      Sites ranked for extra columns of doors
      Rank  Site     Days  Seen  Lost  Lost a week  Worst size
         1  Mall        7    10  3.30         3.30  S
         2  Station    14    18  3.01         1.50  S
         3  Library    14    14  0.00         0.00  none

      Demand by size
      Site     Size  Full days  Seen  Lost  Demand  Outage days
      Mall     S           3/7    10  3.30   13.30            0
      Station  S          4/14    18  3.01   21.01            0
      Library  S          0/14    14  0.00   14.00            0

      """
  })
}

test "listing a site's closed weekends doesn't move it up the ranking" with scenarios {
  with_tool(() => {
    write_columns([
      Column { site: "Office", size: "M", doors: 4, deposits: "4 3 3 3 3 0 0 3 4 3 3 3" },
      Column { site: "Street", size: "M", doors: 4, deposits: "4 3 2 3 4 0 0 3 4 3 2 2" },
    ])
    weekends = "Office,,2026-03-07,2026-03-08\nOffice,,2026-03-14,2026-03-15\n"
    expect run_outages(weekends, "--to 2026-03-15") == CommandResult {
      stdout: """
        2026-03-02 to 2026-03-15 (UTC)

        Sites ranked for extra columns of doors
        Rank  Site    Days  Seen  Lost  Lost a week  Worst size
           1  Street    14    30  3.95         1.98  M
           2  Office    10    32  3.12         1.56  M

        Demand by size
        Site    Size  Full days  Seen  Lost  Demand  Outage days
        Street  M          3/14    30  3.95   33.95            0
        Office  M          2/10    32  3.12   35.12            0

        """,
    }

    // One open Saturday puts Saturdays back in its week.
    expect run_outages(weekends.replace("03-14", "03-15"), "--to 2026-03-15").stdout
      .contains("2  Office    11    32  3.12         1.70  M\n")
  })
}

test "sites that tie on their loss go by the deposits in their own week" with scenarios {
  with_tool(() => {
    write_columns([
      Column { site: "Office", size: "M", doors: 4, deposits: "2 2 2 2 2" },
      Column { site: "Street", size: "M", doors: 4, deposits: "2 2 2 2 2 1" },
    ])
    expect run_outages("Office,,2026-03-07,2026-03-08", "--to 2026-03-08 --csv").stdout
      .contains("\n1,Street,M,7,0,11,")
  })
}

test "over whole weeks, a site loses the same a week whichever weekdays it's shut" (
  weeks: WeekCount,
  is_shut: [Bool; 7],
  seed: u16,
) with scenarios {
  var rng = random.new(seed), deposits = List<Text>(), outages = ""
  for day in 0..7 * weeks {
    if is_shut[day % 7] { outages.add("Station,,{date_of(day)},{date_of(day)}\n") }
    deposits.push(if is_shut[day % 7] { "0" } else { "{rng.between(1, 3)}" })
  }

  with_tool(() => {
    write_columns([Column { ..station, doors: 3, deposits: deposits.join(" ") }])

    // This pickup opens the site before the period, even if it's shut on Mondays.
    append_to_log("2026-03-01 18:00,Station,M1,pickup,\n")
    outcome = run_outages(outages, "--from {date_of(0)} --to {date_of(7 * weeks - 1)}")
    cells = outcome.stdout.lines()[4].words().filter(word => word != ">=")
    [_rank, _site, _days, _seen, lost, lost_a_week, ..] = cells else panic("it has those columns")
    expect 2 * (hundredths(lost_a_week) * weeks - hundredths(lost)).abs() <= weeks
  })
}

test "every site has the rank and the line that its sizes add up to" (seed: u16) with scenarios {
  check_ranking(draw_network(seed), seed)
}
