// Tests what an outage does: it refuses deposits, takes room away, and can close a site's day.
import server/scenarios { CommandResult, run_command, write_file }
import ./support/columns { Column, small_library, two_small, write_columns }
import ./support/drawn { with_report, write_network }
import ./support/network { Clocks, Network }
import ./support/printed { csv_rows, lower_bound_note, refusal, unused_warning }
import ./support/tool { append_to_log, run_outages, with_tool }

// Station's second door takes its one parcel at 10:00 on 3 March.
const into_outage = refusal(
  1,
  `log: line 10: this deposit is into compartment "S2" at "Station", which is out of service`,
)

test "a deposit into a door that's out of service is rejected, in any period" with scenarios {
  with_tool(() => {
    write_columns([two_small])
    ends = each("2026-03-02,2026-03-03", "2026-03-03 10:00,", ",2026-03-03 10:01", ",9999-12-31")
    expect run_outages("Station,S2,{ends}\n", each("", "--from 2026-03-04", "--to 2026-03-02"))
      == into_outage
  })
}

test "a deposit is rejected while its whole site, or every site, is out" with scenarios {
  with_tool(() => {
    expect run_outages(each("Market,,,", ",,2026-03-02 10:00,2026-03-02 11:00")) == refusal(
      1,
      `log: line 3: this deposit is into compartment "1" at "Market", which is out of service`,
    )
    expect run_outages(",,,").stderr.contains("out of service")
  })
}

test "a deposit may come as an outage ends, and a pickup during one" with scenarios {
  with_tool(() => {
    write_columns([two_small])
    expect run_outages("Station,S2,,2026-03-03 10:00\nStation,S2,2026-03-03 10:01,").exit_code == 0
  })
}

test "a deposit at either end of any outage is rejected" (seed: u16) with scenarios {
  var drawn = Network.draw(each(Clocks.all), seed)
  drawn.add_outages(seed)
  row = drawn.forbidden_deposit(seed) else return
  with_tool(() => {
    write_network(drawn, seed)
    append_to_log(row)
    last_line = drawn.files(seed).1.count("\n") + 1
    outcome = run_command("doors log {drawn.options()}")
    expect outcome.exit_code == 1 and outcome.stdout == ""
    expect outcome.stderr.starts_with("locker-demand: log: line {last_line}: ")
    expect outcome.stderr.contains("out of service")
  })
}

test "no outage changes the period, the rows or the deposits seen" (seed: u16) with scenarios {
  var drawn = Network.draw(each(Clocks.all), seed)
  drawn.add_outages(seed)
  with_report(drawn, seed, (lines, rows) => {
    options = Network { ..drawn, outages: none }.options()
    expect run_command("doors log {options}").stdout.lines()[0] == lines[0]
    plain = csv_rows(run_command("doors log {options} --csv"))
    expect rows.map(row => (row.site, row.size, row.seen)).sorted()
      == plain.map(row => (row.site, row.size, row.seen)).sorted()
  })
}

test "a door that's out of service no longer hides a site's losses" with scenarios {
  with_tool(() => {
    write_columns([
      Column { ..two_small, deposits: "1 2 1 0 2 1 0 2 1 1 2 1" },
      Column { ..two_small, size: "L", deposits: "0 1 0 0 1 1 0 1 0 0 1" },
      Column { ..small_library, deposits: "1 1 0 1 1 0 0 1 0 1 1 0 1" },
    ])
    expect run_outages("Station,L2,,\n") == CommandResult {
      stdout: """
        2026-03-02 to 2026-03-14 (UTC)

        Sites ranked for extra columns of doors
        Rank  Site     Days  Seen  Lost  Lost a week  Worst size
           1  Station    13    19  4.90         2.64  S
           2  Library    13     8  0.00         0.00  none

        Demand by size
        Site     Size  Full days  Seen  Lost  Demand  Outage days
        Station  S          4/13    14  2.97   16.97            4
        Station  L          5/13     5  1.93    6.93            5
        Library  S          0/13     8  0.00    8.00            0

        """,
      stderr: unused_warning("Library", "S2"),
    }
  })
}

test "a door that's fitted later, or breaks with a parcel in it, isn't room" with scenarios {
  with_tool(() => {
    write_columns([
      Column { ..two_small, doors: 3, deposits: "1 2 1 2 1 2 1 2 1 3 2 1 2 2" },
      Column { ..small_library, deposits: "1 1 0 1 1 0 1 1 0 1 1 0 1 1" },
    ])
    outages = "Station,S3,,2026-03-11 10:00\nStation,S2,2026-03-12 12:00,2026-03-13\n"
    expect run_outages(outages, "--csv") == CommandResult {
      stdout: """
        rank,site,size,days,full_days,seen,lost,demand,kind,outage_days
        1,Station,S,14,5,23,4.95,27.95,estimate,4
        2,Library,S,14,0,10,0.00,10.00,estimate,0

        """,
      stderr: unused_warning("Library", "S2"),
    }
  })
}

test "a site that's shut for part of a day has a full day" with scenarios {
  with_tool(() => {
    write_columns([two_small])
    outage = "{each("Station", "")},,2026-03-04 06:00,2026-03-04 09:00"
    expect run_outages(outage, "--csv").stdout.contains("\n1,Station,S,4,2,5,")
  })
}

test "a day that parcels filled too, however briefly, isn't an outage day" with scenarios {
  with_tool(() => {
    write_columns([two_small])
    expect run_outages("Station,,2026-03-03 10:01,2026-03-04 00:00", "--csv").stdout
      .ends_with(",Station,S,4,1,5,0.00,5.00,lower_bound,0\n")
    expect run_outages("Station,,2026-03-03 10:01,2026-03-04 00:01", "--csv").stdout
      .ends_with(",Station,S,4,2,5,0.00,5.00,lower_bound,1\n")
  })
}

test "any mix of rows closes a day, and a site that's closed on all reads so" with scenarios {
  with_tool(() => {
    write_columns([
      Column { ..two_small, deposits: "1 1 0 1 1 1 1 1 1 1 1 1 1 1" },
      Column { site: "Mall", size: "S", doors: 1, deposits: "" },
      Column { site: "Annex", size: "S", doors: 1, deposits: "" },
    ])
    append_to_log("2026-03-02 18:00,Mall,S1,pickup,\n")
    outages = """
      Station,S2,2026-03-04,2026-03-04
      Station,S1,2026-03-04 12:00,2026-03-05 00:00
      Station,S1,2026-03-04,2026-03-04 12:00
      Station,,2026-03-10 06:00,2026-03-10 09:00
      Mall,,,
      """
    expect run_outages(outages + each("", "\nAnnex,,,")).stdout == """
      2026-03-02 to 2026-03-15 (UTC)

      Sites ranked for extra columns of doors
      Rank  Site     Days  Seen     Lost  Lost a week  Worst size
         1  Station    13    13     0.89         0.48  S
         2  Annex       0     0  >= 0.00      >= 0.00  no events
         3  Mall        0     0  >= 0.00      >= 0.00  closed

      Demand by size
      Site     Size  Full days  Seen     Lost   Demand  Outage days
      Station  S          1/13    13     0.89    13.89            1
      Annex    S           0/0     0  >= 0.00  >= 0.00            0
      Mall     S           0/0     0  >= 0.00  >= 0.00            0

      {lower_bound_note}

      """

    // Mall's first event is after this period, so it would have had no days anyway.
    expect not run_outages(outages, "--from 2026-03-01 --to 2026-03-01").stdout.contains("closed")
  })
}

test "the calendar's last day can be closed" with scenarios {
  with_tool(() => {
    write_file("log", "time,site,compartment,event\n9999-12-31 10:00,Market,1,pickup")
    expect run_outages(each(",,,", "Market,1,9999-12-31,9999-12-31")).stdout
      .contains("Market      0     0  >= 0.00      >= 0.00  closed\n")
  })
}

test "a holiday that ends in its last minute closes the day" with scenarios {
  with_tool(() => {
    steady = Column { site: "Mall", size: "S", doors: 4, deposits: "3 3 3 3 3 3 3 3 3 0 3 3 3 3" }
    write_columns([steady, Column { ..steady, site: "Park" }, Column { ..steady, site: "Station" }])
    outages = """
      Mall,,2026-03-11 00:00:00,2026-03-11 23:59:59
      Park,,2026-03-11 00:00,2026-03-11 23:59
      Station,,2026-03-11 00:00:00,2026-03-11 23:58:59
      """
    expect run_outages(outages).stdout == """
      2026-03-02 to 2026-03-15 (UTC)

      Sites ranked for extra columns of doors
      Rank  Site     Days  Seen  Lost  Lost a week  Worst size
         1  Station    14    39  3.00         1.50  S
         2  Mall       13    39  0.00         0.00  none
         3  Park       13    39  0.00         0.00  none

      Demand by size
      Site     Size  Full days  Seen  Lost  Demand  Outage days
      Station  S          1/14    39  3.00   42.00            1
      Mall     S          0/13    39  0.00   39.00            0
      Park     S          0/13    39  0.00   39.00            0

      """
  })
}

test "an outage that ends in a day's last minute takes no deposit until midnight" with scenarios {
  with_tool(() => {
    zone = "--zone Europe/Paris"
    write_file("log", "time,site,compartment,event\n2026-03-02 23:59:59.5,Market,1,deposit")
    expect run_outages("Market,1,,{each("2026-03-02 23:59", "2026-03-02T22:59:59Z")}", zone).stderr
      .contains("which is out of service")
    expect run_outages("Market,1,,2026-03-02 23:58:59.999", zone).exit_code == 0

    // In Paris, this is 00:59 on the 3rd.
    write_file("log", "time,site,compartment,event\n2026-03-02T23:59:30Z,Market,1,deposit")
    expect run_outages("Market,1,,2026-03-02T23:59Z", zone).exit_code == 0

    write_file("log", "time,site,compartment,event\n2026-03-03 00:00,Market,1,deposit")
    expect run_outages("Market,1,,2026-03-02 23:59:59", zone).exit_code == 0
  })
}

// At midnight on 4 April, these clocks go back to 23:00.
test "a 23:59:59 that's shown twice is the first, and doesn't close the day" with scenarios {
  with_tool(() => {
    mall = Column {
      site: "Mall",
      size: "M",
      doors: 3,
      deposits: "{"0 ".repeat(21)}{"2 ".repeat(12)}0 2",
    }

    write_columns([mall, Column { ..mall, site: "Park" }, Column { ..mall, site: "Station" }])
    outages = """
      Mall,,2026-04-04,2026-04-04
      Park,,2026-04-04 00:00,2026-04-04T23:59:59-04:00
      Station,,2026-04-04 00:00,2026-04-04 23:59:59
      """
    expect run_outages(outages, "--zone America/Santiago --csv") == CommandResult {
      stdout: """
        rank,site,size,days,full_days,seen,lost,demand,kind,outage_days
        1,Station,M,14,1,26,2.00,28.00,estimate,1
        2,Mall,M,13,0,26,0.00,26.00,estimate,0
        3,Park,M,13,0,26,0.00,26.00,estimate,0

        """,
      stderr: unused_warning("Mall", "M3") + unused_warning("Park", "M3"),
    }
  })
}

test "the calendar's last day has a last minute too" with scenarios {
  with_tool(() => {
    write_file("log", "time,site,compartment,event\n9999-12-31 10:00,Market,1,pickup")
    zone = "--zone {each("UTC", "Pacific/Auckland", "America/Havana")}"
    expect run_outages(",,,9999-12-31 23:59", zone).stdout.contains("  closed\n")
    expect not run_outages(",,,9999-12-31 23:58:59", zone).stdout.contains("  closed\n")
  })
}
