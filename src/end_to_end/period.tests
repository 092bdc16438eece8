// Tests which days are analyzed, in any zone, and what's counted on each.
import server/scenarios { CommandResult, run_command, write_file }
import ./support/columns { Column, quiet_library, station, write_columns }
import ./support/drawn { draw_network, with_report }
import ./support/network { date_text }
import ./support/printed { Counts, end_warning, refusal }
import ./support/tool { append_to_log, date_of, events, run_log, with_tool }

fn too_long(first: Str, last: Str) -> CommandResult {
  refusal(2, "the period from {first} to {last} has more than 7,305 days (see --from and --to)")
}

test "the zone decides where days end" with scenarios {
  with_tool(() => {
    expect run_command("doors log --zone Pacific/Auckland").stdout
      .starts_with("2026-03-02 to 2026-03-10 (Pacific/Auckland)\n")
  })
}

// The clocks go forward on 29 March. Both doors are full from 23:30 that day until 00:30.
test "times with and without offsets fall on the local days as the clocks change" with scenarios {
  with_tool(() => {
    write_columns([Column { ..station, deposits: "{"0 ".repeat(14)}1 2 1 1 2 1 1 1 1 2 1 1 1" }])
    append_to_log("""
      2026-03-28T23:30Z,Station,M1,deposit,
      2026-03-29T21:30Z,Station,M2,deposit,
      2026-03-29T22:30Z,Station,M1,pickup,
      2026-03-30T01:00+02:00,Station,M2,pickup,
      """)
    expect run_command("doors log --zone Europe/Paris") == CommandResult {
      stdout: """
        2026-03-16 to 2026-03-30 (Europe/Paris)

        Sites ranked for extra columns of doors
        Rank  Site     Days  Seen  Lost  Lost a week  Worst size
           1  Station    15    18  4.50         2.10  M

        Demand by size
        Site     Size  Full days  Seen  Lost  Demand
        Station  M          5/15    18  4.50   22.50

        """,
    }
  })
}

// At one minute past midnight on 7 November, these clocks went back to 23:01 on the 6th.
test "a last deposit is counted though the clocks went back to the day before" with scenarios {
  with_tool(() => {
    write_file(
      "log",
      """
        time,site,compartment,event
        2010-11-06T10:00-02:30,Library,1,deposit
        2010-11-06T23:30-03:30,Library,2,deposit
        """,
    )
    expect run_command("doors log --zone America/St_Johns --csv").stdout
      .contains("1,Library,S,2,1,2,0.00,2.00,lower_bound\n")
  })
}

// Samoa went from Thursday 29 December to Saturday the 31st.
test "a date that the zone skipped isn't a day with room" with scenarios {
  with_tool(() => {
    var log = "time,site,compartment,event\n"
    for day in [23, 24, 25, 26, 27, 28, 29, 31] {
      log.add("2011-12-{day} 10:00,Market,1,deposit\n2011-12-{day} 18:00,Market,1,pickup\n")
    }

    write_file("log", log)
    expect run_command("doors log --zone Pacific/Apia").stdout
      .contains("1  Market      8     8  >= 0.00      >= 0.00  all (always filled)\n")
  })
}

test "events before --from still fill compartments, but aren't counted" with scenarios {
  with_tool(() => {
    expect run_command("doors log --from 2026-03-03 --to 2026-03-05 --csv").stdout
      .contains("1,Market,M,3,3,0,0.00,0.00,lower_bound\n")
    expect run_command("doors log --from 2026-03-10")
      == refusal(2, "--from and --to leave no days to analyze")
  })
}

test "a parcel from before the log fills its door, and so does one that stays" with scenarios {
  with_tool(() => {
    write_columns([Column { ..station, deposits: "1 1 1 1 0 1 1 0 1 1 1 1 0 1" }])
    append_to_log("2026-03-05 12:00,Station,M2,pickup,\n2026-03-14 09:00,Station,M2,deposit,\n")
    expect run_command("doors log --from 2026-03-03 --csv") == CommandResult {
      stdout: """
        rank,site,size,days,full_days,seen,lost,demand,kind
        1,Station,M,13,4,11,3.56,14.56,estimate

        """,
    }
  })
}

test "one parcel that arrives as another leaves doesn't make a full day" with scenarios {
  with_tool(() => {
    write_columns([Column { ..station, deposits: "" }])
    for day in 0..7 {
      append_to_log("""
        {date_of(day)} 09:00,Station,M1,deposit,
        {date_of(day)} 12:00,Station,M2,deposit,
        {date_of(day)} 12:00,Station,M1,pickup,
        {date_of(day)} 18:00,Station,M2,pickup,

        """)
    }

    expect run_command("doors log --csv") == CommandResult {
      stdout: """
        rank,site,size,days,full_days,seen,lost,demand,kind
        1,Station,M,7,0,14,0.00,14.00,estimate

        """,
    }
  })
}

test "days, full days and deposits match the model, in any zone and period" (seed: u16)
    with scenarios {
  drawn = draw_network(seed)
  var expected = Map<(Text, Text), Counts>()
  for locker in drawn.lockers {
    for size, name in network.size_names {
      if not locker.has_size(size) { continue }
      records = drawn.records(locker, size)
      outage_days = records.count(day => day.is_full and not day.is_full_of_parcels)
      expected[(locker.name, name)] = Counts {
        days: records.size,
        full_days: records.count(day => day.is_full),
        seen: records.sum(day => day.deposits),
        outage_days: if drawn.outages is none { none } else { outage_days },
      }
    }
  }

  with_report(drawn, seed, (lines, rows) => {
    (first, last) = drawn.period() else panic("there's a report")
    expect lines[0] == "{date_text(first)} to {date_text(last)} ({drawn.clocks.zone})"
    expect rows.size == expected.size
    expect Map.of(rows, row => ((row.site, row.size), row.counts())) == expected
  })
}

test "a placeholder date is refused, until --to leaves it out" with scenarios {
  with_tool(() => {
    date = each("9999-12-31", "2062-03-09")
    expect run_log("{events}\n{date} 00:00,Market,1,pickup") == too_long("2026-03-02", date)
    expect run_command("doors other --to 2026-03-09") == run_command("doors log")
  })
}

test "a period of 7,305 days is accepted, and one more at either end is refused" with scenarios {
  with_tool(() => {
    write_columns([quiet_library])
    expect run_command("doors log --to 2046-03-01 --csv") == CommandResult {
      stdout: """
        rank,site,size,days,full_days,seen,lost,demand,kind
        1,Library,M,7305,1,21,0.00,21.00,estimate

        """,
      stderr: end_warning("2026-03-14"),
    }

    expect run_command("doors log --to 2046-03-02") == too_long("2026-03-02", "2046-03-02")
    expect run_command("doors log --from 2026-03-01 --to 2046-03-01")
      == too_long("2026-03-01", "2046-03-01")
  })
}

test "a rejected file exits with 1, however long its period" with scenarios {
  with_tool(() => {
    expect run_log("{events}\n9999-12-31 00:00,Market,1,deposit")
      == refusal(1, `other: line 7: this deposit puts two parcels in compartment "1" at "Market"`)
  })
}
