// These tests run the real main on a simulated machine.
import server/scenarios { CommandResult, run_command, start_command, write_file }
import ./end_to_end/support/columns {
  Column, dead_doors, library, often_full, quiet_library, station, two_small, write_columns,
}
import ./end_to_end/support/drawn { write_network }
import ./end_to_end/support/network { Clocks, Network, date_text }
import ./end_to_end/support/printed {
  end_warning, gap_warning, quiet_warning, refusal, unused_warning,
}
import ./end_to_end/support/tool {
  append_to_log, compartments, library_warning, run_log, run_outages, with_tool,
}

test "the report ranks the sites and gives each size's demand" with scenarios {
  with_tool(() => {
    expect run_command("doors log") == CommandResult {
      stdout: """
        2026-03-02 to 2026-03-09 (UTC)

        Sites ranked for extra columns of doors
        Rank  Site     Days  Seen     Lost  Lost a week  Worst size
           1  Market      8     1  >= 0.00      >= 0.00  all (always filled)
           2  Station     8     1     0.39         0.34  L
           3  Library     8     1     0.00         0.00  none
           4  Depot       0     0  >= 0.00      >= 0.00  no events

        Demand by size
        Site     Size  Full days  Seen     Lost   Demand
        Market   M           8/8     1  >= 0.00  >= 1.00
        Station  S           0/8     0     0.00     0.00
        Station  L           1/8     1     0.39     1.39
        Library  S           0/8     1     0.00     1.00
        Depot    S           0/0     0  >= 0.00  >= 0.00

        >= marks a lower bound. Some days that filled had no days with room to be compared with, so
        nothing is counted as lost on them, and the true figure may be far higher.

        """,
      stderr: library_warning,
    }
  })
}

test "--csv gives the same figures" with scenarios {
  with_tool(() => {
    expect run_command("doors log --csv") == CommandResult {
      stdout: """
        rank,site,size,days,full_days,seen,lost,demand,kind
        1,Market,M,8,8,1,0.00,1.00,lower_bound
        2,Station,S,8,0,0,0.00,0.00,estimate
        2,Station,L,8,1,1,0.39,1.39,estimate
        3,Library,S,8,0,1,0.00,1.00,estimate
        4,Depot,S,0,0,0,0.00,0.00,lower_bound

        """,
      stderr: library_warning,
    }
  })
}

test "a site's name can't run as a formula in a spreadsheet" with scenarios {
  with_tool(() => {
    write_file("doors", compartments.replace("Depot", "=1+1"))
    expect run_command("doors log --csv").stdout.contains(`"4","'=1+1","S"`)
  })
}

test "a bad command line exits with 2" with scenarios {
  with_tool(() => {
    expect run_command("doors x") == refusal(2, `"x": no such file or folder`)
    expect run_command("doors log --zone Mars") == refusal(2, `--zone: "Mars" isn't a time zone`)
    expect run_command("doors log --sizes {each("S,M,s", "S,,L")}")
      == refusal(2, "--sizes needs different names, with commas between them")
    expect run_command("doors").exit_code == 2
  })
}

test "a reader that goes away ends the tool with 141" with scenarios {
  with_tool(() => {
    process = start_command("doors log")
    process.close_output()
    expect process.wait_for_exit(1m) == 141
  })
}

test "dead doors that hide seven full days get a warning, and still count as empty" with scenarios {
  with_tool(() => {
    write_columns([often_full, quiet_library, dead_doors])
    expect run_command("doors log") == CommandResult {
      stdout: """
        2026-03-02 to 2026-03-14 (UTC)

        Sites ranked for extra columns of doors
        Rank  Site     Days  Seen  Lost  Lost a week  Worst size
           1  Library    13    21  1.00         0.54  M
           2  Station    13    19  0.00         0.00  none

        Demand by size
        Site     Size  Full days  Seen  Lost  Demand
        Library  M          1/13    21  1.00   22.00
        Station  M          0/13    19  0.00   19.00
        Station  L          0/13     0  0.00    0.00

        """,
      stderr: unused_warning("Station", "L1, L2"),
    }

    // They hide only six of this period's days.
    expect run_command("doors log --from 2026-03-03").stderr == ""
  })
}

test "unused doors that hide nothing get no warning" with scenarios {
  with_tool(() => {
    // Station's parcels wouldn't fit in these doors. Or it has room without them.
    write_columns(
      each(
        [often_full, Column { ..dead_doors, size: "S" }],
        [Column { ..library, site: "Station" }, dead_doors],
      )
    )
    expect run_command("doors log").stderr == ""
  })
}

test "a door with any event isn't unused, even if that's outside the period" with scenarios {
  with_tool(() => {
    write_columns([often_full, Column { ..dead_doors, doors: 1 }])
    append_to_log(
      each(
        "2026-03-01 10:00,Station,L1,pickup,\n",
        "2026-03-20 10:00,Station,L1,deposit,\n",
        "2026-03-05 10:00,Station,L1,deposit,\n2026-03-05 10:00,Station,L1,pickup,\n",
      )
    )
    expect run_command("doors log --from 2026-03-02 --to 2026-03-14").stderr == ""
  })
}

// The unused doors are small, so they hide nothing of the medium size.
test "a size that keeps its row by its parcels alone can cause the warning" with scenarios {
  with_tool(() => {
    write_columns([Column { ..often_full, parcel_size: "S" }, Column { ..dead_doors, size: "S" }])
    expect run_command("doors log").stderr == unused_warning("Station", "S1, S2")
  })
}

test "one warning lists all the unused doors by code point, however many" with scenarios {
  with_tool(() => {
    write_columns([
      Column { ..dead_doors, size: "s", doors: 1 },
      Column { ..often_full, parcel_size: "XS" },
      Column { ..dead_doors, doors: 400 },
    ])
    large = List.filled_by(400, index => "L{index + 1}").sorted().join(", ")
    expect large.starts_with("L1, L10, L100, L101, ")
    expect run_command("doors log").stderr == unused_warning("Station", "{large}, s1")
  })
}

test "the log's warnings come first, then each site's silences and its doors" with scenarios {
  with_tool(() => {
    write_columns([
      Column { ..station, deposits: "2 2 2 2 2 2 2" },
      dead_doors,
      Column { ..station, site: "Zoo", deposits: "1 0 0 0 0 0 0 0 1" },
      Column { ..library, doors: 1, deposits: "1 1 1 1 1 1 1 1 1 1 1 1 1 1 1 1" },
    ])
    expect run_command("doors log --to 2026-03-31").stderr
      == end_warning("2026-03-17")
        + quiet_warning("Station", "after 2026-03-08")
        + unused_warning("Station", "L1, L2")
        + quiet_warning("Zoo", "between 2026-03-02 and 2026-03-10")
        + quiet_warning("Zoo", "after 2026-03-10")
  })
}

test "sites' warnings go by their names' code points, and each takes one line" with scenarios {
  with_tool(() => {
    names = ["Étoile", "annex", "\"Gare\n\u{1b}[1m\"", "Zoo"]
    write_columns(names.map(name => Column { ..station, site: name, deposits: "1" }) + [library])
    expect run_command("doors log").stderr
      == [`Gare\x0a\x1b[1m`, "Zoo", "annex", "Étoile"]
        .map(name => quiet_warning(name, "after 2026-03-02"))
        .join("")

    // An error escapes the name in the same way.
    expect run_log("time,site,compartment,event\n2026-03-02 10:00,{names[2]},X,pickup").stderr
      .contains(`Gare\x0a\x1b[1m`)
  })
}

// Without its unused door, Station would be closed from the 3rd to the 9th, and not full.
test "the warning about unused doors goes by the new full days, on the same days" with scenarios {
  with_tool(() => {
    write_columns([Column { ..two_small, deposits: "1 0 0 0 0 0 0 0 0" }])
    period = "--from 2026-03-03 --to 2026-03-09"
    quiet = end_warning("2026-03-02")
    expect run_outages("Station,S1,2026-03-03,", period).stderr
      == quiet + unused_warning("Station", "S2")
    expect run_outages("Station,S1,2026-03-04,", period).stderr == quiet

    // Once the door is known to be out of service, it hides nothing.
    write_columns([often_full, quiet_library, dead_doors])
    expect run_outages("Station,L1,,").stderr == unused_warning("Station", "L1, L2")
    expect run_outages("Station,L1,,\nStation,L2,,").stderr == ""
  })
}

test "the warnings are exactly those that are due, in order" (seed: u16) with scenarios {
  var drawn = Network.draw(each(Clocks.all), seed)
  drawn.add_unused_doors(seed)
  if each(false, true) { drawn.add_outages(seed) }
  some((first, last)) = drawn.period() else return
  if first > last { return }
  var expected = ""
  for quiet in drawn.silences(drawn.lockers) {
    if quiet.days.size < 7 { continue }
    expected.add(match quiet.after {
      some(after) => gap_warning(date_text(quiet.before), date_text(after))
      none => end_warning(date_text(quiet.before))
    })
  }

  for locker in drawn.lockers { expected.add(site_warnings(drawn, locker)) }
  with_tool(() => {
    write_network(drawn, seed)
    outcome = run_command("doors log {drawn.options()}")
    expect outcome.exit_code == 0 and outcome.stderr == expected
  })
}

fn site_warnings(drawn: Network, locker: network.Locker) -> Text {
  var expected = ""
  busy_days = drawn.event_days(drawn.lockers.filter(other => other.name != locker.name))
  for quiet in drawn.silences([locker]) {
    if quiet.days.count(day => busy_days.has(day)) < 7 { continue }
    expected.add(quiet_warning(locker.name, match quiet.after {
      some(after) => "between {date_text(quiet.before)} and {date_text(after)}"
      none => "after {date_text(quiet.before)}"
    }))
  }

  reduced = locker.without_unused()
  would_fill = [0, 1, 2].any(size => {
    reduced.has_size(size)
      and drawn.records(locker, size).all(day => not day.is_full)
      and drawn.records(reduced, size).count(day => day.is_full) >= 7
  })

  if would_fill {
    expected.add(unused_warning(locker.name, locker.unused_doors().join(", ")))
  }

  expected
}
