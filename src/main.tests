// These tests run the real main on a simulated machine.
import server/scenarios { CommandResult, run_command, start_command, write_file }
import ./end_to_end/support/columns {
  Column, dead_doors, library, often_full, quiet_library, small_library, station, two_small,
  write_columns,
}
import ./end_to_end/support/drawn { write_network }
import ./end_to_end/support/network { Clocks, Network, date_text }
import ./end_to_end/support/printed {
  end_warning, gap_warning, quiet_warning, refusal, unused_warning,
}
import ./end_to_end/support/tool {
  DayNumber, append_to_log, compartments, date_of, events, library_warning, run_log, run_outages,
  with_tool,
}

test "the report ranks the sites and gives each size's demand" with scenarios {
  with_tool(() => {
    expect run_command("doors log") == CommandResult {
      stdout: """
        2026-03-02 to 2026-03-09 (UTC)

        Sites ranked for extra columns of doors
        Rank  Site     Days  Seen     Lost  Lost a week  Worst size
           1  Market      8     1  >= 0.00      >= 0.00  all (always filled)
           2  Station     8     1     0.39         0.34  L
           3  Library     8     1     0.00         0.00  none
           4  Depot       0     0  >= 0.00      >= 0.00  no events

        Demand by size
        Site     Size  Full days  Seen     Lost   Demand
        Market   M           8/8     1  >= 0.00  >= 1.00
        Station  S           0/8     0     0.00     0.00
        Station  L           1/8     1     0.39     1.39
        Library  S           0/8     1     0.00     1.00
        Depot    S           0/0     0  >= 0.00  >= 0.00

        >= marks a lower bound. Some days that filled had no days with room to be compared with, so
        nothing is counted as lost on them, and the true figure may be far higher.

        """,
      stderr: library_warning,
    }
  })
}

test "--csv gives the same figures" with scenarios {
  with_tool(() => {
    expect run_command("doors log --csv") == CommandResult {
      stdout: """
        rank,site,size,days,full_days,seen,lost,demand,kind
        1,Market,M,8,8,1,0.00,1.00,lower_bound
        2,Station,S,8,0,0,0.00,0.00,estimate
        2,Station,L,8,1,1,0.39,1.39,estimate
        3,Library,S,8,0,1,0.00,1.00,estimate
        4,Depot,S,0,0,0,0.00,0.00,lower_bound

        """,
      stderr: library_warning,
    }
  })
}

test "a site's name can't run as a formula in a spreadsheet" with scenarios {
  with_tool(() => {
    write_file("doors", compartments.replace("Depot", "=1+1"))
    expect run_command("doors log --csv").stdout.contains(`"4","'=1+1","S"`)
  })
}

test "a date far in the future gets a warning, and --to leaves it out" with scenarios {
  with_tool(() => {
    expect run_log("{events}\n2042-03-09T10:00Z,Market,1,pickup").stderr
      == "locker-demand: warning: no site has an event between 2026-03-09 and 2042-03-09, "
        + "and those days count (see --from and --to)\n"
        + library_warning
    expect run_command("doors other --to 2026-03-09") == run_command("doors log")
  })
}

test "a bad command line exits with 2" with scenarios {
  with_tool(() => {
    expect run_command("doors x") == refusal(2, `"x": no such file or folder`)
    expect run_command("doors log --zone Mars") == refusal(2, `--zone: "Mars" isn't a time zone`)
    expect run_command("doors log --sizes {each("S,M,s", "S,,L")}")
      == refusal(2, "--sizes needs different names, with commas between them")
    expect run_command("doors").exit_code == 2
  })
}

test "a reader that goes away ends the tool with 141" with scenarios {
  with_tool(() => {
    process = start_command("doors log")
    process.close_output()
    expect process.wait_for_exit(1m) == 141
  })
}

test "seven days after the log's last event get a warning, and six get none" with scenarios {
  with_tool(() => {
    write_columns([library])
    expect run_command("doors log --to 2026-03-21") == CommandResult {
      stdout: """
        2026-03-02 to 2026-03-21 (UTC)

        Sites ranked for extra columns of doors
        Rank  Site     Days  Seen  Lost  Lost a week  Worst size
           1  Library    20    18  0.93         0.33  M

        Demand by size
        Site     Size  Full days  Seen  Lost  Demand
        Library  M          2/20    18  0.93   18.93

        """,
      stderr: end_warning("2026-03-14"),
    }

    expect run_command("doors log --to 2026-03-20").stderr == ""
  })
}

test "a long silence doesn't hide a shorter one" with scenarios {
  with_tool(() => {
    write_columns([Column { ..library, deposits: "3 0 0 0 0 0 0 0 0 0 2 1 0 0 0 0 0 0 0 3" }])
    expect run_command("doors log").stderr
      == gap_warning("2026-03-02", "2026-03-12") + gap_warning("2026-03-13", "2026-03-21")
  })
}

test "the end of the log goes by the local date" with scenarios {
  with_tool(() => {
    command = "doors log --zone Pacific/Auckland"
    expect run_command("{command} --to 2026-03-17").stderr
      == end_warning("2026-03-10") + library_warning
    expect run_command("{command} --to 2026-03-16").stderr == library_warning
  })
}

test "a site that stops gets a warning, and its days still count" with scenarios {
  with_tool(() => {
    write_columns([Column { ..station, deposits: "2 1 2 1 1" }, quiet_library])
    expect run_command("doors log") == CommandResult {
      stdout: """
        2026-03-02 to 2026-03-14 (UTC)

        Sites ranked for extra columns of doors
        Rank  Site     Days  Seen  Lost  Lost a week  Worst size
           1  Library    13    21  1.31         0.71  M
           2  Station    13     7  0.64         0.34  M

        Demand by size
        Site     Size  Full days  Seen  Lost  Demand
        Library  M          1/13    21  1.31   22.31
        Station  M          2/13     7  0.64    7.64

        """,
      stderr: quiet_warning("Station", "after 2026-03-06"),
    }

    // Station is silent for seven days, but Library has events on only six of them.
    expect run_command("doors log --to 2026-03-13").stderr == ""
  })
}

test "a site's pause is named by the events beside it, even outside the period" with scenarios {
  with_tool(() => {
    write_columns([Column { ..station, deposits: "2 1 2 0 0 0 0 0 0 0 0 1 2" }, quiet_library])
    warning = quiet_warning("Station", "between 2026-03-04 and 2026-03-13")
    expect run_command("doors log --csv") == CommandResult {
      stdout: """
        rank,site,size,days,full_days,seen,lost,demand,kind
        1,Library,M,13,1,21,1.22,22.22,estimate
        2,Station,M,13,3,8,1.03,9.03,estimate

        """,
      stderr: warning,
    }

    expect run_command("doors log --from 2026-03-05 --to 2026-03-12").stderr == warning
    expect run_command("doors log --from 2026-03-06").stderr == ""
    expect run_command("doors log --to 2026-03-11").stderr == ""
  })
}

test "a site that opens late, or never does, gets no warning" with scenarios {
  with_tool(() => {
    write_columns([Column { ..station, deposits: each("0 0 0 0 0 0 0 0 0 0 0 2", "") }, library])
    expect run_command("doors log").stderr == ""
  })
}

test "dead doors that hide seven full days get a warning, and still count as empty" with scenarios {
  with_tool(() => {
    write_columns([often_full, quiet_library, dead_doors])
    expect run_command("doors log") == CommandResult {
      stdout: """
        2026-03-02 to 2026-03-14 (UTC)

        Sites ranked for extra columns of doors
        Rank  Site     Days  Seen  Lost  Lost a week  Worst size
           1  Library    13    21  1.00         0.54  M
           2  Station    13    19  0.00         0.00  none

        Demand by size
        Site     Size  Full days  Seen  Lost  Demand
        Library  M          1/13    21  1.00   22.00
        Station  M          0/13    19  0.00   19.00
        Station  L          0/13     0  0.00    0.00

        """,
      stderr: unused_warning("Station", "L1, L2"),
    }

    // They hide only six of this period's days.
    expect run_command("doors log --from 2026-03-03").stderr == ""
  })
}

test "unused doors that hide nothing get no warning" with scenarios {
  with_tool(() => {
    // Station's parcels wouldn't fit in these doors. Or it has room without them.
    write_columns(
      each(
        [often_full, Column { ..dead_doors, size: "S" }],
        [Column { ..library, site: "Station" }, dead_doors],
      )
    )
    expect run_command("doors log").stderr == ""
  })
}

test "a door with any event isn't unused, even if that's outside the period" with scenarios {
  with_tool(() => {
    write_columns([often_full, Column { ..dead_doors, doors: 1 }])
    append_to_log(
      each(
        "2026-03-01 10:00,Station,L1,pickup,\n",
        "2026-03-20 10:00,Station,L1,deposit,\n",
        "2026-03-05 10:00,Station,L1,deposit,\n2026-03-05 10:00,Station,L1,pickup,\n",
      )
    )
    expect run_command("doors log --from 2026-03-02 --to 2026-03-14").stderr == ""
  })
}

// The unused doors are small, so they hide nothing of the medium size.
test "a size that keeps its row by its parcels alone can cause the warning" with scenarios {
  with_tool(() => {
    write_columns([Column { ..often_full, parcel_size: "S" }, Column { ..dead_doors, size: "S" }])
    expect run_command("doors log").stderr == unused_warning("Station", "S1, S2")
  })
}

test "one warning lists all the unused doors by code point, however many" with scenarios {
  with_tool(() => {
    write_columns([
      Column { ..dead_doors, size: "s", doors: 1 },
      Column { ..often_full, parcel_size: "XS" },
      Column { ..dead_doors, doors: 400 },
    ])
    large = List.filled_by(400, index => "L{index + 1}").sorted().join(", ")
    expect large.starts_with("L1, L10, L100, L101, ")
    expect run_command("doors log").stderr == unused_warning("Station", "{large}, s1")
  })
}

test "the log's warnings come first, then each site's silences and its doors" with scenarios {
  with_tool(() => {
    write_columns([
      Column { ..station, deposits: "2 2 2 2 2 2 2" },
      dead_doors,
      Column { ..station, site: "Zoo", deposits: "1 0 0 0 0 0 0 0 1" },
      Column { ..library, doors: 1, deposits: "1 1 1 1 1 1 1 1 1 1 1 1 1 1 1 1" },
    ])
    expect run_command("doors log --to 2026-03-31").stderr
      == end_warning("2026-03-17")
        + quiet_warning("Station", "after 2026-03-08")
        + unused_warning("Station", "L1, L2")
        + quiet_warning("Zoo", "between 2026-03-02 and 2026-03-10")
        + quiet_warning("Zoo", "after 2026-03-10")
  })
}

test "sites' warnings go by their names' code points, and each takes one line" with scenarios {
  with_tool(() => {
    names = ["Étoile", "annex", "\"Gare\n\u{1b}[1m\"", "Zoo"]
    write_columns(names.map(name => Column { ..station, site: name, deposits: "1" }) + [library])
    expect run_command("doors log").stderr
      == [`Gare\x0a\x1b[1m`, "Zoo", "annex", "Étoile"]
        .map(name => quiet_warning(name, "after 2026-03-02"))
        .join("")

    // An error escapes the name in the same way.
    expect run_log("time,site,compartment,event\n2026-03-02 10:00,{names[2]},X,pickup").stderr
      .contains(`Gare\x0a\x1b[1m`)
  })
}

// Without its unused door, Station would be closed from the 3rd to the 9th, and not full.
test "the warning about unused doors goes by the new full days, on the same days" with scenarios {
  with_tool(() => {
    write_columns([Column { ..two_small, deposits: "1 0 0 0 0 0 0 0 0" }])
    period = "--from 2026-03-03 --to 2026-03-09"
    quiet = end_warning("2026-03-02")
    expect run_outages("Station,S1,2026-03-03,", period).stderr
      == quiet + unused_warning("Station", "S2")
    expect run_outages("Station,S1,2026-03-04,", period).stderr == quiet

    // Once the door is known to be out of service, it hides nothing.
    write_columns([often_full, quiet_library, dead_doors])
    expect run_outages("Station,L1,,").stderr == unused_warning("Station", "L1, L2")
    expect run_outages("Station,L1,,\nStation,L2,,").stderr == ""
  })
}

test "a site's closed dates don't count toward the seven for its silence" with scenarios {
  with_tool(() => {
    write_columns([
      Column { ..two_small, deposits: "2 1 0 0 0 0 0 0 0 0 0 0 1 2" },
      Column { ..small_library, deposits: "1 1 1 1 1 1 1 1 1 1 1 1 1 1" },
    ])
    options = "--csv --zone Europe/Paris"
    expect run_outages("Station,,2026-03-06T23:00Z,2026-03-09\n", options) == CommandResult {
      stdout: """
        rank,site,size,days,full_days,seen,lost,demand,kind,outage_days
        1,Station,S,11,2,6,0.96,6.96,estimate,0
        2,Library,S,14,0,14,0.00,14.00,estimate,0

        """,
      stderr: unused_warning("Library", "S2")
        + quiet_warning("Station", "between 2026-03-03 and 2026-03-14"),
    }

    expect run_outages("Station,,2026-03-06,2026-03-09\n", options).stderr
      == unused_warning("Library", "S2")
  })
}

test "a date is left out of the whole log's silence only if every site is closed" with scenarios {
  with_tool(() => {
    write_columns([
      Column { ..two_small, deposits: "2 0 0 0 0 0 0 0 2" },
      Column { ..small_library, deposits: each("2", "") },
    ])
    day = "2026-03-05,2026-03-05"
    expect run_outages(each(",,{day}", "Station,,{day}\nLibrary,,{day}")).stderr == ""
    expect run_outages(each("Station,,{day}", ",,2026-03-05 00:01,2026-03-05")).stderr
      == gap_warning("2026-03-02", "2026-03-10")
  })
}

test "there's a warning exactly when a silent week counts" (
  event_days: [DayNumber; 4],
  first: DayNumber,
  length: DayNumber,
) with scenarios {
  // Each event is at midnight, in a compartment of its own.
  var doors = "site,compartment,size\n", log = "time,site,compartment,event\n"
  for number, day in event_days {
    doors.add("site{number % 2},{number},S\n")
    log.add("{date_of(day)} 00:00,site{number % 2},{number},deposit\n")
  }

  var silent_days = 0, gap_warnings = "", last_event: Int? = none
  for day in 0..=first + length {
    if event_days.any(event_day => event_day == day) {
      last_event = day
      silent_days = 0
    } else if last_event is not none and day >= first {
      silent_days += 1
    }

    next_event = event_days.filter(later => later > day).min()
    if silent_days == 7 and last_event is some(before) and next_event is some(after) {
      gap_warnings.add(gap_warning("{date_of(before)}", "{date_of(after)}"))
    }
  }

  with_tool(() => {
    write_file("doors", doors)
    write_file("log", log)
    outcome = run_command("doors log --from {date_of(first)} --to {date_of(first + length)}")
    end = event_days.max() else panic("there's an event")
    is_past_end = silent_days >= 7 and last_event == end
    expect outcome.exit_code == 0
    expect outcome.stderr
      == gap_warnings + if is_past_end { end_warning("{date_of(end)}") } else { "" }
  })
}

test "the warnings are exactly those that are due, in order" (seed: u16) with scenarios {
  var drawn = Network.draw(each(Clocks.all), seed)
  drawn.add_unused_doors(seed)
  if each(false, true) { drawn.add_outages(seed) }
  some((first, last)) = drawn.period() else return
  if first > last { return }
  var expected = ""
  for quiet in drawn.silences(drawn.lockers) {
    if quiet.days.size < 7 { continue }
    expected.add(match quiet.after {
      some(after) => gap_warning(date_text(quiet.before), date_text(after))
      none => end_warning(date_text(quiet.before))
    })
  }

  for locker in drawn.lockers { expected.add(site_warnings(drawn, locker)) }
  with_tool(() => {
    write_network(drawn, seed)
    outcome = run_command("doors log {drawn.options()}")
    expect outcome.exit_code == 0 and outcome.stderr == expected
  })
}

fn site_warnings(drawn: Network, locker: network.Locker) -> Text {
  var expected = ""
  busy_days = drawn.event_days(drawn.lockers.filter(other => other.name != locker.name))
  for quiet in drawn.silences([locker]) {
    if quiet.days.count(day => busy_days.has(day)) < 7 { continue }
    expected.add(quiet_warning(locker.name, match quiet.after {
      some(after) => "between {date_text(quiet.before)} and {date_text(after)}"
      none => "after {date_text(quiet.before)}"
    }))
  }

  reduced = locker.without_unused()
  would_fill = [0, 1, 2].any(size => {
    reduced.has_size(size)
      and drawn.records(locker, size).all(day => not day.is_full)
      and drawn.records(reduced, size).count(day => day.is_full) >= 7
  })

  if would_fill {
    expected.add(unused_warning(locker.name, locker.unused_doors().join(", ")))
  }

  expected
}
