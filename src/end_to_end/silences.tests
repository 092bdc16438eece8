// Tests the warnings about a week without events, first in the whole log and then at one site.
import server/scenarios { CommandResult, run_command, write_file }
import ./support/columns {
  Column, library, quiet_library, small_library, station, two_small, write_columns,
}
import ./support/printed { end_warning, gap_warning, quiet_warning, unused_warning }
import ./support/tool {
  DayNumber, date_of, events, library_warning, run_log, run_outages, with_tool,
}

test "a date far in the future gets a warning, and --to leaves it out" with scenarios {
  with_tool(() => {
    expect run_log("{events}\n2042-03-09T10:00Z,Market,1,pickup").stderr
      == "locker-demand: warning: no site has an event between 2026-03-09 and 2042-03-09, "
        + "and those days count (see --from and --to)\n"
        + library_warning
    expect run_command("doors other --to 2026-03-09") == run_command("doors log")
  })
}

test "seven days after the log's last event get a warning, and six get none" with scenarios {
  with_tool(() => {
    write_columns([library])
    expect run_command("doors log --to 2026-03-21") == CommandResult {
      stdout: """
        2026-03-02 to 2026-03-21 (UTC)

        Sites ranked for extra columns of doors
        Rank  Site     Days  Seen  Lost  Lost a week  Worst size
           1  Library    20    18  0.93         0.33  M

        Demand by size
        Site     Size  Full days  Seen  Lost  Demand
        Library  M          2/20    18  0.93   18.93

        """,
      stderr: end_warning("2026-03-14"),
    }

    expect run_command("doors log --to 2026-03-20").stderr == ""
  })
}

test "a long silence doesn't hide a shorter one" with scenarios {
  with_tool(() => {
    write_columns([Column { ..library, deposits: "3 0 0 0 0 0 0 0 0 0 2 1 0 0 0 0 0 0 0 3" }])
    expect run_command("doors log").stderr
      == gap_warning("2026-03-02", "2026-03-12") + gap_warning("2026-03-13", "2026-03-21")
  })
}

test "the end of the log goes by the local date" with scenarios {
  with_tool(() => {
    command = "doors log --zone Pacific/Auckland"
    expect run_command("{command} --to 2026-03-17").stderr
      == end_warning("2026-03-10") + library_warning
    expect run_command("{command} --to 2026-03-16").stderr == library_warning
  })
}

test "a date is left out of the whole log's silence only if every site is closed" with scenarios {
  with_tool(() => {
    write_columns([
      Column { ..two_small, deposits: "2 0 0 0 0 0 0 0 2" },
      Column { ..small_library, deposits: each("2", "") },
    ])
    day = "2026-03-05,2026-03-05"
    expect run_outages(each(",,{day}", "Station,,{day}\nLibrary,,{day}")).stderr == ""
    expect run_outages(each("Station,,{day}", ",,2026-03-05 00:01,2026-03-05")).stderr
      == gap_warning("2026-03-02", "2026-03-10")
  })
}

test "there's a warning exactly when a silent week counts" (
  event_days: [DayNumber; 4],
  first: DayNumber,
  length: DayNumber,
) with scenarios {
  // Each event is at midnight, in a compartment of its own.
  var doors = "site,compartment,size\n", log = "time,site,compartment,event\n"
  for number, day in event_days {
    doors.add("site{number % 2},{number},S\n")
    log.add("{date_of(day)} 00:00,site{number % 2},{number},deposit\n")
  }

  var silent_days = 0, gap_warnings = "", last_event: Int? = none
  for day in 0..=first + length {
    if event_days.any(event_day => event_day == day) {
      last_event = day
      silent_days = 0
    } else if last_event is not none and day >= first {
      silent_days += 1
    }

    next_event = event_days.filter(later => later > day).min()
    if silent_days == 7 and last_event is some(before) and next_event is some(after) {
      gap_warnings.add(gap_warning("{date_of(before)}", "{date_of(after)}"))
    }
  }

  with_tool(() => {
    write_file("doors", doors)
    write_file("log", log)
    outcome = run_command("doors log --from {date_of(first)} --to {date_of(first + length)}")
    end = event_days.max() else panic("there's an event")
    is_past_end = silent_days >= 7 and last_event == end
    expect outcome.exit_code == 0
    expect outcome.stderr
      == gap_warnings + if is_past_end { end_warning("{date_of(end)}") } else { "" }
  })
}

test "a site that stops gets a warning, and its days still count" with scenarios {
  with_tool(() => {
    write_columns([Column { ..station, deposits: "2 1 2 1 1" }, quiet_library])
    expect run_command("doors log") == CommandResult {
      stdout: """
        2026-03-02 to 2026-03-14 (UTC)

        Sites ranked for extra columns of doors
        Rank  Site     Days  Seen  Lost  Lost a week  Worst size
           1  Library    13    21  1.31         0.71  M
           2  Station    13     7  0.64         0.34  M

        Demand by size
        Site     Size  Full days  Seen  Lost  Demand
        Library  M          1/13    21  1.31   22.31
        Station  M          2/13     7  0.64    7.64

        """,
      stderr: quiet_warning("Station", "after 2026-03-06"),
    }

    // Station is silent for seven days, but Library has events on only six of them.
    expect run_command("doors log --to 2026-03-13").stderr == ""
  })
}

test "a site's pause is named by the events beside it, even outside the period" with scenarios {
  with_tool(() => {
    write_columns([Column { ..station, deposits: "2 1 2 0 0 0 0 0 0 0 0 1 2" }, quiet_library])
    warning = quiet_warning("Station", "between 2026-03-04 and 2026-03-13")
    expect run_command("doors log --csv") == CommandResult {
      stdout: """
        rank,site,size,days,full_days,seen,lost,demand,kind
        1,Library,M,13,1,21,1.22,22.22,estimate
        2,Station,M,13,3,8,1.03,9.03,estimate

        """,
      stderr: warning,
    }

    expect run_command("doors log --from 2026-03-05 --to 2026-03-12").stderr == warning
    expect run_command("doors log --from 2026-03-06").stderr == ""
    expect run_command("doors log --to 2026-03-11").stderr == ""
  })
}

test "a site that opens late, or never does, gets no warning" with scenarios {
  with_tool(() => {
    write_columns([Column { ..station, deposits: each("0 0 0 0 0 0 0 0 0 0 0 2", "") }, library])
    expect run_command("doors log").stderr == ""
  })
}

test "a site's closed dates don't count toward the seven for its silence" with scenarios {
  with_tool(() => {
    write_columns([
      Column { ..two_small, deposits: "2 1 0 0 0 0 0 0 0 0 0 0 1 2" },
      Column { ..small_library, deposits: "1 1 1 1 1 1 1 1 1 1 1 1 1 1" },
    ])
    options = "--csv --zone Europe/Paris"
    expect run_outages("Station,,2026-03-06T23:00Z,2026-03-09\n", options) == CommandResult {
      stdout: """
        rank,site,size,days,full_days,seen,lost,demand,kind,outage_days
        1,Station,S,11,2,6,0.96,6.96,estimate,0
        2,Library,S,14,0,14,0.00,14.00,estimate,0

        """,
      stderr: unused_warning("Library", "S2")
        + quiet_warning("Station", "between 2026-03-03 and 2026-03-14"),
    }

    expect run_outages("Station,,2026-03-06,2026-03-09\n", options).stderr
      == unused_warning("Library", "S2")
  })
}
