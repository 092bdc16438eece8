// Tests --daily-limit.
import server/scenarios { CommandResult, run_command, write_file }
import ./support/columns { Column, write_columns }
import ./support/drawn { check_losses, check_ranking, with_report, write_network }
import ./support/network { Clocks, Network }
import ./support/plain_fit
import ./support/printed { Row, csv_rows, lower_bound_note, refusal }
import ./support/tool { with_tool }

const busy_station = Column {
  site: "Station",
  size: "S",
  doors: 4,
  deposits: "4 4 4 3 4 4 4 4 4 3 4 4 4 3 3 3 2 4 3 3 2",
}

// The limit has nothing to do with the clocks, so the seed picks one kind.
fn draw_limited_network(seed: Int) -> Network {
  var drawn = Network.draw(Clocks.all[seed % Clocks.all.size], seed)
  if each(false, true) { drawn.add_outages(seed) }
  drawn.add_daily_limit(seed)
  drawn
}

test "a daily limit that isn't a whole number from 1 up exits with 2" with scenarios {
  with_tool(() => {
    value = each(" 0", " 2.5", " -3", " 5.0", " +5", " 1e3", " five", "=")
    expect run_command("doors log --daily-limit{value}")
      == refusal(2, "--daily-limit needs a whole number, 1 or more")
  })
}

test "--daily-limit needs a value, and --help explains it" with scenarios {
  with_tool(() => {
    outcome = run_command("doors log --daily-limit")
    expect outcome.exit_code == 2 and outcome.stderr.contains("--daily-limit")
    expect run_command("--help").stdout.contains("--daily-limit N  cut each size's demand")
  })
}

test "a daily limit cuts the days whose demand is above it" with scenarios {
  with_tool(() => {
    write_columns([
      Column { ..busy_station, deposits: "4 4 4 4 2 1 4 4 4 4 3 1 2 2 3 3 3 4 1 1 2" },
    ])
    expect run_command("doors log --daily-limit 5") == CommandResult {
      stdout: """
        2026-03-02 to 2026-03-22 (UTC)

        Sites ranked for extra columns of doors
        Rank  Site     Days  Seen  Lost  Lost a week  Worst size
           1  Station    21    60  8.89         2.96  S

        Demand by size
        Site     Size  Full days  Seen  Lost  Demand
        Station  S          9/21    60  8.89   68.89

        """,
    }
  })
}

test "an outage day is cut like any other" with scenarios {
  with_tool(() => {
    write_columns([
      Column { ..busy_station, deposits: "4 4 4 3 4 4 4 4 4 1 4 4 4 3 3 3 2 4 3 3 2" },
    ])
    rows = ["S2", "S3", "S4"].map(door => "Station,{door},2026-03-11,2026-03-11\n")
    write_file("outages", "site,compartment,from,to\n{rows.join("")}")
    expect run_command("doors log --outages outages --daily-limit 4 --csv") == CommandResult {
      stdout: """
        rank,site,size,days,full_days,seen,lost,demand,kind,outage_days
        1,Station,S,21,13,71,2.75,73.75,estimate,1

        """,
    }
  })
}

test "a limit below a day's deposits never takes demand below what was seen" with scenarios {
  with_tool(() => {
    write_columns([busy_station])
    expect run_command("doors log --csv --daily-limit {each(1..=4)}").stdout.lines()[1]
      == "1,Station,S,21,12,73,0.00,73.00,estimate"
  })
}

test "a limit that no day reaches changes nothing, however large" with scenarios {
  with_tool(() => {
    write_columns([busy_station])
    option = each("", "--daily-limit 1000", "--daily-limit {"9".repeat(30)}")
    expect run_command("doors log --csv {option}") == CommandResult {
      stdout: """
        rank,site,size,days,full_days,seen,lost,demand,kind
        1,Station,S,21,12,73,21.35,94.35,estimate

        """,
    }
  })
}

test "the lowest limit that no day's demand exceeds changes nothing" (seed: u16) with scenarios {
  set_time_limit(120s)
  drawn = Network { ..draw_limited_network(seed), daily_limit: none }
  var peak = 1.0
  for size in 0..network.size_names.size {
    lockers = drawn.lockers.filter(locker => locker.has_size(size))
    for loss in plain_fit.losses(lockers.map(locker => drawn.records(locker, size)), none) {
      peak = max(peak, loss.peak)
    }
  }

  with_tool(() => {
    write_network(drawn, seed)
    command = "doors log {drawn.options()}"
    expect run_command("{command} --daily-limit {peak.ceil()}") == run_command(command)
  })
}

test "the ranking goes by the cut losses" with scenarios {
  with_tool(() => {
    write_columns([
      busy_station,
      Column {
        site: "Market",
        size: "S",
        doors: 2,
        deposits: "2 1 2 2 2 1 2 1 2 2 1 1 2 2 1 1 1 1 1 1 1",
      },
    ])
    expect run_command("doors log --daily-limit 4") == CommandResult {
      stdout: """
        2026-03-02 to 2026-03-22 (UTC)

        Sites ranked for extra columns of doors
        Rank  Site     Days  Seen  Lost  Lost a week  Worst size
           1  Market     21    30  6.75         2.25  S
           2  Station    21    73  0.00         0.00  S

        Demand by size
        Site     Size  Full days  Seen  Lost  Demand
        Market   S          9/21    30  6.75   36.75
        Station  S         12/21    73  0.00   73.00

        """,
    }
  })
}

test "each size has the limit to itself, and the worst goes by the cut losses" with scenarios {
  with_tool(() => {
    write_columns([
      Column {
        site: "Station",
        size: "S",
        doors: 3,
        deposits: "3 3 3 3 2 3 3 3 2 3 3 3 3 3 2 3 2 2 2 3 2",
      },
      Column {
        site: "Station",
        size: "L",
        doors: 1,
        deposits: "1 1 1 0 1 0 1 1 0 1 1 0 1 0 0 1 0 1 1 1 0",
      },
    ])
    expect run_command("doors log --daily-limit 3") == CommandResult {
      stdout: """
        2026-03-02 to 2026-03-22 (UTC)

        Sites ranked for extra columns of doors
        Rank  Site     Days  Seen  Lost  Lost a week  Worst size
           1  Station    21    69  7.99         2.66  L

        Demand by size
        Site     Size  Full days  Seen  Lost  Demand
        Station  S         10/21    56  0.00   56.00
        Station  L         13/21    13  7.99   20.99

        """,
    }
  })
}

test "the losses and the ranking match the model under a daily limit" (seed: u16) with scenarios {
  set_time_limit(120s)
  drawn = draw_limited_network(seed)
  check_losses(drawn, seed)
  check_ranking(drawn, seed)
}

test "a limit leaves a site that always filled first, with its lower bound" with scenarios {
  with_tool(() => {
    write_columns([
      Column { site: "Kiosk", size: "S", doors: 2, deposits: "2 2 2 2 2 2 2 2 2 2 2 2 2 2" },
      Column { site: "Station", size: "S", doors: 3, deposits: "3 2 3 3 2 3 2 2 3 2 2 3 2 3" },
      Column { site: "Library", size: "S", doors: 3, deposits: "1 2 1 1 0 1 1 1 1 0 1 1 2 1" },
    ])
    expect run_command("doors log --daily-limit 3") == CommandResult {
      stdout: """
        2026-03-02 to 2026-03-15 (UTC)

        Sites ranked for extra columns of doors
        Rank  Site     Days  Seen     Lost  Lost a week  Worst size
           1  Kiosk      14    28  >= 0.00      >= 0.00  all (always filled)
           2  Station    14    35     0.00         0.00  S
           3  Library    14    14     0.00         0.00  none

        Demand by size
        Site     Size  Full days  Seen     Lost    Demand
        Kiosk    S         14/14    28  >= 0.00  >= 28.00
        Station  S          7/14    35     0.00     35.00
        Library  S          0/14    14     0.00     14.00

        {lower_bound_note}

        """,
    }
  })
}

test "a daily limit never raises a loss, and changes no count, mark or warning" (seed: u16)
    with scenarios {
  drawn = draw_limited_network(seed)
  with_report(drawn, seed, (_, rows) => {
    plain = run_command("doors log --csv {Network { ..drawn, daily_limit: none }.options()}")
    expect run_command("doors log {drawn.options()}").stderr == plain.stderr
    uncut = csv_rows(plain).sorted_by(row => (row.site, row.size))
    expect rows.size == uncut.size
    for at, row in rows.sorted_by(row => (row.site, row.size)) {
      expect row == Row { ..uncut[at], rank: row.rank, lost: row.lost, demand: row.demand }
      expect 0 <= row.lost <= uncut[at].lost
    }
  })
}
