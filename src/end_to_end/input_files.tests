// Tests how the compartments file and the log are read, and when they're rejected.
import server/scenarios { CommandResult, run_command, write_file }
import ./support/printed { csv_rows, refusal }
import ./support/tool { compartments, events, run_log, with_tool }
import ./support/two_sites { Door, Step, play, run_rows, size_letters }

test "a spreadsheet's export reads the same" with scenarios {
  with_tool(() => {
    export = "\u{feff}{events.replace(",", ", ").replace("\n", ",\"a\nnote\"\r\n")},\r\n"
    expect run_log(export) == run_command("doors log")
  })
}

test "columns come in any order, and sizes and events in any case" with scenarios {
  // Each has a door, the size of its parcels if the log gives it, and their dates in March.
  uses: List<(Str, Str, List<Int>)> = [
    ("B1", "big", [15]),
    ("B1", "SMALL", [2, 12]),
    ("B1", "", [4, 6, 10]),
    ("A2", "", [2, 5, 9, 12, 14]),
    ("A1", "", [2, 3, 4, 5, 6, 7, 9, 10, 11, 12, 13, 14]),
  ]

  var log = "site,note,event,compartment,parcel_size,time\n"
  for (door, parcel_size, dates) in uses {
    for date in dates {
      log.add("Station,,Pickup,{door},,2026-03-{date.zero_pad(2)} 18:00\n")
      log.add("Station,,Deposit,{door},{parcel_size},2026-03-{date.zero_pad(2)} 10:00\n")
    }
  }

  with_tool(() => {
    write_file("doors", "site,compartment,size\nStation,A1,small\nStation,A2,Small\nStation,B1,BIG")
    write_file("log", log)
    expect run_command("doors log --sizes Small,Big") == CommandResult {
      stdout: """
        2026-03-02 to 2026-03-15 (UTC)

        Sites ranked for extra columns of doors
        Rank  Site     Days  Seen  Lost  Lost a week  Worst size
           1  Station    14    23  4.01         2.00  Small

        Demand by size
        Site     Size   Full days  Seen  Lost  Demand
        Station  Small       2/14    19  2.46   21.46
        Station  Big         6/14     4  1.55    5.55

        """,
    }
  })
}

test "sizes ignore case in any alphabet" with scenarios {
  with_tool(() => {
    write_file("doors", compartments.replace("2,L", "2,ÉNORME"))
    expect run_command("doors log --sizes S,M,énorme --csv").stdout
      .contains("2,Station,énorme,8,1,1,")
    expect run_command("doors log --sizes S,M,énorme,ÉNORME")
      == refusal(2, "--sizes needs different names, with commas between them")
  })
}

test "the report follows the rules, whatever the order of the rows" (steps: List<Step>, seed: u8)
    with scenarios {
  world = play(steps)
  with_tool(() => {
    outcome = run_rows(world.rows, seed)
    expect outcome.exit_code == 0 and outcome == run_rows(world.rows, -1)
    rows = csv_rows(outcome)
    expect rows.map(row => row.site + row.size).sorted() == ["AM", "AS", "BL", "BS"]
    for row in rows {
      size = size_letters.find(row.size) else panic("that's a size")
      deposits = world.deposits.count(deposit => deposit.site == row.site and deposit.size == size)
      expect row.days == world.ticks.size / 2 and row.seen == deposits
      expect row.full_days == world.full_days(row.site, size) and row.outage_days is none
      expect row.demand >= 100 * deposits
      if row.full_days == row.days { expect row.is_lower_bound and row.demand == 100 * deposits }
      if row.full_days == 0 { expect not row.is_lower_bound and row.lost == 0 }
    }
  })
}

test "a log that puts two parcels in one compartment is rejected" with scenarios {
  with_tool(() => {
    expect run_log("{events}\n2026-03-05T10:00Z,Market,1,deposit")
      == refusal(1, `other: line 7: this deposit puts two parcels in compartment "1" at "Market"`)
  })
}

test "the later of two parcels is the one that's rejected, even on an earlier line" with scenarios {
  with_tool(() => {
    log = """
      time,site,compartment,event
      2026-03-03 10:00,Market,1,deposit
      2026-03-02 10:00,Market,1,deposit
      2026-03-04 18:00,Market,1,pickup
      """
    expect run_log(log)
      == refusal(1, `other: line 2: this deposit puts two parcels in compartment "1" at "Market"`)
  })
}

test "a deposit into any full compartment is rejected" (steps: List<Step>, door: Door, seed: u8)
    with scenarios {
  var world = play(steps)
  if not world.held[Int(door)] { world.use(door, false) }
  world.log(door, "deposit")
  with_tool(() => {
    outcome = run_rows(world.rows, seed)
    expect outcome.exit_code == 1 and outcome.stdout == ""
    expect outcome.stderr.contains("two parcels in compartment \"{door.name}\"")
  })
}

test "a second pickup of one parcel is rejected" with scenarios {
  with_tool(() => {
    log = """
      time,site,compartment,event
      2026-03-02 10:00,Market,1,deposit
      2026-03-02 18:00,Market,1,pickup
      2026-03-03 18:00,Market,1,pickup
      """
    expect run_log(log) == refusal(
      1,
      `other: line 4: this pickup is from compartment "1" at "Market", which is empty`,
    )
  })
}

test "a file that isn't a log is rejected" with scenarios {
  with_tool(() => {
    expect run_log("") == refusal(1, "other: there are no events")
    expect run_log("{events}\na,b")
      == refusal(1, "other: line 7: a row has a different number of cells than the header")
    expect run_log("{events}\n\"a,b") == refusal(1, "other: line 7: a quote isn't closed")
    expect run_log(compartments)
      == refusal(1, "other: line 2: column time: there's no column with this name")
  })
}

test "neither of the other files passes with just one line" with scenarios {
  with_tool(() => {
    (name, lines) = each(("doors", compartments.lines()), ("log", events.lines()))
    write_file(name, each("", lines[0], lines[1], "ERROR: permission denied"))
    outcome = run_command("doors log")
    expect outcome.exit_code == 1 and outcome.stdout == ""
  })
}

test "a damaged log is read or rejected" (position: u16, new_byte: u8?) with scenarios {
  var log = copy events.bytes
  index = Int(position) % log.size
  if new_byte is some(byte) { log[index] = byte } else { log.truncate(index) }
  with_tool(() => {
    write_file("log", log)
    outcome = run_command("doors log --from 2026-03-01 --to 2026-03-31")
    expect outcome.exit_code == if outcome.stdout.is_empty() { 1 } else { 0 }
  })
}
