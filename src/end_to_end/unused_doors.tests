// Tests the warning about compartments that may be out of service.
import server/scenarios { CommandResult, run_command }
import ./support/columns {
  Column, dead_doors, library, often_full, quiet_library, two_small, write_columns,
}
import ./support/printed { end_warning, unused_warning }
import ./support/tool { append_to_log, run_outages, with_tool }

test "dead doors that hide seven full days get a warning, and still count as empty" with scenarios {
  with_tool(() => {
    write_columns([often_full, quiet_library, dead_doors])
    expect run_command("doors log") == CommandResult {
      stdout: """
        2026-03-02 to 2026-03-14 (UTC)

        Sites ranked for extra columns of doors
        Rank  Site     Days  Seen  Lost  Lost a week  Worst size
           1  Library    13    21  1.00         0.54  M
           2  Station    13    19  0.00         0.00  none

        Demand by size
        Site     Size  Full days  Seen  Lost  Demand
        Library  M          1/13    21  1.00   22.00
        Station  M          0/13    19  0.00   19.00
        Station  L          0/13     0  0.00    0.00

        """,
      stderr: unused_warning("Station", "L1, L2"),
    }

    // They hide only six of this period's days.
    expect run_command("doors log --from 2026-03-03").stderr == ""
  })
}

test "unused doors that hide nothing get no warning" with scenarios {
  with_tool(() => {
    // Station's parcels wouldn't fit in these doors. Or it has room without them.
    write_columns(
      each(
        [often_full, Column { ..dead_doors, size: "S" }],
        [Column { ..library, site: "Station" }, dead_doors],
      )
    )
    expect run_command("doors log").stderr == ""
  })
}

test "a door with any event isn't unused, even if that's outside the period" with scenarios {
  with_tool(() => {
    write_columns([often_full, Column { ..dead_doors, doors: 1 }])
    append_to_log(
      each(
        "2026-03-01 10:00,Station,L1,pickup,\n",
        "2026-03-20 10:00,Station,L1,deposit,\n",
        "2026-03-05 10:00,Station,L1,deposit,\n2026-03-05 10:00,Station,L1,pickup,\n",
      )
    )
    expect run_command("doors log --from 2026-03-02 --to 2026-03-14").stderr == ""
  })
}

// The unused doors are small, so they hide nothing of the medium size.
test "a size that keeps its row by its parcels alone can cause the warning" with scenarios {
  with_tool(() => {
    write_columns([Column { ..often_full, parcel_size: "S" }, Column { ..dead_doors, size: "S" }])
    expect run_command("doors log").stderr == unused_warning("Station", "S1, S2")
  })
}

test "one warning lists all the unused doors by code point, however many" with scenarios {
  with_tool(() => {
    write_columns([
      Column { ..dead_doors, size: "s", doors: 1 },
      Column { ..often_full, parcel_size: "XS" },
      Column { ..dead_doors, doors: 400 },
    ])
    large = List.filled_by(400, index => "L{index + 1}").sorted().join(", ")
    expect large.starts_with("L1, L10, L100, L101, ")
    expect run_command("doors log").stderr == unused_warning("Station", "{large}, s1")
  })
}

// Without its unused door, Station would be closed from the 3rd to the 9th, and not full.
test "the warning about unused doors goes by the new full days, on the same days" with scenarios {
  with_tool(() => {
    write_columns([Column { ..two_small, deposits: "1 0 0 0 0 0 0 0 0" }])
    period = "--from 2026-03-03 --to 2026-03-09"
    quiet = end_warning("2026-03-02")
    expect run_outages("Station,S1,2026-03-03,", period).stderr
      == quiet + unused_warning("Station", "S2")
    expect run_outages("Station,S1,2026-03-04,", period).stderr == quiet

    // Once the door is known to be out of service, it hides nothing.
    write_columns([often_full, quiet_library, dead_doors])
    expect run_outages("Station,L1,,").stderr == unused_warning("Station", "L1, L2")
    expect run_outages("Station,L1,,\nStation,L2,,").stderr == ""
  })
}
