// Tests the warnings together: that just those that are due are given, and in what order.
import server/scenarios { run_command }
import ./support/columns { Column, dead_doors, library, station, write_columns }
import ./support/drawn { write_network }
import ./support/network { Clocks, Network, date_text }
import ./support/printed { end_warning, gap_warning, quiet_warning, unused_warning }
import ./support/tool { run_log, with_tool }

fn site_warnings(drawn: Network, locker: network.Locker) -> Text {
  var expected = ""
  busy_days = drawn.event_days(drawn.lockers.filter(other => other.name != locker.name))
  for quiet in drawn.silences([locker]) {
    if quiet.days.count(day => busy_days.has(day)) < 7 { continue }
    expected.add(quiet_warning(locker.name, match quiet.after {
      some(after) => "between {date_text(quiet.before)} and {date_text(after)}"
      none => "after {date_text(quiet.before)}"
    }))
  }

  reduced = locker.without_unused()
  would_fill = [0, 1, 2].any(size => {
    reduced.has_size(size)
      and drawn.records(locker, size).all(day => not day.is_full)
      and drawn.records(reduced, size).count(day => day.is_full) >= 7
  })

  if would_fill {
    expected.add(unused_warning(locker.name, locker.unused_doors().join(", ")))
  }

  expected
}

test "the log's warnings come first, then each site's silences and its doors" with scenarios {
  with_tool(() => {
    write_columns([
      Column { ..station, deposits: "2 2 2 2 2 2 2" },
      dead_doors,
      Column { ..station, site: "Zoo", deposits: "1 0 0 0 0 0 0 0 1" },
      Column { ..library, doors: 1, deposits: "1 1 1 1 1 1 1 1 1 1 1 1 1 1 1 1" },
    ])
    expect run_command("doors log --to 2026-03-31").stderr
      == end_warning("2026-03-17")
        + quiet_warning("Station", "after 2026-03-08")
        + unused_warning("Station", "L1, L2")
        + quiet_warning("Zoo", "between 2026-03-02 and 2026-03-10")
        + quiet_warning("Zoo", "after 2026-03-10")
  })
}

test "sites' warnings go by their names' code points, and each takes one line" with scenarios {
  with_tool(() => {
    names = ["Étoile", "annex", "\"Gare\n\u{1b}[1m\"", "Zoo"]
    write_columns(names.map(name => Column { ..station, site: name, deposits: "1" }) + [library])
    expect run_command("doors log").stderr
      == [`Gare\x0a\x1b[1m`, "Zoo", "annex", "Étoile"]
        .map(name => quiet_warning(name, "after 2026-03-02"))
        .join("")

    // An error escapes the name in the same way.
    expect run_log("time,site,compartment,event\n2026-03-02 10:00,{names[2]},X,pickup").stderr
      .contains(`Gare\x0a\x1b[1m`)
  })
}

test "the warnings are exactly those that are due, in order" (seed: u16) with scenarios {
  var drawn = Network.draw(each(Clocks.all), seed)
  drawn.add_unused_doors(seed)
  if each(false, true) { drawn.add_outages(seed) }
  some((first, last)) = drawn.period() else return
  if first > last { return }
  var expected = ""
  for quiet in drawn.silences(drawn.lockers) {
    if quiet.days.size < 7 { continue }
    expected.add(match quiet.after {
      some(after) => gap_warning(date_text(quiet.before), date_text(after))
      none => end_warning(date_text(quiet.before))
    })
  }

  for locker in drawn.lockers { expected.add(site_warnings(drawn, locker)) }
  with_tool(() => {
    write_network(drawn, seed)
    outcome = run_command("doors log {drawn.options()}")
    expect outcome.exit_code == 0 and outcome.stderr == expected
  })
}
