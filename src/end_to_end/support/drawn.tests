// Runs the command on a drawn network, and compares its report with the slow models.
import server/scenarios { run_command, write_file }
import ./network { Clocks, Network }
import ./plain_fit
import ./printed { Row, csv_rows, figure }
import ./tool { with_tool }

// Each network is tried without outages, and with them.
pub fn draw_network(seed: Int) -> Network {
  var drawn = Network.draw(each(Clocks.all), seed)
  if each(false, true) { drawn.add_outages(seed) }
  drawn
}

pub fn write_network(drawn: Network, seed: Int) {
  (doors, log) = drawn.files(seed)
  write_file("doors", doors)
  write_file("log", log)
  if drawn.outages is some(outages) { write_file("outages", outages) }
}

// Runs the command on a drawn network. If that has days to analyze, it passes on the lines of the
// report and the rows of the CSV.
pub fn with_report(drawn: Network, seed: Int, check: fn([Str], [Row])) {
  with_tool(() => {
    write_network(drawn, seed)
    outcome = run_command("doors log {drawn.options()}")
    expect outcome.exit_code == match drawn.period() {
      none => 1
      some((first, last)) => if first > last { 2 } else { 0 }
    }

    if outcome.exit_code != 0 { return }
    check(outcome.stdout.lines(), csv_rows(run_command("doors log {drawn.options()} --csv")))
  })
}

pub fn check_losses(drawn: Network, seed: Int) {
  with_report(drawn, seed, (_, rows) => {
    for size, name in network.size_names {
      lockers = drawn.lockers.filter(locker => locker.has_size(size))
      records = lockers.map(locker => drawn.records(locker, size))
      for at, loss in plain_fit.losses(records, drawn.daily_limit) {
        row = rows.first_where(row => row.site == lockers[at].name and row.size == name)
          else panic("it has a row")
        expect (F64(row.lost) - 100.0 * loss.parcels).abs() <= 0.501
        expect row.demand == 100 * row.seen + row.lost
        expect row.is_lower_bound == (loss.is_lower_bound or drawn.always_filled(lockers[at], size))
      }
    }
  })
}

pub fn check_ranking(drawn: Network, seed: Int) {
  with_report(drawn, seed, (lines, rows) => {
    entries = drawn.lockers.map(locker => {
      expected_entry(drawn, locker, rows.filter(row => row.site == locker.name))
    })

    for at, entry in entries.sorted_by(entry => (entry.order, entry.site[..])) {
      expect lines[4 + at].words().list().join(" ") == "{at + 1} {entry.line}"
      expect rows.all(row => (row.rank == at + 1) == (row.site == entry.site))
      if entry.line.ends_with("(always filled)") { expect entry.line.contains(">= 0.00 >= 0.00") }
    }
  })
}

// A site's line in the ranking, without its rank, and what decides its place.
data Entry { site: Text, line: Text, order: (Int, Int, Bool, Int) }

// `sizes` is the site's rows of the CSV, whose figures other tests check.
fn expected_entry(drawn: Network, locker: network.Locker, sizes: [Row]) -> Entry {
  days = drawn.records(locker, 0).size
  seen = sizes.sum(row => row.seen)
  lost = sizes.sum(row => row.lost)
  weekly = [lost, 100 * seen].map(
    amount => amount.mul_div(drawn.week(locker), max(days, 1), :half_even) else panic("that fits")
  )
  had_full_day = sizes.filter(row => row.full_days > 0)
  always = sizes.filter(row => {
    drawn.always_filled(locker, network.size_names.find(row.size) else panic("that's a size"))
  })

  has_only_bounds = days > 0 and sizes.all(row => row.is_lower_bound)
  worst: Text = if days == 0 {
    if drawn.has_opened(locker) { "closed" } else { "no events" }
  } else if always.size == sizes.size {
    "all (always filled)"
  } else if has_only_bounds {
    "all (too full to estimate)"
  } else if (always.first() else had_full_day.min_by(row => -row.lost)) is some(row) {
    row.size
  } else {
    "none"
  }

  group = if always.size == sizes.size { 0 } else if has_only_bounds { 1 } else { 2 }
  mark = if sizes.any(row => row.is_lower_bound) { ">= " } else { "" }
  Entry {
    site: locker.name,
    line: "{locker.name} {days} {seen} {mark}{figure(lost)} {mark}{figure(weekly[0])} {worst}",
    order: (group, -weekly[0], had_full_day.is_empty(), -weekly[1]),
  }
}
