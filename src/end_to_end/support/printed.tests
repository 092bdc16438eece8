// Reads what the command prints, and words what it should print.
import csv
import server/scenarios { CommandResult }

// A row of the CSV report. `lost` and `demand` are in hundredths.
pub data Row {
  rank: Int,
  site: Text,
  size: Text,
  days: Int,
  full_days: Int,
  seen: Int,
  lost: Int,
  demand: Int,
  is_lower_bound: Bool,
  outage_days: Int?,  // only with --outages
}

// The cells of a row that need no fit.
pub data Counts { days: Int, full_days: Int, seen: Int, outage_days: Int? }

pub fn Row.counts(self) -> Counts {
  Counts { days: @days, full_days: @full_days, seen: @seen, outage_days: @outage_days }
}

// Reads the rows below the header. A cell that isn't written just as it should be fails the test.
pub fn csv_rows(outcome: CommandResult) -> List<Row> {
  csv.rows(outcome.stdout, ',')[1..].map(cells => read_row(cells))
}

fn read_row(cells: [Text]) -> Row {
  [rank, site, size, days, full_days, seen, lost, demand, kind, ..] =
    cells else panic("a row has at least nine cells")
  Row {
    rank: count(rank),
    site,
    size,
    days: count(days),
    full_days: count(full_days),
    seen: count(seen),
    lost: hundredths(lost),
    demand: hundredths(demand),
    is_lower_bound: match kind[..] {
      "lower_bound" => true
      "estimate" => false
      else => panic("that's a kind")
    },
    outage_days: match cells[9..] {
      [] => none
      [cell] => count(cell)
      else => panic("a row has at most ten cells")
    },
  }
}

fn count(cell: Str) -> Int {
  if cell.to_int() is some(number) and cell == "{number}" { return number }
  panic("that's a count")
}

pub fn hundredths(cell: Str) -> Int {
  if cell.replace(".", "").to_int() is some(amount) and cell == figure(amount) { return amount }
  panic("that's a figure")
}

pub fn figure(amount: Int) -> Text { "{amount / 100}.{(amount % 100).zero_pad(2)}" }

pub const lower_bound_note = """
  >= marks a lower bound. Some days that filled had no days with room to be compared with, so
  nothing is counted as lost on them, and the true figure may be far higher.
  """

pub fn refusal(exit_code: u8, message: Str) -> CommandResult {
  CommandResult { exit_code, stderr: "locker-demand: {message}\n" }
}

pub fn gap_warning(before: Str, after: Str) -> Text {
  "locker-demand: warning: no site has an event between {before} and {after}, "
    + "and those days count (see --from and --to)\n"
}

pub fn end_warning(last_event: Str) -> Text {
  "locker-demand: warning: the log's last event is on {last_event}, "
    + "and the period's days after it count (see --to)\n"
}

pub fn quiet_warning(site: Str, when: Str) -> Text {
  "locker-demand: warning: site {site} has no event {when}, and those days count\n"
}

pub fn unused_warning(site: Str, names: Str) -> Text {
  "locker-demand: warning: site {site} has compartments that may be out of service: {names}\n"
}
