// locker-demand COMPARTMENTS EVENTS
//
// Runs the steps in order, prints what they find, and chooses the exit code.
import cli
import io
import system
import time
import tzdata
import unicode
import ./days
import ./estimate { DailyLimit }
import ./failure { Failure }
import ./input
import ./period { Period }
import ./ranking
import ./report
import ./warnings

// Estimates the parcels that full lockers turned away, and ranks sites for extra doors.
data Options {
  compartments: cli.File,  // a CSV file with the columns site, compartment and size
  events: cli.File,  // a CSV file with time, site, compartment, event and, optionally, parcel_size
  outages: cli.File?,  // a CSV file with site, compartment, from and to, for doors out of service
  sizes: Text = "XS,S,M,L,XL",  // the names of the sizes, smallest first
  zone: Text = "UTC",  // the sites' time zone, such as Europe/Paris
  from: time.Date?,  // the first day to analyze (the log's first by default)
  to: time.Date?,  // the last day to analyze (the log's last by default)
  daily_limit: Text?,  // cut each size's demand at a site to N a day, but never below its deposits
  csv: Bool,  // print CSV, with a row for each site and size
}

Options is cli.Cli {
  compartments as "COMPARTMENTS",
  events as "EVENTS",
  outages as "--outages FILE",
  sizes as "--sizes NAMES",
  zone as "--zone ZONE",
  from as "--from DATE",
  to as "--to DATE",
  daily_limit as "--daily-limit N"
}

// `cli.read` keeps just the last value of an option, and its help says that a List can be repeated.
// So this counts the uses itself. After `--`, every argument is an operand.
fn refuse_second_outages() {
  args = Env.args()
  end = args.find_where(arg => arg == "--") else args.size
  if args[..end].count(arg => arg == "--outages" or arg.starts_with("--outages=")) > 1 {
    fail Failure.cannot_start("--outages can only be given once, so put all the rows in one file")
  }
}

fn parse_sizes(list: Str) -> List<Text> {
  names: List<Text> = list.split(',').map(name => copy name.trim())
  if names.has("") or Set.of(names.map(name => unicode.fold_simple(name))).size < names.size {
    fail Failure.cannot_start("--sizes needs different names, with commas between them")
  }

  names
}

// A number that's too large for a Size is read as the largest, since neither would cut any day.
fn parse_limit(option: Text?) -> DailyLimit? {
  digits = try option
  if digits.bytes.parse_size_clamped() is some(limit) and limit >= 1 { return limit }
  fail Failure.cannot_start("--daily-limit needs a whole number, 1 or more")
}

fn choose_period(options: Options, dates: [time.Date]) -> Period {
  proved require period.are_in_order(dates)
  claim if succeeds { not result.is_too_long() }

  chosen = Period.choose(dates, options.from, options.to)
    else fail Failure.cannot_start("--from and --to leave no days to analyze")
  if chosen.is_too_long() {
    fail Failure.cannot_start(
      "the period from {chosen.first} to {chosen.last} has more than "
        + "{period.max_days.with_commas()} days (see --from and --to)"
    )
  }

  chosen
}

// Prints one line on standard error, with any control characters escaped.
fn warn(message: Str) {
  Log.line("locker-demand: warning: {system.unquoted_line(message)}")
}

fn run(options: Options) {
  refuse_second_outages()
  size_names = parse_sizes(options.sizes)
  limit = parse_limit(options.daily_limit)
  local = tzdata.load(options.zone)
    else fail Failure.cannot_start("--zone: \"{options.zone}\" isn't a time zone")

  files = input.Files {
    compartments: options.compartments,
    events: options.events,
    outages: options.outages,
  }

  (sites, dates) = input.read(files, size_names, local)
  chosen = choose_period(options, dates)

  calendar = days.calendar(chosen.first, chosen.last, local)
  for warning in warnings.find(sites, dates, chosen, calendar) { warn(warning) }

  ranked = ranking.rank_sites(sites, size_names.size, calendar, limit)
  has_outages = options.outages is not none
  output = if options.csv {
    report.as_csv(ranked, size_names, has_outages)
  } else {
    tables = report.as_tables(ranked, size_names, has_outages)
    "{chosen.first} to {chosen.last} ({options.zone})\n\n{tables}"
  }

  io.with_stdout(printer => printer(output)) catch e {
    fail Failure.write_failed("the output is incomplete: {e.text()}")
  }
}

// Prints the message on standard error, with any control characters escaped, and returns the code.
fn report_error(exit_code: u8, message: Str) -> u8 {
  io.report(exit_code, "locker-demand: {system.unquoted_line(message)}")
}

pub fn main() -> u8 {
  options = cli.read<Options>("locker-demand") catch e { return cli.report(e) }
  run(options) catch failure {
    return match failure {
      :rejected(message) => report_error(1, message)
      :cannot_start(message) => report_error(2, message)
      :write_failed(message) => report_error(3, message)
    }
  }

  0
}
