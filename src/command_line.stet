// Declares the options, whose comments are the text of --help, and checks them.
import cli
import time
import tzdata
import unicode
import zone
import ./estimate { DailyLimit }
import ./failure { Failure }
import ./input { Files }
import ./period { Period }

// Estimates the parcels that full lockers turned away, and ranks sites for extra doors.
pub data Options {
  compartments: cli.File,  // a CSV file with the columns site, compartment and size
  events: cli.File,  // a CSV file with time, site, compartment, event and, optionally, parcel_size
  outages: cli.File?,  // a CSV file with site, compartment, from and to, for doors out of service
  sizes: Text = "XS,S,M,L,XL",  // the names of the sizes, smallest first
  zone: Text = "UTC",  // the sites' time zone, such as Europe/Paris
  from: time.Date?,  // the first day to analyze (the log's first by default)
  to: time.Date?,  // the last day to analyze (the log's last by default)
  daily_limit: Text?,  // cut each size's demand at a site to N a day, but never below its deposits
  csv: Bool,  // print CSV, with a row for each site and size
}

pub Options is cli.Cli {
  compartments as "COMPARTMENTS",
  events as "EVENTS",
  outages as "--outages FILE",
  sizes as "--sizes NAMES",
  zone as "--zone ZONE",
  from as "--from DATE",
  to as "--to DATE",
  daily_limit as "--daily-limit N"
}

// The options that have to be parsed.
pub data Settings { size_names: List<Text>, limit: DailyLimit?, local: zone.Zone }

// Makes the checks that need no file.
pub fn Options.check(self) -> Settings {
  refuse_second_outages()
  Settings {
    size_names: parse_sizes(@sizes),
    limit: parse_limit(@daily_limit),
    local: tzdata.load(@zone)
      else fail Failure.cannot_start("--zone: \"{@zone}\" isn't a time zone"),
  }
}

pub fn Options.files(self) -> Files {
  Files { compartments: @compartments, events: @events, outages: @outages }
}

// `dates` has the dates with an event.
pub fn Options.choose_period(self, dates: [time.Date]) -> Period {
  proved require period.are_in_order(dates)
  claim if succeeds { not result.is_too_long() }

  chosen = Period.choose(dates, @from, @to)
    else fail Failure.cannot_start("--from and --to leave no days to analyze")
  if chosen.is_too_long() {
    fail Failure.cannot_start(
      "the period from {chosen.first} to {chosen.last} has more than "
        + "{period.max_days.with_commas()} days (see --from and --to)"
    )
  }

  chosen
}

// `cli.read` keeps just the last value of an option, and its help says that a List can be repeated.
// So this counts the uses itself. After `--`, every argument is an operand.
fn refuse_second_outages() {
  args = Env.args()
  end = args.find_where(arg => arg == "--") else args.size
  if args[..end].count(arg => arg == "--outages" or arg.starts_with("--outages=")) > 1 {
    fail Failure.cannot_start("--outages can only be given once, so put all the rows in one file")
  }
}

fn parse_sizes(list: Str) -> List<Text> {
  names: List<Text> = list.split(',').map(name => copy name.trim())
  if names.has("") or Set.of(names.map(name => unicode.fold_simple(name))).size < names.size {
    fail Failure.cannot_start("--sizes needs different names, with commas between them")
  }

  names
}

// A number that's too large for a Size is read as the largest, since neither would cut any day.
fn parse_limit(option: Text?) -> DailyLimit? {
  digits = try option
  if digits.bytes.parse_size_clamped() is some(limit) and limit >= 1 { return limit }
  fail Failure.cannot_start("--daily-limit needs a whole number, 1 or more")
}
