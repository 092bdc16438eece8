// locker-demand COMPARTMENTS EVENTS
//
// Runs the steps in order, prints what they find, and chooses the exit code.
import cli
import io
import system
import ./command_line { Options }
import ./days
import ./failure { Failure }
import ./input
import ./ranking
import ./report
import ./warnings

fn run(options: Options) {
  settings = options.check()
  (sites, dates) = input.read(options.files(), settings.size_names, settings.local)
  chosen = options.choose_period(dates)
  calendar = days.calendar(chosen.first, chosen.last, settings.local)
  for warning in warnings.find(sites, dates, chosen, calendar) { warn(warning) }

  ranked = ranking.rank_sites(sites, settings.size_names.size, calendar, settings.limit)
  has_outages = options.outages is not none
  if options.csv {
    print(report.as_csv(ranked, settings.size_names, has_outages))
  } else {
    tables = report.as_tables(ranked, settings.size_names, has_outages)
    print("{chosen.first} to {chosen.last} ({options.zone})\n\n{tables}")
  }
}

fn print(output: Str) {
  io.with_stdout(printer => printer(output)) catch e {
    fail Failure.write_failed("the output is incomplete: {e.text()}")
  }
}

// Prints one line on standard error, with any control characters escaped.
fn warn(message: Str) {
  Log.line("locker-demand: warning: {system.unquoted_line(message)}")
}

// Prints the message on standard error, with any control characters escaped, and returns the code.
fn report_error(exit_code: u8, message: Str) -> u8 {
  io.report(exit_code, "locker-demand: {system.unquoted_line(message)}")
}

pub fn main() -> u8 {
  options = cli.read<Options>("locker-demand") catch e { return cli.report(e) }
  run(options) catch failure {
    return match failure {
      :rejected(message) => report_error(1, message)
      :cannot_start(message) => report_error(2, message)
      :write_failed(message) => report_error(3, message)
    }
  }

  0
}
