// Reads the planner's CSV files. This is the only module that touches files.
import cli
import csv
import io
import time
import zone
import ./failure { Failure }
import ./period
import ./records { CompartmentRow, EventRow, OutageRow, Records, Rejection }
import ./site { Site }

pub data Files { compartments: cli.File, events: cli.File, outages: cli.File? }

// Returns the sites in order of name, and the dates that have an event at any of them.
pub fn read(
  files: Files,
  size_names: List<Text>,
  local: zone.Zone,
) -> (List<Site>, List<time.Date>) {
  claim if succeeds { result.1.size > 0 and period.are_in_order(result.1) }

  var found = Records(size_names, local)
  read_rows<CompartmentRow>(files.compartments, (row, line) => found.add_compartment(row, line))
  if files.outages is some(file) { read_outages(file, edit found) }
  read_rows<EventRow>(files.events, (row, line) => found.add_event(row, line))
  dates = found.event_dates()
  sites = found.into_sites() catch rejection { fail rejected(files.events, rejection) }
  if dates.is_empty() {
    fail Failure.rejected("{files.events.text()}: there are no events")
  }

  (sites, dates)
}

const blank = ascii_set(" \t")  // what `trim_cells` removes

// A missing column only shows when a row is read, and this is the one file that needn't have any.
fn read_outages(file: cli.File, edit found: Records) {
  var rows = csv.named_line_reader(',')
  read_with<OutageRow>(edit rows, file, (row, line) => found.add_outage(row, line))
  header = rows.names.map(name => copy name.trim_chars(blank))
  if not csv.column_names<OutageRow>().all(name => header.has(name)) {
    fail Failure.rejected(
      "{file.text()}: there's no header with the columns site, compartment, from and to"
    )
  }
}

// Passes each row of a CSV file to `add`, with its line number.
fn read_rows<T: csv.Csv + Owned>(file: cli.File, add: fn(T, Int) fails Rejection) {
  var rows = csv.named_line_reader(',')
  read_with<T>(edit rows, file, add)
}

// Does the same with the caller's reader, which then has the header.
fn read_with<T: csv.Csv + Owned>(
  edit rows: csv.LineReader,
  file: cli.File,
  add: fn(T, Int) fails Rejection,
) {
  {
    io.reader(file.path()).each_line(line => handle_row<T>(rows.add_line(line), rows, add))
    handle_row<T>(rows.end(), rows, add)
  } catch e {
    fail match e {
      io.Error(reason) => Failure.cannot_start("{reason}")
      Rejection(rejection) => rejected(file, rejection)
    }
  }
}

fn handle_row<T: csv.Csv + Owned>(
  outcome: csv.LineResult,
  rows: csv.LineReader,
  add: fn(T, Int) fails Rejection,
) {
  match outcome {
    :need_input => {}
    :invalid(kind) => fail Rejection { line: rows.error_line(), message: "{kind.message()}" }
    :row => {
      options = csv.RecordOptions { allow_missing: ["parcel_size"], trim_cells: true }
      row = rows.decode<T>(options) catch e {
        fail Rejection { line: rows.line, message: "column {e.column}: {e.message}" }
      }

      add(row, rows.line)
    }
  }
}

fn rejected(file: cli.File, rejection: Rejection) -> Failure {
  :rejected("{file.text()}: line {rejection.line}: {rejection.message}")
}
