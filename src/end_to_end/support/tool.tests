// Runs the real main on a simulated machine, whose files "doors" and "log" start as a small sample.
import time
import server/scenarios { CommandResult, run_command, write_file }
import /src/main
import ./printed { unused_warning }

pub const compartments = """
  site,compartment,size
  Station,1,S
  Station,2,L
  Market,1,M
  Library,1,S
  Library,2,S
  Depot,1,S
  """

// Station's large compartment is full on one of two Mondays, and Market is never empty.
pub const events = """
  time,site,compartment,event
  2026-03-02T09:00Z,Station,2,deposit
  2026-03-02T10:00Z,Market,1,deposit
  2026-03-02T11:00Z,Library,1,deposit
  2026-03-02T17:00Z,Station,2,pickup
  2026-03-09T12:00Z,Library,1,pickup
  """

// Library's first compartment is full on all eight days, and its second is never used.
pub const library_warning = unused_warning("Library", "2")

pub fn with_tool(scene: fn()) {
  scenarios.run(
    main.main,
    autostart: false,
    files: [("doors", compartments), ("log", events)],
    scene,
  )
}

pub fn run_log(log: Str) -> CommandResult {
  write_file("other", log)
  run_command("doors other")
}

pub fn run_outages(rows: Str, options: Str = "") -> CommandResult {
  write_file("outages", "site,compartment,from,to\n{rows}")
  run_command("doors log --outages outages {options}".trim())
}

pub fn append_to_log(rows: Str) {
  log = scenarios.read_file("log") else panic("it was written")
  write_file("log", "{log}{rows}")
}

pub type DayNumber = Int where 0 <= it < 28

// Day 0 is Monday 2 March.
pub fn date_of(day: Int) -> time.Date { time.date(Moment.from_seconds(1_772_409_600) + 24h * day) }
