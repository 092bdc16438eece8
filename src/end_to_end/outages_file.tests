// Tests how the outages file is read, and when it's refused.
import random
import server/scenarios { CommandResult, run_command, write_file }
import ./support/columns { two_small, write_columns }
import ./support/printed { refusal }
import ./support/tool { events, run_outages, with_tool }

fn bad_outage(line: Int, message: Str) -> CommandResult {
  refusal(1, "outages: line {line}: {message}")
}

const no_header =
  refusal(1, "outages: there's no header with the columns site, compartment, from and to")

const outages_twice =
  refusal(2, "--outages can only be given once, so put all the rows in one file")

// Counting the first file rejects the log, the second is empty, and the third isn't there.
table Argument | text: Str {
  shut         | "--outages shut"
  shut_joined  | "--outages=shut"
  no_rows      | "--outages no_rows"
  missing      | "--outages=missing"
  zone         | "--zone UTC"
  limit        | "--daily-limit 9"
  as_csv       | "--csv"
}

test "an outage of something that isn't listed is rejected" with scenarios {
  with_tool(() => {
    expect run_outages("Depot,1,,\nMall,{each("", "1")},,")
      == bad_outage(3, `site "Mall" isn't in the compartments file`)
    expect run_outages("Depot,2,,")
      == bad_outage(2, `compartment "2" at "Depot" isn't in the compartments file`)
    expect run_outages(",1,,") == bad_outage(2, `compartment "1" needs a site`)
  })
}

test "an outage with an unreadable time is rejected" with scenarios {
  with_tool(() => {
    text = each("soon", "2026-02-30", "2026-03-04 10", "2026-03-04 25:00", "04/03/2026")
    expect run_outages(each("Depot,1,{text},", "Depot,1,,{text}")) == bad_outage(
      2,
      "\"{text}\" isn't a date or a time, such as 2026-03-02 or 2026-03-02T14:05:00Z",
    )
  })
}

test "an outage's dates and local times go by the zone" with scenarios {
  with_tool(() => {
    // In Auckland, Library's deposit is at midnight, as 3 March begins.
    zone = "--zone Pacific/Auckland"
    expect run_outages("Library,1,,{each("2026-03-02", "2026-03-03 00:00")}", zone).exit_code == 0
    expect run_outages("Library,1,2026-03-03,", zone).exit_code == 1
    expect run_outages("Library,1,2026-03-03,").exit_code == 0
  })
}

test "an outage that doesn't end after it begins is rejected" with scenarios {
  with_tool(() => {
    write_columns([two_small])
    ends = each(
      "2026-03-05 09:00,2026-03-05 09:00",
      "2026-03-05 09:00,2026-03-05T09:30+01:00",
      "2026-03-05,2026-03-05 00:00",
      "2026-03-05,2026-03-04",
    )
    expect run_outages("Station,S2,2026-03-04,2026-03-04\nStation,S2,{ends}\n")
      == bad_outage(3, "the outage doesn't end after it begins")
  })
}

test "whether an outage ends after it begins goes by the times as written" with scenarios {
  with_tool(() => {
    expect run_outages("Depot,1,2026-03-04 23:59:30,2026-03-04 23:59:{each("10", "30")}")
      == bad_outage(2, "the outage doesn't end after it begins")
    expect run_outages("Depot,1,2026-03-04 23:59:30,2026-03-04 23:59:31").exit_code == 0
  })
}

test "an outages file needs its columns, and has to be readable" with scenarios {
  with_tool(() => {
    write_file("outages", "site,compartment,from\nDepot,1,")
    expect run_command("doors log --outages outages")
      == bad_outage(2, "column to: there's no column with this name")
    expect run_command("doors log --outages x") == refusal(2, `"x": no such file or folder`)
  })
}

test "an outages file with no header is rejected, even if no rows follow" with scenarios {
  with_tool(() => {
    write_file(
      "outages",
      each("Station,2,,\n", "", "\n \n", "ERROR: permission denied\n", "site,compartment,from\n"),
    )
    expect run_command("doors log --outages outages") == no_header
  })
}

test "an outages file with no rows only adds the column" with scenarios {
  with_tool(() => {
    plain = run_command("doors log --csv")
    rows = plain.stdout.lines()
    expect run_outages("", "--csv") == CommandResult {
      stdout: "{rows[0]},outage_days\n{rows[1..].map(row => "{row},0\n").join("")}",
      stderr: plain.stderr,
    }
  })
}

// Each row puts Market's door out for good, so once it's counted, the log is rejected.
test "an outage is counted or its file is refused, whatever the first line holds" (seed: u16)
    with scenarios {
  var rng = random.new(seed), names = List<Text>()
  needed: List<Text> = ["site", "compartment", "from", "to"]
  for name in needed {
    if rng.chance(0.85) { names.push(name) }
  }

  for other in ["note", "To", "Market", ""] {
    if rng.chance(0.2) { names.push(other) }
  }

  rng.shuffle(edit names)
  row = names.map(name => match name[..] {
    "site" => "Market"
    "compartment" => "1"
    else => ""
  })

  (has_header, row_count) = (rng.chance(0.8), rng.below(3))
  header = names.join([",", ", ", "\t,"][rng.below(3)])
  lines =
    List.filled(if has_header { 1 } else { 0 }, header) + List.filled(row_count, row.join(","))
  start = ["", "\u{feff}", "\n"][rng.below(3)]
  with_tool(() => {
    write_file("outages", "{start}{lines.join(["\n", "\r\n"][rng.below(2)])}")
    outcome = run_command("doors log --outages outages")
    if not has_header or not needed.all(name => names.has(name)) {
      expect outcome.exit_code == 1 and outcome.stdout == ""
      expect outcome.stderr.starts_with("locker-demand: outages: ")
    } else if row_count > 0 {
      expect outcome.exit_code == 1 and outcome.stderr.ends_with("which is out of service\n")
    } else {
      expect outcome == run_outages("") and outcome.exit_code == 0
    }
  })
}

test "a damaged outages file is read or rejected" (position: u16, new_byte: u8?) with scenarios {
  var file = concat(["site,compartment,from,to\n", "Depot,1,,\n,,2026-03-04,2026-03-05T10:00Z\n"])
  index = Int(position) % file.size
  if new_byte is some(byte) { file[index] = byte } else { file.truncate(index) }
  with_tool(() => {
    write_file("outages", file)
    outcome = run_command("doors log --outages outages")
    expect outcome.exit_code == if outcome.stdout.is_empty() { 1 } else { 0 }
    if outcome.exit_code == 0 { expect file.starts_with("site,compartment,from,to") }
  })
}

test "a second --outages exits with 2" with scenarios {
  with_tool(() => {
    write_file("repairs", "site,compartment,from,to\nDepot,1,,\n")
    write_file("holidays", "site,compartment,from,to\n,,2026-04-06,2026-04-06\n")
    expect run_command("doors log --outages repairs --outages holidays") == outages_twice
  })
}

test "a file or a value that's named like --outages isn't a second one" with scenarios {
  with_tool(() => {
    write_file("--outages", events)
    expected = run_outages("")
    expect run_command("--outages outages -- doors --outages") == expected
    expect run_outages("", "--sizes=S,M,L,--outages") == expected
    expect not run_command("--help").stdout.contains("repeated")
  })
}

test "--outages is refused exactly when it's repeated, and no other option is" (
  before: List<Argument>,
  after: List<Argument>,
) with scenarios {
  (first, last) = (before.first_items(3), after.first_items(3))
  files = (first + last).filter(argument => argument.text.starts_with("--outages"))
  words = first.map(word => "{word.text}") + ["doors log"] + last.map(word => "{word.text}")
  with_tool(() => {
    write_file("shut", "site,compartment,from,to\nMarket,,,")
    write_file("no_rows", "site,compartment,from,to")
    outcome = run_command(words.join(" "))
    match files {
      [] | [:no_rows] => expect outcome.exit_code == 0
      [:missing] => expect outcome == refusal(2, `"missing": no such file or folder`)
      [_] => expect outcome.exit_code == 1 and outcome.stderr.contains("out of service")
      else => expect outcome == outages_twice
    }
  })
}
