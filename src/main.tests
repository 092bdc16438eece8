// Tests the report's two forms and the exit codes, by running the real main on a simulated machine.
// end_to_end/ has a file of such tests for each group of rules, and its support/ has their helpers.
import server/scenarios { CommandResult, run_command, start_command, write_file }
import ./end_to_end/support/printed { refusal }
import ./end_to_end/support/tool { compartments, library_warning, with_tool }

test "the report ranks the sites and gives each size's demand" with scenarios {
  with_tool(() => {
    expect run_command("doors log") == CommandResult {
      stdout: """
        2026-03-02 to 2026-03-09 (UTC)

        Sites ranked for extra columns of doors
        Rank  Site     Days  Seen     Lost  Lost a week  Worst size
           1  Market      8     1  >= 0.00      >= 0.00  all (always filled)
           2  Station     8     1     0.39         0.34  L
           3  Library     8     1     0.00         0.00  none
           4  Depot       0     0  >= 0.00      >= 0.00  no events

        Demand by size
        Site     Size  Full days  Seen     Lost   Demand
        Market   M           8/8     1  >= 0.00  >= 1.00
        Station  S           0/8     0     0.00     0.00
        Station  L           1/8     1     0.39     1.39
        Library  S           0/8     1     0.00     1.00
        Depot    S           0/0     0  >= 0.00  >= 0.00

        >= marks a lower bound. Some days that filled had no days with room to be compared with, so
        nothing is counted as lost on them, and the true figure may be far higher.

        """,
      stderr: library_warning,
    }
  })
}

test "--csv gives the same figures" with scenarios {
  with_tool(() => {
    expect run_command("doors log --csv") == CommandResult {
      stdout: """
        rank,site,size,days,full_days,seen,lost,demand,kind
        1,Market,M,8,8,1,0.00,1.00,lower_bound
        2,Station,S,8,0,0,0.00,0.00,estimate
        2,Station,L,8,1,1,0.39,1.39,estimate
        3,Library,S,8,0,1,0.00,1.00,estimate
        4,Depot,S,0,0,0,0.00,0.00,lower_bound

        """,
      stderr: library_warning,
    }
  })
}

test "a site's name can't run as a formula in a spreadsheet" with scenarios {
  with_tool(() => {
    write_file("doors", compartments.replace("Depot", "=1+1"))
    expect run_command("doors log --csv").stdout.contains(`"4","'=1+1","S"`)
  })
}

test "a bad command line exits with 2" with scenarios {
  with_tool(() => {
    expect run_command("doors x") == refusal(2, `"x": no such file or folder`)
    expect run_command("doors log --zone Mars") == refusal(2, `--zone: "Mars" isn't a time zone`)
    expect run_command("doors log --sizes {each("S,M,s", "S,,L")}")
      == refusal(2, "--sizes needs different names, with commas between them")
    expect run_command("doors").exit_code == 2
  })
}

test "a reader that goes away ends the tool with 141" with scenarios {
  with_tool(() => {
    process = start_command("doors log")
    process.close_output()
    expect process.wait_for_exit(1m) == 141
  })
}
