// Runs the real main on a simulated machine, and tests its options and exit codes. The tests of
// each feature are in command/.
import server/scenarios { CommandResult, run_command, start_command }

pub const morning: [u8] = embed "../examples/morning.csv"

pub const morning_report = """
  Capacity envelope
  arrivals  departures
         2          20
         3          17
         4          15
         5          13
         6          12
         7          11

  Hours above the envelope
  line  arrivals  departures  envelope  excess  hour
     6         5          19        13       6  09:00

  1 of 10 hours went above the envelope.
  The table differs from the smooth curve by up to 0.9 departures.

  """

pub fn with_tool(scene: fn()) {
  scenarios.run(main, autostart: false, files: [("morning.csv", morning.utf8_lossy())], scene)
}

fn main_with_one_step() -> u8 { run(max_steps: 1) }

// Runs a tool whose fit is allowed one step, which is too few to converge.
pub fn with_one_step(scene: fn()) { scenarios.run(main_with_one_step, autostart: false, scene) }

test "--help and -h print the usage" with scenarios {
  stdout = """
    usage: runway [options] [FILE]
    Fits a runway capacity envelope to hourly counts, and lists the hours that went above it.
      FILE             CSV with the columns arrivals and departures, or else standard input
      --cover PERCENT  the percentage of hours that the envelope has to cover (99.00 by default)
      --frontier       print a frontier that follows what was flown, in place of the envelope
      --from-zero      start the table at 0 arrivals
      -h, --help

    """

  with_tool(() => {
    expect run_command(each("--help", "-h")) == CommandResult { stdout }
  })
}

test "--cover takes two decimal places, and no more" with scenarios {
  with_tool(() => {
    expect run_command("morning.csv --cover 90.01").stdout.contains("\n0 of 10 hours went")
    refused = run_command("morning.csv --cover 90.001")
    expect refused.exit_code == 2 and refused.stdout == "" and refused.stderr.contains("--cover")
  })
}

test "--cover 0.99 means less than one percent, and gets no warning" with scenarios {
  with_tool(() => {
    ran = run_command("morning.csv --cover 0.99")
    expect ran.stdout.contains("\n9 of 10 hours went") and ran.stderr == ""
  })
}

test "a missing file or a bad option exits with 2" with scenarios {
  with_tool(() => {
    expect run_command("x")
      == CommandResult { exit_code: 2, stderr: "runway: \"x\": no such file or folder\n" }
    for cover in ["0", "100.01"] {
      expect run_command("morning.csv --cover {cover}") == CommandResult {
        exit_code: 2,
        stderr: "runway: --cover: must be above 0 and at most 100 (see --help)\n",
      }
    }
  })
}

test "a fit that doesn't converge prints no table, and exits with 4" with scenarios {
  with_one_step(() => {
    expect run_command("", input: morning.utf8_lossy())
      == CommandResult { exit_code: 4, stderr: "runway: the fit didn't converge\n" }
  })
}

test "a reader that goes away ends the tool with 141" with scenarios {
  with_tool(() => {
    process = start_command("morning.csv")
    process.close_output()
    expect process.wait_for_exit(1m) == 141
  })
}
