// Tests the warnings on doubtful counts, by running the real main on a simulated machine.
import server/scenarios { CommandResult, run_command }
import ../cover { Cover }
import ../helpers { Few }
import ../hours { Count }
import ../main { with_one_step, with_tool }
import ../model
import ./reports { envelope_report }
import ./running { as_csv, direct_report }

// Ten hours, of which the one on line 6 has this many departures.
fn morning_with(departures: Count) -> Text {
  "hour,arrivals,departures\nh0,2,3\nh1,2,20\nh2,3,17\nh3,4,15\nh4,5,{departures}\n"
    + "h5,5,13\nh6,6,12\nh7,7,11\nh8,7,6\nh9,4,9\n"
}

test "a mistyped count that becomes the capacity gets a warning" with scenarios {
  stdout = envelope_report(fewest: 2, rows: List.filled(6, 190), total: 10, gap: "0.0")

  stderr = "runway: warning: line 6: 190 departures is far above the usual peak of 20\n"
  with_tool(() => {
    expect run_command("", input: morning_with(190)) == CommandResult { stdout, stderr }
  })
}

test "with a usual peak of 20, 51 gets a warning even if it's listed, and 50 doesn't"
    with scenarios {
  stdout = envelope_report(
    fewest: 2,
    rows: [20, 17, 15, 13, 12, 11],
    total: 10,
    gap: "0.9",
    above: [(6, 5, 51, 13, 38, "h4")],
  )

  stderr = "runway: warning: line 6: 51 departures is far above the usual peak of 20\n"
  with_tool(() => {
    expect run_command("--cover 90", input: morning_with(51)) == CommandResult { stdout, stderr }
    expect run_command("--cover 90", input: morning_with(50)).stderr == ""
  })
}

test "warnings are in the order of the input, with arrivals first" with scenarios {
  input = "hour,arrivals,departures\nh0,1,9\nh1,2,8\nh2,3,7\nh3,17,40\nh4,2,5\nh5,1,2\n"
    + "h6,3,4\nh7,2,8\nh8,1,9\nh9,3,7\nh10,2,29\n"
  stdout = envelope_report(
    fewest: 1,
    rows: [9, 8, 7, 6, 5, 4, 3, 2, 1] + List.filled(8, 0),
    total: 11,
    gap: "2.2",
    above: [(5, 17, 40, 0, 40, "h3"), (12, 2, 29, 8, 21, "h10")],
  )

  stderr = """
    runway: warning: line 5: 17 arrivals is far above the usual peak of 3
    runway: warning: line 5: 40 departures is far above the usual peak of 9
    runway: warning: line 12: 29 departures is far above the usual peak of 9

    """

  with_tool(() => {
    expect run_command("--cover 80", input: input) == CommandResult { stdout, stderr }
  })
}

test "a file of one hour gets no warning" with scenarios {
  stdout = envelope_report(fewest: 30, rows: [400], total: 1, gap: "0.0")

  with_tool(() => {
    expect run_command("", input: "arrivals,departures\n30,400\n") == CommandResult { stdout }
  })
}

test "a run that's refused for its input or options has no warnings" with scenarios {
  with_tool(() => {
    expect run_command("", input: morning_with(190) + "h10,x,1\n").stderr
      == "runway: line 12: arrivals must be a whole number from 0 to 9999\n"
    expect run_command("--cover 0", input: morning_with(190)).stderr
      == "runway: --cover: must be above 0 and at most 100 (see --help)\n"
  })
}

test "a warning counts blank lines, has no commas, and doesn't wait for the fit" with scenarios {
  input = "arrivals,departures\n1,1000\n2,900\n" + "\n".repeat(1000) + "3,9999\n"
  with_one_step(() => {
    expect run_command("", input: input) == CommandResult {
      exit_code: 4,
      stderr: "runway: warning: line 1004: 9999 departures is far above the usual peak of 1000\n"
        + "runway: the fit didn't converge\n",
    }
  })
}

// Reaches to either side of twice a `Few` plus 10.
type Slip = Int where 0 <= it <= 80

test "a count gets a warning exactly when it's doubtful, and the report is as it would be without" (
  usual: [(Few, Few); 31],
  size: Few,
  slips: List<(u8, Slip?, Slip?)>,
  cover: Cover,
) with scenarios {
  var counts = usual[..size + 1].map(hour => (Count(hour.0), Count(hour.1)))
  for (place, arrivals, departures) in slips {
    edit hour = counts[place % counts.size]
    hour = (arrivals else hour.0, departures else hour.1)
  }

  input = as_csv(counts)
  counted = hours.parse(input)
  stdout = direct_report(counted, cover)
  with_tool(() => {
    expect run_command("--cover {cover}", input: input)
      == CommandResult { stdout, stderr: model.warnings(counts) }
  })
}
