// Tests --from-zero, by running the real main on a simulated machine.
import server/scenarios { CommandResult, run_command }
import ../cover { Cover }
import ../helpers { Base, Few }
import ../hours { Count }
import ../main { morning_report, with_tool }
import ./reports { envelope_report, frontier_report }
import ./running { as_csv, printed_rows }

test "from zero, a frontier repeats its first row" with scenarios {
  stdout = frontier_report(
    fewest: 0,
    rows: [20, 20, 20, 18, 16, 14, 12, 11],
    corners: [(3, 2, 20, "06:00"), (9, 7, 11, "12:00")],
    total: 10,
    limits: (7, 20, 22),
    above: [(6, 5, 19, 14, 5, "09:00")],
  )

  with_tool(() => {
    expect run_command("morning.csv --from-zero --cover 90 --frontier") == CommandResult { stdout }
  })
}

test "an added row repeats the table's first row, and not the hour above it" with scenarios {
  input = "hour,arrivals,departures\n06:00,3,140\n07:00,4,12\n08:00,5,14\n09:00,6,13\n"
    + "10:00,7,10\n11:00,5,9\n12:00,4,14\n13:00,6,11\n14:00,7,8\n15:00,5,12\n"
  stdout = frontier_report(
    fewest: 0,
    rows: [14, 14, 14, 14, 14, 14, 13, 10],
    corners: [(4, 5, 14, "08:00"), (5, 6, 13, "09:00"), (6, 7, 10, "10:00")],
    total: 10,
    limits: (7, 14, 19),
    above: [(2, 3, 140, 14, 126, "06:00")],
  )

  stderr = "runway: warning: line 2: 140 departures is far above the usual peak of 14\n"
  with_tool(() => {
    expect run_command("--from-zero --frontier --cover 90", input: input)
      == CommandResult { stdout, stderr }
  })
}

test "from zero, a level envelope repeats its first row" with scenarios {
  input = "hour,arrivals,departures\n06:00,3,12\n07:00,4,12\n08:00,5,12\n09:00,6,12\n10:00,4,7\n"
  stdout = envelope_report(fewest: 0, rows: List.filled(7, 12), total: 5, gap: "0.1")

  with_tool(() => {
    expect run_command("--from-zero", input: input) == CommandResult { stdout }
  })
}

test "from zero, an envelope of one row repeats that row" with scenarios {
  input = "hour,arrivals,departures\n06:00,4,9\n"
  stdout = envelope_report(fewest: 0, rows: List.filled(5, 9), total: 1, gap: "0.0")

  with_tool(() => {
    expect run_command("--from-zero", input: input) == CommandResult { stdout }
  })
}

// Rows of 20 would make a second difference of -3.
test "from zero, an envelope that falls carries on its first step" with scenarios {
  stdout = morning_report.replace(
    "arrivals  departures\n",
    "arrivals  departures\n       0          26\n       1          23\n",
  )

  with_tool(() => {
    expect run_command("morning.csv --cover 90 --from-zero") == CommandResult { stdout }
  })
}

test "from zero, the same hours are above the envelope" with scenarios {
  input = "hour,arrivals,departures\n06:00,2,12\n07:00,3,12\n08:00,4,12\n09:00,5,12\n10:00,3,15\n"
    + "11:00,2,12\n12:00,3,12\n13:00,4,12\n14:00,5,12\n15:00,4,6\n"
  stdout = envelope_report(fewest: 0, rows: List.filled(6, 12), total: 10, gap: "0.2", above: [
    (6, 3, 15, 12, 3, "10:00"),
  ])

  with_tool(() => {
    expect run_command("--from-zero --cover 90", input: input) == CommandResult { stdout }
  })
}

test "nothing is added if an hour has no arrivals" with scenarios {
  input = "hour,arrivals,departures\n06:00,0,10\n07:00,1,8\n08:00,2,6\n09:00,3,4\n10:00,1,3\n"
  stdout = envelope_report(fewest: 0, rows: [10, 8, 6, 4], total: 5, gap: "0.1")

  with_tool(() => {
    expect run_command("--from-zero", input: input) == CommandResult { stdout }
  })
}

test "--from-zero takes no value, and bad input is still refused" with scenarios {
  with_tool(() => {
    expect run_command("--from-zero=3", input: "hour,arrivals,departures\n06:00,4,9\n")
      == CommandResult {
        exit_code: 2,
        stderr: "runway: --from-zero doesn't take a value (see --help)\n",
      }

    expect run_command("--from-zero", input: "hour,arrivals,departures\n06:00,3,12\n07:00,,12\n")
      == CommandResult {
        exit_code: 1,
        stderr: "runway: line 3: arrivals must be a whole number from 0 to 9999\n",
      }
  })
}

test "--from-zero adds the missing rows, and changes nothing else" (
  numbers: [u16; 31],
  size: Few,
  base: Base,
  least_arrivals: Few,
  cover: Cover,
) with scenarios {
  drawn = helpers.drawn_counts(numbers[..size + 1], base)
  counts = drawn.map(hour => (Count(hour.0 + least_arrivals), hour.1))
  is_frontier = each(false, true)
  args = if is_frontier { "--cover {cover} --frontier" } else { "--cover {cover}" }
  with_tool(() => {
    plain = run_command(args, input: as_csv(counts))
    padded = run_command("{args} --from-zero", input: as_csv(counts))
    expect padded.exit_code == 0 and padded.stderr == plain.stderr

    // Without its added lines, the report is the same to the byte.
    seen = counts.map(hour => hour.0).sorted()
    (fewest, most) = (seen[0], seen[seen.size - 1])
    lines = padded.stdout.lines()
    expect lines[..2] + lines[2 + fewest..] == plain.stdout.lines()

    rows = printed_rows(padded.stdout.cut_text("\n\n").0)
    expect rows.map(row => row[0]) == List.filled_by(most + 1, arrivals => arrivals)

    // An added row repeats the next, unless an envelope needs it higher to stay convex.
    for at in 0..fewest {
      var lowest = rows[at + 1][1]
      if not is_frontier and at + 2 <= most {
        while lowest - 2 * rows[at + 1][1] + rows[at + 2][1] < 0 { lowest += 1 }
      }

      expect lines[2 + at] == "{at}".pad_start(8) + "{lowest}".pad_start(12)
    }
  })
}
