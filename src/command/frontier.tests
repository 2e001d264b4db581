// Tests --frontier, by running the real main on a simulated machine.
import server/scenarios { CommandResult, run_command }
import ../cover { Cover }
import ../helpers { Base, Few }
import ../hours { Count }
import ../main { morning, with_one_step, with_tool }
import ../model
import ./reports { count_text, frontier_report }
import ./running { printed_rows, printed_sections }

test "the morning's frontier, with its layout spelled out" with scenarios {
  stdout = """
    Capacity frontier
    arrivals  departures
           2          20
           3          18
           4          16
           5          14
           6          12
           7          11

    Corners
    line  arrivals  departures  hour
       3         2          20  06:00
       9         7          11  12:00

    Hours above the frontier
    line  arrivals  departures  frontier  excess  hour
       6         5          19        14       5  09:00

    1 of 10 hours went above the frontier.
    Most in an hour: arrivals 7, departures 20, together 22.

    """

  with_tool(() => {
    expect run_command("morning.csv --cover 90 --frontier") == CommandResult { stdout }
  })
}

test "a frontier is level, then bends at its corners, and skips a straight stretch" with scenarios {
  input = "hour,arrivals,departures\nh0,0,4\nh1,2,20\nh2,3,20\nh3,5,19\nh4,7,17\nh5,6,18\n"
    + "h6,4,12\nh7,8,11\nh8,9,10\nh9,9,3\nh10,1,19\n"
  stdout = frontier_report(
    fewest: 0,
    rows: [20, 20, 20, 20, 19, 19, 18, 17, 13, 10],
    corners: [(4, 3, 20, "h2"), (5, 5, 19, "h3"), (6, 7, 17, "h4"), (10, 9, 10, "h8")],
    total: 11,
    limits: (9, 20, 24),
  )

  with_tool(() => {
    expect run_command("--frontier", input: input) == CommandResult { stdout }
  })
}

test "a tie in lead goes by the counts together, and then by the departures" with scenarios {
  input = "hour,arrivals,departures\nh0,6,4\nh1,5,7\nh2,3,9\nh3,2,8\nh4,4,6\nh5,5,3\nh6,1,1\n"
    + "h7,2,2\n"
  stdout = frontier_report(
    fewest: 1,
    rows: [8, 8, 7, 7, 7, 4],
    corners: [(5, 2, 8, "h3"), (3, 5, 7, "h1"), (2, 6, 4, "h0")],
    total: 8,
    limits: (6, 8, 12),
    above: [(4, 3, 9, 7, 2, "h2")],
  )

  with_tool(() => {
    expect run_command("--frontier --cover 87.5", input: input) == CommandResult { stdout }
  })
}

test "a corner shows its first hour, and being set aside doesn't list an hour" with scenarios {
  input = "hour,arrivals,departures\nh0,1,10\nh1,4,12\nh2,2,10\nh3,4,12\nh4,3,30\nh5,5,6\n"
    + "h6,5,6\nh7,5,6\nh8,3,9\nh9,1,10\n"
  stdout = frontier_report(
    fewest: 1,
    rows: [12, 12, 12, 12, 6],
    corners: [(3, 4, 12, "h1"), (7, 5, 6, "h5")],
    total: 10,
    limits: (5, 12, 16),
    above: [(6, 3, 30, 12, 18, "h4")],
  )

  with_tool(() => {
    expect run_command("--frontier --cover 80", input: input) == CommandResult { stdout }
  })
}

test "rows past the last corner are 0, and the warnings are as for the envelope" with scenarios {
  input = "hour,arrivals,departures\nh0,1,9\nh1,2,9\nh2,3,7\nh3,19,5\nh4,2,5\nh5,1,9\nh6,3,7\n"
    + "h7,2,9\nh8,12,0\nh9,3,7\nh10,4,2\n"
  stdout = frontier_report(
    fewest: 1,
    rows: [9, 9, 7, 2] + List.filled(15, 0),
    corners: [(3, 2, 9, "h1"), (4, 3, 7, "h2"), (12, 4, 2, "h10")],
    total: 11,
    limits: (4, 9, 11),
    above: [(5, 19, 5, 0, 5, "h3")],
  )

  stderr = "runway: warning: line 5: 19 arrivals is far above the usual peak of 4\n"
  with_tool(() => {
    expect run_command("--frontier --cover 80", input: input) == CommandResult { stdout, stderr }
  })
}

test "hours that repeat stay corners when one of them is set aside" with scenarios {
  input = "hour,arrivals,departures\nh0,0,12\nh1,0,12\nh2,6,0\nh3,6,0\nh4,2,5\n"
  stdout = frontier_report(
    fewest: 0,
    rows: [12, 10, 8, 6, 4, 2, 0],
    corners: [(2, 0, 12, "h0"), (4, 6, 0, "h2")],
    total: 5,
    limits: (6, 12, 12),
  )

  with_tool(() => {
    expect run_command("--frontier --cover 80", input: input) == CommandResult { stdout }
  })
}

test "a frontier of one hour with no name has no commas in its numbers" with scenarios {
  input = "departures,arrivals\n3400,1200\n"
  stdout = frontier_report(
    fewest: 1200,
    rows: [3400],
    corners: [(2, 1200, 3400, "")],
    total: 1,
    limits: (1200, 3400, 4600),
  )

  with_tool(() => {
    expect run_command("--frontier --cover 0.01", input: input) == CommandResult { stdout }
  })
}

test "a frontier is refused just as an envelope is" with scenarios {
  input = "hour,arrivals,departures\n06:00,2,20\n07:00,3,\n08:00,4,15\n"
  with_tool(() => {
    expect run_command("--frontier", input: input) == CommandResult {
      exit_code: 1,
      stderr: "runway: line 3: departures must be a whole number from 0 to 9999\n",
    }

    for args in ["x", "morning.csv --cover 0", "-"] {
      expect run_command("{args} --frontier", input: "") == run_command(args, input: "")
    }
  })
}

test "a frontier doesn't need the fit to converge" with scenarios {
  with_one_step(() => {
    expect run_command("--frontier", input: morning.utf8_lossy()).exit_code == 0
  })
}

test "a corner's name can't forge a row or drive the terminal" with scenarios {
  with_tool(() => {
    input = "hour,arrivals,departures\n\"a\u{b}b\u{1b}\",1,9\n"
    expect run_command("--frontier", input: input).stdout.contains("9  a\u{fffd}b\u{fffd}\n")
  })
}

// Runs the command on these hours, and compares all of its report with the slow model's.
fn check_frontier(counts: [(Count, Count)], cover: Cover) {
  args = "--frontier --cover {cover}"
  sections = printed_sections(args, counts, size: 4)

  var allowed = 0
  while (counts.size - allowed - 1) * 10_000 >= counts.size * cover.units { allowed += 1 }
  kept = model.kept(counts, allowed)
  bends = model.corners(kept)

  var rows = List<List<Int>>(), corners = List<List<Int>>(), above = List<List<Int>>()
  seen = counts.map(hour => hour.0).sorted()
  for arrivals in seen[0]..=seen[seen.size - 1] {
    rows.push([arrivals, model.row(bends, arrivals)])
  }

  for bend in bends {
    corners.push([(counts.find(bend) else panic("it's an hour")) + 2, bend.0, bend.1])
  }

  for index, (arrivals, departures) in counts {
    row = model.row(bends, arrivals)
    if departures > row {
      above.push([index + 2, arrivals, departures, row, departures - row])
    }
  }

  expect printed_rows(sections[0]) == rows
  expect printed_rows(sections[1]) == corners
  expect printed_rows(sections[2]) == above
  expect above.size <= allowed

  last = kept.size - 1
  expect sections[3]
    == count_text("frontier", above.size, counts.size)
      + "Most in an hour: arrivals {kept.map(hour => hour.0).sorted()[last]}, "
      + "departures {kept.map(hour => hour.1).sorted()[last]}, "
      + "together {kept.map(hour => hour.0 + hour.1).sorted()[last]}.\n"

  // The order of the rows changes neither the table nor the corners' counts.
  reordered = printed_sections(args, counts.sorted(), size: 4)
  expect reordered[0] == sections[0] and reordered[3] == sections[3]
  expect printed_rows(reordered[1]).map(corner => (corner[1], corner[2]))
    == corners.map(corner => (corner[1], corner[2]))
}

test "the frontier's report matches a slow model" (
  numbers: [u16; 31],
  size: Few,
  base: Base,
  cover: Cover,
) with scenarios {
  counts = helpers.drawn_counts(numbers[..size + 1], base)
  with_tool(() => check_frontier(counts, cover))
}

test "the frontier's report matches a slow model for four days at any airport" (
  airport: helpers.Airport,
  day: u8,
  cover: Cover,
) with scenarios {
  days = airport.year()[24 * Int(day)..][..96].map(hour => (hour.arrivals, hour.departures))
  with_tool(() => check_frontier(days, each(cover, 95)))
}
