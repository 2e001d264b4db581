// Tests the envelope's report, by running the real main on a simulated machine.
import server/scenarios { CommandResult, run_command }
import ../capacity
import ../cover { Cover }
import ../helpers { Few }
import ../hours { Count }
import ../main { morning, morning_report, with_tool }
import ./reports { count_text, envelope_report, table_text }
import ./running { as_csv, printed_rows, printed_sections }

test "the README's example, from a file or from standard input" with scenarios {
  with_tool(() => {
    expected = CommandResult { stdout: morning_report }
    expect run_command("morning.csv --cover 90") == expected
    expect run_command("--cover 90", input: morning.utf8_lossy()) == expected
    expect run_command("- --cover 90", input: morning.utf8_lossy()) == expected
  })
}

test "by default, ten hours are too few to leave one above" with scenarios {
  with_tool(() => {
    expect run_command("morning.csv").stdout.contains("Hours above the envelope\nnone\n")
  })
}

test "by default, one hour in a hundred may be above the table" with scenarios {
  counts = List<(Count, Count)>.filled_by(10_000, departures => (1, departures))
  with_tool(() => {
    expect run_command("", input: as_csv(counts)).stdout.contains("\n100 of 10,000 hours went")
  })
}

test "the envelope doesn't rise above a level table that covers every hour" with scenarios {
  with_tool(() => {
    expect run_command("", input: as_csv([(0, 0), (20, 40), (40, 30)])) == CommandResult {
      stdout: envelope_report(fewest: 0, rows: List.filled(41, 40), total: 3, gap: "9.7"),
    }

    expect run_command("--from-zero", input: as_csv([(2, 0), (8, 12), (14, 9)])) == CommandResult {
      stdout: envelope_report(fewest: 0, rows: List.filled(15, 12), total: 3, gap: "2.7"),
    }
  })
}

test "a lower cover doesn't stop a straight table from falling" with scenarios {
  counts = List<(Count, Count)>.filled_by(720, hour => {
    arrivals = 10 + hour % 31
    (arrivals, min(46, 70 - arrivals) - hour % 17)
  })

  stdout =
    envelope_report(fewest: 10, rows: List.filled_by(31, at => 60 - at), total: 720, gap: "6.2")
  with_tool(() => {
    expect run_command("", input: as_csv(counts)) == CommandResult { stdout }
    expect run_command("--cover 100", input: as_csv(counts)).stdout.cut_text("\n\n").0
      == stdout.cut_text("\n\n").0
  })
}

// Named hours that go round the `rows`, from `fewest` arrivals on, and then the `odd` ones.
fn hours_on(fewest: Int, rows: [Int], size: Size, odd: [(Count, Count)]) -> Text {
  var input = "hour,arrivals,departures\n"
  for at in 0..size {
    input.add("h{at},{fewest + at % rows.size},{rows[at % rows.size]}\n")
  }

  for at, (arrivals, departures) in odd { input.add("h{size + at},{arrivals},{departures}\n") }
  input
}

test "a mistyped arrival count is listed if the cover can leave it out, and else covered"
    with scenarios {
  rows: List<Int> = [18, 16, 15, 14, 13, 12, 11]
  input = hours_on(0, rows, 120, [(40, 13)])
  stdout = envelope_report(
    fewest: 0,
    rows: rows + List.filled(34, 11),
    total: 121,
    gap: "0.3",
    above: [(122, 40, 13, 11, 2, "h120")],
  )

  stderr = "runway: warning: line 122: 40 arrivals is far above the usual peak of 6\n"
  with_tool(() => {
    expect run_command("", input: input) == CommandResult { stdout, stderr }
    expect run_command("--cover 100", input: input).stdout
      .starts_with(table_text("envelope", 0, rows[..4] + List.filled(37, 13)))
  })
}

test "the rows for a stray count with few arrivals carry on the first step" with scenarios {
  input = hours_on(10, [20, 17, 15, 14, 13], 120, [(6, 0)])
  stdout =
    envelope_report(fewest: 6, rows: [32, 29, 26, 23, 20, 17, 15, 14, 13], total: 121, gap: "0.2")
  with_tool(() => {
    expect run_command("", input: input) == CommandResult { stdout }
  })
}

test "a stray hour that the other hours' table covers uses up no allowed hour" with scenarios {
  rows: List<Int> = [18, 16, 15, 14, 13, 12, 11]
  stdout = envelope_report(
    fewest: 0,
    rows: rows + List.filled(6, 11),
    total: 122,
    gap: "0.8",
    above: [(123, 3, 19, 14, 5, "h121")],
  )

  with_tool(() => {
    expect run_command("", input: hours_on(0, rows, 120, [(12, 5), (3, 19)]))
      == CommandResult { stdout }
  })
}

test "if the cover can leave out only one of two stray hours, it's the busier" with scenarios {
  rows: List<Int> = [18, 16, 15, 14, 13, 12, 11]
  stdout = envelope_report(
    fewest: 0,
    rows: rows + List.filled(8, 11),
    total: 212,
    gap: "0.3",
    above: [(213, 12, 13, 11, 2, "h211")],
  )

  with_tool(() => {
    expect run_command("--cover 99.5", input: hours_on(0, rows, 210, [(14, 0), (12, 13)]))
      == CommandResult { stdout }
  })
}

// Checks every rule on the report that the command prints for these hours.
fn check_envelope(counts: [(Count, Count)], cover: Cover) {
  args = "--cover {cover}"
  sections = printed_sections(args, counts, size: 3)

  rows = printed_rows(sections[0])
  seen = counts.map(hour => hour.0).sorted()
  expect rows[0][0] == seen[0] and rows[rows.size - 1][0] == seen[seen.size - 1]
  for i in 0..rows.size {
    expect rows[i].size == 2 and rows[i][1] >= 0
    if i >= 1 {
      expect rows[i][0] == rows[i - 1][0] + 1 and rows[i][1] <= rows[i - 1][1]
    }

    if i >= 2 { expect rows[i][1] - 2 * rows[i - 1][1] + rows[i - 2][1] >= 0 }
  }

  var above = List<List<Int>>(), below = 0
  for index, (arrivals, departures) in counts {
    row = rows.first_where(each_row => each_row[0] == arrivals) else panic("a row is missing")
    if departures < row[1] { below += 1 }
    if departures > row[1] {
      above.push([index + 2, arrivals, departures, row[1], departures - row[1]])
    }
  }

  expect printed_rows(sections[1]) == above
  expect below * 10_000 < counts.size * cover.units <= (counts.size - above.size) * 10_000

  // The smooth curve isn't printed, so this fits it again to measure the printed rows against.
  fitted = capacity.estimate(helpers.hours_of(counts), cover)
  var gap = 0.0
  for row in rows {
    if fitted.curve.heights.get(row[0] - fitted.curve.start) is some(height) {
      gap = max(gap, max(F64(row[1]) - height, height - F64(row[1])))
    }
  }

  expect sections[2]
    == count_text("envelope", above.size, counts.size)
      + "The table differs from the smooth curve by up to {gap.to_fixed(1)} departures.\n"

  // The order of the rows changes neither the table nor the summary.
  reordered = printed_sections(args, counts.reversed(), size: 3)
  expect reordered[0] == sections[0] and reordered[2] == sections[2]
}

test "what's printed obeys every rule" (first: (Few, Few), rest: List<(Few, Few)>, cover: Cover)
    with scenarios {
  counts = (rest + [first]).map(hour => (Count(hour.0), Count(hour.1)))
  with_tool(() => check_envelope(counts, cover))
}

// Generated lists are too short for any count to be stray, so this adds them to a month of hours.
test "what's printed obeys every rule when some counts are stray" (
  airport: helpers.Airport,
  strays: [(u8, u8); 2],
  cover: Cover,
) with scenarios {
  set_time_limit(120s)
  days = airport.year()[..720].filter(hour => hour.arrivals >= 20)
  var counts = days.map(hour => (hour.arrivals, hour.departures))
  for (arrivals, departures) in strays { counts.push((arrivals, departures)) }
  with_tool(() => check_envelope(counts, each(cover, 100)))
}
