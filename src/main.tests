// These tests run the real main on a simulated machine.
import tasks
import server/scenarios { CommandResult, run_command, start_command }
import ./command/reports { count_text, envelope_report, frontier_report, table_text }
import ./helpers { Base, Few }
import ./hours { Count }
import ./model

const morning: [u8] = embed "../examples/morning.csv"

const morning_report = """
  Capacity envelope
  arrivals  departures
         2          20
         3          17
         4          15
         5          13
         6          12
         7          11

  Hours above the envelope
  line  arrivals  departures  envelope  excess  hour
     6         5          19        13       6  09:00

  1 of 10 hours went above the envelope.
  The table differs from the smooth curve by up to 0.9 departures.

  """

fn with_tool(scene: fn()) {
  scenarios.run(main, autostart: false, files: [("morning.csv", morning.utf8_lossy())], scene)
}

test "the README's example, from a file or from standard input" with scenarios {
  with_tool(() => {
    expected = CommandResult { stdout: morning_report }
    expect run_command("morning.csv --cover 90") == expected
    expect run_command("--cover 90", input: morning.utf8_lossy()) == expected
    expect run_command("- --cover 90", input: morning.utf8_lossy()) == expected
  })
}

test "by default, ten hours are too few to leave one above" with scenarios {
  with_tool(() => {
    expect run_command("morning.csv").stdout.contains("Hours above the envelope\nnone\n")
  })
}

test "an hour's name can't forge a row or drive the terminal" with scenarios {
  with_tool(() => {
    input = "hour,arrivals,departures\n\"a\u{b}b\u{1b}\",1,9\nc,1,2\n"
    expect run_command("--cover 50", input: input).stdout.contains("7  a\u{fffd}b\u{fffd}\n")
  })
}

test "bad input prints no table, and says what's wrong" with scenarios {
  (input, message) = each(
    ("arrivals,departures\n1,2\n3,x\n", "line 3: departures must be a whole number from 0 to 9999"),
    (
      "hour,arrivals,departures\n06:00,2,9999\n\n07:00,10000,17\n",
      "line 4: arrivals must be a whole number from 0 to 9999",
    ),
    ("arrivals,departures\n1,\"2\n", "line 2: a quote isn't closed"),
    (
      "arrivals,departures\n \n1,2\n3\n",
      "line 4: a row has a different number of cells than the header",
    ),
    ("1,2\n", "the header has no column called arrivals"),
    ("arrivals,departures\n", "the input has no hours"),
  )

  with_tool(() => {
    expect run_command("", input: input)
      == CommandResult { exit_code: 1, stderr: "runway: {message}\n" }
  })
}

test "ditto marks stop the run, at the row where they begin" with scenarios {
  (input, line) = each(
    (
      "date,hour,arrivals,departures\n2026-07-01,06:00,2,20\n"
        + "\",07:00,3,30\n\",08:00,4,15\n\",09:00,5,13\n\",10:00,6,12\n",
      3,
    ),
    (
      "hour,arrivals,departures,weather\r\n06:00,2,20,fog\r\n\r\n"
        + "07:00,3,17,\"\r\n08:00,4,30,clear\r\n09:00,5,13,\"\r\n10:00,6,12,rain\r\n",
      4,
    ),
  )

  with_tool(() => {
    expect run_command("", input: input) == CommandResult {
      exit_code: 1,
      stderr: "runway: line {line}: a quoted cell runs past the end of its line\n",
    }
  })
}

test "a stray quote in the header stops the run, at the line where the header begins"
    with scenarios {
  (args, input, line) = each(
    ("", "arrivals,departures,\"notes\n2,40,fog\n3,38,clear\n4,35,snow 2\"\n5,10,clear\n", 1),
    (
      "--frontier",
      "\r\narrivals,departures,\"weather\r\n2,20,fog\"\r\n3,17,rain\r\n4,14,clear\r\n",
      2,
    ),
  )

  with_tool(() => {
    expect run_command(args, input: input) == CommandResult {
      exit_code: 1,
      stderr: "runway: line {line}: a quoted heading has a comma after a line break\n",
    }
  })
}

test "a heading may span lines" with scenarios {
  input = each(
    "\"date\n(UTC)\",arrivals,departures\n\"May 1, \"\"early\"\"\",2,20\nb,3,17\nc,3,25\nd,4,14\n",
    "\"date, local\n(summer time)\",arrivals,departures\na,2,20\nb,3,17\nc,3,25\nd,4,14\n",
  )

  expected = envelope_report(fewest: 2, rows: [20, 17, 14], total: 4, gap: "0.0", above: [
    (5, 3, 25, 17, 8, "c"),
  ])

  with_tool(() => {
    expect run_command("--cover 75", input: input) == CommandResult { stdout: expected }
  })
}

test "a spreadsheet's export is read, and its other columns name the hours" with scenarios {
  input = "\u{feff}Day, DEPARTURES ,time,Arrivals\r\n1 May,20,06:00,2\r\n"
    + "1 May, \"20\" ,07:00,\u{a0}3\r\n\"1 May, fog\",25,08\u{1b}00,4\r\n1 May,15,,5\r\n"
    + "1 May,9,10:00,6\r\n  \r\n"
  stdout = frontier_report(
    fewest: 2,
    rows: [20, 20, 17, 15, 9],
    corners: [(3, 3, 20, "1 May 07:00"), (5, 5, 15, "1 May"), (6, 6, 9, "1 May 10:00")],
    total: 5,
    limits: (6, 20, 23),
    above: [(4, 4, 25, 17, 8, "1 May, fog 08\u{fffd}00")],
  )

  with_tool(() => {
    expect run_command("- --frontier --cover 80", input: input) == CommandResult { stdout }
  })
}

test "a file that's cut inside its last count is read as it stands" with scenarios {
  with_tool(() => {
    cut = run_command("--frontier", input: "arrivals,departures\n2,20\n3,17\n4,1")
    expect cut.exit_code == 0 and cut.stderr == ""
    expect printed_rows(cut.stdout.cut_text("\n\n").0) == [[2, 20], [3, 17], [4, 1]]
  })
}

test "a row of totals is read as an hour" with scenarios {
  with_tool(() => {
    expect run_command("", input: concat([morning, "Total,45,125\n"])).stdout
      .starts_with(table_text("envelope", 2, List.filled(44, 125)))
  })
}

test "--cover 0.99 means less than one percent, and gets no warning" with scenarios {
  with_tool(() => {
    ran = run_command("morning.csv --cover 0.99")
    expect ran.stdout.contains("\n9 of 10 hours went") and ran.stderr == ""
  })
}

test "input that isn't UTF-8 is refused" with scenarios {
  with_tool(() => {
    expect run_command("", input: concat([morning, [0xff], ",1,2\n"]))
      == CommandResult { exit_code: 1, stderr: "runway: the input isn't UTF-8 text\n" }
  })
}

test "--cover takes two decimal places, and no more" with scenarios {
  with_tool(() => {
    expect run_command("morning.csv --cover 90.01").stdout.contains("\n0 of 10 hours went")
    refused = run_command("morning.csv --cover 90.001")
    expect refused.exit_code == 2 and refused.stdout == "" and refused.stderr.contains("--cover")
  })
}

test "a missing file or a bad option exits with 2" with scenarios {
  with_tool(() => {
    expect run_command("x")
      == CommandResult { exit_code: 2, stderr: "runway: \"x\": no such file or folder\n" }
    for cover in ["0", "100.01"] {
      expect run_command("morning.csv --cover {cover}") == CommandResult {
        exit_code: 2,
        stderr: "runway: --cover: must be above 0 and at most 100 (see --help)\n",
      }
    }
  })
}

test "--help and -h print the usage" with scenarios {
  stdout = """
    usage: runway [options] [FILE]
    Fits a runway capacity envelope to hourly counts, and lists the hours that went above it.
      FILE             CSV with the columns arrivals and departures, or else standard input
      --cover PERCENT  the percentage of hours that the envelope has to cover (99.00 by default)
      --frontier       print a frontier that follows what was flown, in place of the envelope
      --from-zero      start the table at 0 arrivals
      -h, --help

    """

  with_tool(() => {
    expect run_command(each("--help", "-h")) == CommandResult { stdout }
  })
}

fn main_with_one_step() -> u8 { run(max_steps: 1) }

test "a fit that doesn't converge prints no table, and exits with 4" with scenarios {
  scenarios.run(main_with_one_step, autostart: false, () => {
    expect run_command("", input: morning.utf8_lossy())
      == CommandResult { exit_code: 4, stderr: "runway: the fit didn't converge\n" }
  })
}

test "a reader that goes away ends the tool with 141" with scenarios {
  with_tool(() => {
    process = start_command("morning.csv")
    process.close_output()
    expect process.wait_for_exit(1m) == 141
  })
}

// Makes the report directly, without the command and its warnings.
fn direct_report(counted: [Hour], cover: Cover) -> Text {
  found = capacity.estimate(counted, cover)
  report.render(counted, found.envelope, found.curve)
}

// Changes one byte of a valid input, or truncates the input there.
test "damaged input doesn't crash or hang the program" (position: u16, new_byte: u8?) {
  var input = copy morning
  index = Int(position) % input.size
  if new_byte is some(byte) { input[index] = byte } else { input.truncate(index) }
  counted = hours.parse(input) catch _ { return }
  _ = tasks.isolated(
    limits: tasks.Limits { cpu: :total(5s), memory: 1 << 28 },
    () => direct_report(counted, 90).size,
  )
}

// Returns the numbers in each row of a printed section, which begins with a title and a header.
fn printed_rows(section: Str) -> List<List<Int>> {
  section.lines()[2..].map(line => line.words().filter_map(word => word.to_int()))
}

fn as_csv(counts: [(Count, Count)]) -> Text {
  "arrivals,departures\n" + counts.map(hour => "{hour.0},{hour.1}\n").join("")
}

// Runs the command on these hours, expects a report with `size` sections and just the model's
// warnings, and returns those sections.
fn printed_sections(args: Str, counts: [(Count, Count)], size: Size) -> List<Text> {
  ran = run_command(args, input: as_csv(counts))
  expect ran.exit_code == 0
  expect ran.stderr == model.warnings(counts)
  sections = ran.stdout.split_text("\n\n").map(section => "{section}")
  expect sections.size == size
  sections
}

// Checks every rule on the report that the command prints for these hours.
fn check_envelope(counts: [(Count, Count)], cover: Cover) {
  args = "--cover {cover}"
  sections = printed_sections(args, counts, size: 3)

  rows = printed_rows(sections[0])
  seen = counts.map(hour => hour.0).sorted()
  expect rows[0][0] == seen[0] and rows[rows.size - 1][0] == seen[seen.size - 1]
  for i in 0..rows.size {
    expect rows[i].size == 2 and rows[i][1] >= 0
    if i >= 1 {
      expect rows[i][0] == rows[i - 1][0] + 1 and rows[i][1] <= rows[i - 1][1]
    }

    if i >= 2 { expect rows[i][1] - 2 * rows[i - 1][1] + rows[i - 2][1] >= 0 }
  }

  var above = List<List<Int>>(), below = 0
  for index, (arrivals, departures) in counts {
    row = rows.first_where(each_row => each_row[0] == arrivals) else panic("a row is missing")
    if departures < row[1] { below += 1 }
    if departures > row[1] {
      above.push([index + 2, arrivals, departures, row[1], departures - row[1]])
    }
  }

  expect printed_rows(sections[1]) == above
  expect below * 10_000 < counts.size * cover.units <= (counts.size - above.size) * 10_000

  // The smooth curve isn't printed, so this fits it again to measure the printed rows against.
  fitted = capacity.estimate(helpers.hours_of(counts), cover)
  var gap = 0.0
  for row in rows {
    if fitted.curve.heights.get(row[0] - fitted.curve.start) is some(height) {
      gap = max(gap, max(F64(row[1]) - height, height - F64(row[1])))
    }
  }

  expect sections[2]
    == count_text("envelope", above.size, counts.size)
      + "The table differs from the smooth curve by up to {gap.to_fixed(1)} departures.\n"

  // The order of the rows changes neither the table nor the summary.
  reordered = printed_sections(args, counts.reversed(), size: 3)
  expect reordered[0] == sections[0] and reordered[2] == sections[2]
}

test "what's printed obeys every rule" (first: (Few, Few), rest: List<(Few, Few)>, cover: Cover)
    with scenarios {
  counts = (rest + [first]).map(hour => (Count(hour.0), Count(hour.1)))
  with_tool(() => check_envelope(counts, cover))
}

// Generated lists are too short for any count to be stray, so this adds them to a month of hours.
test "what's printed obeys every rule when some counts are stray" (
  airport: helpers.Airport,
  strays: [(u8, u8); 2],
  cover: Cover,
) with scenarios {
  set_time_limit(120s)
  days = airport.year()[..720].filter(hour => hour.arrivals >= 20)
  var counts = days.map(hour => (hour.arrivals, hour.departures))
  for (arrivals, departures) in strays { counts.push((arrivals, departures)) }
  with_tool(() => check_envelope(counts, each(cover, 100)))
}

test "by default, one hour in a hundred may be above the table" with scenarios {
  counts = List<(Count, Count)>.filled_by(10_000, departures => (1, departures))
  with_tool(() => {
    expect run_command("", input: as_csv(counts)).stdout.contains("\n100 of 10,000 hours went")
  })
}

test "the envelope doesn't rise above a level table that covers every hour" with scenarios {
  with_tool(() => {
    expect run_command("", input: as_csv([(0, 0), (20, 40), (40, 30)])) == CommandResult {
      stdout: envelope_report(fewest: 0, rows: List.filled(41, 40), total: 3, gap: "9.7"),
    }

    expect run_command("--from-zero", input: as_csv([(2, 0), (8, 12), (14, 9)])) == CommandResult {
      stdout: envelope_report(fewest: 0, rows: List.filled(15, 12), total: 3, gap: "2.7"),
    }
  })
}

test "a lower cover doesn't stop a straight table from falling" with scenarios {
  counts = List<(Count, Count)>.filled_by(720, hour => {
    arrivals = 10 + hour % 31
    (arrivals, min(46, 70 - arrivals) - hour % 17)
  })

  stdout =
    envelope_report(fewest: 10, rows: List.filled_by(31, at => 60 - at), total: 720, gap: "6.2")
  with_tool(() => {
    expect run_command("", input: as_csv(counts)) == CommandResult { stdout }
    expect run_command("--cover 100", input: as_csv(counts)).stdout.cut_text("\n\n").0
      == stdout.cut_text("\n\n").0
  })
}

test "a mistyped arrival count is listed if the cover can leave it out, and else covered"
    with scenarios {
  rows: List<Int> = [18, 16, 15, 14, 13, 12, 11]
  input = hours_on(0, rows, 120, [(40, 13)])
  stdout = envelope_report(
    fewest: 0,
    rows: rows + List.filled(34, 11),
    total: 121,
    gap: "0.3",
    above: [(122, 40, 13, 11, 2, "h120")],
  )

  stderr = "runway: warning: line 122: 40 arrivals is far above the usual peak of 6\n"
  with_tool(() => {
    expect run_command("", input: input) == CommandResult { stdout, stderr }
    expect run_command("--cover 100", input: input).stdout
      .starts_with(table_text("envelope", 0, rows[..4] + List.filled(37, 13)))
  })
}

// Named hours that go round the `rows`, from `fewest` arrivals on, and then the `odd` ones.
fn hours_on(fewest: Int, rows: [Int], size: Size, odd: [(Count, Count)]) -> Text {
  var input = "hour,arrivals,departures\n"
  for at in 0..size {
    input.add("h{at},{fewest + at % rows.size},{rows[at % rows.size]}\n")
  }

  for at, (arrivals, departures) in odd { input.add("h{size + at},{arrivals},{departures}\n") }
  input
}

test "the rows for a stray count with few arrivals carry on the first step" with scenarios {
  input = hours_on(10, [20, 17, 15, 14, 13], 120, [(6, 0)])
  stdout =
    envelope_report(fewest: 6, rows: [32, 29, 26, 23, 20, 17, 15, 14, 13], total: 121, gap: "0.2")
  with_tool(() => {
    expect run_command("", input: input) == CommandResult { stdout }
  })
}

test "a stray hour that the other hours' table covers uses up no allowed hour" with scenarios {
  rows: List<Int> = [18, 16, 15, 14, 13, 12, 11]
  stdout = envelope_report(
    fewest: 0,
    rows: rows + List.filled(6, 11),
    total: 122,
    gap: "0.8",
    above: [(123, 3, 19, 14, 5, "h121")],
  )

  with_tool(() => {
    expect run_command("", input: hours_on(0, rows, 120, [(12, 5), (3, 19)]))
      == CommandResult { stdout }
  })
}

test "if the cover can leave out only one of two stray hours, it's the busier" with scenarios {
  rows: List<Int> = [18, 16, 15, 14, 13, 12, 11]
  stdout = envelope_report(
    fewest: 0,
    rows: rows + List.filled(8, 11),
    total: 212,
    gap: "0.3",
    above: [(213, 12, 13, 11, 2, "h211")],
  )

  with_tool(() => {
    expect run_command("--cover 99.5", input: hours_on(0, rows, 210, [(14, 0), (12, 13)]))
      == CommandResult { stdout }
  })
}

// Ten hours, of which the one on line 6 has this many departures.
fn morning_with(departures: Count) -> Text {
  "hour,arrivals,departures\nh0,2,3\nh1,2,20\nh2,3,17\nh3,4,15\nh4,5,{departures}\n"
    + "h5,5,13\nh6,6,12\nh7,7,11\nh8,7,6\nh9,4,9\n"
}

test "a mistyped count that becomes the capacity gets a warning" with scenarios {
  stdout = envelope_report(fewest: 2, rows: List.filled(6, 190), total: 10, gap: "0.0")

  stderr = "runway: warning: line 6: 190 departures is far above the usual peak of 20\n"
  with_tool(() => {
    expect run_command("", input: morning_with(190)) == CommandResult { stdout, stderr }
  })
}

test "with a usual peak of 20, 51 gets a warning even if it's listed, and 50 doesn't"
    with scenarios {
  stdout = envelope_report(
    fewest: 2,
    rows: [20, 17, 15, 13, 12, 11],
    total: 10,
    gap: "0.9",
    above: [(6, 5, 51, 13, 38, "h4")],
  )

  stderr = "runway: warning: line 6: 51 departures is far above the usual peak of 20\n"
  with_tool(() => {
    expect run_command("--cover 90", input: morning_with(51)) == CommandResult { stdout, stderr }
    expect run_command("--cover 90", input: morning_with(50)).stderr == ""
  })
}

test "warnings are in the order of the input, with arrivals first" with scenarios {
  input = "hour,arrivals,departures\nh0,1,9\nh1,2,8\nh2,3,7\nh3,17,40\nh4,2,5\nh5,1,2\n"
    + "h6,3,4\nh7,2,8\nh8,1,9\nh9,3,7\nh10,2,29\n"
  stdout = envelope_report(
    fewest: 1,
    rows: [9, 8, 7, 6, 5, 4, 3, 2, 1] + List.filled(8, 0),
    total: 11,
    gap: "2.2",
    above: [(5, 17, 40, 0, 40, "h3"), (12, 2, 29, 8, 21, "h10")],
  )

  stderr = """
    runway: warning: line 5: 17 arrivals is far above the usual peak of 3
    runway: warning: line 5: 40 departures is far above the usual peak of 9
    runway: warning: line 12: 29 departures is far above the usual peak of 9

    """

  with_tool(() => {
    expect run_command("--cover 80", input: input) == CommandResult { stdout, stderr }
  })
}

test "a file of one hour gets no warning" with scenarios {
  stdout = envelope_report(fewest: 30, rows: [400], total: 1, gap: "0.0")

  with_tool(() => {
    expect run_command("", input: "arrivals,departures\n30,400\n") == CommandResult { stdout }
  })
}

test "a run that's refused for its input or options has no warnings" with scenarios {
  with_tool(() => {
    expect run_command("", input: morning_with(190) + "h10,x,1\n").stderr
      == "runway: line 12: arrivals must be a whole number from 0 to 9999\n"
    expect run_command("--cover 0", input: morning_with(190)).stderr
      == "runway: --cover: must be above 0 and at most 100 (see --help)\n"
  })
}

test "a warning counts blank lines, has no commas, and doesn't wait for the fit" with scenarios {
  input = "arrivals,departures\n1,1000\n2,900\n" + "\n".repeat(1000) + "3,9999\n"
  scenarios.run(main_with_one_step, autostart: false, () => {
    expect run_command("", input: input) == CommandResult {
      exit_code: 4,
      stderr: "runway: warning: line 1004: 9999 departures is far above the usual peak of 1000\n"
        + "runway: the fit didn't converge\n",
    }
  })
}

// Reaches to either side of twice a `Few` plus 10.
type Slip = Int where 0 <= it <= 80

test "a count gets a warning exactly when it's doubtful, and the report is as it would be without" (
  usual: [(Few, Few); 31],
  size: Few,
  slips: List<(u8, Slip?, Slip?)>,
  cover: Cover,
) with scenarios {
  var counts = usual[..size + 1].map(hour => (Count(hour.0), Count(hour.1)))
  for (place, arrivals, departures) in slips {
    edit hour = counts[place % counts.size]
    hour = (arrivals else hour.0, departures else hour.1)
  }

  input = as_csv(counts)
  counted = hours.parse(input)
  stdout = direct_report(counted, cover)
  with_tool(() => {
    expect run_command("--cover {cover}", input: input)
      == CommandResult { stdout, stderr: model.warnings(counts) }
  })
}

test "a frontier is level, then bends at its corners, and skips a straight stretch" with scenarios {
  input = "hour,arrivals,departures\nh0,0,4\nh1,2,20\nh2,3,20\nh3,5,19\nh4,7,17\nh5,6,18\n"
    + "h6,4,12\nh7,8,11\nh8,9,10\nh9,9,3\nh10,1,19\n"
  stdout = frontier_report(
    fewest: 0,
    rows: [20, 20, 20, 20, 19, 19, 18, 17, 13, 10],
    corners: [(4, 3, 20, "h2"), (5, 5, 19, "h3"), (6, 7, 17, "h4"), (10, 9, 10, "h8")],
    total: 11,
    limits: (9, 20, 24),
  )

  with_tool(() => {
    expect run_command("--frontier", input: input) == CommandResult { stdout }
  })
}

test "the README's example of a frontier" with scenarios {
  stdout = """
    Capacity frontier
    arrivals  departures
           2          20
           3          18
           4          16
           5          14
           6          12
           7          11

    Corners
    line  arrivals  departures  hour
       3         2          20  06:00
       9         7          11  12:00

    Hours above the frontier
    line  arrivals  departures  frontier  excess  hour
       6         5          19        14       5  09:00

    1 of 10 hours went above the frontier.
    Most in an hour: arrivals 7, departures 20, together 22.

    """

  with_tool(() => {
    expect run_command("morning.csv --cover 90 --frontier") == CommandResult { stdout }
  })
}

test "a tie in lead goes by the counts together, and then by the departures" with scenarios {
  input = "hour,arrivals,departures\nh0,6,4\nh1,5,7\nh2,3,9\nh3,2,8\nh4,4,6\nh5,5,3\nh6,1,1\n"
    + "h7,2,2\n"
  stdout = frontier_report(
    fewest: 1,
    rows: [8, 8, 7, 7, 7, 4],
    corners: [(5, 2, 8, "h3"), (3, 5, 7, "h1"), (2, 6, 4, "h0")],
    total: 8,
    limits: (6, 8, 12),
    above: [(4, 3, 9, 7, 2, "h2")],
  )

  with_tool(() => {
    expect run_command("--frontier --cover 87.5", input: input) == CommandResult { stdout }
  })
}

test "a corner shows its first hour, and being set aside doesn't list an hour" with scenarios {
  input = "hour,arrivals,departures\nh0,1,10\nh1,4,12\nh2,2,10\nh3,4,12\nh4,3,30\nh5,5,6\n"
    + "h6,5,6\nh7,5,6\nh8,3,9\nh9,1,10\n"
  stdout = frontier_report(
    fewest: 1,
    rows: [12, 12, 12, 12, 6],
    corners: [(3, 4, 12, "h1"), (7, 5, 6, "h5")],
    total: 10,
    limits: (5, 12, 16),
    above: [(6, 3, 30, 12, 18, "h4")],
  )

  with_tool(() => {
    expect run_command("--frontier --cover 80", input: input) == CommandResult { stdout }
  })
}

test "rows past the last corner are 0, and the warnings are as for the envelope" with scenarios {
  input = "hour,arrivals,departures\nh0,1,9\nh1,2,9\nh2,3,7\nh3,19,5\nh4,2,5\nh5,1,9\nh6,3,7\n"
    + "h7,2,9\nh8,12,0\nh9,3,7\nh10,4,2\n"
  stdout = frontier_report(
    fewest: 1,
    rows: [9, 9, 7, 2] + List.filled(15, 0),
    corners: [(3, 2, 9, "h1"), (4, 3, 7, "h2"), (12, 4, 2, "h10")],
    total: 11,
    limits: (4, 9, 11),
    above: [(5, 19, 5, 0, 5, "h3")],
  )

  stderr = "runway: warning: line 5: 19 arrivals is far above the usual peak of 4\n"
  with_tool(() => {
    expect run_command("--frontier --cover 80", input: input) == CommandResult { stdout, stderr }
  })
}

test "hours that repeat stay corners when one of them is set aside" with scenarios {
  input = "hour,arrivals,departures\nh0,0,12\nh1,0,12\nh2,6,0\nh3,6,0\nh4,2,5\n"
  stdout = frontier_report(
    fewest: 0,
    rows: [12, 10, 8, 6, 4, 2, 0],
    corners: [(2, 0, 12, "h0"), (4, 6, 0, "h2")],
    total: 5,
    limits: (6, 12, 12),
  )

  with_tool(() => {
    expect run_command("--frontier --cover 80", input: input) == CommandResult { stdout }
  })
}

test "a frontier of one hour with no name has no commas in its numbers" with scenarios {
  input = "departures,arrivals\n3400,1200\n"
  stdout = frontier_report(
    fewest: 1200,
    rows: [3400],
    corners: [(2, 1200, 3400, "")],
    total: 1,
    limits: (1200, 3400, 4600),
  )

  with_tool(() => {
    expect run_command("--frontier --cover 0.01", input: input) == CommandResult { stdout }
  })
}

test "a frontier is refused just as an envelope is" with scenarios {
  input = "hour,arrivals,departures\n06:00,2,20\n07:00,3,\n08:00,4,15\n"
  with_tool(() => {
    expect run_command("--frontier", input: input) == CommandResult {
      exit_code: 1,
      stderr: "runway: line 3: departures must be a whole number from 0 to 9999\n",
    }

    for args in ["x", "morning.csv --cover 0", "-"] {
      expect run_command("{args} --frontier", input: "") == run_command(args, input: "")
    }
  })
}

test "a frontier doesn't need the fit to converge" with scenarios {
  scenarios.run(main_with_one_step, autostart: false, () => {
    expect run_command("--frontier", input: morning.utf8_lossy()).exit_code == 0
  })
}

test "a corner's name can't forge a row or drive the terminal" with scenarios {
  with_tool(() => {
    input = "hour,arrivals,departures\n\"a\u{b}b\u{1b}\",1,9\n"
    expect run_command("--frontier", input: input).stdout.contains("9  a\u{fffd}b\u{fffd}\n")
  })
}

// Runs the command on these hours, and compares all of its report with the slow model's.
fn check_frontier(counts: [(Count, Count)], cover: Cover) {
  args = "--frontier --cover {cover}"
  sections = printed_sections(args, counts, size: 4)

  var allowed = 0
  while (counts.size - allowed - 1) * 10_000 >= counts.size * cover.units { allowed += 1 }
  kept = model.kept(counts, allowed)
  bends = model.corners(kept)

  var rows = List<List<Int>>(), corners = List<List<Int>>(), above = List<List<Int>>()
  seen = counts.map(hour => hour.0).sorted()
  for arrivals in seen[0]..=seen[seen.size - 1] {
    rows.push([arrivals, model.row(bends, arrivals)])
  }

  for bend in bends {
    corners.push([(counts.find(bend) else panic("it's an hour")) + 2, bend.0, bend.1])
  }

  for index, (arrivals, departures) in counts {
    row = model.row(bends, arrivals)
    if departures > row {
      above.push([index + 2, arrivals, departures, row, departures - row])
    }
  }

  expect printed_rows(sections[0]) == rows
  expect printed_rows(sections[1]) == corners
  expect printed_rows(sections[2]) == above
  expect above.size <= allowed

  last = kept.size - 1
  expect sections[3]
    == count_text("frontier", above.size, counts.size)
      + "Most in an hour: arrivals {kept.map(hour => hour.0).sorted()[last]}, "
      + "departures {kept.map(hour => hour.1).sorted()[last]}, "
      + "together {kept.map(hour => hour.0 + hour.1).sorted()[last]}.\n"

  // The order of the rows changes neither the table nor the corners' counts.
  reordered = printed_sections(args, counts.sorted(), size: 4)
  expect reordered[0] == sections[0] and reordered[3] == sections[3]
  expect printed_rows(reordered[1]).map(corner => (corner[1], corner[2]))
    == corners.map(corner => (corner[1], corner[2]))
}

test "the frontier's report matches a slow model" (
  numbers: [u16; 31],
  size: Few,
  base: Base,
  cover: Cover,
) with scenarios {
  counts = helpers.drawn_counts(numbers[..size + 1], base)
  with_tool(() => check_frontier(counts, cover))
}

test "and it does for four days at any airport" (airport: helpers.Airport, day: u8, cover: Cover)
    with scenarios {
  days = airport.year()[24 * Int(day)..][..96].map(hour => (hour.arrivals, hour.departures))
  with_tool(() => check_frontier(days, each(cover, 95)))
}

test "from zero, a frontier repeats its first row" with scenarios {
  stdout = frontier_report(
    fewest: 0,
    rows: [20, 20, 20, 18, 16, 14, 12, 11],
    corners: [(3, 2, 20, "06:00"), (9, 7, 11, "12:00")],
    total: 10,
    limits: (7, 20, 22),
    above: [(6, 5, 19, 14, 5, "09:00")],
  )

  with_tool(() => {
    expect run_command("morning.csv --from-zero --cover 90 --frontier") == CommandResult { stdout }
  })
}

test "an added row repeats the table's first row, and not the hour above it" with scenarios {
  input = "hour,arrivals,departures\n06:00,3,140\n07:00,4,12\n08:00,5,14\n09:00,6,13\n"
    + "10:00,7,10\n11:00,5,9\n12:00,4,14\n13:00,6,11\n14:00,7,8\n15:00,5,12\n"
  stdout = frontier_report(
    fewest: 0,
    rows: [14, 14, 14, 14, 14, 14, 13, 10],
    corners: [(4, 5, 14, "08:00"), (5, 6, 13, "09:00"), (6, 7, 10, "10:00")],
    total: 10,
    limits: (7, 14, 19),
    above: [(2, 3, 140, 14, 126, "06:00")],
  )

  stderr = "runway: warning: line 2: 140 departures is far above the usual peak of 14\n"
  with_tool(() => {
    expect run_command("--from-zero --frontier --cover 90", input: input)
      == CommandResult { stdout, stderr }
  })
}

test "from zero, a level envelope repeats its first row" with scenarios {
  input = "hour,arrivals,departures\n06:00,3,12\n07:00,4,12\n08:00,5,12\n09:00,6,12\n10:00,4,7\n"
  stdout = envelope_report(fewest: 0, rows: List.filled(7, 12), total: 5, gap: "0.1")

  with_tool(() => {
    expect run_command("--from-zero", input: input) == CommandResult { stdout }
  })
}

test "so does an envelope of one row" with scenarios {
  input = "hour,arrivals,departures\n06:00,4,9\n"
  stdout = envelope_report(fewest: 0, rows: List.filled(5, 9), total: 1, gap: "0.0")

  with_tool(() => {
    expect run_command("--from-zero", input: input) == CommandResult { stdout }
  })
}

test "from zero, the same hours are above the envelope" with scenarios {
  input = "hour,arrivals,departures\n06:00,2,12\n07:00,3,12\n08:00,4,12\n09:00,5,12\n10:00,3,15\n"
    + "11:00,2,12\n12:00,3,12\n13:00,4,12\n14:00,5,12\n15:00,4,6\n"
  stdout = envelope_report(fewest: 0, rows: List.filled(6, 12), total: 10, gap: "0.2", above: [
    (6, 3, 15, 12, 3, "10:00"),
  ])

  with_tool(() => {
    expect run_command("--from-zero --cover 90", input: input) == CommandResult { stdout }
  })
}

test "nothing is added if an hour has no arrivals" with scenarios {
  input = "hour,arrivals,departures\n06:00,0,10\n07:00,1,8\n08:00,2,6\n09:00,3,4\n10:00,1,3\n"
  stdout = envelope_report(fewest: 0, rows: [10, 8, 6, 4], total: 5, gap: "0.1")

  with_tool(() => {
    expect run_command("--from-zero", input: input) == CommandResult { stdout }
  })
}

// Rows of 20 would make a second difference of -3.
test "from zero, an envelope that falls carries on its first step" with scenarios {
  stdout = morning_report.replace(
    "arrivals  departures\n",
    "arrivals  departures\n       0          26\n       1          23\n",
  )

  with_tool(() => {
    expect run_command("morning.csv --cover 90 --from-zero") == CommandResult { stdout }
  })
}

test "--from-zero takes no value, and bad input is still refused" with scenarios {
  with_tool(() => {
    expect run_command("--from-zero=3", input: "hour,arrivals,departures\n06:00,4,9\n")
      == CommandResult {
        exit_code: 2,
        stderr: "runway: --from-zero doesn't take a value (see --help)\n",
      }

    expect run_command("--from-zero", input: "hour,arrivals,departures\n06:00,3,12\n07:00,,12\n")
      == CommandResult {
        exit_code: 1,
        stderr: "runway: line 3: arrivals must be a whole number from 0 to 9999\n",
      }
  })
}

test "--from-zero adds the missing rows, and changes nothing else" (
  numbers: [u16; 31],
  size: Few,
  base: Base,
  least_arrivals: Few,
  cover: Cover,
) with scenarios {
  drawn = helpers.drawn_counts(numbers[..size + 1], base)
  counts = drawn.map(hour => (Count(hour.0 + least_arrivals), hour.1))
  is_frontier = each(false, true)
  args = if is_frontier { "--cover {cover} --frontier" } else { "--cover {cover}" }
  with_tool(() => {
    plain = run_command(args, input: as_csv(counts))
    padded = run_command("{args} --from-zero", input: as_csv(counts))
    expect padded.exit_code == 0 and padded.stderr == plain.stderr

    // Without its added lines, the report is the same to the byte.
    seen = counts.map(hour => hour.0).sorted()
    (fewest, most) = (seen[0], seen[seen.size - 1])
    lines = padded.stdout.lines()
    expect lines[..2] + lines[2 + fewest..] == plain.stdout.lines()

    rows = printed_rows(padded.stdout.cut_text("\n\n").0)
    expect rows.map(row => row[0]) == List.filled_by(most + 1, arrivals => arrivals)

    // An added row repeats the next, unless an envelope needs it higher to stay convex.
    for at in 0..fewest {
      var lowest = rows[at + 1][1]
      if not is_frontier and at + 2 <= most {
        while lowest - 2 * rows[at + 1][1] + rows[at + 2][1] < 0 { lowest += 1 }
      }

      expect lines[2 + at] == "{at}".pad_start(8) + "{lowest}".pad_start(12)
    }
  })
}
