// Tests what the command reads, and what it refuses, by running the real main on a simulated
// machine.
import tasks
import server/scenarios { CommandResult, run_command }
import ../hours
import ../main { morning, with_tool }
import ./reports { envelope_report, frontier_report, table_text }
import ./running { direct_report, printed_rows }

test "a spreadsheet's export is read, and its other columns name the hours" with scenarios {
  input = "\u{feff}Day, DEPARTURES ,time,Arrivals\r\n1 May,20,06:00,2\r\n"
    + "1 May, \"20\" ,07:00,\u{a0}3\r\n\"1 May, fog\",25,08\u{1b}00,4\r\n1 May,15,,5\r\n"
    + "1 May,9,10:00,6\r\n  \r\n"
  stdout = frontier_report(
    fewest: 2,
    rows: [20, 20, 17, 15, 9],
    corners: [(3, 3, 20, "1 May 07:00"), (5, 5, 15, "1 May"), (6, 6, 9, "1 May 10:00")],
    total: 5,
    limits: (6, 20, 23),
    above: [(4, 4, 25, 17, 8, "1 May, fog 08\u{fffd}00")],
  )

  with_tool(() => {
    expect run_command("- --frontier --cover 80", input: input) == CommandResult { stdout }
  })
}

test "a heading may span lines" with scenarios {
  input = each(
    "\"date\n(UTC)\",arrivals,departures\n\"May 1, \"\"early\"\"\",2,20\nb,3,17\nc,3,25\nd,4,14\n",
    "\"date, local\n(summer time)\",arrivals,departures\na,2,20\nb,3,17\nc,3,25\nd,4,14\n",
  )

  expected = envelope_report(fewest: 2, rows: [20, 17, 14], total: 4, gap: "0.0", above: [
    (5, 3, 25, 17, 8, "c"),
  ])

  with_tool(() => {
    expect run_command("--cover 75", input: input) == CommandResult { stdout: expected }
  })
}

test "a file that's cut inside its last count is read as it stands" with scenarios {
  with_tool(() => {
    cut = run_command("--frontier", input: "arrivals,departures\n2,20\n3,17\n4,1")
    expect cut.exit_code == 0 and cut.stderr == ""
    expect printed_rows(cut.stdout.cut_text("\n\n").0) == [[2, 20], [3, 17], [4, 1]]
  })
}

test "a row of totals is read as an hour" with scenarios {
  with_tool(() => {
    expect run_command("", input: concat([morning, "Total,45,125\n"])).stdout
      .starts_with(table_text("envelope", 2, List.filled(44, 125)))
  })
}

test "an hour's name can't forge a row or drive the terminal" with scenarios {
  with_tool(() => {
    input = "hour,arrivals,departures\n\"a\u{b}b\u{1b}\",1,9\nc,1,2\n"
    expect run_command("--cover 50", input: input).stdout.contains("7  a\u{fffd}b\u{fffd}\n")
  })
}

test "bad input prints no table, and says what's wrong" with scenarios {
  (input, message) = each(
    ("arrivals,departures\n1,2\n3,x\n", "line 3: departures must be a whole number from 0 to 9999"),
    (
      "hour,arrivals,departures\n06:00,2,9999\n\n07:00,10000,17\n",
      "line 4: arrivals must be a whole number from 0 to 9999",
    ),
    ("arrivals,departures\n1,\"2\n", "line 2: a quote isn't closed"),
    (
      "arrivals,departures\n \n1,2\n3\n",
      "line 4: a row has a different number of cells than the header",
    ),
    ("1,2\n", "the header has no column called arrivals"),
    ("arrivals,departures\n", "the input has no hours"),
  )

  with_tool(() => {
    expect run_command("", input: input)
      == CommandResult { exit_code: 1, stderr: "runway: {message}\n" }
  })
}

test "input that isn't UTF-8 is refused" with scenarios {
  with_tool(() => {
    expect run_command("", input: concat([morning, [0xff], ",1,2\n"]))
      == CommandResult { exit_code: 1, stderr: "runway: the input isn't UTF-8 text\n" }
  })
}

test "ditto marks stop the run, at the row where they begin" with scenarios {
  (input, line) = each(
    (
      "date,hour,arrivals,departures\n2026-07-01,06:00,2,20\n"
        + "\",07:00,3,30\n\",08:00,4,15\n\",09:00,5,13\n\",10:00,6,12\n",
      3,
    ),
    (
      "hour,arrivals,departures,weather\r\n06:00,2,20,fog\r\n\r\n"
        + "07:00,3,17,\"\r\n08:00,4,30,clear\r\n09:00,5,13,\"\r\n10:00,6,12,rain\r\n",
      4,
    ),
  )

  with_tool(() => {
    expect run_command("", input: input) == CommandResult {
      exit_code: 1,
      stderr: "runway: line {line}: a quoted cell runs past the end of its line\n",
    }
  })
}

test "a stray quote in the header stops the run, at the line where the header begins"
    with scenarios {
  (args, input, line) = each(
    ("", "arrivals,departures,\"notes\n2,40,fog\n3,38,clear\n4,35,snow 2\"\n5,10,clear\n", 1),
    (
      "--frontier",
      "\r\narrivals,departures,\"weather\r\n2,20,fog\"\r\n3,17,rain\r\n4,14,clear\r\n",
      2,
    ),
  )

  with_tool(() => {
    expect run_command(args, input: input) == CommandResult {
      exit_code: 1,
      stderr: "runway: line {line}: a quoted heading has a comma after a line break\n",
    }
  })
}

// Changes one byte of a valid input, or truncates the input there.
test "damaged input doesn't crash or hang the program" (position: u16, new_byte: u8?) {
  var input = copy morning
  index = Int(position) % input.size
  if new_byte is some(byte) { input[index] = byte } else { input.truncate(index) }
  counted = hours.parse(input) catch _ { return }
  _ = tasks.isolated(
    limits: tasks.Limits { cpu: :total(5s), memory: 1 << 28 },
    () => direct_report(counted, 90).size,
  )
}
