test "columns are found by name, and the others name the hour" {
  expect parse("Date, Departures ,time,ARRIVALS\r\n1 May,30, 08:00, 12\r\n\r\n1 May,0,,9999") == [
    Hour { line: 2, name: "1 May 08:00", arrivals: 12, departures: 30 },
    Hour { line: 4, name: "1 May", arrivals: 9999, departures: 0 },
  ]
}

test "the other columns may share a heading, or have none" {
  header = each("time,Time", "note,note", " , ", ",")
  expect parse("{header},arrivals,departures\n1 May,08:00,1,2\n")
    == [Hour { line: 2, name: "1 May 08:00", arrivals: 1, departures: 2 }]
}

type Heading = Int where 0 <= it <= 4

test "whatever columns stand around the counts, they only name the hour" (
  others: List<Heading>,
  places: (u8, u8),
) {
  headings: List<Text> = ["", " ", "note", " Note", "arrivals planned"]
  var header = others.map(pick => headings[pick])
  var row = List.filled_by(others.size, at => "cell{at}")
  name = row.join(" ")
  for (place, heading, cell) in [(places.0, "arrivals", "1"), (places.1, "departures", "2")] {
    at = place % (row.size + 1)
    header.insert(at, heading)
    row.insert(at, cell)
  }

  expect parse("{header.join(",")}\n{row.join(",")}\n")
    == [Hour { line: 2, name, arrivals: 1, departures: 2 }]
}

test "a spreadsheet's byte-order mark and quotes are read" {
  expect parse("\u{feff}arrivals,departures,hour\n\"1\",2,\"May 1, 8am\"\n")
    == [Hour { line: 2, name: "May 1, 8am", arrivals: 1, departures: 2 }]
}

test "a line of spaces is ignored wherever it is, and still has a line number" {
  (blank, end) = (each("", " ", " \t ", "\u{a0}"), each("\n", "\r\n"))
  expect parse([blank, "arrivals,departures", blank, "1,2", blank, blank, "3,4", blank].join(end))
    == [
      Hour { line: 4, name: "", arrivals: 1, departures: 2 },
      Hour { line: 7, name: "", arrivals: 3, departures: 4 },
    ]
}

test "a heading may span lines, even blank ones, and they still have line numbers" {
  expect parse("\"a\"\"\n \nb\",arrivals,departures\nc,1,2\n \nd,3,4") == [
    Hour { line: 4, name: "c", arrivals: 1, departures: 2 },
    Hour { line: 6, name: "d", arrivals: 3, departures: 4 },
  ]
}

test "a comma after a heading's line break is refused, before anything else that's wrong" {
  end = each("\n", "\r\n", "\r", "\n \nb\n")
  header = each(
    "arrivals,departures,\"a{end},\"",
    "\"a, b{end}c\"\", d\",arrivals,departures",
    "\"a{end}b\",arrivals,departures, \"c{end}1,2\"",
    "\"hour,arrivals,departures{end}a,1,2\"",
    "arrivals,departures,\"a{end}1,2,\"fog\"",
  )

  expect parse("\n{header}\n3,4,5\n") fails :row_in_heading(2)
}

test "a header's other misplaced quotes are reported as such" {
  expect parse("\"a\nb\"c,arrivals,departures\n") fails :not_csv(csv.ParseError {
    line: 2,
    kind: :text_after_quote,
  })

  expect parse("arrivals,departures,\"a\n1,2,b\n") fails :not_csv(csv.ParseError {
    line: 1,
    kind: :unclosed_quote,
  })
}

test "a line break in any cell of a row is refused, before anything else that's wrong with it" {
  end = each("\n", "\r\n", "\n \n")
  row = each(
    "\"a\"\"{end}b\",1,2",
    "\"{end}\",1,2",
    "a,\"1{end}\",2",
    "a,1, \"{end}2\" ",
    "\"a{end}b\",x,2",
    "\"a{end}b\",1",
    "\",1,2{end}\"b\",3,4",
    "\"a{end}b\",1,\"2",
    "\"a\rb\",1,2",
  )

  expect parse("hour,arrivals,departures\nc,3,4\n\n{row}\nd,5,6\n") fails :line_break(4)
}

test "spaces around a quoted count or name are ignored" {
  expect parse("arrivals, \"departures\", hour\n \"1\" , 2, \"May 1, 8am\" \n")
    == [Hour { line: 2, name: "May 1, 8am", arrivals: 1, departures: 2 }]
}

test "no-break and other Unicode spaces are ignored around a heading, a count or a name" {
  space = each("\u{a0}", "\u{202f}", "\u{3000}")
  expect parse("arrivals{space},departures,hour\n{space}1,\"2{space}\",{space}8am{space}\n")
    == [Hour { line: 2, name: "8am", arrivals: 1, departures: 2 }]
}

test "a row of blank cells isn't a blank line" {
  expect parse("arrivals,departures\n1,2\n , \n") fails :bad_count(3, "arrivals")
  expect parse("arrivals,departures\n1,2\n\" \"\n") fails :not_csv(csv.ParseError {
    line: 3,
    kind: :wrong_cell_count,
  })
}

test "every row is an hour, even if it repeats" (counts: List<(Count, Count)>) {
  rows = counts + counts + [(0, 0)]
  hours = parse("arrivals,departures\n" + rows.map(row => "{row.0},{row.1}\n").join(""))
  expect hours.map(hour => (hour.arrivals, hour.departures)) == rows
}

test "a count that isn't a whole number in range is refused" {
  cell = each("", "-1", "1.5", "1e2", "n/a", "10000", "99999999999999999999999")
  expect parse("arrivals,departures\n1,2\n{cell},2\n") fails :bad_count(3, "arrivals")
  expect parse("arrivals,departures\n1,{cell}\n1,2\n") fails :bad_count(2, "departures")
}

test "input that isn't a table of hours is refused" {
  expect parse([0xff]) fails :not_utf8
  expect parse("") fails :missing_column("arrivals")
  expect parse("hour,arrivals\n1,2\n") fails :missing_column("departures")
  expect parse("arrivals,departures\n") fails :no_hours
  expect parse("arrivals,departures\n1\n") fails :not_csv(_)
  expect parse("arrivals,departures\n1,2\r") fails :not_csv(_)
  expect parse("arrivals,departures,Arrivals\n1,2,3\n") fails :not_csv(_)
}

// How a row is written. The hour that's read from it mustn't depend on these.
data Layout { is_padded: Bool, is_quoted: Bool, ends_in_cr: Bool, follows_blank_line: Bool }

fn Layout.write(self, cells: [Text]) -> Text {
  (space, quote) = (if @is_padded { " " } else { "" }, if @is_quoted { "\"" } else { "" })
  end = if @ends_in_cr { "\r\n" } else { "\n" }
  row = cells.map(cell => "{space}{quote}{cell}{quote}{space}").join(",") + end
  if @follows_blank_line { "{space}{end}{row}" } else { row }
}

test "every row is read with its line number, and one bad row anywhere stops the run" (
  header: Layout,
  first: (Count, Count, Layout),
  rest: List<(Count, Count, Layout)>,
  pick: u8,
) {
  var rows: List<Text> = [header.write(["departures", "hour", "arrivals"])]
  var expected = List<Hour>()
  for index, (arrivals, departures, layout) in rest + [first] {
    rows.push(layout.write(["{departures}", "h{index}", "{arrivals}"]))
    expected.push(Hour { line: rows.join("").count("\n"), name: "h{index}", arrivals, departures })
  }

  expect parse(rows.join("")) == expected

  at = 1 + pick % rows.size
  line = rows[..at].join("").count("\n") + 1
  (row, problem) = each(
    ("1,h,x\n", Problem.bad_count(line, "arrivals")),
    (",h,1\n", Problem.bad_count(line, "departures")),
    ("1,\"\n2,\",1\n", Problem.line_break(line)),
    ("1,h\n", Problem.not_csv(csv.ParseError { line, kind: :wrong_cell_count })),
    ("1,h,1,1\n", Problem.not_csv(csv.ParseError { line, kind: :wrong_cell_count })),
    ("1,h\"h,1\n", Problem.not_csv(csv.ParseError { line, kind: :bare_quote })),
  )

  rows.insert(at, row)
  _ = parse(rows.join("")) catch found {
    expect found == problem
    return
  }

  panic("the bad row was accepted")
}

// What a hand-kept log may have beside its counts. Only some are whole cells by themselves.
table Note     | cell: Str           | is_whole: Bool {
  word         | "fog"               | true
  ditto        | "\""                | false
  padded_ditto | " \" "              | false
  empty        | ""                  | true
  quoted       | " \"a, \"\"b\"\"\"" | true
  opened       | "\"a"               | false
  closed       | "b\""               | false
  two_lines    | "\"a\nb\""          | false
}

test "every line that isn't blank is one hour, or else the run stops" (
  first: (Note, Note, Layout),
  rest: List<(Note, Note, Layout)>,
) {
  rows = [first] + rest
  var text = "before,arrivals,departures,after\n"
  for index, (before, after, layout) in rows {
    text.add(Layout { ..layout, is_quoted: false }.write([before.cell, "{index}", "7", after.cell]))
  }

  hours = parse(text) catch _ {
    expect rows.any(((before, after, _)) => not before.is_whole or not after.is_whole)
    return
  }

  var filled = List<Int>()
  for index, line in text.lines() {
    if index > 0 and not line.is_blank() { filled.push(index + 1) }
  }

  expect hours.map(hour => hour.line) == filled
  expect hours.map(hour => Int(hour.arrivals)) == List.filled_by(rows.size, index => index)
}

// Tries any two notes, one beside the header's names and one beside an hour's counts.
test "no hour is read as part of a heading" (layout: Layout) {
  (in_header, in_row) = (each(Note.all), each(Note.all))
  var notes = List<Note>.filled(8, :word)
  notes[each(0..2)] = in_header
  notes[each(2..8)] = in_row

  var text = ""
  for line in 0..4 {
    (arrivals, departures) = if line == 0 { ("arrivals", "departures") } else { ("{line}", "7") }
    cells: List<Text> = [notes[2 * line].cell, arrivals, departures, notes[2 * line + 1].cell]
    text.add(Layout { ..layout, is_quoted: false }.write(cells))
  }

  hours = parse(text) catch _ {
    expect not in_row.is_whole or not (in_header.is_whole or in_header == :two_lines)
    return
  }

  expect hours.map(hour => Int(hour.arrivals)) == [1, 2, 3]
}
