// Reads hourly movement counts from CSV.
import csv
import unicode

// The table has a row for each arrival count, so there has to be a limit. No airport comes near it.
pub const max_count = 9_999

pub type Count = Int where 0 <= it <= max_count

// One row of the input. Its name is the cells other than the two counts.
pub data Hour { line: Int, name: Text, arrivals: Count, departures: Count }

// An hour's two counts without its line and name, for code that groups or sorts many hours.
pub data Point { arrivals: Count, departures: Count }

pub fn Hour.point(self) -> Point { Point { arrivals: @arrivals, departures: @departures } }

pub fn Point.together(self) -> Int { @arrivals + @departures }

pub type Problem =
  | not_utf8
  | not_csv(csv.ParseError)
  | missing_column(Text)
  | row_in_heading(line: Int)
  | line_break(line: Int)
  | bad_count(line: Int, column: Text)
  | no_hours

pub fn Problem.message(self) -> Text {
  match self {
    :not_utf8 => "the input isn't UTF-8 text"
    :not_csv(error) => "line {error.line}: {error.kind.message()}"
    :missing_column(column) => "the header has no column called {column}"
    :row_in_heading(line) => "line {line}: a quoted heading has a comma after a line break"
    :line_break(line) => "line {line}: a quoted cell runs past the end of its line"
    :bad_count(line, column) => "line {line}: {column} must be a whole number from 0 to {max_count}"
    :no_hours => "the input has no hours"
  }
}

// Returns the hours in the order of the input.
pub fn parse(input: [u8]) -> List<Hour> {
  claim if succeeds { result.size > 0 }

  // A row that can't be read stops the run.
  claim if succeeds { csv.Reader.next never failed and read_count never failed }

  // The hours that were read aren't filtered, reordered or changed afterward.
  claim if succeeds { last read_to_end(_, _) returned found and result == found }

  text = input.utf8() else fail Problem.not_utf8
  hours = read_rows(without_padding(text)) catch csv.ParseError(error) {
    fail Problem.not_csv(error)
  }

  if hours.is_empty() { fail Problem.no_hours }
  hours
}

// Drops the spaces that the CSV reader would refuse: those around a quoted cell, and those that are
// alone on a line. Every line keeps its number.
fn without_padding(text: Str) -> Text {
  // The repair is slow, and most files have no quotes.
  if not text.has('"') { return empty_blank_lines(text) }
  empty_blank_lines(csv.repair(text, ',', csv.Leniency { trim_around_quotes: true }))
}

fn empty_blank_lines(text: Str) -> Text {
  var kept = "", quotes = 0
  for index, line in text.split('\n') {
    if index > 0 { kept.push('\n') }
    is_inside_cell = quotes % 2 == 1
    if is_inside_cell or not line.is_blank() { kept.add(line) }
    quotes += line.bytes.count(byte => byte == '"')
  }

  kept
}

// How many columns there are, and which of them hold the counts.
data Header { size: Int, arrivals_at: Int, departures_at: Int }

// This doesn't use `csv.named_reader`, which refuses a repeated heading in any column.
fn read_rows(text: Str) -> List<Hour> {
  // Every hour is on a line of its own, and has a comma in it. So a heading that had swallowed one
  // would have a comma after a line break, and no rows are read if any heading has such a comma.
  claim before read_to_end(source, _) {
    every heading in source.row {
      every at, byte in heading.bytes {
        if byte == '\n' or byte == '\r' { not heading.bytes[at..].has(',') }
      }
    }
  }

  var reader = csv.reader(text, ',')

  // Empty input leaves the row empty, so its columns are missing.
  _ = reader.next() catch error {
    // A stray quote may be closed by one that opens a later cell, and that cell isn't at fault.
    check_headings(reader)
    fail error
  }

  check_headings(reader)
  header = Header {
    size: reader.row.size,
    arrivals_at: find_column(reader, "arrivals"),
    departures_at: find_column(reader, "departures"),
  }

  read_to_end(edit reader, header)
}

fn read_to_end(edit reader: csv.Reader, header: Header) -> List<Hour> {
  // No row is skipped. Each call that finds one adds an hour, and the last call finds none.
  claim if succeeds {
    last csv.Reader.next returned false and result.size == csv.Reader.next.calls.size - 1
  }

  // Each hour has the two counts that were read for it, and the hours are in the order of the rows.
  claim if succeeds {
    every at, hour in result {
      read_count.calls[2 * at].result == hour.arrivals
        and read_count.calls[2 * at + 1].result == hour.departures
    }
  }

  // An hour is one line. No count is read from a row that has a line break in any cell.
  claim before read_count(source, _, _) {
    every cell in source.row { not cell.has('\n') and not cell.has('\r') }
  }

  var hours = List<Hour>()
  while next_row(edit reader) {
    invariant hours.size == csv.Reader.next.calls.size and read_count.calls.size == 2 * hours.size
    invariant every at, hour in hours {
      read_count.calls[2 * at].result == hour.arrivals
        and read_count.calls[2 * at + 1].result == hour.departures
    }

    if reader.row.size != header.size {
      fail csv.ParseError { line: reader.line, kind: :wrong_cell_count }
    }

    hours.push(Hour {
      line: reader.line,
      name: join_cells(reader.row, except: [header.arrivals_at, header.departures_at]),
      arrivals: read_count(reader, header.arrivals_at, "arrivals"),
      departures: read_count(reader, header.departures_at, "departures"),
    })
  }

  hours
}

// Reads a row that has to be on one line. CSV lets a quoted cell go on, but then two ditto marks
// would make one name of all the hours between them.
fn next_row(edit reader: csv.Reader) -> Bool {
  has_row = reader.next() catch error {
    // If the error is on a later line than the row began on, an open quote led there.
    if error.line > reader.line { fail Problem.line_break(reader.line) }
    fail error
  }

  if has_row and reader.row.any(cell => has_line_break(cell)) {
    fail Problem.line_break(reader.line)
  }

  has_row
}

// A heading may span lines, but a comma on a later one could be an hour's, after a stray quote.
fn check_headings(reader: csv.Reader) {
  for heading in reader.row {
    if has_comma_after_line_break(heading.bytes) { fail Problem.row_in_heading(reader.line) }
  }
}

fn has_comma_after_line_break(cell: [u8]) -> Bool {
  claim result or every at, byte in cell {
    if byte == '\n' or byte == '\r' { not cell[at..].has(',') }
  }

  cell.find_last(',') is some(comma) and has_line_break(cell[..comma])
}

// A CR counts by itself too, since some programs end their lines that way.
fn has_line_break(cell: [u8]) -> Bool { cell.has('\n') or cell.has('\r') }

// Finds a heading in the reader's current row.
fn find_column(reader: csv.Reader, wanted: Str) -> Int {
  headings = reader.row.map(heading => unicode.trim(heading).lower_ascii())
  if headings.count(heading => heading == wanted) > 1 {
    fail csv.ParseError { line: reader.line, kind: :duplicate_column }
  }

  headings.find_where(heading => heading == wanted) else fail Problem.missing_column(wanted)
}

fn read_count(reader: csv.Reader, column: Int, heading: Str) -> Count {
  // A count is the number in its cell, and is never guessed or clamped.
  claim if succeeds {
    unicode.trim(reader.row[column]).parse_digits(10) is some(number) and result == number
  }

  claim if unicode.trim(reader.row[column]).parse_digits(10) is some(number) and number <= 9999 {
    succeeds
  }

  if unicode.trim(reader.row[column]).parse_digits(10) is some(number)
      and Count.of(number) is some(count) {
    return count
  }

  fail Problem.bad_count(reader.line, heading)
}

fn join_cells(row: [Text], except: [Int]) -> Text {
  var cells = List<Str>()
  for column, cell in row {
    if not except.has(column) and not cell.is_blank() { cells.push(unicode.trim(cell)) }
  }

  cells.join(" ")
}
