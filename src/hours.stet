// Reads hourly movement counts from CSV.
import csv

// The table has a row for each arrival count, so there has to be a limit. No airport comes near it.
pub const max_count = 9_999

pub type Count = Int where 0 <= it <= max_count

// One row of the input. Its name is the cells other than the two counts.
pub data Hour { line: Int, name: Text, arrivals: Count, departures: Count }

pub type Problem =
  | not_utf8
  | not_csv(csv.ParseError)
  | missing_column(Text)
  | bad_count(line: Int, column: Text)
  | no_hours

pub fn Problem.message(self) -> Text {
  match self {
    :not_utf8 => "the input isn't UTF-8 text"
    :not_csv(error) => "line {error.line}: {error.kind.message()}"
    :missing_column(column) => "the header has no column called {column}"
    :bad_count(line, column) => "line {line}: {column} must be a whole number from 0 to {max_count}"
    :no_hours => "the input has no hours"
  }
}

// Returns the hours in the order of the input.
pub fn parse(input: [u8]) -> List<Hour> {
  claim if succeeds { result.size > 0 }

  text = input.utf8() else fail Problem.not_utf8
  hours = read_rows(text) catch csv.ParseError(error) { fail Problem.not_csv(error) }
  if hours.is_empty() { fail Problem.no_hours }
  hours
}

fn read_rows(text: Str) -> List<Hour> {
  var reader = csv.named_reader(text, ',')
  reader.rename_columns(name => name.trim().lower_ascii())
  arrivals_at = find_column(reader.names, "arrivals")
  departures_at = find_column(reader.names, "departures")

  var hours = List<Hour>()
  while reader.next() {
    hours.push(Hour {
      line: reader.line,
      name: join_cells(reader.row, except: [arrivals_at, departures_at]),
      arrivals: read_count(reader, arrivals_at),
      departures: read_count(reader, departures_at),
    })
  }

  hours
}

fn find_column(names: [Text], wanted: Str) -> Int {
  names.find_where(name => name == wanted) else fail Problem.missing_column(wanted)
}

fn read_count(reader: csv.Reader, column: Int) -> Count {
  if reader.row[column].trim().parse_digits(10) is some(number)
      and Count.of(number) is some(count) {
    return count
  }

  fail Problem.bad_count(reader.line, reader.names[column])
}

fn join_cells(row: [Text], except: [Int]) -> Text {
  var cells = List<Str>()
  for column, cell in row {
    if not except.has(column) and not cell.is_blank() { cells.push(cell.trim()) }
  }

  cells.join(" ")
}
