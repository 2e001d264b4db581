// The most departures that go with each number of arrivals, in whole movements. This is what an
// envelope and a frontier have in common.
import ./hours { Count }

// `departures` has a row for each arrival count, starting at `fewest_arrivals`.
pub type Table { pub readonly fewest_arrivals: Count, pub readonly departures: List<Int> }
  claim @departures.size > 0
  claim every row in @departures { row >= 0 }
  // It never increases.
  claim every i in 1..@departures.size { @departures[i] <= @departures[i - 1] }

pub fn Table.new(fewest_arrivals: Count, take departures: List<Int>) -> Table {
  proved require departures.size > 0, every row in departures { row >= 0 }
  proved require every i in 1..departures.size { departures[i] <= departures[i - 1] }

  Table { fewest_arrivals, departures }
}

pub fn Table.most_arrivals(self) -> Int { @fewest_arrivals + @departures.size - 1 }

pub fn Table.has_row(self, arrivals: Count) -> Bool {
  @fewest_arrivals <= arrivals < @fewest_arrivals + @departures.size
}

// Returns the table's value for this many arrivals.
pub fn Table.limit(self, arrivals: Count) -> Int {
  require @has_row(arrivals)

  @departures[arrivals - @fewest_arrivals]
}

// Whether the two have rows for the same arrival counts.
pub spec fn Table.lines_up_with(self, other: Table) -> Bool {
  @fewest_arrivals == other.fewest_arrivals and @departures.size == other.departures.size
}

// Whether `padded` is `plain`, after a row for each arrival count below its first.
pub spec fn is_padded(padded: Table, plain: Table) -> Bool {
  padded.fewest_arrivals == 0
    and padded.departures.size == plain.fewest_arrivals + plain.departures.size
    and every at, row in plain.departures { padded.departures[plain.fewest_arrivals + at] == row }
}
