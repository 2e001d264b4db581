// A table that's convex, and the ways to make one and to move it.
part proofs/envelope

import ./hours { Count, Hour, max_count }
import ./span { Span }
import ./table { Table, is_padded }

pub type Envelope { pub readonly table: Table }
  // Its second differences are never negative.
  claim every i in 2..@table.departures.size {
    @table.departures[i] - 2 * @table.departures[i - 1] + @table.departures[i - 2] >= 0
  }

pub fn Envelope.has_row(self, arrivals: Count) -> Bool { @table.has_row(arrivals) }

pub fn Envelope.limit(self, arrivals: Count) -> Int {
  require @has_row(arrivals)

  @table.limit(arrivals)
}

// Returns the highest table that's nowhere above `heights`, a curve's value at each arrival count.
//
// Rounding a convex curve isn't enough: 10, 9.6, 9.2 becomes 10, 10, 9, whose second difference is
// negative. So this works back from the last row, in steps that are whole and never shrink.
pub fn Envelope.under(fewest_arrivals: Count, heights: [Size]) -> Envelope {
  require heights.size > 0
  claim result.table.fewest_arrivals == fewest_arrivals
    and result.table.departures.size == heights.size
  claim every at, height in heights { result.table.departures[at] <= height }

  // The last row and each step are as great as they can be. `under_is_highest` builds on this.
  claim heights.has(result.table.departures[heights.size - 1])
  claim every at in 1..heights.size { is_steepest(heights, result.table.departures, at) }

  lowest: Int = heights.min() else panic("there is a height")
  var rows = List.filled(heights.size, lowest), step = 0
  for at in reverse 1..rows.size {
    invariant if at < rows.size { step == rows[at - 1] - rows[at] }
    invariant every i in at + 1..rows.size { rows[i] - 2 * rows[i - 1] + rows[i - 2] >= 0 }

    // The rows that are done are under the heights, and the current step can carry on to the start.
    invariant every i in at - 1..rows.size { rows[i] <= heights[i] }
    invariant line_fits(heights, at - 1, rows[at - 1], step)

    while stays_under(heights[..at], rows[at], step + 1) { step += 1 }

    rows[at - 1] = rows[at] + step
  }

  Envelope { table: Table(fewest_arrivals, rows) }
}

// Whether a line that leaves `next_row` backward, rising by `step` a row, is under all `heights`.
fn stays_under(heights: [Size], next_row: Int, step: Int) -> Bool {
  claim result == line_fits(heights, heights.size, next_row, step)

  for at, height in heights {
    if next_row + step * (heights.size - at) > height { return false }
  }

  true
}

// Whether the line that's `row` high at `from`, and `step` higher at each place before, is under
// the heights before `from`.
spec fn line_fits(heights: [Size], from: Int, row: Int, step: Int) -> Bool {
  every at, height in heights {
    if at < from { row + step * (from - at) <= height }
  }
}

// Whether the step down to the row `at` would break through the heights if it were one greater.
spec fn is_steepest(heights: [Size], rows: [Int], at: Int) -> Bool {
  0 < at < rows.size and not line_fits(heights, at, rows[at], rows[at - 1] - rows[at] + 1)
}

// Adds rows so that the table runs over all of the `span`. It carries on its first step toward
// fewer arrivals, which is the least that keeps it convex, and stays level toward more.
pub fn Envelope.extended(self, span: Span) -> Envelope {
  require span.first <= @table.fewest_arrivals, @table.most_arrivals() <= span.last
  claim result.table.fewest_arrivals == span.first and result.table.departures.size == span.size()
  claim every at, row in @table.departures {
    result.table.departures[@table.fewest_arrivals - span.first + at] == row
  }

  rows = @table.departures
  first_step = if rows.size > 1 { rows[0] - rows[1] } else { 0 }
  departures = List.filled_by(span.size(), row => {
    at = span.first + row - @table.fewest_arrivals
    if at < 0 { rows[0] - at * first_step } else { rows[min(at, rows.size - 1)] }
  })

  Envelope { table: Table(span.first, departures) }
}

// Adds a row for each arrival count below the first. Level rows in front of a table that falls
// would make a negative second difference, so they carry on its first step, which is 0 if it's
// level.
pub fn Envelope.from_zero(self) -> Envelope {
  spec rows = @table.departures

  // It ends where it did, and only the added rows are new.
  claim is_padded(result.table, @table)

  // Each added row is above the next by the first step, so a level table repeats its first row.
  claim every arrivals in 0..@table.fewest_arrivals {
    result.table.departures[arrivals] - result.table.departures[arrivals + 1]
      == if rows.size > 1 { rows[0] - rows[1] } else { 0 }
  }

  @extended(Span { first: 0, last: @table.most_arrivals() })
}

// Returns a table for the same arrival counts that falls by `step` a row until it has `last_row`,
// at `last` arrivals, and then stays level.
pub fn Envelope.straight(self, last: Count, last_row: Int, step: Int) -> Envelope {
  require last_row >= 0, step >= 0
  claim result.table.lines_up_with(@table)
  claim every at, row in result.table.departures {
    row == last_row + step * max(last - @table.fewest_arrivals - at, 0)
  }

  departures = List.filled_by(@table.departures.size, at => {
    last_row + step * max(last - @table.fewest_arrivals - at, 0)
  })

  Envelope { table: Table(@table.fewest_arrivals, departures) }
}

// Moves the whole table up or down, to the lowest level that leaves at most `allowed` hours above.
pub fn Envelope.lowest_covering(self, hours: [Hour], allowed: Size) -> Envelope {
  require allowed < hours.size, every hour in hours { @has_row(hour.arrivals) }
  claim result.table.lines_up_with(@table)
  claim hours.count(hour => hour.departures > result.limit(hour.arrivals)) <= allowed

  // Every row moves by the same amount, except that none goes below zero.
  claim any lift: Int {
    every at, row in @table.departures { result.table.departures[at] == max(row + lift, 0) }
  }

  // It only moves up if it has to.
  claim if hours.count(hour => hour.departures > @limit(hour.arrivals)) <= allowed {
    every at, row in @table.departures { result.table.departures[at] <= row }
  }

  // One departure lower, it would leave too many above it.
  claim hours.count(hour => hour.departures >= result.limit(hour.arrivals)) > allowed

  var too_low = -@table.departures[0] - 1, enough = max_count
  while too_low + 1 < enough {
    invariant @count_above(hours, too_low) > allowed and @count_above(hours, enough) <= allowed

    middle = too_low + (enough - too_low) / 2
    if @count_above(hours, middle) <= allowed { enough = middle } else { too_low = middle }
  }

  departures = @table.departures.map(row => max(row + enough, 0))
  Envelope { table: Table(@table.fewest_arrivals, departures) }
}

// Counts the hours that would be above the table if `lift` were added to each row.
fn Envelope.count_above(self, hours: [Hour], lift: Int) -> Int {
  require every hour in hours { @has_row(hour.arrivals) }

  hours.count(hour => hour.departures - @limit(hour.arrivals) > lift)
}
