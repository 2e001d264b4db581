// The lemmas behind the claim that `Envelope.under` makes the highest table that it can.
part of envelope

// No other table that's nowhere above the heights has a higher row than `Envelope.under` gives.
pub proof fn under_is_highest(fewest_arrivals: Count, heights: [Size], other: Envelope) {
  require other.table.departures.size == heights.size
  require every at, height in heights { other.table.departures[at] <= height }
  claim every at, row in Envelope.under(fewest_arrivals, heights).table.departures {
    other.table.departures[at] <= row
  }

  spec rows = Envelope.under(fewest_arrivals, heights).table.departures
  prove every at in 0..heights.size { other.table.departures[at] <= rows[at] } by {
    row_is_highest(heights, rows, other, at)
  }
}

// If `other` were higher at `at` but not at the next row, its step there would be the greater. It's
// convex, so it would go on rising at least that fast, and break through the heights.
proof fn row_is_highest(heights: [Size], rows: [Int], other: Envelope, at: Int) {
  require rows.size == heights.size == other.table.departures.size, 0 <= at < rows.size
  require every i, height in heights { other.table.departures[i] <= height }
  require any height in heights { height == rows[rows.size - 1] }
  require every i in 1..rows.size { is_steepest(heights, rows, i) }
  claim other.table.departures[at] <= rows[at]
  decreases rows.size - at

  // The last row is the least height, and `other` never rises, so that row needs no argument.
  if at < rows.size - 1 {
    row_is_highest(heights, rows, other, at + 1)
    spec step = rows[at] - rows[at + 1] + 1
    if other.table.departures[at] > rows[at] {
      prove every i in 0..=at {
        rows[at + 1] + step * (at + 1 - i) <= other.table.departures[i]
      } by {
        keeps_rising(other, i, at, step)
      }
    }
  }
}

// Going back from the row `to`, each step is at least as great as the one after that row.
proof fn keeps_rising(envelope: Envelope, from: Int, to: Int, step: Int) {
  require 0 <= from <= to < envelope.table.departures.size - 1
  require envelope.table.departures[to] - envelope.table.departures[to + 1] >= step
  claim envelope.table.departures[from] - envelope.table.departures[from + 1] >= step
  claim envelope.table.departures[from] >= envelope.table.departures[to] + step * (to - from)
  decreases to - from

  if from < to { keeps_rising(envelope, from + 1, to, step) }
}
