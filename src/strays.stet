// Tells the usual arrival counts from the stray ones.
//
// A count is *stray* if it's among the outer hundredth of the hours, and a wide gap cuts it off. It
// would stretch a curve over rows that have no hours, and the table's whole steps would follow it
// there, and tilt all of the other rows.
import ./hours { Hour }
import ./span { Span }

// Returns the arrival counts that aren't stray. Some hour has each of its ends.
pub fn usual_span(hours: [Hour]) -> Span {
  var counts = hours.map(hour => hour.arrivals)
  counts.sort_by_int(count => count)

  var low = counts.size / 100, high = counts.size - 1 - low
  widest = widest_gap(counts[high] - counts[low])
  while low > 0 and counts[low] - counts[low - 1] <= widest { low -= 1 }
  while high + 1 < counts.size and counts[high + 1] - counts[high] <= widest { high += 1 }
  Span { first: counts[low], last: counts[high] }
}

// Returns the stray hours with too many arrivals. A table is level past the `usual` counts, so
// those with the most departures are the first to be above it, and they come first.
pub fn past(hours: [Hour], usual: Span) -> List<Hour> {
  hours
    .filter(hour => hour.arrivals > usual.last)
    .sorted_by(hour => (-hour.departures, -hour.arrivals))
}

// The most that neighboring arrival counts can differ without being cut off from each other, beside
// counts whose ends are this far apart.
pub fn widest_gap(width: Int) -> Int { width / 8 + 1 }
