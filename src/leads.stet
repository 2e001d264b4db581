// Chooses the hours that a frontier follows, by setting aside those that lead the others most.
//
// Two counts are *common* if more than the allowed number of hours have at least that many arrivals
// and at least that many departures. An hour's *lead* is the least that has to be taken from both
// of its counts to make them common.
import ./hours { Count, Point, max_count }

// Returns the hours that are left once the first `allowed` in rank are set aside.
pub fn kept(points: [Point], allowed: Size) -> List<Point> {
  require allowed < points.size

  levels = common_levels(points, allowed)
  ranked = points.sorted_by(point => (-lead(levels, point), -point.together(), -point.departures))
  copy ranked[allowed..]
}

// Returns the most departures that are common with each arrival count, or -1 if none are.
//
// The level only rises toward fewer arrivals. So one walk finds them all, and looks at each hour
// twice: when it comes to the hour's arrivals, and when it rises to its departures.
fn common_levels(points: [Point], allowed: Size) -> List<Int> {
  by_arrivals = points.group_by(point => point.arrivals)
  by_departures = points.group_by(point => point.departures)

  // `above` counts the hours that have at least these arrivals, and more departures than `level`.
  var levels = List.filled(max_count + 1, -1), level = -1, above = 0
  for arrivals in reverse 0..levels.size {
    if by_arrivals.get(arrivals) is some(group) {
      above += group.count(point => point.departures > level)
    }

    while above > allowed {
      level += 1
      if by_departures.get(level) is some(group) {
        above -= group.count(point => point.arrivals >= arrivals)
      }
    }

    levels[arrivals] = level
  }

  levels
}

fn lead(levels: [Int], point: Point) -> Int {
  var too_little = -1, enough: Int = max(point.arrivals, point.departures)
  while too_little + 1 < enough {
    middle = too_little + (enough - too_little) / 2

    // Every hour reaches zero, so a count below zero is as common as zero is.
    if max(point.departures - middle, 0) <= levels[max(point.arrivals - middle, 0)] {
      enough = middle
    } else {
      too_little = middle
    }
  }

  enough
}
