// Stretches a taut string over some hours, and gives its height in whole departures.
import ./hours { Count, Point }

// Returns the string's two ends and its bends, by rising arrivals.
pub fn find(points: [Point]) -> List<Point> {
  require points.size > 0

  // Each corner takes a search, so it's made among one hour for each arrival count.
  tops = busiest_by_arrivals(points)
  var corner =
    tops.max_by(point => (point.departures, point.arrivals)) else panic("there is an hour")
  var found: List<Point> = [corner]
  while next_corner(tops, corner) is some(next) {
    found.push(next)
    corner = next
  }

  found
}

// Returns the hour with the most departures for each arrival count that occurs.
fn busiest_by_arrivals(points: [Point]) -> List<Point> {
  var busiest = Map<Count, Point>()
  for point in points {
    if busiest.get(point.arrivals) is some(top) and top.departures >= point.departures { continue }
    busiest[point.arrivals] = point
  }

  busiest.values()
}

// Of the hours with more arrivals than `corner`, returns the one that it falls least steeply to. In
// a tie that's the farthest, since the others are on a straight stretch.
fn next_corner(points: [Point], corner: Point) -> Point? {
  var best: Point? = none
  for point in points {
    if point.arrivals <= corner.arrivals { continue }
    if best is some(other) {
      rise = rise_above(corner, other, point)
      if rise < 0 or (rise == 0 and point.arrivals <= other.arrivals) { continue }
    }

    best = point
  }

  best
}

// How far `point` is above the line through `from` and `to`, times the arrivals between those two.
fn rise_above(from: Point, to: Point, point: Point) -> Int {
  (point.departures - from.departures) * (to.arrivals - from.arrivals)
    - (to.departures - from.departures) * (point.arrivals - from.arrivals)
}

// Returns the string's height, rounded down. It's level before the first corner, and 0 past the
// last.
pub fn height(corners: [Point], arrivals: Int) -> Int {
  at = corners.find_where(corner => corner.arrivals >= arrivals) else return 0
  if at == 0 { return corners[0].departures }

  (from, to) = (corners[at - 1], corners[at])
  (from.departures * (to.arrivals - arrivals) + to.departures * (arrivals - from.arrivals))
    / (to.arrivals - from.arrivals)
}
