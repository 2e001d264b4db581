// The lemmas behind the claims on the corners and their rows.
part of corners

// Returns the first corner that has at least these arrivals, so the stretch to it spans them.
spec fn stretch_for(corners: [Point], arrivals: Int) -> Int {
  corners.find_where(corner => corner.arrivals >= arrivals) else corners.size
}

pub proof fn row_in_range(corners: [Point], arrivals: Int, row: Int) {
  require falls(corners), is_row(corners, arrivals, row)
  claim 0 <= row <= corners[0].departures
}

pub proof fn rows_fall(corners: [Point], arrivals: Int, row: Int, next_row: Int) {
  require falls(corners), is_row(corners, arrivals, row), is_row(corners, arrivals + 1, next_row)
  claim next_row <= row

  spec at = stretch_for(corners, arrivals + 1)
  if 0 < at < corners.size {
    if corners[at - 1].arrivals == arrivals { prove row == corners[at - 1].departures }
  }
}

pub proof fn row_covers(corners: [Point], points: [Point], point: Point, row: Int) {
  require is_taut(corners, points), points.has(point), is_row(corners, point.arrivals, row)
  claim point.departures <= row

  spec at = stretch_for(corners, point.arrivals)
  if 0 < at < corners.size {
    prove headroom(corners[at - 1], corners[at], point.arrivals, point.departures) >= 0
  }
}

// Seen from one corner, a slope that beats the best so far beats all that it had beaten.
proof fn outdoes_too(corner: Point, best: Point, other: Point, point: Point) {
  require corner.arrivals < best.arrivals, corner.arrivals < other.arrivals
  require not is_outdone(corner, other, best), is_outdone(corner, other, point)
  claim is_outdone(corner, best, point)

  prove headroom(corner, best, point.arrivals, point.departures)
      * (other.arrivals - corner.arrivals)
    == headroom(corner, other, point.arrivals, point.departures) * (best.arrivals - corner.arrivals)
      - headroom(corner, other, best.arrivals, best.departures) * (point.arrivals - corner.arrivals)
}

// A line that's over the busiest hour at each arrival count is over all of the hours.
proof fn stays_over(points: [Point], tops: [Point], from: Point, to: Point) {
  require has_tops(tops, points), is_next(tops, from, to)
  claim is_over(from, to, points)
}
