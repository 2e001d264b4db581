// Stretches a taut string over some hours, and gives its height in whole departures.
part proofs/corners

import ./hours { Count, Point }

// Returns the string's two ends and its bends, by rising arrivals.
pub fn find(points: [Point]) -> List<Point> {
  require points.size > 0
  claim is_taut(result, points)

  // Each corner takes a search, so it's made among one hour for each arrival count.
  tops = busiest_by_arrivals(points)
  var corner =
    tops.max_by(point => (point.departures, point.arrivals)) else panic("there is an hour")
  var found: List<Point> = [corner]
  while next_corner(tops, corner) is some(next) {
    invariant found.size > 0 and corner == found[found.size - 1]
    invariant falls(found)
    invariant every i in 2..found.size { bends_down(found[i - 2], found[i - 1], found[i]) }
    invariant every i in 1..found.size { is_next(tops, found[i - 1], found[i]) }

    // Every hour beyond the latest corner has fewer departures, so the line goes on falling.
    invariant is_top_for(corner, tops, corner.arrivals)

    found.push(next)
    corner = next
  }

  prove every i in 1..found.size { is_over(found[i - 1], found[i], points) } by {
    stays_over(points, tops, found[i - 1], found[i])
  }

  found
}

// Whether these are the corners of the lowest line that only bends downward, and has none of the
// hours above it. No line can be lower, since each of its corners is one of the hours.
pub spec fn is_taut(corners: [Point], points: [Point]) -> Bool {
  corners.size > 0
    and (every corner in corners {
      any point in points { point == corner }
    })
    and is_top_for(corners[0], points, 0)
    and is_last(corners[corners.size - 1], points)
    and falls(corners)
    and (every i in 2..corners.size { bends_down(corners[i - 2], corners[i - 1], corners[i]) })
    and every i in 1..corners.size { is_over(corners[i - 1], corners[i], points) }
}

// Of the hours with at least `fewest` arrivals, whether `top` has the most departures, and of those
// the most arrivals.
spec fn is_top_for(top: Point, points: [Point], fewest: Int) -> Bool {
  every point in points {
    point.arrivals < fewest
      or point.departures < top.departures
      or (point.departures == top.departures and point.arrivals <= top.arrivals)
  }
}

// Whether `last` has the most arrivals, and of those the most departures.
spec fn is_last(last: Point, points: [Point]) -> Bool {
  every point in points {
    point.arrivals < last.arrivals
      or (point.arrivals == last.arrivals and point.departures <= last.departures)
  }
}

// Whether each corner has more arrivals and fewer departures than those before it.
pub spec fn falls(corners: [Point]) -> Bool {
  every i in 0..corners.size {
    every j in 0..i {
      corners[j].arrivals < corners[i].arrivals and corners[j].departures > corners[i].departures
    }
  }
}

spec fn bends_down(from: Point, corner: Point, to: Point) -> Bool {
  headroom(from, corner, to.arrivals, to.departures) > 0
}

// Whether none of the hours beyond `from` is above the line from there through `to`.
spec fn is_over(from: Point, to: Point, points: [Point]) -> Bool {
  every point in points {
    point.arrivals <= from.arrivals or headroom(from, to, point.arrivals, point.departures) >= 0
  }
}

// How far the line through `from` and `to` is above these counts, times the arrivals between those
// two.
spec fn headroom(from: Point, to: Point, arrivals: Int, departures: Int) -> Int {
  from.departures * (to.arrivals - arrivals)
    + to.departures * (arrivals - from.arrivals)
    - departures * (to.arrivals - from.arrivals)
}

// Whether the line from `corner` through `next` is over the hours beyond it, and touches none
// that's beyond `next`.
spec fn is_next(points: [Point], corner: Point, next: Point) -> Bool {
  corner.arrivals < next.arrivals and every point in points { is_outdone(corner, next, point) }
}

spec fn is_outdone(corner: Point, next: Point, point: Point) -> Bool {
  room = headroom(corner, next, point.arrivals, point.departures)
  point.arrivals <= corner.arrivals or room > 0 or (room == 0 and point.arrivals <= next.arrivals)
}

// Returns the hour with the most departures for each arrival count that occurs.
fn busiest_by_arrivals(points: [Point]) -> List<Point> {
  claim every top in result { points.has(top) }
  claim has_tops(result, points)

  var busiest = Map<Count, Point>()
  for point in points {
    invariant every arrivals, top in busiest { top.arrivals == arrivals and points.has(top) }

    if busiest.get(point.arrivals) is some(top) and top.departures >= point.departures { continue }
    busiest[point.arrivals] = point
  }

  busiest.values()
}

// Of the hours with more arrivals than `corner`, returns the one that it falls least steeply to. In
// a tie that's the farthest, since the others are on a straight stretch.
fn next_corner(points: [Point], corner: Point) -> Point? {
  claim if result is some(next) {
    points.has(next) and is_next(points, corner, next)
  } else {
    every point in points { point.arrivals <= corner.arrivals }
  }

  var best: Point? = none
  for at, point in points {
    // The best so far is the answer for the hours so far.
    invariant if best is some(next) { is_next(points[..at], corner, next) }

    if point.arrivals <= corner.arrivals { continue }
    if best is some(other) {
      rise = rise_above(corner, other, point)
      if rise < 0 or (rise == 0 and point.arrivals <= other.arrivals) { continue }
      prove every done in points[..at] { is_outdone(corner, point, done) } by {
        outdoes_too(corner, point, other, done)
      }
    }

    best = point
  }

  best
}

// How far `point` is above the line through `from` and `to`, times the arrivals between those two.
fn rise_above(from: Point, to: Point, point: Point) -> Int {
  claim result == -headroom(from, to, point.arrivals, point.departures)

  (point.departures - from.departures) * (to.arrivals - from.arrivals)
    - (to.departures - from.departures) * (point.arrivals - from.arrivals)
}

// Returns the string's height, rounded down. It's level before the first corner, and 0 past the
// last.
pub fn height(corners: [Point], arrivals: Count) -> Int {
  claim if corners.size > 0 and falls(corners) { is_row(corners, arrivals, result) }

  at = corners.find_where(corner => corner.arrivals >= arrivals) else return 0
  if at == 0 { return corners[0].departures }

  (from, to) = (corners[at - 1], corners[at])
  (from.departures * (to.arrivals - arrivals) + to.departures * (arrivals - from.arrivals))
    / (to.arrivals - from.arrivals)
}

// Whether `row` is the first corner's departures up to there, the line's exact height rounded down
// between corners, and 0 past the last.
pub spec fn is_row(corners: [Point], arrivals: Int, row: Int) -> Bool {
  corners.size > 0
    and (arrivals > corners[0].arrivals or row == corners[0].departures)
    and (arrivals <= corners[corners.size - 1].arrivals or row == 0)
    and every i in 1..corners.size {
      if corners[i - 1].arrivals < arrivals <= corners[i].arrivals {
        headroom(corners[i - 1], corners[i], arrivals, row) >= 0
          and headroom(corners[i - 1], corners[i], arrivals, row + 1) < 0
      }
    }
}

// Whether each hour has one of the `tops` at its arrivals, with at least its departures.
spec fn has_tops(tops: [Point], points: [Point]) -> Bool {
  every point in points {
    any top in tops {
      top.arrivals == point.arrivals and top.departures >= point.departures
    }
  }
}
