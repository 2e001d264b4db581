// Chooses the hours that a frontier follows, by setting aside those that lead the others most.
//
// Two counts are *common* if more than the allowed number of hours have at least that many arrivals
// and at least that many departures. An hour's *lead* is the least that has to be taken from both
// of its counts to make them common.
part proofs/leads

import ./hours { Count, Point, max_count }

// Returns the hours that are left once the first `allowed` in rank are set aside.
pub fn kept(points: [Point], allowed: Size) -> List<Point> {
  require allowed < points.size
  claim result == ranked(points, allowed)[allowed..]
  claim result.size == points.size - allowed
  claim every point in result { points.has(point) }

  copy ranked(points, allowed)[allowed..]
}

fn ranked(points: [Point], allowed: Size) -> List<Point> {
  require allowed < points.size
  claim is_permutation(result, points)

  // The order is by greatest lead, then by most movements, and then by most departures.
  claim every i in 0..result.size {
    every j in 0..i { not outranks(points, allowed, result[i], result[j]) }
  }

  levels = common_levels(points, allowed)
  prove every point in points { lead(levels, point) == lead_from(points, allowed, point, 0) } by {
    lead_is_least(points, allowed, levels, point)
  }

  points.sorted_by(point => (-lead(levels, point), -point.together(), -point.departures))
}

spec fn outranks(points: [Point], allowed: Int, one: Point, other: Point) -> Bool {
  (one_lead, other_lead) =
    (lead_from(points, allowed, one, 0), lead_from(points, allowed, other, 0))
  if one_lead != other_lead { return one_lead > other_lead }
  if one.arrivals + one.departures != other.arrivals + other.departures {
    return one.arrivals + one.departures > other.arrivals + other.departures
  }

  one.departures > other.departures
}

// The least number, from `taken` on, that makes the hour's counts common when it's taken from both.
// Taking `max_count` always does, since every hour reaches what's left.
spec fn lead_from(points: [Point], allowed: Int, point: Point, taken: Int) -> Int {
  decreases max_count - taken

  if taken >= max_count { return taken }
  if reaching(points, point.arrivals - taken, point.departures - taken) > allowed { return taken }
  lead_from(points, allowed, point, taken + 1)
}

// How many hours have at least these counts.
spec fn reaching(points: [Point], arrivals: Int, departures: Int) -> Int {
  points.count(point => point.arrivals >= arrivals and point.departures >= departures)
}

spec fn is_level(points: [Point], allowed: Int, arrivals: Int, level: Int) -> Bool {
  level >= -1
    and reaching(points, arrivals, level + 1) <= allowed
    and (level == -1 or reaching(points, arrivals, level) > allowed)
}

// Returns the most departures that are common with each arrival count, or -1 if none are.
//
// The level only rises toward fewer arrivals. So one walk finds them all, and looks at each hour
// twice: when it comes to the hour's arrivals, and when it rises to its departures.
fn common_levels(points: [Point], allowed: Size) -> List<Int> {
  claim result.size == max_count + 1
  claim every arrivals, level in result { is_level(points, allowed, arrivals, level) }

  by_arrivals = points.group_by(point => point.arrivals)
  by_departures = points.group_by(point => point.departures)

  // `above` counts the hours that have at least these arrivals, and more departures than `level`.
  var levels = List.filled(max_count + 1, -1), level = -1, above = 0
  for arrivals in reverse 0..levels.size {
    invariant above == reaching(points, arrivals, level + 1) and above <= allowed
    invariant level == -1 or reaching(points, arrivals, level) > allowed
    invariant every at in arrivals..levels.size { is_level(points, allowed, at, levels[at]) }

    if by_arrivals.get(arrivals) is some(group) {
      above += group.count(point => point.departures > level)
    }

    while above > allowed {
      invariant above == reaching(points, arrivals, level + 1)
      invariant level == -1 or reaching(points, arrivals, level) > allowed

      level += 1
      if by_departures.get(level) is some(group) {
        above -= group.count(point => point.arrivals >= arrivals)
      }
    }

    levels[arrivals] = level
  }

  levels
}

fn lead(levels: [Int], point: Point) -> Int {
  require levels.size == max_count + 1
  claim never panics
  claim terminates
  claim 0 <= result <= max(point.arrivals, point.departures)
  claim result == max(point.arrivals, point.departures) or is_common(levels, point, result)
  claim result == 0 or not is_common(levels, point, result - 1)

  var too_little = -1, enough: Int = max(point.arrivals, point.departures)
  while too_little + 1 < enough {
    middle = too_little + (enough - too_little) / 2
    if is_common(levels, point, middle) { enough = middle } else { too_little = middle }
  }

  enough
}

// Every hour reaches zero, so a count that's taken below zero is as common as zero is.
fn is_common(levels: [Int], point: Point, taken: Count) -> Bool {
  max(point.departures - taken, 0) <= levels[max(point.arrivals - taken, 0)]
}
