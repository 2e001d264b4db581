// The lemmas behind the claims on the leads and the kept hours.
part of leads

// What's true of no kept hour is true of at most `allowed` hours.
pub proof fn few_are_left_out(points: [Point], allowed: Size, test: fn(Point) -> Bool) {
  require allowed < points.size
  require every point in kept(points, allowed) { not test(point) }
  claim points.count(test) <= allowed

  spec all = ranked(points, allowed)
  prove all[allowed..].count(test) == 0
}

// Counts that are common stay so as more is taken, so the binary search finds the least.
proof fn lead_is_least(points: [Point], allowed: Int, levels: [Int], point: Point) {
  require 0 <= allowed < points.size, levels.size == max_count + 1
  require every arrivals, level in levels { is_level(points, allowed, arrivals, level) }
  claim lead(levels, point) == lead_from(points, allowed, point, 0)

  spec found = lead(levels, point)
  first_common(points, allowed, point, 0, found)
}

proof fn first_common(points: [Point], allowed: Int, point: Point, taken: Int, found: Int) {
  require 0 <= taken <= found <= max_count
  require reaching(points, point.arrivals - found, point.departures - found) > allowed
  require found == 0
    or reaching(points, point.arrivals - found + 1, point.departures - found + 1) <= allowed
  claim lead_from(points, allowed, point, taken) == found
  decreases found - taken

  if taken < found { first_common(points, allowed, point, taken + 1, found) }
}
