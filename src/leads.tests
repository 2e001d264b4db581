import ./helpers { drawn_counts, points_of }
import ./model

fn leads_of(counts: [(Count, Count)], allowed: Size) -> List<Int> {
  points = points_of(counts)
  levels = common_levels(points, allowed)
  points.map(point => lead(levels, point))
}

fn sorted_kept(counts: [(Count, Count)], allowed: Size) -> List<(Count, Count)> {
  kept(points_of(counts), allowed).map(point => (point.arrivals, point.departures)).sorted()
}

test "a lead is what has to come off both counts before enough hours reach them" {
  counts: List<(Count, Count)> = [(5, 19), (2, 20), (5, 13), (7, 11), (2, 3)]
  expect leads_of(counts, 0) == [0, 0, 0, 0, 0]
  expect leads_of(counts, 1) == [3, 1, 0, 2, 0]
  expect leads_of(counts, 4) == [16, 17, 10, 8, 0]
}

test "a count may go below zero on the way, even from the largest counts" {
  expect leads_of([(0, 30), (4, 10), (25, 0)], 1) == [20, 4, 21]
  expect leads_of([(9999, 9999), (0, 9999), (9999, 0), (0, 0)], 3) == [9999, 9999, 9999, 0]
}

test "the lead decides first, then the counts together, and then the departures" {
  expect sorted_kept([(9, 9), (9, 9), (12, 0)], 1) == [(9, 9), (9, 9)]
  expect sorted_kept([(1, 9), (1, 8), (7, 4), (6, 4)], 1) == [(1, 8), (1, 9), (6, 4)]
  expect sorted_kept([(4, 6), (6, 4)], 1) == [(6, 4)]
}

test "only as many are set aside as are allowed, even among hours that are alike" {
  expect sorted_kept([(3, 5), (3, 5), (3, 5)], 2) == [(3, 5)]
}

test "the leads and the kept hours match a slow model" (first: u16, rest: List<u16>, pick: u8) {
  counts = drawn_counts(rest + [first], each(3, 12, 100))
  allowed = pick % counts.size
  expect leads_of(counts, allowed) == counts.map(hour => model.lead(counts, allowed, hour))
  expect sorted_kept(counts, allowed) == model.kept(counts, allowed).sorted()
}
