import ./helpers { hours_of }
import ./hours { Count }

// Returns what's left of the `others`, and how many hours may still be above the curve. They join
// 100 hours that are on a curve of 40 departures for 5 arrivals, and 16 for 6.
fn set_aside_from(others: [(Count, Count)], allowed: Size) -> (List<Count>, Size)? {
  usual = List<(Count, Count)>.filled(50, (5, 40)) + List.filled(50, (6, 16))
  rough = Curve { start: 5, heights: [40.0, 16.0] }
  sample = try set_aside(hours_of(usual + others), allowed, rough)
  expect sample.hours[..100] == hours_of(usual)
  (sample.hours[100..].map(hour => hour.departures), sample.allowed)
}

test "a freak is above the others by more than one plus an eighth of the curve" {
  expect set_aside_from([(5, 46), (6, 19)], 5) is none
  expect set_aside_from([(5, 47), (6, 19), (6, 20)], 5) == ([0, 19, 0], 3)
}

test "an hour beyond the curve is measured from its nearest end" {
  expect set_aside_from([(0, 46), (0, 47), (99, 19), (99, 20)], 5) == ([46, 0, 19, 0], 3)
}

test "hours that are too many to leave above the table aren't freaks" {
  expect set_aside_from([(5, 90)], 0) is none
  expect set_aside_from([(5, 90), (5, 90), (5, 400)], 2) == ([90, 90, 0], 1)
}

test "no more than a tenth of the hours are freaks" {
  expect set_aside_from(List.filled(11, (5, 90)), 50) == (List.filled(11, 0), 39)
  expect set_aside_from(List.filled(12, (5, 90)), 50) is none
}
