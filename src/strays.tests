import ./helpers { hours_of }
import ./hours { Count }

// Returns the usual span's ends, for 100 hours with 20 arrivals, 100 with 60, and these others.
fn usual_ends(others: [Count]) -> (Count, Count) {
  usual = List.filled(100, 20) + List.filled(100, 60)
  span = usual_span(hours_of(others.map(count => (count, 0)) + usual.map(count => (count, 0))))
  (span.first, span.last)
}

test "a count is only stray if it's both rare and cut off by a wide gap" {
  expect usual_ends([14, 66]) == (14, 66) and usual_ends([13, 67]) == (20, 60)
  expect usual_ends([8, 14, 66, 72]) == (8, 72) and usual_ends([7, 14, 66, 73]) == (14, 66)
  expect usual_ends([0, 0, 99, 99]) == (20, 60) and usual_ends([0, 0, 0, 99, 99, 99]) == (0, 99)
}

test "the strays past the usual counts go by most departures, and then by most arrivals" {
  hours = hours_of([(0, 50), (40, 2), (9, 50), (30, 7), (35, 7)])
  expect past(hours, Span { first: 5, last: 9 }) == hours_of([(35, 7), (30, 7), (40, 2)])
}
