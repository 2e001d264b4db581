import ./helpers { hours_of }

// Returns where a curve might end, for 20 hours with 10 arrivals, 20 with 50, and these others.
fn ends_with(others: [Count]) -> List<Count> {
  arrivals = List<Count>.filled(20, 10) + List.filled(20, 50) + others
  hours = hours_of(arrivals.map(count => (count, 0)))
  ends(hours, Span.of_hours(hours))
}

test "a curve may end before a wide gap, unless that cuts off over a tenth of the hours" {
  expect ends_with([]) == [50] and ends_with([56]) == [56] and ends_with([57]) == [57, 50]
  expect ends_with([99, 99, 99, 500]) == [500, 99, 50]
  expect ends_with([99, 99, 99, 99, 500]) == [500, 99]
}
