import ./helpers { hours_of }

test "the hours' span runs from the fewest arrivals to the most, in any order" {
  expect Span.of_hours(hours_of([(5, 0), (9, 1), (2, 30), (5, 4)])) == Span { first: 2, last: 9 }
}

test "a span includes both of its ends, and only some of its counts have hours" {
  span = Span { first: 2, last: 5 }
  expect span.counts() == [2, 3, 4, 5]
  expect span.counts_in(hours_of([(5, 0), (6, 0), (2, 0), (1, 0), (5, 4)])) == [2, 5]
}
