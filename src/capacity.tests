import ./helpers { hours_of, year_at }

test "a capacity that obeys the rules is recovered exactly" {
  capacity = estimate(year_at(arrivals => 60.0 - arrivals), 99)
  expect capacity.envelope.departures == List.filled_by(51, arrivals => 60 - arrivals)
  expect capacity.largest_gap() < 0.5
}

test "a curved capacity is followed as closely as whole steps allow" {
  capacity = estimate(year_at(arrivals => 15.0 + 50.0 * (-arrivals / 15.0).exp()), 99)
  expect capacity.largest_gap() < 4.0
}

test "the table runs from the fewest arrivals to the most, with no gaps" {
  envelope = estimate(hours_of([(34, 12), (30, 20)]), 100).envelope
  expect envelope.fewest_arrivals == 30 and envelope.departures == [20, 16, 14, 13, 12]
}

test "one hour is its own table" {
  (arrivals, departures) = (each(0, 7, 9999), each(0, 7, 9999))
  envelope = estimate(hours_of([(arrivals, departures)]), each(0.01, 99, 100)).envelope
  expect envelope.fewest_arrivals == arrivals and envelope.departures == [departures]
}

expect allowed_above(8760, 99) == 87 and allowed_above(8760, 100) == 0
expect allowed_above(99, 99) == 0 and allowed_above(100, 99) == 1
