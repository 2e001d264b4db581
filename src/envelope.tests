import ./curve { Curve }
import ./helpers { hours_of, span_of }

fn rows_under(heights: [Size]) -> List<Int> { Envelope.under(0, heights).table.departures }

test "heights that already obey the rules are kept" {
  expect rows_under([20, 15, 12, 10, 9, 9]) == [20, 15, 12, 10, 9, 9]
  expect rows_under([7]) == [7]
}

test "a slope of one half becomes a slope of one, and then none" {
  expect rows_under([13, 13, 12, 12, 11, 11, 10]) == [13, 12, 11, 10, 10, 10, 10]
}

// The highest convex table is the highest of the level or falling lines that fit under the heights.
test "the table under some heights is the best of every line with a whole slope" (
  first: u8,
  rest: List<u8>,
) {
  var heights: List<Size> = [first]
  for height in rest { heights.push(height) }
  if each(false, true) { heights.sort_by(height => -height) }

  var expected = List.filled(heights.size, 0)
  for slope in 0..256 {
    var start = 255
    for at, height in heights { start = min(start, height + slope * at) }
    for at in 0..heights.size { expected[at] = max(expected[at], start - slope * at) }
  }

  expect rows_under(heights) == expected
}

test "an extended table carries on its first step, and stays level after its last row" {
  extended = Envelope.under(5, [10, 8, 7]).extended(span_of(3, 9))
  expect extended.table.fewest_arrivals == 3
    and extended.table.departures == [14, 12, 10, 8, 7, 7, 7]
  expect Envelope.under(5, [7]).extended(span_of(4, 6)).table.departures == [7, 7, 7]
}

test "from zero, a level table stays level, and one that falls carries on its first step" {
  (rows, expected) = each<(List<Size>, List<Int>)>(
    ([7], [7, 7, 7]),
    ([7, 7], [7, 7, 7, 7]),
    ([10, 7, 6], [16, 13, 10, 7, 6]),
  )

  (plain, curve) = (Envelope.under(2, rows), Curve { start: 2, heights: [7.5] })
  padded = plain.from_zero()
  expect padded.table.fewest_arrivals == 0 and padded.table.departures == expected
  expect curve.largest_gap(padded.table) == curve.largest_gap(plain.table)
  expect padded.from_zero() == padded
}

test "the table moves to the lowest level that leaves few enough hours above it" {
  envelope = Envelope.under(0, [10, 8, 7])
  hours = hours_of([(0, 15), (1, 9), (2, 8), (2, 4), (0, 1)])
  expect envelope.lowest_covering(hours, 0).table.departures == [15, 13, 12]
  expect envelope.lowest_covering(hours, 1).table.departures == [11, 9, 8]
  expect envelope.lowest_covering(hours, 2).table.departures == [11, 9, 8]  // Two hours tie.
  expect envelope.lowest_covering(hours, 3).table.departures == [7, 5, 4]

  // No row goes below zero.
  expect envelope.lowest_covering(hours, 4).table.departures == [1, 0, 0]
}
