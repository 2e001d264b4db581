fn rows_under(heights: [Size]) -> List<Int> { Envelope.under(0, heights).departures }

test "heights that already obey the rules are kept" {
  expect rows_under([20, 15, 12, 10, 9, 9]) == [20, 15, 12, 10, 9, 9]
  expect rows_under([7]) == [7]
}

test "a slope of one half becomes a slope of one, and then none" {
  expect rows_under([13, 13, 12, 12, 11, 11, 10]) == [13, 12, 11, 10, 10, 10, 10]
}

// The highest convex table is the highest of the level or falling lines that fit under the heights.
test "matches the best of every line with a whole slope" (first: u8, rest: List<u8>) {
  var heights: List<Size> = [first]
  for height in rest { heights.push(height) }
  if each(false, true) { heights.sort_by(height => -height) }

  var expected = List.filled(heights.size, 0)
  for slope in 0..256 {
    var start = 255
    for at, height in heights { start = min(start, height + slope * at) }
    for at in 0..heights.size { expected[at] = max(expected[at], start - slope * at) }
  }

  expect rows_under(heights) == expected
}
