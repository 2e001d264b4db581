import ./helpers { Airport, hours_of }

test "every arrival count has a row, even where its hours were set aside" {
  hours = hours_of([(4, 9), (1, 30), (6, 4), (4, 9), (9, 1), (6, 4), (4, 9), (6, 4)])
  frontier = find(hours, 75)
  expect frontier.table.fewest_arrivals == 1
    and frontier.table.departures == [9, 9, 9, 9, 6, 4, 0, 0, 0]
  expect frontier.limits == Limits { arrivals: 6, departures: 9, together: 13 }
}

test "a corner is the first hour with its counts, though some such hours are set aside" {
  expect find(hours_of([(1, 1), (5, 8), (5, 8), (5, 8)]), 50).corners == [1]
}

test "one hour is its own frontier" {
  (arrivals, departures) = (each(0, 7, 9999), each(0, 7, 9999))
  frontier = find(hours_of([(arrivals, departures)]), each(0.01, 99, 100))
  expect frontier.table.fewest_arrivals == arrivals and frontier.table.departures == [departures]
  expect frontier.corners == [0]
}

test "from zero, the first row is repeated, and the corners and limits stay" {
  frontier = find(hours_of([(2, 9), (4, 4)]), 100)
  padded = frontier.from_zero()
  expect padded.table.fewest_arrivals == 0 and padded.table.departures == [9, 9, 9, 6, 4]
  expect padded.corners == frontier.corners and padded.limits == frontier.limits
  expect padded.from_zero() == padded
}

test "a capacity that's level and then steep is followed" {
  // It's really 50, 50, 50, 50, 30, 10, where the envelope has 54, 49, 49, 49, 49, 49.
  rows = find(Airport.level_then_steep.year(), 99).table.departures
  expect List.filled_by(6, tens => rows[10 * tens]) == [50, 50, 50, 47, 30, 10]
}

test "a capacity that doesn't sag is never overstated, but for rounding" {
  airport: Airport = each(:flat, :slight, :gentle, :half, :straight, :steep, :level_then_steep)
  for arrivals, row in find(airport.year(), each(99, 100)).table.departures {
    expect F64(row) <= airport.capacity(F64(arrivals)) + 0.5
  }
}

// README.md warns of this.
test "a capacity that sags between two corners is overstated" {
  expect find(Airport.steep_then_level.year(), 99).table.departures[20] == 50  // Really 30.
}

// README.md warns of this too.
test "a lower cover can raise a row" {
  hours = hours_of([(9, 21), (24, 5), (16, 25)])
  expect find(hours, 66).table.departures[20 - 9] == 0
    and find(hours, 33).table.departures[20 - 9] == 5
}

test "impossibly busy hours that the cover can leave out set no corner and no limit" {
  year = each(Airport.all).year()
  freaks = hours_of([(0, 9999), (25, 400), (50, 90), (100, 200), (9999, 20), (9999, 0)])
  frontier = find(year + freaks, 99)
  expect frontier.corners.all(position => position < year.size)
  expect year.any(hour => hour.arrivals == frontier.limits.arrivals)
  expect year.any(hour => hour.departures == frontier.limits.departures)
  expect year.any(hour => hour.arrivals + hour.departures == frontier.limits.together)
}
