import ./helpers { hours_of, span_of }

// Straightens a table that starts at no arrivals, and has no stray counts.
fn rows_of(rows: [Size], counts: [(Count, Count)], allowed: Size) -> List<Int> {
  straightened(
    Envelope.under(0, rows),
    hours_of(counts),
    allowed,
    span_of(0, rows.size - 1),
  ).table.departures
}

test "a table keeps its bend if each straight one that meets the cover is higher somewhere" {
  expect rows_of([9, 6, 5], [(0, 9), (1, 6), (2, 5)], 0) == [9, 6, 5]
  expect rows_of([9, 6, 5], [(0, 8), (1, 6), (2, 5)], 0) == [9, 6, 5]
}

test "of the straight tables that beat an envelope, the lowest wins, and then the gentlest" {
  expect rows_of([9, 6, 5], [(0, 7), (1, 6), (2, 1)], 0) == [7, 6, 5]
  expect rows_of([9, 6, 5], [(0, 7), (1, 2), (2, 1)], 0) == [7, 4, 1]
  expect rows_of([9, 6, 5], [(0, 8), (0, 4), (2, 4)], 1) == [4, 4, 4]
}

test "a straight table has no negative row" {
  expect rows_of([4, 2, 0, 0], [(0, 4), (1, 2), (3, 9)], 1) == [4, 2, 0, 0]
}

test "rows for stray counts may rise, and their hours count toward the cover" {
  envelope = Envelope.under(0, [10, 9, 8, 7, 7])
  hours = hours_of([(0, 10), (1, 9), (3, 1), (4, 5)])
  expect straightened(envelope, hours, 0, span_of(1, 3)).table.departures == [11, 9, 7, 5, 5]
  expect straightened(envelope, hours, 1, span_of(1, 3)).table.departures == [13, 9, 5, 1, 1]
}

test "a straight table that ends at zero and covers more than it has to goes lower still" {
  hours = hours_of([(0, 7), (2, 2), (4, 9)])
  envelope = Envelope.under(0, [7, 6, 5, 4, 3])
  expect straightened(envelope, hours, 1, span_of(2, 4)).table.departures == [7, 5, 3, 1, 0]
}
