import ./helpers { drawn_counts, points_of }
import ./model

fn corners_of(counts: [(Count, Count)]) -> List<(Count, Count)> {
  find(points_of(counts)).map(corner => (corner.arrivals, corner.departures))
}

test "the ends break their ties by the other count, and may be the same hour" {
  expect corners_of([(2, 20), (9, 3), (3, 20), (9, 10), (0, 4)]) == [(3, 20), (9, 10)]
  expect corners_of([(1, 5), (4, 5), (4, 2)]) == [(4, 5)]
  expect corners_of([(0, 0)]) == [(0, 0)]
}

test "a bend is a corner, and an hour on a straight stretch or in a sag isn't" {
  expect corners_of([(0, 12), (6, 0), (3, 7)]) == [(0, 12), (3, 7), (6, 0)]
  expect corners_of([(0, 12), (3, 6), (6, 0), (1, 10)]) == [(0, 12), (6, 0)]
  expect corners_of([(0, 12), (6, 0), (3, 5)]) == [(0, 12), (6, 0)]
}

test "the height is level, then on the line and rounded down, and then zero" {
  corners = points_of([(2, 20), (7, 11), (9, 4)])
  expect List.filled_by(11, arrivals => height(corners, arrivals))
    == [20, 20, 20, 18, 16, 14, 12, 11, 7, 4, 0]
}

test "the least bend and the least fall aren't lost among the largest counts" {
  expect corners_of([(0, 9999), (9998, 1), (9999, 0)]) == [(0, 9999), (9999, 0)]

  // The line between the ends passes 1/9999 over the second hour, and as far under the third.
  expect corners_of([(0, 9998), (1, 9997), (9998, 1), (9999, 0)])
    == [(0, 9998), (9998, 1), (9999, 0)]

  expect height(points_of([(0, 9999), (9999, 9998)]), 1) == 9998
}

fn check_against_model(counts: [(Count, Count)], rows: Size) {
  expected = model.corners(counts)
  expect corners_of(counts) == expected
  for arrivals in 0..rows {
    expect height(points_of(expected), arrivals) == model.row(expected, arrivals)
  }
}

test "the corners and the heights match a slow model" (first: u16, rest: List<u16>) {
  base = each(3, 12, 100)
  check_against_model(drawn_counts(rest + [first], base), base + 1)
}

test "the corners and the heights match a slow model for every choice at five arrival counts" {
  for choice in 1..6.pow(5) {
    // A digit of 5 leaves that arrival count without an hour.
    var counts = List<(Count, Count)>()
    for arrivals in 0..5 {
      departures = 5 - choice / 6.pow(arrivals) % 6
      if departures < 5 { counts.push((arrivals, departures)) }
    }

    check_against_model(counts, 6)
  }
}
