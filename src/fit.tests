import ./helpers { Airport, hours_of, span_of }

fn worst_miss(fitted: Curve, airport: Airport) -> F64 {
  var worst = 0.0
  for at in 0..=50 {
    worst = max(worst, (fitted.heights[at] - airport.capacity(F64(at))).abs())
  }

  worst
}

test "a year's curve is within half a departure of the true capacity" {
  airport: Airport = each(:flat, :slight, :gentle, :half, :straight, :steep, :curved)
  expect worst_miss(fit_curve(airport.year(), 87, span_of(0, 50)), airport) < 0.5
}

test "a sharp corner in the capacity is rounded from above, and the rest is followed" {
  for arrivals, height in fit_curve(Airport.steep_then_level.year(), 87, span_of(0, 50)).heights {
    miss = height - F64(max(70 - 2 * arrivals, 30))
    if 18 <= arrivals <= 23 { expect 0.0 < miss < 3.1 } else { expect miss.abs() < 1.0 }
  }
}

test "a few freak hours don't pull the curve away" {
  var hours = Airport.curved.year()
  hours.append(hours_of([(0, 9999), (25, 400), (50, 90), (9999, 20)]))
  expect worst_miss(fit_curve(hours, 87, span_of(0, 9999)), :curved) < 1.0
}

test "when departures rise with arrivals, the curve is level with the busiest hour" {
  heights = fit_curve(hours_of([(0, 0), (10, 10), (20, 20), (30, 30)]), 0, span_of(0, 30)).heights
  expect heights.all(height => (height - 30.0).abs() < 0.5)
}

test "an hour past the span counts as being at its end, and one before it is left out" {
  expect fit_curve(hours_of([(0, 90), (5, 30), (10, 20), (99, 25)]), 0, span_of(5, 10))
    == fit_curve(hours_of([(5, 30), (10, 20), (10, 25)]), 0, span_of(5, 10))
}

test "the order of the hours makes no difference" {
  hours = Airport.curved.year()
  expect fit_curve(hours, 87, span_of(0, 50)) == fit_curve(hours.reversed(), 87, span_of(0, 50))
}

test "the fit converges on any hours" (
  first: (Count, Count),
  rest: List<(Count, Count)>,
  pick: u8,
) {
  hours = hours_of(rest + [first])
  heights = fit_curve(hours, pick % hours.size, Span.of_hours(hours)).heights
  expect heights.all(height => 0.0 < height < 1e9)
}
