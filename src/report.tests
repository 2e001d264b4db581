import ./helpers { hours_of }
import ./hours { Count }

// The table is 12, 10, 8, 7, 7 for 4 to 8 arrivals, and the curve runs from 5 arrivals to 7.
fn summary_lines(counts: [(Count, Count)], heights: [F64]) -> List<Text> {
  envelope = Envelope.under(4, [12, 10, 8, 7, 7])
  report = render(hours_of(counts), envelope, Curve { start: 5, heights })
  report.lines().last_items(2).map(line => "{line}")
}

test "the last line gives the largest gap, at any row and on either side of the curve" {
  (heights, gap) = each(
    ([10.0, 8.0, 7.0], "0.0"),
    ([12.5, 8.25, 6.0], "2.5"),
    ([10.5, 4.76, 7.5], "3.2"),
    ([9.0, 8.0, 5.04], "2.0"),
  )

  expect summary_lines([(5, 1)], heights)[1]
    == "The table differs from the smooth curve by up to {gap} departures."
}

test "the summary counts the hours above the envelope" {
  heights = [10.0, 8.0, 7.0]
  expect summary_lines([(5, 10)], heights)[0] == "0 of 1 hour went above the envelope."
  many = List<(Count, Count)>.filled(1000, (8, 8)) + [(4, 12)]
  expect summary_lines(many, heights)[0] == "1,000 of 1,001 hours went above the envelope."
}
