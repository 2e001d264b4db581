import extra/dual

test "every allowed shape is positive, convex and never rises" (
  first: u8,
  others: List<u8>,
  sizes: [u8; term_count],
) {
  var counts: List<Count> = [first]
  for count in others { counts.push_unique(count) }
  counts.sort()
  basis = Basis(counts)
  var weights = [0.0; term_count]
  for index, size in sizes { weights[index] = F64(size) + 0.01 }

  var heights = List<F64>()
  for arrivals in counts[0]..=counts[counts.size - 1] {
    heights.push(height(weights, basis.terms(arrivals)))
  }

  rounding = 1e-9
  expect (heights[0] - weights.sum()).abs() < rounding
  expect heights.all(value => value > 0.0)
  for i in 1..heights.size { expect heights[i] < heights[i - 1] }
  for i in 2..heights.size {
    expect heights[i] - 2.0 * heights[i - 1] + heights[i - 2] > -rounding
  }
}

test "a stray count doesn't take the bends with it" {
  expect Basis([0, 1, 2, 3, 4, 5, 6, 7, 9999]).bends.map(bend => bend.knot)
    == [1.0, 2.0, 3.0, 4.0, 5.0, 6.0, 7.0]
}

test "the bends spread out between distant counts" {
  expect Basis([10, 26]).bends.map(bend => bend.knot) == [12.0, 14.0, 16.0, 18.0, 20.0, 22.0, 24.0]
}

test "the ramp is exact far from its corner, and smooth at it" {
  expect soft_ramp(9999.0, 0.1) == 9999.0 and soft_ramp(-9999.0, 0.1) == 0.0
  x = each(-1e-12, 0.0, 1e-12)
  expect (dual.derivative(at => soft_ramp(at, 2.0), x) - 0.5).abs() < 1e-9
}
