const ones = Shape { weights: [1.0; term_count] }

test "one step solves a quadratic whose weights are coupled" {
  // The least is where the first n weights add up to n * n.
  here = expand(ones, weights => {
    var cost = SecondOrder(0), total = SecondOrder(0)
    for index, weight in weights {
      total += weight
      miss = total - F64((index + 1) * (index + 1))
      cost += miss * miss
    }

    cost
  })

  found = ones - Shape { weights: solve(here.hessian, here.gradient) }
  for index, weight in found.weights { expect (weight - F64(2 * index + 1)).abs() < 1e-6 }
}

test "a step that would make a weight negative is shortened" {
  // Each `100 w - ln w` is least at 0.01, and a whole step from 1 lands at -98.
  found = minimize(ones, 1e-12, default_max_steps, weights => {
    var cost = SecondOrder(0)
    for weight in weights { cost += weight * 100.0 - weight.ln() }
    cost
  })

  expect found.weights.all(weight => (weight - 0.01).abs() < 1e-6)
}

test "an objective with no minimum is reported, and not taken as solved" {
  expect minimize(ones, 1e-6, default_max_steps, weights => -weights[0]) fails NoConvergence {}
  expect minimize(ones, 1e-6, default_max_steps, weights => {
    var cost = SecondOrder(0)
    for weight in weights { cost -= weight.ln() }
    cost
  }) fails NoConvergence {}
}
