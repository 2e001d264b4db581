// Minimizes a smooth convex function of a curve's shape, by Newton iteration.
import extra/dual { Dual }
import ./curve { Shape, term_count }

// A value along with its first and second derivatives with respect to each weight.
pub type SecondOrder = Dual<Dual<F64, term_count>, term_count>

pub type NoConvergence {}

type Vector = [F64; term_count]
type Matrix = [Vector; term_count]
type Expansion { value: F64, gradient: Vector, hessian: Matrix }

pub const default_max_steps = 200
const max_halvings = 60

// Stops once a further step would gain less than about `tolerance`. The objective is only called
// with positive weights, and has to keep its minimum among them.
pub fn minimize(
  start: Shape,
  tolerance: F64,
  max_steps: Size,
  objective: fn([SecondOrder; term_count]) -> SecondOrder,
) -> Shape {
  require start.is_allowed()
  claim if succeeds { result.is_allowed() }

  var shape = start
  for _ in 0..max_steps {
    here = expand(shape, objective)
    step = -Shape { weights: solve(here.hessian, here.gradient) }
    expected_gain = -dot(here.gradient, step.weights)
    if expected_gain.abs() < tolerance { return shape }

    shape = backtrack(shape, step, here.value, expected_gain, objective)
  }

  fail NoConvergence {}
}

// Halves the step until it keeps the weights positive and gains a fair part of what's expected.
fn backtrack(
  from: Shape,
  step: Shape,
  value: F64,
  expected_gain: F64,
  objective: fn([SecondOrder; term_count]) -> SecondOrder,
) -> Shape {
  claim if succeeds { result.is_allowed() }

  var fraction = 1.0
  for _ in 0..max_halvings {
    trial = from + step * fraction
    target = value - 0.1 * fraction * expected_gain
    if trial.is_allowed() and expand(trial, objective).value < target { return trial }
    fraction /= 2.0
  }

  fail NoConvergence {}
}

fn expand(shape: Shape, objective: fn([SecondOrder; term_count]) -> SecondOrder) -> Expansion {
  at = objective(Dual.variables(Dual.variables(shape.weights)))
  var hessian = [[0.0; term_count]; term_count]
  for index, slope in at.d { hessian[index] = slope.d }
  Expansion { value: at.v.v, gradient: at.v.d, hessian }
}

fn dot(a: Vector, b: Vector) -> F64 {
  var sum = 0.0
  for index, value in a { sum += value * b[index] }
  sum
}

// Solves `matrix * x = right` by Gaussian elimination. A convex function's Hessian needs no
// pivoting.
fn solve(matrix: Matrix, right: Vector) -> Vector {
  var rows = matrix, x = right

  // With few arrival counts some terms are alike, and rounding could otherwise leave a pivot at 0.
  for i in 0..term_count { rows[i][i] *= 1.0 + 1e-12 }

  for pivot in 0..term_count {
    for row in pivot + 1..term_count {
      factor = rows[row][pivot] / rows[pivot][pivot]
      for column in pivot..term_count { rows[row][column] -= factor * rows[pivot][column] }
      x[row] -= factor * x[pivot]
    }
  }

  for row in reverse 0..term_count {
    for column in row + 1..term_count { x[row] -= rows[row][column] * x[column] }
    x[row] /= rows[row][row]
  }

  x
}
