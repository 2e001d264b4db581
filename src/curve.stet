// A smooth curve, and the family of them that the fit chooses from.
//
// A curve is a weighted sum of fixed terms: a level, a falling line, and bends that fall and then
// level off. Each term is convex, never rises and is never negative, so with positive weights the
// same goes for the sum.
import extra/dual { Elementary }
import ./hours { Count }
import ./table { Table }

// A smooth curve's height at each arrival count from `start`.
pub data Curve { start: Count, heights: List<F64> } where heights.size > 0

// Returns its height at this many arrivals, or at its nearest end if it doesn't reach them.
pub fn Curve.height_near(self, arrivals: Count) -> F64 {
  @heights[(arrivals - @start).clamp(0, @heights.size - 1)]
}

// Returns each height as the nearest whole number of departures.
pub fn Curve.rounded(self) -> List<Size> {
  @heights.map(exact => exact.round().to_int() else panic("a curve that has converged is finite"))
}

// Returns the most that the table differs from the curve, anywhere along the curve.
pub fn Curve.largest_gap(self, table: Table) -> F64 {
  var largest = 0.0
  for at, exact in @heights {
    largest = max(largest, (F64(table.limit(@start + at)) - exact).abs())
  }

  largest
}

const bend_count = 7
pub const term_count = bend_count + 2

// The weight of each term, which is the departures that it adds at the fewest arrivals.
pub data Shape { weights: [F64; term_count] }
pub Shape is vector

pub fn Shape.is_allowed(self) -> Bool { @weights.all(weight => weight > 0.0) }

pub type Basis { first: F64, last: F64, bends: List<Bend> }

// Falls until about `knot` arrivals, and rounds that corner over a few `width`s.
type Bend { knot: F64, width: F64 }

// Spreads the bends evenly among the arrival counts that occur, which are given in rising order, so
// that one stray count can't pull them all away from the data.
pub fn Basis.new(counts: [Count]) -> Basis {
  require counts.size > 0

  var bends = List<Bend>(), previous = F64(counts[0])
  for number in 1..=bend_count {
    knot = quantile(counts, number, bend_count + 1)
    bends.push(Bend { knot, width: max(knot - previous, 1.0) / 3.0 })
    previous = knot
  }

  Basis { first: F64(counts[0]), last: F64(counts[counts.size - 1]), bends }
}

// Returns the point that's `part / whole` of the way through the counts. It may lie between two, so
// that the bends don't pile up into a kink when there are few counts.
fn quantile(counts: [Count], part: Int, whole: Int) -> F64 {
  position = part * (counts.size - 1)
  (below, above) = (counts[position / whole], counts[position.ceil_div(whole)])
  F64(below) + F64(above - below) * F64(position % whole) / F64(whole)
}

// Returns each term's value at this many arrivals. They are all 1 at the first count.
pub fn Basis.terms(self, arrivals: Count) -> [F64; term_count] {
  at = F64(arrivals)
  var terms = [1.0; term_count]

  // The line ends at zero, so that the curve can come down to no departures at the last count.
  terms[1] = 1.0 - (at - @first) / max(@last - @first, 1.0)
  for index, bend in @bends { terms[2 + index] = bend.height(at) / bend.height(@first) }
  terms
}

fn Bend.height(self, arrivals: F64) -> F64 { soft_ramp(@knot - arrivals, @width) }

// Returns the curve's departures at the arrival count that has these `terms`.
pub fn height<T: Float>(weights: [T; term_count], terms: [F64; term_count]) -> T {
  var sum = T(0)
  for index, weight in weights { sum += weight * terms[index] }
  sum
}

// A smooth `max(x, 0)`, whose corner is rounded over a few `width`s. This is the softplus function.
pub fn soft_ramp<T: Elementary>(x: T, width: F64) -> T {
  // The two branches are the same function. Each keeps `exp` from overflowing on its side.
  if x.real() > 0.0 {
    x + (-x / width).exp().log1p() * width
  } else {
    (x / width).exp().log1p() * width
  }
}
