// Fits the smooth curve to the busiest hours.
//
// It minimizes the curve's mean height, plus a penalty for each departure above it. Hours well
// below the curve cost nothing, so quiet nights don't drag it down. The penalty grows only in
// proportion, so a freak hour pulls no harder than any other that's above the curve. That can still
// be enough to bend one end of it, which freaks.stet deals with.
import extra/dual { Dual }
import ./curve { Basis, Curve, Shape, soft_ramp, term_count }
import ./hours { Count, Hour }
import ./newton { SecondOrder }
import ./span { Span }

// How many departures the penalty's corner is rounded over, by the end of the fit. A crowd of n
// equal hours holds the curve about `final_softness * ln(2 * n)` above them. That has to stay under
// a half for millions of hours, or it would round up to a departure that never happened.
const final_softness = 0.03

// The hours that share an arrival count.
type Column { terms: [F64; term_count], hours_by_departures: Map<Count, Int> }

// Returns a curve over the `span` that leaves about `allowed` hours above it.
//
// An hour with more arrivals counts as being at the span's end, since its departures would go with
// those too. One with fewer says nothing about the span, and is left out.
pub fn fit_curve(
  hours: [Hour],
  allowed: Size,
  span: Span,
  max_steps: Size = newton.default_max_steps,
) -> Curve {
  require allowed < hours.size
  claim if succeeds {
    result.start == span.first and result.heights.size == span.size()
  }

  tallies = tally(hours, span)
  basis = Basis(tallies.keys().sorted())
  columns = tallies.map((arrivals, hours_by_departures) => Column {
    terms: basis.terms(arrivals),
    hours_by_departures,
  })

  // Lowering the curve pays until 1 / penalty hours are above it. The half breaks the tie.
  shape = fit_shape(columns, penalty: 1.0 / (F64(allowed) + 0.5), max_steps: max_steps)

  var heights = List<F64>()
  for arrivals in span.first..=span.last {
    heights.push(curve.height(shape.weights, basis.terms(arrivals)))
  }

  Curve { start: span.first, heights }
}

// Counts the hours by arrivals and then by departures. Sorting first means that the order of the
// input can't change the order of any sum, and so the rounding.
fn tally(hours: [Hour], span: Span) -> Map<Count, Map<Count, Int>> {
  var tallies = Map<Count, Map<Count, Int>>()
  for (arrivals, departures) in hours.map(hour => (hour.arrivals, hour.departures)).sorted() {
    if arrivals < span.first { continue }
    tallies.get_or_insert(min(arrivals, span.last), Map()).increment(departures)
  }

  tallies
}

// Newton's method stalls at a sharp corner unless it starts nearby. So this begins with a very soft
// penalty, and starts each sharper one from the last answer.
fn fit_shape(columns: [Column], penalty: F64, max_steps: Size) -> Shape {
  var softness = final_softness
  for column in columns {
    for departures, _ in column.hours_by_departures { softness = max(softness, F64(departures)) }
  }

  var shape = Shape { weights: [softness; term_count] }
  loop {
    shape = newton.minimize(shape, tolerance: softness * 1e-5, max_steps: max_steps, weights => {
      cost(weights, columns, penalty, softness)
    })

    if softness <= final_softness { return shape }
    softness = max(softness / 2.0, final_softness)
  }
}

fn cost(
  weights: [SecondOrder; term_count],
  columns: [Column],
  penalty: F64,
  softness: F64,
) -> SecondOrder {
  var total = SecondOrder(0)
  for column in columns {
    height = curve.height(weights, column.terms)
    total += height / F64(columns.size) + column.excess(height, softness) * penalty
  }

  // This barrier keeps each weight positive, and so the curve convex and decreasing.
  for weight in weights { total -= weight.ln() * (softness / 100.0) }
  total
}

// Adds up the departures above `height`. That depends on the weights only through the height, so
// it's differentiated in that one variable, which is far cheaper, and the chain rule does the rest.
fn Column.excess(self, height: SecondOrder, softness: F64) -> SecondOrder {
  [level] = Dual.variables(Dual.variables([height.real()]))
  var sum = Dual<Dual<F64, 1>, 1>(0)
  for departures, hours in @hours_by_departures {
    sum += soft_ramp(F64(departures) - level, softness) * F64(hours)
  }

  height.apply(sum.v.v, [sum.v.d[0], sum.d[0].d[0]])
}
