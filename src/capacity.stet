// Goes from the hours to their table: fits a few curves, makes each whole, sets its level, and
// keeps the lowest.
import ./candidates
import ./cover { Cover, allowed_above, is_enough }
import ./curve { Curve }
import ./envelope { Envelope }
import ./hours { Count, Hour }
import ./newton
import ./span { Span }
import ./straight
import ./strays

// The curve may not reach the envelope's ends, if those are far-off counts.
pub data Capacity { envelope: Envelope, curve: Curve }

// Fails if any round of the fit needs more than `max_steps` Newton steps.
pub fn estimate(
  hours: [Hour],
  cover: Cover,
  max_steps: Size = newton.default_max_steps,
) -> Capacity {
  require hours.size > 0
  claim if succeeds {
    every hour in hours { result.envelope.has_row(hour.arrivals) }
  }

  // Its first and last rows are for arrival counts that occurred, so it doesn't guess beyond them.
  claim if succeeds {
    (any hour in hours { hour.arrivals == result.envelope.table.fewest_arrivals })
      and any hour in hours { hour.arrivals == result.envelope.table.most_arrivals() }
  }

  // A planner who asks to cover every hour is never told that one of them was impossible.
  claim if succeeds and cover == 100 {
    every hour in hours { hour.departures <= result.envelope.limit(hour.arrivals) }
  }

  // Whatever the fit does, the table isn't clear of all the hours. Some hour really reached it.
  claim if succeeds {
    any hour in hours { hour.departures >= result.envelope.limit(hour.arrivals) }
  }

  // The table covers that share of the hours, and wouldn't if it were one departure lower.
  claim if succeeds {
    is_enough(
      hours.size - hours.count(hour => hour.departures > result.envelope.limit(hour.arrivals)),
      hours.size,
      cover,
    )
  }

  claim if succeeds {
    not is_enough(
      hours.size - hours.count(hour => hour.departures >= result.envelope.limit(hour.arrivals)),
      hours.size,
      cover,
    )
  }

  // No straight table that meets the cover is lower somewhere and higher nowhere, strays aside.
  claim if succeeds {
    straight.is_unbeaten(
      result.envelope,
      hours,
      allowed_above(hours.size, cover),
      strays.usual_span(hours),
    )
  }

  lowest_capacity(hours, allowed_above(hours.size, cover), max_steps)
}

// What `estimate` claims of a table, for this many hours `allowed` above it.
spec fn obeys_rules(envelope: Envelope, hours: [Hour], allowed: Int, usual: Span) -> Bool {
  (every hour in hours { envelope.has_row(hour.arrivals) })
    and (any hour in hours { hour.arrivals == envelope.table.fewest_arrivals })
    and (any hour in hours { hour.arrivals == envelope.table.most_arrivals() })
    and hours.count(hour => hour.departures > envelope.limit(hour.arrivals)) <= allowed
    and hours.count(hour => hour.departures >= envelope.limit(hour.arrivals)) > allowed
    and straight.is_unbeaten(envelope, hours, allowed, usual)
}

// A stray hour with too many arrivals pulls up the end of a curve. So a table that's fitted without
// such hours takes over, if its other rows are lower on average.
fn lowest_capacity(hours: [Hour], allowed: Size, max_steps: Size) -> Capacity {
  require allowed < hours.size
  claim if succeeds {
    obeys_rules(result.envelope, hours, allowed, strays.usual_span(hours))
  }

  usual = strays.usual_span(hours)
  all = Span.of_hours(hours)
  var best = fit_capacity(hours, allowed, max_steps)
  for other in fits_without_strays(hours, allowed, usual, max_steps) {
    invariant obeys_rules(best.envelope, hours, allowed, usual)

    extended = other.envelope.extended(all)
    if is_lower_on_average(extended, best.envelope, hours, usual) {
      covering = extended.lowest_covering(hours, allowed)
      best = Capacity { ..other, envelope: straight.straightened(covering, hours, allowed, usual) }
    }
  }

  best
}

// Returns tables that are fitted without the stray hours past the `usual` counts, or as many of
// those as the cover can leave out. Each still meets the cover when it's carried on level.
fn fits_without_strays(
  hours: [Hour],
  allowed: Size,
  usual: Span,
  max_steps: Size,
) -> List<Capacity> {
  require allowed < hours.size

  // The table is level past the usual counts, so the strays with the most departures are the first
  // above it.
  far = hours
    .filter(hour => hour.arrivals > usual.last)
    .sorted_by(hour => (-hour.departures, -hour.arrivals))
  spent = min(far.size, allowed)
  if spent == 0 { return [] }

  // If the other hours' own table covers the strays, they needn't use up any allowed hours.
  others = hours.filter(hour => hour.arrivals <= usual.last)
  alone = fit_capacity(others, min(allowed, others.size - 1), max_steps)
  busy = far.count(hour => hour.departures > alone.envelope.limit(usual.last))
  if busy == 0 and strays.usual_span(others).last == usual.last { return [alone] }

  // Quiet strays could use up hours that are needed for freaks, so it tries keeping those too.
  var fits = List<Capacity>()
  if 0 < busy < spent {
    fits.push(fit_capacity(others + far[busy..], allowed - busy, max_steps))
  }

  // With these gone, other counts may be stray.
  fits.push(lowest_capacity(others + far[spent..], allowed - spent, max_steps))
  fits
}

// Whether `one` is lower on average, either in the `usual` rows that have hours or in all of them.
fn is_lower_on_average(one: Envelope, other: Envelope, hours: [Hour], usual: Span) -> Bool {
  [usual.counts_in(hours), usual.counts()].any(counts => total(one, counts) < total(other, counts))
}

fn total(envelope: Envelope, counts: [Count]) -> Int { counts.sum(count => envelope.limit(count)) }

// Odd hours can bend a curve or hold its whole table up, so this keeps the lowest of a few tables.
fn fit_capacity(hours: [Hour], allowed: Size, max_steps: Size) -> Capacity {
  require allowed < hours.size
  claim if succeeds {
    obeys_rules(result.envelope, hours, allowed, strays.usual_span(hours))
  }

  usual = strays.usual_span(hours)
  counts = usual.counts_in(hours)
  curves = candidates.curves(hours, allowed, usual, max_steps)
  best = curves.min_by(curve => total(envelope_for(curve, hours, allowed), counts))
    else panic("there is a candidate")

  Capacity {
    envelope: straight.straightened(envelope_for(best, hours, allowed), hours, allowed, usual),
    curve: best,
  }
}

// Makes the curve whole, gives every hour a row, and sets the level.
fn envelope_for(curve: Curve, hours: [Hour], allowed: Size) -> Envelope {
  all = Span.of_hours(hours)
  Envelope.under(curve.start, curve.rounded()).extended(all).lowest_covering(hours, allowed)
}
