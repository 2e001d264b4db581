// Goes from the hours to their envelope, by keeping the lowest of several tables.
//
// `lowest_with_every_hour` makes a table from each of the candidate curves, and keeps the lowest.
// But a stray hour with too many arrivals pulls up the end of every one of those curves. So
// `lowest_with_or_without_strays` does that for all of the hours, then again with such strays left
// out, and keeps the lowest of those.
import ./candidates
import ./cover { Cover, allowed_above, is_enough }
import ./curve { Curve }
import ./envelope { Envelope }
import ./hours { Count, Hour }
import ./newton
import ./span { Span }
import ./straight
import ./strays

// The curve may not reach the envelope's ends, if those are far-off counts.
pub data Capacity { envelope: Envelope, curve: Curve }

// Fails if any round of the fit needs more than `max_steps` Newton steps.
pub fn estimate(
  hours: [Hour],
  cover: Cover,
  max_steps: Size = newton.default_max_steps,
) -> Capacity {
  require hours.size > 0
  claim if succeeds {
    every hour in hours { result.envelope.has_row(hour.arrivals) }
  }

  // Its first and last rows are for arrival counts that occurred, so it doesn't guess beyond them.
  claim if succeeds {
    (any hour in hours { hour.arrivals == result.envelope.table.fewest_arrivals })
      and any hour in hours { hour.arrivals == result.envelope.table.most_arrivals() }
  }

  // A planner who asks to cover every hour is never told that one of them was impossible.
  claim if succeeds and cover == 100 {
    every hour in hours { hour.departures <= result.envelope.limit(hour.arrivals) }
  }

  // Whatever the fit does, the table isn't clear of all the hours. Some hour really reached it.
  claim if succeeds {
    any hour in hours { hour.departures >= result.envelope.limit(hour.arrivals) }
  }

  // The table covers that share of the hours, and wouldn't if it were one departure lower.
  claim if succeeds {
    is_enough(
      hours.size - hours.count(hour => hour.departures > result.envelope.limit(hour.arrivals)),
      hours.size,
      cover,
    )
  }

  claim if succeeds {
    not is_enough(
      hours.size - hours.count(hour => hour.departures >= result.envelope.limit(hour.arrivals)),
      hours.size,
      cover,
    )
  }

  // No straight table that meets the cover is lower somewhere and higher nowhere, strays aside.
  claim if succeeds {
    straight.is_unbeaten(
      result.envelope,
      hours,
      allowed_above(hours.size, cover),
      strays.usual_span(hours),
    )
  }

  Goal(hours, allowed_above(hours.size, cover)).lowest_with_or_without_strays(max_steps)
}

// The hours that a table is for, how many of them are `allowed` above it, and their arrival counts
// that aren't stray.
type Goal { hours: [Hour], allowed: Size, usual: Span } where allowed < hours.size
  claim any hour in @hours { hour.arrivals == @usual.first }
  claim any hour in @hours { hour.arrivals == @usual.last }

fn Goal.new(hours: [Hour], allowed: Size) -> Goal {
  Goal { hours, allowed, usual: strays.usual_span(hours) }
}

// What `estimate` claims of a table.
spec fn Goal.is_met_by(self, envelope: Envelope) -> Bool {
  (every hour in @hours { envelope.has_row(hour.arrivals) })
    and (any hour in @hours { hour.arrivals == envelope.table.fewest_arrivals })
    and (any hour in @hours { hour.arrivals == envelope.table.most_arrivals() })
    and @hours.count(hour => hour.departures > envelope.limit(hour.arrivals)) <= @allowed
    and @hours.count(hour => hour.departures >= envelope.limit(hour.arrivals)) > @allowed
    and straight.is_unbeaten(envelope, @hours, @allowed, @usual)
}

// Each stray that's left out uses up an allowed hour, unless it's covered anyway. So each of these
// tables still meets the cover when it's carried on level.
fn Goal.lowest_with_or_without_strays(self, max_steps: Size) -> Capacity {
  claim if succeeds { @is_met_by(result.envelope) }

  var best = @lowest_with_every_hour(max_steps)
  far = strays.past(@hours, @usual)
  spent = min(far.size, @allowed)
  if spent == 0 { return best }

  // If the other hours' own table covers the strays, they needn't use up any allowed hours.
  others = @hours.filter(hour => hour.arrivals <= @usual.last)
  others_goal = Goal(others, min(@allowed, others.size - 1))
  alone = others_goal.lowest_with_every_hour(max_steps)
  busy = far.count(hour => hour.departures > alone.envelope.limit(@usual.last))
  if busy == 0 and others_goal.usual.last == @usual.last { return @lower_of(best, alone) }

  // Quiet strays could use up hours that are needed for freaks, so it tries keeping those too.
  if 0 < busy < spent {
    with_quiet = others + far[busy..]
    best = @lower_of(best, Goal(with_quiet, @allowed - busy).lowest_with_every_hour(max_steps))
  }

  // It leaves out as many as the cover allows. With those gone, other counts may be stray.
  left = others + far[spent..]
  @lower_of(best, Goal(left, @allowed - spent).lowest_with_or_without_strays(max_steps))
}

// In a tie, the plainer curve wins.
fn Goal.lowest_with_every_hour(self, max_steps: Size) -> Capacity {
  claim if succeeds { @is_met_by(result.envelope) }

  counts = @usual.counts_in(@hours)
  curves = candidates.curves(@hours, @allowed, @usual, max_steps)
  best =
    curves.min_by(curve => total(@envelope_for(curve), counts)) else panic("there is a candidate")

  envelope = straight.straightened(@envelope_for(best), @hours, @allowed, @usual)
  Capacity { envelope, curve: best }
}

// Makes the curve whole, gives every hour a row, and sets the level.
fn Goal.envelope_for(self, curve: Curve) -> Envelope {
  Envelope.under(curve.start, curve.rounded())
    .extended(Span.of_hours(@hours))
    .lowest_covering(@hours, @allowed)
}

// `rival` was fitted without some of the strays. It takes over if it's lower on average, and then
// has to meet this goal like any other table.
fn Goal.lower_of(self, take best: Capacity, rival: Capacity) -> Capacity {
  proved require @is_met_by(best.envelope)
  claim @is_met_by(result.envelope)

  extended = rival.envelope.extended(Span.of_hours(@hours))
  if not @is_lower_on_average(extended, best.envelope) { return best }

  covering = extended.lowest_covering(@hours, @allowed)
  Capacity { ..rival, envelope: straight.straightened(covering, @hours, @allowed, @usual) }
}

// Whether `one` is lower on average, either in the usual rows that have hours or in all of them.
fn Goal.is_lower_on_average(self, one: Envelope, other: Envelope) -> Bool {
  (flown, all) = (@usual.counts_in(@hours), @usual.counts())
  total(one, flown) < total(other, flown) or total(one, all) < total(other, all)
}

fn total(envelope: Envelope, counts: [Count]) -> Int { counts.sum(count => envelope.limit(count)) }
