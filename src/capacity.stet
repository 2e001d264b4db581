// Goes from the hours to their table: fits a few curves, makes each whole, sets its level, and
// keeps the lowest.
import ./cover { Cover, allowed_above, is_enough }
import ./envelope { Envelope }
import ./exceedances
import ./fit
import ./freaks
import ./hours { Count, Hour }
import ./newton
import ./straight

// `curve` has the smooth curve's height at each arrival count from `curve_start`. It may not reach
// the envelope's ends, if those are far-off counts.
pub data Capacity { envelope: Envelope, curve_start: Count, curve: List<F64> }

// Fails if any round of the fit needs more than `max_steps` Newton steps.
pub fn estimate(
  hours: [Hour],
  cover: Cover,
  max_steps: Size = newton.default_max_steps,
) -> Capacity {
  require hours.size > 0
  claim if succeeds {
    every hour in hours { result.envelope.has_row(hour.arrivals) }
  }

  // Its first and last rows are for arrival counts that occurred, so it doesn't guess beyond them.
  claim if succeeds {
    (any hour in hours { hour.arrivals == result.envelope.fewest_arrivals }) and any hour in hours {
      hour.arrivals == result.envelope.fewest_arrivals + result.envelope.departures.size - 1
    }
  }

  // A planner who asks to cover every hour is never told that one of them was impossible.
  claim if succeeds and cover == 100 {
    every hour in hours { hour.departures <= result.envelope.limit(hour.arrivals) }
  }

  // Whatever the fit does, the table isn't clear of all the hours. Some hour really reached it.
  claim if succeeds {
    any hour in hours { hour.departures >= result.envelope.limit(hour.arrivals) }
  }

  // The table covers that share of the hours, and wouldn't if it were one departure lower.
  claim if succeeds {
    is_enough(
      hours.size - hours.count(hour => hour.departures > result.envelope.limit(hour.arrivals)),
      hours.size,
      cover,
    )
  }

  claim if succeeds {
    not is_enough(
      hours.size - hours.count(hour => hour.departures >= result.envelope.limit(hour.arrivals)),
      hours.size,
      cover,
    )
  }

  // No straight table that meets the cover is lower somewhere and higher nowhere, strays aside.
  claim if succeeds {
    straight.is_unbeaten(
      result.envelope,
      hours,
      allowed_above(hours.size, cover),
      range_without_strays(hours).0,
      range_without_strays(hours).1,
    )
  }

  lowest_capacity(hours, allowed_above(hours.size, cover), max_steps)
}

// What `estimate` claims of a table, for this many hours `allowed` above it.
spec fn obeys_rules(
  envelope: Envelope,
  hours: [Hour],
  allowed: Int,
  range: (Count, Count),
) -> Bool {
  (every hour in hours { envelope.has_row(hour.arrivals) })
    and (any hour in hours { hour.arrivals == envelope.fewest_arrivals })
    and (any hour in hours {
      hour.arrivals == envelope.fewest_arrivals + envelope.departures.size - 1
    })
    and hours.count(hour => hour.departures > envelope.limit(hour.arrivals)) <= allowed
    and hours.count(hour => hour.departures >= envelope.limit(hour.arrivals)) > allowed
    and straight.is_unbeaten(envelope, hours, allowed, range.0, range.1)
}

// A stray hour with too many arrivals pulls up the end of a curve. So a table that's fitted without
// such hours takes over, if its other rows are lower on average.
fn lowest_capacity(hours: [Hour], allowed: Size, max_steps: Size) -> Capacity {
  require allowed < hours.size
  claim if succeeds {
    obeys_rules(result.envelope, hours, allowed, range_without_strays(hours))
  }

  (first, last) = range_without_strays(hours)
  (fewest, most) = arrival_range(hours)
  var best = fit_capacity(hours, allowed, max_steps)
  for other in fits_without_strays(hours, allowed, last, max_steps) {
    invariant obeys_rules(best.envelope, hours, allowed, (first, last))

    extended = other.envelope.extended(fewest, most)
    if is_lower_on_average(extended, best.envelope, arrival_counts(hours, first, last)) {
      covering = extended.lowest_covering(hours, allowed)
      best = Capacity {
        ..other,
        envelope: straight.straightened(covering, hours, allowed, first, last),
      }
    }
  }

  best
}

// Returns tables that are fitted without the stray hours past `last` arrivals, or as many of
// those as the cover can leave out. Each still meets the cover when it's carried on level.
fn fits_without_strays(
  hours: [Hour],
  allowed: Size,
  last: Count,
  max_steps: Size,
) -> List<Capacity> {
  require allowed < hours.size

  // The table is level past `last`, so the strays with the most departures are the first above it.
  strays =
    hours.filter(hour => hour.arrivals > last).sorted_by(hour => (-hour.departures, -hour.arrivals))
  spent = min(strays.size, allowed)
  if spent == 0 { return [] }

  // If the other hours' own table covers the strays, they needn't use up any allowed hours.
  usual = hours.filter(hour => hour.arrivals <= last)
  alone = fit_capacity(usual, min(allowed, usual.size - 1), max_steps)
  busy = strays.count(hour => hour.departures > alone.envelope.limit(last))
  if busy == 0 and range_without_strays(usual).1 == last { return [alone] }

  // Quiet strays could use up hours that are needed for freaks, so it tries keeping those too.
  var fits = List<Capacity>()
  if 0 < busy < spent {
    fits.push(fit_capacity(usual + strays[busy..], allowed - busy, max_steps))
  }

  // With these gone, other counts may be stray.
  fits.push(lowest_capacity(usual + strays[spent..], allowed - spent, max_steps))
  fits
}

// Whether `one` is lower on average, either at these `counts` or in all of the rows that they span.
fn is_lower_on_average(one: Envelope, other: Envelope, counts: [Count]) -> Bool {
  spanned = List<Count>.filled_by(counts[counts.size - 1] - counts[0] + 1, at => counts[0] + at)
  total(one, counts) < total(other, counts) or total(one, spanned) < total(other, spanned)
}

fn total(envelope: Envelope, counts: [Count]) -> Int { counts.sum(count => envelope.limit(count)) }

// Odd hours can bend a curve or hold its whole table up, so this keeps the lowest of a few tables.
fn fit_capacity(hours: [Hour], allowed: Size, max_steps: Size) -> Capacity {
  require allowed < hours.size
  claim if succeeds {
    obeys_rules(result.envelope, hours, allowed, range_without_strays(hours))
  }

  (first, last) = range_without_strays(hours)
  counts = arrival_counts(hours, first, last)
  candidates = fit_candidates(hours, allowed, counts, max_steps)
  best = candidates.min_by(candidate => total(candidate.envelope_for(hours, allowed), counts))
    else panic("there is a candidate")

  Capacity {
    envelope: straight.straightened(best.envelope_for(hours, allowed), hours, allowed, first, last),
    curve_start: best.start,
    curve: best.curve,
  }
}

// A smooth curve's height at each arrival count from `start`.
type Candidate { start: Count, curve: List<F64> }

// Returns the curves that are worth trying, with the plainest first. `counts` are the arrival
// counts that aren't stray.
fn fit_candidates(
  hours: [Hour],
  allowed: Size,
  counts: [Count],
  max_steps: Size,
) -> List<Candidate> {
  (first, last) = (counts[0], counts[counts.size - 1])

  // A few hours can't bend a curve that leaves a quarter of them above it.
  rough = fit.fit_curve(hours, hours.size / 4, first, last, max_steps)
  calmed = freaks.set_aside(hours, allowed, first, rough)

  // If the table has to cover busy hours with stray counts, it's better bent than lifted whole.
  var starts: List<Count> = [first]
  if hours.any(hour => hour.arrivals < first and F64(hour.departures) > rough[0]) {
    starts.push(arrival_range(hours).0)
  }

  var candidates = List<Candidate>()
  for start in starts {
    for end in ends(hours, counts) {
      plain = fit.fit_curve(hours, allowed, start, end, max_steps)
      candidates.push(Candidate { start, curve: plain })
      if calmed is some(sample) {
        curve = fit.fit_curve(sample.hours, sample.allowed, start, end, max_steps)
        candidates.push(Candidate { start, curve })
      }
    }
  }

  candidates
}

// Returns where a curve might end: at the last count, or before a wide gap. A gentle slope across a
// gap becomes whole steps at the start of the table, which tilt the rows that have hours.
fn ends(hours: [Hour], counts: [Count]) -> List<Count> {
  var found: List<Count> = [counts[counts.size - 1]]
  for at in reverse 1..counts.size {
    before = counts[at - 1]
    if counts[at] - before <= widest_gap(before - counts[0]) { continue }

    // Past more than a tenth of the hours, it could be the gap between the nights and the days.
    if hours.count(hour => hour.arrivals > before) > hours.size / 10 { break }
    found.push(before)
  }

  found
}

// The most that neighboring arrival counts can differ without being cut off from each other, beside
// counts that span this range.
fn widest_gap(range: Int) -> Int { range / 8 + 1 }

// Makes the curve whole, gives every hour a row, and sets the level.
fn Candidate.envelope_for(self, hours: [Hour], allowed: Size) -> Envelope {
  (fewest, most) = arrival_range(hours)
  Envelope.under(@start, @curve.map(whole)).extended(fewest, most).lowest_covering(hours, allowed)
}

pub fn arrival_range(hours: [Hour]) -> (Count, Count) {
  fewest = hours.min_by(hour => hour.arrivals) else panic("there is an hour")
  most = hours.max_by(hour => hour.arrivals) else panic("there is an hour")
  (fewest.arrivals, most.arrivals)
}

// Returns the arrival counts to fit the curve between. A stray count would stretch it over rows
// that have no hours, and the table's whole steps would follow it there, and tilt all of the other
// rows.
//
// A count is stray if it's among the outer hundredth of the hours, and a wide gap cuts it off.
fn range_without_strays(hours: [Hour]) -> (Count, Count) {
  var counts = hours.map(hour => hour.arrivals)
  counts.sort_by_int(count => count)

  var first = counts.size / 100, last = counts.size - 1 - first
  widest = widest_gap(counts[last] - counts[first])
  while first > 0 and counts[first] - counts[first - 1] <= widest { first -= 1 }
  while last + 1 < counts.size and counts[last + 1] - counts[last] <= widest { last += 1 }
  (counts[first], counts[last])
}

// Returns the arrival counts from `first` to `last` that occur, once each and in rising order.
fn arrival_counts(hours: [Hour], first: Count, last: Count) -> List<Count> {
  Set.of(hours.map(hour => hour.arrivals)).keys().filter(count => first <= count <= last).sorted()
}

fn whole(height: F64) -> Size {
  height.round().to_int() else panic("a curve that has converged is finite")
}

// Adds a row for each arrival count below the first. Level rows in front of a table that falls
// would make a negative second difference, so they carry on its first step, which is 0 if it's
// level.
pub fn Capacity.from_zero(self) -> Capacity {
  spec rows = @envelope.departures

  // It ends where it did, and only the added rows are new.
  claim result.envelope.fewest_arrivals == 0
  claim exceedances.is_padded(result.envelope.departures, @envelope.fewest_arrivals, rows)
  claim result.curve_start == @curve_start and identical(result.curve, @curve)

  // Each added row is above the next by the first step, so a level table repeats its first row.
  claim every arrivals in 0..@envelope.fewest_arrivals {
    result.envelope.departures[arrivals] - result.envelope.departures[arrivals + 1]
      == if rows.size > 1 { rows[0] - rows[1] } else { 0 }
  }

  most = @envelope.fewest_arrivals + @envelope.departures.size - 1
  Capacity { ..self, envelope: @envelope.extended(0, most) }
}

// Returns the most that the table differs from the smooth curve, anywhere along that curve.
pub fn Capacity.largest_gap(self) -> F64 {
  var largest = 0.0
  for at, height in @curve {
    largest = max(largest, (F64(@envelope.limit(@curve_start + at)) - height).abs())
  }

  largest
}
