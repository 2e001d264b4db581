// The lemmas behind the claim that no straight table beats the envelope.
part of straight

// Whether `ends` is at most the sum of the end rows of each straight table that meets the cover, is
// under the envelope, and has a step below `steps`.
spec fn ends_are_lowest(
  ends: Int,
  envelope: Envelope,
  hours: [Hour],
  allowed: Int,
  first: Count,
  last: Count,
  steps: Int,
) -> Bool {
  every last_row: Int {
    every step in 0..steps {
      if last_row >= 0
          and is_under(envelope, first, last, last_row, step)
          and hours_above(hours, last, last_row, step) <= allowed {
        ends <= 2 * last_row + step * (last - first)
      }
    }
  }
}

proof fn lowest_ends_are_unbeaten(
  best: Envelope,
  envelope: Envelope,
  hours: [Hour],
  allowed: Int,
  first: Count,
  last: Count,
  steps: Int,
) {
  require first <= last,
    envelope.has_row(first),
    envelope.has_row(last),
    best.has_row(first),
    best.has_row(last)
  require every at in first..=last { best.limit(at) <= envelope.limit(at) }
  require steps > 0, first == last or steps * (last - first) > envelope.limit(first)
  require ends_are_lowest(
    best.limit(first) + best.limit(last),
    envelope,
    hours,
    allowed,
    first,
    last,
    steps,
  )
  claim is_unbeaten(best, hours, allowed, first, last)

  prove every last_row: Int {
    every step: Int {
      if step >= 0
          and is_under(best, first, last, last_row, step)
          and best.limit(first) + best.limit(last) <= 2 * last_row + step * (last - first) {
        not beats(best, first, last, last_row, step)
      }
    }
  } by {
    same_ends_same_rows(best, first, last, last_row, step)
  }
}

// If a straight table is under a convex one and has the same ends, it has the same rows.
proof fn same_ends_same_rows(
  envelope: Envelope,
  first: Count,
  last: Count,
  last_row: Int,
  step: Int,
) {
  require first <= last
  claim if is_under(envelope, first, last, last_row, step)
      and envelope.limit(first) + envelope.limit(last) <= 2 * last_row + step * (last - first) {
    every at in first..=last { envelope.limit(at) <= last_row + step * (last - at) }
  }

  if is_under(envelope, first, last, last_row, step)
      and envelope.limit(first) + envelope.limit(last) <= 2 * last_row + step * (last - first) {
    prove every at in first..last { envelope.limit(at) <= last_row + step * (last - at) } by {
      keeps_easing(
        envelope,
        first - envelope.fewest_arrivals,
        at - envelope.fewest_arrivals,
        last - envelope.fewest_arrivals,
        step,
      )
    }
  }
}

// No step after the one at `start` is greater than that one, so nor are those from `from` to `to`.
proof fn keeps_easing(envelope: Envelope, start: Int, from: Int, to: Int, step: Int) {
  require 0 <= start <= from < to < envelope.departures.size
  require envelope.departures[start] - envelope.departures[start + 1] <= step
  claim envelope.departures[from] <= envelope.departures[to] + step * (to - from)
  decreases to - start

  if start < from {
    keeps_easing(envelope, start + 1, from, to, step)
  } else if from + 1 < to {
    keeps_easing(envelope, start + 1, from + 1, to, step)
  }
}
