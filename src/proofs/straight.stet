// The lemmas behind the claim that no straight table beats the envelope.
part of straight

spec fn sum_of_ends(envelope: Envelope, usual: Span) -> Int {
  require envelope.has_row(usual.first), envelope.has_row(usual.last)

  envelope.limit(usual.first) + envelope.limit(usual.last)
}

// Whether `ends` is at most the sum of the end rows of each straight table that meets the cover, is
// under the envelope, and has a step below `steps`.
spec fn ends_are_lowest(
  ends: Int,
  envelope: Envelope,
  hours: [Hour],
  allowed: Int,
  usual: Span,
  steps: Int,
) -> Bool {
  every last_row: Int {
    every step in 0..steps {
      if last_row >= 0
          and is_under(envelope, usual, last_row, step)
          and hours_above(hours, usual.last, last_row, step) <= allowed {
        ends <= 2 * last_row + step * (usual.last - usual.first)
      }
    }
  }
}

proof fn lowest_ends_are_unbeaten(
  best: Envelope,
  envelope: Envelope,
  hours: [Hour],
  allowed: Int,
  usual: Span,
  steps: Int,
) {
  require envelope.has_row(usual.first),
    envelope.has_row(usual.last),
    best.has_row(usual.first),
    best.has_row(usual.last)
  require every at in usual.first..=usual.last { best.limit(at) <= envelope.limit(at) }
  require steps > 0,
    usual.first == usual.last or steps * (usual.last - usual.first) > envelope.limit(usual.first)
  require ends_are_lowest(sum_of_ends(best, usual), envelope, hours, allowed, usual, steps)
  claim is_unbeaten(best, hours, allowed, usual)

  prove every last_row: Int {
    every step: Int {
      if step >= 0
          and is_under(best, usual, last_row, step)
          and sum_of_ends(best, usual) <= 2 * last_row + step * (usual.last - usual.first) {
        not beats(best, usual, last_row, step)
      }
    }
  } by {
    same_ends_same_rows(best, usual, last_row, step)
  }
}

// If a straight table is under a convex one and has the same ends, it has the same rows.
proof fn same_ends_same_rows(envelope: Envelope, usual: Span, last_row: Int, step: Int) {
  claim if is_under(envelope, usual, last_row, step)
      and sum_of_ends(envelope, usual) <= 2 * last_row + step * (usual.last - usual.first) {
    every at in usual.first..=usual.last {
      envelope.limit(at) <= last_row + step * (usual.last - at)
    }
  }

  if is_under(envelope, usual, last_row, step)
      and sum_of_ends(envelope, usual) <= 2 * last_row + step * (usual.last - usual.first) {
    prove every at in usual.first..usual.last {
      envelope.limit(at) <= last_row + step * (usual.last - at)
    } by {
      keeps_easing(
        envelope,
        usual.first - envelope.table.fewest_arrivals,
        at - envelope.table.fewest_arrivals,
        usual.last - envelope.table.fewest_arrivals,
        step,
      )
    }
  }
}

// No step after the one at `start` is greater than that one, so nor are those from `from` to `to`.
proof fn keeps_easing(envelope: Envelope, start: Int, from: Int, to: Int, step: Int) {
  require 0 <= start <= from < to < envelope.table.departures.size
  require envelope.table.departures[start] - envelope.table.departures[start + 1] <= step
  claim envelope.table.departures[from] <= envelope.table.departures[to] + step * (to - from)
  decreases to - start

  if start < from {
    keeps_easing(envelope, start + 1, from, to, step)
  } else if from + 1 < to {
    keeps_easing(envelope, start + 1, from + 1, to, step)
  }
}
