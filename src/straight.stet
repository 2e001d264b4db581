// Keeps the envelope from being higher than a straight table, one that's level or falls by the same
// whole step in every row.
//
// A table is straight over the `usual` arrival counts, the ones that aren't stray. Outside those
// it's extended like any other: it carries on its step toward fewer, and stays level toward more.
part proofs/straight

import ./envelope { Envelope }
import ./hours { Count, Hour, Point }
import ./span { Span }

// Whether no straight table that leaves at most `allowed` hours above it is lower than the envelope
// in one of those rows and higher in none. A table of one row has no step.
pub spec fn is_unbeaten(envelope: Envelope, hours: [Hour], allowed: Int, usual: Span) -> Bool {
  every last_row: Int {
    every step: Int {
      if last_row >= 0 and (step == 0 or (step > 0 and usual.first < usual.last)) {
        hours_above(hours, usual.last, last_row, step) > allowed
          or not beats(envelope, usual, last_row, step)
      }
    }
  }
}

spec fn hours_above(hours: [Hour], last: Count, last_row: Int, step: Int) -> Int {
  hours.count(hour => hour.departures > last_row + step * max(last - hour.arrivals, 0))
}

spec fn beats(envelope: Envelope, usual: Span, last_row: Int, step: Int) -> Bool {
  is_under(envelope, usual, last_row, step) and any at in usual.first..=usual.last {
    last_row + step * (usual.last - at) < envelope.limit(at)
  }
}

spec fn is_under(envelope: Envelope, usual: Span, last_row: Int, step: Int) -> Bool {
  envelope.has_row(usual.first)
    and envelope.has_row(usual.last)
    and every at in usual.first..=usual.last {
      last_row + step * (usual.last - at) <= envelope.limit(at)
    }
}

// Takes the lowest straight table that beats the envelope, or the envelope itself if none does, and
// then moves it down as far as the cover allows. No row goes below zero, so a straight table that's
// moved down can bend where it reaches zero.
pub fn straightened(envelope: Envelope, hours: [Hour], allowed: Size, usual: Span) -> Envelope {
  require envelope.has_row(usual.first), envelope.has_row(usual.last)
  require allowed < hours.size, every hour in hours { envelope.has_row(hour.arrivals) }
  require hours.count(hour => hour.departures > envelope.limit(hour.arrivals)) <= allowed
  claim result.table.lines_up_with(envelope.table)
  claim hours.count(hour => hour.departures > result.limit(hour.arrivals)) <= allowed
  claim hours.count(hour => hour.departures >= result.limit(hour.arrivals)) > allowed
  claim is_unbeaten(result, hours, allowed, usual)

  // It promises no more than the envelope did, except in the rows for stray counts.
  claim every at in usual.first..=usual.last { result.limit(at) <= envelope.limit(at) }

  sorted = SortedHours(hours)
  width = usual.last - usual.first
  steepest = if width > 0 { envelope.limit(usual.first) / width } else { 0 }

  // Of two straight tables, the one whose ends add up to less is lower on average. And one that's
  // under a convex table can't differ from it without having a lower end.
  var best = envelope
  for step in 0..steepest + 1 {
    invariant best.table.lines_up_with(envelope.table)
    invariant hours.count(hour => hour.departures > best.limit(hour.arrivals)) <= allowed
    invariant every at in usual.first..=usual.last { best.limit(at) <= envelope.limit(at) }
    invariant ends_are_lowest(sum_of_ends(best, usual), envelope, hours, allowed, usual, step)

    highest = highest_last_row(envelope, usual, step)
    last_row = lowest_last_row(sorted, allowed, usual.last, step, highest) else continue
    if 2 * last_row + step * width < best.limit(usual.first) + best.limit(usual.last) {
      best = envelope.straight(usual.last, last_row, step)
    }
  }

  // The search stops at a last row of zero, where a table may still cover more than it has to.
  lowered = best.lowest_covering(hours, allowed)
  proof lowest_ends_are_unbeaten(lowered, envelope, hours, allowed, usual, steepest + 1)
  lowered
}

// Returns how high a straight table with this step can end, and be nowhere above the envelope.
fn highest_last_row(envelope: Envelope, usual: Span, step: Int) -> Int {
  require envelope.has_row(usual.first), envelope.has_row(usual.last)
  claim every last_row: Int {
    is_under(envelope, usual, last_row, step) == (last_row <= result)
  }

  var highest = envelope.limit(usual.last)
  for at in usual.first..usual.last {
    invariant highest <= envelope.limit(usual.last)
    invariant every i in usual.first..at { highest + step * (usual.last - i) <= envelope.limit(i) }

    highest = min(highest, envelope.limit(at) - step * (usual.last - at))
  }

  highest
}

// Returns how low a straight table with this step can end, from 0 to `highest`, and leave at most
// `allowed` hours above it.
fn lowest_last_row(
  sorted: SortedHours,
  allowed: Size,
  last: Count,
  step: Int,
  highest: Int,
) -> Int? {
  claim if result is some(found) {
    0 <= found <= highest and hours_above(sorted.hours, last, found, step) <= allowed
  }

  claim every last_row in 0..=highest {
    if hours_above(sorted.hours, last, last_row, step) <= allowed {
      result is some(found) and found <= last_row
    }
  }

  if highest < 0 or sorted.count_above(last, highest, step) > allowed { return none }

  var too_low = -1, enough = highest
  while too_low + 1 < enough {
    middle = too_low + (enough - too_low) / 2
    if sorted.count_above(last, middle, step) <= allowed {
      enough = middle
    } else {
      too_low = middle
    }
  }

  enough
}

// The hours at each arrival count, by rising departures. There may be thousands of steps to try,
// which is too many to look at every hour for each.
type SortedHours { by_arrivals: Map<Count, List<Point>>, hours: ProofOnly<List<Hour>> }
  claim every hour in @hours { @by_arrivals.has(hour.arrivals) }
  claim every arrivals, group in @by_arrivals { is_sorted_group(group, @hours, arrivals) }

// Whether `group` has the departures of just the hours with these arrivals, in rising order.
spec fn is_sorted_group(group: [Point], hours: [Hour], arrivals: Count) -> Bool {
  (every i in 0..group.size {
    every j in 0..i { group[j].departures <= group[i].departures }
  })
    and every row: Int {
      group.count(point => point.departures > row)
        == hours.count(hour => hour.arrivals == arrivals and hour.departures > row)
    }
}

fn SortedHours.new(hours: [Hour]) -> SortedHours {
  claim result.hours == hours

  var by_arrivals = Map<Count, List<Point>>()
  groups = hours.map(hour => hour.point()).group_by(point => point.arrivals)
  for arrivals, unsorted in groups {
    var group = unsorted
    group.sort_by_int(point => point.departures)
    by_arrivals[arrivals] = group
  }

  SortedHours { by_arrivals, hours: proof_only(hours) }
}

fn SortedHours.count_above(self, last: Count, last_row: Int, step: Int) -> Int {
  claim result == hours_above(@hours, last, last_row, step)

  var above = 0
  for arrivals, group in @by_arrivals {
    invariant above == @hours.count(
      hour => not _rest.has(hour.arrivals)
        and hour.departures > last_row + step * max(last - hour.arrivals, 0)
    )

    row = last_row + step * max(last - arrivals, 0)
    covered = group.partition_point(point => point.departures <= row)
    prove group[covered..].count(point => point.departures > row) == group.size - covered
    prove group.size - covered
      == @hours.count(hour => hour.arrivals == arrivals and hour.departures > row)
    above += group.size - covered
  }

  above
}
