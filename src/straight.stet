// Keeps the envelope from being higher than a straight table, one that's level or falls by the same
// whole step in every row.
//
// A table is straight from `first` to `last` arrivals, the counts that aren't stray. Outside those
// it's extended like any other: it carries on its step toward fewer, and stays level toward more.
import ./envelope { Envelope }
import ./hours { Count, Hour }

// Whether no straight table that leaves at most `allowed` hours above it is lower than the envelope
// in one of those rows and higher in none. A table of one row has no step.
pub spec fn is_unbeaten(
  envelope: Envelope,
  hours: [Hour],
  allowed: Int,
  first: Count,
  last: Count,
) -> Bool {
  every last_row: Int {
    every step: Int {
      if last_row >= 0 and (step == 0 or (step > 0 and first < last)) {
        hours_above(hours, last, last_row, step) > allowed
          or not beats(envelope, first, last, last_row, step)
      }
    }
  }
}

spec fn hours_above(hours: [Hour], last: Count, last_row: Int, step: Int) -> Int {
  hours.count(hour => hour.departures > last_row + step * max(last - hour.arrivals, 0))
}

spec fn beats(envelope: Envelope, first: Count, last: Count, last_row: Int, step: Int) -> Bool {
  envelope.has_row(first)
    and envelope.has_row(last)
    and (every at in first..=last { last_row + step * (last - at) <= envelope.limit(at) })
    and any at in first..=last { last_row + step * (last - at) < envelope.limit(at) }
}

// Returns the lowest straight table that beats the envelope, or the envelope if none does.
pub fn straightened(
  envelope: Envelope,
  hours: [Hour],
  allowed: Size,
  first: Count,
  last: Count,
) -> Envelope {
  require first <= last, envelope.has_row(first), envelope.has_row(last)
  require allowed < hours.size, every hour in hours { envelope.has_row(hour.arrivals) }

  columns = departures_by_arrivals(hours)
  steepest = if first < last { envelope.limit(first) / (last - first) } else { 0 }

  // The mean row of a straight table is halfway between its ends. So is that of any table that a
  // straight one with the same ends doesn't rise above.
  var best = envelope
  for step in 0..=steepest {
    highest = highest_last_row(envelope, first, last, step)
    last_row = lowest_last_row(columns, allowed, last, step, highest) else continue
    if 2 * last_row + step * (last - first) < best.limit(first) + best.limit(last) {
      best = envelope.straight(last, last_row, step)
    }
  }

  // One that ends at zero may cover more hours than it has to, and then it can go lower, and bend.
  best.lowest_covering(hours, allowed)
}

// Returns how high a straight table with this step can end, and be nowhere above the envelope.
fn highest_last_row(envelope: Envelope, first: Count, last: Count, step: Int) -> Int {
  var highest = envelope.limit(last)
  for at in first..last {
    highest = min(highest, envelope.limit(at) - step * (last - at))
  }

  highest
}

// Returns how low a straight table with this step can end, from 0 to `highest`, and leave at most
// `allowed` hours above it.
fn lowest_last_row(
  columns: Map<Count, List<Count>>,
  allowed: Size,
  last: Count,
  step: Int,
  highest: Int,
) -> Int? {
  if highest < 0 or count_above(columns, last, highest, step) > allowed { return none }

  var too_low = -1, enough = highest
  while too_low + 1 < enough {
    middle = too_low + (enough - too_low) / 2
    if count_above(columns, last, middle, step) <= allowed {
      enough = middle
    } else {
      too_low = middle
    }
  }

  enough
}

// Sorts the departures at each arrival count. There may be thousands of steps to try, which is too
// many to look at every hour for each.
fn departures_by_arrivals(hours: [Hour]) -> Map<Count, List<Count>> {
  var columns = Map<Count, List<Count>>()
  for hour in hours {
    columns.get_or_insert(hour.arrivals, []).push(hour.departures)
  }

  for _, edit column in columns { column.sort_by_int(departures => departures) }
  columns
}

fn count_above(columns: Map<Count, List<Count>>, last: Count, last_row: Int, step: Int) -> Int {
  var above = 0
  for arrivals, column in columns {
    row = last_row + step * max(last - arrivals, 0)
    above += column.size - column.partition_point(departures => departures <= row)
  }

  above
}
