// Straight tables, which are level or fall by the same whole step in every row.
//
// A table is straight from `first` to `last` arrivals, the counts that aren't stray. Outside those
// it's extended like any other: it carries on its step toward fewer, and stays level toward more.
import ./envelope { Envelope }
import ./hours { Count, Hour }

// Whether no straight table that leaves at most `allowed` hours above it is lower than the envelope
// in one of those rows and higher in none. A table of one row has no step.
pub spec fn is_unbeaten(
  envelope: Envelope,
  hours: [Hour],
  allowed: Int,
  first: Count,
  last: Count,
) -> Bool {
  every last_row: Int {
    every step: Int {
      if last_row >= 0 and (step == 0 or (step > 0 and first < last)) {
        hours.count(hour => hour.departures > last_row + step * max(last - hour.arrivals, 0))
            > allowed
          or not beats(envelope, first, last, last_row, step)
      }
    }
  }
}

spec fn beats(envelope: Envelope, first: Count, last: Count, last_row: Int, step: Int) -> Bool {
  envelope.has_row(first)
    and envelope.has_row(last)
    and (every at in first..=last { last_row + step * (last - at) <= envelope.limit(at) })
    and any at in first..=last { last_row + step * (last - at) < envelope.limit(at) }
}
