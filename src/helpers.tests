// Hours for the tests of several modules.
import random
import ./hours { Count, Hour }

pub fn hours_of(counts: [(Count, Count)]) -> List<Hour> {
  counts.map(((arrivals, departures)) => Hour { line: 0, name: "", arrivals, departures })
}

// A year at an airport that takes up to 50 arrivals. A third of its hours are quiet nights, and the
// others use from 60% to all of the departures that `capacity` gives for their arrivals.
pub fn year_at(capacity: fn(F64) -> F64) -> List<Hour> {
  var rng = random.new(1), counts = List<(Count, Count)>()
  for hour in 0..8760 {
    if hour % 24 < 8 {
      counts.push((rng.below(5), rng.below(5)))
    } else {
      arrivals = rng.between(0, 50)
      departures = capacity(F64(arrivals)) * (0.6 + 0.4 * rng.float())
      counts.push((arrivals, departures.round().to_int() else panic("it's a small number")))
    }
  }

  hours_of(counts)
}
