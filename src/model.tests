// A slow model of the frontier, written from the rules in NOTES.md. It shares no code with the
// program.
import ./hours { Count }

pub fn lead(counts: [(Count, Count)], allowed: Int, hour: (Count, Count)) -> Int {
  var taken = 0
  while counts.count(other => other.0 >= hour.0 - taken and other.1 >= hour.1 - taken) <= allowed {
    taken += 1
  }

  taken
}

// Sets the first hours in rank aside one at a time, and leaves the rest in the order of the input.
pub fn kept(counts: [(Count, Count)], allowed: Int) -> List<(Count, Count)> {
  var left = counts.map(hour => (lead(counts, allowed, hour), hour))
  for _ in 0..allowed {
    first = left.find_max_by(((its_lead, hour)) => (its_lead, hour.0 + hour.1, hour.1))
    _ = left.remove(first else panic("there is an hour"))
  }

  left.map(ranked => ranked.1)
}
