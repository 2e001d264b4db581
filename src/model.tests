// Slow models of the frontier and of the warnings, written from the rules in NOTES.md. They share
// no code with the program.
import ./hours { Count }

pub fn lead(counts: [(Count, Count)], allowed: Int, hour: (Count, Count)) -> Int {
  var taken = 0
  while counts.count(other => other.0 >= hour.0 - taken and other.1 >= hour.1 - taken) <= allowed {
    taken += 1
  }

  taken
}

// Sets the first hours in rank aside one at a time, and leaves the rest in the order of the input.
pub fn kept(counts: [(Count, Count)], allowed: Int) -> List<(Count, Count)> {
  var left = counts.map(hour => (lead(counts, allowed, hour), hour))
  for _ in 0..allowed {
    first = left.find_max_by(((its_lead, hour)) => (its_lead, hour.0 + hour.1, hour.1))
    _ = left.remove(first else panic("there is an hour"))
  }

  left.map(ranked => ranked.1)
}

// The hours from the first corner's arrivals on are corners, unless another hour has more
// departures with the same arrivals, or a line between two others passes through or over them.
pub fn corners(hours: [(Count, Count)]) -> List<(Count, Count)> {
  first = hours.max_by(hour => (hour.1, hour.0)) else panic("there is an hour")
  distinct = Set.of(hours).keys().filter(hour => hour.0 >= first.0).sorted()
  distinct.filter(hour => {
    is_topped = distinct.any(other => other.0 == hour.0 and other.1 > hour.1)
    not is_topped and not distinct.any(left => distinct.any(right => {
      left.0 < hour.0 < right.0 and is_under(left, right, hour.0, hour.1)
    }))
  })
}

// Whether these counts are on or under the line from `left` to `right`.
fn is_under(left: (Count, Count), right: (Count, Count), arrivals: Int, departures: Int) -> Bool {
  (departures - right.1) * (right.0 - left.0) <= (left.1 - right.1) * (right.0 - arrivals)
}

// Counts up from zero for as long as the row stays under every stretch of the line.
pub fn row(bends: [(Count, Count)], arrivals: Int) -> Int {
  if arrivals > bends[bends.size - 1].0 { return 0 }
  for departures in 0..bends[0].1 {
    for at in 1..bends.size {
      if not is_under(bends[at - 1], bends[at], arrivals, departures + 1) { return departures }
    }
  }

  bends[0].1
}

// Finds the usual peak by setting the highest hours aside one at a time.
fn usual_peak(counts: [Count]) -> Count? {
  var left = copy counts
  while (counts.size - left.size) * 10 < counts.size {
    _ = left.remove(left.find_max_by(count => count) else panic("there is a count"))
  }

  left.max()
}

// What's written on standard error, if the first hour is on line 2.
pub fn warnings(counts: [(Count, Count)]) -> Text {
  arrivals_peak = usual_peak(counts.map(hour => hour.0)) else return ""
  departures_peak = usual_peak(counts.map(hour => hour.1)) else return ""
  var lines = ""
  for index, (arrivals, departures) in counts {
    for (count, kind, peak) in [
      (arrivals, "arrivals", arrivals_peak),
      (departures, "departures", departures_peak),
    ] {
      if count - peak - peak <= 10 { continue }
      lines.add("runway: warning: line {index + 2}: ")
      lines.add("{count} {kind} is far above the usual peak of {peak}\n")
    }
  }

  lines
}
