// Finds the counts that are so far above the others that they may have been mistyped.
//
// The counts alone can't tell a slip from a rush, so these are only for warnings. The fit never
// sees them.
import ./hours { Count, Hour }

pub type Movement = arrivals | departures

fn Movement.count_in(self, hour: Hour) -> Count {
  match self {
    :arrivals => hour.arrivals
    :departures => hour.departures
  }
}

// A doubtful count. `position` is its hour's index among the hours.
pub data Doubt { position: Size, movement: Movement, count: Count, peak: Count }

pub fn find(hours: [Hour]) -> List<Doubt> {
  // A count is found exactly when it's more than twice its usual peak plus 10.
  claim every position, hour in hours {
    is_found(result, position, :arrivals)
      == (usual_peak(hours, :arrivals) is some(peak) and hour.arrivals > 2 * peak + 10)
  }

  claim every position, hour in hours {
    is_found(result, position, :departures)
      == (usual_peak(hours, :departures) is some(peak) and hour.departures > 2 * peak + 10)
  }

  // A count that towers over those of all the other hours is never trusted without a word.
  claim every position, hour in hours {
    if hours.size > 1 and every at, other in hours {
      at == position or hour.departures > 2 * other.departures + 10
    } {
      is_found(result, position, :departures)
    }
  }

  // Nor is an airport's everyday traffic doubted: at most one hour in ten, rounded up, reaches it.
  claim every doubt in result {
    10 * hours.count(hour => doubt.movement.count_in(hour) >= doubt.count) < hours.size + 10
  }

  // Each is found once, in the order of the input, with an hour's arrivals before its departures.
  claim every i in 1..result.size { comes_before(result[i - 1], result[i]) }

  // Each is a real count, shown with its own usual peak.
  claim every doubt in result {
    doubt.position < hours.size
      and doubt.count == doubt.movement.count_in(hours[doubt.position])
      and usual_peak(hours, doubt.movement) == doubt.peak
  }

  arrivals_peak = usual_peak(hours, :arrivals) else return []
  departures_peak = usual_peak(hours, :departures) else return []
  var found = List<Doubt>()
  for position, hour in hours {
    if is_doubtful(hour.arrivals, arrivals_peak) {
      found.push(Doubt { position, movement: :arrivals, count: hour.arrivals, peak: arrivals_peak })
    }

    if is_doubtful(hour.departures, departures_peak) {
      found.push(Doubt {
        position,
        movement: :departures,
        count: hour.departures,
        peak: departures_peak,
      })
    }
  }

  found
}

spec fn is_found(doubts: [Doubt], position: Int, movement: Movement) -> Bool {
  any doubt in doubts { doubt.position == position and doubt.movement == movement }
}

spec fn comes_before(first: Doubt, second: Doubt) -> Bool {
  first.position < second.position
    or (first.position == second.position
      and first.movement is :arrivals
      and second.movement is :departures)
}

fn is_doubtful(count: Count, peak: Count) -> Bool { count > 2 * peak + 10 }

// Returns the highest count that's left once the highest tenth of the hours is set aside.
fn usual_peak(hours: [Hour], movement: Movement) -> Count? {
  claim (result is none) == (hours.size <= 1)

  // The hours above it all fit in a tenth, rounded up, and those that reach it don't.
  claim if result is some(peak) {
    hours.count(hour => movement.count_in(hour) > peak)
      <= (hours.size + 9) / 10
      < hours.count(hour => movement.count_in(hour) >= peak)
  }

  var counts = hours.map(hour => movement.count_in(hour))
  counts.sort_by_int(count => count)
  left = counts.size - counts.size.ceil_div(10)
  if left == 0 { return none }
  proof rank_in_sorted(counts, left - 1)
  counts[left - 1]
}

// In a sorted list, only the items after `at` can be above it, and all from there on reach it.
proof fn rank_in_sorted(counts: [Count], at: Int) {
  require counts.sorted((a, b) => a < b), 0 <= at < counts.size
  claim counts.count(count => count > counts[at]) < counts.size - at
  claim counts.count(count => count >= counts[at]) >= counts.size - at
}
