// Goes from the hours to their frontier, a table that follows what was really flown.
import ./capacity { Cover }
import ./corners
import ./hours { Count, Hour, Point }
import ./leads

// The three limits that an airport declares, each the greatest among the kept hours.
pub data Limits { arrivals: Count, departures: Count, together: Int }

// `departures` has a row for each arrival count, starting at `fewest_arrivals`. `corners` has each
// corner's index among the hours, by rising arrivals.
pub type Frontier {
  pub readonly fewest_arrivals: Count,
  pub readonly departures: List<Int>,
  pub readonly corners: List<Size>,
  pub readonly limits: Limits,
}

pub fn find(hours: [Hour], cover: Cover) -> Frontier {
  require hours.size > 0

  points = hours.map(hour => hour.point())
  kept = leads.kept(points, capacity.allowed_above(hours.size, cover))
  line = corners.find(kept)
  (fewest, most) = capacity.arrival_range(hours)
  Frontier {
    fewest_arrivals: fewest,
    departures: List.filled_by(most - fewest + 1, at => corners.height(line, fewest + at)),
    corners: line.map(corner => points.find(corner) else panic("a corner is a real hour")),
    limits: limits_of(kept),
  }
}

fn limits_of(kept: [Point]) -> Limits {
  var limits = Limits { arrivals: 0, departures: 0, together: 0 }
  for point in kept {
    limits.arrivals = max(limits.arrivals, point.arrivals)
    limits.departures = max(limits.departures, point.departures)
    limits.together = max(limits.together, point.together())
  }

  limits
}
