// Goes from the hours to their frontier, a table that follows what was really flown.
import ./corners
import ./cover { Cover, allowed_above, is_enough }
import ./hours { Count, Hour, Point }
import ./leads
import ./span { Span }
import ./table { Table, is_padded }

// The three limits that an airport declares, each the greatest among the kept hours.
pub data Limits { arrivals: Count, departures: Count, together: Int }

// `corners` has each corner's index among the hours, by rising arrivals.
pub type Frontier {
  pub readonly table: Table,
  pub readonly corners: List<Size>,
  pub readonly limits: Limits,
}

pub fn find(hours: [Hour], cover: Cover) -> Frontier {
  require hours.size > 0

  // The rows run from the fewest arrivals in the input to the most.
  claim every hour in hours {
    0 <= hour.arrivals - result.table.fewest_arrivals < result.table.departures.size
  }

  claim (any hour in hours { hour.arrivals == result.table.fewest_arrivals })
    and any hour in hours { hour.arrivals == result.table.most_arrivals() }

  // Each corner is a real hour, and the first in the input that has its counts.
  claim every position in result.corners {
    position < hours.size and every earlier in hours[..position] {
      earlier.arrivals != hours[position].arrivals
        or earlier.departures != hours[position].departures
    }
  }

  spec kept_hours = leads.kept(hours.map(hour => hour.point()), allowed_above(hours.size, cover))

  // The corners are those of the kept hours, and each row follows the line through them.
  claim corners.is_taut(line_of(hours, result.corners), kept_hours)
  claim every at, row in result.table.departures {
    corners.is_row(line_of(hours, result.corners), result.table.fewest_arrivals + at, row)
  }

  claim are_limits(result.limits, kept_hours)

  // No kept hour is above it, so it meets the cover.
  claim every point in kept_hours { not result.is_exceeded(point.arrivals, point.departures) }

  claim is_enough(
    hours.size - hours.count(hour => result.is_exceeded(hour.arrivals, hour.departures)),
    hours.size,
    cover,
  )

  // A planner is never promised more departures than were ever flown.
  claim every row in result.table.departures {
    any hour in hours { hour.departures >= row }
  }

  points = hours.map(hour => hour.point())
  allowed = allowed_above(hours.size, cover)
  kept = leads.kept(points, allowed)
  line = corners.find(kept)
  all = Span.of_hours(hours)
  departures = rows_under(line, all)
  positions: List<Size> =
    line.map(corner => points.find(corner) else panic("a corner is a real hour"))
  prove line_of(hours, positions) == line
  frontier = Frontier {
    table: Table(all.first, departures),
    corners: positions,
    limits: limits_of(kept),
  }

  prove every point in kept { not frontier.is_exceeded(point.arrivals, point.departures) } by {
    corners.row_covers(line, kept, point, frontier.table.departures[point.arrivals - all.first])
  }

  proof leads.few_are_left_out(
    points,
    allowed,
    point => frontier.is_exceeded(point.arrivals, point.departures),
  )
  frontier
}

// Adds a row for each arrival count below the first. Each repeats the first row.
pub fn Frontier.from_zero(self) -> Frontier {
  // It ends where it did, and only the added rows are new.
  claim is_padded(result.table, @table)
  claim result.corners == @corners and result.limits == @limits
  claim every arrivals in 0..@table.fewest_arrivals {
    result.table.departures[arrivals] == @table.departures[0]
  }

  added = List.filled(@table.fewest_arrivals, @table.departures[0])
  Frontier { ..self, table: Table(0, added + @table.departures) }
}

spec fn line_of(hours: [Hour], positions: [Size]) -> [Point] {
  require every position in positions { position < hours.size }
  claim result.size == positions.size

  positions.map(at => Point { arrivals: hours[at].arrivals, departures: hours[at].departures })
}

// Whether these counts are above the table, or have no row in it.
spec fn Frontier.is_exceeded(self, arrivals: Int, departures: Int) -> Bool {
  at = arrivals - @table.fewest_arrivals
  not (0 <= at < @table.departures.size and departures <= @table.departures[at])
}

fn rows_under(line: [Point], span: Span) -> List<Int> {
  proved require line.size > 0 and corners.falls(line)
  claim result.size == span.size()
  claim every at, row in result { corners.is_row(line, span.first + at, row) }
  claim every row in result { 0 <= row <= line[0].departures }
  claim every i in 1..result.size { result[i] <= result[i - 1] }

  rows = List.filled_by(span.size(), at => corners.height(line, span.first + at))
  prove every at, row in rows { 0 <= row <= line[0].departures } by {
    corners.row_in_range(line, span.first + at, row)
  }

  prove every i in 1..rows.size { rows[i] <= rows[i - 1] } by {
    corners.rows_fall(line, span.first + i - 1, rows[i - 1], rows[i])
  }

  rows
}

fn limits_of(kept: [Point]) -> Limits {
  claim if kept.size > 0 { are_limits(result, kept) }

  var limits = Limits { arrivals: 0, departures: 0, together: 0 }
  for point in kept {
    limits.arrivals = max(limits.arrivals, point.arrivals)
    limits.departures = max(limits.departures, point.departures)
    limits.together = max(limits.together, point.together())
  }

  limits
}

// Whether no hour goes beyond any of the limits, and some hour reaches each.
spec fn are_limits(limits: Limits, points: [Point]) -> Bool {
  (every point in points {
    point.arrivals <= limits.arrivals
      and point.departures <= limits.departures
      and point.arrivals + point.departures <= limits.together
  })
    and (any point in points { point.arrivals == limits.arrivals })
    and (any point in points { point.departures == limits.departures })
    and any point in points { point.arrivals + point.departures == limits.together }
}
