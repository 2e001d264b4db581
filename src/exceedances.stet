// Finds the hours that went above a table, whatever its shape.
import ./hours { Count, Hour }

// An hour that went above the table. `position` is its index among the hours.
pub data Exceedance { position: Size, limit: Int, excess: Int }

// `rows` has the table's departures for each arrival count, starting at `fewest_arrivals`.
pub fn find(hours: [Hour], fewest_arrivals: Count, rows: [Int]) -> List<Exceedance> {
  require every hour in hours {
    fewest_arrivals <= hour.arrivals < fewest_arrivals + rows.size
  }

  // An hour is reported exactly when its departures exceed the table's value for its arrivals.
  claim every position, hour in hours {
    result.any(found => found.position == position)
      == (hour.departures > rows[hour.arrivals - fewest_arrivals])
  }

  // Each is reported once, in the order of the input.
  claim every i in 1..result.size { result[i - 1].position < result[i].position }

  // Each is a real hour, shown with its row of the table and how far above that it went.
  claim every found in result {
    found.position < hours.size
      and found.limit == rows[hours[found.position].arrivals - fewest_arrivals]
      and found.limit + found.excess == hours[found.position].departures
      and found.excess > 0
  }

  var found = List<Exceedance>()
  for position, hour in hours {
    limit = rows[hour.arrivals - fewest_arrivals]
    if hour.departures > limit {
      found.push(Exceedance { position, limit, excess: hour.departures - limit })
    }
  }

  found
}

// Whether `padded` is `rows`, after a row for each arrival count below `fewest_arrivals`.
pub spec fn is_padded(padded: [Int], fewest_arrivals: Int, rows: [Int]) -> Bool {
  fewest_arrivals >= 0
    and padded.size == fewest_arrivals + rows.size
    and every at, row in rows { padded[fewest_arrivals + at] == row }
}

// Starting a table at zero arrivals lists the same hours, with the same rows and excess. `find`
// itself claims that each is listed once, and in order.
pub proof fn padding_lists_the_same(
  hours: [Hour],
  fewest_arrivals: Count,
  rows: [Int],
  padded: [Int],
) {
  require every hour in hours {
    fewest_arrivals <= hour.arrivals < fewest_arrivals + rows.size
  }

  require every row in rows { row >= 0 }
  require is_padded(padded, fewest_arrivals, rows), padded.size <= Size.max_items()
  claim every found in find(hours, fewest_arrivals, rows) { find(hours, 0, padded).has(found) }
  claim every found in find(hours, 0, padded) { find(hours, fewest_arrivals, rows).has(found) }
}
