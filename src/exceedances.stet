// Finds the hours that went above a table, whatever its shape.
import ./hours { Hour }
import ./table { Table, is_padded }

// An hour that went above the table. `position` is its index among the hours.
pub data Exceedance { position: Size, limit: Int, excess: Int }

pub fn find(hours: [Hour], table: Table) -> List<Exceedance> {
  require every hour in hours { table.has_row(hour.arrivals) }

  // An hour is reported exactly when its departures exceed the table's value for its arrivals.
  claim every position, hour in hours {
    result.any(found => found.position == position)
      == (hour.departures > table.departures[hour.arrivals - table.fewest_arrivals])
  }

  // Each is reported once, in the order of the input.
  claim every i in 1..result.size { result[i - 1].position < result[i].position }

  // Each is a real hour, shown with its row of the table and how far above that it went.
  claim every found in result {
    found.position < hours.size
      and found.limit == table.departures[hours[found.position].arrivals - table.fewest_arrivals]
      and found.limit + found.excess == hours[found.position].departures
      and found.excess > 0
  }

  var found = List<Exceedance>()
  for position, hour in hours {
    limit = table.limit(hour.arrivals)
    if hour.departures > limit {
      found.push(Exceedance { position, limit, excess: hour.departures - limit })
    }
  }

  found
}

// Starting a table at zero arrivals lists the same hours, with the same rows and excess. `find`
// itself claims that each is listed once, and in order.
pub proof fn padding_lists_the_same(hours: [Hour], plain: Table, padded: Table) {
  require every hour in hours { plain.has_row(hour.arrivals) }
  require is_padded(padded, plain)
  claim every found in find(hours, plain) { find(hours, padded).has(found) }
  claim every found in find(hours, padded) { find(hours, plain).has(found) }
}
