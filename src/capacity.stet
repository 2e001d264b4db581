// Goes from the hours to their table: fits the curve, makes it whole, and sets its level.
import ./envelope { Envelope }
import ./fit
import ./hours { Count, Hour }

// The percentage of hours that have to be on or below the table.
pub type Cover = Decimal(2) where 0 < it <= 100, "must be above 0 and at most 100"

// `curve` has the smooth curve's height for each of the envelope's rows.
pub data Capacity { envelope: Envelope, curve: List<F64> }

pub fn estimate(hours: [Hour], cover: Cover) -> Capacity {
  require hours.size > 0
  claim if succeeds {
    every hour in hours { result.envelope.has_row(hour.arrivals) }
  }

  // The table covers that share of the hours, and wouldn't if it were one departure lower.
  claim if succeeds {
    is_enough(
      hours.size - hours.count(hour => hour.departures > result.envelope.limit(hour.arrivals)),
      hours.size,
      cover,
    )
  }

  claim if succeeds {
    not is_enough(
      hours.size - hours.count(hour => hour.departures >= result.envelope.limit(hour.arrivals)),
      hours.size,
      cover,
    )
  }

  allowed = allowed_above(hours.size, cover)
  (fewest, most) = arrival_range(hours)
  curve = fit.fit_curve(hours, allowed, fewest, most)
  envelope = Envelope.under(fewest, curve.map(whole)).lowest_covering(hours, allowed)
  Capacity { envelope, curve }
}

spec fn is_enough(covered: Int, total: Int, cover: Cover) -> Bool {
  covered * 10_000 >= total * cover.units
}

fn allowed_above(total: Size, cover: Cover) -> Size { total * (10_000 - cover.units) / 10_000 }

fn arrival_range(hours: [Hour]) -> (Count, Count) {
  fewest = hours.min_by(hour => hour.arrivals) else panic("there is an hour")
  most = hours.max_by(hour => hour.arrivals) else panic("there is an hour")
  (fewest.arrivals, most.arrivals)
}

fn whole(height: F64) -> Size {
  height.round().to_int() else panic("a curve that has converged is finite")
}

// Returns the most that any row differs from the smooth curve.
pub fn Capacity.largest_gap(self) -> F64 {
  var largest = 0.0
  for at, row in @envelope.departures { largest = max(largest, (F64(row) - @curve[at]).abs()) }
  largest
}
