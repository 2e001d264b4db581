// Finds the hours that stand far above the others, such as those with a mistyped count.
//
// Bending one end of a curve raises its mean very little, so the fit may well cover such an hour
// when it could have left it above the table.
import ./curve { Curve }
import ./hours { Hour }

// Hours to fit a curve to, and how many of them it may leave above it.
pub data Sample { hours: List<Hour>, allowed: Size }

// Returns the hours with each freak made quiet and taken from those `allowed`, or none if there are
// no freaks. They aren't removed, since a curve still has to reach their arrival counts.
//
// Hours are measured from the `rough` curve. Some hours have to be covered, and a freak is higher
// than any of those, by one plus an eighth of the curve.
pub fn set_aside(hours: [Hour], allowed: Size, rough: Curve) -> Sample? {
  require allowed < hours.size

  heights = hours.map(hour => rough.height_near(hour.arrivals))
  excesses = List.filled_by(hours.size, at => F64(hours[at].departures) - heights[at])

  // Even under a low cover, no more than a tenth of the hours can be called freaks.
  highest_usual = excesses.sorted_by(excess => -excess)[min(allowed, hours.size / 10)]
  var freaks = List<Int>()
  for at, excess in excesses {
    if excess > highest_usual + heights[at] / 8.0 + 1.0 { freaks.push(at) }
  }

  if freaks.is_empty() { return none }
  var calmed = copy hours
  for at in freaks { calmed[at].departures = 0 }
  Sample { hours: calmed, allowed: allowed - freaks.size }
}
