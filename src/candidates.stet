// Fits the smooth curves that an envelope might be made from.
//
// The plainest is fitted to all of the hours, over the arrival counts that aren't stray. A few odd
// hours can bend that one, or hold its whole table up. So the others ignore the freak hours, start
// at a busy stray hour, or end before a wide gap, alone and together.
import ./curve { Curve }
import ./fit
import ./freaks
import ./hours { Count, Hour }
import ./span { Span }
import ./strays

// Returns the curves that are worth trying, with the plainest first.
pub fn curves(hours: [Hour], allowed: Size, usual: Span, max_steps: Size) -> List<Curve> {
  // A few hours can't bend a curve that leaves a quarter of them above it.
  rough = fit.fit_curve(hours, hours.size / 4, usual, max_steps)
  calmed = freaks.set_aside(hours, allowed, rough)

  // If the table has to cover busy hours with stray counts, it's better bent than lifted whole.
  var starts: List<Count> = [usual.first]
  if hours.any(hour => hour.arrivals < usual.first and F64(hour.departures) > rough.heights[0]) {
    starts.push(Span.of_hours(hours).first)
  }

  var found = List<Curve>()
  for start in starts {
    for end in ends(hours, usual) {
      span = Span { first: start, last: end }
      found.push(fit.fit_curve(hours, allowed, span, max_steps))
      if calmed is some(sample) {
        found.push(fit.fit_curve(sample.hours, sample.allowed, span, max_steps))
      }
    }
  }

  found
}

// Returns where a curve might end: at the last usual count, or before a wide gap. A gentle slope
// across a gap becomes whole steps at the start of the table, which tilt the rows that have hours.
fn ends(hours: [Hour], usual: Span) -> List<Count> {
  counts = usual.counts_in(hours)
  var found: List<Count> = [usual.last]
  for at in reverse 1..counts.size {
    before = counts[at - 1]
    if counts[at] - before <= strays.widest_gap(before - usual.first) { continue }

    // Past more than a tenth of the hours, it could be the gap between the nights and the days.
    if hours.count(hour => hour.arrivals > before) > hours.size / 10 { break }
    found.push(before)
  }

  found
}
