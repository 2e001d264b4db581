// Hours for the tests of several modules.
import random
import ./hours { Count, Hour, Point }
import ./span { Span }

pub fn hours_of(counts: [(Count, Count)]) -> List<Hour> {
  counts.map(((arrivals, departures)) => Hour { line: 0, name: "", arrivals, departures })
}

pub fn points_of(counts: [(Count, Count)]) -> List<Point> {
  counts.map(((arrivals, departures)) => Point { arrivals, departures })
}

pub fn span_of(first: Count, last: Count) -> Span { Span { first, last } }

// Few enough values that hours often tie or repeat.
pub type Few = Int where 0 <= it <= 30

// A base for `drawn_counts`. A small one gives many ties, and a large one few.
pub type Base = Int where 2 <= it <= 82

// Two digits of a drawn number make an hour.
pub fn drawn_counts(numbers: [u16], base: Int) -> List<(Count, Count)> {
  numbers.map(number => (Count(number % base), Count(number / base % base)))
}

pub type Airport =
  | flat
  | slight
  | gentle
  | half
  | straight
  | steep
  | curved
  | steep_then_level
  | level_then_steep

// Returns the most departures that its runways really handle with this many arrivals.
pub fn Airport.capacity(self, arrivals: F64) -> F64 {
  match self {
    :flat => 40.0
    :slight => 50.0 - 0.1 * arrivals
    :gentle => 50.0 - 0.4 * arrivals
    :half => 50.0 - 0.5 * arrivals
    :straight => 60.0 - arrivals
    :steep => 90.0 - 1.5 * arrivals
    :curved => 15.0 + 50.0 * (-arrivals / 15.0).exp()
    :steep_then_level => max(70.0 - 2.0 * arrivals, 30.0)
    :level_then_steep => min(50.0, 110.0 - 2.0 * arrivals)
  }
}

// A year at an airport that takes up to 50 arrivals. A third of its hours are quiet nights, and the
// others use from 60% to all of the departures that `capacity` gives for their arrivals.
pub fn Airport.year(self) -> List<Hour> {
  var rng = random.new(1), counts = List<(Count, Count)>()
  for hour in 0..8760 {
    if hour % 24 < 8 {
      counts.push((rng.below(5), rng.below(5)))
    } else {
      arrivals = rng.between(0, 50)
      departures = @capacity(F64(arrivals)) * (0.6 + 0.4 * rng.float())
      counts.push((arrivals, departures.round().to_int() else panic("it's a small number")))
    }
  }

  hours_of(counts)
}
