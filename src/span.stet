// A run of arrival counts, such as those of the whole input, or those that aren't stray.
import ./hours { Count, Hour }

// It includes both of its ends.
pub data Span { first: Count, last: Count } where first <= last

// Runs from the fewest arrivals that any of the hours has to the most.
pub fn Span.of_hours(hours: [Hour]) -> Span {
  fewest = hours.min_by(hour => hour.arrivals) else panic("there is an hour")
  most = hours.max_by(hour => hour.arrivals) else panic("there is an hour")
  Span { first: fewest.arrivals, last: most.arrivals }
}

pub fn Span.size(self) -> Int { @last - @first + 1 }

// Returns each of its arrival counts, in rising order.
pub fn Span.counts(self) -> List<Count> { List<Count>.filled_by(@size(), at => @first + at) }

// Returns those of its arrival counts that some hour has, once each and in rising order.
pub fn Span.counts_in(self, hours: [Hour]) -> List<Count> {
  var occurs = List.filled(@size(), false)
  for hour in hours {
    if @first <= hour.arrivals <= @last { occurs[hour.arrivals - @first] = true }
  }

  @counts().filter(count => occurs[count - @first])
}
