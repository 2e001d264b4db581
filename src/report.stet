// Lays out the table, the hours that went above it, and a summary.
import unicode
import ./capacity { Capacity }
import ./envelope { Envelope, Exceedance }
import ./hours { Hour }

// `hours` are the ones that `capacity` was estimated from.
pub fn render(hours: [Hour], capacity: Capacity) -> Text {
  // What's laid out is that table, and all of the hours that were found above it.
  claim envelope_table called and exceedance_table called
  claim before envelope_table(shown) { shown == capacity.envelope }
  claim before exceedance_table(listed, exceeding) {
    last Envelope.exceedances(table, checked) returned found
      and table == capacity.envelope
      and checked == hours
      and listed == hours
      and exceeding == found
  }

  above = capacity.envelope.exceedances(hours)
  sections = [
    "Capacity envelope\n{envelope_table(capacity.envelope)}",
    "Hours above the envelope\n{exceedance_table(hours, above)}",
    summary(hours.size, above.size, capacity.largest_gap()),
  ]

  sections.join("\n")
}

fn envelope_table(envelope: Envelope) -> Text {
  var rows: List<List<Text>> = [["arrivals", "departures"]]
  for at, departures in envelope.departures {
    rows.push(["{envelope.fewest_arrivals + at}", "{departures}"])
  }

  unicode.format_table(rows, [:right, :right])
}

fn exceedance_table(hours: [Hour], above: [Exceedance]) -> Text {
  if above.is_empty() { return "none\n" }

  var rows: List<List<Text>> = [["line", "arrivals", "departures", "envelope", "excess", "hour"]]
  for found in above {
    hour = hours[found.position]
    numbers: List<Int> = [hour.line, hour.arrivals, hour.departures, found.limit, found.excess]
    rows.push(numbers.map(number => "{number}") + [hour.name])
  }

  unicode.format_table(rows, [:right, :right, :right, :right, :right, :left])
}

fn summary(total: Int, above: Int, largest_gap: F64) -> Text {
  "{above.with_commas()} of {total.with_noun("hour", "hours")} went above the envelope.\n"
    + "The table differs from the smooth curve by up to {largest_gap.to_fixed(1)} departures.\n"
}
