// Lays out the table, the hours that went above it, and a summary.
import unicode
import ./curve { Curve }
import ./envelope { Envelope }
import ./exceedances { Exceedance }
import ./frontier { Frontier }
import ./hours { Hour }
import ./table { Table }

// `hours` are the ones that the envelope and its curve were fitted to.
pub fn render(hours: [Hour], envelope: Envelope, curve: Curve) -> Text {
  // What's laid out is that table, and all of the hours that were found above it.
  claim row_table called and exceedance_table called
  claim before row_table(shown) { shown == envelope.table }
  claim before exceedance_table(listed, exceeding, _) {
    last exceedances.find(checked, against) returned found
      and against == envelope.table
      and checked == hours
      and listed == hours
      and exceeding == found
  }

  above = exceedances.find(hours, envelope.table)
  gap = curve.largest_gap(envelope.table).to_fixed(1)
  sections = [
    "Capacity envelope\n{row_table(envelope.table)}",
    "Hours above the envelope\n{exceedance_table(hours, above, "envelope")}",
    count_line(hours.size, above.size, "envelope")
      + "The table differs from the smooth curve by up to {gap} departures.\n",
  ]

  sections.join("\n")
}

// `hours` are the ones that `frontier` was found from.
pub fn render_frontier(hours: [Hour], frontier: Frontier) -> Text {
  // What's laid out is that table, its corners, and all of the hours that were found above it.
  claim row_table called and corner_table called and exceedance_table called
  claim before row_table(shown) { shown == frontier.table }
  claim before corner_table(listed, shown) { listed == hours and shown == frontier.corners }
  claim before exceedance_table(listed, exceeding, _) {
    last exceedances.find(checked, against) returned found
      and against == frontier.table
      and checked == hours
      and listed == hours
      and exceeding == found
  }

  above = exceedances.find(hours, frontier.table)
  limits = frontier.limits
  sections = [
    "Capacity frontier\n{row_table(frontier.table)}",
    "Corners\n{corner_table(hours, frontier.corners)}",
    "Hours above the frontier\n{exceedance_table(hours, above, "frontier")}",
    count_line(hours.size, above.size, "frontier")
      + "Most in an hour: arrivals {limits.arrivals}, departures {limits.departures}, "
      + "together {limits.together}.\n",
  ]

  sections.join("\n")
}

fn row_table(table: Table) -> Text {
  var rows: List<List<Text>> = [["arrivals", "departures"]]
  for at, limit in table.departures { rows.push(["{table.fewest_arrivals + at}", "{limit}"]) }
  unicode.format_table(rows, [:right, :right])
}

fn corner_table(hours: [Hour], corners: [Size]) -> Text {
  var rows: List<List<Text>> = [["line", "arrivals", "departures", "hour"]]
  for position in corners {
    hour = hours[position]
    rows.push(["{hour.line}", "{hour.arrivals}", "{hour.departures}", hour.name])
  }

  unicode.format_table(rows, [:right, :right, :right, :left])
}

fn exceedance_table(hours: [Hour], above: [Exceedance], table_name: Str) -> Text {
  if above.is_empty() { return "none\n" }

  var rows: List<List<Text>> = [["line", "arrivals", "departures", table_name, "excess", "hour"]]
  for found in above {
    hour = hours[found.position]
    numbers: List<Int> = [hour.line, hour.arrivals, hour.departures, found.limit, found.excess]
    rows.push(numbers.map(number => "{number}") + [hour.name])
  }

  unicode.format_table(rows, [:right, :right, :right, :right, :right, :left])
}

fn count_line(total: Int, above: Int, table_name: Str) -> Text {
  "{above.with_commas()} of {total.with_noun("hour", "hours")} went above the {table_name}.\n"
}
