// Writes out the reports that the command's tests expect. It shares no code with the program.

// An hour above the table: its line, arrivals, departures, row, excess and name.
pub type Listed = (Int, Int, Int, Int, Int, Text)

// A corner: its line, arrivals, departures and name.
pub type Corner = (Int, Int, Int, Text)

// The table has these `rows`, from `fewest` arrivals on, and the input has `total` hours.
pub fn envelope_report(
  fewest: Int,
  rows: [Int],
  total: Int,
  gap: Str,
  above: [Listed] = [],
) -> Text {
  table_text("envelope", fewest, rows)
    + above_text("envelope", above, total)
    + "The table differs from the smooth curve by up to {gap} departures.\n"
}

// `limits` are the most arrivals, departures and both together.
pub fn frontier_report(
  fewest: Int,
  rows: [Int],
  corners: [Corner],
  total: Int,
  limits: (Int, Int, Int),
  above: [Listed] = [],
) -> Text {
  var text = table_text("frontier", fewest, rows) + "\nCorners\nline  arrivals  departures  hour\n"
  for (line, arrivals, departures, name) in corners {
    text.add(row_text([(line, 4), (arrivals, 10), (departures, 12)], name))
  }

  text
    + above_text("frontier", above, total)
    + "Most in an hour: arrivals {limits.0}, departures {limits.1}, together {limits.2}.\n"
}

// The first section of either report.
pub fn table_text(kind: Str, fewest: Int, rows: [Int]) -> Text {
  var text = "Capacity {kind}\narrivals  departures\n"
  for at, row in rows { text.add(row_text([(fewest + at, 8), (row, 12)], "")) }
  text
}

// The list of hours above the table, and the line that counts them.
fn above_text(kind: Str, above: [Listed], total: Int) -> Text {
  var text = "\nHours above the {kind}\n"
  text.add(
    if above.is_empty() { "none\n" } else { "line  arrivals  departures  {kind}  excess  hour\n" }
  )
  for (line, arrivals, departures, row, excess, name) in above {
    text.add(row_text([(line, 4), (arrivals, 10), (departures, 12), (row, 10), (excess, 8)], name))
  }

  text + "\n" + count_text(kind, above.size, total)
}

pub fn count_text(kind: Str, above: Int, total: Int) -> Text {
  hours = if total == 1 { "1 hour" } else { "{total.with_commas()} hours" }
  "{above.with_commas()} of {hours} went above the {kind}.\n"
}

// Each number comes with the width of its column.
fn row_text(numbers: [(Int, Int)], name: Str) -> Text {
  cells = numbers.map(((number, width)) => "{number}".pad_start(width)).join("")
  if name.is_empty() { "{cells}\n" } else { "{cells}  {name}\n" }
}
