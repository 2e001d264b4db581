test "columns are found by name, and the others name the hour" {
  expect parse("Date, Departures ,time,ARRIVALS\r\n1 May,30, 08:00, 12\r\n\r\n1 May,0,,9999") == [
    Hour { line: 2, name: "1 May 08:00", arrivals: 12, departures: 30 },
    Hour { line: 4, name: "1 May", arrivals: 9999, departures: 0 },
  ]
}

test "a spreadsheet's byte-order mark and quotes are read" {
  expect parse("\u{feff}arrivals,departures,hour\n\"1\",2,\"May 1, 8am\"\n")
    == [Hour { line: 2, name: "May 1, 8am", arrivals: 1, departures: 2 }]
}

test "every row is an hour, even if it repeats" (counts: List<(Count, Count)>) {
  rows = counts + counts + [(0, 0)]
  hours = parse("arrivals,departures\n" + rows.map(row => "{row.0},{row.1}\n").join(""))
  expect hours.map(hour => (hour.arrivals, hour.departures)) == rows
}

test "a count that isn't a whole number in range is refused" {
  cell = each("", "-1", "1.5", "1e2", "n/a", "10000", "99999999999999999999999")
  expect parse("arrivals,departures\n1,2\n{cell},2\n") fails :bad_count(3, "arrivals")
  expect parse("arrivals,departures\n1,{cell}\n1,2\n") fails :bad_count(2, "departures")
}

test "input that isn't a table of hours is refused" {
  expect parse([0xff]) fails :not_utf8
  expect parse("") fails :missing_column("arrivals")
  expect parse("hour,arrivals\n1,2\n") fails :missing_column("departures")
  expect parse("arrivals,departures\n") fails :no_hours
  expect parse("arrivals,departures\n1\n") fails :not_csv(_)
  expect parse("arrivals,departures,Arrivals\n1,2,3\n") fails :not_csv(_)
}
