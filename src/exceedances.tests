import ./helpers { hours_of }

test "hours above the table are found in order, and those on it aren't" {
  hours = hours_of([(7, 8), (5, 10), (6, 7), (5, 30), (7, 8), (7, 7)])
  expect find(hours, Table(5, [10, 8, 7])) == [
    Exceedance { position: 0, limit: 7, excess: 1 },
    Exceedance { position: 3, limit: 10, excess: 20 },
    Exceedance { position: 4, limit: 7, excess: 1 },
  ]
}
