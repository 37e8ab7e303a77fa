test "readings are kept in order, with one for each depth" {
  var pit = Pit.new(100)
  expect pit.add_reading(Reading { depth: 100, celsius: -2 }) == 0
  expect pit.add_reading(Reading { depth: 0, celsius: -20 }) == 0
  expect pit.add_reading(Reading { depth: 50, celsius: -9 }) == 1
  expect pit.add_reading(Reading { depth: 50, celsius: -8 }) fails :second_reading
  expect pit.add_reading(Reading { depth: 100.1, celsius: -1 }) fails :below_floor
  expect pit.set_depth(99.9) fails :strands_reading
  pit.remove_reading(2)
  pit.set_depth(50)
  expect pit.readings.map(reading => reading.celsius) == [-20, -9]
}
