test "samples are kept in order, and inside the pit" {
  var pit = three_layers()
  expect pit.add_sample(sample(97, 100)) == 0 and pit.add_sample(sample(5, 8)) == 0
  expect pit.add_sample(sample(5, 8)) == 1
  expect pit.add_sample(sample(97, 100.1)) fails :below_floor
  expect pit.set_depth(99.9) fails :strands_sample
}

test "a sample that's moved leaves the others as they were" {
  var pit = three_layers()
  for top in [Length(10), 20, 40] { _ = pit.add_sample(sample(top, top + 3)) }
  expect pit.change_sample(0, sample(25, 28)) == 1
  expect pit.samples == [sample(20, 23), sample(25, 28), sample(40, 43)]
  expect pit.change_sample(0, sample(98, 100.1)) fails :below_floor
}
