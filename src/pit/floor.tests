test "digging deeper adds blank snow, and the floor can't rise past a layer" {
  var pit = Pit.new(50)
  pit.set_depth(60)
  _ = pit.add_layer(layer(0, 60, rounded))
  pit.set_depth(80)
  expect pit.layers == [layer(0, 60, rounded), layer(60, 80, blank)]
  expect pit.set_depth(59.9) fails :erases_layer(1)
  pit.set_depth(60.1)
  expect pit.layers[1] == layer(60, 60.1, blank)
}

test "the floor can rise to the top of a blank last layer, but not past a record in it" {
  var pit = three_layers()
  _ = pit.add_sample(sample(28, 31.1))
  expect pit.set_depth(31) fails :strands_sample
  _ = pit.change_sample(0, sample(28, 31))
  _ = pit.add_reading(Reading { depth: 31, celsius: -2 })
  pit.set_depth(31)
  expect pit.layers == [layer(0, 30, rounded), layer(30, 31, crust)]
  expect pit.set_depth(30) fails :erases_layer(1)
}
