test "a sample may touch a boundary, but straddles it a millimetre further on" {
  pit = three_layers()
  expect pit.origin(sample(27, 30)) == :within(0) and pit.origin(sample(31, 34)) == :within(2)
  expect pit.origin(sample(27, 30.1)) == :straddles(0, 1)
  expect pit.origin(sample(30, 33)) == :straddles(1, 2)
  expect pit.origin(sample(0, 100)) == :straddles(0, 2)
}
