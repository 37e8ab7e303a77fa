fn reading(depth: Length, celsius: SnowTemperature) -> Reading { Reading { depth, celsius } }

test "a degree in ten centimetres is steep, whichever way it goes" {
  expect Gradient.between(reading(0, -20), reading(10, each(-19, -21))).is_steep()
  expect Gradient.between(reading(0, -20), reading(5, -17.5)).size == 50
}

test "a gradient that's just short of steep doesn't read as steep" {
  gradient = Gradient.between(reading(0, -20), reading(100.1, -10))
  expect gradient.size == 9.9 and not gradient.is_steep()
}

test "it takes two readings to make a gradient" {
  expect gradients([]).is_empty() and gradients([reading(0, -5)]).is_empty()
}

test "a temperature is interpolated between readings, and never beyond them" {
  readings = [reading(10, -20), reading(20, -10), reading(60, -6)]
  expect at_middle(readings, Span { top: 10, bottom: 15 }) == -17.5
  expect at_middle(readings, Span { top: 10, bottom: 10.3 }) == -19.9
  expect at_middle(readings, Span { top: 0, bottom: 100 }) == -7
  expect at_middle(readings, Span { top: 0, bottom: 20 }) == -20
  expect at_middle(readings, Span { top: 0, bottom: 19.9 }) is none
  expect at_middle(readings, Span { top: 60, bottom: 60.1 }) is none
}

test "snow is only called not steep between the readings, and touching steep snow doesn't count" {
  readings = [reading(10, -20), reading(20, -10), reading(60, -9)]
  expect is_steep_in(readings, Span { top: 0, bottom: 10 }) is none
  expect is_steep_in(readings, Span { top: 0, bottom: 10.1 }) == true
  expect is_steep_in(readings, Span { top: 19.9, bottom: 100 }) == true
  expect is_steep_in(readings, Span { top: 20, bottom: 60 }) == false
  expect is_steep_in(readings, Span { top: 20, bottom: 60.1 }) is none
  expect is_steep_in(readings[..each(0, 1)], Span { top: 10, bottom: 20 }) is none
}
