import ./measure { Length }

const rounded = Snow { grain: :rounded }

fn sample(top: Length, bottom: Length, mass: Mass, volume: Volume = 100) -> Sample {
  Sample { span: Span { top, bottom }, volume, mass }
}

test "density is mass over volume" {
  expect sample(0, 3, 31.25).density() == 312.5
  expect sample(0, 3, 20, volume: 30).density() == 666.7
  expect sample(0, 3, 1_000_000, volume: max_volume).density() == 1000
}

test "a layer's density is the mean of the samples inside it" {
  samples = [sample(10, 13, 20), sample(15, 20, 75, volume: 250), sample(18, 20.1, 90)]
  expect of_layer(samples, Span { top: 10, bottom: 20 }, rounded) == 250
  expect of_layer(samples, Span { top: 20, bottom: 30 }, rounded) is none
}

test "a layer that's thinner than the cutter gets no density from it" {
  expect of_layer([sample(10, 13, 50)], Span { top: 11, bottom: 12 }, rounded) is none
}
