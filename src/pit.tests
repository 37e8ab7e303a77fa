// Helpers for the tests of each part, in pit/.

const rounded = Snow { grain: :rounded, hardness: :pencil }
const crust = Snow { grain: :ice, hardness: :ice }
const blank = Snow {}

fn layer(top: Length, bottom: Length, snow: Snow) -> Layer {
  Layer { span: Span { top, bottom }, snow }
}

// A crust between rounded grains and snow that's still to be described.
fn three_layers() -> Pit {
  var pit = Pit.new(100)
  _ = pit.add_layer(layer(0, 30, rounded))
  _ = pit.add_layer(layer(30, 31, crust))
  pit
}

fn sample(top: Length, bottom: Length) -> Sample {
  Sample { span: Span { top, bottom }, volume: 100, mass: 30 }
}
