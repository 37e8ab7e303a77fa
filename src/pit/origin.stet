// Which layers a sample has snow from.
part of pit

// It's never stored, since boundaries can move.
pub type Origin = within(Size) | straddles(first: Size, last: Size)

pub fn Pit.origin(self, sample: Sample) -> Origin {
  require sample.span.bottom <= @depth

  claim (result is :within(_)) == any layer in @layers { layer.span.contains(sample.span) }
  claim if result is :within(index) {
    index < @layers.size and @layers[index].span.contains(sample.span)
  }

  // A mixed sample is listed under every layer that it has snow from, and no other.
  claim if result is :straddles(first, last) {
    first < last < @layers.size and every i, layer in @layers {
      (first <= i <= last)
        == (layer.span.top < sample.span.bottom and sample.span.top < layer.span.bottom)
    }
  }

  if @layer_containing(sample.span) is some(index) { return :within(index) }
  first = @layers.count(layer => layer.span.bottom <= sample.span.top)
  last = @layers.count(layer => layer.span.bottom < sample.span.bottom)
  proof counted_layers_come_first(@layers, sample.span)
  :straddles(first, last)
}
