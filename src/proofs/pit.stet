// What follows from the way that a pit's layers meet.
part of pit

// No two layers share any snow, however far apart they are in the list.
pub spec fn is_in_order(layers: [Layer]) -> Bool {
  every upper in 0..layers.size {
    every lower in upper + 1..layers.size { layers[upper].span.bottom <= layers[lower].span.top }
  }
}

pub proof fn layers_are_in_order(pit: Pit) { claim is_in_order(pit.layers) }

// Every depth above the floor is in some layer.
pub proof fn layers_leave_no_gap(pit: Pit, depth: Length) {
  require depth < pit.depth

  claim any layer in pit.layers { layer.span.top <= depth < layer.span.bottom }
}

// Layers are in order, so those that end above an edge are the first so many.
proof fn counted_layers_come_first(layers: [Layer], span: Span) {
  require is_in_order(layers)

  claim every i, one in layers {
    (i < layers.count(layer => layer.span.bottom <= span.top)) == (one.span.bottom <= span.top)
  }

  claim every i, one in layers {
    (i < layers.count(layer => layer.span.bottom < span.bottom)) == (one.span.bottom < span.bottom)
  }

  if layers.size > 0 { counted_layers_come_first(layers[..layers.size - 1], span) }
}

// A sample that has snow from two layers is inside none, so none can have it as its own.
pub proof fn straddler_is_in_no_layer(
  pit: Pit,
  sample: Sample,
  upper: Size,
  lower: Size,
  index: Size,
) {
  require upper < lower < pit.layers.size, index < pit.layers.size
  require sample.span.top < pit.layers[upper].span.bottom
  require sample.span.bottom > pit.layers[lower].span.top

  claim sample.span.top < pit.layers[index].span.top
    or sample.span.bottom > pit.layers[index].span.bottom
}
