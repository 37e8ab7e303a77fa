// Changing the pit's depth.
part of pit

// Moves the floor. Snow that's newly dug is blank, since nobody has looked at it yet. A blank last
// layer goes if the floor rises to its top.
pub fn Pit.set_depth(edit self, depth: Thickness) {
  claim succeeds
    == ((every layer in old @layers {
      layer.span.top < depth or is_blank_between_floors(layer, depth, old @depth)
    })
      and (every reading in @readings { reading.depth <= depth })
      and (every sample in @samples { sample.span.bottom <= depth }))

  claim if succeeds { @depth == depth }
  claim keeps_tops(old self, self)
  claim every layer in @layers {
    if layer.span.bottom > old @depth { layer.snow == Snow {} }
  }

  // Nobody has weighed the new snow either, so its layer has no sample that would give it a density
  // once it's described.
  claim every layer in @layers {
    if layer.span.bottom > old @depth {
      every sample in @samples { not layer.span.contains(sample.span) }
    }
  }

  claim @layers.size <= old @layers.size + 1
  claim keeps_blank(old self, self, none)
  claim @readings == old @readings and @samples == old @samples
  claim if fails { self == old self }

  proof layers_are_in_order(self)
  last = @layers.size - 1
  lowest = @layers[last]
  drops_lowest = depth == lowest.span.top and lowest.snow.is_blank()
  if depth <= lowest.span.top and not drops_lowest { fail Conflict.erases_layer(last) }
  if @readings.any(reading => reading.depth > depth) { fail Conflict.strands_reading }
  if @samples.any(sample => sample.span.bottom > depth) { fail Conflict.strands_sample }

  has_own_sample = @samples.any(sample => lowest.span.contains(sample.span))
  is_untouched = lowest.snow.is_blank() and not has_own_sample
  if drops_lowest {
    _ = @layers.remove(last)
  } else if depth > @depth and not is_untouched {
    @layers.push(Layer { span: Span { top: @depth, bottom: depth } })
  } else {
    @layers[last].span.bottom = depth
  }

  @depth = depth
}
