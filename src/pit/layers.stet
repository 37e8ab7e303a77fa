// Adding, editing and deleting layers.
part of pit

// Cuts a new layer out of the one that it lies in, and returns its index. What's left of that one,
// above and below, keeps its description.
pub fn Pit.add_layer(edit self, layer: Layer) -> Size {
  claim succeeds == any host in old @layers {
    host.span.top <= layer.span.top
      and layer.span.bottom <= host.span.bottom
      and (host.span != layer.span or host.snow == Snow {})
  }

  claim if succeeds { result < @layers.size and @layers[result] == layer }
  claim if succeeds { @layers.size >= old @layers.size }
  claim every i, host in old @layers {
    if succeeds and host.span.contains(layer.span) {
      @layers == (old @layers)[..i] + pieces(host, layer) + (old @layers)[i + 1..]
    }
  }

  // Every other layer is still there, at its old index or moved down past the new ones.
  claim every i, other in old @layers {
    other.span.contains(layer.span)
      or @layers[i] == other
      or @layers[i + @layers.size - old @layers.size] == other
  }

  claim keeps_blank(old self, self, layer)
  claim @depth == old @depth and @readings == old @readings and @samples == old @samples
  claim if fails { self == old self }

  proof layers_are_in_order(self)
  if layer.span.bottom > @depth { fail Conflict.below_floor }
  var index = @layer_containing(layer.span) else fail Conflict.crosses_boundary
  host = @layers[index]
  if host.span == layer.span and not host.snow.is_blank() { fail Conflict.already_described(index) }

  @layers[index] = layer
  if layer.span.bottom < host.span.bottom {
    below = Span { top: layer.span.bottom, bottom: host.span.bottom }
    @layers.insert(index + 1, Layer { ..host, span: below })
  }

  if host.span.top < layer.span.top {
    above = Span { top: host.span.top, bottom: layer.span.top }
    @layers.insert(index, Layer { ..host, span: above })
    index += 1
  }

  index
}

// Replaces a layer, and returns its new index. Its neighbours shrink to meet it, and a blank one
// goes if it's taken in whole. They stretch too, unless the layer was blank, and then what it
// leaves is a blank layer of its own.
pub fn Pit.change_layer(edit self, index: Size, layer: Layer) -> Size {
  require index < @layers.size

  claim succeeds == has_room_for(old self, index, layer.span)
  claim if succeeds { @layers.get(result) == some(layer) }
  claim if succeeds { @layers == edited(old @layers, index, layer) }

  // No other described layer is lost.
  claim every i, other in old @layers {
    i == index or other.snow == Snow {} or any now in @layers {
      now.snow == other.snow
        and (now.span.top == other.span.top or now.span.bottom == other.span.bottom)
    }
  }

  claim keeps_blank(old self, self, layer)
  claim @depth == old @depth and @readings == old @readings and @samples == old @samples
  claim if fails { self == old self }

  proof layers_are_in_order(self)
  @check_room(index, layer.span)
  was = replace(edit @layers[index], layer)
  close_up_below(edit @layers, index, was)
  close_up_above(edit @layers, index, was)
}

// Mends the wall below a layer that has just replaced `was`.
fn close_up_below(edit layers: List<Layer>, index: Size, was: Layer) {
  bottom = layers[index].span.bottom
  if was.snow.is_blank() and bottom < was.span.bottom {
    layers.insert(index + 1, Layer { span: Span { top: bottom, bottom: was.span.bottom } })
  } else if layers.get(index + 1)?.span.bottom == some(bottom) {
    _ = layers.remove(index + 1)
  } else if index + 1 < layers.size {
    layers[index + 1].span.top = bottom
  }
}

// Does the same above the layer, and returns its new index.
fn close_up_above(edit layers: List<Layer>, index: Size, was: Layer) -> Size {
  top = layers[index].span.top
  if was.snow.is_blank() and was.span.top < top {
    layers.insert(index, Layer { span: Span { top: was.span.top, bottom: top } })
    index + 1
  } else if layers.get(index - 1)?.span.top == some(top) {
    _ = layers.remove(index - 1)
    index - 1
  } else {
    if index > 0 { layers[index - 1].span.bottom = top }
    index
  }
}

// Fails with the first rule that the layer would break if it had this span.
fn Pit.check_room(self, index: Size, span: Span) {
  require index < @layers.size

  claim succeeds == has_room_for(self, index, span)

  proof layers_are_in_order(self)
  if span.bottom > @depth { fail Conflict.below_floor }
  if @gap_left(index, span) is some(gap) { fail gap }
  if @erased_neighbour(index, span) is some(erased) { fail Conflict.erases_layer(erased) }
  if @neighbour_over_blank(index, span) is some(stretched) { fail Conflict.covers_blank(stretched) }
}

// A described layer can't leave the surface or the floor, since it has no neighbour there to follow
// it.
fn Pit.gap_left(self, index: Size, span: Span) -> Conflict? {
  if @layers[index].snow.is_blank() { return none }
  if index == 0 and span.top > 0 { return :gap_at_surface }
  if index == @layers.size - 1 and span.bottom < @depth { return :gap_at_floor }
  none
}

// A layer can't reach a neighbour's far edge, unless it takes in just the whole of a blank one.
fn Pit.erased_neighbour(self, index: Size, span: Span) -> Size? {
  if @layers.get(index - 1) is some(above) and span.top <= above.span.top {
    if span.top < above.span.top or not above.is_blank_inside(span) { return index - 1 }
  }

  if @layers.get(index + 1) is some(below) and span.bottom >= below.span.bottom {
    if span.bottom > below.span.bottom or not below.is_blank_inside(span) { return index + 1 }
  }

  none
}

fn Layer.is_blank_inside(self, outer: Span) -> Bool { @snow.is_blank() and outer.contains(@span) }

// If a described layer moves clear of its old place and into one neighbour, the other stretches
// after it. That one can't be described if the snow that it would cover is blank.
fn Pit.neighbour_over_blank(self, index: Size, span: Span) -> Size? {
  was = @layers[index]
  if was.snow.is_blank() { return none }
  is_blank_above = (try @layers.get(index - 1)).snow.is_blank()
  is_blank_below = (try @layers.get(index + 1)).snow.is_blank()
  if span.top > was.span.bottom and is_blank_below and not is_blank_above { return index - 1 }
  if span.bottom < was.span.top and is_blank_above and not is_blank_below { return index + 1 }
  none
}

// Gives a layer's place to a neighbour, and returns that neighbour's new index. It's the one above,
// unless there's none or the one below is blank. A blank layer's can only go to a blank one.
pub fn Pit.remove_layer(edit self, index: Size) -> Size {
  require index < @layers.size

  claim succeeds == can_remove(old @layers, index)
  claim @depth == old @depth and @readings == old @readings and @samples == old @samples
  claim if succeeds {
    @layers.size == old @layers.size - 1 and result < @layers.size
  }

  claim if succeeds {
    goes_down = index == 0 or (old @layers).get(index + 1)?.snow == some(Snow {})
    result == if goes_down { index } else { index - 1 }
  }

  claim if succeeds { @layers[result].span.contains((old @layers)[index].span) }
  claim if succeeds { keeps_others(old @layers, index, @layers) }
  claim keeps_blank(old self, self, none)
  claim if fails { self == old self }

  proof layers_are_in_order(self)
  if @layers.size == 1 { fail Conflict.only_layer }
  freed = @layers[index].span
  is_last = index == @layers.size - 1
  is_blank_above = index > 0 and @layers[index - 1].snow.is_blank()
  is_blank_below = not is_last and @layers[index + 1].snow.is_blank()
  if @layers[index].snow.is_blank() and not is_blank_above and not is_blank_below {
    fail Conflict.no_blank_neighbour(is_last)
  }

  _ = @layers.remove(index)
  if index == 0 or is_blank_below {
    @layers[index].span.top = freed.top
    index
  } else {
    @layers[index - 1].span.bottom = freed.bottom
    index - 1
  }
}
