// Adding, editing and deleting layers.
part of pit

// Cuts a new layer out of the one that it lies in, and returns its index. What's left of that one,
// above and below, keeps its description.
pub fn Pit.add_layer(edit self, layer: Layer) -> Size {
  claim succeeds == any host in old @layers {
    host.span.top <= layer.span.top
      and layer.span.bottom <= host.span.bottom
      and (host.span != layer.span or host.snow == Snow {})
  }

  claim if succeeds { result < @layers.size and @layers[result] == layer }
  claim if succeeds { @layers.size >= old @layers.size }
  claim every i, host in old @layers {
    if succeeds and host.span.contains(layer.span) {
      @layers == (old @layers)[..i] + pieces(host, layer) + (old @layers)[i + 1..]
    }
  }

  // Every other layer is still there, at its old index or moved down past the new ones.
  claim every i, other in old @layers {
    other.span.contains(layer.span)
      or @layers[i] == other
      or @layers[i + @layers.size - old @layers.size] == other
  }

  claim keeps_blank(old self, self, layer)
  claim @depth == old @depth and @readings == old @readings and @samples == old @samples
  claim if fails { self == old self }

  proof layers_are_in_order(self)
  if layer.span.bottom > @depth { fail Conflict.below_floor }
  var index = @layer_containing(layer.span) else fail Conflict.crosses_boundary
  host = @layers[index]
  if host.span == layer.span and not host.snow.is_blank() { fail Conflict.already_described(index) }

  @layers[index] = layer
  if layer.span.bottom < host.span.bottom {
    below = Span { top: layer.span.bottom, bottom: host.span.bottom }
    @layers.insert(index + 1, Layer { ..host, span: below })
  }

  if host.span.top < layer.span.top {
    above = Span { top: host.span.top, bottom: layer.span.top }
    @layers.insert(index, Layer { ..host, span: above })
    index += 1
  }

  index
}

// Replaces a layer, and returns its new index. Its neighbours shrink to meet it, and a blank one
// goes if it's taken in whole. They stretch too, unless the layer was blank, and then what it
// leaves is a blank layer of its own.
pub fn Pit.change_layer(edit self, index: Size, layer: Layer) -> Size {
  require index < @layers.size

  claim succeeds == has_room_for(old self, index, layer.span)
  claim if succeeds { @layers.get(result) == some(layer) }
  claim if succeeds { @layers == edited(old @layers, index, layer) }

  // No other described layer is lost.
  claim every i, other in old @layers {
    i == index or other.snow == Snow {} or any now in @layers {
      now.snow == other.snow
        and (now.span.top == other.span.top or now.span.bottom == other.span.bottom)
    }
  }

  claim keeps_blank(old self, self, layer)
  claim @depth == old @depth and @readings == old @readings and @samples == old @samples
  claim if fails { self == old self }

  proof layers_are_in_order(self)
  span = layer.span
  was = @layers[index]
  @check_room(index, span)
  if not was.snow.is_blank() { return @replace_layer(index, layer) }

  // The blank snow grows to hold the new layer, which is then cut from it.
  reach = Span { top: min(span.top, was.span.top), bottom: max(span.bottom, was.span.bottom) }
  _ = @replace_layer(index, Layer { span: reach })
  proof layers_are_in_order(self)
  @add_layer(layer)
}

// Fails unless the layer can be given this span.
fn Pit.check_room(self, index: Size, span: Span) {
  require index < @layers.size

  claim succeeds == has_room_for(self, index, span)

  proof layers_are_in_order(self)
  was = @layers[index]
  above = @layers.get(index - 1)
  below = @layers.get(index + 1)
  if span.bottom > @depth { fail Conflict.below_floor }
  if not was.snow.is_blank() {
    if above is none and span.top > 0 { fail Conflict.gap_at_surface }
    if below is none and span.bottom < @depth { fail Conflict.gap_at_floor }
  }

  if above is some(upper) and span.top <= upper.span.top {
    is_taken_in = span.top == upper.span.top and span.contains(upper.span)
    if not (is_taken_in and upper.snow.is_blank()) { fail Conflict.erases_layer(index - 1) }
  }

  if below is some(lower) and span.bottom >= lower.span.bottom {
    is_taken_in = span.bottom == lower.span.bottom and span.contains(lower.span)
    if not (is_taken_in and lower.snow.is_blank()) { fail Conflict.erases_layer(index + 1) }
  }

  // If it moves clear of its old place and into one neighbour, the other stretches after it.
  if was.snow.is_blank() { return }
  (some(upper), some(lower)) = (above, below) else return
  if span.top > was.span.bottom and lower.snow.is_blank() and not upper.snow.is_blank() {
    fail Conflict.covers_blank(index - 1)
  }

  if span.bottom < was.span.top and upper.snow.is_blank() and not lower.snow.is_blank() {
    fail Conflict.covers_blank(index + 1)
  }
}

// Moves the neighbours' edges to meet the new layer, drops any that has nothing left, and returns
// the layer's new index.
fn Pit.replace_layer(edit self, index: Size, layer: Layer) -> Size {
  require index < @layers.size
  proved require if @layers.get(index - 1) is some(above) {
    above.span.top <= layer.span.top
  } else {
    layer.span.top == 0
  }

  proved require if @layers.get(index + 1) is some(below) {
    layer.span.bottom <= below.span.bottom
  } else {
    layer.span.bottom == @depth
  }

  @layers[index] = layer
  if @layers.get(index + 1)?.span.bottom == some(layer.span.bottom) {
    _ = @layers.remove(index + 1)
  } else if index + 1 < @layers.size {
    @layers[index + 1].span.top = layer.span.bottom
  }

  if @layers.get(index - 1)?.span.top == some(layer.span.top) {
    _ = @layers.remove(index - 1)
    return index - 1
  }

  if index > 0 { @layers[index - 1].span.bottom = layer.span.top }
  index
}

// Gives a layer's place to a neighbour, and returns that neighbour's new index. It's the one above,
// unless there's none or the one below is blank. A blank layer's can only go to a blank one.
pub fn Pit.remove_layer(edit self, index: Size) -> Size {
  require index < @layers.size

  claim succeeds == can_remove(old @layers, index)
  claim @depth == old @depth and @readings == old @readings and @samples == old @samples
  claim if succeeds {
    @layers.size == old @layers.size - 1 and result < @layers.size
  }

  claim if succeeds {
    goes_down = index == 0 or (old @layers).get(index + 1)?.snow == some(Snow {})
    result == if goes_down { index } else { index - 1 }
  }

  claim if succeeds { @layers[result].span.contains((old @layers)[index].span) }
  claim if succeeds { keeps_others(old @layers, index, @layers) }
  claim keeps_blank(old self, self, none)
  claim if fails { self == old self }

  proof layers_are_in_order(self)
  if @layers.size == 1 { fail Conflict.only_layer }
  freed = @layers[index].span
  is_last = index == @layers.size - 1
  is_blank_above = index > 0 and @layers[index - 1].snow.is_blank()
  is_blank_below = not is_last and @layers[index + 1].snow.is_blank()
  if @layers[index].snow.is_blank() and not is_blank_above and not is_blank_below {
    fail Conflict.no_blank_neighbour(is_last)
  }

  _ = @layers.remove(index)
  if index == 0 or is_blank_below {
    @layers[index].span.top = freed.top
    index
  } else {
    @layers[index - 1].span.bottom = freed.bottom
    index - 1
  }
}
