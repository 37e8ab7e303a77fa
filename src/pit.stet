// Everything that was recorded in one pit. Layers are numbered from the surface down.
import json { Json }
import ./changes {
  can_remove, edited, has_room_for, is_blank_between_floors, keeps_blank, keeps_others, keeps_tops,
  pieces,
}
import ./density { Sample }
import ./measure { Length, Span, Thickness }
import ./snow { Snow }
import ./temperature { Reading }

pub data Layer { span: Span, snow: Snow = Snow {} }

pub type Pit {
  pub readonly depth: Thickness,
  pub readonly layers: List<Layer>,
  pub readonly readings: List<Reading> = [],
  pub readonly samples: List<Sample> = [],
}
  // The layers run from the surface to the floor, and each begins where the one above it ends.
  claim @layers.size > 0
    and @layers[0].span.top == 0
    and @layers[@layers.size - 1].span.bottom == @depth
  claim every i in 1..@layers.size { @layers[i - 1].span.bottom == @layers[i].span.top }
  claim every layer in @layers { layer.span.bottom <= @depth }
  // There's at most one temperature for each depth, and all are inside the pit.
  claim every i in 1..@readings.size { @readings[i - 1].depth < @readings[i].depth }
  claim every reading in @readings { reading.depth <= @depth }
  claim every sample in @samples { sample.span.bottom <= @depth }

// A pit that's read from a file is tested against the claims above.
pub Pit is Json {
  depth as "depth_cm"
  readings as "temperatures"
}

// Why a change wasn't made. A number is an index into the pit's layers.
pub type Conflict =
  | below_floor
  | crosses_boundary
  | already_described(Size)
  | gap_at_surface
  | gap_at_floor
  | erases_layer(Size)
  | covers_blank(Size)
  | only_layer
  | no_blank_neighbour(is_last: Bool)
  | second_reading
  | strands_reading
  | strands_sample

// A new pit is one blank layer, which the real ones are cut from. So it never has a gap, even when
// it's half described.
pub fn Pit.new(depth: Thickness) -> Pit {
  Pit { depth, layers: [Layer { span: Span { top: 0, bottom: depth } }] }
}

// Returns the index of the layer that holds all of the span, if one does.
pub fn Pit.layer_containing(self, span: Span) -> Size? {
  claim if result is some(index) { index < @layers.size and @layers[index].span.contains(span) }
  claim (result is none) == every layer in @layers { not layer.span.contains(span) }

  @layers.find_where(layer => layer.span.contains(span))
}

// Cuts a new layer out of the one that it lies in, and returns its index. What's left of that one,
// above and below, keeps its description.
pub fn Pit.add_layer(edit self, layer: Layer) -> Size {
  claim succeeds == any host in old @layers {
    host.span.top <= layer.span.top
      and layer.span.bottom <= host.span.bottom
      and (host.span != layer.span or host.snow == Snow {})
  }

  claim if succeeds { result < @layers.size and @layers[result] == layer }
  claim if succeeds { @layers.size >= old @layers.size }
  claim every i, host in old @layers {
    if succeeds and host.span.contains(layer.span) {
      @layers == (old @layers)[..i] + pieces(host, layer) + (old @layers)[i + 1..]
    }
  }

  // Every other layer is still there, at its old index or moved down past the new ones.
  claim every i, other in old @layers {
    other.span.contains(layer.span)
      or @layers[i] == other
      or @layers[i + @layers.size - old @layers.size] == other
  }

  claim keeps_blank(old self, self, layer)
  claim @depth == old @depth and @readings == old @readings and @samples == old @samples
  claim if fails { self == old self }

  proof layers_are_in_order(self)
  if layer.span.bottom > @depth { fail Conflict.below_floor }
  var index = @layer_containing(layer.span) else fail Conflict.crosses_boundary
  host = @layers[index]
  if host.span == layer.span and not host.snow.is_blank() { fail Conflict.already_described(index) }

  @layers[index] = layer
  if layer.span.bottom < host.span.bottom {
    below = Span { top: layer.span.bottom, bottom: host.span.bottom }
    @layers.insert(index + 1, Layer { ..host, span: below })
  }

  if host.span.top < layer.span.top {
    above = Span { top: host.span.top, bottom: layer.span.top }
    @layers.insert(index, Layer { ..host, span: above })
    index += 1
  }

  index
}

// Replaces a layer, and returns its new index. Its neighbours shrink to meet it, and a blank one
// goes if it's taken in whole. They stretch too, unless the layer was blank, and then what it
// leaves is a blank layer of its own.
pub fn Pit.change_layer(edit self, index: Size, layer: Layer) -> Size {
  require index < @layers.size

  claim succeeds == has_room_for(old self, index, layer.span)
  claim if succeeds { @layers.get(result) == some(layer) }
  claim if succeeds { @layers == edited(old @layers, index, layer) }

  // No other described layer is lost.
  claim every i, other in old @layers {
    i == index or other.snow == Snow {} or any now in @layers {
      now.snow == other.snow
        and (now.span.top == other.span.top or now.span.bottom == other.span.bottom)
    }
  }

  claim keeps_blank(old self, self, layer)
  claim @depth == old @depth and @readings == old @readings and @samples == old @samples
  claim if fails { self == old self }

  proof layers_are_in_order(self)
  span = layer.span
  was = @layers[index]
  @check_room(index, span)
  if not was.snow.is_blank() { return @replace_layer(index, layer) }

  // The blank snow grows to hold the new layer, which is then cut from it.
  reach = Span { top: min(span.top, was.span.top), bottom: max(span.bottom, was.span.bottom) }
  _ = @replace_layer(index, Layer { span: reach })
  proof layers_are_in_order(self)
  @add_layer(layer)
}

// Fails unless the layer can be given this span.
fn Pit.check_room(self, index: Size, span: Span) {
  require index < @layers.size

  claim succeeds == has_room_for(self, index, span)

  proof layers_are_in_order(self)
  was = @layers[index]
  above = @layers.get(index - 1)
  below = @layers.get(index + 1)
  if span.bottom > @depth { fail Conflict.below_floor }
  if not was.snow.is_blank() {
    if above is none and span.top > 0 { fail Conflict.gap_at_surface }
    if below is none and span.bottom < @depth { fail Conflict.gap_at_floor }
  }

  if above is some(upper) and span.top <= upper.span.top {
    is_taken_in = span.top == upper.span.top and span.contains(upper.span)
    if not (is_taken_in and upper.snow.is_blank()) { fail Conflict.erases_layer(index - 1) }
  }

  if below is some(lower) and span.bottom >= lower.span.bottom {
    is_taken_in = span.bottom == lower.span.bottom and span.contains(lower.span)
    if not (is_taken_in and lower.snow.is_blank()) { fail Conflict.erases_layer(index + 1) }
  }

  // If it moves clear of its old place and into one neighbour, the other stretches after it.
  if was.snow.is_blank() { return }
  (some(upper), some(lower)) = (above, below) else return
  if span.top > was.span.bottom and lower.snow.is_blank() and not upper.snow.is_blank() {
    fail Conflict.covers_blank(index - 1)
  }

  if span.bottom < was.span.top and upper.snow.is_blank() and not lower.snow.is_blank() {
    fail Conflict.covers_blank(index + 1)
  }
}

// Moves the neighbours' edges to meet the new layer, drops any that has nothing left, and returns
// the layer's new index.
fn Pit.replace_layer(edit self, index: Size, layer: Layer) -> Size {
  require index < @layers.size
  proved require if @layers.get(index - 1) is some(above) {
    above.span.top <= layer.span.top
  } else {
    layer.span.top == 0
  }

  proved require if @layers.get(index + 1) is some(below) {
    layer.span.bottom <= below.span.bottom
  } else {
    layer.span.bottom == @depth
  }

  @layers[index] = layer
  if @layers.get(index + 1)?.span.bottom == some(layer.span.bottom) {
    _ = @layers.remove(index + 1)
  } else if index + 1 < @layers.size {
    @layers[index + 1].span.top = layer.span.bottom
  }

  if @layers.get(index - 1)?.span.top == some(layer.span.top) {
    _ = @layers.remove(index - 1)
    return index - 1
  }

  if index > 0 { @layers[index - 1].span.bottom = layer.span.top }
  index
}

// Gives a layer's place to a neighbour, and returns that neighbour's new index. It's the one above,
// unless there's none or the one below is blank. A blank layer's can only go to a blank one.
pub fn Pit.remove_layer(edit self, index: Size) -> Size {
  require index < @layers.size

  claim succeeds == can_remove(old @layers, index)
  claim @depth == old @depth and @readings == old @readings and @samples == old @samples
  claim if succeeds {
    @layers.size == old @layers.size - 1 and result < @layers.size
  }

  claim if succeeds {
    goes_down = index == 0 or (old @layers).get(index + 1)?.snow == some(Snow {})
    result == if goes_down { index } else { index - 1 }
  }

  claim if succeeds { @layers[result].span.contains((old @layers)[index].span) }
  claim if succeeds { keeps_others(old @layers, index, @layers) }
  claim keeps_blank(old self, self, none)
  claim if fails { self == old self }

  proof layers_are_in_order(self)
  if @layers.size == 1 { fail Conflict.only_layer }
  freed = @layers[index].span
  is_last = index == @layers.size - 1
  is_blank_above = index > 0 and @layers[index - 1].snow.is_blank()
  is_blank_below = not is_last and @layers[index + 1].snow.is_blank()
  if @layers[index].snow.is_blank() and not is_blank_above and not is_blank_below {
    fail Conflict.no_blank_neighbour(is_last)
  }

  _ = @layers.remove(index)
  if index == 0 or is_blank_below {
    @layers[index].span.top = freed.top
    index
  } else {
    @layers[index - 1].span.bottom = freed.bottom
    index - 1
  }
}

// Moves the floor. Snow that's newly dug is blank, since nobody has looked at it yet. A blank last
// layer goes if the floor rises to its top.
pub fn Pit.set_depth(edit self, depth: Thickness) {
  claim succeeds
    == ((every layer in old @layers {
      layer.span.top < depth or is_blank_between_floors(layer, depth, old @depth)
    })
      and (every reading in @readings { reading.depth <= depth })
      and (every sample in @samples { sample.span.bottom <= depth }))

  claim if succeeds { @depth == depth }
  claim keeps_tops(old self, self)
  claim every layer in @layers {
    if layer.span.bottom > old @depth { layer.snow == Snow {} }
  }

  // Nobody has weighed the new snow either, so its layer has no sample that would give it a density
  // once it's described.
  claim every layer in @layers {
    if layer.span.bottom > old @depth {
      every sample in @samples { not layer.span.contains(sample.span) }
    }
  }

  claim @layers.size <= old @layers.size + 1
  claim keeps_blank(old self, self, none)
  claim @readings == old @readings and @samples == old @samples
  claim if fails { self == old self }

  proof layers_are_in_order(self)
  last = @layers.size - 1
  lowest = @layers[last]
  drops_lowest = depth == lowest.span.top and lowest.snow.is_blank()
  if depth <= lowest.span.top and not drops_lowest { fail Conflict.erases_layer(last) }
  if @readings.any(reading => reading.depth > depth) { fail Conflict.strands_reading }
  if @samples.any(sample => sample.span.bottom > depth) { fail Conflict.strands_sample }

  has_own_sample = @samples.any(sample => lowest.span.contains(sample.span))
  is_untouched = lowest.snow.is_blank() and not has_own_sample
  if drops_lowest {
    _ = @layers.remove(last)
  } else if depth > @depth and not is_untouched {
    @layers.push(Layer { span: Span { top: @depth, bottom: depth } })
  } else {
    @layers[last].span.bottom = depth
  }

  @depth = depth
}

// Returns the reading's index.
pub fn Pit.add_reading(edit self, reading: Reading) -> Size {
  claim succeeds
    == (reading.depth <= @depth and every other in old @readings { other.depth != reading.depth })
  claim if succeeds {
    @readings == (old @readings)[..result] + [reading] + (old @readings)[result..]
  }

  claim @depth == old @depth and @layers == old @layers and @samples == old @samples
  claim if fails { self == old self }

  if reading.depth > @depth { fail Conflict.below_floor }
  if @readings.any(other => other.depth == reading.depth) { fail Conflict.second_reading }
  index = @readings.find_where(other => other.depth > reading.depth) else @readings.size
  @readings.insert(index, reading)
  index
}

pub fn Pit.remove_reading(edit self, index: Size) {
  require index < @readings.size

  claim @readings == (old @readings)[..index] + (old @readings)[index + 1..]
  claim @depth == old @depth and @layers == old @layers and @samples == old @samples

  _ = @readings.remove(index)
}

// Whether the samples are in the order of their tops. A file that was edited by hand may list them
// in any order, so this isn't true of every pit.
pub spec fn Pit.has_sorted_samples(self) -> Bool {
  every i in 1..@samples.size { @samples[i - 1].span.top <= @samples[i].span.top }
}

// Samples with the same top keep their order.
pub fn Pit.sort_samples(edit self) {
  claim @has_sorted_samples() and is_permutation(@samples, old @samples)
  claim @depth == old @depth and @layers == old @layers and @readings == old @readings

  @samples.sort_by(sample => sample.span.top)
}

// Returns the sample's index. Samples may overlap, since they can be cut side by side.
pub fn Pit.add_sample(edit self, sample: Sample) -> Size {
  claim succeeds == (sample.span.bottom <= @depth)
  claim if succeeds {
    @samples == (old @samples)[..result] + [sample] + (old @samples)[result..]
  }

  claim if (old self).has_sorted_samples() { @has_sorted_samples() }
  claim @depth == old @depth and @layers == old @layers and @readings == old @readings
  claim if fails { self == old self }

  if sample.span.bottom > @depth { fail Conflict.below_floor }
  index = @samples.find_where(other => other.span.top > sample.span.top) else @samples.size
  @samples.insert(index, sample)
  index
}

// Returns the sample's new index. Unless it has moved, it keeps its place among those beside it.
pub fn Pit.change_sample(edit self, index: Size, sample: Sample) -> Size {
  require index < @samples.size

  claim succeeds == (sample.span.bottom <= @depth)
  claim @samples.size == old @samples.size
  claim if succeeds { result < @samples.size and @samples[result] == sample }
  claim if succeeds { @samples.without(result) == (old @samples).without(index) }
  claim if (old self).has_sorted_samples() { @has_sorted_samples() }
  claim @depth == old @depth and @layers == old @layers and @readings == old @readings
  claim if fails { self == old self }

  if sample.span.bottom > @depth { fail Conflict.below_floor }
  if sample.span.top == @samples[index].span.top {
    @samples[index] = sample
    return index
  }

  @remove_sample(index)
  @add_sample(sample)
}

pub fn Pit.remove_sample(edit self, index: Size) {
  require index < @samples.size

  claim @samples == (old @samples)[..index] + (old @samples)[index + 1..]
  claim if (old self).has_sorted_samples() { @has_sorted_samples() }
  claim @depth == old @depth and @layers == old @layers and @readings == old @readings

  _ = @samples.remove(index)
}

// The layers that a sample was cut from. It's never stored, since boundaries can move.
pub type Origin = within(Size) | straddles(first: Size, last: Size)

pub fn Pit.origin(self, sample: Sample) -> Origin {
  require sample.span.bottom <= @depth

  claim (result is :within(_)) == any layer in @layers { layer.span.contains(sample.span) }
  claim if result is :within(index) {
    index < @layers.size and @layers[index].span.contains(sample.span)
  }

  // A mixed sample is listed under every layer that it has snow from, and no other.
  claim if result is :straddles(first, last) {
    first < last < @layers.size and every i, layer in @layers {
      (first <= i <= last)
        == (layer.span.top < sample.span.bottom and sample.span.top < layer.span.bottom)
    }
  }

  if @layer_containing(sample.span) is some(index) { return :within(index) }
  first = @layers.count(layer => layer.span.bottom <= sample.span.top)
  last = @layers.count(layer => layer.span.bottom < sample.span.bottom)
  proof counted_layers_come_first(@layers, sample.span)
  :straddles(first, last)
}

// Layers are in order, so those that end above an edge are the first so many.
proof fn counted_layers_come_first(layers: [Layer], span: Span) {
  require is_in_order(layers)

  claim every i, one in layers {
    (i < layers.count(layer => layer.span.bottom <= span.top)) == (one.span.bottom <= span.top)
  }

  claim every i, one in layers {
    (i < layers.count(layer => layer.span.bottom < span.bottom)) == (one.span.bottom < span.bottom)
  }

  if layers.size > 0 { counted_layers_come_first(layers[..layers.size - 1], span) }
}

// A sample that has snow from two layers is inside none, so none can have it as its own.
pub proof fn straddler_is_in_no_layer(
  pit: Pit,
  sample: Sample,
  upper: Size,
  lower: Size,
  index: Size,
) {
  require upper < lower < pit.layers.size, index < pit.layers.size
  require sample.span.top < pit.layers[upper].span.bottom
  require sample.span.bottom > pit.layers[lower].span.top

  claim sample.span.top < pit.layers[index].span.top
    or sample.span.bottom > pit.layers[index].span.bottom
}

// No two layers share any snow, however far apart they are in the list.
pub spec fn is_in_order(layers: [Layer]) -> Bool {
  every upper in 0..layers.size {
    every lower in upper + 1..layers.size { layers[upper].span.bottom <= layers[lower].span.top }
  }
}

pub proof fn layers_are_in_order(pit: Pit) { claim is_in_order(pit.layers) }

// Every depth above the floor is in some layer.
pub proof fn layers_leave_no_gap(pit: Pit, depth: Length) {
  require depth < pit.depth

  claim any layer in pit.layers { layer.span.top <= depth < layer.span.bottom }
}
