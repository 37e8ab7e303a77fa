// What each change may do to a pit. Only claims use these, so keep them apart from the code that
// makes the changes.
import ./measure { Length, Span, Thickness }
import ./pit { Layer, Pit }
import ./snow { Snow }

// Snow that was blank is still blank, unless it's in the layer that was entered over it.
pub spec fn keeps_blank(before: Pit, after: Pit, entered: Layer?) -> Bool {
  every was in before.layers {
    every now in after.layers {
      if was.snow == Snow {} and now.span.overlaps(was.span) {
        now.snow == Snow {} or some(now) == entered
      }
    }
  }
}

// What a layer becomes when another is cut from it.
pub spec fn pieces(host: Layer, cut: Layer) -> [Layer] {
  remnant(host, host.span.top, cut.span.top)
    + [cut]
    + remnant(host, cut.span.bottom, host.span.bottom)
}

spec fn remnant(host: Layer, top: Length, bottom: Length) -> [Layer] {
  if top < bottom { [Layer { span: Span { top, bottom }, snow: host.snow }] } else { [] }
}

// What the layers become when one is edited. No boundary moves but that layer's own two, and every
// other layer keeps its description.
pub spec fn edited(before: [Layer], index: Size, layer: Layer) -> [Layer] {
  require index < before.size

  was = before[index]
  top = if was.snow == Snow {} { min(was.span.top, layer.span.top) } else { layer.span.top }
  bottom = if was.snow == Snow {} {
    max(was.span.bottom, layer.span.bottom)
  } else {
    layer.span.bottom
  }

  above = if before.get(index - 1) is some(upper) {
    before[..index - 1] + remnant(upper, upper.span.top, top)
  } else {
    []
  }

  below = if before.get(index + 1) is some(lower) {
    remnant(lower, bottom, lower.span.bottom) + before[index + 2..]
  } else {
    []
  }

  above + pieces(Layer { span: Span { top, bottom } }, layer) + below
}

// Whether a layer could take this span. It has to leave something of each neighbour, or take in
// just the whole of a blank one. A layer that's described also has to leave no gap, and no blank
// snow for a described neighbour to stretch over.
pub spec fn has_room_for(pit: Pit, index: Size, span: Span) -> Bool {
  require index < pit.layers.size

  is_blank = pit.layers[index].snow == Snow {}
  top_fits = if pit.layers.get(index - 1) is some(above) {
    (above.span.top < span.top or (above.span.top == span.top and is_blank_within(above, span)))
      and (is_blank or above.snow == Snow {} or has_no_blank_snow(pit, above.span.bottom, span.top))
  } else {
    is_blank or span.top == 0
  }

  bottom_fits = if pit.layers.get(index + 1) is some(below) {
    (span.bottom < below.span.bottom
        or (span.bottom == below.span.bottom and is_blank_within(below, span)))
      and (is_blank or below.snow == Snow {} or has_no_blank_snow(pit, span.bottom, below.span.top))
  } else {
    span.bottom == pit.depth or (is_blank and span.bottom < pit.depth)
  }

  top_fits and bottom_fits
}

spec fn is_blank_within(layer: Layer, span: Span) -> Bool {
  layer.snow == Snow {} and span.contains(layer.span)
}

// It's true of an empty stretch, where `bottom` isn't below `top`.
spec fn has_no_blank_snow(pit: Pit, top: Length, bottom: Length) -> Bool {
  every layer in pit.layers {
    layer.snow != Snow {} or max(top, layer.span.top) >= min(bottom, layer.span.bottom)
  }
}

// Whether the layer has a neighbour that may take its snow.
pub spec fn can_remove(layers: [Layer], index: Size) -> Bool {
  require index < layers.size

  [index - 1, index + 1].any(beside => {
    layers.get(beside) is some(heir) and (layers[index].snow != Snow {} or heir.snow == Snow {})
  })
}

// Every layer but the removed one is still there, with its description and all of its snow.
pub spec fn keeps_others(before: [Layer], removed: Size, after: [Layer]) -> Bool {
  after.size == before.size - 1 and every i, kept in after {
    was = before[if i < removed { i } else { i + 1 }]
    kept.snow == was.snow and kept.span.top <= was.span.top and was.span.bottom <= kept.span.bottom
  }
}

// Every layer is still there, with its description, and begins where it did. The exception is a
// blank one whose top the floor has risen to.
pub spec fn keeps_tops(before: Pit, after: Pit) -> Bool {
  every i, was in before.layers {
    is_blank_between_floors(was, after.depth, before.depth)
      or (after.layers.get(i) is some(now)
        and now.snow == was.snow
        and now.span.top == was.span.top)
  }
}

// Whether the layer is blank, and is all that lies between the new floor and the old one.
pub spec fn is_blank_between_floors(
  layer: Layer,
  new_floor: Thickness,
  old_floor: Thickness,
) -> Bool {
  layer.snow == Snow {} and layer.span.top == new_floor and layer.span.bottom == old_floor
}
