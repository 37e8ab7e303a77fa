// Everything that was recorded in one pit. Layers are numbered from the surface down.
import json { Json }
import ./changes {
  can_remove, edited, has_room_for, is_blank_between_floors, keeps_blank, keeps_others, keeps_tops,
  pieces,
}
import ./density { Sample }
import ./measure { Length, Span, Thickness }
import ./snow { Snow }
import ./temperature { Reading }

part pit/layers, pit/floor, pit/readings, pit/samples, pit/origin, proofs/pit

pub data Layer { span: Span, snow: Snow = Snow {} }

pub type Pit {
  pub readonly depth: Thickness,
  pub readonly layers: List<Layer>,
  pub readonly readings: List<Reading> = [],
  pub readonly samples: List<Sample> = [],
}
  // The layers run from the surface to the floor, and each begins where the one above it ends.
  claim @layers.size > 0
    and @layers[0].span.top == 0
    and @layers[@layers.size - 1].span.bottom == @depth
  claim every i in 1..@layers.size { @layers[i - 1].span.bottom == @layers[i].span.top }
  claim every layer in @layers { layer.span.bottom <= @depth }
  // There's at most one temperature for each depth, and all are inside the pit.
  claim every i in 1..@readings.size { @readings[i - 1].depth < @readings[i].depth }
  claim every reading in @readings { reading.depth <= @depth }
  claim every sample in @samples { sample.span.bottom <= @depth }

// A pit that's read from a file is tested against the claims above.
pub Pit is Json {
  depth as "depth_cm"
  readings as "temperatures"
}

// Why a change wasn't made. A number is an index into the pit's layers.
pub type Conflict =
  | below_floor
  | crosses_boundary
  | already_described(Size)
  | gap_at_surface
  | gap_at_floor
  | erases_layer(Size)
  | covers_blank(Size)
  | only_layer
  | no_blank_neighbour(is_last: Bool)
  | second_reading
  | strands_reading
  | strands_sample

// A new pit is one blank layer, which the real ones are cut from. So it never has a gap, even when
// it's half described.
pub fn Pit.new(depth: Thickness) -> Pit {
  Pit { depth, layers: [Layer { span: Span { top: 0, bottom: depth } }] }
}

// Returns the index of the layer that holds all of the span, if one does.
pub fn Pit.layer_containing(self, span: Span) -> Size? {
  claim if result is some(index) { index < @layers.size and @layers[index].span.contains(span) }
  claim (result is none) == every layer in @layers { not layer.span.contains(span) }

  @layers.find_where(layer => layer.span.contains(span))
}
