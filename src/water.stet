// How much water a pit's snow holds.
//
// Snow that a cutter took counts at that sample's density, even if the sample straddles layers, and
// at the mean where samples overlap. Other snow counts at its layer's density. If its layer has
// none, it's left out and reported as unknown.
import ./density { Density, Sample }
import ./measure { Cm, Length, Span }
import ./pit { Pit }

// A millimetre of water is a kilogram on each square metre. Four places make every sum exact.
pub type Millimetres = Decimal(4)

// The last three say how much of the wall was counted in each way.
pub data Water { amount: Millimetres = 0, sampled: Cm = 0, inferred: Cm = 0, unknown: Cm = 0 }

pub fn of_pit(pit: Pit) -> Water {
  claim accounts_for(result, pit.depth)

  var water = Water {}
  for index, layer in pit.layers {
    invariant accounts_for(water, if index == 0 { 0 } else { pit.layers[index - 1].span.bottom })

    water.add_layer(layer.span, pit.samples.filter(sample => sample.span.overlaps(layer.span)))
  }

  water
}

// All the snow down to `depth` is counted in just one way, and there's no more water than would
// fill the part that has a density.
spec fn accounts_for(water: Water, depth: Cm) -> Bool {
  water.sampled >= 0
    and water.inferred >= 0
    and water.unknown >= 0
    and water.sampled + water.inferred + water.unknown == depth
    and 0 <= water.amount.units <= 10_000 * (water.sampled.units + water.inferred.units)
}

// Goes down the layer in slices that no sample begins or ends inside.
fn Water.add_layer(edit self, layer: Span, samples: [Sample]) {
  proved require accounts_for(self, layer.top)

  claim accounts_for(self, layer.bottom)

  layer_density = density.of_layer(samples, layer)
  var top = layer.top
  while top < layer.bottom {
    slice = Span { top, bottom: next_edge(samples, top, layer.bottom) }
    if density.mean(samples.filter(sample => sample.span.contains(slice))) is some(measured) {
      @sampled += slice.thickness()
      @amount += held_by(slice, measured)
    } else if layer_density is some(typical) {
      @inferred += slice.thickness()
      @amount += held_by(slice, typical)
    } else {
      @unknown += slice.thickness()
    }

    top = slice.bottom
  }
}

// Returns the first depth below `depth` where a sample begins or ends, or `limit` if that's sooner.
fn next_edge(samples: [Sample], depth: Length, limit: Length) -> Length {
  require depth < limit

  claim depth < result <= limit

  var nearest = limit
  for sample in samples {
    edge = if sample.span.top > depth { sample.span.top } else { sample.span.bottom }
    if depth < edge < nearest { nearest = edge }
  }

  nearest
}

// A tenth of a kg/m³ over a millimetre is a ten-thousandth of a kilogram on a square metre.
fn held_by(slice: Span, snow_density: Density) -> Millimetres {
  Millimetres.units(snow_density.units * slice.thickness().units)
}
