// How much water a pit's snow holds.
//
// Snow that a cutter took counts at that sample's density, even if the sample straddles layers, and
// at the mean where samples overlap. Other snow counts at its layer's density. If its layer has
// none, it's left out and reported as unknown.
import ./density { Density, Sample }
import ./measure { Cm, Length, Span }
import ./pit { Layer, Pit, layers_are_in_order, layers_leave_no_gap }
import ./snow { Snow }

part proofs/water

// A millimetre of water is a kilogram on each square metre. Four places make every sum exact.
pub type Millimetres = Decimal(4)

// The last three say how much of the wall was counted in each way.
pub data Water { amount: Millimetres = 0, sampled: Cm = 0, inferred: Cm = 0, unknown: Cm = 0 }

pub fn of_pit(pit: Pit) -> Water {
  claim accounts_for(result, pit.depth)
  claim is_total(result, pit, pit.depth.units)

  var water = Water {}
  for index in 0..pit.layers.size {
    invariant accounts_for(water, if index == 0 { 0 } else { pit.layers[index - 1].span.bottom })

    // The total is exact for the layers above this one.
    invariant is_total(
      water,
      pit,
      if index == 0 { 0 } else { pit.layers[index - 1].span.bottom.units },
    )

    water.add_layer(pit, index)
  }

  water
}

// All the snow down to `depth` is counted in just one way, and there's no more water than would
// fill the part that has a density.
spec fn accounts_for(water: Water, depth: Cm) -> Bool {
  water.sampled >= 0
    and water.inferred >= 0
    and water.unknown >= 0
    and water.sampled + water.inferred + water.unknown == depth
    and 0 <= water.amount.units <= 10_000 * (water.sampled.units + water.inferred.units)
}

// It's what you get by counting each millimetre of the wall by itself, down to `end`.
spec fn is_total(water: Water, pit: Pit, end: Int) -> Bool {
  marks = range_list(0, end)
  water.amount.units == marks.sum(mark => tenths_at(pit, mark))
    and water.sampled.units == marks.count(mark => basis_at(pit, mark) is :sampled)
    and water.inferred.units == marks.count(mark => basis_at(pit, mark) is :inferred)
    and water.unknown.units == marks.count(mark => basis_at(pit, mark) is :unknown)
}

type Basis = sampled | inferred | unknown

spec fn basis_at(pit: Pit, mark: Int) -> Basis {
  if takers(pit, mark).size > 0 { return :sampled }
  if from_same_layer(pit, mark).size > 0 { :inferred } else { :unknown }
}

// The density that a millimetre counts at, in tenths of a kg/m³.
spec fn tenths_at(pit: Pit, mark: Int) -> Int {
  match basis_at(pit, mark) {
    :sampled => density.mean_tenths(takers(pit, mark))
    :inferred => density.mean_tenths(from_same_layer(pit, mark))
    :unknown => 0
  }
}

// The samples that took this millimetre.
spec fn takers(pit: Pit, mark: Int) -> [Sample] {
  pit.samples.filter(sample => sample.span.has(mark))
}

// The samples that were cut entirely inside this millimetre's layer, if that's described.
spec fn from_same_layer(pit: Pit, mark: Int) -> [Sample] {
  pit.samples.filter(sample => shares_layer(pit, sample, mark))
}

spec fn shares_layer(pit: Pit, sample: Sample, mark: Int) -> Bool {
  any layer in pit.layers {
    layer.span.has(mark) and layer.snow != Snow {} and layer.span.contains(sample.span)
  }
}

// Goes down the layer in slices that no sample begins or ends inside.
fn Water.add_layer(edit self, pit: Pit, index: Size) {
  require index < pit.layers.size
  proved require accounts_for(self, pit.layers[index].span.top)
  proved require is_total(self, pit, pit.layers[index].span.top.units)

  claim accounts_for(self, pit.layers[index].span.bottom)
  claim is_total(self, pit, pit.layers[index].span.bottom.units)

  layer = pit.layers[index].span
  samples = pit.samples.filter(sample => sample.span.overlaps(layer))
  layer_density = density.of_layer(samples, layer, pit.layers[index].snow)
  var top = layer.top
  while top < layer.bottom {
    invariant layer.top <= top <= layer.bottom and accounts_for(self, top)
    invariant is_total(self, pit, top.units)

    slice = Span { top, bottom: next_edge(samples, top, layer.bottom) }
    spec before = self
    proof slice_is_uniform(pit, index, samples, slice)
    if density.mean(samples.filter(sample => sample.span.contains(slice))) is some(measured) {
      @sampled += slice.thickness()
      @amount += held_by(slice, measured)
    } else if layer_density is some(typical) {
      @inferred += slice.thickness()
      @amount += held_by(slice, typical)
    } else {
      @unknown += slice.thickness()
    }

    proof total_grows(before, self, pit, slice.top.units, slice.bottom.units)
    top = slice.bottom
  }
}

// Returns the first depth below `depth` where a sample begins or ends, or `limit` if that's sooner.
fn next_edge(samples: [Sample], depth: Length, limit: Length) -> Length {
  require depth < limit

  claim depth < result <= limit
  claim has_no_edge(samples, depth, result)

  var nearest = limit
  for sample in samples {
    edge = if sample.span.top > depth { sample.span.top } else { sample.span.bottom }
    if depth < edge < nearest { nearest = edge }
  }

  nearest
}

// A tenth of a kg/m³ over a millimetre is a ten-thousandth of a kilogram on a square metre.
fn held_by(slice: Span, snow_density: Density) -> Millimetres {
  Millimetres.units(snow_density.units * slice.thickness().units)
}

spec fn has_no_edge(samples: [Sample], top: Length, bottom: Length) -> Bool {
  every sample in samples {
    not top < sample.span.top < bottom and not top < sample.span.bottom < bottom
  }
}

// Water is neither made up nor lost. The snow that has a density holds no less than it would at the
// lightest sample's, and no more than at the heaviest's.
pub proof fn total_is_like_the_samples(pit: Pit, low: Density, high: Density) {
  require every sample in pit.samples { low <= sample.density() <= high }

  claim {
    water = of_pit(pit)
    known = water.sampled.units + water.inferred.units
    low.units * known <= water.amount.units <= high.units * known
  }

  sum_is_like_the_samples(pit, low, high, pit.depth.units)
}

// Nothing is inferred for snow that has neither a grain shape nor a hardness. Unless a sample took
// it, it's unknown.
pub proof fn blank_snow_is_never_inferred(pit: Pit, index: Size, mark: Int) {
  require index < pit.layers.size and pit.layers[index].span.has(mark)
  require pit.layers[index].snow.grain is none and pit.layers[index].snow.hardness is none

  claim if any sample in pit.samples { sample.span.has(mark) } {
    basis_at(pit, mark) is :sampled
  } else {
    basis_at(pit, mark) is :unknown
  }

  layers_are_in_order(pit)
}

pub proof fn finished_pit_has_no_unknown_snow(pit: Pit) {
  require every layer in pit.layers {
    layer.snow != Snow {} and any sample in pit.samples { layer.span.contains(sample.span) }
  }

  claim of_pit(pit).unknown == 0

  prove every mark in 0..pit.depth.units { basis_at(pit, mark) is not :unknown } by {
    layers_leave_no_gap(pit, Cm.units(mark))
  }
}

pub proof fn no_samples_give_no_water(pit: Pit) {
  require pit.samples.is_empty()

  claim of_pit(pit) == Water { unknown: pit.depth }
}
