// How much water a pit's snow holds.
//
// Snow that a cutter took counts at that sample's density, even if the sample straddles layers, and
// at the mean where samples overlap. Other snow counts at its layer's density. If its layer has
// none, it's left out and reported as unknown.
import ./density { Density, Sample }
import ./measure { Cm, Length, Span }
import ./pit { Layer, Pit, layers_are_in_order, layers_leave_no_gap }
import ./snow { Snow }

part proofs/water

// A millimetre of water is a kilogram on each square metre. Four places make every sum exact.
pub type Millimetres = Decimal(4)

// The lengths say how much of the wall was counted in each way. `mixed` is the part of `sampled`
// that at least one straddling sample took.
pub data Water {
  amount: Millimetres = 0,
  sampled: Cm = 0,
  mixed: Cm = 0,
  inferred: Cm = 0,
  unknown: Cm = 0,
}

// Claims use this to name the whole pit's water. Code that has the slices asks them for their
// total.
pub fn of_pit(pit: Pit) -> Water {
  claim accounts_for(result, pit.depth)
  claim is_total(result, pit, 0, pit.depth.units)

  SlicedPit(pit).total()
}

// Snow that all counts in the same way. If it's unknown, `density` is 0, so it adds no water.
data PitSlice { span: Span, basis: Basis, density: Density, is_mixed: Bool = false }

// A pit that's cut at every edge of a layer or a sample. How each slice counts is settled once, so
// it doesn't depend on which stretches of the wall are asked about.
pub type SlicedPit { pub readonly pit: Pit, slices: List<PitSlice> }
  claim are_slices(@slices, @pit, @pit.depth)

pub fn SlicedPit.new(pit: Pit) -> SlicedPit {
  claim result.pit == pit

  var slices = List<PitSlice>()
  for index in 0..pit.layers.size { slice_layer(edit slices, pit, index) }

  SlicedPit { pit, slices }
}

pub fn SlicedPit.total(self) -> Water { @water_in(Span { top: 0, bottom: @pit.depth }) }

pub fn SlicedPit.water_in(self, span: Span) -> Water {
  require span.bottom <= @pit.depth

  claim accounts_for(result, span.thickness())
  claim is_total(result, @pit, span.top.units, span.bottom.units)

  var water = Water {}, top = span.top
  var index = @slices.partition_point(slice => slice.span.bottom <= span.top)
  while top < span.bottom {
    invariant span.top <= top <= span.bottom and accounts_for(water, top - span.top)
    invariant is_total(water, @pit, span.top.units, top.units)
    invariant if top < span.bottom { index < @slices.size and @slices[index].span.has(top.units) }

    slice = @slices[index]
    piece = Span { top, bottom: min(slice.span.bottom, span.bottom) }
    spec before = water
    water.amount += held_by(piece, slice.density)
    match slice.basis {
      :sampled => water.sampled += piece.thickness()
      :inferred => water.inferred += piece.thickness()
      :unknown => water.unknown += piece.thickness()
    }

    if slice.is_mixed { water.mixed += piece.thickness() }
    proof total_grows(before, water, @pit, span.top.units, PitSlice { ..slice, span: piece })
    top = piece.bottom
    index += 1
  }

  water
}

// All of this much snow is counted in just one way, and there's no more water than would fill the
// part that has a density.
pub spec fn accounts_for(water: Water, thickness: Cm) -> Bool {
  0 <= water.mixed <= water.sampled
    and water.inferred >= 0
    and water.unknown >= 0
    and water.sampled + water.inferred + water.unknown == thickness
    and 0 <= water.amount.units <= 10_000 * (water.sampled.units + water.inferred.units)
}

// It's what you get by counting each millimetre of the wall by itself, from `top` down to `end`.
pub spec fn is_total(water: Water, pit: Pit, top: Int, end: Int) -> Bool {
  marks = range_list(top, end)
  water.amount.units == marks.sum(mark => tenths_at(pit, mark))
    and water.sampled.units == marks.count(mark => basis_at(pit, mark) is :sampled)
    and water.mixed.units == marks.count(mark => is_mixed_at(pit, mark))
    and water.inferred.units == marks.count(mark => basis_at(pit, mark) is :inferred)
    and water.unknown.units == marks.count(mark => basis_at(pit, mark) is :unknown)
}

type Basis = sampled | inferred | unknown

spec fn basis_at(pit: Pit, mark: Int) -> Basis {
  if takers(pit, mark).size > 0 { return :sampled }
  if from_same_layer(pit, mark).size > 0 { :inferred } else { :unknown }
}

// The density that a millimetre counts at, in tenths of a kg/m³.
spec fn tenths_at(pit: Pit, mark: Int) -> Int {
  match basis_at(pit, mark) {
    :sampled => density.mean_tenths(takers(pit, mark))
    :inferred => density.mean_tenths(from_same_layer(pit, mark))
    :unknown => 0
  }
}

// Whether this millimetre was taken by a sample that's inside no layer.
spec fn is_mixed_at(pit: Pit, mark: Int) -> Bool {
  any sample in pit.samples {
    sample.span.has(mark) and every layer in pit.layers { not layer.span.contains(sample.span) }
  }
}

// The samples that took this millimetre.
spec fn takers(pit: Pit, mark: Int) -> [Sample] {
  pit.samples.filter(sample => sample.span.has(mark))
}

// The samples that were cut entirely inside this millimetre's layer, if that's described.
spec fn from_same_layer(pit: Pit, mark: Int) -> [Sample] {
  pit.samples.filter(sample => shares_layer(pit, sample, mark))
}

spec fn shares_layer(pit: Pit, sample: Sample, mark: Int) -> Bool {
  any layer in pit.layers {
    layer.span.has(mark) and layer.snow != Snow {} and layer.span.contains(sample.span)
  }
}

// Goes down the layer in slices that no sample begins or ends inside.
fn slice_layer(edit slices: List<PitSlice>, pit: Pit, index: Size) {
  require index < pit.layers.size
  proved require are_slices(slices, pit, pit.layers[index].span.top)

  claim are_slices(slices, pit, pit.layers[index].span.bottom)

  layer = pit.layers[index].span
  samples = pit.samples.filter(sample => sample.span.overlaps(layer))
  layer_density = density.of_layer(samples, layer, pit.layers[index].snow)
  var top = layer.top
  while top < layer.bottom {
    invariant layer.top <= top <= layer.bottom and are_slices(slices, pit, top)

    span = Span { top, bottom: next_edge(samples, top, layer.bottom) }
    proof slice_is_uniform(pit, index, samples, span)
    covering = samples.filter(sample => sample.span.contains(span))
    if density.mean(covering) is some(measured) {
      is_mixed = covering.any(sample => not layer.contains(sample.span))
      slices.push(PitSlice { span, basis: :sampled, density: measured, is_mixed })
    } else if layer_density is some(typical) {
      slices.push(PitSlice { span, basis: :inferred, density: typical })
    } else {
      slices.push(PitSlice { span, basis: :unknown, density: 0 })
    }

    top = span.bottom
  }
}

// Returns the first depth below `depth` where a sample begins or ends, or `limit` if that's sooner.
fn next_edge(samples: [Sample], depth: Length, limit: Length) -> Length {
  require depth < limit

  claim depth < result <= limit
  claim has_no_edge(samples, depth, result)

  var nearest = limit
  for sample in samples {
    edge = if sample.span.top > depth { sample.span.top } else { sample.span.bottom }
    if depth < edge < nearest { nearest = edge }
  }

  nearest
}

// A tenth of a kg/m³ over a millimetre is a ten-thousandth of a kilogram on a square metre.
fn held_by(slice: Span, snow_density: Density) -> Millimetres {
  Millimetres.units(snow_density.units * slice.thickness().units)
}

spec fn has_no_edge(samples: [Sample], top: Length, bottom: Length) -> Bool {
  every sample in samples {
    not top < sample.span.top < bottom and not top < sample.span.bottom < bottom
  }
}

// Water is neither made up nor lost. The snow that has a density holds no less than it would at the
// lightest sample's, and no more than at the heaviest's.
pub proof fn total_is_like_the_samples(pit: Pit, low: Density, high: Density) {
  require every sample in pit.samples { low <= sample.density() <= high }

  claim {
    water = of_pit(pit)
    known = water.sampled.units + water.inferred.units
    low.units * known <= water.amount.units <= high.units * known
  }

  sum_is_like_the_samples(pit, low, high, pit.depth.units)
}

// However the wall is divided, its parts add up to the pit's own total.
pub proof fn parts_add_up(pit: Pit, spans: [Span], parts: [Water]) {
  require measure.tile(spans, pit.depth) and parts.size == spans.size
  require every i, span in spans { is_total(parts[i], pit, span.top.units, span.bottom.units) }

  claim is_sum_of(of_pit(pit), parts)

  first_parts_add_up(pit, spans, parts, spans.size)
}

pub spec fn is_sum_of(whole: Water, parts: [Water]) -> Bool {
  whole.amount.units == parts.sum(one => one.amount.units)
    and whole.sampled.units == parts.sum(one => one.sampled.units)
    and whole.mixed.units == parts.sum(one => one.mixed.units)
    and whole.inferred.units == parts.sum(one => one.inferred.units)
    and whole.unknown.units == parts.sum(one => one.unknown.units)
}

// Nothing is inferred for snow that has neither a grain shape nor a hardness. Unless a sample took
// it, it's unknown.
pub proof fn blank_snow_is_never_inferred(pit: Pit, index: Size, mark: Int) {
  require index < pit.layers.size and pit.layers[index].span.has(mark)
  require pit.layers[index].snow.grain is none and pit.layers[index].snow.hardness is none

  claim if any sample in pit.samples { sample.span.has(mark) } {
    basis_at(pit, mark) is :sampled
  } else {
    basis_at(pit, mark) is :unknown
  }

  layers_are_in_order(pit)
}

pub proof fn finished_pit_has_no_unknown_snow(pit: Pit) {
  require every layer in pit.layers {
    layer.snow != Snow {} and any sample in pit.samples { layer.span.contains(sample.span) }
  }

  claim of_pit(pit).unknown == 0

  prove every mark in 0..pit.depth.units { basis_at(pit, mark) is not :unknown } by {
    layers_leave_no_gap(pit, Cm.units(mark))
  }
}

pub proof fn no_samples_give_no_water(pit: Pit) {
  require pit.samples.is_empty()

  claim of_pit(pit) == Water { unknown: pit.depth }
}
