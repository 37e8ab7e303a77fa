// Why counting a slice at a time gives the same total as counting each millimetre.
part of water

// The slices run from the surface down to `depth`, and each begins where the one above it ends.
spec fn are_slices(slices: [PitSlice], pit: Pit, depth: Cm) -> Bool {
  (if slices.size == 0 {
    depth == 0
  } else {
    slices[0].span.top == 0 and slices[slices.size - 1].span.bottom == depth
  })
    and (every i in 1..slices.size { slices[i - 1].span.bottom == slices[i].span.top })
    and every slice in slices { is_true_of(slice, pit) }
}

// Each of the slice's millimetres counts as the slice says.
spec fn is_true_of(slice: PitSlice, pit: Pit) -> Bool {
  every mark in slice.span.top.units..slice.span.bottom.units {
    basis_at(pit, mark) == slice.basis
      and tenths_at(pit, mark) == slice.density.units
      and is_mixed_at(pit, mark) == slice.is_mixed
  }
}

// Every millimetre from `top` to `end` counts as the first one does.
spec fn is_uniform(pit: Pit, top: Int, end: Int) -> Bool {
  every mark in top..end {
    basis_at(pit, mark) == basis_at(pit, top)
      and tenths_at(pit, mark) == tenths_at(pit, top)
      and is_mixed_at(pit, mark) == is_mixed_at(pit, top)
  }
}

// The samples that give a layer its density.
spec fn credited_to(samples: [Sample], layer: Layer) -> [Sample] {
  if layer.snow == Snow {} { [] } else { density.cut_inside(samples, layer.span) }
}

spec fn has_straddler(samples: [Sample], layer: Span) -> Bool {
  any sample in samples { not layer.contains(sample.span) }
}

proof fn slice_is_uniform(pit: Pit, index: Size, samples: [Sample], slice: Span) {
  require index < pit.layers.size and pit.layers[index].span.contains(slice)
  require samples == pit.samples.filter(sample => sample.span.overlaps(pit.layers[index].span))
  require has_no_edge(samples, slice.top, slice.bottom)

  claim takers(pit, slice.top.units) == samples.filter(sample => sample.span.contains(slice))
  claim from_same_layer(pit, slice.top.units) == credited_to(samples, pit.layers[index])
  claim is_mixed_at(pit, slice.top.units)
    == has_straddler(takers(pit, slice.top.units), pit.layers[index].span)
  claim is_uniform(pit, slice.top.units, slice.bottom.units)

  mark_is_like_slice(pit, index, samples, slice, slice.top.units)
  prove every mark in slice.top.units..slice.bottom.units {
    takers(pit, mark) == takers(pit, slice.top.units)
      and from_same_layer(pit, mark) == from_same_layer(pit, slice.top.units)
      and is_mixed_at(pit, mark) == is_mixed_at(pit, slice.top.units)
  } by {
    mark_is_like_slice(pit, index, samples, slice, mark)
  }
}

proof fn mark_is_like_slice(pit: Pit, index: Size, samples: [Sample], slice: Span, mark: Int) {
  require index < pit.layers.size and pit.layers[index].span.contains(slice)
  require samples == pit.samples.filter(sample => sample.span.overlaps(pit.layers[index].span))
  require has_no_edge(samples, slice.top, slice.bottom)
  require slice.has(mark)

  claim takers(pit, mark) == samples.filter(sample => sample.span.contains(slice))
  claim from_same_layer(pit, mark) == credited_to(samples, pit.layers[index])
  claim is_mixed_at(pit, mark) == has_straddler(takers(pit, mark), pit.layers[index].span)

  layer = pit.layers[index].span
  layers_are_in_order(pit)
  prove every sample in pit.samples {
    shares_layer(pit, sample, mark)
      == (pit.layers[index].snow != Snow {} and layer.contains(sample.span))
  }

  filter_twice(
    pit.samples,
    sample => sample.span.overlaps(layer),
    sample => sample.span.contains(slice),
    sample => sample.span.has(mark),
  )

  if pit.layers[index].snow == Snow {} { return }
  filter_twice(
    pit.samples,
    sample => sample.span.overlaps(layer),
    sample => layer.top <= sample.span.top and sample.span.bottom <= layer.bottom,
    sample => shares_layer(pit, sample, mark),
  )
}

proof fn filter_twice(
  samples: [Sample],
  first: fn(Sample) -> Bool,
  second: fn(Sample) -> Bool,
  both: fn(Sample) -> Bool,
) {
  require every sample in samples { both(sample) == (first(sample) and second(sample)) }

  claim samples.filter(first).filter(second) == samples.filter(both)
}

proof fn total_grows(before: Water, after: Water, pit: Pit, start: Int, slice: PitSlice) {
  require start <= slice.span.top.units and is_true_of(slice, pit)
  require is_total(before, pit, start, slice.span.top.units)
  require after.amount == before.amount + held_by(slice.span, slice.density)
  require after.sampled == before.sampled + slice.counted_as(:sampled)
  require after.mixed == before.mixed + if slice.is_mixed { slice.span.thickness() } else { 0 }
  require after.inferred == before.inferred + slice.counted_as(:inferred)
  require after.unknown == before.unknown + slice.counted_as(:unknown)

  claim is_total(after, pit, start, slice.span.bottom.units)

  range_list_join(start, slice.span.top.units, slice.span.bottom.units)
  marks = range_list(slice.span.top.units, slice.span.bottom.units)
  sum_bounds(marks, mark => tenths_at(pit, mark), slice.density.units, slice.density.units)
  prove marks.count(mark => basis_at(pit, mark) is :sampled) == slice.counted_as(:sampled).units
  prove marks.count(mark => basis_at(pit, mark) is :inferred) == slice.counted_as(:inferred).units
  prove marks.count(mark => basis_at(pit, mark) is :unknown) == slice.counted_as(:unknown).units
}

spec fn PitSlice.counted_as(self, basis: Basis) -> Cm {
  if @basis == basis { @span.thickness() } else { 0 }
}

proof fn first_parts_add_up(pit: Pit, spans: [Span], parts: [Water], count: Size) {
  require measure.tile(spans, pit.depth) and 0 < count <= spans.size == parts.size
  require every i, span in spans { is_total(parts[i], pit, span.top.units, span.bottom.units) }

  claim {
    marks = range_list(0, spans[count - 1].bottom.units)
    first = parts[..count]
    first.sum(one => one.amount.units) == marks.sum(mark => tenths_at(pit, mark))
      and first.sum(one => one.sampled.units)
        == marks.count(mark => basis_at(pit, mark) is :sampled)
      and first.sum(one => one.mixed.units) == marks.count(mark => is_mixed_at(pit, mark))
      and first.sum(one => one.inferred.units)
        == marks.count(mark => basis_at(pit, mark) is :inferred)
      and first.sum(one => one.unknown.units)
        == marks.count(mark => basis_at(pit, mark) is :unknown)
  }

  if count > 1 { first_parts_add_up(pit, spans, parts, count - 1) }
  range_list_join(0, spans[count - 1].top.units, spans[count - 1].bottom.units)
}

pub proof fn unweighed_snow_is_unknown(water: Water, pit: Pit, span: Span, index: Size, mark: Int) {
  require is_total(water, pit, span.top.units, span.bottom.units) and span.has(mark)
  require index < pit.layers.size and pit.layers[index].span.has(mark)
  require density.of_layer(pit.samples, pit.layers[index].span, pit.layers[index].snow) is none
  require every sample in pit.samples { not sample.span.has(mark) }

  claim water.unknown > 0

  layers_are_in_order(pit)
  prove basis_at(pit, mark) is :unknown
  prove range_list(span.top.units, span.bottom.units)[mark - span.top.units] == mark
}

pub proof fn straddlers_count_as_mixed(water: Water, pit: Pit, index: Size) {
  require index < pit.layers.size
  require is_total(
    water,
    pit,
    pit.layers[index].span.top.units,
    pit.layers[index].span.bottom.units,
  )
  require every sample in pit.samples { not pit.layers[index].span.contains(sample.span) }

  claim water.inferred == 0 and water.mixed == water.sampled

  layers_are_in_order(pit)
  marks = range_list(pit.layers[index].span.top.units, pit.layers[index].span.bottom.units)
  prove every mark in marks { basis_at(pit, mark) is not :inferred }
  prove every mark in marks { is_mixed_at(pit, mark) == (basis_at(pit, mark) is :sampled) }
}

proof fn sum_is_like_the_samples(pit: Pit, low: Density, high: Density, end: Size) {
  require every sample in pit.samples { low <= sample.density() <= high }

  claim {
    marks = range_list(0, end)
    known = marks.count(mark => basis_at(pit, mark) is :sampled)
      + marks.count(mark => basis_at(pit, mark) is :inferred)
    low.units * known <= marks.sum(mark => tenths_at(pit, mark)) <= high.units * known
  }

  if end > 0 {
    sum_is_like_the_samples(pit, low, high, end - 1)
    density.mean_is_like_its_samples(takers(pit, end - 1), low, high)
    density.mean_is_like_its_samples(from_same_layer(pit, end - 1), low, high)
  }
}
