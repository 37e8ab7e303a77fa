// Why counting a slice at a time gives the same total as counting each millimetre.
part of water

// Every millimetre from `top` to `end` counts as the first one does.
spec fn is_uniform(pit: Pit, top: Int, end: Int) -> Bool {
  every mark in top..end {
    basis_at(pit, mark) == basis_at(pit, top) and tenths_at(pit, mark) == tenths_at(pit, top)
  }
}

// The samples that give a layer its density.
spec fn credited_to(samples: [Sample], layer: Layer) -> [Sample] {
  if layer.snow == Snow {} { [] } else { density.cut_inside(samples, layer.span) }
}

proof fn slice_is_uniform(pit: Pit, index: Size, samples: [Sample], slice: Span) {
  require index < pit.layers.size and pit.layers[index].span.contains(slice)
  require samples == pit.samples.filter(sample => sample.span.overlaps(pit.layers[index].span))
  require has_no_edge(samples, slice.top, slice.bottom)

  claim takers(pit, slice.top.units) == samples.filter(sample => sample.span.contains(slice))
  claim from_same_layer(pit, slice.top.units) == credited_to(samples, pit.layers[index])
  claim is_uniform(pit, slice.top.units, slice.bottom.units)

  mark_is_like_slice(pit, index, samples, slice, slice.top.units)
  prove every mark in slice.top.units..slice.bottom.units {
    takers(pit, mark) == takers(pit, slice.top.units)
      and from_same_layer(pit, mark) == from_same_layer(pit, slice.top.units)
  } by {
    mark_is_like_slice(pit, index, samples, slice, mark)
  }
}

proof fn mark_is_like_slice(pit: Pit, index: Size, samples: [Sample], slice: Span, mark: Int) {
  require index < pit.layers.size and pit.layers[index].span.contains(slice)
  require samples == pit.samples.filter(sample => sample.span.overlaps(pit.layers[index].span))
  require has_no_edge(samples, slice.top, slice.bottom)
  require slice.has(mark)

  claim takers(pit, mark) == samples.filter(sample => sample.span.contains(slice))
  claim from_same_layer(pit, mark) == credited_to(samples, pit.layers[index])

  layer = pit.layers[index].span
  layers_are_in_order(pit)
  prove every sample in pit.samples {
    shares_layer(pit, sample, mark)
      == (pit.layers[index].snow != Snow {} and layer.contains(sample.span))
  }

  filter_twice(
    pit.samples,
    sample => sample.span.overlaps(layer),
    sample => sample.span.contains(slice),
    sample => sample.span.has(mark),
  )

  if pit.layers[index].snow == Snow {} { return }
  filter_twice(
    pit.samples,
    sample => sample.span.overlaps(layer),
    sample => layer.top <= sample.span.top and sample.span.bottom <= layer.bottom,
    sample => shares_layer(pit, sample, mark),
  )
}

proof fn filter_twice(
  samples: [Sample],
  first: fn(Sample) -> Bool,
  second: fn(Sample) -> Bool,
  both: fn(Sample) -> Bool,
) {
  require every sample in samples { both(sample) == (first(sample) and second(sample)) }

  claim samples.filter(first).filter(second) == samples.filter(both)
}

proof fn total_grows(before: Water, after: Water, pit: Pit, top: Int, end: Int) {
  require 0 <= top <= end and is_total(before, pit, top) and is_uniform(pit, top, end)
  require after.amount.units == before.amount.units + tenths_at(pit, top) * (end - top)
  require after.sampled.units
    == before.sampled.units + if basis_at(pit, top) is :sampled { end - top } else { 0 }
  require after.inferred.units
    == before.inferred.units + if basis_at(pit, top) is :inferred { end - top } else { 0 }
  require after.unknown.units
    == before.unknown.units + if basis_at(pit, top) is :unknown { end - top } else { 0 }

  claim is_total(after, pit, end)

  range_list_join(0, top, end)
  marks = range_list(top, end)
  sum_bounds(marks, mark => tenths_at(pit, mark), tenths_at(pit, top), tenths_at(pit, top))
  prove marks.count(mark => basis_at(pit, mark) is :sampled)
    == if basis_at(pit, top) is :sampled { end - top } else { 0 }
  prove marks.count(mark => basis_at(pit, mark) is :inferred)
    == if basis_at(pit, top) is :inferred { end - top } else { 0 }
  prove marks.count(mark => basis_at(pit, mark) is :unknown)
    == if basis_at(pit, top) is :unknown { end - top } else { 0 }
}

proof fn sum_is_like_the_samples(pit: Pit, low: Density, high: Density, end: Size) {
  require every sample in pit.samples { low <= sample.density() <= high }

  claim {
    marks = range_list(0, end)
    known = marks.count(mark => basis_at(pit, mark) is :sampled)
      + marks.count(mark => basis_at(pit, mark) is :inferred)
    low.units * known <= marks.sum(mark => tenths_at(pit, mark)) <= high.units * known
  }

  if end > 0 {
    sum_is_like_the_samples(pit, low, high, end - 1)
    density.mean_is_like_its_samples(takers(pit, end - 1), low, high)
    density.mean_is_like_its_samples(from_same_layer(pit, end - 1), low, high)
  }
}
