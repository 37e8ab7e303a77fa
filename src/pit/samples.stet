// Keeping the samples in order as they're added, edited and deleted.
part of pit

// Whether the samples are in the order of their tops. A file that was edited by hand may list them
// in any order, so this isn't true of every pit.
pub spec fn Pit.has_sorted_samples(self) -> Bool {
  every i in 1..@samples.size { @samples[i - 1].span.top <= @samples[i].span.top }
}

// Samples with the same top keep their order.
pub fn Pit.sort_samples(edit self) {
  claim @has_sorted_samples() and is_permutation(@samples, old @samples)
  claim @depth == old @depth and @layers == old @layers and @readings == old @readings

  @samples.sort_by(sample => sample.span.top)
}

// Returns the sample's index. Samples may overlap, since they can be cut side by side.
pub fn Pit.add_sample(edit self, sample: Sample) -> Size {
  claim succeeds == (sample.span.bottom <= @depth)
  claim if succeeds {
    @samples == (old @samples)[..result] + [sample] + (old @samples)[result..]
  }

  claim if (old self).has_sorted_samples() { @has_sorted_samples() }
  claim @depth == old @depth and @layers == old @layers and @readings == old @readings
  claim if fails { self == old self }

  if sample.span.bottom > @depth { fail Conflict.below_floor }
  index = @samples.find_where(other => other.span.top > sample.span.top) else @samples.size
  @samples.insert(index, sample)
  index
}

// Returns the sample's new index. Unless it has moved, it keeps its place among those beside it.
pub fn Pit.change_sample(edit self, index: Size, sample: Sample) -> Size {
  require index < @samples.size

  claim succeeds == (sample.span.bottom <= @depth)
  claim @samples.size == old @samples.size
  claim if succeeds { result < @samples.size and @samples[result] == sample }
  claim if succeeds { @samples.without(result) == (old @samples).without(index) }
  claim if (old self).has_sorted_samples() { @has_sorted_samples() }
  claim @depth == old @depth and @layers == old @layers and @readings == old @readings
  claim if fails { self == old self }

  if sample.span.bottom > @depth { fail Conflict.below_floor }
  if sample.span.top == @samples[index].span.top {
    @samples[index] = sample
    return index
  }

  @remove_sample(index)
  @add_sample(sample)
}

pub fn Pit.remove_sample(edit self, index: Size) {
  require index < @samples.size

  claim @samples == (old @samples)[..index] + (old @samples)[index + 1..]
  claim if (old self).has_sorted_samples() { @has_sorted_samples() }
  claim @depth == old @depth and @layers == old @layers and @readings == old @readings

  _ = @samples.remove(index)
}
