// Adding and deleting temperatures.
part of pit

// Returns the reading's index.
pub fn Pit.add_reading(edit self, reading: Reading) -> Size {
  claim succeeds
    == (reading.depth <= @depth and every other in old @readings { other.depth != reading.depth })
  claim if succeeds {
    @readings == (old @readings)[..result] + [reading] + (old @readings)[result..]
  }

  claim @depth == old @depth and @layers == old @layers and @samples == old @samples
  claim if fails { self == old self }

  if reading.depth > @depth { fail Conflict.below_floor }
  if @readings.any(other => other.depth == reading.depth) { fail Conflict.second_reading }
  index = @readings.find_where(other => other.depth > reading.depth) else @readings.size
  @readings.insert(index, reading)
  index
}

pub fn Pit.remove_reading(edit self, index: Size) {
  require index < @readings.size

  claim @readings == (old @readings)[..index] + (old @readings)[index + 1..]
  claim @depth == old @depth and @layers == old @layers and @samples == old @samples

  _ = @readings.remove(index)
}
