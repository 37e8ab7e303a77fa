// Density samples, and what they say about a stretch of the wall.
import json { Json }
import ./measure { Span }

pub type Grams = Decimal(2)
pub type CubicCm = Decimal(1)
pub type KgPerCubicMetre = Decimal(1)

// A cubic metre, which is far more than any cutter holds.
pub const max_volume: CubicCm = 1_000_000

pub type Volume = CubicCm where 0 < it <= max_volume
pub type Mass = Grams where 0 < it <= 1_000_000
pub type Density = KgPerCubicMetre where 0 <= it <= 1000

// `span` is the stretch of the wall that the cutter took, and `mass` is that of the snow alone.
pub data Sample { span: Span, volume: Volume, mass: Mass }
  where is_no_denser_than_water(mass, volume), "is denser than water"

pub Sample is Json {
  volume as "volume_cm3"
  mass as "mass_g"
}

pub fn is_no_denser_than_water(mass: Mass, volume: Volume) -> Bool {
  mass.units <= 10 * volume.units
}

pub fn Sample.density(self) -> Density {
  // It's the nearest tenth of a kg/m³.
  claim 2 * (result.units * @volume.units - 1000 * @mass.units).abs() <= @volume.units

  KgPerCubicMetre.units((2000 * @mass.units + @volume.units) / (2 * @volume.units))
}

// Every sample counts equally, whatever the size of its cutter.
pub fn mean(samples: [Sample]) -> Density? {
  claim (result is none) == samples.is_empty()

  if samples.is_empty() { return none }
  total = samples.sum(sample => sample.density().units)
  KgPerCubicMetre.units((2 * total + samples.size) / (2 * samples.size))
}

// Returns the density of a layer, from just the samples that were cut entirely inside it.
pub fn of_layer(samples: [Sample], layer: Span) -> Density? {
  claim (result is not none) == any sample in samples {
    layer.top <= sample.span.top and sample.span.bottom <= layer.bottom
  }

  mean(samples.filter(sample => layer.contains(sample.span)))
}

// A sample that reaches outside a layer, by however little, has no effect on that layer's density.
pub proof fn outside_sample_is_ignored(samples: [Sample], index: Size, layer: Span) {
  require index < samples.size
  require samples[index].span.top < layer.top or samples[index].span.bottom > layer.bottom

  claim of_layer(samples, layer) == of_layer(samples[..index] + samples[index + 1..], layer)
}
