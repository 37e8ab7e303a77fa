// Density samples, and what they say about a stretch of the wall.
import json { Json }
import ./measure { Span }
import ./snow { Snow }

pub type Grams = Decimal(2)
pub type CubicCm = Decimal(1)
pub type KgPerCubicMetre = Decimal(1)

// A cubic metre, which is far more than any cutter holds.
pub const max_volume: CubicCm = 1_000_000

pub type Volume = CubicCm where 0 < it <= max_volume
pub type Mass = Grams where 0 < it <= 1_000_000
pub type Density = KgPerCubicMetre where 0 <= it <= 1000

// `span` is the stretch of the wall that the cutter took, and `mass` is that of the snow alone.
pub data Sample { span: Span, volume: Volume, mass: Mass }
  where is_no_denser_than_water(mass, volume), "is denser than water"

pub Sample is Json {
  volume as "volume_cm3"
  mass as "mass_g"
}

pub fn is_no_denser_than_water(mass: Mass, volume: Volume) -> Bool {
  mass.units <= 10 * volume.units
}

pub fn Sample.density(self) -> Density {
  // It's the nearest tenth of a kg/m³.
  claim 2 * (result.units * @volume.units - 1000 * @mass.units).abs() <= @volume.units

  KgPerCubicMetre.units((2000 * @mass.units + @volume.units) / (2 * @volume.units))
}

// Every sample counts equally, whatever the size of its cutter.
pub fn mean(samples: [Sample]) -> Density? {
  claim (result is none) == samples.is_empty()
  claim if result is some(known) { known.units == mean_tenths(samples) }

  if samples.is_empty() { return none }
  total = samples.sum(sample => sample.density().units)
  KgPerCubicMetre.units((2 * total + samples.size) / (2 * samples.size))
}

// The mean in tenths of a kg/m³. It's the nearest one, and a tie goes up.
pub spec fn mean_tenths(samples: [Sample]) -> Int {
  claim 0 <= result <= 10_000
  claim if samples.size > 0 {
    -samples.size < 2 * (result * samples.size - total_tenths(samples)) <= samples.size
  }

  if samples.size == 0 {
    0
  } else {
    (2 * total_tenths(samples) + samples.size) / (2 * samples.size)
  }
}

pub spec fn total_tenths(samples: [Sample]) -> Int { samples.sum(sample => sample.density().units) }

pub spec fn cut_inside(samples: [Sample], layer: Span) -> [Sample] {
  samples.filter(sample => layer.top <= sample.span.top and sample.span.bottom <= layer.bottom)
}

// Returns the density of a layer, from just the samples that were cut entirely inside it. A blank
// layer has none, since nobody has said that it's all one kind of snow.
pub fn of_layer(samples: [Sample], layer: Span, snow: Snow) -> Density? {
  claim (result is not none) == any sample in samples {
    snow != Snow {} and layer.top <= sample.span.top and sample.span.bottom <= layer.bottom
  }

  claim if result is some(known) { known.units == mean_tenths(cut_inside(samples, layer)) }

  if snow.is_blank() { return none }
  mean(samples.filter(sample => layer.contains(sample.span)))
}

// A sample that reaches outside a layer, by however little, has no effect on that layer's density.
pub proof fn outside_sample_is_ignored(samples: [Sample], index: Size, layer: Span, snow: Snow) {
  require index < samples.size
  require samples[index].span.top < layer.top or samples[index].span.bottom > layer.bottom

  claim of_layer(samples, layer, snow)
    == of_layer(samples[..index] + samples[index + 1..], layer, snow)
}

// A layer is never given a density that's lighter or heavier than all of its own samples.
pub proof fn layer_is_like_its_samples(
  samples: [Sample],
  layer: Span,
  snow: Snow,
  low: Density,
  high: Density,
) {
  require every sample in cut_inside(samples, layer) { low <= sample.density() <= high }

  claim if of_layer(samples, layer, snow) is some(known) { low <= known <= high }

  mean_is_like_its_samples(cut_inside(samples, layer), low, high)
}

pub proof fn mean_is_like_its_samples(samples: [Sample], low: Density, high: Density) {
  require every sample in samples { low <= sample.density() <= high }

  claim if samples.size > 0 { low.units <= mean_tenths(samples) <= high.units }
}
