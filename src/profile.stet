// Joins a pit's series, which were taken at different depths, into one profile.
import ./density
import ./measure { Span }
import ./pit { Origin, Pit }
import ./section { Section }
import ./temperature { Gradient }
import ./water { SlicedPit, Water }

// `layers` lines up with the pit's layers, `origins` with its samples, and `gradients` with all but
// the last of its readings.
pub data Profile {
  layers: List<Section>,
  origins: List<Origin>,
  gradients: List<Gradient>,
  water: Water,
}

pub fn Profile.new(pit: Pit) -> Profile {
  claim result.layers.size == pit.layers.size
  claim result.origins == pit.samples.map(sample => pit.origin(sample))
  claim result.water == water.of_pit(pit)
  claim result.gradients == temperature.gradients(pit.readings)
  claim every i, facts in result.layers {
    section.describes(facts, pit, pit.layers[i].span)
      and facts.density == density.of_layer(pit.samples, pit.layers[i].span, pit.layers[i].snow)
  }

  // A layer is marked as steep exactly when one of the gradients that are marked reaches it.
  claim every i, facts in result.layers {
    span = pit.layers[i].span
    (facts.is_steep == some(true)) == any gradient in result.gradients {
      gradient.is_steep()
        and max(gradient.span.top, span.top) < min(gradient.span.bottom, span.bottom)
    }
  }

  sliced = SlicedPit(pit)
  Profile {
    layers: List.filled_by(pit.layers.size, index => section.of_layer(sliced, index)),
    origins: pit.samples.map(sample => pit.origin(sample)),
    gradients: temperature.gradients(pit.readings),
    water: sliced.total(),
  }
}

// Each of these lacks either a sample of its own or a description.
pub fn Profile.layers_without_density(self) -> List<Size> {
  claim every index in result { index < @layers.size }
  claim every i in 0..@layers.size { result.has(i) == (@layers[i].density is none) }

  var indexes = List<Size>()
  for index, facts in @layers {
    if facts.density is none { indexes.push(index) }
  }

  indexes
}

// Returns the stretches of the wall that are steep, with those that touch joined into one.
pub fn Profile.steep_zones(self) -> List<Span> {
  claim every mark: Int { is_in_zone(result, mark) == is_steep_at(@gradients, mark) }
  claim every i in 1..result.size { result[i - 1].bottom != result[i].top }

  var zones = List<Span>()
  for gradient in @gradients {
    if not gradient.is_steep() { continue }
    if zones.last()?.bottom == some(gradient.span.top) {
      zones[zones.size - 1].bottom = gradient.span.bottom
    } else {
      zones.push(gradient.span)
    }
  }

  zones
}

pub spec fn is_in_zone(zones: [Span], mark: Int) -> Bool {
  any zone in zones { zone.has(mark) }
}

pub spec fn is_steep_at(gradients: [Gradient], mark: Int) -> Bool {
  any gradient in gradients { gradient.is_steep() and gradient.span.has(mark) }
}

// A millimetre is in a steep zone exactly when the readings on either side of it differ steeply.
pub proof fn zones_are_the_steep_snow(pit: Pit, mark: Int) {
  claim is_in_zone(Profile.new(pit).steep_zones(), mark) == any i in 1..pit.readings.size {
    pit.readings[i - 1].depth.units <= mark < pit.readings[i].depth.units
      and temperature.changes_steeply(pit.readings[i - 1], pit.readings[i])
  }
}
