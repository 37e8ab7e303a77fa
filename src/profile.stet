// Joins a pit's series, which were taken at different depths, into one profile.
import ./measure { Span }
import ./pit { Pit }
import ./temperature { Gradient, RoughCelsius }

// What the other series say about one layer.
pub data LayerFacts { celsius: RoughCelsius?, has_steep_gradient: Bool }

// `layers` lines up with the pit's layers, and `gradients` with all but the last of its readings.
pub data Profile { layers: List<LayerFacts>, gradients: List<Gradient> }

pub fn Profile.new(pit: Pit) -> Profile {
  claim result.layers.size == pit.layers.size
  claim result.gradients == temperature.gradients(pit.readings)
  claim every i, facts in result.layers {
    facts.has_steep_gradient == is_steep_within(result.gradients, pit.layers[i].span)
  }

  gradients = temperature.gradients(pit.readings)
  layers = pit.layers.map(layer => LayerFacts {
    celsius: temperature.at_middle(pit.readings, layer.span),
    has_steep_gradient: is_steep_within(gradients, layer.span),
  })

  Profile { layers, gradients }
}

pub fn is_steep_within(gradients: [Gradient], span: Span) -> Bool {
  claim result == any gradient in gradients {
    gradient.is_steep()
      and max(gradient.span.top, span.top) < min(gradient.span.bottom, span.bottom)
  }

  gradients.any(gradient => gradient.is_steep() and gradient.span.overlaps(span))
}

// Returns the stretches of the wall that are steep, with those that touch joined into one.
pub fn Profile.steep_zones(self) -> List<Span> {
  var zones = List<Span>()
  for gradient in @gradients {
    if not gradient.is_steep() { continue }
    if zones.last()?.bottom == some(gradient.span.top) {
      zones[zones.size - 1].bottom = gradient.span.bottom
    } else {
      zones.push(gradient.span)
    }
  }

  zones
}
