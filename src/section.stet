// What the joined profile says about one stretch of the wall, whichever layers that's in.
import ./density { Density, KgPerCubicMetre }
import ./measure { Span }
import ./pit { Pit }
import ./profile { Profile }
import ./temperature { RoughCelsius }
import ./water { SlicedPit, Water }

// `celsius` is at the middle. What's none isn't known.
pub data Section { celsius: RoughCelsius?, is_steep: Bool?, density: Density?, water: Water }

// The density is the water over the thickness, to the nearest tenth, and a tie goes up. It's none
// if any of the snow is unknown.
pub fn of_span(sliced: SlicedPit, span: Span) -> Section {
  require span.bottom <= sliced.pit.depth

  claim describes(result, sliced.pit, span)
  claim (result.density is none) == (result.water.unknown > 0)
  claim if result.density is some(known) {
    millimetres = span.thickness().units
    -millimetres < 2 * (known.units * millimetres - result.water.amount.units) <= millimetres
  }

  held = sliced.water_in(span)
  millimetres = span.thickness().units
  bulk = KgPerCubicMetre.units((2 * held.amount.units + millimetres) / (2 * millimetres))
  Section {
    celsius: temperature.at_middle(sliced.pit.readings, span),
    is_steep: temperature.is_steep_in(sliced.pit.readings, span),
    density: if held.unknown == 0 { bulk } else { none },
    water: held,
  }
}

// A layer's density is from its own samples alone, though its water counts the mixed ones too.
pub fn of_layer(sliced: SlicedPit, index: Size) -> Section {
  require index < sliced.pit.layers.size

  claim describes(result, sliced.pit, sliced.pit.layers[index].span)
  claim result.density == Profile.new(sliced.pit).layers[index].density

  layer = sliced.pit.layers[index]
  own_density = density.of_layer(sliced.pit.samples, layer.span, layer.snow)
  Section { ..of_span(sliced, layer.span), density: own_density }
}

pub spec fn describes(section: Section, pit: Pit, span: Span) -> Bool {
  section.is_steep == temperature.steepness(pit.readings, span)
    and water.is_total(section.water, pit, span.top.units, span.bottom.units)
}
