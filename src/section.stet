// What the joined profile says about one stretch of the wall, whichever layers that's in.
import ./density { Density }
import ./measure { Span }
import ./pit { Pit }
import ./profile { Profile }
import ./temperature { RoughCelsius }
import ./water { SlicedPit, Water }

// `celsius` is at the middle. What's none isn't known.
pub data Section { celsius: RoughCelsius?, is_steep: Bool?, density: Density?, water: Water }

// A layer's density is from its own samples alone, though its water counts the mixed ones too.
pub fn of_layer(sliced: SlicedPit, index: Size) -> Section {
  require index < sliced.pit.layers.size

  claim describes(result, sliced.pit, sliced.pit.layers[index].span)
  claim result.density == Profile.new(sliced.pit).layers[index].density

  layer = sliced.pit.layers[index]
  Section {
    celsius: temperature.at_middle(sliced.pit.readings, layer.span),
    is_steep: temperature.is_steep_in(sliced.pit.readings, layer.span),
    density: density.of_layer(sliced.pit.samples, layer.span, layer.snow),
    water: sliced.water_in(layer.span),
  }
}

pub spec fn describes(section: Section, pit: Pit, span: Span) -> Bool {
  section.is_steep == temperature.steepness(pit.readings, span)
    and water.is_total(section.water, pit, span.top.units, span.bottom.units)
}
