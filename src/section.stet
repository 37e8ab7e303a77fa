// What all of a pit's records say about one stretch of the wall: a layer, on the screen or in the
// CSV, or a row of the grid.
import ./density { Density, KgPerCubicMetre }
import ./grid
import ./measure { Datum, Span, Thickness }
import ./pit { Pit }
import ./temperature { RoughCelsius }
import ./water { SlicedPit, Water }

// `celsius` is at the middle. What's none isn't known.
pub data Section { celsius: RoughCelsius?, is_steep: Bool?, density: Density?, water: Water }

// The density is the water over the thickness, to the nearest tenth, and a tie goes up. It's none
// if any of the snow is unknown.
pub fn of_span(sliced: SlicedPit, span: Span) -> Section {
  require span.bottom <= sliced.pit.depth

  claim describes(result, sliced.pit, span)
  claim (result.density is none) == (result.water.unknown > 0)
  claim if result.density is some(known) {
    millimetres = span.thickness().units
    -millimetres < 2 * (known.units * millimetres - result.water.amount.units) <= millimetres
  }

  held = sliced.water_in(span)
  millimetres = span.thickness().units
  bulk = KgPerCubicMetre.units((2 * held.amount.units + millimetres) / (2 * millimetres))
  Section {
    celsius: temperature.at_middle(sliced.pit.readings, span),
    is_steep: temperature.is_steep_in(sliced.pit.readings, span),
    density: if held.unknown == 0 { bulk } else { none },
    water: held,
  }
}

// A layer's density is from its own samples alone, though its water counts the mixed ones too.
pub fn of_layer(sliced: SlicedPit, index: Size) -> Section {
  require index < sliced.pit.layers.size

  claim describes(result, sliced.pit, sliced.pit.layers[index].span)
  claim {
    layer = sliced.pit.layers[index]
    result.density == density.of_layer(sliced.pit.samples, layer.span, layer.snow)
  }

  layer = sliced.pit.layers[index]
  own_density = density.of_layer(sliced.pit.samples, layer.span, layer.snow)
  Section { ..of_span(sliced, layer.span), density: own_density }
}

pub spec fn describes(section: Section, pit: Pit, span: Span) -> Bool {
  section.is_steep == temperature.steepness(pit.readings, span)
    and water.is_total(section.water, pit, span.top.units, span.bottom.units)
}

pub proof fn layers_add_up(sliced: SlicedPit, waters: [Water]) {
  require waters.size == sliced.pit.layers.size
  require every i, one in waters { one == of_layer(sliced, i).water }

  claim water.is_sum_of(water.of_pit(sliced.pit), waters)

  water.parts_add_up(sliced.pit, sliced.pit.layers.map(layer => layer.span), waters)
}

pub proof fn grid_adds_up(sliced: SlicedPit, step: Thickness, datum: Datum, waters: [Water]) {
  require waters.size == grid.rows(sliced.pit.depth, step, datum).size
  require every i, span in grid.rows(sliced.pit.depth, step, datum) {
    waters[i] == of_span(sliced, span).water
  }

  claim water.is_sum_of(water.of_pit(sliced.pit), waters)

  water.parts_add_up(sliced.pit, grid.rows(sliced.pit.depth, step, datum), waters)
}

// One millimetre that nobody weighed, in a layer that has no density, leaves a row with none.
pub proof fn unknown_snow_has_no_density(sliced: SlicedPit, span: Span, index: Size, mark: Int) {
  require span.bottom <= sliced.pit.depth and span.has(mark)
  require index < sliced.pit.layers.size and sliced.pit.layers[index].span.has(mark)
  require of_layer(sliced, index).density is none
  require every sample in sliced.pit.samples { not sample.span.has(mark) }

  claim of_span(sliced, span).density is none
  claim of_span(sliced, span).water.unknown > 0

  water.unweighed_snow_is_unknown(sliced.water_in(span), sliced.pit, span, index, mark)
}

// If only mixed samples reach a layer, they give it no density, and all that they took is mixed.
pub proof fn mixed_samples_are_not_its_own(sliced: SlicedPit, index: Size) {
  require index < sliced.pit.layers.size
  require every sample in sliced.pit.samples {
    not sliced.pit.layers[index].span.contains(sample.span)
  }

  claim {
    row = of_layer(sliced, index)
    row.density is none and row.water.inferred == 0 and row.water.mixed == row.water.sampled
  }

  water.straddlers_count_as_mixed(of_layer(sliced, index).water, sliced.pit, index)
}
