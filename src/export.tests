// Each table is compared with the plain model, on either ruler.
import ./measure { Cm }
import ./wall { Stretch, Wall, chill_text, cm_text, rounded, tenths_text }
import ./water { Millimetres }

// Returns the lines below the header.
fn rows_of(model: Wall, table: Table, step: Thickness = 10) -> List<Text> {
  var printed = List<u8>()
  write(model.app().sheet, table, step, bytes => printed.extend(bytes))
  printed.utf8_lossy().lines()[1..].map(row => Text(row))
}

fn edges(model: Wall, stretch: Stretch) -> Text {
  "{model.position(stretch.top)},{model.position(stretch.bottom)}"
}

// The profile columns, with the density in tenths of a kg/m³.
fn profile_text(model: Wall, stretch: Stretch, tenths: Int?) -> Text {
  tally = model.tally(stretch)
  steep = match model.has_steep_snow(stretch) {
    some(true) => "yes"
    some(false) => "no"
    none => ""
  }

  // A tenth of a kg/m³ over one step is 0.0005 mm.
  amount = 5 * tally.density_sum
  amount_text = "{amount / 10_000}.{(amount % 10_000).zero_pad(4)}".without_trailing_zeros()
  cells: List<Text> = [
    model.middle_celsius(stretch),
    steep,
    tenths.map(value => tenths_text(value)) else "",
    cm_text(tally.sampled),
    cm_text(tally.mixed),
    cm_text(tally.inferred),
    cm_text(tally.unknown),
    if tally.unknown == stretch.steps().size { "" } else { amount_text },
  ]

  cells.join(",")
}

test "a layer's row has its own samples' density, and the water in each of its steps" (
  model: Wall,
) {
  layers = model.layers()
  expect rows_of(model, :layers) == List.filled_by(layers.size, index => {
    snow = match model.description(index + 1) {
      :both => "RG,P"
      :grain_only => "FC,"
      :hardness_only => ",F"
      :blank => ","
    }

    profile = profile_text(model, layers[index], model.layer_density(index + 1))
    "{index + 1},{edges(model, layers[index])},{snow},{profile}"
  })
}

// How many of the model's steps a row has. It may be more than the wall has.
type RowSize = Int where 1 <= it <= wall.steps + 1

test "the grid's rows start at the ruler's zero, and each has the water in its steps" (
  model: Wall,
  size: RowSize,
) {
  rows = wall.every_step()
    .chunks_by(step => (if model.datum is :surface { step } else { wall.steps - 1 - step }) / size)
  expect rows_of(model, :grid, Cm.units(5 * size)) == rows.map(steps => {
    stretch = Stretch { top: steps[0], bottom: steps[0] + steps.size }
    tally = model.tally(stretch)
    tenths: Int? = if tally.unknown == 0 { rounded(tally.density_sum, steps.size) } else { none }
    "{edges(model, stretch)},{profile_text(model, stretch, tenths)}"
  })
}

// Most of these cut through the model's steps.
type StepMm = Int where 1 <= it <= 5 * wall.steps + 10

test "the printed rows add up to the pit's own water and thicknesses" (model: Wall, step: StepMm) {
  rows = rows_of(model, each(:layers, :grid), Cm.units(step))
  var total = water.Water {}
  for row in rows {
    [.., sampled, mixed, inferred, unknown, amount] =
      row.split(',').list() else panic("too few cells")
    total.sampled += length_in(sampled)
    total.mixed += length_in(mixed)
    total.inferred += length_in(inferred)
    total.unknown += length_in(unknown)
    if amount != "" {
      total.amount += (Millimetres.read(amount) else panic("it isn't a number"))
    }
  }

  expect total == model.app().profile.water
}

fn length_in(cell: Str) -> Cm { Cm.read(cell) else panic("it isn't a length") }

test "a temperature's row has its place, and the gradient down to the next" (model: Wall) {
  readings = model.readings()
  expect rows_of(model, :temps) == List.filled_by(readings.size, index => {
    (edge, chill) = readings[index]
    celsius = chill_text(chill)
    (next_edge, next_chill) =
      readings.get(index + 1) else return "{model.position(edge)},{celsius},,"

    // A hundredth of a degree in one step is 2 °C/m.
    gradient = tenths_text(20 * (next_chill - chill).abs() / (next_edge - edge))
    "{model.position(edge)},{celsius},{gradient},{if model.is_steep(edge) { "yes" } else { "no" }}"
  })
}

test "a sample's row has its place, and every layer that it has snow from" (model: Wall) {
  expect rows_of(model, :samples) == model.samples().map(cut => {
    sources = model.sources(cut)
    (first, last) = (sources[0], sources[sources.size - 1])
    source = if first == last { "{first}" } else { "mixed {first}-{last}" }
    "{edges(model, cut.stretch())},1000,{cut.grams_text()},{tenths_text(cut.tenths)},{source}"
  })
}
