// Each table is compared with the plain model, on either ruler.
import ./measure { Cm }
import ./wall { Cut, Stretch, Wall, cm_text }
import ./water { Millimetres }

// Returns the lines below the header.
fn rows_of(model: Wall, table: Table, step: Thickness = 10) -> List<Text> {
  var printed = List<u8>()
  write(model.app().sheet, table, step, bytes => printed.extend(bytes))
  printed.utf8_lossy().lines()[1..].map(row => Text(row))
}

fn tenths_text(tenths: Int) -> Text { "{tenths / 10}.{tenths % 10}" }

fn edges(model: Wall, stretch: Stretch) -> Text {
  "{model.position(stretch.top)},{model.position(stretch.bottom)}"
}

// To the nearest whole number, with a tie going up.
fn rounded(total: Int, count: Int) -> Int {
  total / count + if 2 * (total % count) >= count { 1 } else { 0 }
}

// In tenths of a kg/m³.
fn mean_of(cuts: [Cut]) -> Int? {
  if cuts.is_empty() { none } else { rounded(10 * cuts.sum(cut => cut.kg), cuts.size) }
}

fn takers(model: Wall, step: Int) -> List<Cut> { model.cuts.filter(cut => cut.stretch().has(step)) }

// The density that a step counts at, or none if it's unknown.
fn tenths_at(model: Wall, step: Int) -> Int? {
  number = 1 + model.layers().count(layer => layer.bottom <= step)
  mean_of(takers(model, step)) else mean_of(model.credited_samples(number))
}

fn middle_celsius(model: Wall, stretch: Stretch) -> Text {
  middle = stretch.top + stretch.bottom  // in half steps
  upper = model.readings().last_where(reading => 2 * reading.0 <= middle) else return ""
  lower = model.readings().first_where(reading => 2 * reading.0 >= middle) else return ""
  apart = 2 * (lower.0 - upper.0)
  chill = if apart == 0 {
    rounded(upper.1, 10)
  } else {
    rounded(upper.1 * apart + (lower.1 - upper.1) * (middle - 2 * upper.0), 10 * apart)
  }

  if chill == 0 { "0.0" } else { "-{tenths_text(chill)}" }
}

fn steep_text(model: Wall, stretch: Stretch) -> Str {
  if stretch.steps().any(step => model.is_steep(step)) { return "yes" }
  is_between = model.chills.any(reading => reading.0 <= stretch.top)
    and model.chills.any(reading => reading.0 >= stretch.bottom)
  if is_between { "no" } else { "" }
}

// The profile columns, with the density in tenths of a kg/m³.
fn profile_text(model: Wall, stretch: Stretch, tenths: Int?) -> Text {
  steps = stretch.steps()
  known = steps.filter_map(step => tenths_at(model, step))
  sampled = steps.count(step => not takers(model, step).is_empty())
  mixed = steps.count(step => takers(model, step).any(cut => model.sources(cut).size > 1))

  // A tenth of a kg/m³ over one step is 0.0005 mm.
  amount = 5 * known.sum()
  amount_text = "{amount / 10_000}.{(amount % 10_000).zero_pad(4)}".without_trailing_zeros()
  cells: List<Text> = [
    middle_celsius(model, stretch),
    steep_text(model, stretch),
    tenths.map(value => tenths_text(value)) else "",
    cm_text(sampled),
    cm_text(mixed),
    cm_text(known.size - sampled),
    cm_text(steps.size - known.size),
    if known.is_empty() { "" } else { amount_text },
  ]

  cells.join(",")
}

test "a layer's row has its own samples' density, and the water in each of its steps" (
  model: Wall,
) {
  layers = model.layers()
  expect rows_of(model, :layers) == List.filled_by(layers.size, index => {
    snow = match model.description(index + 1) {
      :both => "RG,P"
      :grain_only => "FC,"
      :hardness_only => ",F"
      :blank => ","
    }

    profile = profile_text(model, layers[index], mean_of(model.credited_samples(index + 1)))
    "{index + 1},{edges(model, layers[index])},{snow},{profile}"
  })
}

// How many of the model's steps a row has. It may be more than the wall has.
type RowSize = Int where 1 <= it <= wall.steps + 1

test "the grid's rows start at the ruler's zero, and each has the water in its steps" (
  model: Wall,
  size: RowSize,
) {
  rows = wall.every_step()
    .chunks_by(step => (if model.datum is :surface { step } else { wall.steps - 1 - step }) / size)
  expect rows_of(model, :grid, Cm.units(5 * size)) == rows.map(steps => {
    stretch = Stretch { top: steps[0], bottom: steps[0] + steps.size }
    known = steps.filter_map(step => tenths_at(model, step))
    tenths: Int? = if known.size == steps.size { rounded(known.sum(), steps.size) } else { none }
    "{edges(model, stretch)},{profile_text(model, stretch, tenths)}"
  })
}

// Most of these cut through the model's steps.
type StepMm = Int where 1 <= it <= 110

test "the printed rows add up to the pit's own water and thicknesses" (model: Wall, step: StepMm) {
  rows = rows_of(model, each(:layers, :grid), Cm.units(step))
  var total = water.Water {}
  for row in rows {
    [.., sampled, mixed, inferred, unknown, amount] =
      row.split(',').list() else panic("too few cells")
    total.sampled += length_in(sampled)
    total.mixed += length_in(mixed)
    total.inferred += length_in(inferred)
    total.unknown += length_in(unknown)
    if amount != "" {
      total.amount += (Millimetres.read(amount) else panic("it isn't a number"))
    }
  }

  expect total == model.app().profile.water
}

fn length_in(cell: Str) -> Cm { Cm.read(cell) else panic("it isn't a length") }

test "a temperature's row has its place, and the gradient down to the next" (model: Wall) {
  readings = model.readings()
  expect rows_of(model, :temps) == List.filled_by(readings.size, index => {
    (edge, chill) = readings[index]
    celsius = if chill == 0 { "0.00" } else { "-0.{chill.zero_pad(2)}" }
    (next_edge, next_chill) =
      readings.get(index + 1) else return "{model.position(edge)},{celsius},,"

    // A hundredth of a degree in one step is 2 °C/m.
    gradient = tenths_text(20 * (next_chill - chill).abs() / (next_edge - edge))
    "{model.position(edge)},{celsius},{gradient},{if model.is_steep(edge) { "yes" } else { "no" }}"
  })
}

test "a sample's row has its place, and every layer that it has snow from" (model: Wall) {
  expect rows_of(model, :samples) == model.samples().map(cut => {
    sources = model.sources(cut)
    (first, last) = (sources[0], sources[sources.size - 1])
    source = if first == last { "{first}" } else { "mixed {first}-{last}" }
    "{edges(model, cut.stretch())},1000,{cut.kg},{cut.kg}.0,{source}"
  })
}
