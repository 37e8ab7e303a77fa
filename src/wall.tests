// A small pit for tests to generate, and a plain model of what the sheet should say about it. The
// model works in whole steps down the wall, and calls none of the program's own calculations.
import ./app { App }
import ./density { Grams, Sample }
import ./measure { Cm, Datum, Span, Thickness }
import ./pit { Layer, Pit }
import ./sheet { Sheet }
import ./snow { Snow }
import ./temperature { Celsius, Reading }

// A step is 0.5 cm. There are few of them, so that records often meet.
pub const steps = 30

pub type Edge = Int where 0 <= it <= steps
pub type Step = Int where 0 <= it < steps

// Hundredths of a degree below zero. Five in one step is just steep.
pub type Chill = Int where 0 <= it <= 40

// In millimetres, so that a layer can be just too thin. The highest fits in no layer.
type CutterHeight = Int where 1 <= it <= 5 * steps + 1

// `tenths` is the sample's density, in tenths of a kg/m³.
pub data Cut { first: Step, last: Step, tenths: Int } where 1 <= tenths <= 10_000

pub data Stretch { top: Int, bottom: Int }

pub table Description | snow: Snow {
  both                | Snow { grain: :rounded, hardness: :pencil }
  grain_only          | Snow { grain: :faceted }
  hardness_only       | Snow { hardness: :fist }
  blank               | Snow {}
}

pub data Wall {
  datum: Datum,
  boundaries: List<Edge>,
  // There's one for each layer, from the top, and the rest aren't used.
  descriptions: [Description; steps] = [:blank; steps],
  chills: List<(Edge, Chill)>,
  cuts: List<Cut>,
  cutter: CutterHeight? = none,
}

pub fn Cut.stretch(self) -> Stretch {
  Stretch { top: min(@first, @last), bottom: max(@first, @last) + 1 }
}

pub fn Stretch.has(self, step: Int) -> Bool { @top <= step < @bottom }

pub fn Stretch.steps(self) -> List<Int> { every_step().filter(step => @has(step)) }

pub const whole = Stretch { top: 0, bottom: steps }

pub fn every_step() -> List<Int> { List.filled_by(steps, step => step) }

pub fn Wall.layers(self) -> List<Stretch> {
  edges = List
    .filled_by(steps + 1, edge => edge)
    .filter(edge => edge == 0 or edge == steps or @boundaries.any(boundary => boundary == edge))
  List.filled_by(edges.size - 1, i => Stretch { top: edges[i], bottom: edges[i + 1] })
}

// From the surface down, with the first one given for each depth.
pub fn Wall.readings(self) -> List<(Edge, Chill)> {
  var readings = @chills.sorted_by(reading => reading.0)
  readings.dedup_by(reading => reading.0)
  readings
}

pub fn Wall.samples(self) -> List<Cut> { @cuts.sorted_by(cut => cut.stretch().top) }

// Returns the number, from 1, of each layer that the sample has snow from.
pub fn Wall.sources(self, cut: Cut) -> List<Int> {
  var numbers = List<Int>()
  for index, layer in @layers() {
    if cut.stretch().steps().any(step => layer.has(step)) { numbers.push(index + 1) }
  }

  numbers
}

pub fn Wall.is_mixed(self, cut: Cut) -> Bool { @sources(cut).size > 1 }

pub fn Wall.takers(self, step: Int) -> List<Cut> { @cuts.filter(cut => cut.stretch().has(step)) }

pub fn Wall.own_samples(self, number: Int) -> List<Cut> {
  @cuts.filter(cut => @sources(cut) == [number])
}

pub fn Wall.description(self, number: Int) -> Description { @descriptions[number - 1] }

// To the nearest whole number, with a tie going up.
pub fn rounded(total: Int, count: Int) -> Int {
  total / count + if 2 * (total % count) >= count { 1 } else { 0 }
}

// This and the other densities are in tenths of a kg/m³.
fn mean_density(cuts: [Cut]) -> Int? {
  if cuts.is_empty() { none } else { rounded(cuts.sum(cut => cut.tenths), cuts.size) }
}

pub fn Wall.layer_density(self, number: Int) -> Int? {
  if @description(number) is :blank { none } else { mean_density(@own_samples(number)) }
}

// The density that a step counts at, or none if it's unknown.
fn Wall.step_density(self, step: Int) -> Int? {
  mean_density(@takers(step))
    else @layer_density(1 + @layers().count(layer => layer.bottom <= step))
}

// How many of a stretch's steps count in each way, and the sum of their densities.
pub data Tally { sampled: Int, mixed: Int, inferred: Int, unknown: Int, density_sum: Int }

pub fn Wall.tally(self, stretch: Stretch) -> Tally {
  inside = stretch.steps()
  known = inside.filter_map(step => @step_density(step))
  sampled = inside.count(step => not @takers(step).is_empty())
  Tally {
    sampled,
    mixed: inside.count(step => @takers(step).any(cut => @is_mixed(cut))),
    inferred: known.size - sampled,
    unknown: inside.size - known.size,
    density_sum: known.sum(),
  }
}

pub fn Wall.unsampled(self) -> List<Int> {
  List
    .filled_by(@layers().size, index => index + 1)
    .filter(number => @layer_density(number) is none)
}

pub fn Wall.is_left_off(self, number: Int) -> Bool {
  millimetres = 5 * @layers()[number - 1].steps().size
  @cutter is some(height) and millimetres < height and @description(number) is not :blank
}

pub fn Wall.listed(self) -> List<Int> { @unsampled().filter(number => not @is_left_off(number)) }

pub fn Wall.is_steep(self, step: Int) -> Bool {
  readings = @readings()
  upper = readings.last_where(reading => reading.0 <= step) else return false
  lower = readings.first_where(reading => reading.0 > step) else return false
  (upper.1 - lower.1).abs() >= 5 * (lower.0 - upper.0)
}

// It's none if no steep snow was found, but the readings don't take in all of the stretch.
pub fn Wall.has_steep_snow(self, stretch: Stretch) -> Bool? {
  if stretch.steps().any(step => @is_steep(step)) { return true }
  is_between = @chills.any(reading => reading.0 <= stretch.top)
    and @chills.any(reading => reading.0 >= stretch.bottom)
  if is_between { false } else { none }
}

// The temperature on the line between the readings around the middle, or "" if there's no such
// line.
pub fn Wall.middle_celsius(self, stretch: Stretch) -> Text {
  middle = stretch.top + stretch.bottom  // in half steps
  upper = @readings().last_where(reading => 2 * reading.0 <= middle) else return ""
  lower = @readings().first_where(reading => 2 * reading.0 >= middle) else return ""
  apart = 2 * (lower.0 - upper.0)
  tenths = if apart == 0 {
    rounded(upper.1, 10)
  } else {
    rounded(upper.1 * apart + (lower.1 - upper.1) * (middle - 2 * upper.0), 10 * apart)
  }

  if tenths == 0 { "0.0" } else { "-{tenths_text(tenths)}" }
}

pub fn chill_text(chill: Chill) -> Text {
  if chill == 0 { "0.00" } else { "-0.{chill.zero_pad(2)}" }
}

// In a cutter of 1000 cm³, a sample weighs as many grams as its density.
pub fn Cut.grams_text(self) -> Text { tenths_text(@tenths).without_trailing_zeros() }

pub fn tenths_text(tenths: Int) -> Text { "{tenths / 10}.{tenths % 10}" }

pub fn cm_text(length: Int) -> Text {
  if length % 2 == 0 { "{length / 2}" } else { "{length / 2}.5" }
}

// What the ruler reads at an edge.
pub fn Wall.position(self, edge: Int) -> Text {
  cm_text(if @datum is :surface { edge } else { steps - edge })
}

pub fn Wall.range(self, stretch: Stretch) -> Text {
  (top, bottom) = (@position(stretch.top), @position(stretch.bottom))
  if @datum is :surface { "{top}–{bottom}" } else { "{bottom}–{top}" }
}

// Enters the wall in the real program.
pub fn Wall.app(self) -> App {
  App(Sheet { datum: @datum, pit: @pit() }, @cutter.map(height => Thickness(Cm.units(height))))
}

// The water's model holds for a step of any size, though the rest is only right for the usual one.
pub fn Wall.pit(self, step: Thickness = 0.5) -> Pit {
  var entered = Pit.new(step * steps)
  for index, layer in @layers() {
    _ = entered.add_layer(Layer { span: layer.span(step), snow: @description(index + 1).snow })
  }

  for (edge, chill) in @readings().reversed() {
    _ = entered.add_reading(Reading { depth: step * edge, celsius: Celsius.units(-chill) })
  }

  for cut in @cuts {
    mass = Grams.units(10 * cut.tenths)
    _ = entered.add_sample(Sample { span: cut.stretch().span(step), volume: 1000, mass })
  }

  entered
}

pub fn Stretch.span(self, step: Thickness) -> Span {
  Span { top: step * @top, bottom: step * @bottom }
}
