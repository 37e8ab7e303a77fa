// Temperature readings, and what lies between them.
import json { Json }
import ./measure { Length, Span }

pub type Celsius = Decimal(2)

// Snow melts above 0 °C, so a warmer reading has most likely lost its minus sign.
pub type SnowTemperature = Celsius where -273.15 <= it <= 0

pub data Reading { depth: Length, celsius: SnowTemperature }

pub Reading is Json { depth as "depth_cm" }

// For a temperature that was worked out, and not read.
pub type RoughCelsius = Decimal(1)

pub type CelsiusPerMetre = Decimal(1)

// From this gradient up, vapour moves fast enough for rounded grains to grow facets.
pub const steep_gradient: CelsiusPerMetre = 10

// How fast the temperature changes between two neighbouring readings, in either direction.
pub data Gradient { span: Span, size: CelsiusPerMetre }

pub fn Gradient.is_steep(self) -> Bool { @size >= steep_gradient }

// The size is rounded down, so one that's just short of steep never reads as 10.0.
pub fn Gradient.between(upper: Reading, lower: Reading) -> Gradient {
  require upper.depth < lower.depth

  claim result.span.top == upper.depth and result.span.bottom == lower.depth
  claim result.is_steep() == changes_steeply(upper, lower)
  claim {
    millimetres = lower.depth.units - upper.depth.units
    change = 100 * (lower.celsius.units - upper.celsius.units).abs()
    result.size.units * millimetres <= change < (result.size.units + 1) * millimetres
  }

  span = Span { top: upper.depth, bottom: lower.depth }
  hundredths = (lower.celsius.units - upper.celsius.units).abs()
  Gradient { span, size: CelsiusPerMetre.units(hundredths * 100 / span.thickness().units) }
}

// 10 °C in a metre is a hundredth of a degree in each millimetre.
pub spec fn changes_steeply(upper: Reading, lower: Reading) -> Bool {
  millimetres = lower.depth.units - upper.depth.units
  lower.celsius.units - upper.celsius.units >= millimetres
    or upper.celsius.units - lower.celsius.units >= millimetres
}

pub spec fn is_top_down(readings: [Reading]) -> Bool {
  every i in 1..readings.size { readings[i - 1].depth < readings[i].depth }
}

// Returns the gradient below each reading but the last.
pub fn gradients(readings: [Reading]) -> List<Gradient> {
  proved require is_top_down(readings)

  claim result.size == max(readings.size - 1, 0)
  claim every i, gradient in result { gradient == Gradient.between(readings[i], readings[i + 1]) }
  claim every i, gradient in result {
    gradient.span.top == readings[i].depth
      and gradient.span.bottom == readings[i + 1].depth
      and gradient.is_steep() == changes_steeply(readings[i], readings[i + 1])
  }

  List.filled_by(max(readings.size - 1, 0), i => Gradient.between(readings[i], readings[i + 1]))
}

// Returns whether any of a span is steep. It's none if no steep snow was found, but some of the
// span is above the first reading or below the last.
pub fn is_steep_in(readings: [Reading], span: Span) -> Bool? {
  proved require is_top_down(readings)

  claim result == steepness(readings, span)

  proof readings_are_in_order(readings)
  next = readings.partition_point(reading => reading.depth <= span.top)
  for index in max(next, 1)..readings.size {
    invariant every i in 1..min(index, readings.size) { not is_steep_above(readings, i, span) }

    if readings[index - 1].depth >= span.bottom { break }
    if Gradient.between(readings[index - 1], readings[index]).is_steep() { return true }
  }

  is_between = next > 0 and span.bottom <= readings[readings.size - 1].depth
  if is_between { false } else { none }
}

pub spec fn steepness(readings: [Reading], span: Span) -> Bool? {
  has_steep_snow = any i in 1..readings.size { is_steep_above(readings, i, span) }
  is_between = readings.size > 0
    and readings[0].depth <= span.top
    and span.bottom <= readings[readings.size - 1].depth
  if has_steep_snow { true } else if is_between { false } else { none }
}

// Whether the span has snow between this reading and the one above it, and that snow is steep.
spec fn is_steep_above(readings: [Reading], index: Int, span: Span) -> Bool {
  0 < index < readings.size
    and max(readings[index - 1].depth, span.top) < min(readings[index].depth, span.bottom)
    and changes_steeply(readings[index - 1], readings[index])
}

proof fn readings_are_in_order(readings: [Reading]) {
  require is_top_down(readings)

  claim every upper in 0..readings.size {
    every lower in upper + 1..readings.size { readings[upper].depth < readings[lower].depth }
  }
}

// Returns the temperature halfway down a span, on a straight line between the readings on either
// side. It's none above the first reading and below the last, where it could only be a guess.
pub fn at_middle(readings: [Reading], span: Span) -> RoughCelsius? {
  proved require is_top_down(readings)

  // Depths are doubled here, since the middle may fall on half a millimetre.
  middle = span.top.units + span.bottom.units
  index = readings.partition_point(reading => 2 * reading.depth.units < middle)
  lower = try readings.get(index)
  if 2 * lower.depth.units == middle { return RoughCelsius.from_decimal(lower.celsius, :half_up) }

  upper = try readings.get(index - 1)
  to_upper = middle - 2 * upper.depth.units
  to_lower = 2 * lower.depth.units - middle
  weighted = upper.celsius * to_lower + lower.celsius * to_upper
  RoughCelsius.from_ratio(weighted.units, 100 * (to_upper + to_lower), :half_up)
}
