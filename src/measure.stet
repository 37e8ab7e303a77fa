// Positions on the pit's wall. Every position is kept as a depth from the surface, and a Datum
// only converts what's typed or shown. Lengths are exact, so converting never rounds.
import json { Json }

// Centimetres, to the millimetre.
pub type Cm = Decimal(1)

// 5 km, which is more than the thickest ice sheet.
pub const max_length: Cm = 500_000

pub type Length = Cm where 0 <= it <= max_length
pub type Thickness = Cm where 0 < it <= max_length

// A stretch of the wall, between two depths.
pub data Span { top: Length, bottom: Length } where top < bottom

pub Span is Json {
  top as "top_depth_cm"
  bottom as "bottom_depth_cm"
}

pub fn Span.thickness(self) -> Thickness { @bottom - @top }

pub fn Span.contains(self, inner: Span) -> Bool { @top <= inner.top and inner.bottom <= @bottom }

// Spans that only touch don't overlap.
pub fn Span.overlaps(self, other: Span) -> Bool { @top < other.bottom and other.top < @bottom }

// Whether the span has the millimetre of snow that begins this many millimetres down.
pub spec fn Span.has(self, mark: Int) -> Bool { @top.units <= mark < @bottom.units }

// Many claims are worded with these three, so this says what they mean.
pub proof fn spans_are_their_millimetres(span: Span, other: Span) {
  claim span.thickness().units == span.bottom.units - span.top.units
  claim span.contains(other) == every mark in other.top.units..other.bottom.units { span.has(mark) }
  claim span.overlaps(other) == any mark in other.top.units..other.bottom.units { span.has(mark) }

  prove if span.overlaps(other) { span.has(max(span.top.units, other.top.units)) }
}

// The spans run from the surface down to `depth`, and each begins where the one above it ends.
pub spec fn tile(spans: [Span], depth: Cm) -> Bool {
  spans.size > 0
    and spans[0].top == 0
    and spans[spans.size - 1].bottom == depth
    and every i in 1..spans.size { spans[i - 1].bottom == spans[i].top }
}

// Where the ruler's zero is. A span's near edge is the one that's closer to that zero.
pub table Datum | position_name: Str | near_edge_name: Str {
  surface       | "Depth"            | "Top"
  floor         | "Height"           | "Bottom"
}

pub fn Datum.other(self) -> Datum {
  if self is :surface { :floor } else { :surface }
}

// Returns what this ruler reads at a depth.
pub fn Datum.position(self, depth: Length, pit_depth: Thickness) -> Length {
  require depth <= pit_depth

  claim if self is :surface { result == depth } else { result + depth == pit_depth }

  if self is :surface { depth } else { pit_depth - depth }
}

// Returns the depth at which this ruler reads `position`, or none if that's outside the pit.
pub fn Datum.depth_at(self, position: Length, pit_depth: Thickness) -> Length? {
  claim (result is none) == (position > pit_depth)
  claim if result is some(depth) {
    depth <= pit_depth and @position(depth, pit_depth) == position
  }

  if position > pit_depth { return none }
  if self is :surface { position } else { pit_depth - position }
}

pub fn Datum.near_edge(self, span: Span, pit_depth: Thickness) -> Length {
  require span.bottom <= pit_depth

  @position(if self is :surface { span.top } else { span.bottom }, pit_depth)
}

// Returns the span with this near edge and thickness, or none if it would leave the pit.
pub fn Datum.span_at(self, near_edge: Length, thickness: Thickness, pit_depth: Thickness) -> Span? {
  claim (result is none) == (near_edge + thickness > pit_depth)
  claim if result is some(span) {
    span.bottom <= pit_depth
      and span.thickness() == thickness
      and @near_edge(span, pit_depth) == near_edge
  }

  far_edge = near_edge + thickness
  if far_edge > pit_depth { return none }
  match self {
    :surface => Span { top: near_edge, bottom: far_edge }
    :floor => Span { top: pit_depth - far_edge, bottom: pit_depth - near_edge }
  }
}

// Whatever is shown on either ruler names the same snow when it's typed back in.
pub proof fn switching_loses_nothing(
  datum: Datum,
  depth: Length,
  span: Span,
  pit_depth: Thickness,
) {
  require depth <= pit_depth, span.bottom <= pit_depth

  claim datum.depth_at(datum.position(depth, pit_depth), pit_depth) == some(depth)
  claim datum.span_at(datum.near_edge(span, pit_depth), span.thickness(), pit_depth) == some(span)
}

// Writes a number with no more places than it needs.
pub fn plain<D: Decimal>(number: D) -> Text { number.text().without_trailing_zeros() }

test "a height counts up from the floor" {
  expect Datum.floor.position(12.5, 120) == 107.5
  expect Datum.floor.span_at(0, 30, 120) == Span { top: 90, bottom: 120 }
  expect Datum.surface.span_at(0, 30, 120) == Span { top: 0, bottom: 30 }
}

test "a position outside the pit has no depth" {
  datum = each(Datum.all)
  expect datum.depth_at(120.1, 120) is none and datum.span_at(118, 2.1, 120) is none
}

expect plain(Cm(120)) == "120" and plain(Cm.units(125)) == "12.5" and plain(Cm(0)) == "0"
