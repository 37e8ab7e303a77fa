// The stretch of the wall that's drawn, and which row of the drawing each depth falls in.
import ./measure { Cm, Length, Span, Thickness }

pub data Window { span: Span, rows: Int } where rows > 0

// Returns as much of the pit as fits at this magnification, centred on `middle` as far as the
// surface and the floor allow.
pub fn around(middle: Length, magnification: Int, pit_depth: Thickness) -> Span {
  require magnification > 0

  claim result.bottom <= pit_depth
  claim if middle <= pit_depth { result.top <= middle <= result.bottom }

  thickness = pit_depth.div(magnification, :up)
  top = (middle - thickness.div(2, :down)).clamp(0, pit_depth - thickness)
  Span { top, bottom: top + thickness }
}

// Returns the row of a depth that's in the window. The window's bottom edge is in its last row.
pub fn Window.row_at(self, depth: Cm) -> Int? {
  claim if result is some(row) { 0 <= row < @rows }

  if depth < @span.top or depth > @span.bottom { return none }
  min(@scaled(depth) / @span.thickness().units, @rows - 1)
}

// Returns the rows that any of the span falls in. However thin it is, it gets one if it's in view.
pub fn Window.rows_of(self, span: Span) -> List<Int> {
  if not span.overlaps(@span) { return [] }
  first = @scaled(max(span.top, @span.top)) / @span.thickness().units
  end = @scaled(min(span.bottom, @span.bottom)).ceil_div(@span.thickness().units)
  List.filled_by(end - first, offset => first + offset)
}

pub fn Window.middle_of(self, row: Int) -> Cm {
  @span.top + (@span.thickness() * (2 * row + 1)).div(2 * @rows, :down)
}

fn Window.scaled(self, depth: Cm) -> Int { (depth - @span.top).units * @rows }

test "a span gets every row that it reaches, and no other" {
  window = Window { span: Span { top: 100, bottom: 200 }, rows: 10 }
  expect window.rows_of(Span { top: 110, bottom: 130 }) == [1, 2]
  expect window.rows_of(Span { top: 109.9, bottom: 110.1 }) == [0, 1]
  expect window.rows_of(Span { top: 199.9, bottom: 300 }) == [9]
  expect window.rows_of(Span { top: 0, bottom: 100 }).is_empty()
  expect window.row_at(200) == 9 and window.row_at(200.1) is none
}

test "a magnified window stays inside the pit" {
  expect around(50, 4, 100) == Span { top: 37.5, bottom: 62.5 }
  expect around(1, 4, 100) == Span { top: 0, bottom: 25 }
  expect around(100, 4, 100) == Span { top: 75, bottom: 100 }
}
