// The wall in even steps, so that pits with different layers can be compared.
import ./measure { Datum, Span, Thickness }

pub const default_step: Thickness = 10

// Returns the rows from the surface down. Steps start at the ruler's zero, so the row at the other
// end may be shorter.
pub fn rows(pit_depth: Thickness, step: Thickness, datum: Datum) -> List<Span> {
  claim measure.tile(result, pit_depth)
  claim every i, row in result {
    steps_from_zero = if datum is :surface { i } else { result.size - 1 - i }
    near_edge = if datum is :surface { row.top } else { pit_depth - row.bottom }
    near_edge == step * steps_from_zero and row.thickness() <= step
  }

  count = pit_depth.units.ceil_div(step.units)
  List.filled_by(count, index => {
    near_edge = step * if datum is :surface { index } else { count - 1 - index }
    datum.span_at(near_edge, min(step, pit_depth - near_edge), pit_depth)
      else panic("the last step stops at the end of the pit")
  })
}

test "the short row is at the end that's far from the ruler's zero" {
  expect rows(25, 20, :surface) == [Span { top: 0, bottom: 20 }, Span { top: 20, bottom: 25 }]
  expect rows(25, 20, :floor) == [Span { top: 0, bottom: 5 }, Span { top: 5, bottom: 25 }]
}

test "a step that's as long as the pit, or longer, gives one row" {
  expect rows(25, each(25, 25.1, 500_000), each(Datum.all)) == [Span { top: 0, bottom: 25 }]
}
