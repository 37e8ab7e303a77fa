// Each table is compared with the plain model, on either ruler.
import ./app { Tab }
import ./wall { Stretch, Wall, cm_text }

fn rows_of(model: Wall, tab: Tab) -> List<Row> {
  var shown = model.app()
  shown.tab = tab
  of_tab(shown).rows
}

// The first three cells of a layer's row, in both tables that list layers.
fn layer_cells(model: Wall, number: Int) -> List<Text> {
  layer = model.layers()[number - 1]
  ["{number}", model.range(layer), cm_text(layer.bottom - layer.top)]
}

test "a layer's row has its place, its own samples' density, and a mark if it's steep" (
  model: Wall,
) {
  rows = rows_of(model, :layers)
  expect rows.size == model.layers().size
  for index, row in rows {
    own = model.credited_samples(index + 1)
    mean = if own.is_empty() {
      "–"
    } else {
      ((F64(10 * own.sum(cut => cut.kg)) / F64(own.size)).round() / 10.0).to_fixed(1)
    }

    is_steep = model.layers()[index].steps().any(step => model.is_steep(step))
    expect row.cells[..3] == layer_cells(model, index + 1) and row.cells[5] == mean
    expect row.cells[4].ends_with("!") == is_steep and (row.color == :red) == is_steep
  }
}

test "a layer's temperature is on the line between the readings around its middle" (model: Wall) {
  readings = model.readings()
  for index, row in rows_of(model, :layers) {
    layer = model.layers()[index]
    middle = F64(layer.top + layer.bottom) / 2.0
    shown = row.cells[4].trim_chars(ascii_set(" !"))
    above = readings.last_where(reading => F64(reading.0) <= middle)
    below = readings.first_where(reading => F64(reading.0) >= middle)
    (some(upper), some(lower)) = (above, below) else {
      expect shown.is_empty()
      continue
    }

    share = if upper == lower { 0.0 } else { (middle - F64(upper.0)) / F64(lower.0 - upper.0) }
    exact = -(F64(upper.1) + share * F64(lower.1 - upper.1)) / 100.0
    celsius = shown.to_float() else panic("there's a reading on each side")

    // It's shown to the nearest tenth of a degree.
    expect (celsius - exact).abs() < 0.050001
  }
}

test "a temperature's row has its place, and a mark if the snow below is steep" (model: Wall) {
  rows = rows_of(model, :temperatures)
  expect rows.size == model.readings().size
  for index, (edge, chill) in model.readings() {
    row = rows[index]
    celsius = if chill == 0 { "0.00" } else { "-0.{chill.zero_pad(2)}" }
    is_steep = model.is_steep(edge)
    expect row.cells[0] == model.position(edge) and row.cells[1] == celsius
    expect row.cells[3] == if is_steep { "! steep" } else { "" }
    expect (row.color == :red) == is_steep
  }
}

test "a sample's row has its place, and every layer that it has snow from" (model: Wall) {
  expect rows_of(model, :samples) == model.samples().map(cut => {
    sources = model.sources(cut)
    is_mixed = sources.size > 1
    source = if is_mixed {
      "mixed {sources[0]}–{sources[sources.size - 1]}"
    } else {
      "{sources[0]}"
    }

    Row {
      cells: [model.range(cut.stretch()), "{cut.kg}/1000", "{cut.kg}.0", source],
      color: if is_mixed { :yellow } else { :usual },
    }
  })
}

fn check_needed_rows(model: Wall) {
  expect rows_of(model, :to_sample).map(row => row.cells) == model.listed().map(number => {
    so_far = match model.cuts.count(cut => model.sources(cut).has(number)) {
      _ if not model.own_samples(number).is_empty() => "not described"
      0 => "nothing"
      1 => "1 mixed sample"
      count => "{count} mixed samples"
    }

    layer_cells(model, number) + [so_far]
  })
}

test "the layers to sample are blank or have none of their own, and each row says why" (
  model: Wall,
) {
  check_needed_rows(Wall { ..model, cutter: none })
}

test "the Needed table leaves off just the described layers that are thinner than the cutter" (
  model: Wall,
) {
  check_needed_rows(model)
}

test "adding from a row of the Needed table offers a place in that row's layer" (model: Wall) {
  var shown = model.app()
  shown.tab = :to_sample
  for row, number in model.listed() {
    shown.select(row)
    shown.start_adding()
    open = shown.open_form else panic("a form was opened")
    place = shown.sheet.datum.span_at(open.form.length(0), 0.1, shown.sheet.pit.depth)
    expect place is some(span) and shown.sheet.pit.layer_containing(span) == some(number - 1)
  }
}
