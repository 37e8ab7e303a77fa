// Each table is compared with the plain model, on either ruler.
import ./app { Tab }
import ./wall { Wall, chill_text, cm_text, tenths_text }

fn rows_of(model: Wall, tab: Tab) -> List<Row> {
  var shown = model.app()
  shown.tab = tab
  of_tab(shown).rows
}

// The first three cells of a layer's row, in both tables that list layers.
fn layer_cells(model: Wall, number: Int) -> List<Text> {
  layer = model.layers()[number - 1]
  ["{number}", model.range(layer), cm_text(layer.bottom - layer.top)]
}

test "a layer's row has its place, its own samples' density, and a mark if it's steep" (
  model: Wall,
) {
  rows = rows_of(model, :layers)
  expect rows.size == model.layers().size
  for index, row in rows {
    mean = model.layer_density(index + 1).map(tenths => tenths_text(tenths)) else "–"
    is_steep = model.has_steep_snow(model.layers()[index]) == some(true)
    expect row.cells[..3] == layer_cells(model, index + 1) and row.cells[5] == mean
    expect row.cells[4].ends_with("!") == is_steep and (row.color == :red) == is_steep
  }
}

test "a layer's temperature is on the line between the readings around its middle" (model: Wall) {
  for index, row in rows_of(model, :layers) {
    expect row.cells[4].trim_chars(ascii_set(" !")) == model.middle_celsius(model.layers()[index])
  }
}

test "a temperature's row has its place, and a mark if the snow below is steep" (model: Wall) {
  rows = rows_of(model, :temperatures)
  expect rows.size == model.readings().size
  for index, (edge, chill) in model.readings() {
    row = rows[index]
    celsius = chill_text(chill)
    is_steep = model.is_steep(edge)
    expect row.cells[0] == model.position(edge) and row.cells[1] == celsius
    expect row.cells[3] == if is_steep { "! steep" } else { "" }
    expect (row.color == :red) == is_steep
  }
}

test "a sample's row has its place, and every layer that it has snow from" (model: Wall) {
  expect rows_of(model, :samples) == model.samples().map(cut => {
    sources = model.sources(cut)
    is_mixed = model.is_mixed(cut)
    source = if is_mixed {
      "mixed {sources[0]}–{sources[sources.size - 1]}"
    } else {
      "{sources[0]}"
    }

    Row {
      cells: [
        model.range(cut.stretch()),
        "{cut.grams_text()}/1000",
        tenths_text(cut.tenths),
        source,
      ],
      color: if is_mixed { :yellow } else { :usual },
    }
  })
}

fn check_needed_rows(model: Wall) {
  expect rows_of(model, :to_sample).map(row => row.cells) == model.listed().map(number => {
    so_far = match model.cuts.count(cut => model.sources(cut).has(number)) {
      _ if not model.own_samples(number).is_empty() => "not described"
      0 => "nothing"
      1 => "1 mixed sample"
      count => "{count} mixed samples"
    }

    layer_cells(model, number) + [so_far]
  })
}

test "the layers to sample are blank or have none of their own, and each row says why" (
  model: Wall,
) {
  check_needed_rows(Wall { ..model, cutter: none })
}

test "the Needed table leaves off just the described layers that are thinner than the cutter" (
  model: Wall,
) {
  check_needed_rows(model)
}

test "adding from a row of the Needed table offers a place in that row's layer" (model: Wall) {
  var shown = model.app()
  shown.tab = :to_sample
  for row, number in model.listed() {
    shown.select(row)
    shown.start_adding()
    open = shown.open_form else panic("a form was opened")
    place = shown.sheet.datum.span_at(open.form.length(0), 0.1, shown.sheet.pit.depth)
    expect place is some(span) and shown.sheet.pit.layer_containing(span) == some(number - 1)
  }
}
