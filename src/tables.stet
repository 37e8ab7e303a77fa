// The sheet's records, as tables. Like the wall, each has the surface at its top.
import extra/term_ui as ui
import extra/tui { Style }
import ./app { App }
import ./entry { unrecorded }
import ./measure { plain }

data Row { cells: List<Text>, color: tui.Color = :usual }

const layer_columns = [
  ui.TableColumn { title: "#", width: :fixed(3), align: :right },
  ui.TableColumn { title: "cm" },
  ui.TableColumn { title: "Thick", width: :fixed(5), align: :right },
  ui.TableColumn { title: "Snow", width: :fixed(5) },
  ui.TableColumn { title: "~°C", width: :fixed(6), align: :right },
  ui.TableColumn { title: "kg/m³", width: :fixed(6), align: :right },
]

const reading_columns = [
  ui.TableColumn { title: "cm", width: :fixed(8), align: :right },
  ui.TableColumn { title: "°C", width: :fixed(7), align: :right },
  ui.TableColumn { title: "°C/m below", width: :fixed(11), align: :right },
  ui.TableColumn { title: "" },
]

const sample_columns = [
  ui.TableColumn { title: "cm" },
  ui.TableColumn { title: "g/cm³", width: :fixed(11), align: :right },
  ui.TableColumn { title: "kg/m³", width: :fixed(6), align: :right },
  ui.TableColumn { title: "Layer", width: :fixed(13) },
]

const to_sample_columns = [
  ui.TableColumn { title: "#", width: :fixed(3), align: :right },
  ui.TableColumn { title: "cm" },
  ui.TableColumn { title: "Thick", width: :fixed(5), align: :right },
  ui.TableColumn { title: "So far", width: :fixed(18) },
]

// Returns the selected row.
pub fn show(app: App) -> Size {
  if app.row_count() == 0 {
    message = if app.tab is :to_sample {
      "Every layer has a sample."
    } else {
      "Press a to add the first."
    }

    ui.text(" {message}", style: ui.theme().muted)
    ui.spacer()
    return 0
  }

  match app.tab {
    :layers => show_rows(app, layer_columns, index => layer_row(app, index))
    :temperatures => show_rows(app, reading_columns, index => reading_row(app, index))
    :samples => show_rows(app, sample_columns, index => sample_row(app, index))
    :to_sample => {
      layers = app.profile.unsampled_layers()
      show_rows(app, to_sample_columns, index => to_sample_row(app, layers[index]))
    }
  }
}

fn show_rows(app: App, columns: [ui.TableColumn], row_at: fn(Size) -> Row) -> Size {
  ui.table_list(app.tab.name, columns, app.row_count(), app.selected(), (index, column) => {
    row = row_at(index)
    ui.label(row.cells[column], style: Style { color: row.color }, align: columns[column].align)
  })
}

fn layer_row(app: App, index: Size) -> Row {
  layer = app.sheet.pit.layers[index]
  facts = app.profile.layers[index]
  grain = layer.snow.grain?.code else unrecorded
  celsius = if facts.celsius is some(known) { known.text() } else { "" }
  Row {
    cells: [
      "{index + 1}",
      app.sheet.span_text(layer.span),
      plain(layer.span.thickness()),
      "{grain.pad_end(2)} {layer.snow.hardness?.code else unrecorded}",
      celsius + if facts.has_steep_gradient { "!" } else { " " },
      if facts.density is some(known) { known.text() } else { "–" },
    ],
    color: if facts.has_steep_gradient { :red } else { :usual },
  }
}

fn reading_row(app: App, index: Size) -> Row {
  reading = app.sheet.pit.readings[index]
  gradient = app.profile.gradients.get(index)
  is_steep = gradient is some(known) and known.is_steep()
  Row {
    cells: [
      plain(app.sheet.position(reading.depth)),
      reading.celsius.text(),
      if gradient is some(known) { known.size.text() } else { "" },
      if is_steep { "! steep" } else { "" },
    ],
    color: if is_steep { :red } else { :usual },
  }
}

fn sample_row(app: App, index: Size) -> Row {
  sample = app.sheet.pit.samples[index]
  origin = app.profile.origins[index]
  Row {
    cells: [
      app.sheet.span_text(sample.span),
      "{plain(sample.mass)}/{plain(sample.volume)}",
      sample.density().text(),
      match origin {
        :within(layer) => "{layer + 1}"
        :straddles(first, last) => "mixed {first + 1}–{last + 1}"
      },
    ],
    color: if origin is :within(_) { :usual } else { :yellow },
  }
}

// The layer has no sample of its own, so any that reaches it is mixed.
fn to_sample_row(app: App, index: Size) -> Row {
  span = app.sheet.pit.layers[index].span
  mixed = app.sheet.pit.samples.count(sample => sample.span.overlaps(span))
  so_far = if mixed == 0 { "nothing" } else { mixed.with_noun("mixed sample", "mixed samples") }
  Row { cells: ["{index + 1}", app.sheet.span_text(span), plain(span.thickness()), so_far] }
}
