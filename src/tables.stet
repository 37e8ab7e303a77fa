// The sheet's records, as tables. Like the wall, each has the surface at its top.
import extra/term_ui as ui
import extra/tui { Style }
import ./app { App }
import ./entry { unrecorded }
import ./measure { plain }

data Row { cells: List<Text>, color: tui.Color = :usual }

const layer_columns = [
  ui.TableColumn { title: "#", width: :fixed(3), align: :right },
  ui.TableColumn { title: "cm" },
  ui.TableColumn { title: "Thick", width: :fixed(5), align: :right },
  ui.TableColumn { title: "Snow", width: :fixed(5) },
  ui.TableColumn { title: "~°C", width: :fixed(6), align: :right },
]

const reading_columns = [
  ui.TableColumn { title: "cm", width: :fixed(8), align: :right },
  ui.TableColumn { title: "°C", width: :fixed(7), align: :right },
  ui.TableColumn { title: "°C/m below", width: :fixed(11), align: :right },
  ui.TableColumn { title: "" },
]

// Returns the selected row.
pub fn show(app: App) -> Size {
  if app.row_count() == 0 {
    ui.text(" Nothing here yet. Press a to add one.", style: ui.theme().muted)
    ui.spacer()
    return 0
  }

  match app.tab {
    :layers => show_rows(app, layer_columns, index => layer_row(app, index))
    :temperatures => show_rows(app, reading_columns, index => reading_row(app, index))
  }
}

fn show_rows(app: App, columns: [ui.TableColumn], row_at: fn(Size) -> Row) -> Size {
  ui.table_list(app.tab.name, columns, app.row_count(), app.selected(), (index, column) => {
    row = row_at(index)
    ui.label(row.cells[column], style: Style { color: row.color }, align: columns[column].align)
  })
}

fn layer_row(app: App, index: Size) -> Row {
  layer = app.sheet.pit.layers[index]
  facts = app.profile.layers[index]
  grain = layer.snow.grain?.code else unrecorded
  celsius = if facts.celsius is some(known) { known.text() } else { "" }
  Row {
    cells: [
      "{index + 1}",
      app.sheet.span_text(layer.span),
      plain(layer.span.thickness()),
      "{grain.pad_end(2)} {layer.snow.hardness?.code else unrecorded}",
      celsius + if facts.has_steep_gradient { "!" } else { " " },
    ],
    color: if facts.has_steep_gradient { :red } else { :usual },
  }
}

fn reading_row(app: App, index: Size) -> Row {
  reading = app.sheet.pit.readings[index]
  gradient = app.profile.gradients.get(index)
  is_steep = gradient is some(known) and known.is_steep()
  Row {
    cells: [
      plain(app.sheet.position(reading.depth)),
      reading.celsius.text(),
      if gradient is some(known) { known.size.text() } else { "" },
      if is_steep { "! steep" } else { "" },
    ],
    color: if is_steep { :red } else { :usual },
  }
}
