// The sheet's records, as tables. Like the wall, each has the surface at its top.
import extra/term_ui as ui
import ./app { App }
import ./entry { unrecorded }
import ./measure { plain }

const layer_columns = [
  ui.TableColumn { title: "#", width: :fixed(3), align: :right },
  ui.TableColumn { title: "cm" },
  ui.TableColumn { title: "Thick", width: :fixed(5), align: :right },
  ui.TableColumn { title: "Snow", width: :fixed(5) },
]

// Returns the selected row.
pub fn show(app: App) -> Size {
  rows(layer_columns, app.sheet.pit.layers.size, app.selected, row => layer_cells(app, row))
}

fn rows(
  columns: [ui.TableColumn],
  count: Size,
  selected: Size,
  cells: fn(Size) -> List<Text>,
) -> Size {
  ui.table_list("records", columns, count, selected, (row, column) => {
    ui.label(cells(row)[column], align: columns[column].align)
  })
}

fn layer_cells(app: App, row: Size) -> List<Text> {
  layer = app.sheet.pit.layers[row]
  grain = layer.snow.grain?.code else unrecorded
  [
    "{row + 1}",
    app.sheet.span_text(layer.span),
    plain(layer.span.thickness()),
    "{grain.pad_end(2)} {layer.snow.hardness?.code else unrecorded}",
  ]
}
