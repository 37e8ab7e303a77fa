// The sheet's records, as tables. Like the wall, each has the surface at its top.
import extra/term_ui as ui
import extra/tui { Style }
import ./app { App }
import ./entry { unrecorded }
import ./measure { plain }

data Column { title: Text, align: ui.Align, width: Size }
data Row { cells: List<Text>, color: tui.Color = :usual }

pub type Table { name: Text, columns: List<Column>, rows: List<Row>, if_empty: Text }

pub fn of_tab(app: App) -> Table {
  count = app.row_count()
  (titles, rows): (List<(Str, ui.Align)>, List<Row>) = match app.tab {
    :layers => (
      [
        ("#", :right),
        ("cm", :left),
        ("Thick", :right),
        ("Snow", :left),
        ("~°C ", :right),
        ("kg/m³", :right),
      ],
      List.filled_by(count, index => layer_row(app, index)),
    )
    :temperatures => (
      [("cm", :right), ("°C", :right), ("°C/m below", :right), ("", :left)],
      List.filled_by(count, index => reading_row(app, index)),
    )
    :samples => (
      [("cm", :left), ("g/cm³", :right), ("kg/m³", :right), ("Layer", :left)],
      List.filled_by(count, index => sample_row(app, index)),
    )
    :to_sample => (
      [("#", :right), ("cm", :left), ("Thick", :right), ("So far", :left)],
      app.to_sample.layers.map(index => to_sample_row(app, index)),
    )
  }

  // Each column is as wide as its widest cell, so that no number is cut short.
  columns = List.filled_by(titles.size, column => {
    (title, align) = titles[column]
    widest = rows.map(row => row.cells[column].char_count()).max() else 0
    Column { title, align, width: max(widest, title.char_count()) }
  })

  Table { name: app.tab.name, columns, rows, if_empty: text_if_empty(app) }
}

fn text_if_empty(app: App) -> Text {
  if app.tab is not :to_sample { return "Press a to add the first." }
  match app.to_sample.progress {
    :layers_listed => ""
    :too_thin(_) => "What's left is too thin for the cutter."
    :all_sampled => "Every layer has a sample."
  }
}

// This includes a gap after each column, the last of which holds the scrollbar.
pub fn Table.width(self) -> Size { @columns.sum(column => column.width + 1) }

// Returns the selected row.
pub fn Table.show(self, selected: Size) -> Size {
  if @rows.is_empty() {
    ui.text(" {@if_empty}", style: ui.theme().muted)
    ui.spacer()
    return 0
  }

  columns = @columns.map(column => ui.TableColumn {
    title: column.title,
    width: :fixed(column.width),
    align: column.align,
  })

  ui.table_list(@name, columns, @rows.size, selected, (index, column) => {
    row = @rows[index]
    ui.label(row.cells[column], style: Style { color: row.color }, align: @columns[column].align)
  })
}

fn layer_row(app: App, index: Size) -> Row {
  layer = app.sheet.pit.layers[index]
  facts = app.profile.layers[index]
  is_steep = facts.is_steep == some(true)
  grain = layer.snow.grain?.code else unrecorded
  celsius = if facts.celsius is some(known) { known.text() } else { "" }
  Row {
    cells: [
      "{index + 1}",
      app.sheet.span_text(layer.span),
      plain(layer.span.thickness()),
      "{grain.pad_end(2)} {layer.snow.hardness?.code else unrecorded}",
      celsius + if is_steep { "!" } else { " " },
      if facts.density is some(known) { known.text() } else { "–" },
    ],
    color: if is_steep { :red } else { :usual },
  }
}

fn reading_row(app: App, index: Size) -> Row {
  reading = app.sheet.pit.readings[index]
  gradient = app.profile.gradients.get(index)
  is_steep = gradient is some(known) and known.is_steep()
  Row {
    cells: [
      plain(app.sheet.position(reading.depth)),
      reading.celsius.text(),
      if gradient is some(known) { known.size.text() } else { "" },
      if is_steep { "! steep" } else { "" },
    ],
    color: if is_steep { :red } else { :usual },
  }
}

fn sample_row(app: App, index: Size) -> Row {
  sample = app.sheet.pit.samples[index]
  origin = app.profile.origins[index]
  Row {
    cells: [
      app.sheet.span_text(sample.span),
      "{plain(sample.mass)}/{plain(sample.volume)}",
      sample.density().text(),
      match origin {
        :within(layer) => "{layer + 1}"
        :straddles(first, last) => "mixed {first + 1}–{last + 1}"
      },
    ],
    color: if origin is :within(_) { :usual } else { :yellow },
  }
}

fn to_sample_row(app: App, index: Size) -> Row {
  span = app.sheet.pit.layers[index].span
  samples = app.sheet.pit.samples.filter(sample => sample.span.overlaps(span))

  // A layer with a sample of its own is listed only if it's blank.
  so_far = if samples.any(sample => span.contains(sample.span)) {
    "not described"
  } else if samples.is_empty() {
    "nothing"
  } else {
    samples.size.with_noun("mixed sample", "mixed samples")
  }

  Row { cells: ["{index + 1}", app.sheet.span_text(span), plain(span.thickness()), so_far] }
}
