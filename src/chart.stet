// Draws the profile, with all of its series against one ruler.
import extra/tui { Color, Frame, Run, Style }
import ./app { App }
import ./density { Density }
import ./dots { Dots }
import ./entry { unrecorded }
import ./measure { Cm, Length, Span, plain }
import ./sheet { Sheet }
import ./snow { Grain, Hardness }
import ./temperature { Reading }
import ./window { Window }

const muted = Style { dim: true }
const bold = Style { bold: true }
const steep = Style { color: :red }
const own_sample = Run { text: "■", style: Style { color: :cyan } }
const mixed_sample = Run { text: "×", style: Style { color: :yellow } }

// Each strip of the chart has a title and a scale above it.
const header_rows = 2
const legend_rows = 1
pub const min_columns = 34

// These follow the international classification's colours.
table grain_color(grain: Grain) -> Color {
  :precipitation => :numbered(46)
  :machine_made  => :numbered(220)
  :decomposing   => :numbered(28)
  :rounded       => :numbered(217)
  :faceted       => :numbered(152)
  :depth_hoar    => :numbered(27)
  :surface_hoar  => :numbered(201)
  :melt_forms    => :numbered(196)
  :ice           => :numbered(51)
}

pub fn draw(edit frame: Frame, app: App) {
  rows = frame.rows - header_rows - legend_rows
  if rows < 1 or frame.columns < min_columns { return frame.put(0, 0, "No room to draw.", muted) }

  view = Window { span: app.visible_span(), rows }
  ruler = draw_ruler(app, view)
  room = frame.columns - ruler.columns
  layers = draw_layers(app, view, room * 3 / 10)
  spare = room - layers.columns - 2
  temperatures = draw_temperatures(app, view, spare * 3 / 5)
  densities = draw_densities(app, view, spare - temperatures.columns)

  frame.put_frame(0, 0, ruler)
  frame.put_frame(ruler.columns, 0, layers)
  frame.put_frame(ruler.columns + layers.columns + 1, 0, temperatures)
  frame.put_frame(frame.columns - densities.columns, 0, densities)
  frame.put_row(1, frame.rows - 1, legend())
}

fn legend() -> List<Run> {
  [
    Run { text: "!", style: steep },
    Run { text: " steep  ", style: muted },
    own_sample,
    Run { text: " one layer  ", style: muted },
    mixed_sample,
    Run { text: " mixed", style: muted },
  ]
}

fn new_strip(title: Str, columns: Int, view: Window) -> Frame {
  var strip = Frame.new((columns, header_rows + view.rows))
  strip.put(0, 0, title, bold)
  strip
}

fn draw_ruler(app: App, view: Window) -> Frame {
  marks = ruler_marks(app.sheet, view)
  width = marks.map(mark => mark.1.size).max() else 0
  axis = max(width, 3)
  var strip = new_strip("", axis + 2, view)
  strip.put(axis - 2, 1, "cm", muted)
  for row in 0..view.rows { strip.put(axis, header_rows + row, "│", muted) }
  for (row, label) in marks {
    strip.put(0, header_rows + row, "{label.pad_start(axis)}┤", muted)
  }

  for row in selected_rows(app, view) { strip.put(axis + 1, header_rows + row, "▶", bold) }
  strip
}

// Returns the row and the label of each round number on the ruler that's in use.
fn ruler_marks(sheet: Sheet, view: Window) -> List<(Int, Text)> {
  step = round_step((2 * view.span.thickness().units).ceil_div(view.rows))
  start = sheet.near_edge(view.span).units
  var marks = List<(Int, Text)>()
  for index in start.ceil_div(step)..=(start + view.span.thickness().units) / step {
    position = Length(Cm.units(index * step))
    depth = sheet.datum.depth_at(position, sheet.pit.depth) else panic("the window is in the pit")
    marks.push((view.row_at(depth) else panic("the mark is in the window"), plain(position)))
  }

  marks
}

// Returns the first of 1, 2, 5, 10, 20, 50 and so on that's at least `least`.
fn round_step(least: Int) -> Int {
  var power = 1
  while 5 * power < least { power *= 10 }
  if power >= least { power } else if 2 * power >= least { 2 * power } else { 5 * power }
}

fn selected_rows(app: App, view: Window) -> List<Int> {
  if app.selected_span() is some(span) { return view.rows_of(span) }
  depth = app.selected_depth() else return []
  if view.row_at(depth) is some(row) { [row] } else { [] }
}

// The layer that a row shows, and how many layers have their middle in that row.
data LayerRow { layer: Size = 0, middles: Int = 0 }

// A row goes to a layer whose middle is in it, so that a thin crust isn't lost between thick
// neighbours. If there are several, the selected one wins, and otherwise the thinnest. If there's
// none, it goes to the layer that has most of it.
fn layer_rows(app: App, view: Window) -> List<LayerRow> {
  layers = app.sheet.pit.layers
  selected = app.selected_span()
  var shown = List.filled(view.rows, LayerRow {})
  for index, layer in layers {
    rows = view.rows_of(layer.span)
    if rows.is_empty() { continue }
    for row in rows {
      if shown[row].middles == 0 and layer.span.top <= view.middle_of(row) {
        shown[row].layer = index
      }
    }

    middle = max(layer.span.top, view.span.top) + min(layer.span.bottom, view.span.bottom)
    edit home = shown[view.row_at(middle.div(2, :down)) else panic("the layer is in the window")]
    rival = layers[home.layer].span
    is_thinner = layer.span.thickness() < rival.thickness()
    is_preferred = selected == some(layer.span) or (selected != some(rival) and is_thinner)
    if home.middles == 0 or is_preferred { home.layer = index }
    home.middles += 1
  }

  shown
}

// Each layer is a bar, as long as it's hard and in the colour of its grains. The strip is as close
// to the width that's asked for as whole steps of hardness allow.
fn draw_layers(app: App, view: Window, columns: Int) -> Frame {
  number_width = "{app.sheet.pit.layers.size}".size
  bar_start = number_width + 4
  step = max((columns - bar_start) / Hardness.all.size, 1)
  var strip = new_strip("Layers", bar_start + step * Hardness.all.size, view)
  for index, hardness in Hardness.all {
    label = if step > 2 { hardness.code } else { hardness.code[..1] }
    strip.put(bar_start + (index + 1) * step - label.size, 1, label, muted)
  }

  for row, shown in layer_rows(app, view) {
    snow = app.sheet.pit.layers[shown.layer].snow
    if shown.middles > 0 {
      number = "{shown.layer + 1}".pad_start(number_width)
      separator = if shown.middles > 1 { "+" } else { " " }
      strip.put(
        0,
        header_rows + row,
        "{number}{separator}{snow.grain?.code else unrecorded}",
        Style {},
      )
    }

    // Neighbours differ in texture, so that they can be told apart with no colour.
    texture = if shown.layer % 2 == 0 { "█" } else { "▒" }
    bar = if snow.hardness is some(known) { texture.repeat((Int(known) + 1) * step) } else { "?" }
    color = snow.grain.map(grain => grain_color(grain)) else Color.usual
    strip.put(bar_start, header_rows + row, bar, Style { color })
  }

  strip
}

// Returns a strip with an axis down its left side, and the ends of its scale above it.
fn new_plot(title: Str, low: Int, high: Int, columns: Int, view: Window) -> Frame {
  var strip = new_strip(title, columns, view)
  (left, right) = ("{low}", "{high}")
  strip.put(0, 1, left, muted)
  if left.size + right.size < columns { strip.put(columns - right.size, 1, right, muted) }
  for row in 0..view.rows { strip.put(0, header_rows + row, "│", muted) }
  strip
}

// Returns which of `places` evenly spaced places is nearest to a value between `low` and `high`.
fn place_on_scale(value: F64, low: Int, high: Int, places: Int) -> Size {
  share = (value - F64(low)) / F64(high - low)
  (share * F64(places - 1)).round().to_int_clamped(0, places - 1)
}

// A line joins the readings. Where it's steep it's red, and the axis has a mark.
fn draw_temperatures(app: App, view: Window, columns: Int) -> Frame {
  readings = app.sheet.pit.readings
  values = readings.map(reading => reading.celsius)
  high = (values.max() else 0).to_int(:ceiling)
  low = min((values.min() else -10).to_int(:floor), high - 1)
  var strip = new_plot("°C", low, high, columns, view)

  steep_rows = Set.of(app.profile.steep_zones().flat_map(zone => view.rows_of(zone)))
  for row in steep_rows {
    strip.put(0, header_rows + row, "!", Style { ..steep, bold: true })
  }

  fine = Window { span: view.span, rows: view.rows * dots.down }
  var line = Dots(), previous: (Size, Size)? = none
  for (depth, celsius) in points_within(readings, view.span) {
    row = fine.row_at(depth) else panic("the point is in the window")
    dot = (place_on_scale(celsius, low, high, (columns - 1) * dots.across), Size(row))
    line.line(previous else dot, dot)
    previous = dot
  }

  line.draw(edit strip, 1, header_rows, row => if steep_rows.has(row) { steep } else { Style {} })
  strip
}

// Returns the readings in a span, and the points where the line between readings crosses its edges.
fn points_within(readings: [Reading], span: Span) -> List<(Length, F64)> {
  var points = List<(Length, F64)>()
  for index, lower in readings {
    if readings.get(index - 1) is some(upper) {
      for edge in [span.top, span.bottom] {
        if not upper.depth < edge < lower.depth { continue }
        share = F64(edge - upper.depth) / F64(lower.depth - upper.depth)
        points.push((edge, F64(upper.celsius) + share * F64(lower.celsius - upper.celsius)))
      }
    }

    if span.top <= lower.depth <= span.bottom { points.push((lower.depth, F64(lower.celsius))) }
  }

  points
}

// Each sample is drawn over the depths that its cutter took. The mixed ones go last, so that one
// can't pass for a layer's own by sharing its cell.
fn draw_densities(app: App, view: Window, columns: Int) -> Frame {
  pit = app.sheet.pit
  densest = pit.samples.map(sample => sample.density()).max() else Density(500)
  high = max(densest.to_int(:ceiling).round_up(100), 100)
  var strip = new_plot("kg/m³", 0, high, columns, view)
  for is_mixed in [false, true] {
    mark = if is_mixed { mixed_sample } else { own_sample }
    for index, sample in pit.samples {
      if (app.profile.origins[index] is :straddles(_, _)) != is_mixed { continue }
      column = 1 + place_on_scale(F64(sample.density()), 0, high, columns - 1)
      for row in view.rows_of(sample.span) {
        strip.put(column, header_rows + row, mark.text, mark.style)
      }
    }
  }

  strip
}
