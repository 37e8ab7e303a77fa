import ./density { Sample }
import ./pit { Layer, Pit }
import ./snow { Snow }
import ./wall { Cut, Wall, steps }

// Soft new snow, a 2 mm crust and depth hoar.
fn crusted_pit() -> Pit {
  var made = Pit.new(100)
  for (top, bottom, grain, hardness) in [
    (Length(0), Length(34), Grain.precipitation, Hardness.fist),
    (34, 34.2, :ice, :ice),
    (34.2, 100, :depth_hoar, :one_finger),
  ] {
    _ = made.add_layer(Layer { span: Span { top, bottom }, snow: Snow { grain, hardness } })
  }

  made
}

fn drawing(app: App) -> List<Text> {
  var frame = Frame.new((36, 13))
  draw(edit frame, app)
  frame.text().lines().map(line => Text(line))
}

test "a thin crust gets a row, and bars are as long as their layers are hard" {
  var app = App(Sheet { pit: crusted_pit() })
  app.select(each(0..3))
  lines = drawing(app)
  expect lines[3].contains("1 PP") and lines[5].contains("2 IF") and lines[8].contains("3 DH")
  expect lines[5].count("▒") == 6 * lines[3].count("█")
  expect lines[8].count("█") == 3 * lines[3].count("█")
}

test "heights change the ruler, and the wall stays the right way up" {
  depths = drawing(App(Sheet { pit: crusted_pit() }))
  heights = drawing(App(Sheet { datum: :floor, pit: crusted_pit() }))
  expect depths[2].starts_with("  0┤") and depths[11].starts_with("100┤")
  expect heights[2].starts_with("100┤") and heights[11].starts_with("  0┤")
  expect heights[5].contains("2 IF")
}

test "a row with several layers says so, and zooming in separates them" {
  var crowded = crusted_pit()
  _ = crowded.add_layer(Layer { span: Span { top: 34.2, bottom: 37 } })
  var app = App(Sheet { pit: crowded })
  expect drawing(app)[5].contains("2+IF")
  app.select(2)
  expect drawing(app)[5].contains("3+?")
  for _ in 0..3 { app.zoom_in() }
  expect drawing(app).any(line => line.contains("2 IF"))
}

// Returns the rows of the drawing that have this text in them, leaving out the header and legend.
fn rows_with(app: App, text: Str) -> List<Int> {
  lines = drawing(app)
  List.filled_by(10, row => row).filter(row => lines[header_rows + row].contains(text))
}

test "just the rows that a steep zone reaches are marked" {
  var measured = crusted_pit()
  for (depth, celsius) in [(0, -30), (20, -25), (70, -24), (75, -25)] {
    _ = measured.add_reading(Reading { depth: Cm(depth), celsius: temperature.Celsius(celsius) })
  }

  expect rows_with(App(Sheet { pit: measured }), "!") == [0, 1, 7]
}

test "the line carries on to readings that are out of view" {
  readings = [Reading { depth: 0, celsius: -20 }, Reading { depth: 100, celsius: -10 }]
  expect points_within(readings, Span { top: 25, bottom: 50 }) == [(25, -17.5), (50, -15)]
}

test "a straddling sample is never drawn as one layer's" {
  var sampled = crusted_pit()
  for top in [5, 31, 33, 58] {
    span = Span { top: Cm(top), bottom: Cm(top + 3) }
    _ = sampled.add_sample(Sample { span, volume: 100, mass: 30 })
  }

  app = App(Sheet { pit: sampled })
  expect rows_with(app, "■") == [0, 5, 6] and rows_with(app, "×") == [3]
}

// Returns the drawing without its header and legend, with a row for each step of the wall.
fn step_rows(model: Wall) -> List<Text> {
  var frame = Frame.new((60, header_rows + steps + legend_rows))
  draw(edit frame, model.app())
  frame.text().lines()[header_rows..header_rows + steps].map(line => Text(line))
}

test "any wall's steep snow and samples are marked in their own rows" (model: Wall) {
  for step, row in step_rows(model) {
    takers = model.takers(step)
    has_mixed = takers.any(cut => model.is_mixed(cut))
    has_own = takers.any(cut => not model.is_mixed(cut))
    expect row.contains("!") == model.is_steep(step) and row.contains("×") == has_mixed

    // A mixed sample's mark may cover a layer's own.
    expect row.contains("■") == has_own or (has_own and has_mixed)
  }
}

test "each number on the ruler is at its own place" {
  model = Wall { datum: each(measure.Datum.all), boundaries: [], chills: [], cuts: [] }
  rows = step_rows(model)
  for step in 0..steps - 1 by 2 {
    expect rows[step].trim().starts_with("{model.position(step)}┤")
  }

  expect rows[steps - 1].trim().starts_with("{model.position(steps)}┤")
}

test "a mixed sample that shares a cell with a layer's own is the one that's drawn" {
  (own, mixed) = (Cut { first: 3, last: 4, tenths: 3000 }, Cut { first: 3, last: 5, tenths: 3000 })
  cuts: List<Cut> = each([own, mixed], [mixed, own])
  rows = step_rows(Wall { datum: :surface, boundaries: [5], chills: [], cuts })
  expect rows[3..6].all(row => row.contains("×") and not row.contains("■"))
}
