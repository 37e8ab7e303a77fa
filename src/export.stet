// The sheet's tables as CSV, from the surface down. What isn't known is an empty cell.
import ./density { Sample }
import ./grid
import ./measure { Span, Thickness, plain }
import ./section { Section }
import ./sheet { Sheet }
import ./temperature { Gradient, Reading }
import ./water { SlicedPit }

pub type Table = layers | grid | temps | samples

const section_columns =
  "celsius,steep,density_kg_m3,sampled_cm,mixed_cm,inferred_cm,unknown_cm,water_mm"

// Passes on the header and then each row, as a whole line. Only the grid uses `step`.
pub fn write<E>(sheet: Sheet, table: Table, step: Thickness, add: fn([u8]) fails E) {
  proved require sheet.pit.has_sorted_samples()

  position = sheet.datum.position_name.lower_ascii()
  edges = "top_{position}_cm,bottom_{position}_cm"
  match table {
    :layers => {
      add(line(["layer", edges, "grain,hardness", section_columns]))
      sliced = SlicedPit(sheet.pit)
      for index in 0..sheet.pit.layers.size {
        add(line(layer_cells(sheet, index) + section_cells(section.of_layer(sliced, index))))
      }
    }
    :grid => {
      add(line([edges, section_columns]))
      sliced = SlicedPit(sheet.pit)
      for span in grid.rows(sheet.pit.depth, step, sheet.datum) {
        add(line(edge_cells(sheet, span) + section_cells(section.of_span(sliced, span))))
      }
    }
    :temps => {
      add(line(["{position}_cm,celsius,gradient_c_per_m,steep"]))
      gradients = temperature.gradients(sheet.pit.readings)
      for index, reading in sheet.pit.readings {
        add(line(reading_cells(sheet, reading, gradients.get(index))))
      }
    }
    :samples => {
      add(line([edges, "volume_cm3,mass_g,density_kg_m3,layer"]))
      for sample in sheet.pit.samples { add(line(sample_cells(sheet, sample))) }
    }
  }
}

// No cell has text that a user typed, so none needs quotes.
fn line(cells: [Text]) -> Text { cells.join(",") + "\n" }

fn layer_cells(sheet: Sheet, index: Size) -> List<Text> {
  layer = sheet.pit.layers[index]
  ["{index + 1}"]
    + edge_cells(sheet, layer.span)
    + [layer.snow.grain?.code else "", layer.snow.hardness?.code else ""]
}

fn section_cells(facts: Section) -> List<Text> {
  is_all_unknown = facts.water.sampled == 0 and facts.water.inferred == 0
  [
    number(facts.celsius),
    yes_or_no(facts.is_steep),
    number(facts.density),
    plain(facts.water.sampled),
    plain(facts.water.mixed),
    plain(facts.water.inferred),
    plain(facts.water.unknown),
    if is_all_unknown { "" } else { plain(facts.water.amount) },
  ]
}

fn reading_cells(sheet: Sheet, reading: Reading, below: Gradient?) -> List<Text> {
  [
    plain(sheet.position(reading.depth)),
    reading.celsius.text(),
    number(below?.size),
    yes_or_no(below?.is_steep()),
  ]
}

fn sample_cells(sheet: Sheet, sample: Sample) -> List<Text> {
  origin = match sheet.pit.origin(sample) {
    :within(layer) => "{layer + 1}"
    :straddles(first, last) => "mixed {first + 1}-{last + 1}"
  }

  edge_cells(sheet, sample.span)
    + [plain(sample.volume), plain(sample.mass), sample.density().text(), origin]
}

// The top is the edge that's nearer the surface, on either ruler.
fn edge_cells(sheet: Sheet, span: Span) -> List<Text> {
  [plain(sheet.position(span.top)), plain(sheet.position(span.bottom))]
}

// Writes a number with all of its places.
fn number<D: Decimal>(value: D?) -> Text {
  if value is some(known) { known.text() } else { "" }
}

fn yes_or_no(answer: Bool?) -> Text {
  known = answer else return ""
  if known { "yes" } else { "no" }
}
