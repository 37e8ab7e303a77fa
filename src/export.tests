// Each table is compared with the plain model, on either ruler.
import ./wall { Stretch, Wall }

// Returns the lines below the header.
fn rows_of(model: Wall, table: Table) -> List<Text> {
  var printed = List<u8>()
  write(model.app().sheet, table, bytes => printed.extend(bytes))
  printed.utf8_lossy().lines()[1..].map(row => Text(row))
}

fn tenths_text(tenths: Int) -> Text { "{tenths / 10}.{tenths % 10}" }

fn edges(model: Wall, stretch: Stretch) -> Text {
  "{model.position(stretch.top)},{model.position(stretch.bottom)}"
}

test "a temperature's row has its place, and the gradient down to the next" (model: Wall) {
  readings = model.readings()
  expect rows_of(model, :temps) == List.filled_by(readings.size, index => {
    (edge, chill) = readings[index]
    celsius = if chill == 0 { "0.00" } else { "-0.{chill.zero_pad(2)}" }
    (next_edge, next_chill) =
      readings.get(index + 1) else return "{model.position(edge)},{celsius},,"

    // A hundredth of a degree in one step is 2 °C/m.
    gradient = tenths_text(20 * (next_chill - chill).abs() / (next_edge - edge))
    "{model.position(edge)},{celsius},{gradient},{if model.is_steep(edge) { "yes" } else { "no" }}"
  })
}

test "a sample's row has its place, and every layer that it has snow from" (model: Wall) {
  expect rows_of(model, :samples) == model.samples().map(cut => {
    sources = model.sources(cut)
    (first, last) = (sources[0], sources[sources.size - 1])
    source = if first == last { "{first}" } else { "mixed {first}-{last}" }
    "{edges(model, cut.stretch())},1000,{cut.kg},{cut.kg}.0,{source}"
  })
}
