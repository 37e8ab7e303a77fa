// The deepest pit that's allowed, with far more records than anyone would type. Each of its layers
// has a temperature and a sample at its top.
import io

const count = 2000
pub const layer_cm = 250

pub type Samples = top_down | floor_up | left_out

// Writes it to pit.json.
pub fn write(is_described: Bool, listing: Samples) {
  snow = if is_described { `, "snow": {"grain": "rounded"}` } else { "" }
  var layers = List<Text>(), temperatures = List<Text>(), samples = List<Text>()
  for index in 0..count {
    top = index * layer_cm
    layers.push("\{{span(top, top + layer_cm)}{snow}}")
    temperatures.push("\{\"depth_cm\": {top}, \"celsius\": -{index % 2 * 30}}")
    samples.push("\{{span(top, top + 10)}, \"volume_cm3\": 100, \"mass_g\": 40}")
  }

  match listing {
    :top_down => {}
    :floor_up => samples.reverse()
    :left_out => samples.clear()
  }

  pit = [
    "\"depth_cm\": {count * layer_cm}",
    "\"layers\": [{layers.join(",")}]",
    "\"temperatures\": [{temperatures.join(",")}]",
    "\"samples\": [{samples.join(",")}]",
  ]

  io.save("pit.json", "\{\"pit\": \{{pit.join(",")}}}")
}

fn span(top: Int, bottom: Int) -> Text {
  "\"span\": \{\"top_depth_cm\": {top}, \"bottom_depth_cm\": {bottom}}"
}
