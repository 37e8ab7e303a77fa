// Opens and changes the deepest pit that's allowed, with far more records than anyone would type.
import io
import ./driver

const count = 2000
const layer_cm = 250
const snow = `"snow": {"grain": "rounded"}`

fn span(top: Int, bottom: Int) -> Text {
  "\"span\": \{\"top_depth_cm\": {top}, \"bottom_depth_cm\": {bottom}}"
}

fn main() {
  var layers = List<Text>(), temperatures = List<Text>(), samples = List<Text>()
  for index in 0..count {
    top = index * layer_cm
    layers.push("\{{span(top, top + layer_cm)}, {snow}}")
    temperatures.push("\{\"depth_cm\": {top}, \"celsius\": -{index % 2 * 30}}")
    samples.push("\{{span(top, top + 10)}, \"volume_cm3\": 100, \"mass_g\": 40}")
  }

  pit = [
    "\"depth_cm\": {count * layer_cm}",
    "\"layers\": [{layers.join(",")}]",
    "\"temperatures\": [{temperatures.join(",")}]",
    "\"samples\": [{samples.join(",")}]",
  ]

  sheet = "\{\"pit\": \{{pit.join(",")}}}"
  io.save("pit.json", sheet)
  driver.play([
    ("", "2000000 mm ("),
    ("\x1b[F", "499750–500000"),
    ("e\r\r?\r\r", "1999040 mm so far (240 cm unknown,"),
    ("u", "2000000 mm ("),
    ("3x", "1999000 mm so far"),
    ("4a\r\r\r80\r", "2001000 mm ("),
    ("p++++++++++++++++++++h", "Height from the floor"),
  ])

  driver.play([("", "2001000 mm (")])

  // With no descriptions, every layer is to be sampled.
  io.save("pit.json", sheet.replace(", {snow}", ""))
  driver.play([
    ("", "80000 mm so far (480000 cm unknown, 20000 cm sampled, 0 cm inferred)"),
    ("", "2,000 layers: #1, 2, 3, 4, 5, 6, 7, 8, 9, 10, 11, 12 and 1988 more"),
    ("4\x1b[F", "499750–500000   250 not described"),
  ])

  // With no samples, the cutter decides which layers are listed.
  io.save("pit.json", sheet.replace(samples.join(","), ""))
  driver.play(
    [
      ("", "2,000 layers: #1, 2, 3, 4, 5, 6, 7, 8, 9, 10, 11, 12 and 1988 more"),
      ("e\r249.9\r\r\r", "1,999 layers: #2, 3, 4, 5, 6, 7, 8, 9, 10, 11, 12, 13 and 1987 more"),
      ("4\x1b[F", "499750–500000   250 nothing"),
    ],
    cutter: layer_cm,
  )

  driver.play([("", "only layers that are thinner than the cutter")], cutter: 500_000)

  // The samples are listed from the floor up, and the snow is blank, so it's edited at both ends.
  io.save(
    "pit.json",
    sheet.replace(samples.join(","), samples.reversed().join(",")).replace(", {snow}", ""),
  )
  driver.play(
    [
      ("", "80000 mm so far"),
      ("e100\r50\rdh\r\r", "2,002 layers: #1, 2, 3,"),
      ("e0\r250\r\r\r", "80960 mm so far"),
      ("\x1b[Fe499750\r100\rdh\r\r", "81320 mm so far"),
      ("\x1b[Fx", "Blank snow can't join a described layer."),
      ("d499850\r", "499850 cm deep"),
      ("3\x1b[F", "499750–499760"),
      ("a499800\r\r\r80\r", "800.0 kg/m³, from layer 2000."),
    ],
    cutter: 10,
  )
}
