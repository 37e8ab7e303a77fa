// The large pit's samples are listed from the floor up, and its blank snow is edited at both ends.
import ./driver
import ./large_pit

fn main() {
  large_pit.write(is_described: false, listing: :floor_up)
  driver.play(
    [
      ("", "80000 mm so far"),
      ("e100\r50\rdh\r\r", "2,002 layers: #1, 2, 3,"),
      ("e0\r250\r\r\r", "80960 mm so far"),
      ("\x1b[Fe499750\r100\rdh\r\r", "81320 mm so far"),
      ("\x1b[Fx", "Blank snow can't join a described layer."),
      ("d499850\r", "499850 cm deep"),
      ("3\x1b[F", "499750–499760"),
      ("a499800\r\r\r80\r", "800.0 kg/m³, from layer 2000."),
    ],
    cutter: 10,
  )
}
