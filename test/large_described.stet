// Opens the large pit, changes it and opens it again.
import ./driver
import ./large_pit

fn main() {
  large_pit.write(is_described: true, listing: :top_down)
  driver.play([
    ("", "2000000 mm ("),
    ("\x1b[F", "499750–500000"),
    ("e\r\r?\r\r", "1999040 mm so far (240 cm unknown,"),
    ("u", "2000000 mm ("),
    ("3x", "1999000 mm so far"),
    ("4a\r\r\r80\r", "2001000 mm ("),
    ("p++++++++++++++++++++h", "Height from the floor"),
  ])

  driver.play([("", "2001000 mm (")])
}
