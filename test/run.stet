// Records the small pit that README.md walks through, and then opens it again.
import ./driver

fn main() {
  driver.play([
    ("", "Pit depth"),
    ("100\r", "100 cm deep"),
    ("a\r30\rrg\rp\ra\r\rdh\r4f\r", "DH 4F"),
    ("2a0\r-25\ra20\r-21\r", "or more at 0–20 cm"),
    ("3a10\r3\r100\r35\ra29\r\r\r30\r", "mixed 1–2"),
    ("4a\r\r\r25\r", "280.5 mm ("),
    ("h", "or more at 80–100 cm"),
  ])

  driver.play([("", "280.5 mm ("), ("", "Height from the floor")])
}
