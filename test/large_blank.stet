// With no descriptions, every layer of the large pit is to be sampled.
import ./driver
import ./large_pit

fn main() {
  large_pit.write(is_described: false, listing: :top_down)
  driver.play([
    ("", "80000 mm so far (480000 cm unknown, 20000 cm sampled, 0 cm inferred)"),
    ("", "2,000 layers: #1, 2, 3, 4, 5, 6, 7, 8, 9, 10, 11, 12 and 1988 more"),
    ("4\x1b[F", "499750–500000   250 not described"),
  ])
}
