// With no samples, the cutter decides which of the large pit's layers are listed.
import ./driver
import ./large_pit

fn main() {
  large_pit.write(is_described: true, listing: :left_out)
  driver.play(
    [
      ("", "2,000 layers: #1, 2, 3, 4, 5, 6, 7, 8, 9, 10, 11, 12 and 1988 more"),
      ("e\r249.9\r\r\r", "1,999 layers: #2, 3, 4, 5, 6, 7, 8, 9, 10, 11, 12, 13 and 1987 more"),
      ("4\x1b[F", "499750–500000   250 nothing"),
    ],
    cutter: large_pit.layer_cm,
  )

  driver.play([("", "only layers that are thinner than the cutter")], cutter: 500_000)
}
