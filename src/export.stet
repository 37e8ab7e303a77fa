// The sheet's tables as CSV, from the surface down. What isn't known is an empty cell.
import ./measure { plain }
import ./sheet { Sheet }
import ./temperature { Gradient, Reading }

pub type Table = temps

// Passes on the header and then each row, as a whole line.
pub fn write<E>(sheet: Sheet, table: Table, add: fn([u8]) fails E) {
  position = sheet.datum.position_name.lower_ascii()
  match table {
    :temps => {
      add(line(["{position}_cm,celsius,gradient_c_per_m,steep"]))
      gradients = temperature.gradients(sheet.pit.readings)
      for index, reading in sheet.pit.readings {
        add(line(reading_cells(sheet, reading, gradients.get(index))))
      }
    }
  }
}

// No cell has text that a user typed, so none needs quotes.
fn line(cells: [Text]) -> Text { cells.join(",") + "\n" }

fn reading_cells(sheet: Sheet, reading: Reading, below: Gradient?) -> List<Text> {
  [
    plain(sheet.position(reading.depth)),
    reading.celsius.text(),
    number(below?.size),
    yes_or_no(below?.is_steep()),
  ]
}

// Writes a number with all of its places.
fn number<D: Decimal>(value: D?) -> Text {
  if value is some(known) { known.text() } else { "" }
}

fn yes_or_no(answer: Bool?) -> Text {
  known = answer else return ""
  if known { "yes" } else { "no" }
}
