// A plot made of braille dots, which has two columns and four rows of them in each cell.
import extra/tui { Frame, Style }

pub const across = 2
pub const down = 4

const first_braille = 0x2800
const dot_bits: [[u32; across]; down] = [[0x01, 0x08], [0x02, 0x10], [0x04, 0x20], [0x40, 0x80]]

pub type Dots { cells: Map<(Int, Int), u32> = Map() }

pub fn Dots.new() -> Dots { Dots {} }

// Draws a straight line between two dots, each given as a column and a row.
pub fn Dots.line(edit self, from: (Size, Size), to: (Size, Size)) {
  steps = max(max((to.0 - from.0).abs(), (to.1 - from.1).abs()), 1)
  for step in 0..=steps {
    x = (2 * (from.0 * (steps - step) + to.0 * step) + steps) / (2 * steps)
    y = (2 * (from.1 * (steps - step) + to.1 * step) + steps) / (2 * steps)
    @cells.get_or_insert((x / across, y / down), 0) |= dot_bits[y % down][x % across]
  }
}

// `style_of` gives the style for each of the plot's rows of cells.
pub fn Dots.draw(self, edit frame: Frame, left: Int, top: Int, style_of: fn(Int) -> Style) {
  for (column, row), bits in @cells {
    glyph = Char.of(first_braille + bits) else panic("every pattern of dots is a character")
    frame.put(left + column, top + row, "{glyph}", style_of(row))
  }
}

test "a line has no breaks" {
  var dots = Dots(), frame = Frame.new((2, 1))
  dots.line((0, 0), (3, 3))
  dots.draw(edit frame, 0, 0, _ => Style {})
  expect frame.text().trim() == "⠑⢄"
}
