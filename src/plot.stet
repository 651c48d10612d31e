// A graph in braille characters, each of which has two columns of four dots.
import extra/tui { Frame, Style }
import ./viewport { Scale }

const blank_braille = 0x2800

// A dot's bit, by its column and then its row from the top.
const dot_bits: [[u8; 4]; 2] = [[0x01, 0x02, 0x04, 0x40], [0x08, 0x10, 0x20, 0x80]]

data Cell { dots: u8 = 0, style: Style = Style {} }

// `scale` has a column for each dot. Values run from `low` at the bottom to `high` at the top.
pub type Plot {
  pub readonly scale: Scale,
  rows: Size,
  low: F64,
  pub readonly high: F64,
  cells: List<Cell>,
}

pub fn Plot.new(text_scale: Scale, rows: Size, low: F64, high: F64) -> Plot {
  require rows > 0 and low < high

  Plot {
    scale: Scale { ..text_scale, columns: text_scale.columns * 2 },
    rows,
    low,
    high,
    cells: List.filled(text_scale.columns * rows, Cell {}),
  }
}

// The row of text that a value falls in.
pub fn Plot.row_of(self, value: F64) -> Int { @dot_row(value) / 4 }

fn Plot.dot_row(self, value: F64) -> Int {
  bottom = @rows * 4 - 1
  ((@high - value) / (@high - @low) * F64(bottom)).round().to_int_clamped(0, bottom)
}

// Sets a column's dots from one value to another. A cell has one style, so whatever was in it with
// another style is erased, which keeps each dot in its own line's color.
pub fn Plot.stroke(edit self, column: Int, from: F64, to: F64, style: Style) {
  if not (0 <= column < @scale.columns) { return }

  for row in @dot_row(max(from, to))..=@dot_row(min(from, to)) {
    edit cell = @cells[row / 4 * (@scale.columns / 2) + column / 2]
    if cell.style != style { cell = Cell { style } }
    cell.dots |= dot_bits[column % 2][row % 4]
  }
}

// Draws an unbroken line through a value for each column, starting at `first`.
pub fn Plot.line(edit self, first: Int, values: [F64], style: Style) {
  for index, value in values {
    @stroke(first + index, values[max(index - 1, 0)], value, style)
  }
}

pub fn Plot.draw(self, edit frame: Frame, top: Int) {
  columns = @scale.columns / 2
  for index, cell in @cells {
    if cell.dots == 0 { continue }
    braille = Char.of(blank_braille + u32(cell.dots)) else panic("all 256 patterns are characters")
    frame.put(index % columns, top + index / columns, "{braille}", cell.style)
  }
}
