// Turns a fitted line into braille dots, of which a cell has two across and four up. These floats
// are only for drawing.
import ./grid { Grid }
import ./points { max_coordinate }
import ./stats { Sums }

// A least-squares line passes through the mean.
pub data Line { mean_x: F64, mean_y: F64, slope: F64 }

// The bit for each dot of a braille character, by column and then by row from the bottom.
const dot_bits: [[u8; 4]; 2] = [[0x40, 0x04, 0x02, 0x01], [0x80, 0x20, 0x10, 0x08]]

// Returns none if the slope is undefined.
pub fn slope(totals: Sums) -> F64? {
  if totals.x_spread() > 0 { F64(totals.co_spread()) / F64(totals.x_spread()) } else { none }
}

pub fn fitted(totals: Sums) -> Line? {
  // A line is drawn exactly when the sidebar has a slope for it.
  claim (result is none) == (totals.slope() is none)

  Line {
    mean_x: F64(totals.x) / F64(totals.count),
    mean_y: F64(totals.y) / F64(totals.count),
    slope: try slope(totals),
  }
}

// Returns the dots in each of the grid's cells, for the part of the line from x = `left` to
// `right`.
pub fn Line.dots(self, area: Grid, left: F64, right: F64) -> List<u8> {
  var cells = List.filled(area.columns * area.rows, u8(0))

  // Walking along the axis that the line is closer to leaves no gaps.
  is_steep = @slope.abs() > 1.0
  (count, per_cell) = if is_steep { (area.rows, 4) } else { (area.columns, 2) }
  for step in 0..count * per_cell {
    along = ((F64(step) + 0.5) / F64(per_cell) - 0.5) * F64(max_coordinate) / F64(count - 1)
    x = if is_steep { @mean_x + (along - @mean_y) / @slope } else { along }
    y = if is_steep { along } else { @mean_y + (along - @mean_x) * @slope }
    if x < left or x > right { continue }
    column = dot_at(x, area.columns, 2) else continue
    row = dot_at(y, area.rows, 4) else continue
    cells[row / 4 * area.columns + column / 2] |= dot_bits[column % 2][row % 4]
  }

  cells
}

// Returns none for a value that's off the plot.
fn dot_at(value: F64, cells: Int, per_cell: Int) -> Int? {
  position = (value / F64(max_coordinate) * F64(cells - 1) + 0.5) * F64(per_cell)
  position.floor().to_int(0, cells * per_cell - 1)
}

pub fn braille(dots: u8) -> Text {
  glyph = Char.of(0x2800 + u32(dots)) else panic("every set of dots has a character")
  "{glyph}"
}
