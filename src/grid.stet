// How the plot is divided into screen cells.
import ./points { Coordinate, Group, Point, Spot, max_coordinate }

// Rows count up from the bottom, as y does. The plot never needs more than one for each value of y.
pub type Rows = Int where 2 <= it <= 101
pub type Columns = Int where 2 <= it <= 201

// The middles of the corner cells are the corners of the plot.
pub data Grid { columns: Columns, rows: Rows }

// The points in one cell. `group` is none if the cell is empty, or if its points' groups differ.
pub data Pile { count: Size = 0, locked: Size = 0, group: Group? = none }

// Returns the largest grid that fits and looks square, so that a cloud keeps its shape as it turns.
pub fn fitting(columns: Int, rows: Int) -> Grid? {
  height = try Rows.of(min(min(rows, (columns + 1) / 2), max_coordinate + 1))
  Grid { columns: 2 * height - 1, rows: height }
}

fn nearest_cell(value: Coordinate, cells: Columns) -> Size {
  claim result < cells

  (value * (cells - 1) + max_coordinate / 2) / max_coordinate
}

pub fn Grid.column_of(self, x: Coordinate) -> Size { nearest_cell(x, @columns) }
pub fn Grid.row_of(self, y: Coordinate) -> Size { nearest_cell(y, @rows) }

pub fn Grid.cell_of(self, x: Coordinate, y: Coordinate) -> Size {
  claim result < @columns * @rows

  @row_of(y) * @columns + @column_of(x)
}

// Returns the spots that a cell shows. On a very large screen a cell can fall between two whole
// numbers, and then it gets the spot to its right.
pub fn Grid.spots_in(self, cell: Size) -> List<Spot> {
  (left, right) = values_in(cell % @columns, @columns)
  (bottom, top) = values_in(cell / @columns, @rows)
  var spots = List<Spot>()
  for x in left..=right {
    for y in bottom..=top { spots.push(Spot { x, y }) }
  }

  spots
}

// Returns the first and last values whose nearest cell this is.
fn values_in(cell: Size, cells: Columns) -> (Coordinate, Coordinate) {
  start = cell * max_coordinate - max_coordinate / 2
  first = max(start.ceil_div(cells - 1), 0)
  next = (start + max_coordinate).ceil_div(cells - 1)
  (first, (next - 1).clamp(first, max_coordinate))
}

// Returns a pile for each cell, numbered as `cell_of` does.
pub fn Grid.piles(self, data: [Point]) -> List<Pile> {
  // No point is hidden by another.
  claim result.sum(pile => pile.count) == data.size
  claim result.size == @columns * @rows
  claim every cell in 0..result.size {
    result[cell].count == data.count(point => @cell_of(point.x, point.y) == cell)
  }

  claim every cell in 0..result.size {
    result[cell].locked
      == data.count(point => point.is_locked and @cell_of(point.x, point.y) == cell)
  }

  var piles = List.filled(@columns * @rows, Pile {})
  for point in data {
    cell = @cell_of(point.x, point.y)
    pile = piles[cell]
    is_one_group = pile.count == 0 or pile.group == point.group
    piles[cell] = Pile {
      count: pile.count + 1,
      locked: pile.locked + if point.is_locked { 1 } else { 0 },
      group: if is_one_group { point.group } else { none },
    }
  }

  piles
}

expect fitting(100, 21) == Grid { columns: 41, rows: 21 }
expect fitting(22, 50) == Grid { columns: 21, rows: 11 }
expect fitting(2, 50) is none
