// Reads a table of points, as designs.stet saves it or as a spreadsheet does.
import ./points { Coordinate, Group, Point }

pub table Problem | message: LogLine {
  bad_heading     | "expected the heading x,y,group or x,y"
  wrong_width     | "expected one cell for each column of the heading"
  bad_coordinate  | "expected x and y to be whole numbers from 0 to 100"
  bad_group       | "expected blue, orange, green or pink"
  stray_quote     | "expected quotes only as one pair around a whole cell, with no comma inside"
}

pub type Mistake = no_points | bad_line(line_number: Int, Problem)

pub fn parse(text: Str) -> List<Point> {
  var data = List<Point>(), width: Size? = none
  for index, line in text.trim_prefix("\u{feff}").lines() {
    if line.is_blank() { continue }
    cells = line.split(',').map(cell => unquoted(cell)) catch problem {
      fail Mistake.bad_line(index + 1, problem)
    }

    if width is some(columns) {
      point = parse_row(cells, columns) catch problem { fail Mistake.bad_line(index + 1, problem) }
      data.push(point)
    } else if cells is ["x", "y"] | ["x", "y", "group"] {
      width = cells.size
    } else {
      fail Mistake.bad_line(index + 1, :bad_heading)
    }
  }

  if data.is_empty() { fail Mistake.no_points }
  data
}

// No good cell has a comma or a quote in it, so a line can be split before its quotes are read.
fn unquoted(cell: Str) -> Str {
  inside = cell.trim().strip_prefix(`"`)?.strip_suffix(`"`) else cell
  if inside.contains(`"`) { fail Problem.stray_quote }
  inside.trim()
}

fn parse_row(cells: [Str], columns: Size) -> Point {
  if cells.size != columns { fail Problem.wrong_width }
  (x, y) = (parse_coordinate(cells[0]), parse_coordinate(cells[1]))
  name = cells.get(2) else return Point { x, y, group: :blue }
  Point { x, y, group: Group.from_name(name) else fail Problem.bad_group }
}

fn parse_coordinate(cell: Str) -> Coordinate {
  number = cell.parse_digits(10) else fail Problem.bad_coordinate
  Coordinate.of(number) else fail Problem.bad_coordinate
}
