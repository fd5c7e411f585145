// Draws the scatter plot.
import extra/tui { Color, Frame, Style }
import ./app { App }
import ./grid { Grid, Pile }
import ./hold { Hold }
import ./line { Line }
import ./look
import ./points { Coordinate, Group, Point, Spot }
import ./stats { Sums }
import ./tilt

// The room that the axes take, to the left of the plot and below it.
pub const axis_columns = 4
pub const axis_rows = 1

const ticks: [Coordinate; 5] = [0, 25, 50, 75, 100]

// How far a group's line reaches past its points. The overall line crosses the whole plot.
const line_overhang = 8

// The plot has its own dark background, so that it reads the same on a light terminal.
const paper: Color = :numbered(233)
const held_paper: Color = :numbered(239)
const brush_ink: Color = :numbered(246)
const grid_ink: Color = :numbered(239)
const start_ink: Color = :numbered(244)

type Cell { glyph: Text = " ", style: Style = Style { background: paper } }

// What's drawn for a group, or for all of the points. Its line is for x = `left` to `right`.
type Fit { color: Color, mean: Spot, trend: Line?, left: Int, right: Int }

fn Cell.draw(edit self, glyph: Str, color: Color, bold: Bool = false, dim: Bool = false) {
  @glyph = glyph
  @style = Style { background: @style.background, color, bold, dim }
}

fn ink_of(group: Group?) -> Color {
  if group is some(one) { look.color(one) } else { look.white }
}

// Each layer covers those before it. No glyph is drawn after the points, so that nothing hides one.
pub fn draw(edit frame: Frame, area: Grid, state: App) {
  fits = fits_of(state.data())
  var cells = List.filled(area.columns * area.rows, Cell {})
  if state.shaded_sums() is some(totals) { draw_shading(edit cells, area, totals) }
  draw_grid(edit cells, area)
  if state.held is none { draw_brush(edit cells, area, state) }
  draw_start_line(edit cells, area, state.challenge().start)
  draw_fits(edit cells, area, fits)
  if state.starred_spot() is some(spot) { draw_star(edit cells, area, spot) }
  draw_points(edit cells, area, state.data())
  if state.held is some(held) { highlight_held(edit cells, area, held) }
  cells[area.cell_of(state.cursor.x, state.cursor.y)].show_cursor()

  put_cells(edit frame, area, cells)
  draw_axes(edit frame, area, fits)
}

fn draw_shading(edit cells: [Cell], area: Grid, totals: Sums) {
  shares = tilt.shares(totals, area) else return
  for at, share in shares { cells[at].shade(share) }
}

// The glyph has the background's own color, so it's seen only on a terminal with no colors.
fn Cell.shade(edit self, share: F64) {
  level = (share.abs() * 5.0).to_int_clamped(0, 4)
  if level == 0 { return }
  color = if share > 0.0 { look.raising[level - 1] } else { look.lowering[level - 1] }
  @style.background = color
  @draw(["░", "▒", "▓", "█"][level - 1], color)
}

fn draw_grid(edit cells: [Cell], area: Grid) {
  for x in ticks {
    for y in ticks { cells[area.cell_of(x, y)].draw("·", grid_ink) }
  }
}

fn draw_brush(edit cells: [Cell], area: Grid, state: App) {
  edge = points.Offset { x: F64(state.brush.radius), y: 0.0 }
  for degrees in 0..360 by 15 {
    spot = state.cursor.plus(edge.turned(F64(degrees).to_radians())) else continue
    cells[area.cell_of(spot.x, spot.y)].draw("·", brush_ink)
  }
}

// Draws the line for points from x = `left` to `right`, and a little way past them.
fn draw_line(
  edit cells: [Cell],
  area: Grid,
  trend: Line,
  left: Int,
  right: Int,
  color: Color,
  dim: Bool = false,
) {
  for at, dots in trend.dots(area, F64(left - line_overhang), F64(right + line_overhang)) {
    if dots != 0 { cells[at].draw(line.braille(dots), color, dim: dim) }
  }
}

// It's dim as well as gray, so that it's faint on a terminal with no colors too.
fn draw_start_line(edit cells: [Cell], area: Grid, start: [Point]) {
  trend = line.fitted(stats.sums(start)) else return
  draw_line(edit cells, area, trend, 0, points.max_coordinate, start_ink, dim: true)
}

// The overall fit comes last, so that it's drawn on top.
fn fits_of(data: [Point]) -> List<Fit> {
  (Group.all.map(group => some(group)) + [none]).filter_map(group => {
    members = points.members(data, group)
    totals = stats.sums(members)
    mean = try totals.center()
    (left, right) = if group is none { (0, points.max_coordinate) } else { x_range(members) }
    some(Fit { color: ink_of(group), mean, trend: line.fitted(totals), left, right })
  })
}

fn draw_fits(edit cells: [Cell], area: Grid, fits: [Fit]) {
  for fit in fits {
    trend = fit.trend else continue
    draw_line(edit cells, area, trend, fit.left, fit.right, fit.color)
  }

  for fit in fits {
    cells[area.cell_of(fit.mean.x, fit.mean.y)].draw("✚", fit.color, bold: true)
  }
}

fn x_range(members: [Point]) -> (Int, Int) {
  xs = members.map(point => point.x)
  (some(left), some(right)) = (xs.min(), xs.max()) else panic("a group with a mean has points")
  (left, right)
}

fn draw_star(edit cells: [Cell], area: Grid, spot: Spot) {
  cells[area.cell_of(spot.x, spot.y)].draw("★", look.star, bold: true)
}

fn draw_points(edit cells: [Cell], area: Grid, data: [Point]) {
  for at, pile in area.piles(data) {
    if pile.count > 0 {
      cells[at].draw(pile_glyph(pile), ink_of(pile.group), bold: true)
    }
  }
}

fn pile_glyph(pile: Pile) -> Text {
  if pile.count == 1 and pile.group is some(group) {
    return if pile.locked == 1 { look.locked_mark(group) } else { look.mark(group) }
  }

  if pile.count <= 9 { "{pile.count}" } else { "#" }
}

fn highlight_held(edit cells: [Cell], area: Grid, held: Hold) {
  for at, point in held.data {
    if held.holds(at) {
      cells[area.cell_of(point.x, point.y)].style.background = held_paper
    }
  }
}

fn Cell.show_cursor(edit self) {
  is_shade = @style.color == @style.background
  @style = Style { color: look.white, background: paper, reverse: true }

  // A reversed shade would look like just another shade. This cross is white on white, so it too is
  // seen only on a terminal with no colors.
  if is_shade { (@glyph, @style.background) = ("×", look.white) }
}

fn put_cells(edit frame: Frame, area: Grid, cells: [Cell]) {
  for at, cell in cells {
    (column, row) = (at % area.columns, at / area.columns)
    frame.put(axis_columns + column, area.rows - 1 - row, cell.glyph, cell.style)
  }
}

// Leaves out every other tick until there are `room` cells from each label to the next.
fn labeled_ticks(cells: grid.Columns, room: Size) -> List<Coordinate> {
  var spacing: Int = ticks[1]
  while spacing * (cells - 1) < room * points.max_coordinate { spacing *= 2 }
  ticks.filter(tick => tick % spacing == 0)
}

fn draw_axes(edit frame: Frame, area: Grid, fits: [Fit]) {
  for row in 0..area.rows { frame.put(axis_columns - 1, row, "│", look.muted) }
  for tick in labeled_ticks(area.rows, room: 1) {
    frame.put(0, area.rows - 1 - area.row_of(tick), "{tick}┤".pad_start(axis_columns), look.muted)
  }

  var x_axis = List.filled(area.columns, '─')
  for tick in labeled_ticks(area.columns, room: 4) {
    label = "{tick}"
    for at, digit in label.char_list() {
      x_axis[area.column_of(tick) + 1 - label.size + at] = digit
    }
  }

  frame.put(axis_columns - 1, area.rows, "└", look.muted)
  for column, glyph in x_axis {
    frame.put(axis_columns + column, area.rows, "{glyph}", look.muted)
  }

  // A cloud often covers its own mean, so each mean also colors its place on both axes.
  for fit in fits {
    style = Style { color: fit.color, background: paper, bold: true }
    column = area.column_of(fit.mean.x)
    glyph = if x_axis[column].is_digit() { x_axis[column] } else { '╋' }
    frame.put(axis_columns + column, area.rows, "{glyph}", style)
    frame.put(axis_columns - 1, area.rows - 1 - area.row_of(fit.mean.y), "╋", style)
  }
}
