// These tests read the plot's glyphs and colors, and compare them with the textbook's numbers.
import colors { ColorSupport }
import ./grid
import ./helpers { Dozen, Scene, at, four_slopes, unlocked }
import ./textbook { Fraction }

// The standard screen's plot, a very coarse one, an uneven one, and the finest.
fn each_area() -> Grid {
  grid.fitting(999, each(21, 3, 34, 101)) else panic("it fits")
}

const standard = Grid { columns: 41, rows: 21 }

// Returns what's drawn, axes included, by rows from the top.
fn drawn(state: App, area: Grid) -> List<List<Cell>> {
  var frame = Frame.new((axis_columns + area.columns, area.rows + axis_rows))
  draw(edit frame, area, state)
  frame.runs().map(runs => runs.flat_map(run => {
    run.text.char_list().map(glyph => Cell { glyph: "{glyph}", style: run.style })
  }))
}

// Returns the plot's own cells, by rows from the bottom.
fn plotted(state: App, area: Grid) -> List<Cell> {
  drawn(state, area)[..area.rows].reversed().flat_map(row => copy row[axis_columns..])
}

// Works out a spot's cell without the grid's help.
fn place_of(x: Int, y: Int, area: Grid) -> Int {
  column = textbook.nearest(Fraction { top: x, bottom: 100 }, area.columns - 1)
  textbook.nearest(Fraction { top: y, bottom: 100 }, area.rows - 1) * area.columns + column
}

// From the deepest blue, through bare paper, to the deepest red. These are written out, so that
// swapping the colors in look.stet is noticed too.
const shades: [u8; 9] = [21, 19, 18, 17, 233, 52, 88, 124, 160]

// Returns how many fifths a cell is shaded for, which is negative for blue.
fn fifths_shown(cell: Cell) -> Int {
  (shades.find_where(shade => cell.style.background == :numbered(shade)) else panic("no shade")) - 4
}

// A tilt that's exactly on the border of two fifths may have either shade.
fn is_shade_for(fifths: Int, tilt: Fraction, largest: Fraction) -> Bool {
  (ours, whole) = (tilt.top.abs() * largest.bottom, largest.top.abs() * tilt.bottom)
  has_its_sign = fifths == 0 or (fifths > 0) == (tilt.top > 0)
  has_its_sign and fifths.abs() * whole <= 5 * ours <= (fifths.abs() + 1) * whole
}

fn check_shading(scene: Scene, area: Grid) {
  cells = plotted(scene.app(), area)
  tilts = textbook.tilts(scene.shaded())
  (star, largest) = textbook.strongest(tilts) else {
    expect cells.all(cell => fifths_shown(cell) == 0 and cell.glyph != "★")
    return
  }

  star_place = place_of(star.x, star.y, area)
  is_covered = scene.data.any(point => place_of(point.x, point.y, area) == star_place)
  expect cells.count(cell => cell.glyph == "★") == if is_covered { 0 } else { 1 }
  expect is_covered or cells[star_place].glyph == "★"

  cursor_place = place_of(scene.cursor.x, scene.cursor.y, area)
  for place, here in tilts.group_by(((spot, _)) => place_of(spot.x, spot.y, area)) {
    if place == cursor_place { continue }
    (_, most) = textbook.strongest(here) else panic("a cell has a spot")

    // If a rise and a fall tie for the strongest in a cell, it may show either.
    tied = here.filter(((_, tilt)) => not most.abs().exceeds(tilt.abs()))
    expect tied.any(((_, tilt)) => is_shade_for(fifths_shown(cells[place]), tilt, largest))
  }
}

test "each cell is shaded for what a point there would do" (scene: Scene) {
  check_shading(scene, standard)
}

test "the shading and the star are right on a plot of any size" {
  check_shading(Scene { data: four_slopes, shading: :overall }, each_area())
}

test "a group's shading and star come from its own points" {
  check_shading(Scene { data: four_slopes, group: each(Group.all), shading: :group }, standard)
}

test "a point above the right end of a line raises it, and is red" {
  scene = Scene { data: at([(0, 50), (100, 50)]), shading: :overall }
  cells = plotted(scene.app(), standard)
  expect cells[place_of(100, 100, standard)].style.background == :numbered(160)
  expect cells[place_of(100, 0, standard)].style.background == :numbered(21)

  // The glyphs show the same strengths on a terminal with no colors.
  expect [95, 85, 75, 65, 55].map(y => cells[place_of(98, y, standard)].glyph).join("") == "█▓▒░ "
}

// Blue, orange, green, pink, and white for all of them.
const inks: [u8; 5] = [39, 208, 41, 206, 231]

fn color_for(group: Group?) -> Color { :numbered(inks[group.map(one => Int(one)) else 4]) }

fn owned_by(group: Group?, data: [Point]) -> List<Point> {
  data.filter(point => group is none or group == point.group)
}

const owners: [Group?; 5] = [:blue, :orange, :green, :pink, none]

// A line as the textbook has it, and the values of x that it should be drawn for.
data Trend { color: Color, x: F64, y: F64, slope: F64, left: F64, right: F64 }

fn trends(data: [Point]) -> List<Trend> {
  owners.filter_map(group => {
    own = owned_by(group, data)
    (x, y) = try textbook.mean(own)
    xs = own.map(point => point.x)
    (left, right) = if group is none { (0, 100) } else { (try xs.min(), try xs.max()) }
    some(Trend {
      color: color_for(group),
      x: x.float(),
      y: y.float(),
      slope: (try textbook.slope(own)).float(),
      left: F64(left - 8),
      right: F64(right + 8),
    })
  })
}

// Says whether the line runs through the square that reaches this far from (x, y).
fn Trend.crosses(self, x: F64, y: F64, reach: F64) -> Bool {
  (@y + (x - @x) * @slope - y).abs() <= reach * (1.0 + @slope.abs())
}

// Returns the middle of each of a braille character's eight dots, in the order of Unicode's bits.
fn dot_middles(place: Int, area: Grid) -> List<(F64, F64)> {
  (width, height) = (100.0 / F64(area.columns - 1), 100.0 / F64(area.rows - 1))
  [(0, 0), (0, 1), (0, 2), (1, 0), (1, 1), (1, 2), (0, 3), (1, 3)].map(
    ((across, down)) => (
      (F64(place % area.columns) - 0.25 + 0.5 * F64(across)) * width,
      (F64(place / area.columns) + 0.375 - 0.25 * F64(down)) * height,
    )
  )
}

// Returns a bit for each dot, or 0 if the cell shows something other than a line.
fn dots_in(cell: Cell) -> Int {
  glyph = cell.glyph.char_list()[0]
  if glyph is '⠁'..='⣿' { Int(glyph) - 0x2800 } else { 0 }
}

const start_gray: Color = :numbered(244)

fn check_lines(data: [Point], area: Grid, start: [Point] = []) {
  cells = plotted(
    if start.is_empty() { Scene { data }.app() } else { Scene { data }.app_from(start) },
    area,
  )
  overall = trends(start).filter(trend => trend.color == color_for(none))
  lines = trends(start + data) + overall.map(trend => Trend { ..trend, color: start_gray })
  half_dot = 12.5 / F64(area.rows - 1)
  for place, cell in cells {
    expect cell.style.dim == (cell.style.color == start_gray)
    for bit, (x, y) in dot_middles(place, area) {
      // Each dot is on the line that has its color. The cursor hides the color of its cell.
      if (dots_in(cell) >> bit) & 1 == 1 {
        expect lines.any(trend => {
          (cell.style.reverse or cell.style.color == trend.color)
            and trend.crosses(x, y, 1.001 * half_dot)
            and trend.left - 1.001 * half_dot <= x <= trend.right + 1.001 * half_dot
        })
      }

      // Where a line passes well inside a dot, only another line or a mark may cover it.
      for trend in lines {
        is_in_range = trend.left + half_dot < x < trend.right - half_dot
        if is_in_range and trend.crosses(x, y, 0.49 * half_dot) {
          is_covered = cell.style.bold
            or cell.style.reverse
            or (dots_in(cell) != 0
              and cell.style.color != trend.color
              and cell.style.color != start_gray)
          expect is_covered or (dots_in(cell) >> bit) & 1 == 1
        }
      }
    }
  }
}

test "each line is drawn where the textbook's runs, and nowhere else" (scene: Scene) {
  check_lines(scene.data, standard)
}

test "the starting points' line stays, faintly, under the current ones" (
  scene: Scene,
  start: Dozen,
) {
  check_lines(scene.data, standard, start)
}

test "steep and gentle lines are right on a plot of any size" {
  check_lines(four_slopes, each_area())
}

test "a rising line runs from the lower left to the upper right" {
  cells = plotted(Scene { data: at([(40, 45), (60, 55)]) }.app(), standard)
  expect dots_in(cells[place_of(10, 30, standard)]) != 0
  expect dots_in(cells[place_of(90, 70, standard)]) != 0
  expect dots_in(cells[place_of(10, 70, standard)]) == 0
}

fn mark_color(cell: Cell) -> Color? {
  if cell.style.bold { cell.style.color } else { none }
}

fn check_marks(scene: Scene, area: Grid, start: [Point] = []) {
  state = if start.is_empty() { scene.app() } else { scene.app_from(start) }
  (cells, screen) = (plotted(state, area), drawn(state, area))
  data = start + unlocked(scene.data)

  // A later mean covers an earlier one.
  var means = Map<Int, Color>(), x_marks = Map<Int, Color>(), y_marks = Map<Int, Color>()
  for group in owners {
    (x, y) = textbook.mean(owned_by(group, data)) else continue
    place = place_of(textbook.nearest(x, 1), textbook.nearest(y, 1), area)
    means[place] = color_for(group)
    x_marks[place % area.columns] = color_for(group)
    y_marks[place / area.columns] = color_for(group)
  }

  for place, cell in cells {
    is_cursor = place == place_of(scene.cursor.x, scene.cursor.y, area)
    expect cell.style.reverse == is_cursor
    here = data.filter(point => place_of(point.x, point.y, area) == place)
    if here.first() is some(first) {
      count = if here.size >= 10 { "#" } else { "{here.size}" }
      marks = if first.is_locked { ["○", "△", "□", "◇"] } else { ["●", "▲", "■", "◆"] }
      expect cell.glyph == if here.size == 1 { marks[Int(first.group)] } else { count }
      is_mixed = here.any(point => point.group != first.group)
      expect is_cursor or cell.style.color == color_for(if is_mixed { none } else { first.group })
    } else if cell.glyph != "★" {
      expect (cell.glyph == "✚") == means.has(place)
      expect is_cursor or mark_color(cell) == means.get(place)
    }
  }

  for column, cell in screen[area.rows][axis_columns..] {
    expect mark_color(cell) == x_marks.get(column)
  }

  for row, line in screen[..area.rows].reversed() {
    cell = line[axis_columns - 1]
    expect mark_color(cell) == y_marks.get(row)
  }
}

test "each point and each mean is in its cell, in its color" (scene: Scene) {
  check_marks(scene, each(standard, Grid { columns: 5, rows: 3 }))
}

test "a lone locked point is hollow, and counts in its cell and the means" (
  scene: Scene,
  start: Dozen,
) {
  check_marks(scene, each(standard, Grid { columns: 5, rows: 3 }), start)
}

test "a pile is counted up to nine, and is white if it's mixed" {
  pile = List.filled(each(1, 8, 9, 10), Point { x: 20, y: 20, group: :green })
  check_marks(Scene { data: pile + at([(21, 21)], each(:green, :pink)) }, standard)
}

test "only the points in hand are highlighted" {
  var state = Scene { data: four_slopes, group: :green }.app()
  state.pick_up(:group)
  state.move(-5, 0)
  cells = plotted(state, standard)
  highlighted = List
    .filled_by(cells.size, place => place)
    .filter(place => cells[place].style.background == held_paper)
  expect highlighted == [place_of(65, 5, standard), place_of(68, 40, standard)]
}

test "the cursor is a white block on the deepest shade too" {
  corner = Spot { x: 95, y: 95 }
  scene = Scene { data: at([(0, 50), (100, 50)]), cursor: corner, shading: :overall }
  cell = plotted(scene.app(), standard)[place_of(corner.x, corner.y, standard)]

  // A reversed full block is all background.
  expect cell.style.reverse and cell.glyph != "█"
}

// Returns the colors that fill a cell. A mark is thin, but a shade's glyph covers the background.
fn fill_of(cell: Cell) -> List<Color> {
  (color, background) = (cell.style.color, cell.style.background)
  (front, back) = if cell.style.reverse { (background, color) } else { (color, background) }
  match cell.glyph {
    "█" => [front]
    "░" | "▒" | "▓" => [front, back]
    else => [back]
  }
}

test "the cursor's cell is the only white one, whatever is under it" (scene: Scene) {
  for place, cell in plotted(scene.app(), standard) {
    is_cursor = place == place_of(scene.cursor.x, scene.cursor.y, standard)
    expect (fill_of(cell) == [color_for(none)]) == is_cursor
  }
}

// Returns a style as a terminal with these colors shows it.
fn seen(style: Style, palette: ColorSupport) -> Style {
  var pane = tui.Pane.new(2, 2, 0)
  _ = pane.push(tui.format_runs([tui.Run { text: "x", style }], palette).bytes)
  pane.frame(0).runs()[0][0].style
}

fn is_visible(style: Style, palette: ColorSupport) -> Bool {
  shown = seen(style, palette)
  shown.color != shown.background
}

fn each_palette() -> ColorSupport { each(:ansi16, :ansi256) }

test "no mark on any plot has the color behind it" (scene: Scene, start: Dozen, is_holding: Bool) {
  var state = scene.app_from(start)
  if is_holding { state.pick_up(:group) }
  palette = each_palette()
  var styles = List<Style>()
  for cell in drawn(state, standard).flat_map(row => row) {
    // A shade's glyph, and the cursor's cross over one, are for terminals with no colors.
    is_mark = cell.glyph is not " " | "░" | "▒" | "▓" | "█" | "×"
    if is_mark and cell.style.background is not :usual { styles.push_unique(cell.style) }
  }

  expect styles.all(style => is_visible(style, palette))
}

test "every ink shows on every shade" {
  color = each(owners.map(group => ink_of(group)) + [look.star, start_ink, brush_ink])
  background = each(look.raising[..] + look.lowering[..] + [paper])
  expect is_visible(Style { color, background }, each_palette())
}

test "the groups' colors differ from each other, and from white" {
  palette = each_palette()
  shown = owners.map(group => seen(Style { color: ink_of(group) }, palette).color)
  expect shown.all(color => shown.count(other => other == color) == 1)
}

test "with 16 colors too, raising is red and lowering is blue" {
  (four, plain, bright) = each((look.raising, Color.red, 9), (look.lowering, Color.blue, 12))
  shown = four.map(background => seen(Style { background }, :ansi16).background)
  expect shown == [plain, plain, plain, :numbered(u8(bright))]
}

test "at every size, each axis starts at 0, and each label is a tick in its own place" {
  area = grid.fitting(999, each(2..=101)) else panic("it fits")
  lines = drawn(Scene { data: [] }.app(), area).map(row => row.map(cell => cell.glyph))
  var xs = List<Int>(), ys = List<Int>(), digits = ""
  for column, glyph in lines[area.rows][axis_columns..] + ["─"] {
    if glyph != "─" {
      digits.add(glyph)
    } else if replace(edit digits, "").to_int() is some(x) {
      expect place_of(x, 0, area) == column - 1
      xs.push(x)
    }
  }

  for row, line in lines[..area.rows].reversed() {
    y = line[..3].join("").trim().to_int() else continue
    expect place_of(0, y, area) == row * area.columns
    ys.push(y)
  }

  expect (xs + ys).all(label => label is 0 | 25 | 50 | 75 | 100)
  expect xs.first() == 0 and ys.first() == 0 and ys.last() == 100

  // "0─100" takes five columns.
  expect xs.last() == 100 or area.columns < 5
}
