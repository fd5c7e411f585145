// These tests read the plot's glyphs and colors, and compare them with the textbook's numbers.
import ./grid
import ./helpers { Scene, at, four_slopes }
import ./textbook { Fraction }

// The standard screen's plot, a very coarse one, an uneven one, and the finest.
fn each_area() -> Grid {
  grid.fitting(999, each(21, 3, 34, 101)) else panic("it fits")
}

const standard = Grid { columns: 41, rows: 21 }

// Returns what's drawn, axes included, by rows from the top.
fn drawn(state: App, area: Grid) -> List<List<Cell>> {
  var frame = Frame.new((axis_columns + area.columns, area.rows + axis_rows))
  draw(edit frame, area, state)
  frame.runs().map(runs => runs.flat_map(run => {
    run.text.char_list().map(glyph => Cell { glyph: "{glyph}", style: run.style })
  }))
}

// Returns the plot's own cells, by rows from the bottom.
fn plotted(state: App, area: Grid) -> List<Cell> {
  drawn(state, area)[..area.rows].reversed().flat_map(row => copy row[axis_columns..])
}

// Works out a spot's cell without the grid's help.
fn place_of(x: Int, y: Int, area: Grid) -> Int {
  column = textbook.nearest(Fraction { top: x, bottom: 100 }, area.columns - 1)
  textbook.nearest(Fraction { top: y, bottom: 100 }, area.rows - 1) * area.columns + column
}

// From the deepest blue, through bare paper, to the deepest red. These are written out, so that
// swapping the colors in look.stet is noticed too.
const shades: [u8; 9] = [21, 19, 18, 17, 233, 52, 88, 124, 160]

// Returns how many fifths a cell is shaded for, which is negative for blue.
fn fifths_shown(cell: Cell) -> Int {
  (shades.find_where(shade => cell.style.background == :numbered(shade)) else panic("no shade")) - 4
}

// A tilt that's exactly on the border of two fifths may have either shade.
fn is_shade_for(fifths: Int, tilt: Fraction, largest: Fraction) -> Bool {
  (ours, whole) = (tilt.top.abs() * largest.bottom, largest.top.abs() * tilt.bottom)
  has_its_sign = fifths == 0 or (fifths > 0) == (tilt.top > 0)
  has_its_sign and fifths.abs() * whole <= 5 * ours <= (fifths.abs() + 1) * whole
}

fn check_shading(scene: Scene, area: Grid) {
  cells = plotted(scene.app(), area)
  tilts = textbook.tilts(scene.shaded())
  (star, largest) = textbook.strongest(tilts) else {
    expect cells.all(cell => fifths_shown(cell) == 0 and cell.glyph != "★")
    return
  }

  star_place = place_of(star.x, star.y, area)
  is_covered = scene.data.any(point => place_of(point.x, point.y, area) == star_place)
  expect cells.count(cell => cell.glyph == "★") == if is_covered { 0 } else { 1 }
  expect is_covered or cells[star_place].glyph == "★"

  cursor_place = place_of(scene.cursor.x, scene.cursor.y, area)
  for place, here in tilts.group_by(((spot, _)) => place_of(spot.x, spot.y, area)) {
    if place == cursor_place { continue }
    (_, most) = textbook.strongest(here) else panic("a cell has a spot")

    // If a rise and a fall tie for the strongest in a cell, it may show either.
    tied = here.filter(((_, tilt)) => not most.abs().exceeds(tilt.abs()))
    expect tied.any(((_, tilt)) => is_shade_for(fifths_shown(cells[place]), tilt, largest))
  }
}

test "each cell is shaded for what a point there would do" (scene: Scene) {
  check_shading(scene, standard)
}

test "the shading and the star are right on a plot of any size" {
  check_shading(Scene { data: four_slopes, shading: :overall }, each_area())
}

test "a group's shading and star come from its own points" {
  check_shading(Scene { data: four_slopes, group: each(Group.all), shading: :group }, standard)
}

test "a point above the right end of a line raises it, and is red" {
  scene = Scene { data: at([(0, 50), (100, 50)]), shading: :overall }
  cells = plotted(scene.app(), standard)
  expect cells[place_of(100, 100, standard)].style.background == :numbered(160)
  expect cells[place_of(100, 0, standard)].style.background == :numbered(21)

  // The glyphs show the same strengths on a terminal with no colors.
  expect [95, 85, 75, 65, 55].map(y => cells[place_of(98, y, standard)].glyph).join("") == "█▓▒░ "
}
