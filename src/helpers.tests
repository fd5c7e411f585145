import ./app { App, Shading }
import ./challenge { Challenge }
import ./lesson
import ./points { Coordinate, Group, Point, Spot }

pub fn at(pairs: [(Coordinate, Coordinate)], group: Group = :blue) -> List<Point> {
  pairs.map(((x, y)) => Point { x, y, group })
}

pub fn locked(data: [Point]) -> List<Point> {
  data.map(point => Point { ..point, is_locked: true })
}

pub fn unlocked(data: [Point]) -> List<Point> { data.map(without_lock) }

pub fn without_lock(point: Point) -> Point { Point { ..point, is_locked: false } }

pub type Dozen = List<Point> where it.size <= 12

// What a student has on the screen.
pub data Scene {
  data: Dozen,
  cursor: Spot = Spot { x: 50, y: 50 },
  group: Group = :blue,
  shading: Shading = :off,
}

// Places the points one by one, as a student would, so none of them is locked.
pub fn Scene.app(self, challenges: [Challenge] = []) -> App {
  var state = App.new(challenges, seed: 1)
  for point in @data {
    state.move(point.x - state.cursor.x, point.y - state.cursor.y)
    state.group = point.group
    state.place()
  }

  state.move(@cursor.x - state.cursor.x, @cursor.y - state.cursor.y)
  state.group = @group
  while state.shading != @shading { state.next_shading() }
  state
}

// Places the points on a challenge's own plot, after its starting points.
pub fn Scene.app_from(self, start: [Point]) -> App { @app([Challenge { title: "T", start }]) }

// Returns the points whose line the shading should be about.
pub fn Scene.shaded(self) -> List<Point> {
  match @shading {
    :off => []
    :overall => @data
    :group => @data.filter(point => point.group == @group)
  }
}

// Every group has its own slope here, and none of them has the overall one.
pub const four_slopes = at([(10, 20), (22, 31), (35, 58)], :blue)
  + at([(60, 90), (85, 72), (85, 72)], :orange)
  + at([(70, 5), (73, 40)], :green)
  + at([(20, 80), (24, 60), (27, 45)], :pink)

pub const line_csv = "x,y,group\n30,40,blue\n40,45,blue\n50,50,blue\n60,55,blue\n70,60,blue\n"
pub const line_points = at([(30, 40), (40, 45), (50, 50), (60, 55), (70, 60)])
pub const stray_points = at([(90, 10)], :orange)

// The two challenges of README.md, and then one that has no table.
pub const week2_text = """
  title: Topple it
  locked: line.csv
  goal: added = 1
  goal: slope < 0

  title: Find the stray
  start: line.csv
  start: stray.csv
  goal: added = 0
  goal: removed = 1
  goal: blue removed = 0
  goal: r = 1

  title: Anything
  goal: n >= 1
  """

// Reads a lesson whose tables, if it has any, are line.csv and stray.csv.
pub fn challenges_in(text: Str) -> List<Challenge> {
  lesson.parse(text, name => if name == "line.csv" { line_points } else { stray_points })
}

pub fn week2() -> App { App.new(challenges_in(week2_text), seed: 1) }

pub fn readme_week2() -> App { App.new(week2().challenges[..2], seed: 1) }
