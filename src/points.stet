// The data that a student draws.

pub const max_coordinate = 100

pub type Coordinate = Int where 0 <= it <= max_coordinate
pub type Group = blue | orange | green | pink

// A place on the plot. Any number of points can share one.
pub data Spot { x: Coordinate, y: Coordinate }

// Only a teacher's table makes a locked point, which the student can't change.
pub data Point { x: Coordinate, y: Coordinate, group: Group, is_locked: Bool = false }

pub fn Spot.point_in(self, group: Group) -> Point { Point { x: @x, y: @y, group } }

// Returns the points of one group, or all of them if `group` is none.
pub fn members(all: [Point], group: Group?) -> List<Point> {
  claim if group is none { result == all }
  claim if group is some(one) { result == all.filter(point => point.group == one) }

  all.filter(point => group is none or group == point.group)
}

// Stops at the edge of the plot.
pub fn Spot.moved(self, right: Int, up: Int) -> Spot {
  Spot { x: (@x + right).clamp(0, max_coordinate), y: (@y + up).clamp(0, max_coordinate) }
}

pub fn Spot.squared_distance(self, point: Point) -> Int {
  (point.x - @x) * (point.x - @x) + (point.y - @y) * (point.y - @y)
}

// A step from a spot, which hasn't been rounded yet.
pub data Offset { x: F64, y: F64 }

// Turns counterclockwise.
pub fn Offset.turned(self, radians: F64) -> Offset {
  (sin, cos) = (radians.sin(), radians.cos())
  Offset { x: @x * cos - @y * sin, y: @x * sin + @y * cos }
}

// Rounds to whole numbers, and returns none if that's off the plot.
pub fn Spot.plus(self, offset: Offset) -> Spot? {
  right = try offset.x.round().to_int(-@x, max_coordinate - @x)
  up = try offset.y.round().to_int(-@y, max_coordinate - @y)
  Spot { x: @x + right, y: @y + up }
}

// Returns the groups that have points.
pub fn groups_in(all: [Point]) -> List<Group> {
  Group.all.filter(group => all.any(point => point.group == group))
}

pub spec fn locked_in(data: [Point]) -> [Point] { data.filter(point => point.is_locked) }

// Their order doesn't matter, since an opened table may have its rows in any order.
pub spec fn have_same_locks(data: [Point], others: [Point]) -> Bool {
  every one: Point {
    locked_in(data).count_of(one) == locked_in(others).count_of(one)
  }
}
