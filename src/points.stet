// The data that a student draws.

pub const max_coordinate = 100

pub type Coordinate = Int where 0 <= it <= max_coordinate
pub type Group = blue | orange | green | pink

// A place on the plot. Any number of points can share one.
pub data Spot { x: Coordinate, y: Coordinate }

pub data Point { x: Coordinate, y: Coordinate, group: Group }

pub fn Spot.point_in(self, group: Group) -> Point { Point { x: @x, y: @y, group } }

// Returns the points of one group, or all of them if `group` is none.
pub fn members(all: [Point], group: Group?) -> List<Point> {
  all.filter(point => group is none or group == point.group)
}

// Stops at the edge of the plot.
pub fn Spot.moved(self, right: Int, up: Int) -> Spot {
  Spot { x: (@x + right).clamp(0, max_coordinate), y: (@y + up).clamp(0, max_coordinate) }
}
