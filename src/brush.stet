// The circle around the cursor, and the random points that it lays down.
import random { Rng }
import ./points { Group, Point, Spot }

pub const cloud_points = 15
pub const spray_points = 3

const radius_step = 5

pub type Radius = Int where 5 <= it <= 40

// A cloud is an ellipse as long as the brush is wide. `thickness` is its width over its length.
pub table Shape | degrees: F64 | thickness: F64 {
  rising        | 45.0         | 0.3
  falling       | -45.0        | 0.3
  round         | 0.0          | 1.0
  flat          | 0.0          | 0.3
  upright       | 90.0         | 0.3
}

pub data Brush { radius: Radius = 15, shape: Shape = :rising }

pub fn Brush.grow(edit self) { @radius = Radius.of(@radius + radius_step) else return }
pub fn Brush.shrink(edit self) { @radius = Radius.of(@radius - radius_step) else return }
pub fn Brush.next_shape(edit self) { @shape = Shape.all[(Int(@shape) + 1) % Shape.all.size] }

pub fn Brush.covers(self, center: Spot, point: Point) -> Bool {
  center.squared_distance(point) <= @radius * @radius
}

// Returns the position of the nearest unlocked point under the brush. Of a stack, that's the
// newest.
pub fn Brush.nearest(self, center: Spot, data: [Point]) -> Size? {
  claim if result is some(at) { at < data.size and not data[at].is_locked }

  closest =
    try data.filter(point => not point.is_locked).map(point => center.squared_distance(point)).min()
  data.find_last_where(
    point => not point.is_locked
      and center.squared_distance(point) == closest
      and @covers(center, point)
  )
}

pub fn Brush.cloud(self, center: Spot, group: Group, edit rng: Rng) -> List<Point> {
  claim result.size == cloud_points and points.locked_in(result) == []

  List.filled_by(cloud_points, _ => @sample(@shape, center, edit rng).point_in(group))
}

pub fn Brush.spray(self, center: Spot, group: Group, edit rng: Rng) -> List<Point> {
  List.filled_by(spray_points, _ => @sample(:round, center, edit rng).point_in(group))
}

// A spot that misses the plot is drawn again, so that points don't pile up along the edge.
fn Brush.sample(self, shape: Shape, center: Spot, edit rng: Rng) -> Spot {
  angle = shape.degrees.to_radians()
  loop {
    (u, v) = (2.0 * rng.float() - 1.0, 2.0 * rng.float() - 1.0)
    if u * u + v * v > 1.0 { continue }
    (along, across) = (u * F64(@radius), v * F64(@radius) * shape.thickness)
    offset = points.Offset { x: along, y: across }.turned(angle)
    if center.plus(offset) is some(spot) { return spot }
  }
}
