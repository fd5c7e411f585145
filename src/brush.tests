import ./helpers { at }
import ./stats

const middle = Spot { x: 50, y: 50 }

test "a cloud has all of its points near the cursor" (brush: Brush, center: Spot, seed: Int) {
  var rng = random.new(seed)
  cloud = brush.cloud(center, :pink, edit rng)

  // Rounding can move a point by less than 1.
  reach = brush.radius + 1
  expect cloud.size == cloud_points
  expect cloud.all(p => p.group == :pink and center.squared_distance(p) < reach * reach)
}

test "a cloud fits even across a corner" {
  var rng = random.new(1)
  brush = Brush { radius: 40, shape: :falling }
  expect brush.cloud(Spot { x: 0, y: 0 }, :blue, edit rng).size == cloud_points
}

test "clouds lean the way that they're named" {
  var rng = random.new(each(0..20))
  rising = stats.sums(Brush { shape: :rising }.cloud(middle, :blue, edit rng))
  falling = stats.sums(Brush { shape: :falling }.cloud(middle, :blue, edit rng))
  expect rising.co_spread() > 0 and falling.co_spread() < 0
}

test "the nearest point has to be under the brush, and is the top of its stack" {
  expect Brush {}.nearest(middle, at([(51, 50), (51, 50), (55, 50)])) == 1
  expect Brush {}.nearest(middle, at([(65, 50)])) == 0
  expect Brush {}.nearest(middle, at([(66, 50)])) is none
}

// Returns the points' mean and root mean square distance from the middle, along an axis.
fn spread_along(data: [Point], degrees: F64) -> (F64, F64) {
  (cos, sin) = (degrees.to_radians().cos(), degrees.to_radians().sin())
  var total = 0.0, squares = 0.0
  for point in data {
    along = F64(point.x - 50) * cos + F64(point.y - 50) * sin
    total += along
    squares += along * along
  }

  (total / F64(data.size), (squares / F64(data.size)).sqrt())
}

// Along each of its axes, an evenly filled ellipse has a deviation of half that axis's radius. With
// thousands of points, chance moves these numbers by about 0.25.
fn check_ellipse(data: [Point], degrees: F64, long_radius: F64, short_radius: F64) {
  for (angle, radius) in [(degrees, long_radius), (degrees + 90.0, short_radius)] {
    (mean, deviation) = spread_along(data, angle)
    expect mean.abs() < 1.0 and (deviation - radius / 2.0).abs() < 0.6
  }
}

test "each cloud evenly fills the ellipse that it's named for" {
  (shape, degrees, short_radius) = each(
    (Shape.rising, 45.0, 12.0),
    (Shape.falling, 135.0, 12.0),
    (Shape.round, 0.0, 40.0),
    (Shape.flat, 0.0, 12.0),
    (Shape.upright, 90.0, 12.0),
  )

  var rng = random.new(1), data = List<Point>()
  for _ in 0..400 {
    data += Brush { radius: 40, shape }.cloud(middle, :blue, edit rng)
  }

  check_ellipse(data, degrees, 40.0, short_radius)
}

test "the spray is round, whatever the cloud's shape" {
  var rng = random.new(1), data = List<Point>()
  for _ in 0..2000 {
    data += Brush { radius: 40, shape: :flat }.spray(middle, :blue, edit rng)
  }

  check_ellipse(data, 0.0, 40.0, 40.0)
}
