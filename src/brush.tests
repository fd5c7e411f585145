import ./helpers { at }
import ./stats

const middle = Spot { x: 50, y: 50 }

test "a cloud has all of its points near the cursor" (brush: Brush, center: Spot, seed: Int) {
  var rng = random.new(seed)
  cloud = brush.cloud(center, :pink, edit rng)

  // Rounding can move a point by less than 1.
  reach = brush.radius + 1
  expect cloud.size == cloud_points
  expect cloud.all(p => p.group == :pink and center.squared_distance(p) < reach * reach)
}

test "a cloud fits even across a corner" {
  var rng = random.new(1)
  brush = Brush { radius: 40, shape: :falling }
  expect brush.cloud(Spot { x: 0, y: 0 }, :blue, edit rng).size == cloud_points
}

test "clouds lean the way that they're named" {
  var rng = random.new(each(0..20))
  rising = stats.sums(Brush { shape: :rising }.cloud(middle, :blue, edit rng))
  falling = stats.sums(Brush { shape: :falling }.cloud(middle, :blue, edit rng))
  expect rising.co_spread() > 0 and falling.co_spread() < 0
}

test "the nearest point has to be under the brush, and is the top of its stack" {
  expect Brush {}.nearest(middle, at([(51, 50), (51, 50), (55, 50)])) == 1
  expect Brush {}.nearest(middle, at([(65, 50)])) == 0
  expect Brush {}.nearest(middle, at([(66, 50)])) is none
}
