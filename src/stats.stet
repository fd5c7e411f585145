// Means, the least-squares slope and Pearson's correlation, worked out in whole numbers.
import ./exact { Exact }
import ./points { Coordinate, Point, Spot }

// The totals that every statistic comes from. They're wide enough for any list of points.
pub data Sums { count: i128, x: i128, y: i128, xx: i128, xy: i128, yy: i128 }

pub fn sums(data: [Point]) -> Sums {
  // Each point counts once, wherever it is.
  claim result.count == data.size
  claim result.x == data.sum(p => p.x) and result.y == data.sum(p => p.y)
  claim result.xx == data.sum(p => p.x * p.x) and result.yy == data.sum(p => p.y * p.y)
  claim result.xy == data.sum(p => p.x * p.y)

  Sums {
    count: data.size,
    x: data.sum(p => p.x),
    y: data.sum(p => p.y),
    xx: data.sum(p => p.x * p.x),
    xy: data.sum(p => p.x * p.y),
    yy: data.sum(p => p.y * p.y),
  }
}

pub fn Sums.with_point(self, spot: Spot) -> Sums {
  Sums {
    count: @count + 1,
    x: @x + spot.x,
    y: @y + spot.y,
    xx: @xx + spot.x * spot.x,
    xy: @xy + spot.x * spot.y,
    yy: @yy + spot.y * spot.y,
  }
}

// The preview of one more point is what placing it would really give.
pub proof fn preview_comes_true(data: [Point], point: Point, more: [Point]) {
  require more == data + [point]
  claim sums(data).with_point(Spot { x: point.x, y: point.y }) == sums(more)
}

// These are the two variances and the covariance, each multiplied by the square of the count.
pub fn Sums.x_spread(self) -> i128 { @count * @xx - @x * @x }
pub fn Sums.y_spread(self) -> i128 { @count * @yy - @y * @y }
pub fn Sums.co_spread(self) -> i128 { @count * @xy - @x * @y }

pub fn Sums.mean_x(self) -> Exact? {
  if @count > 0 { exact.ratio(@x, @count) } else { none }
}

pub fn Sums.mean_y(self) -> Exact? {
  if @count > 0 { exact.ratio(@y, @count) } else { none }
}

// Returns the spot that's nearest to the mean.
pub fn Sums.center(self) -> Spot? {
  if @count <= 0 { return none }
  Spot { x: Coordinate((@x + @count / 2) / @count), y: Coordinate((@y + @count / 2) / @count) }
}

pub fn Sums.slope(self) -> Exact? {
  if @x_spread() > 0 { exact.ratio(@co_spread(), @x_spread()) } else { none }
}

pub fn Sums.correlation(self) -> Exact? {
  if @x_spread() <= 0 or @y_spread() <= 0 { return none }
  exact.over_root(@co_spread(), @x_spread(), @y_spread())
}

// The slope is undefined exactly when no two points differ in x. The correlation is undefined
// exactly when that's so of x or of y.
pub proof fn undefined_only_without_spread(data: [Point]) {
  spec has_one_x = every p in data { p.x == data[0].x }
  spec has_one_y = every p in data { p.y == data[0].y }
  claim (sums(data).slope() is none) == has_one_x
  claim (sums(data).correlation() is none) == (has_one_x or has_one_y)

  spread_is_positive(data, true)
  spread_is_positive(data, false)
}

pub spec fn along(point: Point, is_x: Bool) -> Int {
  if is_x { point.x } else { point.y }
}

spec fn total(data: [Point], is_x: Bool) -> Int {
  if is_x { data.sum(p => p.x) } else { data.sum(p => p.y) }
}

spec fn total_squares(data: [Point], is_x: Bool) -> Int {
  if is_x { data.sum(p => p.x * p.x) } else { data.sum(p => p.y * p.y) }
}

spec fn spread(data: [Point], is_x: Bool) -> Int {
  data.size * total_squares(data, is_x) - total(data, is_x) * total(data, is_x)
}

// The sum of the points' squared distances from `at`, multiplied out.
spec fn distance(data: [Point], is_x: Bool, at: Int) -> Int {
  total_squares(data, is_x) - 2 * at * total(data, is_x) + data.size * at * at
}

proof fn distance_is_positive(data: [Point], is_x: Bool, at: Int) {
  claim distance(data, is_x, at) >= 0
  claim (distance(data, is_x, at) == 0) == every p in data { along(p, is_x) == at }

  if data.last() is some(last) {
    rest = data[..data.size - 1]
    distance_is_positive(rest, is_x, at)
    gap = along(last, is_x) - at
    prove distance(data, is_x, at) == distance(rest, is_x, at) + gap * gap
  }
}

// Each point adds its squared distances from the earlier ones to the spread.
proof fn spread_is_positive(data: [Point], is_x: Bool) {
  claim spread(data, is_x) >= 0
  claim (spread(data, is_x) == 0) == every p in data { along(p, is_x) == along(data[0], is_x) }

  if data.last() is some(last) {
    rest = data[..data.size - 1]
    spread_is_positive(rest, is_x)
    distance_is_positive(rest, is_x, along(last, is_x))
    prove spread(data, is_x) == spread(rest, is_x) + distance(rest, is_x, along(last, is_x))
  }
}
