// The statistics again, slowly and by other formulas, for tests to compare the screen with. This
// has to stay apart from stats.stet, exact.stet and tilt.stet, or it would share their mistakes.
import ./points { Point, Spot }

pub data Fraction { top: i128, bottom: i128 } where bottom > 0

pub fn Fraction.float(self) -> F64 { F64(@top) / F64(@bottom) }
pub fn Fraction.abs(self) -> Fraction { Fraction { top: @top.abs(), bottom: @bottom } }
pub fn Fraction.exceeds(self, other: Fraction) -> Bool { @top * other.bottom > other.top * @bottom }

// These go through each pair of points, where the program keeps running totals.
fn pairs_xx(data: [Point]) -> i128 { data.sum(a => data.sum(b => (a.x - b.x) * (a.x - b.x))) }
fn pairs_xy(data: [Point]) -> i128 { data.sum(a => data.sum(b => (a.x - b.x) * (a.y - b.y))) }
fn pairs_yy(data: [Point]) -> i128 { data.sum(a => data.sum(b => (a.y - b.y) * (a.y - b.y))) }

pub fn mean(data: [Point]) -> (Fraction, Fraction)? {
  if data.is_empty() { return none }
  (
    Fraction { top: data.sum(point => point.x), bottom: data.size },
    Fraction { top: data.sum(point => point.y), bottom: data.size },
  )
}

pub fn slope(data: [Point]) -> Fraction? {
  if data.all(point => point.x == data[0].x) { return none }
  Fraction { top: pairs_xy(data), bottom: pairs_xx(data) }
}

// Refits the line with one more point at each spot, from left to right and then upward, and returns
// how the slope changes. It's empty if the slope is undefined.
pub fn tilts(data: [Point]) -> List<(Spot, Fraction)> {
  before = slope(data) else return []
  var all = List<(Spot, Fraction)>()
  for x in 0..=100 {
    // The new point is in two more pairs with each old one.
    run = before.bottom + 2 * data.sum(point => (point.x - x) * (point.x - x))
    for y in 0..=100 {
      rise = before.top + 2 * data.sum(point => (point.x - x) * (point.y - y))
      top = rise * before.bottom - before.top * run
      all.push((Spot { x, y }, Fraction { top, bottom: run * before.bottom }))
    }
  }

  all
}

// Returns the first of the largest tilts.
pub fn strongest(all: [(Spot, Fraction)]) -> (Spot, Fraction)? {
  var best = try all.first()
  for (spot, tilt) in all {
    if tilt.abs().exceeds(best.1.abs()) { best = (spot, tilt) }
  }

  best
}

// Crosses out one pair of matching points at a time, and returns what's left of each list.
pub fn paired_off(data: [Point], start: [Point]) -> (List<Point>, List<Point>) {
  var added = List<Point>(), removed = copy start
  for point in data {
    match removed.find_where(p => (p.x, p.y, p.group) == (point.x, point.y, point.group)) {
      some(at) => _ = removed.remove(at)
      none => added.push(point)
    }
  }

  (added, removed)
}

pub fn mean_text(data: [Point]) -> Text {
  (x, y) = mean(data) else return "undefined"
  (x_tenths, y_tenths) = (nearest(x, 10), nearest(y, 10))
  "{x_tenths / 10}.{x_tenths % 10}, {y_tenths / 10}.{y_tenths % 10}"
}

pub fn slope_text(data: [Point]) -> Text {
  value = slope(data) else return "undefined"
  signed_text(value.top, nearest(value.abs(), 1000))
}

pub fn correlation_text(data: [Point]) -> Text {
  (xx, xy, yy) = (pairs_xx(data), pairs_xy(data), pairs_yy(data))
  if xx == 0 or yy == 0 { return "undefined" }

  // This counts up for as long as |r| reaches halfway to the next thousandth.
  var thousandths = 0
  while (2 * thousandths + 1) * (2 * thousandths + 1) * xx * yy <= 2000 * 2000 * xy * xy {
    thousandths += 1
  }

  signed_text(xy, thousandths)
}

// Rounds `value × scale`, which mustn't be negative, with halves going up.
pub fn nearest(value: Fraction, scale: Int) -> Int {
  Int((2 * scale * value.top + value.bottom) / (2 * value.bottom))
}

fn signed_text(sign: i128, thousandths: Int) -> Text {
  prefix = if sign > 0 { "+" } else if sign < 0 { "-" } else { "" }
  "{prefix}{thousandths / 1000}.{(thousandths % 1000).zero_pad(3)}"
}
