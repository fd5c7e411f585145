// Compares two sets of points by position and color, whatever their order.
import ./points { Group, Point, max_coordinate }

const side = max_coordinate + 1
const kinds = side * side * Group.all.size

// Two points match just when they're of one kind.
fn kind_of(point: Point) -> Size { (Int(point.group) * side + point.y) * side + point.x }

// Counts the points of `data` that have no match in `others`. Each of those matches only one.
pub fn unmatched(data: [Point], others: [Point]) -> Size {
  var spare = List.filled(kinds, 0), count = 0
  for point in others { spare[kind_of(point)] += 1 }
  for point in data {
    spare[kind_of(point)] -= 1
    if spare[kind_of(point)] < 0 { count += 1 }
  }

  count
}

pub fn are_same(data: [Point], others: [Point]) -> Bool {
  unmatched(data, others) == 0 and unmatched(others, data) == 0
}
