// Compares two sets of points by position and color, whatever their order.
import ./points { Group, Point, max_coordinate }

const side = max_coordinate + 1
pub const kinds = side * side * Group.all.size

// Two points match just when they're of one kind.
pub fn kind_of(point: Point) -> Size { (Int(point.group) * side + point.y) * side + point.x }

pub spec fn copies(data: [Point], of: Point) -> Int {
  data.count(point => point.x == of.x and point.y == of.y and point.group == of.group)
}

// A point has no match if it and its earlier copies are more than `others` has.
pub spec fn surplus(data: [Point], others: [Point]) -> Int {
  last = data.last() else return 0
  surplus(data[..data.size - 1], others)
    + if copies(data, last) > copies(others, last) { 1 } else { 0 }
}

// Counts the points of `data` that have no match in `others`. Each of those matches only one.
pub fn unmatched(data: [Point], others: [Point]) -> Size {
  claim result == surplus(data, others)

  var spare = List.filled(kinds, 0), count = 0
  for point in others { spare[kind_of(point)] += 1 }

  for at, point in data {
    invariant every one: Point {
      spare[kind_of(one)] == copies(others, one) - copies(data[..at], one)
    }

    spare[kind_of(point)] -= 1
    if spare[kind_of(point)] < 0 { count += 1 }
  }

  count
}

pub fn are_same(data: [Point], others: [Point]) -> Bool {
  unmatched(data, others) == 0 and unmatched(others, data) == 0
}

// So `added = 0` lets no new point through, even one that's stacked on a starting point.
pub proof fn nothing_slips_through(data: [Point], others: [Point]) {
  claim surplus(data, others) >= 0
  claim (surplus(data, others) == 0)
    == every one: Point { copies(data, one) <= copies(others, one) }

  if data.last() is some(last) {
    rest = data[..data.size - 1]
    nothing_slips_through(rest, others)
  }
}
