// Compares two sets of points by position and color, whatever their order.
import ./points { Group, Point, have_same_locks, locked_in, max_coordinate }

const side = max_coordinate + 1
const kinds = side * side * Group.all.size

// Two points match just when they're of one kind.
fn kind_of(point: Point) -> Size { (Int(point.group) * side + point.y) * side + point.x }

spec fn copies(data: [Point], of: Point) -> Int {
  data.count(point => point.x == of.x and point.y == of.y and point.group == of.group)
}

// A point has no match if it and its earlier copies are more than `others` has.
pub spec fn surplus(data: [Point], others: [Point]) -> Int {
  last = data.last() else return 0
  surplus(data[..data.size - 1], others)
    + if copies(data, last) > copies(others, last) { 1 } else { 0 }
}

// Counts the points of `data` that have no match in `others`. Each of those matches only one.
pub fn unmatched(data: [Point], others: [Point]) -> Size {
  claim result == surplus(data, others)

  var spare = List.filled(kinds, 0), count = 0
  for point in others { spare[kind_of(point)] += 1 }

  for at, point in data {
    invariant every one: Point {
      spare[kind_of(one)] == copies(others, one) - copies(data[..at], one)
    }

    spare[kind_of(point)] -= 1
    if spare[kind_of(point)] < 0 { count += 1 }
  }

  count
}

pub fn are_same(data: [Point], others: [Point]) -> Bool {
  unmatched(data, others) == 0 and unmatched(others, data) == 0
}

pub data LacksLocked { point: Point }

pub spec fn has_rows_for_locks(rows: [Point], start: [Point]) -> Bool {
  every one: Point { copies(locked_in(start), one) <= copies(rows, one) }
}

pub spec fn differ_only_in_locks(data: [Point], rows: [Point]) -> Bool {
  data.size == rows.size and every at in 0..rows.size {
    data[at].x == rows[at].x and data[at].y == rows[at].y and data[at].group == rows[at].group
  }
}

// A table doesn't say which of its points are locked, so each locked point of `start` locks the
// first free row that matches it.
pub fn with_locks_of(rows: [Point], start: [Point]) -> List<Point> {
  claim succeeds == has_rows_for_locks(rows, start)
  claim if succeeds {
    differ_only_in_locks(result, rows) and have_same_locks(result, start)
  }

  var wanted = List.filled(kinds, 0), data = List<Point>()
  for at, point in start {
    invariant every one: Point { wanted[kind_of(one)] == copies(locked_in(start[..at]), one) }

    if point.is_locked { wanted[kind_of(point)] += 1 }
  }

  for at, row in rows {
    invariant differ_only_in_locks(data, rows[..at])
    invariant every one: Point {
      wanted[kind_of(one)] == max(copies(locked_in(start), one) - copies(rows[..at], one), 0)
    }

    invariant every one: Point {
      copies(locked_in(data), one) + wanted[kind_of(one)] == copies(locked_in(start), one)
    }

    is_locked = wanted[kind_of(row)] > 0
    if is_locked { wanted[kind_of(row)] -= 1 }
    data.push(Point { ..row, is_locked })
  }

  if start.first_where(point => wanted[kind_of(point)] > 0) is some(point) {
    fail LacksLocked { point }
  }

  data
}

// So `added = 0` lets no new point through, even one that's stacked on a starting point.
pub proof fn nothing_slips_through(data: [Point], others: [Point]) {
  claim surplus(data, others) >= 0
  claim (surplus(data, others) == 0)
    == every one: Point { copies(data, one) <= copies(others, one) }

  if data.last() is some(last) {
    rest = data[..data.size - 1]
    nothing_slips_through(rest, others)
  }
}
