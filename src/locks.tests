import ./helpers { at, line_points, locked, stray_points, unlocked, without_lock }

test "only the locked starting points lock a row, in whatever order the rows are" {
  start = locked(line_points) + stray_points
  expect with_locks_of(stray_points + line_points.reversed(), start)
    == stray_points + locked(line_points.reversed())
}

test "a locked point locks just one row of a stack" {
  one = at([(10, 20)])
  expect with_locks_of(one + one + one, locked(one + one) + one) == locked(one + one) + one
}

test "a locked point that's erased, moved, recolored or short of a copy is named" {
  (first, second) = (at([(10, 20)]), at([(30, 40)]))
  other = each(at([]), at([(30, 41)]), at([(30, 40)], :pink), first)
  expect with_locks_of(first + second + other, locked(first + second + second)) fails LacksLocked {
    point: Point { x: 30, y: 40, group: :blue, is_locked: true },
  }
}

// There are only four kinds of these, so that most of them match.
fn crowded(data: [Point]) -> List<Point> { data.map(point => Point { ..point, x: 0, y: 0 }) }

test "locking matches crossing the rows off by hand" (drawn: List<Point>, given: List<Point>) {
  rows = unlocked(crowded(drawn))
  start = crowded(given)
  var expected = copy rows
  for point in start.filter(one => one.is_locked) {
    free = expected.find(without_lock(point)) else {
      expect with_locks_of(rows, start) fails LacksLocked { .. }
      return
    }

    expected[free] = point
  }

  expect with_locks_of(rows, start) == expected
}
