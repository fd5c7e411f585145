// Finds a challenge's locked points among an opened table's rows, and locks them again.
import ./changes { copies, kind_of, kinds }
import ./points { Point, have_same_locks, locked_in }

pub data LacksLocked { point: Point }

pub spec fn has_rows_for_locks(rows: [Point], start: [Point]) -> Bool {
  every one: Point { copies(locked_in(start), one) <= copies(rows, one) }
}

pub spec fn differ_only_in_locks(data: [Point], rows: [Point]) -> Bool {
  data.size == rows.size and every at in 0..rows.size {
    data[at].x == rows[at].x and data[at].y == rows[at].y and data[at].group == rows[at].group
  }
}

// A table doesn't say which of its points are locked, so each locked point of `start` locks the
// first free row that matches it.
pub fn with_locks_of(rows: [Point], start: [Point]) -> List<Point> {
  claim succeeds == has_rows_for_locks(rows, start)
  claim if succeeds {
    differ_only_in_locks(result, rows) and have_same_locks(result, start)
  }

  var wanted = List.filled(kinds, 0), data = List<Point>()
  for at, point in start {
    invariant every one: Point { wanted[kind_of(one)] == copies(locked_in(start[..at]), one) }

    if point.is_locked { wanted[kind_of(point)] += 1 }
  }

  for at, row in rows {
    invariant differ_only_in_locks(data, rows[..at])
    invariant every one: Point {
      wanted[kind_of(one)] == max(copies(locked_in(start), one) - copies(rows[..at], one), 0)
    }

    invariant every one: Point {
      copies(locked_in(data), one) + wanted[kind_of(one)] == copies(locked_in(start), one)
    }

    is_locked = wanted[kind_of(row)] > 0
    if is_locked { wanted[kind_of(row)] -= 1 }
    data.push(Point { ..row, is_locked })
  }

  if start.first_where(point => wanted[kind_of(point)] > 0) is some(point) {
    fail LacksLocked { point }
  }

  data
}
