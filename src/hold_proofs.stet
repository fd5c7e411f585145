// The terms and steps of the proof that the held points' mean stays still.
part of hold

spec fn held_count(offsets: [Offset?]) -> Int { offsets.count(offset => offset is not none) }

// Adds up how far the held points are past `start`, on one axis.
spec fn total_steps(data: [Point], offsets: [Offset?], is_x: Bool, start: Int) -> Int {
  point = data.last() else return 0
  last = data.size - 1
  step = if offsets.get(last) is some(some(_)) { stats.along(point, is_x) - start } else { 0 }
  total_steps(data[..last], offsets, is_x, start) + step
}

spec fn chosen_points(data: [Point], is_held: [Bool]) -> [Point] {
  point = data.last() else return []
  last = data.size - 1
  chosen_points(data[..last], is_held) + if is_held.get(last) == true { [point] } else { [] }
}

proof fn chosen_are_held(data: [Point], is_held: [Bool], offsets: [Offset?], pivot: Spot) {
  require data.size <= offsets.size and data.size <= is_held.size
  require every at in 0..data.size { (offsets[at] is not none) == is_held[at] }

  spec chosen = chosen_points(data, is_held)
  claim total_steps(data, offsets, true, pivot.x) == chosen.sum(p => p.x - pivot.x)
  claim total_steps(data, offsets, false, pivot.y) == chosen.sum(p => p.y - pivot.y)

  if data.size > 0 {
    chosen_are_held(data[..data.size - 1], is_held, offsets, pivot)
  }
}
