// Points that have been picked up, to be dragged, stretched or turned.
//
// Their shape is kept unrounded until they're put down. Rounding after each small turn would wear a
// cloud out of shape, and small stretches would do nothing at all.
part hold_proofs

import ./points { Coordinate, Offset, Point, Spot, max_coordinate }
import ./rounding { Halves }
import ./shaping { Layout, Refusal, Reshape, Shaping }
import ./stats

// The held points' steps from their pivot, added up.
pub data Lean { x: Int, y: Int }

pub type Hold {
  // All of the plot's points, with the held ones where they'd be put down.
  pub readonly data: List<Point>,
  // The nearest spot to the held points' mean when they were picked up. It's dragged with them,
  // and they're never all on one side of it, so it stays on the plot.
  pub readonly pivot: Spot,
  // As it was when they were picked up. They turn and stretch around `pivot + lean / count`.
  pub readonly lean: Lean,
  // For each point, how far it was from that mean, or none if it isn't held.
  pub readonly offsets: List<Offset?>,
  shaping: Shaping = Shaping.new(),
}
  claim @offsets.size == @data.size
  // On each axis, the held points' mean is within 1 of `pivot + lean / count`.
  claim (total_steps(@data, @offsets, true, @pivot.x) - @lean.x).abs() <= held_count(@offsets)
  claim (total_steps(@data, @offsets, false, @pivot.y) - @lean.y).abs() <= held_count(@offsets)

// Picks up the points whose positions are chosen. Returns none if there aren't any.
pub fn pick_up(data: [Point], is_chosen: fn(Size) -> Bool) -> Hold? {
  claim if result is some(held) { held.data == data }

  // `pivot + lean / count` is their exact mean.
  claim if result is some(held) {
    held.lean.x == total_steps(data, held.offsets, true, held.pivot.x)
      and held.lean.y == total_steps(data, held.offsets, false, held.pivot.y)
  }

  is_held = List.filled_by(data.size, at => is_chosen(at))
  var chosen = List<Point>()
  for at, point in data {
    invariant chosen == chosen_points(data[..at], is_held)

    if is_held[at] { chosen.push(point) }
  }

  pivot = try stats.sums(chosen).center()
  lean = Lean { x: chosen.sum(p => p.x - pivot.x), y: chosen.sum(p => p.y - pivot.y) }
  offsets = List.filled_by(data.size, at => if is_held[at] {
    some(Offset {
      x: F64(data[at].x - pivot.x) - F64(lean.x) / F64(chosen.size),
      y: F64(data[at].y - pivot.y) - F64(lean.y) / F64(chosen.size),
    })
  } else {
    none
  })

  proof chosen_are_held(data, is_held, offsets, pivot)
  Hold { data, pivot, lean, offsets }
}

pub fn Hold.holds(self, at: Size) -> Bool { @offsets[at] is not none }
pub fn Hold.count(self) -> Size { @offsets.count(offset => offset is not none) }

// No point is lost, added or recolored, and only those that are held have moved.
pub spec fn only_moves_held(before: Hold, after: Hold) -> Bool {
  after.data.size == before.data.size and every at in 0..before.data.size {
    after.data[at].group == before.data[at].group
      and after.data[at].is_locked == before.data[at].is_locked
      and (after.offsets[at] is none) == (before.offsets[at] is none)
      and (before.offsets[at] is not none or after.data[at] == before.data[at])
  }
}

// These are the points of `original`, with their groups and locks, and those that aren't held are
// in place. No locked point is held.
pub spec fn Hold.is_move_of(self, original: [Point]) -> Bool {
  @data.size == original.size and every at in 0..original.size {
    @data[at].group == original[at].group
      and @data[at].is_locked == original[at].is_locked
      and (@offsets[at] is none or not original[at].is_locked)
      and (@offsets[at] is not none or @data[at] == original[at])
  }
}

pub proof fn moves_no_lock(moved: [Point], original: [Point]) {
  require moved.size == original.size
  require every at in 0..original.size {
    moved[at] == original[at] or not (moved[at].is_locked or original[at].is_locked)
  }

  claim points.locked_in(moved) == points.locked_in(original)

  if original.size > 0 {
    moves_no_lock(moved[..moved.size - 1], original[..original.size - 1])
  }
}

// The held points have all moved as far as the pivot has.
spec fn moves_together(before: Hold, after: Hold) -> Bool {
  after.data.size == before.data.size and every at in 0..before.data.size {
    if before.offsets[at] is not none {
      after.data[at].x - before.data[at].x == after.pivot.x - before.pivot.x
        and after.data[at].y - before.data[at].y == after.pivot.y - before.pivot.y
    }
  }
}

// A step along one axis is the one that was asked for, or else a shorter one that brings a held
// point to the edge ahead.
spec fn is_full_step(before: Hold, is_x: Bool, step: Int, asked: Int) -> Bool {
  step == asked or any at in 0..before.data.size {
    place = step + if is_x { before.data[at].x } else { before.data[at].y }
    before.offsets[at] is not none
      and ((asked < step <= 0 and place == 0) or (0 <= step < asked and place == 100))
  }
}

// Shortens a step to the right and up, so that it takes no held point off the plot.
fn Hold.possible_step(self, right: Int, up: Int) -> (Int, Int) {
  claim is_full_step(self, true, result.0, right) and is_full_step(self, false, result.1, up)
  claim every at in 0..@data.size {
    if @holds(at) {
      0 <= @data[at].x + result.0 <= 100 and 0 <= @data[at].y + result.1 <= 100
    }
  }

  var across = right, upward = up
  for at, point in @data {
    if not @holds(at) { continue }
    across = across.clamp(-point.x, max_coordinate - point.x)
    upward = upward.clamp(-point.y, max_coordinate - point.y)
  }

  (across, upward)
}

// Drags as far as it can, so the points stop together when one of them reaches the edge.
pub fn Hold.drag(edit self, right: Int, up: Int) {
  claim only_moves_held(old self, self) and moves_together(old self, self) and @lean == old @lean
  claim is_full_step(old self, true, @pivot.x - old @pivot.x, right)
  claim is_full_step(old self, false, @pivot.y - old @pivot.y, up)

  (across, upward) = @possible_step(right, up)
  for at, offset in @offsets {
    if offset is none { continue }
    point = @data[at]
    @data[at] = Point { ..point, x: point.x + across, y: point.y + upward }
  }

  @pivot = Spot { x: @pivot.x + across, y: @pivot.y + upward }
}

// Fails with a Refusal, and changes nothing, if the change can't be made.
pub fn Hold.reshape(edit self, change: Reshape) {
  claim only_moves_held(old self, self) and @pivot == old @pivot and @lean == old @lean
  claim if fails { identical(self, old self) }

  next = @shaping.after(change, @layout())
  right = next.applied_to(Offset { x: 1.0, y: 0.0 })
  up = next.applied_to(Offset { x: 0.0, y: 1.0 })
  xs = @steps_on_axis(right.x, up.x, @lean.x) else fail Refusal.off_plot
  ys = @steps_on_axis(right.y, up.y, @lean.y) else fail Refusal.off_plot
  @data = @laid_out(xs, ys) else fail Refusal.off_plot
  @shaping = next
}

fn Hold.layout(self) -> Layout {
  first = @offsets.find_where(offset => offset is not none) else panic("a hold has a point")
  var is_column = true, is_row = true
  for at in first..@data.size {
    if not @holds(at) { continue }
    if @data[at].x != @data[first].x { is_column = false }
    if @data[at].y != @data[first].y { is_row = false }
    if not (is_column or is_row) { break }
  }

  Layout { is_column, is_row }
}

// Returns the held points' steps from the pivot, on an axis that takes this much of each offset's x
// and y.
fn Hold.steps_on_axis(self, per_x: F64, per_y: F64, total: Int) -> List<Int>? {
  claim if result is some(steps) {
    steps.size == held_count(@offsets) and (steps.sum() - total).abs() <= steps.size
  }

  // Around a whole spot, rounding outward keeps a symmetric cloud's mean exact. Around any other
  // mean, a quarter turn can put every point on a half, and then they have to go the same way.
  halves: Halves = if @lean == (Lean { x: 0, y: 0 }) { :outward } else { :up }
  distances = @offsets.filter_map(offset => offset.map(step => step.x * per_x + step.y * per_y))
  rounding.whole_steps(distances, total, halves)
}

// Puts the held points at these steps from the pivot. Returns none if one would be off the plot.
fn Hold.laid_out(self, xs: [Int], ys: [Int]) -> List<Point>? {
  proved require xs.size == held_count(@offsets) and ys.size == held_count(@offsets)
  claim if result is some(moved) {
    moved.size == @data.size and every at in 0..@data.size {
      moved[at].group == @data[at].group
        and moved[at].is_locked == @data[at].is_locked
        and (@holds(at) or moved[at] == @data[at])
    }
  }

  claim if result is some(moved) {
    total_steps(moved, @offsets, true, @pivot.x) == xs.sum()
      and total_steps(moved, @offsets, false, @pivot.y) == ys.sum()
  }

  var placed = copy @data, next = 0
  for at, point in @data {
    invariant next == held_count(@offsets[..at])
    invariant total_steps(placed[..at], @offsets, true, @pivot.x) == xs[..next].sum()
    invariant total_steps(placed[..at], @offsets, false, @pivot.y) == ys[..next].sum()

    if not @holds(at) { continue }
    x = try Coordinate.of(@pivot.x + xs[next])
    y = try Coordinate.of(@pivot.y + ys[next])
    placed[at] = Point { ..point, x, y }
    next += 1
  }

  placed
}
