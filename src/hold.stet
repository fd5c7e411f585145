// Points that have been picked up, to be dragged, stretched or turned.
//
// Their shape is kept unrounded until they're put down. Rounding after each small turn would wear a
// cloud out of shape, and small stretches would do nothing at all.
import ./points { Anchor, Offset, Point, max_coordinate }
import ./shaping { Reshape, Shaping }
import ./stats

pub type Hold {
  // All of the plot's points, with the held ones where they'd be put down.
  pub readonly data: List<Point>,
  // What the held points turn and stretch around. It starts at their mean, rounded, so a turn can
  // leave them all on one side of it, and a drag can then take it off the plot.
  pub readonly pivot: Anchor,
  // For each point, its place relative to the pivot when it was picked up, or none if it isn't
  // held.
  pub readonly offsets: List<Offset?>,
  pub readonly shaping: Shaping = Shaping.new(),
}
  claim @offsets.size == @data.size

// Picks up the points whose positions are chosen. Returns none if there aren't any.
pub fn pick_up(data: [Point], is_chosen: fn(Size) -> Bool) -> Hold? {
  claim if result is some(held) { held.data == data }

  var chosen = List<Point>()
  for at, point in data {
    if is_chosen(at) { chosen.push(point) }
  }

  pivot = try stats.sums(chosen).center()
  offsets = List.filled_by(data.size, at => if is_chosen(at) {
    some(pivot.offset_to(data[at]))
  } else {
    none
  })

  Hold { data, pivot: pivot.anchor(), offsets }
}

pub fn Hold.holds(self, at: Size) -> Bool { @offsets[at] is not none }
pub fn Hold.count(self) -> Size { @offsets.count(offset => offset is not none) }

// No point is lost, added or recolored, and only those that are held have moved.
pub spec fn only_moves_held(before: Hold, after: Hold) -> Bool {
  after.data.size == before.data.size and every at in 0..before.data.size {
    after.data[at].group == before.data[at].group
      and (after.offsets[at] is none) == (before.offsets[at] is none)
      and (before.offsets[at] is not none or after.data[at] == before.data[at])
  }
}

// These are the points of `original`, with their groups, and those that aren't held are in place.
pub spec fn Hold.is_move_of(self, original: [Point]) -> Bool {
  @data.size == original.size and every at in 0..original.size {
    @data[at].group == original[at].group
      and (@offsets[at] is not none or @data[at] == original[at])
  }
}

// The held points have all moved as far as the pivot has.
spec fn moves_together(before: Hold, after: Hold) -> Bool {
  after.data.size == before.data.size and every at in 0..before.data.size {
    if before.offsets[at] is not none {
      after.data[at].x - before.data[at].x == after.pivot.x - before.pivot.x
        and after.data[at].y - before.data[at].y == after.pivot.y - before.pivot.y
    }
  }
}

// A step along one axis is the one that was asked for, or else a shorter one that brings a held
// point to the edge ahead.
spec fn is_full_step(before: Hold, is_x: Bool, step: Int, asked: Int) -> Bool {
  step == asked or any at in 0..before.data.size {
    place = step + if is_x { before.data[at].x } else { before.data[at].y }
    before.offsets[at] is not none
      and ((asked < step <= 0 and place == 0) or (0 <= step < asked and place == 100))
  }
}

// Shortens a step to the right and up, so that it takes no held point off the plot.
fn Hold.possible_step(self, right: Int, up: Int) -> (Int, Int) {
  claim is_full_step(self, true, result.0, right) and is_full_step(self, false, result.1, up)
  claim every at in 0..@data.size {
    if @holds(at) {
      0 <= @data[at].x + result.0 <= 100 and 0 <= @data[at].y + result.1 <= 100
    }
  }

  var across = right, upward = up
  for at, point in @data {
    if not @holds(at) { continue }
    across = across.clamp(-point.x, max_coordinate - point.x)
    upward = upward.clamp(-point.y, max_coordinate - point.y)
  }

  (across, upward)
}

// Drags as far as it can, so the points stop together when one of them reaches the edge.
pub fn Hold.drag(edit self, right: Int, up: Int) {
  claim only_moves_held(old self, self) and moves_together(old self, self)
  claim is_full_step(old self, true, @pivot.x - old @pivot.x, right)
  claim is_full_step(old self, false, @pivot.y - old @pivot.y, up)

  (across, upward) = @possible_step(right, up)
  for at, offset in @offsets {
    if offset is none { continue }
    point = @data[at]
    @data[at] = Point { ..point, x: point.x + across, y: point.y + upward }
  }

  @pivot = Anchor { x: @pivot.x + across, y: @pivot.y + upward }
}

// Returns false, and changes nothing, if a point would leave the plot or it's too much stretching.
pub fn Hold.reshape(edit self, change: Reshape) -> Bool {
  claim only_moves_held(old self, self)
  claim result or identical(self, old self)

  next = @shaping.after(change) else return false
  right = next.applied_to(Offset { x: 1.0, y: 0.0 })
  up = next.applied_to(Offset { x: 0.0, y: 1.0 })
  offsets = @offsets.map(offset => offset.map(step => Offset {
    x: step.x * right.x + step.y * up.x,
    y: step.x * right.y + step.y * up.y,
  }))

  @data = laid_out(@data, @pivot, offsets) else return false
  @shaping = next
  true
}

// Returns none if a point would be off the plot.
fn laid_out(data: [Point], pivot: Anchor, offsets: [Offset?]) -> List<Point>? {
  require offsets.size == data.size
  claim if result is some(moved) {
    moved.size == data.size and every at in 0..data.size {
      moved[at].group == data[at].group and (offsets[at] is not none or moved[at] == data[at])
    }
  }

  var placed = copy data
  for at, offset in offsets {
    if offset is some(step) { placed[at] = (try pivot.plus(step)).point_in(data[at].group) }
  }

  placed
}
