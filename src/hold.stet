// Points that have been picked up, to be dragged, stretched or turned.
//
// Their shape is kept unrounded until they're put down. Rounding after each small turn would wear a
// cloud out of shape, and small stretches would do nothing at all.
import ./points { Offset, Point, Spot }
import ./stats

const turn_degrees = 5.0
const stretch_factor = 1.1

pub type Reshape = turn_left | turn_right | wider | narrower | taller | shorter

pub type Hold {
  // All of the plot's points, with the held ones where they'd be put down.
  pub readonly data: List<Point>,
  // The spot that the held points turn and stretch around, which starts at their mean.
  pub readonly pivot: Spot,
  // For each point, its place relative to the pivot, or none if it isn't held.
  pub readonly offsets: List<Offset?>,
}
  claim @offsets.size == @data.size

// Picks up the points whose positions are chosen. Returns none if there aren't any.
pub fn pick_up(data: [Point], is_chosen: fn(Size) -> Bool) -> Hold? {
  claim if result is some(held) { held.data == data }

  var chosen = List<Point>()
  for at, point in data {
    if is_chosen(at) { chosen.push(point) }
  }

  pivot = try stats.sums(chosen).center()
  offsets = List.filled_by(data.size, at => if is_chosen(at) {
    some(pivot.offset_to(data[at]))
  } else {
    none
  })

  Hold { data, pivot, offsets }
}

pub fn Hold.holds(self, at: Size) -> Bool { @offsets[at] is not none }
pub fn Hold.count(self) -> Size { @offsets.count(offset => offset is not none) }

// No point is lost, added or recolored, and only those that are held have moved.
pub spec fn only_moves_held(before: Hold, after: Hold) -> Bool {
  after.data.size == before.data.size and every at in 0..before.data.size {
    after.data[at].group == before.data[at].group
      and (after.offsets[at] is none) == (before.offsets[at] is none)
      and (before.offsets[at] is not none or after.data[at] == before.data[at])
  }
}

// Drags as far as it can, so the points stop together when one of them reaches the edge.
pub fn Hold.drag(edit self, right: Int, up: Int) {
  claim only_moves_held(old self, self)

  for reach in reverse 1..=max(right.abs(), up.abs()) {
    pivot = @pivot.moved(right.clamp(-reach, reach), up.clamp(-reach, reach))
    if @arrange(pivot, @offsets) { return }
  }
}

// Returns false, and changes nothing, if a point would leave the plot.
pub fn Hold.reshape(edit self, change: Reshape) -> Bool {
  claim only_moves_held(old self, self)
  claim result or identical(self, old self)

  @arrange(@pivot, @offsets.map(offset => offset.map(step => reshaped(step, change))))
}

fn reshaped(step: Offset, change: Reshape) -> Offset {
  match change {
    :turn_left => step.turned(turn_degrees.to_radians())
    :turn_right => step.turned(-turn_degrees.to_radians())
    :wider => Offset { ..step, x: step.x * stretch_factor }
    :narrower => Offset { ..step, x: step.x / stretch_factor }
    :taller => Offset { ..step, y: step.y * stretch_factor }
    :shorter => Offset { ..step, y: step.y / stretch_factor }
  }
}

fn Hold.arrange(edit self, pivot: Spot, take offsets: List<Offset?>) -> Bool {
  require offsets.size == @data.size

  data = laid_out(@data, pivot, offsets) else return false
  self = Hold { data, pivot, offsets }
  true
}

// Returns none if a point would be off the plot.
fn laid_out(data: [Point], pivot: Spot, offsets: [Offset?]) -> List<Point>? {
  require offsets.size == data.size
  claim if result is some(moved) {
    moved.size == data.size and every at in 0..data.size {
      moved[at].group == data[at].group and (offsets[at] is not none or moved[at] == data[at])
    }
  }

  var placed = copy data
  for at, offset in offsets {
    if offset is some(step) { placed[at] = (try pivot.plus(step)).point_in(data[at].group) }
  }

  placed
}
