// The turns and stretches of one hold.
//
// They're kept as counts of key presses, so a press cancels its opposite exactly, and leaves no
// float error behind for a later stretch to magnify.
import ./points { Offset }

const turn_degrees = 5
const turns_in_circle = 360 / turn_degrees
const stretch_factor = 1.1

// This many stretches magnify 190 million times. Float error is then still far too small to see,
// but after some 350 it would give a column a width.
const max_stretches = 200

pub type Reshape = turn_left | turn_right | wider | narrower | taller | shorter

// A turn to the left, and then a stretch across and up. A negative stretch is a squeeze.
type Stage {
  turns: Int = 0,
  // Whether the turn left the points in a column or a row. They may be one only once they're
  // rounded, and a stretch would then magnify what the student can't see.
  is_column: Bool = false,
  is_row: Bool = false,
  across: Int = 0,
  up: Int = 0,
}

fn Stage.is_stretched(self) -> Bool { @across != 0 or @up != 0 }

pub type Shaping { earlier: List<Stage> = [], latest: Stage = Stage {} }

pub fn Shaping.new() -> Shaping { Shaping {} }

// Takes how the points lie on the screen after a change. That's kept only if a turn left them so.
pub fn Shaping.note_layout(edit self, is_column: Bool, is_row: Bool) {
  if @latest.is_stretched() { return }
  @latest.is_column = is_column and @latest.turns != 0
  @latest.is_row = is_row and @latest.turns != 0
}

// Says whether the latest turn left no width or height for this change to work on.
pub fn Shaping.is_flat_for(self, change: Reshape) -> Bool {
  match change {
    :wider | :narrower => @latest.is_column
    :taller | :shorter => @latest.is_row
    :turn_left | :turn_right => false
  }
}

// Returns none if that would be too much stretching, which a turn or a squeeze never is.
pub fn Shaping.after(self, change: Reshape) -> Shaping? {
  var next = self
  match change {
    :turn_left => next.turn(1)
    :turn_right => next.turn(-1)
    :wider => next.latest.across += 1
    :narrower => next.latest.across -= 1
    :taller => next.latest.up += 1
    :shorter => next.latest.up -= 1
  }

  stretches = next.stages().sum(stage => max(max(stage.across, stage.up), 0))
  if stretches <= max_stretches { next } else { none }
}

fn Shaping.turn(edit self, step: Int) {
  if @latest.is_stretched() { @earlier.push(replace(edit @latest, Stage {})) }
  @latest.turns = (@latest.turns + step).floor_mod(turns_in_circle)
  if @latest.turns == 0 and @earlier.pop() is some(stage) { @latest = stage }
}

fn Shaping.stages(self) -> List<Stage> { @earlier + [@latest] }

// Returns what a step from the mean becomes.
pub fn Shaping.applied_to(self, start: Offset) -> Offset {
  var step = start
  for stage in @stages() {
    turned = step.turned(F64(stage.turns * turn_degrees).to_radians())
    step = Offset {
      x: turned.x * stretch_factor.pow(F64(stage.across)),
      y: turned.y * stretch_factor.pow(F64(stage.up)),
    }
  }

  step
}
