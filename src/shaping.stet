// The turns and stretches of one hold.
//
// They're kept as counts of key presses, so a press cancels its opposite exactly, and leaves no
// float error behind for a later stretch to magnify.
import ./points { Offset }

const turn_degrees = 5
const turns_in_circle = 360 / turn_degrees
const stretch_factor = 1.1

// This many stretches magnify 190 million times. Float error is then still far too small to see,
// but after some 350 it would give a column a width.
const max_stretches = 200

pub type Reshape = turn_left | turn_right | wider | narrower | taller | shorter

// Why a turn or a stretch can't be made.
pub table Refusal | notice: Str {
  no_width        | "A column has no width to stretch."
  no_height       | "A row has no height to stretch."
  over_limit      | "That's as much as one hold can stretch. Put the points down first."
  off_plot        | "That would push a point off the plot."
}

// How the held points lie on the screen.
pub data Layout { is_column: Bool = false, is_row: Bool = false }

// A turn to the left, and then a stretch across and up. A negative stretch is a squeeze.
type Stage {
  turns: Int = 0,
  // How the turn had left the points when the stretching began. They may be a column or a row only
  // once they're rounded, and a stretch would then magnify what the student can't see.
  after_turn: Layout = Layout {},
  across: Int = 0,
  up: Int = 0,
}

fn Stage.is_stretched(self) -> Bool { @across != 0 or @up != 0 }

fn Stage.stretch(edit self, across: Int, up: Int, shown: Layout) {
  if @turns != 0 and not @is_stretched() { @after_turn = shown }
  if across != 0 and @after_turn.is_column { fail Refusal.no_width }
  if up != 0 and @after_turn.is_row { fail Refusal.no_height }
  @across += across
  @up += up
}

pub type Shaping { earlier: List<Stage> = [], latest: Stage = Stage {} }

pub fn Shaping.new() -> Shaping { Shaping {} }

// `shown` is how the points lie before the change. It fails if the latest turn left nothing to
// stretch, or if that's too much stretching, which a turn or a squeeze never is.
pub fn Shaping.after(self, change: Reshape, shown: Layout) -> Shaping {
  var next = self
  match change {
    :turn_left => next.turn(1)
    :turn_right => next.turn(-1)
    :wider => next.latest.stretch(1, 0, shown)
    :narrower => next.latest.stretch(-1, 0, shown)
    :taller => next.latest.stretch(0, 1, shown)
    :shorter => next.latest.stretch(0, -1, shown)
  }

  stretches = next.stages().sum(stage => max(max(stage.across, stage.up), 0))
  if stretches > max_stretches { fail Refusal.over_limit }
  next
}

fn Shaping.turn(edit self, step: Int) {
  if @latest.is_stretched() { @earlier.push(replace(edit @latest, Stage {})) }
  @latest = Stage { turns: (@latest.turns + step).floor_mod(turns_in_circle) }
  if @latest.turns == 0 and @earlier.pop() is some(stage) { @latest = stage }
}

fn Shaping.stages(self) -> List<Stage> { @earlier + [@latest] }

// Returns what a step from the mean becomes.
pub fn Shaping.applied_to(self, start: Offset) -> Offset {
  var step = start
  for stage in @stages() {
    turned = step.turned(F64(stage.turns * turn_degrees).to_radians())
    step = Offset {
      x: turned.x * stretch_factor.pow(F64(stage.across)),
      y: turned.y * stretch_factor.pow(F64(stage.up)),
    }
  }

  step
}
