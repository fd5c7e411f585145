// The program's state, and what a student can do to it. It knows nothing about the screen.
import random { Rng }
import ./brush { Brush }
import ./history { History }
import ./points { Group, Point, Spot }

const nothing_in_reach = "There's no point under the brush."

pub type App {
  pub readonly cursor: Spot = Spot { x: 50, y: 50 },
  // The group that new points join.
  pub group: Group = :blue,
  pub brush: Brush = Brush {},
  // While this is on, each move of the cursor sprays.
  pub readonly is_spraying: Bool = false,
  // What the last key has to tell the student.
  pub notice: Text = "",
  history: History = History.new(),
  rng: Rng,
}

pub fn App.new(seed: Int) -> App { App { rng: random.new(seed) } }

// The points as the student sees them now.
pub fn App.data(self) -> [Point] { @history.current }

pub fn App.move(edit self, right: Int, up: Int) {
  @cursor = @cursor.moved(right, up)
  if @is_spraying { @spray() }
}

pub fn App.place(edit self) { @history.add([@cursor.point_in(@group)]) }

pub fn App.stamp(edit self) { @history.add(@brush.cloud(@cursor, @group, edit @rng)) }

fn App.spray(edit self) { @history.add(@brush.spray(@cursor, @group, edit @rng)) }

pub fn App.toggle_spray(edit self) {
  @is_spraying = not @is_spraying
  if @is_spraying { @spray() }
}

pub fn App.stop_spraying(edit self) { @is_spraying = false }

pub fn App.erase_nearest(edit self) {
  match @brush.nearest(@cursor, @data()) {
    some(at) => @history.set(@data()[..at] + @data()[at + 1..])
    none => @notice = nothing_in_reach
  }
}

pub fn App.erase_under_brush(edit self) {
  @history.set(@data().filter(point => not @brush.covers(@cursor, point)))
}

pub fn App.clear(edit self) {
  @history.set([])
  @notice = "Cleared. Press u to undo."
}

pub fn App.undo(edit self) {
  if not @history.undo() { @notice = "There's nothing to undo." }
}

pub fn App.redo(edit self) {
  if not @history.redo() { @notice = "There's nothing to redo." }
}
