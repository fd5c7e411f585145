// The program's state, and what a student can do to it. It knows nothing about the screen.
import random { Rng }
import ./brush { Brush }
import ./points { Group, Point, Spot }

const nothing_in_reach = "There's no point under the brush."

pub type App {
  pub readonly cursor: Spot = Spot { x: 50, y: 50 },
  // The group that new points join.
  pub group: Group = :blue,
  pub brush: Brush = Brush {},
  // While this is on, each move of the cursor sprays.
  pub readonly is_spraying: Bool = false,
  // What the last key has to tell the student.
  pub notice: Text = "",
  placed: List<Point> = [],
  rng: Rng,
}

pub fn App.new(seed: Int) -> App { App { rng: random.new(seed) } }

// The points as the student sees them now.
pub fn App.data(self) -> [Point] { @placed }

pub fn App.move(edit self, right: Int, up: Int) {
  @cursor = @cursor.moved(right, up)
  if @is_spraying { @spray() }
}

pub fn App.place(edit self) { @placed.push(@cursor.point_in(@group)) }

pub fn App.stamp(edit self) { @placed.append(@brush.cloud(@cursor, @group, edit @rng)) }

fn App.spray(edit self) { @placed.append(@brush.spray(@cursor, @group, edit @rng)) }

pub fn App.toggle_spray(edit self) {
  @is_spraying = not @is_spraying
  if @is_spraying { @spray() }
}

pub fn App.stop_spraying(edit self) { @is_spraying = false }

pub fn App.erase_nearest(edit self) {
  match @brush.nearest(@cursor, @placed) {
    some(at) => _ = @placed.remove(at)
    none => @notice = nothing_in_reach
  }
}

pub fn App.erase_under_brush(edit self) {
  @placed = @placed.filter(point => not @brush.covers(@cursor, point))
}
