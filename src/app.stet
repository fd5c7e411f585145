// The program's state, and what a student can do to it. It knows nothing about the screen.
import ./points { Group, Point, Spot }

pub type App {
  pub readonly cursor: Spot = Spot { x: 50, y: 50 },
  // The group that new points join.
  pub group: Group = :blue,
  placed: List<Point> = [],
}

pub fn App.new() -> App { App {} }

// The points as the student sees them now.
pub fn App.data(self) -> [Point] { @placed }

pub fn App.move(edit self, right: Int, up: Int) { @cursor = @cursor.moved(right, up) }

pub fn App.place(edit self) { @placed.push(@cursor.point_in(@group)) }
