import ./helpers { at }
import ./textbook

const cloud = at([(40, 45), (47, 58), (50, 50), (51, 50), (51, 50), (63, 52)])

fn hold_all(data: [Point]) -> Hold { pick_up(data, _ => true) else panic("there are points") }

// Makes the change if it can, and otherwise returns why it can't.
fn Hold.attempt(edit self, change: Reshape) -> Refusal? {
  @reshape(change) catch refusal { return refusal }
  none
}

test "there's nothing to hold if no point is chosen" { expect pick_up(cloud, _ => false) is none }

test "a quarter turn goes around the mean" {
  var held = hold_all(at([(40, 50), (60, 50)]))
  for _ in 0..18 { expect held.reshape(:turn_left) succeeds }
  expect held.data == at([(50, 40), (50, 60)])
}

test "a full turn brings each point back" {
  var held = hold_all(cloud)
  for _ in 0..72 { expect held.reshape(:turn_right) succeeds }
  expect held.data == cloud
}

test "a cloud that's squeezed into a line can be stretched out again" {
  (squeeze, stretch) = each((Reshape.narrower, Reshape.wider), (Reshape.shorter, Reshape.taller))
  var held = hold_all(cloud)
  for _ in 0..40 { expect held.reshape(squeeze) succeeds }
  totals = stats.sums(held.data)
  expect totals.correlation() is none and (totals.slope() is none) == (squeeze is :narrower)
  for _ in 0..40 { expect held.reshape(stretch) succeeds }
  expect held.data == cloud
}

test "a drag stops at the edge without squashing the cloud" {
  var held = hold_all(at([(90, 50), (98, 60)]))
  held.drag(5, 0)
  held.drag(5, 0)
  expect held.data == at([(92, 50), (100, 60)])
}

test "a turn or a stretch off the plot is refused" {
  var held = hold_all(at([(0, 0), (100, 100)]))
  expect held.attempt(each(:turn_left, :turn_right, :wider, :taller)) == :off_plot
}

test "dragging everything leaves the slope and r exactly as they were" (
  data: List<Point>,
  right: i8,
  up: i8,
) {
  var held = pick_up(data, _ => true) else return
  held.drag(right, up)
  (before, after) = (stats.sums(data), stats.sums(held.data))
  expect after.slope() == before.slope() and after.correlation() == before.correlation()
}

test "a drag reaches the edge after a turn around a mean that ends in .5" {
  // This turn leaves both of them at y = 50.5.
  var held = hold_all(at([(50, 51), (51, 50)]))
  for _ in 0..9 { expect held.reshape(:turn_left) succeeds }
  expect held.data == at([(50, 51), (51, 51)])
  for _ in 0..11 { held.drag(0, 5) }
  expect held.data == at([(50, 100), (51, 100)])

  // They still turn around the same place, so turning back leaves them as they started.
  held.drag(0, -49)
  for _ in 0..9 { expect held.reshape(:turn_right) succeeds }
  expect held.data == at([(50, 51), (51, 50)])
}

test "it makes no difference whether points are dragged before or after they're reshaped" (
  changes: List<Reshape>,
  right: i8,
  up: i8,
) {
  // Four changes and a drag of 25 keep this cloud away from the edge.
  var first = hold_all(cloud), second = hold_all(cloud)
  first.drag(right / 5, up / 5)
  for change in changes.first_items(4) {
    expect first.reshape(change) succeeds
    expect second.reshape(change) succeeds
  }

  second.drag(right / 5, up / 5)
  expect first.data == second.data
}

// Takes a step from the mean through one change, by the numbers in NOTES.md.
fn modeled(x: F64, y: F64, change: Reshape) -> (F64, F64) {
  (length, angle, turn) = (x.hypot(y), y.atan2(x), 5.0.to_radians())
  match change {
    :turn_left => (length * (angle + turn).cos(), length * (angle + turn).sin())
    :turn_right => (length * (angle - turn).cos(), length * (angle - turn).sin())
    :wider => (x * 1.1, y)
    :narrower => (x / 1.1, y)
    :taller => (x, y * 1.1)
    :shorter => (x, y / 1.1)
  }
}

// Each place is the nearest to its step from the mean, or a narrow cloud is all at the mean.
fn is_rounded(places: [points.Coordinate], mean: textbook.Fraction, steps: [F64]) -> Bool {
  is_narrow = steps.all(step => step.abs() < 0.333334)
  if is_narrow and places.all(place => place == textbook.nearest(mean, 1)) { return true }
  for index, place in places {
    if (F64(place) - mean.float() - steps[index]).abs() >= 0.500001 { return false }
  }

  true
}

fn is_turn(change: Reshape) -> Bool { change is :turn_left | :turn_right }

// Adds a press to those that haven't been taken back. A full circle is no turn at all.
fn standing_after(standing: [Reshape], change: Reshape) -> List<Reshape> {
  if standing.find_last_where(press => press == opposite(change)) is some(last)
      and standing[last..].all(press => is_turn(press) == is_turn(change)) {
    return standing[..last] + standing[last + 1..]
  }

  closes_circle = is_turn(change) and standing.last_items(71).count(press => press == change) == 71
  if closes_circle { standing[..standing.size - 71] } else { standing + [change] }
}

// Counts the stretches as README.md does.
fn is_over_limit(standing: [Reshape]) -> Bool {
  var stretches = 0
  for run in standing.split_where(is_turn) {
    stretches += max(run.count(press => press is :wider), run.count(press => press is :taller))
  }

  stretches > 200
}

// Says whether a change would stretch or squeeze these points on an axis where they're all alike.
fn are_flat_for(shown: [Point], change: Reshape) -> Bool {
  match change {
    :wider | :narrower => shown.all(point => point.x == shown[0].x)
    :taller | :shorter => shown.all(point => point.y == shown[0].y)
    :turn_left | :turn_right => false
  }
}

fn flat_refusal(stretch: Reshape) -> Refusal {
  if stretch is :wider | :narrower { :no_width } else { :no_height }
}

// Held points follow their unrounded shape. Only the edge or the limit refuses a change, or a
// column or a row that the latest turn left.
fn check_changes(data: [Point], changes: [Reshape]) {
  var held = pick_up(data, at => data[at].group != :blue) else return
  chosen = data.filter(point => point.group != :blue)
  (mean_x, mean_y) = textbook.mean(chosen) else panic("some are held")
  (pivot_x, pivot_y) = (mean_x.float(), mean_y.float())
  var steps = chosen.map(point => (F64(point.x) - pivot_x, F64(point.y) - pivot_y))
  var standing = List<Reshape>(), shown_after = Map<List<Reshape>, List<Point>>()
  for change in changes {
    next = steps.map(((x, y)) => modeled(x, y, change))
    is_flat = standing.find_last_where(is_turn) is some(turn)
      and are_flat_for(shown_after[standing[..turn + 1]], change)
    refusal = held.attempt(change)
    if is_flat {
      expect refusal == flat_refusal(change)
    } else if is_over_limit(standing_after(standing, change)) {
      expect refusal == :over_limit
    } else if refusal is none {
      steps = next
      standing = standing_after(standing, change)
    } else {
      expect refusal == :off_plot
      expect next.any(
        ((x, y)) => max((pivot_x + x - 50.0).abs(), (pivot_y + y - 50.0).abs()) > 50.499999
      )
    }

    shown = held.data.filter(one => one.group != :blue)
    expect is_rounded(shown.map(point => point.x), mean_x, steps.map(step => step.0))
    expect is_rounded(shown.map(point => point.y), mean_y, steps.map(step => step.1))
    shown_after[standing] = shown
  }

  expect held.count() == chosen.size
}

test "turns and stretches do what a plain model does" (data: List<Point>, changes: List<Reshape>) {
  check_changes(data, changes)
}

type Presses = Int where 0 <= it <= 500
type Runs = List<(Reshape, Presses)> where it.size <= 6
type Distance = Int where 0 <= it <= 20

// Presses a key many times, and returns how many of those weren't refused.
fn Hold.repeat(edit self, change: Reshape, presses: Int) -> Int {
  var taken = 0
  for _ in 0..presses {
    if @attempt(change) is none { taken += 1 }
  }

  taken
}

test "a line that's turned upright or flat has no width to stretch" (
  distances: List<Distance>,
  runs: Runs,
) {
  (right, up, turns_to_upright) = each((0, 1, 0), (1, 1, 9), (1, 0, 18), (1, -1, 27))
  var held =
    pick_up(at(distances.map(far => (40 + right * far, 50 + up * far))), _ => true) else return

  var is_upright = true
  expect held.repeat(:turn_left, turns_to_upright) == turns_to_upright
  for (change, presses) in runs {
    if is_turn(change) {
      // Near an edge, only a part of the quarter turn may be possible.
      if held.repeat(change, 18) < 18 { return }
      is_upright = not is_upright
    } else {
      _ = held.repeat(change, presses)
    }

    first = held.data[0]
    expect held.data.all(point => if is_upright { point.x == first.x } else { point.y == first.y })
  }
}

// Three points in a line. Most such lines can be turned into a column only by rounding.
fn slanted(right: Distance, up: Distance) -> List<Point> {
  at([(40, 40), (40 + right / 2, 40 + up / 2), (40 + right, 40 + up)], :green)
}

test "a line does what the model does, at every angle" (
  right: Distance,
  up: Distance,
  changes: List<Reshape>,
) {
  for turns in 0..36 {
    check_changes(
      slanted(right, up),
      List.filled(turns, Reshape.turn_left) + changes.first_items(12),
    )
  }
}

test "no stretches give a slope or an r to points that a turn left without one" (
  right: Distance,
  up: Distance,
  runs: Runs,
) {
  var turned = hold_all(slanted(right, up))
  for _ in 0..36 {
    expect turned.reshape(:turn_left) succeeds
    left = stats.sums(turned.data)
    if left.correlation() is not none { continue }
    var held = copy turned
    for (change, presses) in runs {
      taken = held.repeat(change, presses)

      // Turns that cancel out aren't turns.
      if is_turn(change) { expect held.repeat(opposite(change), taken) == taken }
      now = stats.sums(held.data)
      expect now.correlation() is none and (left.slope() is not none or now.slope() is none)
    }
  }
}

table opposite(change: Reshape) -> Reshape {
  :turn_left  => :turn_right
  :turn_right => :turn_left
  :wider      => :narrower
  :narrower   => :wider
  :taller     => :shorter
  :shorter    => :taller
}

test "as many presses of the opposite keys bring the same points back" (
  data: List<Point>,
  runs: Runs,
) {
  var held = pick_up(data, _ => true) else return
  var way_back = List<(Reshape, Int, List<Point>)>()
  for (change, presses) in runs {
    before = copy held.data
    way_back.push((opposite(change), held.repeat(change, presses), before))
  }

  for _, (change, presses, before) in reverse way_back {
    expect held.repeat(change, presses) == presses and held.data == before
  }
}

test "stretches from before a turn count toward a hold's limit" {
  var held = hold_all(at([(50, 48), (50, 52)]))
  expect held.repeat(:wider, 195) == 195 and held.repeat(:turn_left, 9) == 9
  expect held.repeat(each(:wider, :taller), 999) == 5
}

test "a lone point is both a column and a row, once it's been turned" {
  var held = hold_all(at([(50, 50)]))
  stretch = each(Reshape.wider, :narrower, :taller, :shorter)
  expect held.attempt(stretch) is none and held.attempt(:turn_left) is none
  expect held.attempt(stretch) == flat_refusal(stretch)
  expect held.attempt(:turn_right) is none and held.attempt(stretch) is none
}

test "a cloud can be squeezed any number of times, and stretched out again" {
  var held = hold_all(cloud)
  for change in [Reshape.narrower, :shorter, :wider, :taller] {
    expect held.repeat(change, 10_000) == 10_000
  }

  expect held.data == cloud
}

type Move = reshape(Reshape, Presses) | drag(i8, i8)
type Moves = List<Move> where it.size <= 8

fn Hold.make(edit self, move: Move) {
  match move {
    :drag(right, up) => @drag(right, up)
    :reshape(change, presses) => _ = @repeat(change, presses)
  }
}

// A small cloud has room for the most stretching.
type Cluster = List<(Distance, Distance, points.Group)>

fn hold_unless_blue(cluster: Cluster) -> Hold? {
  data = cluster.map(((x, y, group)) => Point { x: 40 + x, y: 40 + y, group })
  pick_up(data, at => data[at].group != :blue)
}

fn Hold.totals(self) -> (Int, Int) {
  in_hand = @data.filter(point => point.group != :blue)
  (in_hand.sum(point => point.x), in_hand.sum(point => point.y))
}

test "the held points' mean stays within 1 of where it was dragged" (
  cluster: Cluster,
  moves: Moves,
) {
  var held = hold_unless_blue(cluster) else return
  var due = held.totals()
  for move in moves {
    match move {
      :drag(right, up) => {
        before = held.totals()
        held.drag(right, up)
        due = (due.0 + held.totals().0 - before.0, due.1 + held.totals().1 - before.1)
      }
      :reshape(change, presses) => for _ in 0..presses {
        _ = held.attempt(change)
        (x, y) = held.totals()
        expect (x - due.0).abs() <= held.count() and (y - due.1).abs() <= held.count()
      }
    }
  }
}

test "the held points are never all on one side of the pivot" (cluster: Cluster, moves: Moves) {
  var held = hold_unless_blue(cluster) else return
  for move in moves {
    held.make(move)
    in_hand = held.data.filter(point => point.group != :blue)
    expect in_hand.any(p => p.x <= held.pivot.x) and in_hand.any(p => p.x >= held.pivot.x)
    expect in_hand.any(p => p.y <= held.pivot.y) and in_hand.any(p => p.y >= held.pivot.y)
  }
}

test "whatever was done to a cloud, 60 squeezes make it one column or row" (
  data: List<Point>,
  moves: Moves,
) {
  var held = pick_up(data, _ => true) else return
  for move in moves { held.make(move) }

  before = copy held.data
  squeeze = each(Reshape.narrower, Reshape.shorter)
  var probe = copy held
  taken = if probe.attempt(squeeze) == flat_refusal(squeeze) { 0 } else { 60 }
  expect held.repeat(squeeze, 60) == taken
  first = held.data[0]
  expect held.data == before.map(point => if squeeze is :narrower {
    Point { ..point, x: first.x }
  } else {
    Point { ..point, y: first.y }
  })
}

test "a quarter turn keeps a cloud's exact shape, wherever its mean is" (cluster: Cluster) {
  var held = hold_unless_blue(cluster) else return
  before = held.data.filter(point => point.group != :blue)
  expect held.repeat(:turn_left, 18) == 18
  after = held.data.filter(point => point.group != :blue)
  for index, point in after {
    expect point.x - after[0].x == before[0].y - before[index].y
    expect point.y - after[0].y == before[index].x - before[0].x
  }
}

test "a stretch that ends on a half goes the same distance each way" {
  var held = hold_all(at([(45, 50), (55, 50)]))
  expect held.reshape(:wider) succeeds
  expect held.data == at([(44, 50), (56, 50)])
}
