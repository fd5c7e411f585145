// These tests press keys, and compare the points with a plain model of NOTES.md's rules.
import random
import ./challenge { Challenge }
import ./helpers { unlocked, without_lock }
import ./points { Group, Point, Spot }
import ./textbook

// A plot that's out of sight.
type Parked { versions: List<List<Point>>, at: Size }

type Model {
  // Each challenge's starting points, and then free play's.
  starts: List<List<Point>>,
  number: Int = 0,
  // By the challenge's number, or under none for the plot that's shared.
  parked: Map<Int?, Parked> = Map(),
  // Each version of the points that undo and redo can reach.
  versions: List<List<Point>> = [[]],
  at: Size = 0,
  // While points are in hand, this says which they are.
  in_hand: List<Bool>? = none,
  shown: List<Point> = [],
  cursor: Spot = Spot { x: 50, y: 50 },
  group: Group = :blue,
  radius: Int = 15,
  is_spraying: Bool = false,
}

fn Model.commit(edit self, take next: List<Point>) {
  @shown = next
  if next == @versions[@at] { return }
  @at += 1
  @versions.truncate(@at)
  @versions.push(next)
}

fn Model.go_to(edit self, version: Int) {
  @at = version.clamp(0, @versions.size - 1)
  @shown = @versions[@at]
}

fn Model.plot_name(self) -> Int? {
  if @starts[@number].is_empty() { none } else { @number }
}

fn Model.change_challenge(edit self, step: Int) {
  @parked[@plot_name()] = Parked { versions: @versions, at: @at }
  @number = (@number + step + @starts.size) % @starts.size
  plot = @parked.swap_remove(@plot_name()) else Parked { versions: [@starts[@number]], at: 0 }
  @versions = plot.versions
  @go_to(plot.at)
}

fn Model.distance(self, point: Point) -> Int {
  (point.x - @cursor.x).pow(2) + (point.y - @cursor.y).pow(2)
}

fn Model.is_under_brush(self, point: Point) -> Bool { @distance(point) <= @radius.pow(2) }

fn Model.nearest(self) -> Size? {
  var best: Size? = none
  for at, point in @shown {
    is_nearer =
      best is none or (best is some(other) and @distance(point) <= @distance(@shown[other]))
    if is_nearer and not point.is_locked and @is_under_brush(point) { best = at }
  }

  best
}

// The model can't know where random points land, so it checks the program's and then takes them.
fn Model.scatter(edit self, count: Int, actual: [Point]) {
  expect actual.size == @shown.size + count
  added = actual[@shown.size..]
  expect added.all(point => point.group == @group and @distance(point) < (@radius + 1).pow(2))
  @commit(@shown + added)
}

fn Model.pick_up(edit self, take chosen: List<Bool>) {
  for at, point in @shown {
    if point.is_locked { chosen[at] = false }
  }

  held = @where_chosen(chosen)
  (x, y) = textbook.mean(held) else return
  @cursor = Spot { x: textbook.nearest(x, 1), y: textbook.nearest(y, 1) }
  (@in_hand, @is_spraying) = (chosen, false)
}

fn Model.where_chosen(self, chosen: [Bool]) -> List<Point> {
  List.filled_by(@shown.size, at => at).filter(at => chosen[at]).map(at => @shown[at])
}

// Moves by one unit, unless that would take the cursor or a held point off the plot.
fn Model.nudge(edit self, right: Int, up: Int) {
  if @in_hand is some(chosen) {
    held = @where_chosen(chosen)
    if not held.all(point => 0 <= point.x + right <= 100 and 0 <= point.y + up <= 100) { return }
    for at, edit point in @shown {
      if chosen[at] { (point.x, point.y) = (point.x + right, point.y + up) }
    }
  }

  if 0 <= @cursor.x + right <= 100 and 0 <= @cursor.y + up <= 100 {
    @cursor = Spot { x: @cursor.x + right, y: @cursor.y + up }
  }
}

fn Model.press(edit self, key: Char, actual: [Point]) {
  if "hjklHJKL".char_list().find(key) is some(index) {
    (right, up) = [(-1, 0), (0, -1), (0, 1), (1, 0)][index % 4]
    for _ in 0..if index < 4 { 5 } else { 1 } { @nudge(right, up) }
    if @is_spraying { @scatter(3, actual) }
  } else if @in_hand is none {
    @press_to_draw(key, actual)
  } else if key is ' ' | '\r' | 'u' | '\x1b' {
    if key is ' ' | '\r' { @commit(@shown) } else { @go_to(@at) }
    @in_hand = none
  }
}

fn Model.press_to_draw(edit self, key: Char, actual: [Point]) {
  nearest = @nearest()
  match key {
    '1'..='4' => @group = [Group.blue, :orange, :green, :pink][Int(key) - 49]
    '[' => @radius = max(@radius - 5, 5)
    ']' => @radius = min(@radius + 5, 40)
    ' ' => @commit(@shown + [Point { x: @cursor.x, y: @cursor.y, group: @group }])
    'c' => @scatter(15, actual)
    's' => {
      @is_spraying = not @is_spraying
      if @is_spraying { @scatter(3, actual) }
    }
    '\x1b' => @is_spraying = false
    'x' => @commit(@where_chosen(List.filled_by(@shown.size, at => nearest != at)))
    'X' => @commit(@shown.filter(point => point.is_locked or not @is_under_brush(point)))
    'C' => @commit(@starts[@number])
    'n' => @change_challenge(1)
    'p' => @change_challenge(-1)
    'u' => @go_to(@at - 1)
    'U' => @go_to(@at + 1)
    'd' | '\r' => @pick_up(List.filled_by(@shown.size, at => nearest == at))
    'b' => @pick_up(@shown.map(point => @is_under_brush(point)))
    'g' => @pick_up(@shown.map(point => point.group == @group))
    'a' => @pick_up(@shown.map(_ => true))
    else => {}
  }
}

fn check_keys(typed: [Char], seed: Int, starts: [List<Point>] = []) {
  var state = App.new(starts.map(start => Challenge { title: "T", start }), seed)
  var model = Model { starts: starts + [[]] }
  model.versions = [model.starts[0]]
  model.go_to(0)
  compare_keys(edit state, edit model, typed)
}

fn compare_keys(edit state: App, edit model: Model, typed: [Char]) {
  for char in typed {
    key: Key = match char {
      '\r' => :enter
      '\x1b' => :escape
      else => :char(char)
    }

    _ = press(edit state, key, :plain)
    model.press(char, state.data())
    expect state.data() == model.shown
    expect (state.cursor, state.group, state.is_spraying)
      == (model.cursor, model.group, model.is_spraying)
    expect (state.held is none) == (model.in_hand is none)
  }
}

// Turns and stretches are left to hold.tests, since they need floats.
const alphabet = "hjklHJKL1234[] cs\x1bxXCuUdbga\rvmnp".char_list()

// The keys come from a seed, because generated lists are too short to reach an edge.
fn keys_from(seed: Int) -> List<Char> {
  var rng = random.new(seed), typed = List<Char>()
  for _ in 0..80 {
    key = alphabet[rng.below(alphabet.size)]
    typed.grow_by(if key is 'h' | 'j' | 'k' | 'l' { 1 + rng.below(8) } else { 1 }, key)
  }

  typed
}

test "the keys do what a plain model does" (seed: Int) { check_keys(keys_from(seed), seed) }

// These are around the cursor, so that the keys find them.
fn near_middle(start: [Point]) -> List<Point> {
  start.map(point => Point { ..point, x: 40 + point.x / 5, y: 40 + point.y / 5 })
}

test "with tables too, the keys do what a plain model does" (
  seed: Int,
  first: List<Point>,
  others: [List<Point>; 2],
) {
  check_keys(keys_from(seed), seed, [near_middle(first), others[0], [], near_middle(others[1])])
}

// The table has some points of its own, and then the locked ones backward.
test "after a table is opened, the keys do what a plain model does" (
  seed: Int,
  start: List<Point>,
  own: List<Point>,
) {
  starts = [near_middle(start), [], near_middle(start)]
  number = each(0..4)
  var model = Model { starts: starts + [[]], number }
  locks = model.starts[number].filter(point => point.is_locked)
  rows = unlocked(near_middle(own) + locks.reversed())
  var opened = copy rows
  for lock in locks {
    opened[opened.find(without_lock(lock)) else panic("it has a row")] = lock
  }

  model.versions = [opened]
  model.go_to(0)
  var state = App.new(starts.map(one => Challenge { title: "T", start: one }), seed)
  state.open(number, rows)
  expect state.data() == opened
  compare_keys(edit state, edit model, keys_from(seed))
}

// This has the keys that the model leaves out.
test "no keys change a locked point, or a plot that's out of sight" (
  seed: Int,
  start: List<Point>,
) {
  starts = [near_middle(start), [], near_middle(start)]
  var state = App.new(starts.map(one => Challenge { title: "T", start: one }), seed)
  var rng = random.new(seed)
  all_keys = "hjklHJKL1234[] csxXCuUdbgarRwWtT*np".char_list()
  for _ in 0..200 {
    (before, shown) = (copy state.plots, state.plot_index())
    key = all_keys[rng.below(all_keys.size)]
    _ = press(edit state, :char(key), :plain)
    expect state.data().filter(p => p.is_locked) == state.challenge().start.filter(p => p.is_locked)
    for index, plot in before {
      if index != shown or key is 'n' | 'p' { expect state.plots[index] == plot }
    }
  }
}

test "a key with Ctrl or Alt does nothing" {
  var state = App.new([], seed: 1)
  expect not press(edit state, :char('c'), each(:ctrl, :alt)) and state.data().is_empty()
}
